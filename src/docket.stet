// The open cases, and the line in which they wait for a worker.
import server/store
import ./cases { Case }
import ./ids { CaseId }

// A case has one batch out at a time, and meanwhile `waiting_since` is none.
pub data Entry { case: Case, waiting_since: Moment? }

data EntryIndexes { waiting_since: store.Index<Moment> }

EntryIndexes is store.Indexes<CaseId, Entry> {
  fn add_keys(edit self, _id: CaseId, entry: Entry) {
    if entry.waiting_since is some(since) { @waiting_since.add(since) }
  }
}

pub type Docket {
  last_id: Int = 0,
  pub readonly entries: store.Table<CaseId, Entry, store.InMemory, EntryIndexes> = store.Table(),
}

pub Docket is store.Tables

pub fn Docket.new() -> Docket { Docket {} }

pub fn Docket.size(self) -> Size { @entries.size() }

pub fn Docket.open(edit self, take case: Case, waiting_since: Moment) -> CaseId {
  @last_id += 1
  @entries.insert(CaseId(@last_id), Entry { case, waiting_since })
  CaseId(@last_id)
}

// Returns the case that has waited longest, of those that `suits` accepts.
pub fn Docket.first_waiting(self, suits: fn(Case, Moment) -> Bool) -> CaseId? {
  claim if result is some(id) {
    @entries.row(id) is some(entry) and entry.waiting_since is not none
  }

  for row in @entries.all_by(it => it.waiting_since) {
    entry = row.value()
    if entry.waiting_since is some(since) and suits(entry.case, since) { return row.key() }
  }

  none
}

pub fn Docket.with_strikes(self, at_least: Int) -> List<CaseId> {
  @entries.all()
    .filter_map(row => if row.value().case.strikes.size >= at_least { row.key() } else { none })
}

pub fn Docket.get(self, id: CaseId) -> Entry? { @entries.get(id) }

pub fn Docket.case(self, id: CaseId) -> Case {
  @entries.get(id)?.case else panic("a case stays open while a batch or a message refers to it")
}

pub fn Docket.is_in_line(self, id: CaseId) -> Bool {
  @entries.read(id, entry => entry.waiting_since is not none) else false
}

// Takes a case out of the line, while its batch is out.
pub fn Docket.check_out(edit self, id: CaseId) -> Case {
  case = @case(id)
  @entries.put(id, Entry { case, waiting_since: none })
  case
}

pub fn Docket.put(edit self, id: CaseId, take entry: Entry) { @entries.put(id, entry) }

pub fn Docket.remove(edit self, id: CaseId) { @entries.remove(id) }
