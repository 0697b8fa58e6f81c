// The open cases, and the line in which they wait. schedule.stet says when each may go out.
import server/store
import ./cases { Case }
import ./ids { CaseId }
import ./schedule { EntryIndexes }

// A case has one batch out at a time, and meanwhile `waiting_since` is none.
pub data Entry { case: Case, waiting_since: Moment? }

pub type Docket {
  last_id: Int = 0,
  pub readonly entries: store.Table<CaseId, Entry, store.InMemory, EntryIndexes> = store.Table(),
}

pub Docket is store.Tables

pub fn Docket.new() -> Docket { Docket {} }

pub fn Docket.size(self) -> Size { @entries.size() }

pub fn Docket.open(edit self, take case: Case, waiting_since: Moment) -> CaseId {
  @last_id += 1
  @entries.insert(CaseId(@last_id), Entry { case, waiting_since })
  CaseId(@last_id)
}

pub fn Docket.with_strikes(self, at_least: Int) -> List<CaseId> {
  @entries.all()
    .filter_map(row => if row.value().case.strikes.size >= at_least { row.key() } else { none })
}

pub fn Docket.get(self, id: CaseId) -> Entry? { @entries.get(id) }

pub fn Docket.case(self, id: CaseId) -> Case {
  @entries.get(id)?.case else panic("a case stays open while a batch or a message refers to it")
}

pub fn Docket.is_in_line(self, id: CaseId) -> Bool {
  @entries.read(id, entry => entry.waiting_since is not none) else false
}

// Takes a case out of the line, while its batch is out.
pub fn Docket.check_out(edit self, id: CaseId) -> Case {
  case = @case(id)
  @entries.put(id, Entry { case, waiting_since: none })
  case
}

pub fn Docket.put(edit self, id: CaseId, take entry: Entry) { @entries.put(id, entry) }

pub fn Docket.remove(edit self, id: CaseId) { @entries.remove(id) }
