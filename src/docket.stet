// The open cases, and the line in which they wait for a worker.
import server/store
import ./cases { Case }
import ./ids { BatchId, CaseId, WorkerName }

// A case has one batch out at a time, and meanwhile `waiting_since` is none.
pub data Entry { case: Case, waiting_since: Moment? }

// These have only the cases that are in line.
data EntryIndexes {
  dividing: store.Index<Moment>,  // Those that aren't on trial, by when they began to wait.
  // The others, by the seconds of their patience, and then by when they began to wait.
  scheduled: store.Index<(Int, Moment)>,
  untried: store.Index<Moment>,  // Those that wait for their first trial.
  // Those whose trial may be repeated early, by that trial, and under each worker that struck them.
  repeatable: store.Index<BatchId>,
  struck: store.Index<(WorkerName, BatchId)>,
}

EntryIndexes is store.Indexes<CaseId, Entry> {
  fn add_keys(edit self, _id: CaseId, entry: Entry) {
    since = entry.waiting_since else return
    if entry.case.stage is not :trial { return @dividing.add(since) }
    @scheduled.add((entry.case.patience().seconds(), since))
    trial = entry.case.last_trial() else return @untried.add(since)
    if entry.case.awaits_witness() { return }
    @repeatable.add(trial.batch)
    for strike in entry.case.strikes { @struck.add((strike.worker, trial.batch)) }
  }
}

pub type Docket {
  last_id: Int = 0,
  pub readonly entries: store.Table<CaseId, Entry, store.InMemory, EntryIndexes> = store.Table(),
}

pub Docket is store.Tables

pub fn Docket.new() -> Docket { Docket {} }

pub fn Docket.size(self) -> Size { @entries.size() }

pub fn Docket.open(edit self, take case: Case, waiting_since: Moment) -> CaseId {
  @last_id += 1
  @entries.insert(CaseId(@last_id), Entry { case, waiting_since })
  CaseId(@last_id)
}

// Returns the case that has waited longest, of those that `suits` accepts for this worker.
//
// Every waiting worker keeps asking, so if `repeats_through` is none, the only trials that this
// offers are next on the schedule. Otherwise it adds those that haven't been tried since that
// batch.
pub fn Docket.first_waiting(
  self,
  worker: WorkerName,
  repeats_through: BatchId?,
  suits: fn(Case, Moment) -> Bool,
) -> CaseId? {
  claim if result is some(id) {
    @entries.row(id) is some(entry) and entry.waiting_since is not none
  }

  var found = @next_on_schedule().filter(id => @is_suited(id, suits))
  found += @first_suited(@entries.all_by(it => it.dividing), suits)
  if repeats_through is some(last) {
    found += @first_suited(@entries.all_by(it => it.untried), suits)
    if not @are_all_struck(worker, last) {
      found += @first_suited(@entries.all_by(it => it.repeatable).through(last), suits)
    }
  }

  found.filter_map(id => (try @get(id)?.waiting_since, id)).min()?.1
}

// Returns one id at most.
fn Docket.first_suited<I: store.SavedKey>(
  self,
  take rows: store.Iter<CaseId, Entry, store.InMemory, store.ByIndex<I>>,
  suits: fn(Case, Moment) -> Bool,
) -> List<CaseId> {
  for row in take rows {
    if @is_suited(row.key(), suits) { return [row.key()] }
  }

  []
}

fn Docket.is_suited(self, id: CaseId, suits: fn(Case, Moment) -> Bool) -> Bool {
  @get(id) is some(entry) and entry.waiting_since is some(since) and suits(entry.case, since)
}

// Of the cases with the same patience, the first is due soonest, or the last if the date went back.
fn Docket.next_on_schedule(self) -> List<CaseId> {
  var ids = List<CaseId>(), patience = 0
  while @entries.all_by(it => it.scheduled).after(patience).limit(1).keys().first() is some(id) {
    patience = @case(id).patience().seconds()
    ids.push(id)
    ids.extend(@entries.all_by(it => it.scheduled).under(patience).reversed().limit(1).keys())
  }

  ids
}

fn Docket.are_all_struck(self, worker: WorkerName, last: BatchId) -> Bool {
  @entries.all_by(it => it.struck).under(worker).through((worker, last)).count()
    == @entries.all_by(it => it.repeatable).through(last).count()
}

pub fn Docket.with_strikes(self, at_least: Int) -> List<CaseId> {
  @entries.all()
    .filter_map(row => if row.value().case.strikes.size >= at_least { row.key() } else { none })
}

pub fn Docket.get(self, id: CaseId) -> Entry? { @entries.get(id) }

pub fn Docket.case(self, id: CaseId) -> Case {
  @entries.get(id)?.case else panic("a case stays open while a batch or a message refers to it")
}

pub fn Docket.is_in_line(self, id: CaseId) -> Bool {
  @entries.read(id, entry => entry.waiting_since is not none) else false
}

// Takes a case out of the line, while its batch is out.
pub fn Docket.check_out(edit self, id: CaseId) -> Case {
  case = @case(id)
  @entries.put(id, Entry { case, waiting_since: none })
  case
}

pub fn Docket.put(edit self, id: CaseId, take entry: Entry) { @entries.put(id, entry) }

pub fn Docket.remove(edit self, id: CaseId) { @entries.remove(id) }
