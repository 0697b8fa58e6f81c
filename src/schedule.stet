// When a case may go out, and to which worker. Nothing goes out unless pace.stet allows it. Then:
//
//   The worker is        It may have a case that's due    It may hurry one that isn't
//   fit                  yes                              yes
//   fit, and a witness   yes                              only if that isn't on trial
//   unfit                only as a last resort            no
import server/store
import ./batches { Delivery }
import ./cases { Case }
import ./docket { Docket, Entry }
import ./health { Worker }
import ./ids { BatchId, CaseId, WorkerName }
import ./pace
import ./state { State }
import ./waits

// For this long after a trial is due, it's kept from the worker that lost the last one. Otherwise a
// broken machine that asks first could take it every time.
const head_start = 1s

// How long health checks get to produce a fit worker, before an unfit one may have a case.
const wait_for_health = 5m

// Returns the case that has waited longest, of those that this worker may have now.
pub fn case_for(state: State, name: WorkerName, worker: Worker, now: Moment) -> CaseId? {
  if not state.pace.allows_probe(state.investigating.size(), now) { return none }
  if not health.is_fit_for_cases(state, worker) { return last_resort(state, name, worker, now) }

  early = early_trials_for(state, name)
  is_shut_off = is_shut_off_from_work(state, now)
  first_waiting(state.docket, name, early, (case, since) => {
    is_due(case, since, name, is_shut_off, now) or may_hurry(case, name, worker, early)
  })
}

// Returns the time from which a case counts as waiting, once it's back from this probe.
//
// Until some batch is confirmed, no worker can be checked. Dividing one case all the way gets there
// sooner than taking turns would, so the case keeps its place in line. So does one that's on its
// way to freeing memory that's short.
pub fn place_in_line(state: State, case: Case, probe: Delivery) -> Moment {
  frees_memory = state.pace.room is :short and probe.outcome is :confirmed
  keeps_place = (frees_memory or not state.messages.has_harmless()) and case.stage is not :trial
  if keeps_place { case.earliest().ended } else { probe.ended }
}

// ## Cases that are due

fn is_due(case: Case, since: Moment, name: WorkerName, is_shut_off: Bool, now: Moment) -> Bool {
  patience = case.patience() + if case.last_trial()?.worker == name { head_start } else { 0s }
  waits.has_passed(patience, since, now)
    or (is_shut_off and waits.has_passed(pace.wait_for_early_trial, since, now))
}

// Whether no ordinary batch can come to show that the workers are mended, so that a trial has to.
fn is_shut_off_from_work(state: State, now: Moment) -> Bool {
  state.pace.allows_early_trial(now)
    and state.ordinary.size() == 0
    and not state.messages.has_ready()
}

// ## Unfit workers

// A loss on an unfit machine could mislead a case, so it gets one only if there's no other hope.
fn last_resort(state: State, name: WorkerName, worker: Worker, now: Moment) -> CaseId? {
  last_confirmed = state.workers.last_confirmed
  if not checks_have_failed(state, last_confirmed, now) { return none }

  is_shut_off = is_shut_off_from_work(state, now)
  first_waiting(state.docket, name, :not_allowed, (case, since) => {
    // A search holds up no work, so it isn't worth as much of a risk.
    is_worth_the_risk = worker.confirmed_last_batch() or case.stage is not :search(_)

    // The checks get their time again for each case, from when it began to wait.
    is_due(case, since, name, is_shut_off, now)
      and is_worth_the_risk
      and checks_have_failed(state, max(since, last_confirmed), now)
  })
}

// Whether it's no use waiting for a health check to produce a fit worker. Either there are no
// harmless messages yet, or they've turned into poison, and nothing gets confirmed.
fn checks_have_failed(state: State, quiet_since: Moment, now: Moment) -> Bool {
  not state.messages.has_harmless() or waits.has_passed(wait_for_health, quiet_since, now)
}

// ## Hurrying a case that isn't due

// Which trials a worker may have before they're due.
type EarlyTrials =
  | not_allowed
  | through(BatchId)  // A case's first, or a repeat of one that was sent no later than this batch.

fn early_trials_for(state: State, name: WorkerName) -> EarlyTrials {
  // A witness would probably lose another trial too, and so cancel its last.
  if is_witness(state, name) { return :not_allowed }
  if state.policy.trust_checks { return :through(BatchId(state.last_batch)) }

  // Until an ordinary batch is confirmed after a trial, a repeat would only crash another worker.
  :through(BatchId(state.last_batch_at_ordinary_ack))
}

// Whether the worker has lost a trial that would be a strike, if it backed that up now.
pub fn is_witness(state: State, name: WorkerName) -> Bool {
  state.workers.get(name).accusation is some(accusation)
    and state.docket.get(accusation.case) is some(entry)
    and entry.case.could_strike(accusation.trial)
}

// What a case that's in line needs next.
type Need =
  | probe  // It isn't on trial.
  | first_trial
  | repeat_of(Delivery)
  | follow_up  // The worker that lost its last trial has yet to back that up, or cancel it.

fn need_of(case: Case) -> Need {
  if case.stage is not :trial { return :probe }
  trial = case.last_trial() else return :first_trial
  if case.awaits_witness() { :follow_up } else { :repeat_of(trial) }
}

// If you let this accept more, make sure that `first_waiting` finds it.
fn may_hurry(case: Case, name: WorkerName, worker: Worker, early: EarlyTrials) -> Bool {
  if not case.can_learn_from(name, worker.capacity) { return false }
  match need_of(case) {
    :probe => true
    :first_trial => early is :through(_)
    :repeat_of(trial) => {
      // Each trial that a broken machine loses makes the others wait longer for the next.
      may_be_broken = trial.worker == name and worker.has_lost_good_work()
      early is :through(last) and trial.batch <= last and not may_be_broken
    }
    :follow_up => false
  }
}

// ## Finding them
// Every waiting worker keeps asking, so it's too slow to try each case in line. `first_waiting`
// tries only those that these indexes offer, so they have to agree with the rules above. A case
// that `may_hurry` accepts and they leave out would wait until it's due, with no other sign.
// schedule.tests compares the two.

// These have only the cases that are in line.
pub data EntryIndexes {
  dividing: store.Index<Moment>,  // Those that aren't on trial, by when they began to wait.
  // The others, by the seconds of their patience, and then by when they began to wait.
  scheduled: store.Index<(Int, Moment)>,
  untried: store.Index<Moment>,  // Those that wait for their first trial.
  // Those whose trial may be repeated early, by that trial, and under each worker that struck them.
  repeatable: store.Index<BatchId>,
  struck: store.Index<(WorkerName, BatchId)>,
}

pub EntryIndexes is store.Indexes<CaseId, Entry> {
  fn add_keys(edit self, _id: CaseId, entry: Entry) {
    since = entry.waiting_since else return
    if entry.case.stage is :trial { @scheduled.add((entry.case.patience().seconds(), since)) }
    match need_of(entry.case) {
      :probe => @dividing.add(since)
      :first_trial => @untried.add(since)
      :repeat_of(trial) => {
        @repeatable.add(trial.batch)
        for strike in entry.case.strikes { @struck.add((strike.worker, trial.batch)) }
      }
      :follow_up => {}
    }
  }
}

// Each index offers the first of its cases that `suits` accepts. Returns the one of those that has
// waited longest.
fn first_waiting(
  docket: Docket,
  name: WorkerName,
  early: EarlyTrials,
  suits: fn(Case, Moment) -> Bool,
) -> CaseId? {
  claim if result is some(id) {
    docket.entries.row(id) is some(entry) and entry.waiting_since is not none
  }

  var found = next_on_schedule(docket).filter(id => is_suited(docket, id, suits))
  found += first_suited(docket, docket.entries.all_by(it => it.dividing), suits)
  if early is :through(last) {
    found += first_suited(docket, docket.entries.all_by(it => it.untried), suits)
    if not has_struck_all_repeatable(docket, name, last) {
      found += first_suited(docket, docket.entries.all_by(it => it.repeatable).through(last), suits)
    }
  }

  found.filter_map(id => (try docket.get(id)?.waiting_since, id)).min()?.1
}

// Returns one id at most.
fn first_suited<I: store.SavedKey>(
  docket: Docket,
  take rows: store.Iter<CaseId, Entry, store.InMemory, store.ByIndex<I>>,
  suits: fn(Case, Moment) -> Bool,
) -> List<CaseId> {
  for row in take rows {
    if is_suited(docket, row.key(), suits) { return [row.key()] }
  }

  []
}

fn is_suited(docket: Docket, id: CaseId, suits: fn(Case, Moment) -> Bool) -> Bool {
  docket.get(id) is some(entry) and entry.waiting_since is some(since) and suits(entry.case, since)
}

// Of the cases with the same patience, the first is due soonest, or the last if the date went back.
fn next_on_schedule(docket: Docket) -> List<CaseId> {
  var ids = List<CaseId>(), patience = 0
  while docket.entries.all_by(it => it.scheduled).after(patience).limit(1).keys()[..] is [id, ..] {
    patience = docket.case(id).patience().seconds()
    ids.push(id)
    ids.extend(docket.entries.all_by(it => it.scheduled).under(patience).reversed().limit(1).keys())
  }

  ids
}

// A worker can't hurry a case that it has struck, and one that has struck them all would read every
// one each time that it asked. It strikes a case once at most, and only a repeatable case is in
// `struck`, so equal counts mean that there are no others. Counting reads no case.
fn has_struck_all_repeatable(docket: Docket, name: WorkerName, last: BatchId) -> Bool {
  struck = docket.entries.all_by(it => it.struck).under(name).through((name, last)).count()
  struck == docket.entries.all_by(it => it.repeatable).through(last).count()
}
