// Acts on the end of a batch, or of a quarantine.
import ./batches { Delivery, Kind, Outcome }
import ./cases { Case }
import ./docket { Entry }
import ./ids { BatchId, CaseId, WorkerName }
import ./state { State }
import ./verdicts { Disposal }
import ./workers { Accusation }

pub fn end_batch(edit state: State, name: WorkerName, outcome: Outcome, now: Moment) {
  batch = state.remove_batch(name) else panic("only a worker that has a batch can end one")
  var worker = state.workers.get(name)
  (confirmed_before, capacity) = (worker.just_confirmed(), worker.capacity)
  worker.record(batch, outcome, now)
  if worker.accusation.take() is some(accusation) {
    follow_up(edit state, accusation, batch.id, outcome)
  }

  delivery = Delivery {
    batch: batch.id,
    worker: name,
    ended: now,
    kind: :ordinary,
    outcome,
    confirmed_before,
    capacity,
    size: batch.size(),
    harmless: batch.harmless.size,
    messages: batch.messages,
  }

  match (batch.purpose, outcome) {
    (:ordinary, :confirmed) => {
      state.messages.note_confirmed(batch.messages, now)
      state.messages.finish(batch.messages)
    }
    (:ordinary, :lost) => open_case(edit state, Case(delivery), now)
    (:probe(id), _) => {
      case = state.docket.case(id)
      kind: Kind = if case.stage is :trial { :trial } else { :probe }
      if kind is :trial and outcome is :lost {
        worker.accusation = Accusation { case: id, trial: batch.id }
      }

      advance_case(edit state, id, case, Delivery { ..delivery, kind })
    }
    (:check, :confirmed) => {}
    (:check, :lost) => state.messages.note_lost_check()
  }

  state.workers.put(name, worker)
}

fn follow_up(edit state: State, accusation: Accusation, next: BatchId, outcome: Outcome) {
  var entry = state.docket.get(accusation.case) else return  // It was decided without this worker.
  entry.case.follow_up(accusation.trial, next, outcome)
  file_case(edit state, accusation.case, entry)
}

// Saves a case that has changed, or ends it if it's decided.
fn file_case(edit state: State, id: CaseId, take entry: Entry) {
  if entry.case.is_closed() { return state.docket.remove(id) }

  // A batch that's out may yet clear the case, so the verdict waits for it.
  if entry.waiting_since is not none
      and verdicts.judge(entry.case, state.policy.retries) is some(verdict) {
    state.docket.remove(id)
    state.messages.quarantine(id, verdict.case.members)
    state.verdicts.insert(id, verdict)
  } else {
    state.docket.put(id, entry)
  }
}

fn open_case(edit state: State, case: Case, waiting_since: Moment) {
  id = state.docket.open(case, waiting_since)
  state.messages.move_to(:suspect(id), case.members)
}

fn advance_case(edit state: State, id: CaseId, take case: Case, delivery: Delivery) {
  if delivery.outcome is :confirmed { state.messages.note_confirmed_suspects(delivery.messages) }

  history = case.history + [delivery]
  departures = case.record(delivery)
  harmless = cases.most_confirmed_together(departures.finished, history)
  state.messages.note_confirmed(harmless, delivery.ended)
  state.messages.finish(departures.finished)

  // Until some batch is confirmed, no worker can be checked. Dividing one case all the way gets
  // there sooner than taking turns would, so the case keeps its place in line.
  keeps_place = not state.messages.has_harmless() and case.stage is not :trial
  waiting_since = if keeps_place { case.earliest().ended } else { delivery.ended }
  file_case(edit state, id, Entry { case, waiting_since })

  // These messages have waited since their last delivery, which puts them ahead of the case that
  // they left. They're the likelier ones to be innocent.
  if departures.split_off is some(other) { open_case(edit state, other, other.latest().ended) }
}

// Returns false if that case isn't in quarantine.
pub fn end_quarantine(edit state: State, id: CaseId, disposal: Disposal) -> Bool {
  verdict = state.verdicts.get(id) else return false
  state.verdicts.remove(id)
  match disposal {
    :release => state.messages.move_to(:ready, verdict.case.members)
    :discard => state.messages.finish(verdict.case.members)
  }

  true
}

// Takes back a worker's batch, if it has one. This is for failures on the server's side, so it
// counts against neither the worker nor the messages.
pub fn take_back(edit state: State, name: WorkerName, now: Moment) {
  batch = state.remove_batch(name) else return
  match batch.purpose {
    :ordinary => state.messages.move_to(:ready, batch.messages)
    :probe(id) =>
      file_case(edit state, id, Entry { case: state.docket.case(id), waiting_since: now })
    :check => {}
  }
}
