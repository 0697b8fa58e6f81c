// Acts on the end of a batch.
import ./batches { Delivery, Outcome }
import ./cases { Case }
import ./ids { CaseId, WorkerName }
import ./policy { Policy }
import ./state { State }

pub fn end_batch(edit state: State, name: WorkerName, outcome: Outcome, now: Moment) {
  batch = state.remove_batch(name) else panic("only a worker that has a batch can end one")
  delivery = Delivery {
    batch: batch.id,
    worker: name,
    ended: now,
    outcome,
    size: batch.harmless.size + batch.messages.size,
    harmless: batch.harmless.size,
    messages: batch.messages,
  }

  var worker = state.workers.get(name)
  worker.record(batch, outcome, now)
  state.workers.put(name, worker)

  if outcome is :confirmed and batch.purpose is not :check {
    state.messages.note_confirmed(batch.messages, now)
  }

  match (batch.purpose, outcome) {
    (:ordinary, :confirmed) => state.messages.finish(batch.messages)
    (:ordinary, :lost) => open_case(edit state, Case(delivery), now)
    (:probe(id), _) => advance_case(edit state, id, delivery)
    (:check, :confirmed) => {}
    (:check, :lost) => state.messages.note_lost_check()
  }
}

fn open_case(edit state: State, case: Case, waiting_since: Moment) {
  id = state.docket.open(case, waiting_since)
  state.messages.move_to(:suspect(id), case.members)
}

fn advance_case(edit state: State, id: CaseId, delivery: Delivery) {
  var case = state.docket.case(id)
  departures = case.record(delivery)
  state.messages.finish(departures.finished)

  // Until some batch is confirmed, no worker can be checked. Dividing one case all the way gets
  // there sooner than taking turns would, so the case keeps its place in line.
  keeps_place = not state.messages.has_harmless() and case.stage is not :trial
  state.docket.put_back(id, case, if keeps_place { case.earliest().ended } else { delivery.ended })

  // These messages have waited since their last delivery, which puts them ahead of the case that
  // they left. They're the likelier ones to be innocent.
  if departures.split_off is some(other) { open_case(edit state, other, other.latest().ended) }
}

// Takes back a worker's batch, if it has one. This is for failures on the server's side, so it
// counts against neither the worker nor the messages.
pub fn take_back(edit state: State, name: WorkerName, now: Moment) {
  batch = state.remove_batch(name) else return
  match batch.purpose {
    :ordinary => state.messages.move_to(:ready, batch.messages)
    :probe(id) => state.docket.put_back(id, state.docket.case(id), now)
    :check => {}
  }
}

// No connection outlives the server, so the batches that were out are taken back.
pub fn restart(edit state: State, policy: Policy, now: Moment) {
  for name in state.busy_workers() { take_back(edit state, name, now) }
  state.policy = policy
}
