// Acts on the end of a batch, or of a quarantine.
import ./audit { accounts_for_messages, is_noted }
import ./batches { Delivery, Kind, Outcome }
import ./bookkeeping { describes, is_consistent }
import ./cases { Case }
import ./docket { Entry }
import ./ids { BatchId, CaseId, WorkerName }
import ./state { State }
import ./verdicts { Disposal }
import ./workers { Accusation }

pub fn end_batch(edit state: State, name: WorkerName, outcome: Outcome, now: Moment) {
  claim (old state).batch_of(name) is some(ended)
    and identical(state.ledger.facts(), (old state).ledger.facts().after_batch(ended, outcome))
  claim state.messages.rewrites_no_body((old state).messages)
  claim if is_consistent(old state) { is_consistent(state) }
  claim if is_consistent(old state) and accounts_for_messages(old state) {
    accounts_for_messages(state)
  }

  batch = state.batch_of(name) else panic("only a worker that has a batch can end one")
  state.ledger.note_batch(batch, outcome)
  var worker = state.workers.get(name)
  (confirmed_before, capacity) = (worker.just_confirmed(), worker.capacity)
  worker.record(batch, outcome, now)
  if worker.accusation.take() is some(accusation) {
    follow_up(edit state, accusation, batch.id, outcome)
  }

  delivery = Delivery {
    batch: batch.id,
    worker: name,
    ended: now,
    kind: :ordinary,
    outcome,
    confirmed_before,
    capacity,
    size: batch.size(),
    harmless: batch.harmless.size,
    messages: batch.messages,
  }

  match batch.purpose {
    :ordinary => end_ordinary(edit state, delivery)
    :probe(id) => {
      case = state.docket.case(id)
      kind: Kind = if case.stage is :trial { :trial } else { :probe }
      if kind is :trial and outcome is :lost {
        worker.accusation = Accusation { case: id, trial: batch.id }
      }

      end_probe(edit state, id, case, Delivery { ..delivery, kind })
      quarantine_if_decided(edit state, id)
    }
    :check => {
      state.investigating.remove(name)
      if outcome is :lost { state.messages.note_lost_check() }
    }
  }

  state.workers.put(name, worker)
}

fn follow_up(edit state: State, accusation: Accusation, next: BatchId, outcome: Outcome) {
  claim if is_consistent(old state) { is_consistent(state) }
  claim if is_consistent(old state) and accounts_for_messages(old state) {
    accounts_for_messages(state)
  }

  var entry = state.docket.get(accusation.case) else return  // It was decided without this worker.
  entry.case.follow_up(accusation.trial, next, outcome)
  state.docket.put(accusation.case, entry)
  quarantine_if_decided(edit state, accusation.case)
}

fn quarantine_if_decided(edit state: State, id: CaseId) {
  claim if is_consistent(old state) { is_consistent(state) }
  claim if is_consistent(old state) and accounts_for_messages(old state) {
    accounts_for_messages(state)
  }

  entry = state.docket.get(id) else return

  // A batch that's out may yet clear the case, so the verdict waits for it.
  if entry.waiting_since is none { return }
  verdict = verdicts.judge(entry.case, state.policy.retries) else return
  state.docket.remove(id)
  state.messages.quarantine(id, verdict.case.members)
  state.verdicts.insert(id, verdict)
}

fn open_case(edit state: State, case: Case, waiting_since: Moment) {
  id = state.docket.open(case, waiting_since)
  state.messages.move_to(:suspect(id), case.members)
}

fn end_ordinary(edit state: State, delivery: Delivery) {
  spec is_due = is_consistent(old state)
    and (old state).ordinary.row(delivery.worker) is some(batch)
    and describes(delivery, batch)
  claim if is_due { is_consistent(state) }
  claim if is_due and accounts_for_messages(old state) and is_noted(state, delivery) {
    accounts_for_messages(state)
  }

  state.ordinary.remove(delivery.worker)
  match delivery.outcome {
    :confirmed => {
      state.messages.note_confirmed(delivery.messages, delivery.ended)
      state.messages.finish(delivery.messages)
    }
    :lost => open_case(edit state, Case(delivery), delivery.ended)
  }
}

fn end_probe(edit state: State, id: CaseId, take case: Case, delivery: Delivery) {
  spec is_due = is_consistent(old state)
    and (old state).investigating.row(delivery.worker) is some(batch)
    and batch.purpose == :probe(id)
    and (old state).docket.entries.row(id)?.case == old case
    and describes(delivery, batch)
  claim if is_due { is_consistent(state) }
  claim if is_due and accounts_for_messages(old state) and is_noted(state, delivery) {
    accounts_for_messages(state)
  }

  state.investigating.remove(delivery.worker)
  if delivery.outcome is :confirmed { state.messages.note_confirmed_suspects(delivery.messages) }

  history = case.history + [delivery]
  departures = case.record(delivery)
  harmless = cases.most_confirmed_together(departures.finished, history)
  state.messages.note_confirmed(harmless, delivery.ended)
  state.messages.finish(departures.finished)

  // Until some batch is confirmed, no worker can be checked. Dividing one case all the way gets
  // there sooner than taking turns would, so the case keeps its place in line.
  keeps_place = not state.messages.has_harmless() and case.stage is not :trial
  waiting_since = if keeps_place { case.earliest().ended } else { delivery.ended }
  if case.is_closed() {
    state.docket.remove(id)
  } else {
    state.docket.put(id, Entry { case, waiting_since })
  }

  // These messages have waited since their last delivery, which puts them ahead of the case that
  // they left. They're the likelier ones to be innocent.
  if departures.split_off is some(other) { open_case(edit state, other, other.latest().ended) }
}

// Returns false if that case isn't in quarantine.
pub fn end_quarantine(edit state: State, id: CaseId, disposal: Disposal) -> Bool {
  claim match (old state).verdicts.row(id) {
    some(verdict) => result
      and identical(
        state.ledger.facts(),
        (old state).ledger.facts().after_disposal(verdict.case.members, disposal),
      )
    none => not result and identical(state, old state)
  }

  claim if is_consistent(old state) { is_consistent(state) }
  claim if is_consistent(old state) and accounts_for_messages(old state) {
    accounts_for_messages(state)
  }

  verdict = state.verdicts.get(id) else return false
  state.ledger.note_disposal(verdict.case.members, disposal)
  state.verdicts.remove(id)
  match disposal {
    :release => state.messages.move_to(:ready, verdict.case.members)
    :discard => state.messages.finish(verdict.case.members)
  }

  true
}

// Takes back a worker's batch, if it has one. This is for failures on the server's side, so it
// counts against neither the worker nor the messages.
pub fn take_back(edit state: State, name: WorkerName, now: Moment) {
  claim if is_consistent(old state) { is_consistent(state) }
  claim if is_consistent(old state) and accounts_for_messages(old state) {
    accounts_for_messages(state)
  }

  batch = state.remove_batch(name) else return
  match batch.purpose {
    :ordinary => state.messages.move_to(:ready, batch.messages)
    :probe(id) => {
      state.docket.put(id, Entry { case: state.docket.case(id), waiting_since: now })
      quarantine_if_decided(edit state, id)
    }
    :check => {}
  }
}
