// How the server's records have to agree with the ledger of what really happened. Every change is
// proved to keep this true.
import ./bookkeeping { is_consistent }
import ./histories { has_true_history, is_latest }
import ./ids { BatchId, CaseId, MessageId, WorkerName }
import ./ledger { Ending }
import ./ordering { holders_match, none_lingers }
import ./state { State }
import ./witnesses

pub spec fn is_sound(state: State) -> Bool {
  has_true_records(state)
    and witnesses.are_true(state)
    and holders_match(state)
    and none_lingers(state)
}

// This much holds even partway through the end of a batch, before the worker's row is saved.
pub spec fn has_true_records(state: State) -> Bool {
  is_consistent(state)
    and accounts_for_messages(state)
    and has_true_histories(state)
    and has_fresh_batch_ids(state)
}

// Rule 5. No message is lost, and none is taken for harmless until a worker has confirmed it.
pub spec fn accounts_for_messages(state: State) -> Bool {
  facts = state.ledger.facts()
  none_is_lost = every id: MessageId {
    if 1 <= Int(id) <= state.messages.last_id {
      state.messages.places.row(id) is not none
        or facts.confirmed.has(id)
        or facts.discarded.has(id)
        or state.messages.key_facts().was_replaced(id)
    }
  }

  harmless_are_confirmed = every id: MessageId {
    if state.messages.harmless.row(id) is not none { facts.confirmed.has(id) }
  }

  cases_are_right = every case: CaseId, id: MessageId {
    if state.docket.entries.row(case) is some(entry) and entry.case.takes_as_confirmed(id) {
      facts.confirmed.has(id)
    }
  }

  none_is_lost and harmless_are_confirmed and cases_are_right
}

// Rule 6, both for a quarantine and for a case that's still open.
pub spec fn has_true_histories(state: State) -> Bool {
  endings = state.ledger.facts().endings
  every id: CaseId {
    (if state.docket.entries.row(id)?.case is some(case) { has_true_history(case, endings) })
      and if state.verdicts.row(id)?.case is some(case) { has_true_history(case, endings) }
  }
}

// No id is used twice, so what the ledger says of a batch never changes.
pub spec fn has_fresh_batch_ids(state: State) -> Bool {
  endings = state.ledger.facts().endings
  were_issued = every id: BatchId {
    if endings.get(id) is some(ending) {
      Int(id) <= state.last_batch and Int(ending.last_sent) <= state.last_batch
    }
  }

  have_not_ended = every name: WorkerName {
    if state.batch_out(name) is some(batch) {
      Int(batch.id) <= state.last_batch and not endings.has(batch.id)
    }
  }

  differ = every name: WorkerName, other: WorkerName {
    if state.batch_out(name) is some(batch) and state.batch_out(other)?.id == batch.id {
      name == other
    }
  }

  are_latest = every name: WorkerName {
    if state.ordinary.row(name) is some(batch) { is_latest(batch, endings) }
  }

  are_sent_in_turn = every id: BatchId {
    if endings.get(id) is some(ending) and state.batch_out(ending.worker) is some(batch) {
      ending.last_sent < batch.id
    }
  }

  were_issued and have_not_ended and differ and are_latest and are_sent_in_turn
}

pub proof fn new_state_is_sound() { claim is_sound(State {}) }

// A batch holds no members of any case but the one that it probes, so its end concerns no others.
pub proof fn others_survive(state: State, ending: Ending) {
  spec endings = state.ledger.facts().endings
  spec later = endings.with_entry(ending.batch.id, ending)
  spec assumptions_hold = has_true_records(state) and state.batch_out(ending.worker) == ending.batch
  claim every id: CaseId {
    if assumptions_hold
        and state.docket.entries.row(id)?.case is some(case)
        and ending.batch.purpose != :probe(id) {
      has_true_history(case, later)
    }
  } by {
    if state.docket.entries.row(id)?.case is some(case) {
      histories.survives_other_batch(case, ending, endings)
    }
  }

  claim every id: CaseId {
    if assumptions_hold and state.verdicts.row(id)?.case is some(case) {
      has_true_history(case, later)
    }
  } by {
    if state.verdicts.row(id)?.case is some(case) {
      histories.survives_other_batch(case, ending, endings)
    }
  }
}
