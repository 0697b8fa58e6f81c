// How the server's records have to agree with the ledger of what really happened. Every change is
// proved to keep this true.
import ./batches { Delivery }
import ./ids { CaseId, MessageId, is_among }
import ./state { State }

// Rule 5. No message is lost, and none is taken for harmless until a worker has confirmed it.
pub spec fn accounts_for_messages(state: State) -> Bool {
  facts = state.ledger.facts()
  none_is_lost = every id: MessageId {
    if 1 <= Int(id) <= state.messages.last_id {
      state.messages.places.row(id) is not none
        or facts.confirmed.has(id)
        or facts.discarded.has(id)
    }
  }

  harmless_are_confirmed = every id: MessageId {
    if state.messages.harmless.row(id) is not none { facts.confirmed.has(id) }
  }

  cases_are_right = every case: CaseId, id: MessageId {
    if state.docket.entries.row(case) is some(entry) and entry.case.takes_as_confirmed(id) {
      facts.confirmed.has(id)
    }
  }

  none_is_lost and harmless_are_confirmed and cases_are_right
}

pub spec fn is_noted(state: State, delivery: Delivery) -> Bool {
  delivery.outcome is :lost or is_among(delivery.messages, state.ledger.facts().confirmed)
}

pub proof fn new_state_passes() { claim accounts_for_messages(State {}) }
