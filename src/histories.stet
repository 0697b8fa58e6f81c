// Rule 6: what it means for a case's history to be true, and why it stays so.
import ./batches { Batch, Delivery }
import ./cases { Case, is_history_of }
import ./ids { BatchId, MessageId, is_among, is_share }
import ./ledger { Ending, Endings }

pub spec fn has_true_history(case: Case, endings: Endings) -> Bool {
  is_true_history(case.history, case.members, endings)
}

// It goes back to the ordinary batch that was lost, and lists every later one that held a member.
spec fn is_true_history(history: [Delivery], members: [MessageId], endings: Endings) -> Bool {
  opaque
  invents_nothing = every delivery in history {
    endings.get(delivery.batch) is some(ending) and describes(delivery, ending, members)
  }

  has_start = every id in members {
    any first in history { first.kind is :ordinary and first.messages.has(id) }
  }

  omits_nothing = every first in history {
    every batch: BatchId, id: MessageId {
      if first.kind is :ordinary
          and batch >= first.batch
          and members.has(id)
          and held(endings, batch, id) {
        any delivery in history { delivery.batch == batch }
      }
    }
  }

  invents_nothing and has_start and omits_nothing
}

pub spec fn describes(delivery: Delivery, ending: Ending, members: [MessageId]) -> Bool {
  delivery.batch == ending.batch.id
    and delivery.worker == ending.worker
    and delivery.outcome == ending.outcome
    and delivery.ended == ending.time
    and (delivery.kind is :ordinary) == (ending.batch.purpose is :ordinary)
    and delivery.harmless == ending.batch.harmless.size
    and delivery.size == ending.batch.harmless.size + ending.batch.messages.size
    and is_share(delivery.messages, ending.batch.messages, members)
    and delivery.capacity <= (ending.previous?.capacity else 0)
    and if delivery.confirmed_before is some(batch) {
      ending.previous is some(previous)
        and previous.batch == batch
        and previous.outcome is :confirmed
    }
}

pub spec fn held(endings: Endings, batch: BatchId, id: MessageId) -> Bool {
  endings.get(batch) is some(ending) and ending.batch.messages.has(id)
}

// Whether no batch that was sent later has held any of its messages.
pub spec fn is_latest(batch: Batch, endings: Endings) -> Bool {
  every later: BatchId, id: MessageId {
    if held(endings, later, id) and batch.messages.has(id) { later <= batch.id }
  }
}

// ## Lemmas

pub proof fn starts_true(delivery: Delivery, ending: Ending, endings: Endings) {
  claim if is_latest(ending.batch, endings)
      and ending.batch.purpose is :ordinary
      and describes(delivery, ending, delivery.messages)
      and delivery.messages == ending.batch.messages {
    is_true_history([delivery], delivery.messages, endings.with_entry(ending.batch.id, ending))
  }
}

pub proof fn survives_other_batch(case: Case, ending: Ending, endings: Endings) {
  claim if has_true_history(case, endings)
      and not endings.has(ending.batch.id)
      and (every id in case.members { not ending.batch.messages.has(id) }) {
    has_true_history(case, endings.with_entry(ending.batch.id, ending))
  }
}

// That goes for the case that was probed, and for one that splits off from it.
pub proof fn survives_probe(was: Case, delivery: Delivery, ending: Ending, endings: Endings) {
  spec later = endings.with_entry(ending.batch.id, ending)
  spec history = was.history + [delivery]
  spec assumptions_hold = has_true_history(was, endings)
    and not endings.has(ending.batch.id)
    and describes(delivery, ending, was.members)
    and delivery.kind is not :ordinary
  claim if assumptions_hold { is_true_history(history, was.members, later) }
  claim every case: Case {
    if assumptions_hold
        and is_among(case.members, was.members)
        and is_history_of(case.history, case.members, history) {
      has_true_history(case, later)
    }
  } by {
    survives_narrowing(history, was.members, case, later)
  }
}

pub proof fn survives_narrowing(
  history: [Delivery],
  members: [MessageId],
  case: Case,
  endings: Endings,
) {
  claim if is_true_history(history, members, endings)
      and is_among(case.members, members)
      and is_history_of(case.history, case.members, history) {
    has_true_history(case, endings)
  }
}
