// Decides what a worker gets next, and hands it out.
import ./batches { Batch, Purpose }
import ./cases { Case }
import ./ids { BatchId, CaseId, MessageId, WorkerName }
import ./messages { Body }
import ./state { State }
import ./waits

// What a worker is sent.
pub data Shipment { id: BatchId, messages: List<(MessageId, Body)> }

// Returns none if the worker has to wait.
pub fn choose(state: State, name: WorkerName, now: Moment) -> Purpose? {
  if state.has_free_slot() {
    case = state.docket.first_waiting((case, since) => {
      is_good_match(case, name) or waits.has_passed(case.patience(), since, now)
    })

    if case is some(id) { return :probe(id) }
  }

  if state.messages.has_ready() { :ordinary } else { none }
}

// A second failure on the same machine says little about the messages.
fn is_good_match(case: Case, name: WorkerName) -> Bool {
  case.stage is not :trial and not case.was_just_lost_by(name)
}

pub fn assign(edit state: State, name: WorkerName, now: Moment) -> Shipment? {
  purpose = try choose(state, name, now)
  state.last_batch += 1
  id = BatchId(state.last_batch)
  match purpose {
    :ordinary => {
      batch = Batch { id, purpose, messages: state.messages.oldest_ready(state.policy.batch_size) }
      state.messages.move_to(:out, batch.messages)
      state.ordinary.insert(name, batch)
      ship(state, batch)
    }
    :probe(case_id) => {
      case = state.docket.check_out(case_id)
      batch = Batch { id, purpose, messages: case.next_suspects(), harmless: padding(state, case) }
      state.investigating.insert(name, batch)
      ship(state, batch)
    }
  }
}

// Padding never makes a batch larger than one that was confirmed, in case size is what kills. A
// case's own members may have been confirmed apart, but mustn't be put back together by accident.
fn padding(state: State, case: Case) -> List<MessageId> {
  harmless = state.messages.harmless_ids()
  size = min(case.padded_size(), min(harmless.size, state.policy.batch_size))
  room = Size.of(size - case.next_suspects().size) else return []
  members = Set.of(case.members)
  harmless.filter(id => not members.has(id)).first_items(room)
}

fn ship(state: State, batch: Batch) -> Shipment {
  messages = (batch.harmless + batch.messages).map(id => {
    (id, state.messages.body(id) else panic("a message that can be sent has a body"))
  })

  Shipment { id: batch.id, messages }
}
