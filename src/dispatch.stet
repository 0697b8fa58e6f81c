// Decides what a worker gets next, and hands it out.
import ./batches { Batch, Purpose }
import ./cases { Case }
import ./ids { BatchId, CaseId, MessageId, WorkerName }
import ./messages { Body }
import ./state { State }
import ./waits

// What a worker is sent.
pub data Shipment { id: BatchId, messages: List<(MessageId, Body)> }

// Returns none if the worker has to wait.
pub fn choose(state: State, name: WorkerName, now: Moment) -> Purpose? {
  if state.has_free_slot() {
    case = state.docket.first_waiting((case, since) => {
      is_good_match(case, name) or waits.has_passed(case.patience(), since, now)
    })

    if case is some(id) { return :probe(id) }
  }

  if state.messages.has_ready() { :ordinary } else { none }
}

// A second failure on the same machine says little about the messages.
fn is_good_match(case: Case, name: WorkerName) -> Bool {
  case.stage is not :trial and not case.was_just_lost_by(name)
}

pub fn assign(edit state: State, name: WorkerName, now: Moment) -> Shipment? {
  purpose = try choose(state, name, now)
  state.last_batch += 1
  id = BatchId(state.last_batch)
  match purpose {
    :ordinary => {
      batch = Batch { id, purpose, messages: state.messages.oldest_ready(state.policy.batch_size) }
      state.messages.move_to(:out, batch.messages)
      state.ordinary.insert(name, batch)
      ship(state, batch)
    }
    :probe(case_id) => {
      batch = Batch { id, purpose, messages: state.docket.check_out(case_id).next_suspects() }
      state.investigating.insert(name, batch)
      ship(state, batch)
    }
  }
}

fn ship(state: State, batch: Batch) -> Shipment {
  messages = batch.messages.map(id => {
    (id, state.messages.body(id) else panic("a message that can be sent has a body"))
  })

  Shipment { id: batch.id, messages }
}
