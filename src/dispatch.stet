// Decides what a worker gets next, and hands it out.
import ./batches { Batch }
import ./ids { BatchId, MessageId, WorkerName }
import ./messages { Body }
import ./state { State }

// What a worker is sent.
pub data Shipment { id: BatchId, messages: List<(MessageId, Body)> }

pub fn has_work(state: State) -> Bool { state.messages.has_ready() }

pub fn assign(edit state: State, name: WorkerName) -> Shipment? {
  if not has_work(state) { return none }
  state.last_batch += 1
  batch = Batch {
    id: BatchId(state.last_batch),
    messages: state.messages.oldest_ready(state.policy.batch_size),
  }

  state.messages.move_to(:out, batch.messages)
  state.ordinary.insert(name, batch)
  ship(state, batch)
}

fn ship(state: State, batch: Batch) -> Shipment {
  messages = batch.messages.map(id => {
    (id, state.messages.body(id) else panic("a message that can be sent has a body"))
  })

  Shipment { id: batch.id, messages }
}
