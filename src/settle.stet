// Acts on the end of a batch.
import ./batches { Outcome }
import ./ids { WorkerName }
import ./policy { Policy }
import ./state { State }

pub fn end_batch(edit state: State, name: WorkerName, outcome: Outcome) {
  batch = state.ordinary.get(name) else panic("only a worker that has a batch can end one")
  state.ordinary.remove(name)
  match outcome {
    :confirmed => state.messages.finish(batch.messages)
    :lost => state.messages.move_to(:ready, batch.messages)
  }
}

// Takes back a worker's batch, if it has one. This is for failures on the server's side, so it
// counts against neither the worker nor the messages.
pub fn take_back(edit state: State, name: WorkerName) {
  batch = state.batch_of(name) else return
  state.ordinary.remove(name)
  state.messages.move_to(:ready, batch.messages)
}

// No connection outlives the server, so the batches that were out are taken back.
pub fn restart(edit state: State, policy: Policy) {
  for name in state.busy_workers() { take_back(edit state, name) }
  state.policy = policy
}
