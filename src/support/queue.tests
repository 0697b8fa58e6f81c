// A queue whose workers answer at once. Unlike a Fleet, it checks nothing by itself, so it can hold
// thousands of messages.
import /src/dispatch
import /src/intake
import /src/messages { Arrival, Body }
import /src/policy { Policy }
import /src/settle
import /src/state { State }

pub data Queue { state: State, workers: Size, now: Moment = Moment.epoch() + 24h }

// Messages 1 to 4 are harmless.
pub fn Queue.new(policy: Policy, workers: Size) -> Queue {
  var queue = Queue { state: State { policy }, workers }
  queue.put(4)
  expect queue.take_turn(_ => false)
  queue
}

pub fn Queue.put(edit self, count: Size) {
  arrival = Arrival { body: Body { bytes: Frozen.of(List<u8>()) } }
  _ = intake.accept(edit @state, List.filled(count, arrival))
}

// Every worker asks for a batch, and then they all answer. Returns false if none gets one.
pub fn Queue.take_turn(edit self, is_fatal: fn(Int) -> Bool) -> Bool {
  for i in 0..@workers { _ = dispatch.assign(edit @state, "w{i}", @now) }
  busy = @state.busy_workers()
  for name in busy {
    batch = @state.batch_of(name) else panic("it's busy")
    is_lost = batch.all_ids().any(id => is_fatal(Int(id)))
    settle.end_batch(edit @state, name, if is_lost { :lost } else { :confirmed }, @now)
  }

  not busy.is_empty()
}
