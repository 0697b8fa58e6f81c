// Each rule has to refuse a bad change, or else its proof would say nothing.
import ./batches { Purpose }
import ./ids { BatchId, MessageId }
import ./messages { Arrival, Body }

// Message 1 is ready, 2 is a suspect, 3 is finished and harmless, and the only investigator is
// busy.
fn busy_state() -> State {
  var state = State {}
  _ = state.messages.add(List.filled(3, Arrival { body: Body { bytes: Frozen.of(List<u8>()) } }))
  state.messages.note_confirmed([MessageId(3)], Moment.epoch())
  state.messages.finish([MessageId(3)])
  state.messages.move_to(:suspect(CaseId(1)), [MessageId(2)])
  state.investigating.insert("v", batch_of(:probe(CaseId(1)), 2))
  state
}

fn batch_of(purpose: Purpose, message: Int) -> Batch {
  Batch { id: BatchId(1), purpose, sent: Moment.epoch(), messages: [MessageId(message)] }
}

fn is_allowed(change: fn(edit State)) -> Bool { is_allowed_in(busy_state(), change) }

fn is_allowed_in(before: State, change: fn(edit State)) -> Bool {
  var after = copy before, tx = saved_state.fake_tx("", Moment.epoch())
  change(edit after)
  saved_state.run_rules(before, after, edit tx)
  tx.broken_rule is none
}

test "one investigation too many is refused" {
  expect not is_allowed(state => state.investigating.insert("w", batch_of(:check, 1)))
}

test "after the allotment is lowered, the extra investigations may end, but none may begin" {
  var crowded = busy_state()
  crowded.ask_for_allotment(3)
  crowded.investigating.insert("t", padded_with(3, :check))
  crowded.investigating.insert("u", padded_with(3, :check))
  expect is_allowed_in(crowded, state => state.ask_for_allotment(1))

  crowded.ask_for_allotment(1)
  expect is_allowed_in(crowded, state => state.investigating.remove("v"))
  next: WorkerName = each("v", "w")
  expect not is_allowed_in(crowded, state => {
    state.investigating.remove("v")
    state.investigating.insert(next, padded_with(3, :check))
  })
}

test "an ordinary batch can take a message that's ready, but not a suspect" {
  expect is_allowed(state => state.ordinary.insert("w", batch_of(:ordinary, 1)))
  expect not is_allowed(state => state.ordinary.insert("w", batch_of(:ordinary, 2)))
}

test "a quarantine without a verdict is refused" {
  expect not is_allowed(state => state.messages.quarantine(CaseId(1), [MessageId(2)]))
}

test "a message's body can't be dropped while it has a place" {
  expect is_allowed(state => state.messages.finish([MessageId(1)]))
  expect not is_allowed(state => {
    state.messages.finish([MessageId(1)])
    state.messages.move_to(:ready, [MessageId(1)])
  })
}

fn padded_with(message: Int, purpose: Purpose) -> Batch {
  Batch { id: BatchId(2), purpose, sent: Moment.epoch(), harmless: [MessageId(message)] }
}

test "a health check can hold a harmless message, but no other" {
  message = each(1, 2, 3)
  expect is_allowed(state => state.investigating.put("v", padded_with(message, :check)))
    == (message == 3)
}

test "an ordinary batch can't be padded" {
  expect not is_allowed(state => state.ordinary.insert("w", padded_with(3, :ordinary)))
}
