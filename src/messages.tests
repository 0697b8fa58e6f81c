const start = Moment.epoch() + 24h

// Adds that many messages, and has a worker confirm them.
fn confirm_new(edit messages: Messages, count: Size, now: Moment) -> List<MessageId> {
  first = messages.add(List.filled(count, Body { bytes: Frozen.of(concat(["body"])) }))
  ids = List.filled_by(count, i => MessageId(Int(first) + i))
  messages.note_confirmed(ids, now)
  messages.finish(ids)
  ids
}

test "the largest recent batch is kept as harmless, and no other finished bodies are" {
  var messages = Messages.new()
  _ = confirm_new(edit messages, 2, start)
  largest = confirm_new(edit messages, 3, start)
  _ = confirm_new(edit messages, 3, start + 59m)
  expect messages.harmless_ids() == largest
  expect messages.bodies.all().keys() == largest

  newer = confirm_new(edit messages, 1, start + 1h)
  expect messages.harmless_ids() == newer
  expect messages.bodies.all().keys() == newer
}

test "after a lost check, the next confirmed batch replaces the harmless messages" {
  var messages = Messages.new()
  _ = confirm_new(edit messages, 3, start)
  messages.note_lost_check()
  next = confirm_new(edit messages, 2, start)
  _ = confirm_new(edit messages, 1, start)
  expect messages.harmless_ids() == next
}

test "suspects serve as harmless messages only until some batch is finished" {
  var messages = Messages.new()
  suspect = messages.add([Body { bytes: Frozen.of(concat(["body"])) }])
  messages.note_confirmed_suspects([suspect])
  expect messages.harmless_ids() == [suspect]

  finished = confirm_new(edit messages, 1, start)
  messages.note_lost_check()
  messages.note_confirmed_suspects([suspect])
  expect messages.harmless_ids() == finished
}
