const start = Moment.epoch() + 24h

fn arrival(key: MessageKey? = none) -> Arrival {
  Arrival { key, body: Body { bytes: Frozen.of(concat(["body"])) } }
}

// Adds that many messages, and has a worker confirm them.
fn confirm_new(edit messages: Messages, count: Size, now: Moment) -> List<MessageId> {
  first = messages.add(List.filled(count, arrival()))
  ids = List.filled_by(count, i => MessageId(Int(first) + i))
  messages.note_confirmed(ids, now)
  messages.finish(ids)
  ids
}

test "the largest recent batch is kept as harmless, and no other finished bodies are" {
  var messages = Messages.new()
  _ = confirm_new(edit messages, 2, start)
  largest = confirm_new(edit messages, 3, start)
  _ = confirm_new(edit messages, 3, start + 59m)
  expect messages.harmless_ids() == largest
  expect messages.bodies.all().keys() == largest

  newer = confirm_new(edit messages, 1, start + 1h)
  expect messages.harmless_ids() == newer
  expect messages.bodies.all().keys() == newer
}

test "after a lost check, the next confirmed batch replaces the harmless messages" {
  var messages = Messages.new()
  _ = confirm_new(edit messages, 3, start)
  messages.note_lost_check()
  next = confirm_new(edit messages, 2, start)
  _ = confirm_new(edit messages, 1, start)
  expect messages.harmless_ids() == next
}

test "suspects serve as harmless messages only until some batch is finished" {
  var messages = Messages.new()
  suspect = messages.add([arrival()])
  messages.note_confirmed_suspects([suspect])
  expect messages.harmless_ids() == [suspect]

  finished = confirm_new(edit messages, 1, start)
  messages.note_lost_check()
  messages.note_confirmed_suspects([suspect])
  expect messages.harmless_ids() == finished
}

fn Messages.has_keys(self) -> Bool { @versions.by_id.size() + @versions.newest.size() > 0 }

test "a key is forgotten once its message is neither unfinished nor harmless" {
  var messages = Messages.new()
  id = messages.add([arrival("a")])
  messages.note_confirmed([id], start)
  messages.finish([id])
  expect messages.has_keys()

  _ = confirm_new(edit messages, 2, start)
  expect not messages.has_keys()
}

test "a file that keeps changing takes the room of one message" {
  var messages = Messages.new()
  _ = messages.add(List.filled(50, arrival("a")))
  expect messages.bodies.all().keys() == [MessageId(50)]
  expect messages.versions.by_id.all().keys() == [MessageId(50)]
}

test "a new message waits for every check that holds an older one, though that's no longer kept" {
  var messages = Messages.new()
  older = messages.add([arrival("a")])
  messages.note_confirmed([older], start)
  messages.finish([older])
  workers: List<WorkerName> = ["v", "w"]
  for worker in workers { messages.note_sent(worker, [older]) }
  _ = confirm_new(edit messages, 2, start)

  newer = messages.add([arrival("a")])
  for worker in workers {
    expect messages.places.get(newer) == :waiting
    messages.note_returned(worker, [older])
  }

  expect messages.first_in_line(9) == [newer]
  messages.finish([newer])
  expect not messages.has_keys() and messages.versions.holders.size() == 0
}

test "trimming the harmless messages frees the others' bodies and keys, unless they're suspects" {
  var messages = Messages.new()
  _ = messages.add([arrival(), arrival("a"), arrival(), arrival()])
  ids = messages.first_in_line(4)
  messages.note_confirmed(ids, start)
  messages.finish(ids[..3])
  expect messages.harmless_bytes() == 18

  messages.trim_harmless(9)
  expect messages.harmless_ids() == [ids[0], ids[2]] and not messages.has_keys()
  expect messages.bodies.all().keys() == [ids[0], ids[2], ids[3]]
}
