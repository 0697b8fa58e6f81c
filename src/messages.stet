// The messages that the server holds, and where each one is.
import server/store
import ./ids { CaseId, MessageId, MessageKey, WorkerName, are_distinct }
import ./versions { Version, Versions }
import ./waits

// After this long, the harmless messages give way to newer ones.
const harmless_lifetime = 1h

// A body is shared, so that it can be sent without a copy while the state moves on.
pub data Body { bytes: Frozen<List<u8>> }

// A message as its producer sent it.
pub data Arrival { key: MessageKey? = none, body: Body }

pub type Place =
  | ready  // It's in line for an ordinary batch, and its turn is its id.
  | out    // It's with a worker, in an ordinary batch.
  | suspect(CaseId)
  | quarantined(CaseId)
  | ready_early(turn: MessageId)  // It's ready, and has the turn of a message that it replaced.
  | waiting                       // A batch that's out holds an older message with its key.

pub fn Place.word(self) -> Str {
  match self {
    :ready | :ready_early(_) => "ready"
    :waiting => "waiting"
    :out => "out"
    :suspect(_) => "suspect"
    :quarantined(_) => "quarantined"
  }
}

// Ready messages are found by their turn, and the others by their word.
data PlaceIndexes { turn: store.Index<MessageId>, word: store.Index<Text> }

PlaceIndexes is store.Indexes<MessageId, Place> {
  fn add_keys(edit self, id: MessageId, place: Place) {
    match place {
      :ready => @turn.add(id)
      :ready_early(turn) => @turn.add(turn)
      else => @word.add(place.word())
    }
  }
}

pub type Messages {
  pub readonly last_id: Int = 0,
  // A message has a place until it's finished.
  pub readonly places: store.Table<MessageId, Place, store.InMemory, PlaceIndexes> = store.Table(),
  // These were confirmed in one batch, so they're known to be harmless together, which messages
  // from different batches might not be. They keep their bodies even once they're finished.
  pub readonly harmless: store.Table<MessageId, ()> = store.Table(),
  harmless_since: Moment = Moment.epoch(),
  is_harmless_in_doubt: Bool = false,  // If so, any finished batch will take their place.
  pub readonly bodies: store.Table<MessageId, Body> = store.Table(),
  pub readonly versions: Versions = Versions.new(),
}

pub Messages is store.Tables

pub fn Messages.new() -> Messages { Messages {} }

// Whatever may be sent has a body, and nothing that's quarantined counts as harmless.
pub spec fn Messages.is_valid(self) -> Bool {
  every id: MessageId {
    (if @places.row(id) is not none or @harmless.row(id) is not none {
      @bodies.row(id) is not none
    }) and not (@harmless.row(id) is not none and @places.row(id) is some(:quarantined(_)))
  }
}

pub spec fn Messages.rewrites_no_body(self, was: Messages) -> Bool {
  every id: MessageId {
    @bodies.row(id) is none or identical(@bodies.row(id), was.bodies.row(id))
  }
}

// Returns the first one's id. The others follow it in order.
pub fn Messages.add(edit self, arrivals: [Arrival]) -> MessageId {
  // Each body is saved under its own id, and is ready.
  claim Int(result) == old @last_id + 1 and @last_id == old @last_id + arrivals.size
  claim every id: MessageId {
    if old @last_id < Int(id) <= @last_id {
      @places.row(id) is some(:ready)
        and identical(@bodies.row(id), some(arrivals[Int(id) - Int(result)].body))
    }
  }

  claim if (old self).is_valid() { @is_valid() }
  claim every id: MessageId {
    @places.row(id) == (old @places).row(id)
      or ((old @places).row(id) is none and @places.row(id) is some(:ready))
  }

  first = MessageId(@last_id + 1)
  for arrival in arrivals {
    @last_id += 1
    id = MessageId(@last_id)
    @places.insert(id, :ready)
    @bodies.insert(id, arrival.body)
    if arrival.key is some(key) { @make_newest(id, key) }
  }

  first
}

// Has a message that was just added replace the last one with its key.
fn Messages.make_newest(edit self, id: MessageId, key: MessageKey) {
  older = @versions.newest.get(key) else return @versions.add(id, Version { key, turn: id })
  was_waiting = @places.get(older) is some(:waiting)
  is_in_line = was_waiting or @is_ready(older)
  @versions.add(id, Version { key, turn: if is_in_line { @versions.turn(older) } else { id } })
  if was_waiting or @versions.is_held(older) { @places.put(id, :waiting) } else { @make_ready(id) }
  if is_in_line { @places.remove(older) }
  @harmless.remove(older)
  @forget_if_unused(older)
}

fn Messages.make_ready(edit self, id: MessageId) {
  turn = @versions.turn(id)
  @places.put(id, if turn == id { :ready } else { :ready_early(turn) })
}

pub fn Messages.is_ready(self, id: MessageId) -> Bool {
  @places.get(id) is some(:ready | :ready_early(_))
}

pub fn Messages.was_added(self, id: MessageId) -> Bool { 1 <= Int(id) <= @last_id }

pub fn Messages.body(self, id: MessageId) -> Body? { @bodies.get(id) }

// Returns how many messages are in the kind of place that has this word.
pub fn Messages.count(self, word: Text) -> Int {
  if word == Place.ready.word() { return @places.all_by(it => it.turn).count() }
  @places.count_by(it => it.word, word)
}

pub fn Messages.first_in_line(self, limit: Int) -> List<MessageId> {
  claim are_distinct(result)
  claim every id in result { @is_ready(id) }
  claim result.size <= max(limit, 0)
  claim every id: MessageId {
    if result.size < limit and @is_ready(id) { result.has(id) }
  }

  @places.all_by(it => it.turn).limit(limit).keys()
}

pub fn Messages.has_ready(self) -> Bool {
  claim result == any id: MessageId { @is_ready(id) }

  not @first_in_line(1).is_empty()
}

pub fn Messages.move_to(edit self, place: Place, ids: [MessageId]) {
  claim every id: MessageId {
    @places.row(id) == if ids.has(id) { some(place) } else { (old @places).row(id) }
  }

  for id in ids { @places.put(id, place) }
}

// Puts them back in line, except that any which have been replaced are finished.
pub fn Messages.requeue(edit self, ids: [MessageId]) {
  for id in ids {
    if @versions.is_replaced(id) { @finish([id]) } else { @make_ready(id) }
  }
}

// A member of a combination may have been confirmed apart from the others, and kept as harmless.
pub fn Messages.quarantine(edit self, case: CaseId, ids: [MessageId]) {
  claim every id: MessageId {
    @places.row(id) == if ids.has(id) { some(:quarantined(case)) } else { (old @places).row(id) }
  }

  claim every id: MessageId {
    @harmless.row(id) == if ids.has(id) { none } else { (old @harmless).row(id) }
  }

  @move_to(:quarantined(case), ids)
  for id in ids { @harmless.remove(id) }
}

pub fn Messages.finish(edit self, ids: [MessageId]) {
  claim @rewrites_no_body(old self)
  claim if (old self).is_valid() { @is_valid() }
  claim every id: MessageId {
    @places.row(id) == if ids.has(id) { none } else { (old @places).row(id) }
  }

  for id in ids {
    @places.remove(id)
    @forget_if_unused(id)
  }
}

fn Messages.forget_if_unused(edit self, id: MessageId) {
  if @places.has(id) or @harmless.has(id) { return }
  @bodies.remove(id)
  if not @versions.is_held(id) { @versions.forget(id) }
}

// ## Batches that are out

pub fn Messages.note_sent(edit self, worker: WorkerName, ids: [MessageId]) {
  for id in ids { @versions.add_holder(id, worker) }
}

// Call this however the worker's batch ended. What was waiting only for that batch is then ready.
pub fn Messages.note_returned(edit self, worker: WorkerName, ids: [MessageId]) {
  for id in ids {
    key = @versions.key(id) else continue
    @versions.remove_holder(id, worker)
    if @versions.is_held(id) { continue }
    if @versions.newest.get(key) is some(newest) and @places.get(newest) is some(:waiting) {
      @make_ready(newest)
    }

    @forget_if_unused(id)
  }
}

// ## Harmless messages

pub fn Messages.harmless_count(self) -> Size { @harmless.size() }

pub fn Messages.has_harmless(self) -> Bool { @harmless_count() > 0 }

pub fn Messages.harmless_ids(self) -> List<MessageId> { @harmless.all().keys() }

fn Messages.without_replaced(self, ids: [MessageId]) -> List<MessageId> {
  ids.filter(id => not @versions.is_replaced(id))
}

// Whether each of them is neither finished nor quarantined.
spec fn Messages.are_in_play(self, ids: [MessageId]) -> Bool {
  every id in ids {
    @places.row(id) is some(:ready | :ready_early(_) | :out | :suspect(_))
  }
}

// Call this before finishing them. The largest batch is kept, since it makes the most realistic
// test.
pub fn Messages.note_confirmed(edit self, ids: [MessageId], now: Moment) {
  claim every id: MessageId {
    @harmless.row(id) is none or (old @harmless).row(id) is not none or ids.has(id)
  }

  claim @rewrites_no_body(old self)
  claim if (old self).is_valid() and @are_in_play(ids) { @is_valid() }

  is_stale = @is_harmless_in_doubt or waits.has_passed(harmless_lifetime, @harmless_since, now)
  usable = @without_replaced(ids)
  if usable.is_empty() or (usable.size <= @harmless.size() and not is_stale) { return }

  retired = @harmless_ids()
  for id in retired { @harmless.remove(id) }
  for id in usable { @harmless.insert(id, ()) }
  for id in retired { @forget_if_unused(id) }
  @harmless_since = now
  @is_harmless_in_doubt = false
}

// Suspects are used only for want of anything else. If their combination were quarantined, there
// would be nothing left to check workers with.
pub fn Messages.note_confirmed_suspects(edit self, ids: [MessageId]) {
  claim every id: MessageId {
    @harmless.row(id) is none or (old @harmless).row(id) is not none or ids.has(id)
  }

  claim if (old self).is_valid() and @are_in_play(ids) { @is_valid() }

  if @has_harmless() { return }
  for id in @without_replaced(ids) { @harmless.insert(id, ()) }
  @is_harmless_in_doubt = true
}

// A lost check usually means a bad machine, but a new release of the workers may have turned a
// harmless message into poison. So the next batch that's finished takes their place.
pub fn Messages.note_lost_check(edit self) { @is_harmless_in_doubt = true }
