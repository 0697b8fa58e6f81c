// The messages that the server holds, and where each one is.
import server/store
import ./ids { CaseId, MessageId, MessageKey, WorkerName, are_distinct }
import ./ledger { KeyFacts }
import ./ordering { is_ordered }
import ./versions { Version, Versions, bytes_for_key }
import ./waits

// After this long, the harmless messages give way to newer ones.
const harmless_lifetime = 1h

// A body is shared, so that it can be sent without a copy while the state moves on.
pub data Body { bytes: Frozen<List<u8>> }

// A message as its producer sent it.
pub data Arrival { key: MessageKey? = none, body: Body }

pub type Place =
  | ready  // It's in line for an ordinary batch, and its turn is its id.
  | out    // It's with a worker, in an ordinary batch.
  | suspect(CaseId)
  | quarantined(CaseId)
  | ready_early(turn: MessageId)  // It's ready, and has the turn of a message that it replaced.
  | waiting                       // A batch that's out holds an older message with its key.

pub fn Place.word(self) -> Str {
  match self {
    :ready | :ready_early(_) => "ready"
    :waiting => "waiting"
    :out => "out"
    :suspect(_) => "suspect"
    :quarantined(_) => "quarantined"
  }
}

// Ready messages are found by their turn, and the others by their word.
data PlaceIndexes { turn: store.Index<MessageId>, word: store.Index<Text> }

PlaceIndexes is store.Indexes<MessageId, Place> {
  fn add_keys(edit self, id: MessageId, place: Place) {
    match place {
      :ready => @turn.add(id)
      :ready_early(turn) => @turn.add(turn)
      else => @word.add(place.word())
    }
  }
}

pub type Messages {
  pub readonly last_id: Int = 0,
  // A message has a place until it's finished.
  pub readonly places: store.Table<MessageId, Place, store.InMemory, PlaceIndexes> = store.Table(),
  // These were confirmed in one batch, so they're known to be harmless together, which messages
  // from different batches might not be. They keep their bodies even once they're finished.
  pub readonly harmless: store.Table<MessageId, ()> = store.Table(),
  harmless_since: Moment = Moment.epoch(),
  is_harmless_in_doubt: Bool = false,  // If so, any finished batch will take their place.
  pub readonly bodies: store.Table<MessageId, Body> = store.Table(),
  pub readonly versions: Versions = Versions.new(),
}

pub Messages is store.Tables

pub fn Messages.new() -> Messages { Messages {} }

// Whatever may be sent has a body, and nothing that's quarantined counts as harmless.
pub spec fn Messages.is_valid(self) -> Bool {
  every id: MessageId {
    (if @places.row(id) is not none or @harmless.row(id) is not none {
      @bodies.row(id) is not none
    }) and not (@harmless.row(id) is not none and @places.row(id) is some(:quarantined(_)))
  }
}

pub spec fn Messages.rewrites_no_body(self, was: Messages) -> Bool {
  every id: MessageId {
    @bodies.row(id) is none or identical(@bodies.row(id), was.bodies.row(id))
  }
}

pub spec fn Messages.key_facts(self) -> KeyFacts { @versions.ledger.facts() }

pub spec fn Messages.is_waiting(self, id: MessageId) -> Bool { @places.row(id) is some(:waiting) }

pub spec fn Messages.is_in_line(self, id: MessageId) -> Bool {
  @places.row(id) is some(:ready | :ready_early(_) | :waiting)
}

// Whether the only changes are new messages in line, and the end of some that they replaced.
pub spec fn Messages.only_adds_to(self, was: Messages) -> Bool {
  facts = @key_facts()
  was.last_id <= @last_id
    and identical(@versions.holders, was.versions.holders)
    and every id: MessageId {
      (@harmless.row(id) is none or was.harmless.row(id) is not none)
        and if was.last_id < Int(id) <= @last_id {
          was.bodies.row(id) is none
            and (@is_in_line(id) or (@places.row(id) is none and facts.was_replaced(id)))
        } else {
          facts.keys.get(id) == was.key_facts().keys.get(id)
            and (facts.was_replaced(id) or not was.key_facts().was_replaced(id))
            and (identical(@bodies.row(id), was.bodies.row(id))
              or (@places.row(id) is none and Int(id) <= was.last_id))
            and (@places.row(id) == was.places.row(id)
              or (was.is_in_line(id) and @places.row(id) is none and facts.was_replaced(id)))
        }
    }
}

// Whether this is what's saved under that id, unless it has been replaced already.
pub spec fn Messages.has_arrival(self, id: MessageId, arrival: Arrival) -> Bool {
  @key_facts().keys.get(id) == arrival.key
    and (@places.row(id) is none or identical(@bodies.row(id), some(arrival.body)))
    and (arrival.key is not none or @places.row(id) is some(:ready))
}

// Returns the first one's id. The others follow it in order.
pub fn Messages.add(edit self, arrivals: [Arrival]) -> MessageId {
  spec was = old self
  claim Int(result) == old @last_id + 1 and @last_id == old @last_id + arrivals.size
  claim if is_ordered(was) {
    every id: MessageId {
      if old @last_id < Int(id) <= @last_id { @has_arrival(id, arrivals[Int(id) - Int(result)]) }
    }
  }

  claim if is_ordered(was) and was.is_valid() { @is_valid() }
  claim if is_ordered(was) { is_ordered(self) and @only_adds_to(was) }

  first = MessageId(@last_id + 1)
  for at, arrival in arrivals {
    invariant @last_id == was.last_id + at
    invariant if is_ordered(was) { is_ordered(self) and @only_adds_to(was) }
    invariant if is_ordered(was) {
      every id: MessageId {
        if was.last_id < Int(id) <= @last_id { @has_arrival(id, arrivals[Int(id) - Int(first)]) }
      }
    }

    @add_one(arrival)
  }

  first
}

fn Messages.add_one(edit self, arrival: Arrival) {
  spec was = old self
  claim @last_id == was.last_id + 1
  claim if is_ordered(was) and was.is_valid() { @is_valid() }
  claim if is_ordered(was) { is_ordered(self) }
  claim if is_ordered(was) {
    @only_adds_to(was) and @has_arrival(MessageId(@last_id), arrival)
  }

  @last_id += 1
  id = MessageId(@last_id)
  @bodies.insert(id, arrival.body)
  prove if is_ordered(was) { is_ordered(self) and @is_unused(id) }
  match arrival.key {
    some(key) => @add_version(id, key)
    none => @places.insert(id, :ready)
  }
}

pub spec fn Messages.is_unused(self, id: MessageId) -> Bool {
  Int(id) == @last_id
    and @places.row(id) is none
    and @harmless.row(id) is none
    and not @key_facts().keys.has(id)
}

// Whether `id` has joined the line, and replaced the last message with its key.
pub spec fn Messages.follows_version(self, was: Messages, id: MessageId, key: MessageKey) -> Bool {
  older = was.key_facts().latest.get(key)
  identical(@key_facts(), was.key_facts().after_message(id, key))
    and identical(@versions.holders, was.versions.holders)
    and @is_in_line(id)
    and @is_waiting(id) == ordering.has_key_out(was, key)
    and every each: MessageId {
      @harmless.row(each) == (if older == each { none } else { was.harmless.row(each) })
        and if each != id {
          @places.row(each)
            == if older == each and was.is_in_line(each) { none } else { was.places.row(each) }
        }
    }
}

fn Messages.add_version(edit self, id: MessageId, key: MessageKey) {
  spec was = old self
  spec assumptions_hold = is_ordered(was) and was.is_unused(id)
  claim @rewrites_no_body(was)
  claim every each: MessageId {
    if assumptions_hold and (@places.row(each) is not none or each >= id) {
      identical(@bodies.row(each), was.bodies.row(each))
    }
  }

  claim if assumptions_hold and was.is_valid() and was.bodies.row(id) is not none { @is_valid() }
  claim if assumptions_hold { @follows_version(was, id, key) and is_ordered(self) }

  older = @versions.newest.get(key)
  has_to_wait = @has_key_out(key)
  var turn = id
  if older is some(replaced) {
    if @places.get(replaced) is some(:ready | :ready_early(_) | :waiting) {
      turn = @versions.turn(replaced)
      @places.remove(replaced)
    }

    @harmless.remove(replaced)
    @forget_if_unused(replaced)
  }

  @versions.add(id, Version { key, turn })
  if has_to_wait { @places.put(id, :waiting) } else { @make_ready(id) }
  prove if assumptions_hold { @versions.is_valid() }
  proof ordering.survives_version(was, self, id, key)
}

// If a batch holds any but the key's newest message, then that one is waiting for it.
fn Messages.has_key_out(self, key: MessageKey) -> Bool {
  claim if is_ordered(self) { result == ordering.has_key_out(self, key) }

  newest = @versions.newest.get(key) else return false
  @places.get(newest) is some(:waiting) or @versions.is_held(newest)
}

fn Messages.make_ready(edit self, id: MessageId) {
  turn = @versions.turn(id)
  @places.put(id, if turn == id { :ready } else { :ready_early(turn) })
}

pub fn Messages.is_ready(self, id: MessageId) -> Bool {
  @places.get(id) is some(:ready | :ready_early(_))
}

pub fn Messages.was_added(self, id: MessageId) -> Bool { 1 <= Int(id) <= @last_id }

pub fn Messages.body(self, id: MessageId) -> Body? { @bodies.get(id) }

// Returns how many messages are in the kind of place that has this word.
pub fn Messages.count(self, word: Text) -> Int {
  if word == Place.ready.word() { return @places.all_by(it => it.turn).count() }
  @places.count_by(it => it.word, word)
}

pub fn Messages.first_in_line(self, limit: Int) -> List<MessageId> {
  claim are_distinct(result)
  claim every id in result { @is_ready(id) }
  claim result.size <= max(limit, 0)
  claim every id: MessageId {
    if result.size < limit and @is_ready(id) { result.has(id) }
  }

  ids = @places.all_by(it => it.turn).limit(limit).keys()
  if Set.of(ids).keys() != ids { panic("a message has only one turn") }
  ids
}

pub fn Messages.has_ready(self) -> Bool {
  claim result == any id: MessageId { @is_ready(id) }

  not @first_in_line(1).is_empty()
}

pub fn Messages.move_to(edit self, place: Place, ids: [MessageId]) {
  claim every id: MessageId {
    @places.row(id) == if ids.has(id) { some(place) } else { (old @places).row(id) }
  }

  claim if is_ordered(old self)
      and (old self).are_in_play(ids)
      and place is :out | :suspect(_) | :quarantined(_) {
    is_ordered(self)
  }

  for id in ids { @places.put(id, place) }
}

pub fn Messages.replaced_among(self, ids: [MessageId]) -> List<MessageId> {
  claim every id: MessageId {
    result.has(id) == (ids.has(id) and @versions.is_replaced(id))
  }

  ids.filter(id => @versions.is_replaced(id))
}

fn Messages.without_replaced(self, ids: [MessageId]) -> List<MessageId> {
  claim every id: MessageId {
    result.has(id) == (ids.has(id) and not @versions.is_replaced(id))
  }

  ids.filter(id => not @versions.is_replaced(id))
}

// Puts them back in line, except that any which have been replaced are finished.
pub fn Messages.requeue(edit self, ids: [MessageId]) {
  spec was = old self
  spec assumptions_hold = is_ordered(was)
    and every id in ids { was.places.row(id) is some(:out | :quarantined(_)) }
  claim @rewrites_no_body(was)
  claim if assumptions_hold and was.is_valid() { @is_valid() }
  claim if assumptions_hold { is_ordered(self) }
  claim if assumptions_hold {
    every id: MessageId {
      if not ids.has(id) {
        @places.row(id) == was.places.row(id)
      } else if @key_facts().was_replaced(id) {
        @places.row(id) is none
      } else {
        @places.row(id) is some(:ready | :ready_early(_))
      }
    }
  }

  replaced = @replaced_among(ids)
  current = @without_replaced(ids)
  for at, id in current {
    invariant if assumptions_hold { is_ordered(self) }
    invariant every each: MessageId {
      if current[..at].has(each) {
        @places.row(each) is some(:ready | :ready_early(_))
      } else {
        @places.row(each) == was.places.row(each)
      }
    }

    @make_ready(id)
  }

  @finish(replaced)
}

// A member of a combination may have been confirmed apart from the others, and kept as harmless.
pub fn Messages.quarantine(edit self, case: CaseId, ids: [MessageId]) {
  claim every id: MessageId {
    @places.row(id) == if ids.has(id) { some(:quarantined(case)) } else { (old @places).row(id) }
  }

  claim every id: MessageId {
    @harmless.row(id) == if ids.has(id) { none } else { (old @harmless).row(id) }
  }

  claim if is_ordered(old self) and (old self).are_in_play(ids) { is_ordered(self) }

  @move_to(:quarantined(case), ids)
  for id in ids { @harmless.remove(id) }
}

pub fn Messages.finish(edit self, ids: [MessageId]) {
  claim @rewrites_no_body(old self)
  claim if (old self).is_valid() { @is_valid() }
  claim if is_ordered(old self) and (every id in ids { not (old self).is_waiting(id) }) {
    is_ordered(self)
  }

  claim every id: MessageId {
    @places.row(id) == if ids.has(id) { none } else { (old @places).row(id) }
  }

  for id in ids {
    @places.remove(id)
    @forget_if_unused(id)
  }
}

fn Messages.forget_if_unused(edit self, id: MessageId) {
  claim if is_ordered(old self) { is_ordered(self) }

  if @places.has(id) or @harmless.has(id) { return }
  @bodies.remove(id)
  if not @versions.is_held(id) { @versions.forget(id) }
}

// ## Batches that are out

pub spec fn Messages.may_send(self, id: MessageId) -> Bool {
  @harmless.row(id) is not none
    or (@places.row(id) is some(:out | :suspect(_)) and not @key_facts().was_replaced(id))
}

pub fn Messages.note_sent(edit self, worker: WorkerName, ids: [MessageId]) {
  spec assumptions_hold = is_ordered(old self) and every id in ids { (old self).may_send(id) }
  claim if assumptions_hold { is_ordered(self) }
  claim if assumptions_hold {
    every id: MessageId, holder: WorkerName {
      @versions.is_with(id, holder)
        == ((old @versions).is_with(id, holder)
          or (holder == worker and ids.has(id) and @key_facts().keys.has(id)))
    }
  }

  for id in ids { @versions.add_holder(id, worker) }
}

// Call this however the worker's batch ended. What was waiting only for that batch is then ready.
pub fn Messages.note_returned(edit self, worker: WorkerName, ids: [MessageId]) {
  spec was = old self
  claim @rewrites_no_body(was) and @only_ends_waits(was)
  claim if was.is_valid() { @is_valid() }
  claim if is_ordered(was) { is_ordered(self) }
  claim if is_ordered(was) {
    every id: MessageId, holder: WorkerName {
      @versions.is_with(id, holder)
        == (was.versions.is_with(id, holder) and not (holder == worker and ids.has(id)))
    }
  }

  for id in ids { @return_one(worker, id) }
}

pub spec fn Messages.only_ends_waits(self, was: Messages) -> Bool {
  every id: MessageId {
    @places.row(id) == was.places.row(id) or (was.is_waiting(id) and @is_in_line(id))
  }
}

fn Messages.return_one(edit self, worker: WorkerName, id: MessageId) {
  spec was = old self
  claim @rewrites_no_body(was) and @only_ends_waits(was)
  claim if was.is_valid() { @is_valid() }
  claim if is_ordered(was) { is_ordered(self) }
  claim if is_ordered(was) {
    every each: MessageId, holder: WorkerName {
      @versions.is_with(each, holder)
        == (was.versions.is_with(each, holder) and not (holder == worker and each == id))
    }
  }

  if not @versions.remove_holder(id, worker) { return }
  key = @versions.key(id) else panic("a message keeps its key while a batch holds it")
  if not @versions.is_held(id)
      and @versions.newest.get(key) is some(newest)
      and @places.get(newest) is some(:waiting) {
    @make_ready(newest)
  }

  spec latest = was.key_facts().latest_of(id)
  spec is_held = any holder: WorkerName { @versions.is_with(id, holder) }
  prove if is_ordered(was) {
    every each: MessageId {
      @is_waiting(each) == (was.is_waiting(each) and (is_held or each != latest))
    }
  }

  prove if is_ordered(was) { @versions.is_valid() }
  prove if is_ordered(was) { ordering.knows_each_key(self) }
  prove if is_ordered(was) { ordering.offers_only_the_latest(self) }
  prove if is_ordered(was) { ordering.newer_ones_wait(self) }
  prove if is_ordered(was) { ordering.none_waits_in_vain(self) }
  @forget_if_unused(id)
}

// ## Harmless messages

pub fn Messages.harmless_count(self) -> Size { @harmless.size() }

pub fn Messages.has_harmless(self) -> Bool { @harmless_count() > 0 }

pub fn Messages.harmless_ids(self) -> List<MessageId> { @harmless.all().keys() }

pub fn Messages.harmless_bytes(self) -> Int { @harmless_ids().sum(id => @bytes_of(id)) }

fn Messages.bytes_of(self, id: MessageId) -> Int {
  body = @body(id) else panic("a harmless message has a body")
  body.bytes.size + bytes_for_key(@versions.key(id)?.size else 0)
}

// Keeps as many of the harmless messages as fit in `max_bytes`, first come first served.
pub fn Messages.trim_harmless(edit self, max_bytes: Int) {
  claim every id: MessageId {
    @harmless.row(id) is none or (old @harmless).row(id) is not none
  }

  claim @rewrites_no_body(old self)
  claim if (old self).is_valid() { @is_valid() }
  claim if is_ordered(old self) { is_ordered(self) }

  var room = max_bytes
  for id in @harmless_ids() {
    bytes = @bytes_of(id)
    if bytes <= room {
      room -= bytes
    } else {
      @harmless.remove(id)
      @forget_if_unused(id)
    }
  }
}

// Whether each of them is neither finished nor quarantined.
spec fn Messages.are_in_play(self, ids: [MessageId]) -> Bool {
  every id in ids {
    @places.row(id) is some(:ready | :ready_early(_) | :out | :suspect(_))
  }
}

// Call this before finishing them. The largest batch is kept, since it makes the most realistic
// test.
pub fn Messages.note_confirmed(edit self, ids: [MessageId], now: Moment) {
  claim every id: MessageId {
    @harmless.row(id) is none or (old @harmless).row(id) is not none or ids.has(id)
  }

  claim @rewrites_no_body(old self)
  claim if (old self).is_valid() and @are_in_play(ids) { @is_valid() }
  claim if is_ordered(old self) and @are_in_play(ids) { is_ordered(self) }

  is_stale = @is_harmless_in_doubt or waits.has_passed(harmless_lifetime, @harmless_since, now)
  usable = @without_replaced(ids)
  if usable.is_empty() or (usable.size <= @harmless.size() and not is_stale) { return }

  retired = @harmless_ids()
  for id in retired { @harmless.remove(id) }
  for id in usable { @harmless.insert(id, ()) }
  for id in retired { @forget_if_unused(id) }
  @harmless_since = now
  @is_harmless_in_doubt = false
}

// Suspects are used only for want of anything else. If their combination were quarantined, there
// would be nothing left to check workers with.
pub fn Messages.note_confirmed_suspects(edit self, ids: [MessageId]) {
  claim every id: MessageId {
    @harmless.row(id) is none or (old @harmless).row(id) is not none or ids.has(id)
  }

  claim if (old self).is_valid() and @are_in_play(ids) { @is_valid() }
  claim if is_ordered(old self) and @are_in_play(ids) { is_ordered(self) }

  if @has_harmless() { return }
  for id in @without_replaced(ids) { @harmless.insert(id, ()) }
  @is_harmless_in_doubt = true
}

// A lost check usually means a bad machine, but a new release of the workers may have turned a
// harmless message into poison. So the next batch that's finished takes their place.
pub fn Messages.note_lost_check(edit self) { @is_harmless_in_doubt = true }
