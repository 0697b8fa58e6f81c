// Messages that share a key are versions of one file, and each replaces those before it.
import server/store
import ./ids { MessageId, MessageKey, WorkerName }
import ./ledger { KeyLedger }

// `turn` is its place in line: its own id, or that of an older message whose place it took.
pub data Version { key: MessageKey, turn: MessageId }

// A key is saved in both `by_id` and `newest`.
pub fn bytes_for_key(key_size: Size) -> Int { 2 * key_size }

pub type Versions {
  // These have rows only for the keyed messages that the server still holds.
  pub readonly by_id: store.Table<MessageId, Version> = store.Table(),
  pub readonly newest: store.Table<MessageKey, MessageId> = store.Table(),
  // Which workers have each one in their batch. A harmless message may be with several.
  pub readonly holders: store.Table<(MessageId, WorkerName), ()> = store.Table(),
  pub readonly ledger: KeyLedger = KeyLedger.new(),
}

pub Versions is store.Tables

pub fn Versions.new() -> Versions { Versions {} }

// The rows agree with the ledger.
pub spec fn Versions.is_valid(self) -> Bool {
  facts = @ledger.facts()
  have_true_keys = every id: MessageId {
    if @by_id.row(id) is some(version) {
      facts.keys.get(id) == version.key
        and (facts.was_replaced(id) or @newest.row(version.key) == id)
    }
  }

  newest_are_latest = every key: MessageKey {
    if @newest.row(key) is some(id) { facts.latest.get(key) == id and @by_id.row(id)?.key == key }
  }

  held_are_known = every id: MessageId, worker: WorkerName {
    if @is_with(id, worker) { @by_id.row(id) is not none }
  }

  facts.knows_the_latest() and have_true_keys and newest_are_latest and held_are_known
}

pub spec fn Versions.is_with(self, id: MessageId, worker: WorkerName) -> Bool {
  @holders.row((id, worker)) is not none
}

pub fn Versions.key(self, id: MessageId) -> MessageKey? { @by_id.get(id)?.key }

pub fn Versions.turn(self, id: MessageId) -> MessageId { @by_id.get(id)?.turn else id }

// A key's newest message may be forgotten while an older one is still in quarantine.
pub fn Versions.is_replaced(self, id: MessageId) -> Bool {
  @key(id) is some(key) and @newest.get(key) != id
}

pub fn Versions.is_held(self, id: MessageId) -> Bool {
  claim result == any worker: WorkerName { @is_with(id, worker) }

  @holders.count_under(id) > 0
}

pub fn Versions.add(edit self, id: MessageId, take version: Version) {
  @ledger.note_message(id, version.key)
  @newest.put(version.key, id)
  @by_id.insert(id, version)
}

pub fn Versions.add_holder(edit self, id: MessageId, worker: WorkerName) {
  if @by_id.has(id) { @holders.put((id, worker), ()) }
}

// Returns false if it wasn't one, as for a message without a key.
pub fn Versions.remove_holder(edit self, id: MessageId, worker: WorkerName) -> Bool {
  if not @holders.has((id, worker)) { return false }
  @holders.remove((id, worker))
  true
}

pub fn Versions.forget(edit self, id: MessageId) {
  key = @key(id) else return
  @by_id.remove(id)
  if @newest.get(key) == id { @newest.remove(key) }
}
