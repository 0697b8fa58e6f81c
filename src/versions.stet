// Messages that share a key are versions of one file, and each replaces those before it.
import server/store
import ./ids { MessageId, MessageKey, WorkerName }

// `turn` is its place in line: its own id, or that of an older message whose place it took.
pub data Version { key: MessageKey, turn: MessageId }

pub type Versions {
  // These have rows only for the keyed messages that the server still holds.
  pub readonly by_id: store.Table<MessageId, Version> = store.Table(),
  pub readonly newest: store.Table<MessageKey, MessageId> = store.Table(),
  // Which workers have each one in their batch. A harmless message may be with several.
  pub readonly holders: store.Table<(MessageId, WorkerName), ()> = store.Table(),
}

pub Versions is store.Tables

pub fn Versions.new() -> Versions { Versions {} }

pub fn Versions.key(self, id: MessageId) -> MessageKey? { @by_id.get(id)?.key }

pub fn Versions.turn(self, id: MessageId) -> MessageId { @by_id.get(id)?.turn else id }

// A key's newest message may be forgotten while an older one is still in quarantine.
pub fn Versions.is_replaced(self, id: MessageId) -> Bool {
  @key(id) is some(key) and @newest.get(key) != id
}

pub fn Versions.is_held(self, id: MessageId) -> Bool { @holders.count_under(id) > 0 }

pub fn Versions.add(edit self, id: MessageId, take version: Version) {
  @newest.put(version.key, id)
  @by_id.insert(id, version)
}

pub fn Versions.add_holder(edit self, id: MessageId, worker: WorkerName) {
  if @by_id.has(id) { @holders.put((id, worker), ()) }
}

pub fn Versions.remove_holder(edit self, id: MessageId, worker: WorkerName) {
  @holders.remove((id, worker))
}

pub fn Versions.forget(edit self, id: MessageId) {
  key = @key(id) else return
  @by_id.remove(id)
  if @newest.get(key) == id { @newest.remove(key) }
}
