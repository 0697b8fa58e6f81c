// The messages that the server holds.
import server/store
import ./ids { MessageId }

// A body is shared, so that it can be sent without a copy while the state moves on.
pub data Body { bytes: Frozen<List<u8>> }

pub type Messages { last_id: Int = 0, bodies: store.Table<MessageId, Body> = store.Table() }

pub Messages is store.Tables

pub fn Messages.new() -> Messages { Messages {} }

// Returns the first one's id. The others follow it in order.
pub fn Messages.add(edit self, bodies: [Body]) -> MessageId {
  first = MessageId(@last_id + 1)
  for body in bodies {
    @last_id += 1
    @bodies.insert(MessageId(@last_id), body)
  }

  first
}

pub fn Messages.body(self, id: MessageId) -> Body? { @bodies.get(id) }
