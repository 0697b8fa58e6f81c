// The names of things. Each kind of id counts from 1, and is never used twice.

pub type MessageId = distinct Int
pub type BatchId = distinct Int
pub type CaseId = distinct Int

// A worker chooses its own name, and keeps it across crashes.
pub type WorkerName = Text where is_worker_name(it)

fn is_worker_name(text: Str) -> Bool {
  1 <= text.size <= 64 and text.bytes.all(c => c is '!'..='~')
}

pub const max_key_size = 512

// A producer's name for the file that a message is about.
pub type MessageKey = Text where is_message_key(it)

fn is_message_key(text: Str) -> Bool {
  1 <= text.size <= max_key_size and text.bytes.all(c => c is '!'..='~' and c != ',')
}

pub spec fn is_among(ids: [MessageId], group: [MessageId]) -> Bool {
  every id in ids { group.has(id) }
}

pub spec fn are_distinct(ids: [MessageId]) -> Bool {
  every later in 0..ids.size {
    every earlier in 0..later { ids[earlier] != ids[later] }
  }
}

// Whether `part` is those of `whole` that are in the group.
pub spec fn is_share(part: [MessageId], whole: [MessageId], group: [MessageId]) -> Bool {
  (part.size < whole.size or part == whole)
    and every id: MessageId { part.has(id) == (whole.has(id) and group.has(id)) }
}
