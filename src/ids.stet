// The names of things. Each kind of id counts from 1, and is never used twice.

pub type MessageId = distinct Int
pub type BatchId = distinct Int
pub type CaseId = distinct Int

// A worker chooses its own name, and keeps it across crashes.
pub type WorkerName = Text where is_worker_name(it)

fn is_worker_name(text: Str) -> Bool {
  1 <= text.size <= 64 and text.bytes.all(c => c is '!'..='~')
}
