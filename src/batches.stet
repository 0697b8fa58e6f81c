// A batch that's with a worker, and how it can end.
import ./ids { BatchId, MessageId }

pub data Batch { id: BatchId, messages: List<MessageId> }

// This is all that the server ever learns from a worker.
pub type Outcome = confirmed | lost
