// A batch that's with a worker, and how it can end.
import ./ids { BatchId, MessageId, WorkerName }

pub data Batch { id: BatchId, messages: List<MessageId> }

// This is all that the server ever learns from a worker.
pub type Outcome = confirmed | lost

// The record of a batch that has ended.
pub data Delivery {
  batch: BatchId,
  worker: WorkerName,
  ended: Moment,
  outcome: Outcome,
  size: Size,                 // How many messages the worker was sent.
  messages: List<MessageId>,  // Those of them that this record is kept for.
}
