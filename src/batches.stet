// A batch that's with a worker, and how it can end.
import ./ids { BatchId, CaseId, MessageId, WorkerName }

pub type Purpose =
  | ordinary       // It has messages that were never in a lost batch.
  | probe(CaseId)  // It has some of a case's suspects.
  | check          // It has only harmless messages, so it tests the worker.

pub data Batch {
  id: BatchId,
  purpose: Purpose,
  sent: Moment,
  messages: List<MessageId> = [],
  harmless: List<MessageId> = [],  // These are sent too, but nothing is decided about them.
}

pub fn Batch.size(self) -> Size { @harmless.size + @messages.size }

pub fn Batch.all_ids(self) -> List<MessageId> { @harmless + @messages }

// The date may have been changed meanwhile, but no batch is really out beyond its timeout.
pub fn Batch.time_held(self, now: Moment, timeout: Duration) -> Duration {
  max(min(now - @sent, timeout), 0s)
}

// This is all that the server ever learns from a worker.
pub type Outcome = confirmed | lost

// A trial is a probe that holds a whole case and nothing else, so losing it can be a strike.
pub type Kind = ordinary | probe | trial

// The record of a batch that has ended.
pub data Delivery {
  batch: BatchId,
  worker: WorkerName,
  ended: Moment,
  kind: Kind,
  outcome: Outcome,
  confirmed_before: BatchId? = none,  // The worker's previous batch, if it confirmed that.
  capacity: Size = 0,  // The size of the largest batch that the worker had ever confirmed.
  size: Size,  // How many messages the worker was sent.
  harmless: Size = 0,  // How many of them were known to be harmless.
  messages: List<MessageId>,  // Those of them that this record is kept for.
}
