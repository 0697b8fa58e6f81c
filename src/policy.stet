// What the operator chooses at startup.
import ./batches { Purpose }

pub type BatchSize = Int where 1 <= it <= 1_000

// How many workers may be busy with investigations at once.
pub type Allotment = Int where it >= 1

// On how many different healthy workers a message has to fail before it's quarantined.
pub type Allowance = Int where it >= 2

pub data Policy {
  batch_size: BatchSize = 100,
  batch_timeout: Duration = 10m,
  investigators: Allotment = 1,  // The latest that was asked for, then or since.
  retries: Allowance = 2,
  trust_checks: Bool = false,
}

// Whether confirming such a batch backs up a trial that the worker lost. Only an ordinary batch is
// sure to be new work, and a worker may skip the rest.
pub fn Policy.trusts(self, purpose: Purpose) -> Bool { purpose is :ordinary or @trust_checks }
