// What the operator chooses at startup.

pub type BatchSize = Int where 1 <= it <= 1_000

// How many workers may be busy with investigations at once.
pub type Allotment = Int where it >= 1

// On how many different healthy workers a message has to fail before it's quarantined.
pub type Allowance = Int where it >= 2

pub data Policy {
  batch_size: BatchSize = 100,
  batch_timeout: Duration = 10m,
  investigators: Allotment = 1,
  retries: Allowance = 2,
}
