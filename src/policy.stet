// What the operator chooses at startup.

pub type BatchSize = Int where 1 <= it <= 1_000

pub data Policy { batch_size: BatchSize = 100 }
