// Waits that are saved, and so are measured by the machine's date.

// Time counts in either direction, so that setting the clock back can't stall the queue.
pub fn has_passed(wait: Duration, since: Moment, now: Moment) -> Bool {
  now - since >= wait or since - now >= wait
}

// Returns `first`, multiplied by `factor` for each repeat, up to `longest`.
pub fn backoff(first: Duration, factor: Int, repeats: Int, longest: Duration) -> Duration {
  claim result <= longest

  var wait = first
  for _ in 0..repeats {
    if wait >= longest { break }
    wait = wait * factor
  }

  min(wait, longest)
}

expect [0, 1, 2, 3, 1_000_000].map(n => backoff(1s, 2, n, 5s)) == [1s, 2s, 4s, 5s, 5s]
expect not has_passed(5s, Moment.epoch(), Moment.epoch() + 4s)
expect has_passed(5s, Moment.epoch(), Moment.epoch() + 5s)
expect has_passed(5s, Moment.epoch() + 1h, Moment.epoch())
