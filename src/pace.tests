// Runs long bad releases in a model of the memory, which counts the lines of every history.
import ./policy { Policy }
import ./support/queue { Queue }

const lines_when_refused = 300  // Beyond this, PUT is refused.
const lines_when_short = 5_000

// A line takes about 100 bytes, and 4 MB are left once memory is short.
const most_lines = lines_when_short + 30_000

fn Queue.lines(self) -> Int {
  @state.docket.entries.all().values().sum(entry => entry.case.history.size)
    + @state.verdicts.all().values().sum(verdict => verdict.case.history.size)
}

fn room_beside(lines: Int) -> Room {
  if lines <= lines_when_refused { return :ample }
  if lines <= lines_when_short { :only_reserve } else { :short }
}

// The clock moves faster and faster while the workers are idle.
fn Queue.run(edit self, length: Duration, is_fatal: fn(Int) -> Bool) {
  end = @now + length
  var step = 1ms, turns_to_skip = 0
  while @now < end {
    step = if @take_turn(is_fatal) { 1ms } else { min(step * 4, length / 100) }
    @now += step
    turns_to_skip -= 1
    if turns_to_skip > 0 and @now < end { continue }

    lines = @lines()
    expect lines <= most_lines
    @state.pace.note_room(room_beside(lines))
    turns_to_skip = lines / 100  // Counting them is slow.
  }
}

test "however long a bad release runs, the histories fit, and then every good message is finished" {
  set_time_limit(120s)
  (length, stride, policy) = each(
    (24h * 30, 1, Policy { batch_size: 1_000, investigators: 4 }),
    (3h, 1, Policy { batch_size: 10 }),
    (7m, 2, Policy {}),
  )
  var queue = Queue(policy, workers: 4)
  queue.put(6_000)
  queue.run(length, id => id > 4 and id % stride == 0)

  // Five of them really are poison.
  queue.run(5m + length / 2, id => id % 1_200 == 0)
  expect queue.state.messages.places.size() == 5
}

type Minutes = Int where 1 <= it <= 600

test "suspects whose histories keep new work out don't wait for it, or for their schedule" (
  minutes: Minutes,
) {
  var queue = Queue(Policy {}, workers: 3)
  queue.put(60)
  queue.run(1m * minutes, id => id > 4)
  expect queue.lines() > lines_when_refused

  queue.run(2m, _ => false)
  expect queue.lines() <= lines_when_refused
}
