// A witness needs an ordinary batch to back up the trial that it lost, and idle workers could take
// them all. So the witnesses that are waiting in TAKE are served first.
import tasks

const someone_left = tasks.Notify.new()

pub shared port Precedence = Line { enter, leave, is_empty }

pub type Line { witnesses: Int = 0 }

pub fn Line.new() -> Line { Line {} }

fn Line.enter(edit self) { @witnesses += 1 }

fn Line.leave(edit self) {
  @witnesses -= 1
  someone_left.wake_all()
}

fn Line.is_empty(self) -> Bool { @witnesses == 0 }

// A witness is in line until its Turn is dropped.
pub unique type Turn {} cleanup Precedence.leave()

pub fn enter() -> Turn {
  Precedence.enter()
  Turn {}
}

pub fn is_anyone_waiting() -> Bool { not Precedence.is_empty() }

// Waits until the witnesses have all been served, or there's no work left for them.
pub fn give_way(timeout: Duration, has_work: nonblocking fn() -> Bool) {
  _ = someone_left.wait_until(timeout, () => Precedence.is_empty() or not has_work())
}
