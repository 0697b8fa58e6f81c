// Every probe adds to a history, which has to stay whole. So the only way to keep investigations
// within the memory is to slow them down as it runs out.
import server/store
import ./batches { Outcome }
import ./waits

// How much memory is left, from most to least. memory.stet has the amounts.
pub type Room =
  | ample
  | only_reserve  // The largest message wouldn't fit, but investigations go on at full speed.
  | short         // They've used the part of the reserve that's for that, and are slowed.

pub Room is store.Row { only_reserve as "full" }

// The pause is a day long by the time that the histories have gained 24,000 lines, or about 3 MB.
const first_pause = 10ms
const lines_per_doubling = 1_000
const longest_pause = 24h

// How often a trial may be lost ahead of its schedule, while there's no room for new messages.
pub const wait_for_early_trial = 1m

pub data Pace {
  room: Room = :ample,
  extra_lines: Int = 0,  // How many lines the histories have gained since memory became short.
  last_lost: Moment = Moment.epoch(),  // When a probe was last lost.
}

pub fn Pace.note_room(edit self, room: Room) {
  @room = room
  if room is not :short { @extra_lines = 0 }
}

// `lines_gained` is below zero if the probe closed its case.
pub fn Pace.note_probe(edit self, outcome: Outcome, lines_gained: Int, now: Moment) {
  if @room is :short { @extra_lines += lines_gained }
  if outcome is :lost { @last_lost = now }
}

// While memory is short, probes go one at a time, and pause after each that's lost. Those that are
// confirmed go on to free memory, so nothing waits for them.
pub fn Pace.allows_probe(self, investigations_out: Size, now: Moment) -> Bool {
  if @room is not :short { return true }
  pause = waits.backoff(first_pause, 2, @extra_lines / lines_per_doubling, longest_pause)
  investigations_out == 0 and waits.has_passed(pause, @last_lost, now)
}

pub fn Pace.allows_early_trial(self, now: Moment) -> Bool {
  @room is not :ample and waits.has_passed(wait_for_early_trial, @last_lost, now)
}
