// Looks for a few messages that crash a worker only together. It's used on a group that was lost,
// though both of its halves were confirmed, so none of the group's work is waiting for it.
//
// The shortest prefix of the group that still crashes must end in a member of the combination. So
// the search finds that by bisection, keeps it, and repeats with the messages before it, until the
// ones that it has kept crash by themselves.
import ./batches { Outcome }
import ./ids { MessageId, is_among }

pub const max_size = 4

// One accidental loss leads a search astray, so it may start over.
const max_attempts = 3

// A message that only usually crashes may get by alone, and that would make a companion look
// guilty.
const leave_out_rounds = 4

// What the next batch is.
pub type Step =
  // The whole group, to see whether the crash repeats.
  | repeat
  // `found`, after a prefix of the group. A prefix of `safe` messages was confirmed that way, and
  // one of `fatal` was lost.
  | bisect(safe: Size, fatal: Size)
  // Only `found`. Any members that it lacks are among the group's first `candidates`.
  | found_alone(candidates: Size)
  // All of `found` but one, to show that each of them is needed. `index` counts through every
  // round.
  | leave_out(index: Size)

// `found` is in the group's order, in case the crash depends on that.
pub data Search { step: Step = :repeat, found: List<MessageId> = [], attempt: Int = 1 }

pub type Progress = searching(Search) | found(List<MessageId>) | nothing_found

pub fn Search.next_batch(self, group: [MessageId]) -> List<MessageId> {
  claim if is_among(@found, group) { is_among(result, group) }

  match @step {
    :repeat => group
    :bisect(safe, fatal) => group[..midpoint(safe, fatal)] + @found
    :found_alone(_) => @found
    :leave_out(index) => {
      at = index % @found.size
      @found[..at] + @found[at + 1..]
    }
  }
}

fn midpoint(low: Size, high: Size) -> Size { (low + high) / 2 }

// Takes in how `next_batch(group)` ended.
pub fn Search.after(self, outcome: Outcome, group: [MessageId]) -> Progress {
  claim if is_among(@found, group) {
    match result {
      :searching(next) => is_among(next.found, group)
      :found(combination) => is_among(combination, group)
      :nothing_found => true
    }
  }

  match (@step, outcome) {
    (:repeat, :confirmed) => :nothing_found
    (:repeat, :lost) => @bisect(0, group.size, group)
    (:bisect(safe, fatal), :confirmed) => @bisect(midpoint(safe, fatal), fatal, group)
    (:bisect(safe, fatal), :lost) => @bisect(safe, midpoint(safe, fatal), group)
    (:found_alone(candidates), :confirmed) => {
      if candidates == 0 or @found.size == max_size { return @start_over() }
      @bisect(0, candidates, group)
    }
    (:found_alone(_) | :leave_out(_), :lost) => {
      // Each message was confirmed in its half, so one that's lost alone is taken for an accident.
      lost = @next_batch(group)
      if lost.size == 1 { return @start_over() }
      :searching(Search { ..self, step: :leave_out(0), found: lost })
    }
    (:leave_out(index), :confirmed) => {
      if index + 1 == leave_out_rounds * @found.size { return :found(@found) }
      :searching(Search { ..self, step: :leave_out(index + 1) })
    }
  }
}

fn Search.bisect(self, safe: Size, fatal: Size, group: [MessageId]) -> Progress {
  if fatal - safe > 1 {
    return :searching(Search { ..self, step: :bisect(safe, fatal) })
  }

  :searching(Search { ..self, step: :found_alone(safe), found: [group[safe]] + @found })
}

fn Search.start_over(self) -> Progress {
  if @attempt == max_attempts {
    :nothing_found
  } else {
    :searching(Search { attempt: @attempt + 1 })
  }
}

// Returns the search as it goes on once these messages have left the group. If one of them was at
// fault, that leads it astray, just as an accident does.
pub fn Search.without(self, gone: Set<MessageId>, group: [MessageId]) -> Search {
  claim every id in result.found { @found.has(id) and not gone.has(id) }

  if @found.any(id => gone.has(id)) { return Search {} }
  step: Step = match @step {
    :repeat | :leave_out(_) => @step
    :found_alone(candidates) => :found_alone(count_left(group[..candidates], gone))
    :bisect(safe, fatal) =>
      :bisect(count_left(group[..safe], gone), count_left(group[..fatal], gone))
  }

  if step is :bisect(safe, fatal) and fatal - safe <= 1 {
    Search {}
  } else {
    Search { ..self, step }
  }
}

fn count_left(ids: [MessageId], gone: Set<MessageId>) -> Size { ids.count(id => not gone.has(id)) }
