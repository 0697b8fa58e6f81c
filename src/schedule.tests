import random
import ./dispatch
import ./policy { Policy }
import ./support/queue { Queue }

// The time limit is the check. This takes a few seconds, and minutes if each look reads every case.
test "whichever kind of worker asks, it's cheap to find that nothing is due" {
  set_time_limit(60s)
  var queue = Queue(Policy { investigators: 3 }, workers: 3)
  queue.put(20)
  while queue.take_turn(id => id > 4) { queue.now += 1ms }

  // The first has lost trials. The others have passed a check, and lost one.
  queue.workers += 1
  while queue.take_turn(id => id > 4) {}
  queue.workers += 1
  expect queue.take_turn(_ => true) and queue.state.docket.size() == 20

  // Copying the cases is quicker than finding as many.
  for entry in queue.state.docket.entries.all().values() {
    for _ in 0..500 { _ = queue.state.docket.open(entry.case, queue.now) }
  }

  for i in 2..queue.workers {
    for _ in 0..2_000 {
      expect dispatch.choose(queue.state, "w{i}", queue.now) is none
    }
  }
}

type Seed = Int where 0 <= it < 1 << 30

// Whether `first_waiting` finds each case that this worker may hurry, and no other.
fn do_indexes_agree(state: State, name: WorkerName) -> Bool {
  (worker, early) = (state.workers.get(name), early_trials_for(state, name))
  state.docket.entries.all().to_list().all(((id, entry)) => {
    found = first_waiting(state.docket, name, early, (case, _) => {
      case.members == entry.case.members and may_hurry(case, name, worker, early)
    })

    found == if may_hurry(entry.case, name, worker, early) { some(id) } else { none }
  })
}

test "the indexes offer every case that a worker may hurry" (seed: Seed, trust_checks: Bool) {
  var rng = random.new(seed)
  var queue = Queue(Policy { batch_size: 4, retries: 4, trust_checks }, workers: 3)
  queue.put(24)
  for _ in 0..80 {
    queue.now += 1s * rng.below(4).pow(3)
    queue.workers = 1 + rng.below(3)
    if rng.below(3) == 0 { queue.put(1) }
    _ = queue.take_turn(id => 4 < id <= 28 and id % 3 == 0)
    for i in 0..3 { expect do_indexes_agree(queue.state, "w{i}") }
  }
}
