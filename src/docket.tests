import ./dispatch
import ./policy { Policy }
import ./queues { Queue }

// The time limit is the check. This takes a few seconds, and minutes if each look reads every case.
test "whichever kind of worker asks, it's cheap to find that nothing is due" {
  set_time_limit(60s)
  var queue = Queue(Policy { investigators: 3 }, workers: 3)
  queue.put(20)
  while queue.take_turn(id => id > 4) { queue.now += 1ms }

  // The first has lost trials. The others have passed a check, and lost one.
  queue.workers += 1
  while queue.take_turn(id => id > 4) {}
  queue.workers += 1
  expect queue.take_turn(_ => true) and queue.state.docket.size() == 20

  // Copying the cases is quicker than finding as many.
  for entry in queue.state.docket.entries.all().values() {
    for _ in 0..500 { _ = queue.state.docket.open(entry.case, queue.now) }
  }

  for i in 2..queue.workers {
    for _ in 0..2_000 {
      expect dispatch.choose(queue.state, "w{i}", queue.now) is none
    }
  }
}
