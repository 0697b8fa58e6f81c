import ./batches { Purpose }

const start = Moment.epoch() + 24h

fn Worker.end(edit self, purpose: Purpose, outcome: Outcome, took: Duration = 0s) {
  @record(
    Batch { id: BatchId(1), purpose, sent: start - took, messages: [] },
    outcome,
    :health,
    start,
    10m,
  )
}

test "a run of losses earns longer and longer rests, and one confirmed batch ends them" {
  var worker = Worker {}
  for rest in [0s, 0s, 4s, 8s, 16s, 32s, 1m, 1m] {
    worker.end(:ordinary, :lost)
    expect worker.rest == rest
  }

  expect worker.is_resting(start + 59s) and not worker.is_resting(start + 1m)
  worker.end(:check, :confirmed)
  expect worker.is_healthy() and not worker.is_resting(start)
}

test "a worker that hangs on a check rests for longer than it hung" {
  var worker = Worker {}
  worker.end(:check, :lost, took: 10m)
  expect worker.rest == 10m + 1s
}

test "once there are too many workers, the quietest is forgotten" {
  var workers = Workers.new()
  for i in 0..=max_remembered { workers.put("w{i}", Worker { last_ended: start + 1s * i }) }
  expect workers.by_name.size() == max_remembered
  expect not workers.by_name.has("w0") and workers.by_name.has("w1")
}
