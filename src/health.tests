const start = Moment.epoch() + 24h

fn Worker.end(edit self, purpose: Purpose, outcome: Outcome, took: Duration = 0s) {
  @record(Batch { id: BatchId(1), purpose, sent: start - took, messages: [] }, outcome, start, 10m)
}

test "a run of losses earns longer and longer rests, and one confirmed batch ends them" {
  var worker = Worker {}
  for rest in [0s, 0s, 4s, 8s, 16s, 32s, 1m, 1m] {
    worker.end(:ordinary, :lost)
    expect worker.rest == rest
  }

  expect worker.is_resting(start + 59s) and not worker.is_resting(start + 1m)
  worker.end(:check, :confirmed)
  expect worker.confirmed_last_batch() and not worker.is_resting(start)
}

test "a worker that hangs on a check rests for longer than it hung" {
  var worker = Worker {}
  worker.end(:check, :lost, took: 10m)
  expect worker.rest == 10m + 1s
}
