const start = Moment.epoch() + 24h

test "once there are too many workers, the quietest is forgotten" {
  var workers = Workers.new()
  for i in 0..=max_remembered { workers.put("w{i}", Worker { last_ended: start + 1s * i }) }
  expect workers.by_name.size() == max_remembered
  expect not workers.by_name.has("w0") and workers.by_name.has("w1")
}
