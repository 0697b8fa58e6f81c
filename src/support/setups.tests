// The situations that many scenes begin from.
import server/scenarios { close, power_loss, start }
import ./clients { crash, join, process, put, status, try_take }
import /src/main { usual_flags }

// Leaves v and w connected, and messages 1 and 2 harmless.
pub fn warm_up() {
  for worker in ["v", "w"] { join(worker) }
  put("12")
  expect process("w") == "12"
}

// Leaves v just back from losing the first trial of message 4, and w healthy.
pub fn accuse() {
  warm_up()
  put("aX")
  expect crash("v") == "aX"
  expect crash("w") == "aX"
  for worker in ["v", "w"] { expect process(worker) == "12" }
  expect process("v") == "1a"
  expect crash("w") == "1X"
  expect process("w") == "12"
  expect crash("v") == "X"
  expect status(4) == "OK suspect case=1 retries_used=0"
  expect try_take("w") is none  // The next trial waits to hear whether v is healthy.
}

// Leaves message 4 with one strike against it, from v, and both workers healthy. This needs
// --trust-checks.
pub fn strike_once() {
  accuse()
  expect process("v") == "12"
  expect [status(3), status(4)] == ["OK done", "OK suspect case=1 retries_used=1"]
}

// Leaves message 4 in quarantine, as case 1. This needs --trust-checks too.
pub fn quarantine_one() {
  strike_once()
  expect try_take("v") is none
  expect crash("w") == "X"
  expect status(4) == "OK suspect case=1 retries_used=1"
  expect process("w") == "12"
  expect status(4) == "OK quarantined case=1"
}

// The power fails, and then v and w come back to a server with these flags.
pub fn restart_with(flags: [Text]) {
  power_loss()
  for connection in ["producer", "operator", "v", "w"] { close(connection) }
  start(usual_flags + flags)
  for worker in ["v", "w"] { join(worker) }
}
