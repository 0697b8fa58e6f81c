// What it takes to use a retry, and to be quarantined, with --trust-checks.
import server/scenarios { close, start, wait }
import /src/main { usual_flags, with_flags, with_trusted_checks }
import /src/support/clients { crash, join, process, status, take_batch, try_take }
import /src/support/setups { quarantine_one, strike_once }

with scenarios

test "a message is quarantined once two workers have lost it alone and come back healthy" {
  with_trusted_checks(() => {
    quarantine_one()
    wait(1h, jumps: 5)
    join("new")
    expect try_take("new") is none
  })
}

test "--retries sets how many workers have to lose it" {
  with_flags(["--trust-checks", "--retries", "3"], () => {
    strike_once()
    expect crash("w") == "X"
    expect process("w") == "12"
    expect status(4) == "OK suspect case=1 retries_used=2"
    join("third")
    expect [process("third"), crash("third"), process("third")] == ["12", "X", "12"]
    expect status(4) == "OK quarantined case=1"
  })
}

test "after a restart with any --retries, a message is in quarantine just if it has used them" {
  (used, allowance) = (each(1..=3), each(2..=4))
  with_flags(["--trust-checks", "--retries", "4"], () => {
    strike_once()
    for i in 1..used {
      join("w{i}")
      expect [process("w{i}"), crash("w{i}"), process("w{i}")] == ["12", "X", "12"]
    }

    close("operator")
    start(usual_flags + ["--trust-checks", "--retries", "{allowance}"])
    if used < allowance {
      expect status(4) == "OK suspect case=1 retries_used={used}"
    } else {
      expect status(4) == "OK quarantined case=1"
    }
  })
}

test "a worker that goes on failing isn't a witness, and one confirmation clears the message" {
  with_trusted_checks(() => {
    strike_once()
    expect crash("w") == "X"
    expect crash("w") == "12"
    expect status(4) == "OK suspect case=1 retries_used=1"
    join("new")
    expect process("new") == "12"
    expect process("new") == "X"
    expect status(4) == "OK done"
  })
}

test "a worker that never comes back from a trial holds up only the next one" {
  with_trusted_checks(() => {
    strike_once()
    expect take_batch("w").letters == "X"
    close("w")
    join("third")
    expect process("third") == "12"
    for _ in 0..2 {
      for worker in ["v", "third"] { expect try_take(worker) is none }
      expect status(4) == "OK suspect case=1 retries_used=1"
      wait(3m)
    }

    // The case has stopped waiting for w. It goes to v, who asks first, but has already struck it.
    expect [crash("v"), process("v")] == ["X", "12"]
    expect [crash("third"), process("third")] == ["X", "12"]
    expect status(4) == "OK quarantined case=1"
  })
}
