// Failures of the server's own: crashes, power failures and disk faults.
import server/scenarios { close, kill, power_loss, send_sigterm, set_disk_fault, start, wait }
import /src/main { with_server, with_trusted_checks }
import /src/support/clients {
  ask, confirm, crash, join, process, put, send, status, take_batch, try_take,
}
import /src/support/setups { quarantine_one, strike_once }

with scenarios

test "a batch that's out when the server stops goes back to the queue" {
  with_server(() => {
    put("ab")
    join("w")
    _ = take_batch("w")
    if each(true, false) { send_sigterm() } else { kill() }
    start([])
    expect send("reader", "STATUS 1\n") == "OK ready\n"
  })
}

test "a restart keeps the evidence, and a trial that it cuts off is no strike" {
  with_trusted_checks(() => {
    strike_once()
    expect take_batch("w").letters == "X"
    if each(true, false) { send_sigterm() } else { power_loss() }
    for connection in ["producer", "operator", "w"] { close(connection) }
    start([])

    join("w")
    put("b")
    expect process("w") == "b"
    expect status(4) == "OK suspect case=1 retries_used=1"
    expect crash("w") == "X"
    expect process("w") == "12"
    expect status(4) == "OK quarantined case=1"
  })
}

test "if the batch after a lost trial is taken back, the one after that decides the strike" {
  with_trusted_checks(() => {
    strike_once()
    expect crash("w") == "X"
    expect take_batch("w").letters == "12"
    kill()
    for connection in ["producer", "operator", "w"] { close(connection) }
    start([])

    join("w")
    expect status(4) == "OK suspect case=1 retries_used=1"
    if each(true, false) {
      expect process("w") == "12"
      expect ask("HISTORY 1").ends_with("strike=8,13")
      expect status(4) == "OK quarantined case=1"
    } else {
      expect [crash("w"), status(4)] == ["12", "OK suspect case=1 retries_used=1"]
    }
  })
}

test "a batch whose end can't be saved goes back to the queue when the disk recovers" {
  with_server(() => {
    put("ab")
    join("w")
    batch = take_batch("w")
    set_disk_fault(:error)
    expect send("w", "ACK {batch.id}\n") == "ERR down\n"
    wait(3s)
    set_disk_fault(:ok)
    wait(10s)
    expect status(1) == "OK ready"
  })
}

// This runs many times, each with a different crash or disk failure inside `simulate`.
test "whatever fails, an accepted message is kept until a worker has confirmed it" {
  with_server(() => {
    join("w")
    (was_accepted, was_confirmed) = simulate(() => {
      put_reply = send("producer", "PUT 1\na\n")
      batch = try_take("w")
      if batch is some(taken) { _ = send("w", "ACK {taken.id}\n") }
      (put_reply == "OK 1\n", batch is not none)
    })

    close("w")
    wait(10s)
    join("next")
    if was_accepted and not was_confirmed { expect process("next") == "a" }
  })
}

test "whatever fails, messages that a worker took and never confirmed are delivered again" {
  with_server(() => {
    put("ab")
    simulate(() => {
      for _ in 0..2 {
        _ = send("w", "WORKER w\nTAKE 6000\n")
        wait(6s)
        close("w")
      }
    })

    wait(1m)
    expect send("reader", "BODY 1\nBODY 2\n") == "OK 1\na\nOK 1\nb\n"
    join("next")
    var delivered = ""
    for _ in 0..2 {
      if try_take("next") is some(batch) {
        confirm("next", batch)
        delivered.add(batch.letters)
      }
    }

    expect delivered.contains("a") and delivered.contains("b")
  })
}

test "whatever fails while it's released, a message is either still in quarantine or ready" {
  with_trusted_checks(() => {
    quarantine_one()
    history = ask("HISTORY 1")
    was_released = simulate(() => ask("RELEASE 1") == "OK")

    close("operator")
    wait(10s)
    expect ask("BODY 4") == "OK 1\nX"
    if status(4) == "OK ready" {
      expect ask("QUARANTINED") == "OK 0"
    } else {
      expect not was_released
      expect [status(4), ask("HISTORY 1")] == ["OK quarantined case=1", history]
    }
  })
}
