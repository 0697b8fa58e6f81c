// What an operator sees, and how a quarantine ends.
import tasks
import server/scenarios { start }
import /src/main { with_server, with_trusted_checks }
import /src/support/clients {
  ask, crash, do_ordinary_batch, join, process, put, send, status, take_batch, take_turns, try_take,
  without_times,
}
import /src/support/setups { quarantine_one, strike_once }

with scenarios

test "a quarantine comes with the deliveries that point to it" {
  with_trusted_checks(() => {
    quarantine_one()
    expect ask("QUARANTINED") == "OK 1\ncase=1 messages=4"
    expect ask("QUARANTINED 1") == "OK 0"
    expect ask("BODY 4") == "OK 1\nX"
    expect ask("HISTORY 2") == "ERR missing"
    expect without_times(ask("HISTORY 1")) == [
      "OK 5",
      "batch=2 worker=v kind=ordinary outcome=lost size=2 harmless=0 held=4",
      "batch=3 worker=w kind=probe outcome=lost size=2 harmless=0 held=4",
      "batch=7 worker=w kind=probe outcome=lost size=2 harmless=1 held=4",
      "batch=9 worker=v kind=trial outcome=lost size=1 harmless=0 held=4 strike=6,10",
      "batch=11 worker=w kind=trial outcome=lost size=1 harmless=0 held=4 strike=8,12",
    ]
  })
}

test "the operator sees what's where, and which workers are in doubt" {
  with_trusted_checks(() => {
    strike_once()
    put("bcdef")
    expect crash("w") == "bcde"
    expect ask("WORKERS v") == "OK 1\nworker=w health=doubtful losses_in_a_row=1"
    expect crash("w") == "12"
    expect take_batch("v").letters == "f"
    expect ask("STATS")
      == "OK ready=0 out=1 suspect=5 quarantined=0 cases=2 investigating=0 waiting=0"
    expect ask("WORKERS v") == "OK 1\nworker=w health=resting losses_in_a_row=2"
    expect ask("WORKERS").starts_with("OK 2\nworker=v health=healthy losses_in_a_row=0\n")
  })
}

test "WORKERS gives 100 at a time, by name, and leaves out one that has had no batch" {
  with_server(() => {
    join("idle")
    expect send("idle", "TAKE 0\n") == "EMPTY\n"
    for number in 1..=101 {
      join("w{number}")
      do_ordinary_batch("w{number}")
    }

    listing = ask("WORKERS")
    firsts = listing.lines().map(line => "{line.cut(' ').0}")
    expect listing.starts_with("OK 100\n") and firsts.size == 101
    expect firsts[1..6] == ["w1", "w10", "w100", "w101", "w11"].map(name => "worker={name}")
    expect firsts[100] == "worker=w98" and not listing.contains("idle")
    expect ask("WORKERS w98") == "OK 1\nworker=w99 health=healthy losses_in_a_row=0"
    expect ask("WORKERS w99") == "OK 0"
  })
}

test "QUARANTINED gives 100 at a time, in order" {
  with_server(() => {
    start(["--listen", "127.0.0.1:8090", "--trust-checks", "--batch-size", "1"])
    workers = ["u", "v", "w"]
    for worker in workers {
      join(worker)
      do_ordinary_batch(worker)
    }

    put("X".repeat(101))
    while not ask("STATS").contains(" quarantined=101 ") { take_turns(workers, "X") }

    lines = List.filled_by(101, i => "case={i + 1} messages={i + 4}")
    expect ask("QUARANTINED") == "OK 100\n{lines[..100].join("\n")}"
    expect ask("QUARANTINED 100") == "OK 1\n{lines[100]}"
    expect ask("QUARANTINED 101") == "OK 0"
  })
}

test "an open case has a history, but can't be released or discarded, and no id is 0" {
  with_server(() => {
    put("ab")
    join("ann")
    expect crash("ann") == "ab"
    for request in ["RELEASE 1", "DISCARD 1", "STATUS 0", "BODY 0", "HISTORY 0"] {
      expect ask(request) == "ERR missing"
    }

    expect status(2) == "OK suspect case=1 retries_used=0"
    expect without_times(ask("HISTORY 1"))
      == ["OK 1", "batch=1 worker=ann kind=ordinary outcome=lost size=2 harmless=0 held=1,2"]
  })
}

test "of two operators who end a quarantine at once, only one does" {
  with_trusted_checks(() => {
    quarantine_one()
    replies = simulate(only: [], () => {
      tasks.map(["RELEASE", "DISCARD"], command => send(command, "{command} 1\n"))
    })

    expect replies.sorted() == ["ERR missing\n", "OK\n"]
    expect ask("QUARANTINED") == "OK 0"
    if replies[0] == "OK\n" { expect process("v") == "X" }
    expect status(4) == "OK done"
  })
}

test "a released message is delivered again, and a discarded one is gone" {
  with_trusted_checks(() => {
    quarantine_one()
    is_released = each(true, false)
    expect ask(if is_released { "RELEASE 1" } else { "DISCARD 1" }) == "OK"
    expect ask("BODY 4") == if is_released { "OK 1\nX" } else { "ERR missing" }
    expect (try_take("v")?.letters else "") == if is_released { "X" } else { "" }
  })
}
