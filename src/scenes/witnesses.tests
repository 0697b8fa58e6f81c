// Without --trust-checks, a lost trial counts only once its worker confirms an ordinary batch.
import server/scenarios { close, wait, write_bytes }
import /src/main { with_server, with_trusted_checks }
import /src/support/clients {
  ask, confirm, crash, do_ordinary_batch, join, process, put, read_batch, send, status, take_batch,
  take_turns, try_take, without_times,
}
import /src/support/setups { accuse, restart_with, strike_once }

with scenarios

fn retries_used() -> Int? {
  status(4).strip_prefix("OK suspect case=1 retries_used=")?.to_int()
}

// Sends a request, and then answers batches until the worker is left waiting in TAKE. It crashes on
// any that has an X.
fn work_until_idle(worker: Str, request: Str) {
  reply = write_bytes(worker, request, 20ms).bytes().utf8_lossy()
  batch = read_batch(reply.trim_prefix("OK\n")) else return
  if batch.letters.contains("X") {
    close(worker)
    join_and_wait(worker)
  } else {
    work_until_idle(worker, "ACK {batch.id}\nTAKE 3600000\n")
  }
}

fn join_and_wait(worker: Str) { work_until_idle(worker, "WORKER {worker}\nTAKE 3600000\n") }

fn put_and_work(workers: [Text], letters: Str) {
  put(letters)
  while not ask("STATS").contains("out=0") or not ask("STATS").contains("investigating=0") {
    for worker in workers { work_until_idle(worker, "") }
  }
}

fn count_trials(cases: Size) -> Int {
  List.filled_by(cases, i => ask("HISTORY {i + 1}").count("kind=trial")).sum()
}

test "good messages wait out an outage in which the workers pass every health check" {
  with_server(() => {
    workers = ["u", "v", "w"]
    for worker in workers { join(worker) }
    put("12")
    expect process("u") == "12"

    put("ab")
    for _ in 0..30 { take_turns(workers, "ab") }
    expect ask("QUARANTINED") == "OK 0"
    expect [3, 4].all(id => status(id).ends_with("retries_used=0"))

    wait(40s)
    take_turns(workers, "")
    expect [status(3), status(4)] == ["OK done", "OK done"]
  })
}

test "a lost trial uses a retry once its own worker has confirmed an ordinary batch" {
  with_server(() => {
    accuse()
    expect process("v") == "12"
    do_ordinary_batch("w")
    expect retries_used() == 0
    do_ordinary_batch("v")
    expect retries_used() == 1

    expect [crash("w"), process("w")] == ["X", "12"]
    expect retries_used() == 1
    do_ordinary_batch("w")
    expect status(4) == "OK quarantined case=1"
    expect without_times(ask("HISTORY 1"))[4..] == [
      "batch=9 worker=v kind=trial outcome=lost size=1 harmless=0 held=4 strike=6,12",
      "batch=13 worker=w kind=trial outcome=lost size=1 harmless=0 held=4 strike=11,15",
    ]
  })
}

test "neither a restart nor another case's batch makes a lost trial count, or cancels it" {
  with_server(() => {
    accuse()
    expect process("v") == "12"
    if each(true, false) {
      restart_with([])
    } else {
      put("b")
      expect [crash("w"), process("v")] == ["b", "b"]
    }

    expect retries_used() == 0
    do_ordinary_batch("v")
    expect retries_used() == 1
  })
}

test "a trial never counts if its worker loses any batch before it confirms new work" {
  with_server(() => {
    accuse()
    if each(true, false) {
      expect crash("v") == "12"
      wait(5s)
    } else {
      put("b")
      expect [process("v"), crash("v")] == ["12", "b"]
    }

    expect process("v") == "12"
    put("c")
    while not ask("STATS").starts_with("OK ready=0") { take_turns(["v"], "X") }
    expect without_times(ask("HISTORY 1"))[4]
      == "batch=9 worker=v kind=trial outcome=lost size=1 harmless=0 held=4"
  })
}

test "a trial doesn't count if it was sent before the last strike's new work was confirmed" {
  with_server(() => {
    accuse()
    expect process("v") == "12"
    put("b")
    slow = take_batch("v")
    wait(40s)
    expect take_batch("w").letters == "X"
    is_lost_first = each(true, false)
    if not is_lost_first { confirm("v", slow) }
    close("w")
    join("w")
    if is_lost_first { confirm("v", slow) }

    expect process("w") == "12"
    do_ordinary_batch("w")
    expect retries_used() == 1

    expect [crash("w"), process("w")] == ["X", "12"]
    do_ordinary_batch("w")
    expect status(4) == "OK quarantined case=1"
  })
}

test "a restart with --trust-checks quarantines what was waiting for new work" {
  with_server(() => {
    accuse()
    expect process("v") == "12" and try_take("v") is none
    restart_with(["--trust-checks"])
    expect retries_used() == 0
    expect [process("v"), crash("w"), process("w")] == ["12", "X", "12"]
    expect status(4) == "OK quarantined case=1"
  })
}

test "--trust-checks lasts for one run, and the retries that were used in it stand" {
  with_trusted_checks(() => {
    strike_once()
    restart_with([])
    do_ordinary_batch("v")
    expect [crash("w"), process("w")] == ["X", "12"]
    expect retries_used() == 1
    do_ordinary_batch("w")
    expect status(4) == "OK quarantined case=1"
  })
}

test "however many workers are waiting, each good message after the poison uses one retry" {
  workers = List.filled_by(each(2, 8, 30), i => "w{i}")
  with_server(() => {
    for worker in workers { join_and_wait(worker) }
    for letters in ["123", "X"] { put_and_work(workers, letters) }
    for used in 0..2 {
      expect retries_used() == used
      put_and_work(workers, "n")
    }

    expect status(4) == "OK quarantined case=1"
  })
}

test "with more cases than workers, a trickle wastes no good message, and few trials" {
  workers: List<Text> = ["v", "w"]
  with_server(() => {
    for worker in workers { join_and_wait(worker) }
    for letters in ["1", "XXXXXX"] { put_and_work(workers, letters) }
    for _ in 0..30 {
      wait(1s)
      for worker in workers { work_until_idle(worker, "") }
    }

    before = count_trials(6)
    for _ in 0..12 { put_and_work(workers, "n") }
    expect ask("QUARANTINED").starts_with("OK 6")
    expect count_trials(6) - before <= 12
  })
}

test "new work is never kept for a witness that isn't asking for it" {
  with_server(() => {
    accuse()
    expect process("v") == "12"
    match each("paused", "gave up", "left") {
      "gave up" => expect send("v", "TAKE 500\n") == "EMPTY\n"
      "left" => {
        expect send("v", "TAKE 60000\n") == ""
        close("v")
      }
      else => {}
    }

    put("b")
    expect write_bytes("w", "TAKE 0\n", 20ms).bytes().starts_with("BATCH")
  })
}

test "a waiting witness gets the first batch, and the next goes out with it, at full size" {
  with_server(() => {
    accuse()
    expect process("v") == "12"
    for worker in each(["v", "w"], ["w", "v"]) { expect send(worker, "TAKE 60000\n") == "" }
    put("bcdefghij")
    for (worker, letters) in [("v", "bcde"), ("w", "fghi")] {
      expect read_batch(write_bytes(worker, "", 1ms).bytes().utf8_lossy())?.letters == letters
    }
  })
}
