// These tests run the real main on a simulated network, disk and clock.
import tasks
import server/scenarios {
  close, kill, move_clock, power_loss, send_sigterm, set_disk_fault, start, wait, write_bytes,
}
import ./support/clients {
  Received, ask, confirm, crash, do_ordinary_batch, join, kput, process, put, read_batch, send,
  status, take_batch, take_turns, try_take, without_times, work_until,
}
import ./support/setups { accuse, quarantine_one, restart_with, strike_once, warm_up }

with scenarios

pub fn with_server(scenario: fn()) { with_flags([], scenario) }

pub const usual_flags: List<Text> = [
  "--listen", "127.0.0.1:8090", "--batch-size", "4", "--batch-timeout", "8m",
]

pub fn with_flags(flags: [Text], scenario: fn()) {
  scenarios.run(main, settings: usual_flags + flags, scenario)
}

pub fn with_trusted_checks(scenario: fn()) { with_flags(["--trust-checks"], scenario) }

// ## Producers

test "messages are numbered in order, may hold any bytes, and survive a power failure" {
  with_server(() => {
    expect send("producer", "PUT 3 0\na\nb\n\nPUT 1\r\nc\r\n") == "OK 1\nOK 3\n"
    power_loss()
    start([])
    expect send("reader", "BODY 1\nBODY 2\nBODY 4\n") == "OK 3\na\nb\nOK 0\n\nERR missing\n"
  })
}

test "a bad request closes the connection, and nothing after it is run" {
  with_server(() => {
    for (request, reason) in [
      ("HELLO", "bad"),
      ("PUT", "bad"),
      ("PUT -1", "bad"),
      ("PUT 1\nab", "bad"),
      ("PUT 1 1\na\nbcde", "bad"),
      ("WORKER {"w".repeat(65)}", "bad"),
      ("WORKER é", "bad"),
      ("STATUS 99999999999999999999", "bad"),
      ("TAKE 0", "bad"),
      ("PUT 1048577", "too_large"),
      ("PUT{" 1048576".repeat(17)}", "too_large"),
      ("PUT{" 0".repeat(1_001)}", "too_large"),
      ("x".repeat(20_000), "too_large"),
    ] {
      reply = write_bytes("stranger", "{request}\nPUT 1\na\n", 1s)
      expect reply.bytes().utf8_lossy() == "ERR {reason}\n"
      expect reply.is_closed()
      close("stranger")
    }

    expect send("reader", "BODY 1\n") == "ERR missing\n"
  })
}

test "a request that's cut short changes nothing" {
  with_server(() => {
    expect send("producer", "KPUT 2\na.c\nv1\n") == "OK 1\n"
    for request in ["PUT 2 2\nhi\nh", "KPUT 2 2\na.c\nv2\nb.c\n"] {
      expect send("stranger", request) == ""
      close("stranger")
    }

    expect [status(1), ask("FIND b.c")] == ["OK ready key=a.c", "ERR missing"]
    expect send("producer", "PUT 1\na\n") == "OK 2\n"
  })
}

test "producers that put at once get different ids" {
  with_server(() => {
    replies = simulate(only: [], () => tasks.map_index(3, i => send("p{i}", "PUT 1 1\na\nb\n")))
    expect replies.sorted() == ["OK 1\n", "OK 3\n", "OK 5\n"]
  })
}

test "a message that can't be saved is refused" {
  with_server(() => {
    set_disk_fault(:full)
    expect send("producer", "PUT 1\na\n") == "ERR full\n"
    set_disk_fault(:ok)
    expect send("producer", "PUT 1\nb\n") == "OK 1\n"
  })
}

// ## Workers

test "a worker gets the oldest messages in full batches, and confirming them finishes them" {
  with_server(() => {
    put("abcde")
    join("w")
    expect send("w", "TAKE 0\n") == "BATCH 1 4\n1 1\na\n2 1\nb\n3 1\nc\n4 1\nd\n"
    expect [status(4), status(5), status(6)] == ["OK out", "OK ready", "ERR missing"]
    expect send("w", "ACK 1\nTAKE 0\n") == "OK\nBATCH 2 1\n5 1\ne\n"
    expect status(4) == "OK done"
    expect send("operator", "BODY 4\n") == "ERR missing\n"
    expect send("w", "ACK 2\nTAKE 0\n") == "OK\nEMPTY\n"
  })
}

test "a worker waits for messages, and one that has stopped waiting isn't given any" {
  with_server(() => {
    for worker in ["gone", "w"] {
      join(worker)
      expect send(worker, "TAKE 60000\n") == ""
    }

    close("gone")
    put("a")
    expect write_bytes("w", "", 1ms).bytes().starts_with("BATCH 1 1")
    expect send("w", "ACK 1\nTAKE 5000\n") == "OK\n"
    wait(5s)
    expect send("w", "") == "EMPTY\n"
  })
}

test "workers that take at once get different messages" {
  with_server(() => {
    put("abcdefgh")
    for i in 0..3 { join("w{i}") }
    batches = simulate(only: [], () => tasks.map_index(3, i => try_take("w{i}")?.letters else ""))
    expect batches.sorted() == ["", "abcd", "efgh"]
  })
}

test "a batch is lost if its worker disconnects, says the wrong thing or takes too long" {
  with_server(() => {
    put("a")
    join("w")
    _ = take_batch("w")
    match each("disconnects", "wrong", "slow") {
      "disconnects" => close("w")
      "wrong" => expect send("w", "ACK 2\n") == "ERR bad\n"
      else => {
        wait(7m)
        expect status(1) == "OK out"
        wait(1m)
        expect write_bytes("w", "", 1s).is_closed()
      }
    }

    wait(1s)
    expect status(1) == "OK suspect case=1 retries_used=0"
  })
}

test "a worker that has no batch can only ask for one, and wait up to an hour" {
  with_server(() => {
    (request, reason) = each(("TAKE 3600001", "too_large"), ("ACK 1", "bad"), ("STATS", "bad"))
    join("w")
    expect send("w", "{request}\n") == "ERR {reason}\n"
  })
}

test "a name belongs to one connection at a time" {
  with_server(() => {
    join("w")
    expect write_bytes("twin", "WORKER w\n", 10s).bytes() == "ERR busy\n"

    expect send("restarted", "WORKER w\n") == ""
    close("w")
    expect send("restarted", "") == "OK\n"
  })
}

// ## Investigations

test "a lost batch is tried whole on another worker, and then divided" {
  with_server(() => {
    put("abcX")
    for worker in ["v", "w"] { join(worker) }
    expect crash("v") == "abcX"
    expect try_take("v") is none
    wait(5s)  // Neither is known to be healthy, so the case waits in case another comes.
    expect crash("w") == "abcX"
    expect process("v") == "ab"
    expect crash("v") == "cX"
    expect [status(1), status(3)] == ["OK done", "OK suspect case=1 retries_used=0"]
  })
}

test "a divided batch is padded to its first size with harmless messages" {
  with_server(() => {
    put("1234abcX")
    for worker in ["v", "w"] { join(worker) }
    expect process("w") == "1234"
    expect crash("v") == "abcX"
    expect crash("w") == "abcX"
    for worker in ["v", "w"] { expect process(worker) == "1234" }  // These are health checks.
    expect process("v") == "12ab"
    expect crash("v") == "12cX"
    expect process("w") == "123c"
    expect status(1) == "OK done"
  })
}

test "a machine that loses harmless messages is rested, and another finishes its batch" {
  with_server(() => {
    put("1234abcdefgh")
    for worker in ["good", "bad"] { join(worker) }
    expect process("good") == "1234"
    expect crash("bad") == "abcd"
    expect crash("bad") == "1234"
    expect try_take("bad") is none
    expect process("good") == "abcd"
    expect process("good") == "efgh"
  })
}

test "machines that hang can't take turns at keeping a case from a healthy worker" {
  with_server(() => {
    put("1234abcd")
    for worker in ["good", "h1", "h2"] { join(worker) }
    expect process("good") == "1234"
    expect [crash("h1"), crash("h1"), crash("h2")] == ["abcd", "1234", "1234"]
    wait(5s)
    expect take_batch("h1").letters == "1234"
    wait(4m)
    close("h1")

    expect try_take("h2") is none
    expect process("good") == "abcd"
  })
}

test "setting the date a year ahead during a health check doesn't rest the worker for a year" {
  with_server(() => {
    put("1234abcdefgh")
    join("w")
    expect [process("w"), crash("w"), take_batch("w").letters] == ["1234", "abcd", "1234"]
    move_clock(24h * 365)
    close("w")
    wait(10m)
    join("w")
    expect process("w") == "abcd"
  })
}

test "a worker that's alone gets its lost batch again, after a wait" {
  with_server(() => {
    put("ab")
    join("w")
    expect crash("w") == "ab"
    expect write_bytes("w", "TAKE 60000\n", 4s).bytes().is_empty()
    expect read_batch(write_bytes("w", "", 2s).bytes().utf8_lossy())?.letters == "ab"
  })
}

test "when workers ask at once, only the allotted one investigates, and the rest get full batches" {
  with_server(() => {
    put("abcdefghijklmnopqrstuvwx")
    workers = ["u", "v", "w", "x", "y"]
    for worker in workers { join(worker) }
    for worker in workers[..3] { expect process(worker).size == 4 }
    for worker in workers[3..] { _ = take_batch(worker) }
    for worker in workers[3..] { close(worker) }
    put("1234")

    batches =
      simulate(only: [], () => tasks.map(workers[..3], worker => take_batch(worker).letters))
    expect batches.sorted() == ["1234", "mnop", "uvwx"]
      or batches.sorted() == ["1234", "qrst", "uvwx"]
  })
}

test "--investigators sets how many cases may be out at once" {
  allotment = each(1, 2)
  with_flags(["--investigators", "{allotment}"], () => {
    put("abcdefghijkl")
    workers = ["u", "v", "w"]
    for worker in workers { join(worker) }
    for worker in workers { _ = crash(worker) }
    wait(5s)
    expect workers.count(worker => try_take(worker) is not none) == allotment
    expect ask("STATS").ends_with("cases=3 investigating={allotment} waiting=0")
  })
}

test "lowering --batch-size shrinks the ordinary batches, but not those of an open case" {
  with_server(() => {
    for worker in ["ann", "bob"] { join(worker) }
    put("1234")
    expect process("ann") == "1234"
    put("abcdefgh")
    expect crash("bob") == "abcd" and status(5).starts_with("OK suspect ")

    close("ann")
    start(["--listen", "127.0.0.1:8090", "--batch-size", "2"])
    join("ann")
    expect [process("ann"), process("ann"), process("ann")] == ["abcd", "ef", "gh"]
    expect send("ann", "TAKE 0\n") == "EMPTY\n"
  })
}

// ## Quarantine

test "a message is quarantined once two workers have lost it alone and come back healthy" {
  with_trusted_checks(() => {
    quarantine_one()
    wait(1h, jumps: 5)
    join("new")
    expect try_take("new") is none
  })
}

test "--retries sets how many workers have to lose it" {
  with_flags(["--trust-checks", "--retries", "3"], () => {
    strike_once()
    expect crash("w") == "X"
    expect process("w") == "12"
    expect status(4) == "OK suspect case=1 retries_used=2"
    join("third")
    expect [process("third"), crash("third"), process("third")] == ["12", "X", "12"]
    expect status(4) == "OK quarantined case=1"
  })
}

test "after a restart with any --retries, a message is in quarantine just if it has used them" {
  (used, allowance) = (each(1..=3), each(2..=4))
  with_flags(["--trust-checks", "--retries", "4"], () => {
    strike_once()
    for i in 1..used {
      join("w{i}")
      expect [process("w{i}"), crash("w{i}"), process("w{i}")] == ["12", "X", "12"]
    }

    close("operator")
    start(usual_flags + ["--trust-checks", "--retries", "{allowance}"])
    if used < allowance {
      expect status(4) == "OK suspect case=1 retries_used={used}"
    } else {
      expect status(4) == "OK quarantined case=1"
    }
  })
}

test "a worker that goes on failing isn't a witness, and one confirmation clears the message" {
  with_trusted_checks(() => {
    strike_once()
    expect crash("w") == "X"
    expect crash("w") == "12"
    expect status(4) == "OK suspect case=1 retries_used=1"
    join("new")
    expect process("new") == "12"
    expect process("new") == "X"
    expect status(4) == "OK done"
  })
}

test "a worker that never comes back from a trial holds up only the next one" {
  with_trusted_checks(() => {
    strike_once()
    expect take_batch("w").letters == "X"
    close("w")
    join("third")
    expect process("third") == "12"
    for _ in 0..2 {
      for worker in ["v", "third"] { expect try_take(worker) is none }
      expect status(4) == "OK suspect case=1 retries_used=1"
      wait(3m)
    }

    // The case has stopped waiting for w. It goes to v, who asks first, but has already struck it.
    expect [crash("v"), process("v")] == ["X", "12"]
    expect [crash("third"), process("third")] == ["X", "12"]
    expect status(4) == "OK quarantined case=1"
  })
}

// ## Health takes new work

test "good messages wait out an outage in which the workers pass every health check" {
  with_server(() => {
    workers = ["u", "v", "w"]
    for worker in workers { join(worker) }
    put("12")
    expect process("u") == "12"

    put("ab")
    for _ in 0..30 { take_turns(workers, "ab") }
    expect ask("QUARANTINED") == "OK 0"
    expect [3, 4].all(id => status(id).ends_with("retries_used=0"))

    wait(40s)
    take_turns(workers, "")
    expect [status(3), status(4)] == ["OK done", "OK done"]
  })
}

fn retries_used() -> Int? {
  status(4).strip_prefix("OK suspect case=1 retries_used=")?.to_int()
}

test "a lost trial uses a retry once its own worker has confirmed an ordinary batch" {
  with_server(() => {
    accuse()
    expect process("v") == "12"
    do_ordinary_batch("w")
    expect retries_used() == 0
    do_ordinary_batch("v")
    expect retries_used() == 1

    expect [crash("w"), process("w")] == ["X", "12"]
    expect retries_used() == 1
    do_ordinary_batch("w")
    expect status(4) == "OK quarantined case=1"
    expect without_times(ask("HISTORY 1"))[4..] == [
      "batch=9 worker=v kind=trial outcome=lost size=1 harmless=0 held=4 strike=6,12",
      "batch=13 worker=w kind=trial outcome=lost size=1 harmless=0 held=4 strike=11,15",
    ]
  })
}

test "neither a restart nor another case's batch makes a lost trial count, or cancels it" {
  with_server(() => {
    accuse()
    expect process("v") == "12"
    if each(true, false) {
      restart_with([])
    } else {
      put("b")
      expect [crash("w"), process("v")] == ["b", "b"]
    }

    expect retries_used() == 0
    do_ordinary_batch("v")
    expect retries_used() == 1
  })
}

test "a trial never counts if its worker loses any batch before it confirms new work" {
  with_server(() => {
    accuse()
    if each(true, false) {
      expect crash("v") == "12"
      wait(5s)
    } else {
      put("b")
      expect [process("v"), crash("v")] == ["12", "b"]
    }

    expect process("v") == "12"
    put("c")
    while not ask("STATS").starts_with("OK ready=0") { take_turns(["v"], "X") }
    expect without_times(ask("HISTORY 1"))[4]
      == "batch=9 worker=v kind=trial outcome=lost size=1 harmless=0 held=4"
  })
}

test "a trial doesn't count if it was sent before the last strike's new work was confirmed" {
  with_server(() => {
    accuse()
    expect process("v") == "12"
    put("b")
    slow = take_batch("v")
    wait(40s)
    expect take_batch("w").letters == "X"
    is_lost_first = each(true, false)
    if not is_lost_first { confirm("v", slow) }
    close("w")
    join("w")
    if is_lost_first { confirm("v", slow) }

    expect process("w") == "12"
    do_ordinary_batch("w")
    expect retries_used() == 1

    expect [crash("w"), process("w")] == ["X", "12"]
    do_ordinary_batch("w")
    expect status(4) == "OK quarantined case=1"
  })
}

test "a restart with --trust-checks quarantines what was waiting for new work" {
  with_server(() => {
    accuse()
    expect process("v") == "12" and try_take("v") is none
    restart_with(["--trust-checks"])
    expect retries_used() == 0
    expect [process("v"), crash("w"), process("w")] == ["12", "X", "12"]
    expect status(4) == "OK quarantined case=1"
  })
}

test "--trust-checks lasts for one run, and the retries that were used in it stand" {
  with_trusted_checks(() => {
    strike_once()
    restart_with([])
    do_ordinary_batch("v")
    expect [crash("w"), process("w")] == ["X", "12"]
    expect retries_used() == 1
    do_ordinary_batch("w")
    expect status(4) == "OK quarantined case=1"
  })
}

// Sends a request, and then answers batches until the worker is left waiting in TAKE. It crashes on
// any that has an X.
fn work_until_idle(worker: Str, request: Str) {
  reply = write_bytes(worker, request, 20ms).bytes().utf8_lossy()
  batch = read_batch(reply.trim_prefix("OK\n")) else return
  if batch.letters.contains("X") {
    close(worker)
    join_and_wait(worker)
  } else {
    work_until_idle(worker, "ACK {batch.id}\nTAKE 3600000\n")
  }
}

fn join_and_wait(worker: Str) { work_until_idle(worker, "WORKER {worker}\nTAKE 3600000\n") }

fn put_and_work(workers: [Text], letters: Str) {
  put(letters)
  while not ask("STATS").contains("out=0") or not ask("STATS").contains("investigating=0") {
    for worker in workers { work_until_idle(worker, "") }
  }
}

test "however many workers are waiting, each good message after the poison uses one retry" {
  workers = List.filled_by(each(2, 8, 30), i => "w{i}")
  with_server(() => {
    for worker in workers { join_and_wait(worker) }
    for letters in ["123", "X"] { put_and_work(workers, letters) }
    for used in 0..2 {
      expect retries_used() == used
      put_and_work(workers, "n")
    }

    expect status(4) == "OK quarantined case=1"
  })
}

test "with more cases than workers, a trickle wastes no good message, and few trials" {
  workers: List<Text> = ["v", "w"]
  with_server(() => {
    for worker in workers { join_and_wait(worker) }
    for letters in ["1", "XXXXXX"] { put_and_work(workers, letters) }
    for _ in 0..30 {
      wait(1s)
      for worker in workers { work_until_idle(worker, "") }
    }

    before = count_trials(6)
    for _ in 0..12 { put_and_work(workers, "n") }
    expect ask("QUARANTINED").starts_with("OK 6")
    expect count_trials(6) - before <= 12
  })
}

fn count_trials(cases: Size) -> Int {
  List.filled_by(cases, i => ask("HISTORY {i + 1}").count("kind=trial")).sum()
}

test "new work is never kept for a witness that isn't asking for it" {
  with_server(() => {
    accuse()
    expect process("v") == "12"
    match each("paused", "gave up", "left") {
      "gave up" => expect send("v", "TAKE 500\n") == "EMPTY\n"
      "left" => {
        expect send("v", "TAKE 60000\n") == ""
        close("v")
      }
      else => {}
    }

    put("b")
    expect write_bytes("w", "TAKE 0\n", 20ms).bytes().starts_with("BATCH")
  })
}

test "a waiting witness gets the first batch, and the next goes out with it, at full size" {
  with_server(() => {
    accuse()
    expect process("v") == "12"
    for worker in each(["v", "w"], ["w", "v"]) { expect send(worker, "TAKE 60000\n") == "" }
    put("bcdefghij")
    for (worker, letters) in [("v", "bcde"), ("w", "fghi")] {
      expect read_batch(write_bytes(worker, "", 1ms).bytes().utf8_lossy())?.letters == letters
    }
  })
}

// ## Machines that fail on new work

fn health_of(worker: Str) -> Text {
  listing = ask("WORKERS")
  line = listing.lines().first_where(it => it.starts_with("worker={worker} "))
  (line else panic("{worker} isn't listed")).trim_prefix("worker={worker} ")
}

// v loses that many batches, and passes a check after each. Then w confirms the batch.
fn lose_good_batches(count: Size) {
  for _ in 0..count {
    put("ab")
    expect [crash("v"), process("v"), process("w")] == ["ab", "12", "ab"]
  }
}

test "a machine that loses what others confirm is rested, until it confirms new work" {
  with_server(() => {
    warm_up()
    lose_good_batches(5)
    for losses in 3..=4 {
      put("ab")
      expect crash("v") == "ab" and try_take("v") is none
      expect health_of("v") == "health=resting losses_in_a_row={losses}"
      expect process("w") == "ab"
      restart_with([])
      wait(8s)
      expect process("v") == "12"
      expect health_of("v") == "health=doubtful losses_in_a_row={losses}"
    }

    do_ordinary_batch("v")
    lose_good_batches(2)
    expect health_of("v") == "health=healthy losses_in_a_row=0"
  })
}

test "with --trust-checks, a health check clears a machine whatever it has lost" {
  with_trusted_checks(() => {
    warm_up()
    lose_good_batches(12)
    expect health_of("v") == "health=healthy losses_in_a_row=0"
  })
}

// ## Operators

test "a quarantine comes with the deliveries that point to it" {
  with_trusted_checks(() => {
    quarantine_one()
    expect ask("QUARANTINED") == "OK 1\ncase=1 messages=4"
    expect ask("QUARANTINED 1") == "OK 0"
    expect ask("BODY 4") == "OK 1\nX"
    expect ask("HISTORY 2") == "ERR missing"
    expect without_times(ask("HISTORY 1")) == [
      "OK 5",
      "batch=2 worker=v kind=ordinary outcome=lost size=2 harmless=0 held=4",
      "batch=3 worker=w kind=probe outcome=lost size=2 harmless=0 held=4",
      "batch=7 worker=w kind=probe outcome=lost size=2 harmless=1 held=4",
      "batch=9 worker=v kind=trial outcome=lost size=1 harmless=0 held=4 strike=6,10",
      "batch=11 worker=w kind=trial outcome=lost size=1 harmless=0 held=4 strike=8,12",
    ]
  })
}

test "the operator sees what's where, and which workers are in doubt" {
  with_trusted_checks(() => {
    strike_once()
    put("bcdef")
    expect crash("w") == "bcde"
    expect ask("WORKERS v") == "OK 1\nworker=w health=doubtful losses_in_a_row=1"
    expect crash("w") == "12"
    expect take_batch("v").letters == "f"
    expect ask("STATS")
      == "OK ready=0 out=1 suspect=5 quarantined=0 cases=2 investigating=0 waiting=0"
    expect ask("WORKERS v") == "OK 1\nworker=w health=resting losses_in_a_row=2"
    expect ask("WORKERS").starts_with("OK 2\nworker=v health=healthy losses_in_a_row=0\n")
  })
}

test "WORKERS gives 100 at a time, by name, and leaves out one that has had no batch" {
  with_server(() => {
    join("idle")
    expect send("idle", "TAKE 0\n") == "EMPTY\n"
    for number in 1..=101 {
      join("w{number}")
      do_ordinary_batch("w{number}")
    }

    listing = ask("WORKERS")
    firsts = listing.lines().map(line => "{line.cut(' ').0}")
    expect listing.starts_with("OK 100\n") and firsts.size == 101
    expect firsts[1..6] == ["w1", "w10", "w100", "w101", "w11"].map(name => "worker={name}")
    expect firsts[100] == "worker=w98" and not listing.contains("idle")
    expect ask("WORKERS w98") == "OK 1\nworker=w99 health=healthy losses_in_a_row=0"
    expect ask("WORKERS w99") == "OK 0"
  })
}

test "QUARANTINED gives 100 at a time, in order" {
  with_server(() => {
    start(["--listen", "127.0.0.1:8090", "--trust-checks", "--batch-size", "1"])
    workers = ["u", "v", "w"]
    for worker in workers {
      join(worker)
      do_ordinary_batch(worker)
    }

    put("X".repeat(101))
    while not ask("STATS").contains(" quarantined=101 ") { take_turns(workers, "X") }

    lines = List.filled_by(101, i => "case={i + 1} messages={i + 4}")
    expect ask("QUARANTINED") == "OK 100\n{lines[..100].join("\n")}"
    expect ask("QUARANTINED 100") == "OK 1\n{lines[100]}"
    expect ask("QUARANTINED 101") == "OK 0"
  })
}

test "an open case has a history, but can't be released or discarded, and no id is 0" {
  with_server(() => {
    put("ab")
    join("ann")
    expect crash("ann") == "ab"
    for request in ["RELEASE 1", "DISCARD 1", "STATUS 0", "BODY 0", "HISTORY 0"] {
      expect ask(request) == "ERR missing"
    }

    expect status(2) == "OK suspect case=1 retries_used=0"
    expect without_times(ask("HISTORY 1"))
      == ["OK 1", "batch=1 worker=ann kind=ordinary outcome=lost size=2 harmless=0 held=1,2"]
  })
}

test "of two operators who end a quarantine at once, only one does" {
  with_trusted_checks(() => {
    quarantine_one()
    replies = simulate(only: [], () => {
      tasks.map(["RELEASE", "DISCARD"], command => send(command, "{command} 1\n"))
    })

    expect replies.sorted() == ["ERR missing\n", "OK\n"]
    expect ask("QUARANTINED") == "OK 0"
    if replies[0] == "OK\n" { expect process("v") == "X" }
    expect status(4) == "OK done"
  })
}

test "a released message is delivered again, and a discarded one is gone" {
  with_trusted_checks(() => {
    quarantine_one()
    is_released = each(true, false)
    expect ask(if is_released { "RELEASE 1" } else { "DISCARD 1" }) == "OK"
    expect ask("BODY 4") == if is_released { "OK 1\nX" } else { "ERR missing" }
    expect (try_take("v")?.letters else "") == if is_released { "X" } else { "" }
  })
}

// ## Failures of the server's own

test "a batch that's out when the server stops goes back to the queue" {
  with_server(() => {
    put("ab")
    join("w")
    _ = take_batch("w")
    if each(true, false) { send_sigterm() } else { kill() }
    start([])
    expect send("reader", "STATUS 1\n") == "OK ready\n"
  })
}

test "a restart keeps the evidence, and a trial that it cuts off is no strike" {
  with_trusted_checks(() => {
    strike_once()
    expect take_batch("w").letters == "X"
    if each(true, false) { send_sigterm() } else { power_loss() }
    for connection in ["producer", "operator", "w"] { close(connection) }
    start([])

    join("w")
    put("b")
    expect process("w") == "b"
    expect status(4) == "OK suspect case=1 retries_used=1"
    expect crash("w") == "X"
    expect process("w") == "12"
    expect status(4) == "OK quarantined case=1"
  })
}

test "if the batch after a lost trial is taken back, the one after that decides the strike" {
  with_trusted_checks(() => {
    strike_once()
    expect crash("w") == "X"
    expect take_batch("w").letters == "12"
    kill()
    for connection in ["producer", "operator", "w"] { close(connection) }
    start([])

    join("w")
    expect status(4) == "OK suspect case=1 retries_used=1"
    if each(true, false) {
      expect process("w") == "12"
      expect ask("HISTORY 1").ends_with("strike=8,13")
      expect status(4) == "OK quarantined case=1"
    } else {
      expect [crash("w"), status(4)] == ["12", "OK suspect case=1 retries_used=1"]
    }
  })
}

test "a batch whose end can't be saved goes back to the queue when the disk recovers" {
  with_server(() => {
    put("ab")
    join("w")
    batch = take_batch("w")
    set_disk_fault(:error)
    expect send("w", "ACK {batch.id}\n") == "ERR down\n"
    wait(3s)
    set_disk_fault(:ok)
    wait(10s)
    expect status(1) == "OK ready"
  })
}

// This runs many times, each with a different crash or disk failure inside `simulate`.
test "whatever fails, an accepted message is kept until a worker has confirmed it" {
  with_server(() => {
    join("w")
    (was_accepted, was_confirmed) = simulate(() => {
      put_reply = send("producer", "PUT 1\na\n")
      batch = try_take("w")
      if batch is some(taken) { _ = send("w", "ACK {taken.id}\n") }
      (put_reply == "OK 1\n", batch is not none)
    })

    close("w")
    wait(10s)
    join("next")
    if was_accepted and not was_confirmed { expect process("next") == "a" }
  })
}

test "whatever fails, messages that a worker took and never confirmed are delivered again" {
  with_server(() => {
    put("ab")
    simulate(() => {
      for _ in 0..2 {
        _ = send("w", "WORKER w\nTAKE 6000\n")
        wait(6s)
        close("w")
      }
    })

    wait(1m)
    expect send("reader", "BODY 1\nBODY 2\n") == "OK 1\na\nOK 1\nb\n"
    join("next")
    var delivered = ""
    for _ in 0..2 {
      if try_take("next") is some(batch) {
        confirm("next", batch)
        delivered.add(batch.letters)
      }
    }

    expect delivered.contains("a") and delivered.contains("b")
  })
}

test "whatever fails while it's released, a message is either still in quarantine or ready" {
  with_trusted_checks(() => {
    quarantine_one()
    history = ask("HISTORY 1")
    was_released = simulate(() => ask("RELEASE 1") == "OK")

    close("operator")
    wait(10s)
    expect ask("BODY 4") == "OK 1\nX"
    if status(4) == "OK ready" {
      expect ask("QUARANTINED") == "OK 0"
    } else {
      expect not was_released
      expect [status(4), ask("HISTORY 1")] == ["OK quarantined case=1", history]
    }
  })
}

// ## Keys

test "a message can be found by its key until it's done, and shares a batch with any others" {
  with_server(() => {
    expect send("producer", "KPUT 2 0\nsrc/a.c\na1\n!~\r\n\r\n") == "OK 1\n"
    put("c")
    expect ask("BODY 1") == "OK 2\na1"
    for worker in ["v", "w"] { join(worker) }
    restart_with([])
    expect [1, 2, 3].map(id => status(id))
      == ["OK ready key=src/a.c", "OK ready key=!~", "OK ready"]
    expect [ask("FIND src/a.c"), ask("FIND src/A.c")] == ["OK 1", "ERR missing"]

    expect send("w", "TAKE 0\n") == "BATCH 1 3\n1 2\na1\n2 0\n\n3 1\nc\n"
    expect [status(2), ask("FIND !~")] == ["OK out key=!~", "OK 2"]
    expect send("w", "ACK 1\n") == "OK\n"
    expect [status(2), ask("FIND !~")] == ["OK done", "ERR missing"]
  })
}

test "a request with a bad key changes nothing, and a key may have 512 letters" {
  with_server(() => {
    kput("k", "1")
    for (key, reason) in [
      ("a b", "bad"),
      ("a ", "bad"),
      ("a,b", "bad"),
      ("", "bad"),
      ("é", "bad"),
      ("a\tb", "bad"),
      ("x".repeat(513), "too_large"),
      ("x".repeat(20_000), "too_large"),
    ] {
      reply = write_bytes("stranger", "KPUT 1 1\nk\n2\n{key}\n3\n", 1s)
      expect reply.bytes().utf8_lossy() == "ERR {reason}\n" and reply.is_closed()
      close("stranger")
    }

    expect status(1) == "OK ready key=k"
    expect send("producer", "KPUT 1\n{"x".repeat(512)}\r\n4\n") == "OK 2\n"
    expect ask("FIND {"x".repeat(512)}") == "OK 2"
    expect ask("FIND a,b") == "ERR bad"
  })
}

// Of messages 3 and 4, only the second has a key, which is j.
fn quarantine_pair() {
  warm_up()
  put("X")
  kput("j", "Y")
  work_until("XY", () => status(3) == "OK quarantined case=1")
}

test "a quarantine lists its members' keys" {
  with_trusted_checks(() => {
    quarantine_pair()
    expect ask("QUARANTINED") == "OK 1\ncase=1 messages=3,4 keys=,j"
    expect [status(4), ask("FIND j")] == ["OK quarantined case=1 key=j", "OK 4"]
  })
}

// ## Replacing

test "a ready message is done as soon as it's replaced, even by the same request" {
  with_server(() => {
    expect send("producer", "KPUT 2 2 2\na\na1\nb\nb1\na\na2\n") == "OK 1\n"
    expect [status(1), ask("BODY 1")] == ["OK done", "ERR missing"]
    expect [status(3), ask("FIND a")] == ["OK ready key=a", "OK 3"]
    kput("b", "B")
    join("w")
    expect process("w") == "a2B"
  })
}

test "a message that's replaced while it's out is done when its batch ends, however that is" {
  with_server(() => {
    for worker in ["v", "w"] { join(worker) }
    kput("a", "a")
    batch = take_batch("w")
    kput("a", "A")
    expect [status(1), ask("FIND a")] == ["OK out key=a", "OK 2"]
    match each("confirmed", "lost", "taken back") {
      "confirmed" => confirm("w", batch)
      "lost" => close("w")
      else => restart_with([])
    }

    wait(1s)
    expect ask("STATS").contains(" cases=0 ")
    expect [status(1), status(2)] == ["OK done", "OK ready key=a"]
    expect process("v") == "A"
  })
}

test "a replaced message isn't used as a harmless one" {
  with_server(() => {
    join("w")
    kput("abc", "abc")
    batch = take_batch("w")
    is_confirmed_first = each(true, false)
    if is_confirmed_first { confirm("w", batch) }
    kput("b", "X")
    if not is_confirmed_first { confirm("w", batch) }
    expect [crash("w"), process("w")] == ["X", "ac"]
  })
}

test "a quarantine outlasts a member's replacement, and a release puts back only the others" {
  with_trusted_checks(() => {
    quarantine_pair()
    history = ask("HISTORY 1")
    kput("j", "J")
    expect [ask("FIND j"), process("v")] == ["OK 5", "J"]
    restart_with([])
    expect ask("QUARANTINED") == "OK 1\ncase=1 messages=3,4 keys=,j replaced=4"
    expect [ask("HISTORY 1"), ask("BODY 4"), ask("FIND j")] == [history, "OK 1\nY", "ERR missing"]

    expect ask("RELEASE 1") == "OK"
    expect [status(3), status(4)] == ["OK ready", "OK done"]
    expect process("v") == "X"
  })
}

test "a message takes the place in line of a ready one that it replaces, and keeps it" {
  with_server(() => {
    for worker in ["v", "w"] { join(worker) }
    kput("ab", "ab")
    put("cdef")
    for letter in ["1", "2", "3"] { kput("a", letter) }
    expect ask("STATS").starts_with("OK ready=6 ")
    expect take_batch("w").letters == "3bcd"
    restart_with([])

    // Message 2 isn't in line when it's replaced, so its replacement goes last.
    batch = take_batch("w")
    kput("b", "B")
    confirm("w", batch)
    expect [batch.letters, process("w")] == ["3bcd", "efB"]
  })
}

// ## Waiting

test "a message waits while an older one is out, and others pass it" {
  with_server(() => {
    for worker in ["v", "w"] { join(worker) }
    kput("aba", "1b2")
    put("cde")
    batch = take_batch("v")
    expect batch.letters == "2bcd"

    kput("aaf", "34f")
    put("ghi")
    expect [3, 7, 8].map(id => status(id)) == ["OK out key=a", "OK done", "OK waiting key=a"]
    expect ask("STATS")
      == "OK ready=5 out=4 suspect=0 quarantined=0 cases=0 investigating=0 waiting=1"
    expect [process("w"), process("w"), send("w", "TAKE 60000\n")] == ["efgh", "i", ""]

    confirm("v", batch)
    expect read_batch(write_bytes("w", "", 20ms).bytes().utf8_lossy())?.letters == "4"
  })
}

test "a message takes the place in line of a waiting one that it replaces" {
  with_server(() => {
    join("w")
    kput("a", "1")
    batch = take_batch("w")
    kput("aba", "2b3")
    confirm("w", batch)
    expect process("w") == "3b"
  })
}

test "a message waits for a health check that holds an older one, however that ends" {
  with_server(() => {
    for worker in ["v", "w"] { join(worker) }
    for letters in ["def", "DEF"] {
      kput("def", letters)
      expect process("v") == letters
    }

    kput("g", "X")
    expect crash("v") == "X"
    check = take_batch("v")
    kput("d", "1")
    expect [check.letters, status(8)] == ["DEF", "OK waiting key=d"] and try_take("w") is none
    match each("confirmed", "lost", "taken back") {
      "confirmed" => confirm("v", check)
      "lost" => close("v")
      else => restart_with([])
    }

    wait(1s)
    expect [status(8), process("w")] == ["OK ready key=d", "1"]
  })
}

test "when producers and workers race over one key, one version is out at most" {
  with_server(() => {
    for worker in ["v", "w"] { join(worker) }
    kput("a", "1")
    requests = [("v", "TAKE 0"), ("p", "KPUT 1\na\n2"), ("w", "TAKE 0"), ("q", "KPUT 1\na\n3")]
    replies =
      simulate(only: [], () => tasks.map(requests, ((from, text)) => send(from, "{text}\n")))
    expect replies.count(reply => reply.starts_with("BATCH 1 1\n")) == 1 and replies.has("EMPTY\n")
    expect ask("FIND a") == "OK 3"
    is_newest_out = replies.any(reply => reply.starts_with("BATCH 1 1\n3 "))
    expect status(3) == if is_newest_out { "OK out key=a" } else { "OK waiting key=a" }
  })
}

// ## Replaced suspects

test "a replaced suspect leaves its case at once, and the last one closes it" {
  with_server(() => {
    join("w")
    kput("ab", "aX")
    expect crash("w") == "aX"
    kput("a", "A")
    expect [status(1), status(2)] == ["OK done", "OK suspect case=1 retries_used=0 key=b"]
    expect ask("HISTORY 1").ends_with(" size=2 harmless=0 held=2")

    kput("b", "B")
    expect ask("STATS")
      == "OK ready=2 out=0 suspect=0 quarantined=0 cases=0 investigating=0 waiting=0"
    expect process("w") == "AB"
  })
}

test "a suspect whose case is out leaves it when the batch ends, even if it's in the other half" {
  with_server(() => {
    for worker in ["v", "w"] { join(worker) }
    kput("abcd", "aXcd")
    expect crash("v") == "aXcd"
    wait(5s)
    expect crash("w") == "aXcd"
    batch = take_batch("v")
    expect batch.letters == "aX"

    kput("ac", "AC")
    expect [1, 3].all(id => status(id).starts_with("OK suspect case=1 "))
    expect [status(5), status(6)] == ["OK waiting key=a", "OK ready key=c"]
    match each("confirmed", "lost", "taken back") {
      "confirmed" => confirm("v", batch)
      "lost" => close("v")
      else => restart_with([])
    }

    wait(1s)
    expect [status(1), status(3)] == ["OK done", "OK done"]
    expect ask("STATS").starts_with("OK ready=2 out=0 suspect=2 ")
  })
}

// Leaves messages 3 and 4, whose keys are i and j, with one strike. Returns the worker that gave
// it, and then the other.
fn strike_pair_once() -> (Text, Text) {
  warm_up()
  kput("ij", "XY")
  work_until("XY", () => ask("HISTORY 1").contains("kind=trial"))
  (first, second) = if ask("HISTORY 1").contains("worker=v kind=trial") {
    ("v", "w")
  } else {
    ("w", "v")
  }

  expect process(first) == "12"
  do_ordinary_batch(first)
  expect status(4) == "OK suspect case=1 retries_used=1 key=j"
  (first, second)
}

test "a pair's trials don't count against one member once the other is replaced" {
  with_server(() => {
    (first, second) = strike_pair_once()

    // This trial would be the second strike.
    expect take_batch(second).letters == "XY"
    is_lost_first = each(true, false)
    if not is_lost_first { kput("i", "i") }
    close(second)
    join(second)
    if is_lost_first { kput("i", "i") }
    expect [status(3), status(4)] == ["OK done", "OK suspect case=1 retries_used=0 key=j"]

    expect [process(second), process(second)] == ["12", "i"]
    expect status(4) == "OK suspect case=1 retries_used=0 key=j"
    expect [process(first), status(4), ask("QUARANTINED")] == ["1Y", "OK done", "OK 0"]
  })
}

test "a pair isn't quarantined if a member is replaced while a trial holds up its verdict" {
  with_server(() => {
    (first, second) = strike_pair_once()
    expect [crash(second), process(second)] == ["XY", "12"]
    for _ in 0..2 {
      for worker in [first, second] { expect try_take(worker) is none }
      expect status(4) == "OK suspect case=1 retries_used=1 key=j"
      wait(3m)
    }

    close("producer")
    expect take_batch(first).letters == "XY"
    do_ordinary_batch(second)
    expect status(4) == "OK suspect case=1 retries_used=2 key=j"

    kput("i", "i")
    if each(true, false) { close(first) } else { restart_with([]) }
    wait(1s)
    expect [status(3), status(4)] == ["OK done", "OK suspect case=1 retries_used=0 key=j"]
  })
}

test "whatever fails while a message is replaced, just one of the two is left to deliver" {
  with_server(() => {
    join("w")
    kput("a", "1")
    _ = if each(true, false) { crash("w") } else { take_batch("w").letters }
    was_accepted = simulate(() => send("producer", "KPUT 1\na\n2\n") == "OK 2\n")

    close("w")
    wait(10s)
    is_replaced = ask("FIND a") == "OK 2"
    expect is_replaced or not was_accepted
    join("next")
    expect process("next") == if is_replaced { "2" } else { "1" }
    expect status(1) == "OK done" and try_take("next") is none
  })
}

// ## Changing the allotment

fn allot(count: Int) { expect ask("INVESTIGATORS {count}") == "OK" }

// Leaves u, v and w healthy, and three cases in line: abcd, efgh and ijkl.
fn open_three_cases() {
  for worker in ["u", "v", "w"] {
    put("1234")
    join(worker)
    expect process(worker) == "1234"
  }

  put("abcdefghijkl")
  for worker in ["x", "y", "z"] {
    join(worker)
    _ = crash(worker)
  }
}

test "the last allotment that's asked for wins, and lasts for that run" {
  with_server(() => {
    expect ask("INVESTIGATORS") == "OK 1"
    for count in [4, 4, 1, Int.max_value(), 5] {
      allot(count)
      expect send("reader", "INVESTIGATORS\n") == "OK {count}\n"
    }

    has_flag = each(true, false)
    close("operator")
    start(if has_flag { usual_flags + ["--investigators", "3"] } else { usual_flags })
    expect ask("INVESTIGATORS") == if has_flag { "OK 3" } else { "OK 1" }
  })
}

test "a refused request leaves the allotment as it was" {
  with_server(() => {
    allot(4)
    for words in ["0", "00", "-1", "+2", "two", "2.0", "0x2", "1_0", "2 3", "9223372036854775808"] {
      reply = write_bytes("stranger", "INVESTIGATORS {words}\nINVESTIGATORS 2\n", 1s)
      expect reply.bytes() == "ERR bad\n" and reply.is_closed()
      close("stranger")
    }

    join("w")
    expect send("w", "INVESTIGATORS 2\n") == "ERR bad\n"
    expect ask("INVESTIGATORS") == "OK 4"
  })
}

test "a request that can't be saved leaves the allotment as it was, even once the disk recovers" {
  with_server(() => {
    allot(4)
    set_disk_fault(each(:error, :full))
    expect send("stranger", "INVESTIGATORS 2\n") == "ERR down\n"
    expect ask("INVESTIGATORS") == "OK 4"
    set_disk_fault(:ok)
    wait(10s)
    put("a")
    expect ask("INVESTIGATORS") == "OK 4"
  })
}

test "however slow the disk is, the allotment changes just if the reply is OK" {
  with_server(() => {
    set_disk_fault(:slow(each(2s, 40s, 3m)))
    expect send("stranger", "INVESTIGATORS 2\n") == ""
    set_disk_fault(:ok)
    wait(4m)
    expect [send("stranger", ""), ask("INVESTIGATORS")] == ["OK\n", "OK 2"]
  })
}

test "whatever fails, an allotment that was refused never comes into force" {
  with_server(() => {
    reply = simulate(() => send("stranger", "INVESTIGATORS 2\n"))
    wait(10s)
    if reply.starts_with("ERR") { expect ask("INVESTIGATORS") == "OK 1" }
  })
}

test "a higher allotment gives waiting workers their cases and health checks at once" {
  with_server(() => {
    open_three_cases()
    expect take_batch("u").letters == "abcd"
    for worker in ["v", "x"] { expect send(worker, "TAKE 60000\n") == "" }
    expect write_bytes("operator", "INVESTIGATORS 3\n", 20ms).bytes() == "OK\n"
    for (worker, letters) in [("v", "efgh"), ("x", "1234")] {
      expect read_batch(write_bytes(worker, "", 20ms).bytes().utf8_lossy())?.letters == letters
    }
  })
}

test "a lower allotment takes no batch back, and comes into force as they end" {
  with_flags(["--investigators", "5"], () => {
    open_three_cases()
    batches = ["u", "v", "w"].map(worker => take_batch(worker))
    (stats, workers) = (ask("STATS"), ask("WORKERS"))
    allot(1)
    expect [ask("INVESTIGATORS"), ask("STATS"), ask("WORKERS")] == ["OK 3", stats, workers]

    close("w")
    wait(1s)
    expect ask("INVESTIGATORS") == "OK 2" and try_take("x") is none
    confirm("v", batches[1])
    expect ask("INVESTIGATORS") == "OK 1" and try_take("v") is none
    do_ordinary_batch("v")

    confirm("u", batches[0])
    expect [ask("INVESTIGATORS"), process("v")] == ["OK 1", "12ij"]
  })
}

test "a request replaces a lower one that hasn't come into force" {
  with_flags(["--investigators", "3"], () => {
    open_three_cases()
    batches = ["u", "v", "w"].map(worker => take_batch(worker))
    allot(1)
    latest = each(2..=4)
    allot(latest)
    confirm("u", batches[0])
    expect (try_take("x") is not none) == (latest > 2)
    confirm("v", batches[1])
    expect ask("INVESTIGATORS") == "OK {latest}"
  })
}

test "when operators and workers race, the allotment covers what's out, and then is one of theirs" {
  with_server(() => {
    open_three_cases()
    allot(3)
    first = take_batch("u")
    requests = [
      ("v", "TAKE 0"),
      ("p", "INVESTIGATORS 1"),
      ("w", "TAKE 0"),
      ("q", "INVESTIGATORS 2"),
    ]
    replies =
      simulate(only: [], () => tasks.map(requests, ((from, text)) => send(from, "{text}\n")))
    expect [replies[1], replies[3]] == ["OK\n", "OK\n"]
    out = 1 + replies.count(reply => reply.starts_with("BATCH "))
    in_force = ask("INVESTIGATORS")

    confirm("u", first)
    for i, reply in replies {
      if read_batch(reply) is some(batch) { confirm(requests[i].0, batch) }
    }

    settled = ask("INVESTIGATORS")
    expect [1, 2].any(last => settled == "OK {last}" and in_force == "OK {max(last, out)}")
  })
}
