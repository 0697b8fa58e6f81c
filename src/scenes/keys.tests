// Messages with keys, and how a newer one replaces an older one.
import tasks
import server/scenarios { close, wait, write_bytes }
import /src/main { with_server, with_trusted_checks }
import /src/support/clients {
  ask, confirm, crash, do_ordinary_batch, join, kput, process, put, read_batch, send, status,
  take_batch, try_take, work_until,
}
import /src/support/setups { restart_with, warm_up }

with scenarios

// Of messages 3 and 4, only the second has a key, which is j.
fn quarantine_pair() {
  warm_up()
  put("X")
  kput("j", "Y")
  work_until("XY", () => status(3) == "OK quarantined case=1")
}

// Leaves messages 3 and 4, whose keys are i and j, with one strike. Returns the worker that gave
// it, and then the other.
fn strike_pair_once() -> (Text, Text) {
  warm_up()
  kput("ij", "XY")
  work_until("XY", () => ask("HISTORY 1").contains("kind=trial"))
  (first, second) = if ask("HISTORY 1").contains("worker=v kind=trial") {
    ("v", "w")
  } else {
    ("w", "v")
  }

  expect process(first) == "12"
  do_ordinary_batch(first)
  expect status(4) == "OK suspect case=1 retries_used=1 key=j"
  (first, second)
}

// ## Keys

test "a message can be found by its key until it's done, and shares a batch with any others" {
  with_server(() => {
    expect send("producer", "KPUT 2 0\nsrc/a.c\na1\n!~\r\n\r\n") == "OK 1\n"
    put("c")
    expect ask("BODY 1") == "OK 2\na1"
    for worker in ["v", "w"] { join(worker) }
    restart_with([])
    expect [1, 2, 3].map(id => status(id))
      == ["OK ready key=src/a.c", "OK ready key=!~", "OK ready"]
    expect [ask("FIND src/a.c"), ask("FIND src/A.c")] == ["OK 1", "ERR missing"]

    expect send("w", "TAKE 0\n") == "BATCH 1 3\n1 2\na1\n2 0\n\n3 1\nc\n"
    expect [status(2), ask("FIND !~")] == ["OK out key=!~", "OK 2"]
    expect send("w", "ACK 1\n") == "OK\n"
    expect [status(2), ask("FIND !~")] == ["OK done", "ERR missing"]
  })
}

test "a request with a bad key changes nothing, and a key may have 512 letters" {
  with_server(() => {
    kput("k", "1")
    for (key, reason) in [
      ("a b", "bad"),
      ("a ", "bad"),
      ("a,b", "bad"),
      ("", "bad"),
      ("é", "bad"),
      ("a\tb", "bad"),
      ("x".repeat(513), "too_large"),
      ("x".repeat(20_000), "too_large"),
    ] {
      reply = write_bytes("stranger", "KPUT 1 1\nk\n2\n{key}\n3\n", 1s)
      expect reply.bytes().utf8_lossy() == "ERR {reason}\n" and reply.is_closed()
      close("stranger")
    }

    expect status(1) == "OK ready key=k"
    expect send("producer", "KPUT 1\n{"x".repeat(512)}\r\n4\n") == "OK 2\n"
    expect ask("FIND {"x".repeat(512)}") == "OK 2"
    expect ask("FIND a,b") == "ERR bad"
  })
}

test "a quarantine lists its members' keys" {
  with_trusted_checks(() => {
    quarantine_pair()
    expect ask("QUARANTINED") == "OK 1\ncase=1 messages=3,4 keys=,j"
    expect [status(4), ask("FIND j")] == ["OK quarantined case=1 key=j", "OK 4"]
  })
}

// ## Replacing

test "a ready message is done as soon as it's replaced, even by the same request" {
  with_server(() => {
    expect send("producer", "KPUT 2 2 2\na\na1\nb\nb1\na\na2\n") == "OK 1\n"
    expect [status(1), ask("BODY 1")] == ["OK done", "ERR missing"]
    expect [status(3), ask("FIND a")] == ["OK ready key=a", "OK 3"]
    kput("b", "B")
    join("w")
    expect process("w") == "a2B"
  })
}

test "a message that's replaced while it's out is done when its batch ends, however that is" {
  with_server(() => {
    for worker in ["v", "w"] { join(worker) }
    kput("a", "a")
    batch = take_batch("w")
    kput("a", "A")
    expect [status(1), ask("FIND a")] == ["OK out key=a", "OK 2"]
    match each("confirmed", "lost", "taken back") {
      "confirmed" => confirm("w", batch)
      "lost" => close("w")
      else => restart_with([])
    }

    wait(1s)
    expect ask("STATS").contains(" cases=0 ")
    expect [status(1), status(2)] == ["OK done", "OK ready key=a"]
    expect process("v") == "A"
  })
}

test "a replaced message isn't used as a harmless one" {
  with_server(() => {
    join("w")
    kput("abc", "abc")
    batch = take_batch("w")
    is_confirmed_first = each(true, false)
    if is_confirmed_first { confirm("w", batch) }
    kput("b", "X")
    if not is_confirmed_first { confirm("w", batch) }
    expect [crash("w"), process("w")] == ["X", "ac"]
  })
}

test "a quarantine outlasts a member's replacement, and a release puts back only the others" {
  with_trusted_checks(() => {
    quarantine_pair()
    history = ask("HISTORY 1")
    kput("j", "J")
    expect [ask("FIND j"), process("v")] == ["OK 5", "J"]
    restart_with([])
    expect ask("QUARANTINED") == "OK 1\ncase=1 messages=3,4 keys=,j replaced=4"
    expect [ask("HISTORY 1"), ask("BODY 4"), ask("FIND j")] == [history, "OK 1\nY", "ERR missing"]

    expect ask("RELEASE 1") == "OK"
    expect [status(3), status(4)] == ["OK ready", "OK done"]
    expect process("v") == "X"
  })
}

test "a message takes the place in line of a ready one that it replaces, and keeps it" {
  with_server(() => {
    for worker in ["v", "w"] { join(worker) }
    kput("ab", "ab")
    put("cdef")
    for letter in ["1", "2", "3"] { kput("a", letter) }
    expect ask("STATS").starts_with("OK ready=6 ")
    expect take_batch("w").letters == "3bcd"
    restart_with([])

    // Message 2 isn't in line when it's replaced, so its replacement goes last.
    batch = take_batch("w")
    kput("b", "B")
    confirm("w", batch)
    expect [batch.letters, process("w")] == ["3bcd", "efB"]
  })
}

// ## Waiting

test "a message waits while an older one is out, and others pass it" {
  with_server(() => {
    for worker in ["v", "w"] { join(worker) }
    kput("aba", "1b2")
    put("cde")
    batch = take_batch("v")
    expect batch.letters == "2bcd"

    kput("aaf", "34f")
    put("ghi")
    expect [3, 7, 8].map(id => status(id)) == ["OK out key=a", "OK done", "OK waiting key=a"]
    expect ask("STATS")
      == "OK ready=5 out=4 suspect=0 quarantined=0 cases=0 investigating=0 waiting=1"
    expect [process("w"), process("w"), send("w", "TAKE 60000\n")] == ["efgh", "i", ""]

    confirm("v", batch)
    expect read_batch(write_bytes("w", "", 20ms).bytes().utf8_lossy())?.letters == "4"
  })
}

test "a message takes the place in line of a waiting one that it replaces" {
  with_server(() => {
    join("w")
    kput("a", "1")
    batch = take_batch("w")
    kput("aba", "2b3")
    confirm("w", batch)
    expect process("w") == "3b"
  })
}

test "a message waits for a health check that holds an older one, however that ends" {
  with_server(() => {
    for worker in ["v", "w"] { join(worker) }
    for letters in ["def", "DEF"] {
      kput("def", letters)
      expect process("v") == letters
    }

    kput("g", "X")
    expect crash("v") == "X"
    check = take_batch("v")
    kput("d", "1")
    expect [check.letters, status(8)] == ["DEF", "OK waiting key=d"] and try_take("w") is none
    match each("confirmed", "lost", "taken back") {
      "confirmed" => confirm("v", check)
      "lost" => close("v")
      else => restart_with([])
    }

    wait(1s)
    expect [status(8), process("w")] == ["OK ready key=d", "1"]
  })
}

test "when producers and workers race over one key, one version is out at most" {
  with_server(() => {
    for worker in ["v", "w"] { join(worker) }
    kput("a", "1")
    requests = [("v", "TAKE 0"), ("p", "KPUT 1\na\n2"), ("w", "TAKE 0"), ("q", "KPUT 1\na\n3")]
    replies =
      simulate(only: [], () => tasks.map(requests, ((from, text)) => send(from, "{text}\n")))
    expect replies.count(reply => reply.starts_with("BATCH 1 1\n")) == 1 and replies.has("EMPTY\n")
    expect ask("FIND a") == "OK 3"
    is_newest_out = replies.any(reply => reply.starts_with("BATCH 1 1\n3 "))
    expect status(3) == if is_newest_out { "OK out key=a" } else { "OK waiting key=a" }
  })
}

// ## Replaced suspects

test "a replaced suspect leaves its case at once, and the last one closes it" {
  with_server(() => {
    join("w")
    kput("ab", "aX")
    expect crash("w") == "aX"
    kput("a", "A")
    expect [status(1), status(2)] == ["OK done", "OK suspect case=1 retries_used=0 key=b"]
    expect ask("HISTORY 1").ends_with(" size=2 harmless=0 held=2")

    kput("b", "B")
    expect ask("STATS")
      == "OK ready=2 out=0 suspect=0 quarantined=0 cases=0 investigating=0 waiting=0"
    expect process("w") == "AB"
  })
}

test "a suspect whose case is out leaves it when the batch ends, even if it's in the other half" {
  with_server(() => {
    for worker in ["v", "w"] { join(worker) }
    kput("abcd", "aXcd")
    expect crash("v") == "aXcd"
    wait(5s)
    expect crash("w") == "aXcd"
    batch = take_batch("v")
    expect batch.letters == "aX"

    kput("ac", "AC")
    expect [1, 3].all(id => status(id).starts_with("OK suspect case=1 "))
    expect [status(5), status(6)] == ["OK waiting key=a", "OK ready key=c"]
    match each("confirmed", "lost", "taken back") {
      "confirmed" => confirm("v", batch)
      "lost" => close("v")
      else => restart_with([])
    }

    wait(1s)
    expect [status(1), status(3)] == ["OK done", "OK done"]
    expect ask("STATS").starts_with("OK ready=2 out=0 suspect=2 ")
  })
}

test "a pair's trials don't count against one member once the other is replaced" {
  with_server(() => {
    (first, second) = strike_pair_once()

    // This trial would be the second strike.
    expect take_batch(second).letters == "XY"
    is_lost_first = each(true, false)
    if not is_lost_first { kput("i", "i") }
    close(second)
    join(second)
    if is_lost_first { kput("i", "i") }
    expect [status(3), status(4)] == ["OK done", "OK suspect case=1 retries_used=0 key=j"]

    expect [process(second), process(second)] == ["12", "i"]
    expect status(4) == "OK suspect case=1 retries_used=0 key=j"
    expect [process(first), status(4), ask("QUARANTINED")] == ["1Y", "OK done", "OK 0"]
  })
}

test "a pair isn't quarantined if a member is replaced while a trial holds up its verdict" {
  with_server(() => {
    (first, second) = strike_pair_once()
    expect [crash(second), process(second)] == ["XY", "12"]
    for _ in 0..2 {
      for worker in [first, second] { expect try_take(worker) is none }
      expect status(4) == "OK suspect case=1 retries_used=1 key=j"
      wait(3m)
    }

    close("producer")
    expect take_batch(first).letters == "XY"
    do_ordinary_batch(second)
    expect status(4) == "OK suspect case=1 retries_used=2 key=j"

    kput("i", "i")
    if each(true, false) { close(first) } else { restart_with([]) }
    wait(1s)
    expect [status(3), status(4)] == ["OK done", "OK suspect case=1 retries_used=0 key=j"]
  })
}

test "whatever fails while a message is replaced, just one of the two is left to deliver" {
  with_server(() => {
    join("w")
    kput("a", "1")
    _ = if each(true, false) { crash("w") } else { take_batch("w").letters }
    was_accepted = simulate(() => send("producer", "KPUT 1\na\n2\n") == "OK 2\n")

    close("w")
    wait(10s)
    is_replaced = ask("FIND a") == "OK 2"
    expect is_replaced or not was_accepted
    join("next")
    expect process("next") == if is_replaced { "2" } else { "1" }
    expect status(1) == "OK done" and try_take("next") is none
  })
}
