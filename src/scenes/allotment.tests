// Changing the allotment while the server runs.
import tasks
import server/scenarios { close, set_disk_fault, start, wait, write_bytes }
import /src/main { usual_flags, with_flags, with_server }
import /src/support/clients {
  ask, confirm, crash, do_ordinary_batch, join, process, put, read_batch, send, take_batch,
  try_take,
}

with scenarios

fn allot(count: Int) { expect ask("INVESTIGATORS {count}") == "OK" }

// Leaves u, v and w healthy, and three cases in line: abcd, efgh and ijkl.
fn open_three_cases() {
  for worker in ["u", "v", "w"] {
    put("1234")
    join(worker)
    expect process(worker) == "1234"
  }

  put("abcdefghijkl")
  for worker in ["x", "y", "z"] {
    join(worker)
    _ = crash(worker)
  }
}

test "the last allotment that's asked for wins, and lasts for that run" {
  with_server(() => {
    expect ask("INVESTIGATORS") == "OK 1"
    for count in [4, 4, 1, Int.max_value(), 5] {
      allot(count)
      expect send("reader", "INVESTIGATORS\n") == "OK {count}\n"
    }

    has_flag = each(true, false)
    close("operator")
    start(if has_flag { usual_flags + ["--investigators", "3"] } else { usual_flags })
    expect ask("INVESTIGATORS") == if has_flag { "OK 3" } else { "OK 1" }
  })
}

test "a refused request leaves the allotment as it was" {
  with_server(() => {
    allot(4)
    for words in ["0", "00", "-1", "+2", "two", "2.0", "0x2", "1_0", "2 3", "9223372036854775808"] {
      reply = write_bytes("stranger", "INVESTIGATORS {words}\nINVESTIGATORS 2\n", 1s)
      expect reply.bytes() == "ERR bad\n" and reply.is_closed()
      close("stranger")
    }

    join("w")
    expect send("w", "INVESTIGATORS 2\n") == "ERR bad\n"
    expect ask("INVESTIGATORS") == "OK 4"
  })
}

test "a request that can't be saved leaves the allotment as it was, even once the disk recovers" {
  with_server(() => {
    allot(4)
    set_disk_fault(each(:error, :full))
    expect send("stranger", "INVESTIGATORS 2\n") == "ERR down\n"
    expect ask("INVESTIGATORS") == "OK 4"
    set_disk_fault(:ok)
    wait(10s)
    put("a")
    expect ask("INVESTIGATORS") == "OK 4"
  })
}

test "however slow the disk is, the allotment changes just if the reply is OK" {
  with_server(() => {
    set_disk_fault(:slow(each(2s, 40s, 3m)))
    expect send("stranger", "INVESTIGATORS 2\n") == ""
    set_disk_fault(:ok)
    wait(4m)
    expect [send("stranger", ""), ask("INVESTIGATORS")] == ["OK\n", "OK 2"]
  })
}

test "whatever fails, an allotment that was refused never comes into force" {
  with_server(() => {
    reply = simulate(() => send("stranger", "INVESTIGATORS 2\n"))
    wait(10s)
    if reply.starts_with("ERR") { expect ask("INVESTIGATORS") == "OK 1" }
  })
}

test "a higher allotment gives waiting workers their cases and health checks at once" {
  with_server(() => {
    open_three_cases()
    expect take_batch("u").letters == "abcd"
    for worker in ["v", "x"] { expect send(worker, "TAKE 60000\n") == "" }
    expect write_bytes("operator", "INVESTIGATORS 3\n", 20ms).bytes() == "OK\n"
    for (worker, letters) in [("v", "efgh"), ("x", "1234")] {
      expect read_batch(write_bytes(worker, "", 20ms).bytes().utf8_lossy())?.letters == letters
    }
  })
}

test "a lower allotment takes no batch back, and comes into force as they end" {
  with_flags(["--investigators", "5"], () => {
    open_three_cases()
    batches = ["u", "v", "w"].map(worker => take_batch(worker))
    (stats, workers) = (ask("STATS"), ask("WORKERS"))
    allot(1)
    expect [ask("INVESTIGATORS"), ask("STATS"), ask("WORKERS")] == ["OK 3", stats, workers]

    close("w")
    wait(1s)
    expect ask("INVESTIGATORS") == "OK 2" and try_take("x") is none
    confirm("v", batches[1])
    expect ask("INVESTIGATORS") == "OK 1" and try_take("v") is none
    do_ordinary_batch("v")

    confirm("u", batches[0])
    expect [ask("INVESTIGATORS"), process("v")] == ["OK 1", "12ij"]
  })
}

test "a request replaces a lower one that hasn't come into force" {
  with_flags(["--investigators", "3"], () => {
    open_three_cases()
    batches = ["u", "v", "w"].map(worker => take_batch(worker))
    allot(1)
    latest = each(2..=4)
    allot(latest)
    confirm("u", batches[0])
    expect (try_take("x") is not none) == (latest > 2)
    confirm("v", batches[1])
    expect ask("INVESTIGATORS") == "OK {latest}"
  })
}

test "when operators and workers race, the allotment covers what's out, and then is one of theirs" {
  with_server(() => {
    open_three_cases()
    allot(3)
    first = take_batch("u")
    requests = [
      ("v", "TAKE 0"),
      ("p", "INVESTIGATORS 1"),
      ("w", "TAKE 0"),
      ("q", "INVESTIGATORS 2"),
    ]
    replies =
      simulate(only: [], () => tasks.map(requests, ((from, text)) => send(from, "{text}\n")))
    expect [replies[1], replies[3]] == ["OK\n", "OK\n"]
    out = 1 + replies.count(reply => reply.starts_with("BATCH "))
    in_force = ask("INVESTIGATORS")

    confirm("u", first)
    for i, reply in replies {
      if read_batch(reply) is some(batch) { confirm(requests[i].0, batch) }
    }

    settled = ask("INVESTIGATORS")
    expect [1, 2].any(last => settled == "OK {last}" and in_force == "OK {max(last, out)}")
  })
}
