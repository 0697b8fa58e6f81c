// How a lost batch is divided, and which workers get its parts.
import tasks
import server/scenarios { close, move_clock, start, wait, write_bytes }
import /src/main { with_flags, with_server }
import /src/support/clients {
  ask, crash, join, process, put, read_batch, send, status, take_batch, try_take,
}

with scenarios

test "a lost batch is tried whole on another worker, and then divided" {
  with_server(() => {
    put("abcX")
    for worker in ["v", "w"] { join(worker) }
    expect crash("v") == "abcX"
    expect try_take("v") is none
    wait(5s)  // Neither is known to be healthy, so the case waits in case another comes.
    expect crash("w") == "abcX"
    expect process("v") == "ab"
    expect crash("v") == "cX"
    expect [status(1), status(3)] == ["OK done", "OK suspect case=1 retries_used=0"]
  })
}

test "a divided batch is padded to its first size with harmless messages" {
  with_server(() => {
    put("1234abcX")
    for worker in ["v", "w"] { join(worker) }
    expect process("w") == "1234"
    expect crash("v") == "abcX"
    expect crash("w") == "abcX"
    for worker in ["v", "w"] { expect process(worker) == "1234" }  // These are health checks.
    expect process("v") == "12ab"
    expect crash("v") == "12cX"
    expect process("w") == "123c"
    expect status(1) == "OK done"
  })
}

test "a machine that loses harmless messages is rested, and another finishes its batch" {
  with_server(() => {
    put("1234abcdefgh")
    for worker in ["good", "bad"] { join(worker) }
    expect process("good") == "1234"
    expect crash("bad") == "abcd"
    expect crash("bad") == "1234"
    expect try_take("bad") is none
    expect process("good") == "abcd"
    expect process("good") == "efgh"
  })
}

test "machines that hang can't take turns at keeping a case from a healthy worker" {
  with_server(() => {
    put("1234abcd")
    for worker in ["good", "h1", "h2"] { join(worker) }
    expect process("good") == "1234"
    expect [crash("h1"), crash("h1"), crash("h2")] == ["abcd", "1234", "1234"]
    wait(5s)
    expect take_batch("h1").letters == "1234"
    wait(4m)
    close("h1")

    expect try_take("h2") is none
    expect process("good") == "abcd"
  })
}

test "setting the date a year ahead during a health check doesn't rest the worker for a year" {
  with_server(() => {
    put("1234abcdefgh")
    join("w")
    expect [process("w"), crash("w"), take_batch("w").letters] == ["1234", "abcd", "1234"]
    move_clock(24h * 365)
    close("w")
    wait(10m)
    join("w")
    expect process("w") == "abcd"
  })
}

test "a worker that's alone gets its lost batch again, after a wait" {
  with_server(() => {
    put("ab")
    join("w")
    expect crash("w") == "ab"
    expect write_bytes("w", "TAKE 60000\n", 4s).bytes().is_empty()
    expect read_batch(write_bytes("w", "", 2s).bytes().utf8_lossy())?.letters == "ab"
  })
}

test "when workers ask at once, only the allotted one investigates, and the rest get full batches" {
  with_server(() => {
    put("abcdefghijklmnopqrstuvwx")
    workers = ["u", "v", "w", "x", "y"]
    for worker in workers { join(worker) }
    for worker in workers[..3] { expect process(worker).size == 4 }
    for worker in workers[3..] { _ = take_batch(worker) }
    for worker in workers[3..] { close(worker) }
    put("1234")

    batches =
      simulate(only: [], () => tasks.map(workers[..3], worker => take_batch(worker).letters))
    expect batches.sorted() == ["1234", "mnop", "uvwx"]
      or batches.sorted() == ["1234", "qrst", "uvwx"]
  })
}

test "--investigators sets how many cases may be out at once" {
  allotment = each(1, 2)
  with_flags(["--investigators", "{allotment}"], () => {
    put("abcdefghijkl")
    workers = ["u", "v", "w"]
    for worker in workers { join(worker) }
    for worker in workers { _ = crash(worker) }
    wait(5s)
    expect workers.count(worker => try_take(worker) is not none) == allotment
    expect ask("STATS").ends_with("cases=3 investigating={allotment} waiting=0")
  })
}

test "lowering --batch-size shrinks the ordinary batches, but not those of an open case" {
  with_server(() => {
    for worker in ["ann", "bob"] { join(worker) }
    put("1234")
    expect process("ann") == "1234"
    put("abcdefgh")
    expect crash("bob") == "abcd" and status(5).starts_with("OK suspect ")

    close("ann")
    start(["--listen", "127.0.0.1:8090", "--batch-size", "2"])
    join("ann")
    expect [process("ann"), process("ann"), process("ann")] == ["abcd", "ef", "gh"]
    expect send("ann", "TAKE 0\n") == "EMPTY\n"
  })
}
