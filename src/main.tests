// A scene runs the real main on a simulated network, disk and clock. This file starts the server
// for them, and tests the plain queue. The others are in scenes/, and their helpers in support/.
import tasks
import server/scenarios { close, power_loss, set_disk_fault, start, wait, write_bytes }
import ./support/clients { ask, join, put, send, status, take_batch, try_take }

with scenarios

pub fn with_server(scenario: fn()) { with_flags([], scenario) }

pub const usual_flags: List<Text> = [
  "--listen", "127.0.0.1:8090", "--batch-size", "4", "--batch-timeout", "8m",
]

pub fn with_flags(flags: [Text], scenario: fn()) {
  scenarios.run(main, settings: usual_flags + flags, scenario)
}

pub fn with_trusted_checks(scenario: fn()) { with_flags(["--trust-checks"], scenario) }

// ## Producers

test "messages are numbered in order, may hold any bytes, and survive a power failure" {
  with_server(() => {
    expect send("producer", "PUT 3 0\na\nb\n\nPUT 1\r\nc\r\n") == "OK 1\nOK 3\n"
    power_loss()
    start([])
    expect send("reader", "BODY 1\nBODY 2\nBODY 4\n") == "OK 3\na\nb\nOK 0\n\nERR missing\n"
  })
}

test "a bad request closes the connection, and nothing after it is run" {
  with_server(() => {
    for (request, reason) in [
      ("HELLO", "bad"),
      ("PUT", "bad"),
      ("PUT -1", "bad"),
      ("PUT 1\nab", "bad"),
      ("PUT 1 1\na\nbcde", "bad"),
      ("WORKER {"w".repeat(65)}", "bad"),
      ("WORKER é", "bad"),
      ("STATUS 99999999999999999999", "bad"),
      ("TAKE 0", "bad"),
      ("PUT 1048577", "too_large"),
      ("PUT{" 1048576".repeat(17)}", "too_large"),
      ("PUT{" 0".repeat(1_001)}", "too_large"),
      ("x".repeat(20_000), "too_large"),
    ] {
      reply = write_bytes("stranger", "{request}\nPUT 1\na\n", 1s)
      expect reply.bytes().utf8_lossy() == "ERR {reason}\n"
      expect reply.is_closed()
      close("stranger")
    }

    expect send("reader", "BODY 1\n") == "ERR missing\n"
  })
}

test "a request that's cut short changes nothing" {
  with_server(() => {
    expect send("producer", "KPUT 2\na.c\nv1\n") == "OK 1\n"
    for request in ["PUT 2 2\nhi\nh", "KPUT 2 2\na.c\nv2\nb.c\n"] {
      expect send("stranger", request) == ""
      close("stranger")
    }

    expect [status(1), ask("FIND b.c")] == ["OK ready key=a.c", "ERR missing"]
    expect send("producer", "PUT 1\na\n") == "OK 2\n"
  })
}

test "producers that put at once get different ids" {
  with_server(() => {
    replies = simulate(only: [], () => tasks.map_index(3, i => send("p{i}", "PUT 1 1\na\nb\n")))
    expect replies.sorted() == ["OK 1\n", "OK 3\n", "OK 5\n"]
  })
}

test "a message that can't be saved is refused" {
  with_server(() => {
    set_disk_fault(:full)
    expect send("producer", "PUT 1\na\n") == "ERR full\n"
    set_disk_fault(:ok)
    expect send("producer", "PUT 1\nb\n") == "OK 1\n"
  })
}

// ## Workers

test "a worker gets the oldest messages in full batches, and confirming them finishes them" {
  with_server(() => {
    put("abcde")
    join("w")
    expect send("w", "TAKE 0\n") == "BATCH 1 4\n1 1\na\n2 1\nb\n3 1\nc\n4 1\nd\n"
    expect [status(4), status(5), status(6)] == ["OK out", "OK ready", "ERR missing"]
    expect send("w", "ACK 1\nTAKE 0\n") == "OK\nBATCH 2 1\n5 1\ne\n"
    expect status(4) == "OK done"
    expect send("operator", "BODY 4\n") == "ERR missing\n"
    expect send("w", "ACK 2\nTAKE 0\n") == "OK\nEMPTY\n"
  })
}

test "a worker waits for messages, and one that has stopped waiting isn't given any" {
  with_server(() => {
    for worker in ["gone", "w"] {
      join(worker)
      expect send(worker, "TAKE 60000\n") == ""
    }

    close("gone")
    put("a")
    expect write_bytes("w", "", 1ms).bytes().starts_with("BATCH 1 1")
    expect send("w", "ACK 1\nTAKE 5000\n") == "OK\n"
    wait(5s)
    expect send("w", "") == "EMPTY\n"
  })
}

test "workers that take at once get different messages" {
  with_server(() => {
    put("abcdefgh")
    for i in 0..3 { join("w{i}") }
    batches = simulate(only: [], () => tasks.map_index(3, i => try_take("w{i}")?.letters else ""))
    expect batches.sorted() == ["", "abcd", "efgh"]
  })
}

test "a batch is lost if its worker disconnects, says the wrong thing or takes too long" {
  with_server(() => {
    put("a")
    join("w")
    _ = take_batch("w")
    match each("disconnects", "wrong", "slow") {
      "disconnects" => close("w")
      "wrong" => expect send("w", "ACK 2\n") == "ERR bad\n"
      else => {
        wait(7m)
        expect status(1) == "OK out"
        wait(1m)
        expect write_bytes("w", "", 1s).is_closed()
      }
    }

    wait(1s)
    expect status(1) == "OK suspect case=1 retries_used=0"
  })
}

test "a worker that has no batch can only ask for one, and wait up to an hour" {
  with_server(() => {
    (request, reason) = each(("TAKE 3600001", "too_large"), ("ACK 1", "bad"), ("STATS", "bad"))
    join("w")
    expect send("w", "{request}\n") == "ERR {reason}\n"
  })
}

test "a name belongs to one connection at a time" {
  with_server(() => {
    join("w")
    expect write_bytes("twin", "WORKER w\n", 10s).bytes() == "ERR busy\n"

    expect send("restarted", "WORKER w\n") == ""
    close("w")
    expect send("restarted", "") == "OK\n"
  })
}
