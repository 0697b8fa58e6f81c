// These tests run the real main on a simulated network, disk and clock.
import tasks
import server/scenarios { power_loss, set_disk_fault, start, write_bytes }

with scenarios

fn with_server(scenario: fn()) {
  scenarios.run(main, settings: ["--listen", "127.0.0.1:8090"], scenario)
}

// Sends text on the named connection, which stays open, and returns what arrives within a second.
fn send(connection: Str, text: Str) -> Text {
  write_bytes(connection, text, 1s).bytes().utf8_lossy()
}

// ## Producers

test "messages are numbered in order, may hold any bytes, and survive a power failure" {
  with_server(() => {
    expect send("producer", "PUT 3 0\na\nb\n\nPUT 1\r\nc\r\n") == "OK 1\nOK 3\n"
    power_loss()
    start([])
    expect send("reader", "BODY 1\nBODY 2\nBODY 4\n") == "OK 3\na\nb\nOK 0\n\nERR missing\n"
  })
}

test "a bad request closes the connection, and nothing after it is run" {
  with_server(() => {
    for (request, reason) in [
      ("HELLO", "bad"),
      ("PUT", "bad"),
      ("PUT -1", "bad"),
      ("PUT 1\nab", "bad"),
      ("PUT 1 1\na\nbcde", "bad"),
      ("PUT 1048577", "too_large"),
      ("PUT{" 1048576".repeat(17)}", "too_large"),
      ("PUT{" 0".repeat(1_001)}", "too_large"),
      ("x".repeat(20_000), "too_large"),
    ] {
      reply = write_bytes("stranger", "{request}\nPUT 1\na\n", 1s)
      expect reply.bytes().utf8_lossy() == "ERR {reason}\n"
      expect reply.is_closed()
      scenarios.close("stranger")
    }

    expect send("reader", "BODY 1\n") == "ERR missing\n"
  })
}

test "producers that put at once get different ids" {
  with_server(() => {
    replies = simulate(only: [], () => tasks.map_index(3, i => send("p{i}", "PUT 1 1\na\nb\n")))
    expect replies.sorted() == ["OK 1\n", "OK 3\n", "OK 5\n"]
  })
}

test "a message that can't be saved is refused" {
  with_server(() => {
    set_disk_fault(:full)
    expect send("producer", "PUT 1\na\n") == "ERR full\n"
    set_disk_fault(:ok)
    expect send("producer", "PUT 1\nb\n") == "OK 1\n"
  })
}
