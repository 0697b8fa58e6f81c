// Handles one connection. A write gets its reply only once it's safely on disk.
import error
import net
import server/config
import server/listener { Connection }
import server/rules
import ./ids { CaseId, MessageKey }
import ./intake
import ./memory
import ./messages { Arrival, Body }
import ./policy { Allotment }
import ./protocol { BadRequest, BodySize }
import ./reports
import ./settle
import ./state { State, change_even_if_full, database }
import ./verdicts { Disposal }
import ./worker_session

pub const options: listener.Options = listener.Options {
  idle_timeout: 5m,
  read_timeout: 30s,
  request_read_timeout: 5m,
  shutdown_timeout: 4s,
  files_per_connection: 0,
  memory_per_connection: 256 << 10,
}

pub fn handle_connection(edit connection: Connection, batch_timeout: Duration) {
  serve_requests(edit connection, batch_timeout) catch e {
    match e {
      BadRequest(reason) => connection.send("ERR {reason.name}\n")
      listener.EndReason(reason) => fail reason
      error.Error(failure) => {
        Log.line("can't save a change: {failure}")
        connection.send("ERR down\n")
      }
    }
  }
}

fn serve_requests(edit connection: Connection, batch_timeout: Duration) {
  loop {
    connection.mark_idle()  // A shutdown doesn't wait for a connection that is between requests.
    match protocol.parse(connection.read_line(protocol.max_line_size)) {
      :put(sizes, has_keys) => put(edit connection, sizes, has_keys)
      :worker(name) => return worker_session.serve(edit connection, name, batch_timeout)
      :end_quarantine(id, disposal) =>
        connection.send(if end_quarantine(id, disposal) { "OK\n" } else { "ERR missing\n" })
      :allot(wanted) => {
        allot(wanted)
        connection.send("OK\n")
      }
      :query(query) => {
        reply = reports.answer(database.state(), query, Clock.now())
        connection.send(reply)
      }
    }
  }
}

fn end_quarantine(id: CaseId, disposal: Disposal) -> Bool {
  claim before settle.end_quarantine(_, case, chosen) { case == id and chosen == disposal }

  change_even_if_full((state, _) => settle.end_quarantine(edit state, id, disposal))
}

fn allot(wanted: Allotment) {
  claim before State.ask_for_allotment(_, asked) { asked == wanted }

  change_even_if_full((state, _) => state.ask_for_allotment(wanted))
}

fn read_key(edit connection: Connection) -> MessageKey {
  protocol.parse_key(connection.read_line(protocol.max_line_size))
}

// Reads a whole PUT or KPUT, and returns none if there's no room to keep it.
fn read_arrivals(edit connection: Connection, sizes: [BodySize], has_keys: Bool) -> List<Arrival>? {
  spare = memory.make_room_for_put(sizes, has_keys)
  var arrivals: List<Arrival>? = List<Arrival>()
  for size in sizes {
    key = if has_keys { some(read_key(edit connection)) } else { none }
    bytes = connection.read_exact(size)
    ending = connection.read_line(1) catch :too_long { fail BadRequest.bad }
    if not ending.is_empty() { fail BadRequest.bad }
    if not config.has_memory_for_growth(spare) { arrivals = none }
    if edit arrivals is some(kept) {
      kept.push(Arrival { key, body: Body { bytes: Frozen.of(bytes) } })
    }
  }

  arrivals
}

fn put(edit connection: Connection, sizes: [BodySize], has_keys: Bool) {
  arrivals =
    read_arrivals(edit connection, sizes, has_keys) else return connection.send("ERR full\n")
  first = database.change(
    rules.no_caller(),
    (state, _) => intake.accept(edit state, arrivals),
  ) catch e {
    if e.status == 507 and e.had_no_effect() { return connection.send("ERR full\n") }
    fail e
  }

  connection.send("OK {first}\n")
}

pub fn send_goodbye(socket: net.Conn, reason: listener.EndReason) {
  match reason {
    :full => _ = Net.write(socket, "ERR full\n")
    :too_long => _ = Net.write(socket, "ERR too_large\n")
    :draining | :idle | :stopped(_) | :closed | :aborted => {}
  }
}
