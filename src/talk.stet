// Handles one connection. A write gets its reply only once it's safely on disk.
import error
import net
import server/config
import server/listener { Connection, line_ending }
import server/rules
import server/saved_state
import ./audit { is_sound }
import ./ids { CaseId, MessageId, MessageKey }
import ./intake
import ./memory
import ./messages { Arrival, Body }
import ./policy { Allotment }
import ./protocol { BadRequest, BodySize }
import ./reports
import ./settle
import ./state { State, change_even_if_full, database }
import ./verdicts { Disposal }
import ./worker_session

pub const options: listener.Options = listener.Options {
  idle_timeout: 5m,
  read_timeout: 30s,
  request_read_timeout: 5m,
  shutdown_timeout: 4s,
  files_per_connection: 0,
  memory_per_connection: 256 << 10,
}

pub fn handle_connection(edit connection: Connection, batch_timeout: Duration) {
  serve_requests(edit connection, batch_timeout) catch e {
    match e {
      BadRequest(reason) => connection.send("ERR {reason.name}\n")
      listener.EndReason(reason) => fail reason
      error.Error(failure) => {
        Log.line("can't save a change: {failure}")
        connection.send("ERR down\n")
      }
    }
  }
}

fn serve_requests(edit connection: Connection, batch_timeout: Duration) {
  loop {
    connection.mark_idle()  // A shutdown doesn't wait for a connection that is between requests.
    match protocol.parse(connection.read_line(protocol.max_line_size)) {
      :put(sizes, has_keys) => put(edit connection, sizes, has_keys)
      :worker(name) => return worker_session.serve(edit connection, name, batch_timeout)
      :end_quarantine(id, disposal) =>
        connection.send(if end_quarantine(id, disposal) { "OK\n" } else { "ERR missing\n" })
      :allot(wanted) => {
        allot(wanted)
        connection.send("OK\n")
      }
      :query(query) => {
        reply = reports.answer(database.state(), query, Clock.now())
        connection.send(reply)
      }
    }
  }
}

fn end_quarantine(id: CaseId, disposal: Disposal) -> Bool {
  claim before settle.end_quarantine(_, case, chosen) { case == id and chosen == disposal }

  change_even_if_full((state, _) => settle.end_quarantine(edit state, id, disposal))
}

fn allot(wanted: Allotment) {
  claim before State.ask_for_allotment(_, asked) { asked == wanted }

  change_even_if_full((state, _) => state.ask_for_allotment(wanted))
}

// Whether a message's key, and its body, were followed by CR LF rather than just LF.
spec data LineEnds { key: Bool, body: Bool }

// The bytes that follow the first line of a PUT or KPUT of these messages.
spec fn as_sent(arrivals: [Arrival], ends: [LineEnds]) -> [u8] {
  last = arrivals.last() else return []
  has_crlf = ends.last() else return []
  as_sent(arrivals[..arrivals.size - 1], ends[..ends.size - 1])
    + (if last.key is some(key) { key.bytes + line_ending(has_crlf.key) } else { [] })
    + last.body.bytes
    + line_ending(has_crlf.body)
}

spec fn have_shape(arrivals: [Arrival], sizes: [BodySize], has_keys: Bool) -> Bool {
  arrivals.size == sizes.size and every i in 0..sizes.size {
    arrivals[i].body.bytes.size == sizes[i] and (arrivals[i].key is not none) == has_keys
  }
}

fn read_key(edit connection: Connection) -> MessageKey {
  claim if succeeds {
    connection.consumed == old connection.consumed + result.bytes + line_ending(connection.had_crlf)
  }

  protocol.parse_key(connection.read_line(protocol.max_line_size))
}

// Reads a whole PUT or KPUT, and returns none if there's no room to keep it.
fn read_arrivals(edit connection: Connection, sizes: [BodySize], has_keys: Bool) -> List<Arrival>? {
  // The messages are just the bytes that were read, divided as the request's sizes say.
  claim if succeeds and result is some(all) { have_shape(all, sizes, has_keys) }
  claim if succeeds and result is some(all) {
    any ends: List<LineEnds> {
      ends.size == all.size and connection.consumed == old connection.consumed + as_sent(all, ends)
    }
  }

  budget = memory.budget_for_put(sizes, has_keys)
  if budget.is_tight { memory.trim_harmless() }
  margin = budget.margin()

  var arrivals: List<Arrival>? = List<Arrival>()
  spec var seen: List<LineEnds> = []
  for size in sizes {
    invariant if arrivals is some(all) {
      connection.consumed == old connection.consumed + as_sent(all, seen)
    }

    key = if has_keys { some(read_key(edit connection)) } else { none }
    spec key_had_crlf = connection.had_crlf
    bytes = connection.read_exact(size)
    ending = connection.read_line(1) catch :too_long { fail BadRequest.bad }
    if not ending.is_empty() { fail BadRequest.bad }
    spec seen = seen + [LineEnds { key: key_had_crlf, body: connection.had_crlf }]
    if not config.has_memory_for_growth(margin) { arrivals = none }
    if edit arrivals is some(kept) {
      kept.push(Arrival { key, body: Body { bytes: Frozen.of(bytes) } })
    }
  }

  arrivals
}

fn put(edit connection: Connection, sizes: [BodySize], has_keys: Bool) {
  // All that the request holds goes to the queue, and OK is only sent once that's saved.
  claim before read_arrivals(_, asked, keyed) { asked == sizes and keyed == has_keys }
  claim before save(given) { last read_arrivals returned some(all) and given == all }
  claim before Connection.send(_, reply) {
    reply == "ERR full\n" or (last save returned id and reply == "OK {id}\n")
  }

  arrivals =
    read_arrivals(edit connection, sizes, has_keys) else return connection.send("ERR full\n")
  first = save(arrivals) catch e {
    if e.status == 507 and e.had_no_effect() { return connection.send("ERR full\n") }
    fail e
  }

  connection.send("OK {first}\n")
}

// Returns the first one's id.
fn save(arrivals: [Arrival]) -> MessageId {
  claim if succeeds {
    saved_state.Database<State>.change<MessageId> returned result
  }

  database.change(rules.no_caller(), (state, _) => {
    claim if is_sound(old state) { intake.has_accepted(state, old state, arrivals, result) }

    intake.accept(edit state, arrivals)
  })
}

pub fn send_goodbye(socket: net.Conn, reason: listener.EndReason) {
  match reason {
    :full => _ = Net.write(socket, "ERR full\n")
    :too_long => _ = Net.write(socket, "ERR too_large\n")
    :draining | :idle | :stopped(_) | :closed | :aborted => {}
  }
}
