// Serves a connection that has said it's a worker.
import tasks
import server/listener { Connection, EndReason }
import ./batches { Outcome }
import ./dispatch { Shipment }
import ./ids { WorkerName }
import ./memory
import ./precedence
import ./protocol { BadRequest }
import ./roster
import ./schedule
import ./settle
import ./state { change_even_if_full, database }

// How often a waiting worker looks for what a watch can't report: a shutdown, or the end of a wait.
const poll_interval = 500ms

const send_size = 64 << 10

pub fn serve(edit connection: Connection, name: WorkerName, batch_timeout: Duration) {
  seat = roster.join(name) else return connection.send("ERR busy\n")
  change_even_if_full((state, now) => settle.take_back(edit state, name, now))
  connection.send("OK\n")
  loop {
    connection.mark_idle()
    patience = protocol.parse_take(connection.read_line(protocol.max_line_size))
    match wait_for_batch(edit connection, seat.name, patience) {
      some(shipment) => deliver(edit connection, seat.name, shipment, batch_timeout)
      none => connection.send("EMPTY\n")
    }
  }
}

fn wait_for_batch(edit connection: Connection, name: WorkerName, patience: Duration) -> Shipment? {
  deadline = Clock.monotonic() + patience
  loop {
    if listener.is_stopping() { fail EndReason.draining }
    memory.update_pace()
    turn = if schedule.is_witness(database.state(), name) { some(precedence.enter()) } else { none }
    looked_at = Clock.now()
    news = database.watch(state => dispatch.choose(state, name, looked_at) is not none)
    time_left = max(deadline - Clock.monotonic(), 0s)
    match connection.wait_for(news.key, min(time_left, poll_interval), () => news.is_due()) {
      :peer_closed => fail EndReason.closed
      :timed_out => if Clock.monotonic() >= deadline { return none }
      :condition_met => {
        if turn is none and not let_witnesses_go_first(name) { continue }

        // allow(slow-guard): that the worker has no batch already takes only two lookups by name
        shipment = change_even_if_full((state, now) => dispatch.assign(edit state, name, now))
        if shipment is not none { return shipment }
      }
    }
  }
}

// Returns false if they leave nothing for this worker. A message that's ready has woken them too,
// so this lasts only while their batches are being saved.
fn let_witnesses_go_first(name: WorkerName) -> Bool {
  if not precedence.is_anyone_waiting() { return true }
  precedence.give_way(poll_interval, () => database.state().messages.has_ready())
  dispatch.choose(database.state(), name, Clock.now()) is not none
}

// Returns once the batch is confirmed. If it isn't, the connection ends.
fn deliver(edit connection: Connection, name: WorkerName, shipment: Shipment, timeout: Duration) {
  // A batch counts as confirmed just when its worker has answered it with its ACK.
  claim if succeeds { record(name, :confirmed) returned _ }
  claim before record(worker, outcome) {
    worker == name
      and (outcome is :confirmed)
        == (last exchange returned answer and protocol.is_ack(answer, shipment.id))
  }

  reply = exchange(edit connection, shipment, timeout) catch reason {
    if is_workers_doing(reason) { record(name, :lost) }
    fail reason
  }

  if not protocol.is_ack(reply, shipment.id) {
    record(name, :lost)
    fail BadRequest.bad
  }

  record(name, :confirmed)
  connection.send("OK\n")
}

fn is_workers_doing(reason: EndReason) -> Bool {
  match reason {
    :closed | :aborted | :idle | :too_long => not listener.is_stopping()
    :draining | :full | :stopped(_) => false
  }
}

fn record(name: WorkerName, outcome: Outcome) {
  claim before settle.end_batch(_, worker, told, _) { worker == name and told == outcome }

  change_even_if_full((state, now) => settle.end_batch(edit state, name, outcome, now))
}

// Sends a batch, and returns the line that the worker answers with.
fn exchange(edit connection: Connection, shipment: Shipment, timeout: Duration) -> List<u8> {
  // A worker may handle each message as it reads it, so only the whole batch has a time limit.
  idle_timeout = connection.idle_timeout
  connection.idle_timeout = forever
  connection.write_timeout = timeout
  reply = tasks.limit_waits(timeout, () => {
    send_batch(edit connection, shipment)
    connection.mark_idle()
    connection.read_line(protocol.max_line_size)
  })

  connection.idle_timeout = idle_timeout
  reply
}

fn send_batch(edit connection: Connection, shipment: Shipment) {
  var output = concat(["BATCH {shipment.id} {shipment.messages.size}\n"])
  for (id, body) in shipment.messages {
    output.extend("{id} {body.bytes.size}\n")
    output.extend(body.bytes)
    output.push('\n')
    if output.size >= send_size {
      connection.send(output)
      output.clear()
    }
  }

  connection.send(output)
}
