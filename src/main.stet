// finder --listen HOST:PORT [--data DIR] [OPTIONS]
//
// A batch queue that finds the messages that crash its workers. README.md has the protocol.
import cli
import net
import system
import tasks
import server/listener
import server/saved_state
import ./intake
import ./ledger { KeyLedger, Ledger }
import ./policy { Allotment, Allowance, BatchSize, Policy }
import ./precedence { Precedence }
import ./protocol
import ./roster { Roster }
import ./settle
import ./state { State, change_even_if_full, database }
import ./sweeper
import ./talk
import ./worker_session

data Options is cli.Cli {
  listen: net.Address,            // where producers, workers and operators connect
  data: cli.File?,                // the folder that holds the queue (data by default)
  batch_size: BatchSize = 100,    // how many messages a batch may have
  batch_timeout: Duration = 10m,  // how long a worker may take before its batch counts as lost
  investigators: Allotment = 1,   // how many workers investigations may occupy at once
  retries: Allowance = 2,         // how many healthy workers a message may crash alone
  trust_checks: Bool = false,     // the workers really process repeated messages
} where batch_timeout > 0s, "--batch-timeout has to be above zero"

// The proofs trust the ledger, so each kind of news has just one way into it.
claim never uses Ledger.note_batch except [settle.end_batch]
claim never uses Ledger.note_disposal except [settle.end_quarantine]
claim never uses KeyLedger.note_message except [intake.accept]
claim never uses intake.accept except [talk.save]
claim never uses talk.save except [talk.put]
claim never uses settle.end_batch except [worker_session.record]
claim never uses worker_session.record except [worker_session.deliver]
claim never uses settle.end_quarantine except [talk.end_quarantine]

claim before talk.end_quarantine(id, disposal) inside talk.serve_requests {
  last protocol.parse returned request and request == :end_quarantine(id, disposal)
}

claim before talk.put(_, sizes, has_keys) inside talk.serve_requests {
  last protocol.parse returned request
    and request is :put(asked, keyed)
    and sizes == asked
    and has_keys == keyed
}

// After startup, only an operator asks for an allotment.
claim never uses State.set_policy except [restart]
claim never uses State.ask_for_allotment except [talk.allot]

claim before talk.allot(wanted) inside talk.serve_requests {
  last protocol.parse returned request and request == :allot(wanted)
}

// No connection outlives the server, so the batches that were out are taken back. Each has a change
// of its own, since a large fleet's would be too much for one.
fn restart(policy: Policy) {
  for name in database.state().busy_workers() {
    change_even_if_full((state, now) => settle.take_back(edit state, name, now))
  }

  change_even_if_full((state, _) => state.set_policy(policy))

  // The allowance may be lower than it was.
  for id in database.state().docket.with_strikes(policy.retries) {
    change_even_if_full((state, _) => settle.quarantine_if_decided(edit state, id))
  }
}

fn run_listener(options: Options) {
  address = options.listen
  has_listened = listener.serve(
    address.host,
    address.port,
    talk.options,
    port => Console.line("listening on {address.line_with_port(port)}"),
    connection => talk.handle_connection(edit connection, options.batch_timeout),
    talk.send_goodbye,
    background: sweeper.run,
  )
  if not has_listened { tasks.quit(1) }
}

// The exit code is 2 for a bad option, 3 if the data is in use, 4 if it's damaged, and 1 for any
// other failure.
fn main() {
  system.private_file_modes()  // The messages may be private files.
  options = cli.read<Options>("finder")
  data: Path = options.data?.path() else "data"
  with saved_state.Store = database.open_in(data, saved_state.Options {}),
      Roster = roster.Names.new(),
      Precedence = precedence.Line.new() {
    policy = Policy {
      batch_size: options.batch_size,
      batch_timeout: options.batch_timeout,
      investigators: options.investigators,
      retries: options.retries,
      trust_checks: options.trust_checks,
    }

    restart(policy)
    database.upkeep().run(() => run_listener(options))
  }
}
