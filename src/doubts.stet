// A worker may skip repeated messages, and so pass its health checks though it fails on all new
// work. This tells such a machine from a sound one that keeps meeting poison.
import ./state { State }
import ./workers { Worker, longest_backoff }

// Whether it takes new work, and not just a check, to show that this worker is healthy.
pub fn is_doubted(state: State, worker: Worker) -> Bool {
  is_at_fault(state, worker) or stands_out(state, worker)
}

pub fn is_at_fault(state: State, worker: Worker) -> Bool {
  not state.policy.trust_checks and worker.loses_good_work()
}

// A machine could lose the whole queue before any other has time to try one of its batches. But
// poison would crash the others too.
fn stands_out(state: State, worker: Worker) -> Bool {
  if state.policy.trust_checks or not worker.keeps_losing() { return false }
  fleet = state.workers
  at_work = Set.of(state.busy_workers() + fleet.seen_since(worker.last_ended))
  seen_lately = fleet.seen_since(worker.last_ended - longest_backoff)
  at_work.count(name => fleet.get(name).gets_work_done())
    > seen_lately.count(name => fleet.get(name).keeps_losing())
}
