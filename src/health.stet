// What's remembered of a worker's batches, and every judgment of its health that's made from that.
import ./batches { Batch, Outcome, Purpose }
import ./combinations
import ./ids { BatchId, CaseId }
import ./state { State }
import ./waits

// How a worker's latest batch ended.
pub type Standing =
  | unknown
  | confirmed(BatchId)
  | lost_work   // That may be the fault of the messages.
  | lost_check  // The messages were harmless, so it's the machine's.

// A trial that a worker lost. Its next loss cancels this, unless it first backs it up by confirming
// a batch that the policy trusts.
pub data Accusation { case: CaseId, trial: BatchId }

pub data Worker {
  standing: Standing = :unknown,
  accusation: Accusation? = none,
  losses_in_a_row: Int = 0,
  capacity: Size = 0,  // The size of the largest batch that it has confirmed.
  last_ended: Moment = Moment.epoch(),
  rest: Duration = 0s,        // For this long after `last_ended`, it gets no real work.
  probed_last: Bool = false,  // Whether its latest batch, apart from checks, was a probe.
  confirmed_last_ordinary: Bool = false,
  // The last batch of new work that it confirmed, how many it has lost since, and how many of its
  // losses since have turned out to be good work. See `has_new_work`.
  last_new_work: BatchId = BatchId(0),
  new_batches_lost: Int = 0,
  good_batches_lost: Int = 0,
}

// Returns its latest batch, if it confirmed that.
pub fn Worker.just_confirmed(self) -> BatchId? {
  if @standing is :confirmed(batch) { batch } else { none }
}

pub fn Worker.confirmed_last_batch(self) -> Bool { @just_confirmed() is not none }

// ## The end of a batch

// Returns what's remembered of the worker once that batch has ended.
pub fn after_batch(
  state: State,
  worker: Worker,
  batch: Batch,
  outcome: Outcome,
  now: Moment,
) -> Worker {
  var after = copy worker
  after.record(batch, outcome, now, state.policy.batch_timeout)
  is_new_work = has_new_work(state, batch.purpose)
  if is_new_work { after.record_new_work(batch.id, outcome) }

  ends_run_of_losses = outcome is :confirmed and (is_new_work or not is_doubted(state, worker))
  if ends_run_of_losses { after.losses_in_a_row = 0 }
  after
}

// New work is what a worker can't skip as a repeat: an ordinary batch, or suspects that haven't
// been confirmed apart.
fn has_new_work(state: State, purpose: Purpose) -> Bool {
  match purpose {
    :ordinary => true
    :probe(id) => state.docket.case(id).has_new_work()
    :check => false
  }
}

fn Worker.record(edit self, batch: Batch, outcome: Outcome, now: Moment, timeout: Duration) {
  // No jump in the date earns a worker a longer rest than this.
  claim @rest <= longest_rest + max(timeout, 0s)

  is_check = batch.purpose is :check
  if not is_check { @probed_last = batch.purpose is :probe(_) }
  if batch.purpose is :ordinary { @confirmed_last_ordinary = outcome is :confirmed }
  @last_ended = now
  match outcome {
    :confirmed => {
      @standing = :confirmed(batch.id)
      @capacity = max(@capacity, batch.size())
      @rest = 0s
    }
    :lost => {
      @standing = if is_check { :lost_check } else { :lost_work }
      @losses_in_a_row += 1
      @rest = @rest_after_losing(batch, now, timeout)
    }
  }
}

fn Worker.record_new_work(edit self, batch: BatchId, outcome: Outcome) {
  match outcome {
    :confirmed => {
      @last_new_work = batch
      @new_batches_lost = 0
      @good_batches_lost = 0
    }
    :lost => @new_batches_lost += 1
  }
}

// ## Resting
// Without rests, a machine that crashes in a loop would turn the whole queue into suspects.

// A sound worker can be unlucky twice, so only a longer run of losses earns a rest.
const losses_before_rest = 3

// A lost check adds the time for which it was held to this.
const longest_rest = 1m

fn Worker.rest_after_losing(self, batch: Batch, now: Moment, timeout: Duration) -> Duration {
  backoff = waits.backoff(1s, 2, @losses_in_a_row - 1, longest_rest)

  // A machine that hangs has to leave the investigations as much time as it took from them.
  if batch.purpose is :check { return backoff + batch.time_held(now, timeout) }
  if @losses_in_a_row >= losses_before_rest { backoff } else { 0s }
}

pub fn Worker.is_resting(self, now: Moment) -> Bool {
  not waits.has_passed(@rest, @last_ended, now)
}

// One lost batch may be bad luck, but a second, or a lost check, points to the machine.
pub fn Worker.is_failing(self) -> Bool { @standing is :lost_check or @losses_in_a_row >= 2 }

// Whether it may have no probe or check for now, since a failing worker has just held one.
pub fn is_barred(state: State, worker: Worker, now: Moment) -> Bool {
  worker.is_failing() and state.workers.bars_failing(now)
}

// ## Doubt
// A worker may skip repeated messages, and so pass its health checks though it fails on all new
// work. These tell such a machine from a sound one that keeps meeting poison.

// Poison can't account for a lost batch that's later confirmed, but one or two may be accidents.
const good_losses_before_fault = 3

// Poison seldom takes this many batches running from one worker while it spares the others.
const long_run_of_losses = 10

// A worker that keeps losing may be idle for a whole rest, and still has to be counted.
const lately = longest_rest

// Whether it takes new work, and not just a check, to show that this worker is sound.
fn is_doubted(state: State, worker: Worker) -> Bool {
  is_at_fault(state, worker) or stands_out(state, worker)
}

// Whether it has had a run of losses that poison can't account for.
fn is_at_fault(state: State, worker: Worker) -> Bool {
  if state.policy.trust_checks { return false }
  worker.good_batches_lost >= good_losses_before_fault
    or (worker.has_lost_good_work() and worker.keeps_losing())
}

// A machine could lose the whole queue before any other has time to try one of its batches. But
// poison would crash the others too.
fn stands_out(state: State, worker: Worker) -> Bool {
  if state.policy.trust_checks or not worker.keeps_losing() { return false }
  fleet = state.workers
  at_work = Set.of(state.busy_workers() + fleet.seen_since(worker.last_ended))
  seen_lately = fleet.seen_since(worker.last_ended - lately)
  at_work.count(name => fleet.get(name).gets_work_done())
    > seen_lately.count(name => fleet.get(name).keeps_losing())
}

pub fn Worker.has_lost_good_work(self) -> Bool { @good_batches_lost > 0 }

fn Worker.keeps_losing(self) -> Bool { @new_batches_lost >= long_run_of_losses }

fn Worker.gets_work_done(self) -> Bool { @confirmed_last_ordinary and not @keeps_losing() }

// ## What a worker is good for

// Whether a health check should come next, to tell the machine's fault from the messages'. That
// cuts a rest short, unless it would show nothing.
pub fn is_owed_check(state: State, worker: Worker, now: Moment) -> Bool {
  worker.standing is :lost_work and not (worker.is_resting(now) and is_doubted(state, worker))
}

// Whether a case can believe what becomes of its batch on this worker.
pub fn is_fit_for_cases(state: State, worker: Worker) -> Bool {
  worker.confirmed_last_batch() and (worker.losses_in_a_row == 0 or not is_doubted(state, worker))
}

// Whether a health check of that size could make the worker good for more trials than it is.
pub fn Worker.would_gain_from_check(self, check_size: Size) -> Bool {
  not @confirmed_last_batch() or @capacity < min(check_size, combinations.max_size)
}

// What WORKERS calls a worker. No decision depends on this.
pub type Rating = healthy | resting | doubtful

pub fn rating(state: State, worker: Worker, now: Moment) -> Rating {
  has_clean_record = worker.losses_in_a_row == 0 and not is_at_fault(state, worker)
  if worker.confirmed_last_batch() and has_clean_record { return :healthy }
  if worker.is_resting(now) { :resting } else { :doubtful }
}
