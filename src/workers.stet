// What each worker's recent batches say about its health.
import server/store
import ./batches { Batch, Delivery, Outcome }
import ./ids { BatchId, CaseId, WorkerName }
import ./waits

// Beyond this, the worker that has been quiet longest is forgotten.
const max_remembered = 10_000

// A healthy worker can be unlucky twice, so only a longer run of losses earns a rest.
const losses_before_rest = 3

// Poison seldom takes this many batches running from one worker while it spares the others.
const long_run_of_losses = 10

pub const longest_backoff = 1m

// How a worker's latest batch ended.
pub type Standing =
  | unknown
  | confirmed(BatchId)
  | lost_work   // That may be the fault of the messages.
  | lost_check  // The messages were harmless, so it's the machine's.

// A trial that a worker lost. Its next loss cancels this, unless it first backs it up by confirming
// a batch that the policy trusts.
pub data Accusation { case: CaseId, trial: BatchId }

// What a worker shows by confirming a batch.
pub type Showing =
  | new_work  // No worker had confirmed those messages, so it can't have skipped them.
  | health
  | nothing  // It's doubted, and may have skipped them.

pub data Worker {
  standing: Standing = :unknown,
  accusation: Accusation? = none,
  losses_in_a_row: Int = 0,
  capacity: Size = 0,  // The size of the largest batch that it has confirmed.
  last_ended: Moment = Moment.epoch(),
  rest: Duration = 0s,        // For this long after `last_ended`, it gets no real work.
  probed_last: Bool = false,  // Whether its latest batch, apart from checks, was a probe.
  confirmed_last_ordinary: Bool = false,
  // The last batch of new work that it confirmed, how many it has lost since, and how many of its
  // losses since have turned out to be good work.
  last_new_work: BatchId = BatchId(0),
  new_batches_lost: Int = 0,
  good_batches_lost: Int = 0,
}

// Returns its latest batch, if it confirmed that.
pub fn Worker.just_confirmed(self) -> BatchId? {
  if @standing is :confirmed(batch) { batch } else { none }
}

pub fn Worker.is_healthy(self) -> Bool { @just_confirmed() is not none }

// One lost batch may be bad luck, but a second, or a lost check, points to the machine.
pub fn Worker.is_failing(self) -> Bool { @standing is :lost_check or @losses_in_a_row >= 2 }

// Whether it has had a run of losses that poison can't account for.
pub fn Worker.loses_good_work(self) -> Bool {
  @good_batches_lost >= losses_before_rest or (@good_batches_lost > 0 and @keeps_losing())
}

pub fn Worker.keeps_losing(self) -> Bool { @new_batches_lost >= long_run_of_losses }

pub fn Worker.gets_work_done(self) -> Bool { @confirmed_last_ordinary and not @keeps_losing() }

pub fn Worker.is_resting(self, now: Moment) -> Bool {
  not waits.has_passed(@rest, @last_ended, now)
}

pub fn Worker.record(
  edit self,
  batch: Batch,
  outcome: Outcome,
  showing: Showing,
  now: Moment,
  timeout: Duration,
) {
  // No jump in the date earns a worker a longer rest than this.
  claim @rest <= longest_backoff + max(timeout, 0s)

  is_check = batch.purpose is :check
  if not is_check { @probed_last = batch.purpose is :probe(_) }
  if batch.purpose is :ordinary { @confirmed_last_ordinary = outcome is :confirmed }
  @last_ended = now
  @rest = 0s
  match outcome {
    :confirmed => {
      @standing = :confirmed(batch.id)
      @capacity = max(@capacity, batch.size())
      if showing is not :nothing { @losses_in_a_row = 0 }
      if showing is :new_work {
        @last_new_work = batch.id
        @new_batches_lost = 0
        @good_batches_lost = 0
      }
    }
    :lost => {
      @standing = if is_check { :lost_check } else { :lost_work }
      @losses_in_a_row += 1
      if showing is :new_work { @new_batches_lost += 1 }

      // Otherwise a machine that crashes in a loop would turn the whole queue into suspects.
      if is_check or @losses_in_a_row >= losses_before_rest {
        @rest = waits.backoff(1s, 2, @losses_in_a_row - 1, longest_backoff)
      }

      // A machine that hangs has to leave the investigations as much time as it took from them.
      if is_check { @rest += batch.time_held(now, timeout) }
    }
  }
}

data WorkerIndexes { last_ended: store.Index<Moment> }

WorkerIndexes is store.Indexes<WorkerName, Worker> {
  fn add_keys(edit self, _name: WorkerName, worker: Worker) { @last_ended.add(worker.last_ended) }
}

pub type Workers {
  pub readonly last_confirmed: Moment = Moment.epoch(),  // When any of them last confirmed a batch.
  pub readonly by_name: store.Table<WorkerName, Worker, store.InMemory, WorkerIndexes> =
    store.Table(),
  // For `bar_length` after `barred_since`, no failing worker gets a probe or a check.
  barred_since: Moment = Moment.epoch(),
  bar_length: Duration = 0s,
}

pub Workers is store.Tables

pub fn Workers.new() -> Workers { Workers {} }

pub fn Workers.get(self, name: WorkerName) -> Worker { @by_name.get(name) else Worker {} }

// Returns the workers that have ended a batch since then.
pub fn Workers.seen_since(self, since: Moment) -> List<WorkerName> {
  @by_name.all_by(it => it.last_ended).from(since).keys()
}

// Takes in that the messages of these lost batches have now been confirmed.
pub fn Workers.blame(edit self, losses: [Delivery]) {
  claim @differ_only_in_blame(old self)

  for lost in losses {
    invariant @differ_only_in_blame(old self)

    var worker = @by_name.get(lost.worker) else continue
    if lost.batch < worker.last_new_work { continue }
    worker.good_batches_lost += 1
    @by_name.put(lost.worker, worker)
  }
}

pub spec fn Workers.differ_only_in_blame(self, was: Workers) -> Bool {
  every name: WorkerName {
    if @by_name.row(name) is some(row) {
      was.by_name.row(name) is some(earlier)
        and row == Worker { ..earlier, good_batches_lost: row.good_batches_lost }
    }
  }
}

pub fn Workers.bars_failing(self, now: Moment) -> Bool {
  not waits.has_passed(@bar_length, @barred_since, now)
}

// Machines that hang could take turns at filling the allotment. So all of them have to leave it to
// the others, for as long as any one has just held it.
pub fn Workers.bar_failing(edit self, held: Duration, now: Moment) {
  if @bars_failing(now) and now + held <= @barred_since + @bar_length { return }
  @barred_since = now
  @bar_length = held
}

pub fn Workers.put(edit self, name: WorkerName, take worker: Worker) {
  claim every each: WorkerName {
    if @by_name.row(each) is some(row) {
      row == if each == name { old worker } else { (old @by_name).row(each) }
    }
  }

  if @by_name.size() >= max_remembered and not @by_name.has(name) {
    for quietest in @by_name.all_by(it => it.last_ended).limit(1).keys() {
      @by_name.remove(quietest)
    }
  }

  if worker.is_healthy() { @last_confirmed = worker.last_ended }
  @by_name.put(name, worker)
}
