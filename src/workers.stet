// The workers that the server remembers. health.stet judges them.
import server/store
import ./batches { Delivery }
import ./health { Worker }
import ./ids { WorkerName }
import ./waits

// Beyond this, the worker that has been quiet longest is forgotten.
const max_remembered = 10_000

data WorkerIndexes { last_ended: store.Index<Moment> }

WorkerIndexes is store.Indexes<WorkerName, Worker> {
  fn add_keys(edit self, _name: WorkerName, worker: Worker) { @last_ended.add(worker.last_ended) }
}

pub type Workers {
  pub readonly last_confirmed: Moment = Moment.epoch(),  // When any of them last confirmed a batch.
  pub readonly by_name: store.Table<WorkerName, Worker, store.InMemory, WorkerIndexes> =
    store.Table(),
  // For `bar_length` after `barred_since`, no failing worker gets a probe or a check.
  barred_since: Moment = Moment.epoch(),
  bar_length: Duration = 0s,
}

pub Workers is store.Tables

pub fn Workers.new() -> Workers { Workers {} }

pub fn Workers.get(self, name: WorkerName) -> Worker { @by_name.get(name) else Worker {} }

// Returns the workers that have ended a batch since then.
pub fn Workers.seen_since(self, since: Moment) -> List<WorkerName> {
  @by_name.all_by(it => it.last_ended).from(since).keys()
}

// Takes in that the messages of these lost batches have now been confirmed.
pub fn Workers.blame(edit self, losses: [Delivery]) {
  claim @differ_only_in_blame(old self)

  for lost in losses {
    var worker = @by_name.get(lost.worker) else continue
    if lost.batch < worker.last_new_work { continue }
    worker.good_batches_lost += 1
    @by_name.put(lost.worker, worker)
  }
}

pub spec fn Workers.differ_only_in_blame(self, was: Workers) -> Bool {
  every name: WorkerName {
    if @by_name.row(name) is some(row) {
      was.by_name.row(name) is some(earlier)
        and row == Worker { ..earlier, good_batches_lost: row.good_batches_lost }
    }
  }
}

pub fn Workers.bars_failing(self, now: Moment) -> Bool {
  not waits.has_passed(@bar_length, @barred_since, now)
}

// Machines that hang could take turns at filling the allotment. So all of them have to leave it to
// the others, for as long as any one has just held it.
pub fn Workers.bar_failing(edit self, held: Duration, now: Moment) {
  if @bars_failing(now) and now + held <= @barred_since + @bar_length { return }
  @barred_since = now
  @bar_length = held
}

pub fn Workers.put(edit self, name: WorkerName, take worker: Worker) {
  claim every each: WorkerName {
    if @by_name.row(each) is some(row) {
      row == if each == name { old worker } else { (old @by_name).row(each) }
    }
  }

  if @by_name.size() >= max_remembered and not @by_name.has(name) {
    for quietest in @by_name.all_by(it => it.last_ended).limit(1).keys() {
      @by_name.remove(quietest)
    }
  }

  if worker.confirmed_last_batch() { @last_confirmed = worker.last_ended }
  @by_name.put(name, worker)
}
