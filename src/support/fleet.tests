// Simulates a whole fleet of workers, a tick at a time. The rules in NOTES.md are judged from what
// the workers were sent and what became of them, and not from the server's own records.
import random
import /src/batches { Outcome }
import /src/dispatch
import /src/ids { BatchId, CaseId, MessageId, MessageKey, WorkerName }
import /src/intake
import /src/messages { Arrival, Body }
import /src/policy { Allotment, Policy }
import /src/reports
import /src/settle
import /src/state { State }
import /src/verdicts { Disposal }

pub type Nature =
  | sound  // Only poison crashes it.
  | dead   // It loses every batch.
  | small  // It also loses any batch of more than three messages.
  | flaky  // It also loses one batch in four, at random.
  | stuck  // It also loses any batch with a message that wasn't confirmed before.

// The first `harmless` of its messages are padding. A worker can't see how many that is, so the
// number is the server's, and `take_job` checks that they really are harmless.
pub data Job {
  batch: BatchId,
  sent: Moment,
  messages: List<Int>,
  harmless: Size,
  is_investigation: Bool,
}

fn Job.held(self) -> List<Int> { @messages[@harmless..] }

pub data EndedJob { job: Job, worker: WorkerName, outcome: Outcome, ended: Moment }

pub data Machine {
  name: WorkerName,
  nature: Nature,
  pace: Duration = 0s,  // It holds each batch for at least this long.
  job: Job? = none,
  log: List<EndedJob> = [],
}

pub data Fleet {
  state: State,
  rng: random.Rng,
  machines: List<Machine>,
  poisons: List<List<Int>>,  // A batch that holds all of any one of these is lost.
  asked_for: Allotment,
  allotment: Allotment,  // It falls to `asked_for` as investigations end.
  now: Moment = Moment.epoch() + 24h,
  tick: Duration = 1s,  // One machine acts in each.
  has_restarts: Bool = true,
  has_outage: Bool = false,  // If so, any message that wasn't confirmed before crashes any machine.
  outages: Int = 0,
  added: Int = 0,
  fresh: Set<Int> = Set(),  // The messages that haven't been replaced, or in any batch that ended.
  file_count: Size = 0,     // If there are any, most messages are about one of them, at random.
  keys: Map<Int, MessageKey> = Map(),
  newest: Map<MessageKey, Int> = Map(),
  replaced: Set<Int> = Set(),
  replaced_in_quarantine: Set<Int> = Set(),
  turns: Map<Int, Int> = Map(),  // Each message's place in line.
  trials: Set<BatchId> = Set(),
  confirmed: Set<Int> = Set(),
  discarded: Set<Int> = Set(),
  quarantines_ended: Int = 0,
  log: List<EndedJob> = [],
  // Where in `log` each message was held, since it was put or last released.
  trails: Map<Int, List<Size>> = Map(),
}

pub fn Fleet.new(
  seed: Int,
  policy: Policy,
  natures: [Nature],
  take poisons: List<List<Int>>,
) -> Fleet {
  machines = List.filled_by(natures.size, i => Machine { name: "m{i}", nature: natures[i] })
  (asked_for, allotment) = (policy.investigators, policy.investigators)
  Fleet { state: State { policy }, rng: random.new(seed), machines, poisons, asked_for, allotment }
}

// ## Producers

fn body_of(id: Int) -> Body { Body { bytes: Frozen.of(concat(["file {id}"])) } }

pub fn Fleet.put(edit self, count: Size) {
  arrivals = List.filled_by(count, _ => @next_arrival())
  _ = intake.accept(edit @state, arrivals)
}

pub fn Fleet.put_sixty(edit self) {
  for _ in 0..3 {
    @put(20)
    @run(10)
  }
}

fn Fleet.next_arrival(edit self) -> Arrival {
  @added += 1
  @fresh.add(@added)
  @turns[@added] = @added
  if @file_count == 0 or @rng.below(4) == 0 { return Arrival { body: body_of(@added) } }

  key: MessageKey = "file{@rng.below(@file_count)}"
  if @newest.get(key) is some(older) {
    @replaced.add(older)
    if @quarantined().any(group => group.has(older)) { @replaced_in_quarantine.add(older) }
    if @fresh.swap_remove(older) and not @is_out(older) { @turns[@added] = @turns[older] }
  }

  @keys[@added] = key
  @newest[key] = @added
  Arrival { key, body: body_of(@added) }
}

// ## Handing out and ending batches

fn Fleet.is_out(self, id: Int) -> Bool {
  @machines.any(it => it.job is some(job) and not job.is_investigation and job.messages.has(id))
}

fn Fleet.has_older_out(self, id: Int) -> Bool {
  key = @keys.get(id) else return false
  @jobs().any(job => job.messages.any(other => other < id and @keys.get(other) == key))
}

// The healthy work, in the order that it should go out.
fn Fleet.line(self) -> List<Int> {
  @fresh.keys().filter(id => not @is_out(id) and not @has_older_out(id)).sorted_by(id => @turns[id])
}

fn Fleet.jobs(self) -> List<Job> { @machines.filter_map(machine => machine.job) }

pub fn Fleet.take_job(edit self, at: Size) {
  line = @line()
  shipment = dispatch.assign(edit @state, @machines[at].name, @now) else {
    // Rule 4: a worker in good standing is never left idle while there's fresh work.
    expect line.is_empty() or @machines[at].log.last()?.outcome == :lost
    return
  }

  messages = shipment.messages.map(((id, _)) => Int(id))
  expect 1 <= messages.size <= @state.policy.batch_size and Set.of(messages).size == messages.size
  expect not messages.any(id => @state.messages.places.get(MessageId(id)) is some(:quarantined(_)))
  expect shipment.messages.all(((id, body)) => body == body_of(Int(id)))

  // Whatever is sent as harmless was confirmed in one batch, and nothing else is sent once it's
  // done.
  harmless = @state.batch_of(@machines[at].name)?.harmless.size else panic("it has a batch")
  job = Job {
    batch: shipment.id,
    sent: @now,
    messages,
    harmless,
    is_investigation: not messages.any(id => @fresh.has(id)),
  }

  expect @were_confirmed_together(messages[..harmless])
  expect job.held().all(id => @state.messages.places.has(MessageId(id)))
  expect not messages.any(id => @discarded.has(id))

  // Rule 4: fresh work goes out by itself, at full size.
  if not job.is_investigation {
    expect messages == line.first_items(@state.policy.batch_size)
  }

  // Rule 9.
  expect not messages.any(id => @replaced.has(id) or @has_older_out(id))

  if @state.batch_of(@machines[at].name)?.purpose is some(:probe(id)) {
    @check_pace(id)
    if @state.docket.case(id).stage is :trial { @trials.add(job.batch) }
  }

  // Rule 3.
  @machines[at].job = job
  expect @investigations() <= @allotment
  if job.is_investigation { expect @investigations() <= @asked_for }
}

pub fn Fleet.investigations(self) -> Size { @jobs().count(job => job.is_investigation) }

pub fn Fleet.ask_for_allotment(edit self, wanted: Allotment) {
  @state.ask_for_allotment(wanted)
  @asked_for = wanted
  @allotment = max(@allotment, wanted)
}

fn Fleet.check_allotment(edit self) {
  while @allotment > @asked_for and @allotment > @investigations() { @allotment -= 1 }
  expect @state.allotment() == @allotment
}

// While no ordinary batch is being confirmed, a trial is repeated only on the schedule.
fn Fleet.check_pace(self, id: CaseId) {
  case = @state.docket.case(id)
  trials = case.history.filter(it => it.kind is :trial and it.size == case.members.size)
  latest = trials.last() else return
  trial = @log.last_where(it => it.job.batch == latest.batch) else panic("it was sent")
  ordinary = @log.last_where(it => it.outcome is :confirmed and not it.job.is_investigation)
  if @state.policy.trust_checks or (ordinary is some(it) and it.ended > trial.job.sent) { return }
  expect @now - trial.ended >= ([40s, 320s, 2_560s, 20_480s].get(trials.size - 1) else 24h)
}

fn Fleet.were_confirmed_together(self, ids: [Int]) -> Bool {
  first = ids.first() else return true
  (@trails.get(first) else []).any(at => {
    @log[at].outcome is :confirmed and ids.all(id => @log[at].job.messages.has(id))
  })
}

pub fn Fleet.end_job(edit self, at: Size, job: Job) {
  is_poisoned = @poisons.any(poison => poison.all(id => job.messages.has(id)))
  has_new_work = not @confirmed.has_all(Set.of(job.messages))
  breaks_down = match @machines[at].nature {
    :sound => false
    :dead => true
    :small => job.messages.size > 3
    :flaky => @rng.below(4) == 0
    :stuck => has_new_work
  }

  meets_outage = @has_outage and has_new_work
  outcome: Outcome = if is_poisoned or breaks_down or meets_outage { :lost } else { :confirmed }
  if outcome is :confirmed { @confirmed.extend(job.held()) }
  for id in job.held() {
    @fresh.swap_remove(id)
    @trails.get_or_insert(id, []).push(@log.size)
  }

  ended = EndedJob { job, worker: @machines[at].name, outcome, ended: @now }
  @log.push(ended)
  @machines[at].job = none
  @machines[at].log.push(ended)
  settle.end_batch(edit @state, @machines[at].name, outcome, @now)
}

// An operator ends the oldest quarantine, if there is one.
pub fn Fleet.end_quarantine(edit self, disposal: Disposal) {
  [(case, verdict), ..] = @state.verdicts.all().to_list()[..] else return
  expect settle.end_quarantine(edit @state, case, disposal)
  @quarantines_ended += 1
  for id in verdict.case.members.map(id => Int(id)) {
    @confirmed.swap_remove(id)
    @trails.swap_remove(id)
    match disposal {
      :release => if not @replaced.has(id) { @fresh.add(id) }
      :discard => @discarded.add(id)
    }
  }
}

fn Fleet.restart_server(edit self) {
  for name in @state.busy_workers() { settle.take_back(edit @state, name, @now) }
  for edit machine in @machines { machine.job = none }
}

// ## Running

pub fn Fleet.run(edit self, ticks: Int) {
  for _ in 0..ticks {
    @now += @tick
    at = @rng.below(@machines.size)
    match @machines[at].job {
      some(job) => if @now - job.sent >= @machines[at].pace { @end_job(at, job) }
      none => @take_job(at)
    }

    if @has_restarts and @rng.below(200) == 0 { @restart_server() }
    @check_allotment()
  }

  @check_findings()
}

// Fails the test if that takes too long. `traffic` more messages arrive every 100 ticks.
pub fn Fleet.run_until(edit self, traffic: Size, is_done: fn(Fleet) -> Bool) {
  for _ in 0..200 {
    @put(traffic)
    @run(100)
    if is_done(self) { return }
  }

  panic("the queue never settled")
}

// Runs until nothing is ready, out or suspect.
pub fn Fleet.run_until_settled(edit self, traffic: Size = 0) {
  @run_until(
    traffic,
    fleet => fleet.state.messages.places.size() == fleet.quarantined().sum(group => group.size),
  )
}

// The least traffic that gets poison quarantined.
pub fn Fleet.needed_traffic(self) -> Size {
  if @state.policy.trust_checks { 0 } else { 1 }
}

pub fn Fleet.is_all_work_done(self) -> Bool {
  quarantined = @quarantined()
  List.filled_by(@added, i => i + 1).all(id => @confirmed.has(id) or quarantined.has([id]))
}

pub fn Fleet.is_called_healthy(self, at: Size) -> Bool {
  listing = reports.answer(@state, :workers(none), @now)
  listing.contains("worker={@machines[at].name} health=healthy ")
}

pub fn Fleet.quarantined(self) -> List<List<Int>> {
  @state.verdicts.all().map(row => row.value().case.members.map(id => Int(id))).sorted()
}

// ## Judging what was found

// Returns a line like "9 strike=6,10" for each batch of just this group that it lost while it was
// otherwise healthy, as NOTES.md defines that.
fn Machine.losses_while_healthy(self, group: List<Int>, trust_checks: Bool) -> List<Text> {
  List.filled_by(max(@log.size - 2, 0), i => i + 1).filter_map(i => {
    if @log[i].outcome is :confirmed or @log[i].job.messages != group { return none }
    previous = @log[i - 1]
    next = try @log[i + 1..].first_where(it => {
      it.outcome is :lost or not it.job.is_investigation or trust_checks
    })

    if previous.outcome is :lost or next.outcome is :lost { return none }
    if not @log[..i].any(it => it.outcome is :confirmed and it.job.messages.size >= group.size) {
      return none
    }

    "{@log[i].job.batch} strike={previous.job.batch},{next.job.batch}"
  })
}

// Rule 6: HISTORY lists each batch that held any of the members, as its worker saw it. Returns the
// workers that it says gave a strike.
fn Fleet.check_history(self, case: CaseId, members: List<Int>) -> Set<WorkerName> {
  places = Set.of(members.flat_map(id => @trails.get(id) else [])).keys().sorted()
  reply = reports.answer(@state, :history(case), @now).utf8_lossy()
  lines = reply.lines()
  expect lines[0] == "OK {places.size}" and lines.size == 1 + places.size

  first_trial = places.size
    - lines.count(line => line.contains("kind=trial") and line.contains(" size={members.size} "))
  var witnesses = Set<WorkerName>()
  for i, at in places {
    EndedJob { job, worker, outcome, ended } = @log[at]
    held = job.held().filter(id => members.has(id)).map(id => "{id}").join(",")
    (line, strike) = lines[1 + i].cut_text(" strike=")
    has_lapsed =
      @trials.has(job.batch) and job.messages.any(id => @replaced.has(id) and not members.has(id))
    kind = if i == 0 {
      "ordinary"
    } else if i >= first_trial or has_lapsed {
      "trial"
    } else {
      "probe"
    }

    expect job.is_investigation == (i > 0)
    expect if kind == "trial" and not has_lapsed { job.messages == members } else { strike is none }
    expect line
      == "batch={job.batch} ended={ended} worker={worker} kind={kind}"
        + " outcome={outcome.name} size={job.messages.size} harmless={job.harmless} held={held}"

    if strike is some(neighbors) {
      machine = @machines.first_where(it => it.name == worker) else panic("it's in the fleet")
      expect machine.losses_while_healthy(members, @state.policy.trust_checks)
        .has("{job.batch} strike={neighbors}")
      expect witnesses.add(worker)
    }
  }

  witnesses
}

fn Fleet.check_findings(self) {
  // Rule 1.
  for group in @quarantined() {
    witnesses = @machines.count(
      machine => not machine.losses_while_healthy(group, @state.policy.trust_checks).is_empty()
    )
    expect witnesses >= @state.policy.retries
  }

  for (id, verdict) in @state.verdicts.all().to_list() {
    members = verdict.case.members.map(member => Int(member))
    expect @check_history(id, members).size >= @state.policy.retries
  }

  var open_cases = Map<CaseId, List<Int>>()
  for (id, place) in @state.messages.places.all().to_list() {
    expect @state.messages.body(id) == body_of(Int(id))  // Rule 5.
    if place is :suspect(case) { open_cases.get_or_insert(case, []).push(Int(id)) }
  }

  expect open_cases.size == @state.docket.size()
  for id, members in open_cases {
    as_sent = members.sorted_by(member => @turns[member])
    expect @check_history(id, as_sent).size == @state.docket.case(id).strikes.size
  }

  // Rule 2. To lose an innocent message alone and then look healthy, a machine has to be flaky, or
  // else an outage has to end just then. Or its checks are trusted, though it skips them.
  skippers = if @state.policy.trust_checks { @machines.count(it => it.nature is :stuck) } else { 0 }
  excuses = @machines.count(machine => machine.nature is :flaky) + @outages + skippers
  for id in 1..=@added {
    is_innocent = not @poisons.any(poison => poison.has(id))
    match @state.messages.places.get(MessageId(id)) {
      none => expect @confirmed.has(id) or @discarded.has(id) or @replaced.has(id)  // Rule 5.
      some(:suspect(case)) if is_innocent => expect @state.docket.case(case).strikes.size <= excuses
      some(:quarantined(_)) if is_innocent => expect excuses >= @state.policy.retries
      else => {}
    }
  }

  // That goes for what's left of a combination, too.
  for id, members in open_cases {
    is_guilty = @poisons.any(poison => poison.all(member => members.has(member)))
    expect is_guilty or @state.docket.case(id).strikes.size <= excuses
  }

  @check_keys()
}

fn Fleet.check_keys(self) {
  messages = @state.messages
  for id, _ in @keys {
    place = messages.places.get(MessageId(id))
    expect (place is some(:waiting)) == (@fresh.has(id) and @has_older_out(id))
    if not @replaced.has(id) { continue }

    // A replaced message is done as soon as it can be.
    expect match place {
      none => true
      some(:out) => @is_out(id)
      some(:suspect(case)) =>
        @state.investigating.all().values().any(batch => batch.purpose == :probe(case))
      some(:quarantined(_)) => @replaced_in_quarantine.has(id)
      else => false
    }
  }

  // Keys are remembered only for the messages that the server holds, or has out.
  sent = @jobs().flat_map(job => job.messages).filter(id => @keys.has(id))
  kept = @keys.keys().filter(id => messages.bodies.has(MessageId(id)) or sent.has(id))
  expect messages.versions.by_id.all().keys() == kept.map(id => MessageId(id))
  expect messages.versions.newest.size() == kept.count(id => not @replaced.has(id))
  expect messages.versions.holders.size() == sent.size
}
