// Runs whole fleets against the queue, a tick at a time. The rules in NOTES.md are judged from
// what the workers were sent and what became of them, and not from the server's own records.
import random
import ./batches { Outcome }
import ./ids { CaseId, MessageKey }
import ./messages { Arrival }
import ./intake
import ./policy { Allotment, Policy }
import ./reports
import ./settle
import ./verdicts { Disposal }

type Nature =
  | sound  // Only poison crashes it.
  | dead   // It loses every batch.
  | small  // It also loses any batch of more than three messages.
  | flaky  // It also loses one batch in four, at random.
  | stuck  // It also loses any batch with a message that wasn't confirmed before.

// The first `harmless` of its messages are padding. A worker can't see how many that is, so the
// number is the server's, and `take_job` checks that they really are harmless.
data Job {
  batch: BatchId,
  sent: Moment,
  messages: List<Int>,
  harmless: Size,
  is_investigation: Bool,
}

fn Job.held(self) -> List<Int> { @messages[@harmless..] }

data EndedJob { job: Job, worker: WorkerName, outcome: Outcome, ended: Moment }

data Machine {
  name: WorkerName,
  nature: Nature,
  pace: Duration = 0s,  // It holds each batch for at least this long.
  job: Job? = none,
  log: List<EndedJob> = [],
}

type Fleet {
  state: State,
  rng: random.Rng,
  machines: List<Machine>,
  poisons: List<List<Int>>,  // A batch that holds all of any one of these is lost.
  asked_for: Allotment,
  allotment: Allotment,  // It falls to `asked_for` as investigations end.
  now: Moment = Moment.epoch() + 24h,
  tick: Duration = 1s,  // One machine acts in each.
  has_restarts: Bool = true,
  has_outage: Bool = false,  // If so, any message that wasn't confirmed before crashes any machine.
  outages: Int = 0,
  added: Int = 0,
  fresh: Set<Int> = Set(),  // The messages that haven't been replaced, or in any batch that ended.
  file_count: Size = 0,     // If there are any, most messages are about one of them, at random.
  keys: Map<Int, MessageKey> = Map(),
  newest: Map<MessageKey, Int> = Map(),
  replaced: Set<Int> = Set(),
  replaced_in_quarantine: Set<Int> = Set(),
  turns: Map<Int, Int> = Map(),  // Each message's place in line.
  trials: Set<BatchId> = Set(),
  confirmed: Set<Int> = Set(),
  discarded: Set<Int> = Set(),
  quarantines_ended: Int = 0,
  log: List<EndedJob> = [],
  // Where in `log` each message was held, since it was put or last released.
  trails: Map<Int, List<Size>> = Map(),
}

fn Fleet.new(seed: Int, policy: Policy, natures: [Nature], take poisons: List<List<Int>>) -> Fleet {
  machines = List.filled_by(natures.size, i => Machine { name: "m{i}", nature: natures[i] })
  (asked_for, allotment) = (policy.investigators, policy.investigators)
  Fleet { state: State { policy }, rng: random.new(seed), machines, poisons, asked_for, allotment }
}

fn body_of(id: Int) -> Body { Body { bytes: Frozen.of(concat(["file {id}"])) } }

fn Fleet.put(edit self, count: Size) {
  arrivals = List.filled_by(count, _ => @next_arrival())
  _ = intake.accept(edit @state, arrivals)
}

fn Fleet.next_arrival(edit self) -> Arrival {
  @added += 1
  @fresh.add(@added)
  @turns[@added] = @added
  if @file_count == 0 or @rng.below(4) == 0 { return Arrival { body: body_of(@added) } }

  key: MessageKey = "file{@rng.below(@file_count)}"
  if @newest.get(key) is some(older) {
    @replaced.add(older)
    if @quarantined().any(group => group.has(older)) { @replaced_in_quarantine.add(older) }
    if @fresh.swap_remove(older) and not @is_out(older) { @turns[@added] = @turns[older] }
  }

  @keys[@added] = key
  @newest[key] = @added
  Arrival { key, body: body_of(@added) }
}

fn Fleet.is_out(self, id: Int) -> Bool {
  @machines.any(it => it.job is some(job) and not job.is_investigation and job.messages.has(id))
}

fn Fleet.has_older_out(self, id: Int) -> Bool {
  key = @keys.get(id) else return false
  @jobs().any(job => job.messages.any(other => other < id and @keys.get(other) == key))
}

// The healthy work, in the order that it should go out.
fn Fleet.line(self) -> List<Int> {
  @fresh.keys().filter(id => not @is_out(id) and not @has_older_out(id)).sorted_by(id => @turns[id])
}

fn Fleet.jobs(self) -> List<Job> { @machines.filter_map(machine => machine.job) }

fn Fleet.take_job(edit self, at: Size) {
  line = @line()
  shipment = assign(edit @state, @machines[at].name, @now) else {
    // Rule 4: a worker in good standing is never left idle while there's fresh work.
    expect line.is_empty() or @machines[at].log.last()?.outcome == :lost
    return
  }

  messages = shipment.messages.map(((id, _)) => Int(id))
  expect 1 <= messages.size <= @state.policy.batch_size and Set.of(messages).size == messages.size
  expect not messages.any(id => @state.messages.places.get(MessageId(id)) is some(:quarantined(_)))
  expect shipment.messages.all(((id, body)) => body == body_of(Int(id)))

  // Whatever is sent as harmless was confirmed in one batch, and nothing else is sent once it's
  // done.
  harmless = @state.batch_of(@machines[at].name)?.harmless.size else panic("it has a batch")
  job = Job {
    batch: shipment.id,
    sent: @now,
    messages,
    harmless,
    is_investigation: not messages.any(id => @fresh.has(id)),
  }

  expect @were_confirmed_together(messages[..harmless])
  expect job.held().all(id => @state.messages.places.has(MessageId(id)))
  expect not messages.any(id => @discarded.has(id))

  // Rule 4: fresh work goes out by itself, at full size.
  if not job.is_investigation {
    expect messages == line.first_items(@state.policy.batch_size)
  }

  // Rule 9.
  expect not messages.any(id => @replaced.has(id) or @has_older_out(id))

  if @state.batch_of(@machines[at].name)?.purpose is some(:probe(id)) {
    @check_pace(id)
    if @state.docket.case(id).stage is :trial { @trials.add(job.batch) }
  }

  // Rule 3.
  @machines[at].job = job
  expect @investigations() <= @allotment
  if job.is_investigation { expect @investigations() <= @asked_for }
}

fn Fleet.investigations(self) -> Size { @jobs().count(job => job.is_investigation) }

fn Fleet.ask_for_allotment(edit self, wanted: Allotment) {
  @state.ask_for_allotment(wanted)
  @asked_for = wanted
  @allotment = max(@allotment, wanted)
}

fn Fleet.check_allotment(edit self) {
  while @allotment > @asked_for and @allotment > @investigations() { @allotment -= 1 }
  expect @state.allotment() == @allotment
}

// While no ordinary batch is being confirmed, a trial is repeated only on the schedule.
fn Fleet.check_pace(self, id: CaseId) {
  case = @state.docket.case(id)
  trials = case.history.filter(it => it.kind is :trial and it.size == case.members.size)
  latest = trials.last() else return
  trial = @log.last_where(it => it.job.batch == latest.batch) else panic("it was sent")
  ordinary = @log.last_where(it => it.outcome is :confirmed and not it.job.is_investigation)
  if @state.policy.trust_checks or (ordinary is some(it) and it.ended > trial.job.sent) { return }
  expect @now - trial.ended >= ([40s, 320s, 2_560s, 20_480s].get(trials.size - 1) else 24h)
}

fn Fleet.were_confirmed_together(self, ids: [Int]) -> Bool {
  first = ids.first() else return true
  (@trails.get(first) else []).any(at => {
    @log[at].outcome is :confirmed and ids.all(id => @log[at].job.messages.has(id))
  })
}

fn Fleet.end_job(edit self, at: Size, job: Job) {
  is_poisoned = @poisons.any(poison => poison.all(id => job.messages.has(id)))
  has_new_work = not @confirmed.has_all(Set.of(job.messages))
  breaks_down = match @machines[at].nature {
    :sound => false
    :dead => true
    :small => job.messages.size > 3
    :flaky => @rng.below(4) == 0
    :stuck => has_new_work
  }

  meets_outage = @has_outage and has_new_work
  outcome: Outcome = if is_poisoned or breaks_down or meets_outage { :lost } else { :confirmed }
  if outcome is :confirmed { @confirmed.extend(job.held()) }
  for id in job.held() {
    @fresh.swap_remove(id)
    @trails.get_or_insert(id, []).push(@log.size)
  }

  ended = EndedJob { job, worker: @machines[at].name, outcome, ended: @now }
  @log.push(ended)
  @machines[at].job = none
  @machines[at].log.push(ended)
  settle.end_batch(edit @state, @machines[at].name, outcome, @now)
}

// An operator ends the oldest quarantine, if there is one.
fn Fleet.end_quarantine(edit self, disposal: Disposal) {
  [(case, verdict), ..] = @state.verdicts.all().to_list()[..] else return
  expect settle.end_quarantine(edit @state, case, disposal)
  @quarantines_ended += 1
  for id in verdict.case.members.map(id => Int(id)) {
    @confirmed.swap_remove(id)
    @trails.swap_remove(id)
    match disposal {
      :release => if not @replaced.has(id) { @fresh.add(id) }
      :discard => @discarded.add(id)
    }
  }
}

fn Fleet.restart_server(edit self) {
  for name in @state.busy_workers() { settle.take_back(edit @state, name, @now) }
  for edit machine in @machines { machine.job = none }
}

fn Fleet.run(edit self, ticks: Int) {
  for _ in 0..ticks {
    @now += @tick
    at = @rng.below(@machines.size)
    match @machines[at].job {
      some(job) => if @now - job.sent >= @machines[at].pace { @end_job(at, job) }
      none => @take_job(at)
    }

    if @has_restarts and @rng.below(200) == 0 { @restart_server() }
    @check_allotment()
  }

  @check_findings()
}

// Fails the test if that takes too long. `traffic` more messages arrive every 100 ticks.
fn Fleet.run_until(edit self, traffic: Size, is_done: fn(Fleet) -> Bool) {
  for _ in 0..200 {
    @put(traffic)
    @run(100)
    if is_done(self) { return }
  }

  panic("the queue never settled")
}

// Runs until nothing is ready, out or suspect.
fn Fleet.run_until_settled(edit self, traffic: Size = 0) {
  @run_until(
    traffic,
    fleet => fleet.state.messages.places.size() == fleet.quarantined().sum(group => group.size),
  )
}

// The least traffic that gets poison quarantined.
fn Fleet.needed_traffic(self) -> Size {
  if @state.policy.trust_checks { 0 } else { 1 }
}

fn Fleet.is_all_work_done(self) -> Bool {
  quarantined = @quarantined()
  List.filled_by(@added, i => i + 1).all(id => @confirmed.has(id) or quarantined.has([id]))
}

fn Fleet.quarantined(self) -> List<List<Int>> {
  @state.verdicts.all().map(row => row.value().case.members.map(id => Int(id))).sorted()
}

// Returns a line like "9 strike=6,10" for each batch of just this group that it lost while it was
// otherwise healthy, as NOTES.md defines that.
fn Machine.losses_while_healthy(self, group: List<Int>, trust_checks: Bool) -> List<Text> {
  List.filled_by(max(@log.size - 2, 0), i => i + 1).filter_map(i => {
    if @log[i].outcome is :confirmed or @log[i].job.messages != group { return none }
    previous = @log[i - 1]
    next = try @log[i + 1..].first_where(it => {
      it.outcome is :lost or not it.job.is_investigation or trust_checks
    })

    if previous.outcome is :lost or next.outcome is :lost { return none }
    if not @log[..i].any(it => it.outcome is :confirmed and it.job.messages.size >= group.size) {
      return none
    }

    "{@log[i].job.batch} strike={previous.job.batch},{next.job.batch}"
  })
}

// Rule 6: HISTORY lists each batch that held any of the members, as its worker saw it. Returns the
// workers that it says gave a strike.
fn Fleet.check_history(self, case: CaseId, members: List<Int>) -> Set<WorkerName> {
  places = Set.of(members.flat_map(id => @trails.get(id) else [])).keys().sorted()
  reply = reports.answer(@state, :history(case), @now).utf8_lossy()
  lines = reply.lines()
  expect lines[0] == "OK {places.size}" and lines.size == 1 + places.size

  first_trial = places.size
    - lines.count(line => line.contains("kind=trial") and line.contains(" size={members.size} "))
  var witnesses = Set<WorkerName>()
  for i, at in places {
    EndedJob { job, worker, outcome, ended } = @log[at]
    held = job.held().filter(id => members.has(id)).map(id => "{id}").join(",")
    (line, strike) = lines[1 + i].cut_text(" strike=")
    has_lapsed =
      @trials.has(job.batch) and job.messages.any(id => @replaced.has(id) and not members.has(id))
    kind = if i == 0 {
      "ordinary"
    } else if i >= first_trial or has_lapsed {
      "trial"
    } else {
      "probe"
    }

    expect job.is_investigation == (i > 0)
    expect if kind == "trial" and not has_lapsed { job.messages == members } else { strike is none }
    expect line
      == "batch={job.batch} ended={ended} worker={worker} kind={kind}"
        + " outcome={outcome.name} size={job.messages.size} harmless={job.harmless} held={held}"

    if strike is some(neighbors) {
      machine = @machines.first_where(it => it.name == worker) else panic("it's in the fleet")
      expect machine.losses_while_healthy(members, @state.policy.trust_checks)
        .has("{job.batch} strike={neighbors}")
      expect witnesses.add(worker)
    }
  }

  witnesses
}

fn Fleet.check_findings(self) {
  // Rule 1.
  for group in @quarantined() {
    witnesses = @machines.count(
      machine => not machine.losses_while_healthy(group, @state.policy.trust_checks).is_empty()
    )
    expect witnesses >= @state.policy.retries
  }

  for (id, verdict) in @state.verdicts.all().to_list() {
    members = verdict.case.members.map(member => Int(member))
    expect @check_history(id, members).size >= @state.policy.retries
  }

  var open_cases = Map<CaseId, List<Int>>()
  for (id, place) in @state.messages.places.all().to_list() {
    expect @state.messages.body(id) == body_of(Int(id))  // Rule 5.
    if place is :suspect(case) { open_cases.get_or_insert(case, []).push(Int(id)) }
  }

  expect open_cases.size == @state.docket.size()
  for id, members in open_cases {
    as_sent = members.sorted_by(member => @turns[member])
    expect @check_history(id, as_sent).size == @state.docket.case(id).strikes.size
  }

  // Rule 2. To lose an innocent message alone and then look healthy, a machine has to be flaky, or
  // else an outage has to end just then. Or its checks are trusted, though it skips them.
  skippers = if @state.policy.trust_checks { @machines.count(it => it.nature is :stuck) } else { 0 }
  excuses = @machines.count(machine => machine.nature is :flaky) + @outages + skippers
  for id in 1..=@added {
    is_innocent = not @poisons.any(poison => poison.has(id))
    match @state.messages.places.get(MessageId(id)) {
      none => expect @confirmed.has(id) or @discarded.has(id) or @replaced.has(id)  // Rule 5.
      some(:suspect(case)) if is_innocent => expect @state.docket.case(case).strikes.size <= excuses
      some(:quarantined(_)) if is_innocent => expect excuses >= @state.policy.retries
      else => {}
    }
  }

  // That goes for what's left of a combination, too.
  for id, members in open_cases {
    is_guilty = @poisons.any(poison => poison.all(member => members.has(member)))
    expect is_guilty or @state.docket.case(id).strikes.size <= excuses
  }

  @check_keys()
}

fn Fleet.check_keys(self) {
  messages = @state.messages
  for id, _ in @keys {
    place = messages.places.get(MessageId(id))
    expect (place is some(:waiting)) == (@fresh.has(id) and @has_older_out(id))
    if not @replaced.has(id) { continue }

    // A replaced message is done as soon as it can be.
    expect match place {
      none => true
      some(:out) => @is_out(id)
      some(:suspect(case)) =>
        @state.investigating.all().values().any(batch => batch.purpose == :probe(case))
      some(:quarantined(_)) => @replaced_in_quarantine.has(id)
      else => false
    }
  }

  // Keys are remembered only for the messages that the server holds, or has out.
  sent = @jobs().flat_map(job => job.messages).filter(id => @keys.has(id))
  kept = @keys.keys().filter(id => messages.bodies.has(MessageId(id)) or sent.has(id))
  expect messages.versions.by_id.all().keys() == kept.map(id => MessageId(id))
  expect messages.versions.newest.size() == kept.count(id => not @replaced.has(id))
  expect messages.versions.holders.size() == sent.size
}

type Seed = Int where 0 <= it < 1 << 30
type FewIds = List<Id> where 1 <= it.size <= 3
type Id = Int where 2 <= it <= 60  // Message 1 is always harmless.
type Few = Int where 1 <= it <= 3

test "in any fleet with enough sound machines, the rules hold and all poison is found" (
  seed: Seed,
  others: List<Nature>,
  groups: List<FewIds>,
  investigators: Few,
  batch_scale: Few,
  is_strict: Bool,
  trust_checks: Bool,
) {
  retries = if is_strict { 3 } else { 2 }
  policy = Policy { batch_size: batch_scale.pow(3), investigators, retries, trust_checks }
  poisons = groups.first_items(8).map(group => Set.of(group.map(id => Int(id))).keys().sorted())
  find_all_poison(seed, policy, List.filled(retries, Nature.sound) + others.first_items(4), poisons)
}

// This looks after every second, since most cases don't last long.
test "the rules hold throughout, while an operator releases and discards what's found" (
  seed: Seed,
  others: List<Nature>,
  investigators: Few,
  trust_checks: Bool,
) {
  natures = List.filled(2, Nature.sound) + others.first_items(2)
  poisons: List<List<Int>> = [[1, 3], [6], [9, 10, 12]]
  var fleet = Fleet(seed, Policy { batch_size: 4, investigators, trust_checks }, natures, poisons)
  fleet.put(4)
  for second in 1..=2_000 {
    if fleet.quarantines_ended == 4 { break }
    if second % 30 == 0 { fleet.put(4) }
    if fleet.rng.below(20) == 0 {
      fleet.end_quarantine(if fleet.rng.below(3) == 0 { :discard } else { :release })
    }

    fleet.run(1)
  }

  expect fleet.quarantines_ended > 0
}

test "the rules hold throughout, while files keep changing" (
  seed: Seed,
  others: List<Nature>,
  investigators: Few,
  scale: Few,
  trust_checks: Bool,
) {
  natures = List.filled(3, Nature.sound) + others.first_items(2)
  poisons: List<List<Int>> = [[5, 7], [10], [13, 14, 16], [22], [25, 26], [33, 36], [43]]
  var fleet = Fleet(seed, Policy { batch_size: 4, investigators, trust_checks }, natures, poisons)
  fleet.file_count = 4 * scale.pow(2)
  for edit machine in fleet.machines { machine.pace = 1s * fleet.rng.below(3).pow(3) }
  for _ in 0..30 {
    fleet.put(4)
    for _ in 0..fleet.rng.below(3).pow(7) { fleet.run(1) }
    if fleet.rng.below(4) == 0 {
      fleet.end_quarantine(if fleet.rng.below(3) == 0 { :discard } else { :release })
    }
  }

  fleet.run_until_settled(traffic: 4)
}

test "the rules hold throughout and poison is found, while the allotment keeps changing" (
  seed: Seed,
  others: List<Nature>,
  trust_checks: Bool,
) {
  natures = List.filled(5, Nature.sound) + others.first_items(2)
  poisons: List<List<Int>> = [[6], [10], [13, 15], [19], [22], [27], [33]]
  var fleet = Fleet(seed, Policy { batch_size: 4, trust_checks }, natures, poisons)
  for edit machine in fleet.machines { machine.pace = 1s * fleet.rng.below(3).pow(4) }
  fleet.put(36)
  for _ in 0..30 {
    fleet.ask_for_allotment(1 + fleet.rng.below(3).pow(2))
    fleet.put(1)
    fleet.run(fleet.rng.below(40))
  }

  fleet.run_until_settled(traffic: 4)
  expect poisons.all(poison => poison.size > 1 or fleet.quarantined().has(poison))
}

// Here message 22 once became the only harmless one, and then went into quarantine.
test "quarantining one pair leaves harmless messages for the trial of another" {
  var fleet = Fleet(
    1,
    Policy { batch_size: 8, trust_checks: true },
    [:sound, :sound, :dead],
    [[2, 4], [21, 22]],
  )
  fleet.put_sixty()
  fleet.run_until_settled()
  expect fleet.quarantined() == [[2, 4], [21, 22]]
}

// Here two small machines once struck messages 1, 2, 4 and 7, just for being four.
test "machines that can't handle a few messages don't make a combination of them" {
  policy = Policy { batch_size: 8, investigators: 3, retries: 3, trust_checks: each(true, false) }
  natures = List.filled(3, Nature.sound) + List.filled(4, Nature.small)
  find_all_poison(5_000_000, policy, natures, [[16], [20], [2, 8]])
}

fn Fleet.put_sixty(edit self) {
  for _ in 0..3 {
    @put(20)
    @run(10)
  }
}

fn find_all_poison(seed: Seed, policy: Policy, natures: [Nature], poisons: List<List<Int>>) {
  var fleet = Fleet(seed, policy, natures, poisons)
  fleet.put_sixty()
  fleet.run_until(fleet.needed_traffic(), it => it.is_all_work_done())
  expect poisons.all(poison => poison.size > 1 or fleet.quarantined().has(poison))

  // A combination's trial may need ordinary batches, on which the workers can show their capacity.
  fleet.run_until_settled(traffic: policy.batch_size)
}

test "a pair is found though one machine is dead" (seed: Seed) { find_pair_beside_dead(seed) }

// With this seed, the dead machine once lost a half, and so split the pair between two cases.
test "a dead machine doesn't mislead a case" { find_pair_beside_dead(961_902_265) }

fn find_pair_beside_dead(seed: Seed) {
  policy = Policy { batch_size: 32, trust_checks: each(true, false) }
  var fleet = Fleet(seed, policy, [:sound, :dead, :sound], [[40, 60]])
  fleet.put(32)
  fleet.run_until_settled()
  fleet.put(64)
  fleet.run_until_settled(fleet.needed_traffic())
  expect fleet.quarantined() == [[40, 60]]
}

test "a pair that's all the queue has held is quarantined once other pairs succeed" (seed: Seed) {
  var fleet = Fleet(seed, Policy { trust_checks: each(true, false) }, [:sound, :sound], [[1, 2]])
  fleet.put(2)
  fleet.run(1_000)
  expect fleet.is_all_work_done() and fleet.quarantined().is_empty()

  fleet.put(2)
  fleet.run_until_settled(fleet.needed_traffic())
  expect fleet.quarantined() == [[1, 2]]
}

test "one worker finishes all the innocent messages, and quarantines nothing" (seed: Seed) {
  var fleet =
    Fleet(seed, Policy { batch_size: 32, trust_checks: each(true, false) }, [:sound], [[1], [20]])
  fleet.put(64)
  fleet.run(1_500)
  expect fleet.confirmed.size == 62
  expect fleet.quarantined().is_empty()
}

test "while every machine is dead, nothing is quarantined, and afterward all is finished" (
  seed: Seed,
  trust_checks: Bool,
) {
  var fleet = Fleet(seed, Policy { batch_size: 4, trust_checks }, [:sound, :sound, :sound], [])
  fleet.put(20)
  fleet.run_until_settled()
  for edit machine in fleet.machines { machine.nature = :dead }
  fleet.put(6)
  fleet.run(2_000)
  for edit machine in fleet.machines { machine.nature = :sound }
  fleet.run_until_settled()
  expect fleet.confirmed.size == 26
}

test "a quiet queue finishes the companions of any number of poisons, and uses no retry" (
  seed: Seed,
  scale: Few,
) {
  poisons = List.filled_by(scale.pow(2), i => List.filled(1, 4 * (i + 1)))
  var fleet = Fleet(seed, Policy { batch_size: 4 }, [:sound, :sound, :sound], poisons)
  fleet.put(4 * poisons.size)
  fleet.run(2_000)
  expect fleet.confirmed.size == 3 * poisons.size
  expect fleet.state.docket.size() == poisons.size and fleet.state.docket.with_strikes(1) == []
}

type OutageSeconds = Int where 1 <= it <= 1_500

// `check_findings` lets an innocent message use one retry at most.
test "whenever an outage begins and however long it lasts, every good message is finished" (
  seed: Seed,
  length: OutageSeconds,
  scale: Few,
  investigators: Few,
) {
  natures = List.filled(2 * scale, Nature.sound)
  var fleet = Fleet(seed, Policy { batch_size: 4, investigators }, natures, [])
  for edit machine in fleet.machines { machine.pace = 1s * fleet.rng.below(3).pow(6) }
  fleet.put(24)
  fleet.run(fleet.rng.below(100))

  fleet.has_outage = true
  fleet.outages += 1
  fleet.put(6)
  fleet.run(length)
  expect fleet.quarantined() == [] and fleet.state.docket.with_strikes(1) == []

  fleet.has_outage = false
  fleet.run_until_settled(traffic: 1)
  expect fleet.confirmed.size == fleet.added
}

test "the queue recovers when a harmless message turns into poison" (seed: Seed) {
  var fleet =
    Fleet(seed, Policy { batch_size: 16, trust_checks: each(true, false) }, [:sound, :sound], [])
  fleet.put(16)
  fleet.run_until_settled()
  fleet.poisons = [[1], [20]]
  fleet.put(8)
  fleet.run_until_settled(fleet.needed_traffic())
  expect fleet.quarantined() == [[20]]
}

test "however many machines are known to hang, poison is found within a few timeouts" (
  seed: Seed,
  scale: Few,
  investigators: Few,
  is_busy: Bool,
  trust_checks: Bool,
) {
  natures = List.filled(3, Nature.sound) + List.filled(2 * scale, Nature.dead)
  var fleet = Fleet(seed, Policy { batch_size: 8, investigators, trust_checks }, natures, [])
  fleet.run_until(80, it => it.machines.all(machine => machine.log.size >= 2))
  fleet.run_until_settled()

  // From now on the dead machines hang. A restart would let them off.
  timeout = fleet.state.policy.batch_timeout
  for edit machine in fleet.machines[3..] { machine.pace = timeout }
  fleet.has_restarts = false
  fleet.poisons = [[fleet.added + 8]]
  fleet.put(8)
  for _ in 0..8 {
    for _ in 0..10 {
      fleet.put(fleet.needed_traffic())
      fleet.run(timeout.seconds() / 20)
    }

    if is_busy { fleet.put(8) }
  }

  expect fleet.quarantined() == fleet.poisons
}

// ## Machines that fail on new work

// Each machine has confirmed a batch, takes `pace` for the next ones, and comes back at once.
fn warm_fleet(seed: Seed, policy: Policy, size: Size, pace: Duration) -> Fleet {
  var fleet = Fleet(seed, policy, List.filled(size, Nature.sound), [])
  fleet.tick = 50ms
  fleet.has_restarts = false
  fleet.run_until(size * policy.batch_size, it => it.machines.all(machine => machine.log.size > 0))
  fleet.run_until_settled()
  for edit machine in fleet.machines { machine.pace = pace }
  fleet
}

fn Fleet.is_called_healthy(self, at: Size) -> Bool {
  listing = reports.answer(@state, :workers(none), @now)
  listing.contains("worker={@machines[at].name} health=healthy ")
}

test "however the work arrives, a machine that fails on all of it loses little, until it's mended" (
  seed: Seed,
  others: Few,
  slowness: Few,
  investigators: Few,
  is_backlog: Bool,
  has_poison: Bool,
) {
  policy = Policy { batch_size: 2, investigators }
  var fleet = warm_fleet(seed, policy, 2 + others, 1s * slowness.pow(2))
  fleet.machines[0].nature = :stuck
  fleet.machines[0].pace = 0s
  if has_poison { fleet.poisons = [[fleet.added + 5], [fleet.added + 70]] }

  began = fleet.now
  bursts = if is_backlog { 1 } else { 16 }
  for _ in 0..bursts {
    fleet.put(160 / bursts)
    fleet.run(200)
  }

  fleet.run_until(0, it => it.confirmed.size == it.added - it.poisons.size)

  // Once it's found out, it gets one chance a minute. That's soon, if two others are spared poison.
  losses = fleet.machines[0].log.filter(it => it.outcome is :lost)
  minutes = (fleet.now - began).seconds() / 60
  expect losses.count(it => it.ended > began + 2m) <= minutes
  expect losses.size <= 30 + minutes or (has_poison and others == 1)
  expect not fleet.is_called_healthy(0)

  fleet.machines[0].nature = :sound
  mended = fleet.now
  fleet.run_until(2 * fleet.machines.size, it => it.is_called_healthy(0))
  expect fleet.now - mended <= 90s
}

test "a sound fleet isn't slowed by poison in every batch, even while one machine hangs" (
  seed: Seed,
  others: Few,
  spacing: Few,
  has_hang: Bool,
) {
  var fleet = warm_fleet(seed, Policy { batch_size: 3 }, 1 + others, 0s)
  if has_hang { fleet.machines[0].pace = fleet.state.policy.batch_timeout }
  fleet.poisons = List.filled_by(120 / spacing, i => List.filled(1, fleet.added + 1 + i * spacing))
  fleet.put(120)
  for _ in 0..6 {
    fleet.run(100)
    for at, machine in fleet.machines {
      if machine.log.last()?.outcome == :confirmed {
        expect fleet.is_called_healthy(at)
      } else if fleet.investigations() == 0 {
        expect choose(fleet.state, machine.name, fleet.now) is some(:check)
      }
    }
  }
}

test "a machine that fails on new work can't keep a trial from the others by asking first" {
  var fleet = warm_fleet(1, Policy { batch_size: 1 }, 2, 0s)
  fleet.machines[0].nature = :stuck
  fleet.put(1)
  for half_second in 0..120 {
    fleet.now += 500ms
    askers = if half_second < 20 { 1 } else { 2 }
    for at in 0..askers {
      fleet.take_job(at)
      if fleet.machines[at].job is some(job) { fleet.end_job(at, job) }
    }
  }

  expect fleet.is_all_work_done()
}
