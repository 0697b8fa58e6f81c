// Runs whole fleets against the queue. A Fleet checks the rules as it runs, so each test only adds
// what's special about its own.
import ./policy { Policy }
import ./support/fleet { Fleet, Nature }

type Seed = Int where 0 <= it < 1 << 30
type FewIds = List<Id> where 1 <= it.size <= 3
type Id = Int where 2 <= it <= 60  // Message 1 is always harmless.
type Few = Int where 1 <= it <= 3
type OutageSeconds = Int where 1 <= it <= 1_500

fn find_all_poison(seed: Seed, policy: Policy, natures: [Nature], poisons: List<List<Int>>) {
  var fleet = Fleet(seed, policy, natures, poisons)
  fleet.put_sixty()
  fleet.run_until(fleet.needed_traffic(), it => it.is_all_work_done())
  expect poisons.all(poison => poison.size > 1 or fleet.quarantined().has(poison))

  // A combination's trial may need ordinary batches, on which the workers can show their capacity.
  fleet.run_until_settled(traffic: policy.batch_size)
}

fn find_pair_beside_dead(seed: Seed) {
  policy = Policy { batch_size: 32, trust_checks: each(true, false) }
  var fleet = Fleet(seed, policy, [:sound, :dead, :sound], [[40, 60]])
  fleet.put(32)
  fleet.run_until_settled()
  fleet.put(64)
  fleet.run_until_settled(fleet.needed_traffic())
  expect fleet.quarantined() == [[40, 60]]
}

// Each machine has confirmed a batch, takes `pace` for the next ones, and comes back at once.
fn warm_fleet(seed: Seed, policy: Policy, size: Size, pace: Duration) -> Fleet {
  var fleet = Fleet(seed, policy, List.filled(size, Nature.sound), [])
  fleet.tick = 50ms
  fleet.has_restarts = false
  fleet.run_until(size * policy.batch_size, it => it.machines.all(machine => machine.log.size > 0))
  fleet.run_until_settled()
  for edit machine in fleet.machines { machine.pace = pace }
  fleet
}

// ## Finding poison

test "in any fleet with enough sound machines, the rules hold and all poison is found" (
  seed: Seed,
  others: List<Nature>,
  groups: List<FewIds>,
  investigators: Few,
  batch_scale: Few,
  is_strict: Bool,
  trust_checks: Bool,
) {
  retries = if is_strict { 3 } else { 2 }
  policy = Policy { batch_size: batch_scale.pow(3), investigators, retries, trust_checks }
  poisons = groups.first_items(8).map(group => Set.of(group.map(id => Int(id))).keys().sorted())
  find_all_poison(seed, policy, List.filled(retries, Nature.sound) + others.first_items(4), poisons)
}

// This looks after every second, since most cases don't last long.
test "the rules hold throughout, while an operator releases and discards what's found" (
  seed: Seed,
  others: List<Nature>,
  investigators: Few,
  trust_checks: Bool,
) {
  natures = List.filled(2, Nature.sound) + others.first_items(2)
  poisons: List<List<Int>> = [[1, 3], [6], [9, 10, 12]]
  var fleet = Fleet(seed, Policy { batch_size: 4, investigators, trust_checks }, natures, poisons)
  fleet.put(4)
  for second in 1..=2_000 {
    if fleet.quarantines_ended == 4 { break }
    if second % 30 == 0 { fleet.put(4) }
    if fleet.rng.below(20) == 0 {
      fleet.end_quarantine(if fleet.rng.below(3) == 0 { :discard } else { :release })
    }

    fleet.run(1)
  }

  expect fleet.quarantines_ended > 0
}

test "the rules hold throughout, while files keep changing" (
  seed: Seed,
  others: List<Nature>,
  investigators: Few,
  scale: Few,
  trust_checks: Bool,
) {
  natures = List.filled(3, Nature.sound) + others.first_items(2)
  poisons: List<List<Int>> = [[5, 7], [10], [13, 14, 16], [22], [25, 26], [33, 36], [43]]
  var fleet = Fleet(seed, Policy { batch_size: 4, investigators, trust_checks }, natures, poisons)
  fleet.file_count = 4 * scale.pow(2)
  for edit machine in fleet.machines { machine.pace = 1s * fleet.rng.below(3).pow(3) }
  for _ in 0..30 {
    fleet.put(4)
    for _ in 0..fleet.rng.below(3).pow(7) { fleet.run(1) }
    if fleet.rng.below(4) == 0 {
      fleet.end_quarantine(if fleet.rng.below(3) == 0 { :discard } else { :release })
    }
  }

  fleet.run_until_settled(traffic: 4)
}

test "the rules hold throughout and poison is found, while the allotment keeps changing" (
  seed: Seed,
  others: List<Nature>,
  trust_checks: Bool,
) {
  natures = List.filled(5, Nature.sound) + others.first_items(2)
  poisons: List<List<Int>> = [[6], [10], [13, 15], [19], [22], [27], [33]]
  var fleet = Fleet(seed, Policy { batch_size: 4, trust_checks }, natures, poisons)
  for edit machine in fleet.machines { machine.pace = 1s * fleet.rng.below(3).pow(4) }
  fleet.put(36)
  for _ in 0..30 {
    fleet.ask_for_allotment(1 + fleet.rng.below(3).pow(2))
    fleet.put(1)
    fleet.run(fleet.rng.below(40))
  }

  fleet.run_until_settled(traffic: 4)
  expect poisons.all(poison => poison.size > 1 or fleet.quarantined().has(poison))
}

// Here message 22 once became the only harmless one, and then went into quarantine.
test "quarantining one pair leaves harmless messages for the trial of another" {
  var fleet = Fleet(
    1,
    Policy { batch_size: 8, trust_checks: true },
    [:sound, :sound, :dead],
    [[2, 4], [21, 22]],
  )
  fleet.put_sixty()
  fleet.run_until_settled()
  expect fleet.quarantined() == [[2, 4], [21, 22]]
}

// Here two small machines once struck messages 1, 2, 4 and 7, just for being four.
test "machines that can't handle a few messages don't make a combination of them" {
  policy = Policy { batch_size: 8, investigators: 3, retries: 3, trust_checks: each(true, false) }
  natures = List.filled(3, Nature.sound) + List.filled(4, Nature.small)
  find_all_poison(5_000_000, policy, natures, [[16], [20], [2, 8]])
}

test "a pair is found though one machine is dead" (seed: Seed) { find_pair_beside_dead(seed) }

// With this seed, the dead machine once lost a half, and so split the pair between two cases.
test "a dead machine doesn't mislead a case" { find_pair_beside_dead(961_902_265) }

test "a pair that's all the queue has held is quarantined once other pairs succeed" (seed: Seed) {
  var fleet = Fleet(seed, Policy { trust_checks: each(true, false) }, [:sound, :sound], [[1, 2]])
  fleet.put(2)
  fleet.run(1_000)
  expect fleet.is_all_work_done() and fleet.quarantined().is_empty()

  fleet.put(2)
  fleet.run_until_settled(fleet.needed_traffic())
  expect fleet.quarantined() == [[1, 2]]
}

test "one worker finishes all the innocent messages, and quarantines nothing" (seed: Seed) {
  var fleet =
    Fleet(seed, Policy { batch_size: 32, trust_checks: each(true, false) }, [:sound], [[1], [20]])
  fleet.put(64)
  fleet.run(1_500)
  expect fleet.confirmed.size == 62
  expect fleet.quarantined().is_empty()
}

test "a quiet queue finishes the companions of any number of poisons, and uses no retry" (
  seed: Seed,
  scale: Few,
) {
  poisons = List.filled_by(scale.pow(2), i => List.filled(1, 4 * (i + 1)))
  var fleet = Fleet(seed, Policy { batch_size: 4 }, [:sound, :sound, :sound], poisons)
  fleet.put(4 * poisons.size)
  fleet.run(2_000)
  expect fleet.confirmed.size == 3 * poisons.size
  expect fleet.state.docket.size() == poisons.size and fleet.state.docket.with_strikes(1) == []
}

// ## Outages, bad releases and machines that hang

test "while every machine is dead, nothing is quarantined, and afterward all is finished" (
  seed: Seed,
  trust_checks: Bool,
) {
  var fleet = Fleet(seed, Policy { batch_size: 4, trust_checks }, [:sound, :sound, :sound], [])
  fleet.put(20)
  fleet.run_until_settled()
  for edit machine in fleet.machines { machine.nature = :dead }
  fleet.put(6)
  fleet.run(2_000)
  for edit machine in fleet.machines { machine.nature = :sound }
  fleet.run_until_settled()
  expect fleet.confirmed.size == 26
}

// `check_findings` lets an innocent message use one retry at most.
test "whenever an outage begins and however long it lasts, every good message is finished" (
  seed: Seed,
  length: OutageSeconds,
  scale: Few,
  investigators: Few,
) {
  natures = List.filled(2 * scale, Nature.sound)
  var fleet = Fleet(seed, Policy { batch_size: 4, investigators }, natures, [])
  for edit machine in fleet.machines { machine.pace = 1s * fleet.rng.below(3).pow(6) }
  fleet.put(24)
  fleet.run(fleet.rng.below(100))

  fleet.has_outage = true
  fleet.outages += 1
  fleet.put(6)
  fleet.run(length)
  expect fleet.quarantined() == [] and fleet.state.docket.with_strikes(1) == []

  fleet.has_outage = false
  fleet.run_until_settled(traffic: 1)
  expect fleet.confirmed.size == fleet.added
}

test "the queue recovers when a harmless message turns into poison" (seed: Seed) {
  var fleet =
    Fleet(seed, Policy { batch_size: 16, trust_checks: each(true, false) }, [:sound, :sound], [])
  fleet.put(16)
  fleet.run_until_settled()
  fleet.poisons = [[1], [20]]
  fleet.put(8)
  fleet.run_until_settled(fleet.needed_traffic())
  expect fleet.quarantined() == [[20]]
}

test "however many machines are known to hang, poison is found within a few timeouts" (
  seed: Seed,
  scale: Few,
  investigators: Few,
  is_busy: Bool,
  trust_checks: Bool,
) {
  natures = List.filled(3, Nature.sound) + List.filled(2 * scale, Nature.dead)
  var fleet = Fleet(seed, Policy { batch_size: 8, investigators, trust_checks }, natures, [])
  fleet.run_until(80, it => it.machines.all(machine => machine.log.size >= 2))
  fleet.run_until_settled()

  // From now on the dead machines hang. A restart would let them off.
  timeout = fleet.state.policy.batch_timeout
  for edit machine in fleet.machines[3..] { machine.pace = timeout }
  fleet.has_restarts = false
  fleet.poisons = [[fleet.added + 8]]
  fleet.put(8)
  for _ in 0..8 {
    for _ in 0..10 {
      fleet.put(fleet.needed_traffic())
      fleet.run(timeout.seconds() / 20)
    }

    if is_busy { fleet.put(8) }
  }

  expect fleet.quarantined() == fleet.poisons
}

// ## Machines that fail on new work

test "however the work arrives, a machine that fails on all of it loses little, until it's mended" (
  seed: Seed,
  others: Few,
  slowness: Few,
  investigators: Few,
  is_backlog: Bool,
  has_poison: Bool,
) {
  policy = Policy { batch_size: 2, investigators }
  var fleet = warm_fleet(seed, policy, 2 + others, 1s * slowness.pow(2))
  fleet.machines[0].nature = :stuck
  fleet.machines[0].pace = 0s
  if has_poison { fleet.poisons = [[fleet.added + 5], [fleet.added + 70]] }

  began = fleet.now
  bursts = if is_backlog { 1 } else { 16 }
  for _ in 0..bursts {
    fleet.put(160 / bursts)
    fleet.run(200)
  }

  fleet.run_until(0, it => it.confirmed.size == it.added - it.poisons.size)

  // Once it's found out, it gets one chance a minute. That's soon, if two others are spared poison.
  losses = fleet.machines[0].log.filter(it => it.outcome is :lost)
  minutes = (fleet.now - began).seconds() / 60
  expect losses.count(it => it.ended > began + 2m) <= minutes
  expect losses.size <= 30 + minutes or (has_poison and others == 1)
  expect not fleet.is_called_healthy(0)

  fleet.machines[0].nature = :sound
  mended = fleet.now
  fleet.run_until(2 * fleet.machines.size, it => it.is_called_healthy(0))
  expect fleet.now - mended <= 90s
}

test "a sound fleet isn't slowed by poison in every batch, even while one machine hangs" (
  seed: Seed,
  others: Few,
  spacing: Few,
  has_hang: Bool,
) {
  var fleet = warm_fleet(seed, Policy { batch_size: 3 }, 1 + others, 0s)
  if has_hang { fleet.machines[0].pace = fleet.state.policy.batch_timeout }
  fleet.poisons = List.filled_by(120 / spacing, i => List.filled(1, fleet.added + 1 + i * spacing))
  fleet.put(120)
  for _ in 0..6 {
    fleet.run(100)
    for at, machine in fleet.machines {
      if machine.log.last()?.outcome == :confirmed {
        expect fleet.is_called_healthy(at)
      } else if fleet.investigations() == 0 {
        expect choose(fleet.state, machine.name, fleet.now) is some(:check)
      }
    }
  }
}

test "a machine that fails on new work can't keep a trial from the others by asking first" {
  var fleet = warm_fleet(1, Policy { batch_size: 1 }, 2, 0s)
  fleet.machines[0].nature = :stuck
  fleet.put(1)
  for half_second in 0..120 {
    fleet.now += 500ms
    askers = if half_second < 20 { 1 } else { 2 }
    for at in 0..askers {
      fleet.take_job(at)
      if fleet.machines[at].job is some(job) { fleet.end_job(at, job) }
    }
  }

  expect fleet.is_all_work_done()
}
