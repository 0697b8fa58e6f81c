fn ids(numbers: [Int]) -> List<MessageId> { numbers.map(number => MessageId(number)) }

fn delivery(batch: Int, messages: [MessageId], outcome: Outcome) -> Delivery {
  Delivery {
    batch: BatchId(batch),
    worker: "w",
    ended: Moment.epoch(),
    kind: :probe,
    outcome,
    size: messages.size,
    messages,
  }
}

fn lost_batch_of(size: Size) -> Case {
  Case(delivery(1, List.filled_by(size, i => MessageId(i)), :lost))
}

// Where a lost batch's messages ended up.
data Findings {
  finished: List<MessageId> = [],
  dropped: List<MessageId> = [],
  on_trial: List<Case> = [],
  batch_count: Int = 0,
}

// Runs a lost batch's cases until each is closed or on trial.
fn investigate(size: Size, crashes: fn([MessageId]) -> Bool) -> Findings {
  investigate_while_replacing(size, crashes, (_, _) => false)
}

// `is_replaced` is also told how many batches there have been.
fn investigate_while_replacing(
  size: Size,
  crashes: fn([MessageId]) -> Bool,
  is_replaced: fn(MessageId, Int) -> Bool,
) -> Findings {
  var open: List<Case> = [lost_batch_of(size)], findings = Findings {}, confirmed = Set<MessageId>()
  while open.pop() is some(next) {
    var case = next
    while not case.is_closed() and case.stage is not :trial {
      replaced = case.members.filter(id => is_replaced(id, findings.batch_count))
      if not replaced.is_empty() {
        case.drop(replaced)
        findings.dropped.extend(replaced)
        continue
      }

      suspects = case.next_suspects()
      expect not suspects.is_empty() and Set.of(suspects).size == suspects.size
      expect not suspects.any(id => findings.dropped.has(id))
      outcome: Outcome = if crashes(suspects) { :lost } else { :confirmed }
      if outcome is :confirmed { confirmed.extend(suspects) }
      findings.batch_count += 1

      departures = case.record(delivery(1 + findings.batch_count, suspects, outcome))
      expect departures.finished.all(id => confirmed.has(id))
      findings.finished.extend(departures.finished)
      if departures.split_off is some(other) { open.push(other) }
    }

    if not case.is_closed() { findings.on_trial.push(case) }
  }

  accounted_for =
    findings.finished + findings.dropped + findings.on_trial.flat_map(case => case.members)
  expect accounted_for.sorted() == lost_batch_of(size).members
  findings
}

fn Findings.accused(self) -> List<List<MessageId>> { @on_trial.map(case => case.members).sorted() }

test "a batch that a bad machine lost is cleared by one retry" {
  findings = investigate(1_000, _ => false)
  expect findings.accused().is_empty()
  expect findings.batch_count == 1
}

test "exactly the poison messages go on trial, wherever they are in a small batch" {
  for size in 1..=8 {
    for mask in 0..(1 << size) {
      poison = lost_batch_of(size).members.filter(id => ((mask >> Int(id)) & 1) == 1)
      findings = investigate(size, batch => batch.any(id => poison.has(id)))
      expect findings.accused() == poison.map(id => ids([Int(id)]))
    }
  }
}

test "one poison message in a thousand is found in about twenty batches" {
  poison = MessageId(each(0, 333, 999))
  findings = investigate(1_000, batch => batch.has(poison))
  expect findings.accused() == [ids([Int(poison)])]
  expect findings.batch_count <= 21
}

test "a case keeps the deliveries that held its members, and no others" {
  findings = investigate(4, batch => batch.has(MessageId(2)))
  history = findings.on_trial[0].history
  expect history.map(each => (Int(each.batch), each.size)) == [(1, 4), (2, 4), (4, 2), (5, 1)]
  expect history.all(each => each.messages == ids([2]))
}

test "exactly a combination's members go on trial, wherever they are in a small batch" {
  for size in 2..=8 {
    for mask in 0..(1 << size) {
      combination = lost_batch_of(size).members.filter(id => ((mask >> Int(id)) & 1) == 1)
      if combination.size < 2 { continue }
      findings = investigate(size, batch => combination.all(id => batch.has(id)))
      is_small = combination.size <= 4
      expect findings.accused() == if is_small { [combination] } else { [] }
    }
  }
}

test "a pair in a thousand is found in about 35 batches, beside a poison message" {
  pair = ids([17, 400])
  findings = investigate(1_000, batch => pair.all(id => batch.has(id)))
  expect findings.accused() == [pair]
  expect findings.batch_count <= 36

  both = investigate(1_000, batch => pair.all(id => batch.has(id)) or batch.has(MessageId(900)))
  expect both.accused() == [pair, ids([900])]
}

test "one accident never adds an innocent message to a combination" {
  pair = ids([2, 13])
  accident = each(0..30)
  var count = 0
  findings = investigate(16, batch => {
    count += 1
    pair.all(id => batch.has(id)) != (count == accident)
  })

  // An accident can put one message on trial, where the next healthy worker clears it.
  expect findings.accused().all(accused => accused == pair or accused.size == 1)
}

test "a search that an accidental loss led astray starts over, and finds the pair" {
  pair = ids([2, 13])
  accident = each(4..20)
  var count = 0
  findings = investigate(16, batch => {
    count += 1
    pair.all(id => batch.has(id)) or count == accident
  })

  expect findings.accused() == [pair]
}

test "a message that gets by three times doesn't put its companion on trial" {
  var count = 0
  findings = investigate(2, batch => {
    if not batch.has(MessageId(0)) { return false }
    count += 1
    count is not 2 | 4 | 6
  })

  expect findings.accused().all(accused => accused == ids([0]))
}

test "a message that gets by up to four times, whenever that is, puts no companion on trial" {
  poison = MessageId(each(0..4))
  for mask in 0..(1 << 12) {
    lucky = List.filled_by(12, i => i + 1).filter(turn => ((mask >> (turn - 1)) & 1) == 1)
    if lucky.size > 4 { continue }
    var count = 0
    findings = investigate(4, batch => {
      if not batch.has(poison) { return false }
      count += 1
      not lucky.has(count)
    })

    expect findings.accused().filter(accused => accused != [poison]) == []
  }
}

// `investigate` checks that every message is accounted for, and is finished only once confirmed.
test "whatever the outcomes are, no message goes missing" (size: u8, crashes: List<Bool>) {
  var outcomes = crashes
  _ = investigate(1 + Int(size), _ => outcomes.pop() else false)
}

// ## Strikes

fn on_trial() -> Case { investigate(2, batch => batch.has(MessageId(0))).on_trial[0] }

fn Case.lose_trial(
  edit self,
  batch: Int,
  worker: WorkerName,
  was_healthy: Bool = true,
  capacity: Size = 1,
) {
  confirmed_before: BatchId? = if was_healthy { BatchId(batch - 1) } else { none }
  _ = @record(Delivery {
    ..delivery(batch, @members, :lost),
    worker,
    kind: :trial,
    confirmed_before,
    capacity,
  })
}

test "a lost trial is a strike only if the worker confirmed the batches before and after it" {
  (was_healthy, next) = (each(true, false), each(Outcome.all))
  var case = on_trial()
  case.lose_trial(10, "v", was_healthy)
  expect case.can_learn_from("w", 1) == not was_healthy

  case.follow_up(BatchId(10), BatchId(11), next, BatchId(11))
  expect case.strikes.size == if was_healthy and next is :confirmed { 1 } else { 0 }
  expect case.can_learn_from("w", 1)
}

test "a worker that has only ever confirmed single messages is no witness against a pair" {
  var case = copy investigate(2, batch => batch.size == 2).on_trial[0]
  expect case.can_learn_from("v", 2) and not case.can_learn_from("v", 1)

  case.lose_trial(10, "v")
  case.follow_up(BatchId(10), BatchId(11), :confirmed, BatchId(11))
  expect case.strikes.is_empty()
}

test "a worker gives one strike at most" {
  var case = on_trial()
  for batch in [10, 20] {
    case.lose_trial(batch, "v")
    case.follow_up(BatchId(batch), BatchId(batch + 1), :confirmed, BatchId(batch + 1))
  }

  expect case.strikes.size == 1
  expect not case.can_learn_from("v", 1)
}

test "two trials that were lost in one outage are one strike" {
  var case = on_trial()
  case.lose_trial(10, "v")
  case.lose_trial(20, "w")
  case.follow_up(BatchId(20), BatchId(21), :confirmed, BatchId(21))
  case.follow_up(BatchId(10), BatchId(22), :confirmed, BatchId(22))
  expect case.strikes.map(strike => strike.worker) == ["w"]
}

test "trials that no suitable worker takes get rarer, down to one a day" {
  var case = on_trial()
  for i, wait in [5s, 40s, 320s, 2_560s, 20_480s, 24h, 24h] {
    expect case.patience() == wait
    case.lose_trial(10 + i, "v")
  }
}

// ## Replaced members

test "whichever member is replaced, and whenever, just what's still at fault goes on trial" {
  for fault in [ids([5]), ids([0, 8]), ids([3, 4]), ids([1, 4, 7])] {
    usual_count = investigate(9, batch => fault.all(id => batch.has(id))).batch_count
    for replaced in lost_batch_of(9).members {
      for turn in 0..usual_count {
        findings = investigate_while_replacing(
          9,
          batch => fault.all(id => batch.has(id)),
          (id, count) => id == replaced and count >= turn,
        )
        is_mended = fault.any(id => findings.dropped.has(id))
        expect findings.accused() == if is_mended { [] } else { [fault] }
      }
    }
  }
}

test "a companion that's replaced during every batch doesn't keep a case from getting on" {
  fault = each(ids([900]), ids([400, 900]))
  findings = investigate_while_replacing(
    1_000,
    batch => fault.all(id => batch.has(id)),
    (id, count) => Int(id) < count,
  )
  expect findings.accused() == [fault]
  expect findings.batch_count <= 36
}

test "whatever the outcomes and replacements are, no message goes missing" (
  turns: List<u8>,
  crashes: List<Bool>,
) {
  var outcomes = crashes
  _ = investigate_while_replacing(
    turns.size,
    _ => outcomes.pop() else false,
    (id, count) => count >= turns[Int(id)] % 32,
  )
}

test "no trial that held a replaced member counts against the other, or delays its own" {
  var case = copy investigate(2, batch => batch.size == 2).on_trial[0]
  case.lose_trial(30, "v", capacity: 2)
  case.follow_up(BatchId(30), BatchId(31), :confirmed, BatchId(31))
  case.lose_trial(40, "w", capacity: 2)
  expect case.strikes.size == 1 and case.could_strike(BatchId(40))

  case.drop(ids([0]))
  expect case.strikes.is_empty() and case.patience() == 5s
  _ = case.record(delivery(50, ids([1]), :lost))
  expect case.stage is :trial and case.can_learn_from("v", 1)
  case.follow_up(BatchId(40), BatchId(51), :confirmed, BatchId(51))
  expect case.strikes.is_empty()
}
