import ./batches { Outcome }
import ./ids { BatchId }

fn ids(numbers: [Int]) -> List<MessageId> { numbers.map(number => MessageId(number)) }

fn delivery(batch: Int, messages: [MessageId], outcome: Outcome) -> Delivery {
  Delivery {
    batch: BatchId(batch),
    worker: "w",
    ended: Moment.epoch(),
    outcome,
    size: messages.size,
    messages,
  }
}

fn lost_batch_of(size: Size) -> Case {
  Case(delivery(1, List.filled_by(size, i => MessageId(i)), :lost))
}

// Where a lost batch's messages ended up.
data Findings { finished: List<MessageId> = [], on_trial: List<Case> = [], batch_count: Int = 0 }

// Runs a lost batch's cases until each is closed or on trial.
fn investigate(size: Size, crashes: fn([MessageId]) -> Bool) -> Findings {
  var open: List<Case> = [lost_batch_of(size)], findings = Findings {}, confirmed = Set<MessageId>()
  while open.pop() is some(next) {
    var case = next
    while not case.is_closed() and case.stage is not :trial {
      suspects = case.next_suspects()
      expect not suspects.is_empty()
      outcome: Outcome = if crashes(suspects) { :lost } else { :confirmed }
      if outcome is :confirmed { confirmed.extend(suspects) }
      findings.batch_count += 1

      departures = case.record(delivery(1 + findings.batch_count, suspects, outcome))
      expect departures.finished.all(id => confirmed.has(id))
      findings.finished.extend(departures.finished)
      if departures.split_off is some(other) { open.push(other) }
    }

    if not case.is_closed() { findings.on_trial.push(case) }
  }

  accounted_for = findings.finished + findings.on_trial.flat_map(case => case.members)
  expect accounted_for.sorted() == lost_batch_of(size).members
  findings
}

fn Findings.accused(self) -> List<List<MessageId>> { @on_trial.map(case => case.members).sorted() }

test "a batch that a bad machine lost is cleared by one retry" {
  findings = investigate(1_000, _ => false)
  expect findings.accused().is_empty()
  expect findings.batch_count == 1
}

test "exactly the poison messages go on trial, wherever they are in a small batch" {
  for size in 1..=8 {
    for mask in 0..(1 << size) {
      poison = lost_batch_of(size).members.filter(id => ((mask >> Int(id)) & 1) == 1)
      findings = investigate(size, batch => batch.any(id => poison.has(id)))
      expect findings.accused() == poison.map(id => ids([Int(id)]))
    }
  }
}

test "one poison message in a thousand is found in about twenty batches" {
  poison = MessageId(each(0, 333, 999))
  findings = investigate(1_000, batch => batch.has(poison))
  expect findings.accused() == [ids([Int(poison)])]
  expect findings.batch_count <= 21
}

test "a case keeps the deliveries that held its members, and no others" {
  findings = investigate(4, batch => batch.has(MessageId(2)))
  history = findings.on_trial[0].history
  expect history.map(each => (Int(each.batch), each.size)) == [(1, 4), (2, 4), (4, 2), (5, 1)]
  expect history.all(each => each.messages == ids([2]))
}

// `investigate` checks that every message is accounted for, and is finished only once confirmed.
test "whatever the outcomes are, no message goes missing" (size: u8, crashes: List<Bool>) {
  var outcomes = crashes
  _ = investigate(1 + Int(size), _ => outcomes.pop() else false)
}
