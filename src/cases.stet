// A case is a group of messages under suspicion. This module decides which of them to send next,
// and what each outcome means. Which worker gets them, and when, is decided in dispatch.stet.
import server/store
import ./batches { Delivery }
import ./ids { MessageId, WorkerName }
import ./waits

// What a case's next batch is.
pub type Stage =
  | whole        // All of its members, since the machine may have been at fault.
  | first_half   // The members were lost together, so now they're divided.
  | second_half  // The first half was confirmed.
  | trial        // There's nothing left to divide.

pub type Case {
  // A case that has no members left is closed.
  pub readonly members: List<MessageId>,
  pub readonly stage: Stage = :whole,
  // The deliveries that held any of the members, oldest first.
  pub readonly history: List<Delivery>,
}

pub Case is store.Row

// What has left a case: the messages that are finished, and those that go on in a case of their
// own.
pub data Departures { finished: List<MessageId> = [], split_off: Case? = none }

pub fn Case.new(lost: Delivery) -> Case { Case { members: lost.messages, history: [lost] } }

pub fn Case.is_closed(self) -> Bool { @members.is_empty() }

pub fn Case.earliest(self) -> Delivery {
  @history.first() else panic("an open case has the delivery that began it")
}

pub fn Case.latest(self) -> Delivery {
  @history.last() else panic("an open case has the delivery that began it")
}

pub fn Case.was_just_lost_by(self, worker: WorkerName) -> Bool {
  @latest().outcome is :lost and @latest().worker == worker
}

// How long the case waits for a well-suited worker, before any other may have it. That grows
// quickly once its members keep being lost alone, since each try probably crashes a worker.
pub fn Case.patience(self) -> Duration {
  losses_alone = @history.count(delivery => delivery.size == @members.size)
  waits.backoff(5s, 8, if @stage is :trial { losses_alone - 1 } else { 0 }, 24h)
}

pub fn Case.next_suspects(self) -> List<MessageId> {
  match @stage {
    :whole | :trial => @members
    :first_half => @first_half()
    :second_half => @second_half()
  }
}

// The size that the next batch should be padded to with harmless messages, so that it differs from
// the batch that was first lost in what it holds, and not in how much. A trial is never padded.
pub fn Case.padded_size(self) -> Size {
  match @stage {
    :whole | :first_half | :second_half => @earliest().size
    :trial => 0
  }
}

fn Case.first_half(self) -> List<MessageId> { @members[..@members.size / 2] }

fn Case.second_half(self) -> List<MessageId> { @members[@members.size / 2..] }

// Takes in how a batch of `next_suspects()` ended.
pub fn Case.record(edit self, delivery: Delivery) -> Departures {
  @history.push(delivery)
  match (@stage, delivery.outcome) {
    (:whole, :lost) => @divide(@members)
    (:first_half, :lost) => {
      // The first half explains the failure, but the second hasn't been cleared of anything.
      untested = @second_half()
      split_off = Case { members: untested, history: history_of(untested, @history) }
      @divide(@first_half())
      return Departures { split_off }
    }
    (:first_half, :confirmed) => @stage = :second_half
    (:second_half, :lost) => {
      finished = @first_half()
      @divide(@second_half())
      return Departures { finished }
    }
    (:whole | :second_half | :trial, :confirmed) => return @close()
    (:trial, :lost) => {}
  }

  Departures {}
}

// Narrows the case to messages that were just lost together.
fn Case.divide(edit self, take lost: List<MessageId>) {
  @history = history_of(lost, @history)
  @stage = if lost.size == 1 { :trial } else { :first_half }
  @members = lost
}

fn Case.close(edit self) -> Departures { Departures { finished: replace(edit @members, []) } }

// Returns the deliveries that held any of these messages, without the others' ids.
fn history_of(ids: [MessageId], history: [Delivery]) -> List<Delivery> {
  wanted = Set.of(ids)
  history
    .map(delivery => Delivery {
      ..delivery,
      messages: delivery.messages.filter(id => wanted.has(id)),
    })
    .filter(delivery => not delivery.messages.is_empty())
}
