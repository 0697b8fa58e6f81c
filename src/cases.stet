// A case is a group of messages under suspicion. This module decides which of them to send next,
// and what each outcome means. Which worker gets them, and when, is decided in schedule.stet.
import server/store
import ./batches { Delivery, Outcome }
import ./combinations { Search }
import ./ids { BatchId, MessageId, WorkerName, are_distinct, is_among, is_share }
import ./waits

// What a case's next batch is.
pub type Stage =
  | whole           // All of its members, since the machine may have been at fault.
  | first_half      // The members were lost together, so now they're divided.
  | second_half     // The first half was confirmed.
  | search(Search)  // Both halves were confirmed, so a combination may be at fault.
  | trial           // There's nothing left to divide.

// One used retry: a worker confirmed a batch, lost the trial, and then backed that up.
pub data Strike {
  worker: WorkerName,
  confirmed_before: BatchId,
  lost: BatchId,
  confirmed_after: BatchId,
  // The newest batch that had been sent when `confirmed_after` ended. Old data doesn't have it.
  last_sent: BatchId? = none,
}

// Whether the retry had been used by the time that this batch was sent.
fn Strike.precedes(self, batch: BatchId) -> Bool {
  @confirmed_after < batch and (@last_sent else @confirmed_after) < batch
}

pub type Case {
  // A case that has no members left is closed.
  pub readonly members: List<MessageId>,
  pub readonly stage: Stage = :whole,
  // The deliveries that held any of the members, oldest first.
  pub readonly history: List<Delivery>,
  pub readonly strikes: List<Strike> = [],
  // The latest trial, if its worker has yet to show whether it's healthy.
  awaited: BatchId? = none,
}
  // A retry is used only by a batch that held the members and nothing else, on a worker that had
  // shown that it could handle that many.
  // allow(slow-guard): there are only as many strikes as the operator allows retries
  claim every strike in @strikes {
    any delivery in @history {
      delivery.batch == strike.lost
        and delivery.worker == strike.worker
        and delivery.outcome is :lost
        and delivery.messages == @members
        and delivery.size == @members.size
        and delivery.capacity >= @members.size
        and delivery.confirmed_before == strike.confirmed_before
    }
  }
  // No worker counts twice, and each was back at work before the next one's trial was sent.
  // allow(slow-guard): there are only as many strikes as the operator allows retries
  claim every later in 0..@strikes.size {
    every earlier in 0..later {
      @strikes[earlier].worker != @strikes[later].worker
        and @strikes[earlier].precedes(@strikes[later].lost)
    }
  }
  claim @stage is :trial or @strikes.is_empty()

pub Case is store.Row

// What has left a case: the messages that are finished, and those that go on in a case of their
// own.
pub data Departures { finished: List<MessageId> = [], split_off: Case? = none }

pub fn Departures.lines_kept(self) -> Size { @split_off?.lines_kept() else 0 }

spec fn Departures.moves(self, id: MessageId) -> Bool {
  @split_off is some(other) and other.members.has(id)
}

// Whether each member went just one way: it stayed, was finished or moved to the new case.
pub spec fn Departures.divides(self, members: [MessageId], stayed: [MessageId]) -> Bool {
  every id: MessageId {
    members.has(id) == (stayed.has(id) or @finished.has(id) or @moves(id))
      and not (stayed.has(id) and @finished.has(id))
      and not (@moves(id) and (stayed.has(id) or @finished.has(id)))
  }
}

// Halves mustn't overlap, and nothing may bring in messages from outside.
pub spec fn Case.is_well_formed(self) -> Bool {
  (@stage is :trial or are_distinct(@members))
    and (if @stage is :search(search) { is_among(search.found, @members) })
    and every delivery in @history { is_among(delivery.messages, @members) }
}

// Whether these are the suspects that its stage calls for.
pub spec fn Case.calls_for(self, ids: [MessageId]) -> Bool {
  is_among(ids, @members) and match @stage {
    :whole | :trial => ids == @members
    :first_half => ids == @members[..@members.size / 2]
    :second_half => ids == @members[@members.size / 2..]
    :search(_) => true
  }
}

// Whether its stage takes it that a worker has confirmed this member.
pub spec fn Case.takes_as_confirmed(self, id: MessageId) -> Bool {
  match @stage {
    :whole | :first_half | :trial => false
    :second_half => @members[..@members.size / 2].has(id)
    :search(_) => @members.has(id)
  }
}

pub fn Case.new(lost: Delivery) -> Case { Case { members: lost.messages, history: [lost] } }

pub fn Case.is_closed(self) -> Bool { @members.is_empty() }

// A closed case's history is deleted.
pub fn Case.lines_kept(self) -> Size {
  if @is_closed() { 0 } else { @history.size }
}

pub fn Case.earliest(self) -> Delivery {
  @history.first() else panic("an open case has the delivery that began it")
}

pub fn Case.latest(self) -> Delivery {
  @history.last() else panic("an open case has the delivery that began it")
}

// Whether a healthy worker's result would tell this case something new.
pub fn Case.can_learn_from(self, worker: WorkerName, capacity: Size) -> Bool {
  if @stage is :trial {
    return @awaited is none and @can_bear_witness(worker, capacity)
  }

  not (@latest().outcome is :lost and @latest().worker == worker)
}

// How long the case waits for such a worker, before any other may have it. That grows quickly
// with each trial, since the next one will probably crash a worker too.
pub fn Case.patience(self) -> Duration {
  waits.backoff(5s, 8, @history.count(delivery => @is_own_trial(delivery)), 24h)
}

// A trial that also held a message which has since left says nothing about those that remain.
fn Case.is_own_trial(self, delivery: Delivery) -> Bool {
  delivery.kind is :trial and delivery.size == @members.size
}

// Once a case has had a trial, all of its batches are trials.
pub fn Case.last_trial(self) -> Delivery? {
  latest = try @history.last()
  if @is_own_trial(latest) { latest } else { none }
}

pub fn Case.awaits_witness(self) -> Bool { @awaited is not none }

pub fn Case.next_suspects(self) -> List<MessageId> {
  claim if @is_well_formed() { @calls_for(result) }

  match @stage {
    :whole | :trial => @members
    :first_half => @first_half()
    :second_half => @second_half()
    :search(search) => search.next_batch(@members)
  }
}

// Whether its next batch is new work. A combination's members have each been confirmed apart.
pub fn Case.has_new_work(self) -> Bool {
  match @stage {
    :whole | :first_half | :second_half => true
    :search(_) => false
    :trial => @members.size == 1
  }
}

// Returns the lost batches that held just these suspects.
pub fn Case.losses_of(self, suspects: [MessageId]) -> List<Delivery> {
  @history.filter(delivery => {
    delivery.outcome is :lost
      and delivery.messages == suspects
      and delivery.size == delivery.harmless + suspects.size
  })
}

// The size that the next batch should be padded to with harmless messages, so that it differs from
// the batch that was first lost in what it holds, and not in how much. The later stages are
// about exactly which messages are together, so they aren't padded.
pub fn Case.padded_size(self) -> Size {
  match @stage {
    :whole | :first_half | :second_half => @earliest().size
    :search(_) | :trial => 0
  }
}

fn Case.first_half(self) -> List<MessageId> { @members[..@members.size / 2] }

fn Case.second_half(self) -> List<MessageId> { @members[@members.size / 2..] }

// Takes in how a batch of `next_suspects()` ended.
pub fn Case.record(edit self, delivery: Delivery) -> Departures {
  spec was = old self

  claim if was.is_well_formed() { result.divides(was.members, @members) }

  // None is finished, or taken as confirmed, until a batch that held it was confirmed.
  claim if was.calls_for(delivery.messages) {
    every id: MessageId {
      if result.finished.has(id) or @takes_as_confirmed(id) {
        was.takes_as_confirmed(id) or (delivery.outcome is :confirmed and delivery.messages.has(id))
      }
    }
  }

  claim @strikes == was.strikes or @strikes.is_empty()

  // A worker that never came back from an earlier trial can't hold up the next one.
  claim if was.stage is :trial and not @is_closed() {
    (@awaited else delivery.batch) == delivery.batch
  }

  // The delivery is added to the history, and each case keeps all of that which concerns it.
  spec assumptions_hold = was.is_well_formed() and was.calls_for(delivery.messages)
  claim if assumptions_hold and not @is_closed() {
    is_history_of(@history, @members, was.history + [delivery])
  }

  claim if assumptions_hold and result.split_off is some(other) {
    is_history_of(other.history, other.members, was.history + [delivery])
  }

  claim if assumptions_hold { @is_closed() or @is_well_formed() }
  claim if assumptions_hold and result.split_off is some(other) {
    other.is_well_formed()
      and other.stage is :whole
      and other.strikes.is_empty()
      and (was.is_closed() or not other.is_closed())
  }

  @history.push(delivery)
  match (@stage, delivery.outcome) {
    (:whole, :lost) => @divide(@members)
    (:first_half, :lost) => {
      // The first half explains the failure, but the second hasn't been cleared of anything.
      untested = @second_half()
      split_off = Case { members: untested, history: history_of(untested, @history) }
      @divide(@first_half())
      return Departures { split_off }
    }
    (:first_half, :confirmed) => @stage = :second_half
    (:second_half, :lost) => {
      finished = @first_half()
      @divide(@second_half())
      return Departures { finished }
    }
    (:second_half, :confirmed) => @stage = :search(Search {})
    (:search(search), outcome) => match search.after(outcome, @members) {
      :searching(next) => @stage = :search(next)
      :nothing_found => return @close()
      :found(combination) => {
        finished = @members.filter(id => not combination.has(id))
        @narrow(combination, :trial)
        return Departures { finished }
      }
    }
    (:whole | :trial, :confirmed) => return @close()
    (:trial, :lost) => @awaited = if @may_count(delivery) { delivery.batch } else { none }
  }

  Departures {}
}

// Lets some members go, since they've been replaced. No trial so far counts against the others.
pub fn Case.drop(edit self, ids: [MessageId]) {
  spec was = old self
  claim every id: MessageId {
    @members.has(id) == (was.members.has(id) and not ids.has(id))
  }

  claim @strikes.is_empty()
  claim is_history_of(@history, @members, was.history)
  claim if was.is_well_formed() { @is_well_formed() }
  claim every id: MessageId {
    if @takes_as_confirmed(id) { was.takes_as_confirmed(id) }
  }

  gone = Set.of(ids)
  rest = Set.of(@members).difference(gone).keys()
  stage: Stage = match @stage {
    :whole | :trial => :whole
    :first_half => :first_half
    :second_half => if @keeps_first_half(rest) { :second_half } else { :first_half }
    :search(search) => :search(search.without(gone, @members))
  }

  @strikes.clear()
  @awaited = none
  @narrow(rest, if rest.size > 1 { stage } else { :whole })
}

// Whether nothing would cross into the first half, if these were all the members.
fn Case.keeps_first_half(self, rest: [MessageId]) -> Bool {
  first_half = Set.of(@first_half())
  rest[..rest.size / 2].all(id => first_half.has(id))
}

// Narrows the case to messages that were just lost together.
fn Case.divide(edit self, lost: [MessageId]) {
  require @strikes.is_empty()

  @narrow(lost, if lost.size == 1 { :trial } else { :first_half })
}

fn Case.narrow(edit self, members: [MessageId], take stage: Stage) {
  require @strikes.is_empty()

  @history = history_of(members, @history)
  @members = members
  @stage = stage
}

fn Case.close(edit self) -> Departures {
  @strikes.clear()
  Departures { finished: replace(edit @members, []) }
}

// Whether `kept` has each of the deliveries that held any of these messages, and nothing made up.
pub spec fn is_history_of(kept: [Delivery], ids: [MessageId], history: [Delivery]) -> Bool {
  (every excerpt in kept {
    any delivery in history { is_excerpt(excerpt, delivery, ids) }
  })
    and every delivery in history {
      every id in ids {
        if delivery.messages.has(id) {
          any excerpt in kept { is_excerpt(excerpt, delivery, ids) }
        }
      }
    }
}

spec fn is_excerpt(excerpt: Delivery, delivery: Delivery, ids: [MessageId]) -> Bool {
  excerpt == Delivery { ..delivery, messages: excerpt.messages }
    and is_share(excerpt.messages, delivery.messages, ids)
}

// Returns the deliveries that held any of these messages, without the others' ids.
fn history_of(ids: [MessageId], history: [Delivery]) -> List<Delivery> {
  claim is_history_of(result, ids, history)

  wanted = Set.of(ids)
  var kept = List<Delivery>()
  for delivery in history {
    excerpt = Delivery { ..delivery, messages: delivery.messages.filter(id => wanted.has(id)) }
    prove is_excerpt(excerpt, delivery, ids)
    if not excerpt.messages.is_empty() { kept.push(excerpt) }
  }

  kept
}

// Returns as many of these messages as any one batch has confirmed.
pub fn most_confirmed_together(ids: [MessageId], history: [Delivery]) -> List<MessageId> {
  claim is_among(result, ids)

  confirmed = history_of(ids, history).filter(delivery => delivery.outcome is :confirmed)
  confirmed.max_by(delivery => delivery.messages.size)?.messages else []
}

// ## Strikes

// A machine that's short of memory may lose any few messages, so its loss says nothing about them.
fn Case.can_bear_witness(self, worker: WorkerName, capacity: Size) -> Bool {
  capacity >= @members.size and not @strikes.any(strike => strike.worker == worker)
}

// Whether a trial would be a strike, if its worker backed it up now.
fn Case.may_count(self, trial: Delivery) -> Bool {
  was_lost_alone =
    trial.outcome is :lost and trial.messages == @members and trial.size == @members.size

  // One outage can take down many healthy workers, so trials that overlap count only once.
  was_lost_alone
    and @strikes.all(strike => strike.precedes(trial.batch))
    and trial.confirmed_before is not none
    and @can_bear_witness(trial.worker, trial.capacity)
}

pub fn Case.could_strike(self, trial: BatchId) -> Bool {
  @history.any(delivery => delivery.batch == trial and @may_count(delivery))
}

// Takes in the batch with which the worker that lost `trial` backed that up, or canceled it.
pub fn Case.follow_up(
  edit self,
  trial: BatchId,
  next: BatchId,
  outcome: Outcome,
  last_sent: BatchId,
) {
  claim @members == old @members and @stage == old @stage and @history == old @history

  // A worker that fails again never adds a strike.
  claim @strikes == old @strikes
    or (outcome is :confirmed
      and @strikes.last() is some(strike)
      and @strikes == old @strikes + [strike]
      and strike.lost == trial
      and strike.confirmed_after == next
      and strike.last_sent == last_sent)

  if @awaited == trial { @awaited = none }
  if outcome is :lost or @stage is not :trial { return }

  delivery = @history.first_where(delivery => delivery.batch == trial) else return
  confirmed_before = delivery.confirmed_before else return
  if not @may_count(delivery) { return }

  @awaited = none  // Any other trial that has been sent overlaps this one.
  @strikes.push(Strike {
    worker: delivery.worker,
    confirmed_before,
    lost: trial,
    confirmed_after: next,
    last_sent,
  })
}
