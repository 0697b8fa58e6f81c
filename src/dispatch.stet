// Decides what a worker gets next, and hands it out.
import ./audit { is_sound }
import ./batches { Batch, Purpose }
import ./bookkeeping
import ./cases { Case }
import ./health
import ./ids { BatchId, MessageId, WorkerName }
import ./messages { Body }
import ./ordering { is_in_turn }
import ./schedule
import ./state { State }
import ./witnesses

// What a worker is sent.
pub data Shipment { id: BatchId, messages: List<(MessageId, Body)> }

// Returns none if the worker has to wait.
pub fn choose(state: State, name: WorkerName, now: Moment) -> Purpose? {
  // While any message is ready, only a rest keeps a worker idle, and one that confirms a probe
  // doesn't get another straight after.
  spec asker = state.workers.get(name)
  claim if state.messages.has_ready() and not asker.is_resting(now) {
    result is not none
      and if asker.confirmed_last_batch() and asker.probed_last { result is some(:ordinary) }
  }

  worker = state.workers.get(name)
  may_investigate = state.has_free_slot() and not health.is_barred(state, worker, now)
  can_check = may_investigate and state.messages.has_harmless()
  if can_check and health.is_owed_check(state, worker, now) { return :check }
  if worker.is_resting(now) { return none }

  // A worker takes turns at the two kinds of work, so that neither starves in a small fleet.
  has_ready = state.messages.has_ready()
  if has_ready and worker.probed_last { return :ordinary }
  if may_investigate and schedule.case_for(state, name, worker, now) is some(id) {
    return :probe(id)
  }

  if has_ready { return :ordinary }

  // With nothing else to do, a worker can show that it's fit for the cases, or back up a trial.
  needs_check = worker.would_gain_from_check(check_size(state))
    or (state.policy.trust_checks and schedule.is_witness(state, name))
  if can_check and needs_check and state.docket.size() > 0 { :check } else { none }
}

// No batch of harmless messages is larger than one that was confirmed, in case size is what kills.
fn check_size(state: State) -> Size {
  min(state.messages.harmless_count(), state.policy.batch_size)
}

pub fn assign(edit state: State, name: WorkerName, now: Moment) -> Shipment? {
  require state.batch_of(name) is none
  claim if is_sound(old state) { is_sound(state) }

  // The worker is sent just what's recorded as its batch, with the bodies that were saved.
  claim if result is some(shipment) {
    (state.ordinary.row(name) else state.investigating.row(name)) is some(batch)
      and shipment.id == batch.id
      and shipment.messages.map(((id, _)) => id) == batch.harmless + batch.messages
      and every (id, body) in shipment.messages { state.messages.bodies.row(id) == body }
  }

  // No other batch changes, and the padding is all harmless messages.
  claim state.ordinary.differs_only_at((old state).ordinary, name)
    and state.investigating.differs_only_at((old state).investigating, name)
  claim if state.investigating.row(name) is some(batch) {
    every id in batch.harmless { (old state).messages.harmless.row(id) is not none }
  }

  // Rule 9.
  claim if is_sound(old state) and state.batch_out(name) is some(batch) {
    every id in batch.harmless + batch.messages { is_in_turn(state, id) }
  }

  claim (result is none) == (choose(old state, name, now) is none)

  // An ordinary batch is full, unless it took all that was ready.
  claim if state.ordinary.row(name) is some(batch) {
    batch.messages.size == state.policy.batch_size
      or (batch.messages.size < state.policy.batch_size
        and every id: MessageId { not state.messages.is_ready(id) })
  }

  purpose = try choose(state, name, now)
  state.last_batch += 1
  var batch = Batch { id: BatchId(state.last_batch), purpose, sent: now }
  match purpose {
    :ordinary => {
      batch.messages = state.messages.first_in_line(state.policy.batch_size)
      state.messages.move_to(:out, batch.messages)
      state.ordinary.insert(name, batch)
    }
    :probe(id) => {
      case = state.docket.check_out(id)
      batch.messages = case.next_suspects()

      // If the harmless messages are what crashes this worker, it would lose every padded batch.
      if state.workers.get(name).confirmed_last_batch() { batch.harmless = padding(state, case) }
      state.investigating.insert(name, batch)
    }
    :check => {
      batch.harmless = state.messages.harmless_ids().first_items(check_size(state))
      state.investigating.insert(name, batch)
    }
  }

  prove if is_sound(old state) {
    every id in batch.harmless + batch.messages { state.messages.may_send(id) }
  }

  prove if is_sound(old state) { bookkeeping.is_consistent(state) }
  prove if is_sound(old state) { audit.has_true_records(state) }
  prove if is_sound(old state) { witnesses.are_true(state) }
  prove if is_sound(old state) { ordering.none_lingers(state) }

  state.messages.note_sent(name, batch.all_ids())
  prove if is_sound(old state) { ordering.holders_match(state) }
  proof ordering.sendable_is_in_turn(state)
  ship(state, batch)
}

// A case's own members may have been confirmed apart, but mustn't be put back together by accident.
fn padding(state: State, case: Case) -> List<MessageId> {
  size = min(case.padded_size(), check_size(state))
  room = Size.of(size - case.next_suspects().size) else return []
  members = Set.of(case.members)
  state.messages.harmless_ids().filter(id => not members.has(id)).first_items(room)
}

fn ship(state: State, batch: Batch) -> Shipment {
  messages = batch.all_ids().map(id => {
    (id, state.messages.body(id) else panic("a message that can be sent has a body"))
  })

  Shipment { id: batch.id, messages }
}
