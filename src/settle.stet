// Acts on the end of a batch, or of a quarantine.
import ./audit { has_true_records, is_sound }
import ./batches { Batch, Delivery, Kind, Outcome, Purpose }
import ./bookkeeping { is_consistent }
import ./cases { Case, Departures, Strike }
import ./docket { Entry }
import ./health { Accusation, Worker }
import ./histories { describes, has_true_history }
import ./ids { BatchId, CaseId, MessageId, WorkerName }
import ./intake { drop_replaced_suspects }
import ./ledger { Ending }
import ./ordering { holders_match, none_lingers, only_these_linger }
import ./schedule
import ./state { State }
import ./verdicts { Disposal }
import ./witnesses { adds_no_strike, has_strike }

// ## The end of a batch

pub fn end_batch(edit state: State, name: WorkerName, outcome: Outcome, now: Moment) {
  spec facts = (old state).ledger.facts()
  claim (old state).batch_out(name) is some(out)
    and identical(
      state.ledger.facts(),
      facts.after_batch((old state).ending(name, out, outcome, now)),
    )
  claim state.messages.rewrites_no_body((old state).messages)
  claim quarantines_by_verdict(old state, state)
  claim if is_sound(old state) { has_true_records(state) }
  claim if is_sound(old state) { witnesses.are_true(state) }
  claim if is_sound(old state) { holders_match(state) and none_lingers(state) }
  claim if is_sound(old state) { state.lacks_only_batch_of(name, old state) }

  batch = state.batch_of(name) else panic("only a worker that has a batch can end one")
  ending: ProofOnly<Ending> = proof_only(state.ending(name, batch, outcome, now))
  delivery = delivery_of(state, name, batch, outcome, now)
  var worker = judge_worker(edit state, batch, delivery)
  update_accusation(edit state, edit worker, batch.purpose, delivery)

  spec assumptions_hold = is_sound(old state)
  prove if assumptions_hold { has_true_records(state) }
  prove if assumptions_hold { is_ending(state, delivery, ending) }
  prove if assumptions_hold { not facts.endings.has(ending.batch.id) }
  act_on(edit state, batch.purpose, delivery, ending)

  // The worker's row is saved only now that the ledger has this batch, so that they agree.
  prove if assumptions_hold { state.ledger.facts().links_each_worker() }
  prove if assumptions_hold { witnesses.matches_track(worker, name, state.ledger.facts()) }
  state.workers.put(name, worker)

  prove if assumptions_hold { has_true_records(state) and none_lingers(state) }
  prove identical(state.messages.key_facts(), (old state).messages.key_facts())
  state.messages.note_returned(name, batch.all_ids())
}

// Returns the record of a batch that ends now. Call this before the worker's row is changed.
fn delivery_of(
  state: State,
  name: WorkerName,
  batch: Batch,
  outcome: Outcome,
  now: Moment,
) -> Delivery {
  // It says what the ledger is about to, since the worker's row matches its track.
  claim if is_sound(state) and state.batch_out(name) == batch {
    is_ending(state, result, state.ending(name, batch, outcome, now))
  }

  worker = state.workers.get(name)
  Delivery {
    batch: batch.id,
    worker: name,
    ended: now,
    kind: kind_of(state, batch.purpose),
    outcome,
    confirmed_before: worker.just_confirmed(),
    capacity: worker.capacity,
    size: batch.size(),
    harmless: batch.harmless.size,
    messages: batch.messages,
  }
}

fn kind_of(state: State, purpose: Purpose) -> Kind {
  match purpose {
    :ordinary => :ordinary
    :probe(id) if state.docket.case(id).stage is :trial => :trial
    :probe(_) | :check => :probe
  }
}

// Whether both of these tell of the batch that a worker has out.
spec fn is_ending(state: State, delivery: Delivery, ending: Ending) -> Bool {
  state.batch_out(ending.worker) == ending.batch
    and ending.last_sent == BatchId(state.last_batch)
    and describes(delivery, ending, delivery.messages)
    and delivery.messages == ending.batch.messages
}

// ## What it means for the workers

// Takes in what the batch says about any worker's health. Returns its own worker's new row, which
// has yet to be saved.
fn judge_worker(edit state: State, batch: Batch, delivery: Delivery) -> Worker {
  (outcome, now) = (delivery.outcome, delivery.ended)

  // Those who lost these suspects earlier can't put that down to poison.
  if outcome is :confirmed and batch.purpose is :probe(id) {
    state.workers.blame(state.docket.case(id).losses_of(batch.messages))
  }

  worker = health.after_batch(state, state.workers.get(delivery.worker), batch, outcome, now)
  if outcome is :lost and worker.is_failing() and batch.purpose is not :ordinary {
    state.workers.bar_failing(batch.time_held(now, state.policy.batch_timeout), now)
  }

  worker
}

// The batch may back up or cancel the last trial that its worker lost, and may be such a trial.
fn update_accusation(edit state: State, edit worker: Worker, purpose: Purpose, delivery: Delivery) {
  is_telling = delivery.outcome is :lost or state.policy.trusts(purpose)
  if is_telling and worker.accusation.take() is some(accusation) {
    follow_up(edit state, accusation, delivery.batch, delivery.outcome)
  }

  if purpose is :probe(id) and delivery.kind is :trial and delivery.outcome is :lost {
    worker.accusation = Accusation { case: id, trial: delivery.batch }
  }
}

fn follow_up(edit state: State, accusation: Accusation, next: BatchId, outcome: Outcome) {
  claim quarantines_by_verdict(old state, state)
  claim every id: CaseId, strike: Strike {
    if has_strike(state, id, strike) and not has_strike(old state, id, strike) {
      outcome is :confirmed
        and strike.lost == accusation.trial
        and strike.confirmed_after == next
        and strike.last_sent == BatchId(state.last_batch)
    }
  }

  claim if has_true_records(old state) { has_true_records(state) }
  claim if has_true_records(old state) and none_lingers(old state) { none_lingers(state) }

  var entry = state.docket.get(accusation.case) else return  // It was decided without this worker.
  entry.case.follow_up(accusation.trial, next, outcome, BatchId(state.last_batch))
  state.docket.put(accusation.case, entry)
  quarantine_if_decided(edit state, accusation.case)
}

// ## What it means for the messages

fn act_on(edit state: State, purpose: Purpose, delivery: Delivery, ending: ProofOnly<Ending>) {
  claim identical(state.ledger.facts(), (old state).ledger.facts().after_batch(ending))
  claim if is_consistent(old state) and (old state).batch_out(delivery.worker)?.purpose == purpose {
    state.lacks_only_batch_of(delivery.worker, old state)
  }

  claim state.messages.rewrites_no_body((old state).messages)
  claim quarantines_by_verdict(old state, state)
  claim if has_true_records(old state)
      and is_ending(old state, delivery, ending)
      and ending.batch.purpose == purpose {
    has_true_records(state)
      and adds_no_strike(old state, state)
      and if none_lingers(old state) { none_lingers(state) }
  }

  match purpose {
    :ordinary => {
      end_ordinary(edit state, delivery, ending)
      drop_replaced_suspects(edit state, delivery.messages)
    }
    :probe(id) => {
      case = state.docket.case(id)
      members = case.members
      end_probe(edit state, id, case, delivery, ending)
      drop_replaced_suspects(edit state, members)
      quarantine_if_decided(edit state, id)
    }
    :check => end_check(edit state, delivery, ending)
  }
}

fn end_check(edit state: State, delivery: Delivery, ending: ProofOnly<Ending>) {
  claim if has_true_records(old state)
      and is_ending(old state, delivery, ending)
      and ending.batch.purpose is :check {
    has_true_records(state) and if none_lingers(old state) { none_lingers(state) }
  }

  proof audit.others_survive(state, ending)
  state.ledger.note_batch(ending)
  state.investigating.remove(delivery.worker)
  if delivery.outcome is :lost { state.messages.note_lost_check() }
}

fn end_ordinary(edit state: State, delivery: Delivery, ending: ProofOnly<Ending>) {
  claim if has_true_records(old state)
      and is_ending(old state, delivery, ending)
      and ending.batch.purpose is :ordinary {
    has_true_records(state)
      and adds_no_strike(old state, state)
      and if none_lingers(old state) { only_these_linger(state, delivery.messages) }
  }

  proof audit.others_survive(state, ending)
  proof histories.starts_true(delivery, ending, state.ledger.facts().endings)
  state.ledger.note_batch(ending)
  state.ordinary.remove(delivery.worker)
  match delivery.outcome {
    :confirmed => {
      state.messages.note_confirmed(delivery.messages, delivery.ended)
      state.messages.finish(delivery.messages)
      state.last_batch_at_ordinary_ack = state.last_batch
    }
    :lost => open_case(edit state, Case(delivery), delivery.ended)
  }
}

fn end_probe(
  edit state: State,
  id: CaseId,
  take case: Case,
  delivery: Delivery,
  ending: ProofOnly<Ending>,
) {
  spec assumptions_hold = has_true_records(old state)
    and is_ending(old state, delivery, ending)
    and ending.batch.purpose == :probe(id)
    and (old state).docket.entries.row(id)?.case == old case
  claim if assumptions_hold { has_true_records(state) and adds_no_strike(old state, state) }
  claim if assumptions_hold and none_lingers(old state) {
    only_these_linger(state, (old case).members)
  }

  proof audit.others_survive(state, ending)
  proof histories.survives_probe(case, delivery, ending, state.ledger.facts().endings)
  state.ledger.note_batch(ending)
  departures = advance_case(edit state, edit case, delivery)

  // So far the case is only changed here, and not in the docket.
  prove if assumptions_hold { is_consistent(state) and audit.accounts_for_messages(state) }
  prove if assumptions_hold {
    has_true_history(case, state.ledger.facts().endings) or case.is_closed()
  }

  waiting_since = schedule.place_in_line(state, case, delivery)
  file_case(edit state, delivery.worker, id, Entry { case, waiting_since }, departures)
  prove if assumptions_hold { is_consistent(state) }
  prove if assumptions_hold { audit.accounts_for_messages(state) }
  prove if assumptions_hold { audit.has_true_histories(state) }
}

// Tells the case how its probe ended. That may give new harmless messages, or change the pace.
fn advance_case(edit state: State, edit case: Case, delivery: Delivery) -> Departures {
  lines_before = case.lines_kept()
  history = case.history + [delivery]  // The case drops what concerns only those that leave it.
  departures = case.record(delivery)
  keep_as_harmless(edit state, delivery, departures.finished, history)

  lines_gained = case.lines_kept() + departures.lines_kept() - lines_before
  state.pace.note_probe(delivery.outcome, lines_gained, delivery.ended)
  departures
}

fn keep_as_harmless(
  edit state: State,
  probe: Delivery,
  finished: [MessageId],
  history: [Delivery],
) {
  if probe.outcome is :confirmed { state.messages.note_confirmed_suspects(probe.messages) }
  state.messages.note_confirmed(cases.most_confirmed_together(finished, history), probe.ended)
}

// Takes a case back from the worker that probed it, and sends each member its way.
fn file_case(
  edit state: State,
  name: WorkerName,
  id: CaseId,
  take entry: Entry,
  departures: Departures,
) {
  spec case = (old entry).case
  claim if is_consistent(old state)
      and (old state).investigating.row(name)?.purpose == :probe(id)
      and (old state).docket.entries.row(id) is some(was)
      and departures.divides(was.case.members, case.members)
      and (old entry).waiting_since is not none
      and (case.is_closed() or case.is_well_formed())
      and (if departures.split_off is some(other) {
        other.is_well_formed() and not other.is_closed()
      }) {
    is_consistent(state)
  }

  // Nothing else changes.
  claim state.investigating.row(name) is none
    and state.investigating.differs_only_at((old state).investigating, name)
  claim every each: CaseId {
    if state.docket.entries.row(each) is some(now) {
      (each != id and (old state).docket.entries.row(each) == now)
        or (each == id and now.case == case and not case.is_closed())
        or departures.split_off == now.case
    }
  }

  claim every message: MessageId {
    state.messages.places.row(message) is not none
      or (old state).messages.places.row(message) is none
      or departures.finished.has(message)
  }

  state.investigating.remove(name)
  state.messages.finish(departures.finished)
  if entry.case.is_closed() { state.docket.remove(id) } else { state.docket.put(id, entry) }

  // These messages have waited since their last delivery, which puts them ahead of the case that
  // they left. They're the likelier ones to be innocent.
  if departures.split_off is some(other) { open_case(edit state, other, other.latest().ended) }
}

fn open_case(edit state: State, case: Case, waiting_since: Moment) {
  id = state.docket.open(case, waiting_since)
  state.messages.move_to(:suspect(id), case.members)
}

// ## Quarantine

// Whether every verdict stays, and one of them names each message that has gone into quarantine.
spec fn quarantines_by_verdict(was: State, state: State) -> Bool {
  verdicts_stay = every case: CaseId {
    was.verdicts.row(case) is none or identical(state.verdicts.row(case), was.verdicts.row(case))
  }

  verdicts_stay and every id: MessageId {
    if state.messages.places.row(id) is some(:quarantined(case)) {
      was.messages.places.row(id) == some(:quarantined(case))
        or (state.verdicts.row(case) is some(verdict) and verdict.case.members.has(id))
    }
  }
}

pub fn quarantine_if_decided(edit state: State, id: CaseId) {
  claim quarantines_by_verdict(old state, state)
  claim adds_no_strike(old state, state)
  claim if has_true_records(old state) { has_true_records(state) }
  claim if has_true_records(old state) and none_lingers(old state) { none_lingers(state) }
  claim if is_sound(old state) { is_sound(state) }

  entry = state.docket.get(id) else return

  // A batch that's out may yet clear the case, so the verdict waits for it.
  if entry.waiting_since is none { return }
  verdict = verdicts.judge(entry.case, state.policy.retries) else return
  state.docket.remove(id)
  state.messages.quarantine(id, verdict.case.members)
  state.verdicts.insert(id, verdict)
}

// Returns false if that case isn't in quarantine.
pub fn end_quarantine(edit state: State, id: CaseId, disposal: Disposal) -> Bool {
  claim match (old state).verdicts.row(id) {
    some(verdict) => result
      and identical(
        state.ledger.facts(),
        (old state).ledger.facts().after_disposal(verdict.case.members, disposal),
      )
    none => not result and identical(state, old state)
  }

  claim if is_sound(old state) { is_sound(state) }

  verdict = state.verdicts.get(id) else return false
  state.ledger.note_disposal(verdict.case.members, disposal)
  state.verdicts.remove(id)
  match disposal {
    :release => state.messages.requeue(verdict.case.members)
    :discard => state.messages.finish(verdict.case.members)
  }

  true
}

// ## Failures of the server's own

// Takes back a worker's batch, if it has one. This is for failures on the server's side, so it
// counts against neither the worker nor the messages.
pub fn take_back(edit state: State, name: WorkerName, now: Moment) {
  claim state.lacks_only_batch_of(name, old state)
  claim state.messages.rewrites_no_body((old state).messages)
  claim if is_sound(old state) { is_sound(state) }

  batch = state.remove_batch(name) else return
  state.messages.note_returned(name, batch.all_ids())
  match batch.purpose {
    :ordinary => state.messages.requeue(batch.messages)
    :probe(id) => {
      case = state.docket.case(id)
      state.docket.put(id, Entry { case, waiting_since: now })

      // The case is only back in line, so its evidence stands.
      prove adds_no_strike(old state, state)
      prove if is_sound(old state) { is_consistent(state) }
      prove if is_sound(old state) { has_true_records(state) }
      drop_replaced_suspects(edit state, case.members)
      quarantine_if_decided(edit state, id)
    }
    :check => {}
  }
}
