// All that the server saves, and the rules that every change to it has to follow.
import server/rules
import server/saved_state
import server/store
import ./audit { is_sound }
import ./batches { Batch, Outcome }
import ./docket { Docket }
import ./ids { BatchId, CaseId, WorkerName }
import ./ledger { Ending, Ledger }
import ./messages { Messages }
import ./ordering
import ./pace { Pace }
import ./policy { Allotment, Policy }
import ./verdicts { Verdict }
import ./workers { Workers }

pub data State {
  policy: Policy = Policy {},
  messages: Messages = Messages.new(),
  docket: Docket = Docket.new(),
  pace: Pace = Pace {},
  verdicts: store.Table<CaseId, Verdict> = store.Table(),
  workers: Workers = Workers.new(),
  last_batch: Int = 0,
  // What `last_batch` was when an ordinary batch was last confirmed.
  last_batch_at_ordinary_ack: Int = 0,
  // The batches that are out. A worker has at most one, and any that isn't ordinary counts
  // against the investigations' allotment.
  ordinary: store.Table<WorkerName, Batch> = store.Table(),
  investigating: store.Table<WorkerName, Batch> = store.Table(),
  ledger: Ledger = Ledger.new(),
}

pub State is store.Tables { last_batch_at_ordinary_ack as "last_batch_at_new_work" }

pub const database = saved_state.Database<State>.new()

pub State is saved_state.Stored {
  // This runs after every change, and nothing is saved if a rule is broken.
  fn rules(before: State, after: State, edit tx: saved_state.Tx) {
    // More are out than the operator asked for only if every one of them was out already.
    within_allotment = after.investigating.size() <= after.policy.investigators
      or after.investigating.all_changes(before.investigating, (_, _, batch) => batch is none)
    kept_within_allotment =
      tx.keeps_rule("investigations stay within their allotment of workers", within_allotment)
    proved require kept_within_allotment

    only_ready = after.ordinary.all_new_values(
      before.ordinary,
      batch => batch.messages,
      ids => ids.all(id => before.messages.is_ready(id)),
    )
    kept_only_ready =
      tx.keeps_rule("an ordinary batch takes only messages that were ready", only_ready)
    proved require kept_only_ready

    has_verdict = after.messages.places.all_changes(before.messages.places, (id, _, place) => {
      some(:quarantined(case)) = place else return true
      after.verdicts.get(case) is some(verdict) and verdict.case.members.has(id)
    })

    kept_has_verdict =
      tx.keeps_rule("a message is quarantined only by a verdict that names it", has_verdict)
    proved require kept_has_verdict

    keeps_body = after.messages.bodies.all_changes(before.messages.bodies, (id, old_body, _) => {
      old_body is none or not after.messages.places.has(id)
    })

    tx.guard_rule("a message keeps its body for as long as it has a place", keeps_body)

    pads_safely = after.ordinary.all_new_values(
      before.ordinary,
      batch => batch.harmless,
      ids => ids.is_empty(),
    )
      and after.investigating.all_new_values(
        before.investigating,
        batch => batch.harmless,
        ids => ids.all(id => {
          before.messages.harmless.has(id)
            and after.messages.places.get(id) is not some(:quarantined(_))
        }),
      )
    tx.guard_rule("only investigations are padded, and only with harmless messages", pads_safely)

    // These never run. A new State is sound, so every later one is, and passes both guards.
    if not tx.skips_proof {
      proved require if is_sound(before) { is_sound(after) }
      proved require if is_sound(before) { keeps_body }
      proved require if is_sound(before) { pads_safely }
      proved require if is_sound(before) { ordering.hands_out_in_turn(before, after) }
      proved require after.messages.last_id >= before.messages.last_id

      // Investigations can't raise the allotment by taking more workers.
      proved require after.allotment() <= max(before.allotment(), after.policy.investigators)
    }
  }
}

// The allotment that's in force. No batch is taken back for a lower one, so it falls as they end.
pub fn State.allotment(self) -> Allotment {
  claim @investigating.size() <= result

  max(@policy.investigators, @investigating.size())
}

pub fn State.has_free_slot(self) -> Bool { @investigating.size() < @policy.investigators }

pub fn State.set_policy(edit self, policy: Policy) {
  if @investigating.size() > 0 { panic("a run begins with no batch out") }
  @policy = policy
}

pub fn State.ask_for_allotment(edit self, wanted: Allotment) {
  // Rule 10. No batch, worker or message is touched.
  claim identical(self, State {
    ..old self,
    policy: Policy { ..old @policy, investigators: wanted },
  })

  claim if is_sound(old self) { is_sound(self) }

  @policy.investigators = wanted
}

pub fn State.busy_workers(self) -> List<WorkerName> {
  @ordinary.all().keys() + @investigating.all().keys()
}

pub spec fn State.batch_out(self, name: WorkerName) -> Batch? {
  @ordinary.row(name) else @investigating.row(name)
}

pub spec fn State.lacks_only_batch_of(self, worker: WorkerName, was: State) -> Bool {
  every name: WorkerName {
    @batch_out(name) == if name == worker { none } else { was.batch_out(name) }
  }
}

// What the ledger would say of a batch that ended now.
pub spec fn State.ending(
  self,
  worker: WorkerName,
  batch: Batch,
  outcome: Outcome,
  time: Moment,
) -> Ending {
  Ending {
    batch,
    worker,
    outcome,
    time,
    last_sent: BatchId(@last_batch),
    previous: @ledger.facts().tracks.get(worker),
    were_checks_trusted: @policy.trust_checks,
  }
}

pub fn State.batch_of(self, name: WorkerName) -> Batch? {
  @ordinary.get(name) else @investigating.get(name)
}

pub fn State.remove_batch(edit self, name: WorkerName) -> Batch? {
  batch = @batch_of(name)
  @ordinary.remove(name)
  @investigating.remove(name)
  batch
}

// Handing out and ending batches is what empties the store, so it has to work when that's full:
// out of disk, or at three quarters of the memory limit, which is well after PUT is first refused.
pub fn change_even_if_full<T: Copy + Owned>(
  apply: pure fn(edit State, Moment) -> T uses nothing,
) -> T {
  database.change(rules.no_caller(), (state, tx) => {
    tx.allow_when_full()
    apply(edit state, tx.now)
  })
}
