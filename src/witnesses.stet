// Rule 1: each strike stands for a worker that really was otherwise healthy.
import ./audit { is_sound }
import ./cases { Strike }
import ./health { Worker }
import ./ids { BatchId, CaseId, MessageId, WorkerName }
import ./ledger { Endings, Facts }
import ./state { State }

// A quarantined message has a verdict, whose case has two different witnesses.
pub proof fn quarantine_has_two_witnesses(state: State, id: MessageId, case: CaseId) {
  claim if is_sound(state) and state.messages.places.row(id) == some(:quarantined(case)) {
    state.verdicts.row(case)?.case is some(found)
      and found.members.has(id)
      and any first in found.strikes {
        any second in found.strikes {
          first.worker != second.worker
            and is_witnessed(first, found.members, state.ledger.facts().endings)
            and is_witnessed(second, found.members, state.ledger.facts().endings)
        }
      }
  } by {
    strikes_are_witnessed(state, case)
  }
}

// Rule 2: that goes for every retry that's used, even if the case is still open.
pub proof fn strikes_are_witnessed(state: State, id: CaseId) {
  claim if is_sound(state) and state.docket.entries.row(id)?.case is some(case) {
    every strike in case.strikes {
      is_witnessed(strike, case.members, state.ledger.facts().endings)
    }
  }

  claim if is_sound(state) and state.verdicts.row(id)?.case is some(case) {
    every strike in case.strikes {
      is_witnessed(strike, case.members, state.ledger.facts().endings)
    }
  }
}

// Rule 8: one outage accounts for one of a quarantine's strikes at most.
pub proof fn outage_is_not_enough(state: State, id: CaseId, outage: Outage) {
  spec endings = state.ledger.facts().endings
  claim if is_sound(state)
      and outage.stops_ordinary_work(endings)
      and state.verdicts.row(id)?.case is some(case) {
    every later in 0..case.strikes.size {
      every earlier in 0..later {
        not (outage.touches(case.strikes[earlier].lost, endings)
          and outage.touches(case.strikes[later].lost, endings))
      }
    }
  }
}

// Any stretch of time, given by the newest batch that had been sent when it began and when it
// ended.
pub spec data Outage { began: BatchId, ended: BatchId }

// Whether none of the batches that were both sent and confirmed within it was ordinary, or ended
// under --trust-checks.
spec fn Outage.stops_ordinary_work(self, endings: Endings) -> Bool {
  every id: BatchId {
    if endings.get(id) is some(ending)
        and @began < id
        and ending.last_sent < @ended
        and ending.outcome is :confirmed {
      ending.batch.purpose is not :ordinary and not ending.were_checks_trusted
    }
  }
}

// Whether the batch was out at any time during it.
spec fn Outage.touches(self, id: BatchId, endings: Endings) -> Bool {
  id <= @ended and endings.get(id) is some(ending) and @began <= ending.last_sent
}

// One worker confirmed a batch and lost its next, which held these messages and no others. It had
// once confirmed a batch that large, and it went on to back the loss up.
spec fn is_witnessed(strike: Strike, members: [MessageId], endings: Endings) -> Bool {
  endings.get(strike.lost) is some(trial)
    and trial.worker == strike.worker
    and trial.outcome is :lost
    and trial.batch.messages == members
    and trial.batch.harmless.is_empty()
    and trial.previous is some(previous)
    and previous.batch == strike.confirmed_before
    and previous.outcome is :confirmed
    and previous.capacity >= members.size
    and endings.get(strike.confirmed_after)?.worker == strike.worker
    and is_backed_up(strike, endings)
}

// Rule 7: with no other loss since the trial, the worker confirmed an ordinary batch. Under
// --trust-checks, any batch will do.
spec fn is_backed_up(strike: Strike, endings: Endings) -> Bool {
  endings.get(strike.confirmed_after) is some(after)
    and after.outcome is :confirmed
    and (after.batch.purpose is :ordinary or after.were_checks_trusted)
    and after.previous?.last_lost == strike.lost
    and strike.last_sent == after.last_sent
    and endings.get(strike.lost) is some(trial)
    and trial.last_sent < strike.confirmed_after
}

// ## What every change keeps true

pub spec fn are_true(state: State) -> Bool {
  facts = state.ledger.facts()
  workers_match = every name: WorkerName {
    if state.workers.by_name.row(name) is some(worker) { matches_track(worker, name, facts) }
  }

  were_followed_up = every id: CaseId, strike: Strike {
    if has_strike(state, id, strike) { is_backed_up(strike, facts.endings) }
  }

  facts.links_each_worker() and workers_match and were_followed_up
}

// A worker's row is about the last batch that it ended.
pub spec fn matches_track(worker: Worker, name: WorkerName, facts: Facts) -> Bool {
  facts.tracks.get(name) is some(track)
    and worker.capacity <= track.capacity
    and (if worker.standing is :confirmed(batch) {
      track.batch == batch and track.outcome is :confirmed
    })
    and if worker.accusation is some(accusation) { track.last_lost == accusation.trial }
}

pub spec fn has_strike(state: State, id: CaseId, strike: Strike) -> Bool {
  (state.docket.entries.row(id) is some(entry) and entry.case.strikes.has(strike))
    or (state.verdicts.row(id) is some(verdict) and verdict.case.strikes.has(strike))
}

pub spec fn adds_no_strike(was: State, state: State) -> Bool {
  every id: CaseId, strike: Strike {
    if has_strike(state, id, strike) { has_strike(was, id, strike) }
  }
}
