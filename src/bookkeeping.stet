// How the State's tables fit together, so that no message is stranded or in two places. Every
// change is proved to keep this true.
import ./batches { Batch }
import ./ids { CaseId, MessageId, WorkerName, are_distinct }
import ./ordering { is_ordered }
import ./state { State }

pub spec fn is_consistent(state: State) -> Bool {
  state.messages.is_valid()
    and is_ordered(state.messages)
    and ordinary_batches_match(state)
    and cases_match(state)
    and verdicts_match(state)
    and probes_match(state)
    and every name: WorkerName {
      state.ordinary.row(name) is none or state.investigating.row(name) is none
    }
}

// A message is out just when it's in an ordinary batch, and then it's in only one.
spec fn ordinary_batches_match(state: State) -> Bool {
  are_sound = every name: WorkerName {
    if state.ordinary.row(name) is some(batch) { is_ordinary(state, batch) }
  }

  none_is_stranded = every id: MessageId {
    if state.messages.places.row(id) is some(:out) {
      any name: WorkerName { has_out(state, name, id) }
    }
  }

  none_is_shared = every id: MessageId, name: WorkerName, other: WorkerName {
    if has_out(state, name, id) and has_out(state, other, id) { name == other }
  }

  are_sound and none_is_stranded and none_is_shared
}

spec fn is_ordinary(state: State, batch: Batch) -> Bool {
  batch.purpose is :ordinary
    and batch.harmless.is_empty()
    and not batch.messages.is_empty()
    and are_distinct(batch.messages)
    and every id in batch.messages { state.messages.places.row(id) is some(:out) }
}

spec fn has_out(state: State, name: WorkerName, id: MessageId) -> Bool {
  state.ordinary.row(name) is some(batch) and batch.messages.has(id)
}

// A message is a suspect in a case just when that case is open and names it.
spec fn cases_match(state: State) -> Bool {
  are_sound = every case: CaseId {
    if state.docket.entries.row(case) is some(entry) {
      entry.case.is_well_formed() and not entry.case.members.is_empty()
    }
  }

  name_their_suspects = every case: CaseId, id: MessageId {
    (state.messages.places.row(id) == some(:suspect(case)))
      == (state.docket.entries.row(case) is some(entry) and entry.case.members.has(id))
  }

  are_sound and name_their_suspects
}

// A message is quarantined just when a verdict names it.
spec fn verdicts_match(state: State) -> Bool {
  every case: CaseId, id: MessageId {
    (state.messages.places.row(id) == some(:quarantined(case)))
      == (state.verdicts.row(case) is some(verdict) and verdict.case.members.has(id))
  }
}

// A case is out of the line just while one worker has the suspects that it called for.
spec fn probes_match(state: State) -> Bool {
  are_sound = every name: WorkerName {
    if state.investigating.row(name) is some(batch) { is_investigation(state, batch) }
  }

  none_is_stranded = every case: CaseId {
    if state.docket.entries.row(case) is some(entry) and entry.waiting_since is none {
      any name: WorkerName { is_probing(state, name, case) }
    }
  }

  none_is_shared = every case: CaseId, name: WorkerName, other: WorkerName {
    if is_probing(state, name, case) and is_probing(state, other, case) { name == other }
  }

  are_sound and none_is_stranded and none_is_shared
}

spec fn is_investigation(state: State, batch: Batch) -> Bool {
  match batch.purpose {
    :ordinary => false
    :check => batch.messages.is_empty()
    :probe(case) => state.docket.entries.row(case) is some(entry)
      and entry.waiting_since is none
      and entry.case.calls_for(batch.messages)
  }
}

spec fn is_probing(state: State, name: WorkerName, case: CaseId) -> Bool {
  state.investigating.row(name) is some(batch) and batch.purpose == :probe(case)
}
