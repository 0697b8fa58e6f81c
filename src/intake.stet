// Accepts new messages, and takes the suspects that they replace out of their cases.
import ./audit { has_true_records, is_sound }
import ./histories
import ./ids { CaseId, MessageId }
import ./messages { Arrival }
import ./ordering { lingers, none_lingers, only_these_linger }
import ./state { State }
import ./witnesses { adds_no_strike }

// Whether each of them has been saved with its key and body, under the next ids, from `first` on.
pub spec fn has_accepted(state: State, was: State, arrivals: [Arrival], first: MessageId) -> Bool {
  Int(first) == was.messages.last_id + 1
    and state.messages.last_id == was.messages.last_id + arrivals.size
    and every id: MessageId {
      if was.messages.last_id < Int(id) <= state.messages.last_id {
        state.messages.has_arrival(id, arrivals[Int(id) - Int(first)])
      }
    }
}

// Returns the first one's id. The others follow it in order.
pub fn accept(edit state: State, arrivals: [Arrival]) -> MessageId {
  claim if is_sound(old state) { is_sound(state) }
  claim if is_sound(old state) { has_accepted(state, old state, arrivals, result) }
  claim every id: MessageId {
    if is_sound(old state)
        and (old state).messages.bodies.row(id) is not none
        and state.messages.places.row(id) is not none {
      identical(state.messages.bodies.row(id), (old state).messages.bodies.row(id))
    }
  }

  older = arrivals.filter_map(arrival => state.messages.versions.newest.get(try arrival.key))
  first = state.messages.add(arrivals)
  prove if is_sound(old state) { has_true_records(state) }
  prove if is_sound(old state) { only_these_linger(state, older) }
  prove if is_sound(old state) { has_accepted(state, old state, arrivals, first) }
  drop_replaced_suspects(edit state, older)
  first
}

// Whether each message that isn't finished is where it was.
spec fn moves_no_message(was: State, state: State) -> Bool {
  every id: MessageId {
    state.messages.places.row(id) is none
      or state.messages.places.row(id) == was.messages.places.row(id)
  }
}

// Whether only suspects have been finished, and every other message has kept its body.
spec fn only_finishes_suspects(was: State, state: State) -> Bool {
  every id: MessageId {
    if state.messages.places.row(id) is none {
      was.messages.places.row(id) is none | some(:suspect(_))
    } else {
      identical(state.messages.bodies.row(id), was.messages.bodies.row(id))
    }
  }
}

// Finishes any of these that is a replaced suspect. A case that's out has to stay as its batch
// found it, so call this again for its members when it's back.
pub fn drop_replaced_suspects(edit state: State, ids: [MessageId]) {
  spec assumptions_hold = has_true_records(old state)
  claim state.messages.rewrites_no_body((old state).messages)
  claim adds_no_strike(old state, state) and moves_no_message(old state, state)
  claim if assumptions_hold { has_true_records(state) }
  claim if assumptions_hold { only_finishes_suspects(old state, state) }
  claim if assumptions_hold and only_these_linger(old state, ids) { none_lingers(state) }

  for at, id in ids {
    invariant state.messages.rewrites_no_body((old state).messages)
    invariant adds_no_strike(old state, state) and moves_no_message(old state, state)
    invariant if assumptions_hold { has_true_records(state) }
    invariant if assumptions_hold { only_finishes_suspects(old state, state) }
    invariant every each: MessageId {
      if assumptions_hold and lingers(state, each) {
        lingers(old state, each) and not ids[..at].has(each)
      }
    }

    if state.messages.versions.is_replaced(id)
        and state.messages.places.get(id) is some(:suspect(case))
        and state.docket.is_in_line(case) {
      drop_replaced_members(edit state, case)
    }
  }
}

fn drop_replaced_members(edit state: State, id: CaseId) {
  spec assumptions_hold =
    has_true_records(old state) and (old state).docket.entries.row(id)?.waiting_since is not none
  claim state.messages.rewrites_no_body((old state).messages)
  claim adds_no_strike(old state, state) and moves_no_message(old state, state)
  claim if assumptions_hold { has_true_records(state) }
  claim if assumptions_hold { only_finishes_suspects(old state, state) }
  claim every each: MessageId {
    if assumptions_hold and lingers(state, each) {
      lingers(old state, each) and (old state).messages.places.row(each) != some(:suspect(id))
    }
  }

  var entry = state.docket.get(id) else panic("a case that's in line is open")
  replaced = state.messages.replaced_among(entry.case.members)
  spec was = entry.case
  entry.case.drop(replaced)
  proof histories.survives_narrowing(
    was.history,
    was.members,
    entry.case,
    state.ledger.facts().endings,
  )
  state.messages.finish(replaced)
  if entry.case.is_closed() { state.docket.remove(id) } else { state.docket.put(id, entry) }
}
