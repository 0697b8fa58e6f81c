// Accepts new messages, and takes the suspects that they replace out of their cases.
import ./ids { CaseId, MessageId }
import ./messages { Arrival }
import ./state { State }

// Returns the first one's id. The others follow it in order.
pub fn accept(edit state: State, arrivals: [Arrival]) -> MessageId {
  older = arrivals.filter_map(arrival => state.messages.versions.newest.get(try arrival.key))
  first = state.messages.add(arrivals)
  drop_replaced_suspects(edit state, older)
  first
}

// Finishes any of these that is a replaced suspect. A case that's out has to stay as its batch
// found it, so call this again for its members when it's back.
pub fn drop_replaced_suspects(edit state: State, ids: [MessageId]) {
  for id in ids {
    if state.messages.versions.is_replaced(id)
        and state.messages.places.get(id) is some(:suspect(case))
        and state.docket.is_in_line(case) {
      drop_replaced_members(edit state, case)
    }
  }
}

fn drop_replaced_members(edit state: State, id: CaseId) {
  var entry = state.docket.get(id) else panic("a case that's in line is open")
  replaced = entry.case.members.filter(member => state.messages.versions.is_replaced(member))
  entry.case.drop(replaced)
  state.messages.finish(replaced)
  if entry.case.is_closed() { state.docket.remove(id) } else { state.docket.put(id, entry) }
}
