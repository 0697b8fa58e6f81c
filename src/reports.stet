// The replies to requests that only read.
import ./ids { MessageId }
import ./protocol { Query }
import ./state { State }

pub fn answer(state: State, query: Query) -> List<u8> {
  match query {
    :body(id) => {
      // A finished message's body may still be here, as a harmless one.
      if not state.messages.places.has(id) { return line("ERR missing") }
      body = state.messages.body(id) else panic("a message that has a place has a body")
      concat(["OK {body.bytes.size}\n", body.bytes, "\n"])
    }
    :status(id) => line(status(state, id))
  }
}

fn line(text: Str) -> List<u8> { concat([text, "\n"]) }

fn status(state: State, id: MessageId) -> Text {
  if not state.messages.was_added(id) { return "ERR missing" }
  place = state.messages.places.get(id) else return "OK done"
  match place {
    :ready | :out => "OK {place.word()}"
    :suspect(case) => "OK suspect case={case} retries_used={state.docket.case(case).strikes.size}"
    :quarantined(case) => "OK quarantined case={case}"
  }
}
