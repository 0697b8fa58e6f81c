// The replies to requests that only read.
import ./batches { Delivery }
import ./cases { Strike }
import ./health
import ./ids { CaseId, MessageId, MessageKey, WorkerName }
import ./protocol { Query }
import ./state { State }

const page_size = 100

pub fn answer(state: State, query: Query, now: Moment) -> List<u8> {
  reply: Text = match query {
    :body(id) => return body(state, id)
    :status(id) => status(state, id)
    :find(key) => find(state, key)
    :stats => stats(state)
    :allotment => "OK {state.allotment()}"
    :workers(after) => listing(workers(state, after, now))
    :quarantined(after) => listing(quarantined(state, after))
    :history(id) => history(state, id)
  }

  concat([reply, "\n"])
}

fn listing(lines: List<Text>) -> Text { (["OK {lines.size}"] + lines).join("\n") }

fn id_list(ids: [MessageId]) -> Text { ids.map(id => "{id}").join(",") }

fn body(state: State, id: MessageId) -> List<u8> {
  // A finished message's body may still be here, as a harmless one.
  if not state.messages.places.has(id) { return concat(["ERR missing\n"]) }
  found = state.messages.body(id) else panic("a message that has a place has a body")
  concat(["OK {found.bytes.size}\n", found.bytes, "\n"])
}

fn status(state: State, id: MessageId) -> Text {
  if not state.messages.was_added(id) { return "ERR missing" }
  place = state.messages.places.get(id) else return "OK done"
  line: Text = match place {
    :ready | :ready_early(_) | :waiting | :out => "OK {place.word()}"
    :suspect(case) => "OK suspect case={case} retries_used={state.docket.case(case).strikes.size}"
    :quarantined(case) => "OK quarantined case={case}"
  }

  if state.messages.versions.key(id) is some(key) { "{line} key={key}" } else { line }
}

fn find(state: State, key: MessageKey) -> Text {
  id = state.messages.versions.newest.get(key) else return "ERR missing"
  if state.messages.places.has(id) { "OK {id}" } else { "ERR missing" }
}

fn stats(state: State) -> Text {
  words: List<Text> = ["ready", "out", "suspect", "quarantined"]
  counts = words.map(word => "{word}={state.messages.count(word)}").join(" ")
  "OK {counts} cases={state.docket.size()} investigating={state.investigating.size()}"
    + " waiting={state.messages.count("waiting")}"
}

fn workers(state: State, after: WorkerName?, now: Moment) -> List<Text> {
  state.workers.by_name.all().after(after).limit(page_size).to_list().map(((name, worker)) => {
    rating = health.rating(state, worker, now)
    "worker={name} health={rating.name} losses_in_a_row={worker.losses_in_a_row}"
  })
}

fn quarantined(state: State, after: CaseId?) -> List<Text> {
  state.verdicts.all()
    .after(after)
    .limit(page_size)
    .to_list()
    .map(((id, verdict)) => quarantine_line(state, id, verdict.case.members))
}

fn quarantine_line(state: State, case: CaseId, members: [MessageId]) -> Text {
  var line = "case={case} messages={id_list(members)}"
  keys = members.map(id => state.messages.versions.key(id))
  if keys.any(key => key is not none) {
    line.add(" keys={keys.map(key => if key is some(text) { "{text}" } else { "" }).join(",")}")
  }

  replaced = state.messages.replaced_among(members)
  if not replaced.is_empty() { line.add(" replaced={id_list(replaced)}") }
  line
}

fn history(state: State, id: CaseId) -> Text {
  case = state.verdicts.get(id)?.case else state.docket.get(id)?.case else return "ERR missing"
  listing(case.history.map(delivery => delivery_line(delivery, case.strikes)))
}

fn delivery_line(delivery: Delivery, strikes: [Strike]) -> Text {
  var line = "batch={delivery.batch} ended={delivery.ended} worker={delivery.worker}"
  line.add(" kind={delivery.kind.name} outcome={delivery.outcome.name}")
  line.add(" size={delivery.size} harmless={delivery.harmless} held={id_list(delivery.messages)}")
  if strikes.first_where(strike => strike.lost == delivery.batch) is some(strike) {
    line.add(" strike={strike.confirmed_before},{strike.confirmed_after}")
  }

  line
}
