// Rule 9: what keeps a key's messages in order. Every change is proved to keep this true.
import ./ids { MessageId, MessageKey, WorkerName }
import ./messages { Messages }
import ./state { State }

pub spec fn hands_out_in_turn(before: State, after: State) -> Bool {
  every name: WorkerName, id: MessageId {
    if after.batch_out(name) != before.batch_out(name) and holds(after, name, id) {
      is_in_turn(after, id)
    }
  }
}

// Whether handing it out now would keep the rule: no newer message with its key was ever accepted,
// and no batch holds an older one.
pub spec fn is_in_turn(state: State, id: MessageId) -> Bool {
  every other: MessageId {
    if other != id and state.messages.key_facts().share_key(id, other) {
      other < id and every name: WorkerName { not holds(state, name, other) }
    }
  }
}

pub spec fn holds(state: State, name: WorkerName, id: MessageId) -> Bool {
  state.batch_out(name) is some(batch) and (batch.harmless.has(id) or batch.messages.has(id))
}

// ## Between changes

pub spec fn holders_match(state: State) -> Bool {
  every id: MessageId, name: WorkerName {
    state.messages.versions.is_with(id, name)
        == (holds(state, name, id) and state.messages.key_facts().keys.has(id))
      and if holds(state, name, id) { Int(id) <= state.messages.last_id }
  }
}

// Whether it's a replaced suspect whose case isn't out.
pub spec fn lingers(state: State, id: MessageId) -> Bool {
  state.messages.key_facts().was_replaced(id)
    and state.messages.places.row(id) is some(:suspect(case))
    and state.docket.entries.row(case) is some(entry)
    and entry.waiting_since is not none
}

pub spec fn none_lingers(state: State) -> Bool {
  every id: MessageId { not lingers(state, id) }
}

pub spec fn only_these_linger(state: State, ids: [MessageId]) -> Bool {
  every id: MessageId {
    if lingers(state, id) { ids.has(id) }
  }
}

// ## Even partway through a change

pub spec fn is_ordered(messages: Messages) -> Bool {
  opaque
  messages.versions.is_valid()
    and knows_each_key(messages)
    and offers_only_the_latest(messages)
    and newer_ones_wait(messages)
    and one_version_is_out(messages)
    and none_waits_in_vain(messages)
}

pub spec fn knows_each_key(messages: Messages) -> Bool {
  every id: MessageId {
    is_kept = messages.places.row(id) is not none or messages.harmless.row(id) is not none
    has_key = messages.key_facts().keys.has(id)
    (if is_kept or has_key { Int(id) <= messages.last_id })
      and if is_kept and has_key { messages.versions.by_id.row(id) is not none }
  }
}

pub spec fn offers_only_the_latest(messages: Messages) -> Bool {
  every id: MessageId {
    is_harmless = messages.harmless.row(id) is not none
    not (is_harmless and messages.is_waiting(id))
      and if is_harmless or messages.is_in_line(id) { not messages.key_facts().was_replaced(id) }
  }
}

pub spec fn newer_ones_wait(messages: Messages) -> Bool {
  facts = messages.key_facts()
  every id: MessageId, name: WorkerName {
    if messages.versions.is_with(id, name) {
      facts.was_replaced(id) == messages.is_waiting(facts.latest_of(id))
    }
  }
}

pub spec fn one_version_is_out(messages: Messages) -> Bool {
  every id: MessageId, name: WorkerName, other: MessageId, other_name: WorkerName {
    if messages.versions.is_with(id, name) and messages.versions.is_with(other, other_name) {
      id == other or not messages.key_facts().share_key(id, other)
    }
  }
}

pub spec fn none_waits_in_vain(messages: Messages) -> Bool {
  every id: MessageId {
    if messages.is_waiting(id) {
      messages.key_facts().keys.get(id) is some(key) and has_key_out(messages, key)
    }
  }
}

pub spec fn has_key_out(messages: Messages, key: MessageKey) -> Bool {
  any id: MessageId, name: WorkerName {
    messages.versions.is_with(id, name) and messages.key_facts().keys.get(id) == key
  }
}

// ## Lemmas

pub proof fn survives_version(was: Messages, messages: Messages, id: MessageId, key: MessageKey) {
  spec assumptions_hold =
    is_ordered(was) and was.is_unused(id) and messages.follows_version(was, id, key)
  claim if assumptions_hold { offers_only_the_latest(messages) }
  claim if assumptions_hold { newer_ones_wait(messages) }
  claim if assumptions_hold { one_version_is_out(messages) }
  claim if assumptions_hold { none_waits_in_vain(messages) }
}

pub proof fn sendable_is_in_turn(state: State) {
  claim every id: MessageId {
    if is_ordered(state.messages) and holders_match(state) and state.messages.may_send(id) {
      is_in_turn(state, id)
    }
  }
}
