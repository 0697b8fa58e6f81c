// What producers, workers and operators have really done since the queue was new. It's the truth
// that the proofs in audit.stet hold the server's records to.
//
// Only proofs can read it. It's never worked out or saved.
import server/store
import ./batches { Batch, Outcome }
import ./ids { BatchId, MessageId, MessageKey, WorkerName }
import ./verdicts { Disposal }

// The last batch that a worker ended, the size of the largest that it had confirmed by then, and
// the last that it had lost.
pub spec data Track { batch: BatchId, outcome: Outcome, capacity: Int, last_lost: BatchId? }
  where capacity >= 0

// A batch that was taken back has no ending.
pub spec data Ending {
  batch: Batch,
  worker: WorkerName,
  outcome: Outcome,
  time: Moment,
  last_sent: BatchId,  // The newest batch that had been sent to any worker.
  previous: Track?,
  were_checks_trusted: Bool,
}

pub type Endings = SpecMap<BatchId, Ending>

pub spec data Facts {
  endings: Endings = SpecMap<BatchId, Ending>(),
  tracks: SpecMap<WorkerName, Track> = SpecMap<WorkerName, Track>(),
  // The messages that a worker has confirmed since they were put, or last released.
  confirmed: List<MessageId> = [],
  discarded: List<MessageId> = [],
}

pub spec fn Facts.after_batch(self, ending: Ending) -> Facts {
  Ending { batch, worker, outcome, previous, .. } = ending
  confirmed_size = if outcome is :confirmed { batch.harmless.size + batch.messages.size } else { 0 }
  capacity = max(previous?.capacity else 0, confirmed_size)
  last_lost = if outcome is :lost { some(batch.id) } else { previous?.last_lost }
  Facts {
    ..self,
    endings: @endings.with_entry(batch.id, ending),
    tracks: @tracks.with_entry(worker, Track { batch: batch.id, outcome, capacity, last_lost }),
    confirmed: if outcome is :confirmed { @confirmed + batch.messages } else { @confirmed },
  }
}

pub spec fn Facts.after_disposal(self, ids: [MessageId], disposal: Disposal) -> Facts {
  match disposal {
    :release => Facts { ..self, confirmed: @confirmed.filter(id => not ids.has(id)) }
    :discard => Facts { ..self, discarded: @discarded + ids }
  }
}

// A track names batches that the same worker ended, and says how the last did.
pub spec fn Facts.links_each_worker(self) -> Bool {
  (every name: WorkerName {
    if @tracks.get(name) is some(track) { @is_track_of(name, track) }
  })
    and every id: BatchId {
      if @endings.get(id) is some(ending) and ending.previous is some(track) {
        @is_track_of(ending.worker, track)
      }
    }
}

spec fn Facts.is_track_of(self, name: WorkerName, track: Track) -> Bool {
  @endings.get(track.batch) is some(ending)
    and ending.worker == name
    and ending.outcome == track.outcome
    and if track.last_lost is some(lost) { @endings.get(lost)?.worker == name }
}

// The facts are a table's only row, since an unsaved table leaves the saved format alone. No code
// can depend on them, so a server that restarts acts just like one that kept them, and the proofs
// are about that one.
pub type Ledger { rows: store.Table<Int, ProofOnly<Facts>, store.Unsaved> = store.Table() }

pub Ledger is store.Tables

pub fn Ledger.new() -> Ledger { Ledger {} }

pub spec fn Ledger.facts(self) -> Facts { @rows.row(0) else Facts {} }

pub fn Ledger.note_batch(edit self, ending: ProofOnly<Ending>) {
  claim identical(@facts(), (old self).facts().after_batch(ending))

  @rows.put(0, proof_only(@facts().after_batch(ending)))
}

pub fn Ledger.note_disposal(edit self, ids: [MessageId], disposal: Disposal) {
  claim identical(@facts(), (old self).facts().after_disposal(ids, disposal))

  @rows.put(0, proof_only(@facts().after_disposal(ids, disposal)))
}

// ## Keys

// The key of every message that was ever accepted, and the last message that had each key.
pub spec data KeyFacts {
  keys: SpecMap<MessageId, MessageKey> = SpecMap<MessageId, MessageKey>(),
  latest: SpecMap<MessageKey, MessageId> = SpecMap<MessageKey, MessageId>(),
}

pub spec fn KeyFacts.after_message(self, id: MessageId, key: MessageKey) -> KeyFacts {
  KeyFacts { keys: @keys.with_entry(id, key), latest: @latest.with_entry(key, id) }
}

// The last message that was accepted with this one's key.
pub spec fn KeyFacts.latest_of(self, id: MessageId) -> MessageId {
  key = @keys.get(id) else return id
  @latest.get(key) else id
}

pub spec fn KeyFacts.was_replaced(self, id: MessageId) -> Bool { @latest_of(id) != id }

pub spec fn KeyFacts.share_key(self, id: MessageId, other: MessageId) -> Bool {
  @keys.get(id) is some(key) and @keys.get(other) == key
}

pub spec fn KeyFacts.knows_the_latest(self) -> Bool {
  (every id: MessageId {
    if @keys.get(id) is some(key) { @latest.get(key) is some(latest) and id <= latest }
  })
    and every key: MessageKey {
      if @latest.get(key) is some(latest) { @keys.get(latest) == key }
    }
}

// This part of the ledger is kept beside the keys, so that their proofs need nothing else.
pub type KeyLedger { rows: store.Table<Int, ProofOnly<KeyFacts>, store.Unsaved> = store.Table() }

pub KeyLedger is store.Tables

pub fn KeyLedger.new() -> KeyLedger { KeyLedger {} }

pub spec fn KeyLedger.facts(self) -> KeyFacts { @rows.row(0) else KeyFacts {} }

pub fn KeyLedger.note_message(edit self, id: MessageId, key: MessageKey) {
  claim identical(@facts(), (old self).facts().after_message(id, key))

  @rows.put(0, proof_only(@facts().after_message(id, key)))
}
