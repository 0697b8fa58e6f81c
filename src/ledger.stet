// What workers and operators have really done since the queue was new. It's the truth that the
// proofs in audit.stet hold the server's records to.
//
// Only proofs can read it. It's never worked out or saved.
import server/store
import ./batches { Batch, Outcome }
import ./ids { BatchId, MessageId, WorkerName }
import ./verdicts { Disposal }

// The last batch that a worker ended, the size of the largest that it had confirmed by then, and
// the last that it had lost.
pub spec data Track { batch: BatchId, outcome: Outcome, capacity: Int, last_lost: BatchId? }
  where capacity >= 0

// A batch that was taken back has no ending.
pub spec data Ending {
  batch: Batch,
  worker: WorkerName,
  outcome: Outcome,
  time: Moment,
  last_sent: BatchId,  // The newest batch that had been sent to any worker.
  previous: Track?,
  were_checks_trusted: Bool,
}

pub type Endings = SpecMap<BatchId, Ending>

pub spec data Facts {
  endings: Endings = SpecMap<BatchId, Ending>(),
  tracks: SpecMap<WorkerName, Track> = SpecMap<WorkerName, Track>(),
  // The messages that a worker has confirmed since they were put, or last released.
  confirmed: List<MessageId> = [],
  discarded: List<MessageId> = [],
}

pub spec fn Facts.after_batch(self, ending: Ending) -> Facts {
  Ending { batch, worker, outcome, previous, .. } = ending
  confirmed_size = if outcome is :confirmed { batch.harmless.size + batch.messages.size } else { 0 }
  capacity = max(previous?.capacity else 0, confirmed_size)
  last_lost = if outcome is :lost { some(batch.id) } else { previous?.last_lost }
  Facts {
    ..self,
    endings: @endings.with_entry(batch.id, ending),
    tracks: @tracks.with_entry(worker, Track { batch: batch.id, outcome, capacity, last_lost }),
    confirmed: if outcome is :confirmed { @confirmed + batch.messages } else { @confirmed },
  }
}

pub spec fn Facts.after_disposal(self, ids: [MessageId], disposal: Disposal) -> Facts {
  match disposal {
    :release => Facts { ..self, confirmed: @confirmed.filter(id => not ids.has(id)) }
    :discard => Facts { ..self, discarded: @discarded + ids }
  }
}

// A track names batches that the same worker ended, and says how the last did.
pub spec fn Facts.links_each_worker(self) -> Bool {
  (every name: WorkerName {
    if @tracks.get(name) is some(track) { @is_track_of(name, track) }
  })
    and every id: BatchId {
      if @endings.get(id) is some(ending) and ending.previous is some(track) {
        @is_track_of(ending.worker, track)
      }
    }
}

spec fn Facts.is_track_of(self, name: WorkerName, track: Track) -> Bool {
  @endings.get(track.batch) is some(ending)
    and ending.worker == name
    and ending.outcome == track.outcome
    and if track.last_lost is some(lost) { @endings.get(lost)?.worker == name }
}

// The facts are a table's only row, since an unsaved table leaves the saved format alone. No code
// can depend on them, so a server that restarts acts just like one that kept them, and the proofs
// are about that one.
pub type Ledger { rows: store.Table<Int, ProofOnly<Facts>, store.Unsaved> = store.Table() }

pub Ledger is store.Tables

pub fn Ledger.new() -> Ledger { Ledger {} }

pub spec fn Ledger.facts(self) -> Facts { @rows.row(0) else Facts {} }

pub fn Ledger.note_batch(edit self, ending: ProofOnly<Ending>) {
  claim identical(@facts(), (old self).facts().after_batch(ending))

  @rows.put(0, proof_only(@facts().after_batch(ending)))
}

pub fn Ledger.note_disposal(edit self, ids: [MessageId], disposal: Disposal) {
  claim identical(@facts(), (old self).facts().after_disposal(ids, disposal))

  @rows.put(0, proof_only(@facts().after_disposal(ids, disposal)))
}
