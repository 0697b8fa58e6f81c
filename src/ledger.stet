// What workers and operators have really done since the queue was new. It's the truth that the
// proofs in audit.stet hold the server's records to.
//
// Only proofs can read it. It's never worked out or saved.
import server/store
import ./batches { Batch, Outcome }
import ./ids { BatchId, MessageId, WorkerName }
import ./verdicts { Disposal }

pub spec data Ending { batch: Batch, worker: WorkerName, outcome: Outcome, time: Moment }
pub type Endings = SpecMap<BatchId, Ending>

pub spec data Facts {
  endings: Endings = SpecMap<BatchId, Ending>(),
  // The messages that a worker has confirmed since they were put, or last released.
  confirmed: List<MessageId> = [],
  discarded: List<MessageId> = [],
}

pub spec fn Facts.after_batch(self, ending: Ending) -> Facts {
  Facts {
    ..self,
    endings: @endings.with_entry(ending.batch.id, ending),
    confirmed: if ending.outcome is :confirmed {
      @confirmed + ending.batch.messages
    } else {
      @confirmed
    },
  }
}

pub spec fn Facts.after_disposal(self, ids: [MessageId], disposal: Disposal) -> Facts {
  match disposal {
    :release => Facts { ..self, confirmed: @confirmed.filter(id => not ids.has(id)) }
    :discard => Facts { ..self, discarded: @discarded + ids }
  }
}

// The facts are a table's only row, since an unsaved table leaves the saved format alone. No code
// can depend on them, so a server that restarts acts just like one that kept them, and the proofs
// are about that one.
pub type Ledger { rows: store.Table<Int, ProofOnly<Facts>, store.Unsaved> = store.Table() }

pub Ledger is store.Tables

pub fn Ledger.new() -> Ledger { Ledger {} }

pub spec fn Ledger.facts(self) -> Facts { @rows.row(0) else Facts {} }

pub fn Ledger.note_batch(edit self, ending: ProofOnly<Ending>) {
  claim identical(@facts(), (old self).facts().after_batch(ending))

  @rows.put(0, proof_only(@facts().after_batch(ending)))
}

pub fn Ledger.note_disposal(edit self, ids: [MessageId], disposal: Disposal) {
  claim identical(@facts(), (old self).facts().after_disposal(ids, disposal))

  @rows.put(0, proof_only(@facts().after_disposal(ids, disposal)))
}
