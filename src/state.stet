// All that the server saves, and the rules that every change to it has to follow.
import server/rules
import server/saved_state
import server/store
import ./batches { Batch }
import ./ids { WorkerName }
import ./messages { Messages }
import ./policy { Policy }

pub data State {
  policy: Policy = Policy {},
  messages: Messages = Messages.new(),
  last_batch: Int = 0,
  // The batches that are out. A worker has at most one.
  ordinary: store.Table<WorkerName, Batch> = store.Table(),
}

pub State is store.Tables

pub const database = saved_state.Database<State>.new()

pub State is saved_state.Stored {
  fn rules(_before: State, _after: State, edit _tx: saved_state.Tx) {}
}

pub fn State.busy_workers(self) -> List<WorkerName> { @ordinary.all().keys() }

pub fn State.batch_of(self, name: WorkerName) -> Batch? { @ordinary.get(name) }

// Handing out and ending batches is what empties the queue, so it has to work when that's full.
pub fn change_even_if_full<T: Copy + Owned>(
  apply: pure fn(edit State, Moment) -> T uses nothing,
) -> T {
  database.change(rules.no_caller(), (state, tx) => {
    tx.allow_when_full()
    apply(edit state, tx.now)
  })
}
