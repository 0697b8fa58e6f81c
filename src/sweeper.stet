// Takes back the batches whose connections ended with nothing recorded, as when the disk failed.
import tasks
import ./roster
import ./settle
import ./state { change_even_if_full, database }

pub fn run() {
  while tasks.sleep(1s) is :woke {
    sweep() catch e { Log.line("can't take a batch back yet: {e}") }
  }
}

fn sweep() {
  for name in database.state().busy_workers() {
    if roster.is_connected(name) { continue }
    abandoned = database.state().batch_of(name)?.id else continue
    change_even_if_full((state, now) => {
      // The worker may have come back and taken another batch since.
      if state.batch_of(name)?.id == abandoned { settle.take_back(edit state, name, now) }
    })
  }
}
