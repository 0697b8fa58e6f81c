// Shares the memory limit out among new messages, investigations and the batches that are out.
import server/config
import ./ids { max_key_size }
import ./pace { Room }
import ./protocol { BodySize, max_body_size }
import ./state { change_even_if_full, database }

// A store that's full refuses to hand out a large batch, so this much is always left unused.
const to_send_batches = 1 << 20

const to_investigate_slowly = 3 << 20

// Returns how much a PUT has to leave unused.
pub fn spare_for_put(sizes: [BodySize], has_keys: Bool) -> Int {
  for_key = if has_keys { 2 * max_key_size } else { 0 }  // A key is saved in two tables.
  to_save_it = 2 * sizes.sum(size => size + for_key)
  to_investigate = (4 << 20) + 64 * database.state().messages.places.size()
  to_save_it + to_investigate + to_investigate_slowly + to_send_batches
}

fn measure() -> Room {
  if config.has_memory_for_growth(spare_for_put([max_body_size], true)) { return :ample }
  if config.has_memory_for_growth(to_investigate_slowly + to_send_batches) { :full } else { :short }
}

// Call this before choosing a batch.
pub fn update_pace() {
  room = measure()
  if room == database.state().pace.room { return }
  change_even_if_full((state, _) => state.pace.note_room(room))
}
