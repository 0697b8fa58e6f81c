// Shares the memory limit out among new messages, investigations and the batches that are out.
import server/config
import ./ids { max_key_size }
import ./pace { Room }
import ./protocol { BodySize, max_body_size }
import ./state { change_even_if_full, database }

// A store that's full refuses to hand out a large batch, so this much is always left unused.
const to_send_batches = 1 << 20

const to_investigate_slowly = 3 << 20

// The harmless messages may always keep this much of the investigations' share. Any one fits.
const for_harmless = max_body_size + 2 * max_key_size

fn to_save(sizes: [BodySize], has_keys: Bool) -> Int {
  for_key = if has_keys { 2 * max_key_size } else { 0 }  // A key is saved in two tables.
  2 * sizes.sum(size => size + for_key)
}

// New messages have to leave this much unused.
fn reserve() -> Int {
  to_investigate = (4 << 20) + 64 * database.state().messages.places.size()
  to_investigate + to_investigate_slowly + to_send_batches
}

// Gives up any harmless messages that are in a PUT's way. Returns how much it has to leave unused.
pub fn make_room_for_put(sizes: [BodySize], has_keys: Bool) -> Int {
  needed = to_save(sizes, has_keys)
  spare = needed + reserve()
  if config.has_memory_for_growth(spare + needed) { return spare }  // It has yet to be read, too.

  if database.state().messages.harmless_bytes() > for_harmless {
    change_even_if_full((state, _) => state.messages.trim_harmless(for_harmless)) catch e {
      Log.line("can't make room yet: {e}")
    }
  }

  spare - min(database.state().messages.harmless_bytes(), for_harmless)
}

fn measure() -> Room {
  if config.has_memory_for_growth(to_save([max_body_size], true) + reserve()) { return :ample }
  if config.has_memory_for_growth(to_investigate_slowly + to_send_batches) { :full } else { :short }
}

// Call this before choosing a batch.
pub fn update_pace() {
  room = measure()
  if room == database.state().pace.room { return }
  change_even_if_full((state, _) => state.pace.note_room(room))
}
