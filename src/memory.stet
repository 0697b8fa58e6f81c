// Shares the memory out among new messages, investigations and the batches that are out. Each
// amount here is in bytes, and is counted back from 70% of the memory limit, which is where
// `has_memory_for_growth` stops. test/full.py and slow/bad_release.py show that they're enough.
import server/config
import ./ids { max_key_size }
import ./pace { Room }
import ./protocol { BodySize, max_body_size }
import ./state { change_even_if_full, database }
import ./versions { bytes_for_key }

// ## The reserve
// New messages can't use it. Investigations use its parts in this order.

// Any message may become a suspect, and then its id is in its case's members and history too. This
// is an estimate of what that adds.
const to_suspect_one = 64

// The histories may grow by this much, or some 30,000 lines, before investigations are slowed. It's
// a compromise: more would put that off, but fewer messages would fit.
const to_investigate_freely = 4 << 20

// After that, pace.stet slows them down so much that they hardly outgrow this.
const to_investigate_slowly = 3 << 20

// A store that's full refuses to hand out a large batch, so this much is always left unused.
const to_send_batches = 1 << 20

fn reserve() -> Int {
  to_suspect_all = to_suspect_one * database.state().messages.places.size()
  to_suspect_all + to_investigate_freely + to_investigate_slowly + to_send_batches
}

// The harmless messages may always keep this much of the reserve. Any one of them fits.
const for_harmless = max_body_size + bytes_for_key(max_key_size)

// ## New messages

// While a change is being saved, it's in memory twice: in the tables, and as a record for the log.
const copies_while_saving = 2

// The keys haven't been read yet, so each is taken to be as long as it may be.
fn to_save(sizes: [BodySize], has_keys: Bool) -> Int {
  for_key = if has_keys { bytes_for_key(max_key_size) } else { 0 }
  copies_while_saving * sizes.sum(size => size + for_key)
}

// What a PUT needs, as it's judged before its messages are read.
pub type Budget {
  to_leave: Int,  // For saving it, and for the reserve.
  // If so, the harmless messages may be in its way. Call `trim_harmless` before `margin`.
  pub readonly is_tight: Bool,
}

pub fn budget_for_put(sizes: [BodySize], has_keys: Bool) -> Budget {
  needed = to_save(sizes, has_keys)
  to_leave = needed + reserve()
  to_read = needed  // This is more than enough, since reading makes only one copy.
  Budget { to_leave, is_tight: not config.has_memory_for_growth(to_leave + to_read) }
}

// How much has to stay unused while the PUT is read. Near the limit, the harmless messages count as
// part of the reserve, so that they don't keep it out.
pub fn Budget.margin(self) -> Int {
  if not @is_tight { return @to_leave }
  @to_leave - min(database.state().messages.harmless_bytes(), for_harmless)
}

// Gives up the harmless messages that don't fit in their part of the reserve.
pub fn trim_harmless() {
  if database.state().messages.harmless_bytes() <= for_harmless { return }
  change_even_if_full((state, _) => state.messages.trim_harmless(for_harmless)) catch e {
    Log.line("can't make room yet: {e}")
  }
}

// ## Investigations

fn measure() -> Room {
  if config.has_memory_for_growth(to_save([max_body_size], true) + reserve()) { return :ample }
  if config.has_memory_for_growth(to_investigate_slowly + to_send_batches) { return :only_reserve }
  :short
}

// Call this before choosing a batch.
pub fn update_pace() {
  room = measure()
  if room == database.state().pace.room { return }
  change_even_if_full((state, _) => state.pace.note_room(room))
}
