// The workers that are connected now. A name belongs to one connection at a time, so a batch whose
// worker isn't here can never be confirmed.
import tasks
import ./ids { WorkerName }

// A worker may restart before the server has finished with its old connection.
const join_timeout = 5s

const someone_left = tasks.Notify.new()

pub shared port Roster = Names { add, remove, has }

pub type Names { names: Set<Text> = Set() }

pub fn Names.new() -> Names { Names {} }

fn Names.add(edit self, name: Str) -> Bool { @names.add(name) }

fn Names.remove(edit self, name: Str) {
  @names.swap_remove(name)
  someone_left.wake_all()
}

fn Names.has(self, name: Str) -> Bool { @names.has(name) }

// However a connection ends, even in a panic, its Seat is dropped, and that frees the name.
pub unique type Seat { pub readonly name: WorkerName } cleanup Roster.remove(name)

// Returns none if another connection has that name.
pub fn join(name: WorkerName) -> Seat? {
  _ = someone_left.wait_until(join_timeout, () => not Roster.has(name))
  if Roster.add(name) { Seat { name } } else { none }
}

pub fn is_connected(name: WorkerName) -> Bool { Roster.has(name) }
