// What producers, operators and workers do in a scene. Each message is one letter.
import server/scenarios { close, write_bytes }

// Sends text on the named connection, which stays open, and returns what arrives within a second.
pub fn send(connection: Str, text: Str) -> Text {
  write_bytes(connection, text, 1s).bytes().utf8_lossy()
}

// ## Producers

// Adds a message for each letter.
pub fn put(letters: Str) {
  bodies = letters.char_list().map(letter => "{letter}\n").join("")
  expect send("producer", "PUT{" 1".repeat(letters.size)}\n{bodies}").starts_with("OK ")
}

// Adds a message for each letter of `keys`, whose body is the letter at that place in `letters`.
pub fn kput(keys: Str, letters: Str) {
  lines = List.filled_by(keys.size, i => "{Char(keys[i])}\n{Char(letters[i])}\n").join("")
  expect send("producer", "KPUT{" 1".repeat(keys.size)}\n{lines}").starts_with("OK ")
}

// ## Operators

pub fn ask(request: Str) -> Text { send("operator", "{request}\n").trim_end() }

pub fn status(id: Int) -> Text { ask("STATUS {id}") }

pub fn without_times(reply: Str) -> List<Text> {
  reply.lines().map(line => line.words().filter(word => not word.starts_with("ended=")).join(" "))
}

// ## Workers

// Each worker's connection has the worker's name.
pub fn join(worker: Str) { expect send(worker, "WORKER {worker}\n") == "OK\n" }

// A batch as a worker sees it. Each of its messages is one letter.
pub data Received { id: Int, letters: Text }

pub fn read_batch(reply: Str) -> Received? {
  lines = reply.lines()
  ["BATCH", id, count, ..] = (try lines.first()).words().list()[..] else return none
  letters = List.filled_by(try count.to_int(), i => lines[2 + 2 * i]).join("")
  Received { id: try id.to_int(), letters }
}

pub fn try_take(worker: Str) -> Received? { read_batch(send(worker, "TAKE 0\n")) }

pub fn take_batch(worker: Str) -> Received { try_take(worker) else panic("{worker} got no batch") }

pub fn confirm(worker: Str, batch: Received) { expect send(worker, "ACK {batch.id}\n") == "OK\n" }

// Takes a batch and confirms it. Returns its letters.
pub fn process(worker: Str) -> Text {
  batch = take_batch(worker)
  confirm(worker, batch)
  batch.letters
}

// Takes a batch, crashes and comes back. Returns the batch's letters.
pub fn crash(worker: Str) -> Text {
  batch = take_batch(worker)
  close(worker)
  join(worker)
  batch.letters
}

pub fn do_ordinary_batch(worker: Str) {
  put("n")
  expect process(worker) == "n"
}

// The worker asks once. It confirms any batch that it gets, or else crashes and comes back.
fn take_turn(worker: Str, is_fatal: fn(Str) -> Bool) {
  batch = try_take(worker) else return
  if is_fatal(batch.letters) {
    close(worker)
    join(worker)
  } else {
    confirm(worker, batch)
  }
}

// Each worker has one turn. Any one of the `poisons` crashes it.
pub fn take_turns(workers: [Str], poisons: Str) {
  for worker in workers {
    take_turn(worker, letters => poisons.bytes.any(letter => letters.bytes.has(letter)))
  }
}

// v and w take turns until `is_done`. It takes the whole `combination` to crash them.
pub fn work_until(combination: Str, is_done: fn() -> Bool) {
  for turn in 0..100 {
    if is_done() { return }
    worker = ["v", "w"][turn % 2]
    take_turn(worker, letters => combination.bytes.all(letter => letters.bytes.has(letter)))
  }

  panic("it never happened")
}
