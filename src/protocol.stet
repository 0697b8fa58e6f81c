// Parses a line into a request. README.md lists the commands.
import ./ids { BatchId, CaseId, MessageId, MessageKey, WorkerName, max_key_size }
import ./policy { Allotment }
import ./verdicts { Disposal }

pub const max_line_size = 16 << 10
pub const max_body_size = 1 << 20
pub const max_put_size = 16 << 20
pub const max_put_count = 1_000
const max_wait_ms = 3_600_000

pub type BodySize = Int where 0 <= it <= max_body_size

pub type Request =
  | put(sizes: List<BodySize>, has_keys: Bool)
  | worker(WorkerName)
  | query(Query)
  | end_quarantine(CaseId, Disposal)
  | allot(Allotment)

pub type Query =
  | body(MessageId)
  | status(MessageId)
  | find(MessageKey)
  | stats
  | allotment
  | workers(after: WorkerName?)
  | quarantined(after: CaseId?)
  | history(CaseId)

// The client gets "ERR" and the case's name, and then the connection is closed, because what
// follows a bad line may be a message's body and mustn't be run as commands.
pub type BadRequest = bad | too_large

pub fn parse(line: [u8]) -> Request {
  claim if succeeds and result is :put(sizes, has_keys) {
    last words_of(line) returned said
      and said.first() == (if has_keys { "KPUT" } else { "PUT" })
      and are_sizes(said[1..], sizes)
  }

  words = words_of(line)
  match words[..] {
    ["PUT", _, ..] => :put(parse_sizes(words[1..]), has_keys: false)
    ["KPUT", _, ..] => :put(parse_sizes(words[1..]), has_keys: true)
    ["WORKER", name] => :worker(parse_name(name))
    ["BODY", id] => :query(:body(MessageId(parse_number(id))))
    ["STATUS", id] => :query(:status(MessageId(parse_number(id))))
    ["FIND", key] => :query(:find(parse_key(key)))
    ["STATS"] => :query(:stats)
    ["WORKERS"] => :query(:workers(none))
    ["WORKERS", after] => :query(:workers(parse_name(after)))
    ["QUARANTINED"] => :query(:quarantined(none))
    ["QUARANTINED", after] => :query(:quarantined(CaseId(parse_number(after))))
    ["HISTORY", id] => :query(:history(CaseId(parse_number(id))))
    ["RELEASE", id] => :end_quarantine(CaseId(parse_number(id)), :release)
    ["DISCARD", id] => :end_quarantine(CaseId(parse_number(id)), :discard)
    ["INVESTIGATORS"] => :query(:allotment)
    ["INVESTIGATORS", count] => :allot(Allotment.of(parse_number(count)) else fail BadRequest.bad)
    else => fail BadRequest.bad
  }
}

// TAKE is the only request of a worker that has no batch. Returns how long it's willing to wait.
pub fn parse_take(line: [u8]) -> Duration {
  ["TAKE", word] = words_of(line)[..] else fail BadRequest.bad
  wait_ms = parse_number(word)
  if wait_ms > max_wait_ms { fail BadRequest.too_large }
  Duration.from_ms(wait_ms)
}

pub fn parse_key(line: [u8]) -> MessageKey {
  if line.size > max_key_size { fail BadRequest.too_large }
  MessageKey.of(line.utf8() else fail BadRequest.bad) else fail BadRequest.bad
}

pub fn is_ack(line: [u8], batch: BatchId) -> Bool { line.trim() == "ACK {batch}" }

test is_ack {
  "ACK 12", BatchId(12)        => true
  "ACK 1", BatchId(12)         => false
  "ACK 123", BatchId(12)       => false
  "ACK 12 failed", BatchId(12) => false
  "NACK 12", BatchId(12)       => false
  "", BatchId(12)              => false
}

fn words_of(line: [u8]) -> List<Str> { (line.utf8() else fail BadRequest.bad).words().list() }

fn parse_number(word: Str) -> Int { word.parse_digits(10) else fail BadRequest.bad }

fn parse_name(word: Str) -> WorkerName { WorkerName.of(word) else fail BadRequest.bad }

spec fn are_sizes(words: [Str], sizes: [BodySize]) -> Bool {
  sizes.size == words.size
    and every i in 0..words.size { words[i].parse_digits(10) == Int(sizes[i]) }
}

fn parse_sizes(words: [Str]) -> List<BodySize> {
  claim if succeeds { are_sizes(words, result) }

  sizes = words.map(word => BodySize.of(parse_number(word)) else fail BadRequest.too_large)
  if sizes.size > max_put_count or sizes.sum(size => Int(size)) > max_put_size {
    fail BadRequest.too_large
  }

  sizes
}
