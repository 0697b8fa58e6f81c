// Parses a line into a request. README.md lists the commands.
import ./ids { MessageId }

pub const max_line_size = 16 << 10
pub const max_body_size = 1 << 20
pub const max_put_size = 16 << 20
pub const max_put_count = 1_000

pub type BodySize = Int where 0 <= it <= max_body_size

pub type Request = put(sizes: List<BodySize>) | body(MessageId)

// The client gets "ERR" and the case's name, and then the connection is closed, because what
// follows a bad line may be a message's body and mustn't be run as commands.
pub type BadRequest = bad | too_large

pub fn parse(line: [u8]) -> Request {
  text = line.utf8() else fail BadRequest.bad
  words = text.words().list()
  match words[..] {
    ["PUT", _, ..] => :put(parse_sizes(words[1..]))
    ["BODY", id] => :body(MessageId(parse_number(id)))
    else => fail BadRequest.bad
  }
}

fn parse_number(word: Str) -> Int { word.parse_digits(10) else fail BadRequest.bad }

fn parse_sizes(words: [Str]) -> List<BodySize> {
  sizes = words.map(word => BodySize.of(parse_number(word)) else fail BadRequest.too_large)
  if sizes.size > max_put_count or sizes.sum(size => Int(size)) > max_put_size {
    fail BadRequest.too_large
  }

  sizes
}
