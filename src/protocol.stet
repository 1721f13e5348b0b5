// The text of commands and replies. README.md describes them.
import ./lease { Lease }
import ./numbers { BlockSize, Key, Range, Tablet }
import ./refusal { Refusal }

pub type Command = request(key: Key, count: BlockSize) | acknowledge(key: Key)

// Returns the token in a connection's first line, or none if that isn't a HELLO.
pub fn parse_hello(line: [u8]) -> Text? {
  match (try line.utf8()).words().list() {
    ["HELLO", token] => token
    else => none
  }
}

pub fn parse(line: [u8]) -> Command {
  text = line.utf8() else fail Refusal.bad_command
  match text.words().list() {
    ["REQUEST", key, count] => :request(parse_key(key), parse_count(count))
    ["ACK", key] => :acknowledge(parse_key(key))
    else => fail Refusal.bad_command
  }
}

fn parse_key(word: Str) -> Key { Key.of(word) else fail Refusal.bad_argument }

fn parse_count(word: Str) -> BlockSize {
  BlockSize.of(parse_digits(word)) else fail Refusal.bad_argument
}

fn parse_digits(word: Str) -> Int { word.parse_digits(10) else fail Refusal.bad_argument }

pub fn hello_reply(tablet: Tablet) -> Text { "OK {Text(tablet)}\n" }

pub fn lease_reply(key: Key, lease: Lease) -> Text {
  "OK {key} {range_text(lease.block)} {lease.standing().name}\n"
}

pub fn refusal_reply(reason: Refusal) -> Text { "ERR {reason.name}\n" }

fn range_text(range: Range) -> Text { "{range.first}-{range.last}" }
