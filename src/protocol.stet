// The text of commands and replies. README.md describes them.
import ./lease { Lease }
import ./ledger { Page, TrenchPage }
import ./numbers { BlockSize, Key, Number, Range, Tablet, Trench }
import ./refusal { Refusal }

pub type Command =
  | request(key: Key, count: BlockSize, trench: Trench?, or_fewer: Bool)
  | acknowledge(key: Key)
  | return_numbers(key: Key, unused: Range)
  | list(after: Key?)
  | list_trenches(above: Number?)

// Returns the token in a connection's first line, or none if that isn't a HELLO.
pub fn parse_hello(line: [u8]) -> Text? {
  match (try line.utf8()).words().list() {
    ["HELLO", token] => token
    else => none
  }
}

pub fn parse(line: [u8]) -> Command {
  text = line.utf8() else fail Refusal.bad_command
  match text.words().list() {
    ["REQUEST", key, count] => :request(parse_key(key), parse_count(count), none, or_fewer: false)
    ["REQUEST", key, count, trench] =>
      :request(parse_key(key), parse_count(count), parse_trench(trench), or_fewer: false)
    ["REQUEST", key, count, trench, "or-fewer"] =>
      :request(parse_key(key), parse_count(count), parse_trench(trench), or_fewer: true)
    ["ACK", key] => :acknowledge(parse_key(key))
    ["RETURN", key, unused] => :return_numbers(parse_key(key), parse_range(unused))
    ["LIST"] => :list(none)
    ["LIST", after] => :list(parse_key(after))
    ["TRENCHES"] => :list_trenches(none)
    ["TRENCHES", above] => :list_trenches(parse_number(above))
    else => fail Refusal.bad_command
  }
}

fn parse_key(word: Str) -> Key { Key.of(word) else fail Refusal.bad_argument }

fn parse_trench(word: Str) -> Trench { Trench.of(word) else fail Refusal.bad_argument }

fn parse_count(word: Str) -> BlockSize {
  BlockSize.of(parse_digits(word)) else fail Refusal.bad_argument
}

pub fn parse_range(word: Str) -> Range {
  (first_word, last_word) = word.cut('-')
  first = parse_number(first_word)
  last = parse_number(last_word else fail Refusal.bad_argument)
  if first > last { fail Refusal.bad_argument }
  Range { first, last }
}

fn parse_number(word: Str) -> Number {
  Number.of(parse_digits(word)) else fail Refusal.bad_argument
}

fn parse_digits(word: Str) -> Int { word.parse_digits(10) else fail Refusal.bad_argument }

pub fn hello_reply(tablet: Tablet) -> Text { "OK {Text(tablet)}\n" }

pub fn lease_reply(key: Key, lease: Lease) -> Text { "OK {lease_text(key, lease)}\n" }

pub fn page_reply(page: Page) -> Text {
  var reply = page_heading(page.leases.size, page.has_more)
  for (key, held) in page.leases { reply.add("{lease_text(key, held)}\n") }
  reply
}

pub fn trench_page_reply(page: TrenchPage) -> Text {
  var reply = page_heading(page.ranges.size, page.has_more)
  for kept in page.ranges {
    reply.add("{kept.trench} {range_text(kept.range)} {kept.left()}\n")
  }

  reply
}

fn page_heading(lines: Int, has_more: Bool) -> Text {
  "OK {lines} {if has_more { "more" } else { "end" }}\n"
}

pub fn refusal_reply(reason: Refusal) -> Text { "ERR {reason.name}\n" }

fn lease_text(key: Key, lease: Lease) -> Text {
  returned = if lease.returned.is_empty() {
    "none"
  } else {
    lease.returned.map(range_text).join(",")
  }

  var text = "{key} {range_text(lease.block)} {lease.standing().name} {returned}"
  if lease.trench is some(trench) { text.add(" {trench}") }
  text
}

pub fn range_text(range: Range) -> Text { "{range.first}-{range.last}" }
