test "a request has a key and a count" {
  expect parse("REQUEST Trench-7_a.1 1") == :request("Trench-7_a.1", 1, none, or_fewer: false)
  expect parse(" REQUEST  {"k".repeat(64)}\t1000 ")
    == :request("k".repeat(64), 1000, none, or_fewer: false)
}

test "a request can name a trench, by the rules for a key" {
  name = Trench(each("T3", "5", "t".repeat(64)[..]))
  expect parse("REQUEST a 5 {name}") == :request("a", 5, name, or_fewer: false)
  expect parse("REQUEST a 5 {each("é", "a/b", "t".repeat(65)[..])}") fails :bad_argument
}

test "or-fewer is the only word that can follow a trench, and anywhere else it's a name" {
  expect parse("REQUEST a 5 T1 or-fewer") == :request("a", 5, "T1", or_fewer: true)
  expect parse("REQUEST a 5 or-fewer") == :request("a", 5, "or-fewer", or_fewer: false)
  expect parse("REQUEST a 5 or-fewer or-fewer") == :request("a", 5, "or-fewer", or_fewer: true)
  expect parse("REQUEST {each("é 5 T1", "a 0 T1", "a 5 a/b")} or-fewer") fails :bad_argument

  other = each("fewer", "OR-FEWER", "or_fewer", "or-fewer or-fewer")
  expect parse("REQUEST a {each(0, 5)} T1 {other}") fails :bad_command
}

test "a key or a count that's malformed or out of range is refused" {
  expect parse("REQUEST {each("é", "a/b", "k".repeat(65)[..])} 5") fails :bad_argument
  expect parse(
    "REQUEST a {each("0", "1001", "-1", "+1", "1.5", "99999999999999999999")}"
  ) fails :bad_argument
}

test "a return names the first and the last of its numbers" {
  expect parse("RETURN a 1-999999999")
    == :return_numbers("a", Range { first: 1, last: 999_999_999 })
  malformed = each("5", "5-", "-5", "6-5", "0-5", "1-1000000000", "1-2-3", "1-2,4-5", "a-b")
  expect parse("RETURN a {malformed}") fails :bad_argument
}

test "the trenches' ranges can be listed from a context number" {
  expect parse("TRENCHES") == :list_trenches(none)
  expect parse("TRENCHES 999999999") == :list_trenches(999_999_999)
  expect parse("TRENCHES {each("0", "1000000000", "-1", "T1", "1-9")}") fails :bad_argument
  expect parse("TRENCHES 1 2") fails :bad_command
}

test "anything else isn't a command" {
  expect parse(
    each("", "request a 5", "REQUEST a", "REQUEST a 5 5 5", "ACK", "RETURN a", "LIST a b")
  ) fails :bad_command
  expect parse([0xff]) fails :bad_command
}
