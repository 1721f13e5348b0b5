// Who can sign in, and which settings of TABLETS the server starts with.
import json
import server/scenarios { checkpoint, count_writes_containing, send_sigterm, set_disk_fault, start }
import ./drawn { Name }
import ./helpers {
  block_in, hello, last_words, output_of, refusal_with, send, serve_with, start_and_connect,
  token_a, token_b, token_c, with_empty_disk, with_new_ledger, with_server,
}

with scenarios

// ## Signing in

test "nothing is run without a known token" {
  with_server(() => {
    for first_line in ["HELLO north", hello("east"), "HELLO", "REQUEST a 5"] {
      expect last_words("{first_line}\nREQUEST a 5\n") == "ERR unauthorized\n"
    }

    expect send("north", "REQUEST b 5") == "OK b 1-5 offered none"
  })
}

test "a tablet that's given a new token keeps its leases, and the old token stops working" {
  with_server(() => {
    expect send("north", "REQUEST a 50") == "OK a 1-50 offered none"
    start(["TABLETS=north:a-new-token-for-north"])
    expect last_words("{hello("north")}\n") == "ERR unauthorized\n"
    expect send("new", "HELLO a-new-token-for-north") == "OK north"
    expect send("new", "REQUEST a 50") == "OK a 1-50 offered none"
  })
}

test "a token is never logged or saved, whether it's right, wrong or sent out of place" {
  with_empty_disk(() => {
    since = checkpoint()
    _ = output_of("begin 1")
    start_and_connect()
    expect send("north", "REQUEST a-saved-key 5") == "OK a-saved-key 1-5 offered none"
    expect last_words("{hello("east")}\n") == "ERR unauthorized\n"
    expect last_words("{hello("south")}\n{hello("south")}\n") == "OK south\nERR bad_command\n"
    set_disk_fault(:full)
    expect last_words("{hello("south")}\nREQUEST b 5\n") == "OK south\nERR try_again\n"
    set_disk_fault(:ok)
    send_sigterm()

    expect since.was_logged("can't save a change") and count_writes_containing("a-saved-key") > 0
    expect since.places_reached("the-token-of").is_empty()
    expect not since.output().contains("the-token-of")
    expect count_writes_containing("the-token-of") == 0
  })
}

// ## The check before listening

test "a name and a token that are swapped are refused, and neither is shown" {
  with_new_ledger(() => {
    message = refusal_with(
      each("\{\"north tablet\":\"{token_a}\"}", "\{\"north\":\"{token_a}\"}", "{token_a}:north")
    )
    expect not message.contains(token_a) and not message.contains("north")
    expect message.contains("entry 1")
  })
}

test "the server doesn't start with a token that has a space or is over 250 bytes" {
  with_new_ledger(() => {
    token = each("red barrow seven trowels", "q".repeat(251)[..], "é".repeat(126)[..])
    message = refusal_with("north:{token},south:the-token-of-south")
    expect message.contains("entry 1") and message.contains("250 bytes")
    for part in ["north", "barrow", "qq", "é", "the-token-of"] { expect not message.contains(part) }
  })
}

test "the server doesn't start with a token of under 16 bytes, and gives both limits" {
  with_new_ledger(() => {
    token = each("4821", "q".repeat(15)[..], "q".repeat(251)[..])
    message = refusal_with("south:{token_b},north:{token}")
    for part in ["entry 2", "one word of 16 to 250 bytes", "right way round"] {
      expect message.contains(part)
    }

    for part in ["north", "south", token, token_b] { expect not message.contains(part) }
  })
}

test "a tablet that joins the dig needs a name of its own, which may differ only in case" {
  with_server(() => {
    expect send("north", "REQUEST l 5") == "OK l 1-5 offered none"
    send_sigterm()
    for setting in [
      "north:{token_a},south:{token_b},north:{token_c}",
      "\{\"{token_a}\":\"north\",\"{token_b}\":\"south\",\"{token_c}\":\"north\"}",
    ] {
      message = refusal_with(setting)
      for part in ["entry 1", "entry 3", "its own name"] { expect message.contains(part) }
      for part in ["north", "south", token_a, token_b, token_c] {
        expect not message.contains(part)
      }
    }

    _ = serve_with("north:{token_c},North:{token_a},south tablet:{token_b}")
    expect send("c", "HELLO {token_c}") == "OK north"
    expect send("c", "REQUEST l 5") == "OK l 1-5 offered none"
    expect send("a", "HELLO {token_a}") == "OK North"
    expect send("a", "REQUEST l 5") == "OK l 6-10 offered none"
    expect send("b", "HELLO {token_b}") == "OK south tablet"
  })
}

test "a token of 16 bytes signs in, even if that's only 8 letters" {
  with_new_ledger(() => {
    token = each("q".repeat(16), "é".repeat(8))
    _ = serve_with("south:{token_b},north:{token}")
    expect send("north", "HELLO {token}") == "OK north"
  })
}

test "a token of 250 bytes signs in, whichever way its line ends" {
  with_new_ledger(() => {
    north = "q".repeat(250)
    south = "é".repeat(125)
    start(["TABLETS=north:{north},south:{south}"])
    before_line_feed = each("", "\r")
    expect send("north", "HELLO {north}{before_line_feed}") == "OK north"
    expect send("south", "HELLO {south}{before_line_feed}") == "OK south"
  })
}

test "a malformed setting is refused without showing a token" {
  with_new_ledger(() => {
    message = refusal_with(
      each(
        `{"barrow": "north"`,
        `{barrow: north}`,
        `'{"barrow": "north"}'`,
        `"barrow": "north"`,
        `{"red barrow": "north", "red barrow": "south"}`,
        "red barrow",
        "north:red,barrow seven",
        "barrow,north:red barrow",
      )
    )
    expect message.contains("TABLETS") and not message.contains("barrow")
    expect message.contains("name:token pairs")
  })
}

// ## Random settings

// These mean something to a HELLO, to a list of pairs or to JSON, or take several bytes.
table Mark       | symbol: Str {
  space          | " "
  tab            | "\t"
  no_break_space | "\u{a0}"
  accent         | "é"
  colon          | ":"
  comma          | ","
  quote          | "\""
  backslash      | "\\"
  brace          | "}"
}

type Marks = List<Mark> where it.size <= 2

// The last is more than the library that reads TABLETS would take.
table Length  | bytes: Int {
  tiny        | 6
  too_short   | 15
  shortest    | 16
  short       | 20
  under_limit | 249
  limit       | 250
  over_limit  | 251
  huge        | 20_000
}

type Where = first | middle | last
data DrawnToken { owner: Name, length: Length, marks: Marks, at: Where }
type DrawnTokens = List<DrawnToken> where 1 <= it.size <= 3

// Each token has its own index in it, so that no two are alike.
fn DrawnToken.text(self, index: Int) -> Text {
  marks = @marks.map(mark => mark.symbol).join("")
  rest = "{index}".pad_start(@length.bytes - marks.size, 'q')
  match @at {
    :first => marks + rest
    :middle => "q{marks}{rest[1..]}"
    :last => rest + marks
  }
}

data Pair { name: Text, token: Text }

fn setting_for(pairs: [Pair], prefers_json: Bool) -> Text {
  if prefers_json or pairs.any(pair => pair.token.has(',') or pair.token.has('"')) {
    return " {json.encode(Map.of(pairs, pair => (pair.token, pair.name)))}\n"
  }

  pairs.map(pair => "{pair.name}:{pair.token}").join(",")
}

fn unfit_token_message(place: Int) -> Text {
  "error: TABLETS: the token of entry {place} has to be one word of 16 to 250 bytes. Check that "
    + "name and token are the right way round\n"
}

fn repeated_name_message(earlier: Int, later: Int) -> Text {
  "error: TABLETS: entry {earlier} and entry {later} have the same name, and each tablet needs its "
    + "own name\n"
}

// Returns each message that the server could rightly stop with. They're made from places alone, so
// a log that's equal to one of them shows no name and no token.
fn right_refusals(pairs: [Pair]) -> List<Text> {
  var messages = List<Text>()
  for i, pair in pairs {
    if pair.token.size < 16
        or pair.token.size > 250
        or pair.token.has(' ')
        or pair.token.has('\t') {
      messages.push(unfit_token_message(i + 1))
    }

    for j, earlier in pairs[..i] {
      if earlier.name == pair.name { messages.push(repeated_name_message(j + 1, i + 1)) }
    }
  }

  messages
}

// If the server listens, each token has to sign in and get numbers that no other token got.
fn expect_sign_ins_or_refusal(pairs: [Pair], prefers_json: Bool) {
  with_new_ledger(() => {
    setting = setting_for(pairs, prefers_json)
    refusals = right_refusals(pairs)
    if refusals.is_empty() {
      server = serve_with(setting)
      for i, pair in pairs {
        expect send("tablet-{i}", "HELLO {pair.token}") == "OK {pair.name}"
        expect block_in(send("tablet-{i}", "REQUEST mon-1 1")) == "{i + 1}-{i + 1}"
        expect not server.stderr().contains(pair.name) and not server.stderr().contains("qq")
      }
    } else {
      expect refusals.has(refusal_with(setting))
    }
  })
}

test "either every token signs in, or the server gives only a faulty entry's place, and stops" (
  drawn: DrawnTokens,
  prefers_json: Bool,
) {
  pairs =
    List.filled_by(drawn.size, i => Pair { name: drawn[i].owner.spelling, token: drawn[i].text(i) })
  expect_sign_ins_or_refusal(pairs, prefers_json)
}

type Names = List<Name> where 1 <= it.size <= 5

test "either every tablet gets its own numbers, or the server gives two places with one name" (
  names: Names,
  prefers_json: Bool,
) {
  // The tokens are in falling order, so that a place has to be counted as it's written.
  pairs = List.filled_by(names.size, i => Pair {
    name: names[i].spelling,
    token: "{9 - i}".pad_end(32, 'q'),
  })

  expect_sign_ins_or_refusal(pairs, prefers_json)
}
