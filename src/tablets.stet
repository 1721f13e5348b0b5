// Reads the setting TABLETS, which gives each tablet's name and token.
import json
import settings
import server/config
import ./talk

const min_token_size = 16  // A shorter one could be guessed.

// Fails unless each name has just one token, which is long enough and can sign in.
pub fn read_tokens() -> config.Tokens {
  // The library keeps only hashes, so this looks at the setting's own text. It does that first,
  // since the library refuses some of these tokens too, without saying which.
  if settings.secret("TABLETS") is some(setting)
      and first_flaw(entries_in(setting.expose())) is some(flaw) {
    fail config.invalid("TABLETS", flaw.message())
  }

  config.tokens_from_env("TABLETS")
}

data Entry { name: Text, token: Text }

// This has only the places of entries, counting from 1. A message mustn't show even a name, since
// one that has been swapped with its token is the secret.
type Flaw = unfit_token(place: Int) | repeated_name(earlier: Int, later: Int)

fn Flaw.message(self) -> LogLine {
  match self {
    :unfit_token(place) => {
      rule: LogLine = "one word of {min_token_size} to {talk.max_token_size} bytes"
      advice: LogLine = "Check that name and token are the right way round"
      "the token of entry {place} has to be {rule}. {advice}"
    }
    :repeated_name(earlier, later) =>
      "entry {earlier} and entry {later} have the same name, and each tablet needs its own name"
  }
}

fn first_flaw(entries: [Entry]) -> Flaw? {
  // **It finds none just if each name has one token, of 16 to 250 bytes,** that a HELLO can send.
  claim (result is none) == every j in 0..entries.size {
    16 <= entries[j].token.size <= 250
      and talk.can_send_token(entries[j].token)
      and every i in 0..j { entries[i].name != entries[j].name }
  }

  var places = Map<Text, Int>()
  for index, entry in entries {
    invariant every name, earlier in places {
      1 <= earlier <= index and entries[earlier - 1].name == name
    }

    place = index + 1
    if entry.token.size < min_token_size or not talk.can_send_token(entry.token) {
      return :unfit_token(place)
    }

    if places.get(entry.name) is some(earlier) { return :repeated_name(earlier, place) }
    places[entry.name] = place
  }

  none
}

// Reads either `name:token,name:token` or `{"token":"name"}`. A setting that's malformed has no
// entries to count, and is left for the library to refuse.
fn entries_in(setting: Str) -> List<Entry> {
  // JSON has a brace and a quote before its first colon, and a pair has only a name there. Either
  // mark is enough, so that broken JSON isn't counted as pairs. One after the colon shows nothing,
  // since a pair's token may have a brace.
  (first_name, _) = setting.cut(':')
  if first_name.has('{') or first_name.has('"') {
    names = json.decode<Map<Text, Text>>(setting) catch _ { return [] }
    return names.map((token, name) => Entry { name, token })
  }

  var entries = List<Entry>()
  for pair in setting.split(',') {
    (name, token) = pair.cut(':')
    entries.push(Entry { name, token: token else return [] })
  }

  entries
}
