// Reads the setting TABLETS, which gives each tablet's name and token.
import json
import settings
import server/config
import ./talk

// Fails unless every token can sign in. A refusal gives only the entry's place, since a name that
// has been swapped with its token is the secret.
pub fn read_tokens() -> config.Tokens {
  // The library keeps only hashes, so this looks at the setting's own text. It does that first,
  // since the library refuses some of these tokens too, without saying which.
  if settings.secret("TABLETS") is some(setting) {
    for index, entry in entries_in(setting.expose()) {
      if not talk.can_send_token(entry.token) {
        rule: LogLine = "one word, with no spaces, of at most {talk.max_token_size} bytes"
        fail config.invalid("TABLETS", "the token of entry {index + 1} has to be {rule}")
      }
    }
  }

  config.tokens_from_env("TABLETS")
}

data Entry { name: Text, token: Text }

// Reads either `name:token,name:token` or `{"token":"name"}`. A setting that's malformed has no
// entries to count, and is left for the library to refuse.
fn entries_in(setting: Str) -> List<Entry> {
  (first_name, _) = setting.cut(':')
  if first_name.has('{') or first_name.has('"') {
    names = json.decode<Map<Text, Text>>(setting) catch _ { return [] }
    return names.map((token, name) => Entry { name, token })
  }

  var entries = List<Entry>()
  for pair in setting.split(',') {
    (name, token) = pair.cut(':')
    entries.push(Entry { name, token: token else return [] })
  }

  entries
}
