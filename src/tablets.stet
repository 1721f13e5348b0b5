// Reads the setting TABLETS, which gives each tablet's name and token.
import json
import settings
import server/config
import ./talk

// Fails unless every token can sign in.
pub fn read_tokens() -> config.Tokens {
  // The library keeps only hashes, so this looks at the setting's own text. It does that first,
  // since the library refuses some of these tokens too, without saying whose they are.
  if settings.secret("TABLETS") is some(setting) {
    for entry in entries_in(setting.expose()) {
      if not talk.can_send_token(entry.token) {
        rule: LogLine = "one word, with no spaces, of at most {talk.max_token_size} bytes"
        fail config.invalid("TABLETS", "the token of {entry.name} has to be {rule}")
      }
    }
  }

  config.tokens_from_env("TABLETS")
}

data Entry { name: Text, token: Text }

// Reads either `name:token,name:token` or `{"token":"name"}`. What's malformed is left out, for the
// library to refuse. Broken JSON mustn't be read as pairs, since a token would pass for a name.
fn entries_in(setting: Str) -> List<Entry> {
  (first_name, _) = setting.cut(':')
  if first_name.has('{') or first_name.has('"') {
    names = json.decode<Map<Text, Text>>(setting) catch _ { return [] }
    return names.map((token, name) => Entry { name, token })
  }

  setting.split(',').filter_map(pair => {
    (name, token) = pair.cut(':')
    Entry { name, token: try token }
  })
}
