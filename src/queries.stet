// The library skips a query's unknown keys, so a misspelled one would change the question unheard.
import unicode
import url
import ./names
import ./reply
import ./wording { series }

// These are the fields of the `http.Query` records that each route's handler takes.
table keys_of(writes: Bool, pattern: Str) -> List<Text> {
  false | "/search"                      => ["has", "lacks", "after", "limit"]
  false | "/why"                         => ["has", "lacks", "object"]
  false | "/ask"                         => ["object", "property"]
  _     | "/object" or "/property"       => ["name"]
  false | "/objects" or "/properties" or "/accounts" => ["after", "limit"]
  false | "/theorems"                    => ["about", "after", "limit"]
  false | "/theorems/:number/dependents" => ["after"]
  false | "/suggestions"                 => ["status", "after", "limit"]
  _     | _                              => []
}

pub fn require_known_keys(writes: Bool, pattern: Str, target: Str) {
  query = target.cut('?').1 else return
  keys = keys_of(writes, pattern)
  for param in url.parse_query(query) {
    if keys.has(param.name) { continue }

    taken: Text = if keys.is_empty() { "none" } else { "{series(keys)}, in lower case" }
    fail reply.refuse(:unknown_query, "This route does not take {describe_key(param.name)}.", [
      "It takes {taken}.",
    ])
  }
}

// A key is left escaped if it could break the line, or has a character that wouldn't be heard.
fn describe_key(key: Str) -> Text {
  if key.is_empty() { return "a query key that is empty" }
  is_plain = key == names.tidy(key)
    and not key.chars.any(c => c.is_unsafe_to_print() or unicode.is_default_ignorable(c))
  if is_plain { "the query key {key}" } else { "the query key {key.percent_encode()}" }
}
