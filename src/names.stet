// The text that people type, which ends up inside sentences that are read aloud.
import unicode
import server/http

// A line break would let a name pass itself off as a step of an explanation.
fn is_one_line(text: Str) -> Bool { not text.chars.any(c => c.is_unsafe_to_print()) }

// Dashes sound alike, and so do apostrophes. The braille blank is a space.
table as_heard(c: Char) -> Char {
  '\u{2010}'..='\u{2015}' or '\u{2212}' => '-'
  '\u{2018}' or '\u{2019}' or '\u{2bc}' => '\''
  '\u{2800}'                            => ' '
  else                                  => c
}

fn is_audible(text: Str) -> Bool {
  text.chars.any(c => not as_heard(c).is_space() and not unicode.is_default_ignorable(c))
}

pub fn is_speakable(text: Str) -> Bool { is_one_line(text) and is_audible(text) }

pub type Name = Text
  where it.char_count() <= 100 and is_one_line(it) and is_audible(it),
    "must be one line of 1 to 100 characters, and not blank"

// Names go in a URL's query, because a path can't hold one such as X//G.
pub data Named is http.Query { name: Name }

// A definition, or the source of a fact or a theorem.
pub type Remark = Text
  where it.char_count() <= 2_000 and is_one_line(it), "must be one line of at most 2000 characters"

// Two names that have the same key are the same name. A listener can't hear case, extra spaces
// or invisible characters. Keys are stored, so changing this takes a step like src/upgrade.stet.
pub fn key(name: Str) -> Text {
  // Invisible characters go first, since one would keep a letter and its accent from being joined.
  var visible = "", heard = ""
  for c in name.chars {
    if not unicode.is_default_ignorable(c) { visible.push_char(c) }
  }

  for c in unicode.name_key(visible).chars { heard.push_char(as_heard(c)) }
  tidy(heard)
}

pub fn tidy(text: Str) -> Text { unicode.words(text).join(" ") }

expect key("  Sierpin\u{301}ski   SPACE") == key("sierpiński space")
expect ["ℤ/2ℤ", "∅", "T3.5"].all(name => Name.of(name) is not none)
expect ["", " ", "\u{200b}", "a\n2. b", "a\u{2028}b"].all(name => Name.of(name) is none)

test "no invisible character makes a name a different one, wherever it's put" {
  for code in 0..=0x10ffff {
    if Char.of(u32(code)) is some(c) and unicode.is_default_ignorable(c) {
      for name in ["{c}Lindelöf space", "Linde{c}löf space{c}", "Lindelöf {c} space {c}"] {
        expect key(name) == key("Lindelöf space")
      }
    }
  }
}

// The parts of each of these letters are joined or reordered when a key is made.
test "no invisible character makes a difference inside a letter" {
  name = each("Lindelo\u{308}f", "e\u{302}\u{323}", "\u{1112}\u{1161}\u{11ab}", "α\u{345}\u{301}")
  for code in 0..=0x10ffff {
    if Char.of(u32(code)) is some(c) and unicode.is_default_ignorable(c) {
      for (at, _) in unicode.char_indices(name) {
        expect key("{name[..at]}{c}{name[at..]}") == key(name)
      }
    }
  }
}

test "just these characters are heard as a hyphen, an apostrophe or a space" {
  set_time_limit(5m)
  (hyphen, apostrophe, space) = (key("a-b"), key("a'b"), key("a b"))
  for code in 0..=0x10ffff {
    c = Char.of(u32(code)) else continue
    heard = key("a{c}b")
    expect (heard == hyphen) == (code is 0x2d | 0x2010..=0x2015 | 0x2212)
    expect (heard == apostrophe) == (code is 0x27 | 0x2018 | 0x2019 | 0x2bc)
    expect (heard == space) == (c.is_space() or code == 0x2800)
    if heard == space or heard == "ab" { expect Name.of(" {c}{c}") is none }
  }
}

// A search's `next` is a word and a stored name, and is read back by taking the key of them both.
test "a name has the same key when it's tidied, and follows a word" (name: Text) {
  if is_speakable(name) { expect key("match {tidy(name)}") == "match {key(name)}" }
}
