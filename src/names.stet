// The text that people type, which ends up inside sentences that are read aloud.
import unicode

// A line break would let a name pass itself off as a step of an explanation.
fn is_one_line(text: Str) -> Bool { not text.chars.any(c => c.is_unsafe_to_print()) }

// A name of nothing but dots couldn't be put in a URL, and an invisible one couldn't be heard.
fn has_substance(text: Str) -> Bool {
  text.chars.any(c => c != '.' and not c.is_space() and not unicode.is_default_ignorable(c))
}

pub type Name = Text
  where it.char_count() <= 100 and is_one_line(it) and has_substance(it),
    "must be one line of 1 to 100 characters, and not only spaces or dots"

// A definition, or the source of a fact or a theorem.
pub type Remark = Text
  where it.char_count() <= 2_000 and is_one_line(it), "must be one line of at most 2000 characters"

// Two names that have the same key are the same name. A listener can't hear case or spacing.
pub fn key(name: Str) -> Text { unicode.name_key(tidy(name)) }

pub fn tidy(text: Str) -> Text { unicode.words(text).join(" ") }

expect key("  Sierpin\u{301}ski   SPACE") == key("sierpiński space")
expect ["ℤ/2ℤ", "∅", "T3.5"].all(name => Name.of(name) is not none)
expect ["", " ", "..", "\u{200b}", "a\n2. b", "a\u{2028}b"].all(name => Name.of(name) is none)
