// Gives an older cabinet's names their present keys, once, as the server starts. A migration can't,
// since SQL doesn't fold case or join accents as `names.key` does.
import sql { Row }
import unicode
import server/db { Tx }
import ./access { Editor, Upgrade }
import ./mentions { Kind }
import ./names

pub fn run(edit tx: Tx) {
  upgrade = Upgrade.begin(edit tx) else return
  editor = upgrade.editor

  _ = rekey(edit tx, upgrade.accounts())
  for (kind, renamed) in [
    (Kind.object, rekey(edit tx, editor.objects())),
    (Kind.property, rekey(edit tx, editor.properties())),
  ] {
    mentions.respell(edit tx, mentions.waiting(editor), kind.mentioned_in, name => {
      copy renamed.get(old_key(name))
    })
  }

  spell_out_blanks(editor, edit tx)
}

// This tells which of two names that are now the same a waiting suggestion meant.
fn old_key(name: Str) -> Text {
  chars = unicode.name_key(names.tidy(name)).char_list()
  names.tidy(Text.from_chars(chars.filter(c => not unicode.is_default_ignorable(c))))
}

data Keyed is Row { id: Int, name: Text, name_key: Text }

// Returns the new name of each row that had to be renamed, by its old key.
fn rekey<T: sql.Named>(edit tx: Tx, rows: sql.Writable<T, sql.Everyone>) -> Map<Text, Text> {
  changes = choose_names(tx.all<Keyed>("select id, name, name_key from {rows} order by id"))

  // No key begins with a space, so these can't be in the way of the new ones.
  ids = changes.map(change => change.row.id)
  tx.execute("update {rows} set name_key = ' ' || id where id = any({ids})")

  var renamed = Map<Text, Text>()
  for Change { row, name } in changes {
    tx.must_change(
      "update {rows} set name = {name}, name_key = {names.key(name)} where id = {row.id}"
    )
    if name != row.name { renamed[row.name_key] = name }
  }

  renamed
}

// A row whose key is out of date, and the name that it will have.
data Change { row: Keyed, name: Text }

// Of names that become the same, the one that's kept is the one whose key stays as it was, or else
// the earliest. Every name that's kept is taken before a duplicate is given one.
fn choose_names(rows: [Keyed]) -> List<Change> {
  var taken = Set<Text>(), stale = List<Keyed>()
  for row in rows {
    if row.name_key == names.key(row.name) { taken.add(row.name_key) } else { stale.push(row) }
  }

  var changes = List<Change>(), duplicates = List<Keyed>()
  for row in stale {
    name = made_speakable(row.name)
    if taken.add(names.key(name)) {
      changes.push(Change { row, name })
    } else {
      duplicates.push(row)
    }
  }

  for row in duplicates {
    changes.push(Change { row, name: name_duplicate(row, edit taken) })
  }

  changes
}

// A long name is left out, so that the new one fits.
fn name_duplicate(row: Keyed, edit taken: Set<Text>) -> Text {
  ending: Text = if row.name.char_count() <= 60 { " of {made_speakable(row.name)}" } else { "" }
  var number = row.id
  while not taken.add(names.key("duplicate {number}{ending}")) { number += 1 }
  "duplicate {number}{ending}"
}

// Braille blanks alone used to pass for a name. A row that still had one couldn't be read.
fn made_speakable(name: Str) -> Text {
  if names.is_speakable(name) { name } else { "braille blank" }
}

data Words is Row { id: Int, affirmed: Text?, denied: Text? }

fn spell_out_blanks(editor: Editor, edit tx: Tx) {
  for words in tx.all<Words>("select id, affirmed, denied from {access.properties()}") {
    (some(affirmed), some(denied)) = (words.affirmed, words.denied) else continue
    tx.must_change("""
      update {editor.properties()}
      set affirmed = {made_speakable(affirmed)}, denied = {made_speakable(denied)}
      where id = {words.id}
      """)
  }

  mentions.respell(edit tx, editor.suggestions(), mentions.all_fields(), name => {
    if names.is_speakable(name) { none } else { made_speakable(name) }
  })
}
