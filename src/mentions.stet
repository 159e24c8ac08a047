// The names inside stored suggestions. A suggestion has names and not ids, since what it mentions
// may not be recorded yet. So a rename has to change them.
import json { AsText }
import sql { Row }
import server/db { Tx }
import ./access { Editor, Suggestions }
import ./names

// These are all the fields of a suggestion that hold a name. A fact or a theorem has its mentions
// of each kind of thing in `mentioned_in`, which follow a rename. A new object or property has its
// name and its words in `introduced_in`, which don't.
pub table Kind | mentioned_in: List<Text>                        | introduced_in: List<Text> {
  object       | ["object"]                                      | ["name"]
  property     | ["property", "premises", "lacks", "conclusion"] | ["name", "affirmed", "denied"]
}

pub fn all_fields() -> List<Text> {
  Kind.all.flat_map(kind => kind.mentioned_in + kind.introduced_in)
}

pub fn follow_rename(editor: Editor, edit tx: Tx, kind: Kind, from: Str, to: Str) {
  if from == to { return }

  editor.hold_back_suggesters(edit tx)
  key = names.key(from)
  respell(edit tx, waiting(editor), kind.mentioned_in, name => {
    if names.key(name) == key { to } else { none }
  })
}

pub fn waiting(editor: Editor) -> sql.Writable<Suggestions, sql.Everyone> {
  editor.suggestions().where("status = 'pending'")
}

data Mention is Row { number: Int, name: Text }

// Replaces each name in these fields that `new_name` has an answer for. There may be thousands of
// suggestions, so only their different spellings leave the database.
pub fn respell(
  edit tx: Tx,
  suggestions: sql.Writable<Suggestions, sql.Everyone>,
  fields: [Text],
  new_name: fn(Str) -> Text?,
) {
  // The path gives each name of a list, or else the field's one name.
  mentions: sql.Rows<Mention> = """
    select number, name from {suggestions}, jsonb_each(entry) field,
      jsonb_array_elements_text(jsonb_path_query_array(field.value, '$[*]')) name
    where field.key = any({fields}) and name is not null
    """

  var changes = Map<Text, Text>()
  for name in tx.all<Text>("select distinct name from {mentions} mention") {
    if new_name(name) is some(new) { changes[name] = new }
  }

  // `changes` is sent as one JSON object, in which `->` and `->>` look up a name's new spelling,
  // and give null if it has none. Each field of an entry is rebuilt from that: a list name by name
  // and in order, and anything else as a whole. `||` then lays those fields over the entry, and
  // leaves its others as they are. Only the suggestions that have a name to change are written.
  tx.execute("""
    update {suggestions} set entry = entry || (
      select jsonb_object_agg(
        field.key,
        case jsonb_typeof(field.value)
          when 'array' then to_jsonb(array(
            select coalesce(given.changes ->> name, name)
            from jsonb_array_elements_text(field.value) with ordinality as listed (name, place)
            order by place))
          else coalesce(given.changes -> (suggestion.entry ->> field.key), field.value)
        end)
      from jsonb_each(suggestion.entry) field, (select {AsText(changes)}::jsonb as changes) given
      where field.key = any({fields}))
    where number in (
      select mention.number from {mentions} mention where mention.name = any({changes.keys()}))
    """)
}
