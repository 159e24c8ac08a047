// Opening a database that an earlier version wrote.
import keys
import sql
import server/db { Schema }
import server/scenarios
import ../audit { outcome_of }
import ../database
import ../following
import ../main { fake_keys, with_database }
import ./helpers {
  accept, account, listener, owner, stands, stored, suggest, suggestion, theorem, verdict,
}

with scenarios
with Keys, keys.KeyChecks = fake_keys()

// How many of the steps in src/database.stet come before each of these.
table Migration                       | steps_before: Size {
  drop_invisible_characters_from_keys | 8
  conclude_absences                   | 9
  hear_dashes_alike                   | 11
}

// Starts the server on a database that has these rows, and hasn't had this migration or any later.
fn with_database_before(migration: Migration, rows: Sql, scene: fn()) {
  with_database(database.Migrations.steps[..migration.steps_before], [rows], scene)
}

test "names whose keys were stored with invisible characters can all still be found" {
  old_rows: Sql = """
    insert into property (name, name_key, description)
      select name, lower(name), '' from unnest(array[
        'com\u{ad}pact', 'compact', 'T1 \u{200b} space\u{e0100}', 'T1 space\u{feff}',
        repeat('x', 99), repeat('x', 99) || '\u{2060}']) name;
    insert into object (name, name_key, description) values ('L\u{200d}ine', 'l\u{200d}ine', '')
    """

  with_database_before(:drop_invisible_characters_from_keys, old_rows, () => {
    for (name, id) in [
      ("duplicate 1 of compact", 1),
      ("compact", 2),
      ("T1 space", 3),
      ("duplicate 4 of T1 space", 4),
      ("x".repeat(99)[..], 5),
      ("duplicate 6", 6),
    ] {
      expect owner().get("/property?name={name.percent_encode()}").int_at("id") == id
    }

    expect owner().get("/object?name=line").status() == 200
  })
}

test "a database from before absences keeps its theorems, its suggestions and their numbers" {
  old_rows: Sql = """
    insert into property (name, name_key, description) values ('A', 'a', ''), ('B', 'b', '');
    insert into theorem (conclusion_id, source, recorded_by, withdrawn_by)
      values (1, '', 1, 1), (2, '', 1, null);
    insert into premise values (1, 2), (2, 1);
    insert into suggestion (entry, suggested_by)
      select jsonb_build_object(
        'kind', 'theorem', 'premises', array['B'], 'conclusion', conclusion, 'source', ''), 1
      from unnest(array['A', 'B']) conclusion
    """

  with_database_before(:conclude_absences, old_rows, () => {
    expect listener().get("/theorems").body
      == "Listing 1 theorem.\nTheorem 2: If an object is A, then it is B.\n"
    expect owner().get("/theorems/1").json_at("holds") == "true"
    expect owner().get("/theorems/1").json_at("lacks") == "[]"
    expect suggest(listener(), "theorem", theorem(["B"], "A")).body
      == "That is already suggestion 1.\n"
    expect accept(1).int_at("number") == 3
    expect accept(2).text_at("code") == "trivial"
  })
}

test "two objects whose names become the same both keep their facts, and one is renamed" {
  old_rows: Sql = """
    insert into property (name, name_key, description) values ('compact', 'compact', '');
    insert into object (name, name_key, description) values
      ('Stone-Čech remainder', 'stone-čech remainder', ''),
      ('Stone\u{2013}Čech remainder', 'stone\u{2013}čech remainder', '');
    insert into fact values (default, 1, 1, true, '', 1), (default, 2, 1, false, '', 1)
    """

  with_database_before(:hear_dashes_alike, old_rows, () => {
    duplicate = "duplicate 2 of Stone\u{2013}Čech remainder"
    expect following.column(owner().get("/objects"), "items", "name")
      == [duplicate, "Stone-Čech remainder"]
    expect stands("/facts/1") and stands("/facts/2")
    expect verdict(duplicate, "compact") == "lacks"
    for name in ["Stone-Čech remainder", "Stone\u{2013}Čech remainder"] {
      expect verdict(name, "compact") == "has"
    }
  })
}

// Each table has these rows, and there's a waiting fact and a waiting theorem about each. Their
// keys are written out as the old program made them, and the suggestions spell them in other ways.
const old_names: Sql = """
  create table old (id serial, name text, name_key text, typed text);
  insert into old (name, name_key, typed) values
    ('Č\u{2013}1', 'č\u{2013}1', 'č\u{2013}1'),
    ('Č-1', 'č-1', ' č-1'),
    ('Č\u{2212}1', 'č\u{2212}1', 'C\u{30c}\u{2212}1'),
    ('duplicate 3 of Č\u{2011}1', 'duplicate 3 of č\u{2011}1', 'Duplicate 3 of č\u{2011}1'),
    ('Lindelo\u{34f}\u{308}f', 'lindelo\u{308}f', 'LINDELO\u{200b}\u{308}F'),
    ('Lindelöf', 'lindelöf', 'LINDELO\u{308}F'),
    ('\u{2800}', '\u{2800}', ' \u{2800}'),
    ('\u{2800}\u{2800}', '\u{2800}\u{2800}', '\u{2800}\u{2800}'),
    (repeat('x', 99) || '\u{2019}', repeat('x', 99) || '\u{2019}', repeat('X', 99) || '\u{2019}'),
    (repeat('x', 99) || '\u{2018}', repeat('x', 99) || '\u{2018}', repeat('X', 99) || '\u{2018}'),
    ('the\u{2800}owner', 'the\u{2800}owner', 'The\u{2800}Owner');
  insert into object (name, name_key, description) select name, name_key, id from old order by id;
  insert into property (name, name_key, description) select name, name_key, id from old order by id;
  insert into property (name, name_key, description) values ('z', 'z', '');
  insert into account (name, name_key, role) select name, name_key, 'student' from old order by id;
  insert into suggestion (entry, suggested_by)
    select jsonb_build_object(
      'kind', 'fact', 'object', typed, 'property', typed, 'holds', true, 'source', ''), 1
    from old order by id;
  insert into suggestion (entry, suggested_by)
    select jsonb_build_object('kind', 'theorem', 'premises', array[typed],
      'lacks', array[]::text[], 'conclusion', 'z', 'holds', true, 'source', ''), 1
    from old order by id
  """

test "an older cabinet opens with every name, and each waiting suggestion is about what it was" {
  expected: List<Text> = [
    "duplicate 1 of Č\u{2013}1",
    "Č-1",
    "duplicate 4 of Č\u{2212}1",
    "duplicate 3 of Č\u{2011}1",
    "duplicate 5 of Lindelo\u{34f}\u{308}f",
    "Lindelöf",
    "braille blank",
    "duplicate 8 of braille blank",
    "x".repeat(99) + "\u{2019}",
    "duplicate 10",
    "the\u{2800}owner",
  ]

  with_database_before(:hear_dashes_alike, old_names, () => {
    for at, name in expected {
      for kind in ["object", "property"] {
        found = owner().get("/{kind}?name={name.percent_encode()}")
        expect found.text_at("name") == name and found.text_at("description") == "{at + 1}"
      }

      recorded = accept(at + 1)
      expect recorded.text_at("object") == name and recorded.text_at("property") == name
      expect accept(expected.size + at + 1).text_at("premises.0") == name
    }

    accounts = following.column(owner().get("/accounts"), "items", "name")
    expect accounts.size == expected.size
    expect accounts.last() == "duplicate 12 of the\u{2800}owner"
    for name in accounts {
      expect outcome_of(owner().post("/accounts", account(name, :student))) == "name_taken"
    }

    before = stored()
    scenarios.kill()
    scenarios.start([])
    expect stored() == before
  })
}

test "a property's words or a suggestion's names that were only braille blanks can still be read" {
  old_rows: Sql = """
    insert into property (name, name_key, description, affirmed, denied) values
      ('A', 'a', '', '\u{2800}', 'is\u{2800}bad'), ('B', 'b', '', 'is good', '\u{200b}\u{2800} ');
    insert into suggestion (entry, suggested_by, status, decided_by) values
      (jsonb_build_object('kind', 'object', 'name', '\u{2800}', 'description', '\u{2800}'),
        1, 'pending', null),
      (jsonb_build_object('kind', 'property', 'name', 'C\u{2800}', 'description', '',
        'affirmed', '\u{2800}', 'denied', '\u{2800}'), 1, 'declined', 1),
      (jsonb_build_object('kind', 'fact', 'object', '\u{2800}', 'property', '\u{2800}',
        'holds', true, 'source', ''), 1, 'accepted', 1),
      (jsonb_build_object('kind', 'theorem', 'premises', array['A', '\u{2800}'], 'holds', true,
        'lacks', array['\u{2800}'], 'conclusion', '\u{2800}', 'source', ''), 1, 'pending', null)
    """

  with_database_before(:hear_dashes_alike, old_rows, () => {
    expect following.column(owner().get("/properties"), "items", "affirmed")
      == ["braille blank", "is good"]
    expect following.column(owner().get("/properties"), "items", "denied")
      == ["is\u{2800}bad", "braille blank"]
    for at, ending in [
      "A new object, braille blank. Description: \u{2800}",
      "A new property, C\u{2800}. An object either braille blank or braille blank.",
      "A fact, that braille blank has the property braille blank.",
      "A theorem, that A, braille blank, and not braille blank together imply braille blank.",
    ] {
      expect suggestion(at + 1).ends_with(ending)
    }
  })
}
