// Follows `next` through a long answer while the cabinet changes. It assumes nothing about what
// `next` looks like, and calls none of the real code.
import json
import random { Rng }
import server/scenarios { Reply }
import ./audit { Audit, query_of }
import ./logic/knowledge { Description }
import ./notebook { Action, Notebook, implication }
import ./vocabulary { name, object_name }

pub type Answer =
  | search(Description)
  | dependents(Int)
  | objects
  | properties
  | theorems
  | suggestions

fn Answer.path(self) -> Text {
  match self {
    :search(wanted) => "/search?{query_of(wanted)}&limit=4"
    :dependents(number) => "/theorems/{number}/dependents?"
    :objects => "/objects?limit=4"
    :properties => "/properties?limit=1"
    :theorems => "/theorems?limit=1"
    :suggestions => "/suggestions?limit=2"
  }
}

// Returns the whole answer. A search's entries say which group they're in.
fn Answer.entries_in(self, notes: Notebook) -> List<Text> {
  match self {
    :search(wanted) => notes.objects
      .filter(object => notes.fit(object, wanted) is not :excluded)
      .map(object => "{notes.fit(object, wanted)} {object_name(object)}")
    :dependents(number) => {
      var without = copy notes
      expect without.apply(:withdraw_theorem(number)) is :done
      notes.objects
        .filter(
          object => notes.properties.any(
            each => without.verdict(object, each) != notes.verdict(object, each)
          )
        )
        .map(object => object_name(object))
    }
    :objects => notes.objects.map(object => object_name(object))
    :properties => notes.properties.map(property => name(property))
    :theorems => notes.theorems().map(theorem => "{theorem.number}")
    :suggestions => List
      .filled_by(notes.suggestions.size, at => at)
      .filter(at => notes.suggestions[at].status is :pending)
      .map(at => "{at + 1}")
  }
}

pub fn column(page: Reply, list: Str, field: Str) -> List<Text> {
  List.filled_by(page.int_at("{list}.size"), at => page.text_at("{list}.{at}.{field}"))
}

fn Answer.entries_on(self, page: Reply) -> List<Text> {
  match self {
    :search(_) => json.decode<List<Text>>(page.json_at("matches")).map(each => "matches {each}")
      + column(page, "undecided", "name").map(each => "undecided {each}")
    :dependents(_) => column(page, "items", "object")
    :objects | :properties => column(page, "items", "name")
    :theorems | :suggestions => column(page, "items", "number")
  }
}

pub const object_count = 50

// Most objects depend on theorem 1. Properties 5 to 9 are spare, so they can be removed.
pub fn fill(edit audit: Audit, edit rng: Rng) {
  audit.act(:record(implication([0], 1)))
  for object in 0..object_count { audit.act(:record(:fact(object, 0, object % 8 != 0))) }
  for spare in 5..10 {
    audit.act(:record(:property(spare)))
    audit.act(:record(implication([spare % 2, 2 + spare % 3], 2 + (spare + 1) % 3)))
  }

  for object in 0..20 {
    audit.act(:record(notebook.draw_fact(edit rng, object)))
    audit.act(:suggest(notebook.draw_fact(edit rng, object)))
  }
}

// Theorem 1 and the first five properties stay, since questions name them.
fn draw_change(notes: Notebook, edit rng: Rng) -> Action {
  (object, spare) = (rng.below(object_count + 10), 5 + rng.below(8))
  match rng.below(11) {
    0 | 1 => :record(notebook.draw_fact(edit rng, object))
    2 => :withdraw_fact(1 + rng.below(notes.last_fact))
    3 => :record(:object(object_count + rng.below(100)))
    4 => :remove_object(object)
    5 => :record(:property(spare))
    6 => :remove_property(spare)
    7 => :record(notebook.draw_theorem(edit rng))
    8 => :withdraw_theorem(2 + rng.below(notes.last_theorem))
    9 => :accept(1 + rng.below(notes.suggestions.size))
    else => :suggest(notebook.draw_fact(edit rng, object))
  }
}

pub fn check(edit audit: Audit, answer: Answer, edit rng: Rng) {
  var stayed = answer.entries_in(audit.notes)
  var page = audit.student.get(answer.path())
  var heard = answer.entries_on(page)
  expect heard.size < stayed.size

  while page.contains(`"next"`) {
    for _ in 0..8 { audit.clear_way_and_act(draw_change(audit.notes, edit rng)) }

    now = answer.entries_in(audit.notes)
    stayed.retain(entry => now.has(entry))
    page = audit.student.get("{answer.path()}&after={page.text_at("next").percent_encode()}")
    expect answer.entries_on(page).all(entry => now.has(entry))
    heard += answer.entries_on(page)
  }

  expect stayed.filter(entry => heard.count(each => each == entry) != 1) == []
}
