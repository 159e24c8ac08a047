// What the cabinet should hold after each action, going by SPEC.md and NOTES.md. It calls none of
// the real code. Objects and properties go by their numbers in vocabulary.tests.
import random { Rng }
import ./logic/deduction { Fact }
import ./logic/knowledge { Description, Fit, Verdict }
import ./logic/model { Absences }
import ./logic/theory { Statement, Theorem }
import ./vocabulary

pub type Entry =
  | property(Int)
  | object(Int)
  | fact(object: Int, property: Int, holds: Bool)
  | theorem(premises: List<Statement>, conclusion: Statement)

// A theorem that mentions no absence.
pub fn implication(premises: [Int], conclusion: Int) -> Entry {
  :theorem(premises.map(each => model.has(each)), model.has(conclusion))
}

pub type Action =
  | record(Entry)
  | withdraw_fact(Int)
  | withdraw_theorem(Int)
  | restore_fact(Int)
  | restore_theorem(Int)
  | remove_object(Int)
  | remove_property(Int)
  | rename_object(from: Int, to: Int)
  | rename_property(from: Int, to: Int)
  | suggest(Entry)
  | accept(Int)
  | decline(Int)

// All but `done` are the codes of refusals.
pub type Outcome =
  | done
  | trivial
  | not_found
  | name_taken
  | already_recorded
  | already_withdrawn
  | not_withdrawn
  | already_suggested
  | already_decided
  | in_use
  | contradiction

pub data FactLine { object: Int, fact: Fact, stands: Bool = true }
pub data TheoremLine { theorem: Theorem, stands: Bool = true }

pub type Status = pending | accepted | declined
pub data SuggestionLine { entry: Entry, status: Status = :pending }

fn TheoremLine.mentions(self, property: Int) -> Bool {
  (@theorem.premises + [@theorem.conclusion]).any(each => each.property == property)
}

// Each list is in the order of recording. One student makes all of the suggestions.
pub data Notebook {
  properties: List<Int> = [],
  objects: List<Int> = [],
  fact_lines: List<FactLine> = [],
  theorem_lines: List<TheoremLine> = [],
  suggestions: List<SuggestionLine> = [],
  last_fact: Int = 0,
  last_theorem: Int = 0,
}

// ## What's known

pub fn Notebook.theorems(self) -> List<Theorem> {
  @theorem_lines.filter(line => line.stands).map(line => line.theorem)
}

pub fn Notebook.facts(self, object: Int) -> List<Fact> {
  @fact_lines.filter(line => line.stands and line.object == object).map(line => line.fact)
}

pub fn Notebook.properties_by_name(self) -> List<Int> {
  @properties.sorted_by(property => vocabulary.name(property).lower_ascii())
}

pub fn Notebook.objects_by_name(self) -> List<Int> {
  @objects.sorted_by(object => vocabulary.object_name(object).lower_ascii())
}

pub fn Notebook.fit(self, object: Int, wanted: Description) -> Fit {
  model.fit(@theorems(), model.recorded(@facts(object)), wanted) else panic("it's consistent")
}

pub fn Notebook.verdict(self, object: Int, property: Int) -> Verdict {
  model.verdict(@theorems(), model.recorded(@facts(object)), property) else panic("it's consistent")
}

fn Notebook.is_consistent(self) -> Bool {
  model.is_consistent(@theorems(), Description {})
    and @objects.all(object => model.is_consistent(@theorems(), model.recorded(@facts(object))))
}

// ## Actions

// An action that's refused changes nothing.
pub fn Notebook.apply(edit self, action: Action) -> Outcome {
  var changed = copy self
  outcome = match action {
    :record(entry) => changed.record(entry)
    :withdraw_fact(number) => changed.withdraw_fact(number)
    :withdraw_theorem(number) => changed.withdraw_theorem(number)
    :restore_fact(number) => changed.restore_fact(number)
    :restore_theorem(number) => changed.restore_theorem(number)
    :remove_object(object) => changed.remove_object(object)
    :remove_property(property) => changed.remove_property(property)
    :rename_object(from, to) => changed.rename_object(from, to)
    :rename_property(from, to) => changed.rename_property(from, to)
    :suggest(entry) => changed.suggest(entry)
    :accept(number) => changed.decide(number, :accepted)
    :decline(number) => changed.decide(number, :declined)
  }

  if outcome is not :done { return outcome }
  if not changed.is_consistent() { return :contradiction }
  self = changed
  :done
}

fn is_trivial(entry: Entry) -> Bool {
  entry is :theorem(premises, conclusion) and premises.any(each => {
    each.property == conclusion.property
      or (each.holds and premises.has(model.lacks(each.property)))
  })
}

fn Notebook.has_fact(self, object: Int, property: Int, holds: Bool) -> Bool {
  @facts(object).any(fact => fact.property == property and fact.holds == holds)
}

fn Notebook.has_theorem_like(self, theorem: Theorem) -> Bool {
  @theorems().any(
    each => Set.of(each.premises) == Set.of(theorem.premises)
      and each.conclusion == theorem.conclusion
  )
}

fn Notebook.record(edit self, entry: Entry) -> Outcome {
  match entry {
    :property(property) => {
      if @properties.has(property) { return :name_taken }
      @properties.push(property)
    }
    :object(object) => {
      if @objects.has(object) { return :name_taken }
      @objects.push(object)
    }
    :fact(object, property, holds) => {
      if not @objects.has(object) or not @properties.has(property) { return :not_found }
      if @has_fact(object, property, holds) { return :already_recorded }

      @last_fact += 1
      @fact_lines.push(FactLine { object, fact: Fact { number: @last_fact, property, holds } })
    }
    :theorem(premises, conclusion) => {
      if not (premises + [conclusion]).all(each => @properties.has(each.property)) {
        return :not_found
      }

      if is_trivial(entry) { return :trivial }
      theorem = Theorem { number: @last_theorem + 1, premises, conclusion }
      if @has_theorem_like(theorem) { return :already_recorded }

      @last_theorem += 1
      @theorem_lines.push(TheoremLine { theorem })
    }
  }

  :done
}

fn Notebook.withdraw_fact(edit self, number: Int) -> Outcome {
  edit line = @fact_lines.first_where(each => each.fact.number == number) else return :not_found
  if replace(edit line.stands, false) { :done } else { :already_withdrawn }
}

fn Notebook.withdraw_theorem(edit self, number: Int) -> Outcome {
  edit line =
    @theorem_lines.first_where(each => each.theorem.number == number) else return :not_found
  if replace(edit line.stands, false) { :done } else { :already_withdrawn }
}

fn Notebook.restore_fact(edit self, number: Int) -> Outcome {
  at = @fact_lines.find_where(each => each.fact.number == number) else return :not_found
  FactLine { object, fact, stands } = @fact_lines[at]
  if stands { return :not_withdrawn }
  if @has_fact(object, fact.property, fact.holds) { return :already_recorded }
  @fact_lines[at].stands = true
  :done
}

fn Notebook.restore_theorem(edit self, number: Int) -> Outcome {
  at = @theorem_lines.find_where(each => each.theorem.number == number) else return :not_found
  if @theorem_lines[at].stands { return :not_withdrawn }
  if @has_theorem_like(@theorem_lines[at].theorem) { return :already_recorded }
  @theorem_lines[at].stands = true
  :done
}

// Returns the entry that an action would add to those that stand.
pub fn Notebook.offered_by(self, action: Action) -> Entry? {
  match action {
    :record(entry) => entry
    :accept(number) => @suggestions[number - 1].entry
    :restore_fact(number) => {
      line = try @fact_lines.first_where(each => each.fact.number == number)
      :fact(line.object, line.fact.property, line.fact.holds)
    }
    :restore_theorem(number) => {
      line = try @theorem_lines.first_where(each => each.theorem.number == number)
      :theorem(line.theorem.premises, line.theorem.conclusion)
    }
    else => none
  }
}

// Returns the withdrawals that have to come before a removal.
pub fn Notebook.withdrawals_before(self, removal: Action) -> List<Action> {
  match removal {
    :remove_object(object) => @facts(object).map(fact => Action.withdraw_fact(fact.number))
    :remove_property(property) => {
      facts = @fact_lines.filter(line => line.stands and line.fact.property == property)
      theorems = @theorem_lines.filter(line => line.stands and line.mentions(property))
      facts.map(line => Action.withdraw_fact(line.fact.number))
        + theorems.map(line => Action.withdraw_theorem(line.theorem.number))
    }
    else => []
  }
}

fn Notebook.remove_object(edit self, object: Int) -> Outcome {
  if not @withdrawals_before(:remove_object(object)).is_empty() { return :in_use }
  @objects.remove(@objects.find(object) else return :not_found)
  @fact_lines.retain(line => line.object != object)
  :done
}

fn Notebook.remove_property(edit self, property: Int) -> Outcome {
  if not @withdrawals_before(:remove_property(property)).is_empty() { return :in_use }
  @properties.remove(@properties.find(property) else return :not_found)
  @fact_lines.retain(line => line.fact.property != property)
  @theorem_lines.retain(line => not line.mentions(property))
  :done
}

fn relabel(edit name: Int, from: Int, to: Int) {
  if name == from { name = to }
}

fn relabel_theorem(edit premises: List<Statement>, edit conclusion: Statement, from: Int, to: Int) {
  for edit premise in premises { relabel(edit premise.property, from, to) }
  relabel(edit conclusion.property, from, to)
}

// Whatever was about it still is, whether it's recorded or waiting to be.
fn Notebook.rename_object(edit self, from: Int, to: Int) -> Outcome {
  at = @objects.find(from) else return :not_found
  if to != from and @objects.has(to) { return :name_taken }

  @objects[at] = to
  for edit line in @fact_lines { relabel(edit line.object, from, to) }
  for edit line in @suggestions {
    if line.status is :pending and edit line.entry is :fact(object, _, _) {
      relabel(edit object, from, to)
    }
  }

  :done
}

fn Notebook.rename_property(edit self, from: Int, to: Int) -> Outcome {
  at = @properties.find(from) else return :not_found
  if to != from and @properties.has(to) { return :name_taken }

  @properties[at] = to
  for edit line in @fact_lines { relabel(edit line.fact.property, from, to) }
  for edit line in @theorem_lines {
    var premises = copy line.theorem.premises, conclusion = line.theorem.conclusion
    relabel_theorem(edit premises, edit conclusion, from, to)
    line.theorem = Theorem { number: line.theorem.number, premises, conclusion }
  }

  for edit line in @suggestions {
    if line.status is not :pending { continue }
    match edit line.entry {
      :fact(_, property, _) => relabel(edit property, from, to)
      :theorem(premises, conclusion) => relabel_theorem(edit premises, edit conclusion, from, to)
      :property(_) | :object(_) => {}
    }
  }

  :done
}

fn Notebook.suggest(edit self, entry: Entry) -> Outcome {
  if is_trivial(entry) { return :trivial }
  if @suggestions.has(SuggestionLine { entry }) { return :already_suggested }
  @suggestions.push(SuggestionLine { entry })
  :done
}

fn Notebook.decide(edit self, number: Int, status: Status) -> Outcome {
  line = copy @suggestions.get(number - 1) else return :not_found
  if line.status is not :pending { return :already_decided }
  @suggestions[number - 1].status = status
  if status is :accepted { @record(line.entry) } else { :done }
}

// ## Drawing actions

pub const object_count = 4

pub fn draw_property(edit rng: Rng) -> Int { rng.below(model.property_count) }

pub fn draw_fact(edit rng: Rng, object: Int) -> Entry {
  :fact(object, draw_property(edit rng), rng.below(2) == 0)
}

// Its premises may repeat, or include its conclusion.
pub fn draw_theorem(edit rng: Rng, absences: Absences = :nowhere) -> Entry {
  size = [1, 1, 1, 2, 2, 3][rng.below(6)]
  premises = List.filled_by(size, _ => Statement {
    property: draw_property(edit rng),
    holds: absences is not :anywhere or rng.below(2) == 0,
  })

  property = draw_property(edit rng)
  conclusion = Statement { property, holds: absences is :nowhere or rng.below(3) > 0 }
  :theorem(premises.sorted_by(each => not each.holds), conclusion)
}

// Most are numbers from `likely`. The rest are any up to `last`, or the one after it.
fn draw_number(edit rng: Rng, likely: [Int], last: Int) -> Int {
  if likely.is_empty() or rng.below(5) == 0 { return 1 + rng.below(last + 1) }
  likely[rng.below(likely.size)]
}

// Records or withdraws a fact or a theorem.
pub fn Notebook.draw_change(self, edit rng: Rng, absences: Absences) -> Action {
  facts = @objects.flat_map(object => @facts(object)).map(fact => fact.number)
  theorems = @theorems().map(theorem => theorem.number)
  object = rng.below(object_count)
  match rng.below(12) {
    0..=3 => :record(draw_fact(edit rng, object))
    4..=8 => :record(draw_theorem(edit rng, absences))
    9 | 10 => :withdraw_fact(draw_number(edit rng, facts, @last_fact))
    else => :withdraw_theorem(draw_number(edit rng, theorems, @last_theorem))
  }
}

// A name that has been removed soon comes back, or there would be little left to reason about.
fn Notebook.draw_entry(self, edit rng: Rng, absences: Absences) -> Entry {
  (object, property) = (rng.below(object_count), draw_property(edit rng))
  if not @objects.has(object) { return :object(object) }
  if not @properties.has(property) { return :property(property) }
  match rng.below(12) {
    0 => :object(object)
    1 => :property(property)
    2..=6 => draw_fact(edit rng, object)
    else => draw_theorem(edit rng, absences)
  }
}

pub fn Notebook.draw_restoration(self, edit rng: Rng) -> Action {
  facts = @fact_lines.filter(line => not line.stands).map(line => line.fact.number)
  theorems = @theorem_lines.filter(line => not line.stands).map(line => line.theorem.number)
  if rng.below(2) == 0 {
    :restore_fact(draw_number(edit rng, facts, @last_fact))
  } else {
    :restore_theorem(draw_number(edit rng, theorems, @last_theorem))
  }
}

// Most renames are to a name that's free, if there is one.
pub fn Notebook.draw_rename(self, edit rng: Rng) -> Action {
  if rng.below(2) == 0 {
    :rename_object(rng.below(object_count), draw_free(edit rng, object_count, @objects))
  } else {
    :rename_property(
      draw_property(edit rng),
      draw_free(edit rng, model.property_count, @properties),
    )
  }
}

fn draw_free(edit rng: Rng, count: Int, taken: [Int]) -> Int {
  free = List.filled_by(count, each => each).filter(each => not taken.has(each))
  if free.is_empty() or rng.below(5) == 0 { rng.below(count) } else { free[rng.below(free.size)] }
}

pub fn Notebook.draw_action(self, edit rng: Rng, absences: Absences) -> Action {
  pending = List
    .filled_by(@suggestions.size, at => at + 1)
    .filter(number => @suggestions[number - 1].status is :pending)
  match rng.below(20) {
    0..=4 => @draw_change(edit rng, absences)
    5..=7 => :record(@draw_entry(edit rng, absences))
    8..=12 => :suggest(@draw_entry(edit rng, absences))
    13..=16 => :accept(draw_number(edit rng, pending, @suggestions.size))
    17 => :decline(draw_number(edit rng, pending, @suggestions.size))
    18 => :remove_object(rng.below(object_count))
    else => :remove_property(draw_property(edit rng))
  }
}
