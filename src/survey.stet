// Answers a search that isn't ruled out. It sorts the objects, cuts out a page, and gives that as
// JSON and as sentences.
import json { Json }
import ./cabinet { Example }
import ./logic/budget { Budget, TooHard }
import ./logic/knowledge { Description, fits, is_possible }
import ./logic/theory { Theory, World }
import ./paging { PageSize }
import ./reply
import ./wording { Wording }

pub table Group | word: Str {
  matches       | "match"
  candidates    | "candidate"
}

// A place in the order of results: in this group, and past this many of all the cabinet's objects.
pub data Place { group: Group, objects_passed: Size }

// With `no_example`, the theorems allow such an object, but every recorded one is excluded.
pub type Outcome = found | undecided | no_example | impossible

pub data Candidate is Json { name: Text, unknown: List<Text> }

pub data Results is Json {
  outcome: Outcome,
  match_count: Int = 0,
  undecided_count: Int = 0,
  matches: List<Text> = [],
  undecided: List<Candidate> = [],
  next: Text? = none,
}

spec fn are_consistent(examples: [Example], theory: Theory) -> Bool {
  every example in examples {
    any world: World { is_possible(world, theory.theorems, example.description()) }
  }
}

spec fn must_fit(example: Example, theory: Theory, wanted: Description) -> Bool {
  every world: World {
    if is_possible(world, theory.theorems, example.description()) { fits(world, wanted) }
  }
}

spec fn could_go_either_way(example: Example, theory: Theory, wanted: Description) -> Bool {
  not must_fit(example, theory, wanted) and any world: World {
    is_possible(world, theory.theorems, example.description()) and fits(world, wanted)
  }
}

// Matches come first and undecided candidates after them, under one run of numbers.
pub fn survey(
  words: Wording,
  theory: Theory,
  examples: [Example],
  wanted: Description,
  start: Place,
  limit: PageSize,
  edit budget: Budget,
) -> (Results, List<Text>) {
  require start.objects_passed <= examples.size
  spec certain_ones = examples.filter(each => must_fit(each, theory, wanted))
  spec open_ones = examples.filter(each => could_go_either_way(each, theory, wanted))
  claim if fails TooHard(_) { theory.may_take_cases() }
  claim if not fails TooHard(_) { succeeds == are_consistent(examples, theory) }
  claim if succeeds {
    result.0.match_count == certain_ones.size
      and result.0.undecided_count == open_ones.size
      and (result.0.outcome is :found) == (certain_ones.size > 0)
      and (result.0.outcome is :no_example) == (certain_ones.size + open_ones.size == 0)
      and result.0.outcome is not :impossible
  }

  spec following = examples[start.objects_passed..]
  spec certain_left = match start.group {
    :matches => following.filter(each => must_fit(each, theory, wanted))
    :candidates => List<Example>()
  }

  spec open_left = match start.group {
    :matches => open_ones
    :candidates => following.filter(each => could_go_either_way(each, theory, wanted))
  }

  claim if succeeds {
    result.0.matches == certain_left.first_items(limit).map(each => each.name)
  }

  claim if succeeds {
    result.0.undecided.map(each => each.name)
      == open_left.first_items(max(limit - certain_left.size, 0)).map(each => each.name)
  }

  claim if succeeds {
    (result.0.next is none) == (certain_left.size + open_left.size <= limit)
  }

  claim if succeeds and result.0.next is some(next) {
    if result.0.undecided.last() is some(last) {
      next == "candidate {last.name}"
    } else {
      result.0.matches.last() is some(last) and next == "match {last}"
    }
  }

  shortlist = Shortlist.of(theory, examples, wanted, start, edit budget)
  page = shortlist.page(theory, wanted, limit, edit budget)
  (page.results(words), page.sentences(words, wanted))
}

// ## Sorting the objects

data Counts { matches: Size = 0, undecided: Size = 0 }

// `counts` are of the whole answer, and the lists have what's still to be heard of it.
data Shortlist {
  counts: Counts = Counts {},
  matches: List<Example> = [],
  undecided: List<Example> = [],
}

// Returns whether a result comes before this place. `at` is its position among all of the objects.
fn Place.has_passed(self, group: Group, at: Size) -> Bool {
  if group == @group { at < @objects_passed } else { group is :matches }
}

spec fn Shortlist.is_right(
  self,
  theory: Theory,
  examples: [Example],
  wanted: Description,
  start: Place,
) -> Bool {
  certain = examples.filter(each => must_fit(each, theory, wanted))
  open = examples.filter(each => could_go_either_way(each, theory, wanted))
  following = examples[min(start.objects_passed, examples.size)..]
  @counts.matches == certain.size and @counts.undecided == open.size and match start.group {
    :matches =>
      @matches == following.filter(each => must_fit(each, theory, wanted)) and @undecided == open
    :candidates => @matches.is_empty()
      and @undecided == following.filter(each => could_go_either_way(each, theory, wanted))
  }
}

fn Shortlist.of(
  theory: Theory,
  examples: [Example],
  wanted: Description,
  start: Place,
  edit budget: Budget,
) -> Shortlist {
  claim if fails TooHard(_) { theory.may_take_cases() }
  claim if not fails TooHard(_) { succeeds == are_consistent(examples, theory) }
  claim if succeeds { result.is_right(theory, examples, wanted, start) }

  var sorted = Shortlist {}
  for at, example in examples {
    invariant are_consistent(examples[..at], theory)
    invariant sorted.is_right(theory, examples[..at], wanted, start)

    known = example.knowledge(theory, edit budget)
    match known.fit(wanted, edit budget) {
      :matches => {
        sorted.counts.matches += 1
        if not start.has_passed(:matches, at) { sorted.matches.push(example) }
      }
      :undecided => {
        sorted.counts.undecided += 1
        if not start.has_passed(:candidates, at) { sorted.undecided.push(example) }
      }
      :excluded => {}
    }
  }

  sorted
}

// ## Cutting the page

data Undecided { name: Text, unknown: List<Int> }

// `heard` is how many results come before it.
data Page {
  counts: Counts,
  heard: Int,
  matches: List<Text>,
  undecided: List<Undecided>,
  has_more: Bool,
}

fn Shortlist.page(
  self,
  theory: Theory,
  wanted: Description,
  limit: PageSize,
  edit budget: Budget,
) -> Page {
  matches = @matches.first_items(limit).map(example => example.name)
  shown = @undecided.first_items(limit - matches.size)
  var undecided = List<Undecided>()
  for done, example in shown {
    invariant undecided.map(each => each.name) == shown[..done].map(each => each.name)

    known = example.knowledge(theory, edit budget)
    unknown = known.unknown_among(wanted, edit budget)
    undecided.push(Undecided { name: example.name, unknown })
  }

  left = @matches.size + @undecided.size
  heard = @counts.matches + @counts.undecided - left
  Page { counts: @counts, heard, matches, undecided, has_more: left > limit }
}

fn Page.next(self) -> Text? {
  if not @has_more { return none }
  if @undecided.last() is some(last) { return "{Group.candidates.word} {last.name}" }
  "{Group.matches.word} {@matches[@matches.size - 1]}"
}

// ## Giving it

fn Counts.outcome(self) -> Outcome {
  if @matches > 0 { :found } else if @undecided > 0 { :undecided } else { :no_example }
}

fn Page.results(self, words: Wording) -> Results {
  Results {
    outcome: @counts.outcome(),
    match_count: @counts.matches,
    undecided_count: @counts.undecided,
    matches: @matches,
    undecided: @undecided.map(each => Candidate {
      name: each.name,
      unknown: words.names(each.unknown),
    }),
    next: @next(),
  }
}

fn Page.sentences(self, words: Wording, wanted: Description) -> List<Text> {
  sought = "object that {words.description(wanted)}"
  if @counts.outcome() is :no_example {
    return ["The cabinet has no {sought}, but its theorems allow one."]
  }

  certain = @counts.matches.with_noun("match", "matches")
  possible = @counts.undecided.with_noun("undecided candidate", "undecided candidates")
  var sentences: List<Text> = ["Found {certain} and {possible} for an {sought}."]

  items = @matches.map(name => "{name} matches.")
    + @undecided.map(each => words.undecided(each.name, each.unknown))
  for at, item in items { sentences.push("{@heard + at + 1}. {item}") }
  if @next() is some(next) { sentences.push(reply.more_after(next)) }
  sentences
}
