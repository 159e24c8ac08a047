// Finds objects that have some properties and lack others.
import json { Json }
import server/db { Tx }
import server/http { Request, Response }
import server/verbs { Verbs }
import ./access { Identity, Reader }
import ./cabinet { Example }
import ./effort
import ./explain
import ./logic/budget { Budget, TooHard }
import ./logic/deduction { Grounds }
import ./logic/knowledge { Description, Fit, fits, is_possible }
import ./logic/theory { Theory, World }
import ./names { Name }
import ./objects
import ./properties
import ./paging { PageSize }
import ./reply
import ./snapshot { AllObjects, OneObject }
import ./wording { Wording }

pub fn add_routes(edit router: http.Router<Identity>) {
  router.read("GET /search", search)
  router.read("GET /why", explain_result)
}

type WantedNames = List<Name> where it.size <= 10, "can name at most 10 properties"

data Wanted is http.Query { has: WantedNames = [], lacks: WantedNames = [] }

fn Wanted.look_up(self, edit tx: Tx) -> Description {
  if @has.is_empty() and @lacks.is_empty() {
    fail reply.refuse(:trivial, "Name at least one property that the object has or lacks.")
  }

  Description { has: properties.ids_of(edit tx, @has), lacks: properties.ids_of(edit tx, @lacks) }
}

// `after` gives the group and the name of the last result that the caller has heard.
data Window { after: Text? = none, limit: PageSize = 10 }
Window is http.Query { null_is_none = false }

table Group  | word: Str {
  matches    | "match"
  candidates | "candidate"
}

// A place in the order of results: in this group, and past this many of all the cabinet's objects.
data Place { group: Group, objects_passed: Size }

const place_form = "the word match or candidate, then a space, and then a name"

fn Window.start(self, edit tx: Tx) -> Place {
  after = @after else return Place { group: :matches, objects_passed: 0 }
  key = paging.key_of(after, place_form)
  (word, some(name)) = key.cut(' ') else fail paging.wrong_form(place_form)
  group = Group.all.first_where(each => each.word == word) else fail paging.wrong_form(place_form)
  Place { group, objects_passed: cabinet.count_objects_up_to(edit tx, name) }
}

// With `no_example`, the theorems allow such an object, but every recorded one is excluded.
type Outcome = found | undecided | no_example | impossible

data Candidate is Json { name: Text, unknown: List<Text> }

data Results is Json {
  outcome: Outcome,
  match_count: Int = 0,
  undecided_count: Int = 0,
  matches: List<Text> = [],
  undecided: List<Candidate> = [],
  next: Text? = none,
}

fn search(_: Reader, request: Request, asked: Wanted, window: Window) -> Response {
  (start, wanted, loaded) =
    db.snapshot(tx => (window.start(edit tx), asked.look_up(edit tx), AllObjects.load(edit tx)))
  AllObjects { examples, theory, words } = loaded

  (results, sentences) = effort.reason(request, budget => {
    found = deduction.refute(theory, Grounds { assumed: wanted }, edit budget)
      else return survey(words, theory, examples, wanted, start, window.limit, edit budget)

    var lines: List<Text> = ["There can be no object that {words.description(wanted)}."]
    lines += explain.tell(words, "the object", found, "there is no such object")
    (Results { outcome: :impossible }, lines)
  })

  reply.send(request, results, sentences)
}

spec fn are_consistent(examples: [Example], theory: Theory) -> Bool {
  every example in examples {
    any world: World { is_possible(world, theory.theorems, example.description()) }
  }
}

spec fn must_fit(example: Example, theory: Theory, wanted: Description) -> Bool {
  every world: World {
    if is_possible(world, theory.theorems, example.description()) { fits(world, wanted) }
  }
}

spec fn could_go_either_way(example: Example, theory: Theory, wanted: Description) -> Bool {
  not must_fit(example, theory, wanted) and any world: World {
    is_possible(world, theory.theorems, example.description()) and fits(world, wanted)
  }
}

// Returns the matches and the undecided candidates.
fn shortlist(
  theory: Theory,
  examples: [Example],
  wanted: Description,
  edit budget: Budget,
) -> (List<Example>, List<Example>) {
  claim if fails TooHard(_) { theory.may_take_cases() }
  claim if not fails TooHard(_) { succeeds == are_consistent(examples, theory) }
  claim if succeeds {
    result.0 == examples.filter(each => must_fit(each, theory, wanted))
      and result.1 == examples.filter(each => could_go_either_way(each, theory, wanted))
  }

  var matches = List<Example>(), undecided = List<Example>()
  for done, example in examples {
    invariant are_consistent(examples[..done], theory)
    invariant matches == examples[..done].filter(each => must_fit(each, theory, wanted))
    invariant undecided
      == examples[..done].filter(each => could_go_either_way(each, theory, wanted))

    known = example.knowledge(theory, edit budget)
    match known.fit(wanted, edit budget) {
      :matches => matches.push(example)
      :undecided => undecided.push(example)
      :excluded => {}
    }
  }

  (matches, undecided)
}

// Matches come first and undecided candidates after them, under one run of numbers.
fn survey(
  words: Wording,
  theory: Theory,
  examples: [Example],
  wanted: Description,
  start: Place,
  limit: PageSize,
  edit budget: Budget,
) -> (Results, List<Text>) {
  require start.objects_passed <= examples.size
  spec certain_ones = examples.filter(each => must_fit(each, theory, wanted))
  spec open_ones = examples.filter(each => could_go_either_way(each, theory, wanted))
  claim if fails TooHard(_) { theory.may_take_cases() }
  claim if not fails TooHard(_) { succeeds == are_consistent(examples, theory) }
  claim if succeeds {
    result.0.match_count == certain_ones.size
      and result.0.undecided_count == open_ones.size
      and (result.0.outcome is :found) == (certain_ones.size > 0)
      and (result.0.outcome is :no_example) == (certain_ones.size + open_ones.size == 0)
      and result.0.outcome is not :impossible
  }

  spec following = examples[start.objects_passed..]
  spec certain_left = match start.group {
    :matches => following.filter(each => must_fit(each, theory, wanted))
    :candidates => List<Example>()
  }

  spec open_left = match start.group {
    :matches => open_ones
    :candidates => following.filter(each => could_go_either_way(each, theory, wanted))
  }

  claim if succeeds {
    result.0.matches == certain_left.first_items(limit).map(each => each.name)
  }

  claim if succeeds {
    result.0.undecided.map(each => each.name)
      == open_left.first_items(max(limit - certain_left.size, 0)).map(each => each.name)
  }

  claim if succeeds {
    (result.0.next is none) == (certain_left.size + open_left.size <= limit)
  }

  claim if succeeds and result.0.next is some(next) {
    if result.0.undecided.last() is some(last) {
      next == "candidate {last.name}"
    } else {
      result.0.matches.last() is some(last) and next == "match {last}"
    }
  }

  (earlier_matches, earlier_undecided) =
    shortlist(theory, examples[..start.objects_passed], wanted, edit budget)
  (later_matches, later_undecided) =
    shortlist(theory, examples[start.objects_passed..], wanted, edit budget)
  (matches_heard, undecided_heard) = match start.group {
    :matches => (earlier_matches.size, 0)
    :candidates => (earlier_matches.size + later_matches.size, earlier_undecided.size)
  }

  (matches, undecided) = (earlier_matches + later_matches, earlier_undecided + later_undecided)
  if matches.is_empty() and undecided.is_empty() {
    sentence =
      "The cabinet has no object that {words.description(wanted)}, but its theorems allow one."
    return (Results { outcome: :no_example }, [sentence])
  }

  var results = Results {
    outcome: if matches.is_empty() { :undecided } else { :found },
    match_count: matches.size,
    undecided_count: undecided.size,
  }

  certain = matches.size.with_noun("match", "matches")
  possible = undecided.size.with_noun("undecided candidate", "undecided candidates")
  var sentences: List<Text> = [
    "Found {certain} and {possible} for an object that {words.description(wanted)}.",
  ]

  shown_matches = matches[matches_heard..].first_items(limit)
  results.matches = shown_matches.map(example => example.name)
  for at, example in shown_matches {
    sentences.push("{matches_heard + at + 1}. {example.name} matches.")
  }

  shown_undecided = undecided[undecided_heard..].first_items(limit - shown_matches.size)
  for at, example in shown_undecided {
    invariant results.undecided.map(each => each.name)
      == shown_undecided[..at].map(each => each.name)

    number = matches.size + undecided_heard + at + 1
    known = example.knowledge(theory, edit budget)
    unknown = known.unknown_among(wanted, edit budget)
    results.undecided.push(Candidate { name: example.name, unknown: words.names(unknown) })
    sentences.push("{number}. {words.undecided(example.name, unknown)}")
  }

  last = matches_heard + undecided_heard + limit
  if last < matches.size + undecided.size {
    next = if last <= matches.size {
      "{Group.matches.word} {matches[last - 1].name}"
    } else {
      "{Group.candidates.word} {undecided[last - matches.size - 1].name}"
    }

    results.next = next
    sentences.push(reply.more_after(next))
  }

  (results, sentences)
}

data Subject is http.Query { object: Name }
data Explained is Json { object: Text, fit: Fit }

// Says why a search lists one object as it does, or leaves it out.
fn explain_result(_: Reader, request: Request, asked: Wanted, subject: Subject) -> Response {
  (wanted, loaded) = db.snapshot(tx => {
    object = objects.named(edit tx, subject.object)
    (asked.look_up(edit tx), OneObject.load(edit tx, object))
  })

  (fit, sentences) = effort.reason(request, budget => judge(loaded, wanted, edit budget))
  reply.send(request, Explained { object: loaded.object.name, fit }, sentences)
}

fn judge(loaded: OneObject, wanted: Description, edit budget: Budget) -> (Fit, List<Text>) {
  OneObject { example, theory, words, .. } = loaded
  known = example.knowledge(theory, edit budget)
  fit = known.fit(wanted, edit budget)
  answer = match fit {
    :matches => "{example.name} matches."
    :undecided => words.undecided(example.name, known.unknown_among(wanted, edit budget))
    :excluded => "{example.name} does not match."
  }

  var sentences: List<Text> = [answer]
  sentences += match fit {
    :matches => explain.why_it_matches(words, theory, example, wanted, edit budget)
    :undecided => List<Text>()
    :excluded => explain.why_it_is_excluded(words, theory, example, wanted, edit budget)
  }

  (fit, sentences)
}
