// Takes actions on the running service, and holds what it says against a Notebook.
import json { Json }
import server/scenarios { Reply, TestClient }
import ./listener { Listener }
import ./logic/knowledge { Description, Verdict }
import ./logic/model
import ./logic/theory { Statement }
import ./notebook { Action, Entry, Notebook, Status }
import ./vocabulary { name, object_name, phrase }

// ## Requests

fn properties_in(statements: [Statement], holds: Bool) -> List<Int> {
  statements.filter(each => each.holds == holds).map(each => each.property)
}

fn names_in(statements: [Statement], holds: Bool) -> List<Text> {
  properties_in(statements, holds).map(each => name(each))
}

fn body_of(entry: Entry) -> Text {
  match entry {
    :property(property) if property == vocabulary.worded => json.object()
      .put("name", name(property))
      .put("affirmed", phrase(property, true))
      .put("denied", phrase(property, false))
      .finish()
    :property(property) => json.object().put("name", name(property)).finish()
    :object(object) => json.object().put("name", object_name(object)).finish()
    :fact(object, property, holds) => json.object()
      .put("object", object_name(object))
      .put("property", name(property))
      .put("holds", holds)
      .finish()
    :theorem(premises, conclusion) => json.object()
      .put("premises", names_in(premises, true))
      .put("lacks", names_in(premises, false))
      .put("conclusion", name(conclusion.property))
      .put("holds", conclusion.holds)
      .finish()
  }
}

table kind_of(entry: Entry) -> Str {
  :property(_)   => "property"
  :object(_)     => "object"
  :fact(_, _, _) => "fact"
  :theorem(_, _) => "theorem"
}

fn suggestion_of(entry: Entry) -> Text { "\{\"kind\":\"{kind_of(entry)}\",{body_of(entry)[1..]}" }

// A property takes the words that go with its new name.
fn amendment_to(property: Int) -> Text {
  body = body_of(:property(property))
  if property == vocabulary.worded { body } else { `{"affirmed":null,"denied":null,` + body[1..] }
}

pub fn send(editor: TestClient, student: TestClient, action: Action) -> Reply {
  match action {
    :record(entry) if entry is :property(_) => editor.post("/properties", body_of(entry))
    :record(entry) => editor.post("/{kind_of(entry)}s", body_of(entry))
    :withdraw_fact(number) => editor.delete("/facts/{number}")
    :withdraw_theorem(number) => editor.delete("/theorems/{number}")
    :restore_fact(number) => editor.post("/facts/{number}/restore", "")
    :restore_theorem(number) => editor.post("/theorems/{number}/restore", "")
    :remove_object(object) => editor.delete("/object?name={object_name(object).percent_encode()}")
    :remove_property(property) => editor.delete("/property?name={name(property).percent_encode()}")
    :rename_object(from, to) =>
      editor.patch("/object?name={object_name(from).percent_encode()}", body_of(:object(to)))
    :rename_property(from, to) =>
      editor.patch("/property?name={name(from).percent_encode()}", amendment_to(to))
    :suggest(entry) => student.post("/suggestions", suggestion_of(entry))
    :accept(number) => editor.post("/suggestions/{number}/accept", "")
    :decline(number) => editor.post("/suggestions/{number}/decline", `{}`)
  }
}

// Returns the name of a notebook's Outcome.
pub fn outcome_of(reply: Reply) -> Text {
  if reply.status() is 200 | 201 { return "done" }
  code = reply.text_at("code")
  expect reply.status()
    == if code == "trivial" { 400 } else if code == "not_found" { 404 } else { 409 }
  code
}

pub fn query_of(wanted: Description) -> Text {
  has = wanted.has.map(each => "has={name(each).percent_encode()}")
  (has + wanted.lacks.map(each => "lacks={name(each).percent_encode()}")).join("&")
}

fn sentences_of(reply: Reply) -> List<Text> { json.decode<List<Text>>(reply.json_at("sentences")) }

// ## The audit

// The student also asks all of the questions.
pub data Audit { editor: TestClient, student: TestClient, notes: Notebook = Notebook {} }

pub fn Audit.act(edit self, action: Action) {
  reply = send(@editor, @student, action)
  outcome = @notes.apply(action)
  expect outcome_of(reply) == outcome.name
  if outcome is not :contradiction { return }

  entry = @notes.offered_by(action) else panic("only an entry can contradict the cabinet")
  @check_objection(entry, reply)
}

// Few removals would get through if what's in their way weren't withdrawn first.
pub fn Audit.clear_way_and_act(edit self, action: Action) {
  for each in @notes.withdrawals_before(action) + [action] { @act(each) }
}

// An entry that's refused as a contradiction comes with the deduction that refutes it.
fn Audit.check_objection(self, entry: Entry, reply: Reply) {
  match entry {
    :fact(object, property, holds) => {
      var listener = @listener_about(object, reply)
      listener.hears(
        "That can't be recorded, because {object_name(object)} {phrase(property, not holds)}."
      )
      listener.hears_why(property, not holds)
      listener.hears_no_more()
    }
    :theorem(premises, conclusion) => {
      object = @notes.objects.first_where(
        each => reply.text_at("sentences.0")
          == "That can't be recorded, because {object_name(each)} is a counterexample."
      ) else panic("it should name a counterexample")

      var listener = @listener_about(object, reply)
      listener.unheard.remove(0)
      var wanted = @as_told(Description {
        has: properties_in(premises, true),
        lacks: properties_in(premises, false),
      })

      if conclusion.holds {
        wanted.lacks.push(conclusion.property)
      } else {
        wanted.has.push(conclusion.property)
      }

      listener.hears_why_it_matches(wanted)
      listener.hears_no_more()
    }
    :property(_) | :object(_) => panic("a name contradicts nothing")
  }
}

// Records the properties and the objects, in an order that isn't that of their names or numbers.
pub fn Audit.begin(editor: TestClient, student: TestClient, object_count: Int) -> Audit {
  var audit = Audit { editor, student }
  for property in [3, 0, 4, 2, 1] { audit.act(:record(:property(property))) }
  for object in reverse 0..object_count { audit.act(:record(:object(object))) }
  audit
}

// A question gets 404 if it names something that isn't recorded.
fn Audit.is_refused(self, reply: Reply, objects: [Int], properties: [Int]) -> Bool {
  is_missing = objects.any(each => not @notes.objects.has(each))
    or properties.any(each => not @notes.properties.has(each))
  expect outcome_of(reply) == if is_missing { "not_found" } else { "done" }
  is_missing
}

// A reply names the properties of a request in the order that they were recorded.
fn Audit.as_told(self, wanted: Description) -> Description {
  Description {
    has: @notes.properties.filter(each => wanted.has.has(each)),
    lacks: @notes.properties.filter(each => wanted.lacks.has(each)),
  }
}

fn Audit.unknown_among(self, object: Int, wanted: Description) -> List<Int> {
  (wanted.has + wanted.lacks).filter(each => @notes.verdict(object, each) is :unknown)
}

fn Audit.undecided(self, object: Int, wanted: Description) -> Text {
  questions = @unknown_among(object, wanted).map(each => "whether it {phrase(each)}")
  "{object_name(object)} is undecided: it is not known {vocabulary.series(questions, "or")}."
}

// ## Searches

data Candidate is Json { name: Text, unknown: List<Text> }

data SearchPage is Json {
  sentences: List<Text>,
  outcome: Text,
  match_count: Int = 0,
  undecided_count: Int = 0,
  matches: List<Text> = [],
  undecided: List<Candidate> = [],
  next: Text? = none,
}

// Reads every page of a search. With no `limit`, a page should have ten results.
pub fn Audit.check_search(self, asked: Description, limit: Int?) {
  var path = "/search?{query_of(asked)}"
  if limit is some(size) { path += "&limit={size}" }

  reply = @student.get(path)
  if @is_refused(reply, [], asked.has + asked.lacks) { return }

  wanted = @as_told(asked)
  var page = json.decode<SearchPage>(reply.body)
  if model.fit(@notes.theorems(), Description {}, wanted) == :excluded {
    expect page == SearchPage { sentences: page.sentences, outcome: "impossible" }
    var listener = Listener {
      subject: "the object",
      facts: [],
      theorems: @notes.theorems(),
      unheard: page.sentences,
    }

    listener.hears("There can be no object that {vocabulary.description(wanted)}.")
    listener.hears_refutation(wanted, "there is no such object")
    return listener.hears_no_more()
  }

  var heard = 0
  loop {
    expect page == @search_page(wanted, heard, limit else 10)
    next = copy page.next else return
    heard += limit else 10
    page = json.decode<SearchPage>(@student.get("{path}&after={next.percent_encode()}").body)
  }
}

// Reads the page that follows any name, in a search that isn't ruled out.
pub fn Audit.check_search_after(self, asked: Description, is_match: Bool, last: Str, size: Int) {
  wanted = @as_told(asked)
  heard = @notes.objects.count(object => {
    is_passed = object_name(object).lower_ascii() <= last.lower_ascii()
    match @notes.fit(object, wanted) {
      :matches => is_passed or not is_match
      :undecided => is_passed and not is_match
      :excluded => false
    }
  })

  after = "{if is_match { "match" } else { "candidate" }} {last}"
  reply = @student.get("/search?{query_of(asked)}&limit={size}&after={after.percent_encode()}")
  expect json.decode<SearchPage>(reply.body) == @search_page(wanted, heard, size)
}

fn Audit.search_page(self, wanted: Description, heard: Int, size: Int) -> SearchPage {
  matches = @notes.objects_by_name().filter(each => @notes.fit(each, wanted) is :matches)
  undecided = @notes.objects_by_name().filter(each => @notes.fit(each, wanted) is :undecided)
  (all, sought) = (matches + undecided, "object that {vocabulary.description(wanted)}")
  if all.is_empty() {
    sentence = "The cabinet has no {sought}, but its theorems allow one."
    return SearchPage { sentences: [sentence], outcome: "no_example" }
  }

  certain = matches.size.with_noun("match", "matches")
  possible = undecided.size.with_noun("undecided candidate", "undecided candidates")
  var page = SearchPage {
    sentences: ["Found {certain} and {possible} for an {sought}."],
    outcome: if matches.is_empty() { "undecided" } else { "found" },
    match_count: matches.size,
    undecided_count: undecided.size,
  }

  for at, object in all[heard..].first_items(size) {
    if matches.has(object) {
      page.matches.push(object_name(object))
      page.sentences.push("{heard + at + 1}. {object_name(object)} matches.")
    } else {
      unknown = @unknown_among(object, wanted).map(each => name(each))
      page.undecided.push(Candidate { name: object_name(object), unknown })
      page.sentences.push("{heard + at + 1}. {@undecided(object, wanted)}")
    }
  }

  if all[heard..].size > size {
    last = all[heard + size - 1]
    next = "{if matches.has(last) { "match" } else { "candidate" }} {object_name(last)}"
    page.next = next
    page.sentences.push("For more, ask again with after={next}")
  }

  page
}

// ## Questions about one object

pub fn Audit.check_ask(self, object: Int, property: Int) {
  subject = object_name(object)
  reply = @student.get(
    "/ask?object={subject.percent_encode()}&property={name(property).percent_encode()}"
  )

  if @is_refused(reply, [object], [property]) { return }

  verdict = @notes.verdict(object, property)
  expect reply.text_at("verdict") == verdict.name
  expect reply.text_at("object") == subject and reply.text_at("property") == name(property)

  var listener = @listener_about(object, reply)
  match verdict {
    :has => listener.hears("Yes, {subject} {phrase(property, true)}.")
    :lacks => listener.hears("No, {subject} {phrase(property, false)}.")
    :unknown => listener.hears("It is not known whether {subject} {phrase(property)}.")
  }

  if verdict is not :unknown { listener.hears_why(property, verdict is :has) }
  listener.hears_no_more()
}

pub fn Audit.check_why(self, object: Int, asked: Description) {
  (subject, wanted) = (object_name(object), @as_told(asked))
  reply = @student.get("/why?{query_of(asked)}&object={subject.percent_encode()}")
  if @is_refused(reply, [object], asked.has + asked.lacks) { return }

  fit = @notes.fit(object, wanted)
  expect reply.text_at("fit") == fit.name and reply.text_at("object") == subject

  var listener = @listener_about(object, reply)
  match fit {
    :matches => {
      listener.hears("{subject} matches.")
      listener.hears_why_it_matches(wanted)
    }
    :undecided => listener.hears(@undecided(object, wanted))
    :excluded => {
      listener.hears("{subject} does not match.")
      listener.hears_refutation(wanted, "{subject} does not match")
    }
  }

  listener.hears_no_more()
}

data Finding is Json { property: Text, verdict: Text, fact: Int? = none }
data Profile is Json { sentences: List<Text>, name: Text, properties: List<Finding> }

pub fn Audit.check_profile(self, object: Int) {
  subject = object_name(object)
  [has, lacks, unknown] = Verdict.all.map(verdict => {
    @notes.properties_by_name().filter(each => @notes.verdict(object, each) == verdict)
  })[..] else panic("there are three verdicts")

  counts = "has {has.size.with_noun("property", "properties")} and lacks {lacks.size}"
  var expected = Profile {
    sentences: ["As far as is known, {subject} {counts}, with {unknown.size} undecided."],
    name: subject,
    properties: [],
  }

  for at, property in has + lacks + unknown {
    verdict = @notes.verdict(object, property)
    fact = @notes.facts(object).first_where(each => each.property == property)?.number
    expected.properties.push(Finding { property: name(property), verdict: verdict.name, fact })
    expected.sentences.push(match (verdict, fact) {
      (:unknown, _) => "{at + 1}. It is not known whether it {phrase(property)}."
      (_, none) => "{at + 1}. It {phrase(property, verdict is :has)}, by deduction."
      (_, some(number)) => "{at + 1}. It {phrase(property, verdict is :has)}, by fact {number}."
    })
  }

  reply = @student.get("/object?name={subject.percent_encode()}")
  expect json.decode<Profile>(reply.body) == expected
}

fn Audit.listener_about(self, object: Int, reply: Reply) -> Listener {
  Listener {
    subject: object_name(object),
    facts: @notes.facts(object),
    theorems: @notes.theorems(),
    unheard: sentences_of(reply),
  }
}

// ## A theorem's dependents

data Dependent is Json { object: Text, has: List<Text>, lacks: List<Text> }

data DependentsPage is Json {
  sentences: List<Text>,
  items: List<Dependent> = [],
  next: Text? = none,
}

pub const dependents_ending: Str = "This counts only what each recorded object is known to have or lack. Searches may change in other ways."

// Reads every page, and compares them with what withdrawing the theorem does to the notebook.
pub fn Audit.check_dependents(self, number: Int) {
  var after = copy @notes
  expect after.apply(:withdraw_theorem(number)) is :done

  var expected = List<(Dependent, Text)>()
  for object in @notes.objects_by_name() {
    lost = @notes.properties_by_name()
      .filter(each => after.verdict(object, each) != @notes.verdict(object, each))
    if lost.is_empty() { continue }

    has = lost.filter(each => @notes.verdict(object, each) is :has)
    lacks = lost.filter(each => @notes.verdict(object, each) is :lacks)
    phrases = has.map(each => phrase(each, true)) + lacks.map(each => phrase(each, false))
    expected.push(
      (
        Dependent {
          object: object_name(object),
          has: has.map(each => name(each)),
          lacks: lacks.map(each => name(each)),
        },
        "It would no longer follow that {object_name(object)} {phrases.join(", or that it ")}.",
      )
    )
  }

  var query = ""
  loop {
    reply = @student.get("/theorems/{number}/dependents{query}")
    page = json.decode<DependentsPage>(reply.body)
    shown = copy expected.first_items(20)
    expected.remove_range(0, shown.size)
    expect page.items == shown.map(((dependent, _)) => dependent)

    scope = if query.is_empty() and page.next is none { "" } else { " on this page" }
    affected = shown.size.with_noun("object", "objects")
    var sentences: List<Text> = [
      "Withdrawing theorem {number} would remove conclusions about {affected}{scope}.",
    ]
    for at, (_, sentence) in shown { sentences.push("{at + 1}. {sentence}") }
    sentences.push(
      if page.next is some(next) {
        "For more, ask again with after={next}"
      } else {
        dependents_ending
      }
    )
    expect page.sentences == sentences

    last = page.next else break
    expect last == page.items[19].object
    query = "?after={last.percent_encode()}"
  }

  expect expected == []
}

// ## What's on record

data FactView is Json { object: Text, property: Text, holds: Bool, withdrawn_by: Text? }

data TheoremView is Json {
  premises: List<Text>,
  lacks: List<Text>,
  conclusion: Text,
  holds: Bool,
  withdrawn_by: Text?,
}

data Listed is Json { name: Text }

pub data Suggested is Json {
  kind: Text,
  name: Text?,
  object: Text?,
  property: Text?,
  premises: List<Text> = [],
  lacks: List<Text> = [],
  conclusion: Text?,
  holds: Bool?,
}

data SuggestionView is Json { number: Int, entry: Suggested }

// The facts and theorems include the withdrawn ones.
pub data Contents {
  properties: List<Text> = [],
  objects: List<Text> = [],
  facts: Map<Int, (Text, Text, Bool)> = Map(),
  theorems: Map<Int, (Set<Text>, Set<Text>, Text, Bool)> = Map(),
  withdrawn: Set<(Text, Int)> = Set(),
  suggestions: Map<Int, (Text, Suggested)> = Map(),
}

pub fn contents_of(notes: Notebook) -> Contents {
  var contents = Contents {
    properties: notes.properties_by_name().map(each => name(each)),
    objects: notes.objects_by_name().map(each => object_name(each)),
  }

  for line in notes.fact_lines {
    contents.facts[line.fact.number] =
      (object_name(line.object), name(line.fact.property), line.fact.holds)
    if not line.stands { contents.withdrawn.add(("fact", line.fact.number)) }
  }

  for line in notes.theorem_lines {
    contents.theorems[line.theorem.number] = (
      Set.of(names_in(line.theorem.premises, true)),
      Set.of(names_in(line.theorem.premises, false)),
      name(line.theorem.conclusion.property),
      line.theorem.conclusion.holds,
    )

    if not line.stands { contents.withdrawn.add(("theorem", line.theorem.number)) }
  }

  for at, line in notes.suggestions {
    contents.suggestions[at + 1] =
      (line.status.name, json.decode<Suggested>(suggestion_of(line.entry)))
  }

  contents
}

// Facts and theorems are looked for up to `spare` numbers past the last in the notebook.
pub fn Audit.read_contents(self, spare: Int) -> Contents {
  var contents = Contents {
    properties: @list<Listed>("/properties").map(each => each.name),
    objects: @list<Listed>("/objects").map(each => each.name),
  }

  for number in 1..=@notes.last_fact + spare {
    reply = @student.get("/facts/{number}")
    if reply.status() == 404 { continue }
    fact = json.decode<FactView>(reply.body)
    contents.facts[number] = (fact.object, fact.property, fact.holds)
    if fact.withdrawn_by is not none { contents.withdrawn.add(("fact", number)) }
  }

  for number in 1..=@notes.last_theorem + spare {
    reply = @student.get("/theorems/{number}")
    if reply.status() == 404 { continue }
    theorem = json.decode<TheoremView>(reply.body)
    contents.theorems[number] =
      (Set.of(theorem.premises), Set.of(theorem.lacks), theorem.conclusion, theorem.holds)
    if theorem.withdrawn_by is not none { contents.withdrawn.add(("theorem", number)) }
  }

  for status in Status.all {
    for each in @list<SuggestionView>("/suggestions?status={status}") {
      contents.suggestions[each.number] = (status.name, each.entry)
    }
  }

  contents
}

fn Audit.list<T: Json + Owned>(self, path: Str) -> List<T> {
  json.decode<List<T>>(@student.get(path).json_at("items"))
}

// Checks all that's known of each object, and all that rests on each theorem.
pub fn Audit.check_conclusions(self) {
  for object in @notes.objects { @check_profile(object) }
  for theorem in @notes.theorems() { @check_dependents(theorem.number) }
}

// ## Races

// Returns each notebook that the actions could leave, if they're taken in some order and have
// these outcomes.
fn explanations(notes: Notebook, results: [(Action, Text)]) -> List<Notebook> {
  if results.is_empty() { return [notes] }

  var found = List<Notebook>()
  for at, (action, outcome) in results {
    var after = copy notes
    if after.apply(action).name == outcome {
      found += explanations(after, results[..at] + results[at + 1..])
    }
  }

  found
}

// The replies to actions that were sent at once, and all that the cabinet then holds, have to be
// what taking them one at a time would give.
pub fn Audit.check_race(edit self, actions: [Action], replies: [Reply]) {
  results = List.filled_by(actions.size, at => (actions[at], outcome_of(replies[at])))
  possible = explanations(@notes, results)
  expect not possible.is_empty()

  contents = @read_contents(spare: actions.size)
  @notes = possible.first_where(notes => contents_of(notes) == contents)
    else panic("no order of the actions leaves the cabinet as it is")
  for object in @notes.objects { @check_profile(object) }
}
