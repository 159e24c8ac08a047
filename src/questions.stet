// What's known about one object, and why.
import json { Json }
import server/db
import server/http { Request, Response }
import server/verbs { Verbs }
import ./access { Identity, Reader }
import ./effort
import ./explain
import ./logic/budget { Budget }
import ./logic/knowledge { Verdict }
import ./names { Name, Named }
import ./objects
import ./properties
import ./reply
import ./snapshot { OneObject }
import ./wording { Wording }

pub fn add_routes(edit router: http.Router<Identity>) {
  router.read("GET /object", describe)
  router.read("GET /ask", ask)
}

// `fact` is the number of the fact that says so, unless it's deduced or unknown.
data Finding is Json { property: Text, verdict: Verdict, fact: Int? }
data Profile is Json { name: Text, description: Text, properties: List<Finding> }

fn describe(_: Reader, request: Request, which: Named) -> Response {
  loaded = db.snapshot(tx => OneObject.load(edit tx, objects.named(edit tx, which.name)))
  (fields, sentences) = effort.reason(request, budget => profile(loaded, edit budget))
  reply.send(request, fields, sentences)
}

// What the object has comes first, then what it lacks, and last what's unknown.
fn profile(loaded: OneObject, edit budget: Budget) -> (Profile, List<Text>) {
  OneObject { object, example, theory, words } = loaded
  known = example.knowledge(theory, edit budget)
  verdicts = words.ids()
    .map(id => (id, known.verdict(id, edit budget)))
    .sorted_by(((_, verdict)) => Int(verdict))

  var findings = List<Finding>(), items = List<Text>()
  for at, (id, verdict) in verdicts {
    fact = example.fact_about(id)?.number
    findings.push(Finding { property: words.name(id), verdict, fact })
    items.push("{at + 1}. {finding_sentence(words, id, verdict, fact)}")
  }

  has = findings.count(each => each.verdict is :has)
  lacks = findings.count(each => each.verdict is :lacks)
  counts = "has {has.with_noun("property", "properties")} and lacks {lacks}"
  var sentences: List<Text> = [
    "As far as is known, {object.name} {counts}, with {findings.size - has - lacks} undecided.",
  ]
  if not object.description.is_blank() { sentences.push("Description: {object.description}") }

  (
    Profile { name: object.name, description: object.description, properties: findings },
    sentences + items,
  )
}

fn finding_sentence(words: Wording, id: Int, verdict: Verdict, fact: Int?) -> Text {
  statement = verdict.statement(id) else return "It is not known {words.whether(id)}."
  basis: Text = if fact is some(number) { "fact {number}" } else { "deduction" }
  "It {words.phrase(statement)}, by {basis}."
}

data Question is http.Query { object: Name, property: Name }
data Answer is Json { object: Text, property: Text, verdict: Verdict }

fn ask(_: Reader, request: Request, question: Question) -> Response {
  (property, loaded) = db.snapshot(tx => {
    object = objects.named(edit tx, question.object)
    (properties.named(edit tx, question.property), OneObject.load(edit tx, object))
  })

  (verdict, reasons) = effort.reason(request, budget => decide(loaded, property.id, edit budget))
  name = loaded.object.name
  answer = match verdict {
    :has => "Yes, {name} {property.phrase(true)}."
    :lacks => "No, {name} {property.phrase(false)}."
    :unknown => "It is not known whether {name} {property.phrase(true)}."
  }

  reply.send(request, Answer { object: name, property: property.name, verdict }, [answer] + reasons)
}

fn decide(loaded: OneObject, property: Int, edit budget: Budget) -> (Verdict, List<Text>) {
  OneObject { example, theory, words, .. } = loaded
  known = example.knowledge(theory, edit budget)
  verdict = known.verdict(property, edit budget)
  statement = verdict.statement(property) else return (verdict, [])
  (verdict, explain.why(words, theory, example, statement, edit budget))
}
