// Finds objects that have some properties and lack others.
import json { Json }
import server/db { Tx }
import server/http { Request, Response }
import server/verbs { Verbs }
import ./access { Identity, Reader }
import ./cabinet
import ./effort
import ./explain
import ./logic/budget { Budget }
import ./logic/deduction { Grounds }
import ./logic/knowledge { Description, Fit }
import ./names { Name }
import ./objects
import ./properties
import ./paging { PageSize }
import ./reply
import ./snapshot { AllObjects, OneObject }
import ./survey { Group, Place, Results, survey }

pub fn add_routes(edit router: http.Router<Identity>) {
  router.read("GET /search", search)
  router.read("GET /why", explain_result)
}

type WantedNames = List<Name> where it.size <= 10, "can name at most 10 properties"

data Wanted is http.Query { has: WantedNames = [], lacks: WantedNames = [] }

fn Wanted.look_up(self, edit tx: Tx) -> Description {
  if @has.is_empty() and @lacks.is_empty() {
    fail reply.refuse(:trivial, "Name at least one property that the object has or lacks.")
  }

  Description { has: properties.ids_of(edit tx, @has), lacks: properties.ids_of(edit tx, @lacks) }
}

// `after` gives the group and the name of the last result that the caller has heard.
data Window { after: Text? = none, limit: PageSize = 10 }
Window is http.Query { null_is_none = false }

const place_form = "the word match or candidate, then a space, and then a name"

fn Window.start(self, edit tx: Tx) -> Place {
  after = @after else return Place { group: :matches, objects_passed: 0 }
  key = paging.key_of(after, place_form)
  (word, some(name)) = key.cut(' ') else fail paging.wrong_form(place_form)
  group = Group.all.first_where(each => each.word == word) else fail paging.wrong_form(place_form)
  Place { group, objects_passed: cabinet.count_objects_up_to(edit tx, name) }
}

fn search(_: Reader, request: Request, asked: Wanted, window: Window) -> Response {
  (start, wanted, loaded) =
    db.snapshot(tx => (window.start(edit tx), asked.look_up(edit tx), AllObjects.load(edit tx)))
  AllObjects { examples, theory, words } = loaded

  (results, sentences) = effort.reason(request, budget => {
    found = deduction.refute(theory, Grounds { assumed: wanted }, edit budget)
      else return survey(words, theory, examples, wanted, start, window.limit, edit budget)

    var lines: List<Text> = ["There can be no object that {words.description(wanted)}."]
    lines += explain.tell(words, "the object", found, "there is no such object")
    (Results { outcome: :impossible }, lines)
  })

  reply.send(request, results, sentences)
}

data Subject is http.Query { object: Name }
data Explained is Json { object: Text, fit: Fit }

// Says why a search lists one object as it does, or leaves it out.
fn explain_result(_: Reader, request: Request, asked: Wanted, subject: Subject) -> Response {
  (wanted, loaded) = db.snapshot(tx => {
    object = objects.named(edit tx, subject.object)
    (asked.look_up(edit tx), OneObject.load(edit tx, object))
  })

  (fit, sentences) = effort.reason(request, budget => judge(loaded, wanted, edit budget))
  reply.send(request, Explained { object: loaded.object.name, fit }, sentences)
}

fn judge(loaded: OneObject, wanted: Description, edit budget: Budget) -> (Fit, List<Text>) {
  OneObject { example, theory, words, .. } = loaded
  known = example.knowledge(theory, edit budget)
  fit = known.fit(wanted, edit budget)
  answer = match fit {
    :matches => "{example.name} matches."
    :undecided => words.undecided(example.name, known.unknown_among(wanted, edit budget))
    :excluded => "{example.name} does not match."
  }

  var sentences: List<Text> = [answer]
  sentences += match fit {
    :matches => explain.why_it_matches(words, theory, example, wanted, edit budget)
    :undecided => List<Text>()
    :excluded => explain.why_it_is_excluded(words, theory, example, wanted, edit budget)
  }

  (fit, sentences)
}
