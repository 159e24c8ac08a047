// Lists the conclusions that rest on one theorem alone, for someone who may withdraw it.
import error
import json { Json }
import server/db { Tx }
import server/http { Request, Response }
import server/verbs { Verbs }
import ./access { Identity, Reader }
import ./cabinet { Example }
import ./effort
import ./logic/knowledge { Description }
import ./logic/withdrawal { Withdrawal }
import ./paging
import ./reply
import ./snapshot { AllObjects }
import ./wording { Wording }

pub fn add_routes(edit router: http.Router<Identity>) {
  router.read("GET /theorems/:number/dependents", list)
}

// Each object may take a deduction for every property. So a page ends after this many objects
// that would lose something, or after this long. Each object has a budget of its own.
const page_size = 20
const page_time = 5s

// Cases make even an ordinary cabinet slow to go through, and its pages have two seconds at most.
const page_time_with_cases = 1s

// Without this, "0 objects" would sound as if nothing rests on the theorem.
const ending: Str = "This counts only what each recorded object is known to have or lack. Searches may change in other ways."

// `after` names the last object that the earlier pages examined.
data Start { after: Text? = none }
Start is http.Query { null_is_none = false }

fn Start.objects_passed(self, edit tx: Tx) -> Size {
  cabinet.count_objects_up_to(edit tx, paging.key_of(@after else return 0))
}

data Dependent is Json { object: Text, has: List<Text>, lacks: List<Text> }
data Dependents is Json { items: List<Dependent> = [], next: Text? = none }

fn list(_: Reader, request: Request, number: Int, start: Start) -> Response {
  (examined, loaded) = db.snapshot(tx => (start.objects_passed(edit tx), AllObjects.load(edit tx)))
  AllObjects { examples, theory, words } = loaded

  withdrawal = Withdrawal.of(theory, number)
    else fail reply.refuse(:not_found, "There is no theorem {number}, or it has been withdrawn.")

  time = if theory.may_take_cases() { page_time_with_cases } else { page_time }
  (page, lines) = page_of(words, examples[examined..], time, example => {
    effort.reason(request, budget => {
      known = example.knowledge(theory, edit budget)
      withdrawal.dependents(known, words.ids(), edit budget)
    })
  })

  affected = page.items.size.with_noun("object", "objects")
  scope = if start.after is none and page.next is none { "" } else { " on this page" }
  heading = "Withdrawing theorem {number} would remove conclusions about {affected}{scope}."
  var sentences = [heading] + lines
  if page.next is none { sentences.push(ending) }
  reply.send(request, page, sentences)
}

fn page_of(
  words: Wording,
  examples: [Example],
  time: Duration,
  dependents_in: fn(Example) -> Description fails error.Error,
) -> (Dependents, List<Text>) {
  deadline = Clock.monotonic() + time
  var page = Dependents {}, lines = List<Text>()
  for at, example in examples {
    if at > 0 and (page.items.size == page_size or Clock.monotonic() > deadline) {
      last = examples[at - 1].name
      page.next = last
      lines.push(reply.more_after(last))
      break
    }

    lost = dependents_in(example)
    if lost.has.is_empty() and lost.lacks.is_empty() { continue }

    page.items.push(Dependent {
      object: example.name,
      has: words.names(lost.has),
      lacks: words.names(lost.lacks),
    })

    phrases = words.phrases(lost.statements())
    lines.push(
      "{page.items.size}. It would no longer follow that {example.name} {phrases.join(", or that it ")}."
    )
  }

  (page, lines)
}
