// Lists the conclusions that rest on one theorem alone, for someone who may withdraw it.
import error
import json { Json }
import server/db
import server/http { Request, Response }
import server/verbs { Verbs }
import ./access { Identity, Reader }
import ./cabinet { Example }
import ./logic/knowledge { Description }
import ./logic/withdrawal { Withdrawal }
import ./reply
import ./wording { Wording }

pub fn add_routes(edit router: http.Router<Identity>) {
  router.read("GET /theorems/:number/dependents", list)
}

// Each object may take a deduction for every property. So a page ends after this many objects
// that would lose something, or after this long.
const page_size = 20
const page_time = 5s

// `after` is how many objects the earlier pages examined.
data Position is http.Query { after: Size = 0 }

data Dependent is Json { object: Text, has: List<Text>, lacks: List<Text> }
data Dependents is Json { items: List<Dependent> = [], next: Int? = none }

fn list(_: Reader, request: Request, number: Int, position: Position) -> Response {
  (examples, theory, words) = db.snapshot(tx => {
    (cabinet.all_examples(edit tx), cabinet.standing_theory(edit tx), Wording.load(edit tx))
  })

  withdrawal = Withdrawal.of(theory, number)
    else fail reply.refuse(:not_found, "There is no theorem {number}, or it has been withdrawn.")

  (page, lines) = page_of(words, examples, position.after, example => {
    request.compute(() => withdrawal.losses(example.knowledge(theory), words.ids()))
  })

  affected = page.items.size.with_noun("object", "objects")
  scope = if position.after == 0 and page.next is none { "" } else { " on this page" }
  heading = "Withdrawing theorem {number} would remove conclusions about {affected}{scope}."
  reply.send(request, page, [heading] + lines)
}

fn page_of(
  words: Wording,
  examples: [Example],
  after: Size,
  losses: fn(Example) -> Description fails error.Error,
) -> (Dependents, List<Text>) {
  deadline = Clock.monotonic() + page_time
  var page = Dependents {}, lines = List<Text>()
  for at in after..examples.size {
    if page.items.size == page_size or Clock.monotonic() > deadline {
      page.next = at
      lines.push(reply.more_after("{at}"))
      break
    }

    example = examples[at]
    lost = losses(example)
    if lost.has.is_empty() and lost.lacks.is_empty() { continue }

    page.items.push(Dependent {
      object: example.name,
      has: words.names(lost.has),
      lacks: words.names(lost.lacks),
    })

    phrases = lost.has.map(id => words.phrase(id)) + lost.lacks.map(id => words.phrase(id, false))
    lines.push(
      "{page.items.size}. It would no longer follow that {example.name} {phrases.join(", or that it ")}."
    )
  }

  (page, lines)
}
