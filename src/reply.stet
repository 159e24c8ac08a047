// Every reply carries plain sentences. A client that accepts only text/plain gets just those, one
// on each line, so that a screen reader has no markup to read out. Others get them inside JSON.
import error
import format { Flat }
import json { Json }
import server/db { Page }
import server/http

data Spoken<T> { sentences: List<Text>, fields: Flat<T> }
Spoken<T: Json> is Json

pub fn send<T: Json>(
  request: http.Request,
  take fields: T,
  take sentences: List<Text>,
  status: u16 = 200,
) -> http.Response {
  response = if prefers_text(request) {
    http.text(status, sentences.join("\n") + "\n")
  } else {
    http.json(status, json.encode(Spoken { sentences, fields: Flat(fields) }))
  }

  response.header("vary", "accept")
}

// Says how long the list is before reading it out. The library's `next` is a code that can't be
// taken down by ear, so it's replaced by the last item's `label`, which is its name or its number.
pub fn send_page<T: Json>(
  request: http.Request,
  take page: Page<T>,
  singular: Str,
  plural: Str,
  sentence: fn(T) -> Text,
  label: fn(T) -> Text,
) -> http.Response {
  if page.next is not none { page.next = label(page.items[page.items.size - 1]) }

  var sentences: List<Text> = ["Listing {page.items.size.with_noun(singular, plural)}."]
  for item in page.items { sentences.push(sentence(item)) }
  if page.next is some(next) { sentences.push(more_after(next)) }
  send(request, page, sentences)
}

// It has no full stop, which could be taken for a part of `next`.
pub fn more_after(next: Str) -> Text { "For more, ask again with after={next}" }

// An error has to be sent even if the request's accept header can't be read.
fn prefers_text(request: http.Request) -> Bool {
  preferred = request.accepts(["application/json", "text/plain"]) catch _ { return false }
  preferred == "text/plain"
}

pub table Refusal   | status: u16 {
  trivial           | 400
  unknown_query     | 400
  invalid_after     | 400
  not_found         | 404
  name_taken        | 409
  sounds_alike      | 409
  already_recorded  | 409
  already_withdrawn | 409
  not_withdrawn     | 409
  already_suggested | 409
  already_decided   | 409
  in_use            | 409
  contradiction     | 409
  quota_reached     | 409
  inconsistent      | 409
  too_hard          | 422
}

// The sentences may quote what people typed, so they go to the client and stay out of the log.
pub fn refuse(refusal: Refusal, sentence: Str, reasons: [Text] = []) -> error.Error {
  sentences = "{sentence}\n{reasons.join("\n")}"
  failure = error.new(refusal.status, code: "{refusal}")
  error.with_sentence(failure, `{sentences}`, [("sentences", sentences)])
}

data Failure is Json { error: Text, code: Text? }

// Makes the response for every failure, including the library's.
pub fn for_error(request: http.Request, failure: error.Error) -> http.Response {
  message = failure.public_message()
  sentences = if failure.sentence() is some((_, [("sentences", text)])) { text } else { message }
  code: Text? = if failure.code.is_empty() { none } else { failure.code }
  send(
    request,
    Failure { error: message, code },
    sentences.lines().map(line => copy line),
    failure.status,
  )
}
