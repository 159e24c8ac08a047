# Notes

## Open questions about the spec
None.

## Rules that must always hold
1. What isn't known is never treated as false, and never meets a premise of absence.
2. Whatever I'm told follows from the recorded facts and theorems, and whatever follows from them, I'm told, unless I hear that the cabinet gave up, or the request is cut off. Something follows when it's true in every way that the object could be.
3. Every step of an explanation cites a recorded fact, a stated assumption, or a theorem applied to earlier steps. No step or case goes unused. Two cases cover both possibilities, and nothing assumed within one is used outside it.
4. What follows just by applying theorems forwards from the facts is explained without assumptions, except that `/why` may always assume the request to show that an object doesn't match.
5. Withdrawing a theorem removes exactly the conclusions that have no other support.
6. The cabinet never contradicts itself, even when several of us write at once.
7. A student can only suggest. Nothing changes until a collaborator or the owner accepts it.
8. No request to the cabinet is answered or carried out with a part of its query ignored.
9. Following `next` from the first page to the last, I hear exactly once each entry that stayed in the answer under the same name and in the same group, whatever else was recorded, withdrawn or removed between pages.
10. The cabinet only gives up if a standing theorem, or one that's being recorded or restored, has an absence among its premises. It then says so with 422 `too_hard` and changes nothing, in under 20 seconds unless other slow requests are ahead of it. It never gives up in an ordinary collection, which those in README.md's known limits are not, or on withdrawing, listing or reading by number.
11. A withdrawal works, whichever one entry is being checked ahead of it.
12. Reasoning never crashes, not even by running out of stack.
13. Once an entry is restored, every answer and explanation is as if it had never been withdrawn, and no other entry has changed.
14. Renaming never changes which recorded object or property a fact, a theorem or a waiting suggestion is about. Each takes the new name, even if only its case is new.
15. Sending again what's already recorded always tells me so, before any reasoning and before the limits, so a lost reply is safe to retry. Recording, accepting or restoring a fact or a theorem that repeats a standing one gets 409 `already_recorded` with that one's number, and restoring one that itself stands gets 409 `not_withdrawn`.

## Other rules

### Names
- Names that differ only in case, extra spaces or invisible characters are the same name, for accounts too. The dashes U+2010 to U+2015 and U+2212 count as "-", the apostrophes U+2018, U+2019 and U+02BC as "'", and the braille blank as a space. So "P-space" and "p–space" are one name, but "T1", "T 1" and "T-1" are three, and "sigma-compact" isn't "σ-compact". A name is read out with its own dashes, apostrophes and case, even at the start of a sentence.
- In an older cabinet, a name or a property's words that were only braille blanks become "braille blank", in suggestions too.
- A name that isn't recorded gets 404. It's never created on the way, or taken as unknown.
- Names are in the order that the database's collation gives them.
- A property is refused with 409 `sounds_alike` if the words that affirm it and deny it are the same, or if either are another property's. Words are compared as names are. So beside "compact" there can be a "noncompact", but no "not compact". If two already clash, an amendment to either has to reword it.

### Entries
- A fact or a theorem that contradicts the cabinet gets 409 `contradiction`, with the deduction that refutes it. So does a theorem that would leave no possible object. That refusal names a recorded object if there is one, and otherwise shows that any object is a counterexample.
- What's only deduced can still be recorded, and then outlasts the theorems that gave it.
- A theorem with a property in both `premises` and `lacks`, or with its conclusion in either, gets 400 `trivial`, whether it's recorded or suggested.
- A theorem is a repeat only if it has the same two lists, in any order, and the same conclusion and `holds`. So its contrapositive may be recorded too.
- A theorem is read out with what the object has before what it lacks. A recorded one uses each property's denying words, and a suggested one puts "not" before the name.
- A withdrawn entry can still be read by its number, and no number is used twice. A standing one's JSON has `withdrawn_by` null.
- An entry may be restored any number of times. It keeps its number, its source and its first recorder, and nothing shows who withdrew or restored it. It's checked as a new entry is, even just after the withdrawal, and stays withdrawn if it's refused.
- An object or a property can only be removed once every fact and theorem that mentions it is withdrawn. Those are then deleted with it, and restoring one gets 404, even if the name is recorded again. An absence counts as a mention, here and for `about`.
- If the database is edited by hand so that an object contradicts the theorems, a request that has to examine that object gets 409 `inconsistent`, which names it and the entries that clash. Withdrawing one of those mends it.

### Suggestions and accounts
- One server holds one cabinet. Every account reads all of it, including the suggestions, and nobody else does.
- A suggestion is a repeat only if the same person has it waiting, letter for letter.
- A suggestion's names are looked up when it's accepted, and the entry is recorded under the name of whoever accepts it. If the entry is refused, the suggestion stays pending.
- Only a waiting fact or theorem follows a rename, and not a decided suggestion or a suggested new object or property. No suggestion blocks a rename, so one may become trivial, or the same as another.
- Once a token has been revoked or replaced, a write that it had already sent gets 403. A read that has begun may still finish.

### Answers and pages
- A search names up to 10 properties to have and 10 to lack, and at least one. An object is left out if it can't fit the whole request, even when each property alone is unknown.
- A search gives 10 results at a time: matches and then undecided candidates, each in order of name. Its counts, and the number before each result, are those of the whole answer as it now stands. One that's ruled out gives its whole deduction, with any valid `after` or `limit`.
- Whatever doesn't follow just by applying theorems forwards is explained by assuming the opposite, and reaching a contradiction. Contrapositives and cases are only used if applying theorems forwards reaches none.
- A page of a theorem's dependents is numbered from 1. It ends after 20 objects or five seconds, or one second if any theorem has an absence among its premises, so it may be empty and still have a next. The last page ends by saying that searches may change in other ways.
- A search's `after` is `match` or `candidate`, a space, and the last result's name. After `match X` come the matches whose names follow X, and then all the candidates. For dependents it's the name of the last object examined, and for a list it's the last name or number.
- `after` is compared as names are, and what it names needn't ever have been recorded. One that's past the end gives an empty page, and one of the wrong form gets 400 `invalid_after`.
- On every route but `/healthz`, a query key that the route doesn't take gets 400 `unknown_query`, after any 401, 403 or 413. Case matters in keys. The reply names the first such key, escaped if it has a character that can't be heard, and then the keys that the route takes.
- A query key with an empty value gets 400. So does one that's sent twice, other than `has` and `lacks`.

### Limits
- A name has up to 100 characters, and a description, a source or a reason up to 2,000. Each is one line. A request's body over 64 KiB gets 413.
- The cabinet holds up to 1,000 properties, 2,000 objects, 5,000 theorems and 100,000 facts, not counting withdrawn ones, and each person may have 100 suggestions waiting. One more gets 409 `quota_reached`, even if it's being restored.
- Where the cabinet may give up, it does so once a deduction by cases passes 2,000 steps, even one that wouldn't be read out, or once a request has used 300 million units of work. A unit is about one lookup of a property, and a page of dependents has that many for each object. One object or property that's too hard makes it give up the whole request.
- Nobody's share of the server is limited, so anyone who has an account can keep the others waiting. Any request is cut off after 30 seconds, with 503 or 504, even a withdrawal or a repeat that waits behind several slow entries.
