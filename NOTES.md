# Notes

## Open questions about the spec
None.

## Rules that must always hold
1. What isn't known is never treated as false, and never meets a premise of absence.
2. Whatever I'm told follows from the recorded facts and theorems, and whatever follows from them, I'm told, unless I hear that the cabinet gave up, or the request is cut off. Something follows when it's true in every way that the object could be.
3. Every step of an explanation cites a recorded fact, a stated assumption, or a theorem applied to earlier steps.
4. Withdrawing a theorem removes exactly the conclusions that have no other support.
5. The cabinet never contradicts itself, even when several of us write at once.
6. A student can only suggest. Nothing changes until a collaborator or the owner accepts it.
7. No request to the cabinet is answered or carried out with a part of its query ignored.
8. Following `next` from the first page to the last, I hear exactly once each entry that stayed in the answer under the same name and in the same group, whatever else was recorded, withdrawn or removed between pages.
9. An explanation by cases covers both possibilities, and nothing assumed within one case is used outside it.
10. No step or case of an explanation goes unused. What follows just by applying theorems forwards from the facts is explained without assumptions, except that `/why` may always assume the request to show that an object doesn't match.
11. The cabinet only gives up if a standing theorem, or one that's being recorded or restored, has an absence among its premises, and never in an ordinary collection. It then says so with 422 `too_hard`, and changes nothing. That takes under 20 seconds, unless other slow requests are ahead of it. Withdrawing, listing and reading by number are never too hard. The cabinets in README.md's known limits don't count as ordinary.
12. Reasoning never crashes, not even by running out of stack.
13. Once an entry is restored, every answer and explanation is as if it had never been withdrawn.
14. Restoring one entry changes no other.
15. Renaming never changes which recorded object or property a waiting suggestion is about.
16. A withdrawal works, whichever one entry is being checked ahead of it.
17. Sending again what's already recorded always tells me so.

## Other rules
- One server holds one cabinet. Every account reads it, and nobody else does.
- A fact or a theorem that contradicts the cabinet is refused, with the deduction that refutes it. To record or restore it, first withdraw something that the deduction cites.
- A theorem that would leave no possible object is refused too. The refusal names a recorded object if there is one, and otherwise shows that any object is a counterexample.
- Whatever doesn't follow just by applying theorems forwards is explained by assuming the opposite, and reaching a contradiction. Contrapositives and cases are only used if applying theorems forwards reaches none.
- If one object or property is too hard, the whole search, `/object` or page of dependents that has to examine it is given up.
- Nobody's share of the server is limited. Any request is cut off after 30 seconds, with 503 or 504. That can happen to a search of a full cabinet, and to whatever waits behind several slow entries, even a withdrawal or a repeat.
- Names that differ only in case, extra spaces or invisible characters are the same name, since they sound alike. The dashes U+2010 to U+2015 and U+2212 count as "-", the apostrophes U+2018, U+2019 and U+02BC as "'", and the braille blank as a space. That goes for accounts too. So "P-space" and "p–space" are one name. "T1", "T 1" and "T-1" are different names, as are "sigma-compact" and "σ-compact". A name keeps its dashes and apostrophes, and its case even at the start of a sentence.
- A property is refused with 409 `sounds_alike` if the words that affirm it and deny it are the same, or if either are another property's. So beside "compact" there can be a "noncompact", but no "not compact". Words are compared as names are. A pair that already clashes stays until one is reworded, and neither can be amended otherwise.
- A name has up to 100 characters, and a description, a source or a reason up to 2,000. Each is one line. A request's body over 64 KiB gets 413.
- The cabinet holds up to 1,000 properties, 2,000 objects, 5,000 theorems and 100,000 facts, not counting withdrawn ones. Fewer properties may fit if hundreds have very long names in unusual characters. Restoring one past a limit gets 409 `quota_reached`. Each person may have 100 suggestions waiting.
- A theorem's `premises` and `lacks` together have 1 to 10 names. A property in both, or a conclusion in either, gets 400 `trivial`, whether the theorem is recorded or suggested.
- A theorem is a repeat only if it has the same two lists, in any order, and the same conclusion and `holds`. So its contrapositive may be recorded too.
- A theorem is read out with what the object has before what it lacks. A recorded one uses each property's denying words, and a suggested one puts "not" before the name.
- An absence counts as a mention, for `about` and for removing a property.
- A search names up to 10 properties to have and 10 to lack, and at least one.
- On every route but `/healthz`, a query key that the route doesn't take gets 400 `unknown_query`, after any 401, 403 or 413. Case matters in keys. The reply names the first such key, escaped if it has a character that can't be heard, and then the keys that the route takes.
- A query key with an empty value, such as `about=` or `after=`, gets 400. So does one that's sent twice, other than `has` and `lacks`.
- A name that isn't recorded gets 404. It's never created on the way, or taken as unknown.
- Recording or accepting what's already recorded gets 409 before any reasoning, and before the limits, so a lost reply is safe to retry. For a fact or a theorem that's `already_recorded`, with its number. What's only deduced can still be recorded, and then outlasts the theorems that gave it.
- A search gives 10 results at a time: matches and then undecided candidates, each in order of name. An object is left out if it can't fit the whole request, even when each property alone is unknown.
- If the database is edited by hand so that an object contradicts the theorems, a request that has to examine that object gets 409 with the code `inconsistent`, which names it and the entries that clash. Withdrawing still works, which is how to mend it.
- A withdrawn fact or theorem can still be read by its number, and no number is used twice. A standing one's JSON has `withdrawn_by` null.
- Whoever may withdraw an entry may restore it, any number of times. It keeps its number, its source and the name of whoever first recorded it, and nothing shows who withdrew or restored it.
- A restoration is checked as a new entry is. So it may get 409 `contradiction` or 422 `too_hard`, in the same words, even just after the withdrawal. The entry then stays withdrawn.
- Restoring a standing entry gets 409 `not_withdrawn`, so a lost reply is safe to retry. If the same thing stands under another number, it gets 409 `already_recorded`. Both come before any reasoning, and before the limits.
- An object or a property can only be removed once every fact and theorem that mentions it is withdrawn. Those are then deleted with it, and restoring one gets 404, even if the name is recorded again.
- `after` is compared as names are, and what it names needn't ever have been recorded. One that's past the end gives an empty page. One of the wrong form gets 400 `invalid_after`.
- A search that's ruled out has no pages. It gives its whole deduction, with any valid `after` or `limit`.
- Names are in the order that the database's collation gives them.
- A search's counts, and the number before each result, are those of the whole answer as it now stands. A theorem's dependents are numbered from 1 on each page.
- A page of a theorem's dependents ends after 20 objects or five seconds, so one may be empty and still have a next. It has one second if any theorem has an absence among its premises.
- Once a token has been revoked or replaced, a write that it had already sent gets 403. A read that has begun may still finish.
- Everyone can read all suggestions. One is refused as a repeat only if the same person has it waiting, letter for letter. A suggestion's names are looked up when it's accepted, and the entry is recorded under the name of whoever accepts it. If the entry is refused, the suggestion stays pending.
- When an object or a property is renamed, even just in its case, every waiting fact or theorem that names it takes the new name. Decided suggestions keep their words, and so does a suggested new object or property. No suggestion blocks a rename, so one may become trivial, or the same as another.
