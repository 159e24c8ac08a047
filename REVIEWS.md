# Reviews

## 2027-01-08, after "Undo a withdrawal"

One small bug, and four known gaps for the owner to decide. No answer was logically wrong, and no entry was lost.

### What was tried

All of it was on the running service. The large cabinets were filled by SQL.

- 10,800 drawn recordings, withdrawals and restorations on 120 small cabinets with absences. After each, `/ask`, `/why` and a search were compared with truth tables, as were dependents before each withdrawal of a theorem. A separate checker read back the deductions for a yes, a no, an exclusion and an impossible request. Over 600 were by cases.
- Six more drawn ordinary collections of 250 objects and 1,000 theorems. None was too hard, and no request took half a second.
- Three restorations that can't all stand, each sent twice at once to two copies of the server, 100 times. Exactly two stood each time. A server that was killed during a restoration left the theorem withdrawn, and it was restored after a restart.
- Strangers and students, odd numbers, misspelled, null and repeated fields, odd queries, and names such as "ℤ₂", "ℤ²", "null" and "a&b=c".
- Explanations of nearly 11,000 sentences in the longest words, and seven dense drawn cabinets of 2,000 objects. Nothing crashed.

### Bug

**1. An invisible character between a letter and its accent makes a second name that sounds the same.**

- **Input.** Record these two properties, written here with JSON's escapes: `{"name": "Lindelo\u0308f"}`, and then `{"name": "Lindelo\u034f\u0308f"}`. They differ only by the invisible U+034F, which some library catalogues put before a diaeresis. A zero-width space or a soft hyphen in that place names the second property too. Record that X has the first and lacks the second.
- **Right answer.** The second property gets 409 `name_taken`, and the second fact 409 `contradiction`. NOTES.md says that names which differ only in invisible characters are the same name. With the character after "Linde", it is refused.
- **What it did.** All four got 201. `/object?name=X` says "1. It is Lindelöf, by fact 1. 2. It is not Lindelöf, by fact 2." Objects can be doubled in the same way.

### For the owner to decide

README.md or NOTES.md names each of these gaps, but they could hurt a user.

1. **A withdrawal can't always be undone, even when nothing has changed since.** Take the properties p0 to p200 and q, and an object X. Record theorem 1, that p200 implies q. For each even i up to 198, record that p(i) and p(i+1) imply p(i+2), and that p(i) and not p(i+1) do too. Record that X is p0. Withdraw theorem 1, and restore it at once: 422 `too_hard`. Typing it in again gets the same. Withdrawing the fact, restoring the theorem and then restoring the fact does work, but the refusal names neither X nor its fact. Should an entry always be restorable when the cabinet would be just as it was?
2. **The cabinet gives up on some questions that have a deduction well within the limit.** With those same 200 theorems, asking whether X is p200 gets 422 `too_hard` in under 0.1 seconds, though about 400 steps would do. `/object?name=X` gets 422 too, so it doesn't even read out X's recorded fact. With the ladder cut to p160, the answer has 2,093 sentences, where about 320 steps would do.
3. **A large cabinet can be too hard without any hard theorem.** Take 495 unrelated pairs of opposites, each tied as finite and infinite are, and 1,000 objects with no facts. A search for one property gets 422 `too_hard`, and so does a new theorem about two other properties. Both work with 500 objects, or with 250 pairs and 2,000 objects. Is that an ordinary collection, under rule 11?
4. **Rule 11's 20 seconds don't hold when several editors write at once.** On 1,000 properties, 2,000 objects and 4,980 drawn theorems with absences, eight new theorems were sent together. The last 422 `too_hard` came after 25 seconds, and two or three got 503 after 30. A withdrawal that was sent behind them worked, but waited up to 29.6 seconds. Without absences, twenty new theorems on a full chain held up reading a fact by number for 19 seconds.
