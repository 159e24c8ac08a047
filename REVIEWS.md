# Reviews

## 2027-01-08, after "Undo a withdrawal"

One small bug, and four known gaps for the owner to decide. No answer was logically wrong, and no entry was lost.

### What was tried

All of it was on the running service. The large cabinets were filled by SQL.

- 10,800 drawn recordings, withdrawals and restorations on 120 small cabinets with absences. After each, `/ask`, `/why` and a search were compared with truth tables, as were dependents before each withdrawal of a theorem. A separate checker read back the deductions for a yes, a no, an exclusion and an impossible request. Over 600 were by cases.
- Six more drawn ordinary collections of 250 objects and 1,000 theorems. None was too hard, and no request took half a second.
- Three restorations that can't all stand, each sent twice at once to two copies of the server, 100 times. Exactly two stood each time. A server that was killed during a restoration left the theorem withdrawn, and it was restored after a restart.
- Strangers and students, odd numbers, misspelled, null and repeated fields, odd queries, and names such as "ℤ₂", "ℤ²", "null" and "a&b=c".
- Explanations of nearly 11,000 sentences in the longest words, and seven dense drawn cabinets of 2,000 objects. Nothing crashed.

### Bug

**1. An invisible character between a letter and its accent makes a second name that sounds the same.**

- **Input.** Record these two properties, written here with JSON's escapes: `{"name": "Lindelo\u0308f"}`, and then `{"name": "Lindelo\u034f\u0308f"}`. They differ only by the invisible U+034F, which some library catalogues put before a diaeresis. A zero-width space or a soft hyphen in that place names the second property too. Record that X has the first and lacks the second.
- **Right answer.** The second property gets 409 `name_taken`, and the second fact 409 `contradiction`. NOTES.md says that names which differ only in invisible characters are the same name. With the character after "Linde", it is refused.
- **What it did.** All four got 201. `/object?name=X` says "1. It is Lindelöf, by fact 1. 2. It is not Lindelöf, by fact 2." Objects can be doubled in the same way.

### For the owner to decide

README.md or NOTES.md names each of these gaps, but they could hurt a user.

1. **A withdrawal can't always be undone, even when nothing has changed since.** Take the properties p0 to p200 and q, and an object X. Record theorem 1, that p200 implies q. For each even i up to 198, record that p(i) and p(i+1) imply p(i+2), and that p(i) and not p(i+1) do too. Record that X is p0. Withdraw theorem 1, and restore it at once: 422 `too_hard`. Typing it in again gets the same. Withdrawing the fact, restoring the theorem and then restoring the fact does work, but the refusal names neither X nor its fact. Should an entry always be restorable when the cabinet would be just as it was?
2. **The cabinet gives up on some questions that have a deduction well within the limit.** With those same 200 theorems, asking whether X is p200 gets 422 `too_hard` in under 0.1 seconds, though about 400 steps would do. `/object?name=X` gets 422 too, so it doesn't even read out X's recorded fact. With the ladder cut to p160, the answer has 2,093 sentences, where about 320 steps would do.
3. **A large cabinet can be too hard without any hard theorem.** Take 495 unrelated pairs of opposites, each tied as finite and infinite are, and 1,000 objects with no facts. A search for one property gets 422 `too_hard`, and so does a new theorem about two other properties. Both work with 500 objects, or with 250 pairs and 2,000 objects. Is that an ordinary collection, under rule 11?
4. **Rule 11's 20 seconds don't hold when several editors write at once.** On 1,000 properties, 2,000 objects and 4,980 drawn theorems with absences, eight new theorems were sent together. The last 422 `too_hard` came after 25 seconds, and two or three got 503 after 30. A withdrawal that was sent behind them worked, but waited up to 29.6 seconds. Without absences, twenty new theorems on a full chain held up reading a fact by number for 19 seconds.

## 2027-01-08, a second look

Three bugs, each in a cabinet that was built to be hard, and five gaps for the owner to decide. I saw no answer that was logically wrong, and no entry was lost.

### What was tried

All of it was on the running service, where the first review didn't look. Most of the full cabinets were filled by SQL.

- Reading facts, theorems and objects for 40 seconds, while properties swapped names, and others were added and removed. No reply mixed two moments.
- 390 theorems suggested and accepted, with retries, while the database's connections were cut over and over. Each was recorded once and whole.
- Three entries that can't all stand, sent at once 200 times, in a database whose default isolation is repeatable read or serializable. Exactly two stood each time.
- Odd JSON in suggestions and amendments, commas, semicolons and bad escapes in queries, other methods and `Accept` headers, and a contradiction that was put in by hand.
- Full cabinets with the longest names, words and sources, in Latin, Korean and mathematical letters. Refusals of over 10,000 sentences came back.
- Sending each fact twice in nine dense drawn cabinets, following dependents to the last page, and full cabinets that are slow without any absence.

### Bugs

**1. One new theorem can run for 30 seconds and get 503, and make a withdrawal fail too.**

- **Input.** Take the properties p1 to p1000. Each of p1 to p989 implies the next. Another 4,001 theorems each say that p999 and nine properties drawn from p1 to p989 imply p1000. There are 2,000 objects, each with the one fact that it is not p990. On an idle server, record the theorem whose `lacks` are p1 to p10 and whose conclusion is p998. A tenth of a second later, withdraw any fact or theorem.
- **Right answer.** The theorem is valid, and has absences among its premises. So it gets 201, or by rule 11 it gets 422 `too_hard` within 20 seconds. The withdrawal gets 200, since by rule 11 withdrawing always works.
- **What it did.** Both got 503 "it can't be done now" after 30 seconds, both times that this was tried. The theorem wasn't recorded, and the entry still stood. README.md mentions a cut-off at 30 seconds, but says that a withdrawal only waits its turn.

**2. Sending a fact again can get 422 `too_hard`, though it's recorded.**

- **Input.** Take the properties p1 to p90 and an object X. Record these 330 theorems, which are all accepted. Then send `{"object": "X", "property": "p39", "holds": true}` to `/facts` twice.

      r = random.Random(1)
      for _ in range(330):
          c, *ps = r.sample(range(1, 91), 3)
          s = [r.random() < 0.5 for _ in range(3)]
          record(premises=[f"p{p}" for p, h in zip(ps, s) if h],
                 lacks=[f"p{p}" for p, h in zip(ps, s) if not h], conclusion=f"p{c}", holds=s[2])

- **Right answer.** 201, and then 409 `already_recorded` with the fact's number. NOTES.md says that recording what's already recorded gets 409, so that a lost reply is safe to retry.
- **What it did.** 201, and then 422 "The cabinet gave up". Someone who lost the first reply would believe that the fact isn't recorded, and never hears its number. Withdrawing that fact is what mends gap 1 below.

**3. With long names in some characters, recording a property gets 500 well before the limit of 1,000.**

- **Input.** Record properties whose names are four digits and then 96 of U+1D160, the musical eighth note.
- **Right answer.** 201 for the first 1,000, since each name is one line of 100 characters.
- **What it did.** The 525th got 500 in one run, and the 531st in another: "this needs more CPU time than a request's limit of 250 ms". With 999 such properties, "compact" got it too. Nobody is likely to use those names. With 999 names of that length in Korean, Hindi or accented Greek it worked, in 0.11 to 0.18 seconds, so a slower machine has little to spare.

### For the owner to decide

1. **An entry that's accepted can stop every search.** In bug 2's cabinet, add the unrelated properties compact and normal. Once X is p39, a search for compact gets 422 `too_hard`, as do the theorem that compact implies normal, a new fact about X, and even asking whether X is p39. The refusals name neither X nor its fact. Should they name the object, or should such an entry be refused?
2. **A theorem's dependents can sound as if nothing rests on it.** Record that compact and Hausdorff imply normal, and only that the long line is Hausdorff. I hear "Withdrawing theorem 1 would remove conclusions about 0 objects." Yet once it's withdrawn, the long line becomes a candidate for compact but not normal, and compact and Hausdorff but not normal is no longer ruled out. Should the reply say that it counts only single properties of recorded objects? Also, a drawn cabinet of 1,000 properties, 2,000 objects and 2,000 theorems took 37 pages, each of them empty, to say that one theorem had no dependents.
3. **Names that differ only in a dash or an apostrophe are different names.** "Stone-Čech remainder" and "Stone–Čech remainder" can both be recorded, one as compact and one as not. So can a third with a non-breaking hyphen, and likewise names with straight and curly apostrophes. The braille blank U+2800 isn't taken as a space, and is accepted as a whole name. Should these be the same name, as those that differ in case are?
4. **A search can be too slow to answer with no absence in any theorem.** In bug 1's cabinet, one that lacks p1 to p3 took 26 seconds, and one that lacks p1 to p10 got 504 after 30. README.md names that cut-off, but rules 2 and 11 don't allow for it.
5. **A waiting suggestion doesn't follow a rename.** A student suggests a fact about the long line, which is then renamed to the long ray. Accepting it gets 404. If another object is then recorded as the long line, accepting it records the fact about that one, with no warning.
