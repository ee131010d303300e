# Reviews

## 2027-01-08, of 3feb334
**Two bugs found.** This looked where the review below didn't, on the built server, over HTTP:
- 18,314 small pictures, whose describers missed and misspelled things. Three checkers held questions
  at once and answered from the picture, and the last outline was compared with it. That found bug 1.
- Posted questions and labels in several scripts, and with typographic characters. That found bug 2.
- 64,443 diagrams full of shared labels, each entered twice in different orders. All were matched,
  with the right summary and the right "It leads back to an earlier box".
- Claims, questions and a follow-up that lapsed in real time, across `kill -9`.
- 400 partly checked diagrams from each of four earlier releases (212cd7c, 63285ca, abc680f and
  25bad30), opened and finished on this one. Only those with invisible characters read differently.
- A write that the disk refused, and data files that were cut short, changed or missing. The server
  either had her outline as it was, or refused to start.
- A diagram of the largest size, taken through 2,046 corrections until all was joined and confirmed,
  and one with labels of 200 characters through 553. The slowest request that was timed took 0.21 s.
- The queue's order and pages, a race for her 500th diagram, and a wait that runs out.

Nothing panicked. Below, Bo and Cy describe, and Di, Eve and Fay check.

### Bugs
1. **If two helpers hold follow-ups at once, one thing in the picture confirms two.**
   - Input: the picture has one arrow, API to DB "SELECT orders". Bo enters API to DB "SELECT". Cy
     enters API to DB "INSERT", and then API to DB "SELECT ordres". Di corrects both questions to
     "SELECT orders". Eve and Fay each take a question before either answers, and each truthfully
     says yes.
   - Right: that arrow is confirmed once. NOTES.md says that a follow-up's "besides" counts every
     namesake that a yes would leave, and that one thing in the picture doesn't confirm two. If Fay
     takes her question after Eve has answered, it does say "besides 1 other like it", so she says no.
   - Got: neither question says "besides", and both answers get 204. The outline says "It has 2 boxes,
     0 groups and 2 arrows. Two helpers have seen each of them.", and has
     `Arrow from "API" to "DB", labeled "SELECT orders".` twice. No question is left to mend it.
   - Boxes do the same. If Bo enters API, "Legder" and "Ledgr", Cy enters just API, and Di corrects
     both to "Ledger", she gets a confirmed `"Ledger" number 1` and `"Ledger" number 2`.
2. **The box in her posted question can be missed in Hindi and Japanese, so its disputes don't come
   first.** In each case, both enter Web, Cache and two more boxes. Bo alone enters an unlabeled arrow
   from Web to Cache, and then one to each of the two.
   - Input: she posts "मेल किससे जुड़ा है?" (What is Mail connected to?), and the two are "मेल" (Mail) and
     "मालिक" (Owner). Or she posts "ユーザーDBに書き込むのは?" (What writes to the user DB?), and the two are
     "DB" and "Log".
   - Right: Di is asked first about the arrow to "मेल", or to "DB", by SPEC.md's last rule. NOTES.md
     counts a box as hers if its label's words are in her posted question.
   - Got: in Hindi, Di is asked about the arrow to "मालिक", which she never named, then Cache, and hers
     last. In Japanese, it's Cache, DB and then Log, and likewise if the box is "ユーザー DB".
   - Hers does come first if "मालिक" is labeled "Owner", or if she posts "アカウントDBに書き込むのは?".

### For the owner to decide
Each of these follows NOTES.md or a limit in README.md, or isn't covered by them. The worst is first.

1. **A real arrow can vanish from the outline, if it's misspelled and is paired with another.** The
   picture has API to Queue "publishes", and Queue to API "acks". Bo enters just the first, and Cy just
   the second, as "akcs". Di is asked which it shows, can't correct it, and says `first`. Cy's arrow
   isn't even in the last section, all is called confirmed, and asking about Queue says "No arrows lead
   from it." Should a reading that lost be listed as not found?
2. **So can the arrow of a box that's matched by its neighbors.** Ledger and Cache each lead to DB by
   "sql". Bo enters just "Ledger svc" to DB. Cy enters Cache to DB, and Ledger with no arrow. Asked
   for "Ledger svc" or "Cache", Di says `second`, and then yes to "Ledger". All is called confirmed,
   and asking about Ledger says "No arrows lead from it."
3. **Arrows between two boxes are paired by their order, and not by how alike their labels are.** Bo
   enters A to B "reads" and "wrtes", and Cy enters "writes" and "raeds". The true answers are `both`
   and `neither`. She then hears three arrows for good, one unconfirmed, where each helper saw two.
4. **Some labels sound right but can't be typed plainly.** `Bob's service` gets 404 if the label has a
   curly apostrophe, and so does `Auth-API` if it has an en dash or a non-breaking hyphen. Slides often
   have those. An invisible U+200E inside a label becomes a space, as in "Led ger".
5. **Her posted question has to have the label's exact words.** "the queues" doesn't name Queue, nor
   "OrderService" Order Service, while "What's" names a box labeled S. She isn't told which were found.
6. **While the disk is full, she can't explore.** She can read the outline, but asking about a box or
   for a route is refused with `full`, since those save what she asked.
7. **An upgrade can undo a check, if an arrow's label has an invisible character.** On 63285ca, Bo enters
   API to DB "reads" with U+200B, and Cy enters "deletes" and then "reads". Di says `first` and yes,
   which drops "deletes". On this release it's back, as unconfirmed, and is asked about again.

## 2027-01-07, of 1e2ee50
**No bug found.** All of this was tried on the built server, over HTTP:
- 4,756 random pairs of descriptions, with groups, loops and shared labels, which four helpers
  answered and corrected at random while holding questions at once. About 138,000 routes were checked
  against a search of the outline's text: their ends, steps, length and warning, and that the outline
  didn't change. Nothing panicked.
- Diagrams of up to 200 boxes, 50 groups and 600 arrows: 16 shapes whose boxes all have one label,
  and labels of 200 characters in five scripts. The slowest request took 0.14 s.
- Labels with quotes, line breaks, invisible characters or the service's own words, and numbered
  boxes and groups.
- Strangers, retries, races for a claim, a question and an answer, deleting a diagram during a wait,
  deleting accounts, and `kill -9` with a restart.

Not tried: claims and questions that lapse, disk faults, and the data of earlier releases.

### For the owner to decide
Each of these follows NOTES.md or a limit in README.md, but could mislead her. The worst is first. Bo
and Cy describe, and Di and Eve check.

1. **A confirmed route can be one that the picture doesn't have, if boxes share a label.** The picture
   has two Apps, with LB to one ("http") and the other to DB ("sql"). Both helpers enter all four
   boxes, and each misses a different arrow. Di sees each arrow and says yes. The reply is then
   `"LB" leads to "DB" in 2 steps: by "http" to "App" number 1, then by "sql" to "DB".`, with no
   warning. The only sign of the mix-up is in Di's hints, and no option lets her report it. It's the
   same if each helper enters a different one of the two boxes, or if a correction joins them. Should
   a checker be asked whether they're one box?
2. **A route follows an arrow even after a checker has answered "Neither of them".** Both enter Web to
   API and API to Ledger. Bo adds Web to Ledger "audit", Cy adds Ledger to Web "audit", and Di answers
   `neither`. From Web to Ledger gives `Unconfirmed: "Web" leads to "Ledger" in 1 step: by "audit" to
   "Ledger".`, and there are routes from Ledger to Web and from Web to Web too. The question is closed,
   so she never gets the confirmed route through API. The outline says "A check found neither reading
   right", but the route doesn't. A test expects this, while README.md said that an arrow which was
   checked and not found isn't a step. Should this one be?
3. **Arrows are ruled out with their box, though nobody was asked about them.** Bo enters App twice,
   with LB to App and App to DB on the second, and Cy misses App. The picture has one, so Di says yes
   to "a box labeled App" and no to "besides 1 other like it". Both real arrows are then "not found
   when it was checked", App has none, and LB to DB gives `No route leads that way.` A `no` to a
   misspelled box, in place of a correction, does the same. This bears on the open question in NOTES.md.
4. **`No route leads that way.` doesn't say when a group is in the way.** With Web to the group Cloud,
   API inside Cloud, and API to Ledger, that's the whole reply from Web to Ledger. The ticket asks for
   this, but she may take it to mean that no request gets there.
5. **A route gives just one reading of a disputed label.** If Bo enters Web to API "allow" and Cy enters
   "deny", it's `Unconfirmed: "Web" leads to "API" in 1 step: by "allow" to "API".`, even after `neither`.
6. **A route can be unconfirmed although one just as short is confirmed.** Both enter Web to API "calls",
   and Bo lists Web to API "debug" before it. The route goes by "debug". The ticket allows any tie.
7. **Some names can't be typed as she hears them.** `"Pod" number 2` works, but `"Web"`, `group "Cloud"`
   and `group "Pod" number 2` get 404.
