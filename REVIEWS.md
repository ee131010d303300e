# Reviews

## 2027-01-07, of 1e2ee50
**No bug found.** All of this was tried on the built server, over HTTP:
- 4,756 random pairs of descriptions, with groups, loops and shared labels, which four helpers
  answered and corrected at random while holding questions at once. About 138,000 routes were checked
  against a search of the outline's text: their ends, steps, length and warning, and that the outline
  didn't change. Nothing panicked.
- Diagrams of up to 200 boxes, 50 groups and 600 arrows: 16 shapes whose boxes all have one label,
  and labels of 200 characters in five scripts. The slowest request took 0.14 s.
- Labels with quotes, line breaks, invisible characters or the service's own words, and numbered
  boxes and groups.
- Strangers, retries, races for a claim, a question and an answer, deleting a diagram during a wait,
  deleting accounts, and `kill -9` with a restart.

Not tried: claims and questions that lapse, disk faults, and the data of earlier releases.

### For the owner to decide
Each of these follows NOTES.md or a limit in README.md, but could mislead her. The worst is first. Bo
and Cy describe, and Di and Eve check.

1. **A confirmed route can be one that the picture doesn't have, if boxes share a label.** The picture
   has two Apps, with LB to one ("http") and the other to DB ("sql"). Both helpers enter all four
   boxes, and each misses a different arrow. Di sees each arrow and says yes. The reply is then
   `"LB" leads to "DB" in 2 steps: by "http" to "App" number 1, then by "sql" to "DB".`, with no
   warning. The only sign of the mix-up is in Di's hints, and no option lets her report it. It's the
   same if each helper enters a different one of the two boxes, or if a correction joins them. Should
   a checker be asked whether they're one box?
2. **A route follows an arrow even after a checker has answered "Neither of them".** Both enter Web to
   API and API to Ledger. Bo adds Web to Ledger "audit", Cy adds Ledger to Web "audit", and Di answers
   `neither`. From Web to Ledger gives `Unconfirmed: "Web" leads to "Ledger" in 1 step: by "audit" to
   "Ledger".`, and there are routes from Ledger to Web and from Web to Web too. The question is closed,
   so she never gets the confirmed route through API. The outline says "A check found neither reading
   right", but the route doesn't. A test expects this, while README.md said that an arrow which was
   checked and not found isn't a step. Should this one be?
3. **Arrows are ruled out with their box, though nobody was asked about them.** Bo enters App twice,
   with LB to App and App to DB on the second, and Cy misses App. The picture has one, so Di says yes
   to "a box labeled App" and no to "besides 1 other like it". Both real arrows are then "not found
   when it was checked", App has none, and LB to DB gives `No route leads that way.` A `no` to a
   misspelled box, in place of a correction, does the same. This bears on the open question in NOTES.md.
4. **`No route leads that way.` doesn't say when a group is in the way.** With Web to the group Cloud,
   API inside Cloud, and API to Ledger, that's the whole reply from Web to Ledger. The ticket asks for
   this, but she may take it to mean that no request gets there.
5. **A route gives just one reading of a disputed label.** If Bo enters Web to API "allow" and Cy enters
   "deny", it's `Unconfirmed: "Web" leads to "API" in 1 step: by "allow" to "API".`, even after `neither`.
6. **A route can be unconfirmed although one just as short is confirmed.** Both enter Web to API "calls",
   and Bo lists Web to API "debug" before it. The route goes by "debug". The ticket allows any tie.
7. **Some names can't be typed as she hears them.** `"Pod" number 2` works, but `"Web"`, `group "Cloud"`
   and `group "Pod" number 2` get 404.
