# Diagrams Described by Colleagues

An HTTP service where sighted helpers transcribe diagrams into boxes and arrows, and a blind
programmer gets a checked outline to explore.

She posts a reference to a diagram. Two helpers claim it and describe it independently. The service
matches their descriptions by labels and neighbors, and hands out a small question for each
difference. She has a plain-text outline from the first description on, and it firms up as answers
come in.

## Running it
Build it with `stet build`, and run `tmp/main`. It listens on `HOST` (127.0.0.1) and `PORT` (8080),
and keeps its data in the folder `DATA` (data). If it's reached by a host name, list that in
`HOSTS`. Anyone who can reach it may join, so keep it on your own network. It opens the data of earlier
releases, but going back to one takes a backup.

## A walk through it
Ann posts a diagram, and Bo and Cy describe it:

```sh
field() { python3 -c "import json, sys; print(json.load(sys.stdin)$1)"; }
join() { curl -s 127.0.0.1:8080/join --json '{"name": "'$1'", "password": "a long password"}' | field '["token"]'; }
as() { curl -s -H "Authorization: Bearer $1" "127.0.0.1:8080$2" "${@:3}"; }
ann=$(join ann) bo=$(join bo) cy=$(join cy)

id=$(as $ann /diagrams --json '{"reference": "Slide 4 of the March review",
  "question": "What writes to the ledger?", "urgency": "urgent"}' | field '["id"]')

as $bo /queue
as $bo /diagrams/$id/claim -X POST
as $bo /diagrams/$id/description --json '{
  "boxes": [{"label": "Web"}, {"label": "API", "group": "Cloud"}, {"label": "Ledger"}],
  "groups": [{"label": "Cloud"}],
  "arrows": [{"from": "Web", "to": "API", "label": "calls"},
             {"from": "API", "to": "Ledger", "label": "writes"},
             {"from": "Ledger", "to": "API", "label": "receipts"}]}'

as $cy /diagrams/$id/claim -X POST
as $cy /diagrams/$id/description --json '{
  "boxes": [{"label": "web"}, {"label": "API", "group": "Cloud"}, {"label": "Ledger"}],
  "groups": [{"label": "Cloud"}],
  "arrows": [{"from": "web", "to": "API", "label": "calls"},
             {"from": "API", "to": "Ledger", "label": "writes"}]}'

as $ann /diagrams/$id/outline
```

```text
Diagram: Slide 4 of the March review
Your question: What writes to the ledger?
It has 3 boxes, 1 group and 3 arrows. Two helpers have described it, and 1 detail is unconfirmed.

Groups, each with what's inside it:
The group "Cloud".
  "API" is inside group "Cloud".

Boxes, each with the arrows that leave it:
Box "Web".
  Arrow from "Web" to "API", labeled "calls".
Box "API".
  Arrow from "API" to "Ledger", labeled "writes".
Box "Ledger".
  Unconfirmed: Arrow from "Ledger" to "API", labeled "receipts". It leads back to an earlier box.
```

Cy is asked about the arrow that he missed, and Ann explores:

```sh
question=$(as $cy /diagrams/$id/next-question -X POST | field '["question"]["id"]')
as $cy /diagrams/$id/answers --json '{"question": "'$question'", "answer": "yes"}'
as $ann /diagrams/$id/ask --json '{"box": "ledger"}'
```

```text
Box "Ledger".
1 arrow leads to it:
  Arrow from "API" to "Ledger", labeled "writes".
Farther back: "Web".
1 arrow leads from it:
  Arrow from "Ledger" to "API", labeled "receipts".
```

In her outline, answers and routes, a straight double quote inside a label is given as ” (U+201D), so
that it doesn't seem to end the label. A label can still sound like the service's own words, since a
screen reader may say the two quotes alike, or say neither.

## How one box leads to another
She can ask for the route with the fewest steps, where a step is one arrow, followed the way that it
points:

```sh
as $ann /diagrams/$id/route --json '{"from": "Web", "to": "Ledger"}'
```

```text
"Web" leads to "Ledger" in 2 steps: by "calls" to "API", then by "writes" to "Ledger".
```

The line begins with "Unconfirmed: " if any of its arrows is. A route has at least one step, so from
a box to itself it's the shortest way round. If there's none, the reply is `No route leads that way.`

An arrow that the helpers read differently is a step while it's in dispute. It leads whichever way
either of them entered it, and the step gives just one of their labels.

An arrow isn't a step if the outline lists it as not found, or if a check found neither reading right.
If there's a route only with such arrows, the reply is
`No route was found, except by an arrow that failed its check.`

A route can start at, pass through or end at a group that arrows touch. There's one limit: being
inside a group isn't a step. So an arrow to "Cloud" gives no route to "API", which is inside it, and
an arrow from "Cloud" gives none from "API".

## Correcting a label
A checker who sees another label on a box, a group or an arrow can type it. Here Bo misspells a box
that Cy misses, and Di corrects it:

```sh
di=$(join di)
id=$(as $ann /diagrams --json '{"reference": "Slide 5", "question": "Where does it go?",
  "urgency": "soon"}' | field '["id"]')
as $bo /diagrams/$id/claim -X POST
as $bo /diagrams/$id/description --json '{"boxes": [{"label": "API"}, {"label": "Legder"}],
  "arrows": [{"from": "API", "to": "Legder", "label": "writes"}]}'
as $cy /diagrams/$id/claim -X POST
as $cy /diagrams/$id/description --json '{"boxes": [{"label": "API"}]}'

question=$(as $di /diagrams/$id/next-question -X POST | field '["question"]["id"]')
as $di /diagrams/$id/answers --json '{"question": "'$question'", "answer": "corrected", "label": "Ledger"}'
as $ann /diagrams/$id/outline
```

The outline now ends:

```text
Box "API".
  Unconfirmed: Arrow from "API" to "Legder", labeled "writes".
Unconfirmed: Box "Legder". A checker reads its label as "Ledger".
```

Any helper but Di is then asked `Is the box entered as "Legder" labeled "Ledger"?` After no, the
original question is open again. After yes, the box is confirmed as "Ledger", and either label finds
it. Its arrows that two helpers haven't seen are asked about afresh.

If a yes leaves exactly two boxes with the label, and each describer alone entered one, they become
one box for good, and their arrows are compared. So do two groups.

There are two limits:
- Only an open question can be corrected. A label that both describers got wrong alike, or that a
  check has settled, stays as it is.
- Joining goes by the label alone. If the picture has two boxes with one label, and each describer
  entered a different one, a correction makes them one.

## Routes
`POST /join` and `POST /login` take a `name` and a `password`, and return the `token` that the rest
need. There are also `POST /logout`, `DELETE /me` and `GET /healthz`. An error is JSON, with an
`error` code and a `message`. A list has a `next` cursor to pass as `?from=`, and takes `?limit=`.
To retry a write safely, send an `idempotency-key` header.

For the asker:
- `POST /diagrams` takes a `reference`, a `question` and an `urgency` of `urgent`, `soon` or
  `whenever`. She may have 500 diagrams.
- `GET /diagrams` lists hers, `GET /diagrams/:id` says how far one has got, and
  `DELETE /diagrams/:id` deletes it.
- `GET /diagrams/:id/outline` is the outline, or 409 until there's a description. With `?wait=true`
  it waits up to 25 seconds for one.
- `POST /diagrams/:id/ask` takes a `box`, and optionally a `direction` of `to` or `from`. The box is
  a label, or a name such as `App number 2` for one of several that share a label. It also moves
  that box's disputes to the front. A name that fits nothing is tried again with ‘ and ’ as `'`, “ and
  ” as `"`, and U+2010 to U+2015 and U+2212 as `-`, in both the name and the labels. It stands for
  every box and group that then fits.
- `POST /diagrams/:id/route` takes a `from` and a `to`, each a name like that `box`. If one stands for
  several boxes, she gets the shortest route from or to any of them. It counts as asking about `from`
  and then about `to`. The 404 for an unknown name has a `field` that says which.

For helpers:
- `GET /queue` lists the diagrams that need the caller, the most urgent first and then the oldest.
- `POST /diagrams/:id/claim` claims one for an hour, or renews the claim. `DELETE` gives it up.
- `POST /diagrams/:id/description` takes up to 200 `boxes`, 50 `groups` and 600 `arrows`, with labels
  of up to 200 characters. Boxes that share a label each need an `id`, which arrows then use. A group
  can be in a group, and an arrow can lead to one. Enter a two-headed arrow as two.
- `POST /diagrams/:id/next-question` hands out a question for ten minutes, with its `options` and
  some `hints` on where to look, or responds with 204 if there's none for the caller just now.
- `POST /diagrams/:id/answers` takes the `question`'s id and an `answer`. A difference is settled
  when one describer comes round to the other's view, or a third helper decides. The answer
  `corrected` also takes a `label`, which has to differ from the question's readings. A yes to a
  checker's label gets 409 `outdated` if something else has been given that label since the question
  was handed out. The helper then asks for the next question, which may be that one in new words.

## What's proved, and what isn't
The proofs are about requests that finish, and take the word of Stet's libraries, such as the store.
They're about what helpers entered, which may not be what the picture shows. It's only tested that a
request is passed on as it was sent, such as a checker's answer or the direction that she asked for.

Below, the *combined diagram* is what the service makes of the descriptions and the answers so far. A
*reading* is one describer's version of something. A thing is *ruled out* if the outline lists it as
"not found when it was checked".

**Every arrow once.** Proved:
- Each arrow that a helper enters is read with its own ends and label, and is in exactly one arrow of
  the combined diagram. Two helpers' arrows count as one only if their ends were matched or joined.
- Each arrow, box, group and membership of the combined diagram has exactly one line in the
  outline's text, cycles or not. An arrow's line gives its own ends, direction and label, and both
  readings while they're in dispute. A line ends with any checker's label that's waiting. No other
  line has a quoted name, and the reply ends with that whole text.
- No label has a straight double quote inside it there, or in an answer or a route.
- Nothing is ruled out until someone has answered that they don't see a reading of it, or one of its
  ends. No reading is dropped until then, or until two helpers have agreed on a correction.
- An arrow that loses a check to another keeps a line of its own, unless it points the same way as the
  winner and its label is a slip of the winner's.

Only tested: that an arrow which both helpers entered is recognized as one, since that rests on
matching their boxes. Also that a description is stored and read back as it was entered, that an
answer rules out no more than it denies, which labels are slips, the order of the lines and their
sections, the summary, and the numbers that tell apart boxes with one label.

**Unconfirmed until two have seen it.** Proved:
- A confirmed box, group, membership or arrow was entered alike by both helpers, or else someone
  other than its author has answered that they see it, or two helpers have agreed on its corrected
  label. A confirmed arrow or membership has confirmed ends. A single description confirms nothing.
- The line about anything else begins with "Unconfirmed", in the outline and in an answer about a
  box.

Only tested: that what two helpers have seen does get confirmed, and which labels are alike or blank,
as when they have invisible characters. Also that each question has its own id, that its words and
hints point to the right thing, and that true answers don't confirm one thing twice, even when the
questions are held at once.

**A correction takes two.** Proved:
- Every label in the combined diagram is one that a describer entered for that thing, or one that a
  helper typed and a different helper said yes to.
- Two boxes or groups that weren't matched are one only under such an agreed label.
- Each box and group of a description is in the combined diagram exactly once, provided that matching
  left none out. Two that one describer entered never become one.

Only tested: that matching leaves none out, that a yes does correct the label and a no undoes it,
which boxes a yes joins, that they stay joined, which arrows are then asked about afresh, and which
corrections are refused.

**What leads to or from a box.** Proved:
- If she types a label of the outline as it was entered, the arrows are those of the boxes and groups
  that have it, or that a checker has proposed it for. A label that a check corrected counts only if
  nothing else has it.
- She isn't refused if such a label fits her name once both have plain punctuation.
- Each arrow that leads the way she asked has exactly one line for that direction. One whose
  direction is in dispute counts both ways. One that was ruled out has its line too, unless every
  box that she asked about was ruled out.
- No line begins "No arrows lead to" or "No arrows lead from" while any arrow does, even one that
  was ruled out.
- Every box that can be reached by arrows that weren't ruled out is named. A list of boxes farther on
  begins with "Unconfirmed" unless each is confirmed, and confirmed arrows lead all the way to it.

Only tested: which signs are made plain, which boxes such a name or a numbered one stands for, and
that any other name is refused. Also that the box's own line and its memberships are there, the order
of the lines, the other headings and their counts, and that a box in an unconfirmed list can be
reached at all.

**How one box leads to another.** Proved:
- A route has at least one step. It begins at a box or group that `from` stands for, and ends at one
  that `to` does. Each step is an arrow from where the last one ended. It wasn't ruled out, and
  isn't marked as having neither reading right. One whose direction is in dispute counts both ways.
- No such route has fewer steps, and she's told that there's none only if there's no such route.
  She then hears of an arrow that failed its check just if there would be a route with those arrows.
- The line gives that route's ends, its number of steps, and each step's end and label, but only one
  reading of a disputed arrow. It begins with "Unconfirmed" unless every arrow, box and group on the
  way is confirmed.
- Asking for a route changes nothing that her outline is made from. It only records that she asked
  about both ends, with `to` as the latest.

Only tested: that the answer `neither` marks its arrow so, which boxes a numbered or plainly
typed name stands for, the refusals and that they record nothing, and that the disputes of `from`
come next after those of `to`.

**Her box's disputes first.** Proved:
- With two descriptions, each difference that's marked as undecided is an open question. A helper is
  given one whenever there's one that they haven't answered and nobody else holds.
- If any of those touches a box that she has asked about, the helper gets one that does. The box
  that she asked for last, by label or by number, comes before her others. Asking records the box
  that the answer was about, and no other route calls the step that hands a question out.

Only tested: that a difference stays undecided until the answers settle it, whether a label is in her
posted question, that a joined box is hers if either was, and the order of the rest.

**Independent descriptions.** Proved:
- Until both are in, the one function that can read a stored description refuses anyone but the
  asker, in words that don't depend on it. The boxes that she has asked about make no difference to
  how a diagram is shown, or to who may help with it.

These trust each route to pass the real caller. That no whole reply to the second helper depends on
the first description is only tested.

**Work is kept.** Proved for every route, and also checked on every change:
- A description is saved under its own helper's name, and is never changed, or removed except along
  with its diagram. Describers keep their places.
- Only its asker posts or deletes a diagram, or changes what she has asked about it.

Checked as the server runs, and not proved:
- At most two people describe a diagram, and neither is its asker. A diagram has a description for
  each of them, and then a review.
- A helper answers a question once, as themselves, and the answer is kept. A member has at most 500
  diagrams.
- No line of an outline or an answer has a line break inside it.

**The rest** is only tested: matching by labels and neighbors, the queue, claims and their lapsing,
getting the outline after one description, and surviving crashes and disk faults. Many of the tests
draw diagrams with groups, cycles and repeated parts, whose helpers miss, misspell and invent things
and then answer in any order.

Matching is a best guess. A box that the helpers labeled quite differently, and gave different
arrows, is listed and asked about as two boxes, each with its own arrows, until a correction joins
them. Where the descriptions differ, two boxes that share a label can be mixed up, so that one gets
the other's arrows. If two different boxes are matched by their neighbors, and a check chooses one,
the loser's arrows can pass to the winner. Even a confirmed route through such a box may not be in
the picture. A mistake that both helpers make alike is confirmed.

## Limits
- Something that an earlier release confirmed twice isn't asked about again, since what was stored
  looks just like two real things.
- Boxes labeled `19" rack` and `19” rack` aren't numbered, since those are two labels, though she's
  given both as `19” rack`. Typing either finds just that one.
