# Diagrams Described by Colleagues

A screen reader can't interpret an architecture diagram. This HTTP service lets a blind programmer
have sighted colleagues transcribe one, and gives her a checked outline in plain text.

She is the *asker*, and posts a reference that says where to find the picture. Two helpers, its
*describers*, each enter its boxes, groups and arrows without seeing the other's work. The service
matches their descriptions, and hands out a small question about each difference. A helper who
answers one is a *checker*. She has an outline from the first description on, in which anything that
only one helper has seen is called unconfirmed. She can also ask what leads to or from a box, and how
one box leads to another.

## Running it
With the Stet toolchain installed, build and start the server from this folder:

```sh
stet build
tmp/main
```

It listens on `HOST` (127.0.0.1) and `PORT` (8080), and keeps its data in the folder `DATA` (data).
Set those environment variables to change them. If it's reached by a host name, list that in `HOSTS`.
Anyone who can reach it may sign up, so keep it on your own network.

## A walk through it
You need python3, curl 7.82 or later, and a server that's running as above with no data yet. Run the
commands in order, all in one other terminal. They work in sh and in bash, and print just what's shown.

These first ones define some shorthand, and sign up Ann and three helpers:

```sh
url=http://127.0.0.1:8080
field() { python3 -c "import json, sys; print(json.load(sys.stdin)$1)"; }
sign_up() {
  curl -fsS $url/join --json '{"name": "'$1'", "password": "a long password"}' | field '["token"]'
}

# Each of these takes a person's token, a path and curl's options. Only show prints the reply.
show() { token=$1 target=$2; shift 2; curl -fsS -H "Authorization: Bearer $token" "$url$target" "$@"; }
send() { show "$@" > /dev/null; }

ann=$(sign_up ann) bo=$(sign_up bo) cy=$(sign_up cy) di=$(sign_up di)
```

### Getting an outline
Ann posts a diagram. Bo and Cy each claim it and describe it, and Cy misses an arrow. Ann then reads
her outline:

```sh
id=$(show $ann /diagrams --json '{"reference": "Slide 4 of the March review",
  "question": "What writes to the ledger?", "urgency": "urgent"}' | field '["id"]')

send $bo /diagrams/$id/claim -X POST
send $bo /diagrams/$id/description --json '{
  "boxes": [{"label": "Web"}, {"label": "API", "group": "Cloud"}, {"label": "Ledger"}],
  "groups": [{"label": "Cloud"}],
  "arrows": [{"from": "Web", "to": "API", "label": "calls"},
             {"from": "API", "to": "Ledger", "label": "writes"},
             {"from": "Ledger", "to": "API", "label": "receipts"}]}'

send $cy /diagrams/$id/claim -X POST
send $cy /diagrams/$id/description --json '{
  "boxes": [{"label": "web"}, {"label": "API", "group": "Cloud"}, {"label": "Ledger"}],
  "groups": [{"label": "Cloud"}],
  "arrows": [{"from": "web", "to": "API", "label": "calls"},
             {"from": "API", "to": "Ledger", "label": "writes"}]}'

show $ann /diagrams/$id/outline
```

```text
Diagram: Slide 4 of the March review
Your question: What writes to the ledger?
It has 3 boxes, 1 group and 3 arrows. Two helpers have described it, and 1 detail is unconfirmed.

Groups, each with what's inside it:
The group "Cloud".
  "API" is inside group "Cloud".

Boxes, each with the arrows that leave it:
Box "Web".
  Arrow from "Web" to "API", labeled "calls".
Box "API".
  Arrow from "API" to "Ledger", labeled "writes".
Box "Ledger".
  Unconfirmed: Arrow from "Ledger" to "API", labeled "receipts". It leads back to an earlier box.
```

### Checking and exploring it
Cy is asked about the arrow that he missed, and says that it's there. Ann then asks about a box:

```sh
question=$(show $cy /diagrams/$id/next-question -X POST | field '["question"]["id"]')
send $cy /diagrams/$id/answers --json '{"question": "'$question'", "answer": "yes"}'
show $ann /diagrams/$id/ask --json '{"box": "ledger"}'
```

```text
Box "Ledger".
1 arrow leads to it:
  Arrow from "API" to "Ledger", labeled "writes".
Farther back: "Web".
1 arrow leads from it:
  Arrow from "Ledger" to "API", labeled "receipts".
```

She also asks for the route from one box to another:

```sh
show $ann /diagrams/$id/route --json '{"from": "Web", "to": "Ledger"}'
```

```text
"Web" leads to "Ledger" in 2 steps: by "calls" to "API", then by "writes" to "Ledger".
```

### Correcting a label
In a second diagram, Bo misspells a box that Cy misses. Di is asked about it, and types the right label:

```sh
id=$(show $ann /diagrams --json '{"reference": "Slide 5", "question": "Where does it go?",
  "urgency": "soon"}' | field '["id"]')
send $bo /diagrams/$id/claim -X POST
send $bo /diagrams/$id/description --json '{"boxes": [{"label": "API"}, {"label": "Legder"}],
  "arrows": [{"from": "API", "to": "Legder", "label": "writes"}]}'
send $cy /diagrams/$id/claim -X POST
send $cy /diagrams/$id/description --json '{"boxes": [{"label": "API"}]}'

question=$(show $di /diagrams/$id/next-question -X POST | field '["question"]["id"]')
send $di /diagrams/$id/answers --json '{"question": "'$question'",
  "answer": "corrected", "label": "Ledger"}'
show $ann /diagrams/$id/outline
```

```text
Diagram: Slide 5
Your question: Where does it go?
It has 2 boxes, 0 groups and 1 arrow. Two helpers have described it, and 2 details are unconfirmed.

Boxes, each with the arrows that leave it:
Box "API".
  Unconfirmed: Arrow from "API" to "Legder", labeled "writes".
Unconfirmed: Box "Legder". A checker reads its label as "Ledger".
```

Any helper but Di can now get the follow-up question, `Is the box entered as "Legder" labeled "Ledger"?`

## How it behaves
**Differences.** A difference is settled when one describer comes round to the other's view, or a
third helper decides. The questions about a box that she has asked about are handed out first.

**Corrections.** A checker can correct the label of a box, a group or an arrow. After a no to the
follow-up, the original question is open again. After a yes, the new label is confirmed. Either label
then finds a box, and its arrows that two helpers haven't seen are asked about afresh. If the yes
leaves exactly two boxes with the label, and each describer alone entered one, they're *joined*: they
become one box for good, and their arrows are compared. So do two groups.

**Routes.** A route has the fewest steps, where a step is one arrow, followed the way that it points.
It has at least one, so from a box to itself it's the shortest way round. It can start at, pass
through or end at a group that arrows touch. It begins with "Unconfirmed: " if any of its arrows is
unconfirmed. An arrow that's in dispute leads whichever way either helper entered it, and its step
gives just one of their labels.

An arrow isn't a step if the outline lists it as not found, or if a check found neither reading right.
If only such arrows lead there, the reply is
`No route was found, except by an arrow that failed its check.` If none do, it's
`No route leads that way.`

**Quotes.** In her outline, answers and routes, a straight double quote inside a label is given as ”
(U+201D), so that it doesn't seem to end the label. Helpers get labels as they were typed, and her own
reference and question keep their quotes too.

## The HTTP API
`POST /join` signs up and `POST /login` logs in. Both take a `name` and a `password`, and return the
`token` that the requests below need. There are also `POST /logout`, `DELETE /me` and `GET /healthz`.
An error is JSON, with an `error` code and a `message`. A list takes `?limit=`, and has a `next` cursor
to pass as `?from=`. To retry a write safely, send an `idempotency-key` header.

### For the asker
- `POST /diagrams` takes a `reference`, a `question` and an `urgency` of `urgent`, `soon` or
  `whenever`.
- `GET /diagrams` lists hers, `GET /diagrams/:id` says how far one has got, and
  `DELETE /diagrams/:id` deletes it.
- `GET /diagrams/:id/outline` is the outline, or 409 until there's a description. With `?wait=true`
  it waits up to 25 seconds for one.
- `POST /diagrams/:id/ask` takes a `box`, and optionally a `direction` of `to` or `from`. The box is
  a label, or a name such as `App number 2` for one of several that share a label. A name that fits
  nothing is tried again with ‘ and ’ as `'`, “ and ” as `"`, and U+2010 to U+2015 and U+2212 as `-`,
  in both the name and the labels. It stands for every box and group that then fits.
- `POST /diagrams/:id/route` takes a `from` and a `to`, each a name like that `box`. If one stands for
  several boxes, she gets the shortest route from or to any of them. It counts as asking about `from`
  and then about `to`. The 404 for an unknown name has a `field` that says which.

### For helpers
- `GET /queue` lists the diagrams that need the caller, the most urgent first and then the oldest.
- `POST /diagrams/:id/claim` claims one for an hour, or renews the claim. `DELETE` gives it up.
- `POST /diagrams/:id/description` takes `boxes`, `groups` and `arrows`. Boxes that share a label each
  need an `id`, which arrows then use. A group can be in a group, and an arrow can lead to one. Enter
  a two-headed arrow as two.
- `POST /diagrams/:id/next-question` hands out a question for ten minutes, with its `options` and
  some `hints` on where to look, or responds with 204 if there's none for the caller just now.
- `POST /diagrams/:id/answers` takes the `question`'s id and an `answer`. The answer `corrected` also
  takes a `label`, which has to differ from the question's readings. A yes to a follow-up gets 409
  `outdated` if something else has been given its label since it was handed out, so that it would now
  say "besides 1 other like it", or give a higher count. The helper then asks for the next question,
  which may be that one in new words.

## Limits
### Sizes
- An asker may have 500 diagrams. A reference has at most 2,000 bytes, and her question 4,000.
- A description has at most 200 boxes, 50 groups and 600 arrows, with labels of up to 200 characters.
- A page of a list has at most 200 diagrams.

### What a check can miss
- A mistake that both describers make alike is confirmed. Only an open question can be corrected, so
  such a label stays as it is, and so does one that a check has settled.
- Matching is a best guess, from labels and neighbors. A box that the describers labeled quite
  differently, and gave different arrows, is listed and asked about as two boxes, each with its own
  arrows, until a correction joins them.
- Where the descriptions differ, two boxes that share a label can be mixed up, so that one gets the
  other's arrows. If two different boxes are matched by their neighbors, and a check chooses one, the
  loser's arrows can pass to the winner. Even a confirmed route through such a box may not be in the
  picture.
- Joining goes by the label alone. If the picture has two boxes with one label, and each describer
  entered a different one, a correction makes them one.

### What she hears
- Being inside a group isn't a step of a route. So an arrow to "Cloud" gives no route to "API", which
  is inside it, and an arrow from "Cloud" gives none from "API".
- A label can sound like the service's own words, since a screen reader may say straight and curly
  quotes alike, or say neither.
- Boxes labeled `19" rack` and `19” rack` aren't numbered, since those are two labels, though she's
  given both as `19” rack`. Typing either finds just that one.

### Data from earlier releases
- The server opens the data of earlier releases, but going back to one takes a backup.
- Something that an earlier release confirmed twice isn't asked about again, since what was stored
  looks just like two real things.
- If a follow-up was handed out by a release that didn't record its "besides", it's taken to have had
  none, so a yes to it may get one needless `outdated`.

## What's proved, and what's only tested
A rule that's proved holds for every input, while one that's tested held for the inputs that were
tried. `stet prove` checks the proofs, and `stet test --scripts` runs the tests.

The proofs are about requests that finish, and take the word of Stet's libraries, such as the store.
They're about what helpers entered, which may not be what the picture shows. It's only tested that a
request is passed on as it was sent, and that a description is stored and read back as it was entered.

### She hears every arrow once
It's proved that each arrow that a helper enters is on exactly one line of the outline, cycles or not.
That line has its ends, direction and label, unless two helpers have corrected the label, or a check
chose one that's nearly the same. Nothing is listed as not found until someone has answered that they
don't see it, or one of its ends. No label in her outline, answers or routes has a straight double
quote inside it.

It's only tested that an arrow which both helpers entered is recognized as one, which labels are
nearly the same, and that an answer rules out no more than it denies. So are the outline's order,
sections, summary and numbering.

### It's unconfirmed until two helpers have seen it
It's proved that a box, a group or an arrow is confirmed only if both describers entered it alike,
someone other than its author has answered that they see it, or two helpers have agreed on its
corrected label. A confirmed arrow also has confirmed ends. The line about anything else begins with
"Unconfirmed", in the outline and in an answer about a box.

It's only tested that what two helpers have seen does get confirmed, and which labels count as alike
or blank. It's also only tested that each question has its own id and the right words and hints, and
that true answers don't confirm one thing twice.

### A correction takes two helpers
It's proved that each label was entered by a describer, or else typed by one helper and agreed to by
another. Two boxes or groups that weren't matched become one only under such an agreed label, and two
that one describer entered never do. Each box and group is on exactly one line of the outline,
provided that matching left none out.

It's only tested that matching leaves none out, that a yes does correct the label, and that a no
undoes it. So are the rules for which boxes are joined and stay so, which arrows are then asked about
afresh, and which corrections are refused.

### An answer about a box leaves no arrow out
It's proved that a label of the outline, typed as it was entered, finds the boxes and groups that have
it, and that she isn't refused for typing its punctuation plainly. Each arrow that leads the way she
asked has exactly one line for that direction, unless all those boxes are listed as not found. She's
never told "No arrows lead" while one does. The answer names every box that can be reached without an
arrow that's listed as not found. A list of boxes farther on is called unconfirmed unless confirmed
arrows lead all the way to each.

It's only tested which punctuation is made plain, which boxes a numbered or plainly typed name stands
for, and that other names are refused. So are the answer's other lines, its order and its counts, and
that each box in an unconfirmed list can be reached.

### A route follows the arrows, and is the shortest
It's proved that a route begins and ends where she asked, and that each step is an arrow from where
the last one ended, which isn't marked as having failed its check. No such route is shorter, and she's
told that there's none only if that's so. She then hears of a failed arrow just if there would be a
route with those. The reply gives each step, and is called unconfirmed unless all that's on the way is
confirmed. Asking for a route changes nothing that her outline is made from.

It's only tested that the answer `neither` marks its arrow as failed, and that bad requests are
refused and record nothing.

### The questions about her box come first
It's proved that with two descriptions, each difference that's marked as undecided is an open
question. A helper is given one whenever there's one that they haven't answered and nobody else holds.
If any of those touches a box that she has asked about, they get one that does, and the box that she
asked for last comes before her others.

It's only tested that a difference stays undecided until the answers settle it, which labels her
posted question mentions, and that a joined box is hers if either was. So is the order of the other
questions.

### The two descriptions are independent
It's proved that until both are in, the one function that can read a description refuses anyone but
the asker, in words that don't depend on it. The boxes that she has asked about make no difference to
how a diagram is listed, or to who may help with it.

That proof trusts each request's handler to pass the real caller. It's only tested that no whole reply
to the second helper depends on the first description.

### Work is kept
It's proved, for every request, that a description is saved under its own helper's name, and is never
changed, or removed except along with its diagram. Only its asker can post or delete a diagram, or
change what she has asked about it.

Some rules aren't proved, but are checked as the server runs. At most two people describe a diagram,
neither is its asker, and each has a stored description. A helper answers a question once, as
themselves, and the answer is kept. A member has at most 500 diagrams. No line of an outline or an
answer has a line break inside it.

### The rest is only tested
That includes matching, the queue, claims and their lapsing, getting the outline after one
description, and surviving crashes and disk faults. Many of the tests draw diagrams with groups,
cycles and repeated parts, whose helpers miss, misspell and invent things, and then answer in any
order.
