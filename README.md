# Diagrams Described by Colleagues

An HTTP service where sighted helpers transcribe diagrams into boxes and arrows, and a blind
programmer gets a checked outline to explore.

She posts a reference to a diagram. Two helpers claim it and describe it independently. The service
matches their descriptions by labels and neighbors, and hands out a small question for each
difference. She has a plain-text outline from the first description on, and it firms up as answers
come in.

## Running it
Build it with `stet build`, and run `tmp/main`. It listens on `HOST` (127.0.0.1) and `PORT` (8080),
and keeps its data in the folder `DATA` (data). If it's reached by a host name, list that in
`HOSTS`. Anyone who can reach it may join, so keep it on your own network.

## A walk through it
Ann posts a diagram, and Bo and Cy describe it:

```sh
field() { python3 -c "import json, sys; print(json.load(sys.stdin)$1)"; }
join() { curl -s 127.0.0.1:8080/join --json '{"name": "'$1'", "password": "a long password"}' | field '["token"]'; }
as() { curl -s -H "Authorization: Bearer $1" "127.0.0.1:8080$2" "${@:3}"; }
ann=$(join ann) bo=$(join bo) cy=$(join cy)

id=$(as $ann /diagrams --json '{"reference": "Slide 4 of the March review",
  "question": "What writes to the ledger?", "urgency": "urgent"}' | field '["id"]')

as $bo /queue
as $bo /diagrams/$id/claim -X POST
as $bo /diagrams/$id/description --json '{
  "boxes": [{"label": "Web"}, {"label": "API", "group": "Cloud"}, {"label": "Ledger"}],
  "groups": [{"label": "Cloud"}],
  "arrows": [{"from": "Web", "to": "API", "label": "calls"},
             {"from": "API", "to": "Ledger", "label": "writes"},
             {"from": "Ledger", "to": "API", "label": "receipts"}]}'

as $cy /diagrams/$id/claim -X POST
as $cy /diagrams/$id/description --json '{
  "boxes": [{"label": "web"}, {"label": "API", "group": "Cloud"}, {"label": "Ledger"}],
  "groups": [{"label": "Cloud"}],
  "arrows": [{"from": "web", "to": "API", "label": "calls"},
             {"from": "API", "to": "Ledger", "label": "writes"}]}'

as $ann /diagrams/$id/outline
```

```text
Diagram: Slide 4 of the March review
Your question: What writes to the ledger?
It has 3 boxes, 1 group and 3 arrows. Two helpers have described it, and 1 detail is unconfirmed.

Groups, each with what's inside it:
The group "Cloud".
  "API" is inside group "Cloud".

Boxes, each with the arrows that leave it:
Box "Web".
  Arrow from "Web" to "API", labeled "calls".
Box "API".
  Arrow from "API" to "Ledger", labeled "writes".
Box "Ledger".
  Unconfirmed: Arrow from "Ledger" to "API", labeled "receipts". It leads back to an earlier box.
```

Cy is asked about the arrow that he missed, and Ann explores:

```sh
question=$(as $cy /diagrams/$id/next-question -X POST | field '["question"]["id"]')
as $cy /diagrams/$id/answers --json '{"question": "'$question'", "answer": "yes"}'
as $ann /diagrams/$id/ask --json '{"box": "ledger"}'
```

```text
Box "Ledger".
1 arrow leads to it:
  Arrow from "API" to "Ledger", labeled "writes".
Farther back: "Web".
1 arrow leads from it:
  Arrow from "Ledger" to "API", labeled "receipts".
```

## Routes
`POST /join` and `POST /login` take a `name` and a `password`, and return the `token` that the rest
need. There are also `POST /logout`, `DELETE /me` and `GET /healthz`. An error is JSON, with an
`error` code and a `message`. A list has a `next` cursor to pass as `?from=`, and takes `?limit=`.
To retry a write safely, send an `idempotency-key` header.

For the asker:
- `POST /diagrams` takes a `reference`, a `question` and an `urgency` of `urgent`, `soon` or
  `whenever`. She may have 500 diagrams.
- `GET /diagrams` lists hers, `GET /diagrams/:id` says how far one has got, and
  `DELETE /diagrams/:id` deletes it.
- `GET /diagrams/:id/outline` is the outline, or 409 until there's a description. With `?wait=true`
  it waits up to 25 seconds for one.
- `POST /diagrams/:id/ask` takes a `box`, and optionally a `direction` of `to` or `from`. It also
  moves that box's disputes to the front.

For helpers:
- `GET /queue` lists the diagrams that need the caller, the most urgent first and then the oldest.
- `POST /diagrams/:id/claim` claims one for an hour, or renews the claim. `DELETE` gives it up.
- `POST /diagrams/:id/description` takes up to 200 `boxes`, 50 `groups` and 600 `arrows`, with labels
  of up to 200 characters. Boxes that share a label each need an `id`, which arrows then use. A group
  can be in a group, and an arrow can lead to one. Enter a two-headed arrow as two.
- `POST /diagrams/:id/next-question` hands out a question for ten minutes, with its `options`, or
  responds with 204 if there's none for the caller just now.
- `POST /diagrams/:id/answers` takes the `question`'s id and an `answer`. A difference is settled
  when one describer comes round to the other's view, or a third helper decides.

## What's proved, and what isn't
Proved:
- Each arrow that either helper entered is counted in exactly one arrow of the combined diagram, and
  each of those gets exactly one line, cycles or not. That a line has the right words, and joining
  the lines into the outline, are only tested.
- A difference is never settled as confirmed until a helper other than its author has answered that
  they see that reading. A line of the outline about anything that isn't confirmed begins with
  "Unconfirmed". Telling what the descriptions differ on, and carrying each verdict to its line, are
  only tested.
- Of the disputes that a helper could be given, none that touches a box she asked about is passed
  over for one that doesn't. Finding those boxes and disputes is only tested.
- Until both descriptions are in, no route can read a stored description for anyone but the asker.

Checked on every change to the data:
- At most two people describe a diagram, and neither is its asker.
- Descriptions and answers are saved under their own helper's name, and are never changed or removed
  except along with the diagram. Only its asker deletes that.

Only tested: matching by labels and neighbors, what leads to or from a box, the queue, claims and
their lapsing, getting the outline after one description, and surviving crashes and disk faults.
Matching is a best guess. A box that the helpers labeled quite differently, and gave different arrows,
is listed and asked about as two boxes. A mistake that both helpers make alike is confirmed.
