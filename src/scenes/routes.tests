// Scenes of asking how one box leads to another.
import tasks
import server/scenarios { anonymous }
import ../hearing { failed_route, no_route }
import ../sketch { transcript_of }
import ./setups { Described, sketched_by_two, web_to_ledger }
import ./steps {
  answer, answer_next, ask, ask_route, correct_next, describe, next_is_about, next_question,
  open_count, outline_of, post, route_of, sign_up, with_server,
}

test "she can ask how one box leads to another, and her outline stays as it was" with scenarios {
  with_server(() => {
    Described { id, ann, .. } = sketched_by_two(web_to_ledger, web_to_ledger)
    earlier = outline_of(ann, id)
    expect route_of(ann, id, "web", "LEDGER")
      == `"Web" leads to "Ledger" in 2 steps: by "calls" to "API", `
        + `then by an unlabeled arrow to "Ledger".`
    expect route_of(ann, id, "Ledger", "Web") == no_route
    expect outline_of(ann, id) == earlier
  })
}

test "a route is refused as asking about a box is, and says which name is unknown" with scenarios {
  with_server(() => {
    (ann, bo, cy) = (sign_up("ann"), sign_up("bo"), sign_up("cy"))
    id = post(ann).text_at("id")
    early = ask_route(ann, id, "Web", "Ledger")
    expect early.status() == 409 and early.body == ask(ann, id, "Web").body

    for helper in [bo, cy] { describe(helper, id, transcript_of(web_to_ledger)) }
    for (caller, which, status) in [(bo, id, 403), (anonymous(), id, 401), (ann, "other", 404)] {
      refused = ask_route(caller, which, "Web", "Nowhere")
      expect refused.status() == status and refused.body == ask(caller, which, "Nowhere").body
    }

    expect ann.post("/diagrams/{id}/route", `{"from":"Web"}`).status() == 400
    too_long = ask_route(ann, id, "Web", "é".repeat(201))
    expect too_long.status() == 400 and too_long.text_at("field") == "to"
    for (from, to, field) in [("Web", "Nowhere", "to"), ("Nowhere", "Nothing", "from")] {
      refused = ask_route(ann, id, from, to)
      expect refused.status() == 404 and refused.text_at("error") == "no_such_box"
      expect refused.text_at("field") == field
    }
  })
}

test "a route can go all the way round the largest ring" with scenarios {
  with_server(() => {
    ring = List.filled_by(200, at => "Box {at + 1} > Box {(at + 1) % 200 + 1}").join("; ")
    Described { id, ann, .. } = sketched_by_two(ring, ring)
    steps = List.filled_by(200, at => "by an unlabeled arrow to \"Box {(at + 1) % 200 + 1}\"")
    expect route_of(ann, id, "Box 1", "Box 1")
      == `"Box 1" leads to "Box 1" in 200 steps: ` + steps.join(", then ") + "."
    expect route_of(ann, id, "Box 200", "Box 1")
      == `"Box 200" leads to "Box 1" in 1 step: by an unlabeled arrow to "Box 1".`
  })
}

test "a route that's asked for as a helper answers is from before or after, and both are kept"
    with scenarios {
  with_server(() => {
    Described { id, ann, cy, .. } = sketched_by_two("A > B; C > D; E > F", "A; B; C; D; E; F")
    handed = next_question(cy, id)
    replies = simulate(only: [], () => tasks.map_index(3, i => match i {
      0 => answer(cy, id, handed, "yes")
      1 => ask_route(ann, id, "A", "B")
      else => ask_route(ann, id, "F", "F")
    }))

    words = `"A" leads to "B" in 1 step: by an unlabeled arrow to "B".`
    expect replies[1].body.trim_prefix("Unconfirmed: ") == words + "\n"
    expect open_count(ann, id) == 2 and next_is_about(cy, id, `from "E" to "F"`)
    expect route_of(ann, id, "A", "B") == words
  })
}

test "a route doesn't take an arrow of which a check found neither reading right" with scenarios {
  with_server(() => {
    agreed = "Web > API: calls; API > Ledger: writes"
    Described { id, ann, .. } =
      sketched_by_two("{agreed}; Web > Ledger: audit", "{agreed}; Ledger > Web: audit")
    expect route_of(ann, id, "Web", "Ledger")
      == `Unconfirmed: "Web" leads to "Ledger" in 1 step: by "audit" to "Ledger".`

    answer_next(sign_up("di"), id, "neither")
    expect route_of(ann, id, "Web", "Ledger")
      == `"Web" leads to "Ledger" in 2 steps: by "calls" to "API", then by "writes" to "Ledger".`
    for from in ["Ledger", "Web"] { expect route_of(ann, id, from, "Web") == failed_route }
    for text in [outline_of(ann, id), ask(ann, id, "Web").body] {
      expect text.contains("A check found neither reading right.")
    }
  })
}

test "she's told if the only way is by an arrow that failed its check" with scenarios {
  (second, choice) = each(("Web > API: deny", "neither"), ("Web; API", "no"))
  with_server(() => {
    Described { id, ann, .. } = sketched_by_two("Web > API: allow", second)
    answer_next(sign_up("di"), id, choice)
    expect route_of(ann, id, "Web", "API") == failed_route
    expect route_of(ann, id, "API", "Web") == no_route
  })
}

test "an arrow that failed its check is a step again once it's asked about afresh" with scenarios {
  with_server(() => {
    Described { id, ann, .. } = sketched_by_two("API > Redis: get", "API > Reddis: put")
    di = sign_up("di")
    correct_next(di, id, "Valkey")
    answer_next(di, id, "neither")
    expect route_of(ann, id, "API", "Valkey") == failed_route

    answer_next(sign_up("eve"), id, "yes")
    expect open_count(ann, id) == 1
    expect route_of(ann, id, "API", "Valkey")
      == `Unconfirmed: "API" leads to "Valkey" in 1 step: by "get" to "Valkey".`
  })
}
