// Scenes of getting the outline, and of how labels read in it.
import tasks
import server/scenarios { wait }
import ../sketch { transcript_of }
import ./setups { Described, shop, sketched_by_two }
import ./steps {
  ask, claim_status, describe, hand_in, next_question, open_count, outline_of, post, post_reference,
  restart, route_of, sign_up, with_server,
}

test "the asker gets an outline after one description, and the second confirms it" with scenarios {
  with_server(() => {
    (ann, bo, cy) = (sign_up("ann"), sign_up("bo"), sign_up("cy"))
    id = post(ann).text_at("id")
    expect ann.get("/diagrams/{id}/outline").text_at("error") == "not_described_yet"

    describe(bo, id, shop)
    expect outline_of(ann, id).starts_with("Diagram: wiki page of ann\nYour question: How does")
    expect outline_of(ann, id).count("Unconfirmed: ") == 7

    describe(cy, id, shop.replace("writes", "reads"))
    restart()
    expect outline_of(ann, id).count("Unconfirmed: ") == 1
    expect outline_of(ann, id).lines().has(`  Arrow from "Web" to "API", labeled "calls".`)
    expect cy.get("/diagrams/{id}/outline").status() == 403
  })
}

test "an asker who waits gets the outline the moment there is one" with scenarios {
  with_server(() => {
    (ann, bo) = (sign_up("ann"), sign_up("bo"))
    id = post(ann).text_at("id")
    path = "/diagrams/{id}/outline?wait=true"
    expect bo.get(path).status() == 403
    expect ann.get(path).text_at("error") == "not_described_yet"

    expect claim_status(bo, id) == 200
    began = Clock.monotonic()
    replies = tasks.map_index(2, i => {
      if i == 0 { return ann.get(path) }
      wait(5s)
      hand_in(bo, id, shop)
    })

    expect replies[0].body.contains("It has 4 boxes") and Clock.monotonic() - began < 6s
  })
}

test "her reference and question each have one line, and keep their straight quotes"
    with scenarios {
  with_server(() => {
    ann = sign_up("ann")
    id = post_reference(ann, "The \"March\"\nreview", "What is\n\"API\"?").text_at("id")
    describe(sign_up("bo"), id, shop)
    expect outline_of(ann, id).lines()[..2]
      == [`Diagram: The "March" review`, `Your question: What is "API"?`]
  })
}

test "a label can't add a line to the outline" with scenarios {
  with_server(() => {
    ann = sign_up("ann")
    id = post(ann).text_at("id")
    describe(sign_up("bo"), id, `{"boxes":[{"label":"A\".\nBox \"Fake\u2028\u001b[2J"}]}`)
    expect outline_of(ann, id).ends_with(`Unconfirmed: Box "A”. Box ”Fake [2J".` + "\n")
  })
}

test "a quote inside a label doesn't end it" with scenarios {
  with_server(() => {
    sketch = `A > 19" rack: x". Arrow from "B" to "C", labeled "y`
    Described { id, ann, .. } = sketched_by_two(sketch, sketch)
    label = `"x”. Arrow from ”B” to ”C”, labeled ”y"`
    expect outline_of(ann, id).lines().has("  Arrow from \"A\" to \"19” rack\", labeled {label}.")
    for name in [`19" rack`, `19” rack`] {
      expect ask(ann, id, name).body.starts_with(`Box "19” rack".`)
      expect route_of(ann, id, "A", name)
        == "\"A\" leads to \"19” rack\" in 1 step: by {label} to \"19” rack\"."
    }
  })
}

test "a label that was pasted with an invisible character is the plain one" with scenarios {
  with_server(() => {
    (ann, bo, cy) = (sign_up("ann"), sign_up("bo"), sign_up("cy"))
    id = post(ann).text_at("id")
    describe(bo, id, transcript_of("API > Ledger\u{200b}: writes"))
    expect ask(ann, id, "Ledger").status() == 200

    describe(cy, id, transcript_of("API > Ledger: wri\u{ad}tes"))
    expect outline_of(ann, id).contains("2 boxes, 0 groups and 1 arrow. Two helpers have seen each")
    expect next_question(sign_up("di"), id).status() == 204
  })
}

test "a label of only invisible characters is blank, and a joiner still counts" with scenarios {
  with_server(() => {
    (ann, bo, cy) = (sign_up("ann"), sign_up("bo"), sign_up("cy"))
    id = post(ann).text_at("id")
    expect claim_status(bo, id) == 200
    refused = hand_in(bo, id, `{"boxes":[{"label":"\u200b\ufeff"}]}`)
    expect refused.status() == 400
    expect refused.body == hand_in(bo, id, `{"boxes":[{"label":" "}]}`).body

    describe(bo, id, transcript_of("API > Ledger: \u{2060}"))
    expect outline_of(ann, id).contains(`Arrow from "API" to "Ledger", with no label.`)
    describe(cy, id, transcript_of("API > Led\u{200c}ger"))
    expect open_count(ann, id) == 1
  })
}
