// Tests of the server as a whole: faults, secrecy, access and generated requests. The scenes of
// each feature are in scenes/.
import tasks
import server/access_test { Customer }
import server/request_search
import server/scenarios { Reply, TestClient, anonymous }
import server/two_worlds
import ./hearing { standing_part }
import ./scenes/setups { Described, about_to_join, disputed_shop, shop }
import ./scenes/steps {
  answer, answer_next, ask, ask_route, claim_status, correct_next, describe, hand_in, log_in,
  next_is_about, next_question, open_count, outline_of, post, sign_up, with_server,
}

// These three run many times, each with a different fault inside `simulate`: a crash, a power loss,
// a full disk or a failed sync, at each write and sync in turn.
test "whatever fails, an acknowledged description is kept, and a retry doesn't add another"
    with scenarios {
  with_server(() => {
    ann = sign_up("ann")
    id = post(ann).text_at("id")
    helpers = ["bo", "cy"].map(name => sign_up(name))
    for helper in helpers { expect claim_status(helper, id) == 200 }
    keyed = helpers.map(helper => helper.with_header("idempotency-key", "k"))
    replies = simulate(() => tasks.map_index(2, i => hand_in(keyed[i], id, shop)))

    acknowledged = replies.count(reply => reply.end is :status(201))
    expect ann.get("/diagrams/{id}").int_at("descriptions") >= acknowledged
    for helper in keyed { expect hand_in(helper, id, shop).status() == 201 }
    expect outline_of(ann, id).contains("3 arrows. Two helpers have seen each of them.")
  })
}

test "whatever fails, answers that arrive at once are all kept if they're acknowledged"
    with scenarios {
  with_server(() => {
    Described { id, ann, cy, .. } = disputed_shop()
    helpers = [cy, sign_up("di")]
    handed = helpers.map(helper => next_question(helper, id))
    keyed = helpers.map(helper => helper.with_header("idempotency-key", "k"))
    choices = ["yes", "first"]
    replies = simulate(() => tasks.map_index(2, i => answer(keyed[i], id, handed[i], choices[i])))

    open = open_count(ann, id)
    expect open <= 2 - replies.count(reply => reply.end is :status(204))
    expect standing_part(outline_of(ann, id)).count("Unconfirmed: ") == open
    for i in 0..2 {
      expect answer(keyed[i], id, handed[i], choices[i]).status() == 204
    }

    expect outline_of(ann, id).contains("3 arrows. Two helpers have seen each of them.")
  })
}

test "whatever fails, two boxes are joined just if the yes is kept" with scenarios {
  with_server(() => {
    Described { id, ann, cy, .. } = about_to_join("What's the DB for?")
    (apart, handed) = (outline_of(ann, id), next_question(cy, id))
    keyed = cy.with_header("idempotency-key", "k")
    reply = simulate(() => answer(keyed, id, handed, "yes"))

    is_joined = outline_of(ann, id) != apart
    expect is_joined or reply.end is not :status(204)
    expect open_count(ann, id) == if is_joined { 2 } else { 4 }
    expect answer(keyed, id, handed, "yes").status() == 204
    expect outline_of(ann, id).contains("It has 4 boxes") and next_is_about(cy, id, "appends")
  })
}

fn describe_and_ask(
  helper: TestClient,
  asker: TestClient,
  id: Str,
  transcript: Str,
  box: Str,
) -> Reply {
  expect hand_in(helper, id, transcript).status() == 201
  ask(asker, id, box)
}

// Bo's description differs between two runs, and so does the box in it that Ann asks about. Cy and
// a guest try every route in each, and the test fails if they're sent anything different.
test "the second helper can learn nothing from the first description" with scenarios {
  two_worlds.run(
    with_server,
    worlds => {
      (ann, bo, cy) = (sign_up("ann"), sign_up("bo"), sign_up("cy"))
      id = post(ann).text_at("id")
      expect claim_status(bo, id) == 200 and claim_status(cy, id) == 200
      _ = worlds.secretly_either(
        owner: ann,
        outsiders: [cy, anonymous()],
        () => describe_and_ask(bo, ann, id, shop, "Ledger"),
        () => describe_and_ask(bo, ann, id, `{"boxes":[{"label":"Mainframe"}]}`, "Mainframe"),
      )

      expect next_question(cy, id).text_at("error") == "not_compared_yet"
      guess = cy.post("/diagrams/{id}/answers", `{"question":"node-a3","answer":"yes"}`)
      expect guess.text_at("error") == "not_compared_yet"
    },
    // Once Cy has handed in his own description, he is meant to hear of the differences.
    except: ["POST /diagrams/:id/description"],
  )
}

fn set_up_customer(name: Str) -> Customer {
  (asker, spare) = (sign_up(name), log_in(name))
  (helper, second) = (sign_up("{name}-helper"), sign_up("{name}-second"))

  // The second helper misreads each arrow and adds two boxes, so there's every kind of question.
  arrows =
    ["1", "2", "3", "4", "5"].map(n => `{"from":"A","to":"B","label":"x` + n + `"}`).join(",")
  transcript = `{"boxes":[{"label":"A"},{"label":"B"}],"arrows":[` + arrows + "]}"
  id = post(asker).text_at("id")
  describe(helper, id, transcript.replace("B", name))
  _ = ask(asker, id, "A")
  _ = ask_route(asker, id, "A", name)
  misread = transcript.replace(`"x`, `"y`).replace(`"B"}]`, `"B"},{"label":"C"},{"label":"D"}]`)
  describe(second, id, misread.replace("B", name))
  for choice in ["first", "second", "both", "neither", "unsure", "yes", "no"] {
    answer_next(helper, id, choice)
  }

  correct_next(second, id, "z")
  _ = next_question(second, id)

  // This one is left claimed, so that a generated description can succeed.
  claimed = post(asker).text_at("id")
  for each_helper in [helper, second] { expect claim_status(each_helper, claimed) == 200 }
  expect second.delete("/diagrams/{claimed}/claim").status() == 204
  Customer {
    people: [asker, helper, second],
    leavers: [(spare, spare.new_request("POST", "/logout", ""))],
  }
}

// This finds each route by itself, and fails if one asker can see or change another's data.
test "each route keeps askers apart" with scenarios {
  set_time_limit(5m)
  access_test.run(with_server, set_up_customer, [
    :shared("GET /diagrams/:id"),
    :shared("GET /queue"),
    :shared("/diagrams/:id/claim"),
    :shared("POST /diagrams/:id/next-question"),
  ])
}

// This sends thousands of generated requests, and fails if one breaks a rule in state.stet, causes
// a panic or gets a 500.
test "no sequence of requests breaks a rule" (seed: request_search.Seed) with scenarios {
  set_time_limit(5m)
  request_search.run(with_server, seed, set_up_customer)
}
