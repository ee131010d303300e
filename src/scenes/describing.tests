// Scenes of finding a diagram in the queue, claiming it and describing it.
import tasks
import server/scenarios { wait }
import ./setups { shop }
import ./steps {
  claim_status, describe, hand_in, ids_on, outline_of, post, queue_of, sign_up, with_server,
}

test "the queue has the most urgent diagram first, and then the oldest" with scenarios {
  with_server(() => {
    (ann, bo) = (sign_up("ann"), sign_up("bo"))
    ids = ["whenever", "soon", "urgent", "soon"].map(urgency => post(ann, urgency).text_at("id"))
    expect queue_of(bo) == [ids[2], ids[1], ids[3], ids[0]]
    expect queue_of(ann).is_empty()
  })
}

test "the queue keeps its order across pages, of 1 to 200 diagrams" with scenarios {
  with_server(() => {
    (ann, bo) = (sign_up("ann"), sign_up("bo"))
    ids = ["whenever", "urgent", "soon"].map(urgency => post(ann, urgency).text_at("id"))
    first_page = bo.get("/queue?limit=2")
    expect ids_on(first_page) == [ids[1], ids[2]]
    last_page = bo.get("/queue?limit=2&from={first_page.text_at("next")}")
    expect ids_on(last_page) == [ids[0]] and last_page.json_at("next") == "null"

    expect [200, 0, 201].map(limit => bo.get("/queue?limit={limit}").status()) == [200, 400, 400]
  })
}

test "two helpers can claim a diagram, until one gives it up or lets it lapse" with scenarios {
  with_server(() => {
    (ann, bo, cy, di) = (sign_up("ann"), sign_up("bo"), sign_up("cy"), sign_up("di"))
    id = post(ann).text_at("id")
    expect claim_status(ann, id) == 403
    expect claim_status(bo, id) == 200 and claim_status(cy, id) == 200
    expect claim_status(di, id) == 409 and queue_of(di).is_empty()

    expect di.delete("/diagrams/{id}/claim").status() == 409
    expect cy.delete("/diagrams/{id}/claim").status() == 204
    expect claim_status(di, id) == 200

    // Bo renews his claim, and Di doesn't.
    wait(59m)
    expect claim_status(bo, id) == 200 and claim_status(cy, id) == 409
    wait(2m)
    expect queue_of(cy) == [id] and claim_status(cy, id) == 200
    expect claim_status(di, id) == 409
  })
}

test "a claim outlasts its helper's account" with scenarios {
  with_server(() => {
    (ann, bo, cy, di) = (sign_up("ann"), sign_up("bo"), sign_up("cy"), sign_up("di"))
    id = post(ann).text_at("id")
    expect claim_status(bo, id) == 200 and claim_status(cy, id) == 200
    expect bo.delete("/me").status() == 204
    wait(1m)
    refused = di.post("/diagrams/{id}/claim", "")
    expect refused.status() == 409 and refused.text_at("error") == "fully_claimed"
  })
}

test "when three helpers claim a diagram at once, two get it" with scenarios {
  with_server(() => {
    id = post(sign_up("ann")).text_at("id")
    helpers = ["bo", "cy", "di"].map(name => sign_up(name))
    statuses = simulate(only: [], () => tasks.map_index(3, i => claim_status(helpers[i], id)))
    expect statuses.sorted() == [200, 200, 409]
  })
}

test "a helper who has claimed a diagram describes it once" with scenarios {
  with_server(() => {
    (ann, bo, cy, di) = (sign_up("ann"), sign_up("bo"), sign_up("cy"), sign_up("di"))
    id = post(ann).text_at("id")
    expect hand_in(bo, id, shop).text_at("error") == "not_claimed"

    // A mistake doesn't cost him his claim.
    expect claim_status(bo, id) == 200
    refused = hand_in(bo, id, shop.replace(`"to": "Cache"`, `"to": "Cash"`))
    expect refused.status() == 400 and refused.text_at("field") == "arrows[1].to"
    expect hand_in(bo, id, shop).int_at("descriptions") == 1
    expect hand_in(bo, id, shop).status() == 409 and claim_status(bo, id) == 409
    expect queue_of(bo).is_empty() and queue_of(cy) == [id]

    describe(cy, id, shop)
    expect claim_status(di, id) == 409 and queue_of(di).is_empty()
  })
}

test "a late description is taken, unless its claim has gone to someone else" with scenarios {
  with_server(() => {
    (ann, bo, cy, di) = (sign_up("ann"), sign_up("bo"), sign_up("cy"), sign_up("di"))
    id = post(ann).text_at("id")
    for helper in [bo, cy, di] {
      expect claim_status(helper, id) == 200
      wait(2h)
    }

    expect hand_in(bo, id, shop).status() == 409
    expect hand_in(cy, id, shop).status() == 201 and hand_in(di, id, shop).status() == 201
  })
}

test "two descriptions that arrive at once are compared" with scenarios {
  with_server(() => {
    ann = sign_up("ann")
    id = post(ann).text_at("id")
    helpers = [sign_up("bo"), sign_up("cy")]
    simulate(only: [], () => { _ = tasks.map_index(2, i => describe(helpers[i], id, shop)) })
    expect outline_of(ann, id).contains("Two helpers have seen each of them.")
  })
}
