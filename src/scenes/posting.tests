// Scenes of posting, listing and deleting diagrams, and of deleting an account.
import server/scenarios { anonymous, day, wait }
import ./setups { Described, disputed_shop }
import ./steps {
  next_question, outline_of, post, post_reference, queue_of, restart, sign_up, with_server,
}

test "a diagram is posted with its question and urgency" with scenarios {
  with_server(() => {
    ann = sign_up("ann")
    posted = post(ann, "urgent", "What writes to the ledger?")
    expect posted.status() == 201 and posted.text_at("urgency") == "urgent"
    expect posted.text_at("question") == "What writes to the ledger?"

    expect post(ann, "yesterday").status() == 400
    expect post(ann, question: " ").status() == 400
    expect post(anonymous()).status() == 401
  })
}

test "a reference has at most 2,000 bytes, and a question 4,000" with scenarios {
  with_server(() => {
    (ann, reference, question) = (sign_up("ann"), "é".repeat(1_000), "é".repeat(2_000))
    expect post_reference(ann, reference, question).status() == 201

    long_reference = post_reference(ann, reference + "x", question)
    expect long_reference.status() == 400 and long_reference.text_at("field") == "reference"
    long_question = post_reference(ann, reference, question + "x")
    expect long_question.status() == 400 and long_question.text_at("field") == "question"
  })
}

test "a diagram is saved once for each idempotency key, across a crash" with scenarios {
  with_server(() => {
    ann = sign_up("ann").with_header("idempotency-key", "k")
    id = post(ann).text_at("id")
    restart()
    expect post(ann).text_at("id") == id
  })
}

test "an asker lists her diagrams, newest first, and only she can delete one" with scenarios {
  with_server(() => {
    (ann, bo) = (sign_up("ann"), sign_up("bo"))
    older = post(ann).text_at("id")
    newer = post(ann).text_at("id")
    first_page = ann.get("/diagrams?limit=1")
    expect first_page.text_at("diagrams.0.id") == newer
    expect ann.get("/diagrams?from={first_page.text_at("next")}").text_at("diagrams.0.id") == older
    expect bo.get("/diagrams").int_at("diagrams.size") == 0

    expect bo.delete("/diagrams/{older}").status() == 403
    expect bo.get("/diagrams/{older}").status() == 200
    expect ann.delete("/diagrams/{older}").status() == 204
    expect ann.get("/diagrams/{older}").status() == 404
  })
}

test "a helper's work outlasts their account, and an asker's diagrams don't" with scenarios {
  with_server(() => {
    Described { id, ann, bo, cy } = disputed_shop()
    earlier = outline_of(ann, id)
    expect bo.delete("/me").status() == 204
    wait(1m)
    expect outline_of(ann, id) == earlier

    expect ann.delete("/me").status() == 204
    wait(1m)
    expect queue_of(cy).is_empty() and next_question(cy, id).status() == 404
  })
}

test "an old session needs the password to delete the account" with scenarios {
  with_server(() => {
    ann = sign_up("ann")
    wait(day)
    expect ann.delete("/me").status() == 403
    expect ann.call("DELETE", "/me", `{"password":"ann password"}`).status() == 204
  })
}
