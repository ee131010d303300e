// Scenes of handing out questions about the differences, and of answering them.
import tasks
import server/scenarios { wait }
import ../hearing { failed_route, last_section, standing_part }
import ./setups { Described, disputed_shop, sketched_by_two }
import ./steps {
  answer, answer_next, ask, describe, next_question, open_count, outline_of, post, queue_of,
  route_of, sign_up, with_server,
}

test "a third helper's answers settle the differences" with scenarios {
  with_server(() => {
    Described { id, ann, .. } = disputed_shop()
    di = sign_up("di")
    expect next_question(ann, id).status() == 403

    handed = next_question(di, id)
    expect handed.text_at("question.text").contains(`from "API" to "Cache"`)
    expect answer(di, id, handed, "both").text_at("field") == "answer"
    expect answer(di, id, handed, "yes").status() == 204
    expect answer(di, id, handed, "no").text_at("error") == "not_held"
    answer_next(di, id, "second")
    expect next_question(di, id).status() == 204

    text = outline_of(ann, id)
    expect text.contains("3 arrows. Two helpers have seen each of them.")
    standing = standing_part(text)
    expect standing.contains("reads") and not standing.contains("writes")
    expect last_section(text)
      == `Unconfirmed: Arrow from "API" to "Ledger", labeled "writes".` + "\n"
  })
}

test "a describer can't confirm their own arrow, but the other one can" with scenarios {
  with_server(() => {
    Described { id, ann, bo, cy } = disputed_shop()
    answer_next(bo, id, "yes")
    answer_next(bo, id, "first")
    expect next_question(bo, id).status() == 204
    expect outline_of(ann, id).count("Unconfirmed: ") == 2

    answer_next(cy, id, "yes")
    answer_next(cy, id, "unsure")
    expect outline_of(ann, id).count("Unconfirmed: ") == 1
  })
}

test "an arrow that loses to another is listed as not found" with scenarios {
  with_server(() => {
    Described { id, ann, .. } = sketched_by_two("API > Queue: publishes", "Queue > API: akcs")
    answer_next(sign_up("di"), id, "first")
    expect open_count(ann, id) == 0 and outline_of(ann, id).contains("0 groups and 1 arrow.")
    expect last_section(outline_of(ann, id))
      == `Unconfirmed: Arrow from "Queue" to "API", labeled "akcs".` + "\n"
    expect route_of(ann, id, "Queue", "API") == failed_route
    expect ask(ann, id, "Queue").body == """
      Box "Queue".
      1 arrow leads to it:
        Arrow from "API" to "Queue", labeled "publishes".
      No arrows were found leading from it.
      Entered by one helper, but not found when it was checked:
        Unconfirmed: Arrow from "Queue" to "API", labeled "akcs".

      """
  })
}

test "the loser is left out only if it's a slip that points the same way" with scenarios {
  (second, listed) = each(
    ("A > B: raeds", none),
    ("A > B: deletes", some(`Unconfirmed: Arrow from "A" to "B", labeled "deletes".`)),
    ("B > A: reads", some(`Unconfirmed: Arrow from "B" to "A", labeled "reads".`)),
  )

  with_server(() => {
    Described { id, ann, .. } = sketched_by_two("A > B: reads", second)
    answer_next(sign_up("di"), id, "first")
    expect last_section(outline_of(ann, id)) == listed.map(line => line + "\n")
    expect not outline_of(ann, id).contains("raeds")
  })
}

test "a diagram stays in the queue of each helper who has a question left to answer"
    with scenarios {
  with_server(() => {
    Described { id, ann, bo, cy } = disputed_shop()
    expect queue_of(bo) == [id] and queue_of(ann).is_empty()
    expect open_count(ann, id) == 2

    answer_next(bo, id, "unsure")
    expect queue_of(bo) == [id]
    answer_next(bo, id, "unsure")
    expect queue_of(bo).is_empty() and queue_of(cy) == [id]

    answer_next(cy, id, "yes")
    answer_next(cy, id, "first")
    expect queue_of(sign_up("di")).is_empty()
    expect open_count(ann, id) == 0
  })
}

test "a question is with one helper, until it lapses and another takes it" with scenarios {
  with_server(() => {
    Described { id, bo, cy, .. } = disputed_shop()
    di = sign_up("di")
    (for_bo, for_cy) = (next_question(bo, id), next_question(cy, id))
    expect next_question(bo, id).text_at("question.id") == for_bo.text_at("question.id")
    expect next_question(di, id).status() == 204
    expect answer(di, id, for_bo, "yes").status() == 409

    wait(11m)
    expect next_question(di, id).text_at("question.id") == for_bo.text_at("question.id")
    expect answer(bo, id, for_bo, "no").status() == 409
    expect answer(cy, id, for_cy, "first").status() == 204
  })
}

test "helpers who ask at once get different questions" with scenarios {
  with_server(() => {
    Described { id, bo, cy, .. } = disputed_shop()
    helpers = [bo, cy, sign_up("di")]
    replies = simulate(only: [], () => tasks.map_index(3, i => next_question(helpers[i], id)))
    ids = replies.filter(reply => reply.status() == 200).map(reply => reply.text_at("question.id"))
    expect ids.size == 2 and ids[0] != ids[1]
  })
}

test "a question about an arrow is withdrawn when its box is ruled out" with scenarios {
  with_server(() => {
    (ann, bo, cy) = (sign_up("ann"), sign_up("bo"), sign_up("cy"))
    id = post(ann).text_at("id")
    describe(bo, id, `{"boxes":[{"label":"A"},{"label":"B"}],"arrows":[{"from":"A","to":"B"}]}`)
    expect next_question(cy, id).text_at("error") == "not_compared_yet"
    describe(cy, id, `{"boxes":[{"label":"A"}]}`)

    (about_box, about_arrow) = (next_question(bo, id), next_question(cy, id))
    expect answer(bo, id, about_box, "no").status() == 204
    expect answer(cy, id, about_arrow, "yes").text_at("error") == "not_needed"
  })
}

test "a question that's held goes with its diagram, when that's deleted" with scenarios {
  with_server(() => {
    Described { id, ann, .. } = sketched_by_two("A > B", "A; B")
    di = sign_up("di")
    handed = next_question(di, id)
    expect ann.delete("/diagrams/{id}").status() == 204
    expect answer(di, id, handed, "yes").status() == 404 and queue_of(di).is_empty()
  })
}
