// Scenes in which a correction makes one box of two.
import tasks
import server/scenarios
import ./setups { Described, described_by_two, sketched_by_two }
import ./steps {
  answer, answer_about, correct_next, next_question, open_count, outline_of, restart, sign_up,
  with_server,
}

fn in_a_group(box: Str, group: Str) -> Text {
  transcript = `{"boxes": [{"label": "API"}, {"label": "BOX", "group": "GROUP"}], `
    + `"groups": [{"label": "GROUP"}], "arrows": [{"from": "API", "to": "BOX", "label": "SQL"}]}`
  transcript.replace("BOX", box).replace("GROUP", group)
}

test "corrections join two boxes and two groups, and their arrow is heard once" with scenarios {
  with_server(() => {
    Described { id, ann, .. } = described_by_two(
      in_a_group("Orders DB", "VPC"),
      in_a_group("Orders DB (Postgres)", "Prod VPC"),
    )
    (di, eve) = (sign_up("di"), sign_up("eve"))
    expect open_count(ann, id) == 8
    correct_next(di, id, "Orders DB (Postgres)")
    correct_next(di, id, "Prod VPC")
    expect outline_of(ann, id).contains("It has 3 boxes, 2 groups and 2 arrows.")

    about_box = `Is the box entered as "Orders DB" labeled "Orders DB (Postgres)"?`
    answer_about(eve, id, about_box, "yes")
    answer_about(eve, id, `Is the group entered as "VPC" labeled "Prod VPC"?`, "yes")
    restart()
    expect open_count(ann, id) == 0 and next_question(eve, id).status() == 204
    expect outline_of(ann, id).ends_with("""
      It has 2 boxes, 1 group and 1 arrow. Two helpers have seen each of them.

      Groups, each with what's inside it:
      The group "Prod VPC".
        "Orders DB (Postgres)" is inside group "Prod VPC".

      Boxes, each with the arrows that leave it:
      Box "API".
        Arrow from "API" to "Orders DB (Postgres)", labeled "SQL".
      Box "Orders DB (Postgres)".

      """)
  })
}

test "of two yeses at once that would join the same boxes, one is taken" with scenarios {
  with_server(() => {
    Described { id, ann, bo, cy } = sketched_by_two("Books", "Ledger")
    di = sign_up("di")
    for label in ["Ledger", "Books"] { correct_next(di, id, label) }
    helpers = [bo, cy]
    handed = helpers.map(helper => next_question(helper, id))
    replies =
      simulate(only: [], () => tasks.map_index(2, i => answer(helpers[i], id, handed[i], "yes")))
    expect replies.map(reply => reply.status()).sorted() == [204, 409]

    label = if replies[0].status() == 204 { "Ledger" } else { "Books" }
    expect outline_of(ann, id).ends_with("leave it:\nBox \"{label}\".\n")
      and open_count(ann, id) == 0
  })
}

test "two follow-ups that are held at once can still join their boxes" with scenarios {
  with_server(() => {
    Described { id, ann, bo, cy } = sketched_by_two("Books", "Accounts")
    di = sign_up("di")
    for _ in 0..2 { correct_next(di, id, "Ledger") }
    held = [bo, cy].map(helper => (helper, next_question(helper, id)))
    for (helper, handed) in held { expect answer(helper, id, handed, "yes").status() == 204 }
    expect outline_of(ann, id).ends_with("leave it:\nBox \"Ledger\".\n")
  })
}
