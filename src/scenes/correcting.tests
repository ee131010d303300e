// Scenes of correcting a label, and of the follow-up that checks the correction.
import tasks
import server/scenarios { Reply, TestClient }
import ../hearing { arrows_in, last_section }
import ./setups { Described, about_ledger, sketched_by_two }
import ./steps {
  all_question_texts, answer, answer_about, answer_next, ask, correct_next, next_is_about,
  next_question, open_count, outline_of, queue_of, restart, route_of, sign_up, with_server,
}

fn misspelled_ledger() -> Described {
  sketched_by_two("Web > API: calls; API > Legder: writes", "Web > API: calls")
}

fn options_of(handed: Reply) -> List<Text> {
  count = handed.int_at("question.options.size")
  List.filled_by(count, at => handed.text_at("question.options.{at}.answer"))
}

// The picture has just one, so that's all that a truthful helper sees.
fn answer_for_one(helper: TestClient, id: Str, handed: Reply) -> Reply {
  answer(helper, id, handed, if handed.contains("besides") { "no" } else { "yes" })
}

test "a checker types the right label, and another helper agrees to it" with scenarios {
  with_server(() => {
    Described { id, ann, cy, .. } = misspelled_ledger()
    di = sign_up("di")
    expect options_of(next_question(di, id)) == ["yes", "no", "corrected", "unsure"]
    correct_next(di, id, "Ledger")
    expect open_count(ann, id) == 2
    expect outline_of(ann, id).ends_with("""
      Box "API".
        Unconfirmed: Arrow from "API" to "Legder", labeled "writes".
      Unconfirmed: Box "Legder". A checker reads its label as "Ledger".

      """)

    restart()
    answer_about(cy, id, about_ledger, "yes")
    about_arrow = `Does the diagram show an arrow from "API" to "Ledger", labeled "writes"?`
    answer_about(cy, id, about_arrow, "yes")
    for name in ["Ledger", "Legder"] {
      expect ask(ann, id, name).body == """
        Box "Ledger".
        1 arrow leads to it:
          Arrow from "API" to "Ledger", labeled "writes".
        Farther back: "Web".
        No arrows lead from it.

        """
    }
  })
}

test "a corrector never gets the follow-up, and after no the question is open again"
    with scenarios {
  with_server(() => {
    Described { id, ann, cy, .. } = misspelled_ledger()
    (di, earlier) = (sign_up("di"), outline_of(ann, id))
    correct_next(di, id, "Ledger")
    expect next_is_about(di, id, "an arrow")
    answer_next(di, id, "unsure")
    expect next_question(di, id).status() == 204 and queue_of(di).is_empty()

    answer_about(cy, id, about_ledger, "no")
    expect outline_of(ann, id) == earlier and ask(ann, id, "Ledger").status() == 404
    expect next_question(di, id).status() == 204 and queue_of(di).is_empty()
    answer_about(sign_up("eve"), id, `Does the diagram show a box labeled "Legder"?`, "unsure")
  })
}

test "a helper who has answered a question can get its follow-up, but only once" with scenarios {
  with_server(() => {
    Described { id, ann, bo, .. } = sketched_by_two("A; Legder", "A")
    answer_next(bo, id, "yes")
    expect queue_of(bo).is_empty()
    correct_next(sign_up("di"), id, " Ledger\n")
    expect queue_of(bo) == [id]
    handed = next_question(bo, id)
    expect answer(bo, id, handed, "corrected", "Ledgers").text_at("field") == "answer"
    answer_about(bo, id, about_ledger, "unsure")
    expect next_question(bo, id).status() == 204 and open_count(ann, id) == 1
  })
}

test "a bad correction is refused, and leaves the question with the helper" with scenarios {
  with_server(() => {
    Described { id, ann, bo, .. } = sketched_by_two("App > Postgress: sql", "App > Postgrse: sql")
    di = sign_up("di")
    handed = next_question(di, id)
    refusals = [
      answer(di, id, handed, "corrected"),
      answer(di, id, handed, "corrected", " POSTGRSE "),
      answer(di, id, handed, "corrected", "postgress"),
      answer(di, id, handed, "corrected", "\u{200b}"),
      answer(di, id, handed, "corrected", "é".repeat(201)),
      answer(di, id, handed, "first", "Postgres"),
      answer(di, id, handed, "unsure", ""),
    ]

    for refused in refusals {
      expect refused.status() == 400 and refused.text_at("field") == "label"
    }

    expect answer(di, id, handed, "corrected", "Postgres").status() == 204
    answer_next(bo, id, "yes")
    expect open_count(ann, id) == 0
    expect outline_of(ann, id).ends_with("""
      Box "App".
        Arrow from "App" to "Postgres", labeled "sql".
      Box "Postgres".

      """)
  })
}

test "a box that's corrected to the label of one that both entered is numbered" with scenarios {
  with_server(() => {
    Described { id, ann, .. } = sketched_by_two("Web > App; Ap", "Web > App")
    correct_next(sign_up("di"), id, "App")
    text = `Is the box entered as "Ap" labeled "App" (besides 1 other like it)?`
    answer_about(sign_up("eve"), id, text, "yes")
    expect outline_of(ann, id).ends_with("""
      Box "Web".
        Arrow from "Web" to "App" number 1, with no label.
      Box "App" number 1.
      Box "App" number 2.

      """)
  })
}

test "an arrow's label is corrected, even to none" with scenarios {
  (label, waiting, agreed) = each(
    ("reads", `A checker reads its label as "reads".`, `labeled "reads"`),
    ("", "A checker reads it as having no label.", "with no label"),
    ("\u{200b}", "A checker reads it as having no label.", "with no label"),
  )

  with_server(() => {
    Described { id, ann, .. } = sketched_by_two("A > B: reeds", "A > B: raeds")
    correct_next(sign_up("di"), id, label)
    readings = `  Unconfirmed: Arrow from "A" to "B", labeled "reeds". `
      + `The other helper has it as: from "A" to "B", labeled "raeds". `
    expect outline_of(ann, id).lines().has(readings + waiting)
    answer_next(sign_up("eve"), id, "yes")
    expect outline_of(ann, id).lines().has("  Arrow from \"A\" to \"B\", {agreed}.")
  })
}

test "an arrow isn't corrected if its direction is in dispute, or to the none that it has"
    with scenarios {
  (second, label, field) = each(("B > A: raeds", "reads", "answer"), ("A > B", " ", "label"))
  with_server(() => {
    Described { id, .. } = sketched_by_two("A > B: reeds", second)
    di = sign_up("di")
    handed = next_question(di, id)
    expect options_of(handed).has("corrected") == (field == "label")
    refused = answer(di, id, handed, "corrected", label)
    expect refused.status() == 400 and refused.text_at("field") == field
  })
}

test "an arrow that was ruled out under the wrong label is asked about afresh" with scenarios {
  choice = each("no", "yes")
  with_server(() => {
    Described { id, ann, .. } = misspelled_ledger()
    di = sign_up("di")
    expect ask(ann, id, "API").status() == 200
    expect next_is_about(di, id, "an arrow")
    answer_next(di, id, choice)
    correct_next(di, id, "Ledger")
    answer_about(sign_up("eve"), id, about_ledger, "yes")

    arrow = `Arrow from "API" to "Ledger", labeled "writes".`
    line = if choice == "yes" { arrow } else { "Unconfirmed: {arrow}" }
    expect outline_of(ann, id).ends_with("Box \"API\".\n  {line}\nBox \"Ledger\".\n")
    expect open_count(ann, id) == Int(choice == "no")
    if choice == "no" {
      expect queue_of(di) == [id] and next_is_about(di, id, `to "Ledger"`)
    }
  })
}

test "an arrow that's ruled out with its box still ends with its checker's label" with scenarios {
  with_server(() => {
    Described { id, ann, .. } = sketched_by_two("API > Ghost: reeds", "API")
    di = sign_up("di")
    answer_next(di, id, "unsure")
    correct_next(di, id, "reads")
    expect route_of(ann, id, "API", "Ghost")
      == `Unconfirmed: "API" leads to "Ghost" in 1 step: by "reeds" to "Ghost".`

    answer_about(sign_up("eve"), id, `Does the diagram show a box labeled "Ghost"?`, "no")
    expect open_count(ann, id) == 0
    expect last_section(outline_of(ann, id)) == """
      Unconfirmed: Arrow from "API" to "Ghost", labeled "reeds". A checker reads its label as "reads".
      Unconfirmed: Box "Ghost".

      """
  })
}

test "a corrected arrow is asked about as it was entered, if its end proves to be two boxes"
    with scenarios {
  with_server(() => {
    Described { id, ann, .. } = sketched_by_two("API > Redis: reeds", "API; Reddis")
    (di, eve) = (sign_up("di"), sign_up("eve"))
    answer_next(di, id, "unsure")
    correct_next(di, id, "reads")
    answer_next(eve, id, "unsure")
    answer_next(eve, id, "yes")
    [arrow] = arrows_in(outline_of(ann, id)) else panic("there isn't just one")
    expect arrow.ends_with(`labeled "reads". One of its ends is in doubt.`)

    answer_next(sign_up("fay"), id, "both")
    expect open_count(ann, id) == 1
    expect all_question_texts(di, id)
      == [`Does the diagram show an arrow from "API" to "Redis", labeled "reeds"?`]
  })
}

test "two helpers who hold follow-ups at once confirm one thing once" with scenarios {
  (by_bo, by_cy, label, line) = each(
    (
      "API > DB: SELECT",
      "API > DB: INSERT; API > DB: SELECT ordres",
      "SELECT orders",
      `Arrow from "API" to "DB", labeled "SELECT orders".`,
    ),
    ("API; Legder; Ledgr", "API", "Ledger", `Box "Ledger".`),
  )

  (first, is_restarted) = (each(0, 1), each(false, true))
  with_server(() => {
    Described { id, ann, .. } = sketched_by_two(by_bo, by_cy)
    di = sign_up("di")
    for _ in 0..2 { correct_next(di, id, label) }
    helpers = [sign_up("eve"), sign_up("fay")]
    handed = helpers.map(helper => next_question(helper, id))
    if is_restarted { restart() }

    for at in [first, 1 - first] { _ = answer_for_one(helpers[at], id, handed[at]) }
    text = outline_of(ann, id)
    expect text.count(line) == 1 and not text.contains("Unconfirmed: {line}")
    expect not text.contains(" number ")
  })
}

test "a yes to a follow-up that has gained a namesake is refused, and it's asked anew"
    with scenarios {
  with_server(() => {
    Described { id, ann, .. } = sketched_by_two("API; Legder; Ledgr", "API")
    di = sign_up("di")
    for _ in 0..2 { correct_next(di, id, "Ledger") }
    helpers = [sign_up("eve"), sign_up("fay")]
    handed = helpers.map(helper => next_question(helper, id))
    replies =
      simulate(only: [], () => tasks.map_index(2, i => answer(helpers[i], id, handed[i], "yes")))
    expect replies.map(reply => reply.status()).sorted() == [204, 409]

    // This picture does have two.
    late = Int(replies[1].status() == 409)
    expect replies[late].text_at("error") == "outdated"
    again = next_question(helpers[late], id)
    expect again.text_at("question.text").ends_with(`"Ledger" (besides 1 other like it)?`)
    restart()
    expect answer(helpers[late], id, again, "yes").status() == 204
    expect outline_of(ann, id).ends_with("Box \"Ledger\" number 1.\nBox \"Ledger\" number 2.\n")
  })
}
