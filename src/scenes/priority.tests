// Scenes in which the disputes about her boxes are handed out first.
import json
import server/scenarios { Reply }
import ../drawing { Drawing, Shape }
import ../hearing { name_in }
import ../shared_labels { Arrow, sketch_by }
import ./setups {
  Described, about_db, about_ledger, about_to_join, disputed_shop, sketched_by_two, two_stacks,
  web_to_ledger,
}
import ./steps {
  all_question_texts, all_questions, answer, answer_about, ask, ask_route, correct_next, describe,
  next_is_about, next_question, open_count, outline_of, post, queue_of, restart, sign_up,
  with_server,
}

test "disputes that touch the box she asked about are handed out first" with scenarios {
  with_server(() => {
    Described { id, ann, bo, cy } = disputed_shop("What writes to the ledger?")
    expect next_is_about(bo, id, "Ledger")

    // Bo is moved to the new box's question, which frees his old one.
    expect ask(ann, id, "Cache").status() == 200
    expect next_is_about(bo, id, "Cache") and next_is_about(cy, id, "Ledger")
  })
}

test "the box in her posted question comes first in Hindi and Japanese" with scenarios {
  (question, one, other, order) = each(
    ("मेल किससे जुड़ा है?", "मालिक", "मेल", ["मेल", "Cache", "मालिक"]),
    ("ユーザーDBに書き込むのは?", "DB", "Log", ["DB", "Cache", "Log"]),
    ("ユーザーDBに書き込むのは?", "ユーザー DB", "Log", ["ユーザー DB", "Cache", "Log"]),
  )

  with_server(() => {
    by_bo = "Web > Cache; Web > {one}; Web > {other}"
    Described { id, .. } = sketched_by_two(by_bo, "Web; Cache; {one}; {other}", question)
    expect all_question_texts(sign_up("di"), id) == order.map(
      box => "Does the diagram show an arrow from \"Web\" to \"{box}\", with no label?"
    )
  })
}

test "a checker's label that's in her posted question puts its follow-up first" with scenarios {
  with_server(() => {
    Described { id, .. } =
      sketched_by_two("Web > API; Cache; Legder", "Web > API", "What writes to the ledger?")
    di = sign_up("di")
    answer_about(di, id, `Does the diagram show a box labeled "Cache"?`, "unsure")
    correct_next(di, id, "Ledger")
    expect all_question_texts(sign_up("eve"), id)
      == [about_ledger, `Does the diagram show a box labeled "Cache"?`]
  })
}

test "a numbered box's disputes come before its namesake's, even after a restart" with scenarios {
  (number, other, far_end) = each((1, 2, "EU"), (2, 1, "US"))
  with_server(() => {
    Described { id, ann, .. } = sketched_by_two(two_stacks, "{two_stacks}; App#1 > EU; App#2 > US")
    for name in ["App number {other}", "App", "App number {number}"] {
      expect ask(ann, id, name).status() == 200
    }

    expect ask(ann, id, "App number 3").status() == 404
    restart()
    expect next_is_about(sign_up("di"), id, "to \"{far_end}\"")
  })
}

test "a box keeps its turn when its number changes" with scenarios {
  with_server(() => {
    Described { id, ann, .. } = sketched_by_two(
      "Apps > A; App#1 > B; App#2 > C; App#1 > X; App#2 > Y",
      "App#0 > A; App#1 > B; App#2 > C; X; Y",
    )

    di = sign_up("di")
    about_apps = next_question(di, id)
    expect ask(ann, id, "App number 2").body.contains(`to "Y"`)

    // The box that was read as "Apps" becomes number 1, and hers becomes number 3.
    expect answer(di, id, about_apps, "second").status() == 204
    expect next_is_about(di, id, `from "App" number 3 to "Y"`)
  })
}

test "the disputes of every box that a plain name fits come first, even after a restart"
    with scenarios {
  with_server(() => {
    Described { id, ann, .. } =
      sketched_by_two("Web > Log; Web > A–B; Web > A—B", "Web; Log; A–B; A—B")
    expect ask(ann, id, "a-b").status() == 200
    restart()
    expect all_question_texts(sign_up("di"), id) == ["A–B", "A—B", "Log"].map(
      box => "Does the diagram show an arrow from \"Web\" to \"{box}\", with no label?"
    )
  })
}

test "a route counts as asking about its start and then its end, unless it's refused"
    with scenarios {
  // The second has no route, and still counts.
  (from, to, first, second) = each(("Web", "Ledger", 2, 1), ("Ledger", "Web", 1, 2))
  with_server(() => {
    agreed = "{web_to_ledger}; Jobs; Mail"
    Described { id, ann, .. } =
      sketched_by_two("{agreed}; Jobs > Mail; Web > Jobs; Ledger > Mail", agreed)
    expect ask_route(ann, id, from, to).status() == 200
    expect ask_route(ann, id, "Jobs", "Nowhere").status() == 404
    restart()

    arrows = [`"Jobs" to "Mail"`, `"Web" to "Jobs"`, `"Ledger" to "Mail"`]
    expect all_question_texts(sign_up("di"), id) == [arrows[first], arrows[second], arrows[0]].map(
      ends => "Does the diagram show an arrow from {ends}, with no label?"
    )
  })
}

test "a joined box is hers if either was, even if another has the label that she asked by"
    with scenarios {
  (question, name) =
    each(("Why?", "DB"), ("Why?", "DB number 2"), ("Why?", "Ledger"), ("What's the DB for?", ""))
  with_server(() => {
    Described { id, ann, cy, .. } = about_to_join(question)
    if name != "" { expect ask(ann, id, name).status() == 200 }
    answer_about(cy, id, about_db, "yes")
    restart()
    expect next_is_about(cy, id, "appends")
  })
}

test "it isn't hers if she only asks for the other box's label after the join" with scenarios {
  with_server(() => {
    Described { id, ann, cy, .. } = about_to_join("Why?")
    answer_about(cy, id, about_db, "yes")
    expect ask(ann, id, "DB").body.starts_with("Box \"DB\".\n1 arrow leads to it:")
    expect next_is_about(cy, id, `from "Web" to "Log"`)
  })
}

test "a box that she asked for plainly stays hers through a join" with scenarios {
  with_server(() => {
    Described { id, ann, cy, .. } =
      sketched_by_two("Web > D–B#1; Web > Log; D–B#2 > Log: appends", "Web > D–B; Log; Ledger")
    correct_next(sign_up("di"), id, "Ledger")
    expect ask(ann, id, "D-B").status() == 200
    answer_about(cy, id, `Is the box entered as "D–B" labeled "Ledger"?`, "yes")
    expect next_is_about(cy, id, "appends")
  })
}

type SmallDrawing = Drawing where it.arrows.size <= 12
data Guess { helper: u8, option: u8 }
type Guesses = List<Guess> where it.size <= 8

test "on a drawn diagram, the queue keeps up with the answers, and her box's questions come first" (
  drawing: SmallDrawing,
  guesses: Guesses,
  shape: Shape,
) with scenarios {
  set_time_limit(120s)
  with_server(() => {
    (ann, di) = (sign_up("ann"), sign_up("di"))
    helpers = ["bo", "cy", "ed"].map(name => sign_up(name))
    id = post(ann).text_at("id")
    describe(helpers[0], id, json.encode(drawing.transcript(:bo)))
    describe(helpers[1], id, json.encode(drawing.transcript(:cy)))
    for at, guess in guesses {
      helper = helpers[guess.helper % 3]
      is_queued = queue_of(helper) == [id]
      handed = next_question(helper, id)
      expect handed.status() == if is_queued { 200 } else { 204 }
      if not is_queued { continue }
      option = guess.option % handed.int_at("question.options.size")
      choice = handed.text_at("question.options.{option}.answer")
      label: Text? = if choice == "corrected" { "Label {at}" } else { none }
      expect answer(helper, id, handed, choice, label).status() == 204
    }

    // She has asked about another box before this one.
    _ = ask(ann, id, "Gateway")
    asked = ask(ann, id, shape.right)
    questions = all_question_texts(di, id)
    expect open_count(ann, id) == questions.size
    expect queue_of(di).is_empty()
    if asked.status() == 200 {
      name = "\"{asked.body.split('"').list()[1]}\""
      expect questions.map(text => not text.contains(name)).is_sorted()
    }
  })
}

type FewArrows = List<Arrow> where it.size <= 10

// A question about an arrow names its ends, and one about a numbered box has its name in a hint.
fn touches(handed: Reply, name: Str) -> Bool {
  text = handed.text_at("question.text")
  if text.contains("an arrow") { text.contains(name) } else { handed.contains("one is {name}.") }
}

test "on a drawn diagram, the questions about any box that she asks for by number come first" (
  arrows: FewArrows,
  pick: u8,
) with scenarios {
  set_time_limit(120s)
  with_server(() => {
    Described { id, ann, bo, .. } = sketched_by_two(sketch_by(:bo, arrows), sketch_by(:cy, arrows))
    text = outline_of(ann, id)
    names = text.lines().filter_map(line => name_in(line)).filter(name => name.contains(" number "))
    if names.is_empty() { return }

    name = names[pick % names.size]
    label = name.split('"').list()[1]
    expect ask(ann, id, label).status() == 200
    expect ask(ann, id, "{label} number {name.cut_last(' ').1 else ""}").status() == 200
    expect all_questions(bo, id).map(handed => not touches(handed, name)).is_sorted()
  })
}
