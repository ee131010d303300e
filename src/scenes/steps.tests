// The steps that scenes are made of. A scene runs the real server on a simulated network, disk and
// clock. A step that returns a reply or a status may be refused, and any other has to succeed.
import json
import server/scenarios { Reply, TestClient, anonymous, as_user, kill, start }
import ../main

pub fn with_server(scenario: fn()) { scenarios.run(main.main, scenario) }

// The server crashes, and starts again on what it had saved.
pub fn restart() {
  kill()
  start([])
}

pub fn sign_up(name: Str) -> TestClient {
  as_user(name).with_login(anonymous().post("/join", "name={name}&password={name}+password", :form))
}

pub fn log_in(name: Str) -> TestClient {
  as_user(name)
    .with_login(anonymous().post("/login", "name={name}&password={name}+password", :form))
}

// What the asker does.

// This names no box.
pub const usual_question = "How does it work?"

pub fn post(asker: TestClient, urgency: Str = "soon", question: Str = usual_question) -> Reply {
  post_reference(asker, "wiki page of {asker.name}", question, urgency)
}

pub fn post_reference(
  asker: TestClient,
  reference: Str,
  question: Str,
  urgency: Str = "soon",
) -> Reply {
  body = json.object().put("reference", reference).put("question", question)
  asker.post("/diagrams", body.put("urgency", urgency).finish())
}

pub fn open_count(asker: TestClient, id: Str) -> Int {
  asker.get("/diagrams/{id}").int_at("open_questions")
}

pub fn outline_of(asker: TestClient, id: Str) -> Text {
  reply = asker.get("/diagrams/{id}/outline")
  expect reply.status() == 200 and reply.header("content-type").starts_with("text/plain")
  reply.body
}

pub fn ask(asker: TestClient, id: Str, box: Str, direction: Str? = none) -> Reply {
  var body = json.object().put("box", box)
  if direction is some(one) { body = body.put("direction", one) }
  asker.post("/diagrams/{id}/ask", body.finish())
}

pub fn ask_route(asker: TestClient, id: Str, from: Str, to: Str) -> Reply {
  asker.post("/diagrams/{id}/route", json.object().put("from", from).put("to", to).finish())
}

// The reply's one line.
pub fn route_of(asker: TestClient, id: Str, from: Str, to: Str) -> Text {
  reply = ask_route(asker, id, from, to)
  expect reply.status() == 200 and reply.header("content-type").starts_with("text/plain")
  expect reply.body.ends_with("\n") and reply.body.count("\n") == 1
  reply.body.trim_suffix("\n")
}

// What a describer does.

pub fn queue_of(helper: TestClient) -> List<Text> { ids_on(helper.get("/queue")) }

pub fn ids_on(page: Reply) -> List<Text> {
  List.filled_by(page.int_at("diagrams.size"), i => page.text_at("diagrams.{i}.id"))
}

pub fn claim_status(helper: TestClient, id: Str) -> Int {
  helper.post("/diagrams/{id}/claim", "").status()
}

pub fn hand_in(helper: TestClient, id: Str, transcript: Str) -> Reply {
  helper.post("/diagrams/{id}/description", transcript)
}

pub fn describe(helper: TestClient, id: Str, transcript: Str) {
  expect claim_status(helper, id) == 200
  expect hand_in(helper, id, transcript).status() == 201
}

// What a checker does.

pub fn next_question(helper: TestClient, id: Str) -> Reply {
  helper.post("/diagrams/{id}/next-question", "")
}

pub fn next_is_about(helper: TestClient, id: Str, label: Str) -> Bool {
  next_question(helper, id).text_at("question.text").contains(label)
}

pub fn answer(
  helper: TestClient,
  id: Str,
  handed: Reply,
  choice: Str,
  label: Text? = none,
) -> Reply {
  var body = json.object().put("question", handed.text_at("question.id")).put("answer", choice)
  if label is some(typed) { body = body.put("label", typed) }
  helper.post("/diagrams/{id}/answers", body.finish())
}

pub fn answer_next(helper: TestClient, id: Str, choice: Str) {
  expect answer(helper, id, next_question(helper, id), choice).status() == 204
}

// Takes the helper's next question, which has to have this text, and answers it.
pub fn answer_about(helper: TestClient, id: Str, text: Str, choice: Str) {
  handed = next_question(helper, id)
  expect handed.text_at("question.text") == text
  expect answer(helper, id, handed, choice).status() == 204
}

pub fn correct_next(helper: TestClient, id: Str, label: Text) {
  expect answer(helper, id, next_question(helper, id), "corrected", label).status() == 204
}

// Takes each question that the helper can be given, without settling any.
pub fn all_questions(helper: TestClient, id: Str) -> List<Reply> {
  var questions = List<Reply>()
  loop {
    handed = next_question(helper, id)
    if handed.status() == 204 { return questions }
    expect answer(helper, id, handed, "unsure").status() == 204
    questions.push(handed)
  }
}

pub fn all_question_texts(helper: TestClient, id: Str) -> List<Text> {
  all_questions(helper, id).map(handed => handed.text_at("question.text"))
}
