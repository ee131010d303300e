import ./verdict { Choice }

// Di has corrected the question "q" to "Ledger", and its follow-up has had these replies.
fn answers_with(replies: [(Str, Choice)]) -> Map<Text, List<Answer>> {
  var answers = Map<Text, List<Answer>>()
  answers["q"] = [Answer { helper: "di", choice: :corrected, label: "Ledger" }]
  answers[follow_up_id("q", 0)] = replies.map(((helper, choice)) => Answer { helper, choice })
  answers
}

fn state_of(answers: Map<Text, List<Answer>>) -> Text {
  correction = correction_of("q", answers) else return "gone"
  "{correction.label}, agreed by {correction.agreement?.helper else "nobody"}"
}

test "a correction waits for another helper who is sure" {
  expect state_of(answers_with([])) == "Ledger, agreed by nobody"
  expect state_of(answers_with([("di", each(:yes, :no)), ("bo", :unsure)]))
    == "Ledger, agreed by nobody"
}

test "the first yes or no decides" {
  expect state_of(answers_with([("cy", :unsure), ("bo", :yes), ("ed", :no)]))
    == "Ledger, agreed by bo"
  expect state_of(answers_with([("bo", :no), ("ed", :yes)])) == "gone"
}

test "a second correction isn't decided by the replies to the first" {
  var answers = answers_with([("bo", :no)])
  answers["q"].push(Answer { helper: "ed", choice: :corrected, label: "Ledger" })
  expect state_of(answers) == "Ledger, agreed by nobody"
}
