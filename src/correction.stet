// A label that a checker typed, and whether a second helper has agreed to it.
import ./verdict { Answer }

pub data Correction {
  label: Text,
  follow_up: Text,     // the id of the question that checks it
  agreement: Answer?,  // the yes to that question, once there is one
}

// Each correction has its own follow-up. `at` is its position among the answers to its question.
pub fn follow_up_id(question: Str, at: Size) -> Text { "{question}-correction{at}" }

// The question's latest correction, unless that was turned down. `answers` is by question id.
pub fn correction_of(question: Text, answers: Map<Text, List<Answer>>) -> Correction? {
  claim if result is some(found) and found.agreement is not none {
    is_agreed(question, found.label, answers)
  }

  given = try answers.get(question)
  at = try given.find_last_where(answer => answer.choice is :corrected)
  follow_up = follow_up_id(question, at)
  replies: List<Answer> = answers.get(follow_up) else []
  var correction = Correction { label: given[at].label, follow_up, agreement: none }
  for reply in replies {
    if reply.helper == given[at].helper { continue }
    if reply.choice is :no { return none }
    if reply.choice is :yes {
      correction.agreement = reply
      break
    }
  }

  correction
}

// One helper has answered the question with this label, and another has said yes to that.
pub spec fn is_agreed(question: Text, label: Text, answers: Map<Text, List<Answer>>) -> Bool {
  answers.get(question) is some(given) and any at, typed in given {
    typed.choice is :corrected
      and typed.label == label
      and answers.get(follow_up_id(question, at)) is some(replies)
      and any reply in replies { reply.choice is :yes and reply.helper != typed.helper }
  }
}
