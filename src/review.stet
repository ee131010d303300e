// The questions about a diagram's two descriptions: who has each one, and what was answered.
import ./correction { follow_up_id }
import ./diagram { Backlog, Hold }
import ./pairing { Pairing }
import ./subject { Origin }
import ./verdict { Answer }

const question_lasts = 10m

// The nodes that were hers when they were joined, by the key of the label that she had asked about.
// If another node has that label, it no longer finds them, but they stay hers.
pub type HerJoins = Map<Text, List<Origin>>

// A question that's with one helper. It has a Hold's fields inline, since that's how it's stored.
pub data Handout {
  helper: Text,
  until: Moment,
  set_aside: Int = 0,  // if it's a follow-up, how many namesakes its words set aside
}

fn Handout.hold(self) -> Hold { Hold { helper: @helper, until: @until } }

pub data Review {
  // The nodes are matched once, when the second description comes in. The pairing is stored because
  // finding it is the costly part, and so that a later release can't change what was asked about.
  node_pairing: Pairing,

  // Both are by question id. Answers are in the order that they were given.
  answers: Map<Text, List<Answer>> = Map(),
  holds: Map<Text, Handout> = Map(),

  her_joins: HerJoins = Map(),
}

pub fn Review.answerers(self, question: Str) -> List<Text> {
  answers = @answers.get(question) else return []
  answers.map(answer => answer.helper)
}

pub fn Review.backlog(self, open_questions: [Text]) -> Backlog {
  first = open_questions.first() else return Backlog {}
  answered_all = @answerers(first).filter(helper => {
    open_questions.all(question => @answerers(question).has(helper))
  })

  Backlog { open: open_questions.size, answered_all }
}

// A question is with one helper at a time, and nobody answers it twice.
pub fn Review.is_available(self, question: Str, helper: Str, now: Moment) -> Bool {
  if @answerers(question).has(helper) { return false }
  handout = @holds.get(question) else return true
  not handout.hold().keeps_out(helper, now)
}

// Gives the helper this question in place of any that they had, and returns when that lapses.
pub fn Review.hand_out(
  edit self,
  question: Str,
  helper: Str,
  now: Moment,
  set_aside: Int,
) -> Moment {
  require @is_available(question, helper, now)

  until = now + question_lasts
  @holds.retain((_, hold) => hold.helper != helper)
  @holds[question] = Handout { helper, until, set_aside }
  until
}

pub fn Review.is_held_by(self, question: Str, helper: Str) -> Bool {
  @holds.get(question) is some(hold) and hold.helper == helper
}

// Whether a follow-up that would now set aside this many was handed out with fewer. Other questions
// needn't be checked: a namesake that turns up while one is held has its own question, which sets
// the held one aside.
pub fn Review.is_outdated(self, question: Str, set_aside: Int) -> Bool {
  @holds.get(question) is some(hold) and hold.set_aside < set_aside
}

pub fn Review.add_answer(edit self, question: Str, answer: Answer) {
  require @is_held_by(question, answer.helper)

  _ = @holds.swap_remove(question)
  edit given = @answers.get_or_insert(question, [])
  at = given.size
  given.push(answer)

  // A correction is also its helper's answer to its own follow-up, so they're never given that.
  if answer.choice is :corrected {
    @answers.get_or_insert(follow_up_id(question, at), []).push(answer)
  }
}

// Whether this review has every answer that `earlier` had, and any others are first answers by
// this helper.
pub fn Review.only_adds_answers_by(self, earlier: Review, helper: Str) -> Bool {
  @node_pairing == earlier.node_pairing
    and earlier.answers.all((question, _) => @answers.has(question))
    and @answers.all((question, answers) => {
      kept: List<Answer> = earlier.answers.get(question) else []
      added = answers.last() else return kept.is_empty()
      answers == kept
        or (answers == kept + [added]
          and added.helper == helper
          and not earlier.answerers(question).has(helper))
    })
}
