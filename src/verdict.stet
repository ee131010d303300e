// Decides from the helpers' answers whether something that one describer entered is really there.
import json { Json }
import ./pairing { Side }

// `yes` and `no` answer a question about something that only one describer entered. The next four
// answer one about something that they read differently, and say whose reading is in the diagram.
// `corrected` says that it's there with another label, which is for a follow-up to decide.
pub type Choice = yes | no | first | second | both | neither | corrected | unsure
pub Choice is Json

// Whether someone who gives this answer sees that side's reading. It's none if they can't tell.
pub table sees(choice: Choice, side: Side) -> Bool? {
  :yes or :both         | _       => true
  :first                | :first  => true
  :second               | :second => true
  :unsure or :corrected | _       => none
  _                     | _       => false
}

pub data Answer {
  helper: Text,
  choice: Choice,
  label: Text = "",  // what they typed, if the choice is `corrected`
  // for a yes to a follow-up, any node of the other description that it joined
  joins: Size? = none,
}

// `second` is none while there's only one description.
pub data Describers { first: Text, second: Text? } where second != some(first)

pub fn Describers.of(self, side: Side) -> Text? {
  if side is :first { @first } else { @second }
}

pub type Verdict = seen | not_seen | undecided

// The author of a reading starts out for it, and the other describer against it. Either can change
// their mind by answering. While the two disagree, the first other helper who is sure decides.
pub fn verdict(side: Side, describers: Describers, answers: [Answer]) -> Verdict {
  // Nobody can confirm their own reading.
  claim if result is :seen { has_witness(side, describers, answers) }

  // Nothing is ruled out just because the other describer missed it.
  claim if result is :not_seen {
    answers.any(answer => sees(answer.choice, side) == some(false))
  }

  // A third helper who is sure always ends the dispute.
  claim if answers.any(answer => is_tie_break(answer, describers)) { result is not :undecided }

  other_side: Side = if side is :first { :second } else { :first }
  author_sees = view_of(describers.of(side), side, answers) else true
  other_sees = view_of(describers.of(other_side), side, answers) else false
  is_seen = if author_sees == other_sees {
    author_sees
  } else {
    tie_break =
      answers.first_where(answer => is_tie_break(answer, describers)) else return :undecided
    sees(tie_break.choice, side) == some(true)
  }

  if is_seen { :seen } else { :not_seen }
}

// Someone other than the reading's author has answered that they see it too.
pub spec fn has_witness(side: Side, describers: Describers, answers: [Answer]) -> Bool {
  author = if side is :first { some(describers.first) } else { describers.second }
  any answer in answers {
    some(answer.helper) != author
      and (answer.choice is :yes | :both or answer.choice.name == side.name)
  }
}

fn view_of(helper: Text?, side: Side, answers: [Answer]) -> Bool? {
  answer = try answers.first_where(answer => some(answer.helper) == helper)
  sees(answer.choice, side)
}

fn is_tie_break(answer: Answer, describers: Describers) -> Bool {
  answer.choice is not :unsure | :corrected
    and answer.helper != describers.first
    and some(answer.helper) != describers.second
}
