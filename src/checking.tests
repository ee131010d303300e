import random
import ./hearing { Fact, confirmed_facts, told_by }
import ./outline { outline }
import ./sketch { stored }
import ./truthful { phrases_in, shows, true_choice }

// What a describer may enter, and the label that a checker can tell was meant.
table Entered | is_box: Bool | typed: Str | meant: Str {
  ledger      | true         | "Ledger"   | "Ledger"
  legder      | true         | "Legder"   | "Ledger"
  books       | true         | "Books"    | "Ledger"
  ledgers     | true         | "Ledgers"  | "Ledgers"
  reads       | false        | "reads"    | "reads"
  raeds       | false        | "raeds"    | "reads"
  gets        | false        | "gets"     | "reads"
  writes      | false        | "writes"   | "writes"
}

type Entries = List<Entered> where it.size <= 6

fn sketch_of(entries: Entries) -> Text {
  var text = "A; B"
  for at, it in entries {
    text.add(if it.is_box { "; {it.typed}#{at}" } else { "; A > B: {it.typed}" })
  }

  text
}

fn label_in(fact: Fact) -> Text {
  :box(label) | :arrow(_, _, label) = fact else panic("it's a box or an arrow")
  label
}

fn label_offered(phrase: Str) -> Text { label_in(told_by(phrase)[0]) }

// The labels that are really there, and the questions that somebody has corrected.
type Checkers { picture: List<Text>, corrected: Set<Text> = Set() }

// Goes by the question's words alone. No question is corrected twice, so that they come to an end.
fn Checkers.true_answer(edit self, asked: Question) -> NewAnswer {
  question = asked.id
  if asked.text.starts_with("Is the ") {
    label = asked.text.cut_last('"').0.cut_last('"').1 else panic("it ends with a label")
    return NewAnswer {
      question,
      answer: if shows(@picture, "{label}", asked.text) { :yes } else { :no },
    }
  }

  offered = phrases_in(asked.text).map(phrase => label_offered(phrase))
  answer = true_choice(asked.text, phrase => shows(@picture, label_offered(phrase), phrase))
  entry = Entered.all.first_where(it => it.typed == offered[0]) else panic("it was entered")
  is_mislabeled =
    answer is :no | :neither and @picture.has(entry.meant) and not offered.has(entry.meant)
  if is_mislabeled and @corrected.add(question) {
    return NewAnswer { question, answer: :corrected, label: entry.meant }
  }

  NewAnswer { question, answer }
}

test "helpers who hold questions at once settle them all, and confirm no more than is there" (
  bo: Entries,
  cy: Entries,
  seed: u32,
) {
  var rng = random.new(seed), state = stored(sketch_of(bo), sketch_of(cy), open: 0)
  picture = Entered.all
    .filter(it => it.typed == it.meant)
    .flat_map(it => { List.filled(rng.below(3), "{it.meant}") })

  // Each turn, a new helper takes a question, or one of those who hold one answers it.
  var checkers = Checkers { picture }, held = List<(Text, Question)>()
  for turn in 0..400 {
    helper = "helper {turn}"
    if (held.is_empty() or rng.below(3) > 0)
        and give_question(edit state, helper, "d", Moment.epoch()) is some(handed) {
      held.push((helper, handed.question))
    } else if held.is_empty() {
      break
    } else {
      (holder, question) = held.remove(rng.below(held.size))
      take_answer(edit state, holder, "d", checkers.true_answer(question)) catch e {
        // A helper whose answer is refused is told to ask again.
        expect e.status == 409
        if give_question(edit state, holder, "d", Moment.epoch()) is some(handed) {
          held.push((holder, handed.question))
        }
      }
    }
  }

  merged = access.testimony(state, "ann", "d").merge()
  expect open_disputes(merged).is_empty()
  confirmed = confirmed_facts(outline(merged)).map(fact => label_in(fact))
  for entry in Entered.all {
    // If both describers enter too many, nothing could tell.
    by_both = min(bo.count(it => it == entry), cy.count(it => it == entry))
    there = picture.count(label => label == entry.typed)
    expect confirmed.count(label => label == entry.typed) <= max(there, by_both)
  }
}
