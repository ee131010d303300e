// Tests that a straight quote in any label is given to her as ”, and to a helper as it was typed.
import random
import ./answering { answer_to }
import ./description { Label }
import ./disputes { open_disputes }
import ./explore { Direction }
import ./merge { Testimony }
import ./outline { outline }
import ./questions { question_for }
import ./shared_labels { Arrow, EnteredBy }
import ./sketch { asked, routed, sketched }

type Arrows = List<Arrow> where it.size <= 6

// Each label has this sign in it, whether a describer or a checker typed it.
fn checked(arrows: Arrows, sign: Str, seed: u32) -> Testimony {
  [by_bo, by_cy] = [EnteredBy.bo, :cy].map(helper => {
    var text = "App#1 in Cloud{sign}"
    for at, arrow in arrows.filter(arrow => arrow.by == helper or arrow.by is :both) {
      text.add("; {arrow.from.id} > {arrow.to.id}: {sign}{at}")
    }

    text.replace("App", "A{sign}pp").replace("DB", "DB{sign}")
  }) else panic("there are two")

  var testimony = sketched(by_bo, by_cy), rng = random.new(seed)
  for turn in 0..rng.below(5) {
    merged = testimony.merge()
    dispute = rng.choice(open_disputes(merged)) else break
    option = rng.choice(question_for(dispute, merged).options) else panic("a question has options")
    label: Label? = if option.answer is :corrected { "New{sign}{turn}" } else { none }
    testimony.answers.get_or_insert(dispute.id, [])
      .push(answer_to(dispute, merged, "helper {turn}", option.answer, label))
  }

  testimony
}

fn told_to_her(testimony: Testimony) -> List<Text> {
  merged = testimony.merge()
  names = ["A”pp", "A”pps", "DB”", `"A”pp" number 2`, "Cloud”"]
  var told: List<Text> = [outline(merged)]
  for from in names {
    told.push(asked(merged, from, Direction.all) else "refused")
    for to in names { told.push(routed(merged, from, to) else "refused") }
  }

  told
}

fn told_to_helpers(testimony: Testimony) -> List<Text> {
  merged = testimony.merge()
  open_disputes(merged).flat_map(dispute => {
    question = question_for(dispute, merged)
    [question.text] + question.hints + question.options.map(option => option.means)
  })
}

test "she's told the same as if each straight quote had been typed curly, and helpers aren't" (
  arrows: Arrows,
  seed: u32,
) {
  (straight, curly) = (checked(arrows, "\"", seed), checked(arrows, "”", seed))
  expect told_to_her(straight) == told_to_her(curly)
  expect told_to_helpers(straight) == told_to_helpers(curly).map(text => text.replace("”", "\""))
}
