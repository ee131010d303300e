// Tests answers about a box against the outline's text, on drawn diagrams whose boxes share labels,
// and whose questions get any answers at all.
import ./explore { Direction, explore }
import ./merge { Testimony }
import ./outline { outline }
import ./questions { open_disputes, question_for }
import ./sketch { answered, sketched }

// "Apps" is near enough to "App" to be offered as another reading of it.
table Box | id: Str {
  app1    | "App#1"
  app2    | "App#2"
  app3    | "App#3"
  apps    | "Apps"
  db1     | "DB#1"
  db2     | "DB#2"
}

type EnteredBy = bo | cy | both
data Arrow { from: Box, to: Box, by: EnteredBy }

// Each of `picks` chooses among the options of the first open question.
data Picture { arrows: List<Arrow>, picks: List<u8> }

fn Picture.sketch(self, helper: EnteredBy) -> Text {
  var text = "Title"
  for arrow in @arrows {
    if arrow.by == helper or arrow.by is :both { text.add("; {arrow.from.id} > {arrow.to.id}") }
  }

  text
}

fn Picture.checked(self) -> Testimony {
  var testimony = sketched(@sketch(:bo), @sketch(:cy))
  for pick in @picks {
    merged = testimony.merge()
    dispute = open_disputes(merged).first() else break
    options = question_for(dispute, merged).options.filter(option => option.answer is not :unsure)
    testimony = answered(testimony, [options[pick % options.size].answer])
  }

  testimony
}

const last_heading = "Entered by one helper, but not found when it was checked:\n"

// The name of the box that a line's arrow leads from, or to.
fn end_of(line: Str, direction: Direction) -> Str? {
  ends = try line.cut_text("Arrow from ").1
  (from, to) = ends.cut(',').0.cut_text(" to ")
  if direction is :from or to == "itself" { from } else { to }
}

test "an answer ends with the arrows of the outline's last section, and never denies one" (
  picture: Picture,
) {
  merged = picture.checked().merge()
  (standing, last_section) = outline(merged).cut_text(last_heading)
  for label in ["App", "Apps", "DB"].filter(label => standing.contains("\"{label}\"")) {
    for direction in Direction.all {
      unfound = (last_section else "").lines()
        .filter(line => { (end_of(line, direction) else "").contains("\"{label}\"") })

      answer = explore(merged, label, [direction]) else panic("the outline has that label")
      (found, rest) = answer.cut_text(last_heading)
      told = (rest else "").lines().map(line => line.strip_prefix("  ") else "not indented")
      expect told.sorted() == unfound.sorted()
      expect (rest is none) == unfound.is_empty()

      count = found.count("Arrow from")
      heading = match (count, unfound.size) {
        (0, 0) => "No arrows lead"
        (0, _) => "No arrows were found leading"
        else => count.with_noun("arrow leads", "arrows lead")
      }

      expect found.contains("\n{heading} {direction.name} ")
    }
  }
}
