// Generated diagrams whose boxes share labels, and whose questions get any answers at all.
import ./disputes { open_disputes }
import ./merge { Testimony }
import ./questions { question_for }
import ./sketch { answered, sketched }

// "Apps" is near enough to "App" to be offered as another reading of it.
pub table Box | id: Str {
  app1        | "App#1"
  app2        | "App#2"
  app3        | "App#3"
  apps        | "Apps"
  db1         | "DB#1"
  db2         | "DB#2"
}

pub type EnteredBy = bo | cy | both
pub data Arrow { from: Box, to: Box, by: EnteredBy }

// Each of `picks` chooses among the options of the first open question that settle it.
pub data Picture { arrows: List<Arrow>, groups: List<Box>, picks: List<u8> }

pub fn sketch_by(helper: EnteredBy, arrows: [Arrow]) -> Text {
  var text = "Title"
  for arrow in arrows {
    if arrow.by == helper or arrow.by is :both { text.add("; {arrow.from.id} > {arrow.to.id}") }
  }

  text
}

pub fn Picture.checked(self) -> Testimony {
  groups = @groups.first_items(2).map(group => "; Title in {group.id}").join("")
  var testimony = sketched(sketch_by(:bo, @arrows) + groups, sketch_by(:cy, @arrows) + groups)
  for pick in @picks {
    merged = testimony.merge()
    dispute = open_disputes(merged).first() else break
    options = question_for(dispute, merged).options
      .filter(option => option.answer is not :corrected | :unsure)
    testimony = answered(testimony, [options[pick % options.size].answer])
  }

  testimony
}
