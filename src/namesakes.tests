// Tests routes and answers about a box against the outline's text, on drawn diagrams whose boxes
// share labels, and whose questions get any answers at all.
import ./explore { Direction }
import ./hearing {
  arrows_in, end_of, failed_route, is_confirmed, last_section, names_in, no_route, standing_part,
}
import ./merge { Testimony }
import ./outline { outline }
import ./questions { open_disputes, question_for }
import ./sketch { answered, asked, routed, sketched }

// "Apps" is near enough to "App" to be offered as another reading of it.
pub table Box | id: Str {
  app1        | "App#1"
  app2        | "App#2"
  app3        | "App#3"
  apps        | "Apps"
  db1         | "DB#1"
  db2         | "DB#2"
}

pub type EnteredBy = bo | cy | both
pub data Arrow { from: Box, to: Box, by: EnteredBy }

// Each of `picks` chooses among the options of the first open question that settle it.
data Picture { arrows: List<Arrow>, groups: List<Box>, picks: List<u8> }

pub fn sketch_by(helper: EnteredBy, arrows: [Arrow]) -> Text {
  var text = "Title"
  for arrow in arrows {
    if arrow.by == helper or arrow.by is :both { text.add("; {arrow.from.id} > {arrow.to.id}") }
  }

  text
}

fn Picture.checked(self) -> Testimony {
  groups = @groups.first_items(2).map(group => "; Title in {group.id}").join("")
  var testimony = sketched(sketch_by(:bo, @arrows) + groups, sketch_by(:cy, @arrows) + groups)
  for pick in @picks {
    merged = testimony.merge()
    dispute = open_disputes(merged).first() else break
    options = question_for(dispute, merged).options
      .filter(option => option.answer is not :corrected | :unsure)
    testimony = answered(testimony, [options[pick % options.size].answer])
  }

  testimony
}

test "an answer ends with the arrows of the outline's last section, and never denies one" (
  picture: Picture,
) {
  merged = picture.checked().merge()
  text = outline(merged)
  for label in ["App", "Apps", "DB"].filter(label => standing_part(text).contains("\"{label}\"")) {
    for direction in Direction.all {
      unfound = (last_section(text) else "").lines()
        .filter(line => { (end_of(line, direction) else "").contains("\"{label}\"") })

      answer = asked(merged, label, [direction]) else panic("the outline has that label")
      (found, rest) = (standing_part(answer), last_section(answer))
      told = (rest else "").lines().map(line => line.strip_prefix("  ") else "not indented")
      expect told.sorted() == unfound.sorted()
      expect (rest is none) == unfound.is_empty()

      count = found.count("Arrow from")
      heading = match (count, unfound.size) {
        (0, 0) => "No arrows lead"
        (0, _) => "No arrows were found leading"
        else => count.with_noun("arrow leads", "arrows lead")
      }

      expect found.contains("\n{heading} {direction.name} ")
    }
  }
}

// The arrows have no labels, so if one has two readings, they differ in its direction.
fn may_lead(arrow: Str, direction: Direction, names: [Str]) -> Bool {
  Direction.all.any(way => {
    (way == direction or arrow.contains("The other helper"))
      and names.any(name => end_of(arrow, way) == name)
  })
}

test "a label and a number find just what the outline calls so, and that one's arrows" (
  picture: Picture,
) {
  merged = picture.checked().merge()
  text = outline(merged)
  standing = names_in(standing_part(text))
  for label in ["App", "Apps", "DB"] {
    for number in 0..=5 {
      names = names_in(text).filter(name => {
        name.split('"').get(1) == label and name.ends_with(" number {number}")
      })

      for (typed, direction) in [(label, Direction.to), ("\"{label}\"", :from)] {
        answer = asked(merged, "{typed} number {number}", [direction])
        expect (answer is none) == names.is_empty()
        expect names_in(answer else "").sorted() == names.sorted()

        is_found = names.any(name => standing.has(name))
        arrows = arrows_in(text).filter(arrow => is_found and may_lead(arrow, direction, names))
        expect arrows_in(answer else "").sorted() == arrows.sorted()
      }
    }
  }
}

// Those of the arrows that can be followed from the one name to the other.
fn arrows_between(arrows: [Text], from: Str, to: Str) -> List<Text> {
  arrows.filter(arrow => {
    ends = (end_of(arrow, :from) else "", end_of(arrow, :to) else "")
    ends == (from, to) or (arrow.contains("The other helper") and ends == (to, from))
  })
}

// Tries one step, then two, and so on.
fn fewest_steps(text: Str, starts: [Str], goals: [Str]) -> Int? {
  (names, arrows) = (names_in(text), arrows_in(text))
  var places = copy starts
  for count in 1..=names.size {
    places = names.filter(to => places.any(from => not arrows_between(arrows, from, to).is_empty()))
    if places.any(place => goals.has(place)) { return count }
  }

  none
}

// The names that the route passes, from its start to its end, and the words that it begins with.
fn read_route(route: Str) -> (List<Str>, Str) {
  (opening, way) = route.trim_prefix("Unconfirmed: ").trim_suffix(".").cut_text(": ")
  steps = (way else "").split_text(", then ")
  ends = steps.map(step => step.trim_prefix("by an unlabeled arrow to "))
  ([opening.cut_text(" leads to ").0] + ends, opening)
}

test "a route is as short as any by arrows that no check rejected, and says if it's unconfirmed" (
  picture: Picture,
) {
  merged = picture.checked().merge()
  standing = standing_part(outline(merged))
    .lines()
    .filter(line => not (line.contains("Arrow from") and line.contains("neither reading right")))
    .join("\n")
  typed = ["App", "Apps", "DB", "App number 1", "App number 2", "DB number 2"]
  answers = typed.map(name => asked(merged, name, []))
  for i, from in typed {
    for j, to in typed {
      route = routed(merged, from, to)
      (some(about_from), some(about_to)) = (answers[i], answers[j]) else {
        expect route is none
        continue
      }

      (starts, goals) = (names_in(about_from), names_in(about_to))
      count = fewest_steps(standing, starts, goals) else {
        has_failed_way = fewest_steps(outline(merged), starts, goals) is not none
        expect route == if has_failed_way { failed_route } else { no_route }
        continue
      }

      text = route else panic("she can ask about both")
      (places, opening) = read_route(text)
      expect places.size == count + 1 and starts.has(places[0]) and goals.has(places[count])
      expect opening == "{places[0]} leads to {places[count]} in {count.with_noun("step")}"

      // Each step is one of these parallel arrows.
      taken =
        List.filled_by(count, at => arrows_between(arrows_in(standing), places[at], places[at + 1]))
      expect taken.all(arrows => not arrows.is_empty())
      expect if is_confirmed(text) {
        taken.all(arrows => arrows.any(arrow => is_confirmed(arrow)))
      } else {
        taken.any(arrows => arrows.any(arrow => not is_confirmed(arrow)))
      }
    }
  }
}
