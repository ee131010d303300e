// Helpers that read the program's text as a person would. They share no code with the program.
import ./explore { Direction }

pub const no_route = "No route leads that way."
pub const failed_route = "No route was found, except by an arrow that failed its check."

const last_heading = "Entered by one helper, but not found when it was checked:\n"

// An outline, or an answer for one direction, up to the heading of what wasn't found.
pub fn standing_part(text: Str) -> Str { text.cut_text(last_heading).0 }

// What comes after that heading, if it's there.
pub fn last_section(text: Str) -> Str? { text.cut_text(last_heading).1 }

pub fn lines_with(text: Str, label: Str) -> List<Str> {
  text.lines().filter(line => line.contains(label))
}

pub fn is_confirmed(line: Str) -> Bool { not line.trim().starts_with("Unconfirmed: ") }

// One thing that a viewer sees, by the labels that they'd give it.
pub type Fact =
  | box(Text)
  | group(Text)
  | inside(Text, Text)
  | arrow(Text, Text, Text)  // from, to and label

// The fact with one label in place of another.
pub fn Fact.renamed(self, was: Str, now: Str) -> Fact {
  match self {
    :box(label) => :box(label.replace(was, now))
    :group(label) => :group(label.replace(was, now))
    :inside(member, group) => :inside(member.replace(was, now), group.replace(was, now))
    :arrow(from, to, label) => :arrow(from.replace(was, now), to.replace(was, now), label)
  }
}

// The facts that a line or a phrase tells of: one for each reading that it gives.
pub fn told_by(line: Str) -> List<Fact> {
  if line.cut_text(" The other helper has it as: ") is (ours, some(theirs)) {
    return told_by(ours) + told_by(theirs)
  }

  // Each name is a list of labels, which has two for `"Redis" (or "Reddis")`.
  pieces = line.split('"').list()
  var names = List<List<Text>>()
  for at in 1..pieces.size by 2 {
    if not pieces[at - 1].starts_with(" (or ") { names.push([]) }
    names[names.size - 1].push(pieces[at])
  }

  if line.contains(" to itself") { return names[0].map(end => :arrow(end, end, names[1][0])) }
  if line.contains("from ") and names.size == 3 {
    return names[0].flat_map(from => names[1].map(to => Fact.arrow(from, to, names[2][0])))
  }

  if line.contains(" inside group ") {
    return names[0].flat_map(member => names[1].map(group => Fact.inside(member, group)))
  }

  [labels] = names else return []
  labels.map(label => if line.contains("group ") { :group(label) } else { :box(label) })
}

test "a line is read as the facts that it tells of" {
  expect told_by(`Unconfirmed: The group "A" (or "B").`) == [:group("A"), :group("B")]
  expect told_by(`  "A" is inside group "G".`) == [:inside("A", "G")]
  expect told_by(`Arrow from "A" to itself, labeled "x".`) == [:arrow("A", "A", "x")]
  expect told_by(`an arrow from "A" to group "G" (or "H"), labeled "x"`)
    == [:arrow("A", "G", "x"), :arrow("A", "H", "x")]
  expect told_by("Boxes, each with the arrows that leave it:").is_empty()
}

pub fn confirmed_facts(text: Str) -> List<Fact> {
  text.lines().filter(line => is_confirmed(line)).flat_map(line => told_by(line))
}

// The name in a line about a box or a group, as in `"App" (or "Apps") number 2`.
pub fn name_in(line: Str) -> Str? {
  sentence = line.trim_prefix("Unconfirmed: ").cut('.').0
  sentence.strip_prefix("Box ") else sentence.strip_prefix("The ")
}

pub fn names_in(text: Str) -> List<Str> { text.lines().filter_map(line => name_in(line)) }

pub fn arrows_in(text: Str) -> List<Text> {
  lines_with(text, "Arrow from").map(line => bare_sentence(line))
}

// A line without its indent, or the remark that only an outline adds.
pub fn bare_sentence(line: Str) -> Text {
  line.trim().replace(" It leads back to an earlier box.", "")
}

// The name of the box that a line's arrow leads from, or to.
pub fn end_of(line: Str, direction: Direction) -> Str? {
  ends = try line.cut_text("Arrow from ").1
  (from, to) = ends.cut(',').0.cut_text(" to ")
  if direction is :from or to == "itself" { from } else { to }
}
