import ./explore { Direction }
import ./hearing { arrows_in, end_of, names_in, standing_part }
import ./merge { Testimony }
import ./outline { outline }
import ./shared_labels { Picture }
import ./sketch { answered, asked, proposed, sketched }
import ./verdict

// The positions of the nodes that the name stands for, which are in the order of Bo's sketch.
fn found_by(name: Str, testimony: Testimony) -> List<Size> {
  merged = testimony.merge()
  nodes_meant(merged, [find_subject(merged, name) else return []])
}

test "a number goes with the first reading of a label that's in dispute" {
  both = sketched("App#1 > A; App#2 > B", "App > A; Apps > B")
  expect found_by("App number 2", both) == [2]
  expect found_by("Apps number 2", both).is_empty()
}

test "a box and a group that have one label and number are both found" {
  diagram = sketched("Net#1; Net#2; A in Net#3; B in Net#4")
  expect found_by("net number 2", diagram) == [1, 5]
}

test "a label that has quotes or a number of its own can be numbered too" {
  diagram = sketched(`"A"#1; "A"#2; "A"#3; A#1; A#2; B number 1#1; B number 1#2`)
  expect found_by(`"A" number 2`, diagram) == [4]
  expect found_by(`""A"" number 2`, diagram) == [1]
  expect found_by(`"A" number 3`, diagram) == [2]
  expect found_by("B number 1 number 2", diagram) == [6]
}

test "a name that the outline gives wins over a label that a check corrected" {
  both = sketched("App#1 > A; App#2 > B; Cron > C", "App#1 > A; App#2 > B; App number 2 > C")
  expect found_by("App number 2", both) == [4]
  expect found_by("App number 2", answered(both, [:first])) == [2]
}

test "a box that she asked for by number stays hers through the second description and a check" {
  first = "App#1 > A; App#2 > B"
  subject = find_subject(sketched(first).merge(), "App number 2") else panic("it's in the outline")
  both = sketched(first, "Apps > A; App > B")
  for choice in [verdict.Choice.first, :second, :both] {
    merged = answered(both, [choice]).merge()
    expect nodes_meant(merged, [subject]).map(at => merged.nodes[at].source) == [:both(2, 2)]
  }
}

// The signs in a row of this table sound alike.
table Sign   | spellings: Str {
  apostrophe | "'‘’"
  quote      | "\"“”"
  dash       | "-\u{2010}\u{2011}\u{2012}\u{2013}\u{2014}\u{2015}\u{2212}"
  space      | " "
  backtick   | "`"
}

data Spelled { sign: Sign, pick: u8 }
type Boxes = List<Spelled> where 1 <= it.size <= 6

fn Spelled.label(self) -> Text {
  chars = @sign.spellings.char_list()
  "A{chars[@pick % chars.size]}B"
}

test "a name stands for the boxes that are spelled so, or else for all that sound so" (
  boxes: Boxes,
  typed: Spelled,
) {
  spelled = boxes.map(box => box.label())
  positions: List<Size> = List.filled_by(boxes.size, at => at)
  diagram = sketched(positions.map(at => "{spelled[at]}#{at}").join("; "))
  for number in 0..=3 {
    heard = positions.filter(at => {
      is_numbered = spelled.count(label => label == spelled[at]) > 1
        and spelled[..at + 1].count(label => label == spelled[at]) == number
      boxes[at].sign == typed.sign and (number == 0 or is_numbered)
    })

    exact = heard.filter(at => spelled[at] == typed.label())
    names = if number == 0 {
      [typed.label(), typed.label().lower_ascii()]
    } else {
      ["{typed.label()} number {number}", "\"{typed.label()}\" number {number}"]
    }

    for name in names {
      expect found_by(name, diagram) == if exact.is_empty() { heard } else { exact }
    }

    if number > 0 {
      expect found_by("“{typed.label()}” number {number}", diagram) == heard
    }
  }
}

test "a name that's typed plainly has the same order of choices as any other" {
  // A label wins over a number, and a number over a label that a check corrected.
  both = sketched("A–B#1 > X; A–B#2 > Y; Cron > Z", "A–B#1 > X; A–B#2 > Y; A—B number 2 > Z")
  expect found_by("A-B number 2", both) == [4]
  expect found_by("A-B number 2", answered(both, [:first])) == [2]

  // That label finds its box only if no other has it.
  expect found_by("A-B", answered(sketched("Cron > Z", "A–B > Z"), [:first])) == [0]
  expect found_by("A-B", answered(sketched("Cron > Z; A—B", "A–B > Z; A—B"), [:first])) == [2]

  // A checker's label finds it too.
  expect found_by("A-B", proposed(sketched("A—B; Cron", "A—B"), "A–B")) == [0, 1]
}

// The arrows have no labels, so if one has two readings, they differ in its direction.
fn may_lead(arrow: Str, direction: Direction, names: [Str]) -> Bool {
  Direction.all.any(way => {
    (way == direction or arrow.contains("The other helper"))
      and names.any(name => end_of(arrow, way) == name)
  })
}

test "a label and a number find just what the outline calls so, and that one's arrows" (
  picture: Picture,
) {
  merged = picture.checked().merge()
  text = outline(merged)
  standing = names_in(standing_part(text))
  for label in ["App", "Apps", "DB"] {
    for number in 0..=5 {
      names = names_in(text).filter(name => {
        name.split('"').get(1) == label and name.ends_with(" number {number}")
      })

      for (typed, direction) in [(label, Direction.to), ("\"{label}\"", :from)] {
        answer = asked(merged, "{typed} number {number}", [direction])
        expect (answer is none) == names.is_empty()
        expect names_in(answer else "").sorted() == names.sorted()

        is_found = names.any(name => standing.has(name))
        arrows = arrows_in(text).filter(arrow => is_found and may_lead(arrow, direction, names))
        expect arrows_in(answer else "").sorted() == arrows.sorted()
      }
    }
  }
}
