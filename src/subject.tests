import ./merge { Testimony }
import ./sketch { answered, sketched }
import ./verdict

// The positions of the nodes that the name stands for, which are in the order of Bo's sketch.
fn found_by(name: Str, testimony: Testimony) -> List<Size> {
  merged = testimony.merge()
  nodes_meant(merged, [find_subject(merged, name) else return []])
}

test "a number goes with the first reading of a label that's in dispute" {
  both = sketched("App#1 > A; App#2 > B", "App > A; Apps > B")
  expect found_by("App number 2", both) == [2]
  expect found_by("Apps number 2", both).is_empty()
}

test "a box and a group that have one label and number are both found" {
  diagram = sketched("Net#1; Net#2; A in Net#3; B in Net#4")
  expect found_by("net number 2", diagram) == [1, 5]
}

test "a label that has quotes or a number of its own can be numbered too" {
  diagram = sketched(`"A"#1; "A"#2; "A"#3; A#1; A#2; B number 1#1; B number 1#2`)
  expect found_by(`"A" number 2`, diagram) == [4]
  expect found_by(`""A"" number 2`, diagram) == [1]
  expect found_by(`"A" number 3`, diagram) == [2]
  expect found_by("B number 1 number 2", diagram) == [6]
}

test "a name that the outline gives wins over a label that a check corrected" {
  both = sketched("App#1 > A; App#2 > B; Cron > C", "App#1 > A; App#2 > B; App number 2 > C")
  expect found_by("App number 2", both) == [4]
  expect found_by("App number 2", answered(both, [:first])) == [2]
}

test "a box that she asked for by number stays hers through the second description and a check" {
  first = "App#1 > A; App#2 > B"
  subject = find_subject(sketched(first).merge(), "App number 2") else panic("it's in the outline")
  both = sketched(first, "Apps > A; App > B")
  for choice in [verdict.Choice.first, :second, :both] {
    merged = answered(both, [choice]).merge()
    expect nodes_meant(merged, [subject]).map(at => merged.nodes[at].source) == [:both(2, 2)]
  }
}
