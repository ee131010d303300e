import ./sketch { answered, sketched }

test "an outline follows the flow, and says where a cycle leads back" {
  diagram = "DB > API: rows; API > DB: SQL; Web > API; API > API: retry; API in Cloud; Web > Cloud"
  expect outline(sketched(diagram, diagram).merge()) == """
    It has 3 boxes, 1 group and 5 arrows. Two helpers have seen each of them.

    Groups, each with what's inside it:
    The group "Cloud".
      "API" is inside group "Cloud".

    Boxes, each with the arrows that leave it:
    Box "Web".
      Arrow from "Web" to "API", with no label.
      Arrow from "Web" to group "Cloud", with no label.
    Box "API".
      Arrow from "API" to "DB", labeled "SQL".
      Arrow from "API" to itself, labeled "retry".
    Box "DB".
      Arrow from "DB" to "API", labeled "rows". It leads back to an earlier box.

    """
}

test "one description gives an outline that's all unconfirmed, even of a ring with no way in" {
  expect outline(sketched("W#1 > W#2; W#2 > W#1").merge()) == """
    It has 2 boxes, 0 groups and 2 arrows. Only one helper has described it so far, so all of it is unconfirmed.

    Boxes, each with the arrows that leave it:
    Unconfirmed: Box "W" number 1.
      Unconfirmed: Arrow from "W" number 1 to "W" number 2, with no label.
    Unconfirmed: Box "W" number 2.
      Unconfirmed: Arrow from "W" number 2 to "W" number 1, with no label. It leads back to an earlier box.

    """
}

test "an outline gives both readings of a dispute, and sets apart what's ruled out" {
  both = sketched("Ghost > API; API > Redis; API > DB: SQL", "API > Reddis; DB > API: SQL")
  expect outline(answered(both, [:no]).merge()) == """
    It has 3 boxes, 0 groups and 2 arrows. Two helpers have described it, and 3 details are unconfirmed.

    Boxes, each with the arrows that leave it:
    Box "API".
      Unconfirmed: Arrow from "API" to "Redis" (or "Reddis"), with no label. One of its ends is in doubt.
      Unconfirmed: Arrow from "API" to "DB", labeled "SQL". The other helper has it as: from "DB" to "API", labeled "SQL".
    Unconfirmed: Box "Redis" (or "Reddis").
    Box "DB".

    Entered by one helper, but not found when it was checked:
    Unconfirmed: Box "Ghost".
    Unconfirmed: Arrow from "Ghost" to "API", with no label.

    """
}

test "an arrow is heard once though one helper has its end as a box, and the other as a group" {
  both = sketched("Web > Cloud; API", "Web > Cloud; API in Cloud")
  expect outline(both.merge()).count("Arrow from") == 1
  expect outline(both.merge()).lines().has(`Unconfirmed: Box "Cloud" (or group "Cloud").`)
  expect outline(answered(both, [:second]).merge())
    .lines()
    .has(`  Arrow from "Web" to group "Cloud", with no label.`)
}

table Name | label: Str {
  worker   | "Worker"
  shouted  | "WORKER"
  queue    | "Queue"
}

data Namesake { name: Name, is_group: Bool }

// The claims say that a name has its node's label, and leave its number to this test.
test "no two boxes or groups are called the same, however many share a label" (
  shapes: List<Namesake>,
) {
  nodes = shapes.map(shape => description.Node {
    kind: if shape.is_group { :group } else { :box },
    label: shape.name.label,
  })

  names =
    node_names(merge.sole_testimony("bo", description.Description { nodes, links: [] }).merge())
  expect Set.of(names.map(name => name.lower_ascii())).size == shapes.size
}
