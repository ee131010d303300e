fn read(text: Str) -> Description { json.decode<Transcript>(text).to_description() }

// Returns the field that the transcript is refused for.
fn fault_in(text: Str) -> Text {
  transcript = json.try_decode<Transcript>(text) else panic("the test's JSON is wrong")
  _ = transcript.to_description() catch e { return error.field_of(e) }
  "nothing"
}

test "boxes and groups become nodes, and arrows and memberships become links" {
  boxes = `[{"label":"Web\napp"},{"label":"Worker","id":"w1","group":"cloud"}]`
  arrows = `[{"from":"web app","to":"w1","label":" jobs "},{"from":"w1","to":"Cloud"}]`
  description = read(`{"groups":[{"label":"Cloud"}],"boxes":` + boxes + `,"arrows":` + arrows + "}")

  expect description.nodes == [
    Node { kind: :box, label: "Web app" },
    Node { kind: :box, label: "Worker" },
    Node { kind: :group, label: "Cloud" },
  ]

  expect description.links == [
    Link { kind: :inside, from: 1, to: 2 },
    Link { kind: :arrow, from: 0, to: 1, label: "jobs" },
    Link { kind: :arrow, from: 1, to: 2 },
  ]
}

test "boxes can share a label if they have their own ids" {
  expect fault_in(`{"boxes":[{"label":"A"},{"label":"a"}]}`) == "boxes[1]"
  expect fault_in(`{"boxes":[{"label":"A"}],"groups":[{"label":"A"}]}`) == "groups[0]"
  expect fault_in(`{"boxes":[{"label":"A"},{"label":"A","id":"2"}]}`) == "nothing"
}

test "a transcript that makes no sense is refused, with the field at fault" {
  expect fault_in(`{"boxes":[{"label":" \t"}]}`) == "boxes[0].label"
  expect fault_in(`{"boxes":[{"label":"A"}],"arrows":[{"from":"A","to":"B"}]}`) == "arrows[0].to"
  expect fault_in(`{"boxes":[{"label":"A"}],"arrows":[{"from":"B","to":"A"}]}`) == "arrows[0].from"
  expect fault_in(`{"boxes":[{"label":"A","group":"G"}]}`) == "boxes[0].group"
  expect fault_in(`{"boxes":[{"label":"A","group":"B"},{"label":"B"}]}`) == "boxes[0].group"
  expect json.try_decode<Transcript>(`{"boxes":[]}`) is none
}

test "groups can be nested, but not in a circle" {
  start = `{"boxes":[{"label":"A"}],"groups":`
  expect fault_in(start + `[{"label":"G","group":"H"},{"label":"H"}]}`) == "nothing"
  expect fault_in(start + `[{"label":"G","group":"G"}]}`) == "groups"
  expect fault_in(start + `[{"label":"G","group":"H"},{"label":"H","group":"G"}]}`) == "groups"
}
