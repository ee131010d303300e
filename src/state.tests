// These tests break each rule in `State.rules` on purpose. The routes never do, so nothing else
// would notice if a rule were weakened or removed.

import ./diagram { Hold }

// Returns whether the rules let `user_id` make this edit, starting from a State in which Ann has
// posted the diagram "d".
fn is_allowed(user_id: Str, make_edit: fn(edit State)) -> Bool {
  var before = State {}
  post(edit before, "ann", "d")
  var after = copy before, tx = saved_state.fake_tx(user_id, Moment.epoch())
  make_edit(edit after)
  saved_state.run_rules(before, after, edit tx)
  tx.broken_rule is none
}

fn post(edit state: State, asker: Str, id: Str) {
  state.diagrams.put(id, Diagram {
    asker,
    reference: "wiki",
    question: "Why?",
    urgency: :soon,
    posted_at: Moment.epoch(),
  })
}

test "only its asker posts or deletes a diagram" {
  expect is_allowed("ann", state => state.remove_diagram("d"))
  expect not is_allowed("bo", state => state.remove_diagram("d"))
  expect not is_allowed("bo", state => post(edit state, "ann", "e"))
  expect not is_allowed("bo", state => post(edit state, "bo", "d"))
}

fn set_helpers(edit state: State, describers: [Str], claimants: [Str] = []) {
  _ = state.diagrams.update("d", diagram => {
    diagram.describers = describers.map(helper => "{helper}")
    diagram.claims = claimants.map(helper => Hold { helper, until: Moment.epoch() })
  })
}

test "at most two people describe a diagram, and neither is its asker" {
  expect is_allowed("bo", state => set_helpers(edit state, [], ["bo", "cy"]))
  expect not is_allowed("bo", state => set_helpers(edit state, [], ["bo", "cy", "di"]))
  expect not is_allowed("bo", state => set_helpers(edit state, ["bo"], ["bo"]))
  expect not is_allowed("ann", state => set_helpers(edit state, [], ["ann"]))
}

test "a member has at most 500 diagrams" {
  expect is_allowed("ann", state => for i in 1..500 { post(edit state, "ann", "{i}") })
  expect not is_allowed("ann", state => for i in 1..501 { post(edit state, "ann", "{i}") })
}

test "a removed member's diagrams are deleted, and nobody else's are" {
  var state = State {}, tx = saved_state.fake_tx("ann", Moment.epoch())
  for asker in ["ann", "bo"] { post(edit state, asker, "by {asker}") }
  state.remove_member(edit tx, "ann")
  expect state.diagrams.all().keys() == ["by bo"]
}
