// These tests break each rule in `State.rules` on purpose. The routes never do, so nothing else
// would notice if a rule were weakened or removed.

import ./description { Node }
import ./diagram { Hold }
import ./pairing { Pairing }
import ./sketch { anns_diagram }
import ./verdict { Answer }

// Returns whether the rules let `user_id` make this edit, starting from a State in which Ann has
// posted the diagram "d".
fn is_allowed(user_id: Str, make_edit: fn(edit State)) -> Bool {
  is_allowed_from(with_diagram(), user_id, make_edit)
}

fn with_diagram() -> State {
  var state = State {}
  post(edit state, "ann", "d")
  state
}

fn is_allowed_from(before: State, user_id: Str, make_edit: fn(edit State)) -> Bool {
  var after = copy before, tx = saved_state.fake_tx(user_id, Moment.epoch())
  make_edit(edit after)
  saved_state.run_rules(before, after, edit tx)
  tx.broken_rule is none
}

fn post(edit state: State, asker: Str, id: Str) {
  state.diagrams.put(id, Diagram { ..anns_diagram(), asker })
}

test "only its asker posts or deletes a diagram" {
  expect is_allowed("ann", state => state.remove_diagram("d"))
  expect not is_allowed("bo", state => state.remove_diagram("d"))
  expect not is_allowed("bo", state => post(edit state, "ann", "e"))
  expect not is_allowed("bo", state => post(edit state, "bo", "d"))
}

fn set_helpers(edit state: State, describers: [Str], claimants: [Str] = []) {
  _ = state.diagrams.update("d", diagram => {
    diagram.describers = describers.map(helper => "{helper}")
    diagram.claims = claimants.map(helper => Hold { helper, until: Moment.epoch() })
  })
}

test "at most two people describe a diagram, and neither is its asker" {
  expect is_allowed("bo", state => set_helpers(edit state, [], ["bo", "cy"]))
  expect not is_allowed("bo", state => set_helpers(edit state, [], ["bo", "cy", "di"]))
  expect not is_allowed("bo", state => set_helpers(edit state, ["bo"], ["bo"]))
  expect not is_allowed("ann", state => set_helpers(edit state, [], ["ann"]))
}

fn describe(edit state: State, helper: Str, label: Str = "API", owner: Str = "ann") {
  set_helpers(edit state, [helper])
  description = Description { nodes: [Node { kind: :box, label }], links: [] }
  state.descriptions.put(("d", 0), Private(owner, description))
}

test "a description comes from its describer, and belongs to the asker" {
  expect is_allowed("bo", state => describe(edit state, "bo"))
  expect not is_allowed("cy", state => describe(edit state, "bo"))
  expect not is_allowed("bo", state => describe(edit state, "bo", owner: "bo"))
  expect not is_allowed("bo", state => set_helpers(edit state, ["bo"]))
}

test "a description is kept as it is, and goes with its diagram" {
  var before = with_diagram()
  describe(edit before, "bo")
  expect not is_allowed_from(before, "bo", state => describe(edit state, "bo", "Cache"))
  expect not is_allowed_from(before, "bo", state => state.descriptions.remove(("d", 0)))
  expect not is_allowed_from(before, "ann", state => state.diagrams.remove("d"))
  expect is_allowed_from(before, "ann", state => state.remove_diagram("d"))
}

// Bo and Cy have both described it.
fn with_review() -> State {
  var state = with_diagram()
  describe(edit state, "bo")
  add_second(edit state, ["bo", "cy"])
  state.reviews.put("d", Review { node_pairing: Pairing(1, 1) })
  state
}

fn add_second(edit state: State, describers: [Str]) {
  set_helpers(edit state, describers)
  state.descriptions.put(("d", 1), Private("ann", Description { nodes: [], links: [] }))
}

test "a describer keeps their place, so they can't become a witness to their own work" {
  expect not is_allowed_from(with_review(), "bo", state => set_helpers(edit state, ["di", "cy"]))
  expect not is_allowed_from(with_review(), "bo", state => set_helpers(edit state, ["cy", "bo"]))
}

test "the second description is someone else's, and comes with a review whose matching is kept" {
  var before = with_diagram()
  describe(edit before, "bo")
  (helper, has_review) = (each("bo", "cy", "ann"), each(true, false))
  is_saved = is_allowed_from(before, helper, state => {
    add_second(edit state, ["bo", helper])
    if has_review {
      state.reviews.put("d", Review { node_pairing: Pairing(1, 1) })
    }
  })

  expect is_saved == (helper == "cy" and has_review)
  expect not is_allowed_from(with_review(), "cy", state => {
    _ = state.reviews.update("d", review => review.node_pairing.pair_up(0, 0))
  })
}

test "only its asker changes what she has asked about a diagram" {
  user = each("ann", "bo")
  expect (user == "ann") == is_allowed(user, state => {
    _ = state.diagrams.update("d", diagram => diagram.note_interest(:labeled("api")))
  })

  expect (user == "ann") == is_allowed(user, state => {
    _ = state.diagrams.update("d", diagram => diagram.question = "How?")
  })
}

fn set_answers(edit state: State, helpers: [Str]) {
  var review = Review { node_pairing: Pairing(1, 1) }
  review.answers["q"] = helpers.map(helper => Answer { helper, choice: :yes })
  state.reviews.put("d", review)
}

test "a helper answers once, as themselves, and the answer is kept" {
  var before = with_diagram()
  set_answers(edit before, ["di"])
  expect is_allowed_from(before, "ed", state => set_answers(edit state, ["di", "ed"]))
  expect not is_allowed_from(before, "di", state => set_answers(edit state, ["di", "ed"]))
  expect not is_allowed_from(before, "di", state => set_answers(edit state, ["di", "di"]))
  expect not is_allowed_from(before, "ann", state => set_answers(edit state, ["di", "ann"]))
  expect not is_allowed_from(before, "ed", state => set_answers(edit state, ["ed"]))
  expect not is_allowed_from(before, "di", state => state.reviews.remove("d"))
}

test "a member has at most 500 diagrams" {
  expect is_allowed("ann", state => for i in 1..500 { post(edit state, "ann", "{i}") })
  expect not is_allowed("ann", state => for i in 1..501 { post(edit state, "ann", "{i}") })
}

test "a removed member's diagrams are deleted, and nobody else's are" {
  var state = State {}, tx = saved_state.fake_tx("ann", Moment.epoch())
  for asker in ["ann", "bo"] { post(edit state, asker, "by {asker}") }
  state.remove_member(edit tx, "ann")
  expect state.diagrams.all().keys() == ["by bo"]
}
