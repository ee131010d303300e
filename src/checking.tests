import server/private_rows { Private }
import ./diagram { Diagram }
import ./sketch { sketched }

// A diagram that Bo and Cy have described, and that was stored as having this many open questions.
fn stored(first: Str, second: Str, open: Size) -> State {
  testimony = sketched(first, second)
  var state = State {}
  state.diagrams.put("d", Diagram {
    asker: "ann",
    reference: "wiki",
    question: "Why?",
    urgency: :soon,
    posted_at: Moment.epoch(),
    describers: ["bo", "cy"],
    backlog: Backlog { open },
  })

  state.descriptions.put(("d", 0), Private("ann", testimony.first))
  state.descriptions.put(("d", 1), Private("ann", testimony.second))
  state.reviews.put("d", Review { node_pairing: testimony.node_pairing })
  state
}

test "a diagram leaves the queue if its one question was about an invisible character" {
  pasted = each("API > Ledger\u{200b}: writes", "API > Ledger: wri\u{ad}tes")
  expect corrected_backlogs(stored("API > Ledger: writes", pasted, open: 1)).values()
    == [Backlog {}]
}

test "one that does have a question joins the queue, and is then left alone" {
  (first, second) = ("API > Ledger\u{200b}: writes", "API > Ledger: reads")
  var state = stored(first, second, open: 0)
  for id, backlog in corrected_backlogs(state) { save_backlog(edit state, id, backlog) }
  expect state.diagrams.all_by(it => it.queue).keys() == ["d"]
  expect corrected_backlogs(state).is_empty()
}
