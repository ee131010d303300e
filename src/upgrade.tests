import ./sketch { stored }

test "a diagram leaves the queue if its one question was about an invisible character" {
  pasted = each("API > Ledger\u{200b}: writes", "API > Ledger: wri\u{ad}tes")
  expect recounted_backlogs(stored("API > Ledger: writes", pasted, open: 1)).values()
    == [Backlog {}]
}

test "one that does have a question enters the queue, and is then left alone" {
  (first, second) = ("API > Ledger\u{200b}: writes", "API > Ledger: reads")
  var state = stored(first, second, open: 0)
  for id, backlog in recounted_backlogs(state) { save_backlog(edit state, id, backlog) }
  expect state.diagrams.all_by(it => it.queue).keys() == ["d"]
  expect recounted_backlogs(state).is_empty()
}
