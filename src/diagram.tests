fn stored_with(asked_about: List<Text>) -> DiagramV1 {
  DiagramV1 {
    asker: "ann",
    reference: "wiki",
    question: "Why?",
    urgency: :soon,
    posted_at: Moment.epoch(),
    asked_about,
  }
}

test "a diagram from before she could ask by number keeps the labels that she asked about" {
  expect Diagram.upgrade(stored_with(["app number 2", "d\u{ad}b"])).asked_about
    == [:labeled("app number 2"), :labeled("db")]
}
