// The terms that the claims in priority.stet use. They're written apart from the code that they
// judge.
part of priority

// It's open, the helper hasn't answered it, and nobody else has it, unless their time is up.
spec fn could_be_given(
  dispute: Dispute,
  merged: Merged,
  review: Review,
  helper: Str,
  now: Moment,
) -> Bool {
  answers = review.answers.get(dispute.id) else []
  is_open_dispute(dispute, merged)
    and answers.all(answer => answer.helper != helper)
    and not (review.holds.get(dispute.id) is some(hold)
      and hold.helper != helper
      and now < hold.until)
}

spec fn touches_her_box(
  dispute: Dispute,
  merged: Merged,
  diagram: Diagram,
  review: Review,
) -> Bool {
  any at in 0..merged.nodes.size {
    is_about(dispute.about, at, merged)
      and is_hers(merged.nodes[at], merged, diagram.asked_about, diagram.question, review.her_joins)
  }
}

spec fn touches_latest(dispute: Dispute, merged: Merged, diagram: Diagram) -> Bool {
  any at in 0..merged.nodes.size {
    is_about(dispute.about, at, merged) and is_latest(at, merged, diagram.asked_about)
  }
}

// The entry is that node, or a link that starts or ends there.
spec fn is_about(entry: Entry, node: Int, merged: Merged) -> Bool {
  match entry {
    :node(at) => at == node
    :link(at) =>
      merged.links.get(at) is some(link) and (link.reading.from == node or link.reading.to == node)
  }
}

// She has asked for it by name, or has one of its labels in her posted question.
spec fn is_hers(
  node: Item<Node>,
  merged: Merged,
  asked_about: [Subject],
  question: Text,
  joins: HerJoins,
) -> Bool {
  asked_about.any(subject => is_or_was_meant(node, subject, merged, joins))
    or mentioned(question, all_keys(merged))
      .any(key => is_called(node, key, merged) or was_called(node, key, joins))
}

spec fn is_or_was_meant(
  node: Item<Node>,
  subject: Subject,
  merged: Merged,
  joins: HerJoins,
) -> Bool {
  is_meant(node, subject, merged) or was_meant(node, subject, joins)
}

spec fn was_meant(node: Item<Node>, subject: Subject, joins: HerJoins) -> Bool {
  match subject {
    :labeled(key) => was_called(node, key, joins)
    :numbered(_) => false
    :respelled(keys) => any key in keys { was_called(node, key, joins) }
  }
}

// It was hers by this label when it was joined.
spec fn was_called(node: Item<Node>, key: Text, joins: HerJoins) -> Bool {
  joins.get(key) is some(origins)
    and any origin in origins { node.source.at(origin.side) == some(origin.at) }
}

spec fn is_latest(at: Int, merged: Merged, asked_about: [Subject]) -> Bool {
  asked_about.first() is some(subject) and is_meant_at(at, subject, merged)
}
