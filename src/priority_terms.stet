// The terms that the claims in priority.stet use. They're written apart from the code that they
// judge.
part of priority

// It's open, the helper hasn't answered it, and nobody else has it, unless their time is up.
spec fn could_be_given(
  dispute: Dispute,
  merged: Merged,
  review: Review,
  helper: Str,
  now: Moment,
) -> Bool {
  answers = review.answers.get(dispute.id) else []
  is_open_dispute(dispute, merged)
    and answers.all(answer => answer.helper != helper)
    and not (review.holds.get(dispute.id) is some(hold)
      and hold.helper != helper
      and now < hold.until)
}

spec fn touches_her_box(dispute: Dispute, merged: Merged, diagram: Diagram) -> Bool {
  any at in 0..merged.nodes.size {
    is_about(dispute.about, at, merged)
      and is_hers(merged.nodes[at], merged, diagram.asked_about, diagram.question)
  }
}

spec fn touches_latest(dispute: Dispute, merged: Merged, diagram: Diagram) -> Bool {
  any at in 0..merged.nodes.size {
    is_about(dispute.about, at, merged) and is_latest(at, merged, diagram.asked_about)
  }
}

// The entry is that node, or a link that starts or ends there.
spec fn is_about(entry: Entry, node: Int, merged: Merged) -> Bool {
  match entry {
    :node(at) => at == node
    :link(at) =>
      merged.links.get(at) is some(link) and (link.reading.from == node or link.reading.to == node)
  }
}

// She has asked for it by either describer's label, or has one of those in her posted question.
spec fn is_hers(node: Item<Node>, merged: Merged, asked_about: [Text], question: Text) -> Bool {
  asked_about.any(key => is_called(node, key, merged))
    or labels.mentioned(question, merged.all_keys()).any(key => is_called(node, key, merged))
}

spec fn is_latest(at: Int, merged: Merged, asked_about: [Text]) -> Bool {
  asked_about.first() is some(key)
    and merged.nodes.get(at) is some(node)
    and is_called(node, key, merged)
}

spec fn are_latest_first(found: [Size], keys: [List<Text>], asked_about: [Text]) -> Bool {
  every i, at in found {
    every j in 0..i {
      if has_first_key(at, keys, asked_about) { has_first_key(found[j], keys, asked_about) }
    }
  }
}

spec fn has_first_key(at: Size, keys: [List<Text>], asked_about: [Text]) -> Bool {
  asked_about.size > 0 and at < keys.size and keys[at].has(asked_about[0])
}
