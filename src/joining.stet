// Makes one box or group of two, when a correction shows that each describer entered the same one.
part of merge

// The position of the node that this one would join, if its correction were agreed now. The answer
// that agrees records which it was, so that no later answer can part them.
pub fn Merged.partner_of(self, at: Size) -> Size? {
  node = @nodes[at]
  :proposed(label) = node.revision else return none
  wanted = Node { ..node.reading, label }
  var namesakes = List<Size>()
  for position, other in @nodes {
    if position != at and has_reading(other, wanted, is_same_node) { namesakes.push(position) }
  }

  [only] = namesakes else return none
  match (node.source, @nodes[only].source) {
    (:only_first(_), :only_second(_)) | (:only_second(_), :only_first(_)) => only
    else => none
  }
}

// Two nodes' positions in their descriptions, and the correction that joined them.
data Join { first: Size, second: Size, reading: Node, question: Text }

fn Testimony.join_by(self, node: Item<Node>) -> Join? {
  if node.revision is not :corrected(_) { return none }
  partner = try correction_of(node.question, @answers)?.agreement?.joins
  (first, second) = match node.source {
    :only_first(own) => (own, partner)
    :only_second(own) => (partner, own)
    :both(_, _) => panic("a node that both describers entered joins no other")
  }

  Join { first, second, reading: node.reading, question: node.question }
}

// A joined node takes the place of the first describer's, as a matched one does.
fn Testimony.with_joins(self, take apart: List<Item<Node>>) -> List<Item<Node>> {
  claim every side: Side, at: Size { count_from(result, side, at) == count_from(apart, side, at) }
  claim if apart.all(node => @is_faithful_node(node)) {
    result.all(node => @is_faithful_node(node))
  }

  joins = apart.filter_map(node => @join_by(node))
  var nodes = apart
  for join in joins {
    invariant every side: Side, at: Size {
      count_from(nodes, side, at) == count_from(old apart, side, at)
    }

    invariant if (old apart).all(node => @is_faithful_node(node)) {
      nodes.all(node => @is_faithful_node(node))
    }

    ours = find_lone(nodes, :only_first(join.first), join.reading.kind)
    theirs = find_lone(nodes, :only_second(join.second), join.reading.kind)
    nodes[ours] = Item {
      source: :both(join.first, join.second),
      reading: join.reading,
      standing: :confirmed,
      question: join.question,
      revision: :joined(all_labels(nodes[ours]) + all_labels(nodes[theirs])),
    }

    _ = nodes.remove(theirs)
  }

  nodes
}

fn find_lone(nodes: [Item<Node>], source: Pair, kind: NodeKind) -> Size {
  nodes.find_where(node => node.source == source and node.reading.kind == kind)
    else panic("a node is joined once, to one of its kind that only the other describer entered")
}

// One side's links, with any labels that they were corrected to before an end was joined. A later
// correction doesn't count here, or it could change which links are paired.
fn Testimony.relabeled(
  self,
  take moved: List<Link>,
  side: Side,
  nodes: [Item<Node>],
) -> List<Link> {
  claim result.size == moved.size
  claim every at, link in result {
    link == Link { ..moved[at], label: link.label }
      and (link.label == moved[at].label or @was_corrected_to(link.label, side, at))
  }

  var links = moved
  for at in 0..links.size {
    (from, to) = (nodes[links[at].from], nodes[links[at].to])
    if @label_before_join(side, at, from, to) is some(label) { links[at].label = label }
  }

  links
}

fn Testimony.label_before_join(
  self,
  side: Side,
  at: Size,
  from: Item<Node>,
  to: Item<Node>,
) -> Text? {
  claim if result is some(label) { @was_corrected_to(label, side, at) }

  earlier = ids_before_join(from) + ids_before_join(to)
  if earlier.is_empty() { return none }
  for from_id in ids_of(from) {
    for to_id in ids_of(to) {
      if not earlier.has(from_id) and not earlier.has(to_id) { continue }
      correction =
        correction_of(link_id(Pair.only(side, at), from_id, to_id), @answers) else continue
      if correction.agreement is not none { return correction.label }
    }
  }

  none
}

// If a link's two readings were entered alike, and just one was corrected before a join, this is
// its new label.
fn Testimony.correction_for_both(self, link: Item<Link>, nodes: [Item<Node>]) -> Text? {
  claim if result is some(label) {
    link.source is :both(i, j)
      and (@was_corrected_to(label, :first, i) or @was_corrected_to(label, :second, j))
  }

  :both(i, j) = link.source else return none
  (from, to) = (nodes[link.reading.from], nodes[link.reading.to])
  label = match (
    @label_before_join(:first, i, from, to),
    @label_before_join(:second, j, from, to),
  ) {
    (some(only), none) | (none, some(only)) => only
    else => return none
  }

  if labels.key(@first.links[i].label) == labels.key(@second.links[j].label) { label } else { none }
}
