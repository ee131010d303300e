// The terms that the claims in merge.stet use. They're written apart from the code that they judge.
part of merge

pub spec fn are_parallel(a: Link, b: Link) -> Bool {
  a.kind == b.kind and ((a.from == b.from and a.to == b.to) or (a.from == b.to and a.to == b.from))
}

pub spec fn is_no_surer_than_ends(link: Item<Link>, nodes: [Item<Node>]) -> Bool {
  nodes.get(link.reading.from) is some(from)
    and nodes.get(link.reading.to) is some(to)
    and (link.standing is not :confirmed
      or (from.standing is :confirmed and to.standing is :confirmed))
    and (link.standing is :ruled_out
      or (from.standing is not :ruled_out and to.standing is not :ruled_out))
}

pub spec fn Testimony.is_sole(self) -> Bool {
  @describers.second is none
    and @second.nodes.is_empty()
    and @second.links.is_empty()
    and @answers.is_empty()
}

spec fn Testimony.asks_if_undecided<T>(self, item: Item<T>) -> Bool {
  @describers.second is none or item.is_open == (item.standing is :seen_once | :read_differently)
}

spec fn Testimony.is_kept_unless_denied<T>(self, item: Item<T>) -> Bool {
  has_lost_rival =
    item.rival is not none and item.standing is not :read_differently | :misread_by_both
  answers = @answers.get(item.question) else []
  (item.standing is not :ruled_out and not has_lost_rival)
    or answers.any(answer => answer.choice is :no | :first | :second | :neither)
}

spec fn has_end_ruled_out(link: Link, nodes: [Item<Node>]) -> Bool {
  nodes.get(link.from)?.standing is some(:ruled_out)
    or nodes.get(link.to)?.standing is some(:ruled_out)
}

spec fn Testimony.is_node_as_entered(self, node: Item<Node>) -> Bool {
  by_first = @entered_node(:first, node.source, node.reading)
  by_second = @entered_node(:second, node.source, node.reading)
  if node.rival is some(rival) {
    (by_first and @entered_node(:second, node.source, rival))
      or (by_second and @entered_node(:first, node.source, rival))
  } else {
    by_first == (node.source.at(:first) is not none)
      and by_second == (node.source.at(:second) is not none)
  }
}

spec fn Testimony.is_link_as_entered(self, link: Item<Link>, nodes: [Item<Node>]) -> Bool {
  by_first = @entered_link(:first, link.source, link.reading, nodes)
  by_second = @entered_link(:second, link.source, link.reading, nodes)
  if link.rival is some(rival) {
    (by_first and @entered_link(:second, link.source, rival, nodes))
      or (by_second and @entered_link(:first, link.source, rival, nodes))
  } else {
    by_first == (link.source.at(:first) is not none)
      and by_second == (link.source.at(:second) is not none)
  }
}

// How many of the items stand for the one at this position of that side's description.
pub spec fn count_from<T>(items: [Item<T>], side: Side, at: Size) -> Int {
  items.count(item => item.source.at(side) == some(at))
}

spec fn Testimony.is_seen_by_two(self, question: Text, by_first: Bool, by_second: Bool) -> Bool {
  answers = @answers.get(question) else []
  (by_first and by_second)
    or (by_first and has_witness(:first, @describers, answers))
    or (by_second and has_witness(:second, @describers, answers))
}

// That side's helper entered this very node, at the position that `source` gives.
spec fn Testimony.entered_node(self, side: Side, source: Pair, node: Node) -> Bool {
  own_nodes = if side is :first { @first.nodes } else { @second.nodes }
  source.at(side) is some(at)
    and own_nodes.get(at) is some(own)
    and own.kind == node.kind
    and are_alike(own.label, node.label)
}

// The same for a link, whose ends have to be the nodes that stand for the ends that they entered.
spec fn Testimony.entered_link(
  self,
  side: Side,
  source: Pair,
  link: Link,
  nodes: [Item<Node>],
) -> Bool {
  own_links = if side is :first { @first.links } else { @second.links }
  source.at(side) is some(at)
    and own_links.get(at) is some(own)
    and own.kind == link.kind
    and are_alike(own.label, link.label)
    and stands_for(nodes, link.from, side, own.from)
    and stands_for(nodes, link.to, side, own.to)
}

spec fn stands_for(nodes: [Item<Node>], position: Size, side: Side, own: Size) -> Bool {
  nodes.get(position) is some(node) and node.source.at(side) == some(own)
}

spec fn are_alike(a: Text, b: Text) -> Bool { a == b or labels.key(a) == labels.key(b) }

// The item's readings are the ones that were entered, and it's confirmed only with a second
// witness.
spec fn Testimony.is_sound<T: Copy + Owned>(
  self,
  item: Item<T>,
  first: [T],
  second: [T],
  is_same: pure fn(T, T) -> Bool,
) -> Bool {
  answers = @answers.get(item.question) else []
  may_be_ours = item.standing is not :confirmed or has_witness(:first, @describers, answers)
  may_be_theirs = item.standing is not :confirmed or has_witness(:second, @describers, answers)
  match item.source {
    :only_first(i) =>
      i < first.size and identical(item.reading, first[i]) and item.rival is none and may_be_ours
    :only_second(j) => j < second.size
      and identical(item.reading, second[j])
      and item.rival is none
      and may_be_theirs
    :both(i, j) => i < first.size
      and j < second.size
      and if item.rival is some(rival) {
        (identical(item.reading, first[i]) and identical(rival, second[j]) and may_be_ours)
          or (identical(item.reading, second[j]) and identical(rival, first[i]) and may_be_theirs)
      } else {
        identical(item.reading, first[i]) and is_same(first[i], second[j])
      }
  }
}

// The node has this label in the outline, as a reading that hasn't lost.
pub spec fn has_label(node: Item<Node>, key: [u8]) -> Bool {
  labels.key(node.reading.label) == key
    or (node.standing is :read_differently | :misread_by_both
      and node.rival is some(rival)
      and labels.key(rival.label) == key)
}

pub spec fn is_proposed(node: Item<Node>, key: [u8]) -> Bool {
  node.revision is :proposed(label) and labels.key(label) == key
}

// The node had this label until a check.
pub spec fn has_lost(node: Item<Node>, key: [u8]) -> Bool {
  (node.standing is not :read_differently | :misread_by_both
      and node.rival is some(rival)
      and labels.key(rival.label) == key)
    or (node.revision is :corrected(former) | :joined(former)
      and former.any(label => labels.key(label) == key))
}

// The node has this label, or a checker says so. Or it has lost it, and no node that stands has it.
pub spec fn is_called(node: Item<Node>, key: [u8], merged: Merged) -> Bool {
  has_label(node, key)
    or is_proposed(node, key)
    or (has_lost(node, key) and not is_in_use(key, merged))
}

spec fn is_in_use(key: [u8], merged: Merged) -> Bool {
  merged.nodes.any(node => node.standing is not :ruled_out and has_label(node, key))
}
