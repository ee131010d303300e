// The terms that the claims in merge.stet use. They're written apart from the code that they judge.
part of merge

pub spec fn are_parallel(a: Link, b: Link) -> Bool {
  a.kind == b.kind and ((a.from == b.from and a.to == b.to) or (a.from == b.to and a.to == b.from))
}

pub spec fn is_no_surer_than_ends(link: Item<Link>, nodes: [Item<Node>]) -> Bool {
  nodes.get(link.reading.from) is some(from)
    and nodes.get(link.reading.to) is some(to)
    and (link.standing is not :confirmed
      or (from.standing is :confirmed and to.standing is :confirmed))
    and (link.standing is :ruled_out
      or (from.standing is not :ruled_out and to.standing is not :ruled_out))
}

pub spec fn Testimony.is_sole(self) -> Bool {
  @describers.second is none
    and @second.nodes.is_empty()
    and @second.links.is_empty()
    and @answers.is_empty()
}

spec fn Testimony.asks_if_undecided<T>(self, item: Item<T>) -> Bool {
  is_undecided = item.standing is :seen_once | :read_differently
  item.is_open == is_undecided or (is_undecided and @describers.second is none)
}

spec fn Testimony.is_kept_unless_denied<T>(self, item: Item<T>) -> Bool {
  if item.standing is :seen_once { return item.rival is none }
  has_lost_rival =
    item.rival is not none and item.standing is not :read_differently | :misread_by_both
  answers = @answers.get(item.question) else []
  (item.standing is not :ruled_out and not has_lost_rival)
    or answers.any(answer => answer.choice is :no | :first | :second | :neither)
}

// If an arrow has a reading that her outline doesn't give, it points the same way as the one that
// it does give, and has nearly its label.
spec fn hides_only_a_slip(link: Item<Link>) -> Bool {
  lost = link.rival else return true
  link.reading.kind is not :arrow
    or link.standing is :read_differently | :misread_by_both
    or (lost.from == link.reading.from
      and lost.to == link.reading.to
      and labels.is_near(
        labels.key(link.reading.label).char_list(),
        labels.key(lost.label).char_list(),
      ))
}

// An item that both describers entered isn't ruled out, and loses a reading only on these terms.
spec fn replaces_only_if<T: Copy + Owned>(
  item: Item<T>,
  can_replace: pure fn(T, T) -> Bool,
) -> Bool {
  if item.standing is :ruled_out { return item.source is not :both(_, _) }
  lost = item.rival else return true
  item.standing is :read_differently | :misread_by_both or can_replace(item.reading, lost)
}

spec fn has_end_ruled_out(link: Link, nodes: [Item<Node>]) -> Bool {
  nodes.get(link.from)?.standing is some(:ruled_out)
    or nodes.get(link.to)?.standing is some(:ruled_out)
}

spec fn Testimony.is_node_as_entered(self, node: Item<Node>) -> Bool {
  by_first = @entered_node(:first, node.source, node.reading)
  by_second = @entered_node(:second, node.source, node.reading)
  if node.rival is some(rival) {
    (by_first and @entered_node(:second, node.source, rival))
      or (by_second and @entered_node(:first, node.source, rival))
  } else {
    by_first == (node.source.at(:first) is not none)
      and by_second == (node.source.at(:second) is not none)
  }
}

spec fn Testimony.is_link_as_entered(self, link: Item<Link>, nodes: [Item<Node>]) -> Bool {
  by_first = @entered_link(:first, link.source, link.reading, nodes)
  by_second = @entered_link(:second, link.source, link.reading, nodes)
  if link.rival is some(rival) {
    (by_first and @entered_link(:second, link.source, rival, nodes))
      or (by_second and @entered_link(:first, link.source, rival, nodes))
  } else {
    by_first == (link.source.at(:first) is not none)
      and by_second == (link.source.at(:second) is not none)
  }
}

// How many of the items stand for the one at this position of that side's description.
pub spec fn count_from<T>(items: [Item<T>], side: Side, at: Size) -> Int {
  items.count(item => item.source.at(side) == some(at))
}

spec fn Testimony.is_seen_by_two(self, question: Text, by_first: Bool, by_second: Bool) -> Bool {
  answers = @answers.get(question) else []
  (by_first and by_second)
    or (by_first and has_witness(:first, @describers, answers))
    or (by_second and has_witness(:second, @describers, answers))
}

// That side's helper entered this very node, at the position that `source` gives.
spec fn Testimony.entered_node(self, side: Side, source: Pair, node: Node) -> Bool {
  own_nodes = if side is :first { @first.nodes } else { @second.nodes }
  source.at(side) is some(at)
    and own_nodes.get(at) is some(own)
    and own.kind == node.kind
    and are_alike(own.label, node.label)
}

// The same for a link, whose label may also be one that two helpers have corrected theirs to.
spec fn Testimony.entered_link(
  self,
  side: Side,
  source: Pair,
  link: Link,
  nodes: [Item<Node>],
) -> Bool {
  own_links = if side is :first { @first.links } else { @second.links }
  source.at(side) is some(at)
    and own_links.get(at) is some(own)
    and has_its_ends(link, own, side, nodes)
    and (are_alike(own.label, link.label) or any label: Text {
      @was_corrected_to(label, side, at) and are_alike(label, link.label)
    })
}

// The link is of that kind, and its ends stand for the ends that were entered.
spec fn has_its_ends(link: Link, own: Link, side: Side, nodes: [Item<Node>]) -> Bool {
  own.kind == link.kind
    and stands_for(nodes, link.from, side, own.from)
    and stands_for(nodes, link.to, side, own.to)
}

// Two helpers agreed on this label, in a question about just that side's link at this position.
spec fn Testimony.was_corrected_to(self, label: Text, side: Side, at: Size) -> Bool {
  any from: Text, to: Text {
    is_agreed(link_id(Pair.only(side, at), from, to), label, @answers)
  }
}

// Two helpers have agreed on its label, and it's otherwise as it was entered.
spec fn Testimony.is_corrected_node(self, node: Item<Node>) -> Bool {
  node.rival is none
    and is_agreed(node.question, node.reading.label, @answers)
    and has_its_kind(node, :first, @first)
    and has_its_kind(node, :second, @second)
}

spec fn has_its_kind(node: Item<Node>, side: Side, description: Description) -> Bool {
  at = node.source.at(side) else return true
  description.nodes.get(at) is some(own) and own.kind == node.reading.kind
}

// The same for a link. They may have agreed before it was paired with another.
spec fn Testimony.is_corrected_link(self, link: Item<Link>, nodes: [Item<Node>]) -> Bool {
  label = link.reading.label
  link.rival is none
    and (is_agreed(link.question, label, @answers)
      or (link.source is :both(i, j)
        and (@was_corrected_to(label, :first, i) or @was_corrected_to(label, :second, j))))
    and keeps_ends(link, :first, @first, nodes)
    and keeps_ends(link, :second, @second, nodes)
}

spec fn keeps_ends(
  link: Item<Link>,
  side: Side,
  description: Description,
  nodes: [Item<Node>],
) -> Bool {
  at = link.source.at(side) else return true
  description.links.get(at) is some(own) and has_its_ends(link.reading, own, side, nodes)
}

spec fn stands_for(nodes: [Item<Node>], position: Size, side: Side, own: Size) -> Bool {
  nodes.get(position) is some(node) and node.source.at(side) == some(own)
}

spec fn are_alike(a: Text, b: Text) -> Bool { a == b or labels.key(a) == labels.key(b) }

// The item's readings are the ones that were entered, and it's confirmed only with a second
// witness.
spec fn Testimony.is_sound<T: Copy + Owned>(
  self,
  item: Item<T>,
  first: [T],
  second: [T],
  is_same: pure fn(T, T) -> Bool,
) -> Bool {
  answers = @answers.get(item.question) else []
  may_be_ours = item.standing is not :confirmed or has_witness(:first, @describers, answers)
  may_be_theirs = item.standing is not :confirmed or has_witness(:second, @describers, answers)
  match item.source {
    :only_first(i) =>
      i < first.size and identical(item.reading, first[i]) and item.rival is none and may_be_ours
    :only_second(j) => j < second.size
      and identical(item.reading, second[j])
      and item.rival is none
      and may_be_theirs
    :both(i, j) => i < first.size
      and j < second.size
      and if item.rival is some(rival) {
        (identical(item.reading, first[i]) and identical(rival, second[j]) and may_be_ours)
          or (identical(item.reading, second[j]) and identical(rival, first[i]) and may_be_theirs)
      } else {
        identical(item.reading, first[i]) and is_same(first[i], second[j])
      }
  }
}

// All that has to stay true of a node, as others are joined.
spec fn Testimony.is_faithful_node(self, node: Item<Node>) -> Bool {
  is_as_matched = node.revision is :unrevised | :proposed(_)
    and @node_pairing.allows(node.source)
    and @is_sound(node, @first.nodes, @second.nodes, is_same_node)
  (is_as_matched or (@is_corrected_node(node) and not node.is_open))
    and @asks_if_undecided(node)
    and @is_kept_unless_denied(node)
    and not (node.source is :both(_, _) and node.standing is :ruled_out)
}

// The same for a link, apart from what its ends do to its standing.
spec fn Testimony.is_faithful_link(self, link: Item<Link>, nodes: [Item<Node>]) -> Bool {
  is_as_paired = @is_link_as_entered(link, nodes)
    and (link.standing is not :confirmed
      or @is_seen_by_two(
        link.question,
        @entered_link(:first, link.source, link.reading, nodes),
        @entered_link(:second, link.source, link.reading, nodes),
      ))

  (is_as_paired or (@is_corrected_link(link, nodes) and not link.is_open))
    and @asks_if_undecided(link)
    and @is_kept_unless_denied(link)
    and hides_only_a_slip(link)
    and if link.rival is some(rival) { are_parallel(link.reading, rival) } else { true }
}
