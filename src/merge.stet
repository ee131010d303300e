// Combines the descriptions and the answers into one diagram, whose every part says how sure it is.
part joining, merge_terms, revising

import ./correction { Correction, correction_of, is_agreed }
import ./description { Description, Link, LinkKind, Node, NodeKind }
import ./labels
import ./pairing { Pair, Pairing, Side }
import ./verdict { Answer, Describers, Verdict, has_witness, verdict }

// All that helpers have said about one diagram. `second` is empty until it's handed in.
pub data Testimony {
  first: Description,
  second: Description,
  describers: Describers,
  node_pairing: Pairing,
  answers: Map<Text, List<Answer>>,  // by question id
}

pub fn sole_testimony(describer: Str, first: Description) -> Testimony {
  claim result.is_sole() and result.first == first

  Testimony {
    first,
    second: Description { nodes: [], links: [] },
    describers: Describers { first: describer, second: none },
    node_pairing: Pairing(first.nodes.size, 0),
    answers: Map(),
  }
}

pub type Standing =
  | confirmed
  | seen_once
  | read_differently
  | misread_by_both  // Both saw something here, and a check found neither reading right.
  | ruled_out
  | on_unconfirmed_node  // Two helpers saw this link, but one of its ends is in doubt.

// Whether a check found no reading right. A link also fails along with an end that's ruled out.
pub fn Standing.has_failed_check(self) -> Bool { self is :ruled_out | :misread_by_both }

// What checkers have done to an item's label.
pub type Revision =
  | unrevised
  | proposed(Text)         // One has typed this label, and no second helper has agreed yet.
  | corrected(List<Text>)  // A node keeps its old labels here, so that they still find it.
  | joined(List<Text>)     // This has the old labels of both nodes.

// One node or link of the combined diagram.
pub data Item<T> {
  source: Pair,
  reading: T,
  rival: T? = none,  // the other describer's reading if it differs, even once it has lost
  standing: Standing,
  question: Text,         // the id that answers about it are kept under
  is_open: Bool = false,  // whether that question still needs an answer
  revision: Revision = :unrevised,
}

// The other reading, if it hasn't lost.
pub fn Item.live_rival<T: Copy>(self) -> T? {
  if @standing is :read_differently | :misread_by_both { @rival } else { none }
}

pub fn has_reading<T: Copy>(item: Item<T>, reading: T, is_same: fn(T, T) -> Bool) -> Bool {
  is_same(item.reading, reading) or (item.live_rival() is some(rival) and is_same(rival, reading))
}

// A link's ends are positions in `nodes`.
pub type Merged {
  pub readonly nodes: List<Item<Node>>,
  pub readonly links: List<Item<Link>>,
  pub readonly has_two_descriptions: Bool,
}
  // A link is confirmed only if both of its ends are, and is ruled out if either is.
  claim every link in @links { is_no_surer_than_ends(link, @nodes) }

  // Two readings of a link are of one kind, and are between the same two nodes.
  claim every link in @links {
    if link.rival is some(rival) { are_parallel(link.reading, rival) }
  }

// A position in the combined diagram's nodes or links.
pub type Entry = node(Size) | link(Size)

pub fn Testimony.merge(self) -> Merged {
  // Each link that either helper entered is in exactly one item.
  claim every i in 0..@first.links.size { count_from(result.links, :first, i) == 1 }
  claim every j in 0..@second.links.size { count_from(result.links, :second, j) == 1 }

  // So is each node. An item has at most one from each side, so two that one helper entered are
  // never one.
  claim every i in 0..@node_pairing.of_first.size { count_from(result.nodes, :first, i) == 1 }
  claim every j in 0..@node_pairing.of_second.size { count_from(result.nodes, :second, j) == 1 }

  // Nodes that weren't matched are one only after two helpers have agreed on a correction.
  claim every node in result.nodes {
    @node_pairing.allows(node.source) or @is_corrected_node(node)
  }

  // Until then, an item has what each describer entered, as its reading or its rival, and no other
  // reading.
  claim every node in result.nodes { @is_node_as_entered(node) or @is_corrected_node(node) }
  claim every link in result.links {
    @is_link_as_entered(link, result.nodes) or @is_corrected_link(link, result.nodes)
  }

  // A confirmed box, group, membership or arrow has such a correction, or was entered alike by both
  // helpers, or else was entered by one, and someone else has answered that they see it.
  claim every node in result.nodes {
    if node.standing is :confirmed and not @is_corrected_node(node) {
      @is_seen_by_two(
        node.question,
        @entered_node(:first, node.source, node.reading),
        @entered_node(:second, node.source, node.reading),
      )
    }
  }

  claim every link in result.links {
    if link.standing is :confirmed and not @is_corrected_link(link, result.nodes) {
      @is_seen_by_two(
        link.question,
        @entered_link(:first, link.source, link.reading, result.nodes),
        @entered_link(:second, link.source, link.reading, result.nodes),
      )
    }
  }

  // Nothing is ruled out, and no reading is dropped, until someone has answered that they don't see
  // it, or don't see one of its ends.
  claim every node in result.nodes { @is_kept_unless_denied(node) }
  claim every link in result.links {
    @is_kept_unless_denied(link) or has_end_ruled_out(link.reading, result.nodes)
  }

  // Even then, no reading of an arrow is dropped unless it's a slip of the one that's kept.
  claim every link in result.links { hides_only_a_slip(link) }

  // A single description confirms nothing.
  claim if @is_sole() {
    result.nodes.all(node => node.standing is not :confirmed)
      and result.links.all(link => link.standing is not :confirmed)
  }

  // Once there are two descriptions, each difference is an open question until it's decided.
  claim every node in result.nodes { @asks_if_undecided(node) }
  claim every link in result.links { @asks_if_undecided(link) }

  nodes = @combined_nodes()
  links = @combined_links(nodes).map(link => limited_by_ends(link, nodes))
  Merged { nodes, links, has_two_descriptions: @describers.second is not none }
}

fn Testimony.combined_nodes(self) -> List<Item<Node>> {
  claim every i in 0..@node_pairing.of_first.size { count_from(result, :first, i) == 1 }
  claim every j in 0..@node_pairing.of_second.size { count_from(result, :second, j) == 1 }
  claim every node in result { @is_faithful_node(node) }

  // When a check chooses between two readings of a node, the winner takes the loser's place.
  matched = @items_of(
    @node_pairing,
    @first.nodes,
    @second.nodes,
    is_same_node,
    can_replace: (_, _) => true,
    question_id: (pair, _) => "node-{pair_id(pair)}",
  )

  prove every node in matched { @is_faithful_node(node) }
  revised = matched.map(node => @revised_node(node))
  @with_joins(revised)
}

fn Testimony.combined_links(self, nodes: [Item<Node>]) -> List<Item<Link>> {
  claim every i in 0..@first.links.size { count_from(result, :first, i) == 1 }
  claim every j in 0..@second.links.size { count_from(result, :second, j) == 1 }
  claim every link in result { @is_faithful_link(link, nodes) }

  ours = @relabeled(moved_links(@first, :first, nodes), :first, nodes)
  theirs = @relabeled(moved_links(@second, :second, nodes), :second, nodes)
  end_ids = nodes.map(node => ids_of(node))
  paired = @items_of(
    @pair_links(ours, theirs),
    ours,
    theirs,
    is_same_link,
    can_replace_link,
    (pair, link) => @link_question(pair, end_ids[link.from], end_ids[link.to]),
  )

  prove every link in paired { @is_faithful_link(link, nodes) }
  var revised = List<Item<Link>>()
  for done, link in paired {
    invariant every side: Side, at: Size {
      count_from(revised, side, at) == count_from(paired[..done], side, at)
    }

    invariant every each in revised { @is_faithful_link(each, nodes) }

    revised.push(@revised_link(link, nodes))
  }

  revised
}

pub fn is_same_node(a: Node, b: Node) -> Bool {
  a.kind == b.kind and labels.key(a.label) == labels.key(b.label)
}

pub fn is_same_link(a: Link, b: Link) -> Bool {
  (a.kind, a.from, a.to) == (b.kind, b.from, b.to) and labels.key(a.label) == labels.key(b.label)
}

// An arrow that loses a check may be another one that's really there, so she still hears of it,
// unless it's just a slip of the winner.
fn can_replace_link(winner: Link, loser: Link) -> Bool {
  if winner.kind is :inside { return true }
  (winner.from, winner.to) == (loser.from, loser.to)
    and labels.is_near(labels.key(winner.label).char_list(), labels.key(loser.label).char_list())
}

fn pair_id(pair: Pair) -> Text {
  match pair {
    :only_first(i) => "a{i}"
    :only_second(j) => "b{j}"
    :both(i, j) => "a{i}b{j}"
  }
}

// The description's links, with their ends as positions among the combined nodes.
fn moved_links(description: Description, side: Side, nodes: [Item<Node>]) -> List<Link> {
  claim result.size == description.links.size
  claim every at, link in result {
    own = description.links[at]
    link.kind == own.kind
      and link.label == own.label
      and stands_for(nodes, link.from, side, own.from)
      and stands_for(nodes, link.to, side, own.to)
  }

  var positions = Map<Size, Size>()
  for position, node in nodes {
    invariant every own, found in positions { stands_for(nodes, found, side, own) }

    if node.source.at(side) is some(own) { positions[own] = position }
  }

  description.links.map(link => {
    from = positions.get(link.from) else panic("every node is in an item")
    to = positions.get(link.to) else panic("every node is in an item")
    Link { ..link, from, to }
  })
}

// Pairs links between the same two nodes: first those that agree, or did until a correction, then
// those that differ in just their direction or their label, and last those that differ in both.
fn Testimony.pair_links(self, ours: [Link], theirs: [Link]) -> Pairing {
  claim result.of_first.size == ours.size and result.of_second.size == theirs.size
  claim every i, partner in result.of_first {
    if partner is some(j) { are_parallel(ours[i], theirs[j]) }
  }

  // Making a label's key is the costly part of a merge, so it's done once for all the passes.
  our_keyed = ours.map(link => Link { ..link, label: labels.key(link.label) })
  their_keyed = theirs.map(link => Link { ..link, label: labels.key(link.label) })
  var pairing = Pairing(ours.size, theirs.size)
  pairing.pair_by_key(our_keyed, their_keyed)
  if has_new_label(ours, @first) or has_new_label(theirs, @second) {
    pairing.pair_by_key(keyed_as_entered(ours, @first), keyed_as_entered(theirs, @second))
  }

  for (by_direction, by_label) in [(false, true), (true, false), (false, false)] {
    pairing.pair_by_key(
      our_keyed.map(link => link_key(link, by_direction, by_label)),
      their_keyed.map(link => link_key(link, by_direction, by_label)),
    )
  }

  pairing
}

fn has_new_label(links: [Link], entered: Description) -> Bool {
  any at, link in links { link.label != entered.links[at].label }
}

fn keyed_as_entered(links: [Link], entered: Description) -> List<Link> {
  List.filled_by(links.size, at => Link { ..links[at], label: labels.key(entered.links[at].label) })
}

fn link_key(link: Link, by_direction: Bool, by_label: Bool) -> (LinkKind, Size, Size, Text) {
  is_turned = not by_direction and link.from > link.to
  (from, to) = if is_turned { (link.to, link.from) } else { (link.from, link.to) }
  (link.kind, from, to, if by_label { link.label } else { "" })
}

// A link is no surer than the nodes that it touches.
fn limited_by_ends(take link: Item<Link>, nodes: [Item<Node>]) -> Item<Link> {
  claim result == Item { ..link, standing: result.standing, is_open: result.is_open }
  claim if result.standing is :confirmed { link.standing is :confirmed }
  claim is_no_surer_than_ends(result, nodes)

  ends = [nodes[link.reading.from].standing, nodes[link.reading.to].standing]
  if ends.has(:ruled_out) { return Item { ..link, standing: :ruled_out, is_open: false } }
  if link.standing is :confirmed and ends != [:confirmed, :confirmed] {
    return Item { ..link, standing: :on_unconfirmed_node }
  }

  link
}

fn Testimony.items_of<T: Copy + Owned>(
  self,
  pairing: Pairing,
  first: [T],
  second: [T],
  is_same: pure fn(T, T) -> Bool,
  can_replace: pure fn(T, T) -> Bool,
  question_id: pure fn(Pair, T) -> Text,
) -> List<Item<T>> {
  claim every i in 0..pairing.of_first.size { count_from(result, :first, i) == 1 }
  claim every j in 0..pairing.of_second.size { count_from(result, :second, j) == 1 }
  claim every item in result { pairing.allows(item.source) }
  claim every item in result {
    @is_sound(item, first, second, is_same) and item.revision is :unrevised
  }

  claim every item in result { @asks_if_undecided(item) and @is_kept_unless_denied(item) }
  claim every item in result { replaces_only_if(item, can_replace) }

  pairs = pairing.pairs()
  var items = List<Item<T>>()
  for done, pair in pairs {
    invariant every side: Side, at: Size {
      count_from(items, side, at) == pairs[..done].count(each => each.at(side) == some(at))
    }

    items.append(@items_for(pair, first, second, is_same, can_replace, question_id))
  }

  items
}

fn Testimony.items_for<T: Copy + Owned>(
  self,
  pair: Pair,
  first: [T],
  second: [T],
  is_same: pure fn(T, T) -> Bool,
  can_replace: pure fn(T, T) -> Bool,
  question_id: pure fn(Pair, T) -> Text,
) -> List<Item<T>> {
  claim every side: Side, at: Size {
    count_from(result, side, at) == Int(pair.at(side) == some(at))
  }

  claim every item in result { item.source == pair or item.source is not :both(_, _) }
  claim every item in result {
    @is_sound(item, first, second, is_same) and item.revision is :unrevised
  }

  claim every item in result { @asks_if_undecided(item) and @is_kept_unless_denied(item) }
  claim every item in result { replaces_only_if(item, can_replace) }

  match pair {
    :only_first(i) => [@lone_item(:first, pair, first[i], question_id(pair, first[i]))]
    :only_second(j) => [@lone_item(:second, pair, second[j], question_id(pair, second[j]))]
    :both(i, j) if is_same(first[i], second[j]) => [
      Item {
        source: pair,
        reading: first[i],
        standing: :confirmed,
        question: question_id(pair, first[i]),
      },
    ]
    :both(i, j) => @rival_items(i, j, first[i], second[j], can_replace, question_id(pair, first[i]))
  }
}

fn Testimony.answers_to(self, question: Str) -> List<Answer> { @answers.get(question) else [] }

// Something that only one describer entered.
fn Testimony.lone_item<T: Copy + Owned>(
  self,
  side: Side,
  source: Pair,
  reading: T,
  question: Text,
) -> Item<T> {
  // It's confirmed only once a second helper has seen it.
  claim if result.standing is :confirmed { has_witness(side, @describers, @answers_to(question)) }

  match verdict(side, @describers, @answers_to(question)) {
    :seen => Item { source, reading, standing: :confirmed, question }
    :not_seen => Item { source, reading, standing: :ruled_out, question }
    :undecided => Item {
      source,
      reading,
      standing: :seen_once,
      question,
      is_open: @describers.second is not none,
    }
  }
}

// Something that the describers read differently. It's one item, unless both readings are there, or
// just one is, and `can_replace` says that it can't take the loser's place.
fn Testimony.rival_items<T: Copy + Owned>(
  self,
  i: Size,
  j: Size,
  ours: T,
  theirs: T,
  can_replace: pure fn(T, T) -> Bool,
  question: Text,
) -> List<Item<T>> {
  // A reading is confirmed only once a second helper has seen that reading.
  claim every item in result {
    if item.standing is :confirmed {
      (identical(item.reading, ours) and has_witness(:first, @describers, @answers_to(question)))
        or (identical(item.reading, theirs)
          and has_witness(:second, @describers, @answers_to(question)))
    }
  }

  answers = @answers_to(question)
  as_ours = Item {
    source: :both(i, j),
    reading: ours,
    rival: theirs,
    standing: :confirmed,
    question,
  }

  match (verdict(:first, @describers, answers), verdict(:second, @describers, answers)) {
    (:undecided, _) | (_, :undecided) => [
      Item { ..as_ours, standing: :read_differently, is_open: true },
    ]
    (:not_seen, :not_seen) => [Item { ..as_ours, standing: :misread_by_both }]
    (:seen, :not_seen) if can_replace(ours, theirs) => [as_ours]
    (:not_seen, :seen) if can_replace(theirs, ours) => [
      Item { ..as_ours, reading: theirs, rival: ours },
    ]
    (:seen, _) | (_, :seen) => [
      @lone_item(:first, :only_first(i), ours, question),
      @lone_item(:second, :only_second(j), theirs, question),
    ]
  }
}
