// Turns each open difference into a small question that a helper can answer at a glance.
import json { Json }
import ./description { Link, LinkKind, Node }
import ./disputes { Dispute }
import ./labels
import ./merge {
  Entry, Item, Merged, can_correct_link, can_correct_node, has_reading, is_same_link, is_same_node,
}
import ./verdict { Choice }
import ./wording { ends_phrase, link_phrase, node_names }

pub data Option is Json { answer: Choice, means: Text }

// The hints help to find a box in the picture, where its label alone may not.
pub data Question is Json { id: Text, text: Text, hints: List<Text>, options: List<Option> }

pub fn question_for(dispute: Dispute, merged: Merged) -> Question {
  claim result.id == dispute.id

  names = node_names(merged, :helper)
  (wording, hints) = match dispute.about {
    :node(at) => (node_wording(merged, at), whereabouts(merged, at, none, names))
    :link(at) => (link_wording(merged, at, names), link_hints(merged, at, names))
  }

  unsure = Option { answer: :unsure, means: "I can't tell. Ask someone else." }
  Question { id: dispute.id, text: wording.text, hints, options: wording.options + [unsure] }
}

// A question's text, and its options apart from `unsure`.
data Wording { text: Text, options: List<Option> }

fn node_wording(merged: Merged, at: Size) -> Wording {
  node = merged.nodes[at]
  if node.revision is :proposed(label) {
    thing = "the {node.reading.kind.name} {entered_as(node.reading.label, node.rival?.label)}"
    return follow_up(thing, label, set_aside_by_follow_up(:node(at), merged))
  }

  (own, other) = phrases(merged.nodes, at, is_same_node, node_thing)
  difference(own, other, can_correct_node(node))
}

fn link_wording(merged: Merged, at: Size, names: [Text]) -> Wording {
  link = merged.links[at]
  if link.revision is :proposed(label) {
    others = set_aside_by_follow_up(:link(at), merged)
    entered = entered_as(link.reading.label, link.rival?.label)
    return follow_up("the arrow {ends_phrase(link.reading, names)}, {entered},", label, others)
  }

  (own, other) = phrases(merged.links, at, is_same_link, reading => link_thing(reading, names))
  difference(own, other, can_correct_link(link))
}

// How many namesakes the entry's follow-up sets aside, or 0 if it has no follow-up.
pub fn set_aside_by_follow_up(about: Entry, merged: Merged) -> Int {
  match about {
    :node(at) => {
      node = merged.nodes[at]
      :proposed(label) = node.revision else return 0
      if merged.partner_of(at) is not none { return 0 }
      all_others_like(Node { ..node.reading, label }, merged.nodes, at, is_same_node)
    }
    :link(at) => {
      link = merged.links[at]
      :proposed(label) = link.revision else return 0
      all_others_like(Link { ..link.reading, label }, merged.links, at, is_same_link)
    }
  }
}

// Asks about something that only one describer entered, or that they read differently.
fn difference(thing: Text, rival: Text?, can_correct: Bool) -> Wording {
  var options: List<Option> = if rival is some(other) {
    [
      Option { answer: :first, means: "Only {thing}." },
      Option { answer: :second, means: "Only {other}." },
      Option { answer: :both, means: "Both, as two separate things." },
      Option { answer: :neither, means: "Neither of them." },
    ]
  } else {
    [Option { answer: :yes, means: "It does." }, Option { answer: :no, means: "It doesn't." }]
  }

  if can_correct {
    means = "It's there, with another label. Send that as the `label`."
    options.push(Option { answer: :corrected, means })
  }

  alternative = if rival is some(other) { ", or {other}" } else { "" }
  Wording { text: "Does the diagram show {thing}{alternative}?", options }
}

// Asks whether a checker's label is right.
fn follow_up(thing: Str, label: Str, others: Int) -> Wording {
  labeled = if labels.is_blank(label) { "unlabeled" } else { "labeled \"{label}\"" }
  Wording {
    text: "Is {thing} {labeled}{aside(others)}?",
    options: [Option { answer: :yes, means: "It is." }, Option { answer: :no, means: "It isn't." }],
  }
}

fn entered_as(own: Str, rival: Text?) -> Text {
  start = if labels.is_blank(own) { "entered with no label" } else { "entered as \"{own}\"" }
  other = rival else return start
  start + if labels.is_blank(other) { " (or with no label)" } else { " (or \"{other}\")" }
}

fn node_thing(node: Node) -> Text { "a {node.kind.name} labeled \"{node.label}\"" }

fn link_thing(link: Link, names: [Text]) -> Text {
  if link.kind is :arrow { return "an arrow {link_phrase(link, names, :helper)}" }
  "{names[link.from]} directly inside {names[link.to]}"
}

// The words for each reading of the item at this position. They set aside any others like it, so
// that one thing in the picture doesn't confirm two.
fn phrases<T: Copy>(
  items: [Item<T>],
  at: Size,
  is_same: fn(T, T) -> Bool,
  words: fn(T) -> Text,
) -> (Text, Text?) {
  item = items[at]
  own = words(item.reading) + aside(others_like(item.reading, items, at, is_same))
  (own, item.rival.map(rival => words(rival) + aside(others_like(rival, items, at, is_same))))
}

fn aside(count: Int) -> Text {
  if count == 0 { "" } else { " (besides {count.with_noun("other", "others")} like it)" }
}

// How many items may have this reading, apart from the one at this position. Of two open questions
// only the later counts the other, so that one thing in the picture does confirm one.
fn others_like<T: Copy>(reading: T, items: [Item<T>], at: Size, is_same: fn(T, T) -> Bool) -> Int {
  earlier = items[..at].count(other => may_be(other, reading, is_same))
  later = items[at + 1..].count(other => not other.is_open and may_be(other, reading, is_same))
  earlier + later
}

// The same for a checker's label. No other question counts that, so it counts even the later ones.
fn all_others_like<T: Copy>(
  reading: T,
  items: [Item<T>],
  at: Size,
  is_same: fn(T, T) -> Bool,
) -> Int {
  items[..at].count(other => may_be(other, reading, is_same))
    + items[at + 1..].count(other => may_be(other, reading, is_same))
}

// Whether this is one of the item's readings, and no check has gone against it.
fn may_be<T: Copy>(item: Item<T>, reading: T, is_same: fn(T, T) -> Bool) -> Bool {
  not item.standing.has_failed_check() and has_reading(item, reading, is_same)
}

fn link_hints(merged: Merged, at: Size, names: [Text]) -> List<Text> {
  link = merged.links[at].reading
  var hints = List<Text>()
  for end in Set.of([link.from, link.to]) {
    if not namesakes(merged, end).is_empty() { hints.append(whereabouts(merged, end, at, names)) }
  }

  hints
}

// The other nodes that have this one's kind and label.
fn namesakes(merged: Merged, at: Size) -> List<Size> {
  var found = List<Size>()
  for other, node in merged.nodes {
    if other != at and is_same_node(node.reading, merged.nodes[at].reading) { found.push(other) }
  }

  found
}

const links_in_a_hint = 3

// Where a node is, by a few of its links, apart from the one that's being asked about. Each is
// chosen to tell it from the namesakes that the earlier ones would fit too.
fn whereabouts(merged: Merged, at: Size, asked: Size?, names: [Text]) -> List<Text> {
  var hints = List<Text>(), lookalikes = namesakes(merged, at)
  if not lookalikes.is_empty() {
    hints.push("Helpers entered {lookalikes.size + 1} with this label. This one is {names[at]}.")
  }

  var clues = clues_to(merged, at, asked)
  for _ in 0..links_in_a_hint {
    best = clues.find_min_by(clue => {
      left = lookalikes.count(other => clue.fits.has(other))
      (left == lookalikes.size, not clue.is_confirmed, left)
    }) else break

    clue = clues.remove(best)
    lookalikes.retain(other => clue.fits.has(other))
    hints.push("A helper saw {link_thing(clue.link, names)}.")
  }

  hints
}

// One of a node's links, and all the nodes that have a link that looks the same.
data Clue { link: Link, is_confirmed: Bool, fits: Set<Size> }

fn clues_to(merged: Merged, at: Size, asked: Size?) -> List<Clue> {
  var having = Map<Look, Set<Size>>()
  for link in merged.links {
    if link.standing is :ruled_out { continue }
    for end in [link.reading.from, link.reading.to] {
      having.get_or_insert(look(merged, link.reading, end), Set()).add(end)
    }
  }

  var clues = List<Clue>()
  for position, link in merged.links {
    if link.standing is :ruled_out or not link.reading.touches(at) or asked == position { continue }
    fits = having.get(look(merged, link.reading, at)) else panic("it was added above")
    clues.push(Clue { link: link.reading, is_confirmed: link.standing is :confirmed, fits })
  }

  clues
}

// What a helper sees of a link from one of its ends.
data Look { kind: LinkKind, label: Text, is_outward: Bool, far_label: Text }

fn look(merged: Merged, link: Link, end: Size) -> Look {
  is_outward = link.from == end
  far = merged.nodes[if is_outward { link.to } else { link.from }]
  (label, far_label) = (labels.visible(link.label), labels.visible(far.reading.label))
  Look { kind: link.kind, label, is_outward, far_label }
}
