// Turns each open difference into a small question that a helper can answer at a glance.
import json { Json }
import ./description { Link }
import ./merge { Entry, Item, Merged, is_same_link, is_same_node }
import ./verdict { Choice }
import ./wording { link_phrase, node_names }

// A difference that's still open, and the id of its question.
pub data Dispute { id: Text, about: Entry }

pub fn open_disputes(merged: Merged) -> List<Dispute> {
  claim every dispute: Dispute { result.has(dispute) == is_open_dispute(dispute, merged) }

  var disputes = List<Dispute>()
  for at, node in merged.nodes {
    if node.is_open {
      disputes.push(Dispute { id: node.question, about: :node(at) })
    }
  }

  for at, link in merged.links {
    if link.is_open {
      disputes.push(Dispute { id: link.question, about: :link(at) })
    }
  }

  disputes
}

pub spec fn is_open_dispute(dispute: Dispute, merged: Merged) -> Bool {
  match dispute.about {
    :node(at) => merged.nodes.get(at) is some(node) and node.is_open and node.question == dispute.id
    :link(at) => merged.links.get(at) is some(link) and link.is_open and link.question == dispute.id
  }
}

pub data Option is Json { answer: Choice, means: Text }

// The hints help to find a box in the picture, where its label alone may not.
pub data Question is Json { id: Text, text: Text, hints: List<Text>, options: List<Option> }

pub fn question_for(dispute: Dispute, merged: Merged) -> Question {
  claim result.id == dispute.id

  names = node_names(merged)
  (thing, rival, hints) = match dispute.about {
    :node(at) => {
      node = merged.nodes[at]
      kind = node.reading.kind.name
      rival = node.rival.map(other => "a {kind} labeled \"{other.label}\"")
      ("a {kind} labeled \"{node.reading.label}\"", rival, node_hints(merged, at, names))
    }
    :link(at) => {
      link = merged.links[at]
      rival = link.rival.map(other => link_thing(other, names))
      (link_thing(link.reading, names), rival, link_hints(merged, at, names))
    }
  }

  var options: List<Option> = if rival is some(other) {
    [
      Option { answer: :first, means: "Only {thing}." },
      Option { answer: :second, means: "Only {other}." },
      Option { answer: :both, means: "Both, as two separate things." },
      Option { answer: :neither, means: "Neither of them." },
    ]
  } else {
    [Option { answer: :yes, means: "It does." }, Option { answer: :no, means: "It doesn't." }]
  }

  options.push(Option { answer: :unsure, means: "I can't tell. Ask someone else." })
  alternative = if rival is some(other) { ", or {other}" } else { "" }
  Question { id: dispute.id, text: "Does the diagram show {thing}{alternative}?", hints, options }
}

fn link_thing(link: Link, names: [Text]) -> Text {
  if link.kind is :arrow { return "an arrow {link_phrase(link, names)}" }
  "{names[link.from]} directly inside {names[link.to]}"
}

fn node_hints(merged: Merged, at: Size, names: [Text]) -> List<Text> {
  var hints = whereabouts(merged, at, none, names)
  rival = merged.nodes[at].rival else return hints
  if merged.nodes.count(node => may_be(node, rival, is_same_node)) > 1 {
    hints.push(
      "Helpers entered another {rival.kind.name} labeled \"{rival.label}\". This isn't that one."
    )
  }

  hints
}

fn link_hints(merged: Merged, at: Size, names: [Text]) -> List<Text> {
  link = merged.links[at].reading
  var hints = List<Text>()
  if merged.links[at].rival is some(rival) {
    for reading in [link, rival] {
      count = count_with(merged, at, reading)
      phrase = link_phrase(reading, names)
      if count > 1 {
        hints.push("An arrow {phrase}, would make {count} such arrows.")
      }
    }
  } else {
    count = count_with(merged, at, link)
    if count > 1 { hints.push("That would make {count} such arrows.") }
  }

  for end in Set.of([link.from, link.to]) {
    if namesakes(merged, end) > 1 { hints.append(whereabouts(merged, end, at, names)) }
  }

  hints
}

// How many arrows like this reading there would be, if the link at this position were one. Of two
// open questions only the later counts the other, so that one arrow in the picture confirms one.
fn count_with(merged: Merged, at: Size, reading: Link) -> Int {
  earlier = merged.links[..at].count(other => may_be(other, reading, is_same_link))
  later = merged.links[at + 1..].count(other => {
    not other.is_open and may_be(other, reading, is_same_link)
  })

  earlier + later + 1
}

// Whether this is one of the item's readings, and no check has gone against it.
fn may_be<T: Copy>(item: Item<T>, reading: T, is_same: fn(T, T) -> Bool) -> Bool {
  if item.standing is :ruled_out | :misread_by_both { return false }
  is_same(item.reading, reading) or (item.live_rival() is some(rival) and is_same(rival, reading))
}

fn is_standing(link: Item<Link>) -> Bool { link.standing is not :ruled_out }

// How many nodes have this one's kind and label, counting itself.
fn namesakes(merged: Merged, at: Size) -> Int {
  merged.nodes.count(other => is_same_node(other.reading, merged.nodes[at].reading))
}

const links_in_a_hint = 3

// Where a node is, by a few of its links, apart from the one that's being asked about.
fn whereabouts(merged: Merged, at: Size, asked: Size?, names: [Text]) -> List<Text> {
  var hints = List<Text>(), own_links = List<Item<Link>>()
  count = namesakes(merged, at)
  if count > 1 {
    hints.push("Helpers entered {count} with this label. This one is {names[at]}.")
  }

  for position, link in merged.links {
    if link.reading.joins(at) and is_standing(link) and asked != position { own_links.push(link) }
  }

  own_links.sort_by(link => link.standing is not :confirmed)
  for link in own_links.first_items(links_in_a_hint) {
    hints.push("A helper saw {link_thing(link.reading, names)}.")
  }

  hints
}
