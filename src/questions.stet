// Turns each open difference into a small question that a helper can answer at a glance.
import json { Json }
import ./description { Link }
import ./merge { Entry, Item, Merged, is_same_link, is_same_node }
import ./verdict { Choice }
import ./wording { link_phrase, node_names }

// A difference that's still open, and the id of its question.
pub data Dispute { id: Text, about: Entry }

pub fn open_disputes(merged: Merged) -> List<Dispute> {
  var disputes = List<Dispute>()
  for at, node in merged.nodes {
    if node.question is some(id) { disputes.push(Dispute { id, about: :node(at) }) }
  }

  for at, link in merged.links {
    if link.question is some(id) { disputes.push(Dispute { id, about: :link(at) }) }
  }

  disputes
}

pub data Option is Json { answer: Choice, means: Text }

// The hints help to find a box in the picture, where its label alone may not.
pub data Question is Json { id: Text, text: Text, hints: List<Text>, options: List<Option> }

pub fn question_for(dispute: Dispute, merged: Merged) -> Question {
  names = node_names(merged)
  (thing, rival, hints) = match dispute.about {
    :node(at) => {
      node = merged.nodes[at]
      kind = node.reading.kind.name
      rival = node.rival.map(other => "a {kind} labeled \"{other.label}\"")
      ("a {kind} labeled \"{node.reading.label}\"", rival, whereabouts(merged, at, none, names))
    }
    :link(at) => {
      link = merged.links[at]
      rival = link.rival.map(other => link_thing(other, names))
      (link_thing(link.reading, names), rival, link_hints(merged, at, names))
    }
  }

  var options: List<Option> = if rival is some(other) {
    [
      Option { answer: :first, means: "Only {thing}." },
      Option { answer: :second, means: "Only {other}." },
      Option { answer: :both, means: "Both, as two separate things." },
      Option { answer: :neither, means: "Neither of them." },
    ]
  } else {
    [Option { answer: :yes, means: "It does." }, Option { answer: :no, means: "It doesn't." }]
  }

  options.push(Option { answer: :unsure, means: "I can't tell. Ask someone else." })
  alternative = if rival is some(other) { ", or {other}" } else { "" }
  Question { id: dispute.id, text: "Does the diagram show {thing}{alternative}?", hints, options }
}

fn link_thing(link: Link, names: [Text]) -> Text {
  if link.kind is :arrow { return "an arrow {link_phrase(link, names)}" }
  "{names[link.from]} directly inside {names[link.to]}"
}

fn link_hints(merged: Merged, at: Size, names: [Text]) -> List<Text> {
  link = merged.links[at].reading
  var hints = List<Text>()
  twins =
    merged.links[..at].count(other => is_standing(other) and is_same_link(other.reading, link))
  if twins > 0 { hints.push("That would make {twins + 1} such arrows.") }
  for end in Set.of([link.from, link.to]) {
    if namesakes(merged, end) > 1 { hints.append(whereabouts(merged, end, at, names)) }
  }

  hints
}

fn is_standing(link: Item<Link>) -> Bool { link.standing is not :ruled_out }

// How many nodes have this one's kind and label, counting itself.
fn namesakes(merged: Merged, at: Size) -> Int {
  merged.nodes.count(other => is_same_node(other.reading, merged.nodes[at].reading))
}

const links_in_a_hint = 3

// Where a node is, by a few of its links, apart from the one that's being asked about.
fn whereabouts(merged: Merged, at: Size, asked: Size?, names: [Text]) -> List<Text> {
  var hints = List<Text>(), own_links = List<Item<Link>>()
  count = namesakes(merged, at)
  if count > 1 {
    hints.push("Helpers entered {count} with this label. This one is {names[at]}.")
  }

  for position, link in merged.links {
    if link.reading.joins(at) and is_standing(link) and asked != position { own_links.push(link) }
  }

  own_links.sort_by(link => link.standing is not :confirmed)
  for link in own_links.first_items(links_in_a_hint) {
    hints.push("A helper saw {link_thing(link.reading, names)}.")
  }

  hints
}
