// Words each open difference as a small question that a helper can answer at a glance.
import json { Json }
import ./description { Link, Node }
import ./disputes { Dispute }
import ./hints { Hint, hints_for }
import ./labels
import ./merge { Item, Merged, can_correct_link, can_correct_node, is_same_link, is_same_node }
import ./namesakes { count_earlier_or_settled }
import ./verdict { Choice }
import ./wording { ends_phrase, in_quotes, link_phrase, node_names }

pub data Option is Json { answer: Choice, means: Text }

pub data Question is Json { id: Text, text: Text, hints: List<Text>, options: List<Option> }

pub fn question_for(dispute: Dispute, merged: Merged) -> Question {
  claim result.id == dispute.id

  names = node_names(merged, :helper)
  wording = match dispute.about {
    :node(at) => node_wording(merged, at)
    :link(at) => link_wording(merged, at, names)
  }

  hints = hints_for(dispute.about, merged).map(hint => hint_sentence(hint, names))
  unsure = Option { answer: :unsure, means: "I can't tell. Ask someone else." }
  Question { id: dispute.id, text: wording.text, hints, options: wording.options + [unsure] }
}

// A question's text, and its options apart from `unsure`.
data Wording { text: Text, options: List<Option> }

fn node_wording(merged: Merged, at: Size) -> Wording {
  node = merged.nodes[at]
  if node.revision is :proposed(label) {
    thing = "the {node.reading.kind.name} {entered_as(node.reading.label, node.rival?.label)}"
    return follow_up(thing, label, namesakes.count_for_follow_up(:node(at), merged))
  }

  (own, other) = phrases(merged.nodes, at, is_same_node, node_thing)
  difference(own, other, can_correct_node(node))
}

fn link_wording(merged: Merged, at: Size, names: [Text]) -> Wording {
  link = merged.links[at]
  if link.revision is :proposed(label) {
    others = namesakes.count_for_follow_up(:link(at), merged)
    entered = entered_as(link.reading.label, link.rival?.label)
    return follow_up("the arrow {ends_phrase(link.reading, names)}, {entered},", label, others)
  }

  (own, other) = phrases(merged.links, at, is_same_link, reading => link_thing(reading, names))
  difference(own, other, can_correct_link(link))
}

// Asks about something that only one describer entered, or that they read differently.
fn difference(thing: Text, rival: Text?, can_correct: Bool) -> Wording {
  var options: List<Option> = if rival is some(other) {
    [
      Option { answer: :first, means: "Only {thing}." },
      Option { answer: :second, means: "Only {other}." },
      Option { answer: :both, means: "Both, as two separate things." },
      Option { answer: :neither, means: "Neither of them." },
    ]
  } else {
    [Option { answer: :yes, means: "It does." }, Option { answer: :no, means: "It doesn't." }]
  }

  if can_correct {
    means = "It's there, with another label. Send that as the `label`."
    options.push(Option { answer: :corrected, means })
  }

  alternative = if rival is some(other) { ", or {other}" } else { "" }
  Wording { text: "Does the diagram show {thing}{alternative}?", options }
}

// Asks whether a checker's label is right.
fn follow_up(thing: Str, label: Str, others: Int) -> Wording {
  labeled = if labels.is_blank(label) { "unlabeled" } else { "labeled {in_quotes(label, :helper)}" }
  Wording {
    text: "Is {thing} {labeled}{aside(others)}?",
    options: [Option { answer: :yes, means: "It is." }, Option { answer: :no, means: "It isn't." }],
  }
}

fn entered_as(own: Str, rival: Text?) -> Text {
  start = if labels.is_blank(own) {
    "entered with no label"
  } else {
    "entered as {in_quotes(own, :helper)}"
  }

  other = rival else return start
  ending = if labels.is_blank(other) { "with no label" } else { in_quotes(other, :helper) }
  "{start} (or {ending})"
}

fn node_thing(node: Node) -> Text {
  "a {node.kind.name} labeled {in_quotes(node.label, :helper)}"
}

fn link_thing(link: Link, names: [Text]) -> Text {
  if link.kind is :arrow { return "an arrow {link_phrase(link, names, :helper)}" }
  "{names[link.from]} directly inside {names[link.to]}"
}

// The words for each reading of the item at this position. They set aside its namesakes.
fn phrases<T: Copy>(
  items: [Item<T>],
  at: Size,
  is_same: fn(T, T) -> Bool,
  words: fn(T) -> Text,
) -> (Text, Text?) {
  item = items[at]
  own = words(item.reading) + aside(count_earlier_or_settled(item.reading, items, at, is_same))
  rival = item.rival else return (own, none)
  (own, words(rival) + aside(count_earlier_or_settled(rival, items, at, is_same)))
}

fn aside(count: Int) -> Text {
  if count == 0 { "" } else { " (besides {count.with_noun("other", "others")} like it)" }
}

fn hint_sentence(hint: Hint, names: [Text]) -> Text {
  match hint {
    :one_of_several(node, count) =>
      "Helpers entered {count} with this label. This one is {names[node]}."
    :link(link) => "A helper saw {link_thing(link, names)}."
  }
}
