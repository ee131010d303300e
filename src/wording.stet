// The sentences that stand for nodes and links. They're written to be heard: each one makes sense
// alone, says first if it's unconfirmed, and uses no symbols.
part wording_terms

import ./description { Link, Node }
import ./labels
import ./merge { Entry, Item, Merged, Revision, Standing }

pub type Audience = asker | helper

// For her, a straight quote inside the label is made curly, so that it doesn't seem to end there. A
// helper gets it as it was typed, to compare with the picture.
pub fn in_quotes(label: Str, audience: Audience = :asker) -> Text {
  claim result == quoted_for(label, audience)

  inside: Text = if audience is :asker { label.replace("\"", "”") } else { label }
  "\"{inside}\""
}

// What each node is called, as in `"API"`, `"Worker" number 2` or `group "Cloud"`.
pub fn node_names(merged: Merged, audience: Audience = :asker) -> List<Text> {
  claim result.size == merged.nodes.size
  claim every at, name in result { is_name_of(name, merged.nodes[at], audience) }

  numbers = node_numbers(merged)
  List.filled_by(merged.nodes.size, at => {
    node = merged.nodes[at]
    var name = label_of(node, audience)
    if numbers[at] is some(number) { name.add(" number {number}") }
    if node.reading.kind is :group { "group {name}" } else { name }
  })
}

// Each node's number among those of its kind that have its first reading, unless it's the only one.
pub fn node_numbers(merged: Merged) -> List<Int?> {
  claim result.size == merged.nodes.size

  keys = merged.nodes.map(node => (node.reading.kind, labels.key(node.reading.label)))
  List.filled_by(keys.size, at => {
    if keys.count(key => key == keys[at]) == 1 { return none }
    some(keys[..at].count(key => key == keys[at]) + 1)
  })
}

// A node's label in quotes, along with the other describer's reading if that's still in dispute.
fn label_of(node: Item<Node>, audience: Audience) -> Text {
  own = in_quotes(node.reading.label, audience)
  rival = node.live_rival() else return own
  kind = if rival.kind == node.reading.kind { "" } else { "{rival.kind.name} " }
  "{own} (or {kind}{in_quotes(rival.label, audience)})"
}

pub fn node_sentence(node: Item<Node>, name: Str) -> Text {
  claim if node.standing is not :confirmed { result.starts_with("Unconfirmed: ") }
  claim is_sentence(result, node_words(node, name), node.revision)

  statement = if node.reading.kind is :box { "Box {name}." } else { "The {name}." }
  qualified(node.standing, statement) + checkers_reading(node.revision)
}

// `aside` goes before any label of a checker's, which ends the line.
pub fn link_sentence(link: Item<Link>, names: [Text], aside: Str = "") -> Text {
  claim if link.standing is not :confirmed { result.starts_with("Unconfirmed: ") }
  claim if names_nothing(aside) { is_sentence(result, link_words(link, names), link.revision) }

  opening = if link.reading.kind is :arrow { "Arrow " } else { "" }
  var statement = "{opening}{link_phrase(link.reading, names)}."
  if link.live_rival() is some(rival) {
    statement.add(" The other helper has it as: {link_phrase(rival, names)}.")
  }

  qualified(link.standing, statement) + aside + checkers_reading(link.revision)
}

fn checkers_reading(revision: Revision) -> Text {
  claim result == checkers_words(revision)

  :proposed(label) = revision else return ""
  if labels.is_blank(label) { return " A checker reads it as having no label." }
  " A checker reads its label as {in_quotes(label)}."
}

// As in `from "API" to "DB", labeled "writes"`, or `"API" is inside group "Cloud"`.
pub fn link_phrase(link: Link, names: [Text], audience: Audience = :asker) -> Text {
  claim result == reading_words(link, names, audience)

  if link.kind is :inside { return "{names[link.from]} is inside {names[link.to]}" }
  label = if labels.is_blank(link.label) {
    "with no label"
  } else {
    "labeled {in_quotes(link.label, audience)}"
  }

  "{ends_phrase(link, names)}, {label}"
}

pub fn ends_phrase(arrow: Link, names: [Text]) -> Text {
  to = if arrow.to == arrow.from { "itself" } else { names[arrow.to] }
  "from {names[arrow.from]} to {to}"
}

// As in "1 box" or "2 boxes".
pub fn counted(count: Int, singular: Str, plural: Str) -> Text {
  claim if names_nothing(singular) and names_nothing(plural) { names_nothing(result) }

  count.with_noun(singular, plural)
}

fn qualified(standing: Standing, statement: Str) -> Text {
  claim if standing is not :confirmed { result.starts_with("Unconfirmed: ") }
  claim opens_with(result, warning(standing) + statement)

  if standing is :confirmed { statement } else { "Unconfirmed: " + statement + remark(standing) }
}

table remark(standing: Standing) -> Str {
  :confirmed or :seen_once or :read_differently or :ruled_out => ""
  :misread_by_both     => " A check found neither reading right."
  :on_unconfirmed_node => " One of its ends is in doubt."
}
