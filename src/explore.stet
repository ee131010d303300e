// Answers the question of what leads to or from a box.
import json { Json }
import ./description { Link, link_graph }
import ./labels
import ./merge { Item, Merged, label_keys }
import ./wording { link_sentence, node_names, node_sentence }

pub table Direction | farther: Str {
  to                | "Farther back"
  from              | "Farther on"
}

pub Direction is Json

// Describes the boxes and groups that have this label, or returns none if there aren't any. Several
// are described together, so that no arrow is repeated for each of them.
pub fn explore(merged: Merged, label: Str, directions: [Direction]) -> Text? {
  (key, names) = (labels.key(label), node_names(merged))
  var text = "", found = List<Int>()
  for at, node in merged.nodes {
    if not label_keys(node).has(key) { continue }
    text.add(introduction(merged, at, names))
    if node.standing is not :ruled_out { found.push(at) }
  }

  if text.is_empty() { return none }
  if found.is_empty() { return text }
  for direction in directions { text.add(arrows_text(merged, found, direction, names)) }
  text
}

// The node itself, with its group and its members.
fn introduction(merged: Merged, at: Size, names: [Text]) -> Text {
  node = merged.nodes[at]
  var text = node_sentence(node, names[at]) + "\n"
  if node.standing is :ruled_out { return text + "It wasn't found when it was checked.\n" }
  for link in merged.links {
    if link.reading.kind is :inside and link.standing is not :ruled_out and link.reading.joins(at) {
      text.add("  {link_sentence(link, names)}\n")
    }
  }

  text
}

fn arrows_text(merged: Merged, starts: [Int], direction: Direction, names: [Text]) -> Text {
  var sentences = List<Text>(), all_steps = List<Link>(), sure_steps = List<Link>()
  var mentioned = Set.of(starts)
  for link in merged.links {
    steps = steps_of(link, direction)
    if steps.first_where(step => starts.has(step.from)) is some(step) {
      sentences.push(link_sentence(link, names))
      mentioned.add(step.to)
    }

    all_steps.extend(steps)
    if link.standing is :confirmed { sure_steps.extend(steps) }
  }

  way = "{direction.name} {if starts.size == 1 { "it" } else { "them" }}"
  if sentences.is_empty() { return "No arrows lead {way}.\n" }
  var text = "{sentences.size.with_noun("arrow leads", "arrows lead")} {way}:\n"
  for sentence in sentences { text.add("  {sentence}\n") }

  // A box that's only reached by way of an unconfirmed arrow is itself said to be unconfirmed.
  is_reached = reached(names.size, all_steps, starts)
  is_sure = reached(names.size, sure_steps, starts)
  var sure = List<Text>(), unsure = List<Text>()
  for at, name in names {
    if not is_reached[at] or mentioned.has(at) { continue }
    if is_sure[at] { sure.push(name) } else { unsure.push(name) }
  }

  if not sure.is_empty() { text.add("{direction.farther}: {sure.join(", ")}.\n") }
  if not unsure.is_empty() {
    text.add("Unconfirmed: {direction.farther}: {unsure.join(", ")}.\n")
  }

  text
}

fn reached(node_count: Size, steps: [Link], starts: [Int]) -> List<Bool> {
  // allow(slow-guard): it looks at each start once, as the search itself does.
  link_graph(node_count, steps).reached(starts)
}

// The steps that an arrow allows someone who is walking away from a box in this direction. One
// whose own direction is in dispute can be walked both ways.
fn steps_of(link: Item<Link>, direction: Direction) -> List<Link> {
  if link.reading.kind is not :arrow or link.standing is :ruled_out { return [] }
  var readings: List<Link> = [link.reading]
  if link.live_rival() is some(rival) { readings.push(rival) }
  if direction is :from { return readings }
  readings.map(arrow => Link { ..arrow, from: arrow.to, to: arrow.from })
}
