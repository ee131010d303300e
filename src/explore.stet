// Answers the question of what leads to or from a box.
import json { Json }
import ./description { Link, link_graph }
import ./labels
import ./merge { Item, Merged, label_keys }
import ./wording { link_sentence, node_names, node_sentence }

pub table Direction | farther: Str {
  to                | "Farther back"
  from              | "Farther on"
}

pub Direction is Json

// Describes each box or group that has this label, or returns none if there isn't one.
pub fn explore(merged: Merged, label: Str, directions: [Direction]) -> Text? {
  (key, names) = (labels.key(label), node_names(merged))
  var parts = List<Text>()
  for at, node in merged.nodes {
    if label_keys(node).has(key) { parts.push(surroundings(merged, at, directions, names)) }
  }

  if parts.is_empty() { none } else { parts.join("\n") }
}

fn surroundings(merged: Merged, at: Size, directions: [Direction], names: [Text]) -> Text {
  node = merged.nodes[at]
  var text = node_sentence(node, names[at]) + "\n"
  if node.standing is :ruled_out { return text + "It wasn't found when it was checked.\n" }
  for link in merged.links {
    if link.reading.kind is :inside and link.standing is not :ruled_out and link.reading.joins(at) {
      text.add("  {link_sentence(link, names)}\n")
    }
  }

  for direction in directions { text.add(arrows_text(merged, at, direction, names)) }
  text
}

fn arrows_text(merged: Merged, at: Size, direction: Direction, names: [Text]) -> Text {
  var sentences = List<Text>(), all_steps = List<Link>(), sure_steps = List<Link>()
  for link in merged.links {
    steps = steps_of(link, direction)
    if steps.any(step => step.from == at) { sentences.push(link_sentence(link, names)) }
    all_steps.extend(steps)
    if link.standing is :confirmed { sure_steps.extend(steps) }
  }

  if sentences.is_empty() { return "No arrows lead {direction.name} it.\n" }
  var text = "{sentences.size.with_noun("arrow leads", "arrows lead")} {direction.name} it:\n"
  for sentence in sentences { text.add("  {sentence}\n") }

  // A box that's only reached by way of an unconfirmed arrow is itself said to be unconfirmed.
  // allow(slow-guard): there's only one start to check.
  is_sure = link_graph(names.size, sure_steps).reached([at])

  // allow(slow-guard): the same.
  farther = link_graph(names.size, all_steps).reachable([at]).filter(other => {
    other != at and not all_steps.any(step => step.from == at and step.to == other)
  })

  for (prefix, wanted) in [("", true), ("Unconfirmed: ", false)] {
    listed = farther.filter(other => is_sure[other] == wanted).map(other => names[other])
    if not listed.is_empty() {
      text.add("{prefix}{direction.farther}: {listed.join(", ")}.\n")
    }
  }

  text
}

// The steps that an arrow allows someone who is walking away from a box in this direction. One
// whose own direction is in dispute can be walked both ways.
fn steps_of(link: Item<Link>, direction: Direction) -> List<Link> {
  if link.reading.kind is not :arrow or link.standing is :ruled_out { return [] }
  var readings: List<Link> = [link.reading]
  if link.live_rival() is some(rival) { readings.push(rival) }
  if direction is :from { return readings }
  readings.map(arrow => Link { ..arrow, from: arrow.to, to: arrow.from })
}
