// Answers the question of what leads to or from a box.
part explore_terms

import graph
import json { Json }
import ./description { Link }
import ./merge { Item, Merged }
import ./outline { Section }
import ./rows { Row, is_text_of, to_text }
import ./subject { Subject, has_label, is_meant, is_proposed, nodes_meant }
import ./wording {
  counted, link_sentence, name_at, names_nothing, node_names, node_sentence, tells_of,
}

pub table Direction | farther: Str {
  to                | "Farther back"
  from              | "Farther on"
}

pub Direction is Json

// What a line of the answer is about. The numbers are positions in the combined diagram.
type Topic =
  | node(Size)
  | membership(Size)
  | arrow(Direction, Size)
  | farther(Direction, List<Size>)
  | unfound(Direction, Size)  // an arrow that was ruled out
  | nothing

// Describes the boxes and groups that she means. Several are described together, so that no arrow
// is repeated for each of them.
pub fn explore(merged: Merged, subject: Subject, directions: [Direction]) -> Text {
  claim is_text_of(result, answer_rows(merged, subject, directions))

  to_text(answer_rows(merged, subject, directions))
}

fn answer_rows(merged: Merged, subject: Subject, directions: [Direction]) -> List<Row<Topic>> {
  // Each time that a direction is asked for, every arrow that leads that way has exactly one line,
  // and no other arrow has any.
  claim every direction: Direction {
    every at, link in merged.links {
      count_about(result, :arrow(direction, at))
        == if leads_from_any(link, starts_for(merged, subject), direction) {
          directions.count(asked => asked == direction)
        } else {
          0
        }
    }
  }

  // So does each arrow that was ruled out, unless all that she asked about was ruled out too.
  claim every direction: Direction {
    every at, link in merged.links {
      count_about(result, :unfound(direction, at))
        == if not starts_for(merged, subject).is_empty()
            and is_unfound(link, nodes_meant(merged, [subject]), direction) {
              directions.count(asked => asked == direction)
            } else {
              0
            }
    }
  }

  // A line has its own ends and label, and says first if it's unconfirmed. So does a list of boxes
  // farther on, unless confirmed arrows lead all the way to each. No other line names anything.
  claim every row in result {
    is_true_row(row, merged, starts_for(merged, subject), node_names(merged))
  }

  // Every box that can be reached is either at the end of one of those arrows, or listed as
  // farther.
  claim every direction in directions {
    misses_no_box(result, merged, starts_for(merged, subject), direction)
  }

  // She isn't told that no arrow leads a way while the outline has one that does, in any section.
  claim every row in result {
    every direction: Direction {
      if denies_arrows(row.text, direction) { has_no_arrows(merged, subject, direction) }
    }
  }

  (names, nodes, starts) =
    (node_names(merged), nodes_meant(merged, [subject]), starts_for(merged, subject))
  var rows = List<Row<Topic>>()
  for at in nodes {
    invariant every row in rows { is_true_introduction(row, merged, names) }
    invariant denies_nothing(rows)

    rows.append(introduction(merged, at, names))
  }

  if starts.is_empty() { return rows }
  for done, direction in directions {
    invariant every way: Direction {
      every at, link in merged.links {
        count_about(rows, :arrow(way, at))
          == if leads_from_any(link, starts, way) {
            directions[..done].count(asked => asked == way)
          } else {
            0
          }
      }
    }

    invariant every way: Direction {
      every at, link in merged.links {
        count_about(rows, :unfound(way, at))
          == if is_unfound(link, nodes, way) {
            directions[..done].count(asked => asked == way)
          } else {
            0
          }
      }
    }

    invariant every row in rows { is_true_row(row, merged, starts, names) }
    invariant every row in rows {
      every way: Direction {
        if denies_arrows(row.text, way) { has_no_arrows(merged, subject, way) }
      }
    }

    invariant every way: Direction {
      misses_no_box(rows, merged, starts, way)
        or (not directions[..done].has(way) and every at: Size { not is_listed(at, rows, way) })
    }

    proof none_either_way(merged, subject, nodes, starts, :to)
    proof none_either_way(merged, subject, nodes, starts, :from)
    rows.append(direction_rows(merged, nodes, starts, direction, names))
  }

  rows
}

// The part of the answer for one direction. `starts` are those of `nodes` that weren't ruled out.
fn direction_rows(
  merged: Merged,
  nodes: [Size],
  starts: [Size],
  direction: Direction,
  names: [Text],
) -> List<Row<Topic>> {
  claim every way: Direction {
    every at, link in merged.links {
      count_about(result, :arrow(way, at))
        == Int(way == direction and leads_from_any(link, starts, way))
    }
  }

  claim every way: Direction {
    every at, link in merged.links {
      count_about(result, :unfound(way, at))
        == Int(way == direction and is_unfound(link, nodes, way))
    }
  }

  claim every row in result { is_true_row(row, merged, starts, names) }
  claim every row in result {
    if row.topic is :farther(way, _) { way == direction }
  }

  claim misses_no_box(result, merged, starts, direction)
  claim every row in result {
    every way: Direction {
      if denies_arrows(row.text, way) {
        every link in merged.links {
          not leads_from_any(link, starts, way) and not is_unfound(link, nodes, way)
        }
      }
    }
  }

  unfound = unfound_rows(merged, nodes, direction, names)
  arrow_rows(merged, starts, direction, names, has_unfound: not unfound.is_empty())
    + farther_rows(merged, starts, direction, names)
    + unfound
}

// The positions of the nodes that she means, apart from any that were ruled out.
fn starts_for(merged: Merged, subject: Subject) -> List<Size> {
  claim every at: Size {
    result.has(at)
      == (merged.nodes.get(at) is some(node)
        and is_meant(node, subject, merged)
        and node.standing is not :ruled_out)
  }

  // If she asked by label, and one of them has it in the outline, each has it or a checker says so.
  claim if subject is :labeled(key) {
    every a in result {
      every b in result {
        if has_label(merged.nodes[a], key) {
          has_label(merged.nodes[b], key) or is_proposed(merged.nodes[b], key)
        }
      }
    }
  }

  nodes_meant(merged, [subject]).filter(at => merged.nodes[at].standing is not :ruled_out)
}

// The node itself, with its group and its members.
fn introduction(merged: Merged, at: Size, names: [Text]) -> List<Row<Topic>> {
  claim every row in result { is_true_introduction(row, merged, names) }
  claim denies_nothing(result)

  node = merged.nodes[at]
  var rows: List<Row<Topic>> = [Row { topic: :node(at), text: node_sentence(node, names[at]) }]
  if node.standing is :ruled_out {
    rows.push(Row { topic: :nothing, text: "It wasn't found when it was checked." })
    return rows
  }

  for position, link in merged.links {
    if link.reading.kind is :inside
        and link.standing is not :ruled_out
        and link.reading.touches(at) {
      rows.push(Row { topic: :membership(position), text: "  " + link_sentence(link, names) })
    }
  }

  rows
}

// A heading, and the arrows that lead to or from the starts themselves.
fn arrow_rows(
  merged: Merged,
  starts: [Size],
  direction: Direction,
  names: [Text],
  has_unfound: Bool,
) -> List<Row<Topic>> {
  claim every way: Direction {
    every at, link in merged.links {
      count_about(result, :arrow(way, at))
        == Int(way == direction and leads_from_any(link, starts, way))
    }
  }

  claim every row in result {
    row.topic is :arrow(_, _) | :nothing and is_true_row(row, merged, starts, names)
  }

  claim every row in result {
    every way: Direction {
      if denies_arrows(row.text, way) {
        way == direction
          and not has_unfound
          and every link in merged.links { not leads_from_any(link, starts, way) }
      }
    }
  }

  var rows = List<Row<Topic>>()
  for at, link in merged.links {
    invariant every way: Direction, i: Size {
      count_about(rows, :arrow(way, i))
        == Int(way == direction and i < at and leads_from_any(merged.links[i], starts, way))
    }

    invariant denies_nothing(rows)

    if steps_of(link, direction).any(step => starts.has(step.near)) {
      rows.push(Row { topic: :arrow(direction, at), text: "  " + link_sentence(link, names) })
    }
  }

  heading: Row<Topic> = Row {
    topic: :nothing,
    text: arrows_heading(rows.size, direction, starts.size, has_unfound),
  }

  [heading] + rows
}

fn arrows_heading(
  arrow_count: Size,
  direction: Direction,
  start_count: Size,
  has_unfound: Bool,
) -> Text {
  claim names_nothing(result)
  claim every way: Direction {
    if denies_arrows(result, way) { way == direction and arrow_count == 0 and not has_unfound }
  }

  way = "{direction.name} {if start_count == 1 { "it" } else { "them" }}"
  if arrow_count > 0 {
    return "{counted(arrow_count, "arrow leads", "arrows lead")} {way}:"
  }

  heading = if has_unfound {
    "No arrows were found leading {way}."
  } else {
    "No arrows lead {way}."
  }

  prove if has_unfound { heading[10] == 'w' }
  prove every other: Direction {
    if denies_arrows(heading, other) { heading[10] == 'l' }
  }

  heading
}

// The arrows of the outline's last section that lead to or from these nodes, under its heading. If
// there are none, there's no heading either.
fn unfound_rows(
  merged: Merged,
  nodes: [Size],
  direction: Direction,
  names: [Text],
) -> List<Row<Topic>> {
  claim every way: Direction {
    every at, link in merged.links {
      count_about(result, :unfound(way, at))
        == Int(way == direction and is_unfound(link, nodes, way))
    }
  }

  claim every row in result { is_true_unfound(row, merged, names) }
  claim denies_nothing(result)

  var rows = List<Row<Topic>>()
  for at, link in merged.links {
    invariant every way: Direction, i: Size {
      count_about(rows, :unfound(way, i))
        == Int(way == direction and i < at and is_unfound(merged.links[i], nodes, way))
    }

    if link.reading.kind is not :arrow or link.standing is not :ruled_out { continue }
    if nodes.has(step_along(link.reading, direction).near) {
      rows.push(Row { topic: :unfound(direction, at), text: "  " + link_sentence(link, names) })
    }
  }

  if rows.is_empty() { return rows }
  heading: Row<Topic> = Row { topic: :nothing, text: Section.ruled_out.heading }
  [heading] + rows
}

// The boxes beyond those arrows. One that's only reached by way of an unconfirmed arrow is itself
// said to be unconfirmed.
fn farther_rows(
  merged: Merged,
  starts: [Size],
  direction: Direction,
  names: [Text],
) -> List<Row<Topic>> {
  claim every row in result {
    row.topic is :farther(way, _) and way == direction and is_true_row(row, merged, starts, names)
  }

  claim misses_no_box(result, merged, starts, direction)
  claim denies_nothing(result)

  (sure, unsure) = farther_boxes(merged, starts, direction)
  var rows = List<Row<Topic>>()
  if not sure.is_empty() {
    rows.push(Row { topic: :farther(direction, sure), text: farther_text(sure, direction, names) })
  }

  if not unsure.is_empty() {
    text = "Unconfirmed: " + farther_text(unsure, direction, names)
    rows.push(Row { topic: :farther(direction, unsure), text })
  }

  rows
}

fn farther_text(boxes: [Size], direction: Direction, names: [Text]) -> Text {
  claim result == farther_words(boxes, direction, names)

  "{direction.farther}: {boxes.map(at => names[at]).join(", ")}."
}

// Returns those that confirmed arrows lead to, and then the rest.
fn farther_boxes(merged: Merged, starts: [Size], direction: Direction) -> (List<Size>, List<Size>) {
  claim are_sure(result.0, merged, starts, direction)
  claim every near: Size, far: Size {
    if may_lead(merged, direction, near, far)
        and (is_near(near, merged, starts, direction) or result.0.has(near) or result.1.has(near)) {
      is_near(far, merged, starts, direction) or result.0.has(far) or result.1.has(far)
    }
  }

  (steps, sure_steps) = all_steps(merged, direction)
  is_next = one_step_from(starts, steps)
  (all, trail) =
    (reached(merged.nodes.size, steps, starts), reached(merged.nodes.size, sure_steps, starts))

  // This is the trail that `are_sure` asks for.
  prove is_sure_trail(trail, merged, starts, direction)
  var sure = List<Size>(), unsure = List<Size>()
  for at in 0..merged.nodes.size {
    invariant every i: Size {
      (sure.has(i) or unsure.has(i))
        == (i < at and all.has(i) and not starts.has(i) and not is_next.has(i))
    }

    if not all.has(at) or starts.has(at) or is_next.has(at) { continue }
    if trail.has(at) { sure.push(at) } else { unsure.push(at) }
  }

  (sure, unsure)
}

// Returns the steps of every arrow, and then those of just the confirmed ones.
fn all_steps(merged: Merged, direction: Direction) -> (List<Step>, List<Step>) {
  claim every step: Step {
    result.0.has(step) == may_lead(merged, direction, step.near, step.far)
  }

  claim every step in result.1 { surely_leads(merged, direction, step.near, step.far) }

  var steps = List<Step>(), sure_steps = List<Step>()
  for link in merged.links {
    own = steps_of(link, direction)
    steps.extend(own)
    if link.standing is :confirmed { sure_steps.extend(own) }
  }

  (steps, sure_steps)
}

fn one_step_from(starts: [Size], steps: [Step]) -> Set<Size> {
  claim every at: Size {
    result.has(at) == any step in steps { step.far == at and starts.has(step.near) }
  }

  var next = Set<Size>()
  for step in steps {
    if starts.has(step.near) { next.add(step.far) }
  }

  next
}

// The starts and all that the steps lead to from them, nearest first.
fn reached(node_count: Size, steps: [Step], starts: [Size]) -> List<Size> {
  claim every start in starts { result.has(start) }
  claim every step in steps {
    if result.has(step.near) { result.has(step.far) }
  }

  claim every i, at in result {
    starts.has(at) or any j in 0..i { steps.has(Step { near: result[j], far: at }) }
  }

  edges: List<(Int, Int)> = steps.map(step => (step.near, step.far))
  flow = graph.Graph.from_edges(node_count, edges) else panic("a link's ends are nodes")

  // allow(slow-guard): it looks at each start once, as the search itself does.
  flow.reachable(starts.map(at => Int(at))).map(at => Size(at))
}

data Step { near: Size, far: Size }

// The steps that an arrow allows someone who is walking away from a box in this direction. One
// whose own direction is in dispute can be walked both ways.
fn steps_of(link: Item<Link>, direction: Direction) -> List<Step> {
  claim every step: Step {
    result.has(step) == leads(link, direction, step.near, step.far)
  }

  if link.reading.kind is not :arrow or link.standing is :ruled_out { return [] }
  var steps: List<Step> = [step_along(link.reading, direction)]
  if link.live_rival() is some(rival) { steps.push(step_along(rival, direction)) }
  steps
}

fn step_along(arrow: Link, direction: Direction) -> Step {
  match direction {
    :from => Step { near: arrow.from, far: arrow.to }
    :to => Step { near: arrow.to, far: arrow.from }
  }
}
