// Answers the question of how one box leads to another.
import ./explore { steps_of }
import ./labels
import ./merge { Merged }
import ./subject { Subject, nodes_meant }
import ./wording { counted, node_names }

// One arrow, followed the way that it points. The numbers are positions in the combined diagram.
data Step { arrow: Size, from: Size, to: Size }

// One line, with the shortest route from any node that `from` stands for to any that `to` does.
pub fn tell_route(merged: Merged, from: Subject, to: Subject) -> Text {
  route = shortest_route(merged, from, to) else return "No route leads that way.\n"
  names = node_names(merged)
  is_confirmed = route.all(step => merged.links[step.arrow].standing is :confirmed)
  warning = if is_confirmed { "" } else { "Unconfirmed: " }
  ends = "{names[route[0].from]} leads to {names[route[route.size - 1].to]}"
  way = route.map(step => step_phrase(step, merged, names)).join(", then ")
  "{warning}{ends} in {counted(route.size, "step", "steps")}: {way}.\n"
}

// As in `by "calls" to "API"`. If the arrow's direction is in dispute, the label is that of the
// reading which points this way.
fn step_phrase(step: Step, merged: Merged, names: [Text]) -> Text {
  link = merged.links[step.arrow]
  reading = if link.reading.from == step.from {
    link.reading
  } else {
    link.rival else panic("a step follows one of its arrow's readings")
  }

  arrow = if labels.is_blank(reading.label) { "an unlabeled arrow" } else { "\"{reading.label}\"" }
  "by {arrow} to {names[step.to]}"
}

fn shortest_route(merged: Merged, from: Subject, to: Subject) -> List<Step>? {
  search(all_steps(merged), nodes_meant(merged, [from]), nodes_meant(merged, [to]))
}

// A route follows the same arrows that lead to the boxes farther on.
fn all_steps(merged: Merged) -> List<Step> {
  var steps = List<Step>()
  for arrow, link in merged.links {
    for way in steps_of(link, :from) { steps.push(Step { arrow, from: way.near, to: way.far }) }
  }

  steps
}

// A breadth-first search. It looks for a goal at the end of each step, even one that returns to a
// node that it has reached, so a route from a start to itself is the shortest way round.
fn search(steps: [Step], starts: [Size], goals: [Size]) -> List<Step>? {
  var routes = Map<Size, List<Step>>()  // by the node where each ends
  for start in starts { routes[start] = [] }

  var length = 0
  while routes.any((_, route) => route.size == length) {
    for step in steps {
      route = routes.get(step.from) else continue
      if route.size != length { continue }
      if goals.has(step.to) { return route + [step] }
      if not routes.has(step.to) { routes[step.to] = route + [step] }
    }

    length += 1
  }

  none
}
