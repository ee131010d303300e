// Answers the question of how one box leads to another.
part route_terms

import ./description { Link }
import ./labels
import ./merge { Merged }
import ./subject { Subject, is_meant_at, nodes_meant }
import ./wording { counted, in_quotes, name_at, node_names, quoted }

// One arrow, followed the way that it points. The numbers are positions in the combined diagram.
data Step { arrow: Size, from: Size, to: Size }

// One line, with the shortest route from any node that `from` stands for to any that `to` does.
pub fn tell_route(merged: Merged, from: Subject, to: Subject) -> Text {
  claim if shortest_route(merged, from, to) is some(route) {
    result == route_words(route, merged, node_names(merged))
  } else if any way: List<Step> { is_way(way, merged, from, to) } {
    result == "No route was found, except by an arrow that failed its check.\n"
  } else {
    result == "No route leads that way.\n"
  }

  // Unless it begins with a warning, two helpers have seen every arrow and box on the way.
  claim if shortest_route(merged, from, to) is some(route) {
    result.starts_with("Unconfirmed: ") or every step in route { is_sure(step, merged) }
  }

  route = shortest_route(merged, from, to) else {
    if not has_way(merged, from, to) { return "No route leads that way.\n" }
    return "No route was found, except by an arrow that failed its check.\n"
  }

  names = node_names(merged)
  is_confirmed = route.all(step => merged.links[step.arrow].standing is :confirmed)
  warning = if is_confirmed { "" } else { "Unconfirmed: " }
  ends = "{names[route[0].from]} leads to {names[route[route.size - 1].to]}"
  way = route.map(step => step_phrase(step, merged, names)).join(", then ")
  prove every step in route {
    is_sure(step, merged) == (merged.links[step.arrow].standing is :confirmed)
  }

  "{warning}{ends} in {counted(route.size, "step", "steps")}: {way}.\n"
}

// As in `by "calls" to "API"`. If the arrow's direction is in dispute, the label is that of the
// reading which points this way.
fn step_phrase(step: Step, merged: Merged, names: [Text]) -> Text {
  claim if is_step(step, merged) { result == step_words(step, merged, names) }

  link = merged.links[step.arrow]
  reading = if link.reading.from == step.from {
    link.reading
  } else {
    link.rival else panic("a step follows one of its arrow's readings")
  }

  arrow = if labels.is_blank(reading.label) {
    "an unlabeled arrow"
  } else {
    in_quotes(reading.label)
  }

  "by {arrow} to {names[step.to]}"
}

fn shortest_route(merged: Merged, from: Subject, to: Subject) -> List<Step>? {
  // It begins and ends where she asked, and each step is an arrow from where the last one ended,
  // which hasn't failed its check.
  claim if result is some(route) { is_route(route, merged, from, to) }

  // She gets one whenever there is one, and no other has fewer steps.
  claim every other: List<Step> {
    if is_route(other, merged, from, to) { result is some(route) and route.size <= other.size }
  }

  steps = all_steps(merged).filter(step => not merged.links[step.arrow].standing.has_failed_check())
  search(steps, nodes_meant(merged, [from]), nodes_meant(merged, [to]))
}

// Whether there would be a route, if it could take the arrows that failed their checks.
fn has_way(merged: Merged, from: Subject, to: Subject) -> Bool {
  claim result == any way: List<Step> { is_way(way, merged, from, to) }

  search(all_steps(merged), nodes_meant(merged, [from]), nodes_meant(merged, [to])) is not none
}

// A step for each reading of an arrow that the outline gives, in any section.
fn all_steps(merged: Merged) -> List<Step> {
  claim every step: Step { result.has(step) == is_step(step, merged) }

  var steps = List<Step>()
  for arrow, link in merged.links {
    if link.reading.kind is not :arrow { continue }
    steps.push(Step { arrow, from: link.reading.from, to: link.reading.to })
    if link.live_rival() is some(rival) {
      steps.push(Step { arrow, from: rival.from, to: rival.to })
    }
  }

  steps
}

// A breadth-first search. It looks for a goal at the end of each step, even one that returns to a
// node that it has reached, so a route from a start to itself is the shortest way round.
fn search(steps: [Step], starts: [Size], goals: [Size]) -> List<Step>? {
  claim if result is some(route) { connects(route, steps, starts, goals) }
  claim every other: List<Step> {
    if connects(other, steps, starts, goals) { result is some(route) and route.size <= other.size }
  }

  var routes = Map<Size, List<Step>>()  // by the node where each ends
  for start in starts { routes[start] = [] }

  var length = 0
  while routes.any((_, route) => route.size == length) {
    invariant has_starts(routes, starts)
    invariant every end, route in routes {
      route.size <= length and ends_at(end, route, steps, starts)
    }

    invariant every step in steps { is_taken(step, routes, length, goals) }

    proof none_shorter(routes, length, steps, starts, goals)
    for done, step in steps {
      invariant has_starts(routes, starts)
      invariant every end, route in routes {
        route.size <= length + 1 and ends_at(end, route, steps, starts)
      }

      invariant every at, each in steps { is_taken(each, routes, length + Int(at < done), goals) }

      route = routes.get(step.from) else continue
      if route.size != length { continue }
      if goals.has(step.to) { return route + [step] }
      if not routes.has(step.to) { routes[step.to] = route + [step] }
    }

    length += 1
  }

  proof none_shorter(routes, length, steps, starts, goals)
  none
}
