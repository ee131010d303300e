// The terms that the claims in route.stet use. They're written apart from the code that they judge.
part of route

spec fn is_route(route: [Step], merged: Merged, from: Subject, to: Subject) -> Bool {
  is_way(route, merged, from, to) and every step in route { not has_failed(step, merged) }
}

// It would be a route, if no check had gone against its arrows.
spec fn is_way(route: [Step], merged: Merged, from: Subject, to: Subject) -> Bool {
  route.size > 0
    and is_meant_at(route[0].from, from, merged)
    and is_meant_at(route[route.size - 1].to, to, merged)
    and is_unbroken(route)
    and every step in route { is_step(step, merged) }
}

spec fn is_unbroken(route: [Step]) -> Bool {
  every at in 1..route.size { route[at].from == route[at - 1].to }
}

// Its arrow has a reading in the outline that points this way.
spec fn is_step(step: Step, merged: Merged) -> Bool {
  link = merged.links.get(step.arrow) else return false
  is_disputed = link.standing is :read_differently | :misread_by_both
  link.reading.kind is :arrow
    and ((link.reading.from == step.from and link.reading.to == step.to)
      or (is_disputed
        and link.rival is some(rival)
        and rival.from == step.from
        and rival.to == step.to))
}

spec fn has_failed(step: Step, merged: Merged) -> Bool {
  merged.links.get(step.arrow)?.standing is some(:ruled_out | :misread_by_both)
}

spec fn is_sure(step: Step, merged: Merged) -> Bool {
  merged.links.get(step.arrow)?.standing is some(:confirmed)
    and merged.nodes.get(step.from)?.standing is some(:confirmed)
    and merged.nodes.get(step.to)?.standing is some(:confirmed)
}

spec fn route_words(route: [Step], merged: Merged, names: [Text]) -> [u8] {
  (some(first), some(final)) = (route.first(), route.last()) else return ""
  warning = if route.all(step => is_sure(step, merged)) { "" } else { "Unconfirmed: " }
  ends = name_at(names, first.from) + " leads to " + name_at(names, final.to)
  count = decimal_with_commas(route.size) + if route.size == 1 { " step" } else { " steps" }
  way = route.map(step => step_words(step, merged, names)).join(", then ")
  warning + ends + " in " + count + ": " + way + ".\n"
}

// It has the label of the first of its arrow's readings that goes its way.
spec fn step_words(step: Step, merged: Merged, names: [Text]) -> [u8] {
  link = merged.links.get(step.arrow) else return ""
  if link.reading.from == step.from and link.reading.to == step.to {
    return arrow_words(link.reading, names)
  }

  if link.rival is some(rival) { arrow_words(rival, names) } else { "" }
}

spec fn arrow_words(arrow: Link, names: [Text]) -> [u8] {
  if labels.is_blank(arrow.label) {
    "by an unlabeled arrow to " + name_at(names, arrow.to)
  } else {
    "by " + quoted(arrow.label) + " to " + name_at(names, arrow.to)
  }
}

// The rest is about the search.
spec fn connects(route: [Step], steps: [Step], starts: [Size], goals: [Size]) -> Bool {
  route.size > 0 and is_walk(route, steps, starts) and goals.has(route[route.size - 1].to)
}

spec fn is_walk(route: [Step], steps: [Step], starts: [Size]) -> Bool {
  (route.size == 0 or starts.has(route[0].from))
    and is_unbroken(route)
    and every step in route { steps.has(step) }
}

spec fn ends_at(end: Size, route: [Step], steps: [Step], starts: [Size]) -> Bool {
  is_walk(route, steps, starts)
    and if route.size == 0 { starts.has(end) } else { route[route.size - 1].to == end }
}

spec fn has_starts(routes: Map<Size, List<Step>>, starts: [Size]) -> Bool {
  every start in starts { is_within(0, start, routes) }
}

spec fn is_within(length: Int, end: Size, routes: Map<Size, List<Step>>) -> Bool {
  routes.get(end) is some(route) and route.size <= length
}

// If the step leads on from a route that's shorter than this, the search has been there, and it
// wasn't a goal.
spec fn is_taken(step: Step, routes: Map<Size, List<Step>>, length: Int, goals: [Size]) -> Bool {
  route = routes.get(step.from) else return true
  route.size >= length or (not goals.has(step.to) and is_within(route.size + 1, step.to, routes))
}

// A way to a goal has more steps than the search has taken, and there's none once it has run dry.
proof fn none_shorter(
  routes: Map<Size, List<Step>>,
  length: Int,
  steps: [Step],
  starts: [Size],
  goals: [Size],
) {
  require has_starts(routes, starts)
  require every step in steps { is_taken(step, routes, length, goals) }
  claim every other: List<Step> {
    if connects(other, steps, starts, goals) {
      other.size > length and any _, route in routes { route.size >= length }
    }
  } by {
    is_followed(other, other.size, routes, length, steps, starts, goals)
  }
}

// The search has kept up with this many steps of the walk, unless it has yet to go that far.
proof fn is_followed(
  walk: [Step],
  count: Int,
  routes: Map<Size, List<Step>>,
  length: Int,
  steps: [Step],
  starts: [Size],
  goals: [Size],
) {
  require has_starts(routes, starts)
  require every step in steps { is_taken(step, routes, length, goals) }
  claim if is_walk(walk, steps, starts) and 0 < count <= walk.size {
    (is_within(count, walk[count - 1].to, routes) and not goals.has(walk[count - 1].to))
      or (count > length and any _, route in routes { route.size >= length })
  }

  if count > 1 {
    is_followed(walk, count - 1, routes, length, steps, starts, goals)
  }
}
