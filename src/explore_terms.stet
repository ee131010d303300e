// The terms that the claims in explore.stet use. They're written apart from the code that they
// judge.
part of explore

// Someone who is walking in this direction can follow the link from `near` to `far`: it's an arrow
// that hasn't been ruled out, and a reading that hasn't lost goes that way.
spec fn leads(link: Item<Link>, direction: Direction, near: Size, far: Size) -> Bool {
  (from, to) = if direction is :from { (near, far) } else { (far, near) }
  is_disputed = link.standing is :read_differently | :misread_by_both
  link.reading.kind is :arrow
    and link.standing is not :ruled_out
    and ((link.reading.from == from and link.reading.to == to)
      or (is_disputed and link.rival is some(rival) and rival.from == from and rival.to == to))
}

spec fn leads_from_any(link: Item<Link>, starts: [Size], direction: Direction) -> Bool {
  any start in starts {
    any far: Size { leads(link, direction, start, far) }
  }
}

// It's an arrow that was ruled out, and that was entered as leading this way from one of the nodes.
spec fn is_unfound(link: Item<Link>, nodes: [Size], direction: Direction) -> Bool {
  link.standing is :ruled_out and any at in nodes { is_near_end(at, link.reading, direction) }
}

spec fn denies_nothing(rows: [Row<Topic>]) -> Bool {
  every row in rows {
    not denies_arrows(row.text, :to) and not denies_arrows(row.text, :from)
  }
}

spec fn denies_arrows(line: [u8], direction: Direction) -> Bool {
  match direction {
    :from => line.starts_with("No arrows lead from")
    :to => line.starts_with("No arrows lead to")
  }
}

// Whatever its standing, no arrow leads this way from any node that she means.
spec fn has_no_arrows(merged: Merged, subject: Subject, direction: Direction) -> Bool {
  every link in merged.links {
    every at, node in merged.nodes {
      if is_meant(node, subject, merged) {
        not is_near_end(at, link.reading, direction)
          and not (link.live_rival() is some(rival) and is_near_end(at, rival, direction))
      }
    }
  }
}

// An arrow that touches one of the nodes is either followed, or told of as not found.
proof fn none_either_way(
  merged: Merged,
  subject: Subject,
  nodes: [Size],
  starts: [Size],
  direction: Direction,
) {
  require every at, node in merged.nodes {
    if is_meant(node, subject, merged) {
      nodes.has(at) and (node.standing is :ruled_out or starts.has(at))
    }
  }

  claim has_no_arrows(merged, subject, direction) or any link in merged.links {
    leads_from_any(link, starts, direction) or is_unfound(link, nodes, direction)
  }
}

spec fn is_near_end(at: Int, link: Link, direction: Direction) -> Bool {
  link.kind is :arrow and at == if direction is :from { link.from } else { link.to }
}

spec fn count_about(rows: [Row<Topic>], topic: Topic) -> Int {
  rows.count(row => row.topic == topic)
}

spec fn is_true_row(row: Row<Topic>, merged: Merged, starts: [Size], names: [Text]) -> Bool {
  match row.topic {
    :node(_) | :membership(_) | :nothing => is_true_introduction(row, merged, names)
    :arrow(_, at) | :unfound(_, at) => tells_of(row.text, :link(at), merged, names)
    :farther(direction, boxes) => {
      words = farther_words(boxes, direction, names)
      row.text == "Unconfirmed: " + words
        or (row.text == words and are_sure(boxes, merged, starts, direction))
    }
  }
}

spec fn is_true_introduction(row: Row<Topic>, merged: Merged, names: [Text]) -> Bool {
  match row.topic {
    :node(at) => tells_of(row.text, :node(at), merged, names)
    :membership(at) => tells_of(row.text, :link(at), merged, names)
    :nothing => names_nothing(row.text)
    :arrow(_, _) | :farther(_, _) | :unfound(_, _) => false
  }
}

spec fn is_true_unfound(row: Row<Topic>, merged: Merged, names: [Text]) -> Bool {
  match row.topic {
    :unfound(_, at) => tells_of(row.text, :link(at), merged, names)
    :nothing => names_nothing(row.text)
    else => false
  }
}

spec fn farther_words(boxes: [Size], direction: Direction, names: [Text]) -> [u8] {
  direction.farther + ": " + boxes.map(at => name_at(names, at)).join(", ") + "."
}

// Each of the boxes is confirmed, and confirmed arrows lead all the way to it from a start.
spec fn are_sure(boxes: [Size], merged: Merged, starts: [Size], direction: Direction) -> Bool {
  any trail: List<Size> {
    is_sure_trail(trail, merged, starts, direction) and every at in boxes {
      trail.has(at) and merged.nodes.get(at)?.standing is some(:confirmed)
    }
  }
}

// Each node of the trail is a start, or a confirmed arrow leads to it from an earlier one.
spec fn is_sure_trail(trail: [Size], merged: Merged, starts: [Size], direction: Direction) -> Bool {
  every i, at in trail {
    starts.has(at) or any j in 0..i { surely_leads(merged, direction, trail[j], at) }
  }
}

spec fn surely_leads(merged: Merged, direction: Direction, near: Size, far: Size) -> Bool {
  any link in merged.links {
    link.standing is :confirmed and leads(link, direction, near, far)
  }
}

spec fn may_lead(merged: Merged, direction: Direction, near: Size, far: Size) -> Bool {
  any link in merged.links { leads(link, direction, near, far) }
}

// Wherever an arrow leads on from a box that the rows tell of, they tell of that box too.
spec fn misses_no_box(
  rows: [Row<Topic>],
  merged: Merged,
  starts: [Size],
  direction: Direction,
) -> Bool {
  every near: Size, far: Size {
    if may_lead(merged, direction, near, far)
        and (is_near(near, merged, starts, direction) or is_listed(near, rows, direction)) {
      is_near(far, merged, starts, direction) or is_listed(far, rows, direction)
    }
  }
}

// It's a start, or the far end of an arrow that has its own line.
spec fn is_near(at: Size, merged: Merged, starts: [Size], direction: Direction) -> Bool {
  starts.has(at) or any start in starts { may_lead(merged, direction, start, at) }
}

spec fn is_listed(at: Size, rows: [Row<Topic>], direction: Direction) -> Bool {
  any row in rows {
    row.topic is :farther(way, boxes) and way == direction and boxes.has(at)
  }
}
