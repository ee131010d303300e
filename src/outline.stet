// The diagram as text, with one line for each box, group, membership and arrow.
//
// The outline doesn't follow arrows, which is how cycles would repeat or drop them. It lists every
// item once, and only sorts that list by the flow.
import ./description { link_graph }
import ./merge { Entry, Merged }
import ./wording { link_sentence, node_names, node_sentence }

pub table Section | heading: Str {
  groups          | "Groups, each with what's inside it:"
  boxes           | "Boxes, each with the arrows that leave it:"
  ruled_out       | "Entered by one helper, but not found when it was checked:"
}

pub data Line { entry: Entry, section: Section, text: Text }

pub fn outline(merged: Merged) -> Text {
  var text = summary(merged), section: Section? = none
  for line in lines(merged) {
    if section != line.section { text.add("\n{line.section.heading}\n") }
    section = line.section
    is_indented = line.entry is :link(_) and line.section is not :ruled_out
    text.add("{if is_indented { "  " } else { "" }}{line.text}\n")
  }

  text
}

pub fn lines(merged: Merged) -> List<Line> {
  // Every link and every node has exactly one line.
  claim every at in 0..merged.links.size { count_of(result, :link(at)) == 1 }
  claim every at in 0..merged.nodes.size { count_of(result, :node(at)) == 1 }

  // A line about anything that isn't confirmed begins by saying so.
  claim every line in result { is_honest(line, merged) }

  (names, ranks) = (node_names(merged), flow_ranks(merged))
  var all_lines = List<Line>()
  for at in 0..merged.nodes.size {
    invariant every i: Size { count_of(all_lines, :node(i)) == Int(i < at) }
    invariant every i: Size { count_of(all_lines, :link(i)) == 0 }

    all_lines.push(node_line(merged, at, names))
  }

  for at in 0..merged.links.size {
    invariant every i: Size { count_of(all_lines, :node(i)) == Int(i < merged.nodes.size) }
    invariant every i: Size { count_of(all_lines, :link(i)) == Int(i < at) }

    all_lines.push(link_line(merged, at, names, ranks))
  }

  all_lines.sorted_by(line => sort_key(line, merged, ranks))
}

spec fn count_of(all_lines: [Line], entry: Entry) -> Int {
  all_lines.count(line => line.entry == entry)
}

spec fn is_honest(line: Line, merged: Merged) -> Bool {
  is_confirmed = match line.entry {
    :node(at) => merged.nodes.get(at)?.standing is some(:confirmed)
    :link(at) => merged.links.get(at)?.standing is some(:confirmed)
  }

  is_confirmed or line.text.starts_with("Unconfirmed: ")
}

fn node_line(merged: Merged, at: Size, names: [Text]) -> Line {
  claim result.entry == :node(at) and is_honest(result, merged)

  node = merged.nodes[at]
  Line { entry: :node(at), section: section_of(merged, at), text: node_sentence(node, names[at]) }
}

fn link_line(merged: Merged, at: Size, names: [Text], ranks: [Size]) -> Line {
  claim result.entry == :link(at) and is_honest(result, merged)

  item = merged.links[at]
  (from, to) = (item.reading.from, item.reading.to)
  section = if item.standing is :ruled_out {
    :ruled_out
  } else {
    section_of(merged, owner_of(merged, at))
  }

  leads_back = section is :boxes and section_of(merged, to) is :boxes and ranks[to] < ranks[from]
  remark = if leads_back { " It leads back to an earlier box." } else { "" }
  Line { entry: :link(at), section, text: link_sentence(item, names) + remark }
}

fn section_of(merged: Merged, at: Size) -> Section {
  node = merged.nodes[at]
  if node.standing is :ruled_out { return :ruled_out }
  if node.reading.kind is :group { :groups } else { :boxes }
}

// The node that a link is listed under: where an arrow starts, or the group that holds a member.
fn owner_of(merged: Merged, at: Size) -> Size {
  link = merged.links[at].reading
  if link.kind is :arrow { link.from } else { link.to }
}

fn sort_key(line: Line, merged: Merged, ranks: [Size]) -> (Int, Size, Bool) {
  match line.entry {
    :node(at) => (Int(line.section), ranks[at], false)
    :link(at) => (Int(line.section), ranks[owner_of(merged, at)], true)
  }
}

// Each node's place in the flow. An arrow leads to a later place unless it closes a cycle.
fn flow_ranks(merged: Merged) -> List<Size> {
  arrows = merged.links.filter_map(link => {
    if link.reading.kind is :arrow and link.standing is not :ruled_out {
      link.reading
    } else {
      none
    }
  })

  // Reverse postorder lists last what it visits first, so the arrows and sources go in backward.
  nodes: List<Int> = List.filled_by(merged.nodes.size, at => at)
  sources = nodes.filter(at => not arrows.any(arrow => arrow.to == at))
  flow = link_graph(nodes.size, arrows.reversed())

  // allow(slow-guard): it looks at each start once, as the search itself does.
  order = flow.postorder(sources.reversed() + nodes).reversed()
  var ranks: List<Size> = List.filled(nodes.size, 0)
  for rank, node in order { ranks[node] = rank }
  ranks
}

fn summary(merged: Merged) -> Text {
  nodes = merged.nodes.filter(node => node.standing is not :ruled_out)
  links = merged.links.filter(link => link.standing is not :ruled_out)
  boxes = nodes.count(node => node.reading.kind is :box).with_noun("box", "boxes")
  groups = nodes.count(node => node.reading.kind is :group).with_noun("group", "groups")
  arrows = links.count(link => link.reading.kind is :arrow).with_noun("arrow", "arrows")
  doubts = nodes.count(node => node.standing is not :confirmed)
    + links.count(link => link.standing is not :confirmed)

  status = if not merged.has_two_descriptions {
    "Only one helper has described it so far, so all of it is unconfirmed."
  } else if doubts == 0 {
    "Two helpers have seen each of them."
  } else {
    "Two helpers have described it, and {doubts.with_noun("detail is", "details are")} unconfirmed."
  }

  "It has {boxes}, {groups} and {arrows}. {status}\n"
}
