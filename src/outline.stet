// The diagram as text, with one line for each box, group, membership and arrow.
//
// The outline doesn't follow arrows, which is how cycles would repeat or drop them. It lists every
// item once, and only sorts that list by the flow.
import ./description { link_graph }
import ./merge { Entry, Merged, Standing }
import ./rows { Row, is_text_of, to_text }
import ./wording { counted, link_sentence, names_nothing, node_names, node_sentence, tells_of }

pub table Section | heading: Str {
  groups          | "Groups, each with what's inside it:"
  boxes           | "Boxes, each with the arrows that leave it:"
  ruled_out       | "Entered by one helper, but not found when it was checked:"
}

pub data Line { entry: Entry, section: Section, text: Text }

pub fn outline(merged: Merged) -> Text {
  claim is_text_of(result, outline_rows(merged))

  to_text(outline_rows(merged))
}

// The lines of the text. The summary, the headings and the blank lines have no topic.
fn outline_rows(merged: Merged) -> List<Row<Entry?>> {
  // Every link and every node has exactly one line of the text.
  claim every at in 0..merged.links.size { count_about(result, :link(at)) == 1 }
  claim every at in 0..merged.nodes.size { count_about(result, :node(at)) == 1 }

  // That line has its own ends and label, and says first if it's unconfirmed. No other line names
  // anything.
  claim every row in result { is_true_row(row, merged, node_names(merged)) }

  var rows: List<Row<Entry?>> = [Row { topic: none, text: summary(merged) }]
  var section: Section? = none
  all_lines = lines(merged)
  for done, line in all_lines {
    invariant every entry: Entry {
      count_about(rows, entry) == count_of(all_lines[..done], entry)
    }

    invariant every row in rows { is_true_row(row, merged, node_names(merged)) }

    if section != line.section {
      rows.push(Row { topic: none, text: "" })
      rows.push(Row { topic: none, text: line.section.heading })
    }

    section = line.section
    rows.push(Row { topic: line.entry, text: line.text })
  }

  rows
}

spec fn count_about(rows: [Row<Entry?>], entry: Entry) -> Int {
  rows.count(row => row.topic == some(entry))
}

spec fn is_true_row(row: Row<Entry?>, merged: Merged, names: [Text]) -> Bool {
  if row.topic is some(entry) {
    tells_of(row.text, entry, merged, names)
  } else {
    names_nothing(row.text)
  }
}

pub fn lines(merged: Merged) -> List<Line> {
  // Every link and every node has exactly one line.
  claim every at in 0..merged.links.size { count_of(result, :link(at)) == 1 }
  claim every at in 0..merged.nodes.size { count_of(result, :node(at)) == 1 }

  claim every line in result { tells_of(line.text, line.entry, merged, node_names(merged)) }

  (names, ranks) = (node_names(merged), flow_ranks(merged))
  var all_lines = List<Line>()
  for at in 0..merged.nodes.size { all_lines.push(node_line(merged, at, names)) }

  for at in 0..merged.links.size {
    invariant every i: Size { count_of(all_lines, :link(i)) == Int(i < at) }

    all_lines.push(link_line(merged, at, names, ranks))
  }

  all_lines.sorted_by(line => sort_key(line, merged, ranks))
}

spec fn count_of(all_lines: [Line], entry: Entry) -> Int {
  all_lines.count(line => line.entry == entry)
}

fn node_line(merged: Merged, at: Size, names: [Text]) -> Line {
  claim result.entry == :node(at) and tells_of(result.text, :node(at), merged, names)

  node = merged.nodes[at]
  Line { entry: :node(at), section: section_of(merged, at), text: node_sentence(node, names[at]) }
}

fn link_line(merged: Merged, at: Size, names: [Text], ranks: [Size]) -> Line {
  claim result.entry == :link(at) and tells_of(result.text, :link(at), merged, names)

  item = merged.links[at]
  (from, to) = (item.reading.from, item.reading.to)
  section = if item.standing is :ruled_out {
    :ruled_out
  } else {
    section_of(merged, owner_of(merged, at))
  }

  leads_back = section is :boxes and section_of(merged, to) is :boxes and ranks[to] < ranks[from]
  remark = if leads_back { " It leads back to an earlier box." } else { "" }
  indent = if section is :ruled_out { "" } else { "  " }
  Line { entry: :link(at), section, text: indent + link_sentence(item, names, remark) }
}

fn section_of(merged: Merged, at: Size) -> Section {
  node = merged.nodes[at]
  if node.standing is :ruled_out { return :ruled_out }
  if node.reading.kind is :group { :groups } else { :boxes }
}

// The node that a link is listed under: where an arrow starts, or the group that holds a member.
fn owner_of(merged: Merged, at: Size) -> Size {
  link = merged.links[at].reading
  if link.kind is :arrow { link.from } else { link.to }
}

fn sort_key(line: Line, merged: Merged, ranks: [Size]) -> (Int, Size, Bool) {
  match line.entry {
    :node(at) => (Int(line.section), ranks[at], false)
    :link(at) => (Int(line.section), ranks[owner_of(merged, at)], true)
  }
}

// Each node's place in the flow. An arrow leads to a later place unless it closes a cycle.
fn flow_ranks(merged: Merged) -> List<Size> {
  arrows = merged.links.filter_map(link => {
    if link.reading.kind is :arrow and link.standing is not :ruled_out {
      link.reading
    } else {
      none
    }
  })

  // Reverse postorder lists last what it visits first, so the arrows and sources go in backward.
  nodes: List<Int> = List.filled_by(merged.nodes.size, at => at)
  sources = nodes.filter(at => not arrows.any(arrow => arrow.to == at))
  flow = link_graph(nodes.size, arrows.reversed())

  // allow(slow-guard): it looks at each start once, as the search itself does.
  order = flow.postorder(sources.reversed() + nodes).reversed()
  var ranks: List<Size> = List.filled(nodes.size, 0)
  for rank, node in order { ranks[node] = rank }
  ranks
}

fn summary(merged: Merged) -> Text {
  claim names_nothing(result)

  nodes = merged.nodes.filter(node => node.standing is not :ruled_out)
  links = merged.links.filter(link => link.standing is not :ruled_out)
  boxes = counted(nodes.count(node => node.reading.kind is :box), "box", "boxes")
  groups = counted(nodes.count(node => node.reading.kind is :group), "group", "groups")
  arrows = counted(links.count(link => link.reading.kind is :arrow), "arrow", "arrows")
  status = progress(merged)
  "It has {boxes}, {groups} and {arrows}. {status}"
}

const all_confirmed = "Two helpers have seen each of them."

fn progress(merged: Merged) -> Text {
  claim names_nothing(result)

  // She isn't told that it's all confirmed while anything is in doubt.
  claim if result == all_confirmed {
    merged.nodes.all(node => node.standing is :confirmed | :ruled_out)
      and merged.links.all(link => link.standing is :confirmed | :ruled_out)
  }

  if not merged.has_two_descriptions {
    return "Only one helper has described it so far, so all of it is unconfirmed."
  }

  doubts = merged.nodes.count(node => is_in_doubt(node.standing))
    + merged.links.count(link => is_in_doubt(link.standing))
  if doubts == 0 { return all_confirmed }
  "Two helpers have described it, and {counted(doubts, "detail is", "details are")} unconfirmed."
}

fn is_in_doubt(standing: Standing) -> Bool { standing is not :confirmed | :ruled_out }
