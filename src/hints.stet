// Chooses the hints that help to find a box in the picture, where its label alone may not.
import ./description { Link, LinkKind }
import ./labels
import ./merge { Entry, Merged, is_same_node }

pub type Hint =
  | one_of_several(node: Size, count: Int)  // This many nodes have that one's label.
  | link(Link)

const most_links_hinted = 3

pub fn hints_for(about: Entry, merged: Merged) -> List<Hint> {
  match about {
    :node(at) => whereabouts(merged, at, none)
    :link(at) => link_hints(merged, at)
  }
}

// A link gets hints for just those of its ends that share a label.
fn link_hints(merged: Merged, at: Size) -> List<Hint> {
  link = merged.links[at].reading
  var hints = List<Hint>()
  for end in Set.of([link.from, link.to]) {
    if not numbered_alongside(merged, end).is_empty() { hints.append(whereabouts(merged, end, at)) }
  }

  hints
}

// The other nodes that have this one's kind and first reading, so that only a number tells them
// apart. Unlike the namesakes that a question sets aside, they may have failed their checks.
fn numbered_alongside(merged: Merged, at: Size) -> List<Size> {
  var found = List<Size>()
  for other, node in merged.nodes {
    if other != at and is_same_node(node.reading, merged.nodes[at].reading) { found.push(other) }
  }

  found
}

// Where a node is, by a few of its links, apart from the one that's being asked about. Each is
// chosen to tell it from the lookalikes that the earlier ones would fit too.
fn whereabouts(merged: Merged, at: Size, asked: Size?) -> List<Hint> {
  var hints = List<Hint>(), lookalikes = numbered_alongside(merged, at)
  if not lookalikes.is_empty() {
    hints.push(:one_of_several(node: at, count: lookalikes.size + 1))
  }

  var clues = clues_to(merged, at, asked)
  for _ in 0..most_links_hinted {
    best = clues.find_min_by(clue => {
      left = lookalikes.count(other => clue.fits.has(other))
      (left == lookalikes.size, not clue.is_confirmed, left)
    }) else break

    clue = clues.remove(best)
    lookalikes.retain(other => clue.fits.has(other))
    hints.push(:link(clue.link))
  }

  hints
}

// One of a node's links, and all the nodes that have a link that looks the same.
data Clue { link: Link, is_confirmed: Bool, fits: Set<Size> }

fn clues_to(merged: Merged, at: Size, asked: Size?) -> List<Clue> {
  var having = Map<Look, Set<Size>>()
  for link in merged.links {
    if link.standing is :ruled_out { continue }
    for end in [link.reading.from, link.reading.to] {
      having.get_or_insert(look(merged, link.reading, end), Set()).add(end)
    }
  }

  var clues = List<Clue>()
  for position, link in merged.links {
    if link.standing is :ruled_out or not link.reading.touches(at) or asked == position { continue }
    fits = having.get(look(merged, link.reading, at)) else panic("it was added above")
    clues.push(Clue { link: link.reading, is_confirmed: link.standing is :confirmed, fits })
  }

  clues
}

// What a helper sees of a link from one of its ends.
data Look { kind: LinkKind, label: Text, is_outward: Bool, far_label: Text }

fn look(merged: Merged, link: Link, end: Size) -> Look {
  is_outward = link.from == end
  far = merged.nodes[if is_outward { link.to } else { link.from }]
  (label, far_label) = (labels.visible(link.label), labels.visible(far.reading.label))
  Look { kind: link.kind, label, is_outward, far_label }
}
