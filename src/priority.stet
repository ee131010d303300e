// Which dispute is handed out next.
import ./labels
import ./merge { Entry, Merged, label_keys }
import ./questions { Dispute }

// The positions of the nodes that she has asked about: those that she asked for by name, the latest
// first, and then those whose labels are in her posted question.
pub fn nodes_of_interest(merged: Merged, asked_about: [Text], question: Str) -> List<Size> {
  keys = merged.nodes.map(node => label_keys(node))
  var found = List<Size>()
  for asked in asked_about {
    for at, own_keys in keys {
      if own_keys.has(asked) { found.push_unique(at) }
    }
  }

  question_words = labels.spaced_words(question)
  for at, own_keys in keys {
    if own_keys.any(key => labels.mentions(question_words, key)) { found.push_unique(at) }
  }

  found
}

// Disputes that touch a node of interest come first. Next are those about its neighbors, which keep
// its arrows unconfirmed. Ties go to the earliest in the list.
pub fn most_pressing(disputes: [Dispute], merged: Merged, interests: [Size]) -> Dispute? {
  claim (result is none) == disputes.is_empty()
  claim if result is some(chosen) { disputes.has(chosen) }

  // No dispute that touches a box that she asked about is passed over for one that doesn't.
  claim if result is some(chosen) {
    every passed in disputes {
      if concerns_her(passed, merged, interests) { concerns_her(chosen, merged, interests) }
    }
  }

  for node in interests {
    if disputes.first_where(dispute => touches(dispute.about, node, merged)) is some(found) {
      return found
    }
  }

  for node in interests {
    neighbors = neighbors_of(node, merged)
    found = disputes.first_where(dispute => dispute.about is :node(at) and neighbors.has(at))
    if found is some(nearby) { return nearby }
  }

  if disputes.first() is some(earliest) { earliest } else { none }
}

// The dispute is about a node of interest, or about a link that starts or ends at one.
spec fn concerns_her(dispute: Dispute, merged: Merged, interests: [Size]) -> Bool {
  any node in interests {
    match dispute.about {
      :node(at) => at == node
      :link(at) => merged.links.get(at) is some(link)
        and (link.reading.from == node or link.reading.to == node)
    }
  }
}

fn touches(about: Entry, node: Size, merged: Merged) -> Bool {
  match about {
    :node(at) => at == node
    :link(at) => merged.links[at].reading.joins(node)
  }
}

fn neighbors_of(node: Size, merged: Merged) -> Set<Size> {
  var neighbors = Set<Size>()
  for link in merged.links {
    if link.reading.joins(node) { neighbors.extend([link.reading.from, link.reading.to]) }
  }

  neighbors
}
