// The terms that the claims in subject.stet use. They're written apart from the code that they
// judge.
part of subject

// The node has this label in the outline, as a reading that hasn't lost.
pub spec fn has_label(node: Item<Node>, key: [u8]) -> Bool {
  labels.key(node.reading.label) == key
    or (node.standing is :read_differently | :misread_by_both
      and node.rival is some(rival)
      and labels.key(rival.label) == key)
}

pub spec fn is_proposed(node: Item<Node>, key: [u8]) -> Bool {
  node.revision is :proposed(label) and labels.key(label) == key
}

// The node had this label until a check.
spec fn has_lost(node: Item<Node>, key: [u8]) -> Bool {
  (node.standing is not :read_differently | :misread_by_both
      and node.rival is some(rival)
      and labels.key(rival.label) == key)
    or (node.revision is :corrected(former) | :joined(former)
      and former.any(label => labels.key(label) == key))
}

// The node has this label, or a checker says so. Or it has lost it, and no node that stands has it.
pub spec fn is_called(node: Item<Node>, key: [u8], merged: Merged) -> Bool {
  has_label(node, key)
    or is_proposed(node, key)
    or (has_lost(node, key) and not is_in_use(key, merged))
}

spec fn is_in_use(key: [u8], merged: Merged) -> Bool {
  merged.nodes.any(node => node.standing is not :ruled_out and has_label(node, key))
}

pub spec fn is_meant(node: Item<Node>, subject: Subject, merged: Merged) -> Bool {
  match subject {
    :labeled(key) => is_called(node, key, merged)
    :numbered(origins) => any origin in origins { node.source.at(origin.side) == some(origin.at) }
    :respelled(keys) => any key in keys { is_called(node, key, merged) }
  }
}

pub spec fn is_meant_at(at: Int, subject: Subject, merged: Merged) -> Bool {
  merged.nodes.get(at) is some(node) and is_meant(node, subject, merged)
}

// The nodes of the first subject come before all the others.
pub spec fn begins_with_first(found: [Size], subjects: [Subject], merged: Merged) -> Bool {
  every i, at in found {
    every j in 0..i {
      if subjects.size > 0 and is_meant_at(at, subjects[0], merged) {
        is_meant_at(found[j], subjects[0], merged)
      }
    }
  }
}
