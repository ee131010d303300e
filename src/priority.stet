// Which dispute is handed out next.
part priority_terms

import ./description { Node }
import ./diagram { Diagram }
import ./disputes { Dispute, is_open_dispute, open_disputes }
import ./mentions { mentioned }
import ./merge { Entry, Item, Merged }
import ./review { HerJoins, Review }
import ./subject {
  Origin, Subject, all_keys, is_called, is_meant, is_meant_at, keys_by_node, nodes_meant, origin_of,
}

// The dispute to give this helper now, if there's one that they could answer.
pub fn next_dispute(
  diagram: Diagram,
  merged: Merged,
  review: Review,
  helper: Str,
  now: Moment,
) -> Dispute? {
  // It's open and free for them, and there's none only if nothing is.
  claim if result is some(chosen) { could_be_given(chosen, merged, review, helper, now) }
  claim every other: Dispute {
    if could_be_given(other, merged, review, helper, now) { result is not none }
  }

  // If they could be given one that touches a box that she asked about, they get such a one.
  claim every other: Dispute {
    if could_be_given(other, merged, review, helper, now)
        and touches_her_box(other, merged, diagram, review) {
      result is some(chosen) and touches_her_box(chosen, merged, diagram, review)
    }
  }

  // The same goes for what she asked about last, ahead of her other boxes.
  claim every other: Dispute {
    if could_be_given(other, merged, review, helper, now)
        and touches_latest(other, merged, diagram) {
      result is some(chosen) and touches_latest(chosen, merged, diagram)
    }
  }

  available = open_disputes(merged).filter(it => review.is_available(it.id, helper, now))
  interests = nodes_of_interest(merged, diagram.asked_about, diagram.question, review.her_joins)
  pressing = most_pressing(available, merged, interests)

  // What she asked about last leads her interests. Without this step, the proof takes a long
  // search.
  prove every node in interests {
    every passed in available {
      if is_latest(node, merged, diagram.asked_about) and is_about(passed.about, node, merged) {
        pressing is some(chosen) and touches_latest(chosen, merged, diagram)
      }
    }
  }

  pressing
}

// The positions of the nodes that she has asked about, in the order of her subjects.
fn nodes_of_interest(
  merged: Merged,
  asked_about: [Subject],
  question: Text,
  joins: HerJoins,
) -> List<Size> {
  claim every at: Size {
    result.has(at)
      == (merged.nodes.get(at) is some(node)
        and is_hers(node, merged, asked_about, question, joins))
  }

  // Those that she asked for last come before all the others.
  claim every i, at in result {
    every j in 0..i {
      if is_latest(at, merged, asked_about) { is_latest(result[j], merged, asked_about) }
    }
  }

  subjects = her_subjects(merged, asked_about, question)
  prove every node in merged.nodes {
    is_hers(node, merged, asked_about, question, joins)
      == subjects.any(subject => is_or_was_meant(node, subject, merged, joins))
  }

  nodes_meant(merged, with_joined(subjects, joins))
}

// What she has asked for by name, the latest first, and then the labels in her posted question.
fn her_subjects(merged: Merged, asked_about: [Subject], question: Text) -> List<Subject> {
  asked_about + mentioned(question, all_keys(merged)).map(key => Subject.labeled(key))
}

// Follows each subject with the joined nodes that were hers by its labels. Those labels may no
// longer find them, so they go by origin. `numbered` is the case for that, though she gave no
// number.
fn with_joined(subjects: [Subject], joins: HerJoins) -> List<Subject> {
  claim if subjects.size > 0 { result.size > 0 and result[0] == subjects[0] }
  claim every node: Item<Node>, merged: Merged {
    result.any(subject => is_meant(node, subject, merged))
      == subjects.any(subject => is_or_was_meant(node, subject, merged, joins))
  }

  var all = List<Subject>()
  for done, subject in subjects {
    invariant every node: Item<Node>, merged: Merged {
      all.any(each => is_meant(node, each, merged))
        == subjects[..done].any(each => is_or_was_meant(node, each, merged, joins))
    }

    all.push(subject)
    origins = joined_as(subject, joins)
    if not origins.is_empty() { all.push(:numbered(origins)) }
  }

  all
}

// The nodes that were hers by one of this subject's labels when they were joined.
fn joined_as(subject: Subject, joins: HerJoins) -> List<Origin> {
  claim every node: Item<Node> {
    was_meant(node, subject, joins)
      == any origin in result { node.source.at(origin.side) == some(origin.at) }
  }

  keys = subject.keys()
  var origins = List<Origin>()
  for done, key in keys {
    invariant every origin: Origin {
      origins.has(origin)
        == any each in keys[..done] { joins.get(each) is some(joined) and joined.has(origin) }
    }

    if joins.get(key) is some(joined) { origins.extend(joined) }
  }

  origins
}

// The nodes at these positions are being joined. This records each label by which either is hers.
pub fn keep_hers(edit joins: HerJoins, diagram: Diagram, merged: Merged, at: Size, partner: Size) {
  keys = keys_by_node(merged)
  for key in her_subjects(merged, diagram.asked_about, diagram.question).flat_map(it => it.keys()) {
    if keys[at].has(key) or keys[partner].has(key) {
      joins.get_or_insert(key, []).push_unique(origin_of(merged.nodes[at].source))
    }
  }
}

// Disputes that touch a node of interest come first. Next are those about its neighbors, which keep
// its arrows unconfirmed. Ties go to the earliest in the list.
fn most_pressing(disputes: [Dispute], merged: Merged, interests: [Size]) -> Dispute? {
  claim (result is none) == disputes.is_empty()
  claim if result is some(chosen) { disputes.has(chosen) }

  // It touches the earliest of her boxes that any of them touches.
  claim every i, node in interests {
    every passed in disputes {
      if is_about(passed.about, node, merged) {
        result is some(chosen)
          and any j in 0..i + 1 { is_about(chosen.about, interests[j], merged) }
      }
    }
  }

  for node in interests {
    if disputes.first_where(dispute => touches(dispute.about, node, merged)) is some(found) {
      return found
    }
  }

  for node in interests {
    neighbors = neighbors_of(node, merged)
    found = disputes.first_where(dispute => dispute.about is :node(at) and neighbors.has(at))
    if found is some(nearby) { return nearby }
  }

  if disputes.first() is some(earliest) { earliest } else { none }
}

fn touches(about: Entry, node: Size, merged: Merged) -> Bool {
  match about {
    :node(at) => at == node
    :link(at) => merged.links[at].reading.touches(node)
  }
}

fn neighbors_of(node: Size, merged: Merged) -> Set<Size> {
  var neighbors = Set<Size>()
  for link in merged.links {
    if link.reading.touches(node) { neighbors.extend([link.reading.from, link.reading.to]) }
  }

  neighbors
}
