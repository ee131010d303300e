// What checkers' corrections do to the items of the combined diagram.
part of merge

// Two readings can be corrected together only if their labels are all that they differ in.
pub fn can_correct_node(node: Item<Node>) -> Bool {
  node.is_open and (node.rival?.kind else node.reading.kind) == node.reading.kind
}

pub fn can_correct_link(link: Item<Link>) -> Bool {
  link.is_open
    and link.reading.kind is :arrow
    and (link.rival?.from else link.reading.from) == link.reading.from
}

fn Testimony.revised_node(self, take node: Item<Node>) -> Item<Node> {
  claim if @is_faithful_node(node) { @is_faithful_node(result) }

  if not can_correct_node(node) { return node }
  correction = correction_of(node.question, @answers) else return node
  if correction.agreement is none { return awaiting(node, correction) }
  reading = Node { ..node.reading, label: correction.label }
  settled(node, reading, :corrected(all_labels(node)))
}

fn Testimony.revised_link(self, take link: Item<Link>, nodes: [Item<Node>]) -> Item<Link> {
  claim if @is_faithful_link(link, nodes) { @is_faithful_link(result, nodes) }

  if not can_correct_link(link) { return link }
  if @correction_for_both(link, nodes) is some(label) { return corrected_link(link, label) }
  correction = correction_of(link.question, @answers) else return link
  if correction.agreement is none { return awaiting(link, correction) }
  corrected_link(link, correction.label)
}

fn corrected_link(link: Item<Link>, label: Text) -> Item<Link> {
  settled(link, Link { ..link.reading, label }, :corrected([]))
}

// The item stays as it was, and the follow-up takes its question's place.
fn awaiting<T: Copy + Owned>(take item: Item<T>, correction: Correction) -> Item<T> {
  Item { ..item, question: correction.follow_up, revision: :proposed(correction.label) }
}

fn settled<T: Copy + Owned>(item: Item<T>, take reading: T, take revision: Revision) -> Item<T> {
  Item { source: item.source, reading, standing: :confirmed, question: item.question, revision }
}

// Every label that the node has had in an outline.
fn all_labels(node: Item<Node>) -> List<Text> {
  var all: List<Text> = [node.reading.label]
  if node.rival is some(rival) { all.push(rival.label) }
  match node.revision {
    :unrevised => {}
    :proposed(label) => all.push(label)
    :corrected(former) | :joined(former) => all.extend(former)
  }

  all
}

// The ids that a node has had, the latest last. It gets a new one when it's corrected or joined.
fn ids_of(node: Item<Node>) -> List<Text> {
  id = pair_id(node.source)
  if node.revision is :corrected(_) { [id, corrected_id(id)] } else { ids_before_join(node) + [id] }
}

fn ids_before_join(node: Item<Node>) -> List<Text> {
  (:joined(_), :both(i, j)) = (node.revision, node.source) else return []
  (ours, theirs) = (pair_id(:only_first(i)), pair_id(:only_second(j)))
  [ours, corrected_id(ours), theirs, corrected_id(theirs)]
}

fn corrected_id(id: Str) -> Text { "{id}c" }

// A question's id names the link's ends, so that it's asked afresh if an end is corrected, is
// joined or proves to be two boxes. But a link that two helpers saw before a correction or a join
// keeps the id that it had, unless it has since been paired with another.
fn Testimony.link_question(self, pair: Pair, from_ids: [Text], to_ids: [Text]) -> Text {
  var question = ""
  for from in from_ids {
    for to in to_ids {
      question = link_id(pair, from, to)
      if @has_confirmed(question, pair) { return question }
    }
  }

  question
}

fn link_id(pair: Pair, from: Str, to: Str) -> Text { "link-{pair_id(pair)}-{from}-{to}" }

// Whether the question ended with two helpers having seen one of its readings, or a correction.
fn Testimony.has_confirmed(self, question: Str, pair: Pair) -> Bool {
  answers = @answers.get(question) else return false
  if correction_of(question, @answers)?.agreement is not none { return true }
  verdicts = Side.all
    .filter(side => pair.at(side) is not none)
    .map(side => verdict(side, @describers, answers))
  verdicts.has(:seen) and not verdicts.has(:undecided)
}
