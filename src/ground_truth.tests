// Tests the whole path from two transcripts to the outline's text, against a diagram whose truth is
// known. The expectations come from what each helper did, and share no code with the program.
import random
import ./disputes { open_disputes }
import ./drawing { Drawing, Handling, Shape, TrueArrow, true_label }
import ./explore { Direction }
import ./hearing {
  Fact, bare_sentence, confirmed_facts, is_confirmed, last_section, lines_with, standing_part,
  told_by,
}
import ./merge { Testimony }
import ./outline { outline }
import ./questions { question_for }
import ./sketch { asked, shuffled, sketch, testimony_of }
import ./truthful { phrases_in, shows, true_choice }
import ./verdict { Answer, Choice }
import ./description

fn lines_about(text: Str, fact: Fact) -> List<Str> {
  text.lines().filter(line => told_by(line).has(fact))
}

// Those of the facts that the phrase tells of.
fn found_in(facts: [Fact], phrase: Str) -> List<Fact> {
  told_by(phrase).filter(fact => facts.has(fact))
}

// Reversing an arrow from a box to itself changes nothing.
fn effect(arrow: TrueArrow, handling: Handling) -> Handling {
  if handling is :reverses and arrow.from == arrow.to { :copies } else { handling }
}

test "each arrow is on one line, which is confirmed just if both helpers entered it alike" (
  arrows: List<TrueArrow>,
  seed: u32,
) {
  text = outline(Drawing { arrows }.described(seed).merge())
  for at, arrow in arrows {
    (bo, cy) = (effect(arrow, arrow.bo), effect(arrow, arrow.cy))
    found = lines_with(text, true_label(at))
    has_its_label = bo is :copies | :reverses or cy is :copies | :reverses
    expect found.size == Int(has_its_label)
    if has_its_label { expect is_confirmed(found[0]) == (bo == cy) }

    for (name, handling) in [("bo", bo), ("cy", cy)] {
      relabeled = lines_with(text, "<{at} by {name}>")
      expect relabeled.size == Int(handling is :relabels)
        and not relabeled.any(line => is_confirmed(line))
    }
  }
}

test "so is each box, group and membership, whatever the helpers miss, misspell or invent" (
  drawing: Drawing,
  seed: u32,
) {
  (bo, cy) = (drawing.facts(:bo), drawing.facts(:cy))
  text = outline(drawing.described(seed).merge())
  for fact in bo + cy {
    found = lines_about(text, fact)
    expect found.size == 1 and is_confirmed(found[0]) == (bo.has(fact) and cy.has(fact))
  }

  for line in lines_with(text, "\"") { expect told_by(line).any(fact => (bo + cy).has(fact)) }
}

test "so is each arrow, whichever boxes a helper takes for groups, or groups for boxes" (
  drawing: Drawing,
  mistaken: List<Shape>,
  is_first: Bool,
  seed: u32,
) {
  right = drawing.transcript(:truth).to_description()
  var wrong = shuffled(right, seed)
  for edit node in wrong.nodes {
    if mistaken.any(shape => shape.right == node.label) {
      node.kind = if node.kind is :box { :group } else { :box }
    }
  }

  wrong.links =
    wrong.links.filter(link => link.kind is :arrow or wrong.nodes[link.to].kind is :group)
  var testimony = if is_first { testimony_of(wrong, right) } else { testimony_of(right, wrong) }
  truth = drawing.facts(:truth)
  for fact in truth.filter(fact => fact is :arrow(_, _, _)) {
    expect lines_about(outline(testimony.merge()), fact).size == 1
  }

  // True answers then leave just what's there.
  while open_disputes(testimony.merge()).first() is some(dispute) {
    question = question_for(dispute, testimony.merge())
    choice = true_choice(question.text, phrase => not found_in(truth, phrase).is_empty())
    testimony.answers[dispute.id] = [Answer { helper: "di", choice }]
  }

  confirmed = confirmed_facts(outline(testimony.merge()))
  expect confirmed.size == truth.size and truth.all(fact => confirmed.has(fact))
}

test "one description is told in full, and none of it is confirmed" (drawing: Drawing) {
  text = outline(merge.sole_testimony("bo", drawing.transcript(:bo).to_description()).merge())
  told = text.lines().flat_map(line => told_by(line))
  expect told.size == drawing.facts(:bo).size and drawing.facts(:bo).all(fact => told.has(fact))
  expect confirmed_facts(text).is_empty()
}

type Helper = bo | cy | di | ed

// A describer who insists goes by their own description. Anyone else looks at the real diagram.
type Manner = looks | insists | cant_tell
data Turn { helper: Helper, manner: Manner, pick: u8 }

type Checking {
  truth: List<Fact>,
  testimony: Testimony,
  entered: Map<Helper, List<Fact>>,
  seen: Map<Helper, List<Fact>>,  // what each helper has entered, or said that they see
}

fn Checking.new(drawing: Drawing, seed: u32) -> Checking {
  (truth, testimony) = (drawing.facts(:truth), drawing.described(seed))
  var entered = Map.of(Helper.all, helper => (helper, List<Fact>()))
  entered[:bo] = as_matched(drawing.facts(:bo), truth, testimony)
  entered[:cy] = as_matched(drawing.facts(:cy), truth, testimony)
  Checking { truth, testimony, entered, seen: entered }
}

// If two labels are offered as one shape and only one is real, the links of both are that shape's.
fn as_matched(facts: [Fact], truth: [Fact], testimony: Testimony) -> List<Fact> {
  var links = facts.filter(fact => fact is :inside(_, _) | :arrow(_, _, _))
  for line in outline(testimony.merge()).lines() {
    [ours, theirs] = told_by(line) else continue
    if truth.has(ours) == truth.has(theirs) { continue }
    (wrong, right) = if truth.has(ours) { (theirs, ours) } else { (ours, theirs) }
    if (wrong, right) is (:box(was), :box(now)) | (:group(was), :group(now)) {
      links.extend(links.map(link => link.renamed(was, now)))
    }
  }

  facts + links
}

// The helper answers one of the open questions that they haven't had, knowing only its words.
// Returns false if there's none.
fn Checking.take_turn(edit self, turn: Turn) -> Bool {
  merged = @testimony.merge()
  disputes = open_disputes(merged).filter(dispute => {
    not (@testimony.answers.get(dispute.id) else []).any(
      answer => answer.helper == turn.helper.name
    )
  })

  if disputes.is_empty() { return false }
  question = question_for(disputes[turn.pick % disputes.size], merged)
  is_insisting = turn.manner is :insists and turn.helper is :bo | :cy
  view = if is_insisting { @entered[turn.helper] } else { @truth }
  found = phrases_in(question.text).flat_map(phrase => found_in(view, phrase))
  choice: Choice = if turn.manner is :cant_tell {
    :unsure
  } else {
    true_choice(question.text, phrase => not found_in(view, phrase).is_empty())
  }

  expect question.options.any(option => option.answer == choice)
  if choice is not :unsure { @seen[turn.helper].extend(found) }
  @testimony.answers.get_or_insert(question.id, [])
    .push(Answer { helper: turn.helper.name, choice })
  true
}

fn Checking.text(self) -> Text { outline(@testimony.merge()) }

test "whoever answers, in whatever order, two helpers have seen all that's confirmed" (
  drawing: Drawing,
  turns: List<Turn>,
  seed: u32,
) {
  var checking = Checking(drawing, seed)
  for turn in turns {
    if not checking.take_turn(turn) { continue }
    for fact in confirmed_facts(checking.text()) {
      expect checking.seen.count((_, facts) => facts.has(fact)) >= 2
    }
  }
}

test "describers who insist on what they entered change nothing" (drawing: Drawing, seed: u32) {
  var checking = Checking(drawing, seed)
  before = checking.text()
  for helper in [Helper.bo, :cy] {
    while checking.take_turn(Turn { helper, manner: :insists, pick: 0 }) {}
  }

  expect checking.text() == before
}

test "truthful answers end the questions, and confirm only what's true" (
  drawing: Drawing,
  turns: List<Turn>,
  seed: u32,
) {
  var checking = Checking(drawing, seed)

  // If both helpers make the same mistake, nothing could tell.
  agreed = checking.entered[:bo].filter(fact => checking.entered[:cy].has(fact))
  for turn in turns.filter(turn => turn.helper is not :di) { _ = checking.take_turn(turn) }
  while checking.take_turn(Turn { helper: :di, manner: :looks, pick: 0 }) {}
  expect open_disputes(checking.testimony.merge()).is_empty()

  (truth, confirmed) = (checking.truth, confirmed_facts(checking.text()))
  for fact in confirmed { expect truth.has(fact) or agreed.has(fact) }
  for fact in drawing.facts(:bo) + drawing.facts(:cy) {
    if truth.has(fact) { expect confirmed.count(other => other == fact) == 1 }
  }
}

// Things that can be in a diagram several times over, and that are easily taken for each other.
table Thing | sketched: Str   | fact: Fact {
  worker    | "Worker#"       | :box("Worker")
  walker    | "Walker#"       | :box("Walker")
  reads     | "A > B: reads"  | :arrow("A", "B", "reads")
  writes    | "A > B: writes" | :arrow("A", "B", "writes")
}

fn entered(things: [Thing], seed: u32) -> description.Description {
  var text = "A; B"
  for at, thing in things { text.add("; " + thing.sketched.replace("#", "#{at}")) }
  shuffled(sketch(text), seed)
}

test "true answers to the words of each question confirm as many alike as there are" (
  picture: List<Thing>,
  bo: List<Thing>,
  cy: List<Thing>,
  seed: u32,
) {
  truth = picture.map(thing => thing.fact)
  var testimony = testimony_of(entered(bo, seed), entered(cy, ~seed)), rng = random.new(seed)
  while rng.choice(open_disputes(testimony.merge())) is some(dispute) {
    question = question_for(dispute, testimony.merge())
    choice =
      true_choice(question.text, phrase => told_by(phrase).any(fact => shows(truth, fact, phrase)))
    testimony.answers[question.id] = [Answer { helper: "di", choice }]
  }

  confirmed = confirmed_facts(outline(testimony.merge()))
  for thing in Thing.all {
    [real, by_bo, by_cy] =
      [picture, bo, cy].map(things => things.count(it => it == thing)) else panic("there are three")

    // If both helpers enter too many, nothing could tell. Nor can it if both enter too few.
    expect confirmed.count(fact => fact == thing.fact)
      == real.clamp(min(by_bo, by_cy), max(by_bo, by_cy))
  }
}

// Two labels are slips of each other just if they mean the same.
table Verb | typed: Str | meant: Str {
  reads    | "reads"    | "reads"
  raeds    | "RAEDS"    | "reads"
  acks     | "acks"     | "acks"
  ack      | "ack"      | "acks"
  deletes  | "deletes"  | "deletes"
  v1       | "v1"       | "v1"
  v2       | "v2"       | "v2"
}

type End = a | b
data Stroke { from: End, to: End, verb: Verb }
type Strokes = List<Stroke> where 1 <= it.size <= 5

fn Stroke.fact(self) -> Fact { :arrow(@from.name, @to.name, @verb.typed) }

fn stroked(strokes: [Stroke]) -> description.Description {
  sketch("a; b" + strokes.map(it => "; {it.from.name} > {it.to.name}: {it.verb.typed}").join(""))
}

fn arrows_told(text: Str) -> List<Text> {
  lines_with(text, "Arrow from").flat_map(line => told_by(line)).map(fact => "{fact}").sorted()
}

test "when a check chooses between two arrows, the loser is heard once, unless it's a slip" (
  bo: Strokes,
  cy: Strokes,
  seed: u32,
) {
  var testimony = testimony_of(stroked(bo), stroked(cy)), rng = random.new(seed)
  var heard = arrows_told(outline(testimony.merge())), not_found = List<Text>()
  while rng.choice(open_disputes(testimony.merge())) is some(dispute) {
    offered = phrases_in(question_for(dispute, testimony.merge()).text).map(phrase => {
      (bo + cy).first_where(it => told_by(phrase) == [it.fact()]) else panic("it was entered")
    })

    won = rng.below(offered.size)
    choice: Choice = if offered.size == 1 { :yes } else if won == 0 { :first } else { :second }
    testimony.answers[dispute.id] = [Answer { helper: "di", choice }]
    if offered.size == 2 {
      (winner, loser) = (offered[won], offered[1 - won])
      if winner.from == loser.from and winner.verb.meant == loser.verb.meant {
        _ = heard.remove(heard.find("{loser.fact()}") else panic("it was heard"))
      } else {
        not_found.push("{loser.fact()}")
      }
    }

    text = outline(testimony.merge())
    expect arrows_told(text) == heard
    expect arrows_told(last_section(text) else "") == not_found.sorted()
  }
}

// The outline's lines about what hasn't been ruled out, as an answer about a box would word them.
fn standing_lines(text: Str) -> List<Text> {
  lines_with(standing_part(text), "\"").map(line => bare_sentence(line))
}

// The labels that these lines' arrows lead to from `labels`, going in this direction.
fn next_labels(lines: [Text], labels: Set<Text>, direction: Direction) -> Set<Text> {
  var next = Set<Text>()
  for fact in lines.flat_map(line => told_by(line)) {
    :arrow(from, to, _) = fact else continue
    (near, far) = if direction is :from { (from, to) } else { (to, from) }
    if labels.has(near) { next.add(far) }
  }

  next
}

fn all_reached(lines: [Text], starts: Set<Text>, direction: Direction) -> Set<Text> {
  var reached = copy starts
  for _ in Shape.all { reached.add_all(next_labels(lines, reached, direction)) }
  reached
}

fn labels_in(lines: [Str]) -> Set<Text> {
  var labels = Set<Text>()
  for line in lines {
    for at, piece in line.split('"').list() {
      if at % 2 == 1 { labels.add(piece) }
    }
  }

  labels
}

// The tests above show that the outline is right, so this one works out each answer from its text.
test "what leads to or from each box agrees with the outline" (
  drawing: Drawing,
  turns: List<Turn>,
  seed: u32,
) {
  var checking = Checking(drawing, seed)
  for turn in turns.first_items(6) { _ = checking.take_turn(turn) }
  merged = checking.testimony.merge()
  lines = standing_lines(outline(merged))
  not_found = lines_with(last_section(outline(merged)) else "", "\"").map(line => "{line}")
  for own_line in lines.filter(line => told_by(line)[0] is :box(_) | :group(_)) {
    starts = labels_in([own_line])
    for direction in Direction.all {
      text = asked(merged, starts.keys()[seed % starts.size], [direction]) else ""
      told = lines_with(text, "\"").map(line => "{line.trim()}")
      arrows =
        (lines + not_found).filter(line => not next_labels([line], starts, direction).is_empty())
      memberships = lines_with(lines.join("\n"), " is inside ")
        .filter(line => labels_in([line]).has_any(starts))
        .map(line => "{line}")
      expect told.filter(line => not line.contains("Farther")).sorted()
        == ([own_line] + memberships + arrows).sorted()

      near = starts.union(next_labels(lines, starts, direction))
      sure = all_reached(lines.filter(line => is_confirmed(line)), starts, direction)
      farther = lines_with(text, "Farther")
      expect labels_in(farther) == all_reached(lines, starts, direction).difference(near)
      expect labels_in(farther.filter(line => is_confirmed(line))) == sure.difference(near)
    }
  }
}
