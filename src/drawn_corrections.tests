// Tests corrections and joins on drawn diagrams, first with true answers and then with any at all.
import random
import ./answering { answer_to }
import ./description { Label, Link, Node }
import ./disputes { open_disputes }
import ./hearing { Fact, is_confirmed, last_section, lines_with, standing_part, told_by }
import ./merge { Item, Merged, Testimony }
import ./outline { outline }
import ./pairing { Pair, Pairing, Side }
import ./questions { Question, question_for }
import ./review { Review }
import ./shared_labels { Arrow, EnteredBy }
import ./sketch { proposed, replied, sketched }
import ./truthful { phrases_in }
import ./verdict { Choice }

// A wrong label is the right one with a suffix, as in "web-bo", so a checker can tell what's meant.
type Spelling = right | own_slip | shared_slip
type Place = web | api | ledger
data Spelled { bo: Spelling, cy: Spelling, is_matched: Bool }

// A describer with no spelling has missed the arrow.
data Route { from: Place, to: Place, bo: Spelling?, cy: Spelling? }

fn spelled(label: Str, spelling: Spelling, helper: Str) -> Text {
  match spelling {
    :right => label
    :own_slip => "{label}-{helper}"
    :shared_slip => "{label}-both"
  }
}

fn true_label(label: Str) -> Text { label.cut('-').0 }

fn described(boxes: [Spelled; 3], routes: [Route]) -> Testimony {
  [by_bo, by_cy] = ["bo", "cy"].map(helper => {
    var parts = Place.all.map(place => {
      box = boxes[Int(place)]
      spelled(place.name, if helper == "bo" { box.bo } else { box.cy }, helper)
    })

    for route in routes {
      spelling = (if helper == "bo" { route.bo } else { route.cy }) else continue
      label = spelled("calls", spelling, helper)
      parts.push("{parts[Int(route.from)]} > {parts[Int(route.to)]}: {label}")
    }

    parts.join("; ")
  }) else panic("there are two")

  var testimony = sketched(by_bo, by_cy)
  testimony.node_pairing = Pairing(3, 3)
  for at, box in boxes {
    // A slip that both make would be confirmed if it were matched, and nothing could tell.
    is_alike = box.bo == box.cy and box.bo is not :own_slip
    is_matched = if is_alike { box.bo is :right } else { box.is_matched }
    if is_matched { testimony.node_pairing.pair_up(at, at) }
  }

  testimony
}

// Answers by the question's words. A strict checker finds no arrow whose box is mislabeled. An
// arrow that loses to another is added to `losers`, since no suffix is short enough to be a slip.
fn answered_truly(
  take testimony: Testimony,
  at: Size,
  is_strict: Bool,
  edit losers: List<Fact>,
) -> Testimony {
  merged = testimony.merge()
  text = question_for(open_disputes(merged)[at], merged).text
  if text.starts_with("Is the ") { return replied(testimony, :yes, at) }

  var readings = List<Text>(), has_wrong_end = false
  for phrase in phrases_in(text) {
    match told_by(phrase) {
      [:box(label)] => readings.push(label)
      [:arrow(from, to, label)] => {
        readings.push(label)
        has_wrong_end = from.has('-') or to.has('-')
      }
      [:arrow(_, _, label), ..] => readings.push(label)
      else => panic("it's about a box or an arrow")
    }
  }

  choice: Choice = match readings.map(label => not label.has('-')) {
    [_] if is_strict and has_wrong_end => :no
    [true] => :yes
    [true, false] => :first
    [false, true] => :second
    else => return proposed(testimony, true_label(readings[0]), at)
  }

  if choice is :first | :second
      and told_by(phrases_in(text)[Int(choice is :first)])[0] is :arrow(from, to, label) {
    losers.push(:arrow(true_label(from), true_label(to), label))
  }

  replied(testimony, choice, at)
}

test "true answers in any order leave each box and arrow once, confirmed, with its right label" (
  boxes: [Spelled; 3],
  drawn: List<Route>,
  seed: u32,
) {
  // Arrows between the same two boxes could be crossed, and a slip that both make goes unasked.
  routes = Map
    .of(drawn, route => ([Int(route.from), Int(route.to)].sorted(), route))
    .values()
    .filter(route => route.bo != route.cy or route.bo is some(:right | :own_slip))

  var testimony = described(boxes, routes), rng = random.new(seed), losers = List<Fact>()
  loop {
    open = open_disputes(testimony.merge()).size
    if open == 0 { break }
    testimony =
      answered_truly(testimony, rng.below(open), is_strict: rng.below(2) == 0, edit losers)
  }

  text = outline(testimony.merge())
  not_found = (last_section(text) else "").lines().flat_map(line => told_by(line))
  expect not_found.size == losers.size and Set.of(not_found) == Set.of(losers)

  lines = lines_with(standing_part(text), "\"")
  truth = Place.all.map(place => Fact.box(place.name))
    + routes.map(route => Fact.arrow(route.from.name, route.to.name, "calls"))
  expect lines.size == truth.size and lines.all(line => is_confirmed(line))
  expect Set.of(lines.flat_map(line => told_by(line))) == Set.of(truth)
}

type Helper = bo | cy | di | ed

const box_labels: List<Label> = ["App", "Apps", "App bobobo", "DB cycycy", "Cloud cy"]
const arrow_labels: List<Label> = ["", "x", "y"]

// Some of a helper's boxes get labels of their own.
fn careless_sketch(helper: EnteredBy, arrows: [Arrow], edit rng: random.Rng) -> Text {
  var text = "Title; DB#2 in Cloud {helper.name}"
  for arrow in arrows.filter(arrow => arrow.by == helper or arrow.by is :both) {
    text.add("; {arrow.from.id} > {arrow.to.id}: {arrow_labels[rng.below(3)]}")
  }

  own = helper.name.repeat(3)
  text.replace("App#3", "App {own}").replace("DB#1", "DB {own}")
}

// Half of the matches between different labels are left out, so that there are more boxes to join.
fn careless(arrows: [Arrow], edit rng: random.Rng) -> Testimony {
  both = sketched(careless_sketch(:bo, arrows, edit rng), careless_sketch(:cy, arrows, edit rng))
  var node_pairing = Pairing(both.first.nodes.size, both.second.nodes.size)
  for pair in both.node_pairing.pairs() {
    :both(i, j) = pair else continue
    if both.first.nodes[i] == both.second.nodes[j] or rng.below(2) == 0 {
      node_pairing.pair_up(i, j)
    }
  }

  Testimony { ..both, node_pairing }
}

fn labels_of(node: Item<Node>) -> List<Text> {
  if node.live_rival() is some(rival) {
    [node.reading.label, rival.label]
  } else {
    [node.reading.label]
  }
}

// Which entries each box and group stands for after a yes. Two become one if the yes leaves just
// those two with its label, and each describer alone entered one.
fn sources_after_yes(before: Merged, at: Size, label: Text) -> Set<Pair> {
  own = before.nodes[at]
  alike = before.nodes
    .filter(node => {
      node.source == own.source
        or (node.reading.kind == own.reading.kind and labels_of(node).has(label))
    })
    .map(node => node.source)

  sources = before.nodes.map(node => node.source)
  Set.of(match alike {
    [:only_first(i), :only_second(j)] | [:only_second(j), :only_first(i)] =>
      sources.filter(source => not alike.has(source)) + [Pair.both(i, j)]
    else => sources
  })
}

fn overlap(a: Pair, b: Pair) -> Bool {
  Side.all.any(side => a.at(side) is not none and a.at(side) == b.at(side))
}

fn is_seen(link: Item<Link>) -> Bool { link.standing is :confirmed | :on_unconfirmed_node }

// The node at this position has just been corrected, and perhaps joined.
fn check_links(before: Merged, at: Size, after: Merged, review: Review) {
  for link in after.links {
    earlier = before.links.filter(other => overlap(other.source, link.source))
    ends = [link.reading.from, link.reading.to].map(end => after.nodes[end])
    if not ends.any(end => overlap(end.source, before.nodes[at].source)) {
      expect earlier.map(other => (other.question, other.standing))
        == [(link.question, link.standing)]
    } else if ends.any(end => end.standing is :ruled_out) {
      expect link.standing is :ruled_out
    } else if earlier is [only] and is_seen(only) {
      expect is_seen(link) and link.reading.label == only.reading.label
    } else {
      expect is_seen(link) or (link.is_open and review.answerers(link.question).is_empty())
    }
  }
}

// It favors corrections and yeses, since a join takes one of each.
fn any_choice(question: Question, edit rng: random.Rng) -> Choice {
  options = question.options.map(option => option.answer)
  favored = options.filter(choice => choice is :corrected | :yes)
  rng.choice(options + favored + favored) else panic("a question has options")
}

test "whatever is answered, only a second helper's yes corrects or joins, and no arrow is lost" (
  arrows: List<Arrow>,
  seed: u32,
) {
  var rng = random.new(seed)
  var testimony = careless(arrows.first_items(8), edit rng)
  var review = Review { node_pairing: testimony.node_pairing }, correctors = Map<Text, Text>()
  for _ in 0..30 {
    (before, helper) = (testimony.merge(), Helper.all[rng.below(4)].name)
    free = open_disputes(before).filter(it => review.is_available(it.id, helper, Clock.now()))
    dispute = rng.choice(free) else continue
    choice = any_choice(question_for(dispute, before), edit rng)
    pool = if dispute.about is :node(_) { box_labels } else { arrow_labels }
    typed: Label? = if choice is :corrected { pool[rng.below(pool.size)] } else { none }
    answer = answer_to(dispute, before, helper, choice, typed) catch _ { continue }
    _ = review.hand_out(dispute.id, helper, Clock.now(), set_aside: 0)
    review.add_answer(dispute.id, answer)
    testimony.answers = review.answers
    after = testimony.merge()

    ids = open_disputes(after).map(it => it.id)
    expect Set.of(ids).size == ids.size and correctors.get(dispute.id) != helper
    if choice is :corrected {
      place = open_disputes(before).find(dispute) else panic("it was open")
      correctors[ids[place]] = helper
      expect without_checkers(after) == without_checkers(before)
    }

    if choice is :yes
        and dispute.about is :node(at)
        and before.nodes[at].revision is :proposed(label) {
      expect Set.of(after.nodes.map(node => node.source)) == sources_after_yes(before, at, label)
      check_links(before, at, after, review)
    } else if not (review.answers.get(dispute.id) else []).any(given => given.choice is :both) {
      expect after.nodes.map(node => node.source) == before.nodes.map(node => node.source)

      // No label here is a slip of another, so an arrow that wins is parted from the loser.
      var sources = before.links.map(link => link.source)
      if choice is :first | :second
          and dispute.about is :link(at)
          and sources[at] is :both(i, j)
          and after.links[at].standing is not :read_differently | :misread_by_both {
        sources[at] = :only_first(i)
        sources.insert(at + 1, :only_second(j))
      }

      expect after.links.map(link => link.source) == sources
    }

    entered = (testimony.first.links + testimony.second.links).count(link => link.kind is :arrow)
    shared = after.links.count(link => link.reading.kind is :arrow and link.source is :both(_, _))
    expect outline(after).count("Arrow from") == entered - shared
  }
}

fn without_checkers(merged: Merged) -> List<Text> {
  outline(merged).lines().map(line => "{line.cut_text(" A checker reads").0}")
}
