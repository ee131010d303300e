// Tests the whole path from two descriptions to the outline's text, against a diagram whose truth
// is known. The expectations come from what each helper did, and share no code with the program.
import ./description { Description, Link, Node }
import ./merge { Entry, Merged, Testimony }
import ./outline { outline }
import ./questions { open_disputes, question_for }
import ./sketch { shuffled, testimony_of }
import ./verdict { Answer, Choice }

// With few boxes, most diagrams have cycles, arrows from a box to itself, and parallel arrows.
table Place | right: Str | misspelled: Str {
  gateway   | "Gateway"  | "Gatewya"
  billing   | "Billing"  | "Biling"
  storage   | "Storage"  | "Storgae"
  mailbox   | "Mailbox"  | "Malbox"
}

// What a helper does with an arrow.
type Handling = copies | misses | reverses | relabels

data TrueArrow { from: Place, to: Place, bo: Handling, cy: Handling }

// Each true arrow has its own label, so its lines can be found.
fn true_label(at: Size) -> Text { "<{at}>" }

fn entered(arrows: [TrueArrow], is_bo: Bool, misspelled: [Place]) -> Description {
  nodes = Place.all.map(place => {
    Node { kind: :box, label: if misspelled.has(place) { place.misspelled } else { place.right } }
  })

  var links = List<Link>()
  for at, arrow in arrows {
    link = Link { kind: :arrow, from: Int(arrow.from), to: Int(arrow.to), label: true_label(at) }
    match if is_bo { arrow.bo } else { arrow.cy } {
      :copies => links.push(link)
      :misses => {}
      :reverses => links.push(Link { ..link, from: link.to, to: link.from })
      :relabels => links.push(Link { ..link, label: "<{at} by {if is_bo { "bo" } else { "cy" }}>" })
    }
  }

  Description { nodes, links }
}

// Cy enters things in another order, and misspells some of the boxes.
fn described(arrows: [TrueArrow], misspelled: [Place], seed: u32) -> Testimony {
  testimony_of(entered(arrows, true, []), shuffled(entered(arrows, false, misspelled), seed))
}

fn lines_with(text: Str, label: Str) -> List<Str> {
  text.lines().filter(line => line.contains(label))
}

fn is_confirmed(line: Str) -> Bool { not line.trim().starts_with("Unconfirmed") }

// Reversing an arrow from a box to itself changes nothing.
fn TrueArrow.effect(self, handling: Handling) -> Handling {
  if handling is :reverses and @from == @to { :copies } else { handling }
}

test "each arrow is on one line, which is confirmed just if both helpers entered it alike" (
  arrows: List<TrueArrow>,
  seed: u32,
) {
  text = outline(described(arrows, [], seed).merge())
  for at, arrow in arrows {
    (bo, cy) = (arrow.effect(arrow.bo), arrow.effect(arrow.cy))
    found = lines_with(text, true_label(at))
    has_its_label = bo is :copies | :reverses or cy is :copies | :reverses
    expect found.size == Int(has_its_label)
    if has_its_label { expect is_confirmed(found[0]) == (bo == cy) }

    for (name, handling) in [("bo", bo), ("cy", cy)] {
      relabeled = lines_with(text, "<{at} by {name}>")
      expect relabeled.size == Int(handling is :relabels)
        and not relabeled.any(line => is_confirmed(line))
    }
  }
}

// Di looks at the real diagram, and knows nothing but the words of the question.
fn true_choice(question: Str, arrows: [TrueArrow]) -> Choice {
  var plain: Text = question
  for place in Place.all { plain = plain.replace(" (or \"{place.misspelled}\")", "") }
  shown = plain.split_text(", or ").map(thing => is_really_there(thing, arrows))
  match shown {
    [true] => :yes
    [false] => :no
    [true, true] => :both
    [true, false] => :first
    [false, true] => :second
    else => :neither
  }
}

fn is_really_there(thing: Str, arrows: [TrueArrow]) -> Bool {
  if Place.all.any(place => thing.contains("a box labeled \"{place.right}\"")) { return true }
  for at, arrow in arrows {
    if thing.contains(true_phrase(at, arrow)) { return true }
  }

  false
}

fn true_phrase(at: Size, arrow: TrueArrow) -> Text {
  to = if arrow.to == arrow.from { "itself" } else { "\"{arrow.to.right}\"" }
  "from \"{arrow.from.right}\" to {to}, labeled \"{true_label(at)}\""
}

test "truthful answers end the questions, and confirm only what's true" (
  all_arrows: List<TrueArrow>,
  misspelled: List<Place>,
  seed: u32,
) {
  // If both helpers make the same mistake, nothing could tell.
  arrows = all_arrows.filter(arrow => not (arrow.bo is :reverses and arrow.cy is :reverses))
  var testimony = described(arrows, misspelled, seed), asked = Set<Text>()
  loop {
    merged = testimony.merge()
    disputes = open_disputes(merged)
    question = question_for(disputes.first() else break, merged)
    expect asked.add(question.id)
    choice = true_choice(question.text, arrows)
    testimony.answers[question.id] = [Answer { helper: "di", choice }]
  }

  confirmed = outline(testimony.merge()).lines().filter(line => is_confirmed(line)).join("\n")
  for line in lines_with(confirmed, "Arrow ") { expect is_really_there(line, arrows) }
  for place in Place.all { expect confirmed.contains("Box \"{place.right}\".") }
  for at, arrow in arrows {
    if arrow.effect(arrow.bo) is :copies or arrow.effect(arrow.cy) is :copies {
      expect lines_with(confirmed, true_phrase(at, arrow)).size == 1
    }
  }
}
