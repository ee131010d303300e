// Short ways for tests to describe, check and ask about a diagram, with no server.
import json
import random
import server/private_rows { Private }
import ./answering { answer_to }
import ./description { ArrowEntry, Description, Label, Link, Node, ShapeEntry, Transcript }
import ./diagram { Backlog, Diagram, Inquiry }
import ./disputes { open_disputes }
import ./explore { Direction, explore }
import ./matching
import ./merge { Merged, Testimony }
import ./review { Review }
import ./route { tell_route }
import ./state { State }
import ./subject { find_subject }
import ./verdict { Choice, Describers }

// Reads parts such as "API > DB: reads; Cache; API in Cloud". "Worker#2" is a second box that's
// labeled Worker. Nodes are numbered in the order that they first appear.
pub fn sketch(text: Str) -> Description {
  var ids = List<Text>(), links = List<Link>()
  for part in text.split(';') {
    (ends, label) = part.cut(':')
    if ends.cut_text(" > ") is (from, some(to)) {
      (start, end) = (position(edit ids, from), position(edit ids, to))
      links.push(Link { kind: :arrow, from: start, to: end, label: (label else "").trim() })
    } else if ends.cut_text(" in ") is (member, some(group)) {
      (start, end) = (position(edit ids, member), position(edit ids, group))
      links.push(Link { kind: :inside, from: start, to: end })
    } else {
      _ = position(edit ids, ends)
    }
  }

  nodes = List.filled_by(ids.size, at => {
    is_group = links.any(link => link.kind is :inside and link.to == at)
    Node { kind: if is_group { :group } else { :box }, label: ids[at].cut('#').0 }
  })

  Description { nodes, links }
}

fn position(edit ids: List<Text>, id: Str) -> Size {
  name: Text = id.trim()
  ids.push_unique(name)
  ids.find(name) else panic("it was just added")
}

// A sketch that has no groups, as a helper would send it.
pub fn transcript_of(text: Str) -> Text {
  Description { nodes, links } = sketch(text)
  boxes = List.filled_by(nodes.size, at => ShapeEntry { label: nodes[at].label, id: "{at}" })
  arrows = links.map(link => ArrowEntry { from: "{link.from}", to: "{link.to}", label: link.label })
  json.encode(Transcript { boxes, arrows })
}

// The same diagram, as entered in another order.
pub fn shuffled(description: Description, seed: u32) -> Description {
  var rng = random.new(seed), order = List.filled_by(description.nodes.size, at => at)
  rng.shuffle(edit order)
  var links = description.links.map(link => {
    from = order.find(link.from) else panic("it's a node")
    to = order.find(link.to) else panic("it's a node")
    Link { ..link, from, to }
  })

  rng.shuffle(edit links)
  Description { nodes: order.map(at => description.nodes[at]), links }
}

// Bo has written the first sketch, and Cy the second, if there is one.
pub fn sketched(first: Str, second: Str? = none) -> Testimony {
  if second is some(text) { return testimony_of(sketch(first), sketch(text)) }
  merge.sole_testimony("bo", sketch(first))
}

pub fn testimony_of(first: Description, second: Description) -> Testimony {
  Testimony {
    first,
    second,
    describers: Describers { first: "bo", second: "cy" },
    node_pairing: matching.match_nodes(first, second),
    answers: Map(),
  }
}

// The ids of the open questions, with those about nodes first.
pub fn open_ids(testimony: Testimony) -> List<Text> {
  merged = testimony.merge()
  merged.nodes.filter(node => node.is_open).map(node => node.question)
    + merged.links.filter(link => link.is_open).map(link => link.question)
}

// Di, who is a third helper, answers the first open question with each choice in turn.
pub fn answered(take testimony: Testimony, choices: [Choice]) -> Testimony {
  var later = testimony
  for choice in choices { later = with_answer(later, 0, "di", choice, none) }
  later
}

// Di corrects the open question at this position to this label.
pub fn proposed(take testimony: Testimony, label: Label, at: Size = 0) -> Testimony {
  with_answer(testimony, at, "di", :corrected, label)
}

// Ed answers the open question at this position. It can be a follow-up to Di's correction, which
// she couldn't answer herself.
pub fn replied(take testimony: Testimony, choice: Choice, at: Size = 0) -> Testimony {
  with_answer(testimony, at, "ed", choice, none)
}

// Every answer here is taken as the server takes it, so a test can't give one that it would refuse.
fn with_answer(
  take testimony: Testimony,
  at: Size,
  helper: Str,
  choice: Choice,
  label: Label?,
) -> Testimony {
  var later = testimony
  merged = later.merge()
  dispute = open_disputes(merged)[at]
  later.answers.get_or_insert(dispute.id, [])
    .push(answer_to(dispute, merged, helper, choice, label))
  later
}

// Di corrects it, and Ed agrees.
pub fn corrected(take testimony: Testimony, label: Label, at: Size = 0) -> Testimony {
  replied(proposed(testimony, label, at), :yes, at)
}

// The answer that she gets when she asks for this name, unless it's refused.
pub fn asked(merged: Merged, name: Str, directions: [Direction]) -> Text? {
  explore(merged, try find_subject(merged, name), directions)
}

// The same for a route, without the line break that ends it.
pub fn routed(merged: Merged, from: Str, to: Str) -> Text? {
  text = tell_route(merged, try find_subject(merged, from), try find_subject(merged, to))
  text.strip_suffix("\n") else panic("a reply ends with a line break")
}

// A diagram that Ann has just posted.
pub fn anns_diagram(question: Inquiry = "Why?") -> Diagram {
  Diagram { asker: "ann", reference: "wiki", question, urgency: :soon, posted_at: Moment.epoch() }
}

// Her diagram "d", which Bo and Cy have described, stored as having this many open questions.
pub fn stored(first: Str, second: Str, open: Size) -> State {
  testimony = sketched(first, second)
  var state = State {}
  state.diagrams.put("d", Diagram {
    ..anns_diagram(),
    describers: ["bo", "cy"],
    backlog: Backlog { open },
  })

  state.descriptions.put(("d", 0), Private("ann", testimony.first))
  state.descriptions.put(("d", 1), Private("ann", testimony.second))
  state.reviews.put("d", Review { node_pairing: testimony.node_pairing })
  state
}
