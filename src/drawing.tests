// Generated diagrams whose truth is known, and what two careless helpers make of them. Tests read
// the program's text as a person would, so nothing here shares code with the program.
import ./description { ArrowEntry, ShapeEntry, Transcript }
import ./hearing { Fact }
import ./merge { Testimony }
import ./sketch { shuffled, testimony_of }

// With few shapes, most diagrams have cycles, arrows from a box to itself, and parallel arrows.
pub table Shape | is_group: Bool | right: Str | misspelled: Str {
  gateway       | false          | "Gateway"  | "Gatewya"
  billing       | false          | "Billing"  | "Biling"
  storage       | false          | "Storage"  | "Storgae"
  mailbox       | false          | "Mailbox"  | "Malbox"
  cluster       | true           | "Cluster"  | "Clutser"
  network       | true           | "Network"  | "Netwrok"
}

pub type Viewer = bo | cy | truth

// One helper's mistake about a shape. One that's invented isn't really there, and nor are its
// links.
pub type Mistake = misses | misspells | invents
pub data Slip { shape: Shape, by_bo: Bool, mistake: Mistake }

// What a helper does with an arrow.
pub type Handling = copies | misses | reverses | relabels
pub data TrueArrow { from: Shape, to: Shape, bo: Handling, cy: Handling }

// Which group a shape is in, and which each helper puts it in.
pub type Home = nowhere | cluster | network
pub data Placing { shape: Shape, truth: Home, bo: Home, cy: Home }

// Only a shape's first slip and first placing count.
pub data Drawing { arrows: List<TrueArrow>, placings: List<Placing> = [], slips: List<Slip> = [] }

// Each true arrow has its own label, so its lines can be found.
pub fn true_label(at: Size) -> Text { "<{at}>" }

// The label that the viewer gives the shape, if they see it at all.
fn Drawing.label(self, shape: Shape, viewer: Viewer) -> Text? {
  slip = @slips.first_where(slip => slip.shape == shape) else return shape.right
  is_theirs = viewer == if slip.by_bo { Viewer.bo } else { Viewer.cy }
  match (slip.mistake, is_theirs) {
    (:misses, true) | (:invents, false) => none
    (:misspells, true) => shape.misspelled
    else => shape.right
  }
}

fn Drawing.membership(self, shape: Shape, viewer: Viewer) -> Fact? {
  placing = try @placings.first_where(placing => placing.shape == shape)
  home = match viewer {
    :bo => placing.bo
    :cy => placing.cy
    :truth => placing.truth
  }

  // A shape is only ever in a later one, so that groups nest without a circle.
  group = try Shape.from_name(home.name)
  if Int(group) <= Int(shape) { return none }
  :inside(try @label(shape, viewer), try @label(group, viewer))
}

fn Drawing.arrow(self, at: Size, viewer: Viewer) -> Fact? {
  arrow = @arrows[at]
  (from, to) = (try @label(arrow.from, viewer), try @label(arrow.to, viewer))
  handling: Handling = match viewer {
    :bo => arrow.bo
    :cy => arrow.cy
    :truth => :copies
  }

  match handling {
    :copies => :arrow(from, to, true_label(at))
    :misses => none
    :reverses => :arrow(to, from, true_label(at))
    :relabels => :arrow(from, to, "<{at} by {viewer.name}>")
  }
}

// All that the viewer sees. A transcript needs a box, so everyone sees "Title", which has no links.
pub fn Drawing.facts(self, viewer: Viewer) -> List<Fact> {
  var facts: List<Fact> = [:box("Title")]
  for shape in Shape.all {
    label = @label(shape, viewer) else continue
    facts.push(if shape.is_group { :group(label) } else { :box(label) })
    if @membership(shape, viewer) is some(fact) { facts.push(fact) }
  }

  for at in 0..@arrows.size {
    if @arrow(at, viewer) is some(fact) { facts.push(fact) }
  }

  facts
}

pub fn Drawing.transcript(self, viewer: Viewer) -> Transcript {
  facts = @facts(viewer)
  var boxes = List<ShapeEntry>(), groups = List<ShapeEntry>(), arrows = List<ArrowEntry>()
  for fact in facts {
    match fact {
      :box(label) => boxes.push(ShapeEntry { label, group: group_of(label, facts) })
      :group(label) => groups.push(ShapeEntry { label, group: group_of(label, facts) })
      :inside(_, _) => {}
      :arrow(from, to, label) => arrows.push(ArrowEntry { from, to, label })
    }
  }

  Transcript { boxes, groups, arrows }
}

fn group_of(label: Str, facts: [Fact]) -> description.Label? {
  for fact in facts {
    if fact is :inside(member, group) and member == label { return group }
  }

  none
}

// Cy enters things in another order.
pub fn Drawing.described(self, seed: u32) -> Testimony {
  second = shuffled(@transcript(:cy).to_description(), seed)
  testimony_of(@transcript(:bo).to_description(), second)
}
