// Works out which boxes and groups of two descriptions are the same, by their labels and neighbors.
//
// Pairing two nodes whose labels differ is only a proposal. It confirms nothing by itself, since
// the difference becomes a question.
import ./description { Description, LinkKind, NodeKind }
import ./labels
import ./pairing { Pairing }

pub fn match_nodes(first: Description, second: Description) -> Pairing {
  var names = Numbering<(NodeKind, Text)> {}, manners = Numbering<Manner> {}
  ours = profiles(first, edit names, edit manners)
  theirs = profiles(second, edit names, edit manners)
  var matcher = Matcher(ours, theirs, names.numbers.size)

  // A label that each helper used just once needs no other evidence.
  for i, profile in ours {
    if matcher.free_names[profile.name] == (1, 1) {
      j = theirs.find_where(other => other.name == profile.name) else panic("it was counted")
      matcher.join(i, j)
    }
  }

  // Each new pair is evidence about its neighbors, so go one at a time, the likeliest first.
  while matcher.likeliest() is some((i, j)) { matcher.join(i, j) }
  matcher.pairing
}

// Gives equal values the same small number, so that they're cheap to compare.
type Numbering<K: Key + Copy + Owned> { numbers: Map<K, Size> = Map() }

fn Numbering.of(edit self, value: K) -> Size {
  next = @numbers.size
  @numbers.get_or_insert(value, next)
}

type Direction = outward | inward | to_itself

// How a node is tied to a neighbor. Each link makes a tie of each kind, so a link that the helpers
// read a little differently is still some evidence.
type Manner = joined(LinkKind) | directed(LinkKind, Direction) | labeled(LinkKind, Direction, Text)

data Tie { manner: Size, neighbor: Size }

// What a node is compared by. `name` stands for its kind and its label's key.
data Profile { kind: NodeKind, name: Size, spelling: List<Char>, ties: List<Tie> }

fn profiles(
  description: Description,
  edit names: Numbering<(NodeKind, Text)>,
  edit manners: Numbering<Manner>,
) -> List<Profile> {
  var found = List<Profile>()
  for node in description.nodes {
    key = labels.key(node.label)
    name = names.of((node.kind, key))
    found.push(Profile { kind: node.kind, name, spelling: key.char_list(), ties: [] })
  }

  for link in description.links {
    ends: List<(Size, Direction, Size)> = if link.from == link.to {
      [(link.from, :to_itself, link.to)]
    } else {
      [(link.from, :outward, link.to), (link.to, :inward, link.from)]
    }

    label = labels.key(link.label)
    for (node, direction, neighbor) in ends {
      for manner in [
        Manner.joined(link.kind),
        Manner.directed(link.kind, direction),
        Manner.labeled(link.kind, direction, label),
      ] {
        found[node].ties.push_unique(Tie { manner: manners.of(manner), neighbor })
      }
    }
  }

  found
}

// What suggests that a node of the first description is a certain node of the second.
data Evidence {
  shared_ties: Int = 0,   // to neighbors that are already paired
  alike_within: Int = 0,  // how many steps out from the two nodes the descriptions look the same
  is_near: Bool,          // whether one label could be a slip for the other
}

type Matcher {
  ours: [Profile],
  theirs: [Profile],
  pairing: Pairing,
  evidence: List<List<Evidence>>,
  free_names: List<(Int, Int)>,  // for each name, how many nodes on each side aren't paired yet
}

fn Matcher.new(ours: [Profile], theirs: [Profile], name_count: Size) -> Matcher {
  var free_names: List<(Int, Int)> = List.filled(name_count, (0, 0))
  for profile in ours { free_names[profile.name].0 += 1 }
  for profile in theirs { free_names[profile.name].1 += 1 }

  var evidence =
    ours.map(a => theirs.map(b => { Evidence { is_near: labels.is_near(a.spelling, b.spelling) } }))

  compare_surroundings(ours, theirs, edit evidence)
  Matcher { ours, theirs, pairing: Pairing(ours.size, theirs.size), evidence, free_names }
}

// Sets `alike_within` by color refinement. A node's color starts as its name, and each round adds
// its neighbors' colors, until a round tells no more nodes apart. This is what lines up a chain of
// boxes that all have one label.
fn compare_surroundings(ours: [Profile], theirs: [Profile], edit evidence: List<List<Evidence>>) {
  var our_colors = ours.map(it => it.name), their_colors = theirs.map(it => it.name)
  var color_count = 0
  loop {
    for i, our_color in our_colors {
      for j, their_color in their_colors {
        if our_color == their_color { evidence[i][j].alike_within += 1 }
      }
    }

    var palette = Numbering<(Size, List<(Size, Size)>)> {}
    our_colors = refined(ours, our_colors, edit palette)
    their_colors = refined(theirs, their_colors, edit palette)
    if palette.numbers.size == color_count { return }
    color_count = palette.numbers.size
  }
}

fn refined(
  nodes: [Profile],
  colors: [Size],
  edit palette: Numbering<(Size, List<(Size, Size)>)>,
) -> List<Size> {
  List.filled_by(nodes.size, at => {
    around = nodes[at].ties.map(tie => (tie.manner, colors[tie.neighbor]))
    palette.of((colors[at], around.sorted()))
  })
}

fn Matcher.join(edit self, i: Size, j: Size) {
  @pairing.join(i, j)
  @free_names[@ours[i].name].0 -= 1
  @free_names[@theirs[j].name].1 -= 1
  for our_tie in @ours[i].ties {
    for their_tie in @theirs[j].ties {
      if our_tie.manner == their_tie.manner {
        @evidence[our_tie.neighbor][their_tie.neighbor].shared_ties += 1
      }
    }
  }
}

fn Matcher.likeliest(self) -> (Size, Size)? {
  var best: (Size, Size)? = none, best_score = (-1, 0, false)
  for i, row in @evidence {
    if @pairing.of_first[i] is not none { continue }
    for j, evidence in row {
      score = (evidence.shared_ties, evidence.alike_within, evidence.is_near)
      if score > best_score and @pairing.are_free(i, j) and @could_be_same(i, j) {
        best = (i, j)
        best_score = score
      }
    }
  }

  best
}

fn Matcher.could_be_same(self, i: Size, j: Size) -> Bool {
  (a, b, evidence) = (@ours[i], @theirs[j], @evidence[i][j])
  if a.name == b.name { return true }

  // Neither may take a partner with another label while there's one with its own.
  if a.kind != b.kind or @free_names[a.name].1 > 0 or @free_names[b.name].0 > 0 { return false }
  evidence.is_near or 3 * evidence.shared_ties > 2 * max(a.ties.size, b.ties.size)
}
