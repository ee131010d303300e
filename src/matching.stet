// Works out which boxes and groups of two descriptions are the same, by their labels and neighbors.
//
// Pairing two nodes whose labels or kinds differ is only a proposal. It confirms nothing by itself,
// since the difference becomes a question.
part coloring

import graph
import ./description { Description, Link, LinkKind, NodeKind }
import ./labels
import ./pairing { Pairing }

pub fn match_nodes(first: Description, second: Description) -> Pairing {
  var names = Numbering<(NodeKind, Text)> {}, manners = Numbering<Manner> {}
  ours = profiles(first, edit names, edit manners)
  theirs = profiles(second, edit names, edit manners)
  var matcher = Matcher(ours, theirs, names.numbers.size)

  // A label that each helper used just once needs no other evidence.
  for i, profile in ours {
    if matcher.free_names[profile.name] == (1, 1) {
      j = theirs.find_where(other => other.name == profile.name) else panic("it was counted")
      matcher.pair_up(i, j)
    }
  }

  // Each new pair is evidence about its neighbors, so go one at a time, the likeliest first.
  matcher.compare_surroundings()
  while matcher.likeliest() is some(pair) {
    (i, j) = matcher.best_of(matcher.contenders(pair))
    matcher.pair_up(i, j)
  }

  matcher.pairing
}

// Gives equal values the same small number, so that they're cheap to compare.
type Numbering<K: Key + Copy + Owned> { numbers: Map<K, Size> = Map() }

fn Numbering.of(edit self, value: K) -> Size {
  next = @numbers.size
  @numbers.get_or_insert(value, next)
}

type Direction = outward | inward | to_itself

// How a node is tied to a neighbor. Each link makes a tie of each kind, so a link that the helpers
// read a little differently is still some evidence.
type Manner =
  | linked(LinkKind)
  | directed(LinkKind, Direction)
  | labeled(LinkKind, Direction, Text, Int)  // The Int counts the links so far that are just alike.

data Tie { manner: Size, neighbor: Size }

// What a node is compared by. `name` stands for its kind and its label's key.
data Profile { kind: NodeKind, name: Size, spelling: List<Char>, ties: List<Tie> }

fn profiles(
  description: Description,
  edit names: Numbering<(NodeKind, Text)>,
  edit manners: Numbering<Manner>,
) -> List<Profile> {
  var found = List<Profile>()
  for node in description.nodes {
    key = labels.key(node.label)
    name = names.of((node.kind, key))
    found.push(Profile { kind: node.kind, name, spelling: key.char_list(), ties: [] })
  }

  var repeats = Map<Link, Int>()
  for link in description.links {
    ends: List<(Size, Direction, Size)> = if link.from == link.to {
      [(link.from, :to_itself, link.to)]
    } else {
      [(link.from, :outward, link.to), (link.to, :inward, link.from)]
    }

    label = labels.key(link.label)
    edit count = repeats.get_or_insert(Link { ..link, label }, 0)
    count += 1
    for (node, direction, neighbor) in ends {
      for manner in [
        Manner.linked(link.kind),
        Manner.directed(link.kind, direction),
        Manner.labeled(link.kind, direction, label, count),
      ] {
        found[node].ties.push_unique(Tie { manner: manners.of(manner), neighbor })
      }
    }
  }

  found
}

// What suggests that a node of the first description is a certain node of the second.
data Evidence {
  shared_ties: Int = 0,   // to neighbors that are already paired
  alike_within: Int = 0,  // how many steps out from the two nodes the descriptions look the same
  is_near: Bool,          // whether one label could be a slip for the other
}

type Matcher {
  ours: [Profile],
  theirs: [Profile],
  pairing: Pairing,
  evidence: List<List<Evidence>>,
  free_names: List<(Int, Int)>,  // for each name, how many nodes on each side aren't paired yet
}

fn Matcher.new(ours: [Profile], theirs: [Profile], name_count: Size) -> Matcher {
  var free_names: List<(Int, Int)> = List.filled(name_count, (0, 0))
  for profile in ours { free_names[profile.name].0 += 1 }
  for profile in theirs { free_names[profile.name].1 += 1 }

  evidence =
    ours.map(a => theirs.map(b => { Evidence { is_near: labels.is_near(a.spelling, b.spelling) } }))

  Matcher { ours, theirs, pairing: Pairing(ours.size, theirs.size), evidence, free_names }
}

// The free nodes that have the same name, two by two.
fn Matcher.namesakes(self) -> List<(Size, Size)> {
  var pairs = List<(Size, Size)>()
  for i, a in @ours {
    for j, b in @theirs {
      if a.name == b.name and @pairing.are_free(i, j) { pairs.push((i, j)) }
    }
  }

  pairs
}

// This is what lines up a chain of boxes that all have one label.
fn Matcher.compare_surroundings(edit self) {
  pairs = @namesakes()
  for at, rounds in Colorings(@ours, @theirs, @pairing).rounds_alike(pairs) {
    (i, j) = pairs[at]
    @evidence[i][j].alike_within = rounds
  }
}

fn Matcher.pair_up(edit self, i: Size, j: Size) {
  @pairing.pair_up(i, j)
  @free_names[@ours[i].name].0 -= 1
  @free_names[@theirs[j].name].1 -= 1
  for our_tie in @ours[i].ties {
    for their_tie in @theirs[j].ties {
      if our_tie.manner == their_tie.manner {
        @evidence[our_tie.neighbor][their_tie.neighbor].shared_ties += 1
      }
    }
  }
}

fn Matcher.likeliest(self) -> (Size, Size)? {
  var best: (Size, Size)? = none, best_score = (-1, 0, false)
  for i, row in @evidence {
    if @pairing.of_first[i] is not none { continue }
    for j, evidence in row {
      score = (evidence.shared_ties, evidence.alike_within, evidence.is_near)
      if score > best_score and @pairing.are_free(i, j) and @could_be_same(i, j) {
        best = (i, j)
        best_score = score
      }
    }
  }

  best
}

// The pair, and any pair of namesakes that wants one of its nodes and shares as many ties.
fn Matcher.contenders(self, pair: (Size, Size)) -> List<(Size, Size)> {
  shared_ties = @evidence[pair.0][pair.1].shared_ties
  [pair] + @namesakes().filter(((i, j)) => {
    (i == pair.0) != (j == pair.1) and @evidence[i][j].shared_ties == shared_ties
  })
}

// The pairs so far may settle a tie from farther off, as when they say which copy of a repeated
// part is which.
fn Matcher.best_of(self, contenders: [(Size, Size)]) -> (Size, Size) {
  if contenders is [only] { return only }
  colorings = Colorings(@ours, @theirs, @pairing)
  rounds = colorings.rounds_alike(contenders)
  best = rounds.find_max_by(it => it) else panic("there's a contender")
  i = contenders[best].0
  var tied = List<Size>()
  for at, (other, j) in contenders {
    if other == i and rounds[at] == rounds[best] { tied.push(j) }
  }

  (i, colorings.exact_fit(i, tied) else tied[0])
}

fn Matcher.could_be_same(self, i: Size, j: Size) -> Bool {
  (a, b, evidence) = (@ours[i], @theirs[j], @evidence[i][j])
  if a.name == b.name { return true }

  // Neither may take a partner with another name while there's one with its own.
  if @free_names[a.name].1 > 0 or @free_names[b.name].0 > 0 { return false }
  if a.kind != b.kind { return a.spelling == b.spelling }
  evidence.is_near or 3 * evidence.shared_ties > 2 * max(a.ties.size, b.ties.size)
}
