// Color refinement, for telling apart nodes that have one name. Each round blends a node's color
// with its neighbors', so two nodes have the same color for as long as their surroundings look the
// same.
part of matching

// A free node starts with the color of its name. Each pair has a color of its own, and keeps it.
type Colorings { ours: Coloring, theirs: Coloring }

fn Colorings.new(ours: [Profile], theirs: [Profile], pairing: Pairing) -> Colorings {
  var colorings = Colorings { ours: Coloring(ours), theirs: Coloring(theirs) }
  for i, partner in pairing.of_first {
    if partner is some(j) {
      colorings.ours.pin(i, i)
      colorings.theirs.pin(j, i)
    }
  }

  colorings
}

// For how many rounds the nodes of each pair keep the same color. The rounds end when one tells no
// more nodes apart.
fn Colorings.rounds_alike(self, pairs: [(Size, Size)]) -> List<Int> {
  var ours = copy @ours, theirs = copy @theirs
  var rounds: List<Int> = List.filled(pairs.size, 0), color_count = 0
  loop {
    for at, (i, j) in pairs {
      if ours.colors[i] == theirs.colors[j] { rounds[at] += 1 }
    }

    ours.refine()
    theirs.refine()
    var colors = Set.of(ours.colors)
    colors.extend(theirs.colors)
    if colors.size <= color_count { return rounds }
    color_count = colors.size
  }
}

// Nodes can keep the same color and still not be interchangeable, as in a ring of three and a ring
// of four. This finds a candidate of theirs whose region is just like our node's, seen from there.
fn Colorings.exact_fit(self, node: Size, candidates: [Size]) -> Size? {
  history = @ours.history_from(node)
  for candidate in candidates {
    if @theirs.has_history(candidate, history) { return candidate }
  }

  none
}

// One description's colors. They're hashes, since a match can take thousands of rounds.
type Coloring { nodes: [Profile], colors: List<u64>, free: Set<Size> }

// What sets a node's first color.
type Origin = name | pair | singled_out

fn Coloring.new(nodes: [Profile]) -> Coloring {
  colors = nodes.map(node => first_color(:name, node.name))
  Coloring { nodes, colors, free: Set.of(List.filled_by(nodes.size, at => at)) }
}

fn Coloring.pin(edit self, at: Size, pair: Size) {
  @colors[at] = first_color(:pair, pair)
  _ = @free.swap_remove(at)
}

fn Coloring.refine(edit self) {
  earlier = copy @colors
  for at in @free {
    var around: u64 = 0
    for tie in @nodes[at].ties {
      around = around +% mixed(earlier[tie.neighbor], u64(tie.manner))
    }

    @colors[at] = mixed(earlier[at], around)
  }
}

// Gives the node a color like no other's, and leaves free just its region, which is all that it's
// tied to by way of free nodes.
fn Coloring.singling_out(self, at: Size) -> Coloring {
  var colors = copy @colors
  colors[at] = first_color(:singled_out, 0)
  free = graph.reachable([at], node => {
    @nodes[node].ties.map(tie => tie.neighbor).filter(neighbor => @free.has(neighbor))
  })

  Coloring { nodes: @nodes, colors, free }
}

// In an order that doesn't depend on how the nodes were entered.
fn Coloring.free_colors(self) -> List<u64> { @free.map(at => @colors[at]).sorted() }

// The colors of a node's region after each round, until one tells no more of its nodes apart.
fn Coloring.history_from(self, at: Size) -> List<List<u64>> {
  var region = @singling_out(at), history = List<List<u64>>(), color_count = 0
  loop {
    region.refine()
    colors = region.free_colors()
    count = Set.of(colors).size
    history.push(colors)
    if count <= color_count { return history }
    color_count = count
  }
}

fn Coloring.has_history(self, at: Size, history: [List<u64>]) -> Bool {
  var region = @singling_out(at)
  for colors in history {
    region.refine()
    if region.free_colors() != colors { return false }
  }

  true
}

fn first_color(origin: Origin, number: Size) -> u64 { mixed(u64(Int(origin)), u64(number)) }

// SplitMix64's last step, on a blend of the two numbers.
fn mixed(a: u64, b: u64) -> u64 {
  var hash = (a +% 1) *% 0x9e37_79b9_7f4a_7c15 +% b
  hash = (hash ^ (hash >> 30)) *% 0xbf58_476d_1ce4_e5b9
  hash = (hash ^ (hash >> 27)) *% 0x94d0_49bb_1331_11eb
  hash ^ (hash >> 31)
}
