// One helper's account of a diagram, as a graph. Boxes and groups are its nodes. Arrows are its
// links, and so is being inside a group, so that one comparison finds every kind of difference.
import error
import graph { Graph }
import json { Json }
import ./labels

pub type NodeKind = box | group
pub data Node { kind: NodeKind, label: Text }

pub type LinkKind = arrow | inside

// `from` and `to` are positions in a list of nodes. An `inside` link leads from a member to its
// group. The label is blank if there's none.
pub data Link { kind: LinkKind, from: Size, to: Size, label: Text = "" }

pub fn Link.touches(self, node: Size) -> Bool { @from == node or @to == node }

pub data Description { nodes: List<Node>, links: List<Link> }

pub const longest_label = 200
pub type Label = Text where it.char_count() <= longest_label, "must have at most 200 characters"

// A box or a group, as a helper enters it. Arrows and members refer to it by its `id`, which is its
// label unless one is given.
pub data ShapeEntry is Json { label: Label, id: Label? = none, group: Label? = none }
pub data ArrowEntry is Json { from: Label, to: Label, label: Label = "" }

pub type BoxEntries = List<ShapeEntry> where 1 <= it.size <= 200, "must have 1 to 200 boxes"
pub type GroupEntries = List<ShapeEntry> where it.size <= 50, "must have at most 50 groups"
pub type ArrowEntries = List<ArrowEntry> where it.size <= 600, "must have at most 600 arrows"

pub data Transcript is Json {
  boxes: BoxEntries,
  groups: GroupEntries = [],
  arrows: ArrowEntries = [],
}

// Fails with a 400 that names the field at fault.
pub fn Transcript.to_description(self) -> Description {
  // Each arrow that the helper entered becomes one link, with its own label and ends.
  claim if succeeds {
    arrows = result.links.filter(link => link.kind is :arrow)
    arrows.size == @arrows.size and every at, link in arrows { @is_arrow(at, link) }
  }

  // Each box and group becomes the node at its own position, with its own label.
  claim if succeeds {
    result.nodes.size == @boxes.size + @groups.size
      and every at, node in result.nodes { @is_shape(at, node) }
  }

  shapes = @boxes + @groups
  var nodes = List<Node>(), positions = Map<Text, Size>()
  for at, shape in shapes {
    invariant nodes.size == at and every i, node in nodes { @is_shape(i, node) }
    invariant every key, position in positions { @has_key(position, key) }

    label = labels.one_line(shape.label)
    if labels.is_blank(label) { fail invalid("{@path_of(at)}.label", "can't be blank") }
    id = labels.key(shape.id else shape.label)
    if positions.has(id) {
      fail invalid(@path_of(at), "needs an id of its own, since another box or group has this one")
    }

    positions[id] = at
    nodes.push(Node { kind: if at < @boxes.size { :box } else { :group }, label })
  }

  var links = List<Link>()
  for at, shape in shapes {
    group = shape.group else continue
    field = "{@path_of(at)}.group"
    to = find_shape(positions, group, field)
    if nodes[to].kind is not :group { fail invalid(field, "is a box, and has to be a group") }
    links.push(Link { kind: :inside, from: at, to })
  }

  _ = link_graph(nodes.size, links).reverse_toposort() catch _ {
    fail invalid("groups", "can't be inside themselves")
  }

  var arrows = List<Link>()
  for at, arrow in @arrows {
    invariant arrows.size == at and every i, link in arrows { @is_arrow(i, link) }

    from = find_shape(positions, arrow.from, "arrows[{at}].from")
    to = find_shape(positions, arrow.to, "arrows[{at}].to")
    arrows.push(Link { kind: :arrow, from, to, label: labels.one_line(arrow.label) })
  }

  prove links.filter(link => link.kind is :arrow) == []
  prove arrows.filter(link => link.kind is :arrow) == arrows
  Description { nodes, links: links + arrows }
}

spec fn Transcript.is_shape(self, at: Int, node: Node) -> Bool {
  (@boxes + @groups).get(at) is some(shape)
    and node.label == labels.one_line(shape.label)
    and (node.kind is :box) == (at < @boxes.size)
}

spec fn Transcript.is_arrow(self, at: Int, link: Link) -> Bool {
  @arrows.get(at) is some(arrow)
    and link.kind is :arrow
    and link.label == labels.one_line(arrow.label)
    and @has_key(link.from, labels.key(arrow.from))
    and @has_key(link.to, labels.key(arrow.to))
}

spec fn Transcript.has_key(self, at: Size, key: Text) -> Bool {
  (@boxes + @groups).get(at) is some(shape) and labels.key(shape.id else shape.label) == key
}

fn Transcript.path_of(self, at: Size) -> Text {
  if at < @boxes.size { "boxes[{at}]" } else { "groups[{at - @boxes.size}]" }
}

fn find_shape(positions: Map<Text, Size>, id: Str, field: Str) -> Size {
  claim if succeeds { positions.get(labels.key(id)) == result }

  positions.get(labels.key(id)) else fail invalid(field, "isn't the id of any box or group")
}

pub fn invalid(field: Str, take reason: error.Sentence) -> error.Error {
  error.with_field(error.bad_request(reason), field)
}

pub fn link_graph(node_count: Size, links: [Link]) -> Graph {
  edges: List<(Int, Int)> = links.map(link => (link.from, link.to))
  Graph.from_edges(node_count, edges) else panic("a link's ends are nodes")
}
