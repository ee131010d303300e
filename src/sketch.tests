// Short ways for tests to write a description.
import random
import ./description { Description, Link, Node }

// Reads parts such as "API > DB: reads; Cache; API in Cloud". "Worker#2" is a second box that's
// labeled Worker. Nodes are numbered in the order that they first appear.
pub fn sketch(text: Str) -> Description {
  var ids = List<Text>(), links = List<Link>()
  for part in text.split(';') {
    (ends, label) = part.cut(':')
    if ends.cut_text(" > ") is (from, some(to)) {
      (start, end) = (position(edit ids, from), position(edit ids, to))
      links.push(Link { kind: :arrow, from: start, to: end, label: (label else "").trim() })
    } else if ends.cut_text(" in ") is (member, some(group)) {
      (start, end) = (position(edit ids, member), position(edit ids, group))
      links.push(Link { kind: :inside, from: start, to: end })
    } else {
      _ = position(edit ids, ends)
    }
  }

  nodes = List.filled_by(ids.size, at => {
    is_group = links.any(link => link.kind is :inside and link.to == at)
    Node { kind: if is_group { :group } else { :box }, label: ids[at].cut('#').0 }
  })

  Description { nodes, links }
}

fn position(edit ids: List<Text>, id: Str) -> Size {
  name: Text = id.trim()
  ids.push_unique(name)
  ids.find(name) else panic("it was just added")
}

// The same diagram, as entered in another order.
pub fn shuffled(description: Description, seed: u32) -> Description {
  var rng = random.new(seed), order = List.filled_by(description.nodes.size, at => at)
  rng.shuffle(edit order)
  var links = description.links.map(link => {
    from = order.find(link.from) else panic("it's a node")
    to = order.find(link.to) else panic("it's a node")
    Link { ..link, from, to }
  })

  rng.shuffle(edit links)
  Description { nodes: order.map(at => description.nodes[at]), links }
}
