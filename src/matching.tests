import ./description { Description, Link, Node }
import ./sketch { open_ids, shuffled, sketch, sketched, testimony_of }

// For each node of the first sketch, its partner's position in the second, or -1.
fn partners(first: Str, second: Str) -> List<Int> {
  match_nodes(sketch(first), sketch(second)).of_first.map(partner => Int(partner else -1))
}

test "boxes are matched by label, whatever its case, their order or their arrows" {
  expect partners("Web > API; API > DB", "db > Web; api") == [1, 2, 0]
}

test "boxes with one label are told apart by their neighbors" {
  first = "Worker#1 > Mail; Worker#2 > SMS"
  expect partners(first, "Worker#1 > SMS; Worker#2 > Mail") == [2, 3, 0, 1]
  expect partners(first, "Worker > SMS; Mail") == [-1, 2, 0, 1]
}

test "boxes with one label are told apart by their arrows' labels, or their groups" {
  expect partners("Q > W#1: mail; Q > W#2: sms", "Q > W#1: sms; Q > W#2: mail") == [0, 2, 1]
  expect partners("W#1 in East; W#2 in West", "W#1 in West; W#2 in East") == [2, 3, 0, 1]
}

test "a misspelled box is matched even if its arrows differ, and its neighbors break a tie" {
  expect partners("API > Redis: get; Redis > Disk", "Reddis > API; Disk") == [1, 0, 2]
  expect partners("Redis", "Reddis") == [0]
  expect partners("Mailbox > Mailbox: x", "Malbox > Malbox: y") == [0]
  expect partners("API; Billing", "API > Biling") == [0, 1]
  expect partners("API > Store 1; Cron > Store 2", "API; Cron > Store 3") == [0, -1, 1, 2]
}

test "a box with quite another label is matched only if most of its neighbors agree" {
  expect partners("API > DB: SQL; DB > Disk", "API > Postgres: SQL; Postgres > Disk") == [0, 1, 2]
  expect partners("API > DB: SQL", "API > Mailer: sends") == [0, -1]
  expect partners("DB", "Mailer") == [-1]
}

test "a box is matched with a group only if that has its label, and no box does" {
  expect partners("API; Cloud", "API in Cloud") == [0, 1]
  expect partners("API; Clouds", "API in Cloud") == [0, -1]
  expect partners("API; Cloud", "API in Cloud#1; Cloud#2") == [0, 2]
}

test "a box isn't matched with another label while its own is free" {
  expect partners("Q > W#1; W#2 > Log", "Q > X; W#1; W#2; Log") == [0, 2, 3, 4]
}

const two_stacks = "LB > Web#1; Web#1 > App#1; App#1 > DB#1; DB#1 > Backup; "
  + "LB > Web#2; Web#2 > App#2; App#2 > DB#2; DB#2 > Backup"

test "copies of one stack aren't crossed, whichever of their boxes are entered first" {
  (first, second) = ("Web#1; Web#2; DB#1; DB#2; ", "Web#1; Web#2; DB#2; DB#1; ")
  expect open_ids(sketched(first + two_stacks, second + two_stacks)).is_empty()

  missed_one = two_stacks.replace("LB > Web#2; ", "")
  expect open_ids(sketched(first + two_stacks, second + missed_one)).size == 1
}

test "boxes with one label are told apart by how many arrows they have to a neighbor" {
  expect partners("W#1 > Q; W#1 > Q; W#2 > Q", "W#1 > Q; W#2 > Q; W#2 > Q") == [2, 1, 0]
}

test "a ring of boxes with one label isn't laid over a ring of another size" {
  (three, four) = ("N#1 > N#2; N#2 > N#3; N#3 > N#1", "N#4 > N#5; N#5 > N#6; N#6 > N#7; N#7 > N#4")
  expect open_ids(sketched("{three}; {four}", "{four}; {three}")).is_empty()
}

test "nor is a ring whose arrows go both ways round it" (seed: u32) {
  six = "N#1 > N#2; N#1 > N#3; N#3 > N#5; N#4 > N#5; N#4 > N#6; N#6 > N#2"
  nine = "N#a > N#b; N#a > N#c; N#c > N#e; N#d > N#e; N#d > N#f; N#f > N#h; N#g > N#h; N#g > N#i"
  diagram = sketch("{six}; {nine}; N#i > N#b")
  expect open_ids(testimony_of(diagram, shuffled(diagram, seed))).is_empty()
}

test "boxes that all have the same arrows needn't be interchangeable" (seed: u32) {
  diagram =
    sketch("N#1 > N#2; N#2 > N#3; N#3 > N#4; N#4 > N#1; M#1 > N#1; M#1 > N#2; M#2 > N#3; M#2 > N#4")
  expect open_ids(testimony_of(diagram, shuffled(diagram, seed))).is_empty()
}

type Letter = a | b
data Branch { parent: u8, box: Letter, arrow: Letter, points_up: Bool }

test "a tree with repeated labels is lined up with itself in any order" (
  branches: List<Branch>,
  seed: u32,
) {
  var tree = sketch("a")
  for branch in branches.first_items(40) {
    (parent, child) = (branch.parent % tree.nodes.size, tree.nodes.size)
    (from, to) = if branch.points_up { (child, parent) } else { (parent, child) }
    tree.nodes.push(Node { kind: :box, label: branch.box.name })
    tree.links.push(Link { kind: :arrow, from, to, label: branch.arrow.name })
  }

  other = shuffled(tree, seed)
  found = match_nodes(tree, other).of_first.map(partner => partner else panic("it has no partner"))
  for at, node in tree.nodes { expect other.nodes[found[at]] == node }
  for link in tree.links {
    expect other.links.has(Link { ..link, from: found[link.from], to: found[link.to] })
  }
}

// An architecture is a few parts, each drawn several times over. An arrow of a part touches its own
// boxes, one of the next copy (so that the copies form a ring), or a box that they all share.
type Slot = Size where it < 4
type End = own(Slot) | next_copy(Slot) | hub(Letter)
data PartArrow { near: Slot, far: End, label: Letter, points_out: Bool }
type Copies = Size where 1 <= it <= 4
data Part { boxes: [Letter; 4], arrows: List<PartArrow>, copies: Copies }

fn architecture(parts: [Part]) -> Description {
  var nodes = Letter.all.map(letter => Node { kind: :box, label: "hub {letter}" })
  var links = List<Link>()
  for part in parts {
    start = nodes.size
    for turn in 0..part.copies {
      nodes.extend(part.boxes.map(letter => Node { kind: :box, label: letter.name }))
      for arrow in part.arrows.first_items(8) {
        near = start + 4 * turn + arrow.near
        far = match arrow.far {
          :own(slot) => start + 4 * turn + slot
          :next_copy(slot) => start + 4 * ((turn + 1) % part.copies) + slot
          :hub(letter) => Int(letter)
        }

        (from, to) = if arrow.points_out { (near, far) } else { (far, near) }
        links.push(Link { kind: :arrow, from, to, label: arrow.label.name })
      }
    }
  }

  Description { nodes, links }
}

test "two helpers who agree have each arrow once, confirmed, however much of it repeats" (
  parts: List<Part>,
  seed: u32,
) {
  drawn = architecture(parts.first_items(3))
  merged = testimony_of(shuffled(drawn, seed), shuffled(drawn, ~seed)).merge()
  expect merged.links.size == drawn.links.size
  expect merged.links.all(link => link.standing is :confirmed)
}
