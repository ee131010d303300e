// Which items of the first description stand for the same things as which items of the second.
import server/store

pub type Side = first | second

// One thing in the diagram, by its position in each description that has it.
pub type Pair = only_first(Size) | only_second(Size) | both(Size, Size)

pub fn Pair.only(side: Side, at: Size) -> Pair {
  if side is :first { :only_first(at) } else { :only_second(at) }
}

pub fn Pair.at(self, side: Side) -> Size? {
  match (self, side) {
    (:only_first(at), :first) | (:both(at, _), :first) => at
    (:only_second(at), :second) | (:both(_, at), :second) => at
    (:only_first(_), :second) | (:only_second(_), :first) => none
  }
}

// Each item's partner in the other description, if it has one.
pub type Pairing { pub readonly of_first: List<Size?>, pub readonly of_second: List<Size?> }
  // Partners are mutual, so no item has two.
  claim every i, partner in @of_first {
    if partner is some(j) { j < @of_second.size and @of_second[j] == some(i) }
  }
  claim every j, partner in @of_second {
    if partner is some(i) { i < @of_first.size and @of_first[i] == some(j) }
  }

pub Pairing is store.Row

// Nothing is paired yet.
pub fn Pairing.new(first_count: Size, second_count: Size) -> Pairing {
  Pairing { of_first: List.filled(first_count, none), of_second: List.filled(second_count, none) }
}

pub fn Pairing.are_free(self, i: Size, j: Size) -> Bool {
  @of_first[i] is none and @of_second[j] is none
}

pub fn Pairing.pair_up(edit self, i: Size, j: Size) {
  require @are_free(i, j)

  @of_first[i] = j
  @of_second[j] = i
}

// Lists everything that's in either description, in the first one's order and then the second's.
pub fn Pairing.pairs(self) -> List<Pair> {
  // Each item of each description is in exactly one pair.
  claim every i in 0..@of_first.size { result.count(pair => pair.at(:first) == some(i)) == 1 }
  claim every j in 0..@of_second.size { result.count(pair => pair.at(:second) == some(j)) == 1 }
  claim every pair in result { @allows(pair) }

  var pairs = List<Pair>()
  for i, partner in @of_first {
    pairs.push(if partner is some(j) { :both(i, j) } else { :only_first(i) })
  }

  for j, partner in @of_second {
    if partner is none { pairs.push(:only_second(j)) }
  }

  pairs
}

// If the pair has two items, they're partners.
pub spec fn Pairing.allows(self, pair: Pair) -> Bool {
  if pair is :both(i, j) { i < @of_first.size and @of_first[i] == some(j) } else { true }
}

// Pairs the free items that have equal keys, the earliest with the earliest.
pub fn Pairing.pair_by_key<K: Key + Copy + Owned>(edit self, first: [K], second: [K]) {
  require first.size == @of_first.size, second.size == @of_second.size
  claim @of_first.size == old @of_first.size and @of_second.size == old @of_second.size
  claim every i, partner in @of_first {
    if partner is some(j) { (old @of_first)[i] == partner or first[i] == second[j] }
  }

  var waiting = Map<K, List<Size>>()
  for j, key in reverse second {
    if @of_second[j] is none { waiting.get_or_insert(key, []).push(j) }
  }

  for i, key in first {
    invariant are_filed_by_key(waiting, second)

    if @of_first[i] is not none { continue }
    edit candidates = waiting.get(key) else continue
    @pair_up(i, candidates.pop() else continue)
  }
}

spec fn are_filed_by_key<K: Key + Copy + Owned>(waiting: Map<K, List<Size>>, keys: [K]) -> Bool {
  every key, positions in waiting {
    every at in positions { at < keys.size and keys[at] == key }
  }
}

test "items with equal keys are paired in order, and the rest stand alone" {
  var pairing = Pairing(4, 4)
  pairing.pair_up(0, 3)
  pairing.pair_by_key([1, 1, 2, 1], [3, 1, 1, 1])
  expect pairing.pairs() == [:both(0, 3), :both(1, 1), :only_first(2), :both(3, 2), :only_second(0)]
}
