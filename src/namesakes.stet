// Counts the namesakes that a question sets aside, as in "besides 1 other like it", so that one
// thing in the picture doesn't confirm two.
import ./description { Link, Node }
import ./merge { Entry, Item, Merged, has_reading, is_same_link, is_same_node }

// How many namesakes the entry's follow-up sets aside, or 0 if it has no follow-up. No other
// question counts a checker's label, so this counts even the later ones that are open.
pub fn count_for_follow_up(about: Entry, merged: Merged) -> Int {
  match about {
    :node(at) => {
      node = merged.nodes[at]
      :proposed(label) = node.revision else return 0
      if merged.partner_of(at) is not none { return 0 }
      count_earlier_or_later(Node { ..node.reading, label }, merged.nodes, at, is_same_node)
    }
    :link(at) => {
      link = merged.links[at]
      :proposed(label) = link.revision else return 0
      count_earlier_or_later(Link { ..link.reading, label }, merged.links, at, is_same_link)
    }
  }
}

// How many items may have this reading, apart from the one at this position.
fn count_earlier_or_later<T: Copy>(
  reading: T,
  items: [Item<T>],
  at: Size,
  is_same: fn(T, T) -> Bool,
) -> Int {
  items[..at].count(other => may_be(other, reading, is_same))
    + items[at + 1..].count(other => may_be(other, reading, is_same))
}

// The count for a reading that a describer entered. Of two open questions only the later counts the
// other, so that one thing in the picture does confirm one.
pub fn count_earlier_or_settled<T: Copy>(
  reading: T,
  items: [Item<T>],
  at: Size,
  is_same: fn(T, T) -> Bool,
) -> Int {
  earlier = items[..at].count(other => may_be(other, reading, is_same))
  later = items[at + 1..].count(other => not other.is_open and may_be(other, reading, is_same))
  earlier + later
}

// Whether this is one of the item's readings, and no check has gone against it.
fn may_be<T: Copy>(item: Item<T>, reading: T, is_same: fn(T, T) -> Bool) -> Bool {
  not item.standing.has_failed_check() and has_reading(item, reading, is_same)
}
