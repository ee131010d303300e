// Which boxes and groups she means by the name that she asks for.
part subject_terms

import ./description { Node, longest_label }
import ./labels
import ./merge { Item, Merged }
import ./pairing { Pair, Side }
import ./wording { node_numbers }

// As long as `"" number 500`, since a diagram has at most 500 nodes.
const longest_numbering = 13

// A label, perhaps with the number that the outline gives it.
pub type Name = Text where is_short_enough(it), "must have at most 200 characters"

fn is_short_enough(name: Str) -> Bool {
  extra = name.char_count() - longest_label
  extra <= 0 or (extra <= longest_numbering and split_number(name) is not none)
}

// Where a node was entered: its position in one of the descriptions.
pub data Origin { side: Side, at: Size }

// What she has asked about. A later description or answer can change a box's number, so one that
// she asked for by number is kept by its origin, which never changes.
pub type Subject =
  | labeled(Text)           // a label's key
  | numbered(List<Origin>)  // just these nodes, whatever they're now called
  | respelled(List<Text>)   // the keys of the labels that fit her name, with plain punctuation

// The keys of the labels that it goes by.
pub fn Subject.keys(self) -> List<Text> {
  match self {
    :labeled(key) => [key]
    :numbered(_) => []
    :respelled(keys) => keys
  }
}

// What the name stands for in the outline as it is now, if anything.
pub fn find_subject(merged: Merged, name: Str) -> Subject? {
  // A label that's in the outline wins, and one that a check corrected isn't refused.
  claim if merged.nodes.any(node => has_label(node, labels.key(name))) {
    result is some(:labeled(_))
  }

  claim if merged.nodes.any(node => is_called(node, labels.key(name), merged)) {
    result is not none
  }

  claim if result is some(:labeled(key)) {
    key == labels.key(name) and merged.nodes.any(node => is_called(node, key, merged))
  }

  // Nor is one that fits once both have plain punctuation.
  claim every key: Text {
    if labels.plain(key) == labels.plain(labels.key(name))
        and merged.nodes.any(node => has_label(node, key)) {
      result is not none
    }
  }

  find_spelled(merged, name, :exact) else find_spelled(merged, name, :plain)
}

// How the keys of her name and of a label are compared: as they are, or with plain punctuation.
pub type Spelling = exact | plain

fn Spelling.of(self, key: Str) -> Text {
  claim if self is :exact { result == key }

  if self is :plain { labels.plain(key) } else { key }
}

// A label that she hears in the outline comes first, then a numbered name, and last a label that
// lost.
fn find_spelled(merged: Merged, name: Str, spelling: Spelling) -> Subject? {
  claim if result is some(:labeled(key)) {
    spelling is :exact
      and key == labels.key(name)
      and merged.nodes.any(node => is_called(node, key, merged))
  }

  claim every key: Text {
    if spelling.of(key) == spelling.of(labels.key(name))
        and merged.nodes.any(node => has_label(node, key)) {
      result is some(subject) and (subject is :labeled(_) or spelling is :plain)
    }
  }

  claim if spelling is :exact
      and merged.nodes.any(node => is_called(node, labels.key(name), merged)) {
    result is not none
  }

  wanted = spelling.of(labels.key(name))
  origins = numbered_as(merged, wanted, spelling)
  if not origins.is_empty() and not is_heard(merged, wanted, spelling) { return :numbered(origins) }

  fitting = all_keys(merged, spelling).filter(key => spelling.of(key) == wanted)
  if fitting.is_empty() { return none }
  if spelling is :exact { :labeled(wanted) } else { :respelled(Set.of(fitting).keys()) }
}

fn is_heard(merged: Merged, wanted: Str, spelling: Spelling) -> Bool {
  keys_by_node(merged).any(keys => keys.heard.any(key => spelling.of(key) == wanted))
}

// Every key that some node can be asked for by.
pub fn all_keys(merged: Merged, spelling: Spelling = :exact) -> List<Text> {
  claim every key: Text {
    if merged.nodes.any(node => has_label(node, key)) { result.has(key) }
  }

  claim if spelling is :exact {
    every key: Text {
      result.has(key) == merged.nodes.any(node => is_called(node, key, merged))
    }
  }

  keys_by_node(merged, spelling).flat_map(keys => keys.heard + keys.lost)
}

// The keys that one node can be asked for by.
pub data NodeKeys {
  heard: List<Text>,  // of the labels that the outline gives it, even a checker's that's waiting
  lost: List<Text>,
}

pub fn NodeKeys.has(self, key: Text) -> Bool { @heard.has(key) or @lost.has(key) }

// A label that lost still works, since she may have heard it in an earlier outline, unless a node
// that stands has one that's spelled the same.
pub fn keys_by_node(merged: Merged, spelling: Spelling = :exact) -> List<NodeKeys> {
  claim result.size == merged.nodes.size
  claim every at, node in merged.nodes {
    every key: Text {
      result[at].heard.has(key) == (has_label(node, key) or is_proposed(node, key))
    }
  }

  claim if spelling is :exact {
    every at, node in merged.nodes {
      every key: Text { result[at].has(key) == is_called(node, key, merged) }
    }
  }

  live = merged.nodes.map(node => live_keys(node))
  var in_use = List<Text>()
  for at, node in merged.nodes {
    if node.standing is not :ruled_out { in_use.extend(live[at]) }
  }

  prove every key: Text { in_use.has(key) == is_in_use(key, merged) }
  taken = in_use.map(key => spelling.of(key))
  prove if spelling is :exact { taken == in_use }
  List.filled_by(merged.nodes.size, at => {
    var heard = live[at]
    if merged.nodes[at].revision is :proposed(label) { heard.push(labels.key(label)) }
    lost = lost_keys(merged.nodes[at]).filter(key => not taken.has(spelling.of(key)))
    NodeKeys { heard, lost }
  })
}

// The keys of the readings that haven't lost.
fn live_keys(node: Item<Node>) -> List<Text> {
  claim every key: Text { result.has(key) == has_label(node, key) }

  var keys: List<Text> = [labels.key(node.reading.label)]
  if node.live_rival() is some(rival) { keys.push(labels.key(rival.label)) }
  keys
}

// The keys of a reading that lost, and of the labels that a correction replaced.
fn lost_keys(node: Item<Node>) -> List<Text> {
  claim every key: Text { result.has(key) == has_lost(node, key) }

  var keys = List<Text>()
  if node.revision is :corrected(former) | :joined(former) {
    keys = former.map(label => labels.key(label))
  }

  if node.live_rival() is none and node.rival is some(rival) { keys.push(labels.key(rival.label)) }
  keys
}

// Splits `App number 2` into the key of "App", and "2".
fn split_number(name: Str) -> (Text, Text)? {
  key = labels.key(name)
  (start, number) = key.cut_last(' ')
  (try start.strip_suffix(" number"), try number)
}

// The box and the group that the outline calls by this label and number. It puts labels in quotes,
// so quotes are taken for a part of the label only if nothing else fits.
fn numbered_as(merged: Merged, name: Str, spelling: Spelling) -> List<Origin> {
  (label, number) = split_number(name) else return []
  if label.strip_prefix("\"")?.strip_suffix("\"") is some(quoted) {
    origins = origins_of(merged, labels.key(quoted), number, spelling)
    if not origins.is_empty() { return origins }
  }

  origins_of(merged, label, number, spelling)
}

fn origins_of(merged: Merged, key: Str, number: Str, spelling: Spelling) -> List<Origin> {
  var origins = List<Origin>()
  for at, given in node_numbers(merged) {
    node = merged.nodes[at]
    if given is some(own)
        and "{own}" == number
        and spelling.of(labels.key(node.reading.label)) == key {
      origins.push(origin_of(node.source))
    }
  }

  origins
}

// The number goes with the first reading, so that's the one to follow if they prove to be two.
pub fn origin_of(source: Pair) -> Origin {
  match source {
    :only_first(at) | :both(at, _) => Origin { side: :first, at }
    :only_second(at) => Origin { side: :second, at }
  }
}

// The positions of the nodes that the subjects stand for, in the order of the subjects.
pub fn nodes_meant(merged: Merged, subjects: [Subject]) -> List<Size> {
  claim every at: Size {
    result.has(at) == any subject in subjects { is_meant_at(at, subject, merged) }
  }

  claim begins_with_first(result, subjects, merged)

  keys = keys_by_node(merged)
  var found = List<Size>()
  for done, subject in subjects {
    for next, node in merged.nodes {
      invariant every at: Size {
        found.has(at)
          == ((any earlier in subjects[..done] { is_meant_at(at, earlier, merged) })
            or (at < next and is_meant_at(at, subject, merged)))
      }

      invariant begins_with_first(found, subjects, merged)

      fits = match subject {
        :labeled(key) => keys[next].has(key)
        :numbered(origins) => origins.any(origin => node.source.at(origin.side) == origin.at)
        :respelled(own) => own.any(key => keys[next].has(key))
      }

      if fits { found.push_unique(next) }
    }
  }

  found
}
