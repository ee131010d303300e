// Which boxes and groups she means by the name that she asks for.
import ./description { Node, longest_label }
import ./labels
import ./merge { Item, Merged, has_label, heard_keys, is_called, live_keys }
import ./pairing { Pair, Side }
import ./wording { node_numbers }

// As long as `"" number 500`, since a diagram has at most 500 nodes.
const longest_numbering = 13

// A label, perhaps with the number that the outline gives it.
pub type Name = Text where is_short_enough(it), "must have at most 200 characters"

fn is_short_enough(name: Str) -> Bool {
  extra = name.char_count() - longest_label
  extra <= 0 or (extra <= longest_numbering and split_number(name) is not none)
}

// Where a node was entered: its position in one of the descriptions.
pub data Origin { side: Side, at: Size }

// What she has asked about. A later description or answer can change a box's number, so one that
// she asked for by number is kept by its origin, which never changes.
pub type Subject =
  | labeled(Text)  // a label's key
  | numbered(List<Origin>)
  | respelled(List<Text>)  // the keys of the labels that fit her name, with plain punctuation

// The keys of the labels that it goes by.
pub fn Subject.keys(self) -> List<Text> {
  match self {
    :labeled(key) => [key]
    :numbered(_) => []
    :respelled(keys) => keys
  }
}

pub spec fn is_meant(node: Item<Node>, subject: Subject, merged: Merged) -> Bool {
  match subject {
    :labeled(key) => is_called(node, key, merged)
    :numbered(origins) => any origin in origins { node.source.at(origin.side) == some(origin.at) }
    :respelled(keys) => any key in keys { is_called(node, key, merged) }
  }
}

// What the name stands for in the outline as it is now, if anything.
pub fn find_subject(merged: Merged, name: Str) -> Subject? {
  // A label that's in the outline wins, and one that a check corrected isn't refused.
  claim if merged.nodes.any(node => has_label(node, labels.key(name))) {
    result is some(:labeled(_))
  }

  claim if merged.nodes.any(node => is_called(node, labels.key(name), merged)) {
    result is not none
  }

  claim if result is some(:labeled(key)) {
    key == labels.key(name) and merged.nodes.any(node => is_called(node, key, merged))
  }

  // Nor is one that fits once both have plain punctuation.
  claim every key: Text {
    if labels.plain(key) == labels.plain(labels.key(name))
        and merged.nodes.any(node => has_label(node, key)) {
      result is not none
    }
  }

  key = labels.key(name)
  origins = numbered_as(merged, key, spelled: label_key => label_key)
  if not origins.is_empty() and not merged.nodes.any(node => heard_keys(node).has(key)) {
    return :numbered(origins)
  }

  if merged.all_keys().has(key) { :labeled(key) } else { find_respelled(merged, labels.plain(key)) }
}

// The same choices, in the same order, with plain punctuation in both her name and the labels.
fn find_respelled(merged: Merged, wanted: Text) -> Subject? {
  claim result is not some(:labeled(_))
  claim every key: Text {
    if labels.plain(key) == wanted and merged.nodes.any(node => has_label(node, key)) {
      result is not none
    }
  }

  fitting = Set.of(merged.all_keys().filter(key => labels.plain(key) == wanted))
  heard = merged.nodes.flat_map(node => heard_keys(node)).filter(key => fitting.has(key))
  origins = numbered_as(merged, wanted, spelled: label_key => labels.plain(label_key))
  if not origins.is_empty() and heard.is_empty() { return :numbered(origins) }
  if fitting.is_empty() { return none }

  is_in_use = merged.nodes.any(node => {
    node.standing is not :ruled_out and live_keys(node).any(key => fitting.has(key))
  })

  :respelled(fitting.keys().filter(key => heard.has(key) or not is_in_use))
}

// Splits `App number 2` into the key of "App", and "2".
fn split_number(name: Str) -> (Text, Text)? {
  key = labels.key(name)
  (start, number) = key.cut_last(' ')
  (try start.strip_suffix(" number"), try number)
}

// The box and the group that the outline calls by this label and number. It puts labels in quotes,
// so quotes are taken for a part of the label only if nothing else fits. `spelled` turns a label's
// key into what the name has to have.
fn numbered_as(merged: Merged, name: Str, spelled: fn(Str) -> Text) -> List<Origin> {
  (label, number) = split_number(name) else return []
  if label.strip_prefix("\"")?.strip_suffix("\"") is some(quoted) {
    origins = origins_of(merged, labels.key(quoted), number, spelled)
    if not origins.is_empty() { return origins }
  }

  origins_of(merged, label, number, spelled)
}

fn origins_of(merged: Merged, key: Str, number: Str, spelled: fn(Str) -> Text) -> List<Origin> {
  var origins = List<Origin>()
  for at, given in node_numbers(merged) {
    node = merged.nodes[at]
    if given is some(own) and "{own}" == number and spelled(labels.key(node.reading.label)) == key {
      origins.push(origin_of(node.source))
    }
  }

  origins
}

// The number goes with the first reading, so that's the one to follow if they prove to be two.
pub fn origin_of(source: Pair) -> Origin {
  match source {
    :only_first(at) | :both(at, _) => Origin { side: :first, at }
    :only_second(at) => Origin { side: :second, at }
  }
}

// The positions of the nodes that the subjects stand for, in the order of the subjects.
pub fn nodes_meant(merged: Merged, subjects: [Subject]) -> List<Size> {
  claim every at: Size {
    result.has(at) == any subject in subjects { is_meant_at(at, subject, merged) }
  }

  claim begins_with_first(result, subjects, merged)

  keys = merged.label_keys()
  var found = List<Size>()
  for done, subject in subjects {
    for next, node in merged.nodes {
      invariant every at: Size {
        found.has(at)
          == ((any earlier in subjects[..done] { is_meant_at(at, earlier, merged) })
            or (at < next and is_meant_at(at, subject, merged)))
      }

      invariant begins_with_first(found, subjects, merged)

      fits = match subject {
        :labeled(key) => keys[next].has(key)
        :numbered(origins) => origins.any(origin => node.source.at(origin.side) == origin.at)
        :respelled(own) => own.any(key => keys[next].has(key))
      }

      if fits { found.push_unique(next) }
    }
  }

  found
}

pub spec fn is_meant_at(at: Int, subject: Subject, merged: Merged) -> Bool {
  merged.nodes.get(at) is some(node) and is_meant(node, subject, merged)
}

// The nodes of the first subject come before all the others.
pub spec fn begins_with_first(found: [Size], subjects: [Subject], merged: Merged) -> Bool {
  every i, at in found {
    every j in 0..i {
      if subjects.size > 0 and is_meant_at(at, subjects[0], merged) {
        is_meant_at(found[j], subjects[0], merged)
      }
    }
  }
}
