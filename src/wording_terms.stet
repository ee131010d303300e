// What a line has to say, for the claims about her text and about the names that helpers are given.
// It's written apart from the code that it judges.
part of wording

// The line is about this node or link: it says first if that's unconfirmed, gives each of its
// readings, ends with any label that a checker has proposed, and names nothing else.
pub spec fn tells_of(line: [u8], entry: Entry, merged: Merged, names: [Text]) -> Bool {
  match entry {
    :node(at) => merged.nodes.get(at) is some(node)
      and says(line, node_words(node, name_at(names, at)), node.revision)
    :link(at) =>
      merged.links.get(at) is some(link) and says(line, link_words(link, names), link.revision)
  }
}

pub spec fn says(line: [u8], words: [u8], revision: Revision) -> Bool {
  is_sentence(line, words, revision)
    or (line.starts_with("  ") and is_sentence(line[2..], words, revision))
}

spec fn is_sentence(line: [u8], words: [u8], revision: Revision) -> Bool {
  ending = checkers_words(revision)
  line.ends_with(ending) and opens_with(line[..line.size - ending.size], words)
}

spec fn checkers_words(revision: Revision) -> [u8] {
  :proposed(label) = revision else return ""
  if labels.is_blank(label) {
    " A checker reads it as having no label."
  } else {
    " A checker reads its label as " + quoted(label) + "."
  }
}

pub spec fn opens_with(line: [u8], words: [u8]) -> Bool {
  words.size <= line.size and line[..words.size] == words and names_nothing(line[words.size..])
}

// Every name and label is in quotes.
pub spec fn names_nothing(text: [u8]) -> Bool { not text.has('"') }

pub spec fn node_words(node: Item<Node>, name: [u8]) -> [u8] {
  warning(node.standing) + (if node.reading.kind is :box { "Box " } else { "The " }) + name + "."
}

pub spec fn link_words(link: Item<Link>, names: [Text]) -> [u8] {
  opening = if link.reading.kind is :arrow { "Arrow " } else { "" }
  own = warning(link.standing) + opening + reading_words(link.reading, names, :asker) + "."
  if link.rival is some(rival) and link.standing is :read_differently | :misread_by_both {
    own + " The other helper has it as: " + reading_words(rival, names, :asker) + "."
  } else {
    own
  }
}

spec fn warning(standing: Standing) -> [u8] {
  if standing is :confirmed { "" } else { "Unconfirmed: " }
}

spec fn reading_words(link: Link, names: [Text], audience: Audience) -> [u8] {
  (from, to) = (name_at(names, link.from), name_at(names, link.to))
  if link.kind is :inside { return from + " is inside " + to }
  ends = "from " + from + " to " + if link.from == link.to { "itself" } else { to }
  if labels.is_blank(link.label) {
    ends + ", with no label"
  } else {
    ends + ", labeled " + quoted_for(link.label, audience)
  }
}

pub spec fn name_at(names: [Text], at: Int) -> [u8] {
  if 0 <= at < names.size { names[at].bytes } else { "" }
}

// The name has the node's own label, and the other reading if that's still in dispute. What follows
// is just a number.
spec fn is_name_of(name: [u8], node: Item<Node>, audience: Audience) -> Bool {
  own = (if node.reading.kind is :group { "group " } else { "" })
    + quoted_for(node.reading.label, audience)
  if node.rival is some(rival) and node.standing is :read_differently | :misread_by_both {
    opening = match (node.reading.kind, rival.kind) {
      (:box, :group) => " (or group "
      (:group, :box) => " (or box "
      else => " (or "
    }

    opens_with(name, own + opening + quoted_for(rival.label, audience) + ")")
  } else {
    opens_with(name, own)
  }
}

// A helper gets a label just as it was typed.
spec fn quoted_for(label: [u8], audience: Audience) -> [u8] {
  match audience {
    :asker => quoted(label)
    :helper => "\"" + label + "\""
  }
}

// For her, a label has no straight quote between its own two, so nothing in it can end it early.
pub spec fn quoted(label: [u8]) -> [u8] {
  claim result.size >= 2 and names_nothing(result[1..result.size - 1])

  "\"" + label.replace("\"", "”") + "\""
}
