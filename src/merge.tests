import ./sketch { answered, open_ids, sketched }

// Everything that isn't confirmed, as in "Web>API calls: seen_once".
fn doubts(testimony: Testimony) -> List<Text> {
  everything(testimony).filter(line => not line.ends_with(": confirmed"))
}

fn everything(testimony: Testimony) -> List<Text> {
  merged = testimony.merge()
  names = merged.nodes.map(node => node.reading.label)
  merged.nodes.map(node => "{node.reading.label}: {node.standing}") + merged.links.map(item => {
    link = item.reading
    "{"{names[link.from]}>{names[link.to]} {link.label}".trim()}: {item.standing}"
  })
}

test "nothing in a single description is confirmed, or asked about" {
  alone = sketched("A > B")
  expect everything(alone) == ["A: seen_once", "B: seen_once", "A>B: seen_once"]
  expect open_ids(alone).is_empty()
}

test "what both helpers entered is confirmed, and the rest is asked about" {
  both = sketched("A > B: x; B > C; A in G", "a in g; a > b: X; c > a")
  expect doubts(both) == ["B>C: seen_once", "C>A: seen_once"] and open_ids(both).size == 2
  expect doubts(answered(both, [:yes, :no])) == ["C>A: ruled_out"]
}

test "a second arrow just like the first needs its own witness" {
  expect doubts(sketched("A > B; A > B", "A > B")) == ["A>B: seen_once"]
}

test "an arrow with another label or direction is one arrow, until a reading is seen" {
  (second, reading) = each(("A > B: y", "A>B y"), ("B > A: x", "B>A x"), ("B > A: y", "B>A y"))
  both = sketched("A > B: x", second)
  expect everything(both)[2..] == ["A>B x: read_differently"]
  expect everything(answered(both, [:first]))[2..] == ["A>B x: confirmed", "{reading}: ruled_out"]
  expect everything(answered(both, [:second]))[2..] == ["A>B x: ruled_out", "{reading}: confirmed"]
  expect everything(answered(both, [:both]))[2..] == ["A>B x: confirmed", "{reading}: confirmed"]
  expect everything(answered(both, [:neither]))[2..] == ["A>B x: misread_by_both"]
}

test "a slip of an arrow's label is left out when it loses, and so is a membership" {
  slip = sketched("A > B: reads", "A > B: Raeds")
  expect everything(answered(slip, [:first]))[2..] == ["A>B reads: confirmed"]
  expect everything(answered(slip, [:second]))[2..] == ["A>B Raeds: confirmed"]

  nested = sketched("A in G; B in H; G in H", "A in G; B in H; H in G")
  expect doubts(nested).size == 1 and doubts(answered(nested, [each(:first, :second)])).is_empty()
}

test "an arrow that agrees isn't paired with one that only comes earlier" {
  expect doubts(sketched("A > B: x; A > B: y", "A > B: y")) == ["A>B x: seen_once"]
}

test "the arrows of a box whose label is in doubt are confirmed along with it" {
  both = sketched("API > Redis", "API > Memcached")
  expect doubts(both) == ["Redis: read_differently", "API>Redis: on_unconfirmed_node"]
  expect doubts(answered(both, [:neither])).has("API>Redis: on_unconfirmed_node")
  expect everything(answered(both, [:second]))[1..]
    == ["Memcached: confirmed", "API>Memcached: confirmed"]
}

test "if one box proves to be two, each of its arrows has been seen only once" {
  split = answered(sketched("API > Redis", "API > Memcached"), [:both])
  expect doubts(split) == ["API>Redis: seen_once", "API>Memcached: seen_once"]
  expect open_ids(split).size == 2
}

test "an answer about an arrow isn't reused once its box has proved to be two" {
  var both = sketched("API > Redis; Cron > Redis", "API > Reddis; Cron")
  both.answers[open_ids(both)[1]] = [Answer { helper: "di", choice: :yes }]
  expect doubts(answered(both, [:first])).is_empty()
  expect doubts(answered(both, [:both])).has("Cron>Redis: seen_once")
}

test "the arrows of a box that's ruled out go with it, and aren't asked about" {
  checked = answered(sketched("A > Ghost; Ghost > A", "A"), [:no])
  expect doubts(checked) == ["Ghost: ruled_out", "A>Ghost: ruled_out", "Ghost>A: ruled_out"]
  expect open_ids(checked).is_empty()
}

// An answer is kept under its question's id, so two questions with one id would confirm each other.
test "no two parts of a large diagram have the same question" {
  (ours, theirs) = (
    List.filled_by(120, at => "N{at} > N{at + 1}"),
    List.filled_by(120, at => "N{at + 5} > N{at + 5 + at % 3}"),
  )
  merged = sketched(ours.join(";"), theirs.reversed().join(";")).merge()
  ids = merged.nodes.map(node => node.question) + merged.links.map(link => link.question)
  expect Set.of(ids).size == ids.size
}
