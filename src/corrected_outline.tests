// Tests what she hears as labels are corrected. main.tests takes the same steps through the routes.
import ./explore { Direction }
import ./merge { Testimony }
import ./outline { outline }
import ./pairing { Pairing }
import ./sketch { answered, asked, corrected, open_ids, proposed, replied, sketched }
import ./verdict { Choice }

// The outline's lines that name anything, without their indents.
fn heard(testimony: Testimony) -> List<Text> {
  outline(testimony.merge()).lines().filter(line => line.has('"')).map(line => "{line.trim()}")
}

// The lines about the boxes and groups that this name finds.
fn found_by(name: Str, testimony: Testimony) -> List<Text> {
  answer = asked(testimony.merge(), name, []) else return []
  answer.lines().filter(line => not line.starts_with(" ")).map(line => "{line}")
}

test "a box keeps its old name until a second helper agrees, and either label finds it" {
  both = sketched("API > Postgress", "API > Postgrse")
  waiting = proposed(both, "Postgres")
  own_line =
    `Unconfirmed: Box "Postgress" (or "Postgrse"). A checker reads its label as "Postgres".`
  expect heard(waiting) == heard(both)[..2] + [own_line]
  name = each("postgres", "Postgress", "Postgrse")
  expect found_by(name, waiting) == [own_line]

  agreed = replied(waiting, :yes)
  expect heard(agreed)[1..] == [`Arrow from "API" to "Postgres", with no label.`, `Box "Postgres".`]
  expect found_by(name, agreed) == [`Box "Postgres".`] and open_ids(agreed).is_empty()
}

test "after no, nothing is left of a correction" {
  both = each(sketched("A; Legder", "A"), sketched("A > B: x", "A > B: y"))
  refused = replied(proposed(both, "Ledger"), :no)
  expect heard(refused) == heard(both) and open_ids(refused) == open_ids(both)
  expect found_by("Ledger", refused).is_empty()
}

test "a group is corrected as a box is" {
  waiting = proposed(sketched("A in Clod", "A in Cluod"), "Cloud")
  expect found_by("cloud", waiting)
    == [`Unconfirmed: The group "Clod" (or "Cluod"). A checker reads its label as "Cloud".`]
  expect heard(replied(waiting, :yes))[..2]
    == [`The group "Cloud".`, `"A" is inside group "Cloud".`]
}

test "a checker's label ends the line, even of an arrow that leads back" {
  waiting = proposed(sketched("A > B; B > A: x", "A > B"), "y")
  expect heard(waiting)[3]
    .ends_with(`labeled "x". It leads back to an earlier box. A checker reads its label as "y".`)

  expect (asked(waiting.merge(), "B", [Direction.from]) else "").contains(
    `labeled "x". A checker reads its label as "y".` + "\n"
  )
}

test "an old label doesn't bring its box into the answer about another that has it" {
  agreed = corrected(sketched("W#1; W#2", "W"), "V")
  expect found_by("W", agreed) == [`Box "W".`] and found_by("V", agreed) == [`Box "V".`]
}

test "a label that's only proposed hides no box that it found before" {
  lost = answered(sketched("A > Redis; Cache", "A > Reddis"), [:first])
  label = each("Redis", "Reddis")
  expect found_by(label, proposed(lost, label))
    == [`Box "Redis".`, "Unconfirmed: Box \"Cache\". A checker reads its label as \"{label}\"."]
}

// The box comes first among the open questions, and then its arrow.
const box_and_arrow = "A > Legder: x"

test "a corrected box's arrow is asked about afresh, unless two helpers have seen it" {
  (choice, line) = each(
    (Choice.yes, `Arrow from "A" to "Ledger", labeled "x".`),
    (Choice.no, `Unconfirmed: Arrow from "A" to "Ledger", labeled "x".`),
    (Choice.unsure, `Unconfirmed: Arrow from "A" to "Ledger", labeled "x".`),
  )

  agreed = corrected(replied(sketched(box_and_arrow, "A"), choice, at: 1), "Ledger")
  expect heard(agreed) == [`Box "A".`, line, `Box "Ledger".`]
  expect open_ids(agreed).size == Int(choice is not :yes)
  expect open_ids(agreed).all(id => not agreed.answers.has(id))
}

test "so is its membership, and an arrow that was read in two ways" {
  (first, second, choice, open, lost) = each(
    ("A in Clod", "A", Choice.yes, 0, 0),
    ("A in Clod", "A", Choice.no, 1, 0),
    ("A > Redis: x", "A > Reddis: y", Choice.second, 0, 1),
    ("A > Redis: x", "A > Reddis: y", Choice.both, 0, 0),
    ("A > Redis: x", "A > Reddis: y", Choice.neither, 1, 0),
  )

  agreed = corrected(replied(sketched(first, second), choice, at: 1), "Right")
  expect open_ids(agreed).size == open
  expect heard(agreed).count(line => line.starts_with("Unconfirmed")) == open + lost
}

test "a correction that's waiting or turned down doesn't reopen an arrow" {
  waiting = proposed(replied(sketched(box_and_arrow, "A"), :no, at: 1), "Ledger")
  expect open_ids(waiting).size == 1 and open_ids(replied(waiting, :no)).size == 1
}

test "an arrow that's seen at any time stays seen, as one end and then the other is corrected" {
  var testimony = sketched("Title; Wbe > Legder", "Title")
  seen_at = each(0, 1, 2)
  for at, label in ["Web", "Ledger"] {
    if at <= seen_at {
      testimony = replied(testimony, if at == seen_at { :yes } else { :no }, at: 2 - at)
    }

    testimony = corrected(testimony, label)
  }

  expect open_ids(testimony).size == Int(seen_at == 2)
  expect heard(testimony).has(`Arrow from "Web" to "Ledger", with no label.`) == (seen_at < 2)
}

test "an arrow's own correction outlasts its box's, if it was agreed first" {
  waiting = proposed(sketched(box_and_arrow, "A"), "y", at: 1)
  expect heard(corrected(replied(waiting, :yes, at: 1), "Ledger"))[1]
    == `Arrow from "A" to "Ledger", labeled "y".`
  expect heard(corrected(waiting, "Ledger"))[1]
    == `Unconfirmed: Arrow from "A" to "Ledger", labeled "x".`
}

test "two boxes are joined once a second helper agrees, whichever was corrected" {
  both = sketched(
    "API > DB: SQL; API > Log",
    "API > Postgres: SQL; Postgres > Log; Postgres > A; A > API",
  )
  (at, label) = each((0, "Postgres"), (1, "DB"))
  waiting = proposed(both, label, at)
  expect heard(waiting).size == heard(both).size

  joined = replied(waiting, :yes, at)
  expect heard(joined).filter(line => line.contains("SQL"))
    == ["Arrow from \"API\" to \"{label}\", labeled \"SQL\"."]
  expect found_by(each("DB", "Postgres"), joined) == ["Box \"{label}\"."]
}

test "two boxes that are both wrong are joined by the second yes" {
  once = corrected(sketched("A; Books", "A; Accounts"), "Ledger")
  expect found_by("Ledger", once) == [`Box "Ledger".`] and open_ids(once).size == 1
  twice = corrected(once, "ledger")
  expect heard(twice) == [`Box "A".`, `Box "ledger".`]
  expect found_by(each("Books", "Accounts", "Ledger"), twice) == [`Box "ledger".`]
}

test "a box that wasn't found is joined too, and its arrows are asked about afresh" {
  joined = corrected(replied(sketched("Ledger > A", "A; Books"), :no), "Ledger")
  expect heard(joined)
    == [`Box "Ledger".`, `Unconfirmed: Arrow from "Ledger" to "A", with no label.`, `Box "A".`]
  expect open_ids(joined).size == 1
}

test "a join withdraws the other box's follow-up" {
  joined = corrected(proposed(sketched("A; Ledger", "A; Books"), "Accounts"), "Ledger", at: 1)
  expect heard(joined) == [`Box "A".`, `Box "Ledger".`] and open_ids(joined).is_empty()
}

test "one half of a box that proved to be two can be joined" {
  split = replied(sketched("Redis", "Reddis; Cache"), :both)
  expect heard(corrected(split, "Redis")) == [`Box "Redis".`, `Box "Reddis".`]
}

test "in every other case, boxes with one label stay apart" {
  (both, at) = each(
    (sketched("A; Books; Ledger", "A"), 0),    // One describer entered them as two.
    (sketched("Books; Ledger", "Ledger"), 0),  // Both entered the other.
    (sketched("Books", "Boks; Ledger"), 0),    // Both entered the one that's corrected.
    (sketched("Books", "Ledger#1; Ledger#2"), 0),
    (replied(sketched("Books", "Ledger#1; Ledger#2"), :no, at: 2), 0),
    (sketched("Ledgers > A; Books", "Ledger#1 > A; Ledger#2; A > Ledger#2"), 1),
    (sketched("A; Books", "A in Ledger"), 0),  // The other is a group.
  )

  expect corrected(both, "Ledger", at).merge().nodes.size == both.merge().nodes.size
}

test "a join is for good, and only a yes to that label makes one" {
  joined = corrected(sketched("Books; Accounts", "Ledger"), "Ledger")
  expect heard(corrected(joined, "Ledger")) == [`Box "Ledger" number 1.`, `Box "Ledger" number 2.`]

  three = corrected(sketched("Books", "Ledger#1; Ledger#2"), "Ledger")
  expect corrected(three, "Cache").merge().nodes.size == 3
}

// Bo's "Books" is Cy's "Ledger". The open questions are about those, and then about their arrows.
fn books_and_ledger(by_bo: Str, by_cy: Str) -> Testimony {
  var testimony = sketched("A; Books; {by_bo}", "A; Ledger; {by_cy}")
  testimony.node_pairing = Pairing(2, 2)
  testimony.node_pairing.pair_up(0, 0)
  testimony
}

test "a joined box's arrows that were entered alike are one, whatever a check said" {
  checked = replied(books_and_ledger("A > Books: x", "A > Ledger: X"), each(:yes, :no), at: 2)
  joined = corrected(checked, "Ledger")
  expect heard(joined) == [`Box "A".`, `Arrow from "A" to "Ledger", labeled "x".`, `Box "Ledger".`]
  expect open_ids(joined).is_empty()
}

test "one that two helpers have seen is asked about only if the join gives it a second reading" {
  (by_cy, open) = each(("A", 0), ("A > Ledger: y", 1), ("Ledger > A: x", 1))
  seen = replied(books_and_ledger("A > Books: x", by_cy), :yes, at: 2)
  joined = if each(true, false) {
    corrected(seen, "Ledger")
  } else {
    corrected(seen, "Books", at: 1)
  }

  expect open_ids(joined).size == open and heard(joined).size == 3
  expect heard(joined)[1].contains("The other helper has it as") == (open == 1)
}

fn arrows_heard(testimony: Testimony) -> List<Text> {
  heard(testimony).filter(line => line.contains("Arrow from"))
}

fn to_ledger(label: Str) -> Text { "Arrow from \"A\" to \"Ledger\", labeled \"{label}\"." }

test "a corrected arrow is one with an arrow that has its new label, or was entered alike" {
  other = each("reads", "Reeds")
  (by_bo, by_cy, at) = each(("reeds", other, 2), (other, "reeds", 3))
  apart = corrected(books_and_ledger("A > Books: {by_bo}", "A > Ledger: {by_cy}"), "reads", at)
  joined = corrected(apart, "Ledger")
  expect arrows_heard(joined) == [to_ledger("reads")] and open_ids(joined).is_empty()
}

test "its new label counts for more than the one that was entered" {
  both = books_and_ledger("A > Books: v1; A > Books: v1", "A > Ledger: v1; A > Ledger: v2")
  joined = corrected(corrected(both, "v2", at: 2), "Ledger")
  expect arrows_heard(joined) == [to_ledger("v2"), to_ledger("v1")]
}

test "if the join gives it a second reading, its new label is the first" {
  apart = corrected(books_and_ledger("A > Books: reeds", "A > Ledger: writes"), "reads", at: 2)
  joined = corrected(apart, "Ledger")
  rival = `The other helper has it as: from "A" to "Ledger", labeled "writes".`
  expect arrows_heard(joined) == ["Unconfirmed: {to_ledger("reads")} {rival}"]
  expect arrows_heard(replied(joined, :first))
    == [to_ledger("reads"), "Unconfirmed: {to_ledger("writes")}"]
  expect arrows_heard(replied(joined, :both)) == [to_ledger("reads"), to_ledger("writes")]
  expect arrows_heard(corrected(joined, "reeds")) == [to_ledger("reeds")]
}

test "arrows that were entered alike, and then corrected differently, are asked about" {
  both = books_and_ledger("A > Books: x", "A > Ledger: x")
  joined = corrected(corrected(corrected(both, "y", at: 2), "z", at: 2), "Ledger")
  expect arrows_heard(replied(joined, :second)) == [to_ledger("z"), "Unconfirmed: {to_ledger("y")}"]
}

test "correcting an arrow joins no arrows, even between boxes that were joined" {
  joined = corrected(books_and_ledger("A > Books: x; A > Books: y", "A > Ledger: z"), "Ledger")
  expect arrows_heard(corrected(joined, "z", at: 1)) == [arrows_heard(joined)[0], to_ledger("z")]
}
