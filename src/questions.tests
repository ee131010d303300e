import ./disputes { open_disputes }
import ./sketch { answered, proposed, sketched }

fn questions(first: Str, second: Str) -> List<Question> {
  merged = sketched(first, second).merge()
  open_disputes(merged).map(dispute => question_for(dispute, merged))
}

fn answers_for(question: Question) -> List<Choice> { question.options.map(option => option.answer) }

test "what only one helper entered gets a question of yes or no" {
  asked = questions("A > B: x; A in G", "A; B; C > A; B in G")
  expect asked.map(question => question.text) == [
    `Does the diagram show a box labeled "C"?`,
    `Does the diagram show an arrow from "A" to "B", labeled "x"?`,
    `Does the diagram show "A" directly inside group "G"?`,
    `Does the diagram show an arrow from "C" to "A", with no label?`,
    `Does the diagram show "B" directly inside group "G"?`,
  ]

  expect [0, 1, 3].all(at => answers_for(asked[at]) == [:yes, :no, :corrected, :unsure])
  expect [2, 4].all(at => answers_for(asked[at]) == [:yes, :no, :unsure])
  expect asked[0].hints == [`A helper saw an arrow from "C" to "A", with no label.`]
}

test "what they read differently gets a choice, with the first helper's reading first" {
  asked = questions("A > Redis; A > B: x", "A > Reddis; B > A: x")
  expect asked.size == 2
  expect asked[0].text == `Does the diagram show a box labeled "Redis", or a box labeled "Reddis"?`
  expect answers_for(asked[1]) == [:first, :second, :both, :neither, :unsure]
  expect asked[1].options[0].means == `Only an arrow from "A" to "B", labeled "x".`
  expect asked[1].options[1].means == `Only an arrow from "B" to "A", labeled "x".`
}

test "a question says which of several boxes with one label it means" {
  asked = questions("W#1 > Mail; W#2 > SMS; W#2 > Log", "W#1 > Mail; W#2 > SMS; Log")
  expect asked[0].text
    == `Does the diagram show an arrow from "W" number 2 to "Log", with no label?`
  expect asked[0].hints == [
    `Helpers entered 2 with this label. This one is "W" number 2.`,
    `A helper saw an arrow from "W" number 2 to "SMS", with no label.`,
  ]
}

test "a question about a repeated arrow says that it's a repeat" {
  expect questions("A > B", "A > B; A > B")[0].text
    == `Does the diagram show an arrow from "A" to "B", with no label (besides 1 other like it)?`
}

test "descriptions that agree raise no questions" {
  expect questions("A > B; B > A; A in G", "a in g; b > a; a > b").is_empty()
}

// Without that, someone who sees one "x" and one "y" would answer "both", and so confirm a
// second "x" that only one helper saw.
test "so does a question whose other reading would be a repeat" {
  (first, second) = each(
    ("A > B: x; A > B: y", "A > B: x; A > B: x"),
    ("A > B: y; A > B: x", "A > B: x; A > B: x"),
    ("A > B: x; A > B: x", "A > B: x; A > B: y"),
  )

  [question] = questions(first, second) else panic("there isn't just one")
  expect question.text.count("besides") == 1
  expect question.options
    .map(option => option.means)
    .has(`Only an arrow from "A" to "B", labeled "x" (besides 1 other like it).`)
}

test "an arrow is a repeat of a reading that's still in dispute, or that won" {
  both = sketched("A > B: y", "A > B: x; A > B: x")
  start = `Does the diagram show an arrow from "A" to "B", labeled "x"`
  expect last_text(both) == "{start} (besides 1 other like it)?"
  expect last_text(answered(both, [each(:second, :both)])) == "{start} (besides 1 other like it)?"
  expect last_text(answered(both, [each(:first, :neither)])) == "{start}?"
}

fn last_text(testimony: merge.Testimony) -> Text {
  merged = testimony.merge()
  question_for(open_disputes(merged).last() else panic("nothing is open"), merged).text
}

test "a question says if a box's other reading is also the label of another box" {
  asked = questions("W > Mail; Cron > SMS", "W#1 > Mail; W#2 > SMS")
  expect asked[0].text
    == `Does the diagram show a box labeled "Cron", or a box labeled "W" (besides 1 other like it)?`
}

test "a question about a box that would be a second with its label doesn't just ask for one" {
  expect questions("W#1; W#2 > Q", "W > Q").map(question => question.text)
    == [`Does the diagram show a box labeled "W" (besides 1 other like it)?`]
}

test "the hints tell a box from its namesake, however many arrows the two have in common" {
  common = "LB > W#1; LB > W#2; W#1 > DB; W#2 > DB; W#1 > Cache; W#2 > Cache; W#1 > Mail; W#2 > SMS"
  asked = questions("{common}; W#1 > Log", "{common}; W#2 > Log")
  expect asked[0].hints.has(`A helper saw an arrow from "W" number 1 to "Mail", with no label.`)
  expect asked[1].hints.has(`A helper saw an arrow from "W" number 2 to "SMS", with no label.`)
}

type Neighbor = cache | db | mail | queue | sms | store

test "the hints fit no namesake of the box, unless that has all of the box's arrows" (
  workers: [[Bool; 6]; 4],
) {
  targets = workers.map(has => Neighbor.all.filter(neighbor => has[Int(neighbor)]))
  var common = "W#0; W#1; W#2; W#3; Log"
  for at, neighbors in targets {
    for neighbor in neighbors { common.add("; W#{at} > {neighbor}") }
  }

  [question] = questions("{common}; W#0 > Log", common) else panic("they differ in one arrow")
  hinted = Neighbor.all.filter(neighbor => question.hints.any(it => it.contains("\"{neighbor}\"")))
  expect hinted.all(neighbor => targets[0].has(neighbor))
  for other in targets[1..] {
    expect hinted.all(it => other.has(it)) == targets[0].all(it => other.has(it))
  }
}

test "two readings can be corrected unless they differ in kind or direction" {
  (first, second, can_correct) = each(
    ("A > Redis", "A > Reddis", true),
    ("A in Cloud", "A in Clod", true),
    ("A > B: x", "A > B: y", true),
    ("A > A: x", "A > A: y", true),
    ("A > B: x", "B > A: y", false),
    ("A; Cloud", "A in Cloud", false),
  )

  last: List<Choice> = if can_correct { [:corrected, :unsure] } else { [:unsure] }
  expect answers_for(questions(first, second)[0]) == [Choice.first, :second, :both, :neither] + last
}

fn first_question(testimony: merge.Testimony) -> Question {
  merged = testimony.merge()
  question_for(open_disputes(merged)[0], merged)
}

test "a follow-up names the old and new labels, and has its question's hints" {
  (first, second, label, text) = each(
    ("A > Legder", "A", "Ledger", `Is the box entered as "Legder" labeled "Ledger"?`),
    ("A in Clod", "A in Cluod", "C", `Is the group entered as "Clod" (or "Cluod") labeled "C"?`),
    ("A > B: x", "A; B", "", `Is the arrow from "A" to "B", entered as "x", unlabeled?`),
    ("A > A", "A", "z", `Is the arrow from "A" to itself, entered with no label, labeled "z"?`),
    (
      "A > B: x",
      "A > B",
      "z",
      `Is the arrow from "A" to "B", entered as "x" (or with no label), labeled "z"?`,
    ),
  )

  both = sketched(first, second)
  question = first_question(proposed(both, label))
  expect question.text == text and answers_for(question) == [:yes, :no, :unsure]
  expect question.hints == first_question(both).hints
}

test "a follow-up sets aside each namesake that a yes would leave, even one that's still open" {
  (first, second) = each(("V; W", "W"), ("A; V; W", "A"), ("A > B: v; A > B: w", "A; B"))
  expect first_question(proposed(sketched(first, second), "w")).text
    .ends_with(`labeled "w" (besides 1 other like it)?`)
}

test "a follow-up doesn't set aside a namesake that wasn't found" {
  expect first_question(proposed(answered(sketched("A; W; V", "A"), [:no]), "W")).text
    == `Is the box entered as "V" labeled "W"?`
}
