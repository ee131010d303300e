import ./disputes { open_disputes }
import ./labels
import ./mentions { Word }
import ./sketch { answered, sketched }

// What the disputes are about, in the order that they'd be handed out.
fn order_for(asked_about: [Str], question: Str = "Why?") -> List<Text> {
  merged = sketched(
    "Ghost; Web > API: calls; API > Cache: gets; Mail > SMTP: sends; Log > Disk: appends",
    "Web; API; Cache; Mail; SMTP; Log > Disc: appends",
  ).merge()

  subjects = asked_about.map(label => Subject.labeled(labels.key(label)))
  interests = nodes_of_interest(merged, subjects, question, Map())
  var left = open_disputes(merged), order = List<Text>()
  while most_pressing(left, merged, interests) is some(next) {
    order.push(match next.about {
      :node(at) => merged.nodes[at].reading.label
      :link(at) => merged.links[at].reading.label
    })

    left.retain(dispute => dispute != next)
  }

  order
}

test "with no box asked about, boxes come before the arrows that rest on them" {
  expect order_for([]) == ["Ghost", "Disk", "calls", "gets", "sends"]
}

test "arrows to and from the box that she asked about come first" {
  expect order_for(["API"]) == ["calls", "gets", "Ghost", "Disk", "sends"]
  expect order_for(["SMTP"]) == ["sends", "Ghost", "Disk", "calls", "gets"]
}

test "the latest box that she asked about comes first, and a box in her question after those" {
  expect order_for(["Mail", "Cache"], "What does the web call?")[..3] == ["sends", "gets", "calls"]
}

test "a label in her question counts only as whole words" {
  expect order_for([], "Who fills the CACHE?")[0] == "gets"
  expect order_for([], "Is the email cached?") == order_for([])
}

test "a box is found by either of its readings, and a neighbor's dispute comes after its own" {
  expect order_for([each("Disk", "Disc"), "Mail"])[..2] == ["Disk", "sends"]
  expect order_for(["Log", "Mail"])[..2] == ["sends", "Disk"]
  expect order_for(["Log"])[..2] == ["Disk", "Ghost"]
}

test "a label that lost doesn't put its box ahead of the one that has the label" {
  both = sketched("Cron > SMS; W > Mail", "W#1 > SMS; W#2 > Mail")
  merged = answered(both, [:first]).merge()
  expect nodes_of_interest(merged, [:labeled("w")], "Why?", Map())
      .map(at => merged.nodes[at].reading.label)
    == ["W"]
}

// The box that the first dispute's arrow leads to, where each of these boxes has a disputed arrow.
fn first_for(boxes: [Text], question: Str) -> Text {
  arrows = boxes.map(box => "Source > {box}")
  merged = sketched(arrows.join(";"), "Source;" + boxes.join(";")).merge()
  interests = nodes_of_interest(merged, [], question, Map())
  first = most_pressing(open_disputes(merged), merged, interests) else panic("nothing is open")
  :link(at) = first.about else panic("only arrows are in dispute")
  boxes[at]
}

test "a box whose label is just a part of the one in her question isn't hers" {
  expect first_for(["API", "Gateway", "API Gateway"], "What calls the API Gateway?")
    == "API Gateway"
  expect first_for(["Log", "API", "API Gateway"], "Does the API Gateway call the API?") == "API"
}

test "her box is found in a question that has no spaces between its words" {
  expect first_for(["Log", "Ledger"], "Ledgerに書き込むのは何ですか？") == "Ledger"
  expect first_for(["日志", "账本"], "什么写入账本？") == "账本"
}

table Language | before: Str          | after: Str {
  english      | "What leads to the " | ", and why?"
  chinese      | "什么指向"           | "呢？"
  japanese     | "なぜ"               | "に書くの？"
  korean       | "누가 "              | "에 쓰나요?"
  thai         | "อะไรเรียก"           | "บ้าง"
  hindi        | "क्या "               | " किससे जुड़ा है?"
  katakana     | "サーバー"           | "に書き込むのは?"
  tamil        | "எது "               | " உடன் இணைகிறது?"
  arabic       | "ما الذي يكتب إلى "  | "؟"
}

type Words = List<Word> where 1 <= it.size <= 3

test "the one box that her question names comes first, whatever the others are called" (
  others: List<Words>,
  hers: Words,
  language: Language,
) {
  boxes = Set.of((others + [hers]).map(words => words.map(word => word.text).join(" "))).keys()
  label = hers.map(word => word.text).join(" ")
  expect first_for(boxes, "{language.before}{label}{language.after}") == label
}
