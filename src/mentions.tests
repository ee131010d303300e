fn names(question: Str, label: Text) -> Bool { not mentioned(question, [label]).is_empty() }

// Words in many scripts, some of which differ by just a mark.
pub table Word | text: Str {
  order        | "Order"
  orders       | "orders"
  api          | "API"
  ledger       | "账本"
  cache        | "キャッシュ"
  server       | "서버"
  user         | "ユーザー"
  narrow       | "ﾕｰｻﾞｰ"
  mail         | "मेल"
  garland      | "माला"
  owner        | "मालिक"
  one          | "१"
  two          | "２"
  chicken      | "ไก่"
  trigger      | "ไก"
  queue        | "வரிசை"
  post         | "بريد"
}

// Every character of these general categories, apart from those that can't be seen.
fn all_chars(categories: [Str]) -> List<Char> {
  var chars = List<Char>()
  for category in categories {
    for range in (unicode.category_ranges(category) else panic("it's a category")).chunks(2) {
      for code in range[0]..=range[1] { chars.push(Char.of(u32(code)) else panic("it's assigned")) }
    }
  }

  chars.filter(char => not unicode.is_default_ignorable(char))
}

test "every letter and number can name a box, and every mark makes another word" {
  for char in all_chars(["L", "N"]) { expect names("Why {char}?", "{char}") }

  // With case ignored, the Greek iota subscript is the letter iota.
  expect names("ᾳ?", "αι") and not names("ᾳ?", "α")
  for mark in all_chars(["M"]).filter(mark => mark != '\u{345}') {
    for word in ["q", "क", "ก", "本"] {
      expect names("{word}{mark}?", "{word}{mark}")
      expect not names("{word}{mark}?", word) and not names("{word}?", "{word}{mark}")
    }
  }
}

test "a word ends where its script does, with or without a space" {
  word = each(Word.all).text
  if word.is_ascii() or word.chars.all(char => unicode.is_digit(char)) { return }
  expect names("{word}DB?", each("DB", word, "{word} DB"))
  expect names("DB{word}?", each("DB", word, "DB {word}"))
}

test "a label is found between its neighbors in any script that has no spaces" {
  (before, label, after) =
    each(("ꆈ", "ꌠ", "ꁱ"), ("ꦲ", "ꦤꦶ", "ꦕ"), ("ᨠ", "ᨡᩣ", "ᨣ"), ("ㄅ", "ㄆ", "ㄇ"))
  expect names("{before}{label}{after}", label)
}

test "a question needs the label's exact words" {
  (question, label) = each(
    ("the queues", "Queue"),
    ("मेला कहाँ है?", "मेल"),
    ("ईमेल कहाँ है?", "मेल"),
    ("सर्वर2", "सर्वर"),
    ("Is it 5 μs?", "s"),
    ("ශ්\u{200d}රී", "රී"),
  )

  expect not names(question, label)
}
