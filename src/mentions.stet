// Finds which labels her posted question mentions, by splitting both into words.
import unicode { Script }
import ./labels

// Those of these labels that the text has as whole words, and not just as part of a longer label.
pub fn mentioned(text: Str, candidates: [Text]) -> List<Text> {
  words = spaced_words(text)
  phrases = candidates.map(label => spaced_words(label))
  longest_first = phrases.filter(phrase => not phrase.is_blank()).sorted_by(phrase => -phrase.size)
  var found = Set<Text>(), covered = 0
  for start, byte in words.bytes {
    if byte != ' ' { continue }
    longest = longest_first.first_where(phrase => words[start..].starts_with(phrase)) else continue
    if start + longest.size > covered {
      found.add(longest)
      covered = start + longest.size
    }
  }

  var named = List<Text>()
  for at, label in candidates {
    if found.has(phrases[at]) { named.push(label) }
  }

  named
}

expect mentioned("Who calls auth-api?", ["API", "Auth API", "?"]) == ["Auth API"]
expect mentioned("?", ["?"]).is_empty()

// The text's words in lower case, without punctuation, and with a space on both sides of each. A
// word also ends where the script changes, and a letter keeps its marks. In a script that doesn't
// set its words apart, each letter counts as one.
fn spaced_words(text: Str) -> Text {
  var spaced = "", word: Script? = none  // the script of the word so far, if one has begun
  for char in labels.key(text).chars {
    if word is not none and is_mark(char) {
      spaced.push_char(char)
    } else if script_in_words(char) is some(script) {
      if word is some(earlier) and is_one_word(earlier, script) {
        if earlier is :common { word = script }
      } else {
        spaced.push(' ')
        word = script
      }

      spaced.push_char(char)
    } else {
      word = none
    }
  }

  "{spaced} "
}

// An accent, a vowel sign or a tone, or the joiner that shapes a cluster of letters. Half-width
// katakana has two marks that Unicode calls letters.
fn is_mark(char: Char) -> Bool {
  char is '\u{200d}' | 'ﾞ' | 'ﾟ'
    or (unicode.category(char) is :nonspacing_mark | :spacing_mark | :enclosing_mark
      and not unicode.is_default_ignorable(char))
}

// It's none for anything but a letter or a number, and `common` for one that fits in any word.
fn script_in_words(char: Char) -> Script? {
  if unicode.is_digit(char) { return :common }
  if not unicode.is_letter(char) and unicode.category(char) is not :letter_number | :other_number {
    return none
  }

  // Unicode gives these no script, since hiragana and katakana share them.
  if char is 'ー' | 'ｰ' | '〆' | '〱'..='〵' | '〼' { return :katakana }

  // These three are mixed within words, as in "μs".
  script = unicode.script(char)
  if script is :greek | :cyrillic { :latin } else { script }
}

fn is_one_word(earlier: Script, next: Script) -> Bool {
  not is_unspaced(earlier)
    and not is_unspaced(next)
    and (earlier == next or earlier is :common or next is :common)
}

// Korean has spaces, but none between a noun and its particle.
fn is_unspaced(script: Script) -> Bool {
  script is :han | :hiragana | :katakana | :hangul | :bopomofo | :yi
    or script is :thai | :lao | :khmer | :myanmar | :tai_le | :new_tai_lue | :tai_tham | :tai_viet
    or script is :ahom | :balinese | :batak | :buginese | :javanese
}
