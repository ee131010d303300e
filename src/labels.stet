// The text that people type, as it's compared and read out.
import unicode

// Joins the words of `text` with single spaces. Control characters count as spaces, so nothing that
// a helper types can start a line of the outline, or steer the terminal that shows it.
pub fn one_line(text: Str) -> Text {
  claim not result.has('\n')

  var line = "", is_after_gap = false
  for char in text.chars {
    if is_gap(char) {
      is_after_gap = true
      continue
    }

    if is_after_gap and not line.is_empty() { line.push(' ') }
    line.push_char(char)
    is_after_gap = false
  }

  line
}

fn is_gap(char: Char) -> Bool { char.is_space() or char.is_unsafe_to_print() }

// These come along with text that's pasted. The joiners U+200C and U+200D aren't among them, since
// some scripts need those.
fn is_invisible(char: Char) -> Bool { char is '\u{200b}' | '\u{2060}' | '\u{feff}' | '\u{ad}' }

pub fn has_invisible(label: Str) -> Bool { label.chars.any(char => is_invisible(char)) }

// The label without its invisible characters, or any extra spaces that they leave.
pub fn visible(label: Str) -> Text {
  if not has_invisible(label) { return label }
  var shown = ""
  for char in label.chars {
    if not is_invisible(char) { shown.push_char(char) }
  }

  one_line(shown)
}

pub fn is_blank(label: Str) -> Bool { label.chars.all(char => is_gap(char) or is_invisible(char)) }

// Two labels are the same if they have the same key, which ignores case, spacing and invisible
// characters.
pub fn key(label: Str) -> Text { unicode.name_key(one_line(visible(label))) }

expect one_line(" Order\r\n\tservice ") == "Order service"
expect key("CAFÉ  API") == key("café api") and key("cafe") != key("café")
expect key("\u{feff} cafe\u{ad}\u{301} \u{200b} API") == key("café api")
expect key("a{each("\u{200c}", "\u{200d}")}b") != key("ab")
expect is_blank("\u{200b} \u{2060}") and not is_blank(each("\u{200c}", "\u{200d}"))

// The claims take this function's word for what two helpers entered alike.
test "labels that mean different things have different keys" {
  different = [
    "C", "C++", "C#", "v1.0", "v10", "v1 0", "1", "-1", "l", "I", "0", "O", "→", "←", "🔒", "🔓",
    "?", "",
  ]
  expect Set.of(different.map(label => key(label))).size == different.size
}

// The key with each curly quote, dash and minus sign as it's typed on a plain keyboard.
pub fn plain(key: Str) -> Text {
  var typed = ""
  for char in key.chars {
    typed.push_char(match char {
      '‘' | '’' => '\''
      '“' | '”' => '"'
      '\u{2010}'..='\u{2015}' | '\u{2212}' => '-'
      else => char
    })
  }

  typed
}

const longest_slip = 2

// Whether two keys look like one label with a slip of the keyboard: they agree apart from one short
// run of characters, and agree on more than they differ.
pub fn is_near(a: [Char], b: [Char]) -> Bool {
  shorter = min(a.size, b.size)
  var start = 0, end = 0
  while start < shorter and a[start] == b[start] { start += 1 }
  while start + end < shorter and a[a.size - 1 - end] == b[b.size - 1 - end] { end += 1 }
  slip = max(a.size, b.size) - start - end
  slip <= longest_slip and slip < start + end
}

test "a label with one slip is near, and another label isn't" {
  for (a, b) in [("redis", "reddis"), ("gateway", "gatewya"), ("auth api", "auth-api")] {
    expect is_near(a.char_list(), b.char_list()) and is_near(b.char_list(), a.char_list())
  }

  for (a, b) in [("db", "ui"), ("a", "b"), ("api", "api gateway"), ("reader", "writer")] {
    expect not is_near(a.char_list(), b.char_list())
  }
}
