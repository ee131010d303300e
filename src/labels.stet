// The text that people type, as it's compared and read out.
import unicode

// Joins the words of `text` with single spaces. Control characters count as spaces, so nothing that
// a helper types can start a line of the outline, or steer the terminal that shows it.
pub fn one_line(text: Str) -> Text {
  var line = "", is_after_gap = false
  for char in text.chars {
    if char.is_space() or char.is_unsafe_to_print() {
      is_after_gap = true
      continue
    }

    if is_after_gap and not line.is_empty() { line.push(' ') }
    line.push_char(char)
    is_after_gap = false
  }

  line
}

// Two labels are the same if they have the same key, which ignores case and spacing.
pub fn key(label: Str) -> Text { unicode.name_key(one_line(label)) }

expect one_line(" Order\r\n\tservice ") == "Order service"
expect key("CAFÉ  API") == key("café api") and key("cafe") != key("café")
