// Text that's built a line at a time. Each line keeps what it's about, so that a claim about the
// rows is a claim about the lines that she is sent.

// No label has a line break (`labels.one_line`), so this never fails.
pub type OneLine = Text where not it.has('\n')

pub data Row<T> { topic: T, text: OneLine }

pub fn to_text<T>(rows: [Row<T>]) -> Text {
  claim is_text_of(result, rows)

  var text = ""
  for done, row in rows {
    // Each row adds one line, and leaves the earlier ones as they were.
    invariant is_text_of(text, rows[..done])

    proof one_more_line(text, row.text)
    text.add(row.text)
    text.push('\n')
  }

  text
}

// The text's lines are exactly these rows, in order, and the last one ends with a line break.
pub spec fn is_text_of<T>(text: [u8], rows: [Row<T>]) -> Bool {
  lines = text.parts('\n')
  lines.size == rows.size + 1
    and lines[rows.size].is_empty()
    and every at, row in rows { lines[at] == row.text }
}

proof fn one_more_line(text: [u8], line: [u8]) {
  require text.is_empty() or text[text.size - 1] == '\n', not line.has('\n')
  claim (text + line + ['\n']).parts('\n')
    == text.parts('\n')[..text.parts('\n').size - 1] + [line, []]
}
