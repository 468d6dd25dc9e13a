// Holds a CSV file to one row for each line. A cell that runs over two lines can't be told from two
// ditto marks, which would quote the rows between them.

pub data LineBreak { line: Int }  // The line on which the cell begins, counting from 1.

pub LineBreak is Shown {
  fn text(self) -> Text {
    "a cell has a line break, on line {@line}"
      + " (a lone \" opens a quoted cell, so it can't be a ditto mark)"
  }
}

// This only follows the quotes, since parsing a long record once more would slow its study.
pub fn refuse_line_breaks(text: Str) {
  if not text.has('"') { return }
  bytes = text.trim_prefix("\u{feff}").bytes
  var line = 1, is_quoted = false
  for at, byte in bytes {
    if byte > '"' { continue }  // Most bytes are digits, and this passes over them quickly.
    match byte {
      '\n' | '\r' if is_quoted => fail LineBreak { line }
      '\n' => line += 1
      // A quote in an unquoted cell opens nothing, and the parser has its own words to refuse it.
      '"' if not is_quoted and at > 0 and bytes[at - 1] is not '\n' | ',' | '"' => return
      '"' => is_quoted = not is_quoted
      else => {}
    }
  }
}
