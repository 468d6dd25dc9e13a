import csv

// Returns the line of the first row that the parser reads with a line break in a cell.
fn parsed_break(text: Str) -> Int? {
  var reader = csv.reader(text, ',')
  while reader.next() {
    if reader.row.any(cell => cell.has('\n') or cell.has('\r')) { return reader.line }
  }

  none
}

test "every short text is refused just where the parser would read a line break into a cell" {
  pieces = ["a", ",", "\"", "\n", "\r", "\u{feff}"]
  for size in 0..=7 {
    for number in 0..pieces.size.pow(size) {
      var text = ""
      for place in 0..size {
        text.add(pieces[number / pieces.size.pow(place) % pieces.size])
      }

      expected = parsed_break(text) catch _ { continue }
      if expected is some(line) {
        expect refuse_line_breaks(text) fails LineBreak { line: found } and found == line
      } else {
        expect refuse_line_breaks(text) succeeds
      }
    }
  }
}

test "a ditto mark is refused on its own line, wherever the next quote is" {
  later = each("", "\"", "\"steel\"", "12\" deep")
  expect refuse_line_breaks("story,note\r\n\r\n1,\"\r\n2,{later}\r\n") fails LineBreak { line: 3 }
}

test "a mark for inches is left for the parser to refuse" {
  text = "story,note\n1,12\" deep\n2,steel\n"
  expect refuse_line_breaks(text) succeeds
  expect csv.rows(text, ',') fails csv.ParseError { line: 2, kind: :bare_quote }
}
