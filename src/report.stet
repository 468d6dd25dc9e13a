// Words the results for a person to read.
import unicode

// Every column is aligned to the right, as numbers are.
fn format_table(rows: [List<Text>]) -> Text {
  unicode.format_table(rows, List.filled(rows[0].size, unicode.Align.right))
}

pub fn describe_periods(periods: [F64]) -> Text {
  var rows: List<List<Text>> = [["Mode", "Period (s)"]]
  for index, period in periods { rows.push(["{index + 1}", period.to_fixed(4)]) }
  "Natural periods\n{format_table(rows)}"
}
