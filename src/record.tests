import ./samples { record_header }

fn refusal(rows: Str) -> Text {
  _ = parse("{record_header}{rows}") catch e { return "{e}" }
  "accepted"
}

test "a record is read in either unit, and its times needn't be evenly spaced" {
  expect parse("{record_header}-1,0\n0.5,-2\n0.75,1e-1\n").samples == [
    Sample { time: -1.0, acceleration: 0.0 },
    Sample { time: 0.5, acceleration: -2.0 },
    Sample { time: 0.75, acceleration: 0.1 },
  ]

  in_g = parse("\u{feff}time_s, acceleration_g\r\n1, 0.5\r\n3, -1\r\n")
  expect in_g.samples[1] == Sample { time: 3.0, acceleration: -9.80665 }
  expect in_g.duration() == 2.0
  expect in_g.peak_in_g() == 1.0
}

test "a record in g is the same as one in m/s² of 9.80665 times as much" (
  start: i8,
  values: [i8; 5],
) {
  var in_g = "time_s,acceleration_g\n", metric = "{record_header}"
  for index, value in values {
    time = F64(start) + 0.25 * F64(index)
    in_g.add("{time},{value}\n")
    metric.add("{time},{F64(value) * 9.80665}\n")
  }

  expect parse(in_g).samples == parse(metric).samples
}

test "a repeated or backward time is refused, however it's spelled" {
  expect refusal("0,0\n0.1,0\n0.10,0") == "sample 3 repeats the time 0.1 s"
  expect refusal("-0,0\n0,0") == "sample 2 repeats the time 0 s"
  expect refusal("0,0\n2,0\n1,0\n3,0") == "sample 3 goes back from 2 s to the time 1 s"
}

test "a file is accepted just when its times are sorted and distinct" (times: List<u8>) {
  text = record_header + times.map(time => "{time},1\n").join("")
  if times.size >= 2 and times.is_sorted() and Set.of(times).size == times.size {
    expect parse(text).samples.map(sample => sample.time) == times.map(time => F64(time))
  } else {
    expect parse(text) fails _
  }
}

test "a record needs two samples, and one column of accelerations with a unit" {
  expect parse("{record_header}0,1") fails Problem.too_short
  expect parse("time_s,acceleration\n0,0\n1,0") fails Problem.unclear_units
  expect parse("time_s,acceleration_g,acceleration_m/s2\n0,0,0\n1,0,0") fails Problem.unclear_units
}

test "a time or an acceleration that isn't a finite number is refused" {
  value = each("nan", "inf", "-inf", "", "soon")
  row = each("{value},0", "1,{value}")
  expect parse("{record_header}0,0\n{row}") fails csv.RecordError { line: 3, .. }
}

test "ditto marks can't swallow a sample" {
  text = "{record_header.trim()},note\n0,0,raw\n1,5,\"\n2,0,\"\n"
  expect parse(text) fails csv_lines.LineBreak { line: 3 }
}
