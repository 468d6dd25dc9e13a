// A ground motion record. Between two samples, the acceleration changes along a straight line.
import csv
import ./csv_lines { refuse_line_breaks }
import ./quantities { Finite, standard_gravity }

// The time is in seconds, and the acceleration in m/s².
pub data Sample { time: F64, acceleration: F64 }

spec fn moves_forward(samples: [Sample]) -> Bool {
  every at in 1..samples.size { samples[at - 1].time < samples[at].time }
}

pub type Record { pub readonly samples: List<Sample> }
  claim @samples.size >= 2 and moves_forward(@samples)

// Samples are numbered from 1.
pub type Problem = unclear_units | too_short | out_of_order(sample: Int, time: F64, previous: F64)

pub Problem is Shown {
  fn text(self) -> Text {
    match self {
      :unclear_units => "expected one column named either acceleration_g or acceleration_m/s2"
      :too_short => "a record needs at least two samples"
      :out_of_order(sample, time, previous) => {
        fault = if time == previous { "repeats" } else { "goes back from {previous} s to" }
        "sample {sample} {fault} the time {time} s"
      }
    }
  }
}

pub fn Record.new(take samples: List<Sample>) -> Record {
  claim succeeds == ((old samples).size >= 2 and moves_forward(old samples))
  claim if succeeds { identical(result.samples, old samples) }

  if samples.size < 2 { fail Problem.too_short }
  for at in 1..samples.size {
    previous = samples[at - 1].time
    time = samples[at].time
    if not (previous < time) { fail Problem.out_of_order(at + 1, time, previous) }
  }

  Record { samples }
}

pub fn Record.duration(self) -> F64 { @samples[@samples.size - 1].time - @samples[0].time }

// Returns the largest acceleration in either direction, as a multiple of gravity.
pub fn Record.peak_in_g(self) -> F64 {
  var peak = 0.0
  for sample in @samples { peak = max(peak, sample.acceleration.abs()) }
  peak / standard_gravity
}

// A column's name gives its unit, so there's no default that could be off by a factor of ten.
data RowInG { time_s: Finite, acceleration_g: Finite }
data MetricRow { time_s: Finite, acceleration: Finite }

RowInG is csv.Csv
MetricRow is csv.Csv { acceleration as "acceleration_m/s2" }

pub fn parse(text: Str) -> Record {
  refuse_line_breaks(text)
  columns = csv.named_reader(text, ',').names.map(name => name.trim())
  is_in_g = columns.has("acceleration_g")
  if is_in_g == columns.has("acceleration_m/s2") { fail Problem.unclear_units }

  options = csv.RecordOptions { trim_cells: true }
  samples = if is_in_g {
    csv.decode<RowInG>(text, ',', options).map(row => {
      Sample { time: row.time_s, acceleration: row.acceleration_g * standard_gravity }
    })
  } else {
    csv.decode<MetricRow>(text, ',', options)
      .map(row => { Sample { time: row.time_s, acceleration: row.acceleration } })
  }

  Record(samples)
}
