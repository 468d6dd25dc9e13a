// The strengths of shaking to test, as factors on the record.

pub type Scales { pub readonly factors: List<F64> }
  // The first scale to exceed the limit is then also the weakest one that does.
  claim @factors.size > 0 and every at in 1..@factors.size { @factors[at - 1] < @factors[at] }

pub fn Scales.standard() -> Scales {
  Scales { factors: [0.25, 0.5, 0.75, 1.0, 1.25, 1.5, 1.75, 2.0] }
}

pub Scales is Shown {
  fn text(self) -> Text { @factors.map(factor => "{factor}").join(",") }
}

pub Scales is FromText {
  misfit = "must be increasing numbers above zero, such as 0.5,1,1.5"

  fn read(text: Str) -> Scales? {
    var factors = List<F64>()
    for part in text.split(',') {
      factor = try part.trim().to_float()
      if not (factor.is_finite() and factor > (factors.last() else 0.0)) { return none }
      factors.push(factor)
    }

    if factors.is_empty() { none } else { Scales { factors } }
  }
}

expect Scales.read("0.5, 1,2e0")?.factors == [0.5, 1.0, 2.0]
expect Scales.read(each("", "0", "-1,1", "1,1", "2,1", "1,", "1,inf", "nan", "1e999")) is none
