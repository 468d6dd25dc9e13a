import math { pi }
import ./building { Story }
import ./samples { plain_story }

fn is_close(found: F64, expected: F64) -> Bool { (found / expected).is_near(1.0, 1e-11) }

test "a uniform building has the periods of the textbook's formula" {
  count = each(1, 2, 3, 10, 60)
  for mode, period in natural_periods(List.filled(count, plain_story(200.0, 90000.0))) {
    angle = F64(2 * mode + 1) * pi / F64(4 * count + 2)
    expect is_close(period, tau / (2.0 * 450.0.sqrt() * angle.sin()))
  }
}

test "a frame whose lower story is twice as heavy and stiff has eigenvalues of 1/2 and 2" {
  found = natural_periods([plain_story(2.0, 2.0), plain_story(1.0, 1.0)])
  expect is_close(found[0], tau / 0.5.sqrt())
  expect is_close(found[1], tau / 2.0.sqrt())
}

test "the periods are those of the stiffness that P-delta leaves" {
  with_p_delta: Building = [
    Story { ..plain_story(2.0, 1e3), p_delta_stiffness: 998.0 },
    Story { ..plain_story(1.0, 4.0), p_delta_stiffness: 3.0 },
  ]
  expect natural_periods(with_p_delta)
    == natural_periods([plain_story(2.0, 2.0), plain_story(1.0, 1.0)])
}

test "a rigid story joins two floors into one" {
  expect is_close(natural_periods([plain_story(1.0, 3.0), plain_story(2.0, 1e20)])[0], tau)
}

// The eigenvalues multiply to a determinant, and their inverses add up to a trace.
test "any building's periods are in order, and agree with its matrices" (
  lowest: (u8, u16),
  upper: List<(u8, u16)>,
) {
  stories = ([lowest] + upper).map(((m, k)) => plain_story(F64(m) + 1.0, F64(k) + 1.0))
  found = natural_periods(stories)
  var flexibility = 0.0, matrix_trace = 0.0, squares = 0.0, log_product = 0.0
  for index, each_story in stories {
    flexibility += 1.0 / each_story.stiffness
    matrix_trace += each_story.mass * flexibility
    square = (found[index] / tau).powi(2)
    squares += square
    log_product += (square * each_story.stiffness / each_story.mass).ln()
    if index > 0 { expect found[index] <= found[index - 1] * (1.0 + 1e-14) }
  }

  expect is_close(squares, matrix_trace)
  expect is_close(log_product.exp(), 1.0)
}

test "a tall building with soft and stiff stories agrees with its determinant" {
  stories = List.filled_by(300, index => plain_story(1.0, if index < 150 { 1.0 } else { 1e4 }))
  log_product = natural_periods(stories).sum(period => 2.0 * (tau / period).ln())
  expect log_product.is_near(150.0 * 1e4.ln(), 1e-10)
}

test "values that would overflow are refused" {
  expect natural_periods([plain_story(1e-300, 1e300)]) fails OutOfRange {}
  expect natural_periods([plain_story(1e300, 1e-300)]) fails OutOfRange {}
}
