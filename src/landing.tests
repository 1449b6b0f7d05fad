// Returns where a line lands after a peak that was 6,000 times the noise, on a baseline of zero.
fn land(level: F64, slope: F64 = 0.0) -> Landing? {
  latest = List.filled_by(16, at => Point { number: 30 + at, level: level + slope * F64(at) })
  find(Trend { center: 0.0, level: 0.0, slope: 0.0, bend: 0.0 }, 10, 6000.0, latest, 1.0)
}

test "a step is weighed against the noise, and then against the tallest peak" {
  sign = each(1.0, -1.0)
  expect land(sign * 7.0) == :same
  expect land(sign * 100.0) == :near
  expect land(sign * 120.0) == :far
  expect land(sign * 700.0) is none
}

test "a gap that's closing is a tail, unless it's as steep as a flank" {
  expect land(120.0, -2.0) == :same
  expect land(120.0, -7.0) is none
}
