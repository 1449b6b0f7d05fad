// Draws a straight bridge from the first level to the last, and returns each footprint's ends with
// the baseline's level at them. The noise is one count.
fn feet(levels: [Int], drift_in: F64 = 0.0, drift_out: F64 = 0.0) -> List<(Int, Int, F64, F64)> {
  first = F64(levels[0])
  slope = F64(levels[levels.size - 1] - levels[0]) / F64(levels.size - 1)
  footprints = Relief {
    heights: List.filled_by(levels.size, at => F64(levels[at]) - first - slope * F64(at)),
    are_clipped: List.filled(levels.size, false),
    drift_in: drift_in - slope,
    drift_out: drift_out - slope,
    has_shifted: true,
    noise: 1.0,
  }.find_footprints()

  footprints.map(
    found => (
      found.start,
      found.end,
      (first + slope * F64(found.start) + found.from).round(),
      (first + slope * F64(found.end) + found.to).round(),
    )
  )
}

test "a step or a corner has no footprint" {
  expect feet([0, 0, 500, 500, 500]) == []
  expect feet([500, 500, 500, 0, 0]) == []
  expect feet([0, 100, 200, 200, 200], drift_in: 100.0) == []
  expect feet([0, 0, 10, 40, 100, 200, 300], drift_out: 100.0) == []
}

test "a peak beside a step stands on its own side's level" {
  expect feet([0, 500, 500, 500, 520, 700, 900, 700, 520, 500, 500]) == [(3, 9, 500.0, 500.0)]
  expect feet([0, 0, 20, 200, 400, 200, 20, 0, 0, 0, 500]) == [(1, 7, 0.0, 0.0)]
}

test "peaks on either side of a step are set apart" {
  expect feet([0, 0, 20, 200, 20, 0, 0, 500, 500, 520, 700, 520, 500, 500])
    == [(1, 5, 0.0, 0.0), (8, 12, 500.0, 500.0)]
}

test "a peak is found beside a corner that's steeper than it is" {
  levels = [0, 1000, 2000, 2000, 2000, 2020, 2100, 2020, 2000, 2000, 2000]
  expect feet(levels, drift_in: 1000.0) == [(4, 8, 2000.0, 2000.0)]
}
