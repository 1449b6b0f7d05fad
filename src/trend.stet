// Least-squares curves, for following a baseline as it drifts.

// The mean of a bunch of samples. Points are numbered from 0 in each run, and one is clipped if any
// of its samples was at the ceiling.
pub data Point { number: Int, level: F64, is_clipped: Bool = false }

// A parabola. A position is a point's number, or lies between two of them.
pub data Trend {
  center: F64,  // the position where `level` and `slope` apply
  level: F64,
  slope: F64,
  bend: F64,  // the coefficient of the square
}

pub fn Trend.level_at(self, position: F64) -> F64 {
  offset = position - @center
  @level + (@slope + @bend * offset) * offset
}

pub fn Trend.slope_at(self, position: F64) -> F64 { @slope + 2.0 * @bend * (position - @center) }

// Returns how far the point is above the curve.
pub fn Trend.height(self, point: Point) -> F64 { point.level - @level_at(F64(point.number)) }

// Returns the standard deviation of the points around a curve that was fitted to them.
pub fn Trend.scatter(self, points: [Point]) -> F64 {
  (points.sum(point => @height(point).powi(2)) / F64(points.size - 2)).sqrt()
}

// Fits the level and the slope, for a given bend.
pub fn fit(points: [Point], bend: F64 = 0.0) -> Trend {
  require points.size >= 3

  center = points.sum(point => F64(point.number)) / F64(points.size)
  guess = Trend { center, level: points[0].level, slope: 0.0, bend }
  var total = 0.0, moment = 0.0, spread = 0.0
  for point in points {
    offset = F64(point.number) - center
    total += guess.height(point)
    moment += offset * guess.height(point)
    spread += offset * offset
  }

  Trend { center, level: guess.level + total / F64(points.size), slope: moment / spread, bend }
}

// Fits the bend too, unless noise could explain it.
pub fn fit_curve(points: [Point], noise: F64) -> Trend {
  straight = fit(points)
  bent = fit(points, 1.0)

  // The heights above a fit change in proportion to its bend, so two fits give the best one.
  var moment = 0.0, weight = 0.0
  for point in points {
    change = straight.height(point) - bent.height(point)
    moment += change * straight.height(point)
    weight += change * change
  }

  standard_error = noise / weight.sqrt()
  if (moment / weight).abs() > 3.0 * standard_error {
    fit(points, moment / weight)
  } else {
    straight
  }
}
