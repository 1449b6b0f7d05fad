// Least-squares curves through evenly spaced points, for following a baseline as it drifts.

// A parabola. A position is a point's number, and may lie between two points.
pub data Trend {
  center: F64,  // the position where `level` and `slope` apply
  level: F64,
  slope: F64,
  bend: F64,     // the coefficient of the square
  scatter: F64,  // the standard deviation of the fitted points around the curve
}

pub fn Trend.level_at(self, position: F64) -> F64 {
  offset = position - @center
  @level + (@slope + @bend * offset) * offset
}

pub fn Trend.slope_at(self, position: F64) -> F64 { @slope + 2.0 * @bend * (position - @center) }

// Returns the straight line that touches the curve at this position.
pub fn Trend.tangent(self, position: F64) -> Trend {
  Trend {
    ..self,
    center: position,
    level: @level_at(position),
    slope: @slope_at(position),
    bend: 0.0,
  }
}

// Fits the level and the slope, for a given bend. The points begin at number `first`.
pub fn fit(points: [F64], first: Int, bend: F64 = 0.0) -> Trend {
  require points.size >= 3

  count = F64(points.size)
  middle = (count - 1.0) / 2.0
  mean = points.sum() / count
  var moment = 0.0
  for at, point in points { moment += (F64(at) - middle) * (point - mean) }

  var trend = Trend {
    center: F64(first) + middle,
    level: mean - bend * spread(count),
    slope: moment / (count * spread(count)),
    bend,
    scatter: 0.0,
  }

  var squares = 0.0
  for at, point in points { squares += (point - trend.level_at(F64(first + at))).powi(2) }
  trend.scatter = (squares / (count - 2.0)).sqrt()
  trend
}

// Returns the bend that fits the points best, or 0 if their noise could explain it.
pub fn find_bend(points: [F64], noise: F64) -> F64 {
  require points.size >= 3

  count = F64(points.size)
  var moment = 0.0, weight = 0.0
  for at, point in points {
    shape = (F64(at) - (count - 1.0) / 2.0).powi(2) - spread(count)
    moment += shape * (point - points[0])
    weight += shape * shape
  }

  standard_error = noise / weight.sqrt()
  if (moment / weight).abs() > 3.0 * standard_error { moment / weight } else { 0.0 }
}

// The variance of this many consecutive positions.
fn spread(count: F64) -> F64 { (count * count - 1.0) / 12.0 }
