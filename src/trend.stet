// Least-squares curves, for following a baseline as it drifts.

// The mean of a bunch of samples. Points are numbered from 0 in each run, and one is clipped if any
// of its samples was at the ceiling.
pub data Point { number: Int, level: F64, is_clipped: Bool = false }

// A cubic. A position is a point's number, or lies between two of them.
pub data Trend {
  center: F64,  // the position where `level` and `slope` apply
  level: F64,
  slope: F64,
  bend: F64,         // the coefficient of the square
  twist: F64 = 0.0,  // and of the cube
}

pub fn Trend.level_at(self, position: F64) -> F64 {
  offset = position - @center
  @level + (@slope + (@bend + @twist * offset) * offset) * offset
}

pub fn Trend.slope_at(self, position: F64) -> F64 {
  offset = position - @center
  @slope + (2.0 * @bend + 3.0 * @twist * offset) * offset
}

// Returns how much the slope changes from the center to a position.
pub fn Trend.turn_until(self, position: F64) -> F64 { @slope_at(position) - @slope }

pub fn Trend.bend_at(self, position: F64) -> F64 { @bend + 3.0 * @twist * (position - @center) }

// Returns how far the point is above the curve.
pub fn Trend.height(self, point: Point) -> F64 { point.level - @level_at(F64(point.number)) }

// How far one curve is above another, and how much more steeply it rises.
pub data Offset { gap: F64, turn: F64 }

// They're compared at this one's center, where it's known best.
pub fn Trend.offset_from(self, base: Trend) -> Offset {
  Offset { gap: @level - base.level_at(@center), turn: @slope - base.slope_at(@center) }
}

// Returns the standard deviation of the points around a curve that was fitted to them.
pub fn Trend.scatter(self, points: [Point]) -> F64 {
  (points.sum(point => @height(point).powi(2)) / F64(points.size - 2)).sqrt()
}

// Whether noise explains that scatter. A few points can show up to half as much again by chance.
pub fn Trend.fits(self, points: [Point], noise: F64) -> Bool { @scatter(points) <= 1.5 * noise }

// Fits the level and the slope, for a given bend.
pub fn fit(points: [Point], bend: F64 = 0.0) -> Trend {
  require points.size >= 3

  center = points.sum(point => F64(point.number)) / F64(points.size)
  guess = Trend { center, level: points[0].level, slope: 0.0, bend }
  var total = 0.0, moment = 0.0, spread = 0.0
  for point in points {
    offset = F64(point.number) - center
    total += guess.height(point)
    moment += offset * guess.height(point)
    spread += offset * offset
  }

  Trend { center, level: guess.level + total / F64(points.size), slope: moment / spread, bend }
}

// Fits a curve that may bend the way that `drift` does there, and up to twice as much.
pub fn fit_along(points: [Point], drift: Trend) -> Trend {
  most = 2.0 * drift.bend_at(F64(points[0].number))
  if most == 0.0 { return fit(points) }
  fit(points, fit_curve(points, 0.0).bend.clamp(min(most, 0.0), max(most, 0.0)))
}

// Fits the bend too, and the twist if it `may_twist`, unless noise could explain them.
pub fn fit_curve(points: [Point], noise: F64, may_twist: Bool = false) -> Trend {
  straight = fit(points)
  var squares = 0.0, cubes = 0.0, fourths = 0.0, fifths = 0.0, sixths = 0.0
  var bend_moment = 0.0, twist_moment = 0.0
  for point in points {
    offset = F64(point.number) - straight.center
    square = offset * offset
    cube = square * offset
    squares += square
    cubes += cube
    fourths += square * square
    fifths += square * cube
    sixths += cube * cube
    bend_moment += square * straight.height(point)
    twist_moment += cube * straight.height(point)
  }

  // These are the normal equations, once the level and the slope have been eliminated.
  count = F64(points.size)
  bend_weight = fourths - squares * squares / count - cubes * cubes / squares
  overlap = fifths - squares * cubes / count - cubes * fourths / squares
  twist_weight =
    sixths - cubes * cubes / count - fourths * fourths / squares - overlap * overlap / bend_weight
  twist_moment -= overlap * bend_moment / bend_weight

  // A false twist does more harm than a false bend when it's carried forward, so its bar is higher.
  has_twist = may_twist and twist_moment.abs() > 4.5 * noise * twist_weight.sqrt()
  if not (has_twist or bend_moment.abs() > 3.0 * noise * bend_weight.sqrt()) { return straight }

  twist = if has_twist { twist_moment / twist_weight } else { 0.0 }
  bend = (bend_moment - overlap * twist) / bend_weight
  Trend {
    center: straight.center,
    level: straight.level - (bend * squares + twist * cubes) / count,
    slope: straight.slope - (bend * cubes + twist * fourths) / squares,
    bend,
    twist,
  }
}
