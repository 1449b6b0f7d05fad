fn is_near(a: F64, b: F64) -> Bool { (a - b).abs() < 0.001 }

fn points_of(numbers: [Int], curve: fn(F64) -> F64) -> List<Point> {
  numbers.map(number => Point { number, level: curve(F64(number)) })
}

test "a line is recovered, even far from zero" {
  offset = each(0.0, 1e12)
  points = points_of(List.filled_by(16, at => 100 + at), x => offset + 3.0 * (x - 100.0))
  line = fit(points)
  expect is_near(line.level_at(120.0), offset + 60.0)
  expect is_near(line.slope, 3.0)
  expect is_near(line.scatter(points), 0.0)
}

test "a parabola is recovered, across a gap" {
  points = points_of([0, 1, 2, 3, 4, 17, 18, 19], x => 0.5 * x * x - x + 7.0)
  curve = fit_curve(points, 1.0)
  expect is_near(curve.level_at(30.0), 427.0)
  expect is_near(curve.slope_at(30.0), 29.0)
  expect is_near(curve.scatter(points), 0.0)
}

test "a bend that noise could explain is ignored" {
  points = points_of(List.filled_by(20, at => at), x => 0.01 * x * x)
  expect fit_curve(points, 1.0).bend == 0.0
  expect is_near(fit_curve(points, 0.1).bend, 0.01)
}

test "a twist is recovered, across a gap, only if it's asked for" {
  points = points_of([0, 1, 2, 3, 4, 17, 18, 19], x => 0.1 * x * x * x - x * x + 7.0)
  curve = fit_curve(points, 1.0, may_twist: true)
  expect is_near(curve.level_at(30.0), 1807.0)
  expect is_near(curve.slope_at(30.0), 210.0)
  expect is_near(curve.bend_at(30.0), 8.0)
  expect fit_curve(points, 1.0).twist == 0.0
  expect fit_curve(points, 100.0, may_twist: true).twist == 0.0
}

test "scatter is a standard deviation" {
  points = points_of([0, 1, 2, 3], x => if 0.0 < x < 3.0 { -1.0 } else { 1.0 })
  expect is_near(fit(points).scatter(points), F64(2).sqrt())
}

test "a fit along a drift bends only its way, and at most twice as much" {
  points = points_of(List.filled_by(16, at => at), x => 0.5 * x * x)
  (bend, wanted) = each((0.4, 0.5), (0.1, 0.2), (0.0, 0.0), (-0.4, 0.0))
  expect is_near(
    fit_along(points, Trend { center: 0.0, level: 0.0, slope: 0.0, bend }).bend,
    wanted,
  )
}

test "two curves are compared at the first one's center" {
  base = Trend { center: 0.0, level: 5.0, slope: 1.0, bend: 0.5 }
  line = Trend { center: 4.0, level: 20.0, slope: 3.0, bend: 0.0 }
  expect line.offset_from(base) == Offset { gap: 3.0, turn: -2.0 }
}
