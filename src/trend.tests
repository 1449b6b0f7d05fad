fn is_near(a: F64, b: F64) -> Bool { (a - b).abs() < 0.001 }

test "a line is recovered, even far from zero" {
  offset = each(0.0, 1e12)
  line = fit(List.filled_by(16, at => offset + 3.0 * F64(at)), 100)
  expect is_near(line.level_at(120.0), offset + 60.0)
  expect is_near(line.slope, 3.0)
  expect is_near(line.scatter, 0.0)
}

test "a parabola is recovered" {
  points = List.filled_by(20, at => 0.5 * F64(at * at) - F64(at) + 7.0)
  curve = fit(points, 0, find_bend(points, 1.0))
  expect is_near(curve.level_at(30.0), 427.0)
  expect is_near(curve.slope_at(30.0), 29.0)
  expect is_near(curve.scatter, 0.0)
  expect is_near(curve.tangent(30.0).level_at(32.0), 485.0)
}

test "a bend that noise could explain is ignored" {
  points = List.filled_by(20, at => 0.01 * F64(at * at))
  expect find_bend(points, 1.0) == 0.0
  expect is_near(find_bend(points, 0.1), 0.01)
}

expect is_near(fit([1.0, -1.0, -1.0, 1.0], 0).scatter, F64(2).sqrt())
