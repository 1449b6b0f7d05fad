// Returns the ground after a peak whose tail is still ten counts high at point 100, on a baseline
// that was last seen to have this slope, though it's level at zero.
fn under_tail(slope: F64 = 0.0, is_in_doubt: Bool = false) -> Ground {
  tail = List.filled_by(17, at => Point { number: 92 + at, level: 18.0 - F64(at) })
  Ground(Trend { center: 20.0, level: 0.0, slope, bend: 0.0 }).after(tail, is_in_doubt, 9.0, 1.0)
    else panic("that's a tail")
}

fn foot(number: Int, level: F64 = 0.0) -> Point { Point { number, level } }

test "what's left of a tail isn't part of the ground" {
  (number, level) = each((96, 14.0), (110, 3.68), (200, 0.0))
  under = under_tail().follow_to(foot(number, level), 1.0) else panic("the tail is recent")
  expect under.is_sure and under.line.level.abs() < 0.01 and under.line.slope.abs() < 0.001
}

expect under_tail().follow_to(foot(300), 1.0) is none

test "a step isn't taken for a slope" {
  under =
    under_tail(is_in_doubt: true).follow_to(foot(200, 90.0), 1.0) else panic("the tail is recent")
  expect not under.is_sure and under.line.slope == 0.0 and under.line.level.round() == 90.0
}

test "a slope that was wrong is mended, but isn't trusted yet" {
  under = under_tail(0.5).follow_to(foot(200), 1.0) else panic("the tail is recent")
  expect not under.is_sure and under.line.slope.abs() < 0.001
}

test "a level or a steep stretch is no tail" {
  slope = each(0.0, 1.0, -10.0)
  latest = List.filled_by(16, at => Point { number: 100 + at, level: slope * F64(at) })
  expect Ground(Trend { center: 20.0, level: 0.0, slope: 0.0, bend: 0.0 })
      .after(latest, false, 5.0, 1.0)
    is none
}
