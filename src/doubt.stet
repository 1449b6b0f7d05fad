// Says how far a slight step or corner may have put the baseline out under some peaks. Whether that
// matters depends on each peak's own size. Positions here are those of points. The numbers were
// tuned on made-up runs.
import ./landing { level_error }
import ./trend { Offset, Point, Trend }

// How far a baseline that's carried forward strays at each point, as a multiple of the noise. It's
// about one deviation of a slope that's fitted to sixteen points.
const stray = 0.05

// A signal that's above its baseline and falling may be a tail. That explains this share of what it
// would have fallen, at its present slope, since it left.
const tail_share = 0.2

// A step of `step` counts somewhere from `start` to `end`, and a corner that's `sag` counts from
// the straight line between them.
pub data Doubt { start: F64, end: F64, step: F64, sag: F64 }

// Compares the `latest` points with a baseline that was left at point `from`. Returns none if
// noise, a tail or a curve could explain the gap, though a curve can't if the baseline
// `has_moved` for certain.
pub fn find(before: Trend, from: Int, latest: [Point], has_moved: Bool, noise: F64) -> Doubt? {
  recent = trend.fit_along(latest, before)
  span = recent.center - F64(from)
  Offset { gap, turn } = recent.offset_from(before)

  curve = if has_moved { 0.0 } else { before.turn_until(recent.center).abs() }
  tail = if gap > 0.0 > turn { tail_share * turn.abs() } else { 0.0 }
  error = level_error * noise + (stray * noise + curve + tail) * span
  if gap.abs() <= error { return none }

  // A corner so many points ago would explain the turn, and some or all of the gap.
  since = if gap * turn > 0.0 { min(gap / turn, span) } else { 0.0 }
  step = gap.abs() - turn.abs() * since
  Doubt {
    start: F64(from),
    end: F64(latest[0].number),
    step: if step > error { step } else { 0.0 },
    sag: max(turn.abs() - curve, 0.0) * since * (span - since) / span,
  }
}

// A line that's drawn across a step is half of it out in the middle, and up to all of it at an end.
pub fn Doubt.at(self, position: F64) -> F64 {
  along = ((position - @start) / (@end - @start)).clamp(0.0, 1.0)
  @step * max(along, 1.0 - along) + @sag
}
