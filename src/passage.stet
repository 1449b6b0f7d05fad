// Draws the baseline under a part of the signal, from the baselines on either side of it.
import ./stretch
import ./trend { Point, Trend }

// How well the baseline under some peaks is known.
pub type Footing =
  | steady     // The signal returned to the baseline that it left.
  | shifted    // It settled on a different one, and where the change came is a guess.
  | cut_short  // The baseline wasn't seen on both sides, so part of a peak may be missing too.

// A part of the signal that's over. It ends before point number `end`.
pub data Passage { end: Int, baseline: Trend, footing: Footing, has_peak: Bool }

// A passage in which the signal never left the baseline.
pub fn quiet(end: Int, baseline: Trend) -> Passage {
  Passage { end, baseline, footing: :steady, has_peak: false }
}

// A passage in which it did. `before` and `after` are none if the run didn't show them.
pub fn bridge(
  points: [Point],
  before: Trend?,
  after: Trend?,
  footing: Footing,
  noise: F64,
) -> Passage {
  head = points[0]
  tail = points[points.size - 1]
  left = F64(head.number)
  right = F64(tail.number + 1)

  // A baseline that wasn't seen is carried on from the other side, but never above the signal.
  left_level = before?.level_at(left) else min(head.level, after?.level_at(left) else tail.level)
  right_level = after?.level_at(right) else min(tail.level, before?.level_at(right) else head.level)
  bend = if footing is :steady and after is some(side) { side.bend } else { 0.0 }
  slope = (right_level - left_level) / (right - left) - bend * (right - left)

  // A step or a bend in the baseline can stand above the bridge too, but only a peak both rises
  // from the drift before it and falls to the drift after it.
  levels = points.map(point => point.level)
  rises = climbs(levels, before?.slope_at(left))
  falls = climbs(levels.reversed(), after.map(side => -side.slope_at(right))).reversed()
  sizes = List.filled_by(points.size, at => min(rises[at], falls[at]))

  Passage {
    end: tail.number + 1,
    baseline: Trend { center: left, level: left_level, slope, bend },
    footing,
    has_peak: sizes.any(size => size >= stretch.least_height(noise)),
  }
}

// Returns how far each level is above the lowest before it, apart from the drift. On a side that
// wasn't seen, the signal may have climbed any amount.
fn climbs(levels: [F64], drift: F64?) -> List<F64> {
  slope = drift else return List.filled(levels.size, F64.infinity())
  var lowest = F64.infinity(), sizes = List<F64>()
  for at, level in levels {
    corrected = level - slope * F64(at)
    lowest = min(lowest, corrected)
    sizes.push(corrected - lowest)
  }

  sizes
}
