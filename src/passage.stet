// Draws the baseline under a part of the signal, from the baselines on either side of it.
import ./footing { Evidence }
import ./ground { Ground }
import ./landing { Landing }
import ./relief { Footprint, Relief }
import ./trend { Point, Trend }

// Up to this many points, an excursion is too short to hold a broad peak.
const short_way = 56.0

// A part of the signal that's over. It ends before point number `end`.
pub data Passage { end: Int, baseline: Trend, evidence: Evidence, has_peak: Bool }

// A passage in which the signal never left the baseline.
pub fn quiet(end: Int, baseline: Trend) -> Passage {
  Passage { end, baseline, evidence: :clear, has_peak: false }
}

// Adds the passages of a time when it did, which set its peaks apart from the rest. `before` and
// `after` are none if the run didn't show them, and `ground` is none unless the signal left it and
// came back to it.
pub fn bridge(
  edit passages: List<Passage>,
  points: [Point],
  before: Trend?,
  after: Trend?,
  landing: Landing,
  evidence: Evidence,
  noise: F64,
  ground: Ground? = none,
) {
  head = points[0]
  tail = points[points.size - 1]
  left = F64(head.number)
  right = F64(tail.number + 1)

  // A baseline that wasn't seen is carried on from the other side, but never above the signal.
  left_level = before?.level_at(left) else min(head.level, after?.level_at(left) else tail.level)
  right_level = after?.level_at(right) else min(tail.level, before?.level_at(right) else head.level)
  bend = bend_between(before, left, after, right) else 0.0
  slope = (right_level - left_level) / (right - left) - bend * (right - left)
  baseline = Trend { center: left, level: left_level, slope, bend }

  shape = Relief {
    heights: points.map(point => baseline.height(point)),
    are_clipped: points.map(point => point.is_clipped),
    drift_in: before.map(side => side.slope_at(left) - baseline.slope_at(left)),
    drift_out: after.map(side => side.slope_at(right) - baseline.slope_at(right)),
    has_shifted: landing.has_moved(),
    noise,
  }

  // The passages take much of a connection's memory, so this adds no more than there are points.
  bare = Passage { end: tail.number + 1, baseline, evidence, has_peak: false }
  var free = 0
  for found in shape.without_dips().find_footprints() {
    if found.start > free {
      passages.push(Passage { ..bare, end: head.number + found.start })
    }

    free = found.end + 1
    end = head.number + free
    drawn = Passage { end, baseline: through_feet(baseline, found), evidence, has_peak: true }
    if ground is some(under) {
      under.bear(edit passages, drawn, points[found.start..free], noise)
    } else {
      passages.push(drawn)
    }
  }

  if free < points.size { passages.push(bare) }
}

// Returns none unless the drift was already bending, and didn't then bend the other way. A broad
// peak's feet bend up on both sides though its slope turns down between them, so over a long way
// the turn has to agree with the bends.
fn bend_between(before: Trend?, left: F64, after: Trend?, right: F64) -> F64? {
  (first, second) = (try before, try after)
  (early, late) = (first.bend_at(left), second.bend_at(right))
  mean = (second.slope_at(right) - first.slope_at(left)) / (2.0 * (right - left))
  if early == 0.0 or early * late < 0.0 { return none }
  if early * mean <= 0.0 and right - left > short_way { return none }
  mean.clamp(min(early, late), max(early, late))
}

// Lifts and tilts a bridge, whose center is its first point, to meet the ends of a footprint.
fn through_feet(bridge: Trend, found: Footprint) -> Trend {
  tilt = (found.to - found.from) / F64(max(found.end - found.start, 1))
  level = bridge.level + found.from - tilt * F64(found.start)
  Trend { ..bridge, level, slope: bridge.slope + tilt }
}
