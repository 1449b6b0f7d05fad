// Tells the long, straight side of an overloaded peak from a baseline that has turned. Such a peak
// is a triangle, so one of six widths can have a side of nearly twelve. That's also as near as two
// corners may be. Positions here are those of points, and `width` is in points.
import ./trend { Offset, Point, Trend }

// These are in widths, and leave some room on either side of twelve.
const longest_side = 12.5
const shortest_ramp = 11.5

// A line that stands above a baseline, and is steep enough to meet it within one side's length.
pub data Side {
  base: Trend,
  center: F64,  // where the line was seen
  foot: F64,    // where it meets the baseline
  slope: F64,   // less the baseline's
}

pub fn find(line: Trend, base: Trend, width: F64, noise: F64) -> Side? {
  (center, length) = (line.center, longest_side * width)
  Offset { gap, turn: slope } = line.offset_from(base)

  // A curve that's carried forward can stray as steeply as a low peak's side.
  least_slope = max(60.0 * noise / length, 2.0 * base.turn_until(center).abs())
  if slope.abs() <= least_slope or not (0.0 < gap < slope.abs() * length) { return none }
  Side { base, center, foot: center - gap / slope, slope }
}

pub fn Side.is_front(self) -> Bool { @slope > 0.0 }

// Whether a back could be the end of a tail, so many points after its peak began. A tail that's
// steeper for its height would be seen to bend, and one that's slower would have taken longer.
pub fn Side.could_be_tail(self, elapsed: Int, noise: F64) -> Bool {
  left = @foot - @center
  -@slope < 0.25 * noise * left and 2.0 * left < F64(elapsed)
}

// Whether the signal has dropped from a front, too soon for that to be another step or corner. A
// low front's foot isn't known well enough to tell.
pub fn Side.has_fallen(self, point: Point, width: F64, noise: F64) -> Bool {
  F64(point.number) - @foot < shortest_ramp * width
    and @rise_at(point) > 200.0 * noise
    and @base.height(point) < 0.9 * @rise_at(point)
}

// Whether the signal has left a front for the baseline that it rose from.
pub fn Side.is_home(self, point: Point) -> Bool {
  @base.height(point).abs() < 0.1 * @rise_at(point)
}

// Returns where a peak with this front would have ended, at the latest.
pub fn Side.last_end(self, width: F64) -> F64 { @foot + longest_side * width }

fn Side.rise_at(self, point: Point) -> F64 { @slope * (F64(point.number) - @foot) }
