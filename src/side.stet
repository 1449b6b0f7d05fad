// Tells the long, straight side of an overloaded peak from a baseline that has turned. Such a peak
// is a triangle, so one of six widths can have a side of nearly twelve. That's also as near as two
// corners may be. Positions here are those of points, and `width` is in points. The numbers were
// tuned on made-up runs.
import ./trend { Offset, Point, Trend }

// These are in widths, and leave some room on either side of twelve.
const longest_side = 12.5
const shortest_ramp = 11.5

// A side that rises by less than this over the longest length, in multiples of the noise, can't be
// told from drift.
const lowest_side = 60.0

// A curve that's carried forward can stray as steeply as a low peak's side, even if its bend was
// only noise. So a side must be this many times as steep as the baseline's own turn.
const turn_margin = 2.0

// The most that a tail's slope can change at each point and still look straight, as a multiple of
// the noise.
const hidden_bend = 0.25

// Until a front has risen this many times the noise, its foot isn't known well enough to time a
// fall.
const lowest_front = 200.0

// The signal has left a front once it's under the first share of the front's height, and is back on
// the baseline under the second.
const fallen_share = 0.9
const home_share = 0.1

// A line that stands above a baseline, and is steep enough to meet it within one side's length.
pub data Side {
  base: Trend,
  center: F64,  // where the line was seen
  foot: F64,    // where it meets the baseline
  slope: F64,   // less the baseline's
}

pub fn find(line: Trend, base: Trend, width: F64, noise: F64) -> Side? {
  (center, length) = (line.center, longest_side * width)
  Offset { gap, turn: slope } = line.offset_from(base)
  least_slope = max(lowest_side * noise / length, turn_margin * base.turn_until(center).abs())
  if slope.abs() <= least_slope or not (0.0 < gap < slope.abs() * length) { return none }
  Side { base, center, foot: center - gap / slope, slope }
}

pub fn Side.is_front(self) -> Bool { @slope > 0.0 }

// Whether a back could be the end of a tail, so many points after its peak began. A tail that's
// steeper for its height would be seen to bend, and one that's slower would have taken longer.
pub fn Side.could_be_tail(self, elapsed: Int, noise: F64) -> Bool {
  left = @foot - @center
  -@slope < hidden_bend * noise * left and 2.0 * left < F64(elapsed)
}

// Whether the signal has dropped from a front, too soon for that to be another step or corner. A
// low front's foot isn't known well enough to tell.
pub fn Side.has_fallen(self, point: Point, width: F64, noise: F64) -> Bool {
  F64(point.number) - @foot < shortest_ramp * width
    and @rise_at(point) > lowest_front * noise
    and @base.height(point) < fallen_share * @rise_at(point)
}

// Whether the signal has left a front for the baseline that it rose from.
pub fn Side.is_home(self, point: Point) -> Bool {
  @base.height(point).abs() < home_share * @rise_at(point)
}

// Returns where a peak with this front would have ended, at the latest.
pub fn Side.last_end(self, width: F64) -> F64 { @foot + longest_side * width }

fn Side.rise_at(self, point: Point) -> F64 { @slope * (F64(point.number) - @foot) }
