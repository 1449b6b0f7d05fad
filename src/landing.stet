// Says whether the signal has come back to a baseline that it left, and how exactly. Positions here
// are those of points. The numbers were tuned on made-up runs.
import ./trend { Offset, Point, Trend }

// Where the signal settled after an excursion.
pub type Landing =
  | unseen     // The run didn't show a baseline on both sides.
  | same       // It's on the baseline that it left.
  | near       // It's a step away, which is too small to matter to the tallest peak.
  | far        // It's a larger step away.
  | elsewhere  // It's on a new baseline, which doesn't continue the old one.

// Whether the baseline was seen to move, even if too little to matter.
pub fn Landing.has_moved(self) -> Bool { self is :near | :far | :elsewhere }

// The gap between two baselines that's put down to noise, as a multiple of it. That's half the
// height of the lowest peak.
pub const level_error = 4.0

// The same for their slopes. It's about four deviations of a slope that's fitted to sixteen points.
const slope_error = 0.2

// The most points that a tail would take to end, at its present slope.
pub const longest_tail = 100.0

// A tail or a step may leave the signal off its baseline, but the peak isn't over until it's this
// many times as high as what's left.
const peak_to_rest = 10.0

// A step under a bell that's this many times as high moves its area by about 3%.
const peak_to_step = 60.0

// Returns none unless the `latest` points continue a baseline that was left at point `from`. It
// takes both the gap and the turn, as the top, flank and tail of a broad peak can each be straight
// for a while. `farthest` is how far the signal has been from that baseline.
pub fn find(before: Trend, from: Int, farthest: F64, latest: [Point], noise: F64) -> Landing? {
  recent = trend.fit_along(latest, before)
  if not recent.fits(latest, noise) { return none }

  // A bend that's carried forward may be out by half.
  age = F64(latest[0].number - from)
  gap_error = level_error * noise + before.bend.abs() / 2.0 * age.powi(2)
  turn_error = slope_error * noise + before.bend.abs() * age

  Offset { gap, turn } = recent.offset_from(before)
  if gap.abs() > gap_error + farthest / peak_to_rest { return none }
  if turn.abs() > turn_error + farthest / (peak_to_rest * longest_tail) { return none }

  // A gap that's closing is a tail. Any other is a step, however small beside the peaks.
  tail = if gap * turn < 0.0 { longest_tail * turn.abs() } else { 0.0 }
  step = gap.abs() - gap_error - slope_error * noise * age - tail
  if step <= 0.0 { return :same }
  if step <= farthest / peak_to_step + turn.abs() * age { :near } else { :far }
}
