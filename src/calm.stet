// Tests whether the latest points are calm enough, for long enough, to be baseline.
//
// The numbers here trade tolerance of a curving drift against sensitivity to low, broad peaks. In
// subjects/, moving_baseline.tests and broad_peaks.tests hold the two ends of that trade.
import ./feed { Feed, lag }
import ./history { bend_span }
import ./trend { Point, Trend }

pub const short_calm = 16     // how many points confirm a return to the same baseline
pub const straight_calm = 40  // how many establish a different one, after a plain step or corner
const long_calm = 96          // and how many establish any
pub const margin = 3          // how many at each end of a calm may still be the foot of a peak
const longest_join = 256      // the most points that one curve is drawn across

// The signal is plainly off its baseline at this many times the noise.
pub const plainly_off = 30.0

// Returns how many of the latest points make a run's first baseline, out of `length` that could.
pub fn find_first_calm(feed: Feed, length: Int) -> Int? {
  is_all_drift = length == feed.pending.size
    and length <= long_calm
    and trend.fit_curve(feed.pending, feed.noise(), true).fits(feed.pending, feed.noise())
  if is_all_drift { return length }

  latest = feed.latest(short_calm)
  is_calm = trend.fit(latest).fits(latest, feed.noise())
    or (length >= bend_span and feed.is_curve(bend_span))
  if is_calm { short_calm - margin } else { none }
}

// Returns how many of the latest points make a new baseline, out of `length` that could.
pub fn find_long_calm(feed: Feed, length: Int) -> Int? {
  // If a short excursion is all one curve, the drift only bent.
  if length < long_calm {
    if length < shortest_bend(feed.width) or feed.pending.size > lag + long_calm { return none }
    return if feed.is_curve(feed.pending.size) { feed.pending.size } else { none }
  }

  window = feed.latest(long_calm)
  settled = trend.fit_curve(window, feed.noise(), true)
  if not settled.fits(window, feed.noise()) { return none }

  // A bend may be the end of a long tail, so half of such a calm is left to the peak.
  if settled.bend == 0.0 { long_calm - margin } else { long_calm / 2 }
}

// Returns how many points must lie on a new curve to show that the drift only bent. The foot of a
// broad peak lies on one curve too, so the more points a width has, the longer it takes to tell.
fn shortest_bend(width: F64) -> Int {
  (F64(bend_span) * max(width / 5.0, 1.0)).to_int() else panic("a width is finite")
}

// Whether one curve passes through some earlier baseline and the latest points, with a plain peak
// or dip between them from point `from`. Without that, they could be the foot of a low, broad peak.
pub fn is_joined_to(feed: Feed, earlier: [Point], from: Int) -> Bool {
  away = feed.between(from, feed.count - short_calm)
  if away.size > longest_join { return false }
  drift = fit_across(earlier, feed.latest(short_calm), feed.noise()) else return false
  away.any(point => drift.height(point).abs() >= plainly_off * feed.noise())
}

// Returns the drift that leads from the last of some points to some later ones, if any does.
pub fn fit_across(earlier: [Point], later: [Point], noise: F64) -> Trend? {
  points = earlier.last_items(bend_span) + later
  drift = trend.fit_curve(points, noise, true)
  if drift.fits(points, noise) { drift } else { none }
}
