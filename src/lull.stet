// A lull is a calm in an excursion. It may be a new baseline, or only the flank or the tail of a
// broad peak. If the signal leaves it and then comes back to it, it was baseline. In this file,
// `before` is the baseline that the excursion left.
import ./calm { is_joined_to, margin, plainly_off, short_calm, straight_calm }
import ./feed { Feed }
import ./history { bend_span }
import ./landing { longest_tail }
import ./noise { least_height }
import ./side
import ./trend { Offset, Trend }

// A lull that ends this many times the noise from the old baseline has plainly turned away from it.
const far_off = 100.0

// It lasts from point `start` until `end`.
pub data Lull {
  start: Int,
  end: Int,
  trend: Trend,
  is_straight: Bool,    // apart from the bend that the drift already had
  farthest: F64 = 0.0,  // that the signal has been from it since
}

// Returns the lull that ends with the latest points, and starts no earlier than point `from`.
pub fn find_lull(feed: Feed, from: Int, before: Trend) -> Lull {
  var size = min(feed.count - from, straight_calm)
  while not feed.is_curve(size) { size -= 1 }

  points = feed.latest(size)
  inner = points[margin..size - margin]
  is_straight = trend.fit_along(points, before).fits(points, feed.noise())
  fitted = if is_straight {
    trend.fit_along(inner, before)
  } else {
    trend.fit_curve(inner, feed.noise())
  }

  Lull { start: feed.count - size, end: feed.count, trend: fitted, is_straight }
}

// Returns its start and end without the points that may be the foot of a peak.
pub fn Lull.core(self) -> (Int, Int) { (@start + margin, @end - margin) }

// Whether it's above the old baseline and on its way back, as a tail is. Another peak may ride on
// one.
pub fn Lull.is_fading(self, before: Trend) -> Bool {
  Offset { gap, turn } = @trend.offset_from(before)
  0.0 < gap < -longest_tail * turn
}

// Whether it's too straight, for so long and so far from the baseline, to be part of a peak.
pub fn Lull.is_plain_shift(self, feed: Feed, before: Trend) -> Bool {
  if not @is_straight or @end - @start < straight_calm { return false }
  points = feed.between(@start, @end)
  before.height(points[0]).abs() >= plainly_off * feed.noise()
    or before.height(points[straight_calm - 1]).abs() >= far_off * feed.noise()
}

// Whether the signal has left it and is now back on it. If the signal `could_be_home` on the old
// baseline too, it has to be clearly nearer to this one.
pub fn Lull.is_resumed(self, feed: Feed, before: Trend, could_be_home: Bool) -> Bool {
  (newest, noise) = (feed.newest(), feed.noise())
  if @farthest < least_height(noise) or @is_fading(before) { return false }

  // A lull's own bend may be a peak's, so it isn't carried forward.
  (start, end) = @core()
  if not @is_straight {
    return not could_be_home and is_joined_to(feed, feed.between(start, end), end)
  }

  is_nearer =
    @trend.height(newest).abs() + landing.level_error * noise < before.height(newest).abs()
  if could_be_home and not is_nearer { return false }
  landing.find(@trend, end, @farthest, feed.latest(short_calm), noise) is some(:same | :near)
}

// Whether to take it for baseline at the end of a run, when nothing more will show that.
pub fn Lull.looks_like_baseline(self, feed: Feed, before: Trend) -> Bool {
  (@is_straight or @end - @start >= bend_span) and not @was_side(feed, before)
}

// Whether it was the back of an overloaded peak, or a front that has since fallen.
fn Lull.was_side(self, feed: Feed, before: Trend) -> Bool {
  noise = feed.noise()
  found = side.find(@trend, before, feed.width, noise) else return false
  if not found.is_front() { return not found.could_be_tail(feed.pending.size, noise) }

  // One low point may just be a run's unfinished bunch, on a steep drift.
  feed.between(@end, feed.count).count(point => found.has_fallen(point, feed.width, noise)) > 1
}
