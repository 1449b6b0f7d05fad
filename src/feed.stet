// The points that the scout hasn't yet put in a passage, with the noise and the width that they're
// judged by. A point is the mean of a bunch of samples, and a width is about five to nine of them.
import ./noise { Gauge }
import ./trend { Point, Trend }

// How long a quiet point stays pending, in case it's the foot of a peak.
pub const lag = 16

pub type Feed {
  pub readonly width: F64,  // in points
  pub readonly pending: List<Point> = [],
  pub readonly count: Int = 0,  // of all points so far, and so the number of the next
  pub gauge: Gauge = Gauge(),
}

pub fn Feed.new(width: F64) -> Feed { Feed { width } }

pub fn Feed.noise(self) -> F64 { @gauge.noise }

// Returns the number of the first pending point.
pub fn Feed.start(self) -> Int { @pending[0].number }

pub fn Feed.newest(self) -> Point { @pending[@pending.size - 1] }

pub fn Feed.latest(self, size: Int) -> [Point] { @pending.last_items(size) }

// Returns the pending points from number `start` until `end`.
pub fn Feed.between(self, start: Int, end: Int) -> [Point] {
  @pending[start - @start()..end - @start()]
}

// Whether the latest `size` points lie on a line or a parabola.
pub fn Feed.is_curve(self, size: Int) -> Bool {
  points = @latest(size)
  trend.fit_curve(points, @noise()).fits(points, @noise())
}

pub fn Feed.append(edit self, level: F64, is_clipped: Bool = false) {
  @pending.push(Point { number: @count, level, is_clipped })
  @count += 1
}

// Lets go of the points before number `end`.
pub fn Feed.release(edit self, end: Int) { @pending.remove_range(0, end - @start()) }

// Hands over the points before number `end`, along with the memory that a long excursion took.
pub fn Feed.take_until(edit self, end: Int) -> List<Point> {
  rest = @pending.split_off(end - @start())
  replace(edit @pending, rest)
}

// Takes back the points from number `end` on, as if they hadn't come yet, and returns them.
pub fn Feed.rewind(edit self, end: Int) -> List<Point> {
  @count = end
  @pending.split_off(end - @start())
}
