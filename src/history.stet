// Learns the baseline from the latest points that were on it.
import ./calm { margin, short_calm }
import ./noise { Gauge }
import ./trend { Point, Trend }

const memory = 64         // how many points the baseline is fitted to
pub const bend_span = 32  // the shortest span that shows a bend well enough to carry it forward
const twist_span = 48     // and a twist

// The points have gaps where peaks were.
pub data History { points: List<Point> = [] }

pub fn History.newest(self) -> Point { @points[@points.size - 1] }

// Adds points and returns the baseline's new fit, forgetting those that are old or no longer fit.
pub fn History.learn(edit self, points: [Point], may_twist: Bool, gauge: Gauge) -> Trend {
  @points.extend(points)
  @points.remove_range(0, max(@points.size - memory, 0))
  loop {
    span = @newest().number - @points[0].number
    fitted = if span < bend_span and trend.fit(@points).fits(@points, gauge.noise) {
      trend.fit(@points)
    } else {
      trend.fit_curve(@points, gauge.sway, may_twist and span >= twist_span)
    }

    if @points.size <= short_calm - 2 * margin { return fitted }
    if span <= 2 * memory and fitted.fits(@points, gauge.noise) { return fitted }
    @points.remove(0)
  }
}
