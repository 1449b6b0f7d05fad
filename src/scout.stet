// Follows the baseline, and notices when the signal leaves it and when it's back. It works on
// points, each the mean of a bunch of samples, so its lengths are in proportion to a peak's width.
//
// The numbers here trade tolerance of a curving drift against sensitivity to low, broad peaks.
// tracker.tests holds both ends of that trade.
import ./noise { Gauge }
import ./passage { Footing, Passage }
import ./trend { Point, Trend }

const memory = 64      // how many quiet points the baseline is fitted to
const lag = 16         // how long a point waits to join them, in case it's the foot of a peak
const bend_span = 32   // the shortest span that shows a bend well enough to carry it forward
const short_calm = 16  // how many points confirm a return to the same baseline
const long_calm = 96   // and how many establish a different one
const margin = 3       // how many at each end of a calm may still be the foot of a peak

// A time when the signal is away from its baseline.
data Excursion {
  before: Trend?,    // the baseline that it left, if one was known
  calm_from: Int,    // the first point that could be baseline again
  reach: F64 = 0.0,  // the farthest that the signal has been from `before`
}

// The end of an excursion, after which the latest `size` points are baseline.
data Calm { size: Int, footing: Footing }

type State = quiet(Trend) | away(Excursion)

pub type Scout {
  gauge: Gauge = Gauge(),
  count: Int = 0,
  pending: List<Point> = [],  // the latest points, which aren't in a passage yet
  quiet: List<Point> = [],    // the latest that were baseline, with gaps where peaks were
  state: State = :away(Excursion { before: none, calm_from: 0 }),
}

pub fn Scout.new() -> Scout { Scout {} }

pub fn Scout.noise(self) -> F64 { @gauge.noise }

// Takes the next point, and returns the passages that are now over, in order. `is_clipped` says
// that one of its samples was at the ceiling.
pub fn Scout.add(edit self, level: F64, is_clipped: Bool) -> List<Passage> {
  point = @append(level, is_clipped)
  if is_clipped { @gauge.skip_block() } else { @gauge.add(point) }

  match @state {
    :quiet(baseline) => {
      // The more a baseline bends, the less exactly it can be predicted.
      allowed = 5.0 * @noise() + 300.0 * baseline.bend.abs()
      has_left = is_clipped or baseline.height(point).abs() > allowed
      if has_left { [@leave(baseline, point)] } else { @follow(baseline) }
    }
    :away(earlier) => {
      excursion = Excursion {
        before: earlier.before,
        calm_from: if is_clipped { @count } else { earlier.calm_from },
        reach: max(earlier.reach, earlier.before?.height(point).abs() else 0.0),
      }

      @state = :away(excursion)
      @settle(excursion, @find_calm(excursion) else return [])
    }
  }
}

// Gives up the pending points, of which there must be one, as at the end of a run. `last` is the
// mean of an unfinished bunch. Whatever follows is taken as if it began a run.
pub fn Scout.cut(edit self, last: F64?) -> List<Passage> {
  if last is some(level) { _ = @append(level) }
  points = replace(edit @pending, [])
  match replace(edit @state, :away(Excursion { before: none, calm_from: @count })) {
    :quiet(baseline) => [Passage { ..passage.quiet(@count, baseline), footing: :cut_short }]
    :away(excursion) => passage.bridge(points, excursion.before, none, :cut_short, @noise())
  }
}

fn Scout.append(edit self, level: F64, is_clipped: Bool = false) -> Point {
  point = Point { number: @count, level, is_clipped }
  @pending.push(point)
  @count += 1
  point
}

// After a quiet point, lets go of those that have waited long enough.
fn Scout.follow(edit self, baseline: Trend) -> List<Passage> {
  if @pending.size <= lag { return [] }
  newest = @pending[@pending.size - lag - 1]
  @pending.remove_range(0, @pending.size - lag)
  if newest.number > @quiet[@quiet.size - 1].number { @state = :quiet(@learn([newest])) }
  [passage.quiet(newest.number + 1, baseline)]
}

// Adds points to the baseline and refits it, forgetting those that are old or no longer fit.
fn Scout.learn(edit self, points: [Point]) -> Trend {
  @quiet.extend(points)
  @quiet.remove_range(0, max(@quiet.size - memory, 0))
  loop {
    span = @quiet[@quiet.size - 1].number - @quiet[0].number
    fitted = if span >= bend_span { trend.fit_curve(@quiet, @noise()) } else { trend.fit(@quiet) }
    if @quiet.size <= short_calm - 2 * margin { return fitted }
    if span <= 2 * memory and @is_calm(@quiet, fitted) { return fitted }
    @quiet.remove(0)
  }
}

// Starts an excursion at its foot, which is the latest point that wasn't yet on its way.
fn Scout.leave(edit self, baseline: Trend, point: Point) -> Passage {
  is_upward = baseline.height(point) > 0.0
  foot = @pending.find_last_where(each => (baseline.height(each) > 0.0) != is_upward) else 0
  @pending.remove_range(0, foot)
  @state = :away(Excursion { before: baseline, calm_from: @count })
  passage.quiet(@pending[0].number, baseline)
}

fn Scout.settle(edit self, excursion: Excursion, calm: Calm) -> List<Passage> {
  latest = @pending.split_off(@pending.size - calm.size)
  points = replace(edit @pending, latest)
  if calm.footing is not :steady { @quiet.clear() }

  after = @learn(latest[..calm.size - margin])
  @state = :quiet(after)
  if points.is_empty() { return [] }
  passage.bridge(points, excursion.before, after, calm.footing, @noise())
}

// Returns none unless the excursion is over.
fn Scout.find_calm(self, excursion: Excursion) -> Calm? {
  length = @count - excursion.calm_from
  if length < short_calm or not @gauge.is_ready() { return none }

  latest = @pending.last_items(short_calm)
  recent = trend.fit(latest)
  if not @is_calm(latest, recent) { return none }

  size = if @pending.size == short_calm { short_calm } else { short_calm - margin }
  before = excursion.before else return Calm { size, footing: :cut_short }
  if @rejoins(before, recent, excursion.reach, 0.0) { return Calm { size, footing: :steady } }

  // The older a baseline is, the less it says. Otherwise one wrong guess about its course would
  // join all later peaks, in a run too crowded for a long calm.
  doubt = 0.002 * @noise() * (@age() / 80.0).powi(2)
  if @age() >= F64(long_calm) and @rejoins(before, recent, excursion.reach, doubt) {
    return Calm { size, footing: :shifted }
  }

  Calm { size: try @find_long_calm(length), footing: :shifted }
}

// Whether a straight piece of signal continues the baseline, whose bend may be out by `doubt`. It
// takes both tests, as the top, flank and tail of a broad peak can each be straight for a while.
fn Scout.rejoins(self, before: Trend, recent: Trend, reach: F64, doubt: F64) -> Bool {
  gap = (recent.level - before.level_at(recent.center)).abs()
  turn = (recent.slope - before.slope_at(recent.center)).abs()
  bend_error = doubt + before.bend.abs() / 2.0
  gap <= 4.0 * @noise() + reach / 10.0 + bend_error * @age().powi(2)
    and turn <= 0.2 * @noise() + reach / 1000.0 + 2.0 * bend_error * @age()
}

// How many points the excursion had before the latest short calm.
fn Scout.age(self) -> F64 { F64(@pending.size - short_calm) }

// Returns how many of the latest points make a new baseline, out of `length` that could.
fn Scout.find_long_calm(self, length: Int) -> Int? {
  // If a short excursion is all one curve, the drift only bent.
  if length < long_calm {
    if length < bend_span or @pending.size > lag + long_calm { return none }
    if not @is_calm(@pending, trend.fit_curve(@pending, @noise())) { return none }
    return @pending.size
  }

  window = @pending.last_items(long_calm)
  settled = trend.fit_curve(window, @noise())
  if not @is_calm(window, settled) { return none }

  // A bend may be the end of a long tail, so half of such a calm is left to the peak.
  if settled.bend == 0.0 { long_calm - margin } else { long_calm / 2 }
}

fn Scout.is_calm(self, points: [Point], fitted: Trend) -> Bool {
  fitted.scatter(points) <= 1.5 * @noise()
}
