// Follows the baseline, and notices when the signal leaves it and when it's back. It works on
// points, each the mean of a bunch of samples, so its lengths are roughly in proportion to a peak's
// width, which is five to nine points.
//
// The numbers here trade tolerance of a curving drift against sensitivity to low, broad peaks.
// In subjects/, moving_baseline.tests and broad_peaks.tests hold the two ends of that trade.
import ./doubt { Doubt }
import ./footing
import ./ground { Ground }
import ./landing { Landing, longest_tail }
import ./noise { Gauge, least_height }
import ./passage { Passage }
import ./side { Side }
import ./trend { Offset, Point, Trend }

const memory = 64         // how many quiet points the baseline is fitted to
const lag = 16            // how long a point waits to join them, in case it's the foot of a peak
const bend_span = 32      // the shortest span that shows a bend well enough to carry it forward
const twist_span = 48     // and a twist
const short_calm = 16     // how many points confirm a return to the same baseline
const straight_calm = 40  // how many establish a different one, after a plain step or corner
const long_calm = 96      // and how many establish any
const margin = 3          // how many at each end of a calm may still be the foot of a peak
const lulls_kept = 5      // a broad peak can put several between a baseline and the return to it

// A calm in an excursion, from point `start` until `end`. It may be a new baseline, or only the
// flank or the tail of a broad peak. If the signal leaves it and then comes back to it, it was
// baseline.
data Lull {
  start: Int,
  end: Int,
  trend: Trend,
  is_straight: Bool,  // apart from the bend that the drift already had
  reach: F64 = 0.0,   // the farthest that the signal has been from it since
}

// Whether it's above the old baseline and on its way back, as a tail is. Another peak may ride on
// one.
fn Lull.is_fading(self, before: Trend) -> Bool {
  Offset { gap, turn } = @trend.offset_from(before)
  0.0 < gap < -longest_tail * turn
}

// A time when the signal is away from its baseline.
data Excursion {
  before: Trend?,          // the baseline that it left, if one was known
  calm_from: Int,          // the first point that could be baseline again
  reach: F64 = 0.0,        // the farthest that the signal has been from `before`
  lulls: List<Lull> = [],  // the latest, oldest first
  ramp: Ramp? = none,
}

// The latest `size` points, when they look like baseline.
data Calm {
  size: Int,
  landing: Landing,
  lull: Lull? = none,  // the one that the signal came back to, in place of `before`
}

// The end of an excursion, with a calm that was found just before point number `end`.
data Ending { calm: Calm, end: Int }

// An ending that has to wait, since its calm may be the front of an overloaded peak.
data Ramp { ending: Ending, front: Side }

type State = quiet(Trend) | away(Excursion)

pub type Scout {
  width: F64,       // in points
  least_bend: Int,  // how many points must lie on a new curve to show that the drift only bent
  gauge: Gauge = Gauge(),
  count: Int = 0,
  pending: List<Point> = [],  // the latest points, which aren't in a passage yet
  quiet: List<Point> = [],    // the latest that were baseline, with gaps where peaks were
  ground: Ground? = none,     // what's under the latest tail
  state: State = :away(Excursion { before: none, calm_from: 0 }),
}

// The foot of a broad peak lies on one curve too, so the more points a width has, the longer it
// takes to tell from a bend.
pub fn Scout.new(width: F64) -> Scout {
  span = F64(bend_span) * max(width / 5.0, 1.0)
  Scout { width, least_bend: span.to_int() else panic("a width is finite") }
}

pub fn Scout.noise(self) -> F64 { @gauge.noise }

// Takes the next point, and returns the passages that are now over, in order. `is_clipped` says
// that one of its samples was at the ceiling.
pub fn Scout.add(edit self, level: F64, is_clipped: Bool) -> List<Passage> {
  point = @append(level, is_clipped)
  if is_clipped { @gauge.skip_block() } else { @gauge.add(point, @baseline()) }
  @advance(point)
}

// Returns the baseline that the signal is on, or else the one that it left.
fn Scout.baseline(self) -> Trend? {
  match @state {
    :quiet(baseline) => baseline
    :away(excursion) => excursion.before
  }
}

// Acts on the point that's just been appended.
// allow(may-not-terminate): each ending is later than the last, and a ramp waits only so long
fn Scout.advance(edit self, point: Point) -> List<Passage> {
  match @state {
    :quiet(baseline) => {
      // The more a baseline bends, the less exactly it can be predicted.
      allowed = 5.0 * @noise() + 300.0 * baseline.bend.abs()
      has_left = point.is_clipped or baseline.height(point).abs() > allowed
      if has_left { [@leave(baseline, point)] } else { @follow(baseline) }
    }
    :away(earlier) => {
      var excursion = Excursion {
        before: earlier.before,
        calm_from: if point.is_clipped { @count } else { earlier.calm_from },
        reach: max(earlier.reach, earlier.before?.height(point).abs() else 0.0),
        lulls: earlier.lulls,
        ramp: earlier.ramp,
      }

      for edit lull in excursion.lulls {
        lull.reach = max(lull.reach, lull.trend.height(point).abs())
      }

      ending = @find_ending(edit excursion, point)
      before = excursion.before
      @state = :away(excursion)
      @end_with(before, ending else return [])
    }
  }
}

// Gives up the pending points, of which there must be one, as at the end of a run. `last` is the
// mean of an unfinished bunch. Whatever follows is taken as if it began a run.
pub fn Scout.cut(edit self, last: F64?) -> List<Passage> {
  // A ramp that hasn't fallen by now is a corner.
  var passages = List<Passage>()
  while @state is :away(Excursion { before, ramp: some(ramp), .. }) {
    passages += @end_with(before, ramp.ending)
  }

  if last is some(level) { _ = @append(level) }
  passages += match replace(edit @state, :away(Excursion { before: none, calm_from: @count })) {
    :quiet(baseline) => [@unfinished(baseline)]
    :away(excursion) => @abandon(excursion)
  }

  @pending.clear()
  passages
}

fn Scout.unfinished(self, baseline: Trend) -> Passage {
  Passage { ..passage.quiet(@count, baseline), evidence: footing.weigh(:unseen) }
}

// Nothing more will show which calms were baseline, so this goes by how they look.
fn Scout.abandon(edit self, excursion: Excursion) -> List<Passage> {
  var passages = List<Passage>(), before = excursion.before
  if before is not none and @fit_across(@quiet, @pending) is some(drift) {
    return [@unfinished(drift)]
  }

  last = excursion.lulls.last_where(lull => {
    (lull.is_straight or lull.end - lull.start >= bend_span) and not @was_side(lull, before)
  })

  if last is some(lull) {
    passages = @adopt(before, lull)
    before = lull.trend
  }

  passages + passage.bridge(@pending, before, none, :unseen, footing.weigh(:unseen), @noise())
}

// Whether a lull was the back of an overloaded peak, or a front that has since fallen.
fn Scout.was_side(self, lull: Lull, before: Trend?) -> Bool {
  found = side.find(lull.trend, before else return false, @width, @noise()) else return false
  if not found.is_front() { return not found.could_be_tail(@pending.size, @noise()) }

  // One low point may just be a run's unfinished bunch, on a steep drift.
  @between(lull.end, @count).count(point => found.has_fallen(point, @width, @noise())) > 1
}

fn Scout.append(edit self, level: F64, is_clipped: Bool = false) -> Point {
  point = Point { number: @count, level, is_clipped }
  @pending.push(point)
  @count += 1
  point
}

// Returns the pending points from number `start` until `end`.
fn Scout.between(self, start: Int, end: Int) -> [Point] {
  @pending[start - @pending[0].number..end - @pending[0].number]
}

// After a quiet point, lets go of those that have waited long enough.
fn Scout.follow(edit self, baseline: Trend) -> List<Passage> {
  if @pending.size <= lag { return [] }
  newest = @pending[@pending.size - lag - 1]
  @pending.remove_range(0, @pending.size - lag)
  if newest.number > @quiet[@quiet.size - 1].number { @state = :quiet(@learn([newest], true)) }
  [passage.quiet(newest.number + 1, baseline)]
}

// Adds points to the baseline and refits it, forgetting those that are old or no longer fit.
fn Scout.learn(edit self, points: [Point], may_twist: Bool) -> Trend {
  @quiet.extend(points)
  @quiet.remove_range(0, max(@quiet.size - memory, 0))
  loop {
    span = @quiet[@quiet.size - 1].number - @quiet[0].number
    fitted = if span < bend_span and trend.fit(@quiet).fits(@quiet, @noise()) {
      trend.fit(@quiet)
    } else {
      trend.fit_curve(@quiet, @gauge.sway, may_twist and span >= twist_span)
    }

    if @quiet.size <= short_calm - 2 * margin { return fitted }
    if span <= 2 * memory and fitted.fits(@quiet, @noise()) { return fitted }
    @quiet.remove(0)
  }
}

// Starts an excursion at its foot, which is the latest point that wasn't yet on its way.
fn Scout.leave(edit self, baseline: Trend, point: Point) -> Passage {
  is_upward = baseline.height(point) > 0.0
  foot = @pending.find_last_where(each => (baseline.height(each) > 0.0) != is_upward) else 0
  @pending.remove_range(0, foot)
  @state = :away(Excursion { before: baseline, calm_from: @count })
  passage.quiet(@pending[0].number, baseline)
}

// Goes back to an ending, settles there, and takes any later points again.
fn Scout.end_with(edit self, left: Trend?, ending: Ending) -> List<Passage> {
  later = @pending.split_off(ending.end - @pending[0].number)
  @count = ending.end
  var passages = @settle(left, ending.calm)
  for point in later { passages += @advance(@append(point.level, point.is_clipped)) }
  passages
}

// Ends an excursion, which began by leaving the baseline `left`.
fn Scout.settle(edit self, left: Trend?, calm: Calm) -> List<Passage> {
  var passages = List<Passage>(), before = left
  if calm.lull is some(lull) {
    passages = @adopt(before, lull)
    before = lull.trend
  }

  unsure = @weigh(before, calm.landing.has_moved())
  latest = @pending.split_off(@pending.size - calm.size)
  points = replace(edit @pending, latest)
  if calm.landing is not :same { @quiet.clear() }

  // The end of a tail would pass for a twist, so there's none unless the drift already had one.
  after = @learn(latest[..calm.size - margin], (before?.twist else 0.0) != 0.0)
  @state = :quiet(after)
  if points.is_empty() { return passages }

  is_on_ground = unsure is none and (@ground?.is_sure else false)
  evidence = footing.weigh(calm.landing, unsure, is_on_ground)
  var rest = passage.bridge(points, before, after, calm.landing, evidence, @noise())
  if is_on_ground and @ground is some(under) { rest = under.bear(rest, points, @noise()) }
  passages + rest
}

// Returns how far the baseline may have shifted in the excursion that's ending, and brings `ground`
// up to date. If the baseline that it `left` was a tail, this goes by what was under that.
fn Scout.weigh(edit self, left: Trend?, has_shifted: Bool) -> Doubt? {
  earlier = @ground.take()
  (before, foot, latest) = (try left, @pending[0], @pending.last_items(short_calm))
  under = earlier?.reach(foot, @noise()) else Ground(before)
  known = if under.is_sure { under.line } else { before }
  unsure = doubt.find(known, foot.number, latest, has_shifted, @noise())
  @ground = under.after(latest, unsure is not none, @width, @noise())
  unsure
}

// Takes a lull as the baseline, and lets go of the points up to its end.
fn Scout.adopt(edit self, before: Trend?, lull: Lull) -> List<Passage> {
  (start, end) = (lull.start + margin, lull.end - margin)
  shift = @between(@pending[0].number, start)
  passages =
    passage.bridge(shift, before, lull.trend, :elsewhere, footing.weigh(:elsewhere), @noise())
  @quiet = copy @between(start, end)
  @pending.remove_range(0, end - @pending[0].number)
  passages + [passage.quiet(end, lull.trend)]
}

// Returns none unless the excursion is over. The side of an overloaded peak is calm too, so this
// waits for a back to reach the baseline, and for a front to fall or else go on too long.
fn Scout.find_ending(self, edit excursion: Excursion, newest: Point) -> Ending? {
  calm = @find_calm(edit excursion)
  if excursion.ramp is some(Ramp { ending, front }) {
    is_calm = calm is not none
    if not (front.has_fallen(newest, @width, @noise()) or (is_calm and front.is_home(newest))) {
      deadline = front.last_end(@width) + if is_calm { 0.0 } else { F64(short_calm) }
      return if F64(newest.number) > deadline { ending } else { none }
    }

    excursion.ramp = none
  }

  ending = Ending { calm: try calm, end: @count }
  found = @find_side(excursion, ending.calm) else return ending
  if found.is_front() {
    excursion.ramp = Ramp { ending, front: found }
    return none
  }

  if ending.calm.landing is not :elsewhere and found.could_be_tail(@pending.size, @noise()) {
    return ending
  }

  excursion.calm_from = found.foot.to_int() else panic("a foot is near its side")
  none
}

// Returns the side that the latest points could be. After a shift, its peak may stand on a lull.
fn Scout.find_side(self, excursion: Excursion, calm: Calm) -> Side? {
  before = try excursion.before
  var bases: List<Trend> = [before]
  if calm.landing is :elsewhere {
    for lull in excursion.lulls {
      if lull.end < @count and lull.is_straight and not lull.is_fading(before) {
        bases.push(lull.trend)
      }
    }
  }

  latest = @pending.last_items(short_calm)
  bases.filter_map(base => side.find(trend.fit_along(latest, base), base, @width, @noise())).last()
}

// Returns none unless the signal has settled. If it's only in a lull, this notes that.
fn Scout.find_calm(self, edit excursion: Excursion) -> Calm? {
  length = @count - excursion.calm_from
  if length < short_calm or not @gauge.is_ready() or not @is_curve(short_calm) { return none }

  before = excursion.before
    else return Calm { size: try @find_first_calm(length), landing: :unseen }

  // A lull that reaches well into the latest points is still going on. One that ended a little
  // before may be too, if noise broke it off, but it's kept in case that was a corner.
  var start = @count - short_calm
  if excursion.lulls.last() is some(last) and last.end > start - short_calm {
    is_replaced = last.end > start + margin
    start = last.start
    if is_replaced { excursion.lulls.pop() }
  }

  if @find_return(before, excursion) is some(calm) { return calm }

  lull = @find_lull(start, before)
  if excursion.lulls.size == lulls_kept { excursion.lulls.remove(0) }
  excursion.lulls.push(lull)
  size = if @is_plain_shift(lull, before) {
    straight_calm - margin
  } else {
    try @find_long_calm(length)
  }

  Calm { size, landing: :elsewhere }
}

// Returns how many of the latest points make a run's first baseline, out of `length` that could.
fn Scout.find_first_calm(self, length: Int) -> Int? {
  is_all_drift = length == @pending.size
    and length <= long_calm
    and trend.fit_curve(@pending, @noise(), true).fits(@pending, @noise())
  if is_all_drift { return length }

  latest = @pending.last_items(short_calm)
  if trend.fit(latest).fits(latest, @noise()) or (length >= bend_span and @is_curve(bend_span)) {
    return short_calm - margin
  }

  none
}

// Returns none unless the latest points are back on the baseline that the excursion left, or on one
// of its lulls.
fn Scout.find_return(self, before: Trend, excursion: Excursion) -> Calm? {
  home = @landing_on(before, @pending[0].number, excursion.reach)
  joined = Calm { size: short_calm - margin, landing: :same }
  newest = @pending[@pending.size - 1]
  for lull in reverse excursion.lulls {
    if lull.reach < least_height(@noise()) or lull.is_fading(before) { continue }

    // A lull's own bend may be a peak's, so it isn't carried forward.
    (start, end) = (lull.start + margin, lull.end - margin)
    is_back = if lull.is_straight {
      is_nearer = lull.trend.height(newest).abs() + 4.0 * @noise() < before.height(newest).abs()
      (home is none or is_nearer)
        and @landing_on(lull.trend, end, lull.reach) is some(:same | :near)
    } else {
      home is none and @joins(@between(start, end), end)
    }

    if is_back { return Calm { ..joined, lull } }
  }

  if home == :same or (before.bend != 0.0 and @joins(@quiet, @pending[0].number)) { return joined }
  Calm { ..joined, landing: try home }
}

fn Scout.landing_on(self, before: Trend, from: Int, reach: F64) -> Landing? {
  landing.find(before, from, reach, @pending.last_items(short_calm), @noise())
}

// Whether one curve passes through some earlier baseline and the latest points, with a plain peak
// or dip between them from point `from`. Without that, they could be the foot of a low, broad peak.
fn Scout.joins(self, earlier: [Point], from: Int) -> Bool {
  away = @between(from, @count - short_calm)
  if away.size > 4 * memory { return false }
  drift = @fit_across(earlier, @pending.last_items(short_calm)) else return false
  away.any(point => drift.height(point).abs() >= 30.0 * @noise())
}

// Returns the drift that leads from the last of some points to some later ones, if any does.
fn Scout.fit_across(self, earlier: [Point], later: [Point]) -> Trend? {
  points = earlier.last_items(bend_span) + later
  drift = trend.fit_curve(points, @noise(), true)
  if drift.fits(points, @noise()) { drift } else { none }
}

// Returns the lull that ends with the latest points, and starts no earlier than point `from`.
fn Scout.find_lull(self, from: Int, before: Trend) -> Lull {
  var size = min(@count - from, straight_calm)
  while not @is_curve(size) { size -= 1 }

  points = @pending.last_items(size)
  inner = points[margin..size - margin]
  is_straight = trend.fit_along(points, before).fits(points, @noise())
  fitted = if is_straight {
    trend.fit_along(inner, before)
  } else {
    trend.fit_curve(inner, @noise())
  }

  Lull { start: @count - size, end: @count, trend: fitted, is_straight }
}

// Whether a lull is too straight, for so long and so far from the baseline, to be part of a peak.
fn Scout.is_plain_shift(self, lull: Lull, before: Trend) -> Bool {
  if not lull.is_straight or lull.end - lull.start < straight_calm { return false }
  points = @between(lull.start, lull.end)
  before.height(points[0]).abs() >= 30.0 * @noise()
    or before.height(points[straight_calm - 1]).abs() >= 100.0 * @noise()
}

// Returns how many of the latest points make a new baseline, out of `length` that could.
fn Scout.find_long_calm(self, length: Int) -> Int? {
  // If a short excursion is all one curve, the drift only bent.
  if length < long_calm {
    if length < @least_bend or @pending.size > lag + long_calm { return none }
    return if @is_curve(@pending.size) { @pending.size } else { none }
  }

  window = @pending.last_items(long_calm)
  settled = trend.fit_curve(window, @noise(), true)
  if not settled.fits(window, @noise()) { return none }

  // A bend may be the end of a long tail, so half of such a calm is left to the peak.
  if settled.bend == 0.0 { long_calm - margin } else { long_calm / 2 }
}

// Whether the latest `size` points lie on a line or a parabola.
fn Scout.is_curve(self, size: Int) -> Bool {
  points = @pending.last_items(size)
  trend.fit_curve(points, @noise()).fits(points, @noise())
}
