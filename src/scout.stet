// Follows the baseline, and notices when the signal leaves it and when it's back. It works on
// points, each the mean of a bunch of samples, so its lengths are roughly in proportion to a peak's
// width, which is five to nine points.
import ./calm {
  find_first_calm, find_long_calm, fit_across, is_joined_to, margin, plainly_off, short_calm,
  straight_calm,
}
import ./doubt { Doubt }
import ./feed { Feed, lag }
import ./footing
import ./ground { Ground }
import ./history { History, bend_span }
import ./landing { Landing, longest_tail }
import ./noise { least_height }
import ./passage { Passage }
import ./side { Side }
import ./trend { Offset, Point, Trend }

const lulls_kept = 5  // a broad peak can put several between a baseline and the return to it

// A calm in an excursion, from point `start` until `end`. It may be a new baseline, or only the
// flank or the tail of a broad peak. If the signal leaves it and then comes back to it, it was
// baseline.
data Lull {
  start: Int,
  end: Int,
  trend: Trend,
  is_straight: Bool,  // apart from the bend that the drift already had
  reach: F64 = 0.0,   // the farthest that the signal has been from it since
}

// Whether it's above the old baseline and on its way back, as a tail is. Another peak may ride on
// one.
fn Lull.is_fading(self, before: Trend) -> Bool {
  Offset { gap, turn } = @trend.offset_from(before)
  0.0 < gap < -longest_tail * turn
}

// A time when the signal is away from its baseline.
data Excursion {
  before: Trend?,          // the baseline that it left, if one was known
  calm_from: Int,          // the first point that could be baseline again
  reach: F64 = 0.0,        // the farthest that the signal has been from `before`
  lulls: List<Lull> = [],  // the latest, oldest first
  ramp: Ramp? = none,
}

// The latest `size` points, when they look like baseline.
data Calm {
  size: Int,
  landing: Landing,
  lull: Lull? = none,  // the one that the signal came back to, in place of `before`
}

// The end of an excursion, with a calm that was found just before point number `end`.
data Ending { calm: Calm, end: Int }

// An ending that has to wait, since its calm may be the front of an overloaded peak.
data Ramp { ending: Ending, front: Side }

type State = on_baseline(Trend) | away(Excursion)

pub type Scout {
  feed: Feed,
  history: History = History {},
  ground: Ground? = none,  // what's under the latest tail
  state: State = :away(Excursion { before: none, calm_from: 0 }),
}

// `width` is in points.
pub fn Scout.new(width: F64) -> Scout { Scout { feed: Feed(width) } }

pub fn Scout.noise(self) -> F64 { @feed.gauge.noise }

// Takes the next point, and returns the passages that are now over, in order. `is_clipped` says
// that one of its samples was at the ceiling.
pub fn Scout.add(edit self, level: F64, is_clipped: Bool) -> List<Passage> {
  @feed.append(level, is_clipped)
  if is_clipped { @feed.gauge.skip_block() } else { @feed.gauge.add(@feed.newest(), @baseline()) }
  @advance()
}

// Returns the baseline that the signal is on, or else the one that it left.
fn Scout.baseline(self) -> Trend? {
  match @state {
    :on_baseline(baseline) => baseline
    :away(excursion) => excursion.before
  }
}

// Acts on the point that's just been appended.
// allow(may-not-terminate): each ending is later than the last, and a ramp waits only so long
fn Scout.advance(edit self) -> List<Passage> {
  point = @feed.newest()
  match @state {
    :on_baseline(baseline) => {
      // The more a baseline bends, the less exactly it can be predicted.
      allowed = 5.0 * @noise() + 300.0 * baseline.bend.abs()
      has_left = point.is_clipped or baseline.height(point).abs() > allowed
      if has_left { [@leave(baseline, point)] } else { @follow(baseline) }
    }
    :away(earlier) => {
      var excursion = Excursion {
        before: earlier.before,
        calm_from: if point.is_clipped { @feed.count } else { earlier.calm_from },
        reach: max(earlier.reach, earlier.before?.height(point).abs() else 0.0),
        lulls: earlier.lulls,
        ramp: earlier.ramp,
      }

      for edit lull in excursion.lulls {
        lull.reach = max(lull.reach, lull.trend.height(point).abs())
      }

      ending = @find_ending(edit excursion, point)
      before = excursion.before
      @state = :away(excursion)
      @end_with(before, ending else return [])
    }
  }
}

// Gives up the pending points, of which there must be one, as at the end of a run. `last` is the
// mean of an unfinished bunch. Whatever follows is taken as if it began a run.
pub fn Scout.cut(edit self, last: F64?) -> List<Passage> {
  // A ramp that hasn't fallen by now is a corner.
  var passages = List<Passage>()
  while @state is :away(Excursion { before, ramp: some(ramp), .. }) {
    passages += @end_with(before, ramp.ending)
  }

  if last is some(level) { @feed.append(level) }
  passages += match replace(edit @state, :away(Excursion {
    before: none,
    calm_from: @feed.count,
  })) {
    :on_baseline(baseline) => [@unfinished(baseline)]
    :away(excursion) => @abandon(excursion)
  }

  @feed.release(@feed.count)
  passages
}

fn Scout.unfinished(self, baseline: Trend) -> Passage {
  Passage { ..passage.quiet(@feed.count, baseline), evidence: footing.weigh(:unseen) }
}

// Nothing more will show which calms were baseline, so this goes by how they look.
fn Scout.abandon(edit self, excursion: Excursion) -> List<Passage> {
  var passages = List<Passage>(), before = excursion.before
  if before is not none and fit_across(@history.points, @feed.pending, @noise()) is some(drift) {
    return [@unfinished(drift)]
  }

  last = excursion.lulls.last_where(lull => {
    (lull.is_straight or lull.end - lull.start >= bend_span) and not @was_side(lull, before)
  })

  if last is some(lull) {
    passages = @adopt(before, lull)
    before = lull.trend
  }

  passages + passage.bridge(@feed.pending, before, none, :unseen, footing.weigh(:unseen), @noise())
}

// Whether a lull was the back of an overloaded peak, or a front that has since fallen.
fn Scout.was_side(self, lull: Lull, before: Trend?) -> Bool {
  found = side.find(lull.trend, before else return false, @feed.width, @noise()) else return false
  if not found.is_front() { return not found.could_be_tail(@feed.pending.size, @noise()) }

  // One low point may just be a run's unfinished bunch, on a steep drift.
  @feed.between(lull.end, @feed.count)
      .count(point => found.has_fallen(point, @feed.width, @noise()))
    > 1
}

// After a quiet point, lets go of those that have waited long enough.
fn Scout.follow(edit self, baseline: Trend) -> List<Passage> {
  if @feed.pending.size <= lag { return [] }
  newest = @feed.pending[@feed.pending.size - lag - 1]
  @feed.release(newest.number + 1)
  if newest.number > @history.newest().number {
    @state = :on_baseline(@history.learn([newest], true, @feed.gauge))
  }

  [passage.quiet(newest.number + 1, baseline)]
}

// Starts an excursion at its foot, which is the latest point that wasn't yet on its way.
fn Scout.leave(edit self, baseline: Trend, point: Point) -> Passage {
  is_upward = baseline.height(point) > 0.0
  foot = @feed.pending.find_last_where(each => (baseline.height(each) > 0.0) != is_upward) else 0
  @feed.release(@feed.start() + foot)
  @state = :away(Excursion { before: baseline, calm_from: @feed.count })
  passage.quiet(@feed.start(), baseline)
}

// Goes back to an ending, settles there, and takes any later points again.
fn Scout.end_with(edit self, left: Trend?, ending: Ending) -> List<Passage> {
  later = @feed.rewind(ending.end)
  var passages = @settle(left, ending.calm)
  for point in later {
    @feed.append(point.level, point.is_clipped)
    passages += @advance()
  }

  passages
}

// Ends an excursion, which began by leaving the baseline `left`.
fn Scout.settle(edit self, left: Trend?, calm: Calm) -> List<Passage> {
  var passages = List<Passage>(), before = left
  if calm.lull is some(lull) {
    passages = @adopt(before, lull)
    before = lull.trend
  }

  unsure = @weigh(before, calm.landing.has_moved())
  calm_start = @feed.count - calm.size
  if calm.landing is not :same { @history.points.clear() }

  // The end of a tail would pass for a twist, so there's none unless the drift already had one.
  may_twist = (before?.twist else 0.0) != 0.0
  after = @history.learn(@feed.between(calm_start, @feed.count - margin), may_twist, @feed.gauge)
  @state = :on_baseline(after)

  points = @feed.between(@feed.start(), calm_start)
  if points.is_empty() { return passages }

  is_on_ground = unsure is none and (@ground?.is_sure else false)
  evidence = footing.weigh(calm.landing, unsure, is_on_ground)
  var rest = passage.bridge(points, before, after, calm.landing, evidence, @noise())
  if is_on_ground and @ground is some(under) { rest = under.bear(rest, points, @noise()) }
  @feed.release(calm_start)
  passages + rest
}

// Returns how far the baseline may have shifted in the excursion that's ending, and brings `ground`
// up to date. If the baseline that it `left` was a tail, this goes by what was under that.
fn Scout.weigh(edit self, left: Trend?, has_shifted: Bool) -> Doubt? {
  earlier = @ground.take()
  (before, foot, latest) = (try left, @feed.pending[0], @feed.latest(short_calm))
  under = earlier?.reach(foot, @noise()) else Ground(before)
  known = if under.is_sure { under.line } else { before }
  unsure = doubt.find(known, foot.number, latest, has_shifted, @noise())
  @ground = under.after(latest, unsure is not none, @feed.width, @noise())
  unsure
}

// Takes a lull as the baseline, and lets go of the points up to its end.
fn Scout.adopt(edit self, before: Trend?, lull: Lull) -> List<Passage> {
  (start, end) = (lull.start + margin, lull.end - margin)
  shift = @feed.between(@feed.start(), start)
  passages =
    passage.bridge(shift, before, lull.trend, :elsewhere, footing.weigh(:elsewhere), @noise())
  @history.points = copy @feed.between(start, end)
  @feed.release(end)
  passages + [passage.quiet(end, lull.trend)]
}

// Returns none unless the excursion is over. The side of an overloaded peak is calm too, so this
// waits for a back to reach the baseline, and for a front to fall or else go on too long.
fn Scout.find_ending(self, edit excursion: Excursion, newest: Point) -> Ending? {
  calm = @find_calm(edit excursion)
  if excursion.ramp is some(Ramp { ending, front }) {
    is_calm = calm is not none
    if not (front.has_fallen(newest, @feed.width, @noise())
        or (is_calm and front.is_home(newest))) {
      deadline = front.last_end(@feed.width) + if is_calm { 0.0 } else { F64(short_calm) }
      return if F64(newest.number) > deadline { ending } else { none }
    }

    excursion.ramp = none
  }

  ending = Ending { calm: try calm, end: @feed.count }
  found = @find_side(excursion, ending.calm) else return ending
  if found.is_front() {
    excursion.ramp = Ramp { ending, front: found }
    return none
  }

  if ending.calm.landing is not :elsewhere and found.could_be_tail(@feed.pending.size, @noise()) {
    return ending
  }

  excursion.calm_from = found.foot.to_int() else panic("a foot is near its side")
  none
}

// Returns the side that the latest points could be. After a shift, its peak may stand on a lull.
fn Scout.find_side(self, excursion: Excursion, calm: Calm) -> Side? {
  before = try excursion.before
  var bases: List<Trend> = [before]
  if calm.landing is :elsewhere {
    for lull in excursion.lulls {
      if lull.end < @feed.count and lull.is_straight and not lull.is_fading(before) {
        bases.push(lull.trend)
      }
    }
  }

  latest = @feed.latest(short_calm)
  bases
    .filter_map(base => side.find(trend.fit_along(latest, base), base, @feed.width, @noise()))
    .last()
}

// Returns none unless the signal has settled. If it's only in a lull, this notes that.
fn Scout.find_calm(self, edit excursion: Excursion) -> Calm? {
  length = @feed.count - excursion.calm_from
  if length < short_calm or not @feed.gauge.is_ready() or not @feed.is_curve(short_calm) {
    return none
  }

  before = excursion.before
    else return Calm { size: try find_first_calm(@feed, length), landing: :unseen }

  // A lull that reaches well into the latest points is still going on. One that ended a little
  // before may be too, if noise broke it off, but it's kept in case that was a corner.
  var start = @feed.count - short_calm
  if excursion.lulls.last() is some(last) and last.end > start - short_calm {
    is_replaced = last.end > start + margin
    start = last.start
    if is_replaced { excursion.lulls.pop() }
  }

  if @find_return(before, excursion) is some(calm) { return calm }

  lull = @find_lull(start, before)
  if excursion.lulls.size == lulls_kept { excursion.lulls.remove(0) }
  excursion.lulls.push(lull)
  size = if @is_plain_shift(lull, before) {
    straight_calm - margin
  } else {
    try find_long_calm(@feed, length)
  }

  Calm { size, landing: :elsewhere }
}

// Returns none unless the latest points are back on the baseline that the excursion left, or on one
// of its lulls.
fn Scout.find_return(self, before: Trend, excursion: Excursion) -> Calm? {
  home = @landing_on(before, @feed.start(), excursion.reach)
  joined = Calm { size: short_calm - margin, landing: :same }
  newest = @feed.newest()
  for lull in reverse excursion.lulls {
    if lull.reach < least_height(@noise()) or lull.is_fading(before) { continue }

    // A lull's own bend may be a peak's, so it isn't carried forward.
    (start, end) = (lull.start + margin, lull.end - margin)
    is_back = if lull.is_straight {
      is_nearer = lull.trend.height(newest).abs() + 4.0 * @noise() < before.height(newest).abs()
      (home is none or is_nearer)
        and @landing_on(lull.trend, end, lull.reach) is some(:same | :near)
    } else {
      home is none and is_joined_to(@feed, @feed.between(start, end), end)
    }

    if is_back { return Calm { ..joined, lull } }
  }

  if home == :same or (before.bend != 0.0 and is_joined_to(@feed, @history.points, @feed.start())) {
    return joined
  }

  Calm { ..joined, landing: try home }
}

fn Scout.landing_on(self, before: Trend, from: Int, reach: F64) -> Landing? {
  landing.find(before, from, reach, @feed.latest(short_calm), @noise())
}

// Returns the lull that ends with the latest points, and starts no earlier than point `from`.
fn Scout.find_lull(self, from: Int, before: Trend) -> Lull {
  var size = min(@feed.count - from, straight_calm)
  while not @feed.is_curve(size) { size -= 1 }

  points = @feed.latest(size)
  inner = points[margin..size - margin]
  is_straight = trend.fit_along(points, before).fits(points, @noise())
  fitted = if is_straight {
    trend.fit_along(inner, before)
  } else {
    trend.fit_curve(inner, @noise())
  }

  Lull { start: @feed.count - size, end: @feed.count, trend: fitted, is_straight }
}

// Whether a lull is too straight, for so long and so far from the baseline, to be part of a peak.
fn Scout.is_plain_shift(self, lull: Lull, before: Trend) -> Bool {
  if not lull.is_straight or lull.end - lull.start < straight_calm { return false }
  points = @feed.between(lull.start, lull.end)
  before.height(points[0]).abs() >= 30.0 * @noise()
    or before.height(points[straight_calm - 1]).abs() >= 100.0 * @noise()
}
