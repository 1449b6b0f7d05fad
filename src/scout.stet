// Follows the signal on and off its baseline, and divides it into passages. It works on points,
// each the mean of a bunch of samples, so its lengths are roughly in proportion to a peak's width.
import ./calm { fit_across, margin, short_calm }
import ./excursion { Calm, Ending, Excursion }
import ./feed { Feed, lag }
import ./footing
import ./ground { Ground, survey }
import ./history { History }
import ./lull { Lull }
import ./passage { Passage }
import ./trend { Trend }

type State = on_baseline(Trend) | away(Excursion)

pub type Scout {
  feed: Feed,
  history: History = History {},
  ground: Ground? = none,  // what's under the latest tail
  state: State = :away(Excursion(none, calm_from: 0)),
}

// `width` is in points.
pub fn Scout.new(width: F64) -> Scout { Scout { feed: Feed(width) } }

pub fn Scout.noise(self) -> F64 { @feed.noise() }

// Takes the next point, and returns the passages that are now over, in order. `is_clipped` says
// that one of its samples was at the ceiling.
pub fn Scout.add(edit self, level: F64, is_clipped: Bool) -> List<Passage> {
  @feed.append(level, is_clipped)
  if is_clipped { @feed.gauge.skip_block() } else { @feed.gauge.add(@feed.newest(), @baseline()) }
  var over = List<Passage>()
  @advance(edit over)
  over
}

// Returns the baseline that the signal is on, or else the one that it left.
fn Scout.baseline(self) -> Trend? {
  match @state {
    :on_baseline(baseline) => baseline
    :away(excursion) => excursion.before
  }
}

// Acts on the point that's just been appended. Each step adds its passages to the one list `over`,
// since a copy of a long excursion's can take 24 MB.
// allow(may-not-terminate): each ending is later than the last, and a ramp waits only so long
fn Scout.advance(edit self, edit over: List<Passage>) {
  match edit @state {
    :on_baseline(current) => {
      baseline = copy current
      if @has_left(baseline) { @leave(edit over, baseline) } else { @follow(edit over, baseline) }
    }
    :away(excursion) => {
      ending = excursion.advance(@feed, @history) else return
      @end_with(edit over, ending)
    }
  }
}

// Noise hardly ever strays by five deviations. But the more a baseline bends, the less exactly it
// can be predicted.
fn Scout.has_left(self, baseline: Trend) -> Bool {
  newest = @feed.newest()
  allowed = 5.0 * @noise() + 300.0 * baseline.bend.abs()
  newest.is_clipped or baseline.height(newest).abs() > allowed
}

// After a quiet point, lets go of those that have waited long enough.
fn Scout.follow(edit self, edit over: List<Passage>, baseline: Trend) {
  if @feed.pending.size <= lag { return }
  newest = @feed.pending[@feed.pending.size - lag - 1]
  @feed.release(newest.number + 1)
  if newest.number > @history.newest().number {
    @state = :on_baseline(@history.learn([newest], true, @feed.gauge))
  }

  over.push(passage.quiet(newest.number + 1, baseline))
}

// Starts an excursion at its foot, which is the latest point that wasn't yet on its way.
fn Scout.leave(edit self, edit over: List<Passage>, baseline: Trend) {
  is_upward = baseline.height(@feed.newest()) > 0.0
  foot = @feed.pending.find_last_where(each => (baseline.height(each) > 0.0) != is_upward) else 0
  @feed.release(@feed.start() + foot)
  @state = :away(Excursion(baseline, calm_from: @feed.count))
  over.push(passage.quiet(@feed.start(), baseline))
}

// Goes back to an ending, settles there, and takes any later points again.
fn Scout.end_with(edit self, edit over: List<Passage>, ending: Ending) {
  later = @feed.rewind(ending.end)
  @settle(edit over, ending.calm)
  for point in later {
    @feed.append(point.level, point.is_clipped)
    @advance(edit over)
  }
}

// Ends the excursion, and takes its calm as the baseline.
fn Scout.settle(edit self, edit over: List<Passage>, calm: Calm) {
  var before = @baseline()
  if calm.lull is some(lull) {
    @adopt(edit over, before, lull)
    before = lull.trend
  }

  seen = survey(@ground, before, calm.landing.has_moved(), @feed)
  @ground = seen.ground

  calm_start = @feed.count - calm.size
  if calm.landing is not :same { @history.points.clear() }

  // The end of a tail would pass for a twist, so there's none unless the drift already had one.
  may_twist = (before?.twist else 0.0) != 0.0
  after = @history.learn(@feed.between(calm_start, @feed.count - margin), may_twist, @feed.gauge)
  @state = :on_baseline(after)

  points = @feed.take_until(calm_start)
  if points.is_empty() { return }

  firm = seen.firm_ground()
  evidence = footing.weigh(calm.landing, seen.doubt, is_on_ground: firm is not none)
  passage.bridge(edit over, points, before, after, calm.landing, evidence, @noise(), firm)
}

// Takes a lull as the baseline, and lets go of the points up to its end.
fn Scout.adopt(edit self, edit over: List<Passage>, before: Trend?, lull: Lull) {
  (start, end) = lull.core()
  shift = @feed.between(@feed.start(), start)
  evidence = footing.weigh(:elsewhere)
  passage.bridge(edit over, shift, before, lull.trend, :elsewhere, evidence, @noise())
  @history.points = copy @feed.between(start, end)
  @feed.release(end)
  over.push(passage.quiet(end, lull.trend))
}

// Gives up the pending points, of which there must be one, as at the end of a run. `last` is the
// mean of an unfinished bunch. Whatever follows is taken as if it began a run.
pub fn Scout.cut(edit self, last: F64?) -> List<Passage> {
  // A ramp that hasn't fallen by now is a corner.
  var over = List<Passage>()
  while @state is :away(excursion) and excursion.waiting_ending() is some(ending) {
    @end_with(edit over, ending)
  }

  if last is some(level) { @feed.append(level) }
  match replace(edit @state, :away(Excursion(none, calm_from: @feed.count))) {
    :on_baseline(baseline) => over.push(@unfinished(baseline))
    :away(excursion) => @abandon(edit over, excursion)
  }

  // Unlike `release`, this frees their memory before the tracker needs its own.
  _ = @feed.take_until(@feed.count)
  over
}

fn Scout.unfinished(self, baseline: Trend) -> Passage {
  Passage { ..passage.quiet(@feed.count, baseline), evidence: footing.weigh(:unseen) }
}

// Nothing more will show which calms were baseline, so this goes by how they look.
fn Scout.abandon(edit self, edit over: List<Passage>, excursion: Excursion) {
  var before = excursion.before
  if before is not none and fit_across(@history.points, @feed.pending, @noise()) is some(drift) {
    return over.push(@unfinished(drift))
  }

  if excursion.likely_baseline(@feed) is some(lull) {
    @adopt(edit over, before, lull)
    before = lull.trend
  }

  passage.bridge(edit over, @feed.pending, before, none, :unseen, footing.weigh(:unseen), @noise())
}
