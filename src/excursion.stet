// An excursion is a time when the signal is away from its baseline. This decides when it's over.
import ./calm { find_first_calm, find_long_calm, is_joined_to, margin, short_calm, straight_calm }
import ./feed { Feed }
import ./history { History }
import ./landing { Landing }
import ./lull { Lull, find_lull }
import ./side { Side }
import ./trend { Point, Trend }

// A broad peak can put several lulls between a baseline and the return to it.
const lulls_kept = 5

// The latest `size` points, when they look like baseline.
pub data Calm {
  size: Int,
  landing: Landing,
  // the one that the signal came back to, in place of the baseline that it left
  lull: Lull? = none,
}

// The end of an excursion, with a calm that was found just before point number `end`.
pub data Ending { calm: Calm, end: Int }

pub type Excursion {
  pub readonly before: Trend?,  // the baseline that it left, if one was known
  calm_from: Int,               // the first point that could be baseline again
  farthest: F64 = 0.0,          // that the signal has been from `before`
  lulls: List<Lull> = [],       // the latest, oldest first
  ramp: Ramp? = none,
}

pub fn Excursion.new(before: Trend?, calm_from: Int) -> Excursion {
  Excursion { before, calm_from }
}

// Takes in the feed's newest point, and returns none unless the excursion is now known to be over.
pub fn Excursion.advance(edit self, feed: Feed, history: History) -> Ending? {
  @record_point(feed.newest())
  found = @record_calm(feed, history)
  if @ramp is some(ramp) {
    match ramp.outcome(feed, is_calm: found is not none) {
      :undecided => return none
      :corner => return ramp.ending
      :peak => @ramp = none
    }
  }

  @end_or_wait(try found, feed)
}

// Returns the ending that a ramp is holding back.
pub fn Excursion.waiting_ending(self) -> Ending? { @ramp?.ending }

// Returns the last lull that looks like baseline.
pub fn Excursion.likely_baseline(self, feed: Feed) -> Lull? {
  before = try @before
  @lulls.last_where(lull => lull.looks_like_baseline(feed, before))
}

fn Excursion.record_point(edit self, point: Point) {
  if point.is_clipped { @calm_from = point.number + 1 }
  if @before is some(before) { @farthest = max(@farthest, before.height(point).abs()) }
  for edit lull in @lulls {
    lull.farthest = max(lull.farthest, lull.trend.height(point).abs())
  }
}

// Brings the lulls up to date with the latest points, and returns those if the signal has settled.
fn Excursion.record_calm(edit self, feed: Feed, history: History) -> Calm? {
  length = feed.count - @calm_from
  if length < short_calm or not feed.gauge.is_ready() or not feed.is_curve(short_calm) {
    return none
  }

  before = @before else return Calm { size: try find_first_calm(feed, length), landing: :unseen }
  start = @reopen_lull(feed.count - short_calm)
  if @find_return(feed, history, before) is some(found) { return found }

  lull = find_lull(feed, start, before)
  if @lulls.size == lulls_kept { @lulls.remove(0) }
  @lulls.push(lull)
  size = if lull.is_plain_shift(feed, before) {
    straight_calm - margin
  } else {
    try find_long_calm(feed, length)
  }

  Calm { size, landing: :elsewhere }
}

// Returns where the lull began that has been calm since point `start`. If the last one reaches well
// past there, it's still going on, and is taken off the list. One that ended a little before may be
// too, if noise broke it off, but it's kept in case that was a corner.
fn Excursion.reopen_lull(edit self, start: Int) -> Int {
  last = @lulls.last() else return start
  if last.end <= start - short_calm { return start }
  if last.end > start + margin { @lulls.pop() }
  last.start
}

// Returns none unless the latest points are back on the baseline that it left, or on one of its
// lulls.
fn Excursion.find_return(self, feed: Feed, history: History, before: Trend) -> Calm? {
  home = landing.find(before, feed.start(), @farthest, feed.latest(short_calm), feed.noise())
  back = Calm { size: short_calm - margin, landing: :same }
  for lull in reverse @lulls {
    if lull.is_resumed(feed, before, could_be_home: home is not none) {
      return Calm { ..back, lull }
    }
  }

  if home == :same { return back }
  if before.bend != 0.0 and is_joined_to(feed, history.points, feed.start()) { return back }
  Calm { ..back, landing: try home }
}

// The side of an overloaded peak is calm too. So a back has to reach the baseline first, and a
// front has to fall or else go on too long.
fn Excursion.end_or_wait(edit self, calm: Calm, feed: Feed) -> Ending? {
  ending = Ending { calm, end: feed.count }
  is_new = calm.landing is :elsewhere
  found = @find_side(feed, is_new) else return ending
  if found.is_front() {
    @ramp = Ramp { ending, front: found }
    return none
  }

  if not is_new and found.could_be_tail(feed.pending.size, feed.noise()) { return ending }
  @calm_from = found.foot.to_int() else panic("a foot is near its side")
  none
}

// Returns the side that the latest points could be. If their calm `is_new`, the baseline may have
// shifted first, so its peak may stand on a lull.
fn Excursion.find_side(self, feed: Feed, is_new: Bool) -> Side? {
  before = try @before
  var bases: List<Trend> = [before]
  if is_new {
    for lull in @lulls {
      if lull.end < feed.count and lull.is_straight and not lull.is_fading(before) {
        bases.push(lull.trend)
      }
    }
  }

  (latest, noise) = (feed.latest(short_calm), feed.noise())
  bases.filter_map(base => side.find(trend.fit_along(latest, base), base, feed.width, noise)).last()
}

// An ending that has to wait, since its calm may be the front of an overloaded peak.
data Ramp { ending: Ending, front: Side }

type Outcome = undecided | peak | corner

fn Ramp.outcome(self, feed: Feed, is_calm: Bool) -> Outcome {
  newest = feed.newest()
  if @front.has_fallen(newest, feed.width, feed.noise()) { return :peak }
  if is_calm and @front.is_home(newest) { return :peak }

  // A signal that's on the move gets time to show whether it has come home.
  deadline = @front.last_end(feed.width) + if is_calm { 0.0 } else { F64(short_calm) }
  if F64(newest.number) > deadline { :corner } else { :undecided }
}
