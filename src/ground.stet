// Remembers the straight baseline that lies under a tail. The scout takes the end of a tail for
// baseline once it's calm, and so learns a slope that the drift doesn't have. The next peak has to
// be judged by what's underneath. Positions here are those of points, and `width` is in points.
import ./calm { short_calm }
import ./doubt { Doubt }
import ./feed { Feed }
import ./noise { least_height }
import ./outline
import ./passage { Passage }
import ./trend { Point, Trend }

// After this many points, a tail has ended and the scout has forgotten it.
const lifetime = 128.0

// These describe the end of a tail, in multiples of the noise. A fall is from one point to the
// next, and a lift is a height above the ground. Less than the least of either may be noise.
const least_fall = 0.15
const most_fall = 4.0
const least_lift = 4.0
const most_lift = 30.0

// A foot is a single point, so it may be off the ground by this many times the noise.
const foot_error = 3.0

// How many widths the slowest tail takes to fall to a third. This is README.md's limit.
const slowest_tail = 1.5

// Only a peak that's over this many times the noise is measured from the ground, since a lower one
// could owe much of its height to the lift.
const lowest_peak = 100.0

// A tail that was `height` above the ground at `center`, and falling by `fall` at each point.
data Fade { center: F64, height: F64 = 0.0, fall: F64 = 0.0 }

fn Fade.height_at(self, position: F64) -> F64 {
  if @height <= 0.0 { return 0.0 }
  drop = @fall * (position - @center)
  if drop < 0.0 { @height - drop } else { @height * (-drop / @height).exp() }
}

pub type Ground {
  line: Trend,                     // whose center is where it was last seen
  is_sure: Bool = false,           // whether it was on its old course there
  since: F64,                      // where its course began
  fade: Fade,                      // what was left of the last peak
  may_have_stepped: Bool = false,  // under that peak
}

// How far the baseline may have shifted in an excursion, and the ground to remember after it.
pub data Survey { doubt: Doubt? = none, ground: Ground? = none }

// Looks at the excursion that's pending in the feed, which left the baseline `before`. If that was
// a tail on the `earlier` ground, this goes by what was under it.
pub fn survey(earlier: Ground?, before: Trend?, has_moved: Bool, feed: Feed) -> Survey {
  baseline = before else return Survey {}
  (foot, latest, noise) = (feed.pending[0], feed.latest(short_calm), feed.noise())
  under = earlier?.follow_to(foot, noise) else Ground(baseline)
  known = if under.is_sure { under.line } else { baseline }
  unsure = doubt.find(known, foot.number, latest, has_moved, noise)
  Survey { doubt: unsure, ground: under.after(latest, unsure is not none, feed.width, noise) }
}

// Returns none unless the excursion left the ground and came back to it.
pub fn Survey.firm_ground(self) -> Ground? {
  under = try @ground
  if under.is_sure and @doubt is none { under } else { none }
}

fn Ground.new(baseline: Trend) -> Ground {
  center = baseline.center
  Ground { line: Trend { ..baseline, bend: 0.0, twist: 0.0 }, since: center, fade: Fade { center } }
}

// Follows it to the next peak's foot, or returns none if the last peak is long over. If the foot is
// off its course and no step explains that, its slope was wrong.
fn Ground.follow_to(self, foot: Point, noise: F64) -> Ground? {
  center = F64(foot.number)
  if center - @fade.center > lifetime { return none }

  level = foot.level - @fade.height_at(center)
  gap = level - @line.level_at(center)
  is_sure = gap.abs() <= (foot_error + least_fall * (center - @line.center)) * noise
  since = if is_sure { @since } else if @may_have_stepped { center } else { @line.center }
  slope = @line.slope + if since < center { gap / (center - since) } else { 0.0 }
  Ground { ..self, line: Trend { ..@line, center, level, slope }, is_sure, since }
}

// Returns what's to be remembered once a peak has ended with the `latest` points. That's none
// unless they're the end of a tail, or run along a ground that's sure.
fn Ground.after(self, latest: [Point], is_in_doubt: Bool, width: F64, noise: F64) -> Ground? {
  recent = trend.fit(latest)
  fall = @line.slope - recent.slope
  least = if @is_sure { -least_fall } else { least_fall }
  if not (least * noise < fall < most_fall * noise) { return none }

  // More height than the slowest tail would have is a step.
  height = min(recent.level - @line.level_at(recent.center), slowest_tail * width * fall)
  fade = Fade { center: recent.center, height, fall }
  Ground { ..self, fade, may_have_stepped: is_in_doubt }
}

// Adds a peak's passage once it's corrected, in an excursion that left the ground and came back to
// it. Its baseline was `drawn` from tail to tail, which can take several percent from a small peak.
pub fn Ground.bear(
  self,
  edit passages: List<Passage>,
  drawn: Passage,
  points: [Point],
  noise: F64,
) {
  (early, late) = @lifts(drawn.baseline, points)
  if max(early.abs(), late) <= least_lift * noise { return passages.push(drawn) }

  // The clusters stay apart, though a tail may join them above the ground.
  for part in points.chunks_by(point => drawn.baseline.height(point) > 0.0) {
    end = part[part.size - 1].number + 1
    if drawn.baseline.height(part[0]) <= 0.0 {
      passages.push(passage.quiet(end, drawn.baseline))
    } else {
      passages.push(@bear_cluster(Passage { ..drawn, end }, part, noise))
    }
  }
}

// Only a lone peak is measured from the ground, since one that touches another would gain its tail.
// So would one that starts high on a tail, and its area is in doubt either way.
fn Ground.bear_cluster(self, drawn: Passage, points: [Point], noise: F64) -> Passage {
  (early, late) = @lifts(drawn.baseline, points)
  if early.abs() > most_lift * noise {
    return Passage { ..drawn, evidence: :high_tail((early + late).abs() / 2.0) }
  }

  heights = points.map(point => @line.height(point))
  is_cut_off = late > least_lift * noise
    and heights.any(height => height > lowest_peak * noise)
    and outline.trace_outline(heights, least_height(noise)).valleys.is_empty()
  if is_cut_off { Passage { ..drawn, baseline: @line } } else { drawn }
}

// Returns how far a baseline is above the ground at the first and the last of these points.
fn Ground.lifts(self, baseline: Trend, points: [Point]) -> (F64, F64) {
  (first, last) = (points[0], points[points.size - 1])
  (@line.height(first) - baseline.height(first), @line.height(last) - baseline.height(last))
}
