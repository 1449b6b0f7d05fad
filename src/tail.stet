// Draws a big peak's tail under the small peaks that follow it. It works on a cluster's smoothed
// heights, and positions are indexes into those. It only proposes, and the cluster then measures.
//
// The numbers here were chosen on made-up runs, like those in subjects/skimming.tests.
import ./hull { above_hull }
import ./method { Count, Method }
import ./noise { least_height }
import ./outline

// A peak, or the samples around one. It includes its `end`.
pub data Span { start: Int, apex: Int, end: Int }

// Where a rider stands, and the tail under each of its samples.
pub data Skim { start: Int, apex: Int, tail: List<Size> }

// Returns a skim for each of the peaks next after a parent, until one has nothing above its tail.
// Each peak must be lower than the parent, and unsaturated.
pub fn propose(
  samples: [Count],
  levels: [F64],
  parent: Span,
  peaks: [Span],
  noise: F64,
  method: Method,
) -> List<Skim> {
  if peaks.is_empty() or not has_tail(levels, parent, noise) { return [] }

  // A flat top hides the apex, so the tail is followed from where it leaves the ceiling.
  flat = samples[parent.apex..parent.end + 1].find_last_where(sample => sample >= method.ceiling)
  find_skims(levels, parent.apex + (flat else 0), peaks, noise, method)
}

// Whether a peak's back is longer than its front. They're compared well above its valleys, where a
// neighbor adds little. The apex is only the nearest sample, so a bell's sides may differ by one.
fn has_tail(levels: [F64], peak: Span, noise: F64) -> Bool {
  valley = max(max(levels[peak.start], levels[peak.end]), least_height(noise))
  bar = min(2.0 * valley, valley + (levels[peak.apex] - valley) / 3.0)
  front = levels[peak.start..peak.apex].count(level => level > bar)
  back = levels[peak.apex + 1..peak.end + 1].count(level => level > bar)
  10 * (back - 1) > 11 * front
}

// A tail that falls from `summit`, at `origin`. It's followed by its logarithm, for which every
// level is raised by `lift`.
data Tail { levels: [F64], origin: Int, summit: F64, lift: F64, width: Int }

fn find_skims(levels: [F64], origin: Int, peaks: [Span], noise: F64, method: Method) -> List<Skim> {
  tail = follow(levels, origin, peaks, noise, method)

  // The parent's top is no guide to its tail, so no rider starts until halfway down to the valley.
  halfway = (tail.summit + levels[peaks[0].start]) / 2.0
  foot =
    origin + 1 + (levels[origin + 1..peaks[0].start + 1].find_where(it => it <= halfway) else 0)
  windows = List.filled_by(peaks.size, at => {
    tail.surround(peaks[at], if at == 0 { foot } else { peaks[at - 1].apex })
  })

  var skims = List<Skim>(), from = 0
  for to in 1..=peaks.size {
    // The tail doesn't show between riders that touch, so it's drawn under them all at once.
    if to < peaks.size and windows[to].start <= windows[to - 1].end { continue }
    skims.append(tail.skim(peaks[from..to], windows[from..to], foot))
    if skims.size < to { break }
    from = to
  }

  skims
}

fn follow(levels: [F64], origin: Int, peaks: [Span], noise: F64, method: Method) -> Tail {
  highest = levels[origin..peaks[peaks.size - 1].end + 1].max() else panic("a peak has a sample")
  summit = max(highest, noise) + 1.0

  // The scout takes the end of a tail for baseline, once its bend is lost in the noise. That takes
  // more off a slower tail, whose logarithm would then plunge, so the lift puts it back.
  valley = peaks[0].start
  fall = (summit / max(levels[valley], noise)).ln()
  slowness = F64(valley - origin) / F64(method.bunch_size()) / fall
  lift = min(noise * (0.5 + max(slowness - 2.5, 0.0).powi(2) / 6.0), summit)
  Tail { levels, origin, summit, lift, width: method.width }
}

// Returns how far a level is below the summit, as a logarithm. That's always above zero.
fn Tail.depth_of(self, level: F64) -> F64 { ((@summit + @lift) / (max(level, 0.0) + @lift)).ln() }

fn Tail.level_of(self, depth: F64) -> F64 { max((@summit + @lift) * (-depth).exp() - @lift, 0.0) }

// Returns how much deeper it got at each of the `size` samples that lead to `at`.
fn Tail.pace_before(self, at: Int, size: Int) -> F64 {
  earlier = max(at - size, @origin)
  (@depth_of(@levels[at]) - @depth_of(@levels[earlier])) / F64(at - earlier)
}

// Returns the tail's level at each sample from `start` to `wanted`, or to `last` if that's sooner.
fn Tail.draw(self, start: Int, wanted: Int, last: Int) -> List<F64> {
  end = min(wanted, last)
  var depths = @levels[start..end + 1].map(level => @depth_of(level))

  // What shows at the end may be the front of the next peak, or the rider's own tail. So the tail
  // goes on falling as it did, unless it was slowing and there's nothing else in the way.
  pace = @pace_before(start, @width)
  if last < wanted or @pace_before(start, @width / 2) >= 0.99 * pace {
    onward = min(depths[0] + pace * F64(end - start), @depth_of(0.0))
    depths[end - start] = max(depths[end - start], onward)
  }

  // A slow tail after a sharp drop is a plain exponential, whose logarithm is a straight line.
  distances = List.filled_by(depths.size, at => F64(start + at - @origin))
  if depths[end - start] / distances[end - start] < depths[0] / distances[0] {
    bumps = above_hull(depths.map(depth => -depth))
    return List.filled_by(depths.size, at => @level_of(depths[at] + bumps[at]))
  }

  // Any other still bends as its peak did. At x from the apex, a bell's depth is x² / a, and a
  // tail's is near x² / (a + b × x). So it's x² / depth that's straight, with each rider a bump.
  spreads = List.filled_by(depths.size, at => distances[at].powi(2) / depths[at])
  bumps = above_hull(spreads)
  List.filled_by(depths.size, at => @level_of(distances[at].powi(2) / (spreads[at] - bumps[at])))
}

// Returns how far the signal is above a tail that was drawn from `start`.
fn Tail.above(self, start: Int, drawn: [F64]) -> List<F64> {
  List.filled_by(drawn.size, at => @levels[start + at] - drawn[at])
}

// Returns a window just wide enough for a rider, since a tail is drawn best over a short way. It
// looks no farther than from `first` to the peak's end, though the window may reach beyond those.
fn Tail.surround(self, peak: Span, first: Int) -> Span {
  var window = Span { start: peak.apex - 3 * @width, apex: peak.apex, end: peak.apex + 3 * @width }
  for _ in 0..3 {
    start = max(window.start, first)
    rises = @above(start, @draw(start, window.end, peak.end))
    own = max(peak.start - start, 0)
    top = own + (rises[own..].find_max_by(rise => rise) else panic("a window has its apex"))

    // A rider may have a tail too, so it's given more room behind. A front that's longer than its
    // back is only a misfit, which would grow with the window.
    back = descend(rises[top..], rises[top] / 10.0)
    front = min(descend(rises[..top + 1].reversed(), rises[top] / 10.0), max(back, @width))
    apex = start + top
    window = Span { start: apex - (8 * front).ceil_div(5), apex, end: apex + 2 * back }
  }

  window
}

// Skims peaks whose windows overlap, until one has nothing. None starts before `first`.
fn Tail.skim(self, peaks: [Span], windows: [Span], first: Int) -> List<Skim> {
  start = max(windows[0].start, first)
  drawn = @draw(start, windows[windows.size - 1].end, peaks[peaks.size - 1].end)
  rises = @above(start, drawn)

  var skims = List<Skim>(), free = 0
  for at, peak in peaks {
    top = windows[at].apex - start
    foot = rises[top] / 1000.0
    to = top + descend(rises[top..min(peak.end - start + 1, rises.size)], foot)
    if to == top { break }
    from = free + (rises[free..top].find_last_where(rise => rise <= foot) else 0)
    skims.push(Skim {
      start: start + from,
      apex: start + from + outline.find_apex(rises[from..to]),
      tail: drawn[from..to].map(level => whole_counts(level)),
    })

    free = to
  }

  skims
}

// Returns where a flank that's listed from the top first comes down to `level`, or else its lowest.
fn descend(flank: [F64], level: F64) -> Int {
  flank.find_where(rise => rise <= level)
    else flank.find_min_by(rise => rise)
    else panic("a flank has a top")
}

fn whole_counts(level: F64) -> Size {
  Size(level.round().to_int() else panic("a tail is on the scale of a count"))
}
