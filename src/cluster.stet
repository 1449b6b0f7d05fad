// Measures a cluster of touching peaks, and divides its area among them, all in whole counts.
// Positions here are sample numbers, which start from 0 in each run.
part skim, proofs/skim

import ./method { Count, Method, Ratio }
import ./outline
import ./tail { Skim, Span }

// A parabola under some samples. `from` and `to` are its levels at the first and the last of them,
// and `sag` is how far its middle is below the straight line between those.
pub data Baseline { from: Count, to: Count, sag: Int = 0 }

// The level under sample `at` of `size`, to the nearest count. A tie goes to the even rise.
pub spec fn level_under(baseline: Baseline, at: Int, size: Int) -> Int {
  if size <= 1 { return baseline.from }
  (rise, scale) = (scaled_rise(baseline, at, size - 1), (size - 1) * (size - 1))
  (whole, rest) = (rise.floor_div(scale), rise.floor_mod(scale))
  rounds_up = 2 * rest > scale or (2 * rest == scale and whole % 2 != 0)
  baseline.from + whole + if rounds_up { 1 } else { 0 }
}

// How far the true parabola has risen at sample `at`, times the square of the `last` one's index.
pub spec fn scaled_rise(baseline: Baseline, at: Int, last: Int) -> Int {
  (baseline.to - baseline.from) * at * last - 4 * baseline.sag * at * (last - at)
}

// How far each sample is above the baseline.
pub spec fn heights_above(baseline: Baseline, samples: [Count]) -> [Int] {
  range_list(0, samples.size).map(at => samples[at] - level_under(baseline, at, samples.size))
}

pub fn Baseline.level(self, at: Int, size: Int) -> Int {
  require 0 <= at < size
  claim result == level_under(self, at, size)

  // It's never more than half a count from the true parabola.
  claim 2 * ((result - @from) * (size - 1) * (size - 1) - scaled_rise(self, at, size - 1)).abs()
    <= (size - 1) * (size - 1)

  if size == 1 { return @from }
  last = size - 1
  chord = (@to - @from) * last - 4 * @sag * (last - at)
  @from + (chord.mul_div(at, last * last, :half_even) else panic("at is less than size"))
}

pub fn Baseline.heights(self, samples: [Count]) -> List<Int> {
  claim result == heights_above(self, samples)

  List.filled_by(samples.size, at => samples[at] - @level(at, samples.size))
}

// Where a cluster is to be divided, as indexes into its samples. There's a valley between each apex
// and the next.
pub data Outline { apexes: List<Int>, valleys: List<Int> } where apexes.size == valleys.size + 1

// A peak includes its `end`. The sample at a valley ends one peak and starts the next.
pub data Peak {
  start: Int,
  apex: Int,
  end: Int,
  height: Int,
  area: Int,  // without its riders'
  flat_top: FlatTop? = none,
  riders: List<Rider> = [],
}

// A peak's first and last samples at the ceiling. Its true apex may be anywhere between them.
pub data FlatTop { first: Int, last: Int }

pub fn Peak.is_saturated(self) -> Bool { @flat_top is not none }

// A small peak that's been skimmed off a big one's tail. `tail` has that tail's height above the
// baseline at each of its samples, and it has only what stands above that.
pub data Rider { start: Int, apex: Int, end: Int, height: Int, area: Int, tail: List<Size> }

pub fn Rider.as_peak(self) -> Peak {
  Peak { start: @start, apex: @apex, end: @end, height: @height, area: @area }
}

pub spec fn area_with_riders(peak: Peak) -> Int { peak.area + peak.riders.sum(rider => rider.area) }

pub spec fn count_with_riders(peaks: [Peak]) -> Int { peaks.sum(peak => 1 + peak.riders.size) }

pub type Cluster {
  pub readonly start: Int,
  pub readonly end: Int,
  pub readonly baseline: Baseline,
  pub readonly area: Int,
  pub readonly peaks: List<Peak>,  // the main ones
}
  // The areas of divided peaks add up exactly to their cluster's area.
  claim @peaks.sum(peak => area_with_riders(peak)) == @area
  // The peaks cover the cluster, with no gap and no overlap.
  claim @peaks.size > 0 and @peaks[0].start == @start and @peaks[@peaks.size - 1].end == @end
  claim every at in 1..@peaks.size { @peaks[at].start == @peaks[at - 1].end }
  claim every peak in @peaks { @start <= peak.start <= peak.apex <= peak.end <= @end }
  // No peak is reported twice.
  claim have_own_apexes(@peaks)
  // There's something in every peak. A saturated one is kept even if nothing was recorded of it.
  claim every peak in @peaks { peak.is_saturated() or (peak.height > 0 and peak.area > 0) }
  claim every peak in @peaks { are_riders_in_place(peak) and is_apex_on_top(peak) }

pub spec fn have_own_apexes(peaks: [Peak]) -> Bool {
  every at in 1..peaks.size { peaks[at - 1].apex < peaks[at].apex }
}

// Whether a saturated peak's apex is on its flat top.
pub spec fn is_apex_on_top(peak: Peak) -> Bool {
  if peak.flat_top is some(top) { top.first <= peak.apex <= top.last }
}

// Whether a peak's riders lie between its apex and its end, share no sample, and have something.
pub spec fn are_riders_in_place(peak: Peak) -> Bool {
  (every rider in peak.riders {
    peak.apex < rider.start <= rider.apex <= rider.end < peak.end
      and rider.height > 0
      and rider.area > 0
  }) and every at in 1..peak.riders.size { peak.riders[at - 1].end < peak.riders[at].start }
}

pub spec fn has_no_riders(found: Cluster) -> Bool {
  every peak in found.peaks { peak.riders == [] }
}

// Whether sample number `at` is part of a peak that's flagged as saturated.
pub spec fn has_flag(peaks: [Peak], at: Int) -> Bool {
  any peak in peaks { peak.is_saturated() and peak.start <= at <= peak.end }
}

// Whether the peak is flagged just if it hit the ceiling, which none of its riders did, and has the
// whole of its flat top. `samples` begin at number `first`.
pub spec fn is_flag_right(peak: Peak, samples: [Count], first: Int, ceiling: Int) -> Bool {
  first <= peak.start
    and peak.end < first + samples.size
    and (every rider in peak.riders { is_unclipped(rider, samples, first, ceiling) })
    and peak.is_saturated()
      == (any at in peak.start - first..peak.end - first + 1 { samples[at] >= ceiling })
    and if peak.flat_top is some(top) {
      peak.start <= top.first <= top.last <= peak.end
        and samples[top.first - first] >= ceiling
        and samples[top.last - first] >= ceiling
        and every at in peak.start - first..peak.end - first + 1 {
          if samples[at] >= ceiling { top.first <= first + at <= top.last }
        }
    }
}

pub spec fn is_unclipped(rider: Rider, samples: [Count], first: Int, ceiling: Int) -> Bool {
  first <= rider.start
    and rider.end < first + samples.size
    and every at in rider.start - first..rider.end - first + 1 { samples[at] < ceiling }
}

// Whether the peak has its own height and area, and no part of a neighbor's. `heights` begin at
// number `first`. Of the sample at a valley, the earlier peak has half, rounded toward zero, and
// the later one has the rest.
pub spec fn has_own_size(
  peak: Peak,
  heights: [Int],
  first: Int,
  is_first: Bool,
  is_last: Bool,
) -> Bool {
  (start, apex, end) = (peak.start - first, peak.apex - first, peak.end - first)
  if not (0 <= start <= apex <= end < heights.size) { return false }

  to_earlier = if is_first { 0 } else { heights[start] / 2 }
  to_later = if is_last { 0 } else { heights[end] - heights[end] / 2 }
  peak.height == heights[apex]
    and area_with_riders(peak) == heights[start..end + 1].sum() - to_earlier - to_later
    and every rider in peak.riders { is_above_tail(rider, heights, first) }
}

// Whether the rider has just what stands above its tail. `heights` begin at number `first`.
pub spec fn is_above_tail(rider: Rider, heights: [Int], first: Int) -> Bool {
  (start, apex, end) = (rider.start - first, rider.apex - first, rider.end - first)
  0 <= start <= apex <= end < heights.size
    and rider.tail.size == end - start + 1
    and rider.height == heights[apex] - rider.tail[apex - start]
    and rider.area == heights[start..end + 1].sum() - rider.tail.sum()
}

// Whether the cluster's area, and each peak's height and area, are those of these samples.
pub spec fn is_measured_from(found: Cluster, samples: [Count]) -> Bool {
  opaque
  heights = heights_above(found.baseline, samples)
  found.area == heights.sum() and every index, peak in found.peaks {
    has_own_size(peak, heights, found.start, index == 0, index == found.peaks.size - 1)
  }
}

// Measures a cluster whose samples begin at number `first`, or returns none if there's nothing in
// it. The outline is that of the smoothed signal, so the samples may not bear it out.
pub fn divide(
  samples: [Count],
  first: Int,
  baseline: Baseline,
  outline: Outline,
  ceiling: Count,
) -> Cluster? {
  claim if result is none {
    heights_above(baseline, samples).sum() <= 0 and every sample in samples { sample < ceiling }
  }

  claim if result is some(found) {
    found.start == first
      and found.end == first + samples.size - 1
      and found.baseline == baseline
      and is_measured_from(found, samples)
      and has_no_riders(found)
      and (every peak in found.peaks { is_flag_right(peak, samples, first, ceiling) })
      and every at, sample in samples {
        if sample >= ceiling { has_flag(found.peaks, first + at) }
      }
  }

  heights = baseline.heights(samples)
  profile = Profile { first, samples, heights, ceiling }
  var peaks = List<Peak>(), start = 0
  for index, apex in outline.apexes {
    invariant peaks.is_empty() == (index == 0)
    invariant if index == outline.apexes.size { start == samples.size - 1 }
    invariant is_division(peaks, profile, start, index == outline.apexes.size)

    is_last = index == outline.valleys.size
    end = if is_last { samples.size - 1 } else { outline.valleys[index] }
    next = profile.measure(Span { start, apex, end }, index == 0, is_last)
    add_peak(edit peaks, next, proof_only(profile), proof_only(is_last))
    start = end
  }

  if peaks[0].is_empty() { return none }
  Cluster { start: first, end: first + samples.size - 1, baseline, area: heights.sum(), peaks }
}

// A cluster's samples, which begin at number `first`, and their heights above its baseline.
data Profile { first: Int, samples: [Count], heights: [Int], ceiling: Count }

// Measures the peak that's outlined by a span of the samples. Neighbors take half each of their
// valley's sample, and the later one gets an odd count.
fn Profile.measure(self, span: Span, is_first: Bool, is_last: Bool) -> Peak {
  claim is_part_of(result, self, is_first, is_last)
  claim result.start == @first + span.start and result.end == @first + span.end

  Span { start, apex: top, end } = span
  if not (start <= top <= end) { panic("an apex lies between its valleys") }
  flat_top = find_flat_top(@samples[start..end + 1], @first + start, @ceiling)
  apex = @pick_apex(span, flat_top)

  to_earlier = if is_first { 0 } else { @heights[start] / 2 }
  share_of_end = if is_last { @heights[end] } else { @heights[end] / 2 }
  Peak {
    start: @first + start,
    apex: @first + apex,
    end: @first + end,
    height: @heights[apex],
    area: @heights[start..end].sum() - to_earlier + share_of_end,
    flat_top,
  }
}

// The heights along a flat top show only the baseline's slope, so its middle is the best guess.
fn Profile.pick_apex(self, span: Span, flat_top: FlatTop?) -> Int {
  if flat_top is some(flat) { return flat.first - @first + (flat.last - flat.first) / 2 }
  span.start + raise_apex(@heights[span.start..span.end + 1], span.apex - span.start)
}

// Returns `top`, or the highest sample if that one isn't above the baseline.
fn raise_apex(heights: [Int], top: Int) -> Int {
  if heights[top] > 0 { return top }
  heights.find_max_by(height => height) else panic("a peak has a sample")
}

// The samples begin at number `first`.
fn find_flat_top(samples: [Count], first: Int, ceiling: Count) -> FlatTop? {
  from = try samples.find_where(sample => sample >= ceiling)
  to = samples.find_last_where(sample => sample >= ceiling) else panic("there's a first")
  FlatTop { first: first + from, last: first + to }
}

// Adds the next peak, and joins it to as many of those before it as belong together with it.
fn add_peak(
  edit peaks: List<Peak>,
  take peak: Peak,
  profile: ProofOnly<Profile>,
  is_last: ProofOnly<Bool>,
) {
  proved require can_follow(peak, peaks, profile, is_last)
  claim not peaks.is_empty() and is_division(peaks, profile, old peak.end - profile.first, is_last)

  while peaks.last() is some(earlier) and belong_together(earlier, peak) {
    invariant can_follow(peak, peaks, profile, is_last) and peak.end == old peak.end

    peak = join(earlier, peak)
    peaks.pop()
  }

  peaks.push(peak)
}

fn Peak.is_empty(self) -> Bool { not @is_saturated() and @area <= 0 }

// Neighbors have the same apex if the sample at their valley is the top of both.
fn belong_together(earlier: Peak, later: Peak) -> Bool {
  earlier.is_empty() or later.is_empty() or earlier.apex == later.apex
}

// Makes one peak of two neighbors that belong together.
fn join(earlier: Peak, later: Peak) -> Peak {
  Peak { apex, height, .. } = if earlier.is_empty() { later } else { earlier }
  flat_top = if earlier.flat_top is some(early) and later.flat_top is some(late) {
    FlatTop { first: early.first, last: late.last }
  } else {
    earlier.flat_top else later.flat_top
  }

  area = earlier.area + later.area
  Peak { start: earlier.start, apex, end: later.end, height, area, flat_top }
}

// Whether the peaks divide the profile as far as index `end`, which is a valley unless they're its
// whole.
spec fn is_division(peaks: [Peak], profile: Profile, end: Int, is_whole: Bool) -> Bool {
  Profile { first, samples, heights, ceiling } = profile
  if heights.size != samples.size { return false }
  if peaks.is_empty() { return end == 0 }
  if not (0 <= end < heights.size) { return false }

  share_of_end = if is_whole { heights[end] } else { heights[end] / 2 }
  peaks.sum(peak => area_with_riders(peak)) == heights[..end].sum() + share_of_end
    and leads_to(peaks, first, first + end)
    and have_own_apexes(peaks)
    and (every at in 0..end + 1 {
      if samples[at] >= ceiling { has_flag(peaks, first + at) }
    })
    and every at, peak in peaks {
      is_part_of(peak, profile, at == 0, is_whole and at == peaks.size - 1)
        and (peaks.size == 1 or not peak.is_empty())
    }
}

spec fn can_follow(next: Peak, peaks: [Peak], profile: Profile, is_last: Bool) -> Bool {
  is_division(peaks, profile, next.start - profile.first, false)
    and is_part_of(next, profile, peaks.is_empty(), is_last)
}

// Whether a peak with no riders has the size, flag and apex of its own part of the profile.
spec fn is_part_of(peak: Peak, profile: Profile, is_first: Bool, is_last: Bool) -> Bool {
  peak.riders == []
    and has_own_size(peak, profile.heights, profile.first, is_first, is_last)
    and is_flag_right(peak, profile.samples, profile.first, profile.ceiling)
    and has_apex(peak)
}

// Whether the peaks cover `from` to `to`, each starting where the last one ends.
spec fn leads_to(peaks: [Peak], from: Int, to: Int) -> Bool {
  last = peaks.last() else return from == to
  peaks[0].start == from
    and last.end == to
    and (every at in 1..peaks.size { peaks[at].start == peaks[at - 1].end })
}

spec fn has_apex(peak: Peak) -> Bool {
  is_apex_on_top(peak) and (peak.is_saturated() or peak.area <= 0 or peak.height > 0)
}
