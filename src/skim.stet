// Moves the tail under a small peak back to the big one that it belongs to. The tail is only
// proposed, and the claims here hold however it's drawn.
part of cluster

// Whether a peak, as it was divided at its valleys, is small enough to ride on another.
pub spec fn is_small_beside(peak: Peak, parent: Peak, ratio: Int) -> Bool {
  not peak.is_saturated() and parent.height >= ratio * peak.height
}

// Whether the main peaks and their riders are just the `divided` peaks, in order.
pub spec fn is_skimming_of(mains: [Peak], divided: [Peak], ratio: Int) -> Bool {
  last = mains.last() else return divided.is_empty()
  at = divided.size - last.riders.size - 1
  at >= 0
    and is_skimming_of(mains[..mains.size - 1], divided[..at], ratio)
    and stands_for(last, divided[at..], ratio)
}

// Whether a main peak is the first of the `divided` ones, and the rest are its riders. Together
// they have the same samples and area, so one that has no riders is unchanged.
pub spec fn stands_for(main: Peak, divided: [Peak], ratio: Int) -> Bool {
  divided.size == 1 + main.riders.size
    and main.start == divided[0].start
    and main.apex == divided[0].apex
    and main.height == divided[0].height
    and main.flat_top == divided[0].flat_top
    and main.end == divided[divided.size - 1].end
    and area_with_riders(main) == divided.sum(peak => peak.area)
    and every at in 1..divided.size { is_small_beside(divided[at], divided[0], ratio) }
}

// Whether the cluster has the sizes and flags of these samples, which are its own.
pub spec fn is_true_to(found: Cluster, samples: [Count], ceiling: Int) -> Bool {
  is_measured_from(found, samples)
    and every peak in found.peaks { is_flag_right(peak, samples, found.start, ceiling) }
}

// A cluster's samples, which begin at number `first`, with their heights and those smoothed.
data Signal { first: Int, samples: [Count], heights: [Int], levels: [F64], noise: F64 }

// Skims a cluster that's just been divided.
pub fn Cluster.skim(self, samples: [Count], noise: F64, ratio: Ratio, method: Method) -> Cluster {
  proved require has_no_riders(self) and is_true_to(self, samples, method.ceiling)
  claim is_skimming_of(result.peaks, @peaks, ratio) and is_true_to(result, samples, method.ceiling)
  claim result.start == @start and result.end == @end
  claim result.baseline == @baseline and result.area == @area
  claim every at in @start..@end + 1 {
    if has_flag(@peaks, at) { has_flag(result.peaks, at) }
  }

  heights = @baseline.heights(samples)
  levels = outline.smooth(heights, method.smoothing_radius())
  signal = Signal { first: @start, samples, heights, levels, noise }
  prove every index, peak in @peaks {
    has_own_size(peak, heights, @start, index == 0, index == @peaks.size - 1)
  }

  var mains = List<Peak>(), next = 0
  while next < @peaks.size {
    invariant 0 <= next <= @peaks.size and mains.is_empty() == (next == 0)
    invariant is_skimming_of(mains, @peaks[..next], ratio) and have_own_apexes(mains)
    invariant if 0 < next < @peaks.size { mains[mains.size - 1].apex < @peaks[next].apex }
    invariant mains.sum(peak => area_with_riders(peak))
      == @peaks[..next].sum(peak => area_with_riders(peak))
    invariant leads_to(mains, @start, if next == 0 { @start } else { @peaks[next - 1].end })
    invariant every peak in mains {
      @start <= peak.start <= peak.apex <= peak.end <= @end
        and (peak.is_saturated() or (peak.height > 0 and peak.area > 0))
        and are_riders_in_place(peak)
        and is_apex_on_top(peak)
        and is_flag_right(peak, samples, @start, method.ceiling)
    }

    invariant every at, peak in mains {
      has_own_size(peak, heights, @start, at == 0, at == mains.size - 1 and next == @peaks.size)
    }

    invariant every at in @start..@end + 1 {
      if has_flag(@peaks[..next], at) { has_flag(mains, at) }
    }

    main = gather(@peaks[next..], signal, ratio, method)
    size = 1 + main.riders.size
    proof family_is_true(main, self, next, samples, heights, ratio, method.ceiling)
    prove area_with_riders(main) == @peaks[next..next + size].sum(peak => peak.area)
    prove @peaks[next..next + size].sum(peak => area_with_riders(peak))
      == @peaks[next..next + size].sum(peak => peak.area)
    mains.push(main)
    next += size
  }

  Cluster { start: @start, end: @end, baseline: @baseline, area: @area, peaks: mains }
}

// Returns the first of the peaks, carrying as many of the next ones as can ride on it.
fn gather(peaks: [Peak], signal: Signal, ratio: Ratio, method: Method) -> Peak {
  proved require peaks.size > 0 and peaks[0].riders == []
  proved require every at in 1..peaks.size { peaks[at - 1].end <= peaks[at].end }
  claim result.riders.size < peaks.size
    and stands_for(result, peaks[..1 + result.riders.size], ratio)
    and are_riders_in_place(result)
    and (result.is_saturated() or result.area > 0 or result.riders == [])
  claim every rider in result.riders {
    is_above_tail(rider, signal.heights, signal.first)
      and is_unclipped(rider, signal.samples, signal.first, method.ceiling)
  }

  var main = peaks[0]
  small = peaks[1..1 + count_small(peaks[1..], peaks[0], ratio)]
  spans = small.map(peak => peak.span(signal.first))
  parent = main.span(signal.first)
  skims = tail.propose(signal.samples, signal.levels, parent, spans, signal.noise, method)
  for at, proposed in skims {
    invariant main.riders.size == at and at <= small.size

    own = signal.samples[proposed.start..proposed.start + proposed.tail.size]
    if own.any(sample => sample >= method.ceiling) { break }
    if not main.carry(small[at], measure_rider(proposed, signal.heights, signal.first)) { break }
  }

  main
}

// Returns how many peaks come before the first that's saturated, or too high to ride on the parent.
fn count_small(peaks: [Peak], parent: Peak, ratio: Ratio) -> Int {
  claim 0 <= result <= peaks.size
  claim every at in 0..result { is_small_beside(peaks[at], parent, ratio) }
  claim result == peaks.size or not is_small_beside(peaks[result], parent, ratio)

  peaks.find_where(peak => peak.is_saturated() or parent.height < ratio * peak.height)
    else peaks.size
}

// The cluster begins at sample number `first`.
fn Peak.span(self, first: Int) -> Span {
  Span { start: @start - first, apex: @apex - first, end: @end - first }
}

fn measure_rider(proposed: Skim, heights: [Int], first: Int) -> Rider {
  claim is_above_tail(result, heights, first)
  claim result.start == first + proposed.start and result.tail == proposed.tail

  (start, size) = (proposed.start, proposed.tail.size)
  own = heights[start..start + size]
  rises = List.filled_by(size, at => own[at] - proposed.tail[at])
  apex = raise_apex(rises, proposed.apex - start)
  Rider {
    start: first + start,
    apex: first + start + apex,
    end: first + start + size - 1,
    height: rises[apex],
    area: own.sum() - proposed.tail.sum(),
    tail: proposed.tail,
  }
}

// Takes on the next peak as this rider, and gets the rest of its area. Returns false, and changes
// nothing, if the rider doesn't fit or one of the two would have nothing.
fn Peak.carry(edit self, next: Peak, take rider: Rider) -> Bool {
  after = @riders.last()?.end else @apex
  area = @area + next.area - rider.area
  if rider.start <= after or rider.end >= next.end { return false }
  if rider.height <= 0 or rider.area <= 0 or (area <= 0 and not @is_saturated()) { return false }

  @end = next.end
  @area = area
  @riders.push(rider)
  true
}
