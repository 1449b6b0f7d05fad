// Moves the tail under a small peak back to the big one that it belongs to. The tail is only
// proposed, and the claims here hold however it's drawn.
part of cluster

// Whether a peak, as it was divided at its valleys, is small enough to ride on another.
pub spec fn is_small_beside(peak: Peak, parent: Peak, ratio: Int) -> Bool {
  not peak.is_saturated and parent.height >= ratio * peak.height
}

// Whether the main peaks and their riders are just the `divided` peaks, in order.
pub spec fn is_skimming_of(mains: [Peak], divided: [Peak], ratio: Int) -> Bool {
  last = mains.last() else return divided.is_empty()
  at = divided.size - last.riders.size - 1
  at >= 0
    and is_skimming_of(mains[..mains.size - 1], divided[..at], ratio)
    and stands_for(last, divided[at..], ratio)
}

// Whether a main peak is the first of the `divided` ones, and the rest are its riders. Together
// they have the same samples and area, so one that has no riders is unchanged.
pub spec fn stands_for(main: Peak, divided: [Peak], ratio: Int) -> Bool {
  divided.size == 1 + main.riders.size
    and main.start == divided[0].start
    and main.apex == divided[0].apex
    and main.height == divided[0].height
    and main.is_saturated == divided[0].is_saturated
    and main.end == divided[divided.size - 1].end
    and area_with_riders(main) == divided.sum(peak => peak.area)
    and every at in 1..divided.size { is_small_beside(divided[at], divided[0], ratio) }
}

// Skims a cluster that's just been divided. `samples` are its own.
pub fn Cluster.skim(self, samples: [Count], noise: F64, ratio: Ratio, method: Method) -> Cluster {
  claim is_skimming_of(result.peaks, @peaks, ratio)
  claim result.start == @start and result.end == @end
  claim result.baseline == @baseline and result.area == @area

  heights = @baseline.heights(samples)
  levels = outline.smooth(heights, method.bunch_size() / 2)
  var mains = List<Peak>(), next = 0
  while next < @peaks.size {
    var parent = @peaks[next]
    next += 1
    small = @peaks[next..next + count_small(@peaks[next..], parent, ratio)]
    skims = tail.propose(
      samples,
      levels,
      parent.span(@start),
      small.map(peak => peak.span(@start)),
      noise,
      method,
    )
    for index, proposed in skims {
      rider = measure_rider(proposed, heights, @start)
      is_clipped = samples[rider.start - @start..rider.end - @start + 1].any(
        sample => sample >= method.ceiling
      )
      if is_clipped or not parent.carry(small[index], rider) { break }
      next += 1
    }

    mains.push(parent)
  }

  Cluster { start: @start, end: @end, baseline: @baseline, area: @area, peaks: mains }
}

// Returns how many peaks come before the first that's saturated, or too high to ride on the parent.
fn count_small(peaks: [Peak], parent: Peak, ratio: Ratio) -> Int {
  claim 0 <= result <= peaks.size
  claim every at in 0..result { is_small_beside(peaks[at], parent, ratio) }
  claim result == peaks.size or not is_small_beside(peaks[result], parent, ratio)

  peaks.find_where(peak => peak.is_saturated or parent.height < ratio * peak.height) else peaks.size
}

// The cluster begins at sample number `first`.
fn Peak.span(self, first: Int) -> Span {
  Span { start: @start - first, apex: @apex - first, end: @end - first }
}

fn measure_rider(proposed: Skim, heights: [Int], first: Int) -> Rider {
  claim is_above_tail(result, heights, first)

  (start, size) = (proposed.start, proposed.tail.size)
  own = heights[start..start + size]
  rises = List.filled_by(size, at => own[at] - proposed.tail[at])
  apex = raise_apex(rises, proposed.apex - start)
  Rider {
    start: first + start,
    apex: first + start + apex,
    end: first + start + size - 1,
    height: rises[apex],
    area: own.sum() - proposed.tail.sum(),
    tail: proposed.tail,
  }
}

// Takes on the next peak as this rider, and gets the rest of its area. Returns false, and changes
// nothing, if the rider doesn't fit or one of the two would have nothing.
fn Peak.carry(edit self, next: Peak, take rider: Rider) -> Bool {
  after = @riders.last()?.end else @apex
  area = @area + next.area - rider.area
  if rider.start <= after or rider.end >= next.end { return false }
  if rider.height <= 0 or rider.area <= 0 or (area <= 0 and not @is_saturated) { return false }

  @end = next.end
  @area = area
  @riders.push(rider)
  true
}
