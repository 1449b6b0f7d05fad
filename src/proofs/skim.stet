// Carries what's proved of divided peaks over to the main peak that stands for them.
part of cluster

// A main peak that stands for some of a cluster's divided peaks is as true to the samples as they
// are.
proof fn family_is_true(
  main: Peak,
  found: Cluster,
  from: Int,
  samples: [Count],
  heights: [Int],
  ratio: Int,
  ceiling: Int,
) {
  require 0 <= from, from + main.riders.size < found.peaks.size
  require stands_for(main, found.peaks[from..from + 1 + main.riders.size], ratio)
  require has_no_riders(found)
  require every index, peak in found.peaks {
    has_own_size(peak, heights, found.start, index == 0, index == found.peaks.size - 1)
      and is_flag_right(peak, samples, found.start, ceiling)
  }

  require every rider in main.riders {
    is_above_tail(rider, heights, found.start)
      and is_unclipped(rider, samples, found.start, ceiling)
  }

  claim has_own_size(
    main,
    heights,
    found.start,
    from == 0,
    from + main.riders.size == found.peaks.size - 1,
  )
  claim is_flag_right(main, samples, found.start, ceiling)
  claim found.peaks[from].end <= main.end

  to = from + main.riders.size
  areas_join(found, heights, from, to)

  flags_join(found, samples, from, to, ceiling)
}

proof fn areas_join(found: Cluster, heights: [Int], from: Int, to: Int) {
  require 0 <= from <= to < found.peaks.size, has_no_riders(found)
  require every index, peak in found.peaks {
    has_own_size(peak, heights, found.start, index == 0, index == found.peaks.size - 1)
  }

  claim found.peaks[from].end <= found.peaks[to].end
  claim {
    (start, end) = (found.peaks[from].start - found.start, found.peaks[to].end - found.start)
    to_earlier = if from == 0 { 0 } else { heights[start] / 2 }
    to_later = if to == found.peaks.size - 1 { 0 } else { heights[end] - heights[end] / 2 }
    found.peaks[from..to + 1].sum(peak => peak.area)
      == heights[start..end + 1].sum() - to_earlier - to_later
  }

  if from < to { areas_join(found, heights, from, to - 1) }
}

proof fn flags_join(found: Cluster, samples: [Count], from: Int, to: Int, ceiling: Int) {
  require 0 <= from <= to < found.peaks.size
  require every peak in found.peaks { is_flag_right(peak, samples, found.start, ceiling) }
  require every at in from + 1..to + 1 { not found.peaks[at].is_saturated() }
  claim every at in found.peaks[from].end - found.start + 1..found.peaks[to].end - found.start + 1 {
    samples[at] < ceiling
  }

  if from < to { flags_join(found, samples, from, to - 1, ceiling) }
}
