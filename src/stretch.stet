// Finds the clusters in a stretch of signal, once its baseline and noise are known.
import ./cluster {
  Baseline, Cluster, has_flag, has_no_riders, is_flag_right, is_measured_from, is_skimming_of,
}
import ./method { Count, Method }
import ./noise { least_height }
import ./outline { Edges }

// Whether the clusters account truly for these samples, which begin at number `first`.
pub spec fn accounts_for(clusters: [Cluster], samples: [Count], first: Int, ceiling: Int) -> Bool {
  is_in_order(clusters, first, first + samples.size)
    and are_sizes_right(clusters, samples, first)
    and are_flags_right(clusters, samples, first, ceiling)
    and every at, sample in samples {
      if sample >= ceiling { is_flagged(clusters, first + at) }
    }
}

// Whether the clusters are within `from..to`, and no sample is in two of them.
pub spec fn is_in_order(clusters: [Cluster], from: Int, to: Int) -> Bool {
  (every cluster in clusters { from <= cluster.start and cluster.end < to })
    and every at in 1..clusters.size { clusters[at - 1].end < clusters[at].start }
}

// Whether each cluster was measured from its own samples.
pub spec fn are_sizes_right(clusters: [Cluster], samples: [Count], first: Int) -> Bool {
  every cluster in clusters {
    (start, end) = (cluster.start - first, cluster.end - first)
    0 <= start <= end < samples.size and is_measured_from(cluster, samples[start..end + 1])
  }
}

pub spec fn are_flags_right(
  clusters: [Cluster],
  samples: [Count],
  first: Int,
  ceiling: Int,
) -> Bool {
  every cluster in clusters {
    every peak in cluster.peaks { is_flag_right(peak, samples, first, ceiling) }
  }
}

pub spec fn is_flagged(clusters: [Cluster], at: Int) -> Bool {
  any cluster in clusters { has_flag(cluster.peaks, at) }
}

// The accounts of a run so far and of its next stretch make an account of both.
pub proof fn accounts_join(
  earlier: [Cluster],
  past: [Count],
  later: [Cluster],
  next: [Count],
  ceiling: Int,
) {
  require accounts_for(earlier, past, 0, ceiling), accounts_for(later, next, past.size, ceiling)
  claim accounts_for(earlier + later, past + next, 0, ceiling)
}

// Whether one cluster has the sizes and flags of its own samples.
pub spec fn is_right(found: Cluster, samples: [Count], first: Int, ceiling: Int) -> Bool {
  (start, end) = (found.start - first, found.end - first)
  0 <= start <= end < samples.size
    and is_measured_from(found, samples[start..end + 1])
    and every peak in found.peaks { is_flag_right(peak, samples, first, ceiling) }
}

// Whether an account of the samples stays true with one cluster in place of the other.
pub spec fn can_replace(
  found: Cluster,
  other: Cluster,
  samples: [Count],
  first: Int,
  ceiling: Int,
) -> Bool {
  found.start == other.start
    and found.end == other.end
    and is_right(found, samples, first, ceiling)
    and every at in other.start..other.end + 1 {
      if has_flag(other.peaks, at) { has_flag(found.peaks, at) }
    }
}

// A cluster lasts from where the smoothed signal leaves the baseline until it's back. One that hit
// the ceiling is kept however low it is, since its true height is unknown. `floor` has the
// baseline's level at each sample, and a cluster is measured from a parabola along it.
pub fn find_clusters(
  samples: [Count],
  first: Int,
  floor: [Count],
  noise: F64,
  method: Method,
) -> List<Cluster> {
  claim accounts_for(result, samples, first, method.ceiling)
  claim every found in result { has_no_riders(found) }

  heights = List.filled_by(samples.size, at => samples[at] - floor[at])
  levels = outline.smooth(heights, method.smoothing_radius(), edges_of(samples, first, method))
  var clusters = List<Cluster>()
  var start = 0
  while start < samples.size {
    invariant 0 <= start <= samples.size and is_in_order(clusters, first, first + start)
    invariant are_sizes_right(clusters, samples, first)
    invariant are_flags_right(clusters, samples, first, method.ceiling)
    invariant every at in 0..start {
      if samples[at] >= method.ceiling { is_flagged(clusters, first + at) }
    }

    var end = start
    while end < samples.size and (levels[end] > 0.0 or samples[end] >= method.ceiling) { end += 1 }

    if samples[start..end].any(sample => sample >= method.ceiling)
        or levels[start..end].any(level => level >= least_height(noise)) {
      under = fit_baseline(floor[start..end])
      shape = outline.trace_outline(levels[start..end], least_height(noise))
      measured = cluster.divide(samples[start..end], first + start, under, shape, method.ceiling)
      if measured is some(found) { clusters.push(found) }
    }

    start = max(end, start + 1)
  }

  clusters
}

// A run's first stretch may be only a width long, which is five windows. Trimmed ones could then
// lift both ends of a hump above its top, and it would be reported twice.
fn edges_of(samples: [Count], first: Int, method: Method) -> Edges {
  window = 2 * method.smoothing_radius() + 1
  if first == 0 and samples.size <= 5 * window { :slid } else { :trimmed }
}

// Skims a cluster that was found in these samples, which begin at number `first`. Returns none if
// the run doesn't ask for that, or the cluster has no peak that could ride.
pub fn skim(
  divided: Cluster,
  samples: [Count],
  first: Int,
  noise: F64,
  method: Method,
) -> Cluster? {
  proved require has_no_riders(divided) and is_right(divided, samples, first, method.ceiling)
  claim can_replace(result else divided, divided, samples, first, method.ceiling)
  claim if method.skim is some(ratio) {
    is_skimming_of((result else divided).peaks, divided.peaks, ratio)
  } else {
    result is none
  }

  ratio = try method.skim
  if divided.peaks.size == 1 { return none }
  divided.skim(samples[divided.start - first..divided.end - first + 1], noise, ratio, method)
}

// Returns the parabola that has the floor's ends and the same area under it, to within a third of a
// count at each sample.
fn fit_baseline(floor: [Count]) -> Baseline {
  (from, to, size) = (floor[0], floor[floor.size - 1], floor.size)
  if size < 3 { return Baseline { from, to } }

  // A sag of one count takes 2 * size * (size - 2) / (3 * (size - 1)) from the area under the line.
  twice_gap = (from + to) * size - 2 * floor.sum()
  sag = twice_gap.mul_div(3 * (size - 1), 4 * size * (size - 2), :half_even)
    else panic("a sag is on the scale of a count")
  Baseline { from, to, sag }
}
