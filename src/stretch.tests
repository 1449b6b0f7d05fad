import ./cluster { Peak }
import ./method { max_count }

// Returns each cluster's peaks as (start, end, area, is_saturated), with a noise of one count.
fn peaks_in(samples: [Count], baseline: Baseline) -> List<List<(Int, Int, Int, Bool)>> {
  floor: List<Count> = List.filled_by(samples.size, at => baseline.level(at, samples.size))
  clusters = find_clusters(samples, 0, floor, 1.0, Method { rate: 1, ceiling: 100, width: 2 })
  clusters.map(
    found => found.peaks.map(peak => (peak.start, peak.end, peak.area, peak.is_saturated()))
  )
}

const zero = Baseline { from: 0, to: 0 }

test "peaks are in one cluster only if they touch" {
  expect peaks_in([0, 5, 40, 10, 30, 0, 20, 3, -1], zero)
    == [[(1, 3, 50, false), (3, 4, 35, false)], [(6, 7, 23, false)]]
}

test "a bump under eight times the noise isn't a peak, and nor is a dip" {
  expect peaks_in([0, 7, 0, -50, 0, 8, 0], zero) == [[(5, 5, 8, false)]]
}

test "a sloping baseline adds nothing to an area" {
  expect peaks_in([0, 10, 25, 50, 45, 50, 60], Baseline { from: 0, to: 60 })
    == [[(2, 4, 30, false)]]
}

test "a touch of the ceiling is a peak, however low" {
  expect peaks_in([99, 100, 99], Baseline { from: 99, to: 99 }) == [[(1, 1, 1, true)]]
  expect peaks_in([100, 100], Baseline { from: 100, to: 100 }) == [[(0, 1, 0, true)]]
}

test "a curved baseline adds nothing to an area" {
  sign = each(1, -1)
  floor: List<Count> = List.filled_by(21, at => 1000 + sign * 3 * (at - 10) * (at - 10))
  samples: List<Count> = floor.map(level => level + 50)
  clusters = find_clusters(samples, 0, floor, 1.0, Method { rate: 1, ceiling: 9999, width: 2 })
  expect clusters.map(found => found.area) == [21 * 50]
}

// Returns the peaks of some heights that stand on a floor.
fn peaks_on(floor: [Count], heights: [Int]) -> List<Peak> {
  samples: List<Count> = List.filled_by(floor.size, at => floor[at] + heights[at])
  method = Method { rate: 1, ceiling: max_count, width: 2 }
  find_clusters(samples, 0, floor, 1.0, method).flat_map(found => found.peaks)
}

test "every peak is the same on any parabola as on a level baseline" (
  heights: List<u8>,
  slope: i16,
  bend: i8,
) {
  floor: List<Count> = List.filled_by(heights.size, at => (Int(slope) + 4 * at * bend) * at)
  signal = heights.map(height => Int(height))
  expect peaks_on(floor, signal) == peaks_on(floor.map(_ => 0), signal)
}

test "the longest and deepest parabola can be measured" {
  sign = each(1, -1)
  size = 250_500
  floor: List<Count> = List.filled_by(size, at => {
    sign * if 0 < at < size - 1 { -max_count } else { max_count }
  })

  baseline = fit_baseline(floor)
  expect baseline.heights(floor).sum().abs() <= size
}
