const flat = Baseline { from: 10, to: 10 }

expect Baseline { from: 10, to: 20 }.heights([10, 20, 30, 20, 20]) == [0, 8, 15, 2, 0]
expect Baseline { from: 0, to: -10 }.heights([0, 0, 0, 0]) == [0, 3, 7, 10]
expect Baseline { from: 0, to: 8, sag: 4 }.heights([0, 0, 0, 0, 0]) == [0, 1, 0, -3, -8]
expect flat.heights([7]) == [-3]

fn measure(
  samples: [Count],
  first: Int,
  baseline: Baseline,
  outline: Outline,
  ceiling: Count,
) -> Cluster {
  divide(samples, first, baseline, outline, ceiling) else panic("there should be a cluster")
}

test "a single peak has all of its cluster's area" {
  cluster = measure([11, 15, 30, 15, 9], 100, flat, Outline { apexes: [2], valleys: [] }, 99)
  expect cluster.area == 30
  expect cluster.peaks == [Peak { start: 100, apex: 102, end: 104, height: 20, area: 30 }]
}

test "neighbors share their valley's sample, and its odd count isn't lost" {
  cluster = measure([11, 30, 15, 30, 11], 0, flat, Outline { apexes: [1, 3], valleys: [2] }, 99)
  expect cluster.area == 47
  expect cluster.peaks.map(peak => (peak.start, peak.end, peak.area)) == [(0, 2, 23), (2, 4, 24)]
}

test "a peak between two others shares both of its valleys, even one below the baseline" {
  outline = Outline { apexes: [1, 3, 5], valleys: [2, 4] }
  cluster = measure([11, 30, 15, 50, 7, 90, 12], 0, flat, outline, 99)
  expect cluster.peaks.map(peak => (peak.height, peak.area)) == [(20, 23), (40, 42), (80, 80)]
}

test "only the peaks that reach the ceiling are flagged" {
  outline = Outline { apexes: [1, 3, 5], valleys: [2, 4] }
  cluster = measure([11, 99, 15, 98, 15, 100, 11], 0, flat, outline, 99)
  expect cluster.peaks.map(peak => peak.is_saturated()) == [true, false, true]
}

test "a saturated peak's apex is the middle of its flat top" {
  sloping = Baseline { from: 0, to: 60 }
  cluster =
    measure([1, 99, 99, 99, 99, 99, 61], 0, sloping, Outline { apexes: [1], valleys: [] }, 99)
  expect cluster.peaks[0].apex == 3 and cluster.peaks[0].flat_top == FlatTop { first: 1, last: 5 }
}

test "an apex that isn't above the baseline moves to the peak's highest sample" {
  samples: List<Count> = [20, 50, each(0, 10), 60, 20]
  cluster = measure(samples, 0, flat, Outline { apexes: [2], valleys: [] }, 99)
  expect cluster.peaks.map(peak => (peak.apex, peak.height)) == [(3, 50)]
}

test "a peak with no area is part of the one before it, or of the next if it's the first" {
  outline = Outline { apexes: [1, 3, 5, 7], valleys: [2, 4, 6] }
  cluster = measure([0, 20, 10, 50, 0, 12, 0, 90, 10], 0, flat, outline, 99)
  expect cluster.peaks.map(peak => (peak.start, peak.apex, peak.end, peak.area))
    == [(0, 3, 6, 27), (6, 7, 8, 75)]
}

test "neighbors whose top is the sample at their valley are one peak" {
  outline = Outline { apexes: [0, 4], valleys: [2] }
  cluster = measure([9, 10, 99, 10, 9], 0, flat, outline, each(99, 100))
  expect cluster.peaks.map(peak => (peak.start, peak.apex, peak.end, peak.area)) == [(0, 2, 4, 87)]
}

test "samples with no area are no cluster, unless one is at the ceiling" {
  outline = Outline { apexes: [1], valleys: [] }
  expect divide([0, 30, 0], 0, flat, outline, 99) is none
  expect measure([0, 30, 0], 0, flat, outline, 30).area == 0
}

const parent = Peak { start: 0, apex: 5, end: 20, height: 90, area: 500 }
const next = Peak { start: 20, apex: 25, end: 40, height: 9, area: 100 }
const rider = Rider { start: 18, apex: 19, end: 20, height: 5, area: 40, tail: [6, 5, 4] }

test "a parent gets what its rider doesn't, and may have nothing only if it's saturated" {
  (flat_top, area) =
    each<(FlatTop?, Int)>((none, 40), (none, 599), (FlatTop { first: 5, last: 5 }, 700))
  var main = Peak { ..parent, flat_top }
  expect main.carry(next, Rider { ..rider, area })
  expect main.end == 40 and main.area == 600 - area and main.riders.size == 1
}

test "a rider is refused if it doesn't fit, or if it or its parent would have nothing" {
  var main = parent
  expect not main.carry(
    next,
    each(
      Rider { ..rider, start: 5 },
      Rider { ..rider, end: 40 },
      Rider { ..rider, height: 0 },
      Rider { ..rider, area: 0 },
      Rider { ..rider, area: 600 },
    ),
  )
  expect main == parent
}
