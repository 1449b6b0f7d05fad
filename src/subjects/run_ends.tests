// Peaks at either end of a run, and runs that are too short to show a baseline.
import random
import server/scenarios
import /src/helpers/client { done_line, only_cluster, peaks_in, send }
import /src/helpers/draws { faults_among }
import /src/helpers/reports { peaks_of, track }
import /src/helpers/samples { Bump, Recipe, lab_peak, lab_width }
import /src/main { with_server }
import /src/method { Count, Width }

test "a peak at either end of a run is reported as cut short" {
  bump = Bump { at: each(0.0, 8.0, 492.0, 499.0), height: 2000.0 }
  reports = track(Recipe { size: 500, bumps: [bump], seed: each(0..4) }.flat())
  expect reports.map(report => (report.footing, report.cluster.peaks.size)) == [(:cut_short, 1)]
  expect (F64(reports[0].cluster.peaks[0].apex) - bump.at).abs() <= 3.0
}

test "a peak that's cut off as it begins to rise has its time at the run's end" {
  samples = Recipe { size: 2940, bumps: [lab_peak(300.0)], noise: 0.0 }.flat()
  expect peaks_of(track(samples, lab_width)).map(peak => peak.apex) == [2939]
}

test "a run of three samples gives no peak with a negative area" with scenarios {
  with_server(() => {
    text = send("a", "run 1 1000 10\nsignal 200 0 200\nend\n")
    expect peaks_in(text).all(peak => peak.height > 0 and peak.area > 0)
    expect text.ends_with(done_line(3))
  })
}

test "three samples with a high one in the middle are one peak" with scenarios {
  with_server(() => {
    text = send("a", "run 10 100 1\nsignal 1 100 2\nend\n")
    found = only_cluster(text)
    expect found.footing == :cut_short
    expect peaks_in(text).map(peak => (peak.time, peak.saturated, peak.area))
      == [(0.1, true, found.area)]

    expect peaks_in(send("a", "run 10 100 1\nsignal 1 50 1\nend\n")).size <= 1
  })
}

// These runs are too short to show a baseline, so it's level, and adds no valley of its own.
test "a short run that rises once and falls once has at most one peak" {
  expect faults_among(5000, seed => {
    var rng = random.new(seed)
    width: Width = 2 + rng.below(60)
    sides = List.filled_by(2, _ => List.filled_by(rng.below(8), _ => rng.below(100)).sorted())
    samples = (sides[0] + [100] + sides[1].reversed()).map(level => Count(level))
    peaks_of(track(samples, width, 100 + rng.below(2))).size <= 1
  }) == []
}
