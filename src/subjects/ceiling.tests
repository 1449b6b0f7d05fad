// A peak that hit the detector's ceiling is always reported and flagged.
import random
import server/scenarios
import /src/helpers/client { peaks_in, send, signal_lines }
import /src/helpers/draws { draw }
import /src/helpers/reports { expect_peaks, peaks_of, track }
import /src/helpers/samples { Bump, Recipe, Shift, lab_recipe, lab_width, quiet }
import /src/main { with_server }

test "a flat top is one flagged peak, however long it lasts" {
  bumps = [
    Bump { at: 1500.0, height: 1e6, width: each(10.0, 300.0) },
    Bump { at: 3000.0, height: 2000.0 },
  ]
  samples = Recipe { size: 3300, bumps, ceiling: 4095, seed: each(0..4) }.flat()
  peaks = peaks_of(track(samples, ceiling: 4095))
  expect peaks.map(peak => peak.is_saturated()) == [true, false]
  expect (peaks[0].apex - 1500).abs() <= 2
}

test "a long flat top is one flagged peak, though the baseline shifts under it" (seed: u32) {
  var rng = random.new(Int(seed))
  bumps = [Bump { at: 3000.0, height: 1e6, width: draw(edit rng, 60.0, 600.0) }]
  time = draw(edit rng, 295.0, 305.0)
  shift = Shift { time, step: draw(edit rng, -900.0, 900.0), turn: draw(edit rng, -10.0, 10.0) }
  recipe = Recipe { ..lab_recipe(600, bumps, Int(seed)), ceiling: 6000 }
  reports = track(recipe.over_time(now => shift.level(now)), lab_width, 6000)
  expect peaks_of(reports).count(peak => peak.is_saturated()) == 1
}

test "one sample at the ceiling is flagged, wherever it is and however little it stands out" {
  at = each(0, 1, 20, 33, 200, 399, 400)
  var samples = Recipe { size: 401, noise: 1.0 }.flat()
  samples[at] = 1006
  [peak] = peaks_of(track(samples, ceiling: 1006)) else panic("there should be one peak")
  expect peak.is_saturated() and peak.start <= at <= peak.end
}

test "a count above the ceiling is measured as it was sent" with scenarios {
  with_server(() => {
    text = send("a", "run 2 100 1\n{signal_lines(quiet + [20, 60, 150, 60, 20] + quiet)}end\n")
    expect peaks_in(text).map(peak => (peak.time, peak.height, peak.area, peak.saturated))
      == [(11, 140, 260, true)]
  })
}

test "a signal that's stuck at the ceiling is reported in parts" {
  bumps = [Bump { at: 260_500.0, height: 2000.0 }]
  samples = Recipe { size: 261_000, bumps, ceiling: 4095 }.on(at => if 500.0 <= at < 260_000.0 {
    9999.0
  } else {
    1000.0
  })

  reports = track(samples, ceiling: 4095)
  expect reports.map(report => (report.footing, report.cluster.peaks[0].is_saturated()))
    == [(:cut_short, true), (:cut_short, true), (:steady, false)]
  expect_peaks(reports[2..], bumps, 0.02)
}
