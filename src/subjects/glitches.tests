// A lone bad sample is mended, and listed in any peak that it's in.
import random
import server/scenarios
import /src/helpers/audit { sample_at }
import /src/helpers/client { Lab, done_line, peaks_in, ready, send, signal_lines }
import /src/helpers/draws { draw, draw_fine_width, draw_size }
import /src/helpers/reports { peaks_of, track }
import /src/helpers/samples { Bump, Recipe, lab_peak, lab_width, spoiled }
import /src/main { with_server }
import /src/method { Count }

test "one high sample in a blank isn't a peak" {
  expect peaks_of(track(spoiled([], [(3000, 4000)]), lab_width)) == []
}

test "one sample that drops out at an apex doesn't divide its peak" {
  reports = track(spoiled([lab_peak(300.0)], [(3000, 0)]), lab_width)
  expect reports.map(report => report.footing) == [:steady]
  expect peaks_of(reports).map(peak => (peak.apex, peak.height, peak.area))
    == [(3000, 2998, 191_604)]
}

test "one high sample on a flank adds nothing to its peak" {
  reports = track(spoiled([lab_peak(300.0)], [(3040, 90_000)]), lab_width)
  expect reports.map(report => report.footing) == [:steady]
  expect peaks_of(reports).map(peak => (peak.height, peak.area)) == [(3000, 191_607)]
}

test "two samples that drop out at an apex leave no peak below the baseline" {
  peaks = peaks_of(track(spoiled([lab_peak(300.0)], [(3000, 0), (3001, 0)]), lab_width))
  expect peaks.any(peak => (peak.apex - 3000).abs() <= 50)
  expect peaks.all(peak => peak.height > 0 and peak.area > 0)
}

// They're on flanks and apexes, on the baseline, and next to the run's first and last samples.
test "bad samples anywhere give just what their neighbors' means would" (seed: u32) {
  var rng = random.new(Int(seed))
  width = draw_fine_width(edit rng)
  height = draw_size(edit rng, 100.0, 1e6).abs()
  bumps = [20.0, 21.8, 40.0].map(at => Bump { at: at * F64(width), height, width: F64(width) })
  noise = [0.0, 1.0, 5.0][rng.below(3)]
  slope = draw(edit rng, -100.0, 100.0) / F64(width)
  var good = Recipe { size: 60 * width, bumps, noise, seed: Int(seed) }.on(at => slope * at)
  var bad = copy good

  near_peaks = [19, 21, 39].map(widths => widths * width + rng.below(2 * width - 3))
  for at in [1, 30 * width, 30 * width + 3, good.size - 2] + near_peaks {
    error = draw_size(edit rng, height + 200.0, 1e9).to_int() else panic("an error is finite")
    good[at] = (good[at - 1] + good[at + 1]).floor_div(2)
    bad[at] = good[at] + error
  }

  expect track(bad, width) == track(good, width)
}

const caffeine = lab_peak(300.0)

const coffee = Lab { ceiling: 1_000_000, table: "expect 300 5 caffeine\n" }

test "a glitch in a blank is nothing, unless it's at the ceiling" with scenarios {
  with_server(() => {
    expect coffee.run(spoiled([], [(3000, 4000)])) == ready + done_line(6000)
    peaks = peaks_in(coffee.run(spoiled([], [(3000, 1_000_000)])))
    expect peaks.map(peak => (peak.saturated, peak.glitches.size)) == [(true, 0)]
  })
}

test "a peak's line gives its glitches, however the signal is split" with scenarios {
  with_server(() => {
    samples = spoiled([caffeine], [(3000, 0)])
    text = coffee.run(samples)
    expect text.contains(`"footing":"steady"`) and peaks_in(text).size == 1
    expect text.contains(`"time":300.000,`) and text.contains(`"height":2998,"area":191604,`)
    expect text.contains(`"identity":"named","names":["caffeine"],"glitches":[300.000],`)
    expect coffee.run(samples, per_line: 1) == text

    expect peaks_in(coffee.run(spoiled([caffeine], [(3040, 90_000)]))).map(peak => peak.glitches)
      == [[304]]
  })
}

test "a glitch at a valley is in both peaks, and one on the baseline is in neither" with scenarios {
  with_server(() => {
    bumps = [caffeine, Bump { ..caffeine, at: 3100.0 }]
    valley = peaks_in(coffee.run(spoiled(bumps, [])))[0].end
    changes: List<(Int, Count)> = [500, 2950, sample_at(valley, 10.0), 3100].map(at => (at, 0))
    expect peaks_in(coffee.run(spoiled(bumps, changes))).map(peak => peak.glitches)
      == [[295, valley], [valley, 310]]
  })
}

test "glitches aren't looked for under ten samples to a width" with scenarios {
  with_server(() => {
    (width, area) = each((9, 3000), (10, 0))
    text = send("a", "run 1 9999 {width}\n{signal_lines(spoiled([], [(3000, 4000)]))}end\n")
    expect peaks_in(text).sum(peak => peak.area) == area
  })
}

test "a run that's interrupted mends all but its last sample" with scenarios {
  with_server(() => {
    samples = spoiled([caffeine], [(2999, 0)])
    (size, glitches) = each((3000, 0), (3001, 1))
    [peak] = peaks_in(send("a", "run 10 1000000 6\n{signal_lines(samples[..size])}oops\n"))
      else panic("there should be one peak")
    expect peak.glitches.size == glitches and sample_at(peak.end, 10.0) == size - 1
  })
}
