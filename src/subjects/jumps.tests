// A sudden step marks the clusters whose areas it could move.
import random
import /src/footing { Footing }
import /src/helpers/draws { draw, draw_fine_width, draw_size }
import /src/helpers/reports { Report, is_match, lab_track, track }
import /src/helpers/samples { Bump, Recipe, lab_peak, lab_width, row, spoiled }
import /src/method { Count, Width, max_count }

// A baseline of 1000, except from one time until just before another.
fn plateau(time: F64, from: F64, until: F64, level: F64) -> F64 {
  if from <= time < until { level } else { 1000.0 }
}

fn expect_shifted(reports: [Report]) {
  expect reports.size > 0 and reports.all(report => report.footing is :shifted)
}

fn footings(
  samples: [Count],
  width: Width = lab_width,
  ceiling: Count = max_count,
) -> List<Footing> {
  track(samples, width, ceiling).map(report => report.footing)
}

test "the peaks on a plateau are marked" {
  one = Recipe { size: 6000, bumps: [lab_peak(300.0)], noise: 0.0 }
  expect_shifted(lab_track(one, time => plateau(time, 280.0, 320.0, 3000.0)))

  (level, noise) = each((3000.0, 0.0), (1300.0, 5.0))
  six = Recipe { size: 6000, bumps: row(240.0, 15.0, 315.0), noise, seed: each(0..8) }
  expect_shifted(lab_track(six, time => plateau(time, 220.0, 335.0, level)))
}

test "a peak that two samples drop out of is marked" {
  expect_shifted(track(spoiled([lab_peak(300.0)], [(3000, 0), (3001, 0)]), lab_width))
}

// The steps are up and back or down and back, beside the peaks or under them, and take up to four
// samples. On a flank, one has to be several times as steep as the peak.
test "a cluster is right or marked, wherever the baseline jumps and jumps back" (seed: u32) {
  var rng = random.new(Int(seed))
  width = draw_fine_width(edit rng)
  (unit, noise) = (F64(width), [0.0, 1.0, 5.0][rng.below(3)])
  gap = draw(edit rng, 2.0, 4.0)
  bumps = List.filled_by(1 + rng.below(3), at => {
    Bump { at: (30.0 + gap * F64(at)) * unit, height: 3000.0, width: unit }
  })

  first = bumps[0].at - draw(edit rng, -0.5, 5.0) * unit
  second = bumps[bumps.size - 1].at + draw(edit rng, 1.5, 5.0) * unit
  edge = F64(1 + rng.below(4))
  is_under = first > bumps[0].at - 2.0 * unit or second < bumps[bumps.size - 1].at + 2.0 * unit
  step = edge * draw_size(edit rng, if is_under { 30_000.0 / unit } else { 200.0 }, 100_000.0)
  samples = Recipe { size: 70 * width, bumps, noise, seed: Int(seed) }.on(at => {
    up = ((at - first.round()) / edge).clamp(0.0, 1.0)
    step * (up - ((at - second.round()) / edge).clamp(0.0, 1.0))
  })

  for report in track(samples, width) {
    expect report.footing is not :steady
      or report.cluster.peaks.all(peak => bumps.any(bump => is_match(peak, bump, 0.03)))
  }
}

test "peaks that are crowded, narrow or cut off at the ceiling are steady" {
  expect footings(spoiled(row(240.0, 8.0, 280.0), [])) == [:steady]

  narrow = spoiled([Bump { ..lab_peak(300.0), width: 20.0 }], [])
  expect track(narrow, lab_width).map(report => (report.footing, report.cluster.area))
    == [(:steady, 63_872)]

  bumps = [lab_peak(300.0, 1e8)]
  tall = Recipe { size: 6000, bumps, noise: 0.0, ceiling: 1_000_000 }.flat()
  expect footings(tall, ceiling: 1_000_000) == [:steady]
}

test "a jump is marked only if it could move an area by about 3%" {
  recipe = Recipe { size: 6000, bumps: [lab_peak(300.0)], noise: 0.0 }
  (level, footing) = each((1010.0, Footing.steady), (1016.0, Footing.shifted))
  expect footings(recipe.on(at => plateau(at, 2850.0, 3200.0, level))) == [footing]
}

test "a jump marks no cluster that's four widths away, though they're reported together" {
  samples = spoiled(row(240.0, 32.0, 336.0), [(2400, 0), (2401, 0)])
  expect footings(samples) == [:shifted, :shifted, :steady, :steady]
}

// This trough passes for dips, so only the tops of the peaks are measured.
test "a cluster in a trough is marked, however far it is from the steps" {
  recipe = Recipe { size: 6000, bumps: row(180.0, 20.0, 220.0), noise: 0.0 }
  expect_shifted(lab_track(recipe, time => plateau(time, 172.0, 236.0, -500.0)))
}

test "a crowd of narrow peaks doesn't hide the jumps beside it" {
  recipe = Recipe { size: 700, bumps: row(30.0, 2.2, 35.0, width: 1.0), seed: each(0..8) }
  expect_shifted(track(recipe.on(at => plateau(at, 280.0, 365.0, 700.0))))
}

test "a plateau at the ceiling is marked" {
  length = each(1.0, 2.0, 400.0)
  samples = Recipe { size: 6000 }.on(at => plateau(at, 3000.0, 3000.0 + length, 9000.0))
  expect footings(samples.map(count => min(count, 4095)), ceiling: 4095) == [:shifted]
}
