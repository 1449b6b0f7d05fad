// Noise that's filtered, or that grows, seldom makes a peak or hides one.
import random
import /src/cluster { Peak }
import /src/helpers/draws { draw, faults_among, small_width }
import /src/helpers/reports { expect_peaks, peaks_of, track }
import /src/helpers/samples { Bump, Recipe, deviation, filtered_noise, lab_peak, lab_width }
import /src/method { Count, Width, max_count }

// The limits are README.md's: a third of a width for one stage, and a quarter in all for two.
// About one run in a thousand has a false peak, so the seeds are fixed.
test "a detector's filter makes no false peak, and spoils no area" {
  seed = each(0..100)
  var rng = random.new(seed)
  width: Width = [5, 9, 14, 60][rng.below(4)]
  has_two_stages = rng.chance(0.5)
  lag = F64(width) * if has_two_stages { 0.125 } else { draw(edit rng, 0.1, 1.0 / 3.0) }
  noise = draw(edit rng, 1.0, 50.0)
  bumps = List.filled_by(each(0, 4), at => {
    Bump { at: F64((60 * at + 30) * width), height: 2000.0 * noise, width: F64(width) }
  })

  // The second stage is left to settle before the run starts.
  correlation = (-1.0 / lag).exp()
  second = if has_two_stages { max(lag, 1.0) } else { 1.0 }
  samples = Recipe { size: 240 * width, bumps, noise, correlation, seed, lag: second }.flat()
  reports = track(samples[width..], width)
  expect_peaks(reports, bumps.map(bump => Bump { ..bump, at: bump.at - F64(width) }), 0.03)
  expect reports.all(report => report.delay <= 20 * width)
}

// Returns how many peaks are found in the noise, of six that are forty widths apart.
fn count_found(noise: [F64], height: F64, width: Width) -> Int {
  var levels = copy noise
  middles = List.filled_by(6, at => 40 * (at + 1) * width)
  for middle in middles {
    bump = Bump { at: F64(middle), height, width: F64(width) }
    for at in middle - 3 * width..middle + 3 * width { levels[at] += bump.level(F64(at)) }
  }

  peaks = peaks_in_noise(levels, width)
  middles.count(middle => peaks.any(peak => (peak.apex - middle).abs() <= width / 2))
}

fn peaks_in_noise(levels: [F64], width: Width) -> List<Peak> {
  samples: List<Count> = levels.map(level => (1000.0 + level).round().to_int_clamped(0, max_count))
  peaks_of(track(samples, width))
}

// Expects 19 in 20 low peaks to be found in a hundred runs of noise, and a false one in at most one
// blank run. `height_in` gives the peaks' height for a run's noise.
fn expect_low_peaks_found(width: Width, lags: [F64], height_in: fn([F64]) -> F64) {
  runs = List.filled_by(100, seed => filtered_noise(300 * width, lags, seed))
  expect runs.sum(noise => count_found(noise, height_in(noise), width)) >= 570
  expect faults_among(100, seed => peaks_in_noise(runs[seed], width).is_empty()).size <= 1
}

test "a lab's filters lose under one low peak in twenty, and seldom make one" {
  set_time_limit(120s)
  lags = if each(false, true) { [7.5, 7.5][..] } else { [20.0][..] }
  expect_low_peaks_found(lab_width, lags, _ => 240.0)
}

// The filters are at README.md's limits or within them, as fractions of a width. Nine samples to a
// width are the most points, so they're the most alike.
test "twelve times the true noise is enough behind any allowed filter, at any width" {
  set_time_limit(120s)
  width: Width = each(5, 9, 14, 25)
  (stages, total) = each((0, 0.0), (1, 0.15), (1, 1.0 / 3.0), (2, 0.25), (4, 0.25))
  lags = List.filled(stages, total * F64(width) / F64(max(stages, 1)))
  expect_low_peaks_found(width, lags, noise => {
    means = noise.chunks(width / 5).map(bunch => bunch.sum(level => level) / F64(bunch.size))
    12.0 * deviation(means)
  })
}

test "a peak twenty times the noise is found, though the noise is filtered" {
  bumps = [lab_peak(400.0, 100.0)]
  recipe = Recipe { size: 6000, bumps, correlation: each(0.9, 0.95, 0.99), seed: each(0..8) }
  peaks = peaks_of(track(recipe.flat(), lab_width))
  expect peaks.count(peak => (peak.apex - 4000).abs() <= 12) == 1

  // Beyond README.md's limit there may be false peaks too.
  if recipe.correlation <= 0.95 { expect peaks.size == 1 }
}

// This is far beyond README.md's limit, where about one run in 11 has a false peak.
test "noise that's correlated 0.99 from sample to sample is seldom a peak" {
  recipe = Recipe { size: 18_000, noise: 20.0, correlation: 0.99 }
  faults = faults_among(100, seed => track(Recipe { ..recipe, seed }.flat(), lab_width).is_empty())
  expect faults.size <= 12
}

// Louder noise is as rough as a close row of peaks, so this holds the other side of rows.tests.
test "a run recovers from noise that grows twentyfold, even at a step" {
  (width, step) = (small_width(each(0..8)), each(0.0, 1000.0))
  (stages, lag) = each((0, 0.0), (1, 1.0 / 3.0), (2, 0.125))
  bumps = [Bump { at: F64(340 * width), height: 1e5, width: F64(width) }]
  noise = filtered_noise(400 * width, List.filled(stages, lag * F64(width)), width)
  samples = Recipe { size: noise.size, bumps, noise: 0.0 }.on(at => {
    hiss = noise[at.to_int_clamped()]
    if at < F64(120 * width) { 0.1 * hiss } else { step + 2.0 * hiss }
  })

  recovered = (120 + if step == 0.0 { 75 } else { 200 }) * width
  late = track(samples, width).filter(report => report.cluster.end > recovered)
  expect_peaks(late, bumps, 0.03)
  expect late[0].delay <= 20 * width
}
