// A peak of up to six widths isn't taken for drift.
import random
import /src/helpers/draws { draw, draw_size }
import /src/helpers/reports { expect_peaks, peaks_of, track }
import /src/helpers/samples { Bump, Recipe, lab_peak, lab_width }
import /src/method { Width }

test "a peak may be six times as wide as the run says" {
  bumps = [Bump { at: 600.0, height: 1000.0, width: each(20.0, 40.0, 60.0) }]
  expect_peaks(track(Recipe { size: 1200, bumps, seed: each(0..8) }.flat()), bumps, 0.03)
}

test "a peak of six widths is one peak, and not a drift" {
  bumps = [Bump { ..lab_peak(400.0), width: 360.0 }]
  recipe = Recipe { size: 9000, bumps, noise: each(0.0, 2.0, 5.0) }
  reports = track(recipe.on(_ => 2000.0), lab_width)
  expect_peaks(reports, bumps, 0.03)
  expect (peaks_of(reports)[0].apex - 4000).abs() <= 5
}

test "a broad peak is found when a width is nine samples" {
  bumps = [Bump { at: 540.0, height: 500.0, width: 45.0 }]
  expect_peaks(track(Recipe { size: 1080, bumps, seed: each(0..4) }.flat(), 9), bumps, 0.1)
}

// From 25 samples on, a width has between five and six points.
test "a peak of up to six widths is found, however many samples a width has" {
  width: Width = each(5..=25)
  var rng = random.new(width)
  for seed in 0..40 {
    bump = Bump {
      at: draw(edit rng, 40.0, 45.0) * F64(width),
      height: 2.0 * draw_size(edit rng, 100.0, 1000.0).abs(),
      width: draw(edit rng, 1.0, 6.0) * F64(width),
    }

    noise = 2.0 * F64(width / 5).sqrt()
    samples = Recipe { size: 85 * width, bumps: [bump], noise, seed }.flat()
    expect_peaks(track(samples, width), [bump], 0.1)
  }
}

test "a broad peak isn't lost when a narrow one rides on its tail" {
  broad = Bump { at: 2500.0, height: each(50.0, 450.0), width: 340.0 }
  rider = Bump { at: each(2900.0, 3000.0), height: 160.0, width: 60.0 }
  samples = Recipe { size: 6000, bumps: [broad, rider], seed: each(0..8) }.flat()
  expect peaks_of(track(samples, lab_width)).size == 2
}
