import random

// Feeds the gauge `shape` with noise added.
fn Gauge.feed(edit self, count: Int, deviation: F64, shape: fn(F64) -> F64) {
  var rng = random.new(1)
  for at in 0..count {
    @add(Point { number: at, level: shape(F64(at)) + deviation * rng.normal() })
  }
}

test "noise is measured on a steep drift" {
  var gauge = Gauge()
  expect not gauge.is_ready()
  gauge.feed(500, 10.0, at => 50.0 * at)
  expect gauge.is_ready() and 8.5 < gauge.noise < 11.5
}

test "a drift's bend isn't taken for noise" {
  var gauge = Gauge()
  bend = each(0.3, -2.0)
  gauge.feed(500, 2.0, at => bend * at * at)
  expect gauge.is_ready() and 1.6 < gauge.noise < 2.4
}

test "a long crowd of peaks isn't taken for noise" {
  var gauge = Gauge()
  gauge.feed(64, 10.0, _ => 0.0)
  before = gauge.noise
  gauge.feed(2000, 10.0, at => 1000.0 * (at / 2.5).sin().abs().powi(2))
  expect gauge.noise == before
}

test "the estimate follows a change in the noise" {
  (old_noise, new_noise) = each((2.0, 40.0), (40.0, 2.0))
  var gauge = Gauge()
  gauge.feed(1000, old_noise, _ => 0.0)
  gauge.feed(600, new_noise, _ => 0.0)
  expect 0.85 < gauge.noise / new_noise < 1.15
}

// Returns a gauge that has seen a noise of ten, whose points each keep this much of the last.
fn gauge_filtered(kept: F64, seed: Int) -> Gauge {
  var gauge = Gauge(), rng = random.new(seed), level = 0.0
  for number in 0..600 {
    level = kept * level + 10.0 * (1.0 - kept * kept).sqrt() * rng.normal()
    gauge.add(Point { number, level })
  }

  gauge
}

test "noise is never measured far from its full size, if it's filtered within the limit" {
  kept = each(0.0, 0.3, 0.5, 0.7)
  expect 6.5 < gauge_filtered(kept, each(0..31)).noise < 12.0
}

// One estimate can be a third out either way, so this takes the middle of many.
test "a fit allows for all of filtered noise, and for no more than white noise" {
  (kept, low, high) = each((0.0, 9.5, 10.5), (0.5, 9.5, 12.0), (0.8, 9.0, 12.0), (0.9, 7.0, 10.0))
  expect low < median(List.filled_by(31, seed => gauge_filtered(kept, seed).sway)) < high
}

test "a perfectly clean signal has half a count of noise" {
  var gauge = Gauge()
  gauge.feed(16, 0.0, _ => 7.0)
  expect gauge.is_ready() and gauge.noise == 0.5
}

// A width is at least five points, and peaks that are under 0.8 of one apart have no valley.
test "no row of peaks is taken for noise, however close" {
  (gap, height) = (F64(each(8..=30)) / 2.0, each(1e4, 1e8))
  var gauge = Gauge()
  gauge.feed(block_size, 10.0, _ => 0.0)
  before = gauge.noise
  gauge.feed(2000, 10.0, at => {
    [-2.0, -1.0, 0.0, 1.0, 2.0, 3.0].sum(peak => {
      offset = at - gap * ((at / gap).floor() + peak)
      height * (-(offset / 2.5).powi(2)).exp2()
    })
  })

  expect gauge.noise == before
}
