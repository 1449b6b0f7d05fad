// Draws made-up runs at random, and counts those that go wrong.
import random
import /src/method { Width }
import ./reports { Report, track }
import ./samples { Bump, Fin, Recipe, Shift, lab_width }

// Returns those of the first `count` seeds that go wrong.
pub fn faults_among(count: Int, is_right: fn(Int) -> Bool) -> List<Int> {
  List.filled_by(count, seed => seed).filter(seed => not is_right(seed))
}

pub fn draw(edit rng: random.Rng, low: F64, high: F64) -> F64 { low + (high - low) * rng.float() }

// Returns a number of either sign, whose size is as likely to be in any decade from `low` to
// `high`.
pub fn draw_size(edit rng: random.Rng, low: F64, high: F64) -> F64 {
  size = draw(edit rng, low.ln(), high.ln()).exp()
  if rng.chance(0.5) { size } else { -size }
}

pub fn draw_shift(edit rng: random.Rng, time: F64) -> Shift {
  if rng.chance(0.5) {
    return Shift { time, step: draw_size(edit rng, 50.0, 30_000.0) }
  }

  Shift { time, turn: draw_size(edit rng, 1.0, 200.0) }
}

// Nine samples to a width are nine points, which is the most, and ten are five.
pub fn small_width(seed: Int) -> Width { [5, 6, 7, 9, 10, 14, 19, 25][seed % 8] }

// The lab's width makes a long run, so it's only one in eleven.
pub fn any_width(seed: Int) -> Width {
  if seed % 11 == 0 { lab_width } else { small_width(seed) }
}

// Widths at which glitches and jumps are looked for.
pub fn draw_fine_width(edit rng: random.Rng) -> Width { [10, 11, 14, 15, 19, 25, 60][rng.below(7)] }

// How a made-up run is sampled.
pub data Detector {
  width: Width,
  noise: F64,  // that should be reported
  hiss: F64,   // the noise of one sample
  seed: Int,
  smear: F64 = 1.0,  // as in a recipe
}

pub fn draw_detector(edit rng: random.Rng, seed: Int, width: Width) -> Detector {
  noise = [0.0, 0.6, 1.5][rng.below(3)]
  Detector { width, noise: max(noise, 0.5), hiss: noise * F64(width / 5).sqrt(), seed }
}

// Returns how many samples stand for one of the lab's seconds.
pub fn Detector.per_second(self) -> F64 { F64(@width) / 6.0 }

// Returns a straight drift, in counts per sample.
pub fn Detector.draw_slope(self, edit rng: random.Rng) -> F64 {
  draw(edit rng, -100.0, 100.0) / F64(@width)
}

// Returns a length in samples, of `low` to `high` widths.
pub fn Detector.draw_length(self, edit rng: random.Rng, low: F64, high: F64) -> F64 {
  F64(@width) * draw(edit rng, low, high)
}

// Returns a height of `low` to `high` times the noise.
pub fn Detector.draw_height(self, edit rng: random.Rng, low: F64, high: F64) -> F64 {
  @noise * draw_size(edit rng, low, high).abs()
}

pub fn Detector.run(self, length: F64, bumps: [Bump], under: fn(F64) -> F64) -> List<Report> {
  recipe = Recipe { size: length.to_int_clamped(), bumps, noise: @hiss, seed: @seed, smear: @smear }
  track(recipe.on(under), @width)
}

// Returns a triangle of any lean that begins at `start`, and is up to `widest` widths wide.
pub fn Detector.draw_fin(self, edit rng: random.Rng, start: F64, widest: F64, lowest: F64) -> Fin {
  base = 2.0 * @draw_length(edit rng, 1.0, widest)
  steep = if rng.chance(0.8) { @draw_length(edit rng, 0.2, 1.0) } else { base / 3.0 }
  rise = if rng.chance(0.5) { steep } else { base - steep }
  Fin { at: start + rise, height: @draw_height(edit rng, lowest, 1e7), rise, fall: base - rise }
}
