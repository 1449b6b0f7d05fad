// Makes up chromatograms whose true peaks are known. Times and widths are in samples, unless
// they're said to be in seconds.
import random
import /src/method { Count, max_count }

// A Gaussian peak, whose width is at half of its height. If it has a `tail`, that halves in about
// so many samples, and `area` leaves it out.
pub data Bump { at: F64, height: F64, width: F64 = 10.0, tail: F64 = 0.0 }

pub fn Bump.level(self, at: F64) -> F64 {
  stretch = 1.0 + 4.0 * @tail * max(at - @at, 0.0) / (@width * @width)
  @height * F64(2).pow(-(2.0 * (at - @at) / @width).powi(2) / stretch)
}

pub fn Bump.area(self) -> F64 { 1.06447 * @height * @width }

// Seconds are those of a lab that takes ten samples in each, and whose WIDTH is six.
pub const lab_rate = 10.0
pub const lab_width = 60

// `time` and `tail` are in seconds.
pub fn lab_peak(time: F64, height: F64 = 3000.0, tail: F64 = 0.0) -> Bump {
  Bump { at: lab_rate * time, height, width: F64(lab_width), tail: lab_rate * tail }
}

// Returns a peak at `first` and another every `gap` until `last`, which have the heights in turn.
// Those times and the width are in seconds.
pub fn row(
  first: F64,
  gap: F64,
  last: F64,
  heights: [F64] = [3000.0],
  width: F64 = 6.0,
) -> List<Bump> {
  var bumps = List<Bump>()
  loop {
    time = first + gap * F64(bumps.size)
    if time > last { return bumps }
    height = heights[bumps.size % heights.size]
    bumps.push(Bump { at: lab_rate * time, height, width: lab_rate * width })
  }
}

// An overloaded peak, with straight sides that take `rise` and `fall` samples.
pub data Fin { at: F64, height: F64, rise: F64, fall: F64 }

pub fn Fin.level(self, at: F64) -> F64 {
  @height * max(min(1.0 + (at - @at) / @rise, 1.0 - (at - @at) / @fall), 0.0)
}

pub fn Fin.area(self) -> F64 { @height * (@rise + @fall) / 2.0 }

// A step or a corner in the baseline. `turn` is in counts per second.
pub data Shift { time: F64, step: F64 = 0.0, turn: F64 = 0.0 }

pub fn Shift.level(self, time: F64) -> F64 {
  if time < @time { 0.0 } else { @step + @turn * (time - @time) }
}

// The detector clips the signal at `ceiling`. `smear` and `lag` are the lengths of tails that fall
// by a factor of e and keep each peak's area. A length of one sample is no tail.
pub data Recipe {
  size: Int,
  bumps: List<Bump> = [],
  noise: F64 = 5.0,
  correlation: F64 = 0.0,  // of each sample's noise with the last one's
  seed: Int = 0,
  ceiling: Count = max_count,
  smear: F64 = 1.0,  // from the column's dead volume, which acts on the bumps
  lag: F64 = 1.0,    // from a filter, which acts on the counts
}

pub fn Recipe.on(self, baseline: fn(F64) -> F64) -> List<Count> {
  var rng = random.new(@seed), samples = List<Count>(), hiss = 0.0, smeared = 0.0, filtered = 0.0
  for number in 0..@size {
    at = F64(number)
    kept = if number == 0 { 0.0 } else { @correlation }
    hiss = kept * hiss + (1.0 - kept * kept).sqrt() * rng.normal()
    smeared = approach(smeared, @bumps.sum(bump => bump.level(at)), @smear)
    count = min((baseline(at) + smeared + @noise * hiss).round(), F64(@ceiling))
    filtered = if number == 0 { count } else { approach(filtered, count, @lag) }
    samples.push(filtered.round().to_int_clamped(-max_count, max_count))
  }

  samples
}

// Moves a level one sample toward its target, along a tail of this length.
fn approach(level: F64, target: F64, length: F64) -> F64 {
  level * (1.0 - 1.0 / length) + target / length
}

// This baseline takes a time in seconds.
pub fn Recipe.over_time(self, baseline: fn(F64) -> F64) -> List<Count> {
  @on(at => baseline(at / lab_rate))
}

pub fn Recipe.flat(self) -> List<Count> { @on(_ => 1000.0) }

// The seed also chooses how much noise there is.
pub fn lab_recipe(seconds: Int, bumps: [Bump], seed: Int) -> Recipe {
  Recipe { size: 10 * seconds, bumps, noise: [0.0, 2.0, 5.0][seed % 3], seed }
}

// Returns 6000 samples of these peaks on a clean baseline, with some of them replaced.
pub fn spoiled(bumps: [Bump], changes: [(Int, Count)]) -> List<Count> {
  var samples = Recipe { size: 6000, bumps, noise: 0.0 }.flat()
  for (at, count) in changes { samples[at] = count }
  samples
}

// Returns 900 s of clean signal. Each bump is rounded by itself, so that its area is the same
// whatever it stands on.
pub fn lab_signal(bumps: [Bump], ceiling: Count = 10_000_000) -> List<Count> {
  List.filled_by(9000, at => {
    level = 1000.0 + bumps.sum(bump => bump.level(F64(at)).round_half_even())
    level.to_int_clamped(0, ceiling)
  })
}

// Returns 900 s of signal, which a test tries with and without noise. `under` gives the rest of it
// at each time in seconds.
pub fn clean_or_noisy(bumps: [Bump], under: fn(F64) -> F64) -> List<Count> {
  Recipe { size: 9000, bumps, noise: each(0.0, 5.0) }.over_time(under)
}

// A tailing peak, and a small one on its tail.
pub const big = lab_peak(200.0, 1e6, 5.0)
pub const impurity = lab_peak(240.0, 1e4)

// The signal of README.md's example: two peaks that touch, with a level baseline on each side.
pub const quiet: List<Count> = List.filled(20, 10)
pub const pair: List<Count> = [15, 50, 80, 50, 31, 60, 100, 100, 100, 40, 12]
pub const example = quiet + pair + quiet

// Returns white noise that has passed through stages with these time constants, and has then been
// scaled to a standard deviation of 20 counts.
pub fn filtered_noise(size: Int, lags: [F64], seed: Int) -> List<F64> {
  settling = 200
  var rng = random.new(seed)
  var levels = List.filled_by(settling + size, _ => rng.normal())
  for lag in lags {
    kept = (-1.0 / lag).exp()
    for at in 1..levels.size { levels[at] += kept * levels[at - 1] }
  }

  scale = 20.0 / deviation(levels[settling..])
  levels[settling..].map(level => scale * level)
}

// Around zero.
pub fn deviation(levels: [F64]) -> F64 {
  (levels.sum(level => level * level) / F64(levels.size)).sqrt()
}

// Returns how far out an area or a height is, as a fraction of the truth.
pub fn error_of(measured: Int, truth: F64) -> F64 { (F64(measured) / truth - 1.0).abs() }

pub fn is_within(measured: Int, error: F64, truth: F64) -> Bool {
  error_of(measured, truth) <= error
}
