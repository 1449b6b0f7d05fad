import random
import ./method { Width, max_count }
import ./helpers/samples { Bump, Recipe }
import ./screen { Screen }

// Returns the samples between two level stretches, which carry on from their ends.
fn padded(middle: [Count]) -> List<Count> {
  List.filled(30, middle[0]) + middle + List.filled(30, middle[middle.size - 1])
}

// Returns where a screen changes the samples.
fn glitches_in(samples: [Count], ceiling: Count = max_count) -> List<Int> {
  var screen = Screen(Method { rate: 1, ceiling, width: 10 }), mended = List<Count>()
  for at, sample in samples {
    screen.push(sample)
    while screen.next(at == samples.size - 1) is some(next) { mended.push(next) }
  }

  List.filled_by(samples.size, at => at).filter(at => mended[at] != samples[at])
}

test "a lone sample is a glitch if it's over six counts from a clean signal" {
  sign = each(1, -1)
  expect glitches_in(padded([0, sign * 7, 0])) == [31]
  expect glitches_in(padded([0, sign * 6, 0])) == []
}

test "bad samples need two good ones between them" {
  expect glitches_in(padded([0, 900, 0, 0, 900, 0])) == [31, 34]
  expect glitches_in(padded([0, 900, 0, 900, 0])) == []
  expect glitches_in(padded([0, 900, each(900, 600, 450, -900), 0])) == []
}

test "a step isn't a glitch, even if it overshoots by its own size" {
  expect glitches_in(padded([0, each(900, 1000, 1800), 900])) == []
}

test "a sample at the ceiling isn't a glitch, but a dropout among them is" {
  expect glitches_in(padded([0, 900, 0]), 900) == []
  expect glitches_in(padded([900, 0, 900]), 900) == [31]
}

test "the first and last samples aren't glitches, but their neighbors can be" {
  level: List<Count> = List.filled(20, 0)
  expect glitches_in([900] + level + [900]) == []
  expect glitches_in([0, 900] + level + [900, 0]) == [1, 22]
}

test "three samples can't show that one is beyond the noise" {
  expect glitches_in([200, 0, 200]) == []
}

test "the top of a peak isn't a glitch, though it's two samples wide" {
  (width, height) = (each(2.0, 3.3, 10.0, 60.0), each(30.0, 3000.0, 1e11))
  bump = Bump { at: each(300.0, 300.25, 300.5), height: height * each(1.0, -1.0), width }
  expect glitches_in(Recipe { size: 600, bumps: [bump], noise: 0.0 }.flat()) == []
}

test "noise isn't a glitch, however large or filtered" {
  (correlation, lag) = each((0.0, 1.0), (0.95, 1.0), (0.88, 8.0))
  recipe = Recipe { size: 50_000, noise: each(0.3, 1.0, 5.0, 5000.0), correlation, lag }
  expect glitches_in(recipe.flat()) == []
}

test "noise that comes down from the ceiling isn't a glitch" {
  bumps = [Bump { at: 3000.0, height: 3000.0, width: 600.0 }]
  recipe = Recipe { size: 6000, bumps, noise: 30.0, ceiling: each(3000, 3950), seed: each(0..8) }
  expect glitches_in(recipe.flat(), recipe.ceiling) == []
}

expect mean_of_neighbors([-1, 99, -2], 1) == -2

// Returns where the jumps are, given a `noise` of half a count.
fn jumps_in(samples: [Count], width: Width = 10, ceiling: Count = max_count) -> List<Int> {
  find_jumps(samples, 0.5, Method { rate: 1, ceiling, width }).map(jump => jump.at)
}

test "a step is a jump if it's over eight counts on a clean signal, and the width is ten" {
  sign = each(1, -1)
  expect jumps_in(padded([0, sign * 9])) == [31]
  expect jumps_in(padded([0, sign * 8])) == []
  expect jumps_in(padded([0, sign * 900]), 9) == []
}

test "bad samples that aren't glitches are jumps" {
  expect jumps_in(padded([0, 900, 900, 0])) == [31, 33]
  expect jumps_in(padded([0, 900, 0, 900, 0]), ceiling: each(900, 901)) == [31, 32, 33, 34]
}

test "an edge may take four samples, or a fifth of a width" {
  (width, length): (Width, Int) = each((10, 4), (60, 12))
  expect jumps_in(padded(List.filled_by(length + 1, at => 100 * at)), width).size == length
  expect jumps_in(padded(List.filled_by(length + 2, at => 100 * at)), width) == []
}

// Noise passes for one in about a run in 100,000, so the seeds are fixed.
test "peaks and noise have no jump, at any height and under any ceiling" {
  seed = each(0..1000)
  var rng = random.new(seed)
  width: Width = [10, 11, 14, 25, 60][rng.below(5)]
  ceiling: Count = 1000 + Int(10).pow(2 + rng.below(10))
  var bumps = List<Bump>()
  for _ in 0..1 + rng.below(3) {
    at = (20.0 + 4.0 * rng.float()) * F64(width)
    height = F64(10).pow(1.0 + 10.0 * rng.float())
    bumps.push(Bump { at, height, width: (1.0 + rng.float()) * F64(width) })
  }

  noise = [0.0, 1.0, 30.0][rng.below(3)]
  samples = Recipe { size: 45 * width, bumps, noise, seed, ceiling }.flat()

  // A valley that only just comes down from the ceiling can't be told from a dropout.
  reach = max(width / 5, 4)
  expect jumps_in(samples, width, ceiling).all(at => {
    samples[at - reach - 1..at].has(ceiling) and samples[at..at + reach + 1].has(ceiling)
  })
}
