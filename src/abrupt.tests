import ./method { max_count }
import ./samples { Bump, Recipe, with_tails }

// Returns the samples between two level stretches, which carry on from their ends.
fn padded(middle: [Count]) -> List<Count> {
  List.filled(30, middle[0]) + middle + List.filled(30, middle[middle.size - 1])
}

fn glitches_in(samples: [Count], ceiling: Count = max_count) -> List<Int> {
  List.filled_by(samples.size, at => at).filter(at => {
    from = max(min(at + 3, samples.size) - span, 0)
    is_glitch(samples[from..min(from + span, samples.size)], at - from, ceiling)
  })
}

test "a lone sample is a glitch if it's over six counts from a clean signal" {
  sign = each(1, -1)
  expect glitches_in(padded([0, sign * 7, 0])) == [31]
  expect glitches_in(padded([0, sign * 6, 0])) == []
}

test "bad samples need two good ones between them" {
  expect glitches_in(padded([0, 900, 0, 0, 900, 0])) == [31, 34]
  expect glitches_in(padded([0, 900, 0, 900, 0])) == []
  expect glitches_in(padded([0, 900, each(900, 600, 450, -900), 0])) == []
}

test "a step isn't a glitch, even if it overshoots by its own size" {
  expect glitches_in(padded([0, each(900, 1000, 1800), 900])) == []
}

test "a sample at the ceiling isn't a glitch, but a dropout among them is" {
  expect glitches_in(padded([0, 900, 0]), 900) == []
  expect glitches_in(padded([900, 0, 900]), 900) == [31]
}

test "the first and last samples aren't glitches, but their neighbors can be" {
  level: List<Count> = List.filled(20, 0)
  expect glitches_in([900] + level + [900]) == []
  expect glitches_in([0, 900] + level + [900, 0]) == [1, 22]
}

test "the top of a peak isn't a glitch, though it's two samples wide" {
  (width, height) = (each(2.0, 3.3, 10.0, 60.0), each(30.0, 3000.0, 1e11))
  bump = Bump { at: each(300.0, 300.25, 300.5), height: height * each(1.0, -1.0), width }
  expect glitches_in(Recipe { size: 600, bumps: [bump], noise: 0.0 }.flat()) == []
}

test "noise isn't a glitch, however large or filtered" {
  (correlation, tail) = each((0.0, 1.0), (0.95, 1.0), (0.88, 8.0))
  recipe = Recipe { size: 50_000, noise: each(0.3, 1.0, 5.0, 5000.0), correlation }
  expect glitches_in(with_tails(recipe.flat(), tail)) == []
}

expect mean_of_neighbors([-1, 99, -2], 1) == -2
