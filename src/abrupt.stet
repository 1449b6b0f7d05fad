// Tells changes that are too abrupt to be peaks or noise. README.md gives these tests to the user.
import ./method { Count, Method }

// How many samples show how rough the signal is.
pub const span = 64

// With fewer samples to a width, a real peak is abrupt too.
pub fn is_looked_for(method: Method) -> Bool { method.width >= 10 }

// Whether the sample at `at` is a lone one, far above or below both of its neighbors, where the
// signal is otherwise smooth. `samples` should reach two beyond it, unless the run ends first.
pub fn is_glitch(samples: [Count], at: Int, ceiling: Count) -> Bool {
  if not (0 < at < samples.size - 1) or samples[at] >= ceiling { return false }
  (before, after) = (samples[at - 1], samples[at + 1])
  gap = max(min(before, after) - samples[at], samples[at] - max(before, after))
  if gap <= 0 { return false }

  // Beside a step or the top of a peak, the signal would still bend sharply without this sample.
  mean = mean_of_neighbors(samples, at)
  if at >= 2 and gap <= 2 * bend(samples[at - 2], before, mean) { return false }
  if at + 2 < samples.size and gap <= 2 * bend(mean, after, samples[at + 2]) { return false }
  gap > 6 * roughness(samples)
}

pub fn mean_of_neighbors(samples: [Count], at: Int) -> Count {
  (samples[at - 1] + samples[at + 1]).floor_div(2)
}

fn bend(before: Count, level: Count, after: Count) -> Int { (before - 2 * level + after).abs() }

// Returns the median bend, which is 1.65 deviations of white noise, and a count more for rounding.
fn roughness(samples: [Count]) -> Int {
  bends =
    List.filled_by(samples.size - 2, at => bend(samples[at], samples[at + 1], samples[at + 2]))
  median(bends) + 1
}

// Of two middle values, this returns the higher.
fn median(values: [Int]) -> Int { values.sorted()[values.size / 2] }
