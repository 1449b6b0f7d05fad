// Tells changes that are too abrupt to be peaks or noise. README.md gives these tests to the user.
import ./cluster { Cluster }
import ./method { Count, Method }
import ./noise { least_height }

// How many samples show how rough the signal is.
pub const span = 64

// How many widths of clear baseline README.md asks for on each side of a cluster.
const clearance = 4

// With fewer samples to a width, a real peak is abrupt too.
pub fn is_looked_for(method: Method) -> Bool { method.width >= 10 }

// Whether the sample at `at` is a lone one, far above or below both of its neighbors, where the
// signal is otherwise smooth. `samples` should reach two beyond it, unless the run ends first.
// `unclipped` is the latest `span` that were below the ceiling, since a flat top hides the noise.
pub fn is_glitch(samples: [Count], at: Int, unclipped: [Count], ceiling: Count) -> Bool {
  if not (0 < at < samples.size - 1) or samples[at] >= ceiling { return false }
  (before, after) = (samples[at - 1], samples[at + 1])
  gap = max(min(before, after) - samples[at], samples[at] - max(before, after))
  if gap <= 0 { return false }

  // Beside a step or the top of a peak, the signal would still bend sharply without this sample.
  mean = mean_of_neighbors(samples, at)
  if at >= 2 and gap <= 2 * bend(samples[at - 2], before, mean) { return false }
  if at + 2 < samples.size and gap <= 2 * bend(mean, after, samples[at + 2]) { return false }

  // A run may be at the ceiling from its start.
  is_beyond_noise(gap, 3, if unclipped.size >= 4 { unclipped } else { samples })
}

pub fn mean_of_neighbors(samples: [Count], at: Int) -> Count {
  (samples[at - 1] + samples[at + 1]).floor_div(2)
}

// A change from the sample before `at`, with the totals of the jumps up and down until then.
pub data Jump { at: Int, risen: Int = 0, fallen: Int = 0 }

fn Jump.net(self) -> Int { @risen - @fallen }

// Returns the changes that are far beyond the noise and anything that a peak there could make.
pub fn find_jumps(samples: [Count], noise: F64, method: Method) -> List<Jump> {
  if not is_looked_for(method) { return [] }
  unclipped = samples.filter(sample => sample < method.ceiling)
  var jumps = List<Jump>(), passed = 0
  for at in 1..samples.size {
    if samples[at - 1] < method.ceiling { passed += 1 }
    rise = change(samples, at)
    if F64(rise.abs()) < least_height(noise) or could_be_flank(samples, at, method) { continue }

    nearby = unclipped.first_items(max(passed + span / 2, span)).last_items(span)
    if not is_beyond_noise(rise.abs(), 4, nearby) { continue }

    last = jumps.last() else Jump { at }
    jumps.push(Jump { at, risen: last.risen + max(rise, 0), fallen: last.fallen - min(rise, 0) })
  }

  jumps
}

// A peak's slope lasts, so it's never much steeper than most of the changes around it.
fn could_be_flank(samples: [Count], at: Int, method: Method) -> Bool {
  reach = max(method.width / 5, 4)
  (from, to) = (max(at - reach, 1), min(at + reach + 1, samples.size))
  rise = change(samples, at)
  var gentle = 0
  for other in from..to {
    if 3 * change(samples, other).abs() < rise.abs() { gentle += 1 }
  }

  if 2 * gentle <= to - from { return true }

  // The ceiling hides the rest of a flank. Below it, one can get six times as steep at each sample,
  // and noise adds to that.
  samples[from - 1..to].any(sample => sample >= method.ceiling) and [at - 1, at + 1].any(next => {
    from <= next < to and 12 * change(samples, next) * rise.sign() >= rise.abs()
  })
}

fn change(samples: [Count], at: Int) -> Int { samples[at] - samples[at - 1] }

// Returns how far jumps may have put a cluster's baseline out. Those that count are in it or within
// its clearance, or else on both sides, where the later ones undo the earlier. They were found in
// samples that begin at number `first`.
pub fn jump_around(found: Cluster, jumps: [Jump], first: Int, method: Method) -> F64? {
  last = try jumps.last()
  early = last_until(jumps, found.start - first - clearance * method.width)
  late = last_until(jumps, found.end - first + clearance * method.width)
  near = max(late.risen - early.risen, late.fallen - early.fallen)
  (before, after) = (early.net(), last.net() - late.net())
  undone = max(min(before, -after), min(-before, after))
  shift = max(near, undone)
  if shift > 0 { F64(shift) } else { none }
}

fn last_until(jumps: [Jump], at: Int) -> Jump {
  jumps[..jumps.partition_point(jump => jump.at <= at)].last() else Jump { at }
}

fn bend(before: Count, level: Count, after: Count) -> Int { (before - 2 * level + after).abs() }

// Whether `size` is over so many times the roughness. That's the median size of the third
// differences, which is 3 deviations of white noise, and two counts more for rounding. Second
// differences would let a crowd of narrow peaks pass for noise.
fn is_beyond_noise(size: Int, times: Int, samples: [Count]) -> Bool {
  var votes = 0
  for at in 3..samples.size {
    kink = samples[at] - samples[at - 3] - 3 * (samples[at - 1] - samples[at - 2])
    votes += if size > times * (kink.abs() + 2) { 1 } else { -1 }
  }

  votes > 0
}
