// Finds the valleys and apexes of a cluster, from its smoothed heights above the baseline.
import ./cluster { Outline }

// What becomes of a window that would reach past the first or the last height.
pub type Edges =
  | trimmed  // It loses the part that sticks out.
  | slid     // It moves inward, and keeps its size.

// Returns the mean of each height's window, which has those within `radius` of it.
pub fn smooth(heights: [Int], radius: Size, edges: Edges = :trimmed) -> List<F64> {
  var totals: List<Int> = [0]
  for at, height in heights { totals.push(totals[at] + height) }

  narrowest = if edges is :slid { 2 * radius + 1 } else { 0 }
  List.filled_by(heights.size, at => {
    low = max(min(at - radius, heights.size - narrowest), 0)
    high = min(max(at + radius + 1, narrowest), heights.size)
    F64(totals[high] - totals[low]) / F64(high - low)
  })
}

// Outlines a cluster. A dip is a valley only if it's at least `least_depth` deep on both sides.
pub fn trace_outline(levels: [F64], least_depth: F64) -> Outline {
  valleys = find_valleys(levels, least_depth)
  edges = [0] + valleys + [levels.size - 1]
  apexes = List.filled_by(valleys.size + 1, at => {
    edges[at] + find_apex(levels[edges[at]..edges[at + 1] + 1])
  })

  Outline { apexes, valleys }
}

fn find_valleys(levels: [F64], least_depth: F64) -> List<Int> {
  var valleys = List<Int>()
  var is_climbing = true
  var turn = 0  // the highest point of this climb, or the lowest of this descent
  for at, level in levels {
    progress = if is_climbing { level - levels[turn] } else { levels[turn] - level }
    if progress > 0.0 {
      turn = at
    } else if -progress >= max(least_depth, ripple(level)) {
      if not is_climbing { valleys.push(turn) }
      is_climbing = not is_climbing
      turn = at
    }
  }

  valleys
}

// A detector's noise grows with its signal, so the baseline's noise is too low a bar on a tall
// peak.
fn ripple(level: F64) -> F64 { level / 100.0 }

// Returns the center of mass of the peak's top quarter. That's steadier in noise than the highest
// sample.
pub fn find_apex(levels: [F64]) -> Int {
  highest = levels.find_max_by(level => level) else panic("a peak has a sample")
  shoulder = max(levels[0], levels[levels.size - 1])
  cut = levels[highest] - (levels[highest] - shoulder) / 4.0

  var mass = 0.0, moment = 0.0
  for at, level in levels {
    if level < cut { continue }
    weight = level - cut + least_weight
    mass += weight
    moment += weight * F64(at)
  }

  (moment / mass).round().to_int(0, levels.size - 1) else panic("a center is among its points")
}

// This gives a center to a peak that's all flat, or whose highest point is at its edge.
const least_weight = 0.001
