// The lower convex hull of some levels, which shows where they bulge.

// Returns how far each level is above a string that's pulled tight under them all.
pub fn above_hull(levels: [F64]) -> List<F64> {
  var touches = List<Int>()
  for at in 0..levels.size {
    while touches.last_items(2) is [from, via] and above_line(levels, via, from, at) >= 0.0 {
      touches.pop()
    }

    touches.push(at)
  }

  var heights: List<F64> = [0.0]
  for index in 1..touches.size {
    (from, to) = (touches[index - 1], touches[index])
    for at in from + 1..=to { heights.push(above_line(levels, at, from, to)) }
  }

  heights
}

fn above_line(levels: [F64], at: Int, from: Int, to: Int) -> F64 {
  levels[at] - levels[from] - (levels[to] - levels[from]) * F64(at - from) / F64(to - from)
}

expect above_hull([0.0, 5.0, -2.0, 0.0, -2.0, 4.0]) == [0.0, 6.0, 0.0, 2.0, 0.0, 0.0]
