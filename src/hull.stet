// Pulls a string tight under some evenly spaced levels.

// Returns where the string touches them, in order. That includes the first and the last.
pub fn find_touches(levels: [F64]) -> List<Int> {
  var touches = List<Int>()
  for at in 0..levels.size {
    while touches.last_items(2) is [from, via] and above_line(levels, via, from, at) >= 0.0 {
      touches.pop()
    }

    touches.push(at)
  }

  touches
}

// Returns how far the level at `at` is above the straight line between two others.
pub fn above_line(levels: [F64], at: Int, from: Int, to: Int) -> F64 {
  levels[at] - levels[from] - (levels[to] - levels[from]) * F64(at - from) / F64(to - from)
}
