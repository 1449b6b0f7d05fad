fn outline_of(levels: [Int], least_depth: F64) -> (List<Int>, List<Int>) {
  outline = trace_outline(smooth(levels, 0), least_depth)
  (outline.apexes, outline.valleys)
}

expect smooth([3, 6, 0, 12], 1) == [4.5, 3.0, 6.0, 6.0]
expect smooth([3, 6, 0, 12], 1, :slid) == [3.0, 3.0, 6.0, 6.0]

expect outline_of([5], 8.0) == ([0], [])
expect outline_of([1, 20, 50, 20, 1], 8.0) == ([2], [])

test "touching peaks are divided at the lowest point between them" {
  expect outline_of([1, 50, 30, 12, 10, 11, 40, 5, 90, 1], 8.0) == ([1, 6, 8], [4, 7])
}

test "a dip must be deep enough on both sides" {
  expect outline_of([1, 50, 20, 28, 1], 8.0).1 == [2]
  expect outline_of([1, 50, 20, 27, 1], 8.0).1 == []
  expect outline_of([1, 27, 20, 50, 1], 8.0).1 == []
}

test "a ripple on a tall peak isn't a valley" {
  expect outline_of([1, 10_000, 9_950, 10_000, 1], 8.0) == ([2], [])
  expect outline_of([1, 10_000, 9_850, 10_000, 1], 8.0) == ([1, 3], [2])
}

test "a flat top's apex is its middle" {
  expect outline_of([1, 40, 99, 99, 99, 99, 99, 40, 1], 8.0) == ([4], [])
  expect outline_of([99, 99, 99], 8.0) == ([1], [])
}

test "a peak that's cut off while it rises has its apex at the end" {
  expect outline_of([1, 20, 50], 8.0) == ([2], [])
}
