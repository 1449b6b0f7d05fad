import ./helpers/samples { Bump }

const lab = Method { rate: 1, ceiling: 1_000_000_000, width: 20 }

fn levels_of(bumps: [Bump]) -> List<F64> {
  List.filled_by(600, at => bumps.sum(bump => bump.level(F64(at))))
}

fn big(tail: F64) -> Bump { Bump { at: 100.0, height: 1e6, width: 20.0, tail } }

fn small(at: F64) -> Bump { Bump { at, height: 1e4, width: 20.0 } }

// Divides the levels at their valleys.
fn spans_of(levels: [F64]) -> List<Span> {
  shape = outline.trace_outline(levels, 8.0)
  edges = [0] + shape.valleys + [levels.size - 1]
  List.filled_by(shape.apexes.size, at => {
    Span { start: edges[at], apex: shape.apexes[at], end: edges[at + 1] }
  })
}

test "a peak that halves in half a width has a tail, and a bell of any width has none" {
  (width, tail) = (each(20.0, 40.0), each(0.0, 10.0))
  levels = levels_of([Bump { ..big(tail), width }, small(100.0 + 4.5 * width)])
  expect has_tail(levels, spans_of(levels)[0], 1.0) == (tail > 0.0)
}

test "a bell has no tail, though another peak hides its front" {
  levels = levels_of([Bump { ..big(0.0), at: 70.0 }, big(0.0), small(160.0)])
  expect not has_tail(levels, spans_of(levels)[1], 1.0)
}

// Skims the first `count` peaks after the parent, and expects each tail to be near the true one.
fn expect_tails(bumps: [Bump], count: Int, error: F64) -> List<Skim> {
  levels = levels_of(bumps)
  peaks = spans_of(levels)
  skims = find_skims(levels, peaks[0].apex, peaks[1..1 + count], 0.5, lab)
  expect skims.size == count
  for index, skim in skims {
    rider = bumps[1 + index]
    expect (F64(skim.apex) - rider.at).abs() <= 1.0
    truth = List.filled_by(skim.tail.size, at => bumps[0].level(F64(skim.start + at)))
    expect (F64(skim.tail.sum()) - truth.sum(level => level)).abs() <= error * rider.area()
  }

  skims
}

test "a tail is drawn from one foot of a rider to the other" {
  (tail, at) = each((10.0, 195.0), (20.0, 260.0), (80.0, 500.0))
  rider = Bump { ..small(at), width: each(10.0, 20.0, 30.0) }
  skim = expect_tails([big(tail), rider], 1, 0.03)[0]
  expect 1.0 <= (at - F64(skim.start)) / rider.width <= 2.0
  expect 1.0 <= (F64(skim.start + skim.tail.size) - at) / rider.width <= 2.0
}

test "riders that touch are divided at their valley above the tail" {
  skims = expect_tails([big(20.0), small(250.0), small(280.0)], 2, 0.03)
  expect skims[0].start + skims[0].tail.size == 265 and skims[1].start == 265
}

test "a tail goes on falling under the front of the next main peak" {
  next = Bump { ..small(290.0), height: 3e5 }
  _ = expect_tails([big(20.0), small(250.0), next], 1, 0.03)
}

test "a rider keeps its own tail" {
  _ = expect_tails([big(10.0), Bump { ..small(190.0), tail: 6.0 }], 1, 0.05)
}

test "a slow tail after a sharp drop is followed too" {
  levels = List.filled_by(600, at => {
    slow = Bump { ..big(60.0), height: 1e5 }
    [big(0.0), slow, small(240.0)].sum(bump => bump.level(F64(at)))
  })

  [skim] = find_skims(levels, 100, spans_of(levels)[1..], 0.5, lab) else panic("there's one rider")
  own = levels[skim.start..skim.start + skim.tail.size]
  expect ((own.sum(level => level) - F64(skim.tail.sum())) / small(0.0).area() - 1.0).abs() <= 0.03
}

test "a peak with nothing above the tail isn't skimmed" {
  levels = List.filled_by(100, at => if at < 10 { 1000.0 } else { 0.0 })
  expect find_skims(levels, 5, [Span { start: 50, apex: 60, end: 70 }], 0.5, lab) == []
}
