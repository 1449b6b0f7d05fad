// With `skim`, a small peak on a big one's tail gets only what stands above that tail.
import random
import server/scenarios { write_bytes }
import /src/cluster { Peak }
import /src/footing { Footing }
import /src/helpers/audit { audit }
import /src/helpers/client { Lab, error_line, only_cluster, peaks_in, ready, send }
import /src/helpers/draws { draw, draw_size, small_width }
import /src/helpers/reports { peaks_of, track }
import /src/helpers/samples {
  Bump, Recipe, big, error_of, impurity, is_within, lab_peak, lab_signal, lab_width,
}
import /src/main { with_server }
import /src/method { Count, Ratio, Width, max_count }
import /src/reply { PeakReport }

test "a ratio is a whole number from 2 to 1000" with scenarios {
  with_server(() => {
    line = each("skim", "skim 1", "skim 1001", "skim 2.5")
    reply = write_bytes("a", "run 10 99 1\n{line}\n", 1s)
    expect reply.bytes().utf8_lossy()
      == ready + error_line("the ratio must be a whole number from 2 to 1000")
    expect reply.is_closed()
  })
}

test "skim is taken with no reply, before or after a name" with scenarios {
  with_server(() => {
    (skim, name) = ("skim {each(2, 1000)}\n", "expect 1 1 a\n")
    expect send("a", "run 1 99 2\n") == ready
    expect send("a", each(skim + name, name + skim)) == ""
    expect peaks_in(send("a", "signal 0 99 0\nend\n")).map(peak => peak.names) == [["a"]]
  })
}

const impurity_area = 638_674.0

const assay = Lab { table: "expect 240 0.3 impurity\n" }

const skim_10 = "skim 10\n"

test "an impurity on a big peak's tail gets only what stands above it" with scenarios {
  with_server(() => {
    samples = lab_signal([big, impurity])
    plain = assay.run(samples)
    expect plain.contains(`"time":239.500,`)
      and plain.contains(
        `"height":15123,"area":1303400,"saturated":false,"identity":"unknown","names":[],`
          + `"glitches":[],"parent":null,"tail":[]}`
      )

    text = assay.run(samples, skim_10)
    [parent, rider] = peaks_in(text) else panic("there should be two peaks")
    expect rider.names == ["impurity"] and text.contains(`"parent":200.400,"tail":[`)
    expect 239.8 <= rider.time <= 240.2
    expect is_within(rider.height, 0.05, 10_000.0) and is_within(rider.area, 0.05, impurity_area)
    expect parent.time == 200.4 and parent.height == 989_969 and parent.end == 290.3
    expect parent.parent is none and parent.tail == []
    expect parent.area + rider.area == 117_868_511

    found = only_cluster(text)
    expect found == only_cluster(plain) and found.footing == :steady and found.peaks == 2
    expect assay.run(samples, skim_10, per_line: 1) == text
    audit(found, [parent, rider], samples, 10.0, 10_000_000)
  })
}

test "an impurity is skimmed in noise too" with scenarios {
  with_server(() => {
    samples = Recipe { size: 9000, bumps: [big, impurity], seed: each(0..3) }.flat()
    expect is_within(peaks_in(assay.run(samples, skim_10))[1].area, 0.05, impurity_area)
  })
}

test "a peak rides only if it meets its own run's ratio" with scenarios {
  with_server(() => {
    samples = lab_signal([big, impurity])
    plain = assay.run(samples)
    expect assay.run(samples, "skim 66\n") == plain
    expect assay.run(samples, "skim 65\n") == assay.run(samples, skim_10)
    expect assay.run(samples) == plain
  })
}

test "peaks ride on a solvent front that's cut off at the ceiling" with scenarios {
  with_server(() => {
    bells = [300.0, 340.0, 380.0].map(time => lab_peak(time, 5000.0))
    samples = lab_signal([lab_peak(100.0, 5e6, 20.0)] + bells, 1_000_000)
    lab = Lab { ..assay, ceiling: 1_000_000 }
    expect peaks_in(lab.run(samples))[1..].map(peak => peak.area) == [1_622_644, 650_753, 398_867]

    peaks = peaks_in(lab.run(samples, skim_10))
    expect peaks.map(peak => peak.saturated) == [true, false, false, false]
    expect peaks[1..].all(peak => peak.parent == 121.2 and is_within(peak.area, 0.05, 319_338.0))
    expect peaks.sum(peak => peak.area) == 815_072_506
  })
}

test "riders that touch share no sample" with scenarios {
  with_server(() => {
    samples = lab_signal([big, lab_peak(242.0, 1e4), lab_peak(252.0, 1e4)])
    peaks = peaks_in(assay.run(samples, skim_10))
    expect peaks.size == 3 and peaks[1].end == 246.9 and peaks[2].start == 247
    expect peaks[1..].all(peak => peak.parent == 200.4 and is_within(peak.area, 0.1, impurity_area))
    expect peaks.sum(peak => peak.area) == 118_507_185
  })
}

test "the main peaks around a parent and its rider are unchanged" with scenarios {
  with_server(() => {
    samples = lab_signal([lab_peak(180.0, 1e4), big, impurity, lab_peak(265.0, 2e5)])
    plain = peaks_in(assay.run(samples))
    [early, parent, rider, late] =
      peaks_in(assay.run(samples, skim_10)) else panic("there should be four")
    expect early == plain[0] and early.area == 638_480
    expect late == plain[3] and late.area == 12_819_197
    expect parent.end == 254.6 and parent.area + rider.area == 117_821_711
    expect rider.parent == parent.time and is_within(rider.area, 0.05, impurity_area)
  })
}

test "nothing rides on a plain bell, and a saturated peak rides on nothing" with scenarios {
  with_server(() => {
    (bumps, ceiling, saturated, area) = each(
      ([lab_peak(200.0, 1e6), lab_peak(215.0, 1e4)], Count(10_000_000), false, 629_330),
      ([big, impurity], Count(15_000), true, 1_303_400),
    )
    samples = lab_signal(bumps)
    lab = Lab { ..assay, ceiling }
    text = lab.run(samples, skim_10)
    expect text == lab.run(samples)
    expect peaks_in(text).map(peak => peak.saturated) == [saturated, saturated]
    expect peaks_in(text)[1].area == area
  })
}

test "a glitch in a rider is listed in its parent too" with scenarios {
  with_server(() => {
    var samples = lab_signal([big, impurity])
    samples[2400] = 0
    peaks = peaks_in(assay.run(samples, skim_10))
    expect peaks.map(peak => peak.glitches) == [[240], [240]] and peaks[1].parent == 200.4
    expect peaks.sum(peak => peak.area) == 117_868_503

    samples[2400] = 15_952
    expect peaks.map(peak => PeakReport { ..peak, glitches: [] })
      == peaks_in(assay.run(samples, skim_10))
  })
}

test "a jump is weighed against the areas both with and without skimming" with scenarios {
  with_server(() => {
    // The next peak leaves the impurity few samples, but by itself it has all of the tail's.
    (next, jump, plain, skimmed) = each(
      (2e5, 60, Footing.steady, Footing.steady),
      (2e5, 130, Footing.steady, Footing.shifted),
      (0.0, 70, Footing.shifted, Footing.shifted),
    )
    var samples = lab_signal([big, impurity, lab_peak(265.0, next)])
    for edit sample in samples[1800..2850] { sample += jump }
    expect only_cluster(assay.run(samples)).footing == plain

    text = assay.run(samples, skim_10)
    expect only_cluster(text).footing == skimmed and peaks_in(text)[1].parent is not none
  })
}

// Expects skimming to move area from riders to their parents, and to change nothing else. Returns
// how many riders there were.
pub fn expect_only_skimmed(samples: [Count], width: Width, ceiling: Count, ratio: Ratio) -> Int {
  (plain, skimmed) = (track(samples, width, ceiling), track(samples, width, ceiling, ratio))
  expect skimmed.map(report => report.delay) == plain.map(report => report.delay)
  for at, report in skimmed {
    (found, before) = (report.cluster, plain[at].cluster)
    expect found.start == before.start and found.end == before.end
    expect found.baseline == before.baseline and found.area == before.area
    expect report.footing == plain[at].footing
      or (report.footing is :shifted and plain[at].footing is :steady)
  }

  divided = peaks_of(plain)
  var next = 0
  for peak in peaks_of(skimmed) {
    own = divided[next..next + 1 + peak.riders.size]
    area = own.sum(each => each.area) - peak.riders.sum(rider => rider.area)
    expect peak == Peak { ..own[0], end: own[own.size - 1].end, area, riders: peak.riders }
    expect own[1..].all(each => not each.is_saturated() and ratio * each.height <= peak.height)
    next += own.size
  }

  expect next == divided.size and divided.all(peak => peak.riders.is_empty())
  peaks_of(skimmed).sum(peak => peak.riders.size)
}

test "skimming a crowd of peaks only moves area from riders to their parents" (seed: u32) {
  var rng = random.new(Int(seed))
  width = small_width(Int(seed))
  size = F64(width)
  bumps = List.filled_by(2 + rng.below(20), _ => Bump {
    at: draw(edit rng, -2.0, 70.0) * size,
    height: draw_size(edit rng, 10.0, 1e6).abs() * if rng.chance(0.1) { -1.0 } else { 1.0 },
    width: draw(edit rng, 0.2, 3.0) * size,
    tail: if rng.chance(0.5) { draw(edit rng, 0.0, 5.0) * size } else { 0.0 },
  })

  ceiling = Count(1000 + draw_size(edit rng, 1e3, 1e7).abs().to_int_clamped())
  recipe = Recipe { size: 100 * width, bumps, noise: each(0.0, 5.0), seed: Int(seed), ceiling }
  _ = expect_only_skimmed(recipe.flat(), width, ceiling, 2 + rng.below(10))
}

test "a long row of riders is skimmed off one tail" {
  gap = each(15.0, 25.0, 32.0, 45.0)
  bumps = [Bump { at: 200.0, height: 1e7, tail: 40.0 }]
    + List.filled_by(12, at => { Bump { at: 420.0 + gap * F64(at), height: 1e5 } })

  samples = Recipe { size: 1500, bumps }.flat()
  expect expect_only_skimmed(samples, 10, max_count, 10) == 12
  riders = peaks_of(track(samples, skim: 10))[0].riders
  expect riders.all(rider => is_within(rider.area, 0.1, bumps[1].area()))
}

// Returns how far out a rider's area is, on a tail that halves in so many widths. It's none if the
// rider has no valley, or is too high to ride.
fn skim_error(seed: Int, halving: F64, is_smeared: Bool) -> F64? {
  var rng = random.new(seed)
  width = small_width(seed)
  size = F64(width)

  // A third of the riders are as low and as broad as they may be. The `noise` is about two counts.
  is_hardest = seed % 3 == 0
  breadth = if is_hardest { 1.5 } else { draw(edit rng, 1.0, 1.5) }
  height = if is_hardest { 1000.0 } else { draw_size(edit rng, 1e3, 1e5).abs() }
  parent = Bump {
    at: draw(edit rng, 20.0, 21.0) * size,
    height: height * draw_size(edit rng, 4.0, 2000.0).abs(),
    width: size,
    tail: if is_smeared { 0.0 } else { halving * size },
  }

  length = (40.0 + 25.0 * halving).to_int_clamped() * width
  lag = if is_smeared { 1.0 / (1.0 - (-1.0 / (halving * size)).exp2()) } else { 1.0 }
  under = Recipe { size: length, bumps: [parent], noise: 0.0, lag }.on(_ => 0.0)

  // Beyond a few times its own height, the tail leaves a rider no valley.
  beneath = height * draw_size(edit rng, 0.01, 2.0 * halving).abs()
  at = try under.find_last_where(level => F64(level) >= beneath)
  rider = Bump { at: F64(at) + rng.float(), height, width: breadth * size }
  recipe = Recipe { size: length, bumps: [rider], noise: 2.0 * F64(width / 5).sqrt(), seed }
  samples = recipe.on(time => 1000.0 + F64(under[time.to_int_clamped()]))

  [report] = track(samples, width) else return none
  [first, second] = report.cluster.peaks else return none
  if first.height < 2 * second.height { return none }
  area = peaks_of(track(samples, width, skim: 2))[0].riders.first()?.area else second.area
  error_of(area, rider.area())
}

// README.md gives this as a rate, so it's counted over fixed seeds.
test "a rider's area is within 10% in 19 runs of 20, on any allowed tail" {
  set_time_limit(120s)
  (halving, is_smeared) = (each(0.5, 1.0, 2.0, 4.0), each(false, true))
  errors = List.filled_by(200, seed => skim_error(seed, halving, is_smeared)).filter_map(it => it)
  expect errors.size >= 80
  expect 20 * errors.count(error => error > 0.1) <= errors.size
}

test "nothing rides on a bell of any width, whether or not it's saturated" (seed: u32) {
  var rng = random.new(Int(seed))
  bell = Bump {
    at: draw(edit rng, 1500.0, 1501.0),
    height: 1e6,
    width: draw(edit rng, 60.0, 240.0),
  }

  small = Bump {
    at: bell.at + draw(edit rng, 1.0, 1.6) * (bell.width + 90.0),
    height: draw_size(edit rng, 1e3, 1e5).abs(),
    width: draw(edit rng, 60.0, 90.0),
  }

  ceiling = Count(each(300_000, max_count))
  recipe = Recipe { size: 3500, bumps: [bell, small], seed: Int(seed), ceiling }
  expect peaks_of(track(recipe.flat(), lab_width, ceiling, 2)).all(peak => peak.riders.is_empty())
}
