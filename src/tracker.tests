import random
import ./helpers/draws {
  Detector, any_width, draw, draw_detector, draw_shift, draw_size, faults_among,
}
import ./helpers/reports { expect_peaks, is_match, peaks_of, track }
import ./helpers/samples { Bump, Fin, Recipe, Shift, is_within, lab_peak, lab_recipe, lab_width }
import ./method { Count, Width, max_count }
import ./subjects/skimming { expect_only_skimmed }

test "touching peaks are one cluster, divided at their valleys" {
  bumps = [
    Bump { at: 300.0, height: 3000.0 },
    Bump { at: 318.0, height: 2000.0 },
    Bump { at: 336.0, height: 2500.0 },
  ]
  reports = track(Recipe { size: 600, bumps, seed: each(0..8) }.on(at => 2.0 * at))
  expect reports.size == 1
  expect_peaks(reports, bumps, 0.03)
}

test "a peak ten times the noise is found, even beside a huge one" {
  bumps = [Bump { at: 300.0, height: 1e9 }, Bump { at: 380.0, height: 50.0 }]
  expect_peaks(track(Recipe { size: 800, bumps, seed: each(0..8) }.flat()), bumps, 0.25)
}

test "a peak may be six times as wide as the run says" {
  bumps = [Bump { at: 600.0, height: 1000.0, width: each(20.0, 40.0, 60.0) }]
  expect_peaks(track(Recipe { size: 1200, bumps, seed: each(0..8) }.flat()), bumps, 0.03)
}

test "a broad peak is found when a width is nine samples" {
  bumps = [Bump { at: 540.0, height: 500.0, width: 45.0 }]
  expect_peaks(track(Recipe { size: 1080, bumps, seed: each(0..4) }.flat(), 9), bumps, 0.1)
}

// From 25 samples on, a width has between five and six points.
test "a peak of up to six widths is found, however many samples a width has" {
  width: Width = each(5..=25)
  var rng = random.new(width)
  for seed in 0..40 {
    bump = Bump {
      at: draw(edit rng, 40.0, 45.0) * F64(width),
      height: 2.0 * draw_size(edit rng, 100.0, 1000.0).abs(),
      width: draw(edit rng, 1.0, 6.0) * F64(width),
    }

    noise = 2.0 * F64(width / 5).sqrt()
    samples = Recipe { size: 85 * width, bumps: [bump], noise, seed }.flat()
    expect_peaks(track(samples, width), [bump], 0.1)
  }
}

test "the rate of sampling doesn't matter" {
  width: Width = each(3, 5, 9, 24, 100, 2500)
  bumps = [Bump { at: 30.0 * F64(width), height: 2000.0, width: F64(width) }]
  expect_peaks(track(Recipe { size: 45 * width + 1, bumps }.flat(), width), bumps, 0.02)
}

test "a flat top is one flagged peak, however long it lasts" {
  bumps = [
    Bump { at: 1500.0, height: 1e6, width: each(10.0, 300.0) },
    Bump { at: 3000.0, height: 2000.0 },
  ]
  samples = Recipe { size: 3300, bumps, ceiling: 4095, seed: each(0..4) }.flat()
  peaks = peaks_of(track(samples, ceiling: 4095))
  expect peaks.map(peak => peak.is_saturated()) == [true, false]
  expect (peaks[0].apex - 1500).abs() <= 2
}

test "one sample at the ceiling is flagged, wherever it is and however little it stands out" {
  at = each(0, 1, 20, 33, 200, 399, 400)
  var samples = Recipe { size: 401, noise: 1.0 }.flat()
  samples[at] = 1006
  [peak] = peaks_of(track(samples, ceiling: 1006)) else panic("there should be one peak")
  expect peak.is_saturated() and peak.start <= at <= peak.end
}

test "a peak at either end of a run is reported as cut short" {
  bump = Bump { at: each(0.0, 8.0, 492.0, 499.0), height: 2000.0 }
  reports = track(Recipe { size: 500, bumps: [bump], seed: each(0..4) }.flat())
  expect reports.map(report => (report.footing, report.cluster.peaks.size)) == [(:cut_short, 1)]
  expect (F64(reports[0].cluster.peaks[0].apex) - bump.at).abs() <= 3.0
}

test "a signal that's stuck at the ceiling is reported in parts" {
  bumps = [Bump { at: 260_500.0, height: 2000.0 }]
  samples = Recipe { size: 261_000, bumps, ceiling: 4095 }.on(at => if 500.0 <= at < 260_000.0 {
    9999.0
  } else {
    1000.0
  })

  reports = track(samples, ceiling: 4095)
  expect reports.map(report => (report.footing, report.cluster.peaks[0].is_saturated()))
    == [(:cut_short, true), (:cut_short, true), (:steady, false)]
  expect_peaks(reports[2..], bumps, 0.02)
}

test "a peak of six widths is one peak, and not a drift" {
  bumps = [Bump { ..lab_peak(400.0), width: 360.0 }]
  recipe = Recipe { size: 9000, bumps, noise: each(0.0, 2.0, 5.0) }
  reports = track(recipe.on(_ => 2000.0), lab_width)
  expect_peaks(reports, bumps, 0.03)
  expect (peaks_of(reports)[0].apex - 4000).abs() <= 5
}

test "a broad peak isn't lost when a narrow one rides on its tail" {
  broad = Bump { at: 2500.0, height: each(50.0, 450.0), width: 340.0 }
  rider = Bump { at: each(2900.0, 3000.0), height: 160.0, width: 60.0 }
  samples = Recipe { size: 6000, bumps: [broad, rider], seed: each(0..8) }.flat()
  expect peaks_of(track(samples, lab_width)).size == 2
}

test "a long flat top is one flagged peak, though the baseline shifts under it" (seed: u32) {
  var rng = random.new(Int(seed))
  bumps = [Bump { at: 3000.0, height: 1e6, width: draw(edit rng, 60.0, 600.0) }]
  time = draw(edit rng, 295.0, 305.0)
  shift = Shift { time, step: draw(edit rng, -900.0, 900.0), turn: draw(edit rng, -10.0, 10.0) }
  recipe = Recipe { ..lab_recipe(600, bumps, Int(seed)), ceiling: 6000 }
  reports = track(recipe.over_time(now => shift.level(now)), lab_width, 6000)
  expect peaks_of(reports).count(peak => peak.is_saturated()) == 1
}

// Holds a level, and adds a slope and a zigzag to it.
data Segment { size: u8, level: Count, slope: i8, zigzag: u8 }

test "any signal can be measured" (segments: List<Segment>, width: u8, ceiling: Count) {
  var samples = List<Count>()
  for segment in segments {
    for at in 0..Int(segment.size) {
      level = segment.level + at * segment.slope + at % 2 * segment.zigzag
      samples.push(level.clamp(-max_count, max_count))
    }
  }

  peaks = peaks_of(track(samples, 2 + Int(width) % 20, ceiling))
  expect peaks.any(peak => peak.is_saturated()) == samples.any(sample => sample >= ceiling)
  _ = expect_only_skimmed(samples, 2 + Int(width) % 20, ceiling, 2)
}

// Returns a triangle of any lean that begins at `start`, and is up to `widest` widths wide.
fn Detector.draw_fin(self, edit rng: random.Rng, start: F64, widest: F64, lowest: F64) -> Fin {
  base = 2.0 * @draw_length(edit rng, 1.0, widest)
  steep = if rng.chance(0.8) { @draw_length(edit rng, 0.2, 1.0) } else { base / 3.0 }
  rise = if rng.chance(0.5) { steep } else { base - steep }
  Fin { at: start + rise, height: @draw_height(edit rng, lowest, 1e7), rise, fall: base - rise }
}

test "a tall peak of any lean, up to six widths, is found promptly and has its area" {
  expect faults_among(1000, seed => {
    var rng = random.new(seed)
    detector = draw_detector(edit rng, seed, any_width(seed))
    fin = detector.draw_fin(edit rng, detector.draw_length(edit rng, 4.0, 40.0), 6.0, 500.0)
    slope = detector.draw_slope(edit rng)
    length = fin.at + fin.fall + detector.draw_length(edit rng, 4.0, 30.0)
    [report] = detector.run(length, [], at => slope * at + fin.level(at)) else return false
    report.cluster.peaks is [peak]
      and is_within(peak.area, 0.03, fin.area())
      and report.delay <= 20 * detector.width
  }) == []
}

test "a tall peak of any lean has its area four widths after a step or a corner" {
  expect faults_among(500, seed => {
    var rng = random.new(seed)
    detector = draw_detector(edit rng, seed, any_width(seed))
    (per_second, shift) = (detector.per_second(), draw_shift(edit rng, 120.0))
    start = shift.time * per_second + detector.draw_length(edit rng, 4.0, 12.0)
    fin = detector.draw_fin(edit rng, start, 6.0, 5000.0)
    reports =
      detector.run(400.0 * per_second, [], at => { shift.level(at / per_second) + fin.level(at) })

    peaks_of(reports) is [peak] and is_within(peak.area, 0.03, fin.area())
  }) == []
}

// They may overlap, and the run may end once the last is halfway down.
test "no tall peak is lost from a crowd of bells and overloaded peaks" {
  expect faults_among(500, seed => {
    var rng = random.new(seed), bumps = List<Bump>(), fins = List<Fin>()
    detector = draw_detector(edit rng, seed, any_width(seed))
    var start = detector.draw_length(edit rng, 4.0, 30.0)
    for _ in 0..1 + rng.below(6) {
      if rng.chance(0.5) {
        width = detector.draw_length(edit rng, 1.0, 3.0)
        height = detector.draw_height(edit rng, 2000.0, 1e7)
        bumps.push(Bump { at: start + 3.0 * width, height, width })
        start += 3.0 * width + detector.draw_length(edit rng, 0.0, 7.0)
      }

      fin = detector.draw_fin(edit rng, start, 5.5, 2000.0)
      fins.push(fin)
      start = fin.at + fin.fall + detector.draw_length(edit rng, -0.5, 6.0)
    }

    last = fins[fins.size - 1]
    length = last.at + last.fall / 2.0 + detector.draw_length(edit rng, 0.5, 12.0)
    reports = detector.run(length, bumps, at => fins.sum(fin => fin.level(at)))
    (bumps.map(bump => bump.at) + fins.map(fin => fin.at)).all(apex => {
      reports.any(report => F64(report.cluster.start) <= apex <= F64(report.cluster.end))
    })
  }) == []
}

// This has the front of an overloaded peak, until it lasts too long.
test "a corner up is no peak, whatever the baseline does twelve widths later" {
  expect faults_among(500, seed => {
    var rng = random.new(seed)
    detector = draw_detector(edit rng, seed, any_width(seed))
    corner = Shift {
      time: draw(edit rng, 60.0, 120.0),
      turn: draw_size(edit rng, 5.0, 2000.0).abs(),
    }

    time = corner.time + 72.0
    next = [
      draw_shift(edit rng, time),
      Shift { time, step: -72.0 * corner.turn },
      Shift { time, turn: -2.0 * corner.turn },
    ][rng.below(3)]
    per_second = detector.per_second()
    length = (time + draw(edit rng, 24.0, 120.0)) * per_second
    detector.run(length, [], at => corner.level(at / per_second) + next.level(at / per_second))
      == []
  }) == []
}

// The closest have only just got valleys. Half of the rows are even, and the rest nearly so.
test "a row of tall peaks has its area, however close, and leaves a later peak its own" {
  expect faults_among(500, seed => {
    var rng = random.new(seed), bumps = List<Bump>()
    detector = draw_detector(edit rng, seed, any_width(seed))
    width = F64(detector.width)
    gap = detector.draw_length(edit rng, 0.8, 1.6)
    height = detector.draw_height(edit rng, 500.0, 1e7)
    spread = if rng.chance(0.5) { 0.0 } else { draw(edit rng, 0.0, 0.05) }
    var at = detector.draw_length(edit rng, 6.5, 40.0)
    for _ in 0..3 + rng.below(50) {
      bumps.push(Bump { at, height: height * (1.0 + 2.0 * draw(edit rng, -spread, spread)), width })
      at += gap * (1.0 + draw(edit rng, -spread, spread))
    }

    lone = Bump { at: at + 12.0 * width, height: 1000.0 * detector.noise, width }
    peaks = peaks_of(detector.run(lone.at + 10.0 * width, bumps + [lone], _ => 1000.0))
    last = peaks.last() else return false
    row_area = peaks.sum(peak => peak.area) - last.area
    is_match(last, lone, 0.03)
      and is_within(row_area, 0.03, bumps.sum(bump => bump.area()))
      and (gap < width or peaks.size == bumps.size + 1)
  }) == []
}

// These runs are too short to show a baseline, so it's level, and adds no valley of its own.
test "a short run that rises once and falls once has at most one peak" {
  expect faults_among(5000, seed => {
    var rng = random.new(seed)
    width: Width = 2 + rng.below(60)
    sides = List.filled_by(2, _ => List.filled_by(rng.below(8), _ => rng.below(100)).sorted())
    samples = (sides[0] + [100] + sides[1].reversed()).map(level => Count(level))
    peaks_of(track(samples, width, 100 + rng.below(2))).size <= 1
  }) == []
}

test "a peak that's cut off as it begins to rise has its time at the run's end" {
  samples = Recipe { size: 2940, bumps: [lab_peak(300.0)], noise: 0.0 }.flat()
  expect peaks_of(track(samples, lab_width)).map(peak => peak.apex) == [2939]
}
