// A tail is part of its peak, and neither marks the next one nor hides a shift under it.
import random
import server/scenarios
import /src/footing { Footing }
import /src/helpers/client { Lab, areas_in, clusters_in }
import /src/helpers/draws { Detector, any_width, draw_detector, draw_size, faults_among }
import /src/helpers/reports { peaks_of, track }
import /src/helpers/samples { Bump, Recipe, error_of, is_within, lab_peak, lab_width, row }
import /src/main { with_server }

test "a tail is part of its peak, and not a new baseline" {
  bumps = [lab_peak(200.0), lab_peak(400.0)]
  recipe = Recipe { size: 6000, bumps, noise: each(0.0, 5.0), lag: each(30.0, 60.0, 90.0) }
  reports = track(recipe.on(_ => 2000.0), lab_width)
  expect reports.map(report => (report.footing, report.cluster.peaks.size))
    == [(:steady, 1), (:steady, 1)]
  expect reports.all(report => is_within(report.cluster.area, 0.03, bumps[0].area()))
}

// Returns each peak's footing, and whether it has its bump's area.
fn verdicts_in(text: Str, bumps: [Bump]) -> List<(Footing, Bool)> {
  footings = clusters_in(text).flat_map(found => List.filled(found.peaks, found.footing))
  areas = areas_in(text)
  List.filled_by(areas.size, at => (footings[at], is_within(areas[at], 0.03, bumps[at].area())))
}

test "a right peak on a flat baseline is steady, though it follows a tailing one" with scenarios {
  with_server(() => {
    (smear, bumps) = each(
      (50.0, row(60.0, 100.0, 160.0, [1e4])),
      (50.0, row(60.0, 100.0, 160.0, [1e4]).split_off(1)),
      (60.0, row(60.0, 110.0, 610.0, [1e5, 3000.0])),
      (70.0, row(60.0, 90.0, 510.0, [1e6, 1e4])),
    )
    text = Lab {}.run(Recipe { size: 9000, bumps, noise: 0.0, smear }.flat())
    expect verdicts_in(text, bumps) == List.filled(bumps.size, (Footing.steady, true))
  })
}

test "a tailing peak doesn't hide a step or a corner under the next one" with scenarios {
  with_server(() => {
    (level, step, turn) = each((1e4, 1000.0, 0.0), (1e4, 300.0, 0.0), (1e5, 0.0, 20.0))
    bumps = [lab_peak(60.0, 1e5), lab_peak(170.0, 3000.0)]
    samples = Recipe { size: 9000, bumps, noise: 0.0, smear: 60.0 }.over_time(time => {
      level - step * ((time - 174.0) / 6.0).clamp(0.0, 1.0) - turn * max(time - 174.0, 0.0)
    })

    [first, (footing, is_right)] =
      verdicts_in(Lab {}.run(samples), bumps) else panic("there should be two peaks")
    expect first == (:steady, true)
    expect footing == :shifted or is_right
  })
}

test "tall and small peaks that tail in turn are right, and seldom marked in noise" {
  bumps = row(60.0, 80.0, 460.0, [1e6, 1e4])
  var marked = 0
  for seed in 0..100 {
    reports = track(Recipe { size: 9000, bumps, seed, smear: 60.0 }.flat(), lab_width)
    peaks = peaks_of(reports)
    expect peaks.size == 6
    for at, peak in peaks { expect is_within(peak.area, 0.03, bumps[at].area()) }
    marked += peaks_of(reports.filter(report => report.footing is not :steady)).size
  }

  expect marked <= 12
}

// Peaks that all tail alike.
data Train { detector: Detector, bumps: List<Bump> }

// The tails take `shortest` to 1.5 widths to fall to a third. The peaks are up to `broadest` widths
// wide, and twelve to `farthest` apart.
fn draw_train(seed: Int, count: Int, shortest: F64, broadest: F64, farthest: F64) -> Train {
  var rng = random.new(seed), bumps = List<Bump>()
  detector = draw_detector(edit rng, seed, any_width(seed))
  var at = detector.draw_length(edit rng, 5.0 + 3.0 * broadest, 30.0)
  for _ in 0..count {
    width = detector.draw_length(edit rng, 1.0, broadest)
    bumps.push(Bump { at, height: detector.draw_height(edit rng, 500.0, 1e6), width })
    at += detector.draw_length(edit rng, 12.0, farthest)
  }

  smear = max(detector.draw_length(edit rng, shortest, 1.5), 1.0)
  Train { detector: Detector { ..detector, smear }, bumps }
}

// A peak as it was reported, and how far out its area is.
data Outcome { bump: Bump, footing: Footing, error: F64, is_alone: Bool }

// Returns the outcome of each bump that was found.
fn Train.run(self, baseline: fn(F64) -> F64) -> List<Outcome> {
  length = @bumps[@bumps.size - 1].at + 35.0 * F64(@detector.width)
  reports = @detector.run(length, @bumps, baseline)
  @bumps.flat_map(bump => reports.filter_map(report => {
    peak =
      try report.cluster.peaks.first_where(it => (F64(it.apex) - bump.at).abs() <= 2.0 * bump.width)
    error = error_of(peak.area, bump.area())
    Outcome { bump, footing: report.footing, error, is_alone: report.cluster.peaks.size == 1 }
  }))
}

// README.md gives this as a rate, so it's counted over fixed seeds. The second kind of run is the
// hardest, and the last are long enough for one mistake to lead to another.
test "at most one right peak in fifty is marked on a straight baseline, whatever came before it" {
  set_time_limit(120s)
  (runs, count, shortest, broadest, farthest, slope) = each(
    (200, 8, 0.0, 1.0, 18.0, 0.0),
    (200, 8, 1.2, 1.0, 12.5, 0.0),
    (200, 8, 0.0, 4.0, 24.0, 0.0),
    (200, 8, 0.5, 1.0, 18.0, -3.0),
    (40, 40, 1.0, 1.0, 15.0, 0.0),
  )
  outcomes = List
    .filled_by(runs, seed => draw_train(seed, count, shortest, broadest, farthest))
    .flat_map(train => train.run(at => slope * at))
  right = outcomes.filter(outcome => outcome.error <= 0.03)
  expect outcomes.size == runs * count and 10 * right.size >= 8 * outcomes.size
  expect 50 * right.count(outcome => outcome.footing is not :steady) <= right.size
}

// By itself, such a peak is within 4%. One that touches a tail gets what's beneath it. README.md
// has the rate, and each run has three of them.
test "the tails around a small peak seldom put it out without a mark" {
  set_time_limit(120s)
  faults = faults_among(500, seed => {
    train = draw_train(seed, 6, 0.0, 1.0, 18.0)
    (noise, width) = (train.detector.noise, F64(train.detector.width))
    bumps = List.filled_by(6, at => {
      Bump {
        ..train.bumps[at],
        height: if at % 2 == 0 { train.bumps[at].height } else { 1000.0 * noise },
      }
    })

    detector = Detector { ..train.detector, smear: width }
    Train { detector, bumps }.run(_ => 1000.0).all(outcome => {
      outcome.footing is :shifted or not outcome.is_alone or outcome.error <= 0.04
    })
  })

  expect faults.size <= 35
}

// The rate is README.md's. The shift is near the last peak, which is the small one.
test "a small peak is right or marked when the baseline shifts, also after tailing peaks" {
  set_time_limit(120s)
  faults = faults_among(1500, seed => {
    var train = draw_train(seed, 2 + seed % 3, 0.0, 1.0, 18.0), rng = random.new(-seed)
    detector = train.detector
    train.bumps[train.bumps.size - 1].height = detector.draw_height(edit rng, 3000.0, 1e4)
    small = train.bumps[train.bumps.size - 1]
    time = small.at + detector.draw_length(edit rng, -6.0, 6.0)
    size = small.height * draw_size(edit rng, 0.003, 2.0)
    length = if rng.chance(0.5) { detector.draw_length(edit rng, 0.01, 2.0) } else { 0.0 }
    outcomes = train.run(at => {
      since = max(at - time, 0.0)
      size * if length > 0.0 { min(since / length, 1.0) } else { since / small.width }
    })

    outcomes.all(it => it.bump != small or it.footing is not :steady or it.error <= 0.035)
  })

  expect faults.size <= 10
}
