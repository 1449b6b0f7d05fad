// A tall peak doesn't hide a shift in the baseline under a small one beside it.
import random
import server/scenarios
import /src/helpers/client { Lab, areas_in, clusters_in }
import /src/helpers/draws { Detector, any_width, draw_detector, draw_size, faults_among }
import /src/helpers/reports { Report, expect_right, is_match, lab_track, peaks_of }
import /src/helpers/samples { Bump, Shift, clean_or_noisy, is_within, lab_peak, lab_recipe }
import /src/main { with_server }

// Expects the small peak of 2,000 to be marked or right, and to be both steady and right if the
// baseline keeps its first level.
fn expect_right_or_marked(bumps: [Bump], baseline: fn(F64) -> F64) {
  is_flat = each(false, true)
  text = Lab {}.run(clean_or_noisy(bumps, time => baseline(if is_flat { 0.0 } else { time })))
  [_, area] = areas_in(text) else panic("there should be two peaks")
  footing = clusters_in(text).last()?.footing
  expect (footing == :steady and is_within(area, 0.03, 127_732.0))
    or (footing == :shifted and not is_flat)
}

test "a tall peak doesn't hide a step under a small one" with scenarios {
  with_server(() => {
    (small, fall) = each((318.0, 322.0), (335.0, 339.0))
    expect_right_or_marked([lab_peak(300.0, 1e5), lab_peak(small, 2000.0)], time => {
      10_000.0 - 1000.0 * ((time - fall) / 6.0).clamp(0.0, 1.0)
    })
  })
}

test "a tall peak doesn't hide a corner under a small one" with scenarios {
  with_server(() => {
    expect_right_or_marked([lab_peak(300.0, 1e6), lab_peak(318.0, 2000.0)], time => {
      100_000.0 - 100.0 * max(time - 318.0, 0.0)
    })
  })
}

test "a step that matters only to a small peak doesn't mark a tall one's own cluster" {
  bumps = [lab_peak(300.0, 1e5), lab_peak(335.0)]
  reports = lab_track(lab_recipe(600, bumps, each(0..3)), time => {
    -500.0 * ((time - 339.0) / 6.0).clamp(0.0, 1.0)
  })

  expect reports[0].footing == :steady
  expect_right(reports[0], bumps[0])
}

// A small peak near a taller one, a broad one or a row, and a step or a corner of any size near
// the small one. It's drawn over `length` samples.
data Neighbors { detector: Detector, small: Bump, bumps: List<Bump>, shift: Shift, length: F64 }

fn draw_neighbors(seed: Int) -> Neighbors {
  var rng = random.new(seed)
  detector = draw_detector(edit rng, seed, any_width(seed))
  width = F64(detector.width)
  small = Bump { at: 55.0 * width, height: detector.draw_height(edit rng, 2000.0, 1e4), width }
  height = small.height * draw_size(edit rng, 2.0, 2000.0).abs()
  breadth = if rng.chance(0.3) { detector.draw_length(edit rng, 1.0, 4.0) } else { width }
  gap = 2.0 * breadth + detector.draw_length(edit rng, 1.0, 4.5)
  way = if rng.chance(0.5) { 1.0 } else { -1.0 }
  tall = List.filled_by(if breadth == width { 1 + rng.below(4) } else { 1 }, at => {
    Bump { at: small.at + way * (gap + 2.5 * width * F64(at)), height, width: breadth }
  })

  time = small.at + detector.draw_length(edit rng, -6.0, 6.0)
  size = small.height * draw_size(edit rng, 0.003, 2.0)
  shift = if rng.chance(0.5) {
    Shift { time, step: size }
  } else {
    Shift { time, turn: size / width }
  }

  length = detector.draw_length(edit rng, 0.01, 2.0)
  Neighbors { detector, small, bumps: tall + [small], shift, length }
}

fn Neighbors.reports(self) -> List<Report> {
  @detector.run(2.0 * @small.at, @bumps, at => {
    @shift.level(at) * if @shift.step == 0.0 { 1.0 } else { min((at - @shift.time) / @length, 1.0) }
  })
}

// A step of a few tens of times the noise can pass for drift across a row. README.md has that
// limit.
test "a small peak is right or marked, whatever stands beside it and however the baseline shifts" {
  faults = faults_among(2000, seed => {
    drawn = draw_neighbors(seed)
    peaks_of(drawn.reports().filter(report => report.footing is :steady)).all(peak => {
      not is_match(peak, drawn.small, F64.infinity())
        or is_within(peak.area, 0.03, drawn.small.area())
    })
  })

  expect faults.size <= 1
}

// The few that are marked have a short gap between two feet, which passes for a new baseline.
test "peaks on a flat baseline are seldom marked, however unequal they are" {
  faults = faults_among(500, seed => {
    reports = Neighbors { ..draw_neighbors(seed), shift: Shift { time: 0.0 } }.reports()
    reports.size > 0 and reports.all(report => report.footing is :steady)
  })

  expect faults.size <= 5
}
