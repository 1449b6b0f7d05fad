// Drift, steps and corners aren't peaks, and don't spoil the peaks that stand clear of them.
import random
import server/scenarios
import /src/helpers/client { peaks_in, send, signal_lines }
import /src/helpers/draws {
  Detector, draw, draw_detector, draw_shift, draw_size, faults_among, small_width,
}
import /src/helpers/reports {
  Report, expect_peaks, expect_right, is_match, lab_track, peaks_of, track,
}
import /src/helpers/samples { Bump, Recipe, Shift, lab_peak, lab_recipe, lab_width, row }
import /src/main { with_server }
import /src/method { Width }

// The baselines that every peak should be measured on.
table drift(kind: Int, at: F64) -> F64 {
  0 | _ => 1000.0
  1 | _ => 3.0 * at
  2 | _ => -3.0 * at
  3 | _ => 2000.0 * (at / 600.0).sin()
  _ | _ => 5000.0 * (-at / 800.0).exp()
}

test "separate peaks are measured on a drifting baseline, and reported promptly" {
  kind = each(0..5)
  bumps = row(30.0, 23.0, 191.0, [2000.0], width: 1.0)
  recipe = Recipe { size: 2200, bumps, noise: each(0.0, 5.0), seed: each(0..4) }
  reports = track(recipe.on(at => drift(kind, at)))
  expect_peaks(reports, bumps, 0.02)
  expect reports.size == 8
  expect reports.all(report => report.footing is :steady and report.delay <= 60)
}

test "a crowded run keeps its baseline" {
  kind = each(0..5)
  bumps = row(30.0, 7.0, 198.0, [2000.0], width: 1.0)
  samples = Recipe { size: 2200, bumps, seed: each(0..4) }.on(at => drift(kind, at))
  expect_peaks(track(samples), bumps, 0.02)
}

test "drift and noise aren't peaks" {
  kind = each(0..5)
  recipe = Recipe { size: 5000, noise: each(0.0, 0.4, 5.0, 500.0), seed: each(0..4) }
  expect peaks_of(track(recipe.on(at => drift(kind, at)))) == []
}

test "a step, a corner or a dip in the baseline isn't a peak" {
  sign = each(1.0, -1.0)
  recipe = Recipe { size: 1500, seed: each(0..8) }
  expect peaks_of(track(recipe.on(at => if at < 500.0 { 0.0 } else { sign * 800.0 }))) == []
  expect peaks_of(track(recipe.on(at => sign * 4.0 * max(at - 500.0, 0.0)))) == []
  expect peaks_of(track(recipe.on(at => -Bump { at: 500.0, height: 900.0 }.level(at)))) == []
}

test "peaks are measured again after a step, and one on the step is marked" {
  bumps = [Bump { at: 500.0, height: 2000.0 }, Bump { at: 1200.0, height: 2000.0 }]
  recipe = Recipe { size: 1500, bumps, seed: each(0..8) }
  reports = track(recipe.on(at => if at < 500.0 { 0.0 } else { 600.0 }))
  expect reports.map(report => report.footing) == [:shifted, :steady]
  expect_peaks(reports[1..], bumps[1..], 0.02)
}

// Expects each of the recipe's peaks to be right, and nothing else, with the peaks or without them.
fn expect_all_right(recipe: Recipe, baseline: fn(F64) -> F64) {
  reports = lab_track(recipe, baseline)
  expect reports.size == recipe.bumps.size
  for at, bump in recipe.bumps { expect_right(reports[at], bump) }
  expect peaks_of(lab_track(Recipe { ..recipe, bumps: [] }, baseline)) == []
}

test "the peaks after a step are right" {
  level = each(3000.0, 1000.0)
  recipe = lab_recipe(1200, row(300.0, 90.0, 1020.0), each(0..24))
  expect_all_right(recipe, time => if time < 240.0 { 2000.0 } else { level })
}

test "a peak after a corner is right" {
  recipe = lab_recipe(600, [lab_peak(300.0)], each(0..24))
  expect_all_right(recipe, time => 2000.0 + 20.0 * min(time, 240.0))
  expect_all_right(recipe, time => 2000.0 + 20.0 * max(time - 240.0, 0.0))
}

test "a peak after a step is sent without waiting for later ones" with scenarios {
  with_server(() => {
    bumps = [lab_peak(300.0), lab_peak(390.0)]
    recipe = Recipe { size: 4500, bumps, noise: 0.0 }
    samples = recipe.on(at => if at < 2400.0 { 2000.0 } else { 3000.0 })
    peaks = peaks_in(send("a", "run 10 1000000 6\n{signal_lines(samples)}"))
    expect peaks.map(peak => peak.time) == [300, 390]
    expect peaks.all(peak => 185_856 <= peak.area <= 197_352)
  })
}

// A peak's cluster reaches 11 s each way, and README.md asks for four widths beyond that.
const clearance = 35.0

test "a peak with clear baseline on both sides is right, whatever shifts elsewhere" (seed: u32) {
  var rng = random.new(Int(seed))
  gap = draw(edit rng, 2.0 * clearance, 150.0)
  bumps = row(60.0, gap, 640.0)
  slope = draw(edit rng, -20.0, 20.0)
  var shifts = List<Shift>()
  for bump in bumps[..bumps.size - 1] {
    time = bump.at / 10.0 + draw(edit rng, clearance, gap - clearance)
    if rng.chance(0.5) { shifts.push(draw_shift(edit rng, time)) }
  }

  recipe = lab_recipe(700, bumps, Int(seed))
  expect_all_right(recipe, time => slope * time + shifts.sum(shift => shift.level(time)))
}

test "a shift beside a peak isn't a peak, and any area that it spoils is marked" (seed: u32) {
  var rng = random.new(Int(seed))
  bumps = row(100.0, 100.0, 300.0)
  offset = draw(edit rng, -clearance, clearance)
  shift = draw_shift(edit rng, 200.0 + offset)
  reports = lab_track(lab_recipe(360, bumps, Int(seed)), time => shift.level(time))
  expect reports.size >= 3
  expect_right(reports[0], bumps[0])
  expect_right(reports[reports.size - 1], bumps[2])

  // A step on a peak's flank makes a valley there, and that can't be told from any other.
  middle = reports[1..reports.size - 1]
  if offset.abs() > 11.0 { expect peaks_of(middle).size == 1 }
  expect peaks_of(middle).any(peak => (peak.apex - 2000).abs() <= lab_width)
  for report in middle {
    if report.footing is not :shifted { expect_right(report, bumps[1]) }
  }
}

fn expect_undone_shift_right(seed: Int) {
  var rng = random.new(seed)
  time = draw(edit rng, 60.0, 120.0)
  shift = draw_shift(edit rng, time)
  undone = Shift { ..shift, time: time + 72.0 }
  recipe = lab_recipe(400, [lab_peak(330.0)], seed)
  expect_all_right(recipe, now => shift.level(now) - undone.level(now))
}

test "a shift that's undone twelve widths later isn't a peak" (seed: u32) {
  expect_undone_shift_right(Int(seed))
}

test "a few noisy points don't hide a plateau's baseline" { expect_undone_shift_right(8252) }

test "a false bend before a step down doesn't pass for a peak's front" {
  expect_undone_shift_right(each(10_628, 84_460))
}

fn gradient(time: F64, middle: F64) -> F64 { 20_000.0 / (1.0 + ((middle - time) / 150.0).exp()) }

fn bleed(time: F64) -> F64 { 30_000.0 * ((time - 1800.0) / 220.0).exp() }

test "the peaks on a gradient are right" {
  recipe = lab_recipe(1800, row(150.0, 150.0, 1500.0), each(0..24))
  expect_all_right(recipe, time => 1000.0 + gradient(time, 900.0))
}

test "the peaks on column bleed are right" {
  recipe = lab_recipe(1800, row(150.0, 150.0, 1500.0), each(0..24))
  expect_all_right(recipe, time => 1000.0 + bleed(time))
}

// No baseline is seen for twenty widths here, and the bleed's bend grows by 70% meanwhile.
test "equal peaks that touch on column bleed have equal areas" {
  recipe = lab_recipe(1800, row(1500.0, 13.0, 1591.0), each(0..3))
  expect_peaks(lab_track(recipe, time => 1000.0 + bleed(time)), recipe.bumps, 0.05)
}

// A gradient or a bleed in a run of 1800 s. It may be upside down or back to front.
data Drift { is_gradient: Bool, is_reversed: Bool, scale: F64, middle: F64 }

fn Drift.level(self, time: F64) -> F64 {
  along = if @is_reversed { 1800.0 - time } else { time }
  @scale * if @is_gradient { gradient(along, @middle) } else { bleed(along) }
}

fn draw_drift(edit rng: random.Rng, most: F64) -> Drift {
  is_gradient = rng.chance(0.5)
  is_reversed = rng.chance(0.5)
  scale = draw_size(edit rng, 0.1, most)
  Drift { is_gradient, is_reversed, scale, middle: draw(edit rng, 200.0, 1600.0) }
}

// Twice the bleed is the sharpest curve that README.md allows.
test "the peaks on any smooth drift are right" (seed: u32) {
  var rng = random.new(Int(seed))
  curve = draw_drift(edit rng, 2.0)
  first = draw(edit rng, 60.0, 200.0)
  bumps = row(first, draw(edit rng, 60.0, 150.0), 1740.0)
  expect_all_right(lab_recipe(1800, bumps, Int(seed)), time => curve.level(time))
}

test "a curve under a broad peak isn't part of its area" (seed: u32) {
  var rng = random.new(Int(seed))
  curve = draw_drift(edit rng, 1.0)
  bumps =
    row(draw(edit rng, 200.0, 400.0), 300.0, 1600.0).map(bump => Bump { ..bump, width: 180.0 })
  expect_all_right(lab_recipe(1800, bumps, Int(seed)), time => curve.level(time))
}

// This is the sharpest part of the bleed, either way up and either way round.
test "a curve moves no area between peaks that touch" (seed: u32) {
  var rng = random.new(Int(seed))
  (scale, is_reversed) = (draw_size(edit rng, 0.5, 2.0), rng.chance(0.5))
  first = draw(edit rng, 150.0, 200.0)
  bumps = row(first, draw(edit rng, 11.0, 14.0), first + draw(edit rng, 15.0, 55.0))
  reports = lab_track(lab_recipe(400, bumps, Int(seed)), time => {
    scale * bleed(if is_reversed { 1800.0 - time } else { 1400.0 + time })
  })

  expect_peaks(reports, bumps, 0.04)
}

// A made-up run of 300 widths, within README.md's limits. Its baseline is the lab's, stretched to
// suit the width. Each peak has a height of its own.
data Trial { detector: Detector, bumps: List<Bump>, curve: Drift, slope: F64, shifts: List<Shift> }

type Course = shifting | curving | both

// `lowest` and `highest` are the range of the heights, as multiples of the `noise` that's reported.
fn draw_trial(seed: Int, course: Course, width: Width, lowest: F64, highest: F64) -> Trial {
  var rng = random.new(seed)
  detector = draw_detector(edit rng, seed, width)
  gap = draw(edit rng, 2.0 * clearance, 150.0)
  times = row(draw(edit rng, 60.0, 200.0), gap, 1740.0).map(bump => bump.at / 10.0)
  bumps = times.map(time => {
    height = detector.draw_height(edit rng, lowest, highest)
    Bump { at: time * detector.per_second(), height, width: F64(width) }
  })

  // Shifts are in every third gap at most, which keeps them twenty widths apart.
  gaps = match course {
    :shifting => List.filled_by((times.size - 1) / 3, at => 3 * at + 1)
    :curving => []
    :both => [rng.below(times.size - 1)]
  }

  shifts = gaps.map(at => {
    time = times[at] + draw(edit rng, clearance, gap - clearance)
    draw_shift(edit rng, time)
  })

  curve = draw_drift(edit rng, 2.0)
  Trial {
    detector,
    bumps,
    curve: if course is :shifting { Drift { ..curve, scale: 0.0 } } else { curve },
    slope: draw(edit rng, -20.0, 20.0),
    shifts,
  }
}

fn Trial.reports(self) -> List<Report> {
  width = F64(@detector.width)
  @detector.run(300.0 * width, @bumps, at => {
    time = 6.0 * at / width
    @slope * time + @curve.level(time) + @shifts.sum(shift => shift.level(time))
  })
}

// Whether it gives just its own peaks, within 3% and twenty widths.
fn Trial.is_right(self) -> Bool {
  reports = @reports()
  reports.size == @bumps.size and @bumps.all(bump => reports.any(report => {
    report.cluster.peaks is [peak]
      and is_match(peak, bump, 0.03)
      and report.delay <= 20 * @detector.width
  }))
}

// README.md gives these as rates, so they're counted over fixed seeds.
test "a moving baseline seldom gives a fault, at any width and any height well above the noise" {
  set_time_limit(120s)
  (course, most_faults) = each((Course.shifting, 1), (Course.curving, 1), (Course.both, 10))
  faults = faults_among(1000, seed => {
    trial = draw_trial(seed, course, small_width(seed), 2000.0, 1e7)
    blank = Trial { ..trial, bumps: [] }
    trial.is_right() and blank.is_right()
  })

  expect faults.size <= most_faults
}

test "a moving baseline is followed at the largest widths too" {
  set_time_limit(120s)
  expect draw_trial(1, each(Course.all), each(251, 2500), 2000.0, 1e7).is_right()
}

// Whether each of its peaks is found once, with its area out by no more than this fraction.
fn Trial.has_every_peak(self, error: F64) -> Bool {
  peaks = peaks_of(@reports())
  @bumps.all(bump => peaks.count(peak => is_match(peak, bump, error)) == 1)
}

test "a curve doesn't lose a peak, or put it far out" (seed: u32) {
  (lowest, highest, error) = each((2000.0, 1e7, 0.05), (600.0, 2000.0, 0.15))
  trial = draw_trial(Int(seed), :curving, small_width(Int(seed)), lowest, highest)
  expect trial.has_every_peak(error)
}

test "white noise that looks filtered at first doesn't lose the curve" {
  expect draw_trial(745_039, :curving, 25, 2000.0, 1e7).is_right()
}

// Expects each of its peaks to be found once, and to be marked if its area is out by over 5%.
fn Trial.expect_right_or_marked(self) {
  reports = @reports()
  for bump in @bumps {
    expect peaks_of(reports).count(peak => is_match(peak, bump, F64.infinity())) == 1
    expect reports.any(report => {
      error = if report.footing is :shifted { F64.infinity() } else { 0.05 }
      report.cluster.peaks.any(peak => is_match(peak, bump, error))
    })
  }
}

test "shifts don't lose a peak, or put it far out without a mark" (seed: u32) {
  draw_trial(Int(seed), :shifting, small_width(Int(seed)), 500.0, 1e7).expect_right_or_marked()
}

// Here the ledge after a step passes for a peak, and adds to the next one. That's a known fault.
test "a peak that a ledge has joined is marked" {
  draw_trial(3_493_580_989, :shifting, 14, 500.0, 1e7).expect_right_or_marked()

  trial = draw_trial(1_937_142_562, :both, 7, 600.0, 2000.0)
  spoiled = trial.reports().filter(report => report.cluster.start <= 1942 <= report.cluster.end)
  expect spoiled.map(report => report.footing) == [:shifted]
}

// README.md has this as a limit.
test "a shift on a curve seldom loses a lower peak, or puts it far out" {
  set_time_limit(120s)
  faults = faults_among(1000, seed => {
    draw_trial(seed, :both, small_width(seed), 600.0, 2000.0).has_every_peak(0.15)
  })

  expect faults.size <= 2
}
