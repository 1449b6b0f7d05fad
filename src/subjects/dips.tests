// Dips below the baseline aren't peaks, and add nothing to one.
import random
import server/scenarios
import /src/helpers/client { Lab, done_line, peaks_in, ready }
import /src/helpers/draws { any_width, draw, draw_detector, draw_size, faults_among, small_width }
import /src/helpers/reports { expect_peaks, is_match, lab_track, peaks_of, track }
import /src/helpers/samples { Bump, Recipe, clean_or_noisy, is_within, lab_peak, lab_recipe, row }
import /src/main { with_server }

test "the baseline between two dips isn't a peak" {
  dips = [Bump { at: 500.0, height: -2000.0 }, Bump { at: 540.0, height: -2000.0 }]
  expect peaks_of(track(Recipe { size: 1000, bumps: dips, seed: each(0..4) }.flat())) == []
}

test "a peak between two dips isn't measured from their bottoms" {
  bumps = [Bump { at: 500.0, height: 2000.0 }]
  dips = [Bump { at: 455.0, height: -20_000.0 }, Bump { at: 545.0, height: -20_000.0 }]
  samples = Recipe { size: 1000, bumps: bumps[..] + dips, seed: each(0..4) }.flat()
  expect_peaks(track(samples), bumps, 0.03)
}

// Whether a row of peaks and dips gives just what stands above the true baseline, within 3%.
fn is_right_among_dips(seed: Int) -> Bool {
  var rng = random.new(seed)
  width = small_width(seed)
  detector = draw_detector(edit rng, seed, width)
  var bumps = List<Bump>(), at = 30.0 * F64(width)
  for _ in 0..2 + rng.below(4) {
    is_dip = rng.chance(0.6)
    size = detector.draw_height(edit rng, if is_dip { 10.0 } else { 2000.0 }, 1e5)
    bumps.push(Bump { at, height: if is_dip { -size } else { size }, width: F64(width) })
    at += draw(edit rng, 3.5, 7.0) * F64(width)

    // A dip that touches a peak hides part of it.
    if not is_dip and rng.chance(0.5) {
      offset = draw_size(edit rng, 1.0, 2.0) * F64(width)
      bumps.push(Bump { at: bumps[bumps.size - 1].at + offset, height: -size, width: F64(width) })
    }
  }

  slope = detector.draw_slope(edit rng)
  peaks = peaks_of(detector.run(90.0 * F64(width), bumps, number => slope * number))
  real = bumps.filter(bump => bump.height > 0.0)
  peaks.size == real.size and List.filled_by(real.size, index => index).all(index => {
    middle = real[index].at.to_int() else panic("a time is finite")
    area = List
      .filled_by(7 * width / 2, number => F64(middle - 7 * width / 4 + number))
      .sum(time => max(bumps.sum(bump => bump.level(time)), 0.0))
    is_within(peaks[index].area, 0.03, area)
  })
}

test "dips in any order make no peak, and add nothing to one" {
  expect faults_among(1000, is_right_among_dips).size <= 1
}

test "two dips that overlap make no peak, and add nothing to one" with scenarios {
  with_server(() => {
    dips: List<Bump> = [lab_peak(280.0, -5000.0), lab_peak(286.0, -5000.0)]
    lab = Lab { table: "expect 294 0.5 caffeine\n" }
    [peak] = peaks_in(lab.run(clean_or_noisy(dips + [lab_peak(315.0, 2000.0)], _ => 10_000.0)))
      else panic("there should be one peak")
    expect peak.identity == :unknown and 314.8 <= peak.time <= 315.2
    expect is_within(peak.area, 0.03, 127_732.0)
    expect lab.run(clean_or_noisy(dips, _ => 10_000.0)) == ready + done_line(9000)
  })
}

// Whether some dips that overlap give nothing but the peak that may be before or after them.
fn is_right_beside_dips(seed: Int, count: Int, widest: F64) -> Bool {
  var rng = random.new(seed), bumps = List<Bump>()
  detector = draw_detector(edit rng, seed, any_width(seed))
  depth = detector.draw_height(edit rng, 10.0, 1e5)
  breadth = detector.draw_length(edit rng, 1.0, widest)
  var at = detector.draw_length(edit rng, 40.0, 41.0)
  for _ in 0..count {
    at += breadth * draw(edit rng, 0.5, 1.5)
    share = if seed % 2 == 0 { 1.0 } else { draw(edit rng, 0.7, 1.0) }
    bumps.push(Bump { at, height: -share * depth, width: breadth })
  }

  width = F64(detector.width)
  gap = 2.0 * breadth + detector.draw_length(edit rng, 1.5, 5.0)
  real = List.filled_by(rng.below(2), _ => Bump {
    at: if rng.chance(0.5) { at + gap } else { bumps[0].at - gap },
    height: detector.draw_height(edit rng, 1000.0, 1e5),
    width,
  })

  slope = detector.draw_slope(edit rng)
  peaks = peaks_of(detector.run(100.0 * width, bumps + real, number => slope * number))
  peaks.size == real.size and real.all(bump => is_match(peaks[0], bump, 0.03))
}

// README.md gives these as rates. Shallow dips can be as level as a baseline, if they're broad or
// there are several.
test "dips that overlap make no peak, and add nothing to one" {
  (count, widest, most_faults) = each((2, 1.0, 0), (2, 3.0, 5), (4, 1.0, 5))
  expect faults_among(1000, seed => is_right_beside_dips(seed, count, widest)).size <= most_faults
}

// This passes for two dips, except that its bottom is flat.
test "peaks in a trough between two steps stand on its bottom" (seed: u32) {
  var rng = random.new(Int(seed))
  bumps = row(200.0, draw(edit rng, 27.0, 40.0), draw(edit rng, 200.0, 340.0))
  (from, to) = (180.0, bumps[bumps.size - 1].at / 10.0 + 20.0)
  depth = draw_size(edit rng, 100.0, 30_000.0).abs()
  recipe = lab_recipe(500, bumps, Int(seed))
  expect_peaks(lab_track(recipe, time => if from < time < to { -depth } else { 0.0 }), bumps, 0.03)
}
