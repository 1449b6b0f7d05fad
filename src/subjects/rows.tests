// A close row of tall peaks isn't taken for noise.
import random
import server/scenarios
import /src/helpers/client { Lab, areas_in, clusters_in }
import /src/helpers/draws { any_width, draw, draw_detector, faults_among }
import /src/helpers/reports { is_match, peaks_of }
import /src/helpers/samples { Bump, clean_or_noisy, is_within, lab_peak, row }
import /src/main { with_server }

test "a close row of tall peaks is reported, and so is a lone peak after it" with scenarios {
  with_server(() => {
    bumps = row(60.0, 7.0, 193.0, [80_000.0]) + [lab_peak(270.0, 2000.0)]
    text = Lab {}.run(clean_or_noisy(bumps, _ => 1000.0))
    expect clusters_in(text).map(found => found.peaks) == [20, 1]
    expect areas_in(text)[..20].all(area => is_within(area, 0.03, 5_109_430.0))
    expect is_within(areas_in(text)[20], 0.03, 127_732.0)
  })
}

test "every peak of a close row is reported, however early or long it is" with scenarios {
  with_server(() => {
    (count, first, gap, last) = each((10, 40.0, 7.0, 103.0), (50, 300.0, 7.2, 653.0))
    samples = clean_or_noisy(row(first, gap, last, [80_000.0]), _ => 1000.0)
    areas = areas_in(Lab {}.run(samples))
    expect areas.size == count and areas.all(area => is_within(area, 0.03, 5_109_430.0))
  })
}

// The closest have only just got valleys. Half of the rows are even, and the rest nearly so.
test "a row of tall peaks has its area, however close, and leaves a later peak its own" {
  expect faults_among(500, seed => {
    var rng = random.new(seed), bumps = List<Bump>()
    detector = draw_detector(edit rng, seed, any_width(seed))
    width = F64(detector.width)
    gap = detector.draw_length(edit rng, 0.8, 1.6)
    height = detector.draw_height(edit rng, 500.0, 1e7)
    spread = if rng.chance(0.5) { 0.0 } else { draw(edit rng, 0.0, 0.05) }
    var at = detector.draw_length(edit rng, 6.5, 40.0)
    for _ in 0..3 + rng.below(50) {
      bumps.push(Bump { at, height: height * (1.0 + 2.0 * draw(edit rng, -spread, spread)), width })
      at += gap * (1.0 + draw(edit rng, -spread, spread))
    }

    lone = Bump { at: at + 12.0 * width, height: 1000.0 * detector.noise, width }
    peaks = peaks_of(detector.run(lone.at + 10.0 * width, bumps + [lone], _ => 1000.0))
    last = peaks.last() else return false
    row_area = peaks.sum(peak => peak.area) - last.area
    is_match(last, lone, 0.03)
      and is_within(row_area, 0.03, bumps.sum(bump => bump.area()))
      and (gap < width or peaks.size == bumps.size + 1)
  }) == []
}
