// An overloaded peak's long, straight side isn't taken for a baseline.
import random
import server/scenarios
import /src/helpers/client { Lab, done_line, peaks_in, ready }
import /src/helpers/draws { any_width, draw, draw_detector, draw_shift, draw_size, faults_among }
import /src/helpers/reports { peaks_of }
import /src/helpers/samples { Bump, Fin, Shift, clean_or_noisy, is_within }
import /src/main { with_server }

test "an overloaded peak is found, whichever of its sides is the long one" with scenarios {
  with_server(() => {
    (rise, fall, area) = each((3.0, 51.0, 2.7e7), (51.0, 3.0, 2.7e7), (3.0, 63.0, 3.3e7))
    fin = Fin { at: 300.0, height: 1e5, rise, fall }
    samples = clean_or_noisy([], time => 1000.0 + fin.level(time))
    peaks = peaks_in(Lab { table: "expect 300 6 caffeine\n" }.run(samples))
    expect peaks.map(peak => peak.names) == [["caffeine"]]
    expect is_within(peaks[0].area, 0.03, area)
  })
}

test "a rise that never falls is no peak" with scenarios {
  with_server(() => {
    fin = Fin { at: 300.0, height: 1e5, rise: each(3.0, 51.0), fall: F64.infinity() }
    samples = clean_or_noisy([], time => 1000.0 + fin.level(time))
    expect Lab {}.run(samples) == ready + done_line(9000)
  })
}

test "a tall peak of any lean, up to six widths, is found promptly and has its area" {
  expect faults_among(1000, seed => {
    var rng = random.new(seed)
    detector = draw_detector(edit rng, seed, any_width(seed))
    fin = detector.draw_fin(edit rng, detector.draw_length(edit rng, 4.0, 40.0), 6.0, 500.0)
    slope = detector.draw_slope(edit rng)
    length = fin.at + fin.fall + detector.draw_length(edit rng, 4.0, 30.0)
    [report] = detector.run(length, [], at => slope * at + fin.level(at)) else return false
    report.cluster.peaks is [peak]
      and is_within(peak.area, 0.03, fin.area())
      and report.delay <= 20 * detector.width
  }) == []
}

test "a tall peak of any lean has its area four widths after a step or a corner" {
  expect faults_among(500, seed => {
    var rng = random.new(seed)
    detector = draw_detector(edit rng, seed, any_width(seed))
    (per_second, shift) = (detector.per_second(), draw_shift(edit rng, 120.0))
    start = shift.time * per_second + detector.draw_length(edit rng, 4.0, 12.0)
    fin = detector.draw_fin(edit rng, start, 6.0, 5000.0)
    reports =
      detector.run(400.0 * per_second, [], at => { shift.level(at / per_second) + fin.level(at) })

    peaks_of(reports) is [peak] and is_within(peak.area, 0.03, fin.area())
  }) == []
}

// They may overlap, and the run may end once the last is halfway down.
test "no tall peak is lost from a crowd of bells and overloaded peaks" {
  expect faults_among(500, seed => {
    var rng = random.new(seed), bumps = List<Bump>(), fins = List<Fin>()
    detector = draw_detector(edit rng, seed, any_width(seed))
    var start = detector.draw_length(edit rng, 4.0, 30.0)
    for _ in 0..1 + rng.below(6) {
      if rng.chance(0.5) {
        width = detector.draw_length(edit rng, 1.0, 3.0)
        height = detector.draw_height(edit rng, 2000.0, 1e7)
        bumps.push(Bump { at: start + 3.0 * width, height, width })
        start += 3.0 * width + detector.draw_length(edit rng, 0.0, 7.0)
      }

      fin = detector.draw_fin(edit rng, start, 5.5, 2000.0)
      fins.push(fin)
      start = fin.at + fin.fall + detector.draw_length(edit rng, -0.5, 6.0)
    }

    last = fins[fins.size - 1]
    length = last.at + last.fall / 2.0 + detector.draw_length(edit rng, 0.5, 12.0)
    reports = detector.run(length, bumps, at => fins.sum(fin => fin.level(at)))
    (bumps.map(bump => bump.at) + fins.map(fin => fin.at)).all(apex => {
      reports.any(report => F64(report.cluster.start) <= apex <= F64(report.cluster.end))
    })
  }) == []
}

// This has the front of an overloaded peak, until it lasts too long.
test "a corner up is no peak, whatever the baseline does twelve widths later" {
  expect faults_among(500, seed => {
    var rng = random.new(seed)
    detector = draw_detector(edit rng, seed, any_width(seed))
    corner = Shift {
      time: draw(edit rng, 60.0, 120.0),
      turn: draw_size(edit rng, 5.0, 2000.0).abs(),
    }

    time = corner.time + 72.0
    next = [
      draw_shift(edit rng, time),
      Shift { time, step: -72.0 * corner.turn },
      Shift { time, turn: -2.0 * corner.turn },
    ][rng.below(3)]
    per_second = detector.per_second()
    length = (time + draw(edit rng, 24.0, 120.0)) * per_second
    detector.run(length, [], at => corner.level(at / per_second) + next.level(at / per_second))
      == []
  }) == []
}
