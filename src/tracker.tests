// These cover plain peaks and arbitrary input. subjects/ has a file for each other kind of signal.
import ./helpers/reports { expect_peaks, peaks_of, track }
import ./helpers/samples { Bump, Recipe }
import ./method { Count, Width, max_count }
import ./subjects/skimming { expect_only_skimmed }

test "touching peaks are one cluster, divided at their valleys" {
  bumps = [
    Bump { at: 300.0, height: 3000.0 },
    Bump { at: 318.0, height: 2000.0 },
    Bump { at: 336.0, height: 2500.0 },
  ]
  reports = track(Recipe { size: 600, bumps, seed: each(0..8) }.on(at => 2.0 * at))
  expect reports.size == 1
  expect_peaks(reports, bumps, 0.03)
}

test "a peak ten times the noise is found, even beside a huge one" {
  bumps = [Bump { at: 300.0, height: 1e9 }, Bump { at: 380.0, height: 50.0 }]
  expect_peaks(track(Recipe { size: 800, bumps, seed: each(0..8) }.flat()), bumps, 0.25)
}

test "the rate of sampling doesn't matter" {
  width: Width = each(3, 5, 9, 24, 100, 2500)
  bumps = [Bump { at: 30.0 * F64(width), height: 2000.0, width: F64(width) }]
  expect_peaks(track(Recipe { size: 45 * width + 1, bumps }.flat(), width), bumps, 0.02)
}

// Holds a level, and adds a slope and a zigzag to it.
data Segment { size: u8, level: Count, slope: i8, zigzag: u8 }

test "any signal can be measured" (segments: List<Segment>, width: u8, ceiling: Count) {
  var samples = List<Count>()
  for segment in segments {
    for at in 0..Int(segment.size) {
      level = segment.level + at * segment.slope + at % 2 * segment.zigzag
      samples.push(level.clamp(-max_count, max_count))
    }
  }

  peaks = peaks_of(track(samples, 2 + Int(width) % 20, ceiling))
  expect peaks.any(peak => peak.is_saturated()) == samples.any(sample => sample >= ceiling)
  _ = expect_only_skimmed(samples, 2 + Int(width) % 20, ceiling, 2)
}
