// Works a reply out again from the signal that was sent. It must share no code with the server.
import /src/method { Count, Time }
import /src/reply { ClusterReport, PeakReport }

// Returns the sample that was taken at this time, as a client would work it out.
pub fn sample_at(time: Time, rate: F64) -> Int {
  exact = F64(time.units) / 1000.0 * rate
  expect (exact - exact.round()).abs() <= rate / 2000.0 + 1e-9
  exact.round().to_int() else panic("a time is finite")
}

// Checks a cluster's lines against the samples that were sent, by README.md and none of the code.
pub fn audit(found: ClusterReport, peaks: [PeakReport], sent: [Count], rate: F64, ceiling: Count) {
  var samples = copy sent
  for peak in peaks {
    expect peak.glitches.is_sorted() and peak.glitches.all(time => peak.start <= time <= peak.end)
    for at in peak.glitches.map(time => sample_at(time, rate)) {
      samples[at] = (sent[at - 1] + sent[at + 1]).floor_div(2)
    }
  }

  (start, end) = (sample_at(found.start, rate), sample_at(found.end, rate))
  (rise, sag) = (F64(found.baseline_end - found.baseline_start), F64(found.baseline_sag))
  heights = List.filled_by(end - start + 1, at => {
    x = F64(at) / F64(max(end - start, 1))
    F64(samples[start + at] - found.baseline_start) - rise * x + 4.0 * sag * x * (1.0 - x)
  })

  expect peaks.size == found.peaks and peaks.sum(peak => peak.area) == found.area
  mains = peaks.filter(peak => peak.parent is none)
  expect [found.start] + mains.map(peak => peak.end) == mains.map(peak => peak.start) + [found.end]
  var main = peaks[0], taken = main.time
  for peak in peaks {
    (from, to) = (sample_at(peak.start, rate) - start, sample_at(peak.end, rate) - start)
    apex = sample_at(peak.time, rate) - start
    var area = heights[from..to + 1].sum(level => level), height = heights[apex]
    if peak.parent is some(time) {
      expect time == main.time and taken < peak.start and peak.end < main.end
      expect peak.tail.size == to - from + 1 and not peak.saturated
      expect peak.glitches == main.glitches.filter(each => peak.start <= each <= peak.end)
      area -= F64(peak.tail.sum())
      height -= F64(peak.tail[apex - from])
      taken = peak.end
    } else {
      expect peak.tail == []
      if peak.start != found.start { area -= heights[from] / 2.0 }
      if peak.end != found.end { area -= heights[to] / 2.0 }
      area -= F64(peaks.filter(other => other.parent == peak.time).sum(rider => rider.area))
      main = peak
      taken = peak.time
    }

    // The baseline is rounded at each sample.
    expect (F64(peak.area) - area).abs() <= F64(to - from + 2) / 2.0
    expect (F64(peak.height) - height).abs() <= 0.5 + 1e-9
    expect peak.saturated == samples[start + from..start + to + 1].has(ceiling)
  }
}
