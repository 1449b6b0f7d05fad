// Runs a signal through the tracker alone, which is faster than a scene and shows how soon each
// cluster is reported.
import /src/cluster { Cluster, Peak }
import /src/footing { Footing }
import /src/method { Count, Method, Ratio, Width, max_count }
import /src/screen { Screen }
import /src/tracker { Finding, Tracker }
import ./samples { Bump, Recipe, is_within, lab_width }

// `delay` is how many samples came between the cluster's end and its report.
pub data Report { cluster: Cluster, footing: Footing, delay: Int }

// The samples go through a screen first, as a run's do.
pub fn track(
  samples: [Count],
  width: Width = 10,
  ceiling: Count = max_count,
  skim: Ratio? = none,
) -> List<Report> {
  method = Method { rate: 1, ceiling, width, skim }
  var screen = Screen(method), tracker = Tracker(method), reports = List<Report>()
  for at in 0..=samples.size {
    is_over = at == samples.size
    if not is_over { screen.push(samples[at]) }
    while screen.next(is_over) is some(sample) { note(edit reports, tracker.push(sample), at) }
  }

  note(edit reports, tracker.flush(), samples.size)
  reports
}

fn note(edit reports: List<Report>, findings: [Finding], now: Int) {
  for finding in findings {
    delay = now - finding.cluster.end
    reports.push(Report { cluster: finding.cluster, footing: finding.footing, delay })
  }
}

pub fn peaks_of(reports: [Report]) -> List<Peak> {
  reports.flat_map(report => report.cluster.peaks)
}

// Whether the peak is within a fifth of the bump's width, and this fraction of its area.
pub fn is_match(peak: Peak, bump: Bump, error: F64) -> Bool {
  (F64(peak.apex) - bump.at).abs() <= bump.width / 5.0 and is_within(peak.area, error, bump.area())
}

// Expects a match for each bump in turn, and no other peak.
pub fn expect_peaks(reports: [Report], bumps: [Bump], error: F64) {
  peaks = peaks_of(reports)
  expect peaks.size == bumps.size
  for at, bump in bumps { expect is_match(peaks[at], bump, error) }
}

pub fn lab_track(recipe: Recipe, baseline: fn(F64) -> F64) -> List<Report> {
  track(recipe.over_time(baseline), lab_width)
}

// Expects a cluster of just this peak, within half a second and 3%, and in twenty widths of its
// end.
pub fn expect_right(report: Report, bump: Bump) {
  expect report.cluster.peaks.size == 1
  expect (F64(report.cluster.peaks[0].apex) - bump.at).abs() <= 5.0
  expect is_within(report.cluster.area, 0.03, bump.area())
  expect report.delay <= 20 * lab_width
}
