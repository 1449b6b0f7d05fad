// Carries what's proved of a run's clusters over to the lines that tell of them.
part of run

proof fn due_are_in_order(clusters: [Cluster], least: Threshold?) {
  require every at in 1..clusters.size { clusters[at - 1].end < clusters[at].start }
  claim {
    kept = due(clusters, least)
    (every at in 1..kept.size { kept[at - 1].end < kept[at].start })
      and every found in kept { found.end <= clusters[clusters.size - 1].end }
  }

  if clusters.size > 0 { due_are_in_order(clusters[..clusters.size - 1], least) }
}

proof fn order_is_told(lines: [Reply], clusters: [Cluster], legend: Legend) {
  require tells_all(lines, clusters, legend)
  require every at in 1..clusters.size { clusters[at - 1].end < clusters[at].start }
  claim are_apart(lines)
  claim every line in lines {
    if line is :cluster(summary) {
      any found in clusters {
        is_time_of(summary.end, found.end, legend.method.rate)
          and found.end <= clusters[clusters.size - 1].end
      }
    }
  }

  last = clusters.last() else return
  start = lines.size - count_with_riders(last.peaks) - 1
  peaks_are_told(lines[start + 1..], last.peaks, legend)
  order_is_told(lines[..start], clusters[..clusters.size - 1], legend)
}

proof fn sums_are_told(lines: [Reply], clusters: [Cluster], legend: Legend) {
  require tells_all(lines, clusters, legend)
  claim do_add_up(lines)

  last = clusters.last() else return
  start = lines.size - count_with_riders(last.peaks) - 1
  sums_are_told(lines[..start], clusters[..clusters.size - 1], legend)
  peaks_are_told(lines[start + 1..], last.peaks, legend)
}

proof fn signs_are_told(lines: [Reply], clusters: [Cluster], legend: Legend) {
  require tells_all(lines, clusters, legend)
  claim are_above_zero(lines)

  last = clusters.last() else return
  start = lines.size - count_with_riders(last.peaks) - 1
  peak_signs_are_told(lines[start + 1..], last.peaks, legend)
  signs_are_told(lines[..start], clusters[..clusters.size - 1], legend)
}

proof fn flag_is_told(lines: [Reply], clusters: [Cluster], legend: Legend, at: Int, time: Time) {
  require tells_all(lines, clusters, legend), stretch.is_flagged(clusters, at)
  require is_time_of(time, at, legend.method.rate)
  claim warns_of(lines, time)

  last = clusters.last() else return
  start = lines.size - count_with_riders(last.peaks) - 1
  if not cluster.has_flag(last.peaks, at) {
    flag_is_told(lines[..start], clusters[..clusters.size - 1], legend, at, time)
  } else {
    peak_flag_is_told(lines[start + 1..], last.peaks, legend, at, time)
  }
}

proof fn mark_is_told(
  lines: [Reply],
  clusters: [Cluster],
  legend: Legend,
  report: PeakReport,
  at: Int,
  time: Time,
) {
  require tells_all(lines, clusters, legend), lines.has(:peak(report))
  require is_time_of(time, at, legend.method.rate), report.start <= time <= report.end
  claim 0 <= at < legend.marks.size and report.glitches.has(time) == legend.marks[at]

  last = clusters.last() else return
  start = lines.size - count_with_riders(last.peaks) - 1
  if lines[..start].has(:peak(report)) {
    mark_is_told(lines[..start], clusters[..clusters.size - 1], legend, report, at, time)
  } else {
    peak_mark_is_told(lines[start + 1..], last.peaks, legend, report, at, time)
  }
}

proof fn line_is_told(
  lines: [Reply],
  clusters: [Cluster],
  legend: Legend,
  found: Cluster,
  main: Peak,
  peak: Peak,
) {
  require tells_all(lines, clusters, legend)
  require clusters.has(found), found.peaks.has(main)
  require peak == main or any rider in main.riders { peak == rider.as_peak() }
  claim has_line_for(lines, peak, legend)

  last = clusters.last() else return
  start = lines.size - count_with_riders(last.peaks) - 1
  if last != found {
    line_is_told(lines[..start], clusters[..clusters.size - 1], legend, found, main, peak)
  } else {
    peak_line_is_told(lines[start + 1..], last.peaks, legend, main, peak)
  }
}

spec fn only_adds_marks(later: Legend, legend: Legend) -> Bool {
  later.method == legend.method
    and later.table == legend.table
    and legend.marks.size <= later.marks.size
    and later.marks[..legend.marks.size] == legend.marks
}

proof fn later_marks_change_nothing(
  lines: [Reply],
  clusters: [Cluster],
  legend: Legend,
  later: Legend,
) {
  require only_adds_marks(later, legend)
  claim if tells_all(lines, clusters, legend) { tells_all(lines, clusters, later) }

  last = clusters.last() else return
  start = lines.size - count_with_riders(last.peaks) - 1
  if 0 <= start < lines.size {
    later_marks_change_no_peak(lines[start + 1..], last.peaks, legend, later)
    later_marks_change_nothing(lines[..start], clusters[..clusters.size - 1], legend, later)
  }
}

// The same again, for the peaks of one cluster.
proof fn peaks_are_told(lines: [Reply], peaks: [Peak], legend: Legend) {
  require tells_peaks(lines, peaks, legend)
  claim lines.all(line => line is :peak(_)) and lines.size >= peaks.size
  claim lines.sum(line => peak_area(line)) == peaks.sum(peak => cluster.area_with_riders(peak))

  last = peaks.last() else return
  start = lines.size - last.riders.size - 1
  peaks_are_told(lines[..start], peaks[..peaks.size - 1], legend)
  prove every at in start + 1..lines.size {
    lines[at] is :peak(_) and peak_area(lines[at]) == last.riders[at - start - 1].area
  }

  prove lines[start + 1..].sum(line => peak_area(line)) == last.riders.sum(rider => rider.area)
}

proof fn peak_signs_are_told(lines: [Reply], peaks: [Peak], legend: Legend) {
  require tells_peaks(lines, peaks, legend)
  require every peak in peaks {
    (peak.is_saturated() or (peak.height > 0 and peak.area > 0))
      and cluster.are_riders_in_place(peak)
  }

  claim are_above_zero(lines)

  last = peaks.last() else return
  start = lines.size - last.riders.size - 1
  peak_signs_are_told(lines[..start], peaks[..peaks.size - 1], legend)
}

proof fn peak_flag_is_told(lines: [Reply], peaks: [Peak], legend: Legend, at: Int, time: Time) {
  require tells_peaks(lines, peaks, legend)
  require cluster.has_flag(peaks, at), is_time_of(time, at, legend.method.rate)
  claim warns_of(lines, time)

  last = peaks.last() else return
  start = lines.size - last.riders.size - 1
  if not (last.is_saturated() and last.start <= at <= last.end) {
    peak_flag_is_told(lines[..start], peaks[..peaks.size - 1], legend, at, time)
  }
}

proof fn peak_mark_is_told(
  lines: [Reply],
  peaks: [Peak],
  legend: Legend,
  report: PeakReport,
  at: Int,
  time: Time,
) {
  require tells_peaks(lines, peaks, legend)
  require lines.has(:peak(report)),
    is_time_of(time, at, legend.method.rate),
    report.start <= time <= report.end
  claim 0 <= at < legend.marks.size and report.glitches.has(time) == legend.marks[at]

  last = peaks.last() else return
  start = lines.size - last.riders.size - 1
  if lines[..start].has(:peak(report)) {
    peak_mark_is_told(lines[..start], peaks[..peaks.size - 1], legend, report, at, time)
  } else if lines[start..].find(:peak(report)) is some(own) {
    peak = if own == 0 { last } else { last.riders[own - 1].as_peak() }
    own_mark_is_told(report, peak, legend, at, time)
  }
}

proof fn own_mark_is_told(report: PeakReport, peak: Peak, legend: Legend, at: Int, time: Time) {
  require is_peak_report(report, peak, legend.method, legend.table)
  require are_marked_times(report.glitches, legend.marks, peak.start, peak.end, legend.method.rate)
  require is_time_of(time, at, legend.method.rate), report.start <= time <= report.end
  claim 0 <= at < legend.marks.size and report.glitches.has(time) == legend.marks[at]
}

proof fn peak_line_is_told(lines: [Reply], peaks: [Peak], legend: Legend, main: Peak, peak: Peak) {
  require tells_peaks(lines, peaks, legend), peaks.has(main)
  require peak == main or any rider in main.riders { peak == rider.as_peak() }
  claim has_line_for(lines, peak, legend)

  last = peaks.last() else return
  start = lines.size - last.riders.size - 1
  if last != main {
    peak_line_is_told(lines[..start], peaks[..peaks.size - 1], legend, main, peak)
  }
}

proof fn later_marks_change_no_peak(lines: [Reply], peaks: [Peak], legend: Legend, later: Legend) {
  require only_adds_marks(later, legend)
  claim if tells_peaks(lines, peaks, legend) { tells_peaks(lines, peaks, later) }

  last = peaks.last() else return
  start = lines.size - last.riders.size - 1
  if start >= 0 {
    later_marks_change_no_peak(lines[..start], peaks[..peaks.size - 1], legend, later)
  }
}
