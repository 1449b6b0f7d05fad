// Says what a run's lines tell of its clusters, and what a client can rely on. None of this runs.
part of run

// The clusters that `least` doesn't leave out.
pub spec fn due(clusters: [Cluster], least: Threshold?) -> [Cluster] {
  clusters.filter(found => is_due(found, least))
}

pub spec fn is_due(found: Cluster, least: Threshold?) -> Bool {
  area = least else return true
  any peak in found.peaks {
    peak.is_saturated() or peak.area >= area or any rider in peak.riders { rider.area >= area }
  }
}

spec fn Run.due(self) -> [Cluster] { due(@tracker.found, @least) }

// All that a line depends on besides its cluster. `marks` says which samples were glitches.
pub spec data Legend { marks: List<Bool>, method: Method, table: Table }

pub spec fn legend_of(screen: Screen, table: Table) -> Legend {
  Legend { marks: screen.marks, method: screen.method, table }
}

spec fn Run.legend(self) -> Legend { legend_of(@screen, @table) }

// Whether the lines tell of just these clusters, each once and in order.
pub spec fn tells_all(lines: [Reply], clusters: [Cluster], legend: Legend) -> Bool {
  last = clusters.last() else return lines.is_empty()
  at = lines.size - count_with_riders(last.peaks) - 1
  0 <= at < lines.size
    and tells_all(lines[..at], clusters[..clusters.size - 1], legend)
    and tells(lines[at..], last, legend)
}

// Whether the lines are the cluster's own, and then one for each of its peaks.
pub spec fn tells(lines: [Reply], found: Cluster, legend: Legend) -> Bool {
  lines.size > 0
    and (lines[0] is :cluster(summary) and is_cluster_report(summary, found, legend.method))
    and tells_peaks(lines[1..], found.peaks, legend)
}

pub spec fn tells_peaks(lines: [Reply], peaks: [Peak], legend: Legend) -> Bool {
  claim if result { lines.size == count_with_riders(peaks) }

  last = peaks.last() else return lines.is_empty()
  at = lines.size - last.riders.size - 1
  at >= 0
    and tells_peaks(lines[..at], peaks[..peaks.size - 1], legend)
    and tells_peak(lines[at..], last, legend)
}

// Whether the lines are a main peak's own, and then one for each of its riders.
pub spec fn tells_peak(lines: [Reply], peak: Peak, legend: Legend) -> Bool {
  lines.size == 1 + peak.riders.size
    and (lines[0] is :peak(report)
      and is_peak_report(report, peak, legend.method, legend.table)
      and are_marked_times(report.glitches, legend.marks, peak.start, peak.end, legend.method.rate)
      and report.parent is none
      and report.tail == [])
    and every at, rider in peak.riders { tells_rider(lines[1 + at], rider, peak, legend) }
}

pub spec fn tells_rider(line: Reply, rider: Rider, parent: Peak, legend: Legend) -> Bool {
  line is :peak(report)
    and is_rider_report(report, rider, parent, legend.method, legend.table)
    and are_marked_times(report.glitches, legend.marks, rider.start, rider.end, legend.method.rate)
}

// Whether no sample is in two of the clusters that a client reads, going by their times alone.
pub spec fn are_apart(lines: [Reply]) -> Bool {
  every later in 0..lines.size {
    every earlier in 0..later {
      if lines[earlier] is :cluster(a) and lines[later] is :cluster(b) { a.end < b.start }
    }
  }
}

// Whether each cluster's line is followed by as many peaks as it says, which add up to its area.
pub spec fn do_add_up(lines: [Reply]) -> Bool {
  every at, line in lines {
    if line is :cluster(summary) {
      0 < summary.peaks < lines.size - at
        and lines[at + 1..at + 1 + summary.peaks].all(next => next is :peak(_))
        and lines[at + 1..at + 1 + summary.peaks].sum(next => peak_area(next)) == summary.area
    }
  }
}

spec fn peak_area(line: Reply) -> Int {
  if line is :peak(report) { report.area } else { 0 }
}

// Whether each peak that isn't saturated has a height and an area above zero.
pub spec fn are_above_zero(lines: [Reply]) -> Bool {
  every line in lines {
    if line is :peak(report) { report.saturated or (report.height > 0 and report.area > 0) }
  }
}

// Whether a client reads that the detector was saturated at this time.
pub spec fn warns_of(lines: [Reply], time: Time) -> Bool {
  any line in lines {
    line is :peak(report) and report.saturated and report.start <= time <= report.end
  }
}

pub spec fn has_line_for(lines: [Reply], peak: Peak, legend: Legend) -> Bool {
  any line in lines {
    line is :peak(report) and is_peak_report(report, peak, legend.method, legend.table)
  }
}

// These say what a client can rely on, in terms of the lines alone.
pub proof fn no_time_is_counted_twice(run: Run) {
  require not run.sent.is_cut_off
  claim are_apart(run.sent.lines)

  due_are_in_order(run.tracker.found, run.least)
  order_is_told(run.sent.lines, run.due(), run.legend())
}

pub proof fn areas_add_up(run: Run) {
  require not run.sent.is_cut_off
  claim do_add_up(run.sent.lines)

  sums_are_told(run.sent.lines, run.due(), run.legend())
}

pub proof fn no_peak_is_empty(run: Run) {
  require not run.sent.is_cut_off
  claim are_above_zero(run.sent.lines)

  signs_are_told(run.sent.lines, run.due(), run.legend())
}

pub proof fn no_saturation_is_missed(run: Run, at: Int, time: Time) {
  require not run.sent.is_cut_off, run.is_complete(), 0 <= at < run.screen.signal.size
  require run.screen.signal[at] >= run.tracker.method.ceiling
  require is_time_of(time, at, run.tracker.method.rate)
  claim warns_of(run.sent.lines, time)

  flag_is_told(run.sent.lines, run.due(), run.legend(), at, time)
}

// A sample in a peak was measured as it was sent, unless the peak's line has its time.
pub proof fn no_change_is_hidden(run: Run, report: PeakReport, at: Int, time: Time) {
  require not run.sent.is_cut_off, run.sent.lines.has(:peak(report))
  require is_time_of(time, at, run.tracker.method.rate), report.start <= time <= report.end
  claim 0 <= at < run.tracker.signal.size
    and if report.glitches.has(time) {
      is_mending(run.tracker.signal[at], run.screen.signal, at, run.tracker.method)
    } else {
      run.tracker.signal[at] == run.screen.signal[at]
    }

  mark_is_told(run.sent.lines, run.due(), run.legend(), report, at, time)
}

// Whatever `least` is, a peak with that much area has a line with its own time, size and names.
pub proof fn no_large_peak_is_hidden(run: Run, found: Cluster, main: Peak, peak: Peak) {
  require not run.sent.is_cut_off, run.tracker.found.has(found), found.peaks.has(main)
  require peak == main or any rider in main.riders { peak == rider.as_peak() }
  require if run.least is some(area) { peak.area >= area }
  claim has_line_for(run.sent.lines, peak, run.legend())

  line_is_told(run.sent.lines, run.due(), run.legend(), found, main, peak)
}
