// One run, from its samples to the lines that its client is sent.
part proofs/run

import server/listener
import ./cluster { Cluster, Peak, Rider, count_with_riders }
import ./method { Count, Method, Ratio, Threshold, Time, is_time_of, times_keep_order }
import ./names { Expected, Table }
import ./reply { PeakReport, Reply, Summary, is_cluster_report, is_peak_report, is_rider_report }
import ./screen { Screen, are_marked_times, is_mending }
import ./stretch { accounts_for }
import ./tracker { Finding, Tracker, clusters_of }
import ./transcript { Transcript }

pub type Run {
  pub readonly screen: Screen,
  pub readonly tracker: Tracker,
  pub readonly table: Table = Table(),
  // The tracker isn't given this, so it can't change what's measured.
  pub readonly least: Threshold? = none,
  pub readonly sent: Transcript = Transcript(),
}
  // What's measured is the signal with its glitches mended, which are known until they're sent.
  claim @tracker.signal == @screen.mended
    and @tracker.method == @screen.method
    and @screen.first <= @tracker.first
  // Each cluster that's due is sent once, with all of its peaks, as soon as it's handed out.
  claim @sent.is_cut_off
    or tells_all(@sent.lines, due(@tracker.found, @least), @screen.marks, @tracker.method, @table)

// The clusters that `least` doesn't leave out.
pub spec fn due(clusters: [Cluster], least: Threshold?) -> [Cluster] {
  clusters.filter(found => is_due(found, least))
}

pub spec fn is_due(found: Cluster, least: Threshold?) -> Bool {
  area = least else return true
  any peak in found.peaks {
    peak.is_saturated() or peak.area >= area or any rider in peak.riders { rider.area >= area }
  }
}

// Whether the lines tell of just these clusters, each once and in order.
pub spec fn tells_all(
  lines: [Reply],
  clusters: [Cluster],
  marks: [Bool],
  method: Method,
  table: Table,
) -> Bool {
  last = clusters.last() else return lines.is_empty()
  at = lines.size - count_with_riders(last.peaks) - 1
  0 <= at < lines.size
    and tells_all(lines[..at], clusters[..clusters.size - 1], marks, method, table)
    and tells(lines[at..], last, marks, method, table)
}

// Whether the lines are the cluster's own, and then one for each of its peaks.
pub spec fn tells(
  lines: [Reply],
  found: Cluster,
  marks: [Bool],
  method: Method,
  table: Table,
) -> Bool {
  lines.size > 0
    and (lines[0] is :cluster(summary) and is_cluster_report(summary, found, method))
    and tells_peaks(lines[1..], found.peaks, marks, method, table)
}

pub spec fn tells_peaks(
  lines: [Reply],
  peaks: [Peak],
  marks: [Bool],
  method: Method,
  table: Table,
) -> Bool {
  claim if result { lines.size == count_with_riders(peaks) }

  last = peaks.last() else return lines.is_empty()
  at = lines.size - last.riders.size - 1
  at >= 0
    and tells_peaks(lines[..at], peaks[..peaks.size - 1], marks, method, table)
    and tells_peak(lines[at..], last, marks, method, table)
}

// Whether the lines are a main peak's own, and then one for each of its riders.
pub spec fn tells_peak(
  lines: [Reply],
  peak: Peak,
  marks: [Bool],
  method: Method,
  table: Table,
) -> Bool {
  lines.size == 1 + peak.riders.size
    and (lines[0] is :peak(report)
      and is_peak_report(report, peak, method, table)
      and are_marked_times(report.glitches, marks, peak.start, peak.end, method.rate)
      and report.parent is none
      and report.tail == [])
    and every at, rider in peak.riders {
      tells_rider(lines[1 + at], rider, peak, marks, method, table)
    }
}

pub spec fn tells_rider(
  line: Reply,
  rider: Rider,
  parent: Peak,
  marks: [Bool],
  method: Method,
  table: Table,
) -> Bool {
  line is :peak(report)
    and is_rider_report(report, rider, parent, method, table)
    and are_marked_times(report.glitches, marks, rider.start, rider.end, method.rate)
}

// Whether no sample is in two of the clusters that a client reads, going by their times alone.
pub spec fn are_apart(lines: [Reply]) -> Bool {
  every later in 0..lines.size {
    every earlier in 0..later {
      if lines[earlier] is :cluster(a) and lines[later] is :cluster(b) { a.end < b.start }
    }
  }
}

// Whether each cluster's line is followed by as many peaks as it says, which add up to its area.
pub spec fn do_add_up(lines: [Reply]) -> Bool {
  every at, line in lines {
    if line is :cluster(summary) {
      0 < summary.peaks < lines.size - at
        and lines[at + 1..at + 1 + summary.peaks].all(next => next is :peak(_))
        and lines[at + 1..at + 1 + summary.peaks].sum(next => peak_area(next)) == summary.area
    }
  }
}

spec fn peak_area(line: Reply) -> Int {
  if line is :peak(report) { report.area } else { 0 }
}

// Whether each peak that isn't saturated has a height and an area above zero.
pub spec fn are_above_zero(lines: [Reply]) -> Bool {
  every line in lines {
    if line is :peak(report) { report.saturated or (report.height > 0 and report.area > 0) }
  }
}

// Whether a client reads that the detector was saturated at this time.
pub spec fn warns_of(lines: [Reply], time: Time) -> Bool {
  any line in lines {
    line is :peak(report) and report.saturated and report.start <= time <= report.end
  }
}

pub spec fn has_line_for(lines: [Reply], peak: Peak, method: Method, table: Table) -> Bool {
  any line in lines {
    line is :peak(report) and is_peak_report(report, peak, method, table)
  }
}

// These say what a client can rely on, in terms of the lines alone.
pub proof fn no_time_is_counted_twice(run: Run) {
  require not run.sent.is_cut_off
  claim are_apart(run.sent.lines)

  due_are_in_order(run.tracker.found, run.least)
  order_is_told(run.sent.lines, run.due(), run.screen.marks, run.tracker.method, run.table)
}

pub proof fn areas_add_up(run: Run) {
  require not run.sent.is_cut_off
  claim do_add_up(run.sent.lines)

  sums_are_told(run.sent.lines, run.due(), run.screen.marks, run.tracker.method, run.table)
}

pub proof fn no_peak_is_empty(run: Run) {
  require not run.sent.is_cut_off
  claim are_above_zero(run.sent.lines)

  signs_are_told(run.sent.lines, run.due(), run.screen.marks, run.tracker.method, run.table)
}

pub proof fn no_saturation_is_missed(run: Run, at: Int, time: Time) {
  require not run.sent.is_cut_off, run.is_complete(), 0 <= at < run.screen.signal.size
  require run.screen.signal[at] >= run.tracker.method.ceiling
  require is_time_of(time, at, run.tracker.method.rate)
  claim warns_of(run.sent.lines, time)

  flag_is_told(run.sent.lines, run.due(), run.screen.marks, run.tracker.method, run.table, at, time)
}

// A sample in a peak was measured as it was sent, unless the peak's line has its time.
pub proof fn no_change_is_hidden(run: Run, report: PeakReport, at: Int, time: Time) {
  require not run.sent.is_cut_off, run.sent.lines.has(:peak(report))
  require is_time_of(time, at, run.tracker.method.rate), report.start <= time <= report.end
  claim 0 <= at < run.tracker.signal.size
    and if report.glitches.has(time) {
      is_mending(run.tracker.signal[at], run.screen.signal, at, run.tracker.method)
    } else {
      run.tracker.signal[at] == run.screen.signal[at]
    }

  mark_is_told(
    run.sent.lines,
    run.due(),
    run.screen.marks,
    run.tracker.method,
    run.table,
    report,
    at,
    time,
  )
}

// Whatever `least` is, a peak with that much area has a line with its own time, size and names.
pub proof fn no_large_peak_is_hidden(run: Run, found: Cluster, main: Peak, peak: Peak) {
  require not run.sent.is_cut_off, run.tracker.found.has(found), found.peaks.has(main)
  require peak == main or any rider in main.riders { peak == rider.as_peak() }
  require if run.least is some(area) { peak.area >= area }
  claim has_line_for(run.sent.lines, peak, run.tracker.method, run.table)

  line_is_told(
    run.sent.lines,
    run.due(),
    run.screen.marks,
    run.tracker.method,
    run.table,
    found,
    main,
    peak,
  )
}

spec fn Run.due(self) -> [Cluster] { due(@tracker.found, @least) }

// Whether no sample is still waiting to be measured.
pub spec fn Run.is_complete(self) -> Bool {
  @tracker.signal.size == @screen.signal.size
    and accounts_for(@tracker.found, @tracker.signal, 0, @tracker.method.ceiling)
}

pub fn Run.new(method: Method) -> Run {
  claim result.tracker.method == method and result.screen.signal == []
  claim result.table.entries == [] and result.least is none and not result.sent.is_cut_off

  Run { screen: Screen(method), tracker: Tracker(method) }
}

// A name can't come later, since it might fit a peak that's been sent without it.
pub fn Run.add_name(edit self, take entry: Expected) {
  proved require @screen.signal == []
  claim identical(@screen, old @screen) and identical(@tracker, old @tracker)
  claim @least == old @least and @sent.is_cut_off == old @sent.is_cut_off
  claim @table.entries
    == if succeeds { old @table.entries + [old entry] } else { old @table.entries }
  claim fails == names.has_no_room(old @table.entries, old entry)

  @table.add(entry)
}

// This can't come later either, since a peak may have been sent unskimmed.
pub fn Run.set_skim(edit self, ratio: Ratio) {
  proved require @screen.signal == []
  claim @tracker.method == Method { ..old @tracker.method, skim: ratio } and @least == old @least
  claim @screen.signal == [] and @table == old @table and @sent.is_cut_off == old @sent.is_cut_off

  method = Method { ..@tracker.method, skim: ratio }
  @screen = Screen(method)
  @tracker = Tracker(method)
}

// Nor can this, since a peak that's under it may have been sent.
pub fn Run.set_least(edit self, area: Threshold) {
  proved require @screen.signal == []
  claim identical(self, Run { ..old self, least: area })

  @least = area
}

pub fn Run.add_samples(edit self, edit connection: listener.Connection, samples: [Count]) {
  claim @tracker.method == old @tracker.method and @table == old @table and @least == old @least
  claim if succeeds { @screen.signal == old @screen.signal + samples }
  claim @sent.is_cut_off == (old @sent.is_cut_off or fails)

  for sample in samples {
    @screen.push(sample)
    @track(edit connection, is_over: false)
  }
}

// Reports whatever is held, without waiting for it to end.
pub fn Run.flush(edit self, edit connection: listener.Connection) {
  claim @tracker.method == old @tracker.method and @table == old @table and @least == old @least
  claim @screen.signal == old @screen.signal and (fails or @is_complete())
  claim @sent.is_cut_off == (old @sent.is_cut_off or fails)

  @track(edit connection, is_over: true)
  spec earlier = @tracker.found
  findings = @tracker.flush()
  report(edit connection, edit @sent, findings, @screen, @table, @least, proof_only(earlier))
}

// Passes on each sample that the screen has judged, and reports the clusters that they end.
fn Run.track(edit self, edit connection: listener.Connection, is_over: Bool) {
  claim @tracker.method == old @tracker.method and @table == old @table and @least == old @least
  claim @screen.signal == old @screen.signal
  claim if succeeds and is_over { @tracker.signal.size == @screen.signal.size }
  claim @sent.is_cut_off == (old @sent.is_cut_off or fails)

  loop {
    spec earlier = @tracker.found
    spec marks = @screen.marks
    sample = @screen.next(is_over) else return
    proof later_marks_change_nothing(
      @sent.lines,
      due(earlier, @least),
      marks,
      @screen.marks,
      @screen.method,
      @table,
    )
    findings = @tracker.push(sample)
    report(edit connection, edit @sent, findings, @screen, @table, @least, proof_only(earlier))
    @screen.forget(@tracker.first)
  }
}

// Each peak has a line of its own, so a long cluster's names are never all in memory at once.
fn report(
  edit connection: listener.Connection,
  edit sent: Transcript,
  findings: [Finding],
  screen: Screen,
  table: Table,
  least: Threshold?,
  earlier: ProofOnly<List<Cluster>>,
) {
  proved require stretch.is_in_order(clusters_of(findings), screen.first, screen.marks.size)
  proved require sent.is_cut_off
    or tells_all(sent.lines, due(earlier, least), screen.marks, screen.method, table)
  claim sent.is_cut_off
    or tells_all(
      sent.lines,
      due(earlier + clusters_of(findings), least),
      screen.marks,
      screen.method,
      table,
    )
  claim sent.is_cut_off == (old sent.is_cut_off or fails)

  method = screen.method
  for at, finding in findings {
    invariant sent.is_cut_off == old sent.is_cut_off
    invariant sent.is_cut_off
      or tells_all(
        sent.lines,
        due(earlier + clusters_of(findings)[..at], least),
        screen.marks,
        method,
        table,
      )

    found = finding.cluster
    if is_left_out(found, least) { continue }
    spec before = sent.lines
    summary = reply.describe_cluster(found, finding.noise, finding.footing, method)
    sent.send(edit connection, :cluster(summary))
    for index, peak in found.peaks {
      invariant sent.lines.size > before.size
        and sent.lines[..before.size + 1] == before + [:cluster(summary)]
      invariant tells_peaks(
        sent.lines[before.size + 1..],
        found.peaks[..index],
        screen.marks,
        method,
        table,
      )

      report_peak(edit connection, edit sent, peak, screen, table)
    }
  }
}

// A cluster is left out whole or not at all, since its peaks' areas must add up to its own. One
// that hit the ceiling is kept however small it is, since its true area is unknown.
fn is_left_out(found: Cluster, least: Threshold?) -> Bool {
  claim result == not is_due(found, least)

  area = least else return false
  found.peaks.all(peak => {
    not peak.is_saturated() and peak.area < area and peak.riders.all(rider => rider.area < area)
  })
}

fn report_peak(
  edit connection: listener.Connection,
  edit sent: Transcript,
  peak: Peak,
  screen: Screen,
  table: Table,
) {
  proved require screen.first <= peak.start <= peak.end < screen.marks.size
  proved require cluster.is_apex_on_top(peak)
  proved require every rider in peak.riders { peak.start <= rider.start <= rider.end <= peak.end }
  claim sent.is_cut_off == (old sent.is_cut_off or fails)
  claim if succeeds {
    size = (old sent.lines).size
    sent.lines.size > size
      and sent.lines[..size] == old sent.lines
      and tells_peak(sent.lines[size..], peak, screen.marks, screen.method, table)
  }

  method = screen.method
  glitches = screen.glitch_times(peak.start, peak.end)
  sent.send(edit connection, :peak(reply.describe_peak(peak, glitches, method, table)))
  for rider in peak.riders {
    own = screen.glitch_times(rider.start, rider.end)
    sent.send(edit connection, :peak(reply.describe_rider(rider, peak, own, method, table)))
  }
}
