// One run, from its samples to the lines that its client is sent. promises.stet has the terms that
// its claims use, and what a client can conclude from them.
part promises, proofs/run

import server/listener
import ./cluster { Cluster, Peak, Rider, count_with_riders }
import ./method { Count, Method, Ratio, Threshold, Time, is_time_of, times_keep_order }
import ./names { Expected, Table }
import ./reply { PeakReport, Reply, Summary, is_cluster_report, is_peak_report, is_rider_report }
import ./screen { Screen, are_marked_times, is_mending }
import ./stretch { accounts_for }
import ./tracker { Finding, Tracker, clusters_of }
import ./transcript { Transcript }

pub type Run {
  pub readonly screen: Screen,
  pub readonly tracker: Tracker,
  pub readonly table: Table = Table(),
  // The tracker isn't given this, so it can't change what's measured.
  pub readonly least: Threshold? = none,
  pub readonly sent: Transcript = Transcript(),
}
  // What's measured is the signal with its glitches mended, which are known until they're sent.
  claim @tracker.signal == @screen.mended
    and @tracker.method == @screen.method
    and @screen.first <= @tracker.first
  // Each cluster that's due is sent once, with all of its peaks, as soon as it's handed out.
  claim @sent.is_cut_off
    or tells_all(@sent.lines, due(@tracker.found, @least), legend_of(@screen, @table))

// Whether no sample is still waiting to be measured.
pub spec fn Run.is_complete(self) -> Bool {
  @tracker.signal.size == @screen.signal.size
    and accounts_for(@tracker.found, @tracker.signal, 0, @tracker.method.ceiling)
}

pub fn Run.new(method: Method) -> Run {
  claim result.tracker.method == method and result.screen.signal == []
  claim result.table.entries == [] and result.least is none and not result.sent.is_cut_off

  Run { screen: Screen(method), tracker: Tracker(method) }
}

// A name can't come later, since it might fit a peak that's been sent without it.
pub fn Run.add_name(edit self, take entry: Expected) {
  proved require @screen.signal == []
  claim identical(@screen, old @screen) and identical(@tracker, old @tracker)
  claim @least == old @least and @sent.is_cut_off == old @sent.is_cut_off
  claim @table.entries
    == if succeeds { old @table.entries + [old entry] } else { old @table.entries }
  claim fails == names.has_no_room(old @table.entries, old entry)

  @table.add(entry)
}

// This can't come later either, since a peak may have been sent unskimmed.
pub fn Run.set_skim(edit self, ratio: Ratio) {
  proved require @screen.signal == []
  claim @tracker.method == Method { ..old @tracker.method, skim: ratio } and @least == old @least
  claim @screen.signal == [] and @table == old @table and @sent.is_cut_off == old @sent.is_cut_off

  method = Method { ..@tracker.method, skim: ratio }
  @screen = Screen(method)
  @tracker = Tracker(method)
}

// Nor can this, since a peak that's under it may have been sent.
pub fn Run.set_least(edit self, area: Threshold) {
  proved require @screen.signal == []
  claim identical(self, Run { ..old self, least: area })

  @least = area
}

pub fn Run.add_samples(edit self, edit connection: listener.Connection, samples: [Count]) {
  claim @tracker.method == old @tracker.method and @table == old @table and @least == old @least
  claim if succeeds { @screen.signal == old @screen.signal + samples }
  claim @sent.is_cut_off == (old @sent.is_cut_off or fails)

  for sample in samples {
    @screen.push(sample)
    @track(edit connection, is_over: false)
  }
}

// Reports whatever is held, without waiting for it to end.
pub fn Run.flush(edit self, edit connection: listener.Connection) {
  claim @tracker.method == old @tracker.method and @table == old @table and @least == old @least
  claim @screen.signal == old @screen.signal and (fails or @is_complete())
  claim @sent.is_cut_off == (old @sent.is_cut_off or fails)

  @track(edit connection, is_over: true)
  spec earlier = @tracker.found
  findings = @tracker.flush()
  report(edit connection, edit @sent, findings, @screen, @table, @least, proof_only(earlier))
}

// Passes on each sample that the screen has judged, and reports the clusters that they end.
fn Run.track(edit self, edit connection: listener.Connection, is_over: Bool) {
  claim @tracker.method == old @tracker.method and @table == old @table and @least == old @least
  claim @screen.signal == old @screen.signal
  claim if succeeds and is_over { @tracker.signal.size == @screen.signal.size }
  claim @sent.is_cut_off == (old @sent.is_cut_off or fails)

  loop {
    spec earlier = @tracker.found
    spec legend = legend_of(@screen, @table)
    sample = @screen.next(is_over) else return
    spec later = legend_of(@screen, @table)
    proof later_marks_change_nothing(@sent.lines, due(earlier, @least), legend, later)
    findings = @tracker.push(sample)
    report(edit connection, edit @sent, findings, @screen, @table, @least, proof_only(earlier))
    @screen.forget(@tracker.first)
  }
}

// Each peak has a line of its own, so a long cluster's names are never all in memory at once.
fn report(
  edit connection: listener.Connection,
  edit sent: Transcript,
  findings: [Finding],
  screen: Screen,
  table: Table,
  least: Threshold?,
  earlier: ProofOnly<List<Cluster>>,
) {
  proved require stretch.is_in_order(clusters_of(findings), screen.first, screen.marks.size)
  proved require sent.is_cut_off
    or tells_all(sent.lines, due(earlier, least), legend_of(screen, table))
  claim sent.is_cut_off
    or tells_all(sent.lines, due(earlier + clusters_of(findings), least), legend_of(screen, table))
  claim sent.is_cut_off == (old sent.is_cut_off or fails)

  spec legend = legend_of(screen, table)
  for at, finding in findings {
    invariant sent.is_cut_off == old sent.is_cut_off
    invariant sent.is_cut_off
      or tells_all(sent.lines, due(earlier + clusters_of(findings)[..at], least), legend)

    found = finding.cluster
    if is_left_out(found, least) { continue }
    spec before = sent.lines
    summary = reply.describe_cluster(found, finding.noise, finding.footing, screen.method)
    sent.send(edit connection, :cluster(summary))
    for index, peak in found.peaks {
      invariant sent.lines.size > before.size
        and sent.lines[..before.size + 1] == before + [:cluster(summary)]
      invariant tells_peaks(sent.lines[before.size + 1..], found.peaks[..index], legend)

      report_peak(edit connection, edit sent, peak, screen, table)
    }
  }
}

// A cluster is left out whole or not at all, since its peaks' areas must add up to its own. One
// that hit the ceiling is kept however small it is, since its true area is unknown.
fn is_left_out(found: Cluster, least: Threshold?) -> Bool {
  claim result == not is_due(found, least)

  area = least else return false
  found.peaks.all(peak => {
    not peak.is_saturated() and peak.area < area and peak.riders.all(rider => rider.area < area)
  })
}

fn report_peak(
  edit connection: listener.Connection,
  edit sent: Transcript,
  peak: Peak,
  screen: Screen,
  table: Table,
) {
  proved require screen.first <= peak.start <= peak.end < screen.marks.size
  proved require cluster.is_apex_on_top(peak)
  proved require every rider in peak.riders { peak.start <= rider.start <= rider.end <= peak.end }
  claim sent.is_cut_off == (old sent.is_cut_off or fails)
  claim if succeeds {
    size = (old sent.lines).size
    sent.lines.size > size
      and sent.lines[..size] == old sent.lines
      and tells_peak(sent.lines[size..], peak, legend_of(screen, table))
  }

  method = screen.method
  glitches = screen.glitch_times(peak.start, peak.end)
  sent.send(edit connection, :peak(reply.describe_peak(peak, glitches, method, table)))
  for rider in peak.riders {
    own = screen.glitch_times(rider.start, rider.end)
    sent.send(edit connection, :peak(reply.describe_rider(rider, peak, own, method, table)))
  }
}
