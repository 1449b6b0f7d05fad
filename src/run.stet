// One run, from its samples to the lines that its client is sent.
part proofs/run

import server/listener
import ./cluster { Cluster }
import ./method { Count, Method, Time, is_time_of, times_keep_order }
import ./names { Expected, Table }
import ./reply { Reply, Summary, is_cluster_report, is_peak_report }
import ./stretch { accounts_for }
import ./tracker { Findings, Tracker }
import ./transcript { Transcript }

pub type Run {
  pub readonly tracker: Tracker,
  pub readonly table: Table = Table(),
  pub readonly sent: Transcript = Transcript(),
}
  // Each cluster is sent once, with all of its peaks, as soon as the tracker hands it out.
  claim @sent.is_cut_off or tells_all(@sent.lines, @tracker.found, @tracker.method, @table)

// Whether the lines tell of just these clusters, each once and in order.
pub spec fn tells_all(lines: [Reply], clusters: [Cluster], method: Method, table: Table) -> Bool {
  last = clusters.last() else return lines.is_empty()
  at = lines.size - last.peaks.size - 1
  at >= 0
    and tells_all(lines[..at], clusters[..clusters.size - 1], method, table)
    and tells(lines[at..], last, method, table)
}

// Whether the lines are the cluster's own, and then one for each of its peaks.
pub spec fn tells(lines: [Reply], found: Cluster, method: Method, table: Table) -> Bool {
  lines.size == 1 + found.peaks.size
    and (lines[0] is :cluster(summary) and is_cluster_report(summary, found, method))
    and every at, peak in found.peaks {
      lines[1 + at] is :peak(report) and is_peak_report(report, peak, method, table)
    }
}

// Whether no sample is in two of the clusters that a client reads, going by their times alone.
pub spec fn are_apart(lines: [Reply]) -> Bool {
  every later in 0..lines.size {
    every earlier in 0..later {
      if lines[earlier] is :cluster(a) and lines[later] is :cluster(b) { a.end < b.start }
    }
  }
}

// Whether each cluster's line is followed by as many peaks as it says, which add up to its area.
pub spec fn do_add_up(lines: [Reply]) -> Bool {
  every at, line in lines {
    if line is :cluster(summary) {
      0 < summary.peaks < lines.size - at
        and lines[at + 1..at + 1 + summary.peaks].all(next => next is :peak(_))
        and lines[at + 1..at + 1 + summary.peaks].sum(next => peak_area(next)) == summary.area
    }
  }
}

spec fn peak_area(line: Reply) -> Int {
  if line is :peak(report) { report.area } else { 0 }
}

// Whether each peak that isn't saturated has a height and an area above zero.
pub spec fn are_above_zero(lines: [Reply]) -> Bool {
  every line in lines {
    if line is :peak(report) { report.saturated or (report.height > 0 and report.area > 0) }
  }
}

// Whether a client reads that the detector was saturated at this time.
pub spec fn warns_of(lines: [Reply], time: Time) -> Bool {
  any line in lines {
    line is :peak(report) and report.saturated and report.start <= time <= report.end
  }
}

// These say what a client can rely on, in terms of the lines alone.
pub proof fn no_time_is_counted_twice(run: Run) {
  require not run.sent.is_cut_off
  claim are_apart(run.sent.lines)

  order_is_told(run.sent.lines, run.tracker.found, run.tracker.method, run.table)
}

pub proof fn areas_add_up(run: Run) {
  require not run.sent.is_cut_off
  claim do_add_up(run.sent.lines)

  sums_are_told(run.sent.lines, run.tracker.found, run.tracker.method, run.table)
}

pub proof fn no_peak_is_empty(run: Run) {
  require not run.sent.is_cut_off
  claim are_above_zero(run.sent.lines)

  signs_are_told(run.sent.lines, run.tracker.found, run.tracker.method, run.table)
}

pub proof fn no_saturation_is_missed(run: Run, at: Int, time: Time) {
  require not run.sent.is_cut_off, run.is_complete(), 0 <= at < run.tracker.signal.size
  require run.tracker.signal[at] >= run.tracker.method.ceiling
  require is_time_of(time, at, run.tracker.method.rate)
  claim warns_of(run.sent.lines, time)

  flag_is_told(run.sent.lines, run.tracker.found, run.tracker.method, run.table, at, time)
}

// Whether no sample is still waiting to be measured.
pub spec fn Run.is_complete(self) -> Bool {
  accounts_for(@tracker.found, @tracker.signal, 0, @tracker.method.ceiling)
}

pub fn Run.new(method: Method) -> Run {
  claim result.tracker.method == method and result.tracker.signal == []
  claim result.table.entries == [] and not result.sent.is_cut_off

  Run { tracker: Tracker(method) }
}

// A name can't come later, since it might fit a peak that's been sent without it.
pub fn Run.add_name(edit self, take entry: Expected) {
  proved require @tracker.signal == []
  claim identical(@tracker, old @tracker) and @sent.is_cut_off == old @sent.is_cut_off
  claim @table.entries
    == if succeeds { old @table.entries + [old entry] } else { old @table.entries }
  claim fails == names.has_no_room(old @table.entries, old entry)

  @table.add(entry)
}

pub fn Run.add_samples(edit self, edit connection: listener.Connection, samples: [Count]) {
  claim @tracker.method == old @tracker.method and @table == old @table
  claim if succeeds { @tracker.signal == old @tracker.signal + samples }
  claim @sent.is_cut_off == (old @sent.is_cut_off or fails)

  for sample in samples {
    spec earlier = @tracker.found
    findings = @tracker.push(sample)
    report(edit connection, edit @sent, findings, @tracker.method, @table, proof_only(earlier))
  }
}

// Reports whatever is held, without waiting for it to end.
pub fn Run.flush(edit self, edit connection: listener.Connection) {
  claim @tracker.method == old @tracker.method and @table == old @table
  claim @tracker.signal == old @tracker.signal and @is_complete()
  claim @sent.is_cut_off == (old @sent.is_cut_off or fails)

  spec earlier = @tracker.found
  findings = @tracker.flush()
  report(edit connection, edit @sent, findings, @tracker.method, @table, proof_only(earlier))
}

// Each peak has a line of its own, so a long cluster's names are never all in memory at once.
fn report(
  edit connection: listener.Connection,
  edit sent: Transcript,
  findings: Findings,
  method: Method,
  table: Table,
  earlier: ProofOnly<List<Cluster>>,
) {
  proved require sent.is_cut_off or tells_all(sent.lines, earlier, method, table)
  claim sent.is_cut_off or tells_all(sent.lines, earlier + findings.clusters, method, table)
  claim sent.is_cut_off == (old sent.is_cut_off or fails)

  for at, found in findings.clusters {
    invariant sent.is_cut_off == old sent.is_cut_off
    invariant sent.is_cut_off
      or tells_all(sent.lines, earlier + findings.clusters[..at], method, table)

    spec before = sent.lines
    summary = reply.describe_cluster(found, findings.noise, findings.footings[at], method)
    sent.send(edit connection, :cluster(summary))
    for index, peak in found.peaks {
      invariant sent.lines.size == before.size + 1 + index and sent.lines[..before.size] == before
      invariant every done in 0..index {
        sent.lines[before.size + 1 + done] is :peak(line)
          and is_peak_report(line, found.peaks[done], method, table)
      }

      sent.send(edit connection, :peak(reply.describe_peak(peak, method, table)))
    }
  }
}
