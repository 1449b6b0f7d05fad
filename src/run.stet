// One run, from its samples to the lines that its client is sent.
import server/listener
import ./cluster { Cluster }
import ./method { Count, Method }
import ./names { Expected, Table }
import ./reply { Reply, Summary, is_cluster_report, is_peak_report }
import ./stretch { accounts_for }
import ./tracker { Findings, Tracker }
import ./transcript { Transcript }

pub type Run {
  pub readonly tracker: Tracker,
  pub readonly table: Table = Table(),
  pub readonly sent: Transcript = Transcript(),
}
  // Each cluster is sent once, with all of its peaks, as soon as the tracker hands it out.
  claim @sent.is_cut_off or tells_all(@sent.lines, @tracker.found, @tracker.method, @table)

// Whether the lines tell of just these clusters, each once and in order.
pub spec fn tells_all(lines: [Reply], clusters: [Cluster], method: Method, table: Table) -> Bool {
  last = clusters.last() else return lines.is_empty()
  at = lines.size - last.peaks.size - 1
  at >= 0
    and tells_all(lines[..at], clusters[..clusters.size - 1], method, table)
    and tells(lines[at..], last, method, table)
}

// Whether the lines are the cluster's own, and then one for each of its peaks.
pub spec fn tells(lines: [Reply], found: Cluster, method: Method, table: Table) -> Bool {
  lines.size == 1 + found.peaks.size
    and (lines[0] is :cluster(summary) and is_cluster_report(summary, found, method))
    and every at, peak in found.peaks {
      lines[1 + at] is :peak(report) and is_peak_report(report, peak, method, table)
    }
}

// Whether no sample is still waiting to be measured.
pub spec fn Run.is_complete(self) -> Bool {
  accounts_for(@tracker.found, @tracker.signal, 0, @tracker.method.ceiling)
}

pub fn Run.new(method: Method) -> Run {
  claim result.tracker.method == method and result.tracker.signal == []
  claim result.table.entries == [] and not result.sent.is_cut_off

  Run { tracker: Tracker(method) }
}

// A name can't come later, since it might fit a peak that's been sent without it.
pub fn Run.add_name(edit self, take entry: Expected) {
  proved require @tracker.signal == []
  claim identical(@tracker, old @tracker) and @sent.is_cut_off == old @sent.is_cut_off
  claim @table.entries
    == if succeeds { old @table.entries + [old entry] } else { old @table.entries }

  @table.add(entry)
}

pub fn Run.add_samples(edit self, edit connection: listener.Connection, samples: [Count]) {
  claim @tracker.method == old @tracker.method and @table == old @table
  claim if succeeds { @tracker.signal == old @tracker.signal + samples }
  claim @sent.is_cut_off == (old @sent.is_cut_off or fails)

  for at, sample in samples {
    invariant @tracker.signal == old @tracker.signal + samples[..at]
    invariant @tracker.method == old @tracker.method and @sent.is_cut_off == old @sent.is_cut_off
    invariant @sent.is_cut_off or tells_all(@sent.lines, @tracker.found, @tracker.method, @table)

    spec earlier = @tracker.found
    findings = @tracker.push(sample)
    report(edit connection, edit @sent, findings, @tracker.method, @table, proof_only(earlier))
  }
}

// Reports whatever is held, without waiting for it to end.
pub fn Run.flush(edit self, edit connection: listener.Connection) {
  claim @tracker.method == old @tracker.method and @table == old @table
  claim @tracker.signal == old @tracker.signal and @is_complete()
  claim @sent.is_cut_off == (old @sent.is_cut_off or fails)

  spec earlier = @tracker.found
  findings = @tracker.flush()
  report(edit connection, edit @sent, findings, @tracker.method, @table, proof_only(earlier))
}

// Each peak has a line of its own, so a long cluster's names are never all in memory at once.
fn report(
  edit connection: listener.Connection,
  edit sent: Transcript,
  findings: Findings,
  method: Method,
  table: Table,
  earlier: ProofOnly<List<Cluster>>,
) {
  proved require sent.is_cut_off or tells_all(sent.lines, earlier, method, table)
  claim sent.is_cut_off or tells_all(sent.lines, earlier + findings.clusters, method, table)
  claim sent.is_cut_off == (old sent.is_cut_off or fails)

  for at, found in findings.clusters {
    invariant sent.is_cut_off == old sent.is_cut_off
    invariant sent.is_cut_off
      or tells_all(sent.lines, earlier + findings.clusters[..at], method, table)

    spec before = sent.lines
    summary = reply.describe_cluster(found, findings.noise, findings.footings[at], method)
    sent.send(edit connection, :cluster(summary))
    for index, peak in found.peaks {
      invariant sent.is_cut_off == old sent.is_cut_off
      invariant sent.lines.size == before.size + 1 + index and sent.lines[..before.size] == before
      invariant sent.lines[before.size] == :cluster(summary)
      invariant every done in 0..index {
        sent.lines[before.size + 1 + done] is :peak(line)
          and is_peak_report(line, found.peaks[done], method, table)
      }

      sent.send(edit connection, :peak(reply.describe_peak(peak, method, table)))
    }

    prove tells(sent.lines[before.size..], found, method, table)
  }
}
