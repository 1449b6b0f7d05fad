// Carries what's proved of a run's clusters over to the lines that tell of them.
part of run

proof fn order_is_told(lines: [Reply], clusters: [Cluster], method: Method, table: Table) {
  require tells_all(lines, clusters, method, table)
  require every at in 1..clusters.size { clusters[at - 1].end < clusters[at].start }
  claim are_apart(lines)
  claim every line in lines {
    if line is :cluster(summary) {
      any found in clusters {
        is_time_of(summary.end, found.end, method.rate)
          and found.end <= clusters[clusters.size - 1].end
      }
    }
  }

  last = clusters.last() else return
  start = lines.size - last.peaks.size - 1
  order_is_told(lines[..start], clusters[..clusters.size - 1], method, table)
}

proof fn sums_are_told(lines: [Reply], clusters: [Cluster], method: Method, table: Table) {
  require tells_all(lines, clusters, method, table)
  claim do_add_up(lines)

  last = clusters.last() else return
  start = lines.size - last.peaks.size - 1
  sums_are_told(lines[..start], clusters[..clusters.size - 1], method, table)
  prove every at in start + 1..lines.size {
    lines[at] is :peak(_) and peak_area(lines[at]) == last.peaks[at - start - 1].area
  }
}

proof fn signs_are_told(lines: [Reply], clusters: [Cluster], method: Method, table: Table) {
  require tells_all(lines, clusters, method, table)
  claim are_above_zero(lines)

  last = clusters.last() else return
  start = lines.size - last.peaks.size - 1
  signs_are_told(lines[..start], clusters[..clusters.size - 1], method, table)
}

proof fn flag_is_told(
  lines: [Reply],
  clusters: [Cluster],
  method: Method,
  table: Table,
  at: Int,
  time: Time,
) {
  require tells_all(lines, clusters, method, table), stretch.is_flagged(clusters, at)
  require is_time_of(time, at, method.rate)
  claim warns_of(lines, time)

  last = clusters.last() else return
  start = lines.size - last.peaks.size - 1
  if not cluster.has_flag(last.peaks, at) {
    flag_is_told(lines[..start], clusters[..clusters.size - 1], method, table, at, time)
  }
}
