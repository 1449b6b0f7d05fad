// Carries what's proved of a run's clusters over to the lines that tell of them.
part of run

proof fn order_is_told(lines: [Reply], clusters: [Cluster], method: Method, table: Table) {
  require tells_all(lines, clusters, method, table)
  require every at in 1..clusters.size { clusters[at - 1].end < clusters[at].start }
  claim are_apart(lines)
  claim every line in lines {
    if line is :cluster(summary) {
      any found in clusters {
        is_time_of(summary.end, found.end, method.rate)
          and found.end <= clusters[clusters.size - 1].end
      }
    }
  }

  last = clusters.last() else return
  start = lines.size - last.peaks.size - 1
  order_is_told(lines[..start], clusters[..clusters.size - 1], method, table)
  :cluster(latest) = lines[start] else return
  prove every at in start + 1..lines.size { lines[at] is :peak(_) } by {
    prove lines[start..][1 + (at - start - 1)] == lines[at]
    prove last.peaks[at - start - 1].start <= last.end
  }

  prove every found in clusters {
    every line in lines[..start] {
      if line is :cluster(summary)
          and is_time_of(summary.end, found.end, method.rate)
          and found.end < last.start {
        summary.end < latest.start
      }
    }
  }
}

proof fn sums_are_told(lines: [Reply], clusters: [Cluster], method: Method, table: Table) {
  require tells_all(lines, clusters, method, table)
  claim do_add_up(lines)

  last = clusters.last() else return
  start = lines.size - last.peaks.size - 1
  sums_are_told(lines[..start], clusters[..clusters.size - 1], method, table)
  prove every at in start + 1..lines.size {
    lines[at] is :peak(_) and peak_area(lines[at]) == last.peaks[at - start - 1].area
  }

  prove lines[start + 1..].map(line => peak_area(line)) == last.peaks.map(peak => peak.area)
  prove lines[start + 1..].sum(line => peak_area(line)) == last.area
}

proof fn flag_is_told(
  lines: [Reply],
  clusters: [Cluster],
  method: Method,
  table: Table,
  at: Int,
  time: Time,
) {
  require tells_all(lines, clusters, method, table), stretch.is_flagged(clusters, at)
  require is_time_of(time, at, method.rate)
  claim warns_of(lines, time)

  last = clusters.last() else return
  start = lines.size - last.peaks.size - 1
  if last.peaks.find_where(peak => peak.is_saturated and peak.start <= at <= peak.end)
      is some(index) {
    :peak(report) = lines[start + 1 + index] else return
    times_keep_order(time, at, report.start, last.peaks[index].start, method.rate)
    times_keep_order(report.end, last.peaks[index].end, time, at, method.rate)
  } else {
    flag_is_told(lines[..start], clusters[..clusters.size - 1], method, table, at, time)
  }
}
