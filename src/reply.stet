// What the server sends: one JSON object on each line, whose "type" says which case it is.
import json { Json }
import ./cluster { Cluster, FlatTop, Peak, Rider, area_with_riders, count_with_riders }
import ./footing { Footing }
import ./method { Count, Method, Time, is_time_of }
import ./names { Identity, Name, Table, fits, meets }

pub type Reply = ready | cluster(ClusterReport) | peak(PeakReport) | done(Summary) | error(Problem)
pub Reply is Json { tag = :member("type") }

type Tenths = Decimal(1)

pub data ClusterReport {
  start: Time,
  end: Time,
  area: Int,
  peaks: Int,  // how many peak lines follow
  baseline_start: Count,
  baseline_end: Count,
  baseline_sag: Int,
  noise: Tenths,
  footing: Footing,
}

pub data PeakReport {
  time: Time,
  start: Time,
  end: Time,
  height: Int,
  area: Int,
  saturated: Bool,
  identity: Identity,
  names: List<Name>,
  glitches: List<Time>,
  parent: Time?,
  tail: List<Size>,
}

pub PeakReport is Json { writes_null = true }

pub data Summary { samples: Int }
pub data Problem { reason: Text }

// Whether the bytes are one line of JSON, which means the reply to any reader.
pub spec fn is_line_of(bytes: [u8], reply: Reply) -> Bool {
  bytes.last() == '\n' and json.spells(bytes[..bytes.size - 1], reply)
}

pub fn Reply.line(self) -> Text {
  claim is_line_of(result.bytes, self)

  "{json.encode(self)}\n"
}

pub fn error(reason: Str) -> Reply { :error(Problem { reason }) }

// Whether the report gives the cluster's own times, baseline and area, and counts its peaks.
pub spec fn is_cluster_report(report: ClusterReport, found: Cluster, method: Method) -> Bool {
  is_time_of(report.start, found.start, method.rate)
    and is_time_of(report.end, found.end, method.rate)
    and report.baseline_start == found.baseline.from
    and report.baseline_end == found.baseline.to
    and report.baseline_sag == found.baseline.sag
    and report.area == found.area
    and report.peaks == count_with_riders(found.peaks)
}

pub fn describe_cluster(
  found: Cluster,
  noise: F64,
  footing: Footing,
  method: Method,
) -> ClusterReport {
  claim result.area == found.peaks.sum(peak => area_with_riders(peak))
  claim is_cluster_report(result, found, method) and result.footing == footing

  ClusterReport {
    start: method.time_of(found.start),
    end: method.time_of(found.end),
    area: found.area,
    peaks: found.peaks.sum(peak => 1 + peak.riders.size),
    baseline_start: found.baseline.from,
    baseline_end: found.baseline.to,
    baseline_sag: found.baseline.sag,
    noise: Tenths.from_float(noise, :half_even) else panic("noise is on the scale of a count"),
    footing,
  }
}

// Whether the report gives the peak's own times, size and flag, and just the names that fit it.
pub spec fn is_peak_report(report: PeakReport, peak: Peak, method: Method, table: Table) -> Bool {
  is_time_of(report.time, peak.apex, method.rate)
    and is_time_of(report.start, peak.start, method.rate)
    and is_time_of(report.end, peak.end, method.rate)
    and report.height == peak.height
    and report.area == peak.area
    and report.saturated == peak.is_saturated()
    and (if peak.flat_top is some(top) {
      are_names_under(report.names, top, method, table)
    } else {
      report.names
        == table.entries.filter(entry => fits(entry, report.time)).map(entry => entry.name)
    })
    and (report.identity is :unknown) == report.names.is_empty()
    and (report.identity is :ambiguous) == (report.names.size >= 2)
}

// Whether these are just the names that fit some moment of a flat top.
pub spec fn are_names_under(given: [Name], top: FlatTop, method: Method, table: Table) -> Bool {
  any from: Time {
    any to: Time {
      is_time_of(from, top.first, method.rate)
        and is_time_of(to, top.last, method.rate)
        and given == table.entries.filter(entry => meets(entry, from, to)).map(entry => entry.name)
    }
  }
}

pub fn describe_peak(peak: Peak, glitches: [Time], method: Method, table: Table) -> PeakReport {
  proved require cluster.is_apex_on_top(peak)
  claim is_peak_report(result, peak, method, table) and result.glitches == glitches
  claim result.parent is none and result.tail == []

  // Nobody is told that a peak is one substance when it could be another.
  claim if result.identity is :named {
    every entry in table.entries {
      if fits(entry, result.time) { result.names == [entry.name] }
    }
  }

  // Nor is a name left out that fits any moment where the ceiling may have hidden the apex.
  claim if peak.flat_top is some(top) {
    every moment: Time {
      every entry in table.entries {
        if method.time_of(top.first) <= moment <= method.time_of(top.last) and fits(entry, moment) {
          result.names.has(entry.name) and (result.names.size == 1 or result.identity is :ambiguous)
        }
      }
    }
  }

  (first, last) = (peak.flat_top?.first else peak.apex, peak.flat_top?.last else peak.apex)
  fitting = table.names_between(method.time_of(first), method.time_of(last))
  PeakReport {
    time: method.time_of(peak.apex),
    start: method.time_of(peak.start),
    end: method.time_of(peak.end),
    height: peak.height,
    area: peak.area,
    saturated: peak.is_saturated(),
    identity: names.identity(fitting.size),
    names: fitting,
    glitches,
    parent: none,
    tail: [],
  }
}

// Whether the report is the rider's, with its tail and its parent's time.
pub spec fn is_rider_report(
  report: PeakReport,
  rider: Rider,
  parent: Peak,
  method: Method,
  table: Table,
) -> Bool {
  is_peak_report(report, rider.as_peak(), method, table)
    and (report.parent is some(time) and is_time_of(time, parent.apex, method.rate))
    and report.tail == rider.tail
}

pub fn describe_rider(
  rider: Rider,
  parent: Peak,
  glitches: [Time],
  method: Method,
  table: Table,
) -> PeakReport {
  claim is_rider_report(result, rider, parent, method, table) and result.glitches == glitches

  PeakReport {
    ..describe_peak(rider.as_peak(), glitches, method, table),
    parent: method.time_of(parent.apex),
    tail: rider.tail,
  }
}
