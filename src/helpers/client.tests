// Talks to the server in a scene, and reads its replies.
import json
import server/scenarios { write_bytes }
import /src/method { Count }
import /src/reply { ClusterReport, PeakReport, Reply }

// Sends text on the named connection, which stays open, and returns what arrives within a second.
pub fn send(connection: Str, text: Str) -> Text {
  write_bytes(connection, text, 1s).bytes().utf8_lossy()
}

pub fn signal_lines(samples: [Count], per_line: Int = 100) -> Text {
  var text = ""
  for line in samples.chunks(per_line) {
    text.add("signal {line.map(count => "{count}").join(" ")}\n")
  }

  text
}

// The lab's method. `table` has its `expect` lines.
pub data Lab { ceiling: Count = 10_000_000, table: Text = "" }

// `settings` has any other lines that come before the signal.
pub fn Lab.start(self, settings: Str = "") -> Text { "run 10 {@ceiling} 6\n{@table}{settings}" }

// Sends a whole run, and returns the reply.
pub fn Lab.run(self, samples: [Count], settings: Str = "", per_line: Int = 1000) -> Text {
  send("a", "{@start(settings)}{signal_lines(samples, per_line)}end\n")
}

pub const ready = "\{\"type\":\"ready\"}\n"

pub fn error_line(reason: Str) -> Text { "\{\"type\":\"error\",\"reason\":\"{reason}\"}\n" }

pub fn done_line(samples: Int) -> Text { "\{\"type\":\"done\",\"samples\":{samples}}\n" }

pub fn decode(text: Str) -> List<Reply> { text.lines().map(line => json.decode<Reply>(line)) }

pub fn clusters_in(text: Str) -> List<ClusterReport> {
  decode(text).filter_map(line => if line is :cluster(found) { found } else { none })
}

pub fn only_cluster(text: Str) -> ClusterReport {
  [found] = clusters_in(text) else panic("there should be one cluster")
  found
}

pub fn peaks_in(text: Str) -> List<PeakReport> {
  decode(text).filter_map(line => if line is :peak(peak) { peak } else { none })
}

pub fn areas_in(text: Str) -> List<Int> { peaks_in(text).map(peak => peak.area) }
