// Starts the built server for a script, and talks to it on real sockets.
import exec
import json
import net
import settings
import streams
import tasks
import /src/reply { PeakReport, Reply }

// `memory` is the limit for its whole process, as in "80M".
pub fn with_server<E>(memory: Setting? = none, scenario: fn(net.Port) fails E) {
  program = Env.get("PROGRAM") else panic("PROGRAM isn't set")
  port = settings.port("PORT") else panic("PORT isn't set")
  command = exec.any_program(program, ["--listen", "127.0.0.1:{port}"])
  var start = exec.Start { output: :pipe, error: :inherit }
  if memory is some(value) {
    start.settings.push(exec.EnvVar { name: "STET_MEMORY", value })
  }

  :started(server) = exec.start(command, start) else panic("the server didn't start")
  if Exec.stream(server, :output)?.next() is none { panic("the server didn't start") }

  scenario(port)
  if exec.stop(server, :term, 10s) is not :exited(0) { panic("the server didn't stop cleanly") }
}

// Sends a whole run, and returns every line of the reply. `start` has the lines before the signal.
pub fn send_run(port: net.Port, start: Str, samples: [Int]) -> List<Reply> {
  signal = samples.chunks(500).map(part => "signal {part.map(count => "{count}").join(" ")}\n")
  client = net.connect("127.0.0.1", port)
  var replies = List<Reply>()
  _ = tasks.all(
    () => {
      var lines = streams.LineReader.new_fail_fast(max_line_bytes: 1 << 20)
      while client.next_line(edit lines) { replies.push(json.decode<Reply>(lines.line())) }
    },
    () => {
      client.add("{start}{signal.join("")}end\n".bytes)
      _ = Net.shutdown(client)
    },
  )

  replies
}

pub fn peaks_in(replies: [Reply]) -> List<PeakReport> {
  replies.filter_map(line => if line is :peak(peak) { peak } else { none })
}

pub fn is_done(replies: [Reply], samples: Int) -> Bool {
  replies.last() is some(:done(summary)) and summary.samples == samples
}

// Expects `done`, and a saturated peak over every sample at the ceiling, at 10 samples a second.
pub fn check_answered(name: Str, replies: [Reply], samples: [Int], ceiling: Int) {
  insist(is_done(replies, samples.size), "{name} ends with `done`")
  var unflagged = samples.map(sample => sample >= ceiling)
  for peak in peaks_in(replies) {
    if peak.saturated {
      unflagged[peak.start.units / 100..=peak.end.units / 100].fill(false)
    }
  }

  insist(not unflagged.has(true), "{name} has a flag on every sample at the ceiling")
}

pub fn insist(is_true: Bool, rule: Str) {
  if not is_true { panic("this should hold: {rule}") }
}
