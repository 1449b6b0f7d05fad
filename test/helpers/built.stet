// Starts the built server for a script, and talks to it on real sockets.
import exec
import json
import net
import settings
import streams
import tasks
import /src/reply { PeakReport, Reply }

pub fn with_server<E>(scenario: fn(net.Port) fails E) {
  program = Env.get("PROGRAM") else panic("PROGRAM isn't set")
  port = settings.port("PORT") else panic("PORT isn't set")
  command = exec.any_program(program, ["--listen", "127.0.0.1:{port}"])
  :started(server) = exec.start(command, exec.Start { output: :pipe, error: :inherit })
    else panic("the server didn't start")
  if Exec.stream(server, :output)?.next() is none { panic("the server didn't start") }

  scenario(port)
  if exec.stop(server, :term, 10s) is not :exited(0) { panic("the server didn't stop cleanly") }
}

// Sends a whole run, and returns every line of the reply. `start` has the lines before the signal.
pub fn send_run(port: net.Port, start: Str, samples: [Int]) -> List<Reply> {
  signal = samples.chunks(500).map(part => "signal {part.map(count => "{count}").join(" ")}\n")
  client = net.connect("127.0.0.1", port)
  var replies = List<Reply>()
  _ = tasks.all(
    () => {
      var lines = streams.LineReader.new_fail_fast(max_line_bytes: 1 << 20)
      while client.next_line(edit lines) { replies.push(json.decode<Reply>(lines.line())) }
    },
    () => {
      client.add("{start}{signal.join("")}end\n".bytes)
      _ = Net.shutdown(client)
    },
  )

  replies
}

pub fn peaks_in(replies: [Reply]) -> List<PeakReport> {
  replies.filter_map(line => if line is :peak(peak) { peak } else { none })
}

pub fn is_done(replies: [Reply], samples: Int) -> Bool {
  replies.last() is some(:done(summary)) and summary.samples == samples
}

pub fn insist(is_true: Bool, rule: Str) {
  if not is_true { panic("this should hold: {rule}") }
}
