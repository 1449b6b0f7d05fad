// Runs the built server on real sockets, with the largest inputs and many clients at once.
import json
import net
import streams
import tasks
import ./helpers/built { with_server }

// What a client was sent in one run.
data Tally {
  peaks: Int = 0,
  saturated: Int = 0,
  most_names: Int = 0,
  glitches: Int = 0,
  riders: Int = 0,
  samples: Int? = none,
}

// Sends a script, closes the sending side, and reads to the end. Every cluster has to add up.
fn converse(port: net.Port, script: Str) -> Tally {
  client = net.connect("127.0.0.1", port)
  var tally = Tally {}
  _ = tasks.all(
    () => { tally = read_replies(client) },
    () => {
      client.add(script.bytes)
      _ = Net.shutdown(client)
    },
  )

  tally
}

fn read_replies(client: net.Conn) -> Tally {
  var lines = streams.LineReader.new_fail_fast(max_line_bytes: 1 << 20)
  var tally = Tally {}, undivided = 0
  while client.next_line(edit lines) {
    reply = json.parse(lines.line())
    match reply.at("type").text() {
      "ready" => {}
      "cluster" => {
        if undivided != 0 { panic("a cluster's peaks don't add up") }
        undivided = reply.at("area").int()
      }
      "peak" => {
        undivided -= reply.at("area").int()
        tally.peaks += 1
        if reply.at("saturated").bool() { tally.saturated += 1 }
        tally.glitches += reply.at("glitches").items().count()
        if reply.at("tail").items().count() > 0 { tally.riders += 1 }
        tally.most_names = max(tally.most_names, reply.at("names").items().count())
      }
      "done" => tally.samples = reply.at("samples").int()
      else => panic("unexpected reply: {lines.line().utf8_lossy()}")
    }
  }

  if undivided != 0 { panic("the last cluster's peaks don't add up") }
  tally
}

fn check(name: Str, got: Tally, wanted: Tally) {
  if got != wanted { panic("{name}: got {got}, and not {wanted}") }
}

// This is here since a scene can't close just the sending side of a connection.
fn check_unfinished_line(port: net.Port) {
  client = net.connect("127.0.0.1", port)
  client.add("run 2 100 1\nsignal{" 10".repeat(20)}\nsignal 15 50 80 50\nsignal 100 100")
  _ = Net.shutdown(client)

  var lines = streams.LineReader.new_fail_fast(max_line_bytes: 1 << 20), replies = List<Text>()
  while client.next_line(edit lines) { replies.push(lines.line().utf8_lossy()) }
  is_right = replies is [ready, cluster, peak]
    and ready == `{"type":"ready"}`
    and cluster.contains(`"footing":"cut_short"`)
    and peak.contains(`"end":11.500,`)
    and peak.contains(`"area":155,"saturated":false,`)
  if not is_right {
    panic("no sample of an unfinished line should be used: got {replies}")
  }
}

fn main() { with_server(check_largest_inputs) }

fn check_largest_inputs(port: net.Port) {
  start = "run 10 100 0.5\n"
  quiet = "signal{" 0".repeat(100)}\n"
  pair = "signal 5 50 80 50 31 60 100 100 100 40 2\n"

  check(
    "a client that stops sending without `end`",
    converse(port, "{start}{quiet}signal 5 50 100 100\n"),
    Tally { peaks: 1, saturated: 1 },
  )

  check_unfinished_line(port)

  script = "{start}{(quiet + pair).repeat(100)}{quiet}end\n"
  for tally in tasks.map_index(50, _ => converse(port, script)) {
    check("many clients", tally, Tally { peaks: 200, saturated: 100, samples: 11_200 })
  }

  // This has the most clusters that can be held at once.
  comb = "signal{" 100 0".repeat(10_000)}\n".repeat(15)
  check("a signal that never settles", converse(port, "{start}{quiet}{comb}{quiet}end\n"), Tally {
    peaks: 150_000,
    saturated: 150_000,
    samples: 300_200,
  })

  // After a step, each of them has a baseline of its own.
  teeth = "signal{" 100 0".repeat(100)}\n".repeat(1249)
  lower = "signal{" -500".repeat(100)}\n"
  stepped = "{start}{quiet}{teeth}{lower}end\n"
  check("the longest shift", converse(port, stepped), Tally {
    peaks: 124_900,
    saturated: 124_900,
    samples: 250_000,
  })

  // This is about the longest `peak` line.
  dropouts = "signal{" 100 100 0".repeat(1000)}\n".repeat(83)
  check(
    "the most glitches",
    converse(port, "run 10 100 1\n{quiet}{dropouts}signal 100 100\n{quiet}end\n"),
    Tally { peaks: 1, saturated: 1, glitches: 83_000, samples: 249_202 },
  )

  // This has about the most riders, since a faster ripple is noise. One tail is under them all.
  front = "signal 9000 90000 60000 40000 25000 16000 10000 6000 4000 2500 1600 1000\n"
  row = "signal{" 100 250 589 860 860 589 250".repeat(100)}\n".repeat(356)
  check(
    "the most riders",
    converse(port, "run 10 1000000 0.2\nskim 2\n{quiet}{front}{row}{quiet}end\n"),
    Tally { peaks: 35_601, riders: 35_600, samples: 249_412 },
  )

  // Every rider has to be looked at before their cluster is left out.
  highest_least = "least 1000000000000000\n"
  check(
    "the most riders left out",
    converse(port, "run 10 1000000 0.2\nskim 2\n{highest_least}{quiet}{front}{row}{quiet}end\n"),
    Tally { samples: 249_412 },
  )

  check(
    "the most small peaks kept for being saturated",
    converse(port, "{start}{highest_least}{quiet}{comb}{quiet}end\n"),
    Tally { peaks: 150_000, saturated: 150_000, samples: 300_200 },
  )

  // Each corner up could begin an overloaded peak, so the signal after it is gone over twice.
  ramp = List.filled_by(65, at => " {1000 * at}").join("")
  fall = List.filled_by(65, at => " {1000 * (65 - at)}").join("")
  zigzag = "signal{ramp}{fall}\n".repeat(4000)
  check("the most corners", converse(port, "run 10 99999 0.5\n{quiet}{zigzag}{quiet}end\n"), Tally {
    samples: 520_200,
  })

  // These are as broad as a peak may be, at the largest width.
  side = List.filled_by(29_000, at => 1000 * at)
  fin = side.chunks(5000).map(part => "signal {part.map(count => "{count}").join(" ")}\n").join("")
  blank = "signal{" 0".repeat(15_000)}\n"
  check(
    "the longest fronts",
    converse(port, "run 1000 99999999 2.5\n{blank}{(fin + blank).repeat(10)}end\n"),
    Tally { peaks: 10, samples: 455_000 },
  )

  table = List.filled_by(1000, number => "expect 0 9999 {number.zero_pad(200)}\n").join("")
  check("the largest table", converse(port, "{start}{table}{quiet}{pair}{quiet}end\n"), Tally {
    peaks: 2,
    saturated: 1,
    most_names: 1000,
    samples: 211,
  })

  lowest = "signal{" -1000000000000".repeat(4000)}\n"
  highest = "signal{" 1000000000000".repeat(4000)}\n"
  widest =
    "run 1000 1000000000000 2.5\n{lowest.repeat(5)}{highest.repeat(55)}{lowest.repeat(5)}end\n"
  check("the largest area", converse(port, widest), Tally {
    peaks: 1,
    saturated: 1,
    samples: 260_000,
  })
}
