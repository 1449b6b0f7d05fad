// These tests run the real main on a simulated network and clock. They cover the protocol and its
// connections, and subjects/ has a file for each kind of signal and each option.
import random
import tasks
import server/scenarios { checkpoint, send_sigterm, wait, write_bytes }
import ./helpers/audit { audit, sample_at }
import ./helpers/client {
  clusters_in, decode, done_line, error_line, only_cluster, peaks_in, ready, send, signal_lines,
}
import ./helpers/samples { Bump, Recipe, example, pair, quiet }
import ./method { Count }

pub fn with_server(scenario: fn()) {
  scenarios.run(main, settings: ["--listen", "127.0.0.1:8090"], scenario)
}

test "a connection carries one run after another" with scenarios {
  with_server(() => {
    expect send("a", "run 10 65535 1\n") == ready
    expect send("a", "signal 7 7 7\r\nsignal 7\n") == ""
    expect send("a", "end\n") == done_line(4)
    expect send("a", "run 10 65535 1\nend\n") == ready + done_line(0)
  })
}

test "a cluster is sent as soon as it's over" with scenarios {
  with_server(() => {
    level = signal_lines(quiet)
    expect send("a", "run 2 100 1\nexpect 11 0.5 caffeine\n{level}") == ready
    expect send("a", signal_lines(pair)) == ""
    expect send("a", level).lines() == [
      `{"type":"cluster","start":10.000,"end":15.000,"area":528,"peaks":2,"baseline_start":10,`
        + `"baseline_end":10,"baseline_sag":0,"noise":0.5,"footing":"steady"}`,
      `{"type":"peak","time":11.000,"start":10.000,"end":12.000,"height":70,"area":165,`
        + `"saturated":false,"identity":"named","names":["caffeine"],"glitches":[],`
        + `"parent":null,"tail":[]}`,
      `{"type":"peak","time":13.500,"start":12.000,"end":15.000,"height":90,"area":363,`
        + `"saturated":true,"identity":"unknown","names":[],"glitches":[],"parent":null,"tail":[]}`,
    ]
    expect send("a", "end\n") == done_line(51)
  })
}

const tea_table = """
  run 10 30000 1
  expect 30 0.5 theobromine
  expect 31.8 0.5 theophylline
  expect 50 0.5 caffeine
  expect 69.8 0.5 catechin
  expect 70.4 0.5 "epi" catechin

  """

// A touching pair, a peak that saturates, an ambiguous one, and one that isn't in the table.
fn tea(seed: Int) -> List<Count> {
  bumps = [
    Bump { at: 300.0, height: 9000.0 },
    Bump { at: 318.0, height: 6000.0 },
    Bump { at: 500.0, height: 80_000.0 },
    Bump { at: 700.0, height: 2000.0 },
    Bump { at: 900.0, height: 500.0 },
  ]
  Recipe { size: 1100, bumps, seed, ceiling: 30_000 }.on(at => 1000.0 + 2.0 * at)
}

test "a whole run is divided, flagged and named" with scenarios {
  with_server(() => {
    text = send("a", "{tea_table}{signal_lines(tea(0))}end\n")
    peaks = peaks_in(text)
    expect peaks.map(peak => (peak.time, peak.saturated, peak.identity, peak.names.join("|"))) == [
      (30, false, :named, "theobromine"),
      (31.8, false, :named, "theophylline"),
      (50, true, :named, "caffeine"),
      (70, false, :ambiguous, `catechin|"epi" catechin`),
      (90, false, :unknown, ""),
    ]

    clusters = clusters_in(text)
    expect clusters.map(found => found.peaks) == [2, 1, 1, 1]
    expect clusters[0].area == peaks[0].area + peaks[1].area
    expect text.ends_with(done_line(1100))
  })
}

test "results don't depend on how the signal is split, or on the run before" with scenarios {
  with_server(() => {
    whole = send("a", "{tea_table}{signal_lines(tea(1), 2000)}end\n")
    expect send("a", "{tea_table}{signal_lines(tea(1), each(1, 7))}end\n") == whole

    untabled = send("a", "run 10 30000 1\n{signal_lines(tea(1))}end\n")
    expect peaks_in(untabled).map(peak => peak.names.size) == [0, 0, 0, 0, 0]
  })
}

test "every result can be worked out from the signal, however it's split" (seed: u32)
    with scenarios {
  var rng = random.new(Int(seed))
  (rate, width) =
    [("0.003", "3000"), ("7", "1.5"), ("12.5", "0.8"), ("999.999", "0.01")][rng.below(4)]
  var bumps =
    List.filled_by(12, _ => Bump { at: 700.0 * rng.float(), height: 5000.0 * rng.float() })
  (skim, fronts) = each(("", 0), ("skim 2\n", 2))
  for _ in 0..fronts {
    bumps.push(Bump { at: 700.0 * rng.float(), height: 8000.0 * rng.float(), tail: 15.0 })
    bumps.push(Bump { at: bumps[bumps.size - 1].at + 60.0, height: 500.0 })
  }

  slope = 4.0 * rng.float() - 2.0
  bend = if rng.chance(0.5) { 0.0 } else { 0.04 * rng.float() - 0.02 }
  var samples = Recipe { size: 700, bumps, seed: Int(seed), ceiling: 4000 }.on(
    at => slope * at + bend * (at - 350.0).powi(2)
  )
  for _ in 0..each(0, 20) { samples[rng.below(700)] = rng.below(8000) - 4000 }
  with_server(() => {
    start = "run {rate} 4000 {width}\n{skim}"
    text = send("a", "{start}{signal_lines(samples, 700)}end\n")
    expect send("b", "{start}{signal_lines(samples, 1 + rng.below(50))}end\n") == text

    replies = decode(text)
    hertz = rate.to_float() else panic("a rate is a number")
    var lines = 2, last_end = -1, clipped = 0
    for at, line in replies {
      :cluster(found) = line else continue
      peaks = replies[at + 1..at + 1 + found.peaks].filter_map(next => if next is :peak(peak) {
        peak
      } else {
        none
      })

      audit(found, peaks, samples, hertz, 4000)

      expect last_end < sample_at(found.start, hertz)
      last_end = sample_at(found.end, hertz)
      clipped += samples[sample_at(found.start, hertz)..last_end + 1].count(count => count == 4000)
      lines += 1 + found.peaks
    }

    expect lines > 2 and replies.size == lines and text.ends_with(done_line(700))
    expect clipped == samples.count(count => count == 4000)
  })
}

test "counts and the ceiling may be below zero" with scenarios {
  with_server(() => {
    samples: List<Count> = example.map(count => count - 1000)
    text = send("a", "run 2 -900 1\n{signal_lines(samples)}end\n")
    expect only_cluster(text).baseline_start == -990 and only_cluster(text).baseline_end == -990
    expect peaks_in(text).map(peak => (peak.time, peak.area, peak.saturated))
      == [(11, 165, false), (13.5, 363, true)]
  })
}

fn stream_tea(connection: Str, seed: Int) -> Text {
  var text = send(connection, tea_table)
  for part in tea(seed).chunks(400) { text.add(send(connection, signal_lines(part))) }
  text + send(connection, "end\n")
}

test "runs at the same time don't affect each other" with scenarios {
  with_server(() => {
    alone = List.filled_by(3, seed => stream_tea("alone", seed))
    expect alone[0] != alone[1]
    together =
      simulate(only: [], () => tasks.map_index(3, seed => stream_tea("client-{seed}", seed)))
    expect together == alone
  })
}

// This is short, so that the simulation can try many orders.
test "clients that end at once each get their own peak" with scenarios {
  with_server(() => {
    replies = simulate(only: [], () => tasks.map_index(3, client => {
      ceiling = 100 + client
      send("client-{client}", "run 1 {ceiling} 2\nsignal 0 {ceiling} 0\nend\n")
    }))

    expect replies.map(text => peaks_in(text).map(peak => peak.area)) == [[100], [101], [102]]
  })
}

test "a run that's interrupted still reports the peak that it was in" with scenarios {
  with_server(() => {
    before = send("a", "{tea_table}{signal_lines(tea(0)[..502])}")
    expect peaks_in(before).size == 2

    cause = each("typo", "long line", "silence", "shutdown")
    (last_line, reason) = match cause {
      "typo" => ("signal 30000 3o000\n", "a count must be a whole number from -10^12 to 10^12")
      "long line" => ("signal{" 1".repeat(33_000)}\n", "a line may have at most 65536 bytes")
      "silence" => ("", "the connection was idle for too long")
      else => ("", "the server is shutting down")
    }

    if cause == "silence" { wait(10m) }
    if cause == "shutdown" { send_sigterm() }
    text = send("a", last_line)
    [:cluster(found), :peak(peak), :error(problem)] = decode(text) else panic("it sent {text}")
    expect found.footing == :cut_short and found.end == 50.1
    expect peak.saturated and peak.names == ["caffeine"]
    expect problem.reason == reason
  })
}

test "a client may be silent for ten minutes" with scenarios {
  with_server(() => {
    expect send("a", "run 10 65535 1\n") == ready
    wait(9m)
    expect send("a", "end\n") == done_line(0)
    wait(10m)
    expect send("a", "") == error_line("the connection was idle for too long")
  })
}

test "a shutdown doesn't wait for an idle client" with scenarios {
  with_server(() => {
    expect send("a", "run 10 65535 1\n") == ready
    since = checkpoint()
    send_sigterm()
    expect since.exit_codes() == [0]
    expect checkpoint().at - since.at < 1000
    expect send("a", "") == error_line("the server is shutting down")
  })
}

test "a refused line closes the connection" with scenarios {
  with_server(() => {
    (lines, answer) = each(
      ("hello\n", error_line("unknown command")),
      ("run 10 100\n", error_line("usage: run RATE CEILING WIDTH")),
      ("run 0 100 1\n", error_line("the rate must be from 0.001 to 1000, with up to 3 decimals")),
      ("run 2 100 1\nexpect 60 1\n", ready + error_line("usage: expect TIME TOLERANCE NAME")),
      (
        "run 2 100 1\nexpect -1 1 a\n",
        ready + error_line("a time must be 0 or more seconds, with up to 3 decimals"),
      ),
      ("signal 1\n", error_line("no run is in progress")),
      ("end\n", error_line("no run is in progress")),
      ("run 10 99 1\nrun 10 99 1\n", ready + error_line("a run is already in progress")),
      ("expect 1 1 a\n", error_line("no run is in progress")),
      (
        "run 10 99 1\nexpect 1 1 a\nexpect 2 1 a\n",
        ready + error_line("that name is already in the table"),
      ),
      (
        "run 10 99 1\nsignal 1\nexpect 1 1 a\n",
        ready + error_line("the table must come before the signal"),
      ),
      ("signal{" 1".repeat(33_000)}\n", error_line("a line may have at most 65536 bytes")),
      ("skim 10\n", error_line("no run is in progress")),
      ("run 10 99 1\nskim 10\nskim 10\n", ready + error_line("skim is already set")),
      (
        "run 10 9999 1\nsignal 1000\nskim 10\n",
        ready + error_line("skim must come before the signal"),
      ),
      ("least 10\n", error_line("no run is in progress")),
      ("run 10 99 1\nleast 10\nleast 10\n", ready + error_line("least is already set")),
      (
        "run 10 9999 1\nsignal 1000\nleast 10\n",
        ready + error_line("least must come before the signal"),
      ),
    )
    reply = write_bytes("a", lines + "run 10 99 1\n", 1s)
    expect reply.bytes().utf8_lossy() == answer
    expect reply.is_closed()
  })
}

test "a width is rounded to the nearest sample, with a half going up" with scenarios {
  with_server(() => {
    expect send("a", "run 10 100 {each("0.15", "250.049")}\n") == ready
    expect send("b", "run 10 100 {each("0.149", "250.05")}\n")
      == error_line("the width must come to between 2 and 2500 samples")
  })
}
