// These tests run the real main on a simulated network and clock.
import json
import random
import tasks
import server/scenarios { checkpoint, send_sigterm, wait, write_bytes }
import ./helpers/audit { audit, sample_at }
import ./helpers/client {
  Lab, areas_in, clusters_in, decode, done_line, error_line, only_cluster, peaks_in, ready, send,
  signal_lines,
}
import ./helpers/samples {
  Bump, Fin, Recipe, big, clean_or_noisy, example, impurity, is_within, lab_peak, lab_signal, pair,
  quiet, row,
}
import ./method { Count }
import ./reply { PeakReport, Reply }

pub fn with_server(scenario: fn()) {
  scenarios.run(main, settings: ["--listen", "127.0.0.1:8090"], scenario)
}

test "a connection carries one run after another" with scenarios {
  with_server(() => {
    expect send("a", "run 10 65535 1\n") == ready
    expect send("a", "signal 7 7 7\r\nsignal 7\n") == ""
    expect send("a", "end\n") == done_line(4)
    expect send("a", "run 10 65535 1\nend\n") == ready + done_line(0)
  })
}

test "a cluster is sent as soon as it's over" with scenarios {
  with_server(() => {
    level = signal_lines(quiet)
    expect send("a", "run 2 100 1\nexpect 11 0.5 caffeine\n{level}") == ready
    expect send("a", signal_lines(pair)) == ""
    expect send("a", level).lines() == [
      `{"type":"cluster","start":10.000,"end":15.000,"area":528,"peaks":2,"baseline_start":10,`
        + `"baseline_end":10,"baseline_sag":0,"noise":0.5,"footing":"steady"}`,
      `{"type":"peak","time":11.000,"start":10.000,"end":12.000,"height":70,"area":165,`
        + `"saturated":false,"identity":"named","names":["caffeine"],"glitches":[],`
        + `"parent":null,"tail":[]}`,
      `{"type":"peak","time":13.500,"start":12.000,"end":15.000,"height":90,"area":363,`
        + `"saturated":true,"identity":"unknown","names":[],"glitches":[],"parent":null,"tail":[]}`,
    ]
    expect send("a", "end\n") == done_line(51)
  })
}

test "two peaks may get the same name" with scenarios {
  with_server(() => {
    text = send("a", "run 2 100 1\nexpect 12 1.5 caffeine\n{signal_lines(example)}end\n")
    expect peaks_in(text).map(peak => (peak.time, peak.area)) == [(11, 165), (13.5, 363)]
    expect peaks_in(text).all(peak => peak.identity is :named and peak.names == ["caffeine"])
  })
}

test "a count above the ceiling is measured as it was sent" with scenarios {
  with_server(() => {
    text = send("a", "run 2 100 1\n{signal_lines(quiet + [20, 60, 150, 60, 20] + quiet)}end\n")
    expect peaks_in(text).map(peak => (peak.time, peak.height, peak.area, peak.saturated))
      == [(11, 140, 260, true)]
  })
}

test "counts and the ceiling may be below zero" with scenarios {
  with_server(() => {
    samples: List<Count> = example.map(count => count - 1000)
    text = send("a", "run 2 -900 1\n{signal_lines(samples)}end\n")
    expect only_cluster(text).baseline_start == -990 and only_cluster(text).baseline_end == -990
    expect peaks_in(text).map(peak => (peak.time, peak.area, peak.saturated))
      == [(11, 165, false), (13.5, 363, true)]
  })
}

test "a width is rounded to the nearest sample, with a half going up" with scenarios {
  with_server(() => {
    expect send("a", "run 10 100 {each("0.15", "250.049")}\n") == ready
    expect send("b", "run 10 100 {each("0.149", "250.05")}\n")
      == error_line("the width must come to between 2 and 2500 samples")
  })
}

test "a name's limit is in bytes" with scenarios {
  with_server(() => {
    name = "é".repeat(100)
    text = send("a", "run 2 100 1\nexpect 11 0 {name}\n{signal_lines(example)}end\n")
    expect peaks_in(text).map(peak => peak.names) == [[name], []]
    expect send("a", "run 2 100 1\nexpect 11 0 {name}é\n")
      == ready + error_line("a name may have at most 200 bytes")
  })
}

test "a table's 1,001st name is refused" with scenarios {
  with_server(() => {
    table = List.filled_by(1000, number => "expect 1 1 {number}\n").join("")
    expect send("a", "run 2 100 1\n{table}") == ready
    expect send("a", "expect 1 1 more\n") == error_line("a table may have at most 1000 names")
  })
}

const tea_table = """
  run 10 30000 1
  expect 30 0.5 theobromine
  expect 31.8 0.5 theophylline
  expect 50 0.5 caffeine
  expect 69.8 0.5 catechin
  expect 70.4 0.5 "epi" catechin

  """

// A touching pair, a peak that saturates, an ambiguous one, and one that isn't in the table.
fn tea(seed: Int) -> List<Count> {
  bumps = [
    Bump { at: 300.0, height: 9000.0 },
    Bump { at: 318.0, height: 6000.0 },
    Bump { at: 500.0, height: 80_000.0 },
    Bump { at: 700.0, height: 2000.0 },
    Bump { at: 900.0, height: 500.0 },
  ]
  Recipe { size: 1100, bumps, seed, ceiling: 30_000 }.on(at => 1000.0 + 2.0 * at)
}

test "a whole run is divided, flagged and named" with scenarios {
  with_server(() => {
    text = send("a", "{tea_table}{signal_lines(tea(0))}end\n")
    peaks = peaks_in(text)
    expect peaks.map(peak => (peak.time, peak.saturated, peak.identity, peak.names.join("|"))) == [
      (30, false, :named, "theobromine"),
      (31.8, false, :named, "theophylline"),
      (50, true, :named, "caffeine"),
      (70, false, :ambiguous, `catechin|"epi" catechin`),
      (90, false, :unknown, ""),
    ]

    clusters = clusters_in(text)
    expect clusters.map(found => found.peaks) == [2, 1, 1, 1]
    expect clusters[0].area == peaks[0].area + peaks[1].area
    expect text.ends_with(done_line(1100))
  })
}

test "results don't depend on how the signal is split, or on the run before" with scenarios {
  with_server(() => {
    whole = send("a", "{tea_table}{signal_lines(tea(1), 2000)}end\n")
    expect send("a", "{tea_table}{signal_lines(tea(1), each(1, 7))}end\n") == whole

    untabled = send("a", "run 10 30000 1\n{signal_lines(tea(1))}end\n")
    expect peaks_in(untabled).map(peak => peak.names.size) == [0, 0, 0, 0, 0]
  })
}

test "every result can be worked out from the signal, however it's split" (seed: u32)
    with scenarios {
  var rng = random.new(Int(seed))
  (rate, width) =
    [("0.003", "3000"), ("7", "1.5"), ("12.5", "0.8"), ("999.999", "0.01")][rng.below(4)]
  var bumps =
    List.filled_by(12, _ => Bump { at: 700.0 * rng.float(), height: 5000.0 * rng.float() })
  (skim, fronts) = each(("", 0), ("skim 2\n", 2))
  for _ in 0..fronts {
    bumps.push(Bump { at: 700.0 * rng.float(), height: 8000.0 * rng.float(), tail: 15.0 })
    bumps.push(Bump { at: bumps[bumps.size - 1].at + 60.0, height: 500.0 })
  }

  slope = 4.0 * rng.float() - 2.0
  bend = if rng.chance(0.5) { 0.0 } else { 0.04 * rng.float() - 0.02 }
  var samples = Recipe { size: 700, bumps, seed: Int(seed), ceiling: 4000 }.on(
    at => slope * at + bend * (at - 350.0).powi(2)
  )
  for _ in 0..each(0, 20) { samples[rng.below(700)] = rng.below(8000) - 4000 }
  with_server(() => {
    start = "run {rate} 4000 {width}\n{skim}"
    text = send("a", "{start}{signal_lines(samples, 700)}end\n")
    expect send("b", "{start}{signal_lines(samples, 1 + rng.below(50))}end\n") == text

    replies = decode(text)
    hertz = rate.to_float() else panic("a rate is a number")
    var lines = 2, last_end = -1, clipped = 0
    for at, line in replies {
      :cluster(found) = line else continue
      peaks = replies[at + 1..at + 1 + found.peaks].filter_map(next => if next is :peak(peak) {
        peak
      } else {
        none
      })

      audit(found, peaks, samples, hertz, 4000)

      expect last_end < sample_at(found.start, hertz)
      last_end = sample_at(found.end, hertz)
      clipped += samples[sample_at(found.start, hertz)..last_end + 1].count(count => count == 4000)
      lines += 1 + found.peaks
    }

    expect lines > 2 and replies.size == lines and text.ends_with(done_line(700))
    expect clipped == samples.count(count => count == 4000)
  })
}

test "a run of three samples gives no peak with a negative area" with scenarios {
  with_server(() => {
    text = send("a", "run 1 1000 10\nsignal 200 0 200\nend\n")
    expect peaks_in(text).all(peak => peak.height > 0 and peak.area > 0)
    expect text.ends_with(done_line(3))
  })
}

fn stream_tea(connection: Str, seed: Int) -> Text {
  var text = send(connection, tea_table)
  for part in tea(seed).chunks(400) { text.add(send(connection, signal_lines(part))) }
  text + send(connection, "end\n")
}

test "runs at the same time don't affect each other" with scenarios {
  with_server(() => {
    alone = List.filled_by(3, seed => stream_tea("alone", seed))
    expect alone[0] != alone[1]
    together =
      simulate(only: [], () => tasks.map_index(3, seed => stream_tea("client-{seed}", seed)))
    expect together == alone
  })
}

// This is short, so that the simulation can try many orders.
test "clients that end at once each get their own peak" with scenarios {
  with_server(() => {
    replies = simulate(only: [], () => tasks.map_index(3, client => {
      ceiling = 100 + client
      send("client-{client}", "run 1 {ceiling} 2\nsignal 0 {ceiling} 0\nend\n")
    }))

    expect replies.map(text => peaks_in(text).map(peak => peak.area)) == [[100], [101], [102]]
  })
}

test "a refused line closes the connection" with scenarios {
  with_server(() => {
    (lines, answer) = each(
      ("hello\n", error_line("unknown command")),
      ("run 10 100\n", error_line("usage: run RATE CEILING WIDTH")),
      ("run 0 100 1\n", error_line("the rate must be from 0.001 to 1000, with up to 3 decimals")),
      ("run 2 100 1\nexpect 60 1\n", ready + error_line("usage: expect TIME TOLERANCE NAME")),
      (
        "run 2 100 1\nexpect -1 1 a\n",
        ready + error_line("a time must be 0 or more seconds, with up to 3 decimals"),
      ),
      ("signal 1\n", error_line("no run is in progress")),
      ("end\n", error_line("no run is in progress")),
      ("run 10 99 1\nrun 10 99 1\n", ready + error_line("a run is already in progress")),
      ("expect 1 1 a\n", error_line("no run is in progress")),
      (
        "run 10 99 1\nexpect 1 1 a\nexpect 2 1 a\n",
        ready + error_line("that name is already in the table"),
      ),
      (
        "run 10 99 1\nsignal 1\nexpect 1 1 a\n",
        ready + error_line("the table must come before the signal"),
      ),
      ("signal{" 1".repeat(33_000)}\n", error_line("a line may have at most 65536 bytes")),
      ("skim 10\n", error_line("no run is in progress")),
      ("run 10 99 1\nskim 10\nskim 10\n", ready + error_line("skim is already set")),
      (
        "run 10 9999 1\nsignal 1000\nskim 10\n",
        ready + error_line("skim must come before the signal"),
      ),
      ("least 10\n", error_line("no run is in progress")),
      ("run 10 99 1\nleast 10\nleast 10\n", ready + error_line("least is already set")),
      (
        "run 10 9999 1\nsignal 1000\nleast 10\n",
        ready + error_line("least must come before the signal"),
      ),
    )
    reply = write_bytes("a", lines + "run 10 99 1\n", 1s)
    expect reply.bytes().utf8_lossy() == answer
    expect reply.is_closed()
  })
}

test "a least area is a whole number from 1 to 10^15" with scenarios {
  with_server(() => {
    line =
      each("least", "least 0", "least -5", "least 2.5", "least 10 20", "least 1000000000000001")
    reply = write_bytes("a", "run 10 99 1\n{line}\n", 1s)
    expect reply.bytes().utf8_lossy()
      == ready + error_line("the area must be a whole number from 1 to 10^15")
    expect reply.is_closed()
  })
}

test "least is taken with no reply, before or after a name" with scenarios {
  with_server(() => {
    (least, name) = ("least 1\n", "expect 1 1 a\n")
    expect send("a", "run 1 99 2\n") == ready
    expect send("a", each(least + name, name + least)) == ""
    expect peaks_in(send("a", "signal 0 99 0\nend\n")).map(peak => peak.names) == [["a"]]
  })
}

test "a run that's interrupted still reports the peak that it was in" with scenarios {
  with_server(() => {
    before = send("a", "{tea_table}{signal_lines(tea(0)[..502])}")
    expect peaks_in(before).size == 2

    cause = each("typo", "long line", "silence", "shutdown")
    (last_line, reason) = match cause {
      "typo" => ("signal 30000 3o000\n", "a count must be a whole number from -10^12 to 10^12")
      "long line" => ("signal{" 1".repeat(33_000)}\n", "a line may have at most 65536 bytes")
      "silence" => ("", "the connection was idle for too long")
      else => ("", "the server is shutting down")
    }

    if cause == "silence" { wait(10m) }
    if cause == "shutdown" { send_sigterm() }
    text = send("a", last_line)
    [:cluster(found), :peak(peak), :error(problem)] = decode(text) else panic("it sent {text}")
    expect found.footing == :cut_short and found.end == 50.1
    expect peak.saturated and peak.names == ["caffeine"]
    expect problem.reason == reason
  })
}

test "a client may be silent for ten minutes" with scenarios {
  with_server(() => {
    expect send("a", "run 10 65535 1\n") == ready
    wait(9m)
    expect send("a", "end\n") == done_line(0)
    wait(10m)
    expect send("a", "") == error_line("the connection was idle for too long")
  })
}

test "a shutdown doesn't wait for an idle client" with scenarios {
  with_server(() => {
    expect send("a", "run 10 65535 1\n") == ready
    since = checkpoint()
    send_sigterm()
    expect since.exit_codes() == [0]
    expect checkpoint().at - since.at < 1000
    expect send("a", "") == error_line("the server is shutting down")
  })
}

// From here on, small peaks are left out.
const four_peaks: List<Bump> = [
  lab_peak(100.0, 100.0),
  lab_peak(300.0, 1e4),
  lab_peak(500.0, 200.0),
  lab_peak(700.0, 1000.0),
]

const traces = Lab { table: "expect 300 0.3 caffeine\nexpect 500 0.3 trace\n" }

// Returns a reply with only the clusters at these positions, each with all of its peaks.
fn with_clusters(text: Str, kept: [Int]) -> Text {
  var rest = "", position = -1
  for line in text.lines() {
    reply = json.decode<Reply>(line)
    if reply is :cluster(_) { position += 1 }
    if kept.has(position) or reply is :ready | :done(_) | :error(_) { rest.add("{line}\n") }
  }

  rest
}

test "peaks under the least area are left out, even if they have a name" with scenarios {
  with_server(() => {
    samples = lab_signal(four_peaks)
    plain = traces.run(samples)
    expect areas_in(plain) == [6380, 638_674, 12_764, 63_864]
    expect peaks_in(plain)[2].names == ["trace"]

    text = traces.run(samples, "least 20000\n")
    expect text == with_clusters(plain, [1, 3]) and text.ends_with(done_line(9000))
    expect peaks_in(text).map(peak => peak.time) == [300, 700] and text.lines().size == 6
    expect traces.run(samples, "least 20000\n", per_line: 1) == text
    expect traces.run(samples, "expect 500 1 rival\nleast 20000\n") == text
  })
}

test "small peaks are left out in noise too" with scenarios {
  with_server(() => {
    samples = Recipe { size: 9000, bumps: four_peaks, seed: each(0..3) }.flat()
    expect traces.run(samples, "least 20000\n") == with_clusters(traces.run(samples), [1, 3])
  })
}

test "a peak of exactly the least area is reported, and each run has its own" with scenarios {
  with_server(() => {
    samples = lab_signal(four_peaks)
    plain = traces.run(samples)
    expect traces.run(samples, "least 12764\n") == with_clusters(plain, [1, 2, 3])
    expect traces.run(samples, "least 12765\n") == with_clusters(plain, [1, 3])
    expect traces.run(samples, "least 1\n") == plain
    expect traces.run(samples, "least 1000000000000000\n") == ready + done_line(9000)
    expect traces.run(samples) == plain
  })
}

test "a cluster of small peaks gets no lines, even if they add up to enough" with scenarios {
  with_server(() => {
    small = [lab_peak(100.0, 100.0), lab_peak(110.0, 100.0)]
    samples = lab_signal([small[0], small[1], lab_peak(300.0, 1e4), lab_peak(310.0, 5000.0)])
    plain = traces.run(samples)
    expect areas_in(plain).size == 4 and areas_in(plain)[..2].sum() > 10_000

    text = traces.run(samples, "least {each(20_000, 10_000)}\n")
    expect text == with_clusters(plain, [1]) and areas_in(text) == [643_189, 314_823]
    expect only_cluster(text).area == 958_012 and only_cluster(text).peaks == 2
  })
}

test "a peak is judged by its area, and not its height" with scenarios {
  with_server(() => {
    samples =
      lab_signal([lab_peak(100.0, 2000.0), Bump { ..lab_peak(400.0, 1000.0), width: 180.0 }])
    expect areas_in(traces.run(samples)) == [127_732, 191_585]
    expect peaks_in(traces.run(samples, "least 150000\n")).map(peak => peak.time) == [400]
  })
}

test "skim and least may come in either order" with scenarios {
  with_server(() => {
    samples = lab_signal([big, impurity, lab_peak(600.0, 100.0)])
    skimmed = traces.run(samples, "skim 10\n")
    expect peaks_in(skimmed)[2].time == 600

    text = traces.run(samples, each("skim 10\nleast 20000\n", "least 20000\nskim 10\n"))
    expect text == with_clusters(skimmed, [0]) and areas_in(text) == [117_232_770, 635_741]
  })
}

test "a parent is judged by its area after skimming" with scenarios {
  with_server(() => {
    samples = lab_signal([big, impurity])
    expect areas_in(traces.run(samples, "least 117232770\n")) == []
    expect areas_in(traces.run(samples, "skim 10\nleast 117232770\n")).has(117_232_770)
    expect areas_in(traces.run(samples, "skim 10\nleast 117232771\n")) == []
  })
}

test "least delays nothing, and holds when a run is interrupted" with scenarios {
  with_server(() => {
    samples = lab_signal(four_peaks)
    (early, late) = (signal_lines(samples[..4500]), signal_lines(samples[4500..5200]) + "bogus\n")
    plain = send("plain", traces.start() + early)
    expect send("a", traces.start("least 20000\n") + early) == with_clusters(plain, [1])
    expect peaks_in(plain)[1].names == ["caffeine"]

    held = send("plain", late)
    expect only_cluster(held).footing == :cut_short and peaks_in(held)[0].names == ["trace"]
    expect send("a", late) == error_line("unknown command")
  })
}

test "a small peak is kept if its cluster is reported, so that the areas add up" with scenarios {
  with_server(() => {
    (bumps, skim) = each(
      ([lab_peak(300.0, 1e6), lab_peak(315.0, 1e4)], ""),
      ([lab_peak(285.0, 1e4), lab_peak(300.0, 1e6)], ""),
      ([big, impurity], "skim 10\n"),
    )
    samples = lab_signal(bumps)
    text = traces.run(samples, "{skim}least 1000000\n")
    expect text == traces.run(samples, skim) and areas_in(text).count(area => area < 1_000_000) == 1
    audit(only_cluster(text), peaks_in(text), samples, 10.0, 10_000_000)
  })
}

test "a saturated peak is kept however small it is, and so is its cluster" with scenarios {
  with_server(() => {
    samples =
      lab_signal([lab_peak(100.0, 100.0), lab_peak(300.0, 1e4), lab_peak(315.0, 100.0)], 2000)
    lab = Lab { ..traces, ceiling: 2000 }
    text = lab.run(samples, "least 1000000000000000\n")
    expect text == with_clusters(lab.run(samples), [1])
    expect peaks_in(text).map(peak => peak.saturated) == [true, false]
  })
}

test "least takes just the clusters of small peaks from a reply, and no others" (seed: u32)
    with scenarios {
  var rng = random.new(Int(seed)), bumps = List<Bump>()
  for _ in 0..8 {
    (at, height) = (1500.0 * rng.float(), 6000.0 * rng.float().powi(2))
    bumps.push(Bump { at, height, tail: 15.0 * rng.float() })
    if rng.chance(0.5) {
      bumps.push(Bump { at: at + 60.0, height: 0.2 * height, width: 15.0 })
    }
  }

  samples = Recipe { size: 1500, bumps, seed: Int(seed), ceiling: 5000 }.flat()
  (start, ending) = ("run 10 5000 1\n{each("", "skim 2\n")}", each("end\n", "oops\n"))
  with_server(() => {
    plain = send("a", "{start}{signal_lines(samples)}{ending}")
    least = max((rng.choice(areas_in(plain)) else 0) + rng.below(2), 1)
    var kept = List<Int>(), position = -1
    for line in decode(plain) {
      if line is :cluster(_) { position += 1 }
      if line is :peak(peak) and (peak.saturated or peak.area >= least) { kept.push(position) }
    }

    expect send("b", "{start}least {least}\n{signal_lines(samples)}{ending}")
      == with_clusters(plain, kept)
  })
}

test "an overloaded peak is found, whichever of its sides is the long one" with scenarios {
  with_server(() => {
    (rise, fall, area) = each((3.0, 51.0, 2.7e7), (51.0, 3.0, 2.7e7), (3.0, 63.0, 3.3e7))
    fin = Fin { at: 300.0, height: 1e5, rise, fall }
    samples = clean_or_noisy([], time => 1000.0 + fin.level(time))
    peaks = peaks_in(Lab { table: "expect 300 6 caffeine\n" }.run(samples))
    expect peaks.map(peak => peak.names) == [["caffeine"]]
    expect is_within(peaks[0].area, 0.03, area)
  })
}

test "a rise that never falls is no peak" with scenarios {
  with_server(() => {
    fin = Fin { at: 300.0, height: 1e5, rise: each(3.0, 51.0), fall: F64.infinity() }
    samples = clean_or_noisy([], time => 1000.0 + fin.level(time))
    expect Lab {}.run(samples) == ready + done_line(9000)
  })
}

test "a close row of tall peaks is reported, and so is a lone peak after it" with scenarios {
  with_server(() => {
    bumps = row(60.0, 7.0, 193.0, [80_000.0]) + [lab_peak(270.0, 2000.0)]
    text = Lab {}.run(clean_or_noisy(bumps, _ => 1000.0))
    expect clusters_in(text).map(found => found.peaks) == [20, 1]
    expect areas_in(text)[..20].all(area => is_within(area, 0.03, 5_109_430.0))
    expect is_within(areas_in(text)[20], 0.03, 127_732.0)
  })
}

test "every peak of a close row is reported, however early or long it is" with scenarios {
  with_server(() => {
    (count, first, gap, last) = each((10, 40.0, 7.0, 103.0), (50, 300.0, 7.2, 653.0))
    samples = clean_or_noisy(row(first, gap, last, [80_000.0]), _ => 1000.0)
    areas = areas_in(Lab {}.run(samples))
    expect areas.size == count and areas.all(area => is_within(area, 0.03, 5_109_430.0))
  })
}

// Returns the peak of a run that has just the big one, whose top is flat from 192.9 s to 230.2 s at
// the lower ceiling.
fn named_peak(table: Str, ceiling: Count = 20_000) -> PeakReport {
  text = Lab { ceiling, table }.run(lab_signal([big], ceiling))
  [peak] = peaks_in(text) else panic("there should be one peak")
  peak
}

test "a saturated peak has every name that's expected under its flat top" with scenarios {
  with_server(() => {
    both = "expect 200 3 caffeine\nexpect 211 3 catechin\n"
    peak = named_peak(both)
    expect peak.saturated and peak.time == 211.5
    expect peak.names == ["caffeine", "catechin"] and peak.identity == :ambiguous
    expect named_peak("expect 200 3 caffeine\n")
      == PeakReport { ..peak, names: ["caffeine"], identity: :named }

    whole = named_peak(both, 10_000_000)
    expect whole.time == 200.4 and whole.names == ["caffeine"] and whole.identity == :named
  })
}

test "a flat top includes its first and last samples at the ceiling, and no more" with scenarios {
  with_server(() => {
    peak =
      named_peak("expect 191.899 1 a\nexpect 191.9 1 b\nexpect 231.2 1 c\nexpect 231.201 1 d\n")
    expect peak.names == ["b", "c"] and peak.identity == :ambiguous
  })
}

test "three samples with a high one in the middle are one peak" with scenarios {
  with_server(() => {
    text = send("a", "run 10 100 1\nsignal 1 100 2\nend\n")
    found = only_cluster(text)
    expect found.footing == :cut_short
    expect peaks_in(text).map(peak => (peak.time, peak.saturated, peak.area))
      == [(0.1, true, found.area)]

    expect peaks_in(send("a", "run 10 100 1\nsignal 1 50 1\nend\n")).size <= 1
  })
}
