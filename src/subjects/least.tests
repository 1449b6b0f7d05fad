// With `least`, clusters of small peaks are left out, and nothing else changes.
import json
import random
import server/scenarios { write_bytes }
import /src/helpers/audit { audit }
import /src/helpers/client {
  Lab, areas_in, decode, done_line, error_line, only_cluster, peaks_in, ready, send, signal_lines,
}
import /src/helpers/samples { Bump, Recipe, big, impurity, lab_peak, lab_signal }
import /src/main { with_server }
import /src/reply { Reply }

test "a least area is a whole number from 1 to 10^15" with scenarios {
  with_server(() => {
    line =
      each("least", "least 0", "least -5", "least 2.5", "least 10 20", "least 1000000000000001")
    reply = write_bytes("a", "run 10 99 1\n{line}\n", 1s)
    expect reply.bytes().utf8_lossy()
      == ready + error_line("the area must be a whole number from 1 to 10^15")
    expect reply.is_closed()
  })
}

test "least is taken with no reply, before or after a name" with scenarios {
  with_server(() => {
    (least, name) = ("least 1\n", "expect 1 1 a\n")
    expect send("a", "run 1 99 2\n") == ready
    expect send("a", each(least + name, name + least)) == ""
    expect peaks_in(send("a", "signal 0 99 0\nend\n")).map(peak => peak.names) == [["a"]]
  })
}

const four_peaks: List<Bump> = [
  lab_peak(100.0, 100.0),
  lab_peak(300.0, 1e4),
  lab_peak(500.0, 200.0),
  lab_peak(700.0, 1000.0),
]

const traces = Lab { table: "expect 300 0.3 caffeine\nexpect 500 0.3 trace\n" }

// Returns a reply with only the clusters at these positions, each with all of its peaks.
fn with_clusters(text: Str, kept: [Int]) -> Text {
  var rest = "", position = -1
  for line in text.lines() {
    reply = json.decode<Reply>(line)
    if reply is :cluster(_) { position += 1 }
    if kept.has(position) or reply is :ready | :done(_) | :error(_) { rest.add("{line}\n") }
  }

  rest
}

test "peaks under the least area are left out, even if they have a name" with scenarios {
  with_server(() => {
    samples = lab_signal(four_peaks)
    plain = traces.run(samples)
    expect areas_in(plain) == [6380, 638_674, 12_764, 63_864]
    expect peaks_in(plain)[2].names == ["trace"]

    text = traces.run(samples, "least 20000\n")
    expect text == with_clusters(plain, [1, 3]) and text.ends_with(done_line(9000))
    expect peaks_in(text).map(peak => peak.time) == [300, 700] and text.lines().size == 6
    expect traces.run(samples, "least 20000\n", per_line: 1) == text
    expect traces.run(samples, "expect 500 1 rival\nleast 20000\n") == text
  })
}

test "small peaks are left out in noise too" with scenarios {
  with_server(() => {
    samples = Recipe { size: 9000, bumps: four_peaks, seed: each(0..3) }.flat()
    expect traces.run(samples, "least 20000\n") == with_clusters(traces.run(samples), [1, 3])
  })
}

test "a peak of exactly the least area is reported, and each run has its own" with scenarios {
  with_server(() => {
    samples = lab_signal(four_peaks)
    plain = traces.run(samples)
    expect traces.run(samples, "least 12764\n") == with_clusters(plain, [1, 2, 3])
    expect traces.run(samples, "least 12765\n") == with_clusters(plain, [1, 3])
    expect traces.run(samples, "least 1\n") == plain
    expect traces.run(samples, "least 1000000000000000\n") == ready + done_line(9000)
    expect traces.run(samples) == plain
  })
}

test "a cluster of small peaks gets no lines, even if they add up to enough" with scenarios {
  with_server(() => {
    small = [lab_peak(100.0, 100.0), lab_peak(110.0, 100.0)]
    samples = lab_signal([small[0], small[1], lab_peak(300.0, 1e4), lab_peak(310.0, 5000.0)])
    plain = traces.run(samples)
    expect areas_in(plain).size == 4 and areas_in(plain)[..2].sum() > 10_000

    text = traces.run(samples, "least {each(20_000, 10_000)}\n")
    expect text == with_clusters(plain, [1]) and areas_in(text) == [643_189, 314_823]
    expect only_cluster(text).area == 958_012 and only_cluster(text).peaks == 2
  })
}

test "a peak is judged by its area, and not its height" with scenarios {
  with_server(() => {
    samples =
      lab_signal([lab_peak(100.0, 2000.0), Bump { ..lab_peak(400.0, 1000.0), width: 180.0 }])
    expect areas_in(traces.run(samples)) == [127_732, 191_585]
    expect peaks_in(traces.run(samples, "least 150000\n")).map(peak => peak.time) == [400]
  })
}

test "skim and least may come in either order" with scenarios {
  with_server(() => {
    samples = lab_signal([big, impurity, lab_peak(600.0, 100.0)])
    skimmed = traces.run(samples, "skim 10\n")
    expect peaks_in(skimmed)[2].time == 600

    text = traces.run(samples, each("skim 10\nleast 20000\n", "least 20000\nskim 10\n"))
    expect text == with_clusters(skimmed, [0]) and areas_in(text) == [117_232_770, 635_741]
  })
}

test "a parent is judged by its area after skimming" with scenarios {
  with_server(() => {
    samples = lab_signal([big, impurity])
    expect areas_in(traces.run(samples, "least 117232770\n")) == []
    expect areas_in(traces.run(samples, "skim 10\nleast 117232770\n")).has(117_232_770)
    expect areas_in(traces.run(samples, "skim 10\nleast 117232771\n")) == []
  })
}

test "least delays nothing, and holds when a run is interrupted" with scenarios {
  with_server(() => {
    samples = lab_signal(four_peaks)
    (early, late) = (signal_lines(samples[..4500]), signal_lines(samples[4500..5200]) + "bogus\n")
    plain = send("plain", traces.start() + early)
    expect send("a", traces.start("least 20000\n") + early) == with_clusters(plain, [1])
    expect peaks_in(plain)[1].names == ["caffeine"]

    held = send("plain", late)
    expect only_cluster(held).footing == :cut_short and peaks_in(held)[0].names == ["trace"]
    expect send("a", late) == error_line("unknown command")
  })
}

test "a small peak is kept if its cluster is reported, so that the areas add up" with scenarios {
  with_server(() => {
    (bumps, skim) = each(
      ([lab_peak(300.0, 1e6), lab_peak(315.0, 1e4)], ""),
      ([lab_peak(285.0, 1e4), lab_peak(300.0, 1e6)], ""),
      ([big, impurity], "skim 10\n"),
    )
    samples = lab_signal(bumps)
    text = traces.run(samples, "{skim}least 1000000\n")
    expect text == traces.run(samples, skim) and areas_in(text).count(area => area < 1_000_000) == 1
    audit(only_cluster(text), peaks_in(text), samples, 10.0, 10_000_000)
  })
}

test "a saturated peak is kept however small it is, and so is its cluster" with scenarios {
  with_server(() => {
    samples =
      lab_signal([lab_peak(100.0, 100.0), lab_peak(300.0, 1e4), lab_peak(315.0, 100.0)], 2000)
    lab = Lab { ..traces, ceiling: 2000 }
    text = lab.run(samples, "least 1000000000000000\n")
    expect text == with_clusters(lab.run(samples), [1])
    expect peaks_in(text).map(peak => peak.saturated) == [true, false]
  })
}

test "least takes just the clusters of small peaks from a reply, and no others" (seed: u32)
    with scenarios {
  var rng = random.new(Int(seed)), bumps = List<Bump>()
  for _ in 0..8 {
    (at, height) = (1500.0 * rng.float(), 6000.0 * rng.float().powi(2))
    bumps.push(Bump { at, height, tail: 15.0 * rng.float() })
    if rng.chance(0.5) {
      bumps.push(Bump { at: at + 60.0, height: 0.2 * height, width: 15.0 })
    }
  }

  samples = Recipe { size: 1500, bumps, seed: Int(seed), ceiling: 5000 }.flat()
  (start, ending) = ("run 10 5000 1\n{each("", "skim 2\n")}", each("end\n", "oops\n"))
  with_server(() => {
    plain = send("a", "{start}{signal_lines(samples)}{ending}")
    least = max((rng.choice(areas_in(plain)) else 0) + rng.below(2), 1)
    var kept = List<Int>(), position = -1
    for line in decode(plain) {
      if line is :cluster(_) { position += 1 }
      if line is :peak(peak) and (peak.saturated or peak.area >= least) { kept.push(position) }
    }

    expect send("b", "{start}least {least}\n{signal_lines(samples)}{ending}")
      == with_clusters(plain, kept)
  })
}
