// A peak gets every name in its run's table that fits it.
import server/scenarios
import /src/helpers/client { Lab, error_line, peaks_in, ready, send, signal_lines }
import /src/helpers/samples { big, example, lab_signal }
import /src/main { with_server }
import /src/method { Count }
import /src/reply { PeakReport }

test "two peaks may get the same name" with scenarios {
  with_server(() => {
    text = send("a", "run 2 100 1\nexpect 12 1.5 caffeine\n{signal_lines(example)}end\n")
    expect peaks_in(text).map(peak => (peak.time, peak.area)) == [(11, 165), (13.5, 363)]
    expect peaks_in(text).all(peak => peak.identity is :named and peak.names == ["caffeine"])
  })
}

// Returns the peak of a run that has just the big one, whose top is flat from 192.9 s to 230.2 s at
// the lower ceiling.
fn named_peak(table: Str, ceiling: Count = 20_000) -> PeakReport {
  text = Lab { ceiling, table }.run(lab_signal([big], ceiling))
  [peak] = peaks_in(text) else panic("there should be one peak")
  peak
}

test "a saturated peak has every name that's expected under its flat top" with scenarios {
  with_server(() => {
    both = "expect 200 3 caffeine\nexpect 211 3 catechin\n"
    peak = named_peak(both)
    expect peak.saturated and peak.time == 211.5
    expect peak.names == ["caffeine", "catechin"] and peak.identity == :ambiguous
    expect named_peak("expect 200 3 caffeine\n")
      == PeakReport { ..peak, names: ["caffeine"], identity: :named }

    whole = named_peak(both, 10_000_000)
    expect whole.time == 200.4 and whole.names == ["caffeine"] and whole.identity == :named
  })
}

test "a flat top includes its first and last samples at the ceiling, and no more" with scenarios {
  with_server(() => {
    peak =
      named_peak("expect 191.899 1 a\nexpect 191.9 1 b\nexpect 231.2 1 c\nexpect 231.201 1 d\n")
    expect peak.names == ["b", "c"] and peak.identity == :ambiguous
  })
}

test "a name's limit is in bytes" with scenarios {
  with_server(() => {
    name = "é".repeat(100)
    text = send("a", "run 2 100 1\nexpect 11 0 {name}\n{signal_lines(example)}end\n")
    expect peaks_in(text).map(peak => peak.names) == [[name], []]
    expect send("a", "run 2 100 1\nexpect 11 0 {name}é\n")
      == ready + error_line("a name may have at most 200 bytes")
  })
}

test "a table's 1,001st name is refused" with scenarios {
  with_server(() => {
    table = List.filled_by(1000, number => "expect 1 1 {number}\n").join("")
    expect send("a", "run 2 100 1\n{table}") == ready
    expect send("a", "expect 1 1 more\n") == error_line("a table may have at most 1000 names")
  })
}
