expect parse("run 12.5 65535 2") == :run(Method { rate: 12.5, ceiling: 65535, width: 25 })
expect parse("  signal\t1 -2  +3 ") == :signal([1, -2, 3])
expect parse("signal") == :signal([])

expect parse("signal 1000000000000 -1000000000000")
  == :signal([1_000_000_000_000, -1_000_000_000_000])

expect parse("expect 61.5  0.25 2,4-D methyl ester ")
  == :expected(Expected { name: "2,4-D methyl ester", time: 61.5, tolerance: 0.25 })

expect parse(" skim  10 ") == :skim(10)
expect parse("least 1") == :least(1)
expect parse(" least  1000000000000000 ") == :least(1_000_000_000_000_000)
expect parse("end ") == :end

test "a malformed line is refused" {
  line = each(
    "",
    "peak",
    "end now",
    "run 10 65535",
    "run 10 65535 2 2",
    "run 0 65535 2",
    "run 1000.001 65535 2",
    "run 10.0001 65535 2",
    "run 10 65535.5 2",
    "run 10 65535 -2",
    "run 10 65535 0.1",
    "run 10 65535 251",
    "expect 60 1",
    "expect 60 caffeine",
    "expect -60 1 caffeine",
    "expect 60 -1 caffeine",
    "expect 60.0001 1 caffeine",
    "expect 60 1 {"x".repeat(201)}",
    "skim -10",
    "skim 10 20",
    "signal 1 two",
    "signal 1.5",
    "signal 1000000000001",
    "signal -1000000000001",
  )
  expect parse(line) fails Refusal { .. }
}

expect parse([0xff]) fails Refusal { reason: "a line must be UTF-8" }
