import ./method { Seconds }

fn Table.names_at(self, time: Time) -> List<Name> { @names_between(time, time) }

fn sweeteners() -> Table {
  var table = Table()
  table.add(Expected { name: "saccharin", time: 60, tolerance: 2 })
  table.add(Expected { name: "aspartame", time: 12, tolerance: 0 })
  table.add(Expected { name: "cyclamate", time: 57, tolerance: 1.5 })
  table
}

test "a window includes both of its ends" {
  table = sweeteners()
  expect table.names_at(55.499) == []
  expect table.names_at(55.5) == ["cyclamate"]
  expect table.names_at(62) == ["saccharin"]
  expect table.names_at(62.001) == []
  expect table.names_at(12) == ["aspartame"]
}

test "a time in two windows gets both names, however much closer one is" {
  expect sweeteners().names_at(each(58, 58.5)) == ["saccharin", "cyclamate"]
}

test "a span of time gets each name whose window it touches or holds" {
  table = sweeteners()
  expect table.names_between(12.001, 55.499) == []
  expect table.names_between(12, 55.5) == ["aspartame", "cyclamate"]
  expect table.names_between(59, 61) == ["saccharin"]
  expect table.names_between(0, 99) == ["saccharin", "aspartame", "cyclamate"]
}

test "the largest times don't overflow" {
  longest = Seconds.units(Int.max_value())
  var table = Table()
  table.add(Expected { name: "anything", time: longest, tolerance: longest })
  expect table.names_at(each(0, longest)) == ["anything"]
}

test "a name can't be listed twice" {
  var table = sweeteners()
  expect table.add(Expected { name: "aspartame", time: 90, tolerance: 1 }) fails :repeated
}

test "a table holds a thousand names" {
  var table = Table()
  for number in 0..1000 {
    table.add(Expected { name: "{number}", time: 1, tolerance: 1 })
  }

  expect table.add(Expected { name: "more", time: 1, tolerance: 1 }) fails :full
}
