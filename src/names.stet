// The table of expected arrival times, and how a peak gets its name from it.
import ./method { Time }

pub const max_entries = 1_000
pub const max_name_size = 200

pub type Name = Text where 1 <= it.size <= max_name_size

pub data Expected { name: Name, time: Time, tolerance: Time }

pub type Table { pub readonly entries: List<Expected> = [] }
  // No name is listed twice, so two entries that fit a peak are two different names.
  claim every later in 0..@entries.size {
    every earlier in 0..later { @entries[earlier].name != @entries[later].name }
  }

pub type TableError = full | repeated

// Whether the table is full, or already has the entry's name.
pub spec fn has_no_room(entries: [Expected], entry: Expected) -> Bool {
  entries.size >= max_entries or entries.any(listed => listed.name == entry.name)
}

pub fn Table.new() -> Table { Table {} }

pub fn Table.add(edit self, take entry: Expected) {
  claim if succeeds { @entries == old @entries + [old entry] }
  claim if fails { @entries == old @entries }
  claim fails == has_no_room(old @entries, old entry)

  if @entries.any(listed => listed.name == entry.name) { fail TableError.repeated }
  if @entries.size >= max_entries { fail TableError.full }
  @entries.push(entry)
}

// Whether a time is in the entry's window, which includes both of its ends.
pub spec fn fits(entry: Expected, time: Time) -> Bool {
  entry.time.units - entry.tolerance.units <= time.units <= entry.time.units + entry.tolerance.units
}

// Whether the entry's window starts by `to`, and ends no earlier than `from`.
pub spec fn meets(entry: Expected, from: Time, to: Time) -> Bool {
  entry.time.units - entry.tolerance.units <= to.units
    and from.units <= entry.time.units + entry.tolerance.units
}

// That's so just if some moment from the one to the other fits.
pub proof fn meets_where_a_moment_fits(entry: Expected, from: Time, to: Time) {
  require from <= to
  claim meets(entry, from, to) == any moment: Time { from <= moment <= to and fits(entry, moment) }
}

// Returns every name that fits a moment from `from` to `to`, in the table's order.
pub fn Table.names_between(self, from: Time, to: Time) -> List<Name> {
  claim result == @entries.filter(entry => meets(entry, from, to)).map(entry => entry.name)

  @entries
    .filter(entry => max(entry.time - to, from - entry.time) <= entry.tolerance)
    .map(entry => entry.name)
}

pub type Identity = unknown | named | ambiguous

// A closer fit doesn't win, since a small shift in timing could then swap the names unnoticed.
pub table identity(fitting_names: Size) -> Identity {
  0    => :unknown
  1    => :named
  else => :ambiguous
}
