// A recording is a row of entries, each of which is a reading or the start of a run. They're
// numbered together, so whatever keeps readings in order does the same for a run's start.

pub type Kind = reading | run_start

// A run's start holds its name.
pub const max_name_size = 64

// ## What a row of entries means

pub spec data Entry { kind: Kind, bytes: List<u8> }

pub spec fn readings_among(entries: [Entry]) -> [[u8]] {
  opaque

  claim result.size == entries.size - run_count(entries)

  last = entries.last() else return []
  earlier = readings_among(entries[..entries.size - 1])
  if last.kind is :reading { earlier + [last.bytes] } else { earlier }
}

// How many runs have begun, which is also the number of the latest.
pub spec fn run_count(entries: [Entry]) -> Int {
  opaque

  claim 0 <= result <= entries.size

  last = entries.last() else return 0
  run_count(entries[..entries.size - 1]) + Int(last.kind is :run_start)
}

// The readings from the start of this run until the start of the next.
pub spec fn readings_in_run(entries: [Entry], run: Int) -> [[u8]] {
  opaque

  claim if run < 0 or run > run_count(entries) { result.is_empty() }

  last = entries.last() else return []
  earlier = readings_in_run(entries[..entries.size - 1], run)
  if last.kind is :reading and run_count(entries) == run { earlier + [last.bytes] } else { earlier }
}

pub spec data Mark { first_reading: Int, name: List<u8> }

// Where each run starts and what it's called, if the entries' first reading has this number.
pub spec fn marks_among(entries: [Entry], first: Int) -> [Mark] {
  opaque

  claim result.size == run_count(entries)

  last = entries.last() else return []
  earlier = marks_among(entries[..entries.size - 1], first)
  if last.kind is :reading { return earlier }
  earlier + [Mark { first_reading: first + entries.size - run_count(entries), name: last.bytes }]
}

// How many readings come before a run, which is all of them if it hasn't begun.
pub spec fn readings_before(entries: [Entry], run: Int) -> Int {
  if run <= 0 { return 0 }
  if run > run_count(entries) { return entries.size - run_count(entries) }
  marks_among(entries, 0)[run - 1].first_reading
}

// Each run takes up where the one before it ends, so in turn they're just the recording's readings.
pub proof fn runs_tile(entries: [Entry], run: Int) {
  decreases entries.size

  spec (from, to) = (readings_before(entries, run), readings_before(entries, run + 1))
  claim 0 <= from <= to <= readings_among(entries).size
  claim readings_in_run(entries, run) == readings_among(entries)[from..to]

  if entries.size > 0 { runs_tile(entries[..entries.size - 1], run) }
}

// The readings are those before the last run's start, and then that run's.
pub proof fn last_run(entries: [Entry], start: Int) {
  require 0 <= start < entries.size, entries[start].kind is :run_start
  require run_count(entries[..start]) == run_count(entries) - 1
  decreases entries.size

  claim readings_among(entries)
    == readings_among(entries[..start]) + readings_in_run(entries, run_count(entries))

  if start < entries.size - 1 { last_run(entries[..entries.size - 1], start) }
}

pub proof fn joined(first: [Entry], second: [Entry]) {
  decreases second.size

  claim readings_among(first + second) == readings_among(first) + readings_among(second)
  claim run_count(first + second) == run_count(first) + run_count(second)

  if second.size > 0 { joined(first, second[..second.size - 1]) }
}

pub proof fn joined_marks(first: [Entry], second: [Entry], number: Int) {
  decreases second.size

  claim marks_among(first + second, number)
    == marks_among(first, number) + marks_among(second, number + first.size - run_count(first))

  if second.size > 0 { joined_marks(first, second[..second.size - 1], number) }
}

pub proof fn joined_in_run(first: [Entry], second: [Entry], run: Int) {
  decreases second.size

  claim readings_in_run(first + second, run)
    == readings_in_run(first, run) + readings_in_run(second, run - run_count(first))

  if second.size > 0 { joined_in_run(first, second[..second.size - 1], run) }
}

// Later entries never move a reading to another run, and add nothing to a run that has ended.
pub proof fn run_going_on(first: [Entry], all: [Entry], run: Int) {
  require first.is_prefix_of(all)

  claim readings_in_run(first, run).is_prefix_of(readings_in_run(all, run))
  claim if run < run_count(first) { readings_in_run(first, run) == readings_in_run(all, run) }
}

// Later entries only add to the readings and the runs.
pub proof fn going_on(first: [Entry], all: [Entry]) {
  require first.is_prefix_of(all)

  claim readings_among(first).is_prefix_of(readings_among(all))
  claim run_count(first) <= run_count(all)
}
