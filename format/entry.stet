// A recording is a row of entries, each of which is a reading or the start of a run. They're
// numbered together, so whatever keeps readings in order does the same for a run's start.

pub type Kind = reading | run_start

// A run's start holds its name.
pub const max_name_size = 64

// ## What a row of entries means

pub spec data Entry { kind: Kind, bytes: List<u8> }

pub spec fn readings_among(entries: [Entry]) -> [[u8]] {
  opaque

  claim result.size == entries.size - run_count(entries)

  last = entries.last() else return []
  earlier = readings_among(entries[..entries.size - 1])
  if last.kind is :reading { earlier + [last.bytes] } else { earlier }
}

// How many runs have begun, which is also the number of the latest.
pub spec fn run_count(entries: [Entry]) -> Int {
  opaque

  claim 0 <= result <= entries.size

  last = entries.last() else return 0
  run_count(entries[..entries.size - 1]) + Int(last.kind is :run_start)
}

// The readings from the start of this run until the start of the next.
pub spec fn readings_in_run(entries: [Entry], run: Int) -> [[u8]] {
  last = entries.last() else return []
  earlier = readings_in_run(entries[..entries.size - 1], run)
  if last.kind is :reading and run_count(entries) == run { earlier + [last.bytes] } else { earlier }
}

pub proof fn joined(first: [Entry], second: [Entry]) {
  decreases second.size

  claim readings_among(first + second) == readings_among(first) + readings_among(second)
  claim run_count(first + second) == run_count(first) + run_count(second)

  if second.size > 0 { joined(first, second[..second.size - 1]) }
}

// Later entries only add to the readings and the runs.
pub proof fn going_on(first: [Entry], all: [Entry]) {
  require first.is_prefix_of(all)

  claim readings_among(first).is_prefix_of(readings_among(all))
  claim run_count(first) <= run_count(all)

  joined(first, all[first.size..])
}
