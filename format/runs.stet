// Where each run of a recording starts, and what it's called.

import ./entry { max_name_size }

// The most runs that a recorder begins in one recording, which is what fixes its memory.
pub const max_runs = 800

pub type NameSize = Int where 0 <= it <= max_name_size

// The name is kept in place, so that beginning a run needn't allocate. The default is run 0's.
pub data Start {
  first_reading: Size = 0,
  name_size: NameSize = 0,
  name_bytes: [u8; max_name_size] = [0; max_name_size],
}

pub fn Start.new(first_reading: Size, name: [u8]) -> Start {
  require name.size <= max_name_size

  claim result.first_reading == first_reading and result.name() == name

  var name_bytes = [u8(0); max_name_size]
  name_bytes[..name.size].copy_from(name)
  Start { first_reading, name_size: name.size, name_bytes }
}

pub fn Start.name(self) -> [u8] { @name_bytes[..@name_size] }

// Runs count from 1. Any readings before the first are run 0, whose name is empty.
pub data RunStart { number: Size, name: Text, first_reading: Size }
pub data Run { number: Size, name: Text, first_reading: Size, count: Size }

// `starts` begins with run 1's.
pub fn start_of(number: Size, starts: [Start]) -> RunStart {
  start = if number == 0 { Start {} } else { starts[number - 1] }
  RunStart { number, name: start.name().utf8_lossy(), first_reading: start.first_reading }
}

// Returns a run of a recording that has these starts and this many readings, if it has that run.
pub fn find(number: Int, starts: [Start], readings: Size) -> Run? {
  if number < 0 or number > starts.size { return none }
  RunStart { name, first_reading, .. } = start_of(number, starts)
  count = (starts.get(number)?.first_reading else readings) - first_reading
  if number == 0 and count == 0 { none } else { Run { number, name, first_reading, count } }
}
