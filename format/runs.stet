// Where each run of a recording starts, and what it's called.

import ./entry {
  Entry, Mark, marks_among, max_name_size, readings_before, readings_in_run, run_count,
}
import ./tape { Contents }

// The most runs that a recorder begins in one recording, which is what fixes its memory.
pub const max_runs = 800

pub type NameSize = Int where 0 <= it <= max_name_size

// The name is kept in place, so that beginning a run needn't allocate. The default is run 0's.
pub data Start {
  first_reading: Size = 0,
  name_size: NameSize = 0,
  name_bytes: [u8; max_name_size] = [0; max_name_size],
}

pub fn Start.new(first_reading: Size, name: [u8]) -> Start {
  require name.size <= max_name_size

  claim result.first_reading == first_reading and result.name() == name

  var name_bytes = [u8(0); max_name_size]
  name_bytes[..name.size].copy_from(name)
  Start { first_reading, name_size: name.size, name_bytes }
}

pub fn Start.name(self) -> [u8] { @name_bytes[..@name_size] }

pub spec fn marks_of(starts: [Start]) -> [Mark] {
  starts.map(start => Mark {
    first_reading: start.first_reading,
    name: start.name_bytes[..start.name_size],
  })
}

// Runs count from 1. Any readings before the first are run 0, whose name is empty.
pub data RunStart { number: Size, name: Text, first_reading: Size }
pub data Run { number: Size, name: Text, first_reading: Size, count: Size }

// `starts` begins with run 1's.
pub fn describe_start(number: Size, starts: [Start]) -> RunStart {
  start = if number == 0 { Start {} } else { starts[number - 1] }
  RunStart { number, name: start.name().utf8_lossy(), first_reading: start.first_reading }
}

// Returns a run of a recording that has these starts and this many readings, if it has that run.
pub fn find(number: Int, starts: [Start], readings: Size) -> Run? {
  claim every read: Contents {
    if are_those_of(starts, readings, read) {
      if result is some(run) {
        run.number == number and is_true_of(run, read.entries)
      } else {
        not has_run(read.entries, number)
      }
    }
  } by {
    entry.runs_tile(read.entries, number)
  }

  claim result is not none or number <= 0 or number > starts.size

  if number < 0 or number > starts.size { return none }
  RunStart { name, first_reading, .. } = describe_start(number, starts)
  count = (starts.get(number)?.first_reading else readings) - first_reading
  if number == 0 and count == 0 { none } else { Run { number, name, first_reading, count } }
}

// Returns every run of a recording that has these starts and this many readings.
pub fn list(starts: [Start], readings: Size) -> List<Run> {
  claim every read: Contents {
    if are_those_of(starts, readings, read) { lists_first(result, starts.size + 1, read.entries) }
  }

  var listed = List<Run>()
  for number in 0..starts.size + 1 {
    if find(number, starts, readings) is some(run) { listed.push(run) }
  }

  listed
}

pub spec fn are_those_of(starts: [Start], readings: Int, read: Contents) -> Bool {
  marks_of(starts) == marks_among(read.entries, 0) and readings == read.entries.size - starts.size
}

// Whether these are just the runs whose numbers are below `end`, in order.
pub spec fn lists_first(listed: [Run], end: Int, entries: [Entry]) -> Bool {
  first = Int(not has_run(entries, 0))
  listed.size == max(end - first, 0)
    and every index, run in listed { run.number == first + index and is_true_of(run, entries) }
}

pub spec fn has_run(entries: [Entry], number: Int) -> Bool {
  0 < number <= run_count(entries) or (number == 0 and readings_in_run(entries, 0).size > 0)
}

pub spec fn is_true_of(run: Run, entries: [Entry]) -> Bool {
  has_run(entries, run.number)
    and run.first_reading == readings_before(entries, run.number)
    and run.count == readings_in_run(entries, run.number).size
    and if run.number == 0 {
      run.name.is_empty()
    } else {
      run.name.bytes == marks_among(entries, 0)[run.number - 1].name.utf8_lossy()
    }
}
