// A catalog is a block that lists the runs so far, so that a reader needn't read all that's before
// it. It has no entries, and is never needed: the runs' starts are among the readings too.
//
// After its header comes a mark of 4 bytes, and then this for each safe run, from run 1 on:
//
//    8 bytes  the number of its first reading
//    1 byte   the size of its name
//   64 bytes  its name, and then zeros
//
// A catalog is only written where the recorder knows just what a reader has made of the tape, up to
// the slot before it. That reader has taken the entries that the catalog's header calls confirmed,
// and no more, and the last slot that it read was good.

import ./block { Header, header_size }
import ./entry { max_name_size }
import ./runs { NameSize, Start }

// Catalogs go in the slots whose numbers are multiples of this. It's a prime, so that flaws which
// come at some other regular interval don't hit them all.
pub const interval = 127

const first_record = header_size + 4
const record_size = 9 + max_name_size

pub fn size_for(run_count: Size) -> Int { first_record + run_count * record_size }

// Makes a catalog in a space that's just the size for it.
pub fn make(edit bytes: [u8], header: Header, starts: [Start]) {
  require bytes.size == size_for(starts.size), starts.size <= runs.max_runs, header.count == 0

  claim block.is_intact(bytes) and block.has_header(bytes, header)
  claim block.entries_of(bytes).is_empty()

  for index, start in starts {
    at = size_for(index)
    bytes.store_le64(at, u64(start.first_reading))
    bytes[at + 8] = u8(start.name_size)
    bytes[at + 9..at + record_size].copy_from(start.name_bytes)
  }

  block.seal_catalog(edit bytes, header)
}

// Returns the starts that an intact block lists, or none if it isn't a catalog.
pub fn starts_in(bytes: [u8]) -> List<Start>? {
  claim never panics

  if not block.is_catalog(bytes) { return none }
  var starts = List<Start>()
  for record in bytes[first_record..].chunks(record_size) {
    if record.size < record_size { return none }
    name_size = try NameSize.of(record[8])
    starts.push(Start(try Size.of(record.load_le64(0)), record[9..9 + name_size]))
  }

  starts
}
