// Reads the current recording from its start, sorts out the repeats, and finds the end of the data.

import ../drive { Drive }
import ./block { Header }
import ./label
import ./layout { TapeError, first_data_slot, max_gap }

// Where a recording ends. No slot after `last_good_slot` has a block of it, even one to be skipped.
pub data End { recording: u32, readings: Size, last_good_slot: Size }

type Verdict =
  | next          // It holds the readings that come next.
  | skip          // It's a repeat, or it followed a bad block and so is written again later.
  | leftover      // It's from an older recording.
  | after_a_hole  // It shows that confirmed readings have been passed over.
  | too_new       // It's from a recording whose label wasn't found.

// Says what to make of an intact block, once this many of the recording's readings have been read.
fn judge(header: Header, recording: u32, readings: Size) -> Verdict {
  if header.recording < recording { return :leftover }
  if header.recording > recording { return :too_new }
  if header.confirmed > readings { return :after_a_hole }
  if header.sequence == readings { :next } else { :skip }
}

// Calls visit with each block that holds the next readings. `scratch` has to be able to hold a
// block.
pub fn to_end<E>(edit scratch: [u8], visit: fn([u8]) fails E) -> End {
  current = label.find(edit scratch) else fail TapeError.no_recording
  var end = End { recording: current.recording, readings: 0, last_good_slot: first_data_slot - 1 }
  for slot in first_data_slot..Drive.specs().slots {
    if slot > end.last_good_slot + max_gap { break }
    size = Drive.read(slot, edit scratch)
    bytes = scratch[..size]
    if end.take_in(slot, bytes) { visit(bytes) }
  }

  end
}

// Moves the end on past what a slot holds, and returns whether that has the next readings.
fn End.take_in(edit self, slot: Size, bytes: [u8]) -> Bool {
  // A block only counts if it's intact, is from this recording, and starts at the next reading.
  claim if succeeds and result {
    block.has_checksum(bytes)
      and bytes.load_le32(8) == @recording
      and bytes.load_le64(16) == old @readings
      and @readings == old @readings + bytes.load_le32(12)
  } else {
    @readings == old @readings
  }

  claim @recording == old @recording

  header = block.open(bytes) else return false
  match judge(header, @recording, @readings) {
    :next => {
      @readings += header.count
      @last_good_slot = slot
      return true
    }
    :skip => @last_good_slot = slot
    :leftover => {}
    :after_a_hole => fail TapeError.missing(@readings)
    :too_new => fail TapeError.label_missing
  }

  false
}
