// Reads the current recording from its start, sorts out the repeats, and finds the end of the data.

import ../drive { Drive }
import ./block { Header }
import ./label
import ./layout { TapeError, first_data_slot, max_gap }

// Where a recording ends. No slot after `last_good_slot` has a block of it, even one to be skipped.
pub data End { recording: u32, readings: Size, last_good_slot: Size }

type Verdict =
  | next          // It holds the readings that come next.
  | skip          // It's a repeat, or it followed a bad block and so is written again later.
  | leftover      // It's from an older recording.
  | after_a_hole  // It shows that confirmed readings have been passed over.
  | too_new       // It's from a recording whose label wasn't found.

// Says what to make of an intact block, once this many of the recording's readings have been read.
fn judge(header: Header, recording: u32, readings: Size) -> Verdict {
  if header.recording < recording { return :leftover }
  if header.recording > recording { return :too_new }
  if header.confirmed > readings { return :after_a_hole }
  if header.sequence == readings { :next } else { :skip }
}

// Calls visit with each block that holds the next readings. `scratch` has to be able to hold a
// block.
pub fn to_end<E>(edit scratch: [u8], visit: fn([u8]) fails E) -> End {
  current = label.find(edit scratch) else fail TapeError.no_recording
  slots = Drive.specs().slots
  var end = End { recording: current.recording, readings: 0, last_good_slot: first_data_slot - 1 }
  for slot in first_data_slot..slots {
    if slot > end.last_good_slot + max_gap { break }
    size = Drive.read(slot, edit scratch)
    header = block.open(scratch[..size]) else continue
    match judge(header, end.recording, end.readings) {
      :next => {
        visit(scratch[..size])
        end.readings += header.count
        end.last_good_slot = slot
      }
      :skip => end.last_good_slot = slot
      :leftover => {}
      :after_a_hole => fail TapeError.missing(end.readings)
      :too_new => fail TapeError.label_missing
    }
  }

  end
}
