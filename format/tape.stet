// What a tape means, for claims to use. None of this is built.
//
// A tape is a list of what its slots hold. A claim can't look at the real one, so it speaks of
// every tape that agrees with what the drive has said.

import ../drive { Drive }
import ./block
import ./layout { first_data_slot }

pub type Slots = List<List<u8>>

// Whether the drive has so far given this tape's size, and what this tape has in each slot.
pub spec fn drive_holds(slots: [[u8]]) -> Bool {
  (every Drive.specs() returned specs { specs.slots == slots.size })
    and every Drive.read(slot, bytes) returned size {
      size <= bytes.size and slots.get(slot) == bytes[..size]
    }
}

// The recording that a slot belongs to, or 0 if it has no intact block. Recordings start from 1.
pub spec fn recording_in(slots: [[u8]], slot: Int) -> Int {
  claim result >= 0

  if 0 <= slot < slots.size and block.is_intact(slots[slot]) { slots[slot].load_le32(8) } else { 0 }
}

// The highest number on any label, or 0 if there's no label.
pub spec fn current_recording(slots: [[u8]]) -> Int { highest_in(slots, 0, first_data_slot) }

pub spec fn highest_in(slots: [[u8]], start: Int, end: Int) -> Int {
  decreases max(end - start, 0)
  claim result >= 0 and every slot in start..end { recording_in(slots, slot) <= result }
  claim result == 0 or any slot in start..end { recording_in(slots, slot) == result }

  if end <= start { return 0 }
  max(highest_in(slots, start, end - 1), recording_in(slots, end - 1))
}
