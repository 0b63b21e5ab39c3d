// What a tape means, for claims to use. None of this is built.
//
// A tape is a list of what its slots hold. A claim can't look at the real one, so it speaks of
// every tape that agrees with what the drive has said.

import ../drive { Drive }
import ./block
import ./entry { Entry, readings_among }
import ./layout { first_data_slot, max_gap }

pub type Slots = List<List<u8>>

// Whether the drive has so far given this tape's size, and what this tape has in each slot.
pub spec fn drive_holds(slots: [[u8]]) -> Bool {
  (every Drive.specs() returned specs { specs.slots == slots.size })
    and every Drive.read(slot, bytes) returned size {
      size <= bytes.size and slots.get(slot) == bytes[..size]
    }
}

// The recording that a slot belongs to, or 0 if it has no intact block. Recordings start from 1.
pub spec fn recording_in(slots: [[u8]], slot: Int) -> Int {
  claim result >= 0

  if 0 <= slot < slots.size and block.is_intact(slots[slot]) { slots[slot].load_le32(8) } else { 0 }
}

// The highest number on any label, or 0 if there's no label.
pub spec fn current_recording(slots: [[u8]]) -> Int { highest_in(slots, 0, first_data_slot) }

pub spec fn highest_in(slots: [[u8]], start: Int, end: Int) -> Int {
  decreases max(end - start, 0)
  claim result >= 0 and every slot in start..end { recording_in(slots, slot) <= result }
  claim result == 0 or any slot in start..end { recording_in(slots, slot) == result }

  if end <= start { return 0 }
  max(highest_in(slots, start, end - 1), recording_in(slots, end - 1))
}

// What a reader should make of some slots. `is_damaged` means that it should fail.
pub spec data Contents { entries: List<Entry>, last_good_slot: Int, is_damaged: Bool = false }

pub spec fn Contents.readings(self) -> [[u8]] { readings_among(@entries) }

// The current recording.
pub spec fn contents(slots: [[u8]]) -> Contents {
  contents_before(slots, current_recording(slots), slots.size)
}

pub spec fn is_readable(slots: [[u8]]) -> Bool {
  current_recording(slots) > 0 and not contents(slots).is_damaged
}

// Whether it's safe to record on this tape: no block is newer than its label, and the current
// recording is undamaged and has no block past its end.
pub spec fn is_sound(slots: [[u8]]) -> Bool {
  current = current_recording(slots)
  has_newest_label(slots)
    and (current == 0 or {
      not contents(slots).is_damaged
        and every slot in contents(slots).last_good_slot + 1..slots.size {
          recording_in(slots, slot) < current
        }
    })
}

pub spec fn has_newest_label(slots: [[u8]]) -> Bool {
  every slot in 0..slots.size { recording_in(slots, slot) <= current_recording(slots) }
}

// Whether it has a recording with no entries, which is ready for the first.
pub spec fn is_fresh(slots: [[u8]]) -> Bool {
  is_sound(slots)
    and current_recording(slots) > 0
    and contents(slots) == Contents { entries: [], last_good_slot: first_data_slot - 1 }
}

// Whether it's still sound, and has the same recording as it had.
pub spec fn is_as_it_was(before: [[u8]], after: [[u8]]) -> Bool {
  is_sound(after)
    and current_recording(after) == current_recording(before)
    and contents(after) == contents(before)
}

// What's assumed of a write, whatever its flaws and wherever the power fails. If it changes its
// slot at all, it leaves the whole block, or else nothing that passes for one of so new a
// recording.
pub spec fn could_have_written(before: [[u8]], after: [[u8]], slot: Int, bytes: [u8]) -> Bool {
  after.get(slot) == before.get(slot)
    or after.get(slot) == bytes
    or (bytes.size >= block.header_size and recording_in(after, slot) < bytes.load_le32(8))
}

// What's assumed of the drive, for a call that never goes back over a slot. Only the slots that it
// wrote have changed, and any echo that was an intact block is on the tape.
pub spec fn drive_could_leave(before: [[u8]], after: [[u8]]) -> Bool {
  after.size == before.size
    and (every slot in 0..after.size {
      after[slot] == before[slot]
        or (any Drive.begin_write(_, written, _, bytes) returned _ {
          written == slot and could_have_written(before, after, slot, bytes)
        })
        or any Drive.begin_write(_, written, _, bytes) failed _ {
          written == slot and could_have_written(before, after, slot, bytes)
        }
    })
    and every Drive.wait(_, _, echo) returned ended {
      size = min(ended else 0, echo.size)
      not block.is_intact(echo[..size]) or any bytes in after { bytes == echo[..size] }
    }
}

// As much of a recording as there is before the slot `end`.
pub spec fn contents_before(slots: [[u8]], recording: Int, end: Int) -> Contents {
  decreases max(end, 0)
  claim first_data_slot - 1 <= result.last_good_slot < max(end, first_data_slot)

  if end <= first_data_slot {
    return Contents { entries: [], last_good_slot: first_data_slot - 1 }
  }

  slot = end - 1
  so_far = contents_before(slots, recording, slot)
  if slot >= slots.size or so_far.is_over(slot) { return so_far }
  so_far.with_slot(recording, slot, slots[slot])
}

// Whether a reader should stop before it gets to this slot.
pub spec fn Contents.is_over(self, slot: Int) -> Bool {
  @is_damaged or slot > @last_good_slot + max_gap
}

pub spec fn Contents.with_slot(self, recording: Int, slot: Int, bytes: [u8]) -> Contents {
  if not block.is_intact(bytes) or bytes.load_le32(8) < recording { return self }
  if bytes.load_le32(8) > recording or bytes.load_le64(24) > @entries.size {
    return Contents { ..self, is_damaged: true }
  }

  if bytes.load_le64(16) != @entries.size { return Contents { ..self, last_good_slot: slot } }
  Contents { entries: @entries + block.entries_of(bytes), last_good_slot: slot }
}

// Reading further only adds entries, and adds nothing once the recording is over.
pub proof fn reading_on(slots: [[u8]], recording: Int, slot: Int, end: Int) {
  decreases max(end - slot, 0)

  about contents_before(slots, recording, slot), contents_before(slots, recording, end)

  spec earlier = contents_before(slots, recording, slot)
  spec later = contents_before(slots, recording, end)
  claim if slot <= end { earlier.entries.is_prefix_of(later.entries) }
  claim if slot <= end and earlier.is_over(slot) { later == earlier }

  if slot < end { reading_on(slots, recording, slot, end - 1) }
}

// What's read before a slot doesn't depend on that slot or any after it.
pub proof fn same_start(before: [[u8]], after: [[u8]], recording: Int, end: Int) {
  require before.size == after.size
  require every slot in first_data_slot..min(end, before.size) { after[slot] == before[slot] }
  decreases max(end, 0)

  claim contents_before(after, recording, end) == contents_before(before, recording, end)

  if end > first_data_slot { same_start(before, after, recording, end - 1) }
}

// Nothing is read after the last good slot.
pub proof fn ends_at_last_good(slots: [[u8]], recording: Int, end: Int) {
  decreases max(end, 0)

  spec all = contents_before(slots, recording, end)
  claim all.is_damaged or contents_before(slots, recording, all.last_good_slot + 1) == all

  if end > first_data_slot { ends_at_last_good(slots, recording, end - 1) }
}

// Or past the end of the tape.
pub proof fn ends_with_the_tape(slots: [[u8]], recording: Int, end: Int) {
  require end >= slots.size
  decreases end

  claim contents_before(slots, recording, end) == contents_before(slots, recording, slots.size)

  if end > slots.size { ends_with_the_tape(slots, recording, end - 1) }
}

// A recording has no entries if all the blocks after the labels are older.
pub proof fn only_leftovers(slots: [[u8]], recording: Int, end: Int) {
  require recording > 0
  require every slot in first_data_slot..slots.size { recording_in(slots, slot) < recording }
  decreases max(end, 0)

  claim contents_before(slots, recording, end)
    == Contents { entries: [], last_good_slot: first_data_slot - 1 }

  if end > first_data_slot { only_leftovers(slots, recording, end - 1) }
}

pub proof fn blank_is_sound(slots: [[u8]]) {
  require every bytes in slots { bytes.is_empty() }

  claim is_sound(slots)
}

// What's left of a tape whose only changes are to its labels, and that kept its current one.
pub proof fn relabeled(before: [[u8]], after: [[u8]]) {
  require after.size == before.size and has_newest_label(before)
  require every slot in first_data_slot..after.size { after[slot] == before[slot] }

  about has_newest_label(before), is_fresh(after)

  claim if current_recording(after) > current_recording(before) { is_fresh(after) }
  claim if current_recording(after) == current_recording(before) and is_sound(before) {
    is_as_it_was(before, after)
  }

  // The data slots read as they did under the old label, and are all leftovers under a new one.
  same_start(before, after, current_recording(before), after.size)
  if current_recording(after) > current_recording(before) {
    only_leftovers(after, current_recording(after), after.size)
  }
}
