// A label is an empty block that says which recording is the tape's current one.
//
// Each recording gets a higher number than any before it, which is how leftovers are told apart. A
// new label fills the zone that the current one isn't in, so a power cut can't destroy both.

import ../drive { Drive, Reservation }
import ./block { Header }
import ./layout { TapeError, first_data_slot, label_zone_size, max_gap }
import ./tape {
  Slots, current_recording, drive_could_leave, drive_holds, has_newest_label, highest_in,
  is_as_it_was, is_fresh, is_sound, recording_in,
}

pub data Label { recording: u32, slot: Size } where recording > 0

// Returns the label with the highest number. `scratch` has to be able to hold a block.
pub fn find(edit scratch: [u8]) -> Label? {
  claim never uses Drive.begin_write
  claim every slots: Slots {
    if succeeds and drive_holds(slots) { is_newest(result, slots, 0, first_data_slot) }
  }

  newest_in(0, first_data_slot, edit scratch)
}

// Labels the tape for a new recording, and returns its number.
pub fn write_next(reservation: Reservation, edit scratch: [u8]) -> u32 {
  // The label that was found is never written over, and the new one outranks it.
  claim before Drive.begin_write(_, slot, _, _) { last find returned found and slot != found?.slot }
  claim if succeeds {
    last find returned found and result > (found?.recording else 0)
  }

  // The tape is left with the new recording, or if this fails, perhaps with the old one whole.
  claim every before: Slots, after: Slots {
    if drive_holds(before) and drive_could_leave(before, after) {
      if succeeds {
        not has_newest_label(before) or (is_fresh(after) and current_recording(after) == result)
      } else {
        not is_sound(before) or is_fresh(after) or is_as_it_was(before, after)
      }
    }
  }

  if Drive.specs().slots <= first_data_slot { fail TapeError.tape_full }

  // The first data blocks count too, so that a tape whose labels have gone bad can be used again.
  current = find(edit scratch)
  first_data = newest_in(first_data_slot, first_data_slot + max_gap, edit scratch)
  highest = max(current?.recording else 0, first_data?.recording else 0)
  recording = highest.checked_add(1) else fail TapeError.too_many_recordings

  fill_zone(reservation, free_zone(current), recording, edit scratch)
  prove every before: Slots, after: Slots {
    if drive_holds(before) and drive_could_leave(before, after) and has_newest_label(before) {
      recording == current_recording(before) + 1
        and (every slot in first_data_slot..after.size { after[slot] == before[slot] })
        and (every slot in 0..after.size { recording_in(after, slot) <= recording })
        and (any slot in 0..after.size { recording_in(after, slot) == recording })
        and current_recording(after) == recording
    }
  }

  recording
}

// Returns the first slot of the zone that a new label goes in.
fn free_zone(current: Label?) -> Size {
  if current is some(label) and label.slot < label_zone_size { label_zone_size } else { 0 }
}

fn newest_in(start: Size, end: Size, edit scratch: [u8]) -> Label? {
  claim every slots: Slots {
    if succeeds and drive_holds(slots) { is_newest(result, slots, start, end) }
  }

  var newest: Label? = none
  for slot in start..min(end, Drive.specs().slots) {
    // It's the newest of the slots that have been read so far.
    invariant every slots: Slots {
      if drive_holds(slots) { is_newest(newest, slots, start, slot) }
    }

    size = Drive.read(slot, edit scratch)
    header = block.open(scratch[..size]) else continue
    if header.recording > (newest?.recording else 0) {
      newest = Label { recording: header.recording, slot }
    }
  }

  newest
}

// Writes a label in every slot of a zone, and fails unless one of them is seen to be good.
fn fill_zone(reservation: Reservation, start: Size, recording: u32, edit scratch: [u8]) {
  claim before Drive.begin_write(_, slot, _, _) { slot == start + Drive.begin_write.calls.size }
  claim has_only_labeled(start, recording)
  claim if succeeds { has_seen_label(recording) }

  label = block.empty(Header { recording })
  var is_checked = false
  for slot in start..start + label_zone_size {
    invariant Drive.begin_write.calls.size == slot - start and has_only_labeled(start, recording)
    invariant not is_checked or has_seen_label(recording)

    Drive.begin_write(reservation, slot, Drive.specs().top_speed, label)
    size = Drive.wait(reservation, drive.no_deadline, edit scratch) else panic("every write ends")
    if scratch[..size] == label[..] { is_checked = true }
  }

  if not is_checked { fail TapeError.bad_stretch(start) }
}

// Whether this is a block with the highest number in these slots, or none if they have no block.
pub spec fn is_newest(found: Label?, slots: [[u8]], start: Int, end: Int) -> Bool {
  label = found else return highest_in(slots, start, end) == 0
  start <= label.slot < end
    and label.recording == recording_in(slots, label.slot)
    and label.recording == highest_in(slots, start, end)
}

// Whether every write so far has been a label of this recording, in the zone from `start` on.
spec fn has_only_labeled(start: Int, recording: Int) -> Bool {
  (every Drive.begin_write(_, slot, _, bytes) returned _ {
    start <= slot < start + label_zone_size and block.is_block_of(bytes, recording)
  })
    and every Drive.begin_write(_, slot, _, bytes) failed _ {
      start <= slot < start + label_zone_size and block.is_block_of(bytes, recording)
    }
}

spec fn has_seen_label(recording: Int) -> Bool {
  any Drive.wait(_, _, echo) returned some(size) {
    size <= echo.size and block.is_block_of(echo[..size], recording)
  }
}
