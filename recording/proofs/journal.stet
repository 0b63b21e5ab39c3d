// Why a reader finds all that a journal has confirmed, on any tape that its writes could leave.

part of journal

pub proof fn Journal.reads_back(self, entries: [Entry], before: [[u8]], after: [[u8]]) {
  require @is_true_to(entries), @starts_on(before), @could_leave(before, after)

  claim is_sound(after) and current_recording(after) == @recording
  claim contents(after).entries.is_prefix_of(entries)
  claim contents(after).entries.size >= @latest().confirmed

  // The labels are as they were, and so is all that was found.
  prove every slot in 0..@first_slot { recording_in(after, slot) == recording_in(before, slot) }
  prove current_recording(after) == @recording

  tape.ends_at_last_good(before, @recording, before.size)
  tape.same_start(before, after, @recording, @first_slot)

  // From there on, the only blocks of this recording are those that were sent.
  prove every slot in @first_slot..after.size { @has_nothing_else(after, slot) }

  end = max(after.size, @next_slot())
  @reader_keeps_up(entries, after, end)
  tape.ends_with_the_tape(after, @recording, end)
}

spec fn Journal.has_nothing_else(self, slots: [[u8]], slot: Int) -> Bool {
  recording_in(slots, slot) < @recording
    or (0 <= slot < slots.size and @has_write(slot, slots[slot]))
}

// What holds of a reader as it gets to a slot. It's at least as far on as the recorder was once it
// had checked the slots before. If it's further, it has taken a block whose check failed or hasn't
// been made, and so it's at the end of that block.
spec fn Journal.is_kept_up_with(self, entries: [Entry], slots: [[u8]], end: Int) -> Bool {
  require end >= @first_slot

  read = contents_before(slots, @recording, end)
  passed = end - @first_slot
  known = @progress[min(passed, @echoes.size)]
  not read.is_damaged
    and read.entries.is_prefix_of(entries)
    and read.entries.size >= known.confirmed
    and read.last_good_slot >= known.last_good_slot
    and (read.entries.size == known.confirmed
      or any index in 0..min(passed, @sent.size) { entry_after(@sent[index]) == read.entries.size })
    and every slot in read.last_good_slot + 1..end { recording_in(slots, slot) < @recording }
}

proof fn Journal.reader_keeps_up(self, entries: [Entry], slots: [[u8]], end: Int) {
  require end >= @first_slot, @is_true_to(entries)
  require contents_before(slots, @recording, @first_slot)
    == Contents { entries: @found, last_good_slot: @first_slot - 1 }
  require every slot in @first_slot..slots.size { @has_nothing_else(slots, slot) }
  require every index, echo in @echoes {
    not block.is_intact(echo) or slots.get(@first_slot + index) == echo
  }

  decreases end

  claim @is_kept_up_with(entries, slots, end)

  if end > @first_slot {
    slot = end - 1
    index = slot - @first_slot
    @reader_keeps_up(entries, slots, slot)
    if recording_in(slots, slot) < @recording {
      // The reader passes over it, and the recorder can't have believed its echo.
      prove contents_before(slots, @recording, end) == contents_before(slots, @recording, slot)
      prove index >= @echoes.size or @progress[index + 1] == @progress[index]
    } else {
      prove index < @sent.size and slots[slot] == @sent[index]
      prove is_stretch_of(@sent[index], entries)
      prove not contents_before(slots, @recording, slot).is_over(slot)
    }
  }
}
