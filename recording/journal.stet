// What a recorder has given the drive, what it heard back, and what it made of that. The lists are
// only kept in proofs, so a journal costs nothing.

import ../format/block { is_block_of }
import ../format/entry { Entry }
import ../format/layout { first_data_slot, max_gap }
import ../format/tape {
  Contents, contents, contents_before, current_recording, is_sound, recording_in,
}

part proofs/journal

// How far a recorder has got.
pub data Progress { confirmed: Size, last_good_slot: Size }

pub type Journal {
  pub readonly recording: u32,
  pub readonly first_slot: Size,

  // The entries that were on the tape already.
  pub readonly found: ProofOnly<List<Entry>>,

  // The block that was given for each slot from the first on, and the echo of each that's checked.
  pub readonly sent: ProofOnly<List<List<u8>>>,
  pub readonly echoes: ProofOnly<List<List<u8>>>,

  // The progress at the start, and after each check.
  pub readonly progress: ProofOnly<List<Progress>>,
}
  claim @recording > 0 and @first_slot >= first_data_slot
  claim @echoes.size <= @sent.size and @progress.size == @echoes.size + 1
  claim @progress[0].confirmed == @found.size and @progress[0].last_good_slot == @first_slot - 1
  claim every index in 0..=@echoes.size { @progress[index].last_good_slot < @first_slot + index }

  // Each block is one of this recording's, and is in a slot that a reader will get to.
  claim every index in 0..@sent.size {
    is_fit_to_send(
      @sent[index],
      @recording,
      @first_slot + index,
      @progress[min(index, @echoes.size)],
    )
  }

  // Progress is only made by an echo that shows a block of this recording.
  claim every index in 0..@echoes.size {
    is_fair_step(@progress[index], @progress[index + 1], @sent[index], @first_slot + index)
      and (@progress[index + 1] == @progress[index] or is_block_of(@echoes[index], @recording))
  }

  // No block ends among the entries that a later one confirms. If one did, a reader that had taken
  // it would skip the later one.
  claim every index in 0..@echoes.size, earlier in 0..index {
    is_outside(entry_after(@sent[earlier]), @progress[index], @progress[index + 1])
  }

pub fn Journal.new(
  recording: u32,
  progress: Progress,
  take found: ProofOnly<List<Entry>>,
) -> Journal {
  proved require recording > 0 and progress.last_good_slot >= first_data_slot - 1
  proved require progress.confirmed == found.size

  Journal {
    recording,
    first_slot: progress.last_good_slot + 1,
    found,
    sent: proof_only([]),
    echoes: proof_only([]),
    progress: proof_only([progress]),
  }
}

pub fn Journal.note_write(edit self, bytes: ProofOnly<List<u8>>) {
  proved require is_fit_to_send(bytes, @recording, @next_slot(), @latest())

  @sent = proof_only(@sent + [bytes])
}

// Notes the echo of the oldest unchecked slot, and the progress that the recorder made from it.
pub fn Journal.note_check(edit self, echo: ProofOnly<List<u8>>, progress: Progress) {
  proved require @echoes.size < @sent.size
  proved require is_fair_step(@latest(), progress, @sent[@echoes.size], @first_slot + @echoes.size)
  proved require progress == @latest() or is_block_of(echo, @recording)
  proved require every bytes in @sent { is_outside(entry_after(bytes), @latest(), progress) }

  @echoes = proof_only(@echoes + [echo])
  @progress = proof_only(@progress + [progress])
}

pub spec fn Journal.latest(self) -> Progress { @progress[@echoes.size] }

pub spec fn Journal.next_slot(self) -> Int { @first_slot + @sent.size }

pub spec fn Journal.has_write(self, slot: Int, bytes: [u8]) -> Bool {
  @sent.get(slot - @first_slot) == bytes
}

pub spec fn Journal.continues(self, earlier: Journal) -> Bool {
  @recording == earlier.recording
    and @first_slot == earlier.first_slot
    and @found == earlier.found
    and earlier.sent.is_prefix_of(@sent)
}

// Whether the journal begins where this tape's recording ends.
pub spec fn Journal.starts_on(self, slots: [[u8]]) -> Bool {
  is_sound(slots)
    and current_recording(slots) == @recording
    and contents(slots) == Contents { entries: @found, last_good_slot: @first_slot - 1 }
}

// What's assumed of the drive, for a tape that was `before` and is now `after`. Only the slots that
// were written have changed, and if an echo was an intact block, its slot still has that block.
pub spec fn Journal.could_leave(self, before: [[u8]], after: [[u8]]) -> Bool {
  after.size == before.size
    and (every slot in 0..after.size {
      if @first_slot <= slot < @next_slot() {
        tape.could_have_written(before, after, slot, @sent[slot - @first_slot])
      } else {
        after[slot] == before[slot]
      }
    })
    and every index, echo in @echoes {
      not block.is_intact(echo) or after.get(@first_slot + index) == echo
    }
}

// Whether all that was found or sent is these entries, each under its own number.
pub spec fn Journal.is_true_to(self, entries: [Entry]) -> Bool {
  @found.is_prefix_of(entries) and every bytes in @sent { is_stretch_of(bytes, entries) }
}

pub spec fn is_stretch_of(bytes: [u8], entries: [Entry]) -> Bool {
  entry_after(bytes) <= entries.size
    and block.entries_of(bytes) == entries[first_entry_of(bytes)..entry_after(bytes)]
}

pub spec fn is_fit_to_send(bytes: [u8], recording: Int, slot: Int, progress: Progress) -> Bool {
  is_block_of(bytes, recording)
    and bytes.load_le64(24) <= progress.confirmed
    and slot <= progress.last_good_slot + max_gap
}

// A check may call its own slot good, and may confirm its own block if that has the next entries.
spec fn is_fair_step(from: Progress, to: Progress, bytes: [u8], slot: Int) -> Bool {
  (to.last_good_slot == from.last_good_slot or to.last_good_slot == slot)
    and (to.confirmed == from.confirmed
      or (from.confirmed == first_entry_of(bytes) and to.confirmed == entry_after(bytes)))
}

spec fn is_outside(number: Int, from: Progress, to: Progress) -> Bool {
  number <= from.confirmed or number >= to.confirmed
}

// The number of a block's first entry, and of the one after its last.
pub spec fn first_entry_of(bytes: [u8]) -> Int {
  if bytes.size < 32 { 0 } else { bytes.load_le64(16) }
}

pub spec fn entry_after(bytes: [u8]) -> Int {
  if bytes.size < 32 { 0 } else { bytes.load_le64(16) + bytes.load_le32(12) }
}
