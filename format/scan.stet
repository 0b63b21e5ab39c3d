// Reads the current recording, sorts out the repeats, and finds a run or the end of the data.

import ../drive { Drive, DriveError }
import ./block { Header, Summary }
import ./catalog
import ./entry { Entry, marks_among, readings_among, readings_in_run, run_count }
import ./label
import ./layout { TapeError, first_data_slot, max_gap }
import ./runs { Start, marks_of }
import ./tape { Contents, Slots, contents, current_recording, drive_holds, is_readable }

// Where a recording ends. No slot after `last_good_slot` has a block of it, even one to be skipped.
pub type End {
  pub readonly recording: u32,
  pub readonly entries: Size = 0,
  pub readonly starts: List<Start> = [],
  pub readonly last_good_slot: Size = first_data_slot - 1,

  // The entries themselves, unless some were wound past.
  pub readonly found: ProofOnly<List<Entry>> = proof_only([]),
}
  claim @recording > 0 and @last_good_slot >= first_data_slot - 1

pub fn End.of_empty(recording: u32) -> End {
  proved require recording > 0

  End { recording }
}

pub fn End.readings(self) -> Size { @entries - @starts.size }

// On the default drive, a hop takes 3.5 s where reading would take 10.4 s. One that's in vain costs
// 7 s there and back, and up to 5 s more for the search, so a reader only makes one of those. A
// shorter hop would gain too little, and a longer one would leave too much to read at the end.
const hop_size = 20 * catalog.interval

// How far a reader looks for a catalog after a hop, since flaws may have spoiled some.
const search_size = 7 * catalog.interval + 1

type Verdict =
  | next          // It holds the entries that come next.
  | skip          // It's a repeat, or it followed a bad block and so is written again later.
  | leftover      // It's from an older recording.
  | after_a_hole  // It shows that confirmed entries have been passed over.
  | too_new       // It's from a recording whose label wasn't found.

// Says what to make of an intact block, once this many of the recording's entries have been read.
fn judge(header: Header, recording: u32, entries: Size) -> Verdict {
  if header.recording < recording { return :leftover }
  if header.recording > recording { return :too_new }
  if header.confirmed > entries { return :after_a_hole }
  if header.sequence == entries { :next } else { :skip }
}

// Finds the end of the data. Here and below, `scratch` has to be able to hold a block.
pub fn to_end(edit scratch: [u8]) -> End {
  claim if succeeds { result.has_read_all() }
  claim every slots: Slots {
    if drive_holds(slots) {
      if succeeds {
        result.is_end_of(slots) and result.found == contents(slots).entries
      } else {
        fails DriveError or not is_readable(slots)
      }
    }
  }

  var end = beginning(edit scratch)
  while end.read_on(edit scratch) is not none {
    invariant end.has_read_all()
    invariant every slots: Slots {
      if drive_holds(slots) { end.is_part_of(slots) and end.found == end.taken(slots) }
    }
  }

  end
}

// Calls visit with each of the recording's readings, and returns where they end.
pub fn each_reading<E>(edit scratch: [u8], visit: fn([u8]) fails E) -> End {
  claim before block.hand_over(reading, _) {
    every slots: Slots {
      if drive_holds(slots) {
        contents(slots).readings().get(block.hand_over.calls.size) == reading
      }
    }
  }

  claim if succeeds {
    block.hand_over.calls.size == result.entries - result.starts.size
  }

  claim every slots: Slots {
    if drive_holds(slots) {
      if succeeds { result.is_end_of(slots) } else { not fails TapeError or not is_readable(slots) }
    }
  }

  var end = beginning(edit scratch)
  while end.read_on(edit scratch) is some(size) {
    invariant end.has_read_all() and block.hand_over.calls.size == end.readings()
    invariant every slots: Slots {
      if drive_holds(slots) { end.is_part_of(slots) and end.found == end.taken(slots) }
    }

    prove every slots: Slots {
      if drive_holds(slots) {
        readings_among(end.found).is_prefix_of(contents(slots).readings())
      }
    } by {
      entry.going_on(end.found, contents(slots).entries)
    }

    block.each_reading(scratch[..size], visit)
  }

  end
}

// Calls visit with each of a run's readings, and stops at the block in which the next run starts.
// If there's no next run, it returns where the data ends.
pub fn through_run<E>(run: Int, edit scratch: [u8], visit: fn([u8]) fails E) -> End {
  claim before block.hand_over(reading, _) {
    every slots: Slots {
      if is_read_with_true_catalogs(slots) {
        readings_in_run(contents(slots).entries, run).get(block.hand_over.calls.size) == reading
      }
    }
  }

  claim every slots: Slots {
    if is_read_with_true_catalogs(slots) {
      if succeeds {
        block.hand_over.calls.size == readings_in_run(contents(slots).entries, run).size
          and (result.starts.size > run or result.is_end_of(slots))
          and result.is_part_of(slots)
      } else {
        not fails TapeError or not is_readable(slots)
      }
    }
  }

  var end = beginning(edit scratch), has_hopped = false
  while end.starts.size <= run {
    invariant every slots: Slots {
      if is_read_with_true_catalogs(slots) {
        end.is_part_of(slots)
          and block.hand_over.calls.size == readings_in_run(end.taken(slots), run).size
      }
    }

    // There are no catalogs before the first run.
    if not has_hopped and 0 < end.starts.size < run {
      end.hop_toward(run, edit scratch)
      has_hopped = true
    }

    earlier_runs = end.starts.size
    spec earlier = end
    size = end.read_on(edit scratch) else break
    prove every slots: Slots {
      if is_read_with_true_catalogs(slots) {
        readings_in_run(end.taken(slots), run)
            == readings_in_run(earlier.taken(slots), run)
              + readings_in_run(block.entries_of(scratch[..size]), run - earlier_runs)
          and readings_in_run(end.taken(slots), run)
            .is_prefix_of(readings_in_run(contents(slots).entries, run))
      }
    } by {
      entry.joined_in_run(earlier.taken(slots), block.entries_of(scratch[..size]), run)
      entry.run_going_on(end.taken(slots), contents(slots).entries, run)
    }

    prove every slots: Slots {
      if is_read_with_true_catalogs(slots) {
        here = readings_in_run(block.entries_of(scratch[..size]), run - earlier_runs)
        all = readings_in_run(contents(slots).entries, run)
        block.hand_over.calls.size == readings_in_run(earlier.taken(slots), run).size
          and every index in 0..here.size {
            all.get(block.hand_over.calls.size + index) == here[index]
          }
      }
    }

    if end.starts.size >= run {
      block.each_reading_in_run(scratch[..size], run - earlier_runs, visit)
    }
  }

  prove every slots: Slots {
    if is_read_with_true_catalogs(slots) {
      readings_in_run(end.taken(slots), run) == readings_in_run(contents(slots).entries, run)
    }
  } by {
    entry.run_going_on(end.taken(slots), contents(slots).entries, run)
  }

  end
}

// Winds on from catalog to catalog, as long as that doesn't pass the start of this run.
fn End.hop_toward(edit self, run: Int, edit scratch: [u8]) {
  proved require @starts.size < run

  claim @starts.size < run
  claim every slots: Slots {
    if is_read_with_true_catalogs(slots) and (old self).is_part_of(slots) { @is_part_of(slots) }
  }

  loop {
    invariant every slots: Slots {
      if is_read_with_true_catalogs(slots) and (old self).is_part_of(slots) { @is_part_of(slots) }
    }

    slot = (@last_good_slot + hop_size).round_up(catalog.interval)
    later = find_catalog(@recording, slot, edit scratch) else return
    if later.starts.size >= run { return }
    self = later
  }
}

// Looks for a catalog from this slot on, and returns how the recording stood just before it.
fn find_catalog(recording: u32, first_slot: Int, edit scratch: [u8]) -> End? {
  proved require recording > 0 and first_slot > first_data_slot

  var last_good_slot = first_slot - 1
  for slot in first_slot..min(first_slot + search_size, Drive.specs().slots) {
    if slot > last_good_slot + max_gap { break }
    size = Drive.read(slot, edit scratch)
    header = block.open(scratch[..size]) else continue
    if header.recording != recording { continue }
    last_good_slot = slot
    starts = catalog.starts_in(scratch[..size]) else continue
    return End { recording, entries: header.confirmed, starts, last_good_slot: slot - 2 }
  }

  none
}

fn beginning(edit scratch: [u8]) -> End {
  current = label.find(edit scratch) else fail TapeError.no_recording
  End.of_empty(current.recording)
}

// Reads as far as the next entries, and returns the size of their block, if there is one.
fn End.read_on(edit self, edit scratch: [u8]) -> Size? {
  claim if (old self).has_read_all() { @has_read_all() }
  claim if succeeds and result is some(size) {
    size <= scratch.size
      and size >= block.header_size
      and @found == old @found + block.entries_of(scratch[..size])
      and readings_among(@found)
        == readings_among(old @found) + readings_among(block.entries_of(scratch[..size]))
  } else {
    @found == old @found
  }

  claim every slots: Slots {
    if drive_holds(slots) and (old self).is_part_of(slots) {
      if fails {
        fails DriveError or not is_readable(slots)
      } else if result is none {
        @is_end_of(slots) and @is_part_of(slots) and @taken(slots) == (old self).taken(slots)
      } else {
        @is_part_of(slots)
          and @taken(slots) == (old self).taken(slots) + block.entries_of(scratch[..result else 0])
      }
    }
  }

  for slot in @last_good_slot + 1..Drive.specs().slots {
    invariant every slots: Slots {
      if drive_holds(slots) and (old self).is_part_of(slots) {
        @is_part_of(slots)
          and tape.contents_before(slots, @recording, slot) == @so_far(slots)
          and @taken(slots) == (old self).taken(slots)
      }
    }

    prove every slots: Slots {
      if slot < slots.size and tape.contents_before(slots, @recording, slot + 1).is_damaged {
        tape.contents_before(slots, @recording, slots.size).is_damaged
      }
    }

    if slot > @last_good_slot + max_gap { break }
    size = Drive.read(slot, edit scratch)
    proof entry.joined(@found, block.entries_of(scratch[..size]))
    if @take_in(slot, scratch[..size]) { return size }
  }

  none
}

// Moves the end on past what a slot holds, and returns whether that has the next entries.
fn End.take_in(edit self, slot: Size, bytes: [u8]) -> Bool {
  proved require slot >= first_data_slot

  // A block only counts if it's intact, is from this recording, and starts at the next entry.
  claim if succeeds and result {
    block.has_checksum(bytes)
      and bytes.load_le32(8) == @recording
      and bytes.load_le64(16) == old @entries
      and @entries == old @entries + bytes.load_le32(12)
      and @found == old @found + block.entries_of(bytes)
      and @last_good_slot == slot
  } else {
    @entries == old @entries and @found == old @found and @starts.size == old @starts.size
  }

  // And every such block does count, unless it shows that the recording is damaged.
  claim every so_far: Contents {
    if (old self).agrees_with(so_far) {
      expected = so_far.with_slot(old @recording, slot, bytes)
      if fails {
        expected.is_damaged
      } else {
        @agrees_with(expected)
          and expected.entries == so_far.entries + if result { block.entries_of(bytes) } else { [] }
      }
    }
  }

  claim if (old self).has_read_all() { @has_read_all() }
  claim @last_good_slot == old @last_good_slot or @last_good_slot == slot
  claim @recording == old @recording

  Summary { header, run_starts } = block.summarize(bytes) else return false
  match judge(header, @recording, @entries) {
    :next => {
      proof entry.joined(@found, block.entries_of(bytes))
      prove every so_far: Contents {
        if @agrees_with(so_far) {
          marks_among(so_far.entries + block.entries_of(bytes), 0)
            == marks_of(@starts) + marks_among(block.entries_of(bytes), @entries - @starts.size)
        }
      } by {
        entry.joined_marks(so_far.entries, block.entries_of(bytes), 0)
      }

      if run_starts > 0 { add_starts(edit @starts, @readings(), bytes) }
      @entries += header.count
      @found = proof_only(@found + block.entries_of(bytes))
      @last_good_slot = slot
      return true
    }
    :skip => @last_good_slot = slot
    :leftover => {}
    :after_a_hole => fail TapeError.missing(@readings())
    :too_new => fail TapeError.label_missing
  }

  false
}

// Adds the runs that start in a block, whose first reading would have this number.
fn add_starts(edit starts: List<Start>, first_reading: Size, bytes: [u8]) {
  require bytes.size >= block.header_size

  spec expected = marks_of(old starts) + marks_among(block.entries_of(bytes), first_reading)
  claim marks_of(starts) == expected

  var rest = bytes[block.header_size..], reading = first_reading
  while block.split_entry(rest) is some(first) {
    invariant marks_of(starts) + marks_among(block.split(rest), reading) == expected

    proof entry.joined_marks(
      [Entry { kind: first.kind, bytes: first.bytes }],
      block.split(first.rest),
      reading,
    )
    if first.kind is :reading { reading += 1 } else { starts.push(Start(reading, first.bytes)) }
    rest = first.rest
  }
}

pub spec fn End.has_read_all(self) -> Bool {
  @entries == @found.size and @starts.size == run_count(@found)
}

// Whether this is the tape that's being read, and each catalog that was found on it said just what
// reading up to there would have. That a recorder writes no other kind is only tested.
pub spec fn is_read_with_true_catalogs(slots: [[u8]]) -> Bool {
  drive_holds(slots) and every find_catalog(_, _, _) returned found {
    found is not some(end) or end.is_part_of(slots)
  }
}

// Whether this is where the tape's current recording ends.
pub spec fn End.is_end_of(self, slots: [[u8]]) -> Bool {
  @recording == current_recording(slots) and @agrees_with(contents(slots))
}

// Whether this is how the current recording stands after one of its blocks.
pub spec fn End.is_part_of(self, slots: [[u8]]) -> Bool {
  @recording == current_recording(slots)
    and @agrees_with(@so_far(slots))
    and @taken(slots).is_prefix_of(contents(slots).entries)
}

pub spec fn End.so_far(self, slots: [[u8]]) -> Contents {
  tape.contents_before(slots, @recording, @last_good_slot + 1)
}

pub spec fn End.taken(self, slots: [[u8]]) -> [Entry] { @so_far(slots).entries }

spec fn End.agrees_with(self, read: Contents) -> Bool {
  not read.is_damaged
    and @last_good_slot == read.last_good_slot
    and @entries == read.entries.size
    and marks_of(@starts) == marks_among(read.entries, 0)
}
