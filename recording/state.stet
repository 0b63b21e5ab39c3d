// What a recorder holds, and what's true of it between calls.

part of streamtape

// Readings are numbered from 0, in the order that they're accepted.
pub unique type Recorder {
  options: Options,
  specs: Specs,
  reservation: Reservation,
  recording: u32,
  buffer: Buffer,

  // The start of each run so far, and then room for the rest.
  starts: List<Start>,
  echo: List<u8>,

  // Where a catalog is made.
  page: List<u8>,
  now: Duration,
  speed: Speed = 0,
  recent_writes: RecentWrites = RecentWrites(),
  padding: Padding,
  haste: Haste,
  head_start: HeadStart = HeadStart(),
  next_slot: Size,
  last_good_slot: Size,

  // The furthest entry that any checked block went up to. A reader may have got that far even if
  // the check failed, since that could have been a false alarm.
  reach: Size,

  // The block under the write head, and the one before it, which is about to pass the read head.
  writing: Header? = none,
  unchecked: Header? = none,

  // The oldest block has failed its check. It then gets every slot until it passes, or else flaws
  // that come at regular intervals could hit it each time.
  is_retrying: Bool = false,
  has_failed: Bool = false,
  pub readonly failed_checks: Int = 0,
  journal: Journal,
}
  // Each block that it has sent holds its entries, under their own numbers.
  claim @journal.is_true_to(@buffer.entries) and @journal.found.size <= @buffer.released
  claim every bytes in @journal.sent { @buffer.is_boundary(journal.entry_after(bytes)) }

  // Its buffer is the one that was asked for.
  claim @buffer.capacity() == @options.buffer_blocks and @buffer.block_size == @specs.block_size

  // It's where its journal says that it is.
  claim @recording == @journal.recording and @recording == @buffer.recording
  claim @next_slot == @journal.next_slot()
  claim @journal.latest()
    == Progress { confirmed: @buffer.released, last_good_slot: @last_good_slot }

  // The headers that it will check against are those of the blocks that it sent last.
  claim @journal.sent.size
    == @journal.echoes.size + Int(@unchecked is not none) + Int(@writing is not none)

  claim if @writing is some(header) {
    block.has_header(@journal.sent[@journal.sent.size - 1], header)
  }
  claim if @unchecked is some(header) {
    block.has_header(@journal.sent[@journal.echoes.size], header)
  }

  // Its journal has just the blocks that it gave the drive, and those went in consecutive slots.
  claim every method except [take_slot] {
    @next_slot == old @next_slot + Drive.begin_write.calls.size
      and (every Drive.begin_write(_, slot, _, bytes) returned _ {
        @journal.has_write(slot, bytes)
      })
      and every Drive.begin_write(_, slot, _, bytes) failed _ { @journal.has_write(slot, bytes) }
  }

  claim every method except [take_slot] {
    before Drive.begin_write(_, slot, _, _) {
      slot == old @next_slot + Drive.begin_write.calls.size
    }
  }

  // It gives a drive no reservation but its own, and confirms nothing unless the drive has accepted
  // that in the same call.
  claim every method { @reservation == old @reservation }
  claim every method {
    before Drive.begin_write(given, _, _, _) { given == old @reservation }
  }
  claim every method {
    before Drive.wait(given, _, _) { given == old @reservation }
  }
  claim every pub method {
    Drive.wait returned _
      or (@confirmed() == (old self).confirmed() and @safe_runs() == (old self).safe_runs())
  }

  // Only `append` and `begin_run` add an entry, and only `cancel_run` drops one. What's confirmed
  // stays confirmed, and its past never changes.
  claim every method except [append, begin_run, cancel_run] { @entries() == (old self).entries() }
  claim every method {
    @confirmed() >= (old self).confirmed()
      and @safe_runs() >= (old self).safe_runs()
      and @journal.continues(old @journal)
  }

  // Only a write, which takes a slot, can make it too late to cancel a run.
  claim every method {
    @next_slot > old @next_slot or @sent_runs() == (old self).sent_runs()
  }

  // Its room for runs is fixed, as its buffer is.
  claim every method { @starts.size == old @starts.size }

// Every reading of the recording so far: those that it was resumed with, and those accepted since,
// apart from any that were canceled.
pub spec fn Recorder.readings(self) -> [[u8]] { readings_among(@buffer.entries) }

// Those readings, with the start of each run in its place among them.
spec fn Recorder.entries(self) -> [Entry] { @buffer.entries }

// How many runs it's too late to cancel. They're always the earliest ones.
spec fn Recorder.sent_runs(self) -> Int { @buffer.sealed_runs() }

// Whether it was started or resumed on this tape, and the tape was sound.
pub spec fn Recorder.began_on(self, slots: [[u8]]) -> Bool { @journal.starts_on(slots) }

// Whether its writes so far could have turned one tape into the other.
pub spec fn Recorder.could_leave(self, before: [[u8]], after: [[u8]]) -> Bool {
  @journal.could_leave(before, after)
}

// At every moment, the tape holds the first of its readings, up to at least the last confirmed one.
pub proof fn Recorder.keeps_its_promise(self, before: [[u8]], after: [[u8]]) {
  require @began_on(before), @could_leave(before, after)

  about @could_leave(before, after)

  claim is_sound(after) and is_readable(after)
  claim contents(after).readings().is_prefix_of(@readings())
  claim contents(after).readings().size >= @confirmed()

  // Its runs start in the same places under the same names, up to at least the last safe one.
  claim contents(after).entries.is_prefix_of(@entries())
  claim run_count(contents(after).entries) >= @safe_runs()

  // So no reading is in any run but the one that it was accepted in.
  claim every run: Int {
    readings_in_run(contents(after).entries, run).is_prefix_of(readings_in_run(@entries(), run))
  } by {
    entry.run_going_on(contents(after).entries, @entries(), run)
  }

  @journal.reads_back(@buffer.entries, before, after)
  entry.going_on(contents(after).entries, @entries())
  entry.going_on(@entries()[..@buffer.released], contents(after).entries)
}

// Writing goes on after the last good slot, and not after the last block of data. A block that a
// reader would skip may lie between them, and if a write there were dropped, it could pass for new.
fn Recorder.after(end: End, reservation: Reservation, options: Options) -> Recorder {
  proved require end.has_read_all()

  specs = Drive.specs()
  progress = Progress { confirmed: end.entries, last_good_slot: end.last_good_slot }
  var starts = copy end.starts
  starts.grow_to(max_runs, Start {})
  Recorder {
    options,
    specs,
    reservation,
    recording: end.recording,
    buffer: Buffer(
      specs.block_size, options.buffer_blocks, end.recording, end.entries, end.found,
      end.starts.size,
    ),
    starts,
    echo: room_for_a_block(),
    page: room_for_a_block(),
    now: Drive.now(),
    padding: Padding(specs.block_size, options.padding_slots),
    haste: Haste(specs.block_size),
    next_slot: end.last_good_slot + 1,
    last_good_slot: end.last_good_slot,
    reach: end.entries,
    journal: Journal(end.recording, progress, end.found),
  }
}

fn room_for_a_block() -> List<u8> { List.filled(Drive.specs().block_size, u8(0)) }
