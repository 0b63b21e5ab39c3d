// Records readings on a streaming tape drive, and reads them back.
//
// Everything here uses the Drive port, so call it inside `with Drive = …`. simulator.stet has a
// drive.

pub module

import ./drive { Drive, Reservation, Specs, Speed }
import ./format/block { Header, header_size }
import ./format/bulk
import ./format/catalog
import ./format/entry { Entry, max_name_size, readings_among, readings_in_run, run_count }
import ./format/label
import ./format/layout { max_gap }
import ./format/runs { Start, max_runs }
import ./format/scan { End, is_being_read }
import ./format/tape { Slots, contents, drive_could_leave, drive_holds, is_readable, is_sound }
import ./recording/buffer { Buffer }
import ./recording/head_start { HeadStart }
import ./recording/journal { Journal, Progress }
import ./recording/policy { Haste, Padding, Situation }

pub type Capacity = buffer.Capacity
pub type Refusal = buffer.Refusal
pub type Run = runs.Run
pub type RunStart = runs.RunStart
pub type TapeError = layout.TapeError

// Why a run wasn't begun, if it wasn't for a full buffer.
pub type RunRefusal = empty_name | name_too_long(limit: Size) | too_many_runs(limit: Size)

RunRefusal is Shown {
  fn text(self) -> Text {
    match self {
      :empty_name => "a run's name can't be empty"
      :name_too_long(limit) => "a run's name can't be longer than {limit} bytes"
      :too_many_runs(limit) => "a recording can't have more than {limit} runs"
    }
  }
}

// Why the current run wasn't canceled.
pub type CancelRefusal = no_run | too_late

CancelRefusal is Shown {
  fn text(self) -> Text {
    match self {
      :no_run => "there's no run to cancel"
      :too_late => "it's too late to cancel the run, since its start has gone to the drive"
    }
  }
}

pub data NoSuchRun { number: Int }

NoSuchRun is Shown {
  fn text(self) -> Text { "there's no run {@number} on the tape" }
}

// The recorder failed earlier, and takes nothing more.
pub data Stopped {}

Stopped is Shown {
  fn text(self) -> Text { "the recorder has stopped after a failure" }
}

pub data Options {
  // The size of the buffer, in the drive's blocks.
  buffer_blocks: Capacity = 512,

  // A stopped tape is started once a reading or a run has waited this long, however empty the
  // buffer is. The wait begins at the next call of `run_until`. However short it is, a trickle lets
  // the tape stop again each time.
  max_wait: Duration = 10s,

  // The longest lull, in slots, that's padded to keep the tape moving. Padding has to be earned by
  // data, so a trickle of readings can't run through the tape.
  padding_slots: u32 = 32,
}

// Readings are numbered from 0, in the order that they're accepted.
pub unique type Recorder {
  options: Options,
  specs: Specs,
  reservation: Reservation,
  recording: u32,
  buffer: Buffer,

  // The start of each run so far, and then room for the rest.
  starts: List<Start>,
  echo: List<u8>,

  // Where a catalog is made.
  page: List<u8>,
  now: Duration,
  speed: Speed = 0,
  padding: Padding,
  haste: Haste,
  next_slot: Size,
  last_good_slot: Size,

  // The furthest entry that any checked block went up to. A reader may have got that far even if
  // the check failed, since that could have been a false alarm.
  reach: Size,

  // Where a canceled run began. A moving tape hurries what came before, and doesn't slow down for
  // the room that the run has freed, since a change of speed takes time.
  owed: Size = 0,
  head_start: HeadStart = HeadStart(),

  // The block under the write head, and the one before it, which is about to pass the read head.
  writing: Header? = none,
  unchecked: Header? = none,

  // The oldest block has failed its check. It then gets every slot until it passes, or else flaws
  // that come at regular intervals could hit it each time.
  is_retrying: Bool = false,
  has_failed: Bool = false,
  pub readonly failed_checks: Int = 0,
  journal: Journal,
}
  // Each block that it has sent holds its entries, under their own numbers.
  claim @journal.is_true_to(@buffer.entries) and @journal.found.size <= @buffer.released
  claim every bytes in @journal.sent { @buffer.is_boundary(journal.end_of(bytes)) }

  // Its buffer is the one that was asked for.
  claim @buffer.capacity() == @options.buffer_blocks and @buffer.block_size == @specs.block_size

  // It's where its journal says that it is.
  claim @recording == @journal.recording and @recording == @buffer.recording
  claim @next_slot == @journal.next_slot()
  claim @journal.latest()
    == Progress { confirmed: @buffer.released, last_good_slot: @last_good_slot }

  // The headers that it will check against are those of the blocks that it sent last.
  claim @journal.sent.size
    == @journal.echoes.size + Int(@unchecked is not none) + Int(@writing is not none)

  claim if @writing is some(header) {
    block.has_header(@journal.sent[@journal.sent.size - 1], header)
  }
  claim if @unchecked is some(header) {
    block.has_header(@journal.sent[@journal.echoes.size], header)
  }

  // Its journal has just the blocks that it gave the drive, and those went in consecutive slots.
  claim every method except [take_slot] {
    @next_slot == old @next_slot + Drive.begin_write.calls.size
      and (every Drive.begin_write(_, slot, _, bytes) returned _ {
        @journal.has_write(slot, bytes)
      })
      and every Drive.begin_write(_, slot, _, bytes) failed _ { @journal.has_write(slot, bytes) }
  }

  claim every method except [take_slot] {
    before Drive.begin_write(_, slot, _, _) {
      slot == old @next_slot + Drive.begin_write.calls.size
    }
  }

  // It gives a drive no reservation but its own, and confirms nothing unless the drive has accepted
  // that in the same call.
  claim every method { @reservation == old @reservation }
  claim every method {
    before Drive.begin_write(given, _, _, _) { given == old @reservation }
  }
  claim every method {
    before Drive.wait(given, _, _) { given == old @reservation }
  }
  claim every pub method {
    Drive.wait returned _
      or (@confirmed() == (old self).confirmed() and @safe_runs() == (old self).safe_runs())
  }

  // Only `append` and `begin_run` add an entry, and only `cancel_run` drops one. What's confirmed
  // stays confirmed, and its past never changes.
  claim every method except [append, begin_run, cancel_run] { @entries() == (old self).entries() }
  claim every method {
    @confirmed() >= (old self).confirmed()
      and @safe_runs() >= (old self).safe_runs()
      and @journal.continues(old @journal)
  }

  // Only a write, which takes a slot, can make it too late to cancel a run.
  claim every method {
    @next_slot > old @next_slot or @sent_runs() == (old self).sent_runs()
  }

  // Its room for runs is fixed, as its buffer is.
  claim every method { @starts.size == old @starts.size }

// Every reading of the recording so far: those that it was resumed with, and those accepted since,
// apart from any that were canceled.
pub spec fn Recorder.readings(self) -> [[u8]] { readings_among(@buffer.entries) }

// Those readings, with the start of each run in its place among them.
spec fn Recorder.entries(self) -> [Entry] { @buffer.entries }

// How many runs it's too late to cancel. They're always the earliest ones.
spec fn Recorder.sent_runs(self) -> Int { @buffer.sealed_runs() }

// Whether it was started or resumed on this tape, and the tape was sound.
pub spec fn Recorder.began_on(self, slots: [[u8]]) -> Bool { @journal.starts_on(slots) }

// Whether its writes so far could have turned one tape into the other.
pub spec fn Recorder.could_leave(self, before: [[u8]], after: [[u8]]) -> Bool {
  @journal.could_leave(before, after)
}

// At every moment, the tape holds the first of its readings, up to at least the last confirmed one.
pub proof fn Recorder.keeps_its_promise(self, before: [[u8]], after: [[u8]]) {
  require @began_on(before), @could_leave(before, after)

  about @could_leave(before, after)

  claim is_sound(after) and is_readable(after)
  claim contents(after).readings().is_prefix_of(@readings())
  claim contents(after).readings().size >= @confirmed()

  // Its runs start in the same places under the same names, up to at least the last safe one.
  claim contents(after).entries.is_prefix_of(@entries())
  claim run_count(contents(after).entries) >= @safe_runs()

  // So no reading is in any run but the one that it was accepted in.
  claim every run: Int {
    readings_in_run(contents(after).entries, run).is_prefix_of(readings_in_run(@entries(), run))
  } by {
    entry.run_going_on(contents(after).entries, @entries(), run)
  }

  @journal.reads_back(@buffer.entries, before, after)
  entry.going_on(contents(after).entries, @entries())
  entry.going_on(@entries()[..@buffer.released], contents(after).entries)
}

// Starts a new recording, in place of any that the tape has.
pub fn Recorder.start(options: Options = Options {}) -> Recorder
    fails drive.DriveError | layout.TapeError uses drive.Drive {
  claim if succeeds { result.readings().is_empty() and result.entries().is_empty() }

  // It begins on the tape that it leaves. If it fails, that has the old recording whole, or the new
  // one empty.
  claim every before: Slots, after: Slots {
    if drive_holds(before) and drive_could_leave(before, after) {
      if succeeds {
        not tape.has_newest_label(before) or result.began_on(after)
      } else {
        not is_sound(before) or tape.is_as_it_was(before, after) or tape.is_fresh(after)
      }
    }
  }

  reservation = Drive.reserve()
  var scratch = room_for_a_block()
  recording = label.write_next(reservation, edit scratch)
  Recorder.after(End.of_empty(recording), reservation, options)
}

// Finds the end of the tape's recording, and carries on from there. `confirmed` then says how many
// readings the tape holds, which may be more than were confirmed before a power cut.
pub fn Recorder.resume(options: Options = Options {}) -> Recorder
    fails drive.DriveError | layout.TapeError uses drive.Drive {
  claim every slots: Slots {
    if succeeds and drive_holds(slots) {
      is_readable(slots)
        and result.readings() == contents(slots).readings()
        and result.confirmed() == result.readings().size
        and result.entries() == contents(slots).entries
        and result.safe_runs() == run_count(result.entries())
        and (result.began_on(slots) or not is_sound(slots))
    }
  }

  claim every slots: Slots {
    if fails TapeError and drive_holds(slots) { not is_readable(slots) }
  }

  claim never uses Drive.begin_write

  reservation = Drive.reserve()
  var scratch = room_for_a_block()
  Recorder.after(scan.to_end(edit scratch), reservation, options)
}

// Writing goes on after the last good slot, and not after the last block of data. A block that a
// reader would skip may lie between them, and if a write there were dropped, it could pass for new.
fn Recorder.after(end: End, reservation: Reservation, options: Options) -> Recorder {
  proved require end.has_read_all()

  specs = Drive.specs()
  progress = Progress { confirmed: end.entries, last_good_slot: end.last_good_slot }
  var starts = copy end.starts
  starts.grow_to(max_runs, Start {})
  Recorder {
    options,
    specs,
    reservation,
    recording: end.recording,
    buffer: Buffer(
      specs.block_size, options.buffer_blocks, end.recording, end.entries, end.found,
      end.starts.size,
    ),
    starts,
    echo: room_for_a_block(),
    page: room_for_a_block(),
    now: Drive.now(),
    padding: Padding(specs.block_size, options.padding_slots),
    haste: Haste(specs.block_size),
    next_slot: end.last_good_slot + 1,
    last_good_slot: end.last_good_slot,
    reach: end.entries,
    journal: Journal(end.recording, progress, end.found),
  }
}

// How many readings have been accepted and not canceled, which is also the number that the next one
// will get.
pub fn Recorder.accepted(self) -> Size {
  claim result == @readings().size

  @buffer.accepted - @buffer.accepted_runs
}

// How many readings are safely on the tape. They're always the earliest ones.
pub fn Recorder.confirmed(self) -> Size { @buffer.released - @buffer.released_runs }

// How many runs are safely on the tape, which is also the number of the last safe one.
pub fn Recorder.safe_runs(self) -> Size { @buffer.released_runs }

// The run that the next reading will join.
pub fn Recorder.current_run(self) -> RunStart { runs.start_of(@buffer.accepted_runs, @starts) }

// The runs that were begun but aren't safe, in order. This still works after a failure.
pub fn Recorder.unsafe_runs(self) -> List<RunStart> {
  first = @safe_runs() + 1
  List.filled_by(@buffer.accepted_runs - @safe_runs(), i => runs.start_of(first + i, @starts))
}

// How many of the buffer's blocks are in use.
pub fn Recorder.buffered_blocks(self) -> Size { @buffer.blocks }

// Copies a reading into the buffer. It never waits: with no room, it fails with `:buffer_full`.
pub fn Recorder.append(edit self, reading: [u8]) fails Refusal | Stopped {
  claim @accepted() == (old self).accepted() + Int(succeeds)
  claim @confirmed() == (old self).confirmed()
  claim @entries()
    == (old self).entries() + if succeeds { [Entry { kind: :reading, bytes: reading }] } else { [] }
  claim @readings()
    == if succeeds { (old self).readings() + [reading] } else { (old self).readings() }

  // It takes any reading that fits in a block, unless it has stopped or all its blocks are in use.
  claim succeeds
    or old @has_failed
    or @buffered_blocks() == @options.buffer_blocks
    or header_size + block.entry_overhead + reading.size > @specs.block_size

  if @has_failed { fail Stopped {} }
  @buffer.append(reading)
}

// Begins a run, which the readings accepted from now on will join, and returns its number. Like
// `append`, it never waits, and with no room it fails with `:buffer_full`.
pub fn Recorder.begin_run(edit self, name: Str) -> Size fails RunRefusal | Refusal | Stopped {
  claim never allocates
  claim if fails { identical(self, old self) }
  claim if succeeds {
    @entries() == (old self).entries() + [Entry { kind: :run_start, bytes: name.bytes }]
      and result == run_count(@entries())
      and result > @sent_runs()
      and 1 <= name.size <= 64
  }

  // It takes any name of 1 to 64 bytes that fits in a block, unless it has stopped, all its blocks
  // are in use or the recording has all the runs that it can.
  claim succeeds
    or old @has_failed
    or @buffered_blocks() == @options.buffer_blocks
    or not (1 <= name.size <= min(64, @specs.block_size - 36))
    or run_count(@entries()) >= 800

  if @has_failed { fail Stopped {} }
  longest = min(max_name_size, @buffer.largest_reading())
  if name.is_empty() { fail RunRefusal.empty_name }
  if name.size > longest { fail RunRefusal.name_too_long(longest) }
  if @buffer.accepted_runs >= max_runs { fail RunRefusal.too_many_runs(max_runs) }

  @buffer.append(name.bytes, :run_start)
  @starts[@buffer.accepted_runs - 1] = Start(@accepted(), name.bytes)
  @buffer.accepted_runs
}

// Drops the current run and its readings, and returns how many readings that was. The run before is
// then current again. It never waits, and it's too late once the run's start has gone to the drive.
pub fn Recorder.cancel_run(edit self) -> Size fails CancelRefusal | Stopped {
  claim never allocates
  claim if fails { identical(self, old self) }

  // It drops the latest run's start and all that follows, and nothing else.
  spec were = (old self).entries()
  claim if succeeds {
    @entries().is_prefix_of(were)
      and were.get(@entries().size)?.kind == :run_start
      and run_count(@entries()) == run_count(were) - 1
      and result == readings_in_run(were, run_count(were)).size
      and @accepted() == (old self).accepted() - result
      and (old self).readings() == @readings() + readings_in_run(were, run_count(were))
  }

  // What's left has waited since the same time, and the drive is given nothing.
  claim @buffered_blocks() == 0 or @buffer.waiting_since() == (old @buffer).waiting_since()
  claim never uses Drive

  claim if succeeds { run_count(were) > (old self).safe_runs() }
  claim if old @has_failed {
    fails Stopped
  } else if run_count(were) == 0 {
    fails :no_run
  } else if run_count(were) == (old self).sent_runs() {
    fails :too_late
  } else {
    succeeds
  }

  if @has_failed { fail Stopped {} }
  if @buffer.accepted_runs == 0 { fail CancelRefusal.no_run }
  if @buffer.sealed_runs() == @buffer.accepted_runs { fail CancelRefusal.too_late }

  accepted = @accepted()
  @buffer.drop_latest_run()
  proof entry.last_run(were, @buffer.accepted)
  @head_start.note_cancel(@buffer)
  @owed = @buffer.accepted
  accepted - @accepted()
}

// Feeds the drive until its clock reaches the deadline. Call it whenever there's nothing to append.
pub fn Recorder.run_until(edit self, deadline: Duration)
    fails Stopped | drive.DriveError | layout.TapeError uses drive.Drive {
  // It only succeeds, or blames the tape, on a drive that has accepted its reservation.
  claim Drive.wait returned _ or (fails and not fails TapeError)

  // `append` and `begin_run` can't ask the drive for the time, and any that was noted before them
  // may be long past. So what they've added waits from now.
  if @buffer.has_new_blocks() { @buffer.begin_waits(Drive.now()) }

  // A caller may come here after every reading, and then one step is nearly always enough.
  @step(deadline, is_flushing: false)
  if @now < deadline { @run_on(deadline) }
}

fn Recorder.run_on(edit self, deadline: Duration) {
  while @now < deadline { @step(deadline, is_flushing: false) }
}

// Feeds the drive until every reading that was accepted is confirmed, and every run is safe.
pub fn Recorder.flush(edit self) fails Stopped | drive.DriveError | layout.TapeError
    uses drive.Drive {
  claim if succeeds { @confirmed() == (old self).accepted() }
  claim if succeeds { @safe_runs() == run_count(@entries()) }
  claim Drive.wait returned _ or not fails TapeError

  while @buffer.blocks > 0 { @step(drive.no_deadline, is_flushing: true) }
}

// Calls visit with each reading that's accepted but not confirmed, in order. This still works after
// a failure, so that they can go on another tape. The first few may read back from this one too.
pub fn Recorder.each_unconfirmed<E>(self, visit: fn([u8]) fails E) fails E {
  claim before block.hand_over(reading, _) {
    @readings().get(@confirmed() + block.hand_over.calls.size) == reading
  }

  claim if succeeds { block.hand_over.calls.size == @accepted() - @confirmed() }

  for index in 0..@buffer.blocks {
    invariant @confirmed() + block.hand_over.calls.size
      == readings_among(@entries()[..@buffer.sequence_at(index)]).size

    proof {
      (start, end) = (@buffer.sequence_at(index), @buffer.sequence_at(index + 1))
      prove block.entries_of(@buffer.bytes_of(index)) == @entries()[start..end]
      entry.joined(@entries()[..start], @entries()[start..end])
      entry.going_on(@entries()[..end], @entries())
    }

    block.each_reading(@buffer.block(index), visit)
  }
}

// Calls visit with each reading of the tape's current recording, in order, and returns their count.
pub fn read_back<E>(visit: fn([u8]) fails E) -> Size fails E | drive.DriveError | layout.TapeError
    uses drive.Drive {
  // Each reading that's visited is the next one that the tape holds, and none is left out.
  claim before block.hand_over(reading, _) {
    every slots: Slots {
      if drive_holds(slots) {
        contents(slots).readings().get(block.hand_over.calls.size) == reading
      }
    }
  }

  claim if succeeds { block.hand_over.calls.size == result }
  claim every slots: Slots {
    if succeeds and drive_holds(slots) {
      is_readable(slots) and result == contents(slots).readings().size
    }
  }

  // The tape is only blamed if it has no label, or its recording is damaged.
  claim every slots: Slots {
    if fails TapeError and drive_holds(slots) { not is_readable(slots) }
  }

  claim never uses Drive.begin_write except [visit]

  var scratch = room_for_a_block()
  scan.each_reading(edit scratch, visit).readings()
}

// Lists the runs of the tape's current recording, in order. Run 0 is only there if it has readings.
pub fn list_runs() -> List<Run> fails drive.DriveError | layout.TapeError uses drive.Drive {
  claim every slots: Slots {
    if succeeds and is_being_read(slots) {
      entries = contents(slots).entries
      runs.lists_first(result, run_count(entries) + 1, entries)
    }
  }

  claim every slots: Slots {
    if fails TapeError and is_being_read(slots) { not is_readable(slots) }
  }

  claim never uses Drive.begin_write

  var scratch = room_for_a_block()
  end = scan.through_run(Int.max_value(), edit scratch, _ => {})

  runs.list(end.starts, end.readings())
}

// Calls visit with each reading of one run, in order, and returns their count.
pub fn read_run<E>(number: Int, visit: fn([u8]) fails E) -> Size
    fails E | NoSuchRun | drive.DriveError | layout.TapeError uses drive.Drive {
  // Each reading that's visited is the run's next one, and none is left out.
  claim before block.hand_over(reading, _) {
    every slots: Slots {
      if is_being_read(slots) {
        readings_in_run(contents(slots).entries, number).get(block.hand_over.calls.size) == reading
      }
    }
  }

  claim every slots: Slots {
    if succeeds and is_being_read(slots) {
      runs.has_run(contents(slots).entries, number)
        and result == readings_in_run(contents(slots).entries, number).size
        and result == block.hand_over.calls.size
    }
  }

  claim every slots: Slots {
    if is_being_read(slots) {
      (not fails NoSuchRun or not runs.has_run(contents(slots).entries, number))
        and (not fails TapeError or not is_readable(slots))
    }
  }

  claim never uses Drive.begin_write except [visit]

  var scratch = room_for_a_block()
  end = scan.through_run(number, edit scratch, visit)
  prove every slots: Slots {
    if is_being_read(slots) {
      (taken, all) = (end.taken(slots), contents(slots).entries)
      runs.are_those_of(end.starts, end.entries - end.starts.size, end.so_far(slots))
        and readings_in_run(taken, number) == readings_in_run(all, number)
        and runs.has_run(taken, number) == runs.has_run(all, number)
    }
  } by {
    entry.going_on(end.taken(slots), contents(slots).entries)
    entry.run_going_on(end.taken(slots), contents(slots).entries, number)
  }

  run = runs.find(number, end.starts, end.readings()) else fail NoSuchRun { number }
  run.count
}

fn room_for_a_block() -> List<u8> { List.filled(Drive.specs().block_size, u8(0)) }

// Gives the drive a block if it should have one, and waits for the next thing to happen.
inline fn Recorder.step(edit self, deadline: Duration, is_flushing: Bool) {
  // An echo is only noted if the drive has just given it, and then for the slot before the last.
  claim @journal.echoes == old @journal.echoes or {
    @journal.echoes.size == @journal.sent.size - 1
      and any Drive.wait(_, _, echo) returned some(size) {
        size <= echo.size and @journal.echoes == old @journal.echoes + [echo[..size]]
      }
  }

  if @has_failed { fail Stopped {} }
  @has_failed = true  // This stays set if anything below fails.

  wake_time = if @writing is none { @begin_slot(deadline, is_flushing) } else { deadline }
  if Drive.wait(@reservation, wake_time, edit @echo) is some(size) { @end_slot(size) }
  @now = Drive.now()
  @has_failed = false
}

// Gives an idle drive a block if it should have one, and returns how long it can then be left.
fn Recorder.begin_slot(edit self, deadline: Duration, is_flushing: Bool) -> Duration {
  proved require @writing is none

  claim @journal.echoes == old @journal.echoes

  // It never asks for a wait that's over already, unless the caller's is, so it can't spin.
  claim if succeeds { result > @now or result == deadline }

  @now = Drive.now()
  is_streaming = Drive.is_streaming_at(@next_slot)
  if not is_streaming {
    @head_start.note_stop(@buffer)
    @owed = min(@owed, @head_start.end)
  }

  @haste.renew_if_stopped(is_streaming, @now)
  due_time = @due_time(is_streaming)
  @feed_drive(is_streaming, is_due: is_flushing or (@now >= due_time and @haste.is_allowed()))
  if @writing is none { min(deadline, policy.wake_time(@now, due_time)) } else { deadline }
}

fn Recorder.end_slot(edit self, echo_size: Size) {
  proved require echo_size <= @echo.size

  claim @journal.echoes.size == @journal.sent.size - 1
  claim @journal.echoes
    == old @journal.echoes + if old @unchecked is none { [] } else { [(old @echo)[..echo_size]] }

  if @writing is none { panic("the drive ended a write that wasn't begun") }
  if @unchecked is some(written) { @check(written, echo_size) }
  @unchecked = @writing.take()
  @haste.end_write(Drive.now())
}

fn Recorder.due_time(self, is_streaming: Bool) -> Duration {
  since = @buffer.waiting_since() else return drive.no_deadline
  own = since + @options.max_wait
  if is_streaming { return own }
  min(own, @head_start.due_time(@buffer, @options.max_wait, @now))
}

fn Recorder.feed_drive(edit self, is_streaming: Bool, is_due: Bool) {
  proved require @writing is none

  // It only writes the next slot, which is on the tape and near enough for a reader to find.
  claim before Drive.begin_write(_, slot, _, _) {
    slot == old @next_slot and slot < old @specs.slots and slot <= old @last_good_slot + max_gap
  }

  claim if succeeds { @next_slot == old @next_slot + Drive.begin_write.calls.size }

  situation = Situation {
    capacity: @buffer.capacity(),
    blocks: @buffer.blocks,
    closed_blocks: @buffer.closed_blocks,
    is_streaming,
    is_due,
    may_pad: @may_pad(),
    oldest_is_pending: not @is_retrying and @unchecked is some(written) and @is_oldest(written),
  }

  next = policy.next_step(situation)
  if next is :rest { return }
  if @obstacle() is some(error) {
    // If this is the wrong drive, that's the failure to report. A wait of no length finds out.
    _ = Drive.wait(@reservation, @now, edit @echo)
    fail error
  }

  @choose_speed(is_started_by_fill: not is_streaming and not is_due)
  @head_start.note_write(@buffer)
  if @is_catalog_due() {
    // It only puts the next step off by a slot. It spends no padding, so it can't stop the tape.
    @write_catalog()
  } else {
    @padding.spend_slot()
    @haste.spend_slot(@speed)
    if next is :write(index) { @write_block(index) } else { @write_filler() }
  }
}

fn Recorder.may_pad(self) -> Bool {
  sealed = @buffer.sealed()
  (@padding.is_allowed()
      or sealed < @head_start.committed
      or (sealed < @owed and @haste.is_allowed()))
    and @obstacle() is none
}

fn Recorder.write_block(edit self, index: Size) {
  proved require @may_write() and index < @buffer.blocks

  header = @buffer.seal(index)
  slot = @take_slot(header, proof_only(@buffer.bytes_of(index)))
  Drive.begin_write(@reservation, slot, @speed, @buffer.block(index))
}

fn Recorder.write_filler(edit self) {
  proved require @may_write()

  header = @empty_header()
  filler = block.empty(header)
  slot = @take_slot(header, proof_only(filler))
  Drive.begin_write(@reservation, slot, @speed, filler)
}

fn Recorder.write_catalog(edit self) {
  proved require @may_write()

  header = @empty_header()
  size = catalog.size_for(@safe_runs())
  catalog.make(edit @page[..size], header, @starts[..@safe_runs()])
  slot = @take_slot(header, proof_only(@page[..size]))
  Drive.begin_write(@reservation, slot, @speed, @page[..size])
}

spec fn Recorder.may_write(self) -> Bool {
  @writing is none and @next_slot <= @last_good_slot + max_gap
}

fn Recorder.empty_header(self) -> Header {
  Header { recording: @recording, sequence: @buffer.released, confirmed: @buffer.released }
}

// A catalog is left out if a recent flaw leaves any doubt of how far a reader has got, or if the
// drive's blocks are too small for it.
fn Recorder.is_catalog_due(self) -> Bool {
  @next_slot % catalog.interval == 0
    and @safe_runs() > 0
    and @last_good_slot == @next_slot - 2
    and @reach <= @buffer.released
    and catalog.size_for(@safe_runs()) <= @page.size
}

// Also notes whether runs that were canceled, or still may be, have made a difference to this
// write.
fn Recorder.choose_speed(edit self, is_started_by_fill: Bool) {
  claim identical(self, Recorder { ..old self, speed: @speed, head_start: @head_start })

  speed = @next_speed(@buffer.blocks, should_hold: @buffer.released < @owed)
  certain_blocks = @buffer.blocks_before(@start_of_run(@buffer.sealed_runs() + 1))
  is_early = is_started_by_fill
    and certain_blocks < @buffer.blocks
    and not policy.is_worth_a_start(certain_blocks - 1, @buffer.capacity())

  if is_early or speed != @next_speed(certain_blocks, should_hold: false) {
    latest = min(@start_of_run(@buffer.accepted_runs), @buffer.first_in_newest())
    @head_start.note_gain(max(@owed, latest))
  }

  @speed = speed
}

fn Recorder.next_speed(self, blocks: Size, should_hold: Bool) -> Speed {
  is_running_out = @padding.is_running_out()
  policy.next_speed(
    @speed,
    @specs.top_speed,
    blocks,
    @buffer.capacity(),
    is_running_out,
    should_hold,
  )
}

// The number of the entry that a run begins with, or of the next one if the run is yet to begin.
fn Recorder.start_of_run(self, number: Size) -> Size {
  if number == 0 { return 0 }
  if number > @buffer.accepted_runs { return @buffer.accepted }
  @starts[number - 1].first_reading + number - 1
}

// Gives the next slot to a block. This comes before the write, since one that fails may still land.
fn Recorder.take_slot(edit self, header: Header, bytes: ProofOnly<List<u8>>) -> Size {
  proved require @writing is none and block.has_header(bytes, header)
  proved require journal.is_fit_to_send(bytes, @recording, @next_slot, @journal.latest())
  proved require journal.is_stretch_of(bytes, @buffer.entries)
  proved require @buffer.is_boundary(journal.end_of(bytes))

  claim result == old @next_slot and @journal.sent == old @journal.sent + [bytes]

  slot = @next_slot
  @next_slot += 1
  @writing = header
  @journal.note_write(bytes)
  slot
}

// Why the next slot mustn't be written, if it mustn't.
fn Recorder.obstacle(self) -> TapeError? {
  if @next_slot >= @specs.slots { return :tape_full }
  if @next_slot > @last_good_slot + max_gap { return :bad_stretch(@last_good_slot + 1) }
  none
}

fn Recorder.is_oldest(self, header: Header) -> Bool {
  header.count > 0 and header.sequence == @buffer.released
}

// Compares the echo with what was written. A good block is only confirmed if it's the oldest, since
// a reader skips one that follows a bad block. That one stays in the buffer, and is written again.
fn Recorder.check(edit self, written: Header, echo_size: Size) {
  proved require @unchecked == written and @writing is not none

  // A block only leaves the buffer if the echo is intact, and has its entries byte for byte.
  claim @buffer.blocks == old @buffer.blocks or {
    seen = @echo[..echo_size]
    block.has_checksum(seen)
      and block.has_header(seen, written)
      and written.sequence == old @buffer.released
      and seen[header_size..] == (old @buffer).entries_in(0)
  }

  claim @buffer.blocks < old @buffer.blocks or @confirmed() == (old self).confirmed()
  claim @journal.echoes == old @journal.echoes + [@echo[..echo_size]] and @unchecked is none

  echo = @echo[..echo_size]
  is_oldest = @is_oldest(written)
  is_good = if is_oldest { @is_oldest_block(echo, written) } else { block.open(echo) == written }
  @unchecked = none
  @reach = max(@reach, written.sequence + written.count)
  if is_good { @last_good_slot = @next_slot - 2 } else { @failed_checks += 1 }
  if is_oldest { @is_retrying = not is_good }
  if is_oldest and is_good {
    @padding.earn(echo_size - header_size)
    @haste.earn(echo_size - header_size)
    @head_start.note_release(@buffer)
    @buffer.release_oldest()
  }

  progress = Progress { confirmed: @buffer.released, last_good_slot: @last_good_slot }
  @journal.note_check(proof_only(echo), progress)
}

// Whether the echo is of the buffer's oldest block, as it was written with this header.
fn Recorder.is_oldest_block(self, echo: [u8], written: Header) -> Bool {
  oldest = @buffer.block(0)

  // Unless the block has been sealed again for a repeat, the buffer still has just what was
  // written. An echo that's equal to that is intact, and needn't be decoded.
  if block.peek(oldest) == written { return bulk.is_same(echo, oldest) }
  block.open(echo) == written and echo[header_size..] == oldest[header_size..]
}
