// How a recorder feeds the drive during `run_until` and `flush`. Each step gives an idle drive a
// block if it should have one, and checks the echo when a write ends.

part of streamtape

fn Recorder.run_on(edit self, deadline: Duration) {
  while @now < deadline { @step(deadline, is_flushing: false) }
}

// Gives the drive a block if it should have one, and waits for the next thing to happen.
inline fn Recorder.step(edit self, deadline: Duration, is_flushing: Bool) {
  // An echo is only noted if the drive has just given it, and then for the slot before the last.
  claim @journal.echoes == old @journal.echoes or {
    @journal.echoes.size == @journal.sent.size - 1
      and any Drive.wait(_, _, echo) returned some(size) {
        size <= echo.size and @journal.echoes == old @journal.echoes + [echo[..size]]
      }
  }

  if @has_failed { fail Stopped {} }
  @has_failed = true  // This stays set if anything below fails.

  wake_time = if @writing is none { @begin_slot(deadline, is_flushing) } else { deadline }
  if Drive.wait(@reservation, wake_time, edit @echo) is some(size) { @end_slot(size) }
  @now = Drive.now()
  @has_failed = false
}

// Gives an idle drive a block if it should have one, and returns how long it can then be left.
fn Recorder.begin_slot(edit self, deadline: Duration, is_flushing: Bool) -> Duration {
  proved require @writing is none

  claim @journal.echoes == old @journal.echoes

  // It never asks for a wait that's over already, unless the caller's is, so it can't spin.
  claim if succeeds { result > @now or result == deadline }

  @now = Drive.now()
  is_streaming = Drive.is_streaming_at(@next_slot)
  if not is_streaming { @head_start.note_stop(@buffer) }
  if @recent_writes.has_stopped(is_streaming, @now) { @haste.renew() }
  due_time = @due_time(is_streaming)
  @feed_drive(is_streaming, is_due: is_flushing or (@now >= due_time and @haste.is_allowed()))
  if @writing is none { min(deadline, policy.wake_time(@now, due_time)) } else { deadline }
}

fn Recorder.end_slot(edit self, echo_size: Size) {
  proved require echo_size <= @echo.size

  claim @journal.echoes.size == @journal.sent.size - 1
  claim @journal.echoes
    == old @journal.echoes + if old @unchecked is none { [] } else { [(old @echo)[..echo_size]] }

  if @writing is none { panic("the drive ended a write that wasn't begun") }
  if @unchecked is some(written) { @check(written, echo_size) }
  @unchecked = @writing.take()
  @recent_writes.note_end_of_write(Drive.now())
}

fn Recorder.due_time(self, is_streaming: Bool) -> Duration {
  since = @buffer.waiting_since() else return drive.no_deadline
  own = since + @options.max_wait
  if is_streaming { return own }
  min(own, @head_start.restart_time(@buffer, @options.max_wait, @now))
}

fn Recorder.feed_drive(edit self, is_streaming: Bool, is_due: Bool) {
  proved require @writing is none

  // It only writes the next slot, which is on the tape and near enough for a reader to find.
  claim before Drive.begin_write(_, slot, _, _) {
    slot == old @next_slot and slot < old @specs.slots and slot <= old @last_good_slot + max_gap
  }

  claim if succeeds { @next_slot == old @next_slot + Drive.begin_write.calls.size }

  situation = Situation {
    capacity: @buffer.capacity(),
    blocks: @buffer.blocks,
    closed_blocks: @buffer.closed_blocks,
    is_streaming,
    is_due,
    may_pad: @may_pad(),
    oldest_is_pending: not @is_retrying and @unchecked is some(written) and @is_oldest(written),
  }

  next = policy.next_step(situation)
  if next is :rest { return }
  if @obstacle() is some(error) {
    // If this is the wrong drive, that's the failure to report. A wait of no length finds out.
    _ = Drive.wait(@reservation, @now, edit @echo)
    fail error
  }

  @choose_speed(situation)
  if @is_catalog_due() {
    // It only puts the next step off by a slot. It spends no padding, so it can't stop the tape.
    @write_catalog()
  } else {
    @padding.spend_slot()
    @haste.spend_slot()
    @recent_writes.note_slot(@speed)
    if next is :write(index) { @write_block(index) } else { @write_filler() }
  }
}

fn Recorder.may_pad(self) -> Bool {
  (@padding.is_allowed() or @head_start.should_go_on(@buffer, has_haste: @haste.is_allowed()))
    and @obstacle() is none
}

fn Recorder.write_block(edit self, index: Size) {
  proved require @may_write() and index < @buffer.blocks

  header = @buffer.seal(index)
  slot = @take_slot(header, proof_only(@buffer.bytes_of(index)))
  Drive.begin_write(@reservation, slot, @speed, @buffer.block(index))
}

fn Recorder.write_filler(edit self) {
  proved require @may_write()

  header = @empty_header()
  filler = block.empty(header)
  slot = @take_slot(header, proof_only(filler))
  Drive.begin_write(@reservation, slot, @speed, filler)
}

fn Recorder.write_catalog(edit self) {
  proved require @may_write()

  header = @empty_header()
  size = catalog.size_for(@safe_runs())
  catalog.make(edit @page[..size], header, @starts[..@safe_runs()])
  slot = @take_slot(header, proof_only(@page[..size]))
  Drive.begin_write(@reservation, slot, @speed, @page[..size])
}

spec fn Recorder.may_write(self) -> Bool {
  @writing is none and @next_slot <= @last_good_slot + max_gap
}

fn Recorder.empty_header(self) -> Header {
  Header { recording: @recording, sequence: @buffer.released, confirmed: @buffer.released }
}

// A catalog is left out if a recent flaw leaves any doubt of how far a reader has got, or if the
// drive's blocks are too small for it.
fn Recorder.is_catalog_due(self) -> Bool {
  @next_slot % catalog.interval == 0
    and @safe_runs() > 0
    and @last_good_slot == @next_slot - 2
    and @reach <= @buffer.released
    and catalog.size_for(@safe_runs()) <= @page.size
}

// Sets the speed for the write that's about to begin.
fn Recorder.choose_speed(edit self, situation: Situation) {
  claim identical(self, Recorder { ..old self, speed: @speed, head_start: @head_start })

  (previous_speed, top_speed) = (@speed, @specs.top_speed)
  is_padding_running_out = @padding.is_running_out()
  @speed = policy.next_speed(
    previous_speed,
    top_speed,
    situation.blocks,
    situation.capacity,
    is_padding_running_out,
    @head_start.should_hold_speed(@buffer),
  )

  write = PlannedWrite {
    situation,
    speed: @speed,
    previous_speed,
    top_speed,
    is_padding_running_out,
  }

  @head_start.note_write(write, @buffer, @starts)
}

// Gives the next slot to a block. This comes before the write, since one that fails may still land.
fn Recorder.take_slot(edit self, header: Header, bytes: ProofOnly<List<u8>>) -> Size {
  proved require @writing is none and block.has_header(bytes, header)
  proved require journal.is_fit_to_send(bytes, @recording, @next_slot, @journal.latest())
  proved require journal.is_stretch_of(bytes, @buffer.entries)
  proved require @buffer.is_boundary(journal.entry_after(bytes))

  claim result == old @next_slot and @journal.sent == old @journal.sent + [bytes]

  slot = @next_slot
  @next_slot += 1
  @writing = header
  @journal.note_write(bytes)
  slot
}

// Why the next slot mustn't be written, if it mustn't.
fn Recorder.obstacle(self) -> TapeError? {
  if @next_slot >= @specs.slots { return :tape_full }
  if @next_slot > @last_good_slot + max_gap { return :bad_stretch(@last_good_slot + 1) }
  none
}

fn Recorder.is_oldest(self, header: Header) -> Bool {
  header.count > 0 and header.sequence == @buffer.released
}

// Compares the echo with what was written. A good block is only confirmed if it's the oldest, since
// a reader skips one that follows a bad block. That one stays in the buffer, and is written again.
fn Recorder.check(edit self, written: Header, echo_size: Size) {
  proved require @unchecked == written and @writing is not none

  // A block only leaves the buffer if the echo is intact, and has its entries byte for byte.
  claim @buffer.blocks == old @buffer.blocks or {
    seen = @echo[..echo_size]
    block.has_checksum(seen)
      and block.has_header(seen, written)
      and written.sequence == old @buffer.released
      and seen[header_size..] == (old @buffer).entries_in(0)
  }

  claim @buffer.blocks < old @buffer.blocks or @confirmed() == (old self).confirmed()
  claim @journal.echoes == old @journal.echoes + [@echo[..echo_size]] and @unchecked is none

  echo = @echo[..echo_size]
  is_oldest = @is_oldest(written)
  is_good = if is_oldest { @is_oldest_block(echo, written) } else { block.open(echo) == written }
  @unchecked = none
  @reach = max(@reach, written.sequence + written.count)
  if is_good { @last_good_slot = @next_slot - 2 } else { @failed_checks += 1 }
  if is_oldest { @is_retrying = not is_good }
  if is_oldest and is_good {
    @padding.earn(echo_size - header_size)
    @haste.earn(echo_size - header_size, @recent_writes.sustained_speed())
    @head_start.note_release(@buffer)
    @buffer.release_oldest()
  }

  progress = Progress { confirmed: @buffer.released, last_good_slot: @last_good_slot }
  @journal.note_check(proof_only(echo), progress)
}

// Whether the echo is of the buffer's oldest block, as it was written with this header.
fn Recorder.is_oldest_block(self, echo: [u8], written: Header) -> Bool {
  oldest = @buffer.block(0)

  // Unless the block has been sealed again for a repeat, the buffer still has just what was
  // written. An echo that's equal to that is intact, and needn't be decoded.
  if block.peek(oldest) == written { return bulk.is_same(echo, oldest) }
  block.open(echo) == written and echo[header_size..] == oldest[header_size..]
}
