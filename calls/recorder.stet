// The calls that make a recording.

part of streamtape

// Starts a new recording, in place of any that the tape has.
pub fn Recorder.start(options: Options = Options {}) -> Recorder
    fails drive.DriveError | layout.TapeError uses drive.Drive {
  claim if succeeds { result.readings().is_empty() and result.entries().is_empty() }

  // It begins on the tape that it leaves. If it fails, that has the old recording whole, or the new
  // one empty.
  claim every before: Slots, after: Slots {
    if drive_holds(before) and drive_could_leave(before, after) {
      if succeeds {
        not tape.has_newest_label(before) or result.began_on(after)
      } else {
        not is_sound(before) or tape.is_as_it_was(before, after) or tape.is_fresh(after)
      }
    }
  }

  reservation = Drive.reserve()
  var scratch = room_for_a_block()
  recording = label.write_next(reservation, edit scratch)
  Recorder.after(End.of_empty(recording), reservation, options)
}

// Finds the end of the tape's recording, and carries on from there. `confirmed` then says how many
// readings the tape holds, which may be more than were confirmed before a power cut.
pub fn Recorder.resume(options: Options = Options {}) -> Recorder
    fails drive.DriveError | layout.TapeError uses drive.Drive {
  claim every slots: Slots {
    if succeeds and drive_holds(slots) {
      is_readable(slots)
        and result.readings() == contents(slots).readings()
        and result.confirmed() == result.readings().size
        and result.entries() == contents(slots).entries
        and result.safe_runs() == run_count(result.entries())
        and (result.began_on(slots) or not is_sound(slots))
    }
  }

  claim every slots: Slots {
    if fails TapeError and drive_holds(slots) { not is_readable(slots) }
  }

  claim never uses Drive.begin_write

  reservation = Drive.reserve()
  var scratch = room_for_a_block()
  Recorder.after(scan.to_end(edit scratch), reservation, options)
}

// How many readings have been accepted and not canceled, which is also the number that the next one
// will get.
pub fn Recorder.accepted(self) -> Size {
  claim result == @readings().size

  @buffer.accepted - @buffer.accepted_runs
}

// How many readings are safely on the tape. They're always the earliest ones.
pub fn Recorder.confirmed(self) -> Size { @buffer.released - @buffer.released_runs }

// How many runs are safely on the tape, which is also the number of the last safe one.
pub fn Recorder.safe_runs(self) -> Size { @buffer.released_runs }

// The run that the next reading will join.
pub fn Recorder.current_run(self) -> RunStart {
  runs.describe_start(@buffer.accepted_runs, @starts)
}

// The runs that were begun but aren't safe, in order. This still works after a failure.
pub fn Recorder.unsafe_runs(self) -> List<RunStart> {
  first = @safe_runs() + 1
  List.filled_by(@buffer.accepted_runs - @safe_runs(), i => runs.describe_start(first + i, @starts))
}

// How many of the buffer's blocks are in use.
pub fn Recorder.buffered_blocks(self) -> Size { @buffer.blocks }

// Copies a reading into the buffer. It never waits: with no room, it fails with `:buffer_full`.
pub fn Recorder.append(edit self, reading: [u8]) fails Refusal | Stopped {
  claim @accepted() == (old self).accepted() + Int(succeeds)
  claim @confirmed() == (old self).confirmed()
  claim @entries()
    == (old self).entries() + if succeeds { [Entry { kind: :reading, bytes: reading }] } else { [] }
  claim @readings()
    == if succeeds { (old self).readings() + [reading] } else { (old self).readings() }

  // It takes any reading that fits in a block, unless it has stopped or all its blocks are in use.
  claim succeeds
    or old @has_failed
    or @buffered_blocks() == @options.buffer_blocks
    or header_size + block.entry_overhead + reading.size > @specs.block_size

  if @has_failed { fail Stopped {} }
  @buffer.append(reading)
}

// Begins a run, which the readings accepted from now on will join, and returns its number. Like
// `append`, it never waits, and with no room it fails with `:buffer_full`.
pub fn Recorder.begin_run(edit self, name: Str) -> Size fails RunRefusal | Refusal | Stopped {
  claim never allocates
  claim if fails { identical(self, old self) }
  claim if succeeds {
    @entries() == (old self).entries() + [Entry { kind: :run_start, bytes: name.bytes }]
      and result == run_count(@entries())
      and result > @sent_runs()
      and 1 <= name.size <= 64
  }

  // It takes any name of 1 to 64 bytes that fits in a block, unless it has stopped, all its blocks
  // are in use or the recording has all the runs that it can.
  claim succeeds
    or old @has_failed
    or @buffered_blocks() == @options.buffer_blocks
    or not (1 <= name.size <= min(64, @specs.block_size - 36))
    or run_count(@entries()) >= 800

  if @has_failed { fail Stopped {} }
  longest = min(max_name_size, @buffer.largest_entry())
  if name.is_empty() { fail RunRefusal.empty_name }
  if name.size > longest { fail RunRefusal.name_too_long(longest) }
  if @buffer.accepted_runs >= max_runs { fail RunRefusal.too_many_runs(max_runs) }

  @buffer.append(name.bytes, :run_start)
  @starts[@buffer.accepted_runs - 1] = Start(@accepted(), name.bytes)
  @buffer.accepted_runs
}

// Drops the current run and its readings, and returns how many readings that was. The run before is
// then current again. It never waits, and it's too late once the run's start has gone to the drive.
pub fn Recorder.cancel_run(edit self) -> Size fails CancelRefusal | Stopped {
  claim never allocates
  claim if fails { identical(self, old self) }

  // It drops the latest run's start and all that follows, and nothing else.
  spec were = (old self).entries()
  claim if succeeds {
    @entries().is_prefix_of(were)
      and were.get(@entries().size)?.kind == :run_start
      and run_count(@entries()) == run_count(were) - 1
      and result == readings_in_run(were, run_count(were)).size
      and @accepted() == (old self).accepted() - result
      and (old self).readings() == @readings() + readings_in_run(were, run_count(were))
  }

  // What's left has waited since the same time, and the drive is given nothing.
  claim @buffered_blocks() == 0 or @buffer.waiting_since() == (old @buffer).waiting_since()
  claim never uses Drive

  claim if succeeds { run_count(were) > (old self).safe_runs() }
  claim if old @has_failed {
    fails Stopped
  } else if run_count(were) == 0 {
    fails :no_run
  } else if run_count(were) == (old self).sent_runs() {
    fails :too_late
  } else {
    succeeds
  }

  if @has_failed { fail Stopped {} }
  if @buffer.accepted_runs == 0 { fail CancelRefusal.no_run }
  if @buffer.sealed_runs() == @buffer.accepted_runs { fail CancelRefusal.too_late }

  accepted = @accepted()
  @buffer.drop_latest_run()
  proof entry.last_run(were, @buffer.accepted)
  @head_start.note_cancel(@buffer)
  accepted - @accepted()
}

// Feeds the drive until its clock reaches the deadline. Call it whenever there's nothing to append.
pub fn Recorder.run_until(edit self, deadline: Duration)
    fails Stopped | drive.DriveError | layout.TapeError uses drive.Drive {
  // It only succeeds, or blames the tape, on a drive that has accepted its reservation.
  claim Drive.wait returned _ or (fails and not fails TapeError)

  // `append` and `begin_run` can't ask the drive for the time, and any that was noted before them
  // may be long past. So what they've added waits from now.
  if @buffer.has_new_blocks() { @buffer.begin_waits(Drive.now()) }

  // A caller may come here after every reading, and then one step is nearly always enough.
  @step(deadline, is_flushing: false)
  if @now < deadline { @run_on(deadline) }
}

// Feeds the drive until every reading that was accepted is confirmed, and every run is safe.
pub fn Recorder.flush(edit self) fails Stopped | drive.DriveError | layout.TapeError
    uses drive.Drive {
  claim if succeeds { @confirmed() == (old self).accepted() }
  claim if succeeds { @safe_runs() == run_count(@entries()) }
  claim Drive.wait returned _ or not fails TapeError

  while @buffer.blocks > 0 { @step(drive.no_deadline, is_flushing: true) }
}

// Calls visit with each reading that's accepted but not confirmed, in order. This still works after
// a failure, so that they can go on another tape. The first few may read back from this one too.
pub fn Recorder.each_unconfirmed<E>(self, visit: fn([u8]) fails E) fails E {
  claim before block.hand_over(reading, _) {
    @readings().get(@confirmed() + block.hand_over.calls.size) == reading
  }

  claim if succeeds { block.hand_over.calls.size == @accepted() - @confirmed() }

  for index in 0..@buffer.blocks {
    invariant @confirmed() + block.hand_over.calls.size
      == readings_among(@entries()[..@buffer.sequence_at(index)]).size

    proof {
      (start, end) = (@buffer.sequence_at(index), @buffer.sequence_at(index + 1))
      prove block.entries_of(@buffer.bytes_of(index)) == @entries()[start..end]
      entry.joined(@entries()[..start], @entries()[start..end])
      entry.going_on(@entries()[..end], @entries())
    }

    block.each_reading(@buffer.block(index), visit)
  }
}
