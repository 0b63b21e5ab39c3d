// A drive such as a caller might write, from drive.stet and README.md alone.

import ../drive { Drive, DriveError, Reservation, Specs, Speed }

// Add to its clock to let time pass with no call.
pub data OwnDrive {
  start_time: Duration = 1s,
  slot_time: Duration = 30ms,
  gap_time: Duration = 1ms,
  clock: Duration = 0s,
  tape: Map<Int, List<u8>> = Map(),
  reservation: Reservation? = none,

  // The slot of the latest write, unless the tape has been read since, and when that write ends.
  slot: Size? = none,
  ends: Duration = 0s,
  writing: Size? = none,

  // When each start of the tape was, and the block that it was for.
  starts: List<(Duration, List<u8>)> = [],
}

pub OwnDrive is Drive {
  fn specs(self) -> Specs { Specs { block_size: 4096, slots: 100_000, top_speed: 0 } }

  fn now(self) -> Duration { @clock }

  fn is_streaming_at(self, slot: Size) -> Bool { @is_moving_at(slot) }

  fn reserve(edit self) -> Reservation {
    @clock = max(@clock, @ends)
    @writing = none
    reservation = Reservation.new()
    @reservation = reservation
    reservation
  }

  fn read(edit self, slot: Size, edit block: [u8]) -> Size {
    @clock = max(@clock, @ends) + @slot_time
    @slot = none
    @copy_out(slot, edit block)
  }

  fn begin_write(edit self, reservation: Reservation, slot: Size, _speed: Speed, block: [u8]) {
    if @reservation != reservation { fail DriveError.reservation_lost }
    if not @is_moving_at(slot) { @starts.push((@clock, copy block)) }
    @ends = @clock + @slot_time + if @is_moving_at(slot) { 0s } else { @start_time }
    @tape[slot] = copy block
    @slot = slot
    @writing = slot
  }

  fn wait(edit self, reservation: Reservation, deadline: Duration, edit echo: [u8]) -> Size? {
    if @reservation != reservation { fail DriveError.reservation_lost }
    if @writing is some(slot) and @ends <= max(@clock, deadline) {
      @clock = max(@clock, @ends)
      @writing = none
      return @copy_out(slot - 1, edit echo)
    }

    @clock = max(@clock, deadline)
    none
  }
}

fn OwnDrive.is_moving_at(self, slot: Size) -> Bool {
  @slot is some(latest) and slot == latest + 1 and @clock <= @ends + @gap_time
}

fn OwnDrive.copy_out(self, slot: Int, edit into: [u8]) -> Size {
  block = @tape.get(slot) else return 0
  into[..block.size].copy_from(block)
  block.size
}
