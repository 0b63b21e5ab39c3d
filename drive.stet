// What the driver needs of a tape drive.
//
// A tape is a row of slots, and each slot holds one block. The read head follows one slot behind
// the write head, so writing a slot also reads the one before it.

pub module

pub type BlockSize = Int where 64 <= it <= 1 << 30

// One of a drive's speeds. The slowest is 0.
pub type Speed = u8

pub const no_deadline: Duration = Duration.from_seconds(Int.max_value())

pub data Specs { block_size: BlockSize, slots: Size, top_speed: Speed }

// The right to write. It lasts until the drive is reserved again or loses power.
pub data Reservation { number: Int }

pub type DriveError = power_lost | reservation_lost

DriveError is Shown {
  fn text(self) -> Text {
    match self {
      :power_lost => "the drive lost power"
      :reservation_lost => "the drive has been restarted, or taken over by another recorder"
    }
  }
}

// A slot or a speed that's beyond the specs, or a block that doesn't fit, is a bug in the caller,
// and the simulated drive panics at it.
pub port Drive {
  specs() readonly -> Specs

  // The drive's clock.
  now() readonly -> Duration

  // Whether a write to this slot, begun now, would find the tape already moving there.
  is_streaming_at(slot: Size) readonly -> Bool

  // Lets any write finish, and takes the drive from whoever had it.
  reserve() -> Reservation fails DriveError

  // Lets any write finish, reads a slot, and returns the size of what it holds.
  read(slot: Size, edit block: [u8]) -> Size fails DriveError
    guarded claim if succeeds { result <= block.size }

  // Copies a block and starts to write it. The write before it has to have been waited for.
  begin_write(reservation: Reservation, slot: Size, speed: Speed, block: [u8]) fails DriveError

  // Waits for the write to end, or returns none if the deadline comes first or there's no write.
  // The echo is what the read head saw in the slot before the one that was written, and the result
  // is its size.
  wait(reservation: Reservation, deadline: Duration, edit echo: [u8]) -> Size? fails DriveError
    guarded claim if succeeds and result is some(size) { size <= echo.size }
}
