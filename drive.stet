// What the driver needs of a tape drive.
//
// A tape is a row of slots, and each slot holds one block. The read head follows one slot behind
// the write head, so writing a slot also reads the one before it.

pub module

import clock

pub type BlockSize = Int where 64 <= it <= 1 << 30

// One of a drive's speeds. The slowest is 0.
pub type Speed = u8

pub const no_deadline: Duration = Duration.from_seconds(Int.max_value())

pub data Specs { block_size: BlockSize, slots: Size, top_speed: Speed }

// The right to write on one drive. It lasts until that drive is reserved again or restarted.
pub data Reservation { number: Int }

// Returns a reservation that no drive has given before, but for a chance of one in 2^63 for each.
// It's random because two drives may be alike in every way, so neither has anything to go by.
pub fn Reservation.new() -> Reservation uses Random.bytes {
  Reservation { number: clock.random_id(Int.max_value()) }
}

pub type DriveError = power_lost | reservation_lost

DriveError is Shown {
  fn text(self) -> Text {
    match self {
      :power_lost => "the drive lost power"
      :reservation_lost =>
        "this is the wrong drive, or it has been restarted or taken over by another recorder"
    }
  }
}

// A slot or a speed that's beyond the specs, or a block that doesn't fit, is a bug in the caller,
// and the simulated drive panics at it.
//
// `begin_write` and `wait` check the reservation before anything else, even the power. Unless it's
// the drive's current one, they fail with `reservation_lost` and change nothing. A recorder that's
// on the wrong drive only finds out from that, so `is_streaming_at` has to allow any slot.
pub port Drive {
  specs() readonly -> Specs

  // The drive's clock. It never goes back. It may run by itself, or only while a caller waits.
  now() readonly -> Duration

  // Whether a write to this slot, begun now, would find the tape already moving there.
  is_streaming_at(slot: Size) readonly -> Bool

  // Lets any write finish, and takes the drive from whoever had it. The result has to differ from
  // every other reservation, of this drive or any other, as `Reservation.new()` does.
  reserve() -> Reservation fails DriveError

  // Lets any write finish, reads a slot, and returns the size of what it holds.
  read(slot: Size, edit block: [u8]) -> Size fails DriveError
    guarded claim if succeeds { result <= block.size }

  // Copies a block and starts to write it. The write before it has to have been waited for.
  begin_write(reservation: Reservation, slot: Size, speed: Speed, block: [u8]) fails DriveError

  // Waits for the write to end, as every write has to, or returns none if the deadline comes first.
  // With no write, it has to wait for the deadline too. So it only returns none once `now()` has
  // reached that, and a recorder relies on it to let time pass.
  //
  // The echo is what the read head saw in the slot before the one that was written, and the result
  // is its size.
  wait(reservation: Reservation, deadline: Duration, edit echo: [u8]) -> Size? fails DriveError
    guarded claim if succeeds and result is some(size) { size <= echo.size }
}
