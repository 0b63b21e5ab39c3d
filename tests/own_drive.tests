// A drive such as a caller might write, from drive.stet alone.

import random
import streamtape { CancelRefusal, Options, Recorder, Refusal }
import ../drive { Drive, DriveError, Reservation, Specs, Speed }
import ./helpers { on_tape }

// Add to its clock to let time pass with no call.
pub data OwnDrive {
  start_time: Duration = 1s,
  slot_time: Duration = 30ms,
  gap_time: Duration = 1ms,
  clock: Duration = 0s,

  // How many waits in a row have neither moved the clock nor ended a write.
  empty_waits: Int = 0,
  tape: Map<Int, List<u8>> = Map(),
  reservation: Reservation? = none,

  // The slot of the latest write, unless the tape has been read since, and when that write ends.
  slot: Size? = none,
  ends: Duration = 0s,
  writing: Size? = none,

  // When each start of the tape was, and the block that it was for.
  starts: List<(Duration, List<u8>)> = [],
}

pub OwnDrive is Drive {
  fn specs(self) -> Specs { Specs { block_size: 4096, slots: 100_000, top_speed: 0 } }

  fn now(self) -> Duration { @clock }

  fn is_streaming_at(self, slot: Size) -> Bool { @is_moving_at(slot) }

  fn reserve(edit self) -> Reservation {
    @clock = max(@clock, @ends)
    @writing = none
    reservation = Reservation.new()
    @reservation = reservation
    reservation
  }

  fn read(edit self, slot: Size, edit block: [u8]) -> Size {
    @clock = max(@clock, @ends) + @slot_time
    @slot = none
    @copy_out(slot, edit block)
  }

  fn begin_write(edit self, reservation: Reservation, slot: Size, _speed: Speed, block: [u8]) {
    if @reservation != reservation { fail DriveError.reservation_lost }
    if not @is_moving_at(slot) { @starts.push((@clock, copy block)) }
    @ends = @clock + @slot_time + if @is_moving_at(slot) { 0s } else { @start_time }
    @tape[slot] = copy block
    @slot = slot
    @writing = slot
  }

  fn wait(edit self, reservation: Reservation, deadline: Duration, edit echo: [u8]) -> Size? {
    if @reservation != reservation { fail DriveError.reservation_lost }
    if @writing is some(slot) and @ends <= max(@clock, deadline) {
      @clock = max(@clock, @ends)
      @writing = none
      @empty_waits = 0
      return @copy_out(slot - 1, edit echo)
    }

    @empty_waits = if deadline > @clock { 0 } else { @empty_waits + 1 }
    @clock = max(@clock, deadline)
    if @empty_waits > 1000 { panic("the recorder is going round and round") }
    none
  }
}

fn OwnDrive.is_moving_at(self, slot: Size) -> Bool {
  @slot is some(latest) and slot == latest + 1 and @clock <= @ends + @gap_time
}

fn OwnDrive.copy_out(self, slot: Int, edit into: [u8]) -> Size {
  block = @tape.get(slot) else return 0
  into[..block.size].copy_from(block)
  block.size
}

test "the recorder doesn't hang on a drive whose clock only moves while it waits"
    with Drive = OwnDrive {} {
  var recorder = Recorder.start()
  recorder.append("x")
  recorder.flush()
  expect recorder.confirmed() == 1
  deadline = Drive.now() + 1ms
  recorder.run_until(deadline)
  expect Drive.now() == deadline
}

// Its writes may take no time, and it may say that it's never moving, or that it never stops.
test "every call returns, on any drive that does what's asked" (seed: Int) {
  var dice = random.new(seed)
  own = OwnDrive {
    start_time: [0s, 1s][dice.below(2)],
    slot_time: [0s, 1us, 30ms][dice.below(3)],
    gap_time: [-1s, 0s, 1ms, 1h][dice.below(4)],
  }

  with Drive = take own {
    var recorder = Recorder.start(Options {
      buffer_blocks: dice.between(2, 12),
      max_wait: [-1s, 0s, 20ms, 10s, drive.no_deadline][dice.below(5)],
      padding_slots: u32(dice.below(4)),
    })

    for _ in 0..60 {
      {
        match dice.below(12) {
          0..=3 => recorder.append(List.filled(dice.below([20, 4000][dice.below(2)]), u8(1)))
          4 => _ = recorder.begin_run("a run")
          5 => _ = recorder.cancel_run() catch CancelRefusal(_) { 0 }
          6 => _ = on_tape()
          7 => recorder.flush()
          else => {
            deadline = Drive.now() + dice.between(-1, [2, 100, 3000][dice.below(3)]) * 1ms
            recorder.run_until(deadline)
            expect Drive.now() >= deadline
          }
        }
      } catch Refusal.buffer_full {}
    }

    recorder.flush()
    expect on_tape().size == recorder.accepted()
  }
}
