import sim
import streamtape { Options, Recorder, Stopped }
import tasks
import ../drive { Drive, Reservation }
import ../simulator { Mechanics, SimulatedDrive }
import ./helpers {
  append_filled, append_some, on_tape, reading, readings, run_for, small, unconfirmed,
}

with Drive = SimulatedDrive(small)

const options = Options { buffer_blocks: 16 }

test "there's nothing to resume on a blank tape" {
  expect Recorder.resume(options) fails :no_recording
}

test "a recording carries on after a power cut" {
  var first = Recorder.start(options)
  append_some(edit first, 20)
  Drive.cut_power_after(1150ms)
  expect first.flush() fails :power_lost
  expect first.append(reading(20)) fails Stopped {}
  Drive.restart()

  var second = Recorder.resume(options)
  expect 0 < first.confirmed() <= second.confirmed() < 20
  append_some(edit second, 30 - second.confirmed())
  second.flush()
  expect on_tape() == readings(30)
}

test "a block from before the cut doesn't pass for one from after it" {
  // The first block is garbled, and the power fails just after the second is written.
  var first = Recorder.start(options)
  Drive.set_flaw(64, :garbled)
  append_some(edit first, 4, batch: 1)
  while Drive.block_at(65).is_empty() { run_for(edit first, 10ms) }

  Drive.restart()
  Drive.set_flaw(64, none)
  Drive.set_flaw(65, :dropped)
  var second = Recorder.resume(options)
  expect second.confirmed() == 0
  append_some(edit second, 4, batch: 2)
  second.flush()
  expect on_tape() == readings(4, batch: 2)
}

test "a recorder that's been taken over can't write on its successor's readings" {
  var first = Recorder.start(options)
  append_some(edit first, 32, batch: 1)
  run_for(edit first, 1100ms)

  var second = Recorder.resume(options)
  kept = second.confirmed()
  append_some(edit second, 10, batch: 2)
  run_for(edit second, 1100ms)
  expect run_for(edit first, 1s) fails :reservation_lost
  second.flush()
  expect on_tape() == readings(kept, batch: 1) + readings(kept + 10, batch: 2)[kept..]
}

test "a recording with a hole isn't resumed, so what follows the hole isn't written over" {
  var recorder = Recorder.start(options)
  append_some(edit recorder, 20)
  recorder.flush()
  Drive.spoil(66)
  expect Recorder.resume(options) fails :missing(4)
}

test "a lasting scratch of 32 slots ends the tape, even after a resume"
    with Drive = SimulatedDrive() {
  var first = Recorder.start()
  for slot in 100..=131 { Drive.set_flaw(slot, :garbled) }
  append_filled(edit first, 6500, size: 1000)
  expect first.flush() fails :bad_stretch(100)
  expect first.confirmed() == 2340

  var second = Recorder.resume()
  expect second.confirmed() == 2340
  append_filled(edit second, 1, size: 1000)
  expect second.flush() fails :bad_stretch(100)
  expect on_tape().size == 2340
}

test "what a full tape had no room for can still be had"
    with Drive = SimulatedDrive(Mechanics { ..small, slots: 68 }) {
  var recorder = Recorder.start(options)
  append_some(edit recorder, 21)
  expect recorder.flush() fails :tape_full
  expect unconfirmed(recorder) == readings(21)[recorder.confirmed()..]

  var resumed = Recorder.resume(options)
  append_some(edit resumed, 1)
  expect resumed.flush() fails :tape_full
}

test "a stopped recorder can only be flushed if all its readings are confirmed already" {
  count = each(0, 1)
  var recorder = Recorder.start(options)
  append_some(edit recorder, count)
  Drive.cut_power_after(0s)
  expect run_for(edit recorder, 1s) fails :power_lost
  if count == 0 {
    expect recorder.flush() succeeds
  } else {
    expect recorder.flush() fails Stopped {}
  }
}

// Wraps the drive, and says that a write has ended whenever it's asked.
type Hasty {}

Hasty is Drive {
  forward specs, now, is_streaming_at, reserve, read, begin_write

  fn wait(self, reservation: Reservation, deadline: Duration, edit echo: [u8]) -> Size? {
    Drive.wait(reservation, deadline, edit echo) else 0
  }
}

fn idle_on_a_hasty_drive() {
  var tape = SimulatedDrive(small)
  with Drive = edit tape, Drive = (Hasty {}) {
    var recorder = Recorder.start(options)
    run_for(edit recorder, 1s)
  }
}

test "a recorder panics if the drive ends a write that wasn't begun" {
  sim.allow_panics(1)
  expect tasks.isolated(() => idle_on_a_hasty_drive()) fails tasks.StopReport { reason: :panic, .. }
}
