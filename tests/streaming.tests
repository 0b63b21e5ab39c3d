// How well the tape is kept moving, for readings that come at different rates.

import streamtape { Options, Recorder }
import ../drive { Drive }
import ../simulator { Mechanics, SimulatedDrive }
import ./flow { Flow, Outcome, feed }
import ./helpers { run_for }

// A block holds ten readings, and the speeds are 100, 200, 400 and 800 readings a second.
pub const mechanics = Mechanics { block_size: 1032, speeds: [10_320, 20_640, 41_280, 82_560] }
pub const options = Options { buffer_blocks: 200, padding_slots: 20 }

with Drive = SimulatedDrive(mechanics)

// The interval is rounded, so the time goes by the count of readings.
pub fn feed_at(edit recorder: Recorder, per_second: Int, seconds: Int) -> Outcome {
  flow = Flow { size: 96, interval: 1s / per_second }
  feed(edit recorder, flow, flow.interval * per_second * seconds)
}

test "a steady rate never stops the tape, whichever speeds it's between" {
  rate = each(60, 100, 150, 300, 550, 750)
  var recorder = Recorder.start(options)
  stats = feed_at(edit recorder, rate, seconds: 60)
  expect stats.repositionings == 1

  // Half a band is 16 blocks or more. At worst the buffer crosses it at 20 blocks a second, which
  // is half the difference between the two top speeds.
  expect stats.speed_changes <= 60 * 20 / 16
}

test "a short lull is padded, and a long one stops the tape" {
  (lull, stops) = each((1.5s, 0), (5s, 1))
  var recorder = Recorder.start(options)
  _ = feed_at(edit recorder, 80, seconds: 60)
  run_for(edit recorder, lull)
  expect recorder.confirmed() == recorder.accepted()
  expect feed_at(edit recorder, 80, seconds: 20).repositionings == stops
}

test "a lull takes no more padding than was asked for" {
  padding_slots = each(u32(0), u32(5), u32(20))
  var recorder = Recorder.start(Options { ..options, padding_slots })
  _ = feed_at(edit recorder, 300, seconds: 10)
  recorder.flush()
  writes = Drive.stats.writes
  run_for(edit recorder, 1h)
  expect Drive.stats.writes - writes == padding_slots
}

test "padding that reaches the end of the tape isn't a failure"
    with Drive = SimulatedDrive(Mechanics { ..mechanics, slots: 64 + 25 }) {
  var recorder = Recorder.start(options)
  _ = feed_at(edit recorder, 200, seconds: 1)
  run_for(edit recorder, 1h)
  expect recorder.confirmed() == 200 and not Drive.block_at(64 + 24).is_empty()
}
