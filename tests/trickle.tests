// How much of the default drive's tape a trickle of readings takes.

import streamtape { Options, Recorder }
import ../drive { Drive }
import ../simulator { SimulatedDrive }
import ./helpers { listed, on_tape, run_for }

with Drive = SimulatedDrive()

fn ten_bytes(number: Int) -> List<u8> { number.zero_pad(10).into_bytes() }

test "a trigger that chatters doesn't keep the tape moving" {
  var recorder = Recorder.start()
  for number in 0..30_000 {
    recorder.append(ten_bytes(number))
    _ = recorder.begin_run("false")
    expect recorder.cancel_run() == 0
    run_for(edit recorder, 20ms)
  }

  expect Drive.stats.writes <= 400
  recorder.flush()
  expect on_tape() == List.filled_by(30_000, number => ten_bytes(number))
  expect listed() == [(0, "", 0, 30_000)]
}

test "nor does a short wait, though each reading still starts it" {
  var recorder = Recorder.start(Options { max_wait: each(50ms, 0s, 20ms) })
  for number in 0..30_000 {
    recorder.append(ten_bytes(number))
    run_for(edit recorder, 20ms)
  }

  expect Drive.stats.writes <= 3000
  run_for(edit recorder, 3s)
  expect recorder.confirmed() == 30_000
}
