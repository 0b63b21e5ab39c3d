// How long a reading or a run waits for a stopped tape, when time passes between calls.

import streamtape { Recorder }
import ../drive { Drive }
import ../simulator { SimulatedDrive }
import ./helpers { append_filled, listed, run_for }
import ./own_drive { OwnDrive }

with Drive = SimulatedDrive()

// Leaves the tape stopped, with so much on it that any reading of it takes over 10 s.
fn with_a_long_run() -> Recorder {
  var recorder = Recorder.start()
  _ = recorder.begin_run("a")
  for _ in 0..5 {
    append_filled(edit recorder, 30_000, size: 1000)
    recorder.flush()
  }

  run_for(edit recorder, 5s)
  recorder
}

test "a false run has its whole wait after a long read of the tape" {
  var recorder = with_a_long_run()
  match each(0..3) {
    0 => _ = listed()
    1 => _ = streamtape.read_run(1, _ => {})
    else => _ = streamtape.read_back(_ => {})
  }

  writes = Drive.stats.writes
  _ = recorder.begin_run("false")
  append_filled(edit recorder, 10, size: 1000)
  run_for(edit recorder, 9s)
  expect Drive.stats.writes == writes and recorder.cancel_run() == 10
  recorder.flush()
  expect listed() == [(1, "a", 0, 150_000)]
}

test "so has a reading, and no more" {
  var recorder = with_a_long_run()
  _ = listed()
  writes = Drive.stats.writes
  append_filled(edit recorder, 1, size: 1000)
  run_for(edit recorder, 9.9s)
  expect Drive.stats.writes == writes
  run_for(edit recorder, 2.1s)
  expect recorder.confirmed() == 150_001
}

test "time that passes with no call doesn't count toward a later run's wait"
    with Drive = OwnDrive {} {
  var recorder = Recorder.start()
  Drive.clock += 11s
  _ = recorder.begin_run("false")
  append_filled(edit recorder, 10, size: 1000)
  run_for(edit recorder, 1ms)
  expect recorder.cancel_run() == 10
}
