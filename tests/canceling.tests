// Canceling runs, and what's then on the tape. cancel_timing.tests has how soon it gets there.

import streamtape { NoSuchRun, Options, Recorder, RunStart, Stopped }
import ../drive { Drive }
import ../simulator { Flaw, SimulatedDrive }
import ./helpers {
  append_filled, append_some, bytes_of, in_run, listed, on_tape, readings, run_for, unconfirmed,
}

with Drive = SimulatedDrive()

test "a false run never starts the tape, and the next run gets its number" {
  var recorder = Recorder.start()
  _ = recorder.begin_run("a")
  append_filled(edit recorder, 10, size: 10, byte: 1)
  recorder.flush()
  writes = Drive.stats.writes
  run_for(edit recorder, 5s)
  _ = recorder.begin_run("false")
  append_filled(edit recorder, 1000, size: 1000)
  run_for(edit recorder, 2s)

  expect recorder.cancel_run() == 1000
  expect recorder.accepted() == 10
  expect recorder.current_run() == RunStart { number: 1, name: "a", first_reading: 0 }
  expect recorder.unsafe_runs().is_empty() and recorder.buffered_blocks() == 0
  run_for(edit recorder, 15s)
  expect Drive.stats.writes == writes and listed() == [(1, "a", 0, 10)]

  expect recorder.begin_run("b") == 2
  append_some(edit recorder, 3)
  recorder.flush()
  Drive.restart()
  expect listed() == [(1, "a", 0, 10), (2, "b", 10, 3)]
  expect on_tape() == List.filled(10, List.filled(10, u8(1))) + readings(13)[10..]
}

test "what shares a block with a canceled run stays, and new readings join the run before" {
  var recorder = Recorder.start()
  recorder.append("x")
  _ = recorder.begin_run("a")
  recorder.append("y")
  _ = recorder.begin_run("b")
  append_filled(edit recorder, 100, size: 1000)
  expect recorder.cancel_run() == 100 and unconfirmed(recorder) == bytes_of(["x", "y"])

  recorder.append("z")
  recorder.flush()
  expect listed() == [(0, "", 0, 1), (1, "a", 1, 2)] and in_run(1) == bytes_of(["y", "z"])
  expect in_run(2) fails NoSuchRun { number: 2 }
}

test "runs are canceled one after another, but not run 0" {
  var recorder = Recorder.start()
  recorder.append("x")
  _ = recorder.begin_run("a")
  append_some(edit recorder, 2)
  _ = recorder.begin_run("b")
  expect recorder.cancel_run() == 0
  expect recorder.cancel_run() == 2
  expect recorder.cancel_run() fails :no_run
  recorder.flush()
  expect listed() == [(0, "", 0, 1)]
}

test "a safe run can't be canceled, even after a resume, and a stopped recorder cancels nothing" {
  var first = Recorder.start()
  _ = first.begin_run("a")
  append_some(edit first, 10)
  first.flush()
  expect first.cancel_run() fails :too_late

  _ = first.begin_run("b")
  Drive.restart()
  expect first.flush() fails :reservation_lost
  expect first.cancel_run() fails Stopped {}

  var second = Recorder.resume()
  expect second.cancel_run() fails :too_late
  expect listed() == [(1, "a", 0, 10)]
}

test "a canceled run's room in the buffer is free again" {
  var recorder = Recorder.start(Options { buffer_blocks: 8 })
  _ = recorder.begin_run("a")
  append_filled(edit recorder, 520, size: 1000)
  expect append_filled(edit recorder, 1, size: 1000) fails :buffer_full
  expect recorder.cancel_run() == 520

  append_filled(edit recorder, 520, size: 1000, byte: 1)
  recorder.flush()
  expect listed() == [(0, "", 0, 520)] and on_tape() == List.filled(520, List.filled(1000, u8(1)))
}

test "a resumed recorder can cancel a run that filled its buffer, but not the safe one before" {
  var first = Recorder.start()
  _ = first.begin_run("a")
  append_filled(edit first, 10, size: 1000)
  first.flush()
  Drive.restart()

  var second = Recorder.resume(Options { buffer_blocks: 8 })
  _ = second.begin_run("b")
  for _ in 0..600 {
    append_filled(edit second, 1, size: 1000) catch :buffer_full {}
  }

  expect second.accepted() == 10 + 520
  expect second.cancel_run() == 520
  expect second.cancel_run() fails :too_late
  append_filled(edit second, 5, size: 1000)
  second.flush()
  expect listed() == [(1, "a", 0, 15)]
}

test "a canceled run doesn't count toward the limit" {
  var recorder = Recorder.start()
  for _ in 0..800 { _ = recorder.begin_run("a run") }
  expect recorder.begin_run("more") fails :too_many_runs(800)
  expect recorder.cancel_run() == 0
  expect recorder.begin_run("last") == 800
  recorder.flush()
  expect listed().size == 800 and listed()[799] == (800, "last", 0, 0)
}

test "it's too late to cancel a run once its start has gone to the drive, even if that has a flaw" {
  Drive.set_flaw(64, each(none, Flaw.garbled, Flaw.dropped, Flaw.false_alarm))
  var recorder = Recorder.start()
  _ = recorder.begin_run("a")
  append_some(edit recorder, 3)

  // The tape is starting for the block, or it has been written, or its first check is over.
  writes = Drive.stats.writes
  run_for(edit recorder, each(10_001ms, 11_040ms, 11_070ms))
  expect Drive.stats.writes > writes and recorder.cancel_run() fails :too_late
  recorder.flush()
  expect listed() == [(1, "a", 0, 3)] and on_tape() == readings(3)
}

test "a run can be canceled while the tape is only writing what came before it" {
  var recorder = Recorder.start(Options { buffer_blocks: 8 })
  append_filled(edit recorder, 200, size: 1000, byte: 1)
  _ = recorder.begin_run("false")
  append_filled(edit recorder, 320, size: 1000)
  run_for(edit recorder, 1001ms)
  expect recorder.cancel_run() == 320

  append_filled(edit recorder, 320, size: 1000, byte: 1)
  recorder.flush()
  expect listed() == [(0, "", 0, 520)] and on_tape() == List.filled(520, List.filled(1000, u8(1)))
}
