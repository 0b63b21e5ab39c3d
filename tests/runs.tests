// Beginning runs, and what's then on the tape.

import streamtape { Options, Recorder, RunStart, Stopped }
import ../drive { Drive }
import ../simulator { Mechanics, SimulatedDrive }
import ./helpers { append_some, on_tape, readings, run_for, small, unconfirmed }

with Drive = SimulatedDrive()

fn bytes_of(texts: [Str]) -> List<List<u8>> { texts.map(text => copy text.bytes) }

test "runs are numbered from 1, may be empty or share a name, and aren't readings" {
  var recorder = Recorder.start()
  expect recorder.current_run() == RunStart { number: 0, name: "", first_reading: 0 }
  recorder.append("zero")
  expect recorder.begin_run("calibration") == 1
  for text in ["a", "", "c"] { recorder.append(text) }
  expect recorder.begin_run("mach 0.8") == 2
  expect recorder.begin_run("mach 0.8") == 3
  recorder.append("d")
  expect recorder.accepted() == 5 and recorder.safe_runs() == 0

  recorder.flush()
  expect recorder.confirmed() == 5 and recorder.safe_runs() == 3
  expect on_tape() == bytes_of(["zero", "a", "", "c", "d"])
}

test "a name has 1 to 64 bytes, and a reading may still fill a block" {
  var recorder = Recorder.start()
  recorder.flush()
  expect recorder.begin_run("") fails :empty_name
  expect recorder.begin_run("é".repeat(33)) fails :name_too_long(64)
  expect recorder.begin_run("é".repeat(32)) == 1
  recorder.append(List.filled(65_500, u8(7)))
  recorder.flush()
  expect on_tape() == [List.filled(65_500, u8(7))]
}

test "a stopped tape starts for a waiting run, which a resumed recorder carries on" {
  var first = Recorder.start()
  _ = first.begin_run("a")
  append_some(edit first, 10)
  first.flush()
  _ = first.begin_run("b")
  run_for(edit first, 15s)
  expect first.safe_runs() == 2 and first.unsafe_runs().is_empty()
  Drive.restart()

  var second = Recorder.resume()
  expect second.current_run() == RunStart { number: 2, name: "b", first_reading: 10 }
  append_some(edit second, 5)
  second.flush()
  expect second.begin_run("c") == 3
}

test "a run that wasn't safe can be had after a failure, and its number is used again" {
  var first = Recorder.start()
  _ = first.begin_run("a")
  append_some(edit first, 10)
  first.flush()
  _ = first.begin_run("b")
  append_some(edit first, 5)
  Drive.restart()
  expect first.flush() fails :reservation_lost
  expect first.unsafe_runs() == [RunStart { number: 2, name: "b", first_reading: 10 }]
  expect unconfirmed(first) == readings(15)[10..]
  expect first.begin_run("c") fails Stopped {}

  var second = Recorder.resume()
  expect second.current_run() == RunStart { number: 1, name: "a", first_reading: 0 }
  expect second.begin_run("c") == 2
  append_some(edit second, 3)
  second.flush()
}

test "a recording takes 800 runs with the longest names, even through a resume" {
  var recorder = Recorder.start()
  for number in 1..=800 {
    expect recorder.begin_run(number.zero_pad(64)) == number
    append_some(edit recorder, 1)
  }

  expect recorder.begin_run("more") fails :too_many_runs(800)
  recorder.flush()
  recorder = Recorder.resume()
  expect recorder.begin_run("more") fails :too_many_runs(800)
  expect recorder.current_run().name == 800.zero_pad(64) and on_tape() == readings(800)
}

test "a small block shortens names, and a refused run changes nothing"
    with Drive = SimulatedDrive(small) {
  var recorder = Recorder.start(Options { buffer_blocks: 2 })
  expect recorder.begin_run("n".repeat(29)) fails :name_too_long(28)
  expect recorder.begin_run("n".repeat(28)) == 1
  append_some(edit recorder, 2)
  expect recorder.begin_run("b") fails :buffer_full
  expect recorder.current_run().number == 1 and recorder.unsafe_runs().size == 1
  recorder.flush()
  expect recorder.begin_run("b") == 2
}

test "a full tape leaves the runs that it had no room for"
    with Drive = SimulatedDrive(Mechanics { ..small, slots: 68 }) {
  var recorder = Recorder.start()
  for name in ["a", "b", "c", "d", "e"] {
    _ = recorder.begin_run(name)
    append_some(edit recorder, 1)
  }

  // Each of the three blocks that are checked ends with a reading and the next run's start.
  expect recorder.flush() fails :tape_full
  expect recorder.safe_runs() == 4 and recorder.confirmed() == 3
  expect recorder.unsafe_runs() == [RunStart { number: 5, name: "e", first_reading: 4 }]
}
