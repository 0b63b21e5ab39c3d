// Moving what a stopped recorder hadn't made safe to another recorder, as README.md advises.

import streamtape { Options, Recorder, RunStart }
import ../drive { Drive }
import ../simulator { Mechanics, SimulatedDrive }
import ./helpers { append_filled, append_some, listed, on_tape, readings, run_for, small }

with Drive = SimulatedDrive()

// Gives `next` what `stopped` hadn't made safe, apart from so many of the first readings and runs.
fn move_unsafe(stopped: Recorder, edit next: Recorder, kept_readings: Int, kept_runs: Int) {
  runs = stopped.unsafe_runs().filter(run => run.number > kept_runs)
  var number = stopped.confirmed(), begun = 0
  stopped.each_unconfirmed(reading => {
    while runs.get(begun) is some(run) and run.first_reading <= number {
      _ = next.begin_run(run.name)
      begun += 1
    }

    if number >= kept_readings { next.append(reading) }
    number += 1
  })

  for run in runs[begun..] { _ = next.begin_run(run.name) }
}

fn resume_from(stopped: Recorder, options: Options = Options {}) {
  var next = Recorder.resume(options)
  move_unsafe(stopped, edit next, next.confirmed(), next.safe_runs())
  next.flush()
}

test "a stray recorder's readings keep their runs when they're moved to a resumed one" {
  var stray = Recorder.start()
  _ = stray.begin_run("a")
  append_filled(edit stray, 10, size: 1000)
  stray.flush()
  append_filled(edit stray, 2, size: 1000)
  _ = stray.begin_run("b")
  append_filled(edit stray, 5, size: 1000)
  with Drive = SimulatedDrive() { expect stray.flush() fails :reservation_lost }

  resume_from(stray)
  expect listed() == [(1, "a", 0, 12), (2, "b", 12, 5)]
}

test "nothing is moved twice, though readings and runs that weren't safe may be on the tape"
    with Drive = SimulatedDrive(small) {
  var stray = Recorder.start()
  for (name, count) in [("a", 3), ("b", 0), ("c", 4), ("d", 0)] {
    _ = stray.begin_run(name)
    append_some(edit stray, Size(count))
  }

  // The tape starts at 10 s, and gets going a second later.
  run_for(edit stray, 11s + each(0..12) * 32ms)
  with Drive = SimulatedDrive(small) { expect run_for(edit stray, 1s) fails :reservation_lost }

  resume_from(stray)
  expect listed() == [(1, "a", 0, 3), (2, "b", 3, 0), (3, "c", 3, 4), (4, "d", 7, 0)]
  expect on_tape() == readings(7)
}

test "what a power cut left in a full buffer keeps its runs when it's moved"
    with Drive = SimulatedDrive(small) {
  options = Options { buffer_blocks: 4 }
  var stopped = Recorder.start(options)
  for name in ["a", "b"] {
    _ = stopped.begin_run(name)
    append_some(edit stopped, 3)
  }

  Drive.cut_power_after(1s + each(0..8) * 8ms)
  expect stopped.buffered_blocks() == 4 and stopped.flush() fails :power_lost
  Drive.restart()
  resume_from(stopped, options)
  expect listed() == [(1, "a", 0, 3), (2, "b", 3, 3)] and on_tape() == readings(6)
}

test "what a full tape had no room for keeps its runs when it's moved to a new tape"
    with Drive = SimulatedDrive(Mechanics { slots: 100 }) {
  var full = Recorder.start()
  for (name, count) in [("a", 2000), ("b", 1000), ("c", 10)] {
    _ = full.begin_run(name)
    append_filled(edit full, Size(count), size: 1000)
  }

  expect full.flush() fails :tape_full
  expect full.confirmed() == 2275 and full.safe_runs() == 2
  expect full.unsafe_runs() == [RunStart { number: 3, name: "c", first_reading: 3000 }]
  expect listed() == [(1, "a", 0, 2000), (2, "b", 2000, 340)]

  with Drive = SimulatedDrive() {
    var next = Recorder.start()
    _ = next.begin_run("b")
    next.flush()
    move_unsafe(full, edit next, kept_readings: 0, kept_runs: 0)
    next.flush()
    expect listed() == [(1, "b", 0, 725), (2, "c", 725, 10)]
  }
}
