// Beginning runs, and what's then on the tape.

import streamtape { NoSuchRun, Options, Recorder, RunStart, Stopped }
import ../drive { Drive }
import ../simulator { Mechanics, SimulatedDrive }
import ./helpers {
  append_filled, append_some, bytes_of, in_run, listed, on_tape, readings, run_for, small,
  unconfirmed,
}

with Drive = SimulatedDrive()

// Whether reading this run fails with its own error, and gives no reading.
fn is_refused(number: Int) -> Bool {
  var given = 0
  _ = streamtape.read_run(number, _ => given += 1) catch NoSuchRun(error) {
    return error.number == number and given == 0
  }

  false
}

test "runs are numbered from 1, may be empty or share a name, and aren't readings" {
  var recorder = Recorder.start()
  expect recorder.current_run() == RunStart { number: 0, name: "", first_reading: 0 }
  recorder.append("zero")
  expect recorder.begin_run("calibration") == 1
  for text in ["a", "", "c"] { recorder.append(text) }
  expect recorder.begin_run("mach 0.8") == 2
  expect recorder.begin_run("mach 0.8") == 3
  recorder.append("d")
  expect recorder.accepted() == 5 and recorder.safe_runs() == 0

  recorder.flush()
  expect recorder.confirmed() == 5 and recorder.safe_runs() == 3
  expect on_tape() == bytes_of(["zero", "a", "", "c", "d"])
  expect listed()
    == [(0, "", 0, 1), (1, "calibration", 1, 3), (2, "mach 0.8", 4, 0), (3, "mach 0.8", 4, 1)]
  expect in_run(0) == bytes_of(["zero"]) and in_run(1) == bytes_of(["a", "", "c"])
  expect in_run(2).is_empty() and in_run(3) == bytes_of(["d"])
  for number in [4, -1, Int.max_value(), Int.min_value()] { expect is_refused(number) }
}

test "a name has 1 to 64 bytes, and a reading may still fill a block" {
  var recorder = Recorder.start()
  recorder.flush()
  expect listed().is_empty()
  expect recorder.begin_run("") fails :empty_name
  expect recorder.begin_run("é".repeat(33)) fails :name_too_long(64)
  expect recorder.begin_run("é".repeat(32)) == 1
  recorder.append(List.filled(65_500, u8(7)))
  recorder.flush()
  expect listed() == [(1, "é".repeat(32), 0, 1)] and is_refused(0)
  expect on_tape() == [List.filled(65_500, u8(7))] and in_run(1) == on_tape()
}

test "a stopped tape starts for a waiting run, which a resumed recorder carries on" {
  var first = Recorder.start()
  _ = first.begin_run("a")
  append_some(edit first, 10)
  first.flush()
  _ = first.begin_run("b")
  run_for(edit first, 15s)
  expect first.safe_runs() == 2 and first.unsafe_runs().is_empty()
  Drive.restart()
  expect listed() == [(1, "a", 0, 10), (2, "b", 10, 0)]

  var second = Recorder.resume()
  expect second.current_run() == RunStart { number: 2, name: "b", first_reading: 10 }
  append_some(edit second, 5)
  second.flush()
  expect in_run(2) == readings(15)[10..]
  expect second.begin_run("c") == 3
}

test "a run that wasn't safe can be had after a failure, and its number is used again" {
  var first = Recorder.start()
  _ = first.begin_run("a")
  append_some(edit first, 10)
  first.flush()
  _ = first.begin_run("b")
  append_some(edit first, 5)
  Drive.restart()
  expect first.flush() fails :reservation_lost
  expect first.unsafe_runs() == [RunStart { number: 2, name: "b", first_reading: 10 }]
  expect unconfirmed(first) == readings(15)[10..]
  expect first.begin_run("c") fails Stopped {}
  expect listed() == [(1, "a", 0, 10)]

  var second = Recorder.resume()
  expect second.current_run() == RunStart { number: 1, name: "a", first_reading: 0 }
  expect second.begin_run("c") == 2
  append_some(edit second, 3)
  second.flush()
  expect listed() == [(1, "a", 0, 10), (2, "c", 10, 3)]
}

test "a recording takes 800 runs with the longest names, even through a resume" {
  var recorder = Recorder.start()
  for number in 1..=800 {
    expect recorder.begin_run(number.zero_pad(64)) == number
    append_some(edit recorder, 1)
  }

  expect recorder.begin_run("more") fails :too_many_runs(800)
  recorder.flush()
  recorder = Recorder.resume()
  expect recorder.begin_run("more") fails :too_many_runs(800)
  expect recorder.current_run().name == 800.zero_pad(64) and on_tape() == readings(800)
  expect listed() == List.filled_by(800, i => (i + 1, (i + 1).zero_pad(64), Int(i), 1))
}

test "a small block shortens names, and a refused run changes nothing"
    with Drive = SimulatedDrive(small) {
  var recorder = Recorder.start(Options { buffer_blocks: 2 })
  expect recorder.begin_run("n".repeat(29)) fails :name_too_long(28)
  expect recorder.begin_run("n".repeat(28)) == 1
  append_some(edit recorder, 2)
  expect recorder.begin_run("b") fails :buffer_full
  expect recorder.current_run().number == 1 and recorder.unsafe_runs().size == 1
  recorder.flush()
  expect recorder.begin_run("b") == 2
}

test "a full tape leaves the runs that it had no room for"
    with Drive = SimulatedDrive(Mechanics { ..small, slots: 68 }) {
  var recorder = Recorder.start()
  for name in ["a", "b", "c", "d", "e"] {
    _ = recorder.begin_run(name)
    append_some(edit recorder, 1)
  }

  // Each of the three blocks that are checked ends with a reading and the next run's start.
  expect recorder.flush() fails :tape_full
  expect recorder.safe_runs() == 4 and recorder.confirmed() == 3
  expect recorder.unsafe_runs() == [RunStart { number: 5, name: "e", first_reading: 4 }]
}

test "a blank tape has no runs to list or read" {
  expect listed() fails :no_recording
  expect in_run(each(-1, 0, 1)) fails :no_recording
}

test "a reading that's a copy of a run's start, or of its whole block, is just a reading" {
  var recorder = Recorder.start()
  _ = recorder.begin_run("a")
  recorder.flush()
  original = copy Drive.block_at(64)
  copies = List.filled_by(original.size, from => copy original[from..])
  for each in copies { recorder.append(each) }
  recorder.flush()
  expect listed() == [(1, "a", 0, copies.size)] and in_run(1) == copies
}

test "listing and reading in the middle of a recording write nothing, and don't upset it"
    with Drive = SimulatedDrive(small) {
  var recorder = Recorder.start()
  _ = recorder.begin_run("a")
  append_some(edit recorder, 300)
  run_for(edit recorder, 1500ms)
  writes = Drive.stats.writes
  count = on_tape().size
  expect 0 < count < 300 and listed() == [(1, "a", 0, count)] and in_run(1) == readings(count)
  expect Drive.stats.writes == writes
  recorder.flush()
  expect in_run(1) == readings(300)
}

data Enough {}

fn fail_at_the_fourth(edit visits: Int) {
  visits += 1
  if visits == 4 { fail Enough {} }
}

test "a visitor's failure ends the reading, and doesn't upset the recording" {
  var recorder = Recorder.start()
  _ = recorder.begin_run("a")
  append_filled(edit recorder, 10, size: 1000)
  recorder.flush()

  var visits = 0
  if each(true, false) {
    expect streamtape.read_back(_ => fail_at_the_fourth(edit visits)) fails Enough {}
  } else {
    expect streamtape.read_run(1, _ => fail_at_the_fourth(edit visits)) fails Enough {}
  }

  expect visits == 4
  append_filled(edit recorder, 5, size: 1000)
  recorder.flush()
  expect listed() == [(1, "a", 0, 15)]
}

test "reading a run stops at a block that has gone bad" with Drive = SimulatedDrive(small) {
  var recorder = Recorder.start()
  for name in ["a", "b"] {
    _ = recorder.begin_run(name.repeat(12))
    append_some(edit recorder, 19)
  }

  recorder.flush()
  Drive.spoil(64 + 13)
  var found = List<List<u8>>()
  expect streamtape.read_run(2, each => found.push(copy each)) fails :missing(24)
  expect found == readings(24)[19..] and in_run(1) == readings(19)
  expect on_tape() fails :missing(24)
}

// Lays out a tape of 1,000 readings byte for byte as the package did before it had runs. The two
// checksums are those that it wrote.
fn plant_tape_from_before_runs() {
  var label = List<u8>(), data = List<u8>(), echo = List.filled(65_536, u8(0))
  for word in [u64(14_776_020_287_885_700_363), 1, 0, 0] { label.put_le64(word) }
  for word in [u64(3_359_645_253_131_959_696), 1 + (1000 << 32), 0, 0] { data.put_le64(word) }
  for each in readings(1000) {
    data.put_le32(12)
    data.extend(each)
  }

  reservation = Drive.reserve()
  for slot in 0..66 {
    if 32 <= slot < 64 { continue }
    Drive.begin_write(reservation, slot, 0, if slot < 32 { label } else { data })
    _ = Drive.wait(reservation, drive.no_deadline, edit echo)
  }
}

test "a tape from before there were runs is run 0, and takes more" {
  plant_tape_from_before_runs()
  expect listed() == [(0, "", 0, 1000)] and in_run(0) == readings(1000)

  var recorder = Recorder.resume()
  expect recorder.begin_run("new") == 1
  append_some(edit recorder, 5)
  recorder.flush()
  expect listed() == [(0, "", 0, 1000), (1, "new", 1000, 5)] and on_tape() == readings(1005)
}
