// These tests lay out a tape by hand, so they don't depend on what the recorder writes.

import ../simulator { Mechanics, SimulatedDrive }

with Drive = SimulatedDrive(Mechanics { block_size: 64, slots: 200 })

fn plant(slot: Size, header: Header, readings: Str = "") {
  var bytes = List.filled(block.header_size, u8(0)), echo = [u8(0); 64]
  for letter in readings.bytes {
    bytes.extend([1, 0, 0, if letter is 'A'..='Z' { 0x80 } else { 0 }, letter])
  }

  block.seal(edit bytes, Header { ..header, count: u32(readings.size) })
  reservation = Drive.reserve()
  Drive.begin_write(reservation, slot, 0, bytes)
  _ = Drive.wait(reservation, drive.no_deadline, edit echo)
}

// Plants a block of recording 5, in which each small letter is a reading and a capital starts a
// run.
fn plant_data(slot: Size, sequence: Size, readings: Str, confirmed: Size = 0) {
  plant(slot, Header { recording: 5, sequence, confirmed }, readings)
}

fn plant_label() { plant(0, Header { recording: 5 }) }

// Returns the letters that were read, and the last good slot.
fn scan() -> (Text, Int) {
  var scratch = [u8(0); 64], letters = List<u8>()
  end = each_reading(edit scratch, reading => letters.extend(reading))
  expect end.recording == 5 and end.readings() == letters.size

  resumed = to_end(edit scratch)
  expect resumed.entries == end.entries and resumed.last_good_slot == end.last_good_slot
  (letters.utf8_lossy(), end.last_good_slot)
}

test "a blank tape has no recording, and a label alone is an empty one" {
  expect scan() fails :no_recording
  plant_label()
  expect scan() == ("", 63)
}

test "repeats, fillers and blocks that came too early are skipped" {
  plant_label()
  plant_data(64, 0, "ab")
  plant_data(65, 0, "ab")
  plant_data(67, 3, "d")  // Slot 66 was bad.
  plant_data(68, 2, "c")
  plant_data(69, 3, "d")
  plant_data(70, 4, "")
  plant_data(71, 6, "g")
  expect scan() == ("abcd", 71)
}

test "a leftover is neither data nor the end of the data, even with the right sequence number" {
  plant_label()
  plant(64, Header { recording: 4 }, "x")
  plant_data(65, 0, "a")
  plant(66, Header { recording: 4, sequence: 1 }, "y")
  expect scan() == ("a", 65)
}

test "the data ends after the longest gap that a recorder can leave" {
  plant_label()
  plant_data(63 + 32, 0, "a")
  plant_data(63 + 32 + 33, 1, "b")
  expect scan() == ("a", 95)
}

test "the data may run to the end of the tape" {
  plant_label()
  for i, slot in [80, 110, 140, 170, 199] { plant_data(slot, i, "a") }
  expect scan() == ("aaaaa", 199)
}

test "a confirmed block that has gone bad is reported" {
  plant_label()
  plant_data(64, 0, "a")
  plant_data(65, 1, "b")
  plant_data(66, 2, "c", confirmed: 1)
  plant_data(67, 3, "d", confirmed: 2)
  Drive.spoil(65)
  expect scan() fails :missing(1)
}

test "an older label doesn't stand in for one that has gone bad" {
  plant_label()
  plant(64, Header { recording: 6 }, "a")
  expect scan() fails :label_missing
}

test "a run's start has a place in the sequence, but isn't a reading" {
  plant_label()
  plant_data(64, 0, "aB")
  plant_data(65, 2, "C")
  plant_data(66, 2, "C")
  plant_data(67, 3, "Def")
  plant_data(68, 6, "", confirmed: 6)
  expect scan() == ("aef", 68)
  Drive.spoil(67)
  expect scan() fails :missing(1)
}
