import streamtape { Options, Recorder, Stopped }
import ../drive { Drive }
import ../simulator { Flaw, Mechanics, SimulatedDrive }
import ./helpers { append_some, on_tape, reading, readings, run_for, small }

with Drive = SimulatedDrive(small)

const options = Options { buffer_blocks: 16 }

test "readings of any size read back" (sizes: List<u8>) {
  written = List.filled_by(sizes.size, i => List.filled(sizes[i] % 29, u8.wrap(i)))
  var recorder = Recorder.start(Options { buffer_blocks: 2 + sizes.size })
  for each in written { recorder.append(each) }
  expect recorder.confirmed() == 0
  recorder.flush()
  expect recorder.confirmed() == written.size and on_tape() == written
}

test "a refused reading isn't recorded, and can be offered again" {
  var recorder = Recorder.start(options)
  expect recorder.append([u8(0); 29]) fails :too_large(28)
  append_some(edit recorder, 32)
  expect recorder.append(reading(32)) fails :buffer_full
  run_for(edit recorder, 2s)
  recorder.append(reading(32))
  recorder.flush()
  expect on_tape() == readings(33)
}

test "a lone reading waits for max_wait, and is then written" {
  var recorder = Recorder.start(options)
  run_for(edit recorder, 1h)
  append_some(edit recorder, 1)
  writes = Drive.stats.writes
  run_for(edit recorder, 9.9s)
  expect Drive.stats.writes == writes
  run_for(edit recorder, 2s)
  expect recorder.confirmed() == 1
}

test "a bad block is written again further along, without stopping the tape" {
  flaw = each(Flaw.all)
  var recorder = Recorder.start(options)
  Drive.set_flaw(65, flaw)
  append_some(edit recorder, 8)
  repositionings = Drive.stats.repositionings
  recorder.flush()

  // Byte 16 of a block is the low byte of its sequence number.
  expect List.filled_by(6, i => Drive.block_at(66 + i)[16]) == [4, 2, 2, 4, 6, 6]
  expect recorder.failed_checks == 1 and Drive.stats.repositionings == repositionings + 1
  expect on_tape() == readings(8)
}

test "flaws at regular intervals can't hold a block up" {
  period = each(2, 3, 4)
  var recorder = Recorder.start(options)
  for slot in 64..400 by period { Drive.set_flaw(slot, :garbled) }
  append_some(edit recorder, 32)
  recorder.flush()
  expect on_tape() == readings(32) and Drive.block_at(200).is_empty()
}

test "30 bad slots in a row are passed, and 31 are reported" {
  (flaw, length) = (each(Flaw.all), each(30, 31))
  var recorder = Recorder.start(options)
  for slot in 66..66 + length { Drive.set_flaw(slot, flaw) }
  append_some(edit recorder, 8)
  if length == 30 {
    recorder.flush()
    expect on_tape() == readings(8)
  } else {
    expect recorder.flush() fails :bad_stretch(66)
    expect recorder.confirmed() == 4 and on_tape().starts_with(readings(4))
  }
}

test "a full tape is reported, and the recorder then takes nothing more"
    with Drive = SimulatedDrive(Mechanics { ..small, slots: 68 }) {
  var recorder = Recorder.start(options)
  append_some(edit recorder, 20)
  expect recorder.flush() fails :tape_full
  expect recorder.confirmed() == 6 and on_tape() == readings(8)
  expect recorder.append(reading(20)) fails Stopped {}
  expect run_for(edit recorder, 1s) fails Stopped {}
}

test "a new recording hides a longer one, even where its writes are dropped" {
  var first = Recorder.start(options)
  append_some(edit first, 32, batch: 1)
  first.flush()

  for slot in [64, 66, 67] { Drive.set_flaw(slot, :dropped) }
  var second = Recorder.start(options)
  expect on_tape().is_empty()
  append_some(edit second, 6, batch: 2)
  second.flush()
  expect on_tape() == readings(6, batch: 2)
}

test "reading back in the middle of a recording doesn't upset it" {
  var recorder = Recorder.start(options)
  append_some(edit recorder, 32)
  run_for(edit recorder, 1200ms)
  expect 0 < recorder.confirmed() <= on_tape().size < 32
  recorder.flush()
  expect on_tape() == readings(32)
}
