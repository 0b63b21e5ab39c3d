// All but the last of these tests lay out a tape by hand, so they don't depend on what the recorder
// writes.

import random
import ../simulator { Faults, Mechanics, SimulatedDrive }
import ../streamtape { Options, Recorder }

with Drive = SimulatedDrive(Mechanics { block_size: 64, slots: 200 })

fn plant(slot: Size, header: Header, readings: Str = "") {
  var bytes = List.filled(block.header_size, u8(0)), echo = [u8(0); 64]
  for letter in readings.bytes {
    bytes.extend([1, 0, 0, if letter is 'A'..='Z' { 0x80 } else { 0 }, letter])
  }

  block.seal(edit bytes, Header { ..header, count: u32(readings.size) })
  reservation = Drive.reserve()
  Drive.begin_write(reservation, slot, 0, bytes)
  _ = Drive.wait(reservation, drive.no_deadline, edit echo)
}

// Plants a block of recording 5, in which each small letter is a reading and a capital starts a
// run.
fn plant_data(slot: Size, sequence: Size, readings: Str, confirmed: Size = 0) {
  plant(slot, Header { recording: 5, sequence, confirmed }, readings)
}

fn plant_label() { plant(0, Header { recording: 5 }) }

// Returns the letters that were read, and the last good slot.
fn scan() -> (Text, Int) {
  var scratch = [u8(0); 64], letters = List<u8>()
  end = each_reading(edit scratch, reading => letters.extend(reading))
  expect end.recording == 5 and end.readings() == letters.size

  resumed = to_end(edit scratch)
  expect resumed.entries == end.entries and resumed.last_good_slot == end.last_good_slot
  (letters.utf8_lossy(), end.last_good_slot)
}

test "a blank tape has no recording, and a label alone is an empty one" {
  expect scan() fails :no_recording
  plant_label()
  expect scan() == ("", 63)
}

test "repeats, fillers and blocks that came too early are skipped" {
  plant_label()
  plant_data(64, 0, "ab")
  plant_data(65, 0, "ab")
  plant_data(67, 3, "d")  // Slot 66 was bad.
  plant_data(68, 2, "c")
  plant_data(69, 3, "d")
  plant_data(70, 4, "")
  plant_data(71, 6, "g")
  expect scan() == ("abcd", 71)
}

test "a leftover is neither data nor the end of the data, even with the right sequence number" {
  plant_label()
  plant(64, Header { recording: 4 }, "x")
  plant_data(65, 0, "a")
  plant(66, Header { recording: 4, sequence: 1 }, "y")
  expect scan() == ("a", 65)
}

test "the data ends after the longest gap that a recorder can leave" {
  plant_label()
  plant_data(63 + 32, 0, "a")
  plant_data(63 + 32 + 33, 1, "b")
  expect scan() == ("a", 95)
}

test "the data may run to the end of the tape" {
  plant_label()
  for i, slot in [80, 110, 140, 170, 199] { plant_data(slot, i, "a") }
  expect scan() == ("aaaaa", 199)
}

test "a confirmed block that has gone bad is reported" {
  plant_label()
  plant_data(64, 0, "a")
  plant_data(65, 1, "b")
  plant_data(66, 2, "c", confirmed: 1)
  plant_data(67, 3, "d", confirmed: 2)
  Drive.spoil(65)
  expect scan() fails :missing(1)
}

test "an older label doesn't stand in for one that has gone bad" {
  plant_label()
  plant(64, Header { recording: 6 }, "a")
  expect scan() fails :label_missing
}

test "a run's start has a place in the sequence, but isn't a reading" {
  plant_label()
  plant_data(64, 0, "aB")
  plant_data(65, 2, "C")
  plant_data(66, 2, "C")
  plant_data(67, 3, "Def")
  plant_data(68, 6, "", confirmed: 6)
  expect scan() == ("aef", 68)
  Drive.spoil(67)
  expect scan() fails :missing(1)
}

// Records a few runs, until the power fails.
fn record_until_a_cut(edit recorder: Recorder, edit dice: random.Rng) {
  loop {
    if recorder.current_run().number < 3 and dice.chance(0.02) {
      _ = recorder.begin_run("run {recorder.accepted()}") catch :buffer_full { 0 }
    }

    recorder.append(dice.bytes(dice.below(200))) catch :buffer_full {}
    recorder.run_until(Drive.now() + dice.below(3) * 1ms) catch :power_lost { return }
  }
}

// Checks each catalog against a reader that has read every slot, and returns how many there were.
fn check_catalogs(seed: Int) -> Int {
  var dice = random.new(seed)
  mechanics = Mechanics {
    block_size: 256,
    slots: 2000,
    speeds: [128_000],
    reposition_time: 5ms,
    wind_time_per_slot: 0s,
  }

  var tape = SimulatedDrive(mechanics, Faults { chance: 0.3 * dice.float(), seed })
  var scratch = [u8(0); 256], catalogs = 0
  options = Options { buffer_blocks: 6, max_wait: 0s }
  with Drive = edit tape { _ = Recorder.start(options) }
  for _ in 0..10 {
    // A slot takes 2 ms, and the cut often comes within a few slots of a catalog's.
    slot = with Drive = edit tape { to_end(edit scratch).last_good_slot }
    slots = max(0, (slot + 1).round_up(catalog.interval) - slot + dice.between(-4, 6))
    var recorder = with Drive = edit tape { Recorder.resume(options) }
    tape.cut_power_after(5ms + [slots, dice.below(100)][dice.below(2)] * 2ms)
    with Drive = edit tape { record_until_a_cut(edit recorder, edit dice) }
    tape.restart()
  }

  with Drive = edit tape {
    var end = beginning(edit scratch)
    for slot in first_data_slot..to_end(edit scratch).last_good_slot {
      if catalog.starts_in(Drive.block_at(slot + 1)) is not none
          and block.open(Drive.block_at(slot + 1)) is not none {
        found = find_catalog(end.recording, slot + 1, edit scratch) else panic("it's there")
        expect found.entries == end.entries and found.starts == end.starts
        expect found.last_good_slot == end.last_good_slot
        catalogs += 1
      }

      _ = end.take_in(slot, Drive.block_at(slot))
    }
  }

  catalogs
}

test "a catalog leaves a reader just where reading would have, whatever the flaws and cuts" (
  seed: Int,
) {
  _ = check_catalogs(seed)
}

test "the tapes that catalogs are tested on have some" {
  expect [1, 2, 3, 4, 5].sum(seed => check_catalogs(seed)) >= 10
}
