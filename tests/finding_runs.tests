// Listing and reading runs on long tapes. The drive has the default one's slots and timing, but
// blocks of 512 bytes, whose catalogs have room for six runs. test/runs.sh uses the real size.

import streamtape { Options, Recorder }
import ../drive { Drive }
import ../simulator { Faults, Mechanics, SimulatedDrive }
import ./helpers { in_run, listed, on_tape, reading, time_of }

with Drive = SimulatedDrive(Mechanics { block_size: 512, speeds: [125_000] })

// It fills a block, so it takes a slot.
fn large_reading(number: Int) -> List<u8> { reading(number) + List.filled(464, u8(0)) }

// Records runs with these counts of readings, from run 0 on.
fn record(counts: [Int]) {
  var recorder = Recorder.start(Options { buffer_blocks: 1000 })
  for number, count in counts {
    if number > 0 { _ = recorder.begin_run("run {number}") }
    for _ in 0..count {
      recorder.append(large_reading(recorder.accepted()))
      if recorder.buffered_blocks() > 900 { recorder.run_until(Drive.now() + 1s) }
    }
  }

  recorder.flush()
}

fn time_from_slot_0(call: fn()) -> Duration {
  var scratch = [u8(0); 512]
  _ = Drive.read(0, edit scratch)
  time_of(call)
}

// Checks what each call gives, and that it's within 15 s of a whole read back. Returns the time of
// the slowest.
fn check(counts: [Int]) -> Duration {
  var all = List<List<u8>>(), expected = List<(Int, Text, Int, Int)>(), first = 0, slowest = 0s
  whole = time_from_slot_0(() => all = on_tape())
  for number, count in counts {
    if number == 0 and count == 0 { continue }
    expected.push((number, if number == 0 { "" } else { "run {number}" }, first, count))
    slowest =
      max(slowest, time_from_slot_0(() => expect in_run(number) == all[first..first + count]))
    first += count
  }

  slowest = max(slowest, time_from_slot_0(() => expect listed() == expected))
  slowest = max(
    slowest,
    time_from_slot_0(() => expect in_run(counts.size) fails streamtape.NoSuchRun { .. }),
  )
  expect first == all.size and slowest <= whole + 15s
  slowest
}

test "a tape of any length and shape is listed and read within 15 s of a whole read back" {
  set_time_limit(120s)

  counts: List<Int> = each(
    [0],
    [0, 1, 1],
    [6000],
    [0, 6000],
    [6000, 3, 0, 3],
    [0, 10, 6000, 10],
    [0, 2500, 60, 60, 2500, 0],
    [3, 1, 1, 1, 1, 1, 3000, 3000, 5],  // The catalogs stop when there are too many runs for them.
  )
  record(counts)
  _ = check(counts)
}

test "a tape whose catalogs are bad is listed and read within 15 s of a whole read back" {
  // They're all bad from the first hop on, or from the second.
  for slot in each(127, 127 * 30)..8000 by 127 { Drive.set_flaw(slot, :garbled) }
  record([0, 10, 3500, 3500])
  _ = check([0, 10, 3500, 3500])
}

test "the slowest length of tape takes under 65 s, even with flaws"
    with Drive =
      SimulatedDrive(Mechanics { block_size: 512, speeds: [125_000] }, Faults { chance: 0.01 }) {
  set_time_limit(120s)

  // The data ends just before where the twelfth hop lands, which leaves the most to read.
  record([0, 28_900, 150, 150])
  expect not Drive.block_at(30_300).is_empty() and Drive.block_at(30_607).is_empty()
  expect time_from_slot_0(() => expect listed().size == 3) <= 65s
  expect time_from_slot_0(() => expect in_run(3).size == 150) <= 65s
}

test "a hop doesn't skip a bad block of the run that's being read" {
  record([0, 3000, 6000, 10])
  Drive.spoil(4000)
  var count = 0
  expect streamtape.read_run(2, _ => count += 1) fails :missing(_)
  expect on_tape() fails :missing(missing) and missing == 3000 + count
}
