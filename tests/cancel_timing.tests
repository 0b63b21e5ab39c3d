// How soon what came before a canceled run is confirmed. canceling.tests has what's on the tape.

import random
import streamtape { Options, Recorder }
import ../drive { Drive }
import ../simulator { Mechanics, SimulatedDrive, Stats }
import ./helpers { append_filled, bytes_of, listed, on_tape, run_for, small }

with Drive = SimulatedDrive()

test "a reading's wait for the tape doesn't begin again at a cancel" {
  var recorder = Recorder.start()
  recorder.append("x")
  run_for(edit recorder, 6s)
  _ = recorder.begin_run("a")
  recorder.append("y")
  expect recorder.cancel_run() == 1
  run_for(edit recorder, 6s)
  expect recorder.confirmed() == 1 and on_tape() == bytes_of(["x"])
}

test "a tape that a false run has started doesn't stop short of what came before the run" {
  var recorder = Recorder.start(Options { padding_slots: 0 })
  append_filled(edit recorder, 60, size: 1000, byte: 1)
  run_for(edit recorder, 8s)
  append_filled(edit recorder, 10, size: 1000, byte: 1)
  _ = recorder.begin_run("false")
  append_filled(edit recorder, 9000, size: 1000)
  run_for(edit recorder, 500ms)
  expect recorder.cancel_run() == 9000

  // The second block isn't due until 18 s, but with no run it would have followed the first at 11.
  run_for(edit recorder, 1s)
  expect recorder.confirmed() == 70

  // That's all that the tape is kept moving for.
  writes = Drive.stats.writes
  recorder.append("later")
  run_for(edit recorder, 9s)
  expect Drive.stats.writes == writes
}

// Returns when some readings are all confirmed. Once they've waited for `age`, a false run with
// this many readings lasts for 20 ms, or else there's no such run.
fn time_confirmed(count: Size, age: Duration, false_readings: Size?) -> Duration {
  with Drive = SimulatedDrive() {
    var recorder = Recorder.start()
    append_filled(edit recorder, count, size: 1000, byte: 1)
    run_for(edit recorder, age)
    if false_readings is some(junk) {
      _ = recorder.begin_run("false")
      append_filled(edit recorder, junk, size: 1000)
      run_for(edit recorder, 20ms)
      expect recorder.cancel_run() == junk
    }

    while recorder.confirmed() < count { run_for(edit recorder, 1ms) }
    Drive.now()
  }
}

test "a tape that a false run has sped up doesn't pause to slow down for what came before" {
  (count, age) = each((400, 9990ms), (1000, 9990ms), (9000, 1100ms))
  false_readings = each(3000, 20_000)
  expect time_confirmed(count, age, false_readings) <= time_confirmed(count, age, none)
}

// Leaves the tape writing 1,000 readings that came just before a false run, which started it. One
// that's already confirmed came `age` before those. Returns when that was.
fn start_falsely(
  edit recorder: Recorder,
  age: Duration,
  false_readings: Size = 9000,
  name: Str = "false",
) -> Duration {
  first = Drive.now()
  append_filled(edit recorder, 1, size: 1000, byte: 1)
  run_for(edit recorder, age)
  append_filled(edit recorder, 1000, size: 1000, byte: 1)
  _ = recorder.begin_run(name)
  append_filled(edit recorder, false_readings, size: 1000)
  run_for(edit recorder, 1050ms)
  first
}

fn read_the_tape(is_whole: Bool) {
  if is_whole { _ = on_tape() } else { _ = listed() }
}

test "reading the tape around a cancel doesn't hold up what came before the run" {
  var recorder = Recorder.start()
  first = start_falsely(edit recorder, age: 8s)
  is_canceled_first = each(true, false)
  if is_canceled_first { expect recorder.cancel_run() == 9000 }
  read_the_tape(is_whole: each(false, true))
  if not is_canceled_first { expect recorder.cancel_run() == 9000 }
  recorder.run_until(first + 12.2s)
  expect recorder.confirmed() == 1001
}

test "after a cancel and a listing, the tape starts when it would have with no run, and no sooner" {
  var recorder = Recorder.start()
  first = start_falsely(edit recorder, age: 1s)
  expect recorder.cancel_run() == 9000
  _ = listed()
  writes = Drive.stats.writes
  recorder.run_until(first + 9.99s)
  expect Drive.stats.writes == writes
  recorder.run_until(first + 11.5s)
  expect recorder.confirmed() == 1001
}

test "after a listing, the tape restarts before any cancel if a run only just started it" {
  var recorder = Recorder.start()
  first = start_falsely(edit recorder, age: 8s, false_readings: 7330)
  _ = listed()
  recorder.run_until(first + 12.2s)
  expect recorder.confirmed() >= 1001
}

test "a listing doesn't hold up what came before a run that started the tape and is kept" {
  var recorder = Recorder.start()
  first = start_falsely(edit recorder, age: 8s, name: "real")
  _ = listed()
  recorder.run_until(first + 12.2s)
  expect recorder.confirmed() >= 1001
  recorder.flush()
  expect listed() == [(0, "", 0, 1001), (1, "real", 1001, 9000)]
}

// Returns when a backlog is all confirmed, less the time of a listing that comes while it's
// written.
fn time_confirmed_around_a_listing(has_false_run: Bool) -> Duration {
  with Drive = SimulatedDrive() {
    var recorder = Recorder.start()
    append_filled(edit recorder, 13_600, size: 1000, byte: 1)
    run_for(edit recorder, 700ms)
    if has_false_run {
      _ = recorder.begin_run("false")
      expect recorder.cancel_run() == 0
    }

    run_for(edit recorder, 900ms)
    before = Drive.now()
    _ = listed()
    listing = Drive.now() - before
    while recorder.confirmed() < 13_600 { run_for(edit recorder, 1ms) }
    Drive.now() - listing
  }
}

test "a speed that a cancel has held doesn't leave too little to start the tape after a listing" {
  expect time_confirmed_around_a_listing(true) <= time_confirmed_around_a_listing(false)
}

type Rig { tape: SimulatedDrive, recorder: Recorder }

// Returns a rig that has had some readings and runs. Its tape may be stopped, starting or moving.
// A change of speed is free, since a run that's in the buffer may have caused one.
fn Rig.new(seed: Int, scale: Int = 1) -> Rig {
  var dice = random.new(seed)
  var tape = SimulatedDrive(Mechanics { ..small, reposition_time: 100ms, speed_change_time: 0s })
  options = Options {
    buffer_blocks: dice.between(2, 24 * scale),
    max_wait: dice.below(2000 * scale) * 1ms,
    padding_slots: u32([0, 1, 32][dice.below(3)]),
  }

  recorder = with Drive = edit tape { Recorder.start(options) }
  var rig = Rig { tape, recorder }
  for _ in 0..dice.below(12 * scale) {
    if dice.chance(0.2) {
      _ = rig.recorder.begin_run("true") catch :buffer_full { 0 }
    }

    rig.offer(edit dice, dice.below(4), byte: 1)
    rig.run_for(dice.below(300) * 1ms)
  }

  rig
}

fn Rig.offer(edit self, edit dice: random.Rng, count: Int, byte: u8) {
  for _ in 0..count {
    @recorder.append(List.filled(dice.below(29), byte)) catch :buffer_full {}
  }
}

fn Rig.run_for(edit self, time: Duration) {
  with Drive = edit @tape { run_for(edit @recorder, time) }
}

fn Rig.is_still(edit self) -> Bool {
  // The 32 slots of the label are followed by 32 that aren't written.
  next_slot = Size(@tape.stats.writes + 32)
  not with Drive = edit @tape { Drive.is_streaming_at(next_slot) }
}

fn Rig.state(self) -> (Stats, Size, Size, Size) {
  (@tape.stats, @recorder.confirmed(), @recorder.safe_runs(), @recorder.buffered_blocks())
}

test "what came before a canceled run is confirmed no later than it is with no such run" (
  seed: Int,
) {
  var rig = Rig(seed), twin = Rig(seed), dice = random.new(seed ^ 1)
  (was_still, writes) = (rig.is_still(), rig.tape.stats.writes)
  var false_runs = 0
  for _ in 0..dice.between(1, 2) {
    _ = rig.recorder.begin_run("false") catch :buffer_full { break }
    false_runs += 1
    rig.offer(edit dice, dice.below(16), byte: 0xff)
    time = dice.below(100) * 1ms
    rig.run_for(time)
    twin.run_for(time)
  }

  has_stood_still = was_still and rig.tape.stats.writes == writes
  for _ in 0..false_runs {
    _ = rig.recorder.cancel_run() catch :too_late {
      expect not has_stood_still
      return
    }
  }

  for _ in 0..400 {
    rig.run_for(10ms)
    twin.run_for(10ms)
    expect rig.recorder.confirmed() >= twin.recorder.confirmed()
    expect rig.recorder.safe_runs() >= twin.recorder.safe_runs()

    // A tape that never moved for the run shows no sign of it.
    if has_stood_still { expect rig.state() == twin.state() }
  }
}

// Reads both tapes. If that takes the rig longer, its clock stays ahead by as much.
fn read_both(edit rig: Rig, edit twin: Rig) {
  twins_time = with Drive = edit twin.tape {
    _ = listed()
    Drive.now()
  }

  with Drive = edit rig.tape {
    _ = listed()
    if Drive.now() < twins_time { rig.recorder.run_until(twins_time) }
  }
}

test "reading the tape only delays what came before a canceled run by the extra time it takes" (
  seed: Int,
) {
  // These rigs have room for a backlog, and a wait that can outlast a listing.
  var rig = Rig(seed, scale: 5), twin = Rig(seed, scale: 5), dice = random.new(seed ^ 1)
  earlier = rig.recorder.accepted()
  _ = rig.recorder.begin_run("false") catch :buffer_full { return }
  rig.offer(edit dice, dice.below(80), byte: 0xff)

  // The tape may be read before the cancel or after it, and more readings may follow the cancel.
  cancel_turn = dice.between(1, 3)
  var allowance = 128ms
  for turn in 0..300 {
    if turn == cancel_turn {
      _ = rig.recorder.cancel_run() catch :too_late { return }
    }

    if turn >= cancel_turn and dice.chance(0.02) {
      var same_dice = copy dice
      rig.offer(edit dice, 2, byte: 2)
      twin.offer(edit same_dice, 2, byte: 2)
    }

    if 1 <= turn <= 5 and dice.chance(0.3) { read_both(edit rig, edit twin) }
    time = dice.below(if turn < cancel_turn { [200, 200, 5000][dice.below(3)] } else { 80 }) * 1ms
    rig.run_for(time)
    twin.run_for(time)
    if turn < cancel_turn { continue }

    // With less left, the rig may slow to keep from running dry. That can cost it two slow slots.
    expected = min(twin.recorder.confirmed(), earlier)
    if rig.recorder.confirmed() < expected { rig.run_for(replace(edit allowance, 0s)) }
    expect rig.recorder.confirmed() >= expected
  }
}
