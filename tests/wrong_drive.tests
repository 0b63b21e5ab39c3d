// A recorder that's run on a drive other than its own.

import random
import streamtape { Options, Recorder, Stopped }
import ../drive { Drive, DriveError }
import ../simulator { Mechanics, SimulatedDrive, Stats }
import ./flow { Flow, feed }
import ./helpers { append_some, on_tape, reading, readings, run_for, small, unconfirmed }

fn slots_of(tape: SimulatedDrive) -> List<List<u8>> {
  List.filled_by(Mechanics {}.slots, slot => copy tape.block_at(slot))
}

test "a flush on the wrong drive harms neither tape, and both recordings can go on" {
  var a = SimulatedDrive(), b = SimulatedDrive()
  var stray = with Drive = edit a { Recorder.start() }
  var owner = with Drive = edit b { Recorder.start() }
  append_some(edit owner, 200, batch: 2)
  with Drive = edit b { owner.flush() }

  before = (slots_of(a), slots_of(b))
  append_some(edit stray, 3, batch: 1)
  with Drive = edit b { expect stray.flush() fails :reservation_lost }
  expect stray.confirmed() == 0 and unconfirmed(stray) == readings(3, batch: 1)
  expect (slots_of(a), slots_of(b)) == before

  with Drive = edit b {
    expect on_tape() == readings(200, batch: 2)
    append_some(edit owner, 5, batch: 2)
    owner.flush()
    expect on_tape() == readings(205, batch: 2)
  }

  expect stray.append(reading(3)) fails Stopped {}
  with Drive = edit a {
    var resumed = Recorder.resume()
    expect resumed.confirmed() == 0
    for each in unconfirmed(stray) { resumed.append(each) }
    resumed.flush()
    expect on_tape() == readings(3, batch: 1)
  }
}

test "a blank drive that's been restarted doesn't take another's recorder" {
  var a = SimulatedDrive(), c = SimulatedDrive()
  var stray = with Drive = edit a { Recorder.start() }
  append_some(edit stray, 3)
  c.restart()
  with Drive = edit c { expect run_for(edit stray, 20s) fails :reservation_lost }
  expect c.stats.writes == 0
}

test "a recorder doesn't take the echo of another drive's moving tape" {
  var a = SimulatedDrive(), b = SimulatedDrive()
  var stray = with Drive = edit a { Recorder.start() }
  var owner = with Drive = edit b { Recorder.start() }
  flow = Flow { size: 1000, interval: 200us, batch: 2 }
  _ = with Drive = edit a { feed(edit stray, Flow { ..flow, batch: 1 }, 5s) }
  _ = with Drive = edit b { feed(edit owner, flow, 5s) }

  confirmed = stray.confirmed()
  with Drive = edit b {
    expect run_for(edit stray, 1s) fails :reservation_lost
    expect stray.confirmed() == confirmed > 0
    owner.flush()
    expect on_tape() == List.filled_by(25_000, number => flow.reading(number))
  }
}

test "the wrong drive isn't blamed for the end of the recorder's own tape" {
  var a = SimulatedDrive(Mechanics { ..small, slots: 68 }), b = SimulatedDrive(small)
  var stray = with Drive = edit a {
    var first = Recorder.start()
    append_some(edit first, 20)
    expect first.flush() fails :tape_full
    Recorder.resume()
  }

  append_some(edit stray, 1)
  with Drive = edit b { expect stray.flush() fails :reservation_lost }
}

test "the wrong drive is reported even if it has no power" {
  var a = SimulatedDrive(small), b = SimulatedDrive(small)
  var stray = with Drive = edit a { Recorder.start() }
  b.cut_power_after(0s)
  with Drive = edit b {
    expect Recorder.start() fails :power_lost
    expect run_for(edit stray, 1s) fails :reservation_lost
  }
}

test "a flush with nothing left to confirm succeeds on any drive" {
  var a = SimulatedDrive(small), b = SimulatedDrive(small)
  var recorder = with Drive = edit a { Recorder.start() }
  append_some(edit recorder, 3)
  with Drive = edit a { recorder.flush() }
  with Drive = edit b { expect recorder.flush() succeeds }
  expect b.stats.writes == 0
}

const options = Options { buffer_blocks: 8, max_wait: 50ms }

// A drive, and the latest recorder that began on it.
type Station { tape: SimulatedDrive, recorder: Recorder, batch: Int, is_stopped: Bool = false }

fn Station.new(take tape: SimulatedDrive, batch: Int) -> Station {
  tape.restart()
  recorder = with Drive = edit tape { Recorder.start(options) }
  Station { tape, recorder, batch }
}

// Flushes a recorder, or runs it to a time that may have passed. Returns its failure, if any.
fn feed_drive(edit recorder: Recorder, is_flush: Bool, time: Duration) -> Text? {
  {
    if is_flush { recorder.flush() } else { run_for(edit recorder, time) }
  } catch error {
    return "{error}"
  }

  none
}

fn Station.append(edit self, count: Size) {
  append_some(edit @recorder, count, @batch) catch _ {}
}

fn Station.run(edit self, is_flush: Bool, time: Duration) {
  failure = with Drive = edit @tape { feed_drive(edit @recorder, is_flush, time) }

  // Nothing here takes a drive from its own recorder.
  expect failure != "{DriveError.reservation_lost}"
  if failure is not none { @is_stopped = true }
}

// A write would show in the stats, and a wait in the clock.
fn outward_state(edit tape: SimulatedDrive) -> (Stats, Duration) {
  (tape.stats, with Drive = edit tape { Drive.now() })
}

fn Station.stray_to(edit self, edit other: SimulatedDrive, is_flush: Bool, time: Duration) {
  before = outward_state(edit other)
  (confirmed, waiting) = (@recorder.confirmed(), unconfirmed(@recorder))
  failure = with Drive = edit other { feed_drive(edit @recorder, is_flush, time) }
  if is_flush and waiting.is_empty() {
    expect failure is none
  } else {
    expect failure == if @is_stopped { "{Stopped {}}" } else { "{DriveError.reservation_lost}" }
    @is_stopped = true
  }

  expect @recorder.confirmed() == confirmed and unconfirmed(@recorder) == waiting
  expect outward_state(edit other) == before
}

// Restarts the drive, and checks that it has all that its recorder confirmed and nothing else.
fn Station.recover(edit self) {
  @tape.restart()
  found = with Drive = edit @tape { on_tape() }
  expect @recorder.confirmed() <= found.size <= @recorder.accepted()
  expect found == readings(found.size, @batch)
  @recorder = with Drive = edit @tape { Recorder.resume(options) }
  @is_stopped = false
}

test "no other drive takes a recorder, whatever state either is in" (seed: Int) {
  var dice = random.new(seed)

  // Two drives are made alike, one is a copy, and one has larger blocks and a tape that soon fills.
  quick = Mechanics { ..small, reposition_time: 20ms }
  original = SimulatedDrive(quick)
  short = SimulatedDrive(Mechanics { ..quick, block_size: 100, slots: 67, speeds: [4000] })
  var stations = List<Station>()
  for batch, tape in [copy original, copy original, SimulatedDrive(quick), short] {
    stations.push(Station(tape, batch))
  }

  for turn in 0..100 {
    own = dice.below(stations.size)
    other = (own + dice.between(1, stations.size - 1)) % stations.size
    (is_flush, time) = (dice.chance(0.3), dice.between(-20, 200) * 1ms)
    match dice.below(20) {
      0 => stations[own] = Station(copy stations[other].tape, batch: 4 + turn)
      1 => stations[own].tape.cut_power_after(dice.below(100) * 1ms)
      2..=4 => stations[own].recover()
      5..=7 => stations.edit_two(own, other, (a, b) => a.stray_to(edit b.tape, is_flush, time))
      8..=13 => stations[own].run(is_flush, time)
      else => stations[own].append(dice.below(8))
    }
  }

  for edit station in stations { station.recover() }
}

test "a copy of a drive is the same drive, until it's reserved or restarted" {
  var original = SimulatedDrive(small)
  var recorder = with Drive = edit original { Recorder.start() }
  var twin = copy original
  append_some(edit recorder, 3)
  with Drive = edit twin {
    recorder.flush()
    expect on_tape() == readings(3)
  }

  if each(true, false) {
    twin.restart()
  } else {
    _ = with Drive = edit twin { Drive.reserve() }
  }

  with Drive = edit twin { expect run_for(edit recorder, 1s) fails :reservation_lost }
}

expect "{DriveError.reservation_lost}".contains("wrong drive")
