// A recorder that's run on a drive other than its own.

import streamtape { Recorder, Stopped }
import ../drive { Drive }
import ../simulator { Mechanics, SimulatedDrive }
import ./helpers { append_some, on_tape, reading, readings, run_for, small, unconfirmed }

fn slots_of(tape: SimulatedDrive) -> List<List<u8>> {
  List.filled_by(Mechanics {}.slots, slot => copy tape.block_at(slot))
}

test "a flush on the wrong drive harms neither tape, and both recordings can go on" {
  var a = SimulatedDrive(), b = SimulatedDrive()
  var stray = with Drive = edit a { Recorder.start() }
  var owner = with Drive = edit b { Recorder.start() }
  append_some(edit owner, 200, batch: 2)
  with Drive = edit b { owner.flush() }

  before = (slots_of(a), slots_of(b))
  append_some(edit stray, 3, batch: 1)
  with Drive = edit b { expect stray.flush() fails :reservation_lost }
  expect stray.confirmed() == 0 and unconfirmed(stray) == readings(3, batch: 1)
  expect (slots_of(a), slots_of(b)) == before

  with Drive = edit b {
    expect on_tape() == readings(200, batch: 2)
    append_some(edit owner, 5, batch: 2)
    owner.flush()
    expect on_tape() == readings(205, batch: 2)
  }

  expect stray.append(reading(3)) fails Stopped {}
  with Drive = edit a {
    var resumed = Recorder.resume()
    expect resumed.confirmed() == 0
    for each in unconfirmed(stray) { resumed.append(each) }
    resumed.flush()
    expect on_tape() == readings(3, batch: 1)
  }
}

test "a blank drive that's been restarted doesn't take another's recorder" {
  var a = SimulatedDrive(), c = SimulatedDrive()
  var stray = with Drive = edit a { Recorder.start() }
  append_some(edit stray, 3)
  c.restart()
  with Drive = edit c { expect run_for(edit stray, 20s) fails :reservation_lost }
  expect c.stats.writes == 0
}

fn large_reading(number: Int, batch: Int) -> List<u8> {
  reading(number, batch) + List.filled(988, u8(0))
}

// Appends 1,000 bytes every 200 µs for 5 s.
fn stream(edit recorder: Recorder, batch: Int) {
  for number in 0..25_000 {
    recorder.append(large_reading(number, batch))
    run_for(edit recorder, 200us)
  }
}

test "a recorder doesn't take the echo of another drive's moving tape" {
  var a = SimulatedDrive(), b = SimulatedDrive()
  var stray = with Drive = edit a { Recorder.start() }
  var owner = with Drive = edit b { Recorder.start() }
  with Drive = edit a { stream(edit stray, batch: 1) }
  with Drive = edit b { stream(edit owner, batch: 2) }

  confirmed = stray.confirmed()
  with Drive = edit b {
    expect run_for(edit stray, 1s) fails :reservation_lost
    expect stray.confirmed() == confirmed > 0
    owner.flush()
    expect on_tape() == List.filled_by(25_000, number => large_reading(number, batch: 2))
  }
}

test "the wrong drive isn't blamed for the end of the recorder's own tape" {
  var a = SimulatedDrive(Mechanics { ..small, slots: 68 }), b = SimulatedDrive(small)
  var stray = with Drive = edit a {
    var first = Recorder.start()
    append_some(edit first, 20)
    expect first.flush() fails :tape_full
    Recorder.resume()
  }

  append_some(edit stray, 1)
  with Drive = edit b { expect stray.flush() fails :reservation_lost }
}

test "the wrong drive is reported even if it has no power" {
  var a = SimulatedDrive(small), b = SimulatedDrive(small)
  var stray = with Drive = edit a { Recorder.start() }
  b.cut_power_after(0s)
  with Drive = edit b {
    expect Recorder.start() fails :power_lost
    expect run_for(edit stray, 1s) fails :reservation_lost
  }
}

test "a flush with nothing left to confirm succeeds on any drive" {
  var a = SimulatedDrive(small), b = SimulatedDrive(small)
  var recorder = with Drive = edit a { Recorder.start() }
  append_some(edit recorder, 3)
  with Drive = edit a { recorder.flush() }
  with Drive = edit b { expect recorder.flush() succeeds }
  expect b.stats.writes == 0
}
