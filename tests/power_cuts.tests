// Checks the driver's main promise against a plain list of the readings that were accepted.

import crc
import streamtape { CancelRefusal, Options, Recorder }
import ../drive { Drive, DriveError, Reservation, Speed }
import ../simulator { Faults, Flaw, Mechanics, SimulatedDrive }
import ./helpers { append_some, in_run, listed, on_tape, reading, readings, run_for, small }

// With one speed and no winding, every slot takes 16 ms, after a second to get moving.
const steady = Mechanics { ..small, speeds: [4000], wind_time_per_slot: 0s }
const options = Options { buffer_blocks: 6, max_wait: 500ms, padding_slots: 3 }

// Each digit of the pattern, in base 4, is the flaw of one of the first five data slots.
fn set_flaws(edit tape: SimulatedDrive, pattern: Int) {
  for i in 0..5 { tape.set_flaw(64 + i, Flaw.all.get(pattern / 4.pow(i) % 4)) }
}

test "every mix of flaws in five slots, with a power cut in and after each slot" {
  set_time_limit(120s)

  // The older recording has the same sequence numbers in the same slots.
  var used = SimulatedDrive(steady)
  with Drive = edit used {
    var older = Recorder.start(options)
    append_some(edit older, 12, batch: 1)
    older.flush()
    _ = Recorder.start(options)
  }

  for pattern in 0..1024 {
    for half_slots in 1..=12 {
      var tape = copy used
      set_flaws(edit tape, pattern)
      var first = with Drive = edit tape { Recorder.resume(options) }
      tape.cut_power_after(1s + half_slots * 8ms)
      with Drive = edit tape {
        append_some(edit first, 12, batch: 2)
        expect first.flush() fails :power_lost
      }

      // The flaws move, so that a slot which was written well may now keep its old block.
      tape.restart()
      set_flaws(edit tape, pattern / 4 + 256)
      with Drive = edit tape {
        var second = Recorder.resume(options)
        kept = second.confirmed()
        expect kept >= first.confirmed()
        append_some(edit second, 6, batch: 3)
        second.flush()
        expect on_tape() == readings(kept, batch: 2) + readings(kept + 6, batch: 3)[kept..]
      }
    }
  }
}

// A reading that ends with its own CRC-64, as an instrument's frame might.
fn frame(number: Int, batch: Int) -> List<u8> {
  var bytes = reading(number, batch)
  bytes.put_le64(crc.crc64(0, bytes))
  bytes
}

test "a block that's torn over an older one isn't read, though each reading has its own CRC" {
  // A block holds four frames, and a byte of it passes the head each millisecond.
  var used = SimulatedDrive(Mechanics { ..steady, block_size: 128, speeds: [1000] })
  with Drive = edit used {
    var older = Recorder.start(options)
    for number in 0..4 { older.append(frame(number, batch: 1)) }
    older.flush()
  }

  frames = List.filled_by(4, number => frame(number, batch: 2))
  for bytes_written in 0..=128 {
    var tape = copy used
    var recorder = with Drive = edit tape { Recorder.start(options) }
    for each in frames { recorder.append(each) }
    tape.cut_power_after(bytes_written * 1ms)
    with Drive = edit tape { expect recorder.flush() fails :power_lost }

    tape.restart()
    found = with Drive = edit tape { on_tape() }
    expect found == if bytes_written == 128 { frames } else { [] }
  }
}

// Wraps the drive, and stops the test if a recorder writes anywhere but in its next slot.
type ForwardOnly { next_slot: Int? = none }

ForwardOnly is Drive {
  forward specs, now, is_streaming_at, reserve, read, wait

  fn begin_write(edit self, reservation: Reservation, slot: Size, speed: Speed, block: [u8]) {
    if slot != (@next_slot else slot) { panic("the recorder left its place") }
    @next_slot = slot + 1
    Drive.begin_write(reservation, slot, speed, block)
  }
}

type Percent = Int where 0 <= it <= 40
type Count = Int where 0 <= it <= 16
type Millis = Int where 0 <= it <= 6000
type Action = append(Count) | begin_run | cancel_run | run(Millis) | flush
type Actions = List<Action> where it.size <= 12

// What happens between two power cuts.
data Session { is_new_recording: Bool, cut_after: Millis, actions: Actions }
type Sessions = List<Session> where it.size <= 8

// What the caller knows: the readings that were accepted and not canceled, the name and first
// reading of each run, and how many of each were safe.
data Model {
  accepted: List<List<u8>> = [],
  runs: List<(Text, Int)> = [],
  confirmed: Int = 0,
  safe_runs: Int = 0,
  offered: Int = 0,
}

fn act(edit recorder: Recorder, edit model: Model, action: Action) {
  match action {
    :append(count) => for _ in 0..count {
      // No two are alike, and their sizes vary.
      model.offered += 1
      bytes = reading(model.offered) + List.filled([0, 0, 0, 5, 16][model.offered % 5], u8(0))
      recorder.append(bytes) catch :buffer_full { continue }
      model.accepted.push(bytes)
    }
    :begin_run => {
      model.offered += 1
      name = "run {model.offered}"
      number = recorder.begin_run(name) catch :buffer_full { return }
      model.runs.push((name, model.accepted.size))
      expect number == model.runs.size
    }
    :cancel_run => {
      count = recorder.cancel_run() catch CancelRefusal(refusal) {
        expect (refusal is :no_run) == model.runs.is_empty()
        return
      }

      expect model.runs.size > recorder.safe_runs()
      (_, first) = model.runs.remove(model.runs.size - 1)
      expect count == model.accepted.size - first
      model.accepted.truncate(first)
    }
    :run(millis) => run_for(edit recorder, millis * 1ms)
    :flush => {
      recorder.flush()
      expect recorder.confirmed() == model.accepted.size
      expect recorder.safe_runs() == model.runs.size
    }
  }
}

fn run_session(edit recorder: Recorder, edit model: Model, session: Session) {
  for action in session.actions {
    act(edit recorder, edit model, action) catch DriveError(:power_lost) { break }
  }

  expect recorder.accepted() == model.accepted.size
  model.confirmed = recorder.confirmed()
  model.safe_runs = recorder.safe_runs()
  unsafe_runs = recorder.unsafe_runs().map(run => (copy run.name, Int(run.first_reading)))
  expect unsafe_runs == model.runs[model.safe_runs..]
  expect unsafe_runs.all(((_, first)) => first >= model.confirmed)
}

// Checks the tape's runs, once the model has just the readings that survived.
fn check_runs(edit model: Model) {
  found = listed()
  survivors = found.count(run => run.0 > 0)
  expect model.safe_runs <= survivors <= model.runs.size

  // A run isn't lost if a reading after its start survived.
  expect model.runs[survivors..].all(((_, first)) => first >= model.accepted.size)
  model.runs.truncate(survivors)

  var expected = List<(Int, Text, Int, Int)>()
  for number in 0..=survivors {
    (name, first) = if number == 0 { ("", 0) } else { model.runs[number - 1] }
    end = if number < survivors { model.runs[number].1 } else { model.accepted.size }
    if number == 0 and end == 0 { continue }
    expected.push((number, name, first, end - first))
    expect in_run(number) == model.accepted[first..end]
  }

  expect found == expected
}

test "whatever is confirmed reads back, through any run of flaws and power cuts" (
  sessions: Sessions,
  flaw_percent: Percent,
  seed: Int,
) {
  var tape = SimulatedDrive(small, Faults { chance: F64(flaw_percent) / 100.0, seed })
  var model = Model {}
  with Drive = edit tape { _ = Recorder.start(options) }
  for session in sessions {
    var recorder = with Drive = edit tape {
      if session.is_new_recording { Recorder.start(options) } else { Recorder.resume(options) }
    }

    if session.is_new_recording { model = Model { offered: model.offered } }
    expect recorder.current_run().number == model.runs.size
    expect recorder.confirmed() == model.accepted.size

    tape.cut_power_after(session.cut_after * 1ms)
    with Drive = edit tape, Drive = (ForwardOnly {}) {
      run_session(edit recorder, edit model, session)
    }

    tape.restart()

    found = with Drive = edit tape { on_tape() }
    expect found.size >= model.confirmed and model.accepted.starts_with(found)

    // What has been found once has to stay.
    model.accepted = found
    with Drive = edit tape { check_runs(edit model) }
  }
}

test "a power cut while a new recording starts leaves the old one whole, or the new one empty" {
  var used = SimulatedDrive(steady, Faults { chance: 0.3 })
  with Drive = edit used {
    var older = Recorder.start(options)
    append_some(edit older, 12)
    older.flush()
  }

  // Reading the labels ends after about 2.5 s, and writing them is from 3.5 s to 4 s.
  var outcomes = Set<Int>()
  for millis in 3400..4100 by 3 {
    var tape = copy used
    tape.cut_power_after(millis * 1ms)
    has_started = with Drive = edit tape {
      {
        _ = Recorder.start(options)
        true
      } catch :power_lost {
        false
      }
    }

    tape.restart()
    found = with Drive = edit tape { on_tape() }
    expect found.is_empty() or (not has_started and found == readings(12))
    outcomes.add(found.size)
  }

  expect outcomes.size == 2
}
