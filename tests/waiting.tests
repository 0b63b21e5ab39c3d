// How long a reading or a run waits for a stopped tape, when time passes between calls.

import random
import streamtape { CancelRefusal, Options, Recorder }
import ../drive { Drive }
import ../format/block
import ../simulator { SimulatedDrive }
import ./helpers { append_filled, listed, run_for, time_of }
import ./own_drive { OwnDrive }

with Drive = SimulatedDrive()

// Leaves the tape stopped, with so much on it that any reading of it takes over 10 s.
fn with_a_long_run() -> Recorder {
  var recorder = Recorder.start()
  _ = recorder.begin_run("a")
  for _ in 0..5 {
    append_filled(edit recorder, 30_000, size: 1000)
    recorder.flush()
  }

  run_for(edit recorder, 5s)
  recorder
}

test "a false run has its whole wait after a long read of the tape" {
  var recorder = with_a_long_run()
  match each(0..3) {
    0 => _ = listed()
    1 => _ = streamtape.read_run(1, _ => {})
    else => _ = streamtape.read_back(_ => {})
  }

  writes = Drive.stats.writes
  _ = recorder.begin_run("false")
  append_filled(edit recorder, 10, size: 1000)
  run_for(edit recorder, 9s)
  expect Drive.stats.writes == writes and recorder.cancel_run() == 10
  recorder.flush()
  expect listed() == [(1, "a", 0, 150_000)]
}

test "a reading has its whole wait after a long listing, and no more" {
  var recorder = with_a_long_run()
  _ = listed()
  writes = Drive.stats.writes
  append_filled(edit recorder, 1, size: 1000)
  run_for(edit recorder, 9.9s)
  expect Drive.stats.writes == writes
  run_for(edit recorder, 2.1s)
  expect recorder.confirmed() == 150_001
}

test "a listing between a reading and the next run_until doesn't count toward its wait" {
  var recorder = with_a_long_run()
  writes = Drive.stats.writes
  append_filled(edit recorder, 1, size: 1000)
  expect time_of(() => _ = listed()) > 20s
  run_for(edit recorder, 9.9s)
  expect Drive.stats.writes == writes
  run_for(edit recorder, 2.1s)
  expect recorder.confirmed() == 150_001
}

test "a read back waits for the tape to wind back, unless the drive has been restarted" {
  _ = with_a_long_run()
  expect 13.4s <= time_of(() => _ = streamtape.read_back(_ => {})) <= 13.7s
  Drive.restart()
  expect 11s <= time_of(() => _ = streamtape.read_back(_ => {})) <= 11.2s
}

test "time that passes with no call doesn't count toward a later run's wait"
    with Drive = OwnDrive {} {
  var recorder = Recorder.start()
  Drive.clock += 11s
  _ = recorder.begin_run("false")
  append_filled(edit recorder, 10, size: 1000)
  run_for(edit recorder, 1ms)
  expect recorder.cancel_run() == 10
}

// When a reading or a run was accepted, and when the recorder was first let run after that.
data Arrival { accepted: Duration, noticed: Duration? = none }

fn entries_confirmed(recorder: Recorder) -> Int { recorder.confirmed() + recorder.safe_runs() }

test "a stopped tape starts once its oldest entry has really waited, and not before" (seed: Int)
    with Drive = OwnDrive { start_time: 100ms } {
  var dice = random.new(seed)
  max_wait = dice.below(3000) * 1ms
  var recorder = Recorder.start(Options { max_wait, padding_slots: u32(dice.below(3)) })
  var arrivals = List<Arrival>()
  Drive.starts.clear()
  for _ in 0..100 {
    time = dice.below([20, 500, 4000][dice.below(3)]) * 1ms
    match dice.below(12) {
      0..=2 => append_filled(edit recorder, 1, size: dice.below(3000))
      3 => _ = recorder.begin_run("a run")
      4 => _ = recorder.cancel_run() catch CancelRefusal(_) { 0 }
      5 => Drive.clock += time
      6 => _ = listed()
      else => {
        begun = Drive.now()
        for edit each in arrivals { each.noticed = each.noticed else begun }
        run_for(edit recorder, time)

        // It's confirmed soon after it's due, though the tape may first have to finish a start.
        if arrivals.get(entries_confirmed(recorder))?.noticed is some(noticed) {
          expect Drive.now() < max(noticed + max_wait, begun) + 400ms
        }
      }
    }

    entries = recorder.accepted() + recorder.current_run().number
    arrivals.truncate(Size(entries))
    arrivals.grow_to(Size(entries), Arrival { accepted: Drive.now() })

    // A block's header says how many entries were confirmed, so the next was the oldest.
    for (started, bytes) in replace(edit Drive.starts, []) {
      header = block.open(bytes) else panic("the drive was given a bad block")
      expect started >= arrivals[header.confirmed].accepted + max_wait
    }
  }
}
