// How much tape a trickle of readings takes, and what counts as one.

import random
import streamtape { CancelRefusal, Capacity, Options, Recorder, Refusal, RunRefusal }
import ../drive { Drive }
import ../simulator { Mechanics, SimulatedDrive }
import ./flow { Flow, offer }
import ./helpers { listed, on_tape, run_for }
import ./streaming

with Drive = SimulatedDrive()

fn ten_bytes(number: Int) -> List<u8> { number.zero_pad(10).into_bytes() }

test "a trickle doesn't run through the tape" with Drive = SimulatedDrive(streaming.mechanics) {
  var recorder = Recorder.start(streaming.options)
  stats = streaming.feed_at(edit recorder, 2, seconds: 600)

  // The readings would fill 120 blocks, and the slowest speed would cover 6,000 slots.
  expect stats.writes <= 3 * 120 and stats.repositionings <= 60
  expect recorder.accepted() - recorder.confirmed() <= 2 * 12
}

test "a trigger that chatters doesn't keep the tape moving" {
  var recorder = Recorder.start()
  for number in 0..30_000 {
    recorder.append(ten_bytes(number))
    _ = recorder.begin_run("false")
    expect recorder.cancel_run() == 0
    run_for(edit recorder, 20ms)
  }

  expect Drive.stats.writes <= 400
  recorder.flush()
  expect on_tape() == List.filled_by(30_000, number => ten_bytes(number))
  expect listed() == [(0, "", 0, 30_000)]
}

test "a short wait doesn't let a trickle keep the tape moving, though it still starts it" {
  var recorder = Recorder.start(Options { max_wait: each(50ms, 0s, 20ms) })
  for number in 0..30_000 {
    recorder.append(ten_bytes(number))
    run_for(edit recorder, 20ms)
  }

  expect Drive.stats.writes <= 3000
  run_for(edit recorder, 3s)
  expect recorder.confirmed() == 30_000
}

// Begins a run with a few readings, lets it last for this long, and cancels it if it still can.
fn chatter(edit recorder: Recorder, count: Size, time: Duration) {
  _ = recorder.begin_run("false") catch RunRefusal(:too_many_runs(_)) { return }
  for number in 0..count { recorder.append(ten_bytes(number)) }
  if time > 0s { run_for(edit recorder, time) }
  _ = recorder.cancel_run() catch CancelRefusal(:too_late) { 0 }
}

test "no trickle keeps the tape moving, or is left waiting" (seed: Int) {
  var dice = random.new(seed)
  options = Options {
    buffer_blocks: dice.between(2, [4, 12, 64][dice.below(3)]),
    max_wait: dice.below([1, 100, 2000, 12_000][dice.below(4)]) * 1ms,
    padding_slots: u32([0, 1, 32, 1000][dice.below(4)]),
  }

  (interval, size) = (dice.between(5, 60) * 1ms, dice.below(41))
  (chatters, false_time) = (dice.below(3), [0s, interval / 2][dice.below(2)])
  var tape = SimulatedDrive(Mechanics { gap_time: [500us, 40ms][dice.below(2)] })
  var recorder = with Drive = edit tape { Recorder.start(options) }
  before = tape.stats
  with Drive = edit tape {
    // When each reading has to be confirmed by. It may just miss one start, and need the next.
    var deadlines = List<Duration>()
    for _ in 0..1000 {
      {
        recorder.append(List.filled(size, u8(1)))
        for _ in 0..chatters { chatter(edit recorder, dice.below(2), false_time) }
      } catch Refusal.buffer_full {}

      deadlines.grow_to(recorder.accepted(), Drive.now() + options.max_wait + 2.5s)
      run_for(edit recorder, interval)
      expect deadlines.get(recorder.confirmed()) is not some(deadline) or Drive.now() <= deadline
    }
  }

  // A start takes a few slots. Beyond those, the readings pay for twice the tape that they fill, or
  // six times that in a buffer so small that two blocks get the top speed.
  starts = tape.stats.repositionings - before.repositionings
  filled = (recorder.accepted() * (max(size, 10) + 4)).ceil_div(65_536)
  paid = filled * if options.buffer_blocks <= 4 { 12 } else { 2 }
  expect tape.stats.writes - before.writes <= 5 * starts + paid
}

test "200 KB/s doesn't keep the tape moving, in a buffer so small that the speed keeps changing" {
  options = Options { buffer_blocks: each(2, 3, 4, 8), max_wait: each(0s, 50ms, 10s) }
  has_chatter = each(false, true)
  var recorder = Recorder.start(options)
  for _ in 0..3000 {
    {
      recorder.append([u8(1); 4000])
      if has_chatter { chatter(edit recorder, 0, 0s) }
    } catch Refusal.buffer_full {}

    run_for(edit recorder, 20ms)
  }

  // A tape that kept moving would take 1,830 slots or more, and the readings fill 183.
  expect Drive.stats.writes <= 4 * 183
}

test "a reading isn't left waiting for a drive that takes an hour to stop"
    with Drive = SimulatedDrive(Mechanics { gap_time: 1h }) {
  max_wait = each(0s, 50ms, 10s)
  var recorder = Recorder.start(Options { max_wait })
  for number in 0..1000 {
    recorder.append(ten_bytes(number))
    run_for(edit recorder, 20ms)
  }

  run_for(edit recorder, max_wait + 1.5s)
  expect recorder.confirmed() == 1000
}

// A rate, a buffer, a wait, how many readings there are for each false run, and the most writes.
type Case = (Int, Capacity, Duration, Size?, Int)

// A short wait and a chattering trigger hurry part-filled blocks to the tape, which these flows pay
// for. The counts are what they'd take if there were no limit on that.
test "a flow of 2 MB/s or more isn't taken for a trickle" {
  (rate, buffer_blocks, max_wait, readings_per_false_run, writes) = each<Case>(
    (2_000_000, 4, 0s, none, 989),
    (2_000_000, 8, 0s, none, 171),
    (3_000_000, 12, 20ms, none, 228),
    (2_000_000, 4, 10s, 1, 993),
    (2_100_000, 20, 200ms, 10, 175),
  )

  var recorder = Recorder.start(Options { buffer_blocks, max_wait, padding_slots: 0 })
  flow = Flow { ..Flow.at(rate, size: 1000), readings_per_false_run }
  expect offer(edit recorder, flow, 5s).repositionings == 1
  expect Drive.stats.writes <= writes
}
