// Steady flows through small buffers, on the default drive with no flaws.

import random
import streamtape { Capacity, Options, Recorder }
import ../drive { Drive }
import ../simulator { SimulatedDrive }
import ./flow { Flow, feed, offer }

with Drive = SimulatedDrive()

test "a small buffer keeps up with a slow flow, once the tape is going" {
  (buffer_blocks, interval) = each((8, 476us), (12, 400us), (8, 200us))
  flow = Flow { size: 1000, interval }
  var recorder = Recorder.start(Options { buffer_blocks })
  _ = offer(edit recorder, flow, 5s)
  expect feed(edit recorder, flow, 30s).repositionings == 0

  recorder.flush()
  var number: Size = 0
  count = streamtape.read_back(reading => {
    expect reading == flow.reading(number)
    number += 1
  })

  expect count == recorder.accepted()
}

// The smallest buffers are the hardest, so they're drawn most often.
fn any_small_buffer(edit dice: random.Rng) -> Capacity {
  dice.between(8, [10, 20, 64][dice.below(3)])
}

fn any_options(buffer_blocks: Capacity, edit dice: random.Rng) -> Options {
  Options {
    buffer_blocks,
    max_wait: [0s, 20ms, 10s, 10s][dice.below(4)],
    padding_slots: u32([dice.below(4), 32][dice.below(2)]),
  }
}

// The one repositioning is what gets the tape going.
fn never_stops(flow: Flow, options: Options) -> Bool {
  var recorder = Recorder.start(options)
  offer(edit recorder, flow, 4s).repositionings == 1
}

test "with 8 blocks or more, no steady flow that the speeds cover stops the tape" (seed: Int) {
  set_time_limit(120s)

  // Slow flows are the hardest, so they're drawn most often.
  var dice = random.new(seed)
  rate = dice.between(2_000_000, [3_000_000, 5_000_000, 16_000_000][dice.below(3)])
  size = dice.between(100, [2000, 65_500][dice.below(2)])
  options = any_options(any_small_buffer(edit dice), edit dice)
  expect never_stops(Flow.at(rate, size), options)
}

test "beginning runs and writing their catalogs never stops the tape in a steady flow" (seed: Int) {
  set_time_limit(120s)

  var dice = random.new(seed)
  rate = dice.between(2_000_000, [2_100_000, 3_000_000, 6_000_000][dice.below(3)])
  size = dice.between(1000, [2000, 65_500][dice.below(2)])
  options = any_options(any_small_buffer(edit dice), edit dice)

  // The first catalog is due in slot 127, about 2 s after the slowest flow gets the tape going.
  readings_per_run = dice.between(40_000, 2_000_000).ceil_div(size)
  expect never_stops(Flow { ..Flow.at(rate, size), readings_per_run }, options)
}

test "canceling runs never stops the tape in a steady flow" (seed: Int) {
  set_time_limit(120s)

  var dice = random.new(seed)
  rate = dice.between(2_000_000, [2_100_000, 3_000_000][dice.below(2)])
  size = dice.between(1000, [2000, 65_500][dice.below(2)])
  options = Options { ..any_options(dice.between(8, 20), edit dice), max_wait: 10s }
  readings_per_false_run = dice.between(1, 500_000).ceil_div(size)
  expect never_stops(Flow { ..Flow.at(rate, size), readings_per_false_run }, options)
}

// These sizes fill a block exactly, or leave as much of it empty as they can.
test "a flow of 2 MB/s never stops the tape, however badly its readings fit a block" {
  size = each(21_831, 32_748, 32_749, 65_500)
  options = Options { buffer_blocks: each(8, 16), padding_slots: u32(each(0, 1, 2, 3, 32)) }
  expect never_stops(Flow.at(2_000_000, size), options)
}

// The buffers that README.md gives for a flow: once the tape is going, and from the first.
fn recommended(bytes_per_second: Int) -> (Capacity, Capacity) {
  if bytes_per_second < 2_000_000 { return (48, 48) }
  (max(8, (2 * bytes_per_second).ceil_div(1_000_000)), (24 * bytes_per_second).ceil_div(1_000_000))
}

test "README.md's buffers refuse nothing from 2 to 15 MB/s, and keep the tape moving" {
  rate = each(2, 3, 4, 5, 7, 9, 11, 13, 15) * 1_000_000
  flow = Flow { ..Flow.at(rate, size: 1000), readings_per_run: each(none, 500) }
  (once_going, from_the_first) = recommended(rate)
  var recorder = Recorder.start(Options { buffer_blocks: once_going })
  _ = offer(edit recorder, flow, 2s)
  expect feed(edit recorder, flow, 3s).repositionings == 0

  recorder = Recorder.start(Options { buffer_blocks: from_the_first })
  expect feed(edit recorder, flow, 3s).repositionings == 1
}

test "README.md's buffer refuses nothing in a slow flow, once the tape is going" {
  set_time_limit(120s)

  (rate, size) = (each(2..=40) * 50_000, each(100, 1000, 2044))
  flow = Flow { ..Flow.at(rate, size), readings_per_run: each<Size?>(none, 2_000_000 / size) }
  var recorder = Recorder.start(Options { buffer_blocks: recommended(rate).0 })
  _ = offer(edit recorder, flow, 5s)
  expect offer(edit recorder, flow, 30s).refusals == 0
}

test "README.md's buffers refuse nothing in any steady flow, with any runs and options" (
  seed: Int,
) {
  set_time_limit(120s)

  // Flows around the slowest speed are the hardest, so they're drawn most often.
  var dice = random.new(seed)
  rate = dice.between(1000, [1_000_000, 2_200_000, 2_200_000, 15_000_000][dice.below(4)])
  size = dice.between(if rate < 3_000_000 { 100 } else { 1000 }, 2048)
  readings_per_run = if dice.chance(0.5) { dice.between(100_000, 2_000_000) / size } else { none }
  flow = Flow { ..Flow.at(rate, size), readings_per_run }
  (once_going, from_the_first) = recommended(rate)
  is_from_the_first = dice.chance(0.5)
  buffer_blocks = if is_from_the_first { from_the_first } else { once_going }
  var recorder = Recorder.start(any_options(buffer_blocks, edit dice))

  at_first = offer(edit recorder, flow, 2s).refusals
  if is_from_the_first { expect at_first == 0 }
  expect offer(edit recorder, flow, if rate < 2_000_000 { 10s } else { 1s }).refusals == 0
}
