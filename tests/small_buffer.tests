// Steady flows through small buffers, on the default drive with no flaws.

import streamtape { Options, Recorder, Refusal }
import ../drive { Drive }
import ../simulator { SimulatedDrive }
import ./helpers { run_for }

with Drive = SimulatedDrive()

// A reading of this size comes at each interval.
data Flow { size: Size, interval: Duration }

data Setbacks { repositionings: Int = 0, refusals: Int = 0 }

// Each reading starts with its number.
fn feed(edit recorder: Recorder, flow: Flow, time: Duration) -> Setbacks {
  var reading = List.filled(flow.size, u8(0)), refusals = 0
  (repositionings, end) = (Drive.stats.repositionings, Drive.now() + time)
  while Drive.now() < end {
    reading.store_le64(0, u64(recorder.accepted()))
    recorder.append(reading) catch Refusal.buffer_full { refusals += 1 }
    run_for(edit recorder, flow.interval)
  }

  Setbacks { repositionings: Drive.stats.repositionings - repositionings, refusals }
}

test "a small buffer keeps up with a slow flow, once the tape is going" {
  (buffer_blocks, interval) = each((8, 476us), (12, 400us), (8, 200us))
  flow = Flow { size: 1000, interval }
  var recorder = Recorder.start(Options { buffer_blocks })
  _ = feed(edit recorder, flow, 5s)
  expect feed(edit recorder, flow, 30s) == Setbacks {}

  recorder.flush()
  var expected = List.filled(flow.size, u8(0)), number: u64 = 0
  count = streamtape.read_back(reading => {
    expected.store_le64(0, number)
    expect reading == expected[..]
    number += 1
  })

  expect count == recorder.accepted()
}
