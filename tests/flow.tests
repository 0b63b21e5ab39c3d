// A steady flow of readings, for the tests that feed a simulated drive with one.

import streamtape { Recorder, Refusal }
import ../drive { Drive }
import ../simulator { SimulatedDrive }
import ./helpers { run_for }

with Drive = SimulatedDrive()

// A reading of this size comes at each interval. A run may begin after every so many, and so may
// one that's canceled at once. Flows with different batches have different readings.
pub data Flow {
  size: Size,
  interval: Duration,
  readings_per_run: Size? = none,
  readings_per_false_run: Size? = none,
  batch: u8 = 0,
}

// The interval is rounded down, so the flow is never slower than was asked for.
pub fn Flow.at(bytes_per_second: Int, size: Size) -> Flow {
  Flow { size, interval: size * 1_000_000 / bytes_per_second * 1us }
}

// A reading starts with its number, and the rest is its batch.
pub fn Flow.reading(self, number: Size) -> List<u8> {
  var bytes = List.filled(@size, @batch)
  bytes.store_le64(0, u64(number))
  bytes
}

// What the drive did during a flow, and how many readings and runs the buffer had no room for.
pub data Outcome { writes: Int, repositionings: Int, speed_changes: Int, refusals: Int }

// Offers the recorder a flow for this long, whether or not it has room.
pub fn offer(edit recorder: Recorder, flow: Flow, time: Duration) -> Outcome {
  var reading = flow.reading(0), refusals = 0
  (before, end) = (Drive.stats, Drive.now() + time)
  while Drive.now() < end {
    if flow.readings_per_run is some(count)
        and recorder.accepted() >= recorder.current_run().number * count {
      _ = recorder.begin_run("a run") catch Refusal.buffer_full {
        refusals += 1
        0
      }
    }

    if flow.readings_per_false_run is some(count) and recorder.accepted() % count == 0 {
      {
        _ = recorder.begin_run("a false run")
        _ = recorder.cancel_run()
      } catch Refusal.buffer_full {
        refusals += 1
      }
    }

    reading.store_le64(0, u64(recorder.accepted()))
    recorder.append(reading) catch Refusal.buffer_full { refusals += 1 }
    run_for(edit recorder, flow.interval)
  }

  Outcome {
    writes: Drive.stats.writes - before.writes,
    repositionings: Drive.stats.repositionings - before.repositionings,
    speed_changes: Drive.stats.speed_changes - before.speed_changes,
    refusals,
  }
}

// Offers a flow, and fails the test if any of it is refused.
pub fn feed(edit recorder: Recorder, flow: Flow, time: Duration) -> Outcome {
  outcome = offer(edit recorder, flow, time)
  expect outcome.refusals == 0
  outcome
}
