// A made-up wind tunnel. Each run is a series of gusts, and there's a pause between runs.

import random

// Readings come at a steady rate until the phase ends. In a pause, there are none.
type Phase { bytes_per_second: Int, ends: Duration }

pub type Tunnel {
  rng: random.Rng,
  phase: Phase,
  gusts_left: Int = 0,
  time: Duration = 0s,

  // The run that it's in, counting from 1.
  pub readonly run: Int = 0,
}

pub fn Tunnel.new(seed: Int) -> Tunnel {
  Tunnel { rng: random.new(seed), phase: Phase { bytes_per_second: 0, ends: 0s } }
}

// Returns how long it takes for the next reading to come, given its size.
pub fn Tunnel.time_to_next(edit self, size: Size) -> Duration {
  start = @time
  while @time >= @phase.ends or @phase.bytes_per_second == 0 {
    @time = max(@time, @phase.ends)
    @begin_phase()
  }

  @time += 1s * size / @phase.bytes_per_second
  @time - start
}

fn Tunnel.begin_phase(edit self) {
  (megabytes_per_second, millis) = if @gusts_left == 0 {
    @run += 1
    @gusts_left = @rng.between(8, 16)
    (0, @rng.between(500, 5000))
  } else {
    @gusts_left -= 1
    if @rng.chance(0.2) {
      (@rng.between(14, 22), @rng.between(200, 1000))  // A surge can outrun the top speed.
    } else {
      (@rng.between(1, 8), @rng.between(500, 3000))
    }
  }

  @phase = Phase { bytes_per_second: megabytes_per_second * 1_000_000, ends: @time + millis * 1ms }
}

pub const largest_reading = 2048

// Makes the reading with this number, and returns its size. The same number always gives the same
// bytes, so a tape can be checked without keeping a copy of it.
pub fn make_reading(number: Int, edit bytes: [u8; largest_reading]) -> Size {
  var rng = random.new(number)
  size = 8 * (16 + rng.below(largest_reading / 8 - 15))
  for at in 0..size by 8 { bytes.store_le64(at, rng.next()) }
  size
}
