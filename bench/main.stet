// The load that the package is tuned on: a day of wind tunnel captures, all on one simulated tape.
// What it prints doesn't depend on the machine, so two builds can be compared by it.

import cli
import random
import streamtape { Recorder, Refusal }
import ../demo/mismatch { Mismatch }
import ../demo/tunnel { Tunnel }
import ../drive { BlockSize, Drive, DriveError }
import ../simulator { Faults, Mechanics, SimulatedDrive }

// Makes five recordings, each through two power cuts, and reads each one back.
data Settings is cli.Cli {
  kilobytes: u32 = 800_000,        // the size of each recording
  block_size: BlockSize = 65_536,  // the size of the drive's blocks, which is at least 2,084
  flaws_per_mille: u8 = 10,        // how many writes in a thousand have a flaw
}

data Sizes { least: u16, most: u16 }

const large = Sizes { least: 128, most: 2048 }
const small = Sizes { least: 16, most: 128 }
const power_cuts = 2

// Readings are cut from noise that's made beforehand, so that the time goes to the package.
type Sensor { sizes: Sizes, noise: List<u8> }

fn Sensor.new(sizes: Sizes, seed: Int) -> Sensor {
  var rng = random.new(seed)
  Sensor { sizes, noise: rng.bytes(65_536 + Int(sizes.most)) }
}

// The same number always gives the same reading, so a tape can be checked without a copy of it.
fn Sensor.reading(self, number: Size) -> [u8] {
  product = u64(number) *% 0x9e37_79b9_7f4a_7c15
  hash = (product ^ (product >> 32)) *% 0xd6e8_feb8_6659_fd93
  choices = Int(@sizes.most) - @sizes.least + 1
  size = @sizes.least + ((Int(hash >> 48) * choices) >> 16)
  start = Int(u16.wrap(hash >> 32))
  @noise[start..start + size]
}

type Capture { sensor: Sensor, tunnel: Tunnel, bytes: Int = 0, refused: Int = 0 }

fn Capture.record_until(edit self, edit recorder: Recorder, bytes: Int) {
  while @bytes < bytes {
    reading = @sensor.reading(recorder.accepted())
    recorder.append(reading) catch Refusal.buffer_full { @refused += 1 }
    @bytes += reading.size
    recorder.run_until(Drive.now() + @tunnel.time_to_next(reading.size))
  }
}

// Makes one recording, and returns how many readings it has.
fn Capture.record(edit self, edit tape: SimulatedDrive, bytes: Int) -> Int {
  var recorder = with Drive = edit tape { Recorder.start() }
  for cut in 1..=power_cuts {
    with Drive = edit tape { @record_until(edit recorder, bytes * cut / (power_cuts + 1)) }
    tape.cut_power_after(3ms)
    with Drive = edit tape {
      @record_until(edit recorder, Int.max_value()) catch DriveError(:power_lost) {}
    }

    tape.restart()
    confirmed = recorder.confirmed()
    recorder = with Drive = edit tape { Recorder.resume() }
    if recorder.confirmed() < confirmed { fail Mismatch { reading: recorder.confirmed() } }
  }

  with Drive = edit tape {
    @record_until(edit recorder, bytes)
    recorder.flush()
  }

  recorder.confirmed()
}

fn verify(sensor: Sensor, confirmed: Int) {
  var number: Size = 0
  _ = streamtape.read_back(reading => {
    if reading != sensor.reading(number) { fail Mismatch { reading: number } }
    number += 1
  })

  if number != confirmed { fail Mismatch { reading: min(number, confirmed) } }
}

fn main() -> u8 {
  settings = cli.read<Settings>("bench") catch e { return cli.report(e) }
  faults = Faults { chance: F64(settings.flaws_per_mille) / 1000.0, seed: 1 }
  var tape = SimulatedDrive(Mechanics { block_size: settings.block_size }, faults)
  for seed, sizes in [large, small, large, small, large] {
    var capture = Capture { sensor: Sensor(sizes, seed), tunnel: Tunnel(seed) }
    confirmed = capture.record(edit tape, Int(settings.kilobytes) * 1000)
    with Drive = edit tape {
      verify(capture.sensor, confirmed)
      Console.print("{confirmed} read back and {capture.refused} refused, by {Drive.now()}")
    }
  }

  Console.print("{tape.stats}")
  0
}
