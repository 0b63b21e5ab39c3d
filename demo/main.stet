// Records made-up wind tunnel runs on a flawed tape, through power cuts, and checks what reads
// back.

import cli
import streamtape { Recorder, Refusal, RunStart }
import ../drive { Drive }
import ../simulator { Faults, Mechanics, SimulatedDrive }
import ./mismatch { Mismatch }
import ./tunnel { Tunnel, largest_reading, make_reading }

// Records made-up wind tunnel runs on a simulated tape, and reads them back.
data Settings is cli.Cli {
  megabytes: u16 = 400,  // how much to record
  power_cuts: u8 = 0,    // how many times the power fails
  seed: Int = 1,         // chooses the runs and the tape's flaws
  one_speed: Bool,       // use a drive that only has the top speed, for comparison
}

data Totals {
  bytes: Int = 0,
  refused: Int = 0,
  confirmed: Int = 0,
  failed_checks: Int = 0,
  most_blocks: Int = 0,
  runs: List<RunStart> = [],
}

data RunMismatch { number: Int }

RunMismatch is Shown {
  fn text(self) -> Text { "run {@number} isn't on the tape as it was recorded" }
}

// Records until the tunnel has produced this many bytes in all.
fn capture(edit recorder: Recorder, edit source: Tunnel, edit totals: Totals, until_bytes: Int) {
  var bytes = [u8(0); largest_reading], named_run = 0
  while totals.bytes < until_bytes {
    size = make_reading(recorder.accepted(), edit bytes)
    recorder.run_until(Drive.now() + source.time_to_next(size))

    // A tunnel can't wait, so all that can be done with a refused reading is to count it.
    {
      if named_run != source.run {
        name_run(edit recorder, edit totals, "tunnel run {source.run}")
        named_run = source.run
      }

      recorder.append(bytes[..size])
    } catch Refusal.buffer_full {
      totals.refused += 1
    }

    totals.bytes += size
    totals.most_blocks = max(totals.most_blocks, recorder.buffered_blocks())
  }
}

// After a power cut, the tunnel may still be in the run that the tape ends with.
fn name_run(edit recorder: Recorder, edit totals: Totals, name: Str) {
  if recorder.current_run().name == name { return }
  number = recorder.begin_run(name)
  totals.runs.push(RunStart { number, name, first_reading: recorder.accepted() })
}

fn record(edit tape: SimulatedDrive, settings: Settings) -> Totals {
  var source = Tunnel(settings.seed), totals = Totals {}
  sessions = Int(settings.power_cuts) + 1
  for session in 1..=sessions {
    with Drive = edit tape {
      var recorder = if session == 1 { Recorder.start() } else { Recorder.resume() }
      if recorder.confirmed() < totals.confirmed { fail Mismatch { reading: recorder.confirmed() } }
      totals.runs.truncate(recorder.safe_runs())
      if session > 1 {
        Console.print("  recovered {recorder.confirmed().with_commas()}")
      }

      until_bytes = Int(settings.megabytes) * 1_000_000 * session / sessions
      capture(edit recorder, edit source, edit totals, until_bytes)
      if session == sessions {
        recorder.flush()
      } else {
        Console.print(
          "power cut, with {recorder.confirmed().with_commas()} of {recorder.accepted().with_commas()} readings confirmed"
        )
      }

      totals.confirmed = recorder.confirmed()
      totals.failed_checks += recorder.failed_checks
    }

    tape.restart()
  }

  totals
}

// Checks readings in turn against what the tunnel made. `next` is the number of the one to come.
type Checker { next: Int, expected: [u8; largest_reading] = [0; largest_reading] }

fn Checker.check(edit self, reading: [u8]) {
  size = make_reading(@next, edit @expected)
  if reading != @expected[..size] { fail Mismatch { reading: @next } }
  @next += 1
}

// Reads the tape, and fails unless it has exactly the readings that were confirmed.
fn verify(confirmed: Int) {
  var checker = Checker { next: 0 }
  _ = streamtape.read_back(reading => checker.check(reading))
  if checker.next != confirmed { fail Mismatch { reading: min(checker.next, confirmed) } }
}

// Prints the tape's runs, and fails unless each has the name and the readings that it was given.
fn verify_runs(totals: Totals) {
  runs = streamtape.list_runs()
  if runs.size != totals.runs.size {
    fail RunMismatch { number: min(runs.size, totals.runs.size) + 1 }
  }

  for index, run in runs {
    Console.print(
      "  {run.number}. {run.name}: {run.count.with_commas()} readings from {run.first_reading.with_commas()}"
    )

    var checker = Checker { next: run.first_reading }
    count = streamtape.read_run(run.number, reading => checker.check(reading))
    start = RunStart { number: run.number, name: run.name, first_reading: run.first_reading }
    end = totals.runs.get(index + 1)?.first_reading else totals.confirmed
    if start != totals.runs[index] or checker.next != end or count != run.count {
      fail RunMismatch { number: run.number }
    }
  }
}

fn main() -> u8 {
  settings = cli.read<Settings>("demo") catch e { return cli.report(e) }
  mechanics = if settings.one_speed { Mechanics { speeds: [16_000_000] } } else { Mechanics {} }
  var tape = SimulatedDrive(mechanics, Faults { chance: 0.01, seed: settings.seed })

  totals = record(edit tape, settings)
  stats = tape.stats
  tape_time = with Drive = edit tape { Drive.now() }
  Console.print(
    "the tunnel made {totals.bytes / 1_000_000} MB in {tape_time.seconds()} s of tape time"
  )
  Console.print("slots written: {stats.writes}")
  Console.print("failed checks: {totals.failed_checks}")
  Console.print("repositionings: {stats.repositionings}")
  Console.print("speed changes: {stats.speed_changes}")
  Console.print("most blocks buffered: {totals.most_blocks}")
  Console.print("readings refused: {totals.refused}")

  Console.print("runs: {totals.runs.size}")
  with Drive = edit tape {
    verify_runs(totals)
    verify(totals.confirmed)
  }

  Console.print("all {totals.confirmed.with_commas()} confirmed readings read back unchanged")
  0
}
