// The program that test/runs.sh builds and runs. It records, cancels, lists and reads runs at full
// size on the default drive, and fails if any is wrong. It prints the tape times, which don't
// depend on the machine.

import streamtape { NoSuchRun, Recorder, Refusal, Run }
import ../drive { Drive, DriveError }
import ../simulator { Faults, SimulatedDrive }

data Wrong { what: Text }

Wrong is Shown {
  fn text(self) -> Text { "it isn't so that {@what}" }
}

fn check(is_so: Bool, what: Str) {
  if not is_so { fail Wrong { what } }
}

// A reading has its run's name, and a serial number that no other reading has.
fn make_reading(name: Str, serial: Int) -> [u8; 1000] {
  var bytes = [u8(0); 1000]
  bytes[..name.size].copy_from(name.bytes)
  bytes.store_le64(64, u64(serial))
  bytes
}

fn serial_of(reading: [u8]) -> Int { Int(reading.load_le64(64)) }

// Returns the serial numbers of a run's readings, each of which has to have its name.
fn serials_in(run: Run) -> List<Int> {
  var serials = List<Int>()
  count = streamtape.read_run(run.number, reading => {
    check(reading == make_reading(run.name, serial_of(reading))[..], "a reading is its run's")
    serials.push(serial_of(reading))
  })

  check(count == run.count and count == serials.size, "a run has as many readings as are listed")
  serials
}

type Source { interval: Duration, serial: Int = 0 }

fn Source.feed(edit self, edit recorder: Recorder, name: Str, count: Int) {
  for _ in 0..count {
    @serial += 1
    recorder.append(make_reading(name, @serial - 1))
    recorder.run_until(Drive.now() + @interval)
  }
}

// Records 400 MB at 5 MB/s on a bad tape, and cuts the power 20 times.
fn through_power_cuts() {
  var tape = SimulatedDrive(faults: Faults { chance: 0.2, seed: 1 })
  var source = Source { interval: 200us }, names = List<Text>()
  for session in 1..=21 {
    var recorder = with Drive = edit tape {
      if session == 1 { Recorder.start() } else { Recorder.resume() }
    }

    // The tape is moving after 2.7 s, and each session leaves about 19,000 readings on it.
    names.truncate(recorder.safe_runs())
    if session <= 20 { tape.cut_power_after(4800ms + session * 9871us) }
    with Drive = edit tape {
      {
        while session <= 20 or recorder.accepted() < 400_000 {
          names.push("from {source.serial}")
          name = names[names.size - 1]
          check(recorder.begin_run(name) == names.size, "runs are numbered in order")
          source.feed(edit recorder, name, 2000)
        }

        recorder.flush()
      } catch DriveError(:power_lost) {}
    }

    tape.restart()
    with Drive = edit tape { check_survivors(names, recorder.safe_runs()) }
  }

  Console.print("through 20 power cuts: {names.size} runs, from {source.serial} readings offered")
}

fn check_survivors(names: [Text], safe_runs: Size) {
  listed = streamtape.list_runs()
  check(listed.size >= safe_runs, "every safe run is listed")
  check(names.starts_with(listed.map(run => copy run.name)), "runs keep their names")

  var whole = List<Int>()
  _ = streamtape.read_back(reading => whole.push(serial_of(reading)))
  check(listed.flat_map(run => serials_in(run)) == whole, "the runs make up the whole recording")
}

// Records runs of 9,500 readings at 8 MB/s, or as many readings with no runs. Returns the slots
// used.
fn record_evenly(edit tape: SimulatedDrive, runs: Int, prefix: Str?) -> Int {
  var source = Source { interval: 125us }, repositionings = 0
  var recorder = with Drive = edit tape { Recorder.start() }
  writes = tape.stats.writes
  for number in 1..=runs {
    name = "{prefix else ""} {number}"
    if prefix is not none { _ = recorder.begin_run(name) }
    with Drive = edit tape { source.feed(edit recorder, name, 9500) }
    if source.serial <= 40_000 { repositionings = tape.stats.repositionings }
  }

  with Drive = edit tape { recorder.flush() }
  check(tape.stats.repositionings == repositionings, "the tape keeps moving")
  tape.stats.writes - writes
}

fn even_run(number: Size, prefix: Str) -> Run {
  Run { number, name: "{prefix} {number}", first_reading: (number - 1) * 9500, count: 9500 }
}

fn check_time(what: Str, start: Duration) {
  Console.print("{what}: {Drive.now() - start}")
  check(Drive.now() - start <= 65s, "it takes at most 65 s")
}

fn check_list(edit tape: SimulatedDrive, runs: Size, prefix: Str) {
  tape.restart()
  with Drive = edit tape {
    start = Drive.now()
    expected = List.filled_by(runs, index => even_run(index + 1, prefix))
    check(streamtape.list_runs() == expected, "the list has just the runs that were recorded")
    check_time("listing {runs} runs", start)
  }
}

fn on_a_full_tape() {
  var tape = SimulatedDrive(faults: Faults { chance: 0.01, seed: 1 })
  without_runs = record_evenly(edit tape, 200, none)
  with_runs = record_evenly(edit tape, 200, "mach")
  Console.print("slots for 1,900 MB: {with_runs} with runs, and {without_runs} without")
  check(with_runs * 100 <= without_runs * 102, "runs take at most 2% more tape")

  check_list(edit tape, 200, "mach")
  for number in [1, 100, 200] {
    tape.restart()
    with Drive = edit tape {
      (start, run) = (Drive.now(), even_run(Size(number), "mach"))
      expected = List.filled_by(9500, index => run.first_reading + index)
      check(serials_in(run) == expected, "a run has its own readings")
      check_time("reading run {number}", start)
    }
  }

  // A short recording hides the long one, and its catalogs too.
  _ = record_evenly(edit tape, 3, "yaw")
  check_list(edit tape, 3, "yaw")
  for number in [4, 200] {
    with Drive = edit tape {
      _ = streamtape.read_run(number, _ => check(false, "no reading is given")) catch NoSuchRun(_) {
        continue
      }

      check(false, "an older recording's run can't be read")
    }
  }
}

// Fills the buffer with as many readings as it can hold, in so many runs, and cancels them all.
fn cancel_a_full_buffer(runs: Int) {
  var tape = SimulatedDrive()
  var recorder = with Drive = edit tape { Recorder.start() }
  recorder.append("kept")
  for number in 1..=runs {
    _ = recorder.begin_run("false")
    while number == runs or recorder.accepted() <= number * 10_000 {
      recorder.append([]) catch Refusal.buffer_full { break }
    }
  }

  accepted = recorder.accepted()
  var canceled = 0
  for _ in 0..runs { canceled += recorder.cancel_run() }
  check(canceled == accepted - 1 and recorder.buffered_blocks() == 1, "all the runs are dropped")
  with Drive = edit tape {
    recorder.flush()
    kept = Run { number: 0, name: "", first_reading: 0, count: 1 }
    check(streamtape.list_runs() == [kept], "only what came before them is on the tape")
  }

  Console.print("canceled {canceled} readings, in {runs.with_noun("run", "runs")}")
}

fn main() {
  for runs in [1, 800] { cancel_a_full_buffer(runs) }
  through_power_cuts()
  on_a_full_tape()
}
