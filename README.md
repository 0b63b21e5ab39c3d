# streamtape
This package records a stream of readings on a simulated tape drive, and reads them back. A tape that runs
dry has to stop, back up and get moving again, so the recorder keeps your readings in a fixed buffer and
picks a speed by how full that is. It checks each block just after writing it, and writes a bad one again
further along. Once it has confirmed a reading, that reading survives a power cut. You can also split a
recording into named runs, and read back just one of them.

## Recording and reading back
Add the package with `stet add PATH lab/streamtape`, where PATH is this folder. The simulated drive needs
random numbers, so add an indented line below the entry that this puts in your package.stet:

```text
package lab/streamtape sha384:…
  may use Random.bytes
```

This program records on a tape that has flaws, loses power, carries on, and reads everything back.

```stet
import lab/streamtape { Recorder, Refusal }
import lab/streamtape/drive { Drive, DriveError }
import lab/streamtape/simulator { Faults, SimulatedDrive }

// Takes a reading every millisecond, until there have been `total` of them.
fn capture(edit recorder: Recorder, total: Int) {
  while recorder.accepted() < total {
    recorder.append("pressure {recorder.accepted()}") catch Refusal.buffer_full {
      Log.line("the buffer is full, so a reading wasn't taken")
    }

    recorder.run_until(Drive.now() + 1ms)  // The recorder feeds the drive while you wait.
  }

  recorder.flush()
}

fn main() {
  var tape = SimulatedDrive(faults: Faults { chance: 0.05 })
  tape.cut_power_after(30s)
  with Drive = edit tape {
    var recorder = Recorder.start()
    _ = recorder.begin_run("calibration")
    capture(edit recorder, 60_000) catch DriveError(error) {
      Console.print("{error}, with {recorder.confirmed()} readings confirmed")
    }
  }

  tape.restart()
  with Drive = edit tape {
    var recorder = Recorder.resume()
    Console.print("carrying on from reading {recorder.confirmed()}")
    capture(edit recorder, 60_000)

    var bytes = 0
    count = streamtape.read_back(reading => bytes += reading.size)
    Console.print("read back {count} readings, of {bytes} bytes in all")
    for run in streamtape.list_runs() {
      Console.print("run {run.number}, {run.name}, has {run.count} readings")
    }
  }
}
```

It prints this:

```text
the drive lost power, with 22328 readings confirmed
carrying on from reading 22328
read back 60000 readings, of 828890 bytes in all
run 1, calibration, has 60000 readings
```

| Call | What it does |
|-|-|
| `Recorder.start(options)` | It starts a new recording, in place of the one on the tape. |
| `Recorder.resume(options)` | It finds the end of the tape's recording, and carries on from there. |
| `append(reading)` | It copies a reading into the buffer, or fails with `buffer_full` or `too_large`. It never waits. |
| `run_until(time)` | It feeds the drive until that time. The drive only gets blocks during this call and `flush`. |
| `flush()` | It feeds the drive until everything is safe. Call it before you drop a recorder. |
| `accepted()`, `confirmed()` | They count the readings that were taken and not canceled, and those that are safe. |
| `read_back(visit)` | It visits each reading on the tape, once and in order. |

The default drive has 32,768 slots of 64 KiB, and six speeds from 2 to 16 MB/s. A reading has to fit in one
block, so there it can have 0 to 65,500 bytes. To use a drive of your own, provide the port in drive.stet, and
do all that its comments ask.

A stopped tape starts when you flush, when the buffer is a quarter full, or when the oldest reading or run has
waited for 10 s. That wait counts from your next call of `run_until`. `Options` sets the wait, the buffer's
size, and how long a lull is padded to keep the tape moving.

The buffer has 512 blocks by default, which is 32 MiB. For a steady flow of readings of 100 bytes to 2 KB, the
default drive needs at least the blocks below. Surges and flaws need more.

| To have no reading refused | If the flow may be under 2 MB/s | From 2 to 15 MB/s |
|-|-|-|
| Once the tape is going | 48 | 2 for each MB/s, and at least 8 |
| From the first | 48 | 24 for each MB/s |

## Runs
Runs count from 1, and each holds the readings that are accepted until the next begins. Any readings before
the first are run 0. A recording takes 800 runs, whose names have 1 to 64 bytes and may repeat.

| Call | What it does |
|-|-|
| `begin_run(name)` | It begins a run and returns its number. Like `append`, it may fail with `buffer_full`. |
| `cancel_run()` | It drops the current run and its readings, and returns how many there were. |
| `current_run()` | It gives the run that the next reading will join. Look at it after a resume, since a run that wasn't safe may have been lost. |
| `safe_runs()` | It counts the runs that are safe. |
| `list_runs()` | It lists the tape's runs, each with its number, name, first reading and count. |
| `read_run(number, visit)` | It visits each reading of one run, or fails with `NoSuchRun`. |

You can cancel a run until the drive has been given the block with its start, and after that it fails with
`too_late`. That never happens while the tape stands still, but on a moving tape it may take only milliseconds.

**To read a whole tape, use `read_back`,** and tell the runs apart by their first readings. Each call of
`read_run` searches from the start of the tape. On 1,900 MB in 200 runs, reading every run in turn takes over
two and a half hours of tape time, and a whole read back takes two minutes.

If the drive has just been restarted, listing that tape or reading its last run takes 58 s, and reading run 1
takes 2 s. From the end of the data, listing takes 83 s and run 1 takes 31 s. Those runs cost about 1% more tape
in a steady recording, and a little over 2% with a flush at both ends of each.

Don't give a tape with runs to the version of this package from before runs. It may drop all that follows a
run's start, with no error.

## After a failure
A recorder stops if the power fails, the tape is full, or it's run on a drive other than its own. It still has
what wasn't safe: `each_unconfirmed` visits the readings, and `unsafe_runs` lists the runs. If you move those
readings to a new recorder, begin each of those runs again at its place, or they'll join the wrong run. This
function does that. Copy it, and give it a new recorder whose buffer is empty and at least as large.

```stet
// Gives `next` what `stopped` hadn't made safe, apart from so many of the first readings and runs.
fn move_unsafe(stopped: Recorder, edit next: Recorder, kept_readings: Int, kept_runs: Int) {
  runs = stopped.unsafe_runs().filter(run => run.number > kept_runs)
  var number = stopped.confirmed(), begun = 0
  stopped.each_unconfirmed(reading => {
    while runs.get(begun) is some(run) and run.first_reading <= number {
      _ = next.begin_run(run.name)
      begun += 1
    }

    if number >= kept_readings { next.append(reading) }
    number += 1
  })

  for run in runs[begun..] { _ = next.begin_run(run.name) }
}
```

- **After `reservation_lost` on the wrong drive, or a power cut,** resume on the recorder's own drive, before
  anything else records there. Some of what wasn't safe may be on the tape, so call
  `move_unsafe(stopped, edit next, next.confirmed(), next.safe_runs())`.
- **After `tape_full`,** start on a new tape. The first readings to move belong to the last safe run, so if there
  is one, begin it again and flush. `list_runs` on the full tape has its name. Then call
  `move_unsafe(stopped, edit next, 0, 0)`. The full tape may repeat a little of what you moved, so use only its
  first `stopped.confirmed()` readings and `stopped.safe_runs()` runs.

A copy of a simulated drive passes for the original, to a recorder that began before the copy was made. Never
run that recorder on both, since confirmed readings may be lost, with no error.

NOTES.md has the finer rules.

## What's proved
**Every confirmed reading reads back once, in order and unchanged, whenever the power failed.** `read_back`
visits the recorder's readings from the first, and never a torn block or a leftover from an older recording. It
doesn't fail with a `TapeError`, and if it returns, it has got at least as far as the last confirmed reading.
`resume` finds the same readings, so this holds through any number of power cuts. proved.stet has these claims.

- **Appending** only refuses a reading if it's too large, the buffer is full or the recorder has stopped. Only
  `cancel_run` drops one, and the buffer never grows. `each_unconfirmed` visits just those that aren't confirmed.
- **Confirming** only happens once the drive has read the block back intact, with its readings unchanged, and has
  accepted the recorder's reservation, which is its right to write there. When `flush` returns, every reading is
  confirmed and every run is safe.
- **Writing** always goes to the next slot, so a recorder never goes back.
- **Starting** leaves a new, empty recording. If it fails, the old recording is whole or the new one is empty.
- **Every safe run** is on the tape under its name, and each reading is in the run that it was accepted in.
  `begin_run` only refuses a run that's past the limits, or if the buffer is full or the recorder has stopped.
- **Canceling** drops the latest run and its readings, and nothing else. It never drops a safe run, and it's never
  too late unless the drive has been given a block since the run began.
- **Listing and reading runs** never write. They give just the tape's runs and each run's readings, if the
  catalogs that they find their way by are true. A catalog is a block that lists the runs so far.
- **On a damaged tape,** neither `read_back` nor `resume` succeeds if a block shows that a confirmed reading is
  missing. No bytes can crash the code that checks a block.
- **The policy** that chooses each write always asks for one if the buffer is full, or if the tape is moving and a
  finished block is waiting. Other things being equal, it never gives a fuller buffer a slower speed.

The proofs don't say that a call returns, and they assume these things:

- A slot only changes when it's written. A write leaves the old contents, the whole block, or nothing that passes
  for a block of that recording or a later one, and a block that passes its check is what the slot holds. The
  checksum misses about one bad block in 2^64, and is no defense against readings that are built to fool it.
- A tape that's recorded on is blank, or is as this package left it, with no damage since.
- Nothing else writes to the tape meanwhile. The drive keeps other recorders out by random reservations, which
  match about one time in 2^63.

Some things are checked as the code runs. A recorder panics if the drive ends a write that wasn't begun, and
`stet check -v` lists the indexes and sums that would panic if they were out of range.

## What's only tested
- The simulated drive does only what the proofs assume, and a torn block fails its checksum.
- Every call returns on a drive that does what's asked. Good blocks get confirmed, and 30 bad slots in a row are
  passed.
- The recorder tells the policy the truth and follows its answer. A steady flow of 2 to 16 MB/s doesn't stop a
  tape with no flaws if the buffer has 8 blocks or more, and a trickle doesn't keep one moving.
- The buffer sizes above refuse nothing, and a stopped tape starts when it should.
- Catalogs are true, listing and reading a run are quick, and runs cost little tape in a steady recording.
- Only the block with a run's start makes it too late to cancel. A canceled run's room is free again, and it
  delays what came before it no more than NOTES.md allows.
- `current_run` and `unsafe_runs` give the right runs, and `move_unsafe` keeps each reading in its run.
- A recorder stays stopped after a failure, and can't write once it's taken over or on the wrong drive.
- Your `visit` function is only called through `block.hand_over`, whose calls are what the proofs count.

The tests also try the main promise from end to end, through generated flaws and power cuts, and compare the
recorder and the simulated drive with plain versions of each.

## Working on the package
streamtape.stet lists the calls, which are in calls/. recording/ has the buffer, the policy and the write loop,
and format/ has what's on the tape and how it's read. Check a change with `stet prove --thorough`, and then
`stet test --thorough --scripts`.

    stet build demo/main.stet -o tmp/demo && tmp/demo --power-cuts 3
    stet build bench/main.stet -o tmp/bench && tmp/bench

The demo records 400 MB of made-up wind tunnel runs on a flawed tape, and checks what reads back, in about a
second. With no power cuts, the drive repositions 4 times, or 18 times with `--one-speed`. The benchmark records
and reads back 4 GB in about 3 s. It takes 900 MB of memory, nearly all of which is the simulated tape.
