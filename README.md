# streamtape
A driver for a simulated streaming tape drive. A capture program hands it readings as they come, in
uneven surges, and it keeps the tape moving. It picks a speed by how full its fixed buffer is, checks
each block just after writing it, and writes a bad one again further along. After a power cut it
finds the end of the data, and carries on from there. A recording can be split into named runs, which can
be listed and read back one at a time. One that was begun by mistake can be canceled.

## Using it
Add the package with `stet add PATH lab/streamtape`, where PATH is this folder. If you use the
simulated drive or `Reservation.new`, put `may use Random.bytes` below its entry in package.stet.

```stet
import lab/streamtape { Recorder, Refusal }
import lab/streamtape/drive { Drive }
import lab/streamtape/simulator { Faults, SimulatedDrive }

// Takes a reading every millisecond, until there have been `total` of them.
fn capture(edit recorder: Recorder, total: Int) {
  while recorder.accepted() < total {
    recorder.append("pressure {recorder.accepted()}") catch Refusal.buffer_full {
      Log.line("the buffer is full, so a reading wasn't taken")
    }

    recorder.run_until(Drive.now() + 1ms)  // The driver does its work while you wait.
  }

  recorder.flush()
}

fn main() {
  var tape = SimulatedDrive(faults: Faults { chance: 0.05 })
  tape.cut_power_after(30s)
  with Drive = edit tape {
    var recorder = Recorder.start()
    _ = recorder.begin_run("calibration")
    capture(edit recorder, 60_000) catch drive.DriveError(error) {
      Console.print("{error}, with {recorder.confirmed()} readings confirmed")
    }
  }

  tape.restart()
  with Drive = edit tape {
    var recorder = Recorder.resume()
    Console.print("carrying on from reading {recorder.confirmed()}")
    capture(edit recorder, 60_000)

    var bytes = 0
    count = streamtape.read_back(reading => bytes += reading.size)
    Console.print("read back {count} readings, of {bytes} bytes in all")
    for run in streamtape.list_runs() {
      bytes = 0
      _ = streamtape.read_run(run.number, reading => bytes += reading.size)
      Console.print("run {run.number}, {run.name}, has {run.count} readings, of {bytes} bytes")
    }
  }
}
```

| Call | What it does |
|-|-|
| `Recorder.start(options)` | Starts a new recording, in place of the one on the tape. |
| `Recorder.resume(options)` | Finds the end of the tape's recording, and carries on from there. |
| `append(reading)` | Copies a reading into the buffer, or fails with `buffer_full` or `too_large`. It never waits. |
| `run_until(time)` | Feeds the drive until its clock reaches that time. The drive only gets blocks during this and `flush`. |
| `flush()` | Feeds the drive until every accepted reading is confirmed and every run is safe. Call it before you drop a recorder. |
| `accepted()`, `confirmed()` | How many readings were taken and not canceled, and how many of those are safely on the tape. |
| `each_unconfirmed(visit)` | Visits the rest, as you might after `tape_full`. The first few may be on the tape as well, so if you move them to another, keep only the first `confirmed()` readings of this one. |
| `read_back(visit)` | Visits each reading on the tape, once and in order. |
| `begin_run(name)` | Begins a run and returns its number, or fails with `buffer_full`, `empty_name`, `name_too_long` or `too_many_runs`. It never waits. |
| `cancel_run()` | Drops the current run and returns how many readings it had, or fails with `no_run` or `too_late`. It never waits. |
| `current_run()` | The number, name and first reading of the run that the next reading will join. |
| `safe_runs()`, `unsafe_runs()` | How many runs are safely on the tape, and a list of the rest. The first few of those may be on the tape as well. |
| `list_runs()` | Lists the runs on the tape, each with its number, name, first reading and count of readings. |
| `read_run(number, visit)` | Visits each reading of one run, or fails with `NoSuchRun`. |

A reading may be empty, and has to fit in one block, which leaves 65,500 bytes on the default drive.
`Options` sets the
buffer's size (512 blocks, or 32 MiB), how long a reading or a run may wait for a stopped tape (10 s),
and how long a lull may be padded (32 slots).

**A wait counts from your next call of `run_until`,** since `append` and `begin_run` don't look at the
drive's clock. So time from before a reading or a run was accepted never counts, and nor does any that
you spend reading the tape, or away, before you next let the recorder run.

**A trickle never keeps the tape moving,** however short the wait is, and however many runs are canceled.
The tape starts for it, writes a few slots and stops. With a wait of 0, that's at least 3 slots for each
start, or about 10,000 an hour on the default drive, so a longer wait still saves tape.

### Runs
Runs count from 1, and each holds the readings accepted until the next begins. Any readings before the
first are run 0, whose name is empty. After a resume, new readings join the last run on the tape, so
look at `current_run()`: one that wasn't safe may have been lost.

- **A recording takes 800 runs,** on any drive.
- **A name has 1 to 64 bytes,** and may repeat. With blocks of under 100 bytes, the most is the block's
  size less 36.
- **Finding a run is quick** as long as a block has room for a catalog, which takes 36 bytes and 73 for
  each run. The default block has room for all 800. Any tape after that point, or before the first run,
  is read in full.

| 1,900 MB in 200 runs, on the default drive just restarted | Tape time |
|-|-|
| Listing, or reading run 200 | 58 s |
| Reading run 100 | 36 s |
| Reading run 1 | 2 s |

From the end of the data, listing takes 83 s and run 1 takes 31 s. A steady recording takes about 1% more
tape than it would with no runs, and one with a flush at both ends of each run a little over 2%. At worst,
either call takes 12 s
longer than a whole read back. A recording with no runs is written just as it was before the package
had them, and tapes from then can be listed and take runs. Don't give a tape with runs to that older
package, which takes a block with a run's start for a bad one.

### Canceling a run
```stet
import lab/streamtape { CancelRefusal, Recorder }

fn drop_false_run(edit recorder: Recorder) {
  count = recorder.cancel_run() catch CancelRefusal(refusal) {
    match refusal {
      :no_run => Log.line("no run has begun")
      :too_late => Log.line("run {recorder.current_run().number} has gone to the drive")
    }

    return
  }

  Log.line("dropped {count} readings")
}
```

The run and its readings never reach the tape, and their room in the buffer is free again. The run before
is current once more, and a second call cancels that one. The next run and the next reading get the
numbers that were dropped. A refusal changes nothing, and a stopped recorder fails with `Stopped`.

**It's too late once the drive has been given the block with the run's start,** which is before the run is
safe. That only happens during `run_until` or `flush`, and never while the tape stands still.

- **A stopped tape** is started by a flush, when the buffer is a quarter full (8 MiB by default), or when
  the oldest reading or run in it has waited for `max_wait` (10 s), even one from before this run. The
  first block is given at once, so don't count on the second that the tape takes to get going. One that was
  stopped by reading it may start sooner, as below.
- **A moving tape** takes the run's start as soon as it has written what came before, which may be within
  milliseconds. That includes a tape that's padding a lull.

What came before the run keeps its place in the queue. If the run has started the tape or changed its speed,
the tape writes all of that before it stops, with or without padding, and only slows meanwhile if it might
otherwise run dry. It may still be later by the changes of speed that the run caused, or that keep the tape
from running dry, and by what flaws cost it. If the tape has stood still, it goes on as if there had been
no run.

Reading the tape stops it, but doesn't leave what came before such a run to wait any longer. The tape starts
again when it would if it had written nothing since it set out, counting any run that you haven't canceled.
So that may be at once.

### Choosing the buffer's size
Use at least 8 blocks. No steady flow from 2 to 16 MB/s then stops the default drive once it's going,
if its tape has no flaws. You can have as few as 2, but they may let it stop.

A buffer also has to hold what comes while the drive isn't writing, or readings are refused. Getting
going takes a second, and begins when the buffer is a quarter full. A flow of under 2 MB/s may let the
tape stop, and get going again, any number of times. A change of speed takes 20 ms. So a steady flow on the
default drive, with or without runs, needs this many blocks:

| To have no reading refused | Under 2 MB/s, however slow | From 2 to 15 MB/s | At 2.1 MB/s | At 15 MB/s |
|-|-|-|-|-|
| Once the tape is going | 48 | 2 for each MB/s, and at least 8 | 8 | 30 |
| From the first | 48 | 24 for each MB/s | 51 | 360 |

If your flow might be under 2 MB/s, take at least 48. The sizes are for readings of 100 bytes to 2 KB.
Others fill a block less well, so allow for the 4 bytes that each one adds, and for what's left empty when
the next doesn't fit. Surges and flaws need more. A small buffer also uses more tape, since about half of it
may go to padding.

### More than one drive
A recorder belongs to the drive that it started or resumed on. On any other, `run_until` and `flush`
fail with `reservation_lost` before anything is written or confirmed, and that drive's own recorder
carries on. The stray one is then stopped. Resume on its drive, and append what `each_unconfirmed`
gives, apart from any that the new recorder's `confirmed()` shows to be on the tape already.

**A copy of a simulated drive** counts as the same drive for a recorder that began before the copy was
made, until the copy is restarted or reserved. So run that recorder on just one of the two, or its
readings will be split between them. To a recorder that begins afterward, they're different drives.

**To drive something else,** provide the port in drive.stet. It's the drive that turns a stray recorder
away, so yours has to do these:
- Return a new `Reservation.new()` from each `reserve`. That's a random number. A counter won't do,
  since another drive's would give the same ones.
- Begin `begin_write` and `wait` by checking the reservation, even if there's no power or no write to
  wait for. Unless it's the current one, fail with `reservation_lost` and change nothing.
- Let `is_streaming_at` be asked about any slot, since a stray recorder may come from a longer tape.

The recorder also lets time pass by calling `wait`, and may hang on a drive that doesn't do these:
- **Wait until the deadline, even with no write to wait for.** Only return none once `now()` has reached it.
  If your clock only moves while you wait, move it on to the deadline.
- End every write that's begun, or fail. Never turn the clock back.

## The demo
    stet build demo/main.stet -o tmp/demo
    tmp/demo
    tmp/demo --one-speed
    tmp/demo --power-cuts 3

It records 400 MB of made-up wind tunnel runs, with a flaw in one write of a hundred. It names the
runs, prints their list, and checks each one and a whole read back. Recording takes about 90 s of tape
time, and under a second of real time. The drive repositions 4 times, of which 3 are to label the tape
and get started. With only its top speed, it repositions 18 times. The simulated tape is kept in
memory, so the demo needs as much as it records.

## Speed and memory
    stet build bench/main.stet -o tmp/bench
    tmp/bench

That's a day of captures on one tape: five recordings of 800 MB, each resumed after two power cuts and
then read back and compared. Two have readings of 16 to 128 bytes, and three of 128 to 2,048.

| On one core of a shared Xeon | Time | Memory |
|-|-|-|
| The day | 3.0 s | 899 MB |
| With 1 MB blocks, and a flaw in one write of five | 4.1 s | 1,117 MB |
| With recordings of 1 KB | 2 ms | |

A third of the day's time goes to moving blocks to and from the simulated tape, at the speed of main
memory, since resuming reads the whole recording too. A quarter goes to checksums. Nearly all of its
memory is that tape. The buffer is allocated in full at the start, but only as much of it is touched
as is ever in use at once.

## How it works
- **The drive** has 32,768 slots of 64 KiB, and six speeds from 2 to 16 MB/s. If a block is late, it
  takes a second to stop, back up and get moving. The read head is one slot behind the write head.
- **The faults** are garbled blocks, dropped writes that leave the old block in place, false alarms
  from the read head, and power cuts that tear a block. A slot reads the same until it's written again.
- **Speed.** A stopped tape starts when the buffer is a quarter full, and is at top speed from half
  full. When the buffer runs dry, part-filled and empty blocks keep it moving for a while. If
  that padding is running out too, even a small buffer gets the slowest speed, so the next block can
  fill.
- **Haste.** A part-filled block may also go to a moving tape if the oldest reading is due, or if it has
  readings from before a canceled run. Each start pays for two slots of that, and data has to earn the rest.
- **Blocks** carry a recording number, a sequence number and an XXH64 checksum. A reader takes the
  next one in sequence and skips the rest, so a bad block is written again along with the one that
  followed it.
- **A run's start** is stored among the readings, with a flag in its size that no reading can have.
  Both are *entries*, and sequence numbers count both.
- **Catalogs.** Once a run is safe, every 127th slot lists the safe runs and says how far the recording
  had got. It's left out just after a flaw, when the recorder can't be sure what a reader has taken. To
  list or read runs, a reader winds 2,540 slots at a time from catalog to catalog, and then reads on
  from the last one that's before its goal.
- **Recovery.** The recorder never writes more than 32 slots past a good block, so a longer gap is the
  end of the data. Two label zones take turns, so a power cut can't lose the recording's number.

## What's proved
All of this rests on the assumptions under "Where the proofs stop". An *entry* is a reading or a run's
start, and to *blame the tape* is to fail with a `TapeError`.

**Every confirmed reading reads back once, in order and unchanged, whenever the power failed.** Stop a
recorder at any moment, and read its tape. `read_back` visits the recorder's readings from the first, with
none repeated, skipped or changed, and nothing else: no torn block, and no leftover. It doesn't blame the
tape, and if it returns, it has got at least as far as the last confirmed reading. `resume` finds the same
readings, and the same then holds of the new recorder, through any number of power cuts. proved.stet has
these claims, and format/tape.stet says what a tape means.

- **Runs.** That tape also has the recorder's runs from the first, up to at least the last safe one,
  each under its name and in its place among the readings. `resume` carries on with just those. No
  reading's bytes are taken for a run's start. `begin_run` adds one after the readings so far, returns
  its number and never allocates. It only refuses a name or a run that's past the limits, or if the
  buffer is full or the recorder has stopped, and then nothing changes. When `flush` returns, every run
  is safe.
- **Canceling.** `cancel_run` drops the latest run's start and its readings, and nothing else, and
  returns how many readings that was. They never reach the tape. It never drops a safe run, uses the drive
  or allocates, and it doesn't restart the wait of the oldest entry that's left. It only fails if the
  recorder has stopped, the run is run 0 or it's too late, and then it says which, and nothing changes.
  It's never too late unless the recorder has given the drive some block since the run began. Which block
  makes it too late, and how soon that's given, are only tested.
- **Listing and reading runs** never write. The rest is only proved if each catalog, as the call reads it,
  agrees with the tape before it. Writing and reading catalogs are only tested, and one may not agree once
  an earlier block has gone bad. If they agree, `list_runs` gives just the tape's runs, in order, each with
  its name, first reading and count. `read_run` visits just that run's readings, in order, and only says
  `NoSuchRun` of one that isn't listed. Read in turn, the runs give what a whole read back gives, with each
  reading in the run that it was accepted in, and neither call blames an undamaged tape.
- **Starting.** If `start` returns, the tape has a new, empty recording, which the main promise covers.
  If it fails, the old recording is whole, or the new one is empty. A new label is never written over
  the one that was found, and has a higher number.
- **Reading any tape,** even a damaged one. The label that's found is the newest. A block is read as
  data just when it's intact, has that label's number and starts at the next entry, up to the first
  32 slots with no block of the recording. If there's no label, or a block shows that a confirmed
  reading or run or the newest label is missing, neither `read_back` nor `resume` succeeds. They blame the
  tape for nothing else, and write nothing. No bytes can crash the code that checks a block.
- **Appending.** A reading is only refused if it's too large, all the buffer's blocks are in use, or
  the recorder has stopped, and then the readings stay as they were. Otherwise it goes after the
  others. No other call adds or changes one, and only `cancel_run` drops any.
- **The buffer's** blocks hold just the unconfirmed entries, with no gap and no overlap. A closed one
  has the right checksum and count, splits into the entries that were stored in it, and confirms just
  those when it's released. `each_unconfirmed` visits just the readings among them, in
  order. The buffer never grows, and adding a reading to it never allocates.
- **Writing.** Each block of data, padding or catalog that's given to the drive is intact, and has the header
  that it's later checked against. It goes in the next slot, so a recorder never goes back, and
  at most 32 past the last one that it knows to be good.
- **Confirming.** A block is only confirmed if the drive's echo of its slot is intact, and has its
  entries byte for byte. The confirmed count never falls. When `flush` returns, every accepted
  reading is confirmed.
- **Reservations.** A recorder gives a drive no reservation but its own. Unless the drive has accepted
  that in the same call, nothing is confirmed, the tape isn't blamed, and `run_until` doesn't succeed.
  The simulated drive refuses a write or a wait with any but its current one, and is left unchanged.
- **The policy,** which chooses each write and its speed, always asks for a write if the buffer is full,
  or if the tape is moving and a finished block is waiting. Other things being equal, a fuller buffer never
  gets a slower speed. One that's half full gets the top. With 8 blocks or more, a slot that has nothing new
  to take gets the slowest speed, unless there's padding left for the slot after it. If it's told to hold its
  speed, it only slows for an empty buffer, or for one or two blocks when padding is running out.
- **The simulated tape** copies blocks in and out exactly. Putting a whole block with no flaw in a
  slot leaves just that block there, and no other slot changes.

### Where the proofs stop
- **They assume this of the drive.** A slot only changes when it's written, and reads the same until
  then. A write leaves the old contents, or the whole block, or nothing that passes for a block of
  that recording or a later one. An echo that's an intact block is what its slot holds. That a torn
  or garbled block doesn't pass rests on the checksum, which misses about one in 2^64. It's no
  defense against readings that an attacker has built to fool it.
- **The tape has to be sound** when a recorder begins: no block is newer than its label, and its
  recording is undamaged and has no block past its end. A blank tape is sound, and so is any that
  `start` or a recorder leaves of a sound one. `start` also makes a sound one of a damaged recording,
  if its label is still good. Damage that comes after a block was checked isn't always noticed, and
  NOTES.md says when.
- **Nothing else may write** between a recorder's calls, or while the tape is being read. The drive's
  reservations keep out its earlier recorders and those of other drives. That no two reservations are
  equal rests on their random numbers, which match about one time in 2^63.
- **A reading counts as visited** when it gets to `block.hand_over`, whose one line calls your
  function. That nothing else calls it is only tested.
- **They don't say that a call returns.** It may still fail with the drive, wait forever or panic. That it
  returns on a drive which does what's asked is only tested.

## What's checked at run time
- A recorder panics if the drive ends a write that wasn't begun. The proofs rely on that check.
- Some indexes and sums are checked as the code runs, and would panic. `stet check -v` lists them.

## What's only tested
- That the simulated drive does only what the proofs assume (tests/fault_model.tests), and the rest
  of the simulator: its timing, its flaws, and when it gives or ends a reservation.
- That a torn block fails its checksum, even if its readings carry checksums of their own.
- That good blocks do get confirmed, that up to 30 bad slots in a row are passed, and that `start`
  succeeds on a good tape.
- That the recorder gives the policy the true state of its buffer and drive, tells it to hold its speed
  after a cancel, and follows its answer. So too how seldom the tape repositions, and how much of it
  padding takes.
- That a trickle doesn't keep the tape moving and isn't left waiting, with generated options and false runs.
- When a stopped tape starts, and so how long there is to cancel a run, even after a gap between calls.
  That it's only the block with the run's start that makes it too late.
- That a steady flow never stops the tape with 8 blocks or more, at generated rates, sizes and options,
  and that the buffer sizes above refuse nothing, from 1 KB/s to 15 MB/s.
- That catalogs are written and read correctly, so that one leaves a reader just where reading would have.
  That's tried on generated tapes with flaws and cuts.
- What `current_run` and `unsafe_runs` give, and that beginning or canceling runs doesn't stop the tape
  in a steady flow of 2 MB/s or more. In a slower one, a run's start may cost what one more reading would.
- That a canceled run's room is free again, that a stopped tape doesn't start for it, and that what came
  before it is confirmed no later than with no such run. That's tried in a few cases on the default drive,
  and in generated ones, some of which read the tape, on a drive whose changes of speed take no time.
- How long listing and reading a run take, and how much tape runs use (test/runs.sh, at full size).
- That a recorder stays stopped after a failure, and that one which has been taken over, or is on
  the wrong drive, can't write. Generated runs try that on drives that are alike, copied or different.
- That tuning changed nothing but speed and memory. The tests keep a plain recorder and a plain drive,
  and compare each with the real one, call by call, in generated runs.

The main promise is tested as well, from end to end on the simulated drive. The tests try every mix of
flaws in five slots with a cut in and after each, and generated runs of flaws, cuts and new recordings
against a plain list. Those also cancel runs, and check the list of runs and each run's readings.
