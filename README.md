# streamtape
A driver for a simulated streaming tape drive. A capture program hands it readings as they come, in
uneven surges, and it keeps the tape moving. It picks a speed by how full its fixed buffer is, checks
each block just after writing it, and writes a bad one again further along. After a power cut it
finds the end of the data, and carries on from there.

## Using it
Add the package with `stet add PATH lab/streamtape`, where PATH is this folder.

```stet
import lab/streamtape { Recorder, Refusal }
import lab/streamtape/drive { Drive }
import lab/streamtape/simulator { Faults, SimulatedDrive }

// Takes a reading every millisecond, until there have been `total` of them.
fn capture(edit recorder: Recorder, total: Int) {
  while recorder.accepted() < total {
    recorder.append("pressure {recorder.accepted()}") catch Refusal.buffer_full {
      Log.line("the buffer is full, so a reading wasn't taken")
    }

    recorder.run_until(Drive.now() + 1ms)  // The driver does its work while you wait.
  }

  recorder.flush()
}

fn main() {
  var tape = SimulatedDrive(faults: Faults { chance: 0.05 })
  tape.cut_power_after(30s)
  with Drive = edit tape {
    var recorder = Recorder.start()
    capture(edit recorder, 60_000) catch drive.DriveError(error) {
      Console.print("{error}, with {recorder.confirmed()} readings confirmed")
    }
  }

  tape.restart()
  with Drive = edit tape {
    var recorder = Recorder.resume()
    Console.print("carrying on from reading {recorder.confirmed()}")
    capture(edit recorder, 60_000)

    var bytes = 0
    count = streamtape.read_back(reading => bytes += reading.size)
    Console.print("read back {count} readings, of {bytes} bytes in all")
  }
}
```

| Call | What it does |
|-|-|
| `Recorder.start(options)` | Starts a new recording, in place of the one on the tape. |
| `Recorder.resume(options)` | Finds the end of the tape's recording, and carries on from there. |
| `append(reading)` | Copies a reading into the buffer, or fails with `buffer_full` or `too_large`. It never waits. |
| `run_until(time)` | Feeds the drive until its clock reaches that time. The drive only gets blocks during this and `flush`. |
| `flush()` | Feeds the drive until every accepted reading is confirmed. Call it before you drop a recorder. |
| `accepted()`, `confirmed()` | How many readings were taken, and how many of those are safely on the tape. |
| `each_unconfirmed(visit)` | Visits the rest, as you might after `tape_full`. |
| `read_back(visit)` | Visits each reading on the tape, once and in order. |

A reading has to fit in one block, which leaves 65,500 bytes on the default drive. `Options` sets the
buffer's size (512 blocks, or 32 MiB), how long a reading may wait for a stopped tape (10 s), and how
long a lull may be padded (32 slots). To drive something else, provide the port in drive.stet.

## The demo
    stet build demo/main.stet -o tmp/demo
    tmp/demo
    tmp/demo --one-speed
    tmp/demo --power-cuts 3

It records 400 MB of made-up wind tunnel runs, with a flaw in one write of a hundred, and checks all
that reads back. That's about 90 s of tape time, and under a second of real time. The drive
repositions 4 times, of which 3 are to label the tape and get started. With only its top speed, it
repositions 19 times. The simulated tape is kept in memory, so the demo needs as much as it records.

## Speed and memory
    stet build bench/main.stet -o tmp/bench
    tmp/bench

That's a day of captures on one tape: five recordings of 800 MB, each resumed after two power cuts and
then read back and compared. Two have readings of 16 to 128 bytes, and three of 128 to 2,048.

| On one core of a shared 2.1 GHz Xeon | Before tuning | Now |
|-|-|-|
| The day | 4.5 s, 935 MB | 2.9 s, 899 MB |
| With 1 MB blocks, and a flaw in one write of five | 6.0 s, 2,049 MB | 3.9 s, 1,129 MB |
| With recordings of 1 KB | 110 ms | 2 ms |

Nearly half of the day's time goes to moving blocks to and from the simulated tape, at the speed of
main memory, since resuming reads the whole recording too. Nearly all of its memory is that tape. The
buffer is allocated in full at the start, but only as much of it is touched as is ever in use at once.

## How it works
- **The drive** has 32,768 slots of 64 KiB, and six speeds from 2 to 16 MB/s. If a block is late, it
  takes a second to stop, back up and get moving. The read head is one slot behind the write head.
- **The faults** are garbled blocks, dropped writes that leave the old block in place, false alarms
  from the read head, and power cuts that tear a block. A slot reads the same until it's written again.
- **Speed.** A stopped tape starts when the buffer is a quarter full, and is at top speed from half
  full. When the buffer runs dry, part-filled and empty blocks keep it moving for a while.
- **Blocks** carry a recording number, a sequence number and a CRC-64. A reader takes the next one in
  sequence and skips the rest, so a bad block is written again along with the one that followed it.
- **Recovery.** The recorder never writes more than 32 slots past a good block, so a longer gap is the
  end of the data. Two label zones take turns, so a power cut can't lose the recording's number.

## What's proved
- A block is only read as data if its checksum matches, it has the label's recording number, and it
  starts at the next reading. No bytes can crash the code that checks a block. That a torn block fails
  its checksum rests on the CRC, which misses about one in 2^64.
- The buffer only refuses a reading that's too large, or when all its blocks are in use, and then
  nothing changes. Otherwise it stores the reading after the others, and leaves those as they were.
- The buffer never grows, and adding a reading to it never allocates. No two of its blocks share
  memory, and each has a correct checksum once it's closed.
- The check of a block only confirms it if what the read head saw is intact, and has its readings
  byte for byte. When `flush` returns, every accepted reading is confirmed.
- Each block of data or padding goes in the recorder's next slot, which then moves on by one, and is
  at most 32 slots past the one that it has noted as good.
- A new label is never written over the one that was found, and has a higher number.
- The policy always asks for a write if the buffer is full, or if the tape is moving and a finished
  block is waiting. A fuller buffer never gets a slower speed, and one that's half full gets the top.

## What's only tested
- **That every confirmed reading reads back once, in order and unchanged, whenever the power failed.**
  The proofs cover parts of that, but not how they fit together, finding the newest label or the end
  of the data, or splitting a block into readings. The tests try every mix of flaws in five slots with
  a cut in and after each, and generated runs of flaws, cuts and new recordings against a plain list.
- That good blocks do get confirmed, and that up to 30 bad slots in a row are passed.
- How seldom the tape repositions, how much of it padding takes, and the simulator itself.
- That tuning changed nothing but speed and memory. The tests keep a plain recorder and a plain drive,
  and compare each with the real one, call by call, in generated runs.
