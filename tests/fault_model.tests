// The proofs assume some things of a drive (`could_have_written`, `drive_could_leave` and
// `Journal.could_leave`). This checks them of the simulated one.

import random
import streamtape { Options, Recorder }
import ../drive { Drive, Reservation, Speed }
import ../format/block
import ../simulator { Faults, Mechanics, SimulatedDrive }
import ./helpers { append_some, small }

const mechanics = Mechanics { ..small, slots: 400, speeds: [4000], wind_time_per_slot: 0s }
const options = Options { buffer_blocks: 6, max_wait: 0s, padding_slots: 3 }

// Wraps the drive, and keeps what it was given for each slot, and what it echoed of each.
type Witness { sent: Map<Int, List<u8>> = Map(), echoes: Map<Int, List<u8>> = Map(), slot: Int = 0 }

Witness is Drive {
  forward specs, now, is_streaming_at, reserve, read

  fn begin_write(edit self, reservation: Reservation, slot: Size, speed: Speed, bytes: [u8]) {
    if @sent.has(slot) { panic("a slot was written twice") }
    @sent[slot] = copy bytes
    @slot = slot
    Drive.begin_write(reservation, slot, speed, bytes)
  }

  fn wait(edit self, reservation: Reservation, deadline: Duration, edit echo: [u8]) -> Size? {
    size = try Drive.wait(reservation, deadline, edit echo)
    @echoes[@slot - 1] = copy echo[..size]
    size
  }
}

type Outcome = whole | unchanged | spoiled

// Checks that the tape has only changed as it's allowed to, and returns how each write came out.
fn outcomes(witness: Witness, before: SimulatedDrive, after: SimulatedDrive) -> List<Outcome> {
  for slot, echo in witness.echoes {
    if block.open(echo) is not none { expect echo == after.block_at(slot) }
  }

  var found = List<Outcome>()
  for slot in 0..mechanics.slots {
    held = after.block_at(slot)
    sent = witness.sent.get(slot) else {
      expect held == before.block_at(slot)
      continue
    }

    if held == sent {
      found.push(:whole)
    } else if held == before.block_at(slot) {
      found.push(:unchanged)
    } else {
      expect (block.open(held)?.recording else 0) < sent.load_le32(8)
      found.push(:spoiled)
    }
  }

  found
}

fn check_run(seed: Int) -> Set<Outcome> {
  var rng = random.new(seed)
  var tape = SimulatedDrive(mechanics, Faults { chance: 0.3, seed })
  var seen = Set<Outcome>()
  with Drive = edit tape { _ = Recorder.start(options) }
  for batch in 0..40 {
    var recorder = with Drive = edit tape { Recorder.resume(options) }
    append_some(edit recorder, 12, batch)

    // The cuts come early in the writing, so that the same few slots are torn again and again.
    is_relabeled = batch % 4 == 3
    first_write = if is_relabeled { 3536ms } else { 1s }
    tape.cut_power_after(first_write + rng.below(60_000) * 1us)

    before = copy tape
    var witness = Witness {}
    with Drive = edit tape, Drive = edit witness {
      if is_relabeled {
        expect Recorder.start(options) fails :power_lost
      } else {
        expect recorder.flush() fails :power_lost
      }
    }

    tape.restart()
    expect not witness.sent.is_empty()
    for outcome in outcomes(witness, before, tape) { seen.add(outcome) }
  }

  seen
}

test "flaws and power cuts only do to a tape what the proofs allow for" (seed: Int) {
  _ = check_run(seed)
}

test "the runs that test the fault model have writes of each outcome" {
  expect check_run(1).size == Outcome.all.size
}
