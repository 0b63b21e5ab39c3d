import ../simulator { Flaw, Mechanics, SimulatedDrive }

const mechanics = Mechanics { block_size: 64, slots: 200, speeds: [64_000] }

with Drive = SimulatedDrive(mechanics)

fn current() -> u32? {
  var scratch = [u8(0); 64]
  find(edit scratch)?.recording
}

fn relabel() -> u32 {
  var scratch = [u8(0); 64]
  write_next(Drive.reserve(), edit scratch)
}

fn plant(slot: Size, recording: u32) {
  var scratch = [u8(0); 64]
  reservation = Drive.reserve()
  Drive.begin_write(reservation, slot, 0, block.empty(Header { recording }))
  _ = Drive.wait(reservation, drive.no_deadline, edit scratch)
}

test "each label has the next number" {
  expect current() is none
  for recording in u32(1)..=5 { expect relabel() == recording and current() == recording }
}

test "a power cut at any moment leaves the old label or the new one" {
  _ = relabel()
  _ = relabel()

  // Reading and writing take a second each to reposition, and then a millisecond for each slot.
  var interrupted = 0
  for delay in 2_100_000..2_400_000 by 700 {
    before = try current()
    Drive.cut_power_after(delay * 1us)
    _ = relabel() catch :power_lost { 0 }
    Drive.restart()
    expect current() == before or current() == before + 1
    if current() == before { interrupted += 1 }
  }

  expect 0 < interrupted < 400
}

test "one good slot is enough for a label" {
  flaw = each(Flaw.all)
  _ = relabel()
  for slot in 32..62 { Drive.set_flaw(slot, flaw) }
  expect relabel() == 2 and current() == 2
}

test "a zone with no good slot is reported, and the old label survives" {
  flaw = each(Flaw.garbled, Flaw.dropped)
  _ = relabel()
  for slot in 32..64 { Drive.set_flaw(slot, flaw) }
  expect relabel() fails :bad_stretch(32)
  expect current() == 1
}

test "a number isn't used again when the labels have gone bad" {
  plant(first_data_slot + max_gap - 1, 7)
  expect relabel() == 8
}

test "a number isn't used again when the numbers run out" {
  plant(0, 0xffff_ffff)
  expect relabel() fails :too_many_recordings
}

test "a tape with no room for data is full"
    with Drive = SimulatedDrive(Mechanics { ..mechanics, slots: each(0, 64) }) {
  expect relabel() fails :tape_full
  expect current() is none
}
