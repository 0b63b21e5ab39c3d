// A slot takes 100 ms at the slow speed, and 10 ms at the fast one.
const mechanics = Mechanics { block_size: 100, slots: 50, speeds: [1000, 10_000] }

// Writes a slot, waits for that, and returns the echo.
fn write(reservation: Reservation, slot: Size, block: [u8], speed: Speed = 0) -> List<u8> {
  var echo = [u8(0); 100]
  Drive.begin_write(reservation, slot, speed, block)
  size = Drive.wait(reservation, drive.no_deadline, edit echo) else panic("the write never ended")
  copy echo[..size]
}

fn read(slot: Size) -> List<u8> {
  var block = [u8(0); 100]
  size = Drive.read(slot, edit block)
  copy block[..size]
}

fn wait_until(reservation: Reservation, deadline: Duration) -> Size? {
  var echo = [u8(0); 100]
  Drive.wait(reservation, deadline, edit echo)
}

with Drive = SimulatedDrive(mechanics)

test "what's written reads back, and the rest is blank" {
  _ = write(Drive.reserve(), 3, "abc")
  expect read(3) == "abc".bytes and read(2).is_empty()
}

test "the echo is of the slot before" {
  reservation = Drive.reserve()
  expect write(reservation, 0, "first").is_empty()
  expect write(reservation, 1, "second") == "first".bytes
}

test "blocks that come in time keep the tape streaming" {
  reservation = Drive.reserve()
  for slot in 0..5 { _ = write(reservation, slot, "a") }
  expect Drive.now() == 1s + 5 * 100ms
  expect Drive.stats == Stats { writes: 5, repositionings: 1 }
}

test "a drive that runs dry has to reposition" {
  reservation = Drive.reserve()
  _ = write(reservation, 0, "a")
  expect wait_until(reservation, 1100ms + 500us) is none and Drive.is_streaming_at(1)
  expect wait_until(reservation, 1101ms) is none and not Drive.is_streaming_at(1)
  _ = write(reservation, 1, "b")
  expect Drive.now() == 1101ms + 1s + 100ms and Drive.stats.repositionings == 2
}

test "going to another slot takes a repositioning and some winding" {
  reservation = Drive.reserve()
  _ = write(reservation, 0, "a")
  _ = write(reservation, 21, "b")
  expect Drive.now() == 1100ms + 1s + 20ms + 100ms and Drive.stats.repositionings == 2
}

test "a change of speed takes time, but doesn't stop the tape" {
  reservation = Drive.reserve()
  _ = write(reservation, 0, "a")
  _ = write(reservation, 1, "b", speed: 1)
  expect Drive.now() == 1100ms + 20ms + 10ms
  expect Drive.stats == Stats { writes: 2, repositionings: 1, speed_changes: 1 }
}

test "a wait ends at its deadline, and the write goes on" {
  reservation = Drive.reserve()
  Drive.begin_write(reservation, 0, 0, "a")
  expect wait_until(reservation, 1050ms) is none and Drive.now() == 1050ms
  expect wait_until(reservation, 1h) == 0 and Drive.now() == 1100ms
}

test "a read lets a write finish, and keeps its echo" {
  reservation = Drive.reserve()
  _ = write(reservation, 0, "ab")
  Drive.begin_write(reservation, 1, 0, "c")
  expect read(1) == "c".bytes
  expect wait_until(reservation, 0s) == 2
}

test "only the latest reservation may write" {
  first = Drive.reserve()
  second = Drive.reserve()
  expect write(first, 0, "a") fails :reservation_lost
  expect wait_until(first, 1s) fails :reservation_lost
  expect write(second, 0, "a") succeeds
}

test "each flaw leaves its own mark on the tape and the echo" {
  flaw = each(Flaw.all)
  reservation = Drive.reserve()
  _ = write(reservation, 0, "old block")
  Drive.set_flaw(0, flaw)
  _ = write(reservation, 0, "new block")
  echo = write(reservation, 1, "next")
  expect echo != "new block".bytes and Drive.stats.flaws == 1
  match flaw {
    :garbled => { expect read(0) == echo and echo != "old block".bytes }
    :dropped => { expect read(0) == echo and echo == "old block".bytes }
    :false_alarm => { expect read(0) == "new block".bytes }
  }

  Drive.set_flaw(0, none)
  _ = write(reservation, 0, "mended")
  expect write(reservation, 1, "next") == "mended".bytes
}

test "flaws come about as often as was asked for"
    with Drive = SimulatedDrive(mechanics, Faults { chance: 0.25 }) {
  reservation = Drive.reserve()
  for turn in 0..1000 { _ = write(reservation, turn % 50, "a") }
  expect 200 <= Drive.stats.flaws <= 300
}

test "a power cut tears the block that's under the head" {
  _ = write(Drive.reserve(), 0, "old old old ")
  (delay, left) =
    each((500ms, "old old old "), (1001ms + 50ms, "NEW NEd old "), (1001ms + 100ms, "NEW NEW NEW "))

  Drive.cut_power_after(delay)
  expect write(Drive.reserve(), 0, "NEW NEW NEW ") fails :power_lost
  expect Drive.block_at(0) == left.bytes
}

test "nothing works without power, and a restart ends the reservation" {
  reservation = Drive.reserve()
  Drive.cut_power_after(0s)
  expect wait_until(reservation, 1s) fails :power_lost
  expect Drive.reserve() fails :power_lost
  expect read(0) fails :power_lost
  expect write(reservation, 0, "a") fails :power_lost

  Drive.restart()
  expect write(reservation, 0, "a") fails :reservation_lost
  expect write(Drive.reserve(), 0, "a") succeeds
}

test "a large block on a very slow drive tears in the right place"
    with Drive = SimulatedDrive(Mechanics { block_size: 1 << 30, speeds: [1] }) {
  Drive.cut_power_after(1s + (1 << 29) * 1s)
  expect write(Drive.reserve(), 0, List.filled(100_000, u8(1))) fails :power_lost
  expect Drive.block_at(0).size == 50_000
}
