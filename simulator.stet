// A simulated tape drive. Its tape is in memory, and its clock only moves while a caller waits for
// it, so an hour of recording takes as long as copying the bytes does.

pub module

import random
import ./drive { BlockSize, Drive, DriveError, Reservation, Specs, Speed }
import ./simulation/block_memory { BlockMemory }
import ./simulation/copying

pub type BytesPerSecond = Int where it > 0
pub type Speeds = List<BytesPerSecond> where 1 <= it.size <= 256 and it.is_sorted()
pub type Delay = Duration where it >= 0s

pub data Mechanics {
  block_size: BlockSize = 65_536,
  slots: Size = 32_768,
  speeds: Speeds = [2_000_000, 4_000_000, 6_000_000, 8_000_000, 12_000_000, 16_000_000],

  // How long the drive waits for the next block before it has to stop.
  gap_time: Delay = 500us,

  // How long it takes to stop, back up and get moving again, apart from any winding.
  reposition_time: Delay = 1s,
  wind_time_per_slot: Delay = 1ms,

  // How long a moving tape takes to settle at another speed.
  speed_change_time: Delay = 20ms,
}

// What can go wrong as a slot is written. Afterward, it reads the same until it's written again.
pub type Flaw =
  | garbled      // A burst of noise lands in the block.
  | dropped      // Nothing is written, so the slot keeps whatever it held.
  | false_alarm  // The block is good, but its echo is garbled.

pub type Chance = F64 where 0.0 <= it <= 1.0

// How often a write has a flaw, of any of the three kinds. The same seed gives the same flaws.
pub data Faults { chance: Chance = 0.0, seed: Int = 0 }

pub data Stats { writes: Int = 0, flaws: Int = 0, repositionings: Int = 0, speed_changes: Int = 0 }

const burst_size = 8

type Direction = reading | writing

// The tape's latest pass over a slot. It can go straight on to the next slot when this one ends.
data Motion { direction: Direction, next_slot: Int, speed: Speed, begins: Duration, ends: Duration }

// A write is on its way to the tape, or else it's there and its echo hasn't been collected.
type Write = idle | under_way(slot: Size, Motion) | finished(slot: Size)

// A copy has the same reservation, so it counts as the same drive until it's reserved or restarted.
pub type SimulatedDrive {
  mechanics: Mechanics,
  pub readonly stats: Stats = Stats {},
  tape: Map<Int, BlockMemory> = Map(),
  clock: Duration = 0s,
  motion: Motion? = none,
  write: Write = :idle,
  latched: BlockMemory = BlockMemory(),

  // The memory that the next block will be latched in. It's warmed while this one is written.
  spare: BlockMemory = BlockMemory(),
  reservation: Reservation? = none,
  flaw_chance: Chance,
  rng: random.Rng,
  flawed_slots: Map<Int, Flaw> = Map(),
  latest_flaw: Flaw? = none,
  false_alarm_slot: Int? = none,
  has_power: Bool = true,
  power_cut_time: Duration? = none,
}

// Returns a drive with a blank tape in it.
pub fn SimulatedDrive.new(
  take mechanics: Mechanics = Mechanics {},
  faults: Faults = Faults {},
) -> SimulatedDrive {
  SimulatedDrive { mechanics, flaw_chance: faults.chance, rng: random.new(faults.seed) }
}

// Gives every write to a slot this flaw from now on, or mends the slot if it's none.
pub fn SimulatedDrive.set_flaw(edit self, slot: Size, flaw: Flaw?) {
  if flaw is some(kind) { @flawed_slots[slot] = kind } else { _ = @flawed_slots.swap_remove(slot) }
}

// Spoils a block that's already on the tape, which no flaw does.
pub fn SimulatedDrive.spoil(edit self, slot: Size) {
  if edit @tape.get(slot) is some(held) { garble(edit held.block(), edit @rng) }
}

// Cuts the power once the clock has moved on by this much. A block that's under the head is torn.
pub fn SimulatedDrive.cut_power_after(edit self, delay: Delay) { @power_cut_time = @clock + delay }

// Turns the power off, if it's still on, and then on again. The tape is then at its start, as if it
// had been rewound in no time.
pub fn SimulatedDrive.restart(edit self) {
  @lose_power()
  @reservation = none
  @has_power = true
}

// What a slot holds, without moving the tape. A blank one holds nothing.
pub fn SimulatedDrive.block_at(self, slot: Size) -> [u8] {
  held = @tape.get(slot) else return []
  held.block()
}

pub SimulatedDrive is Drive {
  fn specs(self) -> Specs {
    Specs { block_size: @mechanics.block_size, slots: @mechanics.slots, top_speed: @top_speed() }
  }

  fn now(self) -> Duration { @clock }

  fn is_streaming_at(self, slot: Size) -> Bool { @can_go_straight_on(:writing, slot) }

  fn reserve(edit self) -> Reservation uses Random.bytes {
    @let_write_finish()
    @write = :idle
    reservation = Reservation.new()
    @reservation = reservation
    reservation
  }

  fn read(edit self, slot: Size, edit block: [u8]) -> Size {
    @let_write_finish()
    @advance_to(@move_over(:reading, slot, @top_speed()).ends)
    @copy_out(slot, edit block)
  }

  fn begin_write(edit self, reservation: Reservation, slot: Size, speed: Speed, block: [u8]) {
    claim if old @reservation != reservation {
      fails :reservation_lost and identical(self, old self)
    }

    @check(reservation)
    if @write is not :idle { panic("the write before this one hasn't been waited for") }
    if block.size > @mechanics.block_size { panic("the block doesn't fit in a slot") }

    @write = :under_way(slot, @move_over(:writing, slot, speed))
    @latched.store(block, @mechanics.block_size)
    @latest_flaw = @choose_flaw(slot)
    @stats.writes += 1
    if @latest_flaw is not none { @stats.flaws += 1 }
  }

  fn wait(edit self, reservation: Reservation, deadline: Duration, edit echo: [u8]) -> Size? {
    claim if old @reservation != reservation {
      fails :reservation_lost and identical(self, old self)
    }

    @check(reservation)

    // Most waits are much shorter than a write, and nothing happens in them.
    time = max(@clock, deadline)
    if @write is :under_way(_, motion) and time < motion.ends and @power_cut_time is none {
      @clock = time
      @spare.warm()
      return none
    }

    @wait_for_echo(deadline, edit echo)
  }
}

fn SimulatedDrive.wait_for_echo(edit self, deadline: Duration, edit echo: [u8]) -> Size? {
  claim if succeeds and result is some(size) { size <= echo.size }

  match @write {
    :idle => @advance_to(deadline)
    :under_way(_, motion) => @advance_to(min(motion.ends, deadline))
    :finished(_) => {}
  }

  :finished(slot) = @write else return none
  @write = :idle
  size = if slot == 0 { 0 } else { @copy_out(slot - 1, edit echo) }
  if @false_alarm_slot == slot - 1 { garble(edit echo[..size], edit @rng) }
  @false_alarm_slot = if @latest_flaw is some(:false_alarm) { slot } else { none }
  size
}

fn SimulatedDrive.top_speed(self) -> Speed { Speed(@mechanics.speeds.size - 1) }

fn SimulatedDrive.check(self, reservation: Reservation) {
  if @reservation != reservation { fail DriveError.reservation_lost }
  if not @has_power { fail DriveError.power_lost }
}

fn SimulatedDrive.can_go_straight_on(self, direction: Direction, slot: Size) -> Bool {
  motion = @motion else return false
  motion.direction == direction
    and motion.next_slot == slot
    and @clock <= motion.ends + @mechanics.gap_time
}

// Sets the tape going over a slot, and returns when it will get there and when it will be past.
fn SimulatedDrive.move_over(edit self, direction: Direction, slot: Size, speed: Speed) -> Motion {
  if slot >= @mechanics.slots { panic("the slot is past the end of the tape") }
  if speed > @top_speed() { panic("the drive has no such speed") }

  var begins = @clock
  if not @can_go_straight_on(direction, slot) {
    distance = (slot - (@motion?.next_slot else 0)).abs()
    begins += @mechanics.reposition_time + @mechanics.wind_time_per_slot * distance
    @stats.repositionings += 1
  } else if @motion?.speed != speed {
    begins += @mechanics.speed_change_time
    @stats.speed_changes += 1
  }

  slot_time = (@mechanics.block_size * 1_000_000).ceil_div(@mechanics.speeds[speed]) * 1us
  motion = Motion { direction, next_slot: slot + 1, speed, begins, ends: begins + slot_time }
  @motion = motion
  motion
}

fn SimulatedDrive.let_write_finish(edit self) {
  if not @has_power { fail DriveError.power_lost }
  if @write is :under_way(_, motion) { @advance_to(motion.ends) }
}

fn SimulatedDrive.advance_to(edit self, time: Duration) {
  @clock = max(@clock, min(time, @power_cut_time else time))
  if @write is :under_way(slot, motion) and motion.ends <= @clock {
    @put_on_tape(slot, @latched.size)
    @write = :finished(slot)
  }

  if @power_cut_time is some(cut) and cut <= @clock {
    @lose_power()
    fail DriveError.power_lost
  }
}

fn SimulatedDrive.lose_power(edit self) {
  if @write is :under_way(slot, motion) and motion.begins < @clock {
    elapsed = i128((@clock - motion.begins).micros())
    @put_on_tape(slot, Size(elapsed * @latched.size / (motion.ends - motion.begins).micros()))
  }

  @write = :idle
  @motion = none
  @has_power = false
  @power_cut_time = none
}

// Writes the first bytes of the latched block. If that isn't all of it, the slot keeps its old
// tail.
fn SimulatedDrive.put_on_tape(edit self, slot: Size, size: Size) {
  // A whole write with no flaw leaves just that block, and no write touches another slot.
  claim if old @latest_flaw is none and size == old @latched.size {
    @block_at(slot) == (old self).latched.block()
  }

  claim every other: Size {
    other == slot or @block_at(other) == (old self).block_at(other)
  }

  if @latest_flaw is some(:dropped) { return }
  if @latest_flaw is some(:garbled) { garble(edit @latched.block(), edit @rng) }

  if size < @latched.size {
    before = @block_at(slot)
    torn = @latched.block()[..size] + before[min(size, before.size)..]
    @latched.store(torn, @mechanics.block_size)
  }

  // The slot's old memory is used again, for the block after next.
  swap(edit @tape.get_or_insert(slot, BlockMemory()), edit @latched)
  swap(edit @latched, edit @spare)
}

fn SimulatedDrive.choose_flaw(edit self, slot: Size) -> Flaw? {
  if @flawed_slots.get(slot) is some(flaw) { return flaw }
  if @rng.chance(@flaw_chance) { @rng.choice(Flaw.all) } else { none }
}

// Changes each of a run of bytes, somewhere in the block.
fn garble(edit block: [u8], edit rng: random.Rng) {
  size = min(burst_size, block.size)
  start = rng.below(block.size - size + 1)
  for edit byte in block[start..start + size] { byte ^= u8(1 + rng.below(255)) }
}

fn SimulatedDrive.copy_out(self, slot: Size, edit into: [u8]) -> Size {
  claim result <= into.size and into[..result] == @block_at(slot)

  block = @block_at(slot)
  if into.size < block.size { panic("there isn't room for the slot's block") }
  copying.from_cold(edit into[..block.size], block)
  block.size
}
