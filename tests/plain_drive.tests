// The simulated drive as it was before it was tuned, and a test that the two can't be told apart.

import random
import ../drive { Drive, DriveError, Reservation, Specs, Speed }
import ../simulator { Faults, Flaw, Mechanics, SimulatedDrive, Stats }

type Direction = reading | writing
data Motion { direction: Direction, next_slot: Int, speed: Speed, begins: Duration, ends: Duration }
type Write = idle | under_way(slot: Size, Motion) | finished(slot: Size)

type PlainDrive {
  mechanics: Mechanics,
  flaw_chance: F64,
  rng: random.Rng,
  stats: Stats = Stats {},
  tape: Map<Int, List<u8>> = Map(),
  clock: Duration = 0s,
  motion: Motion? = none,
  write: Write = :idle,
  latched: List<u8> = [],
  reservation: Reservation? = none,
  latest_flaw: Flaw? = none,
  false_alarm_slot: Int? = none,
  has_power: Bool = true,
  power_cut_time: Duration? = none,
}

PlainDrive is Drive {
  fn specs(self) -> Specs {
    Specs { block_size: @mechanics.block_size, slots: @mechanics.slots, top_speed: @top_speed() }
  }

  fn now(self) -> Duration { @clock }

  fn is_streaming_at(self, slot: Size) -> Bool { @can_go_straight_on(:writing, slot) }

  fn reserve(edit self) -> Reservation {
    @let_write_finish()
    @write = :idle
    reservation = Reservation.new()
    @reservation = reservation
    reservation
  }

  fn read(edit self, slot: Size, edit block: [u8]) -> Size {
    @let_write_finish()
    @advance_to(@move_over(:reading, slot, @top_speed()).ends)
    @copy_out(slot, edit block)
  }

  fn begin_write(edit self, reservation: Reservation, slot: Size, speed: Speed, block: [u8]) {
    @check(reservation)
    @write = :under_way(slot, @move_over(:writing, slot, speed))
    @latched = copy block
    @latest_flaw = if @rng.chance(@flaw_chance) { @rng.choice(Flaw.all) } else { none }
    @stats.writes += 1
    if @latest_flaw is not none { @stats.flaws += 1 }
  }

  fn wait(edit self, reservation: Reservation, deadline: Duration, edit echo: [u8]) -> Size? {
    @check(reservation)
    match @write {
      :idle => @advance_to(deadline)
      :under_way(_, motion) => @advance_to(min(motion.ends, deadline))
      :finished(_) => {}
    }

    :finished(slot) = @write else return none
    @write = :idle
    size = if slot == 0 { 0 } else { @copy_out(slot - 1, edit echo) }
    if @false_alarm_slot == slot - 1 { garble(edit echo[..size], edit @rng) }
    @false_alarm_slot = if @latest_flaw is some(:false_alarm) { slot } else { none }
    size
  }
}

fn PlainDrive.block_at(self, slot: Size) -> [u8] { @tape.get(slot) else [] }

fn PlainDrive.top_speed(self) -> Speed { Speed(@mechanics.speeds.size - 1) }

fn PlainDrive.check(self, reservation: Reservation) {
  if @reservation != reservation { fail DriveError.reservation_lost }
  if not @has_power { fail DriveError.power_lost }
}

fn PlainDrive.can_go_straight_on(self, direction: Direction, slot: Size) -> Bool {
  motion = @motion else return false
  motion.direction == direction
    and motion.next_slot == slot
    and @clock <= motion.ends + @mechanics.gap_time
}

fn PlainDrive.move_over(edit self, direction: Direction, slot: Size, speed: Speed) -> Motion {
  var begins = @clock
  if not @can_go_straight_on(direction, slot) {
    distance = (slot - (@motion?.next_slot else 0)).abs()
    begins += @mechanics.reposition_time + @mechanics.wind_time_per_slot * distance
    @stats.repositionings += 1
  } else if @motion?.speed != speed {
    begins += @mechanics.speed_change_time
    @stats.speed_changes += 1
  }

  slot_time = (@mechanics.block_size * 1_000_000).ceil_div(@mechanics.speeds[speed]) * 1us
  motion = Motion { direction, next_slot: slot + 1, speed, begins, ends: begins + slot_time }
  @motion = motion
  motion
}

fn PlainDrive.let_write_finish(edit self) {
  if not @has_power { fail DriveError.power_lost }
  if @write is :under_way(_, motion) { @advance_to(motion.ends) }
}

fn PlainDrive.advance_to(edit self, time: Duration) {
  @clock = max(@clock, min(time, @power_cut_time else time))
  if @write is :under_way(slot, motion) and motion.ends <= @clock {
    @put_on_tape(slot, @latched.size)
    @write = :finished(slot)
  }

  if @power_cut_time is some(cut) and cut <= @clock {
    @lose_power()
    fail DriveError.power_lost
  }
}

fn PlainDrive.lose_power(edit self) {
  if @write is :under_way(slot, motion) and motion.begins < @clock {
    elapsed = i128((@clock - motion.begins).micros())
    @put_on_tape(slot, Size(elapsed * @latched.size / (motion.ends - motion.begins).micros()))
  }

  @write = :idle
  @motion = none
  @has_power = false
  @power_cut_time = none
}

fn PlainDrive.put_on_tape(edit self, slot: Size, size: Size) {
  var block = replace(edit @latched, [])
  if @latest_flaw is some(:dropped) { return }
  if @latest_flaw is some(:garbled) { garble(edit block, edit @rng) }

  if size < block.size {
    before = @block_at(slot)
    block.truncate(size)
    if size < before.size { block.extend(before[size..]) }
  }

  @tape[slot] = block
}

fn PlainDrive.copy_out(self, slot: Size, edit into: [u8]) -> Size {
  block = @block_at(slot)
  into[..block.size].copy_from(block)
  block.size
}

fn garble(edit block: [u8], edit rng: random.Rng) {
  size = min(8, block.size)
  start = rng.below(block.size - size + 1)
  for edit byte in block[start..start + size] { byte ^= u8(1 + rng.below(255)) }
}

// A slot takes 10 ms or 5 ms, so the steps' times often fall just where a write ends.
const mechanics = Mechanics {
  block_size: 5000,
  slots: 4,
  speeds: [500_000, 1_000_000],
  reposition_time: 4ms,
  speed_change_time: 2ms,
}

type Caller {
  dice: random.Rng,
  reservation: Reservation,

  // The drive would panic at a write that began before the last one had been waited for.
  is_writing: Bool = false,
}

fn Caller.new(seed: Int) -> Caller {
  Caller { dice: random.stream(seed, 2), reservation: Drive.reserve() }
}

// Makes one call that the dice choose, and returns the block that it gave, if any.
fn Caller.any_call(edit self, slot: Size) -> List<u8>? {
  var room = [u8(0); 5000]
  match @dice.below(12) {
    0 => {
      @reservation = Drive.reserve()
      @is_writing = false
      none
    }
    1 => {
      size = Drive.read(slot, edit room)
      copy room[..size]
    }
    2..=6 if not @is_writing => {
      size = if @dice.chance(0.5) { @dice.between(4800, 5000) } else { @dice.below(300) }
      Drive.begin_write(@reservation, slot, Speed(@dice.below(2)), @dice.bytes(size))
      @is_writing = true
      none
    }
    else => {
      size = try Drive.wait(@reservation, Drive.now() + @dice.between(-1, 9) * 1ms, edit room)
      @is_writing = false
      copy room[..size]
    }
  }
}

data Outcome { block: List<u8>? = none, error: DriveError? = none, now: Duration, is_moving: Bool }

fn Caller.call(edit self) -> Outcome {
  slot = @dice.below(4)
  var error: DriveError? = none
  block = @any_call(slot) catch e {
    error = e
    none
  }

  Outcome { block, error, now: Drive.now(), is_moving: Drive.is_streaming_at(slot) }
}

test "the simulated drive does just what the plain one does" (seed: Int) {
  var tuned = SimulatedDrive(mechanics, Faults { chance: 0.3, seed })
  var plain = PlainDrive { mechanics, flaw_chance: 0.3, rng: random.new(seed) }
  var dice = random.stream(seed, 1)
  var first = with Drive = edit tuned { Caller(seed) }
  var second = with Drive = edit plain { Caller(seed) }
  for _ in 0..100 {
    match dice.below(if plain.has_power { 40 } else { 4 }) {
      0 => {
        tuned.restart()
        plain.lose_power()
        plain.reservation = none
        plain.has_power = true
      }
      1 | 2 => {
        delay = dice.below(20) * 1ms
        tuned.cut_power_after(delay)
        plain.power_cut_time = plain.clock + delay
      }
      3 => {
        tuned.spoil(1)
        if edit plain.tape.get(1) is some(block) { garble(edit block, edit plain.rng) }
      }
      else => {}
    }

    outcome = with Drive = edit tuned { first.call() }
    expected = with Drive = edit plain { second.call() }
    expect outcome == expected and tuned.stats == plain.stats
    for slot in 0..4 { expect tuned.block_at(slot) == plain.block_at(slot) }
  }
}
