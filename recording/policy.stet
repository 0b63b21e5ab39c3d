// Decides what goes in the next slot, and how fast.

import ../drive { BlockSize, Speed }
import ./buffer { Capacity }

pub data Situation {
  capacity: Capacity,
  blocks: Size,
  closed_blocks: Size,
  is_streaming: Bool,

  // The oldest entry is to be written now, for a flush or because its wait is up. A wait only
  // counts while there's haste to spend, so this is false for one that's up as a trickle's tape is
  // stopping.
  is_due: Bool,

  // A moving tape may take a part-filled or an empty block, to keep from stopping. That's so while
  // there's padding left. With none left, it's still so while head_start.stet has the tape go on.
  may_pad: Bool,

  // The oldest block is in the slot that was just written, and is expected to pass its check.
  oldest_is_pending: Bool,
} where closed_blocks <= blocks <= min(closed_blocks + 1, capacity)

// `write` has the index of one of the buffer's blocks.
pub type Step = write(Size) | write_filler | rest

pub fn next_step(now: Situation) -> Step {
  claim if result is :write(index) { index < now.blocks }

  // A full buffer, or an entry that's to be written now, always gets the tape moving.
  claim if now.blocks == now.capacity or (now.is_due and now.blocks > 0) { result is :write(_) }

  // A moving tape doesn't stop, or get a filler, while a finished block is waiting.
  claim if now.is_streaming and now.closed_blocks > 0 { result is :write(_) }

  // No block is passed over, apart from one that has just been written.
  claim if result is :write(index) { index <= Int(now.oldest_is_pending) }

  if not now.is_streaming
      and not now.is_due
      and not is_worth_a_start(now.closed_blocks, now.capacity) {
    return :rest
  }

  unsent = Int(now.oldest_is_pending)
  writable = if now.is_due or now.may_pad { now.blocks } else { now.closed_blocks }
  if unsent < writable { return :write(unsent) }

  // The oldest is only checked when another slot is written, and a repeat of it is the most useful.
  if writable > 0 { return :write(0) }
  if now.may_pad { :write_filler } else { :rest }
}

// Starting is costly, so it waits for a quarter of a buffer. The rest is for what comes meanwhile.
pub fn is_worth_a_start(closed_blocks: Int, capacity: Size) -> Bool {
  closed_blocks * 4 >= capacity
}

// How much tape may be spent to keep from stopping. Each slot costs its size, and each confirmed
// byte earns two, so the tape keeps moving for as long as about half of it holds readings.
pub type Padding { block_size: BlockSize, limit: Int, allowance: Int = 0 }
  where 0 <= allowance <= limit < 1 << 62

pub fn Padding.new(block_size: BlockSize, most_slots: u32) -> Padding {
  Padding { block_size, limit: block_size * most_slots }
}

pub fn Padding.is_allowed(self) -> Bool { @allowance >= @block_size }

// Whether it couldn't pay for another slot after this one.
pub fn Padding.is_running_out(self) -> Bool { @allowance < 2 * @block_size }

pub fn Padding.earn(edit self, bytes: Size) { @allowance = min(@allowance + 2 * bytes, @limit) }

// Data is written whether or not there's an allowance, and leaves no debt.
pub fn Padding.spend_slot(edit self) { @allowance = max(@allowance - @block_size, 0) }

// When a recorder that's resting should look again. If an entry is due already, the tape is being
// left to stop, and only asking the drive tells when it has.
pub fn wake_time(now: Duration, due_time: Duration) -> Duration {
  if now < due_time { due_time } else { now + 1ms }
}

// The speeds share the first half of the buffer in equal bands. The tape speeds up as soon as the
// buffer reaches a higher band, but only slows once it's half a band below, so that it doesn't
// hunt. With `should_hold`, it only slows if it might otherwise run dry.
pub fn next_speed(
  current: Speed,
  top: Speed,
  blocks: Size,
  capacity: Capacity,
  is_padding_running_out: Bool = false,
  should_hold: Bool = false,
) -> Speed {
  require blocks <= capacity

  claim result <= top
  claim if blocks * 2 >= capacity { result == top }
  claim if blocks == 0 { result == 0 }
  claim if should_hold and (blocks > 2 or (blocks > 0 and not is_padding_running_out)) {
    result >= min(current, top)
  }

  // One block that's being checked and one that's being filled are no backlog, though in a small
  // buffer they reach a fast band. Once padding can't make up for that, the next block has to fill
  // during this slot, which the slowest speed allows at any rate that the speeds cover. Slowing
  // any sooner would make a fast flow overrun the buffer.
  if is_padding_running_out and blocks <= 2 and blocks * 2 < capacity { return 0 }

  half_bands = blocks * 4 * top / capacity
  speed = Int(current).clamp(half_bands / 2, (half_bands + 1) / 2)
  Speed(min(if should_hold and blocks > 0 { max(speed, current) } else { speed }, top))
}

// A fuller buffer never gets a slower speed.
pub proof fn fuller_is_never_slower(
  current: Speed,
  top: Speed,
  less: Size,
  more: Size,
  capacity: Capacity,
  is_padding_running_out: Bool,
  should_hold: Bool,
) {
  require less <= more <= capacity

  claim next_speed(current, top, less, capacity, is_padding_running_out, should_hold)
    <= next_speed(current, top, more, capacity, is_padding_running_out, should_hold)
}

// A repeat or a filler may leave nothing to write next. With 8 blocks or more, such a slot is
// either written at the slowest speed, or else leaves enough padding for another.
pub proof fn never_hurries_to_a_stop(
  now: Situation,
  padding: Padding,
  current: Speed,
  top: Speed,
  should_hold: Bool,
) {
  require now.capacity >= 8

  spec step = next_step(now)
  claim if step is :write_filler or (now.oldest_is_pending and step is :write(0)) {
    next_speed(current, top, now.blocks, now.capacity, padding.is_running_out(), should_hold) == 0
      or padding.allowance - padding.block_size >= padding.block_size
  }
}
