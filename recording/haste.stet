// How much tape may be spent on part-filled blocks whose entries shouldn't wait, whether or not
// there's any padding left. A start brings a little, and any more has to be earned by data, so a
// trickle can't keep the tape moving.

import ../drive { BlockSize, Speed }

// One slot takes the block that's due, and the next lets it be checked.
const slots_for_a_start = 2

// A block only earns once it's confirmed, so a flow needs some room to save for the slots in
// between. This is as much again as a start brings. With no limit, a surge could save enough to
// keep the tape moving for a long trickle after it.
const most_slots = 2 * slots_for_a_start

// The allowance is in bytes of tape.
pub type Haste { block_size: BlockSize, allowance: Int = 0 }
  where 0 <= allowance <= most_slots * block_size

pub fn Haste.new(block_size: BlockSize) -> Haste { Haste { block_size } }

pub fn Haste.is_allowed(self) -> Bool { @allowance >= @block_size }

// Call this while the tape stands still. Whatever was saved is lost.
pub fn Haste.renew(edit self) { @allowance = slots_for_a_start * @block_size }

// Each confirmed byte earns two at the slowest speed. A small buffer runs the tape fast even in a
// slow flow, which then fills less of each slot, so bytes earn more at a higher speed.
pub fn Haste.earn(edit self, bytes: Size, speed: Speed) {
  @allowance = min(@allowance + 2 * bytes * (Int(speed) + 1), most_slots * @block_size)
}

// Data is written whether or not there's an allowance, and leaves no debt.
pub fn Haste.spend_slot(edit self) { @allowance = max(@allowance - @block_size, 0) }
