// The memory for one block of a simulated tape. It's used again for any block of about that size.

import ../format/bulk { line_size }
import ./copying

// The first `warmed` bytes have been asked into the cache since the block was stored.
pub type BlockMemory { room: List<u8> = [], pub readonly size: Size = 0, warmed: Int = 0 }
  where size <= room.size

pub fn BlockMemory.new() -> BlockMemory { BlockMemory {} }

pub fn BlockMemory.block(self) -> edit [u8] { @room[..@size] }

// Replaces the block. `largest` is the most that a slot holds.
pub fn BlockMemory.store(edit self, block: [u8], largest: Size) {
  require block.size <= largest

  claim @block() == block

  // A block that nearly fills a slot gets the room for a full one.
  room_size = if block.size >= largest - largest / 16 { largest } else { block.size }
  if room_size == @room.size {
    copying.to_cold(edit @room[..block.size], block)
    @size = block.size
    @warmed = 0
  } else {
    self = BlockMemory { room: copying.to_new(block, room_size), size: block.size }
  }
}

// Asks for a little more of the memory to be brought into the cache, ready for the next `store`.
pub inline fn BlockMemory.warm(edit self) {
  at = @warmed
  if at < @room.size {
    @room.prefetch(at)
    @room.prefetch(at + line_size)
    @warmed = at + 2 * line_size
  }
}
