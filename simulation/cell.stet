// The memory for one block of a simulated tape. It's used again for any block of about that size.

import ./copying

pub type Cell { room: List<u8> = [], pub readonly size: Size = 0 } where size <= room.size

pub fn Cell.new() -> Cell { Cell {} }

pub fn Cell.block(self) -> edit [u8] { @room[..@size] }

pub fn Cell.store(edit self, block: [u8], largest: Size) {
  size = room_for(block.size, largest)
  if size == @room.size {
    copying.to_cold(edit @room[..block.size], block)
    @size = block.size
  } else {
    var room = List<u8>()
    room.reserve_exact(size)
    room.extend(block)
    room.grow_to(size, 0)
    self = Cell { room, size: block.size }
  }
}

// A block that nearly fills a slot gets the room for a full one.
fn room_for(size: Size, largest: Size) -> Size {
  if size >= largest - largest / 16 { max(size, largest) } else { size }
}
