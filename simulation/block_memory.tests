test "a block's memory holds the last block that was stored, in little more room than that takes" (
  sizes: List<u8>,
) {
  var memory = BlockMemory()
  for turn, size in sizes {
    block = List.filled_by(size, at => u8.wrap(at + turn))
    memory.store(block, largest: 255)
    expect memory.block() == block and memory.room.size - size <= 255 / 16
  }
}
