test "a cell holds the last block that was stored, in little more room than that takes" (
  sizes: List<u8>,
) {
  var cell = Cell()
  for turn, size in sizes {
    block = List.filled_by(size, at => u8.wrap(at + turn))
    cell.store(block, largest: 255)
    expect cell.block() == block and cell.room.size - size <= 255 / 16
  }
}
