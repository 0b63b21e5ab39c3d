test "a difference in any one byte is seen, and so is one in size" {
  for size in [0, 1, 63, 64, 65, 128, 200] {
    bytes = List.filled_by(size, at => u8.wrap(at))
    expect is_same(bytes, bytes) and not is_same(bytes, bytes + [u8(0)])
    for at in 0..size {
      var other = copy bytes
      other[at] ^= u8(1) << (at % 8)
      expect not is_same(bytes, other)
    }
  }
}
