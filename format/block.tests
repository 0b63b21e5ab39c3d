fn sealed(header: Header, readings: [List<u8>]) -> List<u8> {
  var block = List.filled(header_size, u8(0))
  for reading in readings {
    at = block.size
    block.grow_by(reading_overhead + reading.size, 0)
    put_reading(edit block[at..], reading)
  }

  seal(edit block, header)
  block
}

fn sample() -> List<u8> {
  sealed(Header { recording: 7, count: 2, sequence: 258, confirmed: 256 }, [[0xaa, 0xbb], []])
}

test "the layout, worked by hand" {
  expect sample()[8..16] == [7, 0, 0, 0, 2, 0, 0, 0]
  expect sample()[16..32] == [2, 1, 0, 0, 0, 0, 0, 0, 0, 1, 0, 0, 0, 0, 0, 0]
  expect sample()[32..] == [2, 0, 0, 0, 0xaa, 0xbb, 0, 0, 0, 0]
}

test "a sealed block gives back its header and readings" (base: Header, readings: List<List<u8>>) {
  header = Header { ..base, count: u32(readings.size) }
  block = sealed(header, readings)
  expect open(block) == header

  var found = List<List<u8>>()
  each_reading(block, reading => found.push(copy reading))
  expect found == readings
}

test "a block with any one bit flipped is refused" {
  for bit in 0..sample().size * 8 {
    var block = sample()
    block[bit / 8] ^= u8(1) << (bit % 8)
    expect open(block) is none
  }
}

test "a block that's torn anywhere is refused, whether the slot was blank or not" {
  block = sample()
  before = sealed(Header { recording: 6, count: 1 }, [[1, 2, 3, 4, 5, 6, 7, 8, 9]])
  for size in 1..block.size {
    expect open(block[..size]) is none
    expect open(block[..size] + before[size..]) is none
  }
}

test "blank and erased slots are refused" {
  expect open(List.filled(each(0, header_size, 100), each(u8(0), u8(0xff)))) is none
}

test "a good checksum doesn't excuse a wrong count of readings" {
  expect open(sealed(Header { recording: 1, count: each(0, 1, 3) }, [[1], [2]])) is none
}

test "a good checksum doesn't excuse a number that's out of range" {
  var block = sample()
  block.store_le64(each(16, 24), 1 << 60)
  block.store_le64(0, crc.crc64(format_mark, block[8..]))
  expect open(block) is none
}

test "a good checksum doesn't excuse a reading that runs past the end" {
  var block = sample()
  block.store_le32(header_size, each(u32(7), u32(0xffff_ffff)))
  seal(edit block, Header { recording: 7, count: 2 })
  expect open(block) is none
}

test "a reading of any size is stored exactly" {
  for size in 0..600 {
    reading = List.filled_by(size, at => u8(1 + at % 255))
    var space = List.filled(reading_overhead + size, u8(0))
    put_reading(edit space, reading)
    expect space.load_le32(0) == size and space[reading_overhead..] == reading
  }
}

// The count as it was checked before that was tuned.
fn plainly_holds_exactly(readings: [u8], count: u32) -> Bool {
  var rest = readings
  for _ in 0..count {
    (_, after) = split_reading(rest) else return false
    rest = after
  }

  rest.is_empty()
}

test "readings are counted as they plainly would be, even if they're cut short or changed" (
  readings: List<List<u8>>,
  change: (u16, u8)?,
) {
  var bytes = sealed(Header { recording: 1 }, readings).split_off(header_size)
  if change is some((at, byte)) and bytes.size > 0 { bytes[at % bytes.size] = byte }
  for size in max(bytes.size - 9, 0)..=bytes.size {
    for count in u32(max(readings.size - 3, 0))..=u32(readings.size + 2) {
      expect holds_exactly(bytes[..size], count) == plainly_holds_exactly(bytes[..size], count)
    }
  }
}
