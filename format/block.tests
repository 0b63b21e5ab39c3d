import crc
import random
import xxh

fn sealed(header: Header, readings: [List<u8>]) -> List<u8> {
  var block = List.filled(header_size, u8(0))
  for reading in readings {
    at = block.size
    block.grow_by(entry_overhead + reading.size, 0)
    put_entry(edit block[at..], :reading, reading)
  }

  seal(edit block, header)
  block
}

fn sample() -> List<u8> {
  sealed(Header { recording: 7, count: 2, sequence: 258, confirmed: 256 }, [[0xaa, 0xbb], []])
}

test "a block's layout is the one worked by hand" {
  expect sample().load_le64(0) == 0xa103_32dc_c032_9a25
  expect sample()[8..16] == [7, 0, 0, 0, 2, 0, 0, 0]
  expect sample()[16..32] == [2, 1, 0, 0, 0, 0, 0, 0, 0, 1, 0, 0, 0, 0, 0, 0]
  expect sample()[32..] == [2, 0, 0, 0, 0xaa, 0xbb, 0, 0, 0, 0]
}

test "a sealed block gives back its header and readings" (base: Header, readings: List<List<u8>>) {
  header = Header { ..base, count: u32(readings.size) }
  block = sealed(header, readings)
  expect open(block) == header

  var found = List<List<u8>>()
  each_reading(block, reading => found.push(copy reading))
  expect found == readings
}

test "a block with any one bit flipped is refused" {
  for bit in 0..sample().size * 8 {
    var block = sample()
    block[bit / 8] ^= u8(1) << (bit % 8)
    expect open(block) is none
  }
}

test "a block that's torn anywhere is refused, whether the slot was blank or not" {
  block = sample()
  before = sealed(Header { recording: 6, count: 1 }, [[1, 2, 3, 4, 5, 6, 7, 8, 9]])
  for size in 1..block.size {
    expect open(block[..size]) is none
    expect open(block[..size] + before[size..]) is none
  }
}

// What a reading may carry to check itself. Its own check mustn't hide it from the block's.
type Framing = bare | byte_sum | crc32 | crc32c | crc64 | crc64_nvme | xxh64 | whole_block

const nvme = crc.Crc64.of(0x9a6c_9329_ac4b_c9b5)

fn framed(bytes: [u8], framing: Framing) -> List<u8> {
  match framing {
    :bare => copy bytes
    :byte_sum => bytes + [u8.wrap(-bytes.sum(byte => Int(byte)))]
    :crc32 => bytes + crc.crc32(0, bytes).le_bytes()
    :crc32c => bytes + crc.crc32c(0, bytes).le_bytes()
    :crc64 => bytes + crc.crc64(0, bytes).le_bytes()
    :crc64_nvme => bytes + (~nvme.update_raw(~u64(0), bytes)).le_bytes()
    :xxh64 => bytes + xxh.xxh64(bytes).le_bytes()
    :whole_block => sealed(Header { recording: 1, count: 1 }, [copy bytes])
  }
}

// Writes some readings over older ones, and returns whether a tear at any byte goes unnoticed.
fn has_unnoticed_tear(older: [List<u8>], newer: [List<u8>]) -> Bool {
  before = sealed(Header { recording: 6, count: u32(older.size) }, older)
  block = sealed(Header { recording: 7, count: u32(newer.size) }, newer)
  for size in 0..block.size {
    torn = block[..size] + before[size..]
    if torn != block and torn != before and open(torn) is not none { return true }
  }

  false
}

test "a torn block is refused, whatever check its readings carry of their own" (seed: Int) {
  var rng = random.new(seed)
  for framing in Framing.all {
    (count, size) = (rng.between(1, 4), rng.between(1, 80))
    older = List.filled_by(count, _ => framed(rng.bytes(size), framing))
    newer = List.filled_by(count, _ => framed(rng.bytes(size), framing))
    expect not has_unnoticed_tear(older, newer)
  }
}

// Flips some of a reading's bits, which are chosen so that their separate effects on the checksum
// cancel. Nine bytes have more bits than a checksum, so there always are some. Any CRC misses them.
fn with_cancelling_flips(reading: [u8; 9]) -> List<u8> {
  var pivots = List<(u64, List<u8>)>()
  for bit in 0..reading.size * 8 {
    var changed = copy reading[..]
    changed[bit / 8] ^= u8(1) << (bit % 8)
    var effect = checksum_with(changed) ^ checksum_with(reading)
    for (pivot_effect, pivot) in pivots {
      if effect ^ pivot_effect >= effect { continue }
      effect ^= pivot_effect
      for at in 0..reading.size { changed[at] ^= pivot[at] ^ reading[at] }
    }

    if effect == 0 { return changed }
    pivots.push((effect, changed))
  }

  panic("72 effects of 64 bits can't be independent")
}

fn checksum_with(reading: [u8]) -> u64 {
  sealed(Header { recording: 7, count: 1 }, [copy reading]).load_le64(0)
}

test "a torn block is refused, even over a reading that's made to cancel out" (reading: [u8; 9]) {
  expect not has_unnoticed_tear([with_cancelling_flips(reading)], [copy reading[..]])
}

test "blank and erased slots are refused" {
  expect open(List.filled(each(0, header_size, 100), each(u8(0), u8(0xff)))) is none
}

test "a good checksum doesn't excuse a wrong count of readings" {
  expect open(sealed(Header { recording: 1, count: each(0, 1, 3) }, [[1], [2]])) is none
}

test "a good checksum doesn't excuse a number that's out of range" {
  var block = sample()
  block.store_le64(each(16, 24), 1 << 60)
  block.store_le64(0, xxh.xxh64(block[8..], format_mark))
  expect open(block) is none
}

test "a good checksum doesn't excuse a reading that runs past the end" {
  var block = sample()
  block.store_le32(header_size, each(u32(7), u32(0xffff_ffff)))
  seal(edit block, Header { recording: 7, count: 2 })
  expect open(block) is none
}

test "a reading of any size is stored exactly" {
  for size in 0..600 {
    reading = List.filled_by(size, at => u8(1 + at % 255))
    var space = List.filled(entry_overhead + size, u8(0))
    put_entry(edit space, :reading, reading)
    expect space.load_le32(0) == size and space[entry_overhead..] == reading
  }
}

// The count as it was checked before that was tuned.
fn plainly_holds_exactly(readings: [u8], count: u32) -> Bool {
  var rest = readings
  for _ in 0..count {
    first = split_entry(rest) else return false
    rest = first.rest
  }

  rest.is_empty()
}

test "readings are counted as they plainly would be, even if they're cut short or changed" (
  readings: List<List<u8>>,
  change: (u16, u8)?,
) {
  var bytes = sealed(Header { recording: 1 }, readings).split_off(header_size)
  if change is some((at, byte)) and bytes.size > 0 { bytes[at % bytes.size] = byte }
  for size in max(bytes.size - 9, 0)..=bytes.size {
    for count in u32(max(readings.size - 3, 0))..=u32(readings.size + 2) {
      is_exact = count_run_starts(bytes[..size], count) is not none
      expect is_exact == plainly_holds_exactly(bytes[..size], count)
    }
  }
}

test "a run's start is flagged in its size, and is counted but not visited" {
  var block = sample() + [0, 0, 0, 0, 0]
  put_entry(edit block[sample().size..], :run_start, "a")
  expect block[sample().size..] == [1, 0, 0, 0x80, 'a']

  header = Header { recording: 7, count: 3 }
  seal(edit block, header)
  expect summarize(block) == Summary { header, run_starts: 1 }

  var found = List<List<u8>>()
  each_reading(block, reading => found.push(copy reading))
  expect found == [[0xaa, 0xbb], []]
}

test "a good checksum doesn't excuse a name that's empty or too long" {
  size = each(0, 1, 64, 65)
  var block = List.filled(header_size + entry_overhead + size, u8(0))
  put_entry(edit block[header_size..], :run_start, List.filled(size, u8('a')))
  seal(edit block, Header { recording: 7, count: 1 })
  expect (open(block) is none) == (size == 0 or size == 65)
}

test "a run's start is found by how many come before it, and no reading passes for one" {
  start: List<u8> = [1, 0, 0, 0x80, 'a']
  reading = concat([[5, 0, 0, 0], start])
  entries = start + reading + start + start + reading
  expect find_run_start(entries, 0) == Place { offset: 0, index: 0 }
  expect find_run_start(entries, 1) == Place { offset: 14, index: 2 }
  expect find_run_start(entries, 2) == Place { offset: 19, index: 3 }
  expect find_run_start(entries, 3) is none and find_run_start([], 0) is none
}
