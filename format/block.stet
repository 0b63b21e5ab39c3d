// The layout of a block. Numbers are little-endian.
//
//   8 bytes   an XXH64 checksum of the rest of the block
//   4 bytes   the number of the recording that it belongs to
//   4 bytes   how many readings it holds
//   8 bytes   its sequence number, which is the number of its first reading
//   8 bytes   how many readings had been confirmed when it was written
//   the rest  the readings, each as a 4-byte size and then its bytes
//
// The checksum comes first so that even the start of a torn write spoils what the slot held before.
// It mustn't be a CRC. A reading that ends with its own CRC has the same effect on the block's
// whatever it says, so a torn block could pass with an older recording's readings in it.

import xxh
import ./bulk

pub const header_size = 32

// What each reading takes in a block, beyond its own bytes.
pub const reading_overhead = 4

const checksum_size = 8

// As the seed, this keeps blank tape and other formats from passing. It spells "STRTAPE2".
const format_mark: u64 = 0x5354_5254_4150_4532

pub data Header { recording: u32, count: u32 = 0, sequence: Size = 0, confirmed: Size = 0 }

// Fills in the header and the checksum of a block whose readings are already in place.
pub fn seal(edit block: [u8], header: Header) {
  require block.size >= header_size

  claim has_checksum(block) and has_header(block, header)
  claim block[header_size..] == (old block)[header_size..]

  block.store_le32(8, header.recording)
  block.store_le32(12, header.count)
  block.store_le64(16, u64(header.sequence))
  block.store_le64(24, u64(header.confirmed))
  block.store_le64(0, xxh.xxh64(block[checksum_size..], format_mark))
}

// Returns a block with no readings, for a label or a filler.
pub fn empty(header: Header) -> [u8; header_size] {
  claim has_header(result, header) and readings_of(result).is_empty()
  claim if header.count == 0 { is_intact(result) }

  var block = [u8(0); header_size]
  seal(edit block, header)
  block
}

// Returns a block's header, or none if the block is blank, torn, garbled or in another format.
pub fn open(block: [u8]) -> Header? {
  claim never panics  // Anything at all may be on a tape.
  claim if result is some(found) { has_checksum(block) and has_header(block, found) }
  claim (result is not none) == is_intact(block)

  header = try peek(block)
  if block.load_le64(0) != xxh.xxh64(block[checksum_size..], format_mark) { return none }
  if holds_exactly(block[header_size..], header.count) { header } else { none }
}

// Returns what a block's header says, without checking that the block is intact.
pub fn peek(block: [u8]) -> Header? {
  claim if result is some(found) { has_header(block, found) }
  claim (result is not none) == has_a_header(block)

  if block.size < header_size { return none }
  Header {
    recording: block.load_le32(8),
    count: block.load_le32(12),
    sequence: try Size.of(block.load_le64(16)),
    confirmed: try Size.of(block.load_le64(24)),
  }
}

// Stores a reading in a space that's just the size for it.
pub inline fn put_reading(edit space: [u8], reading: [u8]) {
  require reading.size <= 0xffff_ffff, space.size == reading_overhead + reading.size

  claim space.load_le32(0) == reading.size and space[reading_overhead..] == reading

  space.store_le32(0, u32(reading.size))
  bulk.copy_reading(edit space[reading_overhead..], reading)
}

// Splits the first reading from those after it. Returns none if there isn't a whole one.
fn split_reading(readings: [u8]) -> ([u8], [u8])? {
  end = reading_overhead + Int(try readings.le32(0))
  if end > readings.size { return none }
  (readings[reading_overhead..end], readings[end..])
}

fn holds_exactly(readings: [u8], count: u32) -> Bool {
  claim result == (is_whole(readings) and split(readings).size == count)

  var at = 0, found = 0
  while at <= readings.size - reading_overhead {
    invariant if at <= readings.size {
      is_whole(readings) == is_whole(readings[at..])
        and split(readings).size == found + split(readings[at..]).size
    } else {
      not is_whole(readings)
    }

    // Each step waits for the one before, so it matters that the size is in the nearest cache.
    readings.prefetch(at + 512)
    readings.prefetch(at + 576)
    at += reading_overhead + Int(readings.load_le32(at))
    found += 1
  }

  at == readings.size and found == count
}

// Calls visit with each of a block's readings, in order.
pub fn each_reading<E>(block: [u8], visit: fn([u8]) fails E) fails E {
  require block.size >= header_size

  claim before hand_over(reading, _) { readings_of(block).get(hand_over.calls.size) == reading }
  claim if succeeds { hand_over.calls.size == readings_of(block).size }

  var rest = block[header_size..]
  while split_reading(rest) is some((reading, after)) {
    invariant hand_over.calls.size <= readings_of(block).size
    invariant readings_of(block)[hand_over.calls.size..] == split(rest)

    hand_over(reading, visit)
    rest = after
  }
}

// A claim can't name a closure's calls, so every reading goes to the caller through here.
pub fn hand_over<E>(reading: [u8], visit: fn([u8]) fails E) fails E { visit(reading) }

// ## What the bytes mean

// Whether these bytes are a block that a reader may believe.
pub spec fn is_intact(block: [u8]) -> Bool {
  has_a_header(block)
    and has_checksum(block)
    and is_whole(block[header_size..])
    and readings_of(block).size == block.load_le32(12)
}

pub spec fn is_block_of(block: [u8], recording: Int) -> Bool {
  is_intact(block) and block.load_le32(8) == recording
}

pub spec fn readings_of(block: [u8]) -> [[u8]] {
  if block.size < header_size { [] } else { split(block[header_size..]) }
}

// The whole readings that these bytes start with.
pub spec fn split(bytes: [u8]) -> [[u8]] {
  if not starts_with_reading(bytes) { return [] }
  end = 4 + bytes.load_le32(0)
  [bytes[4..end]] + split(bytes[end..])
}

// Whether `split` leaves nothing over.
pub spec fn is_whole(bytes: [u8]) -> Bool {
  bytes.size == 0 or (starts_with_reading(bytes) and is_whole(bytes[4 + bytes.load_le32(0)..]))
}

spec fn starts_with_reading(bytes: [u8]) -> Bool {
  bytes.size >= 4 and 4 + bytes.load_le32(0) <= bytes.size
}

// Whether `after` is `before`, and then the reading's size, and then its bytes.
pub spec fn is_extended(before: [u8], reading: [u8], after: [u8]) -> Bool {
  after.size == before.size + 4 + reading.size
    and after[..before.size] == before
    and after[before.size..before.size + 4].load_le32(0) == reading.size
    and after[before.size + 4..] == reading
}

// A reading that's stored after some others is split off after them, unchanged.
pub proof fn splits_back(before: [u8], reading: [u8], after: [u8]) {
  require is_whole(before), is_extended(before, reading, after)

  claim is_whole(after) and split(after) == split(before) + [reading]

  if before.size > 0 {
    end = 4 + before.load_le32(0)
    splits_back(before[end..], reading, after[end..])
  }
}

spec fn has_a_header(block: [u8]) -> Bool {
  block.size >= header_size and block.load_le64(16) <= 1 << 56 and block.load_le64(24) <= 1 << 56
}

pub spec fn has_checksum(block: [u8]) -> Bool {
  opaque  // Few proofs need to look inside, and the hash slows their search.

  block.size >= header_size and block.load_le64(0) == xxh.xxh64_spec(block[8..], format_mark)
}

pub spec fn has_header(block: [u8], header: Header) -> Bool {
  block.size >= header_size
    and block.load_le32(8) == header.recording
    and block.load_le32(12) == header.count
    and block.load_le64(16) == header.sequence
    and block.load_le64(24) == header.confirmed
}
