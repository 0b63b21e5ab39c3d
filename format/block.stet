// The layout of a block. Numbers are little-endian.
//
//   8 bytes   an XXH64 checksum of the rest of the block
//   4 bytes   the number of the recording that it belongs to
//   4 bytes   how many entries it holds
//   8 bytes   its sequence number, which is the number of its first entry
//   8 bytes   how many entries had been confirmed when it was written
//   the rest  the entries, each as a 4-byte size and then its bytes
//
// If an entry is a run's start, the top bit of its size is set, which no reading is large enough to
// do. In place of entries, a block may hold a catalog of runs, which catalog.stet describes.
//
// The checksum comes first so that even the start of a torn write spoils what the slot held before.
// It mustn't be a CRC. A reading that ends with its own CRC has the same effect on the block's
// whatever it says, so a torn block could pass with an older recording's readings in it.

import xxh
import ./bulk
import ./entry { Entry, Kind, max_name_size, readings_among, readings_in_run, run_count }

pub const header_size = 32

// What each entry takes in a block, beyond its own bytes.
pub const entry_overhead = 4

const checksum_size = 8
const run_start_flag = 1 << 31

// A catalog has this where a first entry's size would be. No entry begins with it.
const catalog_mark: u32 = 0xffff_ffff

// As the seed, this keeps blank tape and other formats from passing. It spells "STRTAPE2".
const format_mark: u64 = 0x5354_5254_4150_4532

pub data Header { recording: u32, count: u32 = 0, sequence: Size = 0, confirmed: Size = 0 }

// Fills in the header and the checksum of a block whose entries are already in place.
pub fn seal(edit block: [u8], header: Header) {
  require block.size >= header_size

  claim has_checksum(block) and has_header(block, header)
  claim block[header_size..] == (old block)[header_size..]

  block.store_le32(8, header.recording)
  block.store_le32(12, header.count)
  block.store_le64(16, u64(header.sequence))
  block.store_le64(24, u64(header.confirmed))
  block.store_le64(0, xxh.xxh64(block[checksum_size..], format_mark))
}

// Returns a block with no entries, for a label or a filler.
pub fn empty(header: Header) -> [u8; header_size] {
  claim has_header(result, header) and entries_of(result).is_empty()
  claim if header.count == 0 { is_intact(result) }

  var block = [u8(0); header_size]
  seal(edit block, header)
  block
}

// Marks and seals a block whose catalog is already in place.
pub fn seal_catalog(edit block: [u8], header: Header) {
  require header_size + 4 <= block.size, header.count == 0

  claim is_intact(block) and has_header(block, header) and entries_of(block).is_empty()

  block.store_le32(header_size, catalog_mark)
  seal(edit block, header)
}

pub fn is_catalog(block: [u8]) -> Bool {
  claim result == has_catalog_mark(block)

  block.le32(header_size) == catalog_mark
}

// What an intact block says of itself, and how many of its entries start a run.
pub data Summary { header: Header, run_starts: Size }

// Returns a block's header, or none if the block is blank, torn, garbled or in another format.
pub fn open(block: [u8]) -> Header? {
  claim never panics  // Anything at all may be on a tape.
  claim if result is some(found) { has_checksum(block) and has_header(block, found) }
  claim (result is not none) == is_intact(block)

  summarize(block)?.header
}

// Checks a block as `open` does, and counts its runs' starts in the same pass.
pub fn summarize(block: [u8]) -> Summary? {
  claim never panics
  claim (result is not none) == is_intact(block)
  claim if result is some(found) {
    has_checksum(block)
      and has_header(block, found.header)
      and found.run_starts == run_count(entries_of(block))
  }

  header = try peek(block)
  if block.load_le64(0) != xxh.xxh64(block[checksum_size..], format_mark) { return none }
  if header.count == 0 and is_catalog(block) { return Summary { header, run_starts: 0 } }
  Summary { header, run_starts: try count_run_starts(block[header_size..], header.count) }
}

// Returns what a block's header says, without checking that the block is intact.
pub fn peek(block: [u8]) -> Header? {
  claim if result is some(found) { has_header(block, found) }
  claim (result is not none) == has_a_header(block)

  if block.size < header_size { return none }
  Header {
    recording: block.load_le32(8),
    count: block.load_le32(12),
    sequence: try Size.of(block.load_le64(16)),
    confirmed: try Size.of(block.load_le64(24)),
  }
}

// Stores an entry in a space that's just the size for it.
pub inline fn put_entry(edit space: [u8], kind: Kind, bytes: [u8]) {
  require bytes.size < run_start_flag, space.size == entry_overhead + bytes.size

  claim space.load_le32(0) == word_for(kind, bytes.size) and space[entry_overhead..] == bytes

  space.store_le32(0, u32(if kind is :reading { bytes.size } else { run_start_flag + bytes.size }))
  bulk.copy_entry(edit space[entry_overhead..], bytes)
}

// These read the word that an entry begins with. If it's flagged, its size has to be a name's.
fn is_entry_word(word: u32) -> Bool {
  word != run_start_flag and word <= run_start_flag + max_name_size
}

fn starts_a_run(word: u32) -> Bool { word >= run_start_flag }

fn size_in(word: u32) -> Size { word % run_start_flag }

// An entry's kind and bytes, and the entries after it.
pub data Split { kind: Kind, bytes: [u8], rest: [u8] }

// Splits the first entry from those after it. Returns none if there isn't a whole one.
pub fn split_entry(entries: [u8]) -> Split? {
  claim if result is some(first) {
    split(entries) == [Entry { kind: first.kind, bytes: first.bytes }] + split(first.rest)
      and (first.kind is :reading or first.bytes.size <= max_name_size)
  } else {
    split(entries).is_empty()
  }

  word = try entries.le32(0)
  end = entry_overhead + size_in(word)
  if end > entries.size or not is_entry_word(word) { return none }
  kind: Kind = if starts_a_run(word) { :run_start } else { :reading }
  Split { kind, bytes: entries[entry_overhead..end], rest: entries[end..] }
}

// Returns how many of the entries start a run, or none unless there are exactly `count` entries.
fn count_run_starts(entries: [u8], count: u32) -> Size? {
  claim (result is not none) == (is_whole(entries) and split(entries).size == count)
  claim if result is some(run_starts) { run_starts == run_count(split(entries)) }

  var at = 0, found = 0, run_starts = 0
  while at <= entries.size - entry_overhead {
    invariant 0 <= run_starts <= found <= at
    invariant if at <= entries.size {
      is_whole(entries) == is_whole(entries[at..])
        and split(entries).size == found + split(entries[at..]).size
        and run_count(split(entries)) == run_starts + run_count(split(entries[at..]))
    } else {
      not is_whole(entries)
    }

    // Each step waits for the one before, so it matters that the size is in the nearest cache.
    entries.prefetch(at + 512)
    entries.prefetch(at + 576)
    word = entries.load_le32(at)
    if not is_entry_word(word) { return none }
    at += entry_overhead + size_in(word)
    run_starts += Int(starts_a_run(word))
    found += 1
  }

  if at == entries.size and found == count { Size(run_starts) } else { none }
}

// Where an entry is among others: how many bytes come before it, and how many entries.
pub data Place { offset: Size, index: Size }

// Finds the run's start that comes after just this many others, if the entries have one.
pub fn find_run_start(entries: [u8], earlier_runs: Size) -> Place? {
  spec all = split(entries)
  claim (result is not none) == (earlier_runs < run_count(all))
  claim if result is some(place) {
    is_place_in(entries, place, earlier_runs) and all[place.index].kind is :run_start
  }

  var offset = 0, index = 0, run_starts = 0
  while split_entry(entries[offset..]) is some(first) {
    invariant 0 <= index <= offset <= entries.size and is_whole(entries[..offset])
    invariant all == split(entries[..offset]) + split(entries[offset..])
    invariant index == split(entries[..offset]).size
    invariant run_starts == run_count(split(entries[..offset])) <= earlier_runs

    proof entry.going_on(all[..index + 1], all)
    if first.kind is :run_start {
      if run_starts == earlier_runs { return Place { offset, index } }
      run_starts += 1
    }

    end = offset + entry_overhead + first.bytes.size
    proof splits_back(entries[..offset], first.kind, first.bytes, entries[..end])
    offset = end
    index += 1
  }

  none
}

// Calls visit with each of a block's readings, in order.
pub fn each_reading<E>(block: [u8], visit: fn([u8]) fails E) fails E {
  require block.size >= header_size

  spec readings = readings_among(entries_of(block))
  claim before hand_over(reading, _) { readings.get(hand_over.calls.size) == reading }
  claim if succeeds { hand_over.calls.size == readings.size }

  var rest = block[header_size..]
  while split_entry(rest) is some(first) {
    invariant readings[hand_over.calls.size..] == readings_among(split(rest))

    proof entry.joined([Entry { kind: first.kind, bytes: first.bytes }], split(first.rest))
    if first.kind is :reading { hand_over(first.bytes, visit) }
    rest = first.rest
  }
}

// Calls visit with the readings that come after just this many of the block's runs have started.
pub fn each_reading_in_run<E>(block: [u8], run: Int, visit: fn([u8]) fails E) fails E {
  require block.size >= header_size

  spec readings = readings_in_run(entries_of(block), run)
  claim before hand_over(reading, _) { readings.get(hand_over.calls.size) == reading }
  claim if succeeds { hand_over.calls.size == readings.size }

  var rest = block[header_size..], run_starts = 0
  while split_entry(rest) is some(first) {
    invariant readings[hand_over.calls.size..] == readings_in_run(split(rest), run - run_starts)

    proof entry.joined_in_run(
      [Entry { kind: first.kind, bytes: first.bytes }],
      split(first.rest),
      run - run_starts,
    )
    if first.kind is :run_start {
      run_starts += 1
    } else if run_starts == run {
      hand_over(first.bytes, visit)
    }

    rest = first.rest
  }
}

// A claim can't name a closure's calls, so every reading goes to the caller through here.
pub fn hand_over<E>(reading: [u8], visit: fn([u8]) fails E) fails E { visit(reading) }

// ## What the bytes mean

// Whether these bytes are a block that a reader may believe.
pub spec fn is_intact(block: [u8]) -> Bool {
  has_a_header(block)
    and has_checksum(block)
    and (is_whole(block[header_size..]) or has_catalog_mark(block))
    and entries_of(block).size == block.load_le32(12)
}

pub spec fn is_block_of(block: [u8], recording: Int) -> Bool {
  is_intact(block) and block.load_le32(8) == recording
}

pub spec fn entries_of(block: [u8]) -> [Entry] {
  if block.size < header_size { [] } else { split(block[header_size..]) }
}

// The whole entries that these bytes start with.
pub spec fn split(bytes: [u8]) -> [Entry] {
  if not starts_with_entry(bytes) { return [] }
  word = bytes.load_le32(0)
  end = 4 + size_for(word)
  [Entry { kind: kind_for(word), bytes: bytes[4..end] }] + split(bytes[end..])
}

// Whether one of these entries is at this place, and just so many runs start before it.
pub spec fn is_place_in(entries: [u8], place: Place, runs: Int) -> Bool {
  place.index < split(entries).size
    and place.offset <= entries.size
    and is_whole(entries[..place.offset])
    and split(entries[..place.offset]) == split(entries)[..place.index]
    and run_count(split(entries)[..place.index]) == runs
}

// Whether `split` leaves nothing over.
pub spec fn is_whole(bytes: [u8]) -> Bool {
  bytes.size == 0
    or (starts_with_entry(bytes) and is_whole(bytes[4 + size_for(bytes.load_le32(0))..]))
}

spec fn starts_with_entry(bytes: [u8]) -> Bool {
  bytes.size >= 4
    and 4 + size_for(bytes.load_le32(0)) <= bytes.size
    and can_be_stored(kind_for(bytes.load_le32(0)), size_for(bytes.load_le32(0)))
}

spec fn kind_for(word: Int) -> Kind {
  if word >= 0x8000_0000 { :run_start } else { :reading }
}

spec fn size_for(word: Int) -> Int {
  if kind_for(word) is :reading { word } else { word - 0x8000_0000 }
}

pub spec fn word_for(kind: Kind, size: Int) -> Int {
  if kind is :reading { size } else { 0x8000_0000 + size }
}

pub spec fn can_be_stored(kind: Kind, size: Int) -> Bool {
  if kind is :reading { size < 0x8000_0000 } else { 1 <= size <= 64 }
}

// Whether `after` is `before`, and then an entry's size, and then its bytes.
pub spec fn is_extended(before: [u8], kind: Kind, bytes: [u8], after: [u8]) -> Bool {
  after.size == before.size + 4 + bytes.size
    and after[..before.size] == before
    and after[before.size..before.size + 4].load_le32(0) == word_for(kind, bytes.size)
    and after[before.size + 4..] == bytes
}

// An entry that's stored after some others is split off after them, unchanged and of the same kind,
// whatever its bytes are.
pub proof fn splits_back(before: [u8], kind: Kind, bytes: [u8], after: [u8]) {
  require is_whole(before), can_be_stored(kind, bytes.size), is_extended(before, kind, bytes, after)

  claim is_whole(after) and split(after) == split(before) + [Entry { kind, bytes }]

  if before.size > 0 {
    end = 4 + size_for(before.load_le32(0))
    splits_back(before[end..], kind, bytes, after[end..])
  }
}

spec fn has_catalog_mark(block: [u8]) -> Bool {
  36 <= block.size and block.load_le32(32) == 0xffff_ffff
}

spec fn has_a_header(block: [u8]) -> Bool {
  block.size >= header_size and block.load_le64(16) <= 1 << 56 and block.load_le64(24) <= 1 << 56
}

pub spec fn has_checksum(block: [u8]) -> Bool {
  opaque  // Few proofs need to look inside, and the hash slows their search.

  block.size >= header_size and block.load_le64(0) == xxh.xxh64_spec(block[8..], format_mark)
}

pub spec fn has_header(block: [u8], header: Header) -> Bool {
  block.size >= header_size
    and block.load_le32(8) == header.recording
    and block.load_le32(12) == header.count
    and block.load_le64(16) == header.sequence
    and block.load_le64(24) == header.confirmed
}
