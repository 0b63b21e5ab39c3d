// A fixed ring of blocks, which holds each reading from when it's accepted until it's confirmed.
// Readings are copied straight into the block that will go to the drive.

import ../drive { BlockSize }
import ../format/block { Header, header_size, reading_overhead }

pub type Capacity = Int where 2 <= it <= 1 << 32

pub type Refusal = buffer_full | too_large(limit: Size)

Refusal is Shown {
  fn text(self) -> Text {
    match self {
      :buffer_full => "the buffer is full"
      :too_large(limit) => "a reading can't be larger than {limit} bytes"
    }
  }
}

// The first `size` bytes are a block. `opened` is when its first reading came.
type Cell {
  bytes: List<u8>,
  size: Size = header_size,
  sequence: Size = 0,
  count: u32 = 0,
  opened: Duration = 0s,
}

// Blocks are numbered from the oldest, which is 0. All but the newest are closed, and take no more
// readings. The newest is closed once it has been sealed, so that its repeats hold the same ones.
pub type Buffer {
  block_size: BlockSize,
  cells: List<Cell>,
  oldest: Size = 0,
  pub readonly blocks: Size = 0,
  pub readonly closed_blocks: Size = 0,

  // The readings in the buffer are those numbered from `released` up to `accepted`.
  pub readonly released: Size,
  pub readonly accepted: Size,
}
  claim 2 <= @cells.size <= 1 << 32 and @oldest < @cells.size
  claim @closed_blocks <= @blocks <= min(@closed_blocks + 1, @cells.size)

  // Its blocks hold the readings from `released` up to `accepted`, with no gap and no overlap.
  claim @released == @sequence_at(0)
  claim every index in 0..@blocks {
    @sequence_at(index + 1) == @sequence_at(index) + @cells[@place_of(index)].count
  }

  // Its memory is fixed.
  claim every cell in @cells { header_size <= cell.size <= cell.bytes.size == @block_size }
  claim every pub method {
    @cells.size == old @cells.size and @block_size == old @block_size
  }

// Returns an empty buffer, whose first reading will have the given number.
pub fn Buffer.new(block_size: BlockSize, capacity: Capacity, first: Size) -> Buffer {
  cells = List.filled_by(capacity, _ => Cell { bytes: List.filled(block_size, u8(0)) })
  Buffer { block_size, cells, released: first, accepted: first }
}

pub fn Buffer.capacity(self) -> Size { @cells.size }

pub fn Buffer.largest_reading(self) -> Size { @block_size - header_size - reading_overhead }

pub fn Buffer.append(edit self, reading: [u8], now: Duration) fails Refusal {
  claim never allocates

  // A reading is only refused if it's too large or every block is in use, and then nothing changes.
  claim if fails {
    identical(self, old self) and (reading.size > @block_size - 36 or @blocks == @cells.size)
  }

  // Otherwise it goes after all the others, and they stay as they were.
  claim if succeeds {
    @accepted == old @accepted + 1
      and @released == old @released
      and if @blocks == old @blocks {
        is_extended((old self).readings_in(@blocks - 1), reading, @readings_in(@blocks - 1))
      } else {
        @blocks == old @blocks + 1 and is_extended([], reading, @readings_in(@blocks - 1))
      }
  }

  claim every index in 0..@blocks - 1 { @readings_in(index) == (old self).readings_in(index) }
  claim every index in 0..old @closed_blocks {
    @readings_in(index) == (old self).readings_in(index)
  }

  if reading.size > @largest_reading() { fail :too_large(@largest_reading()) }
  needed = reading_overhead + reading.size
  if not @newest_has_room(needed) {
    if @blocks == @cells.size { fail :buffer_full }
    @open_block(now)
  }

  edit cell = @cells[@position(@blocks - 1)]
  block.put_reading(edit cell.bytes[cell.size..cell.size + needed], reading)
  cell.size += needed
  cell.count += 1
  @accepted += 1
}

// When the oldest reading came, if there is one.
pub fn Buffer.waiting_since(self) -> Duration? {
  if @blocks > 0 { @cells[@oldest].opened } else { none }
}

// Closes a block and gets it ready to be written. Returns its header.
pub fn Buffer.seal(edit self, index: Size, recording: u32) -> Header {
  require index < @blocks

  claim @blocks == old @blocks and @released == old @released and index < @closed_blocks
  claim every each in 0..@blocks { @readings_in(each) == (old self).readings_in(each) }

  @closed_blocks = max(@closed_blocks, index + 1)
  edit cell = @cells[@position(index)]
  header = Header { recording, count: cell.count, sequence: cell.sequence, confirmed: @released }
  block.seal(edit cell.bytes[..cell.size], header)
  header
}

pub fn Buffer.block(self, index: Size) -> [u8] {
  require index < @blocks

  cell = @cells[@position(index)]
  cell.bytes[..cell.size]
}

// Forgets the oldest block, which is now safe on the tape.
pub fn Buffer.release_oldest(edit self) {
  require @closed_blocks > 0

  claim @blocks == old @blocks - 1
  claim every index in 0..@blocks { @readings_in(index) == (old self).readings_in(index + 1) }

  second = @position(1)
  @released += @cells[@oldest].count
  @oldest = second
  @blocks -= 1
  @closed_blocks -= 1
}

fn Buffer.position(self, index: Size) -> Size {
  at = @oldest + index
  if at < @cells.size { at } else { at - @cells.size }
}

fn Buffer.newest_has_room(self, needed: Size) -> Bool {
  @closed_blocks < @blocks and @cells[@position(@blocks - 1)].size + needed <= @block_size
}

fn Buffer.open_block(edit self, now: Duration) {
  require @blocks < @cells.size

  edit cell = @cells[@position(@blocks)]
  cell.size = header_size
  cell.sequence = @accepted
  cell.count = 0
  cell.opened = now
  @closed_blocks = @blocks
  @blocks += 1
}

spec fn Buffer.place_of(self, index: Int) -> Int {
  if @oldest + index < @cells.size { @oldest + index } else { @oldest + index - @cells.size }
}

// The number of a block's first reading, or of the next one to be accepted if there's no such
// block.
spec fn Buffer.sequence_at(self, index: Int) -> Int {
  if index < @blocks { @cells[@place_of(index)].sequence } else { @accepted }
}

// The bytes of a block that follow its header.
pub spec fn Buffer.readings_in(self, index: Int) -> [u8] {
  cell = @cells[@place_of(index)]
  cell.bytes[header_size..cell.size]
}

// Whether `after` is `before`, and then the reading's size, and then its bytes.
spec fn is_extended(before: [u8], reading: [u8], after: [u8]) -> Bool {
  after.size == before.size + 4 + reading.size
    and after[..before.size] == before
    and after[before.size..before.size + 4].load_le32(0) == reading.size
    and after[before.size + 4..] == reading
}
