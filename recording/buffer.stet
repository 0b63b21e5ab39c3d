// A fixed ring of blocks, which holds each reading from when it's accepted until it's confirmed.
// Readings are copied straight into the block that will go to the drive.

import ../drive { BlockSize }
import ../format/block { Header, header_size, reading_overhead }

pub type Capacity = Int where 2 <= it <= 1 << 32

pub type Refusal = buffer_full | too_large(limit: Size)

Refusal is Shown {
  fn text(self) -> Text {
    match self {
      :buffer_full => "the buffer is full"
      :too_large(limit) => "a reading can't be larger than {limit} bytes"
    }
  }
}

// The first `size` bytes are a block. `opened` is when its first reading came.
type Cell {
  bytes: List<u8>,
  size: Size = header_size,
  sequence: Size = 0,
  count: u32 = 0,
  opened: Duration = 0s,
}

// Blocks are numbered from the oldest, which is 0. All but the newest are closed, and take no more
// readings. The newest is closed once it has been sealed, so that its repeats hold the same ones.
pub type Buffer {
  block_size: BlockSize,
  cells: List<Cell>,
  oldest: Size = 0,
  pub readonly blocks: Size = 0,
  pub readonly closed_blocks: Size = 0,

  // The readings in the buffer are those numbered from `released` up to `accepted`.
  pub readonly released: Size,
  pub readonly accepted: Size,
}

// Returns an empty buffer, whose first reading will have the given number.
pub fn Buffer.new(block_size: BlockSize, capacity: Capacity, first: Size) -> Buffer {
  cells = List.filled_by(capacity, _ => Cell { bytes: List.filled(block_size, u8(0)) })
  Buffer { block_size, cells, released: first, accepted: first }
}

pub fn Buffer.capacity(self) -> Size { @cells.size }

pub fn Buffer.largest_reading(self) -> Size { @block_size - header_size - reading_overhead }

pub fn Buffer.append(edit self, reading: [u8], now: Duration) fails Refusal {
  if reading.size > @largest_reading() { fail :too_large(@largest_reading()) }
  needed = reading_overhead + reading.size
  if not @newest_has_room(needed) {
    if @blocks == @cells.size { fail :buffer_full }
    @open_block(now)
  }

  edit cell = @cells[@position(@blocks - 1)]
  block.put_reading(edit cell.bytes[cell.size..cell.size + needed], reading)
  cell.size += needed
  cell.count += 1
  @accepted += 1
}

// When the oldest reading came, if there is one.
pub fn Buffer.waiting_since(self) -> Duration? {
  if @blocks > 0 { @cells[@oldest].opened } else { none }
}

// Closes a block and gets it ready to be written. Returns its header.
pub fn Buffer.seal(edit self, index: Size, recording: u32) -> Header {
  require index < @blocks

  @closed_blocks = max(@closed_blocks, index + 1)
  edit cell = @cells[@position(index)]
  header = Header { recording, count: cell.count, sequence: cell.sequence, confirmed: @released }
  block.seal(edit cell.bytes[..cell.size], header)
  header
}

pub fn Buffer.block(self, index: Size) -> [u8] {
  require index < @blocks

  cell = @cells[@position(index)]
  cell.bytes[..cell.size]
}

// Forgets the oldest block, which is now safe on the tape.
pub fn Buffer.release_oldest(edit self) {
  require @closed_blocks > 0

  @released += @cells[@oldest].count
  @oldest = @position(1)
  @blocks -= 1
  @closed_blocks -= 1
}

fn Buffer.position(self, index: Size) -> Size {
  at = @oldest + index
  if at < @cells.size { at } else { at - @cells.size }
}

fn Buffer.newest_has_room(self, needed: Size) -> Bool {
  @closed_blocks < @blocks and @cells[@position(@blocks - 1)].size + needed <= @block_size
}

fn Buffer.open_block(edit self, now: Duration) {
  edit cell = @cells[@position(@blocks)]
  cell.size = header_size
  cell.sequence = @accepted
  cell.count = 0
  cell.opened = now
  @closed_blocks = @blocks
  @blocks += 1
}
