// A fixed ring of blocks, which holds each entry from when it's accepted until it's confirmed, or
// its run is dropped. Entries are copied straight into the block that will go to the drive.

import ../drive { BlockSize }
import ../format/block { Header, Place, header_size, is_extended, entry_overhead }
import ../format/entry { Entry, Kind, run_count }

pub type Capacity = Int where 2 <= it <= 1 << 32

pub type Refusal = buffer_full | too_large(limit: Size)

Refusal is Shown {
  fn text(self) -> Text {
    match self {
      :buffer_full => "the buffer is full"
      :too_large(limit) => "a reading can't be larger than {limit} bytes"
    }
  }
}

// A block is the buffer's memory from `start` to `end`. `runs` is how many had begun before its
// first entry, and `since` is when that entry's wait began, if it has.
type Descriptor {
  start: Size = 0,
  end: Size = 0,
  sequence: Size = 0,
  runs: Size = 0,
  since: Duration? = none,
}

// Blocks are numbered from the oldest, which is 0. All but the newest are closed, and take no more
// entries. A block is sealed once it has been got ready to be written, and then it's closed for
// good, so that its repeats hold the same ones. Until then, dropping a run may open it again.
pub type Buffer {
  pub readonly block_size: BlockSize,
  pub readonly recording: u32,
  memory: List<u8>,
  ring: List<Descriptor>,

  // From index `blocks` on, these are the starts of the unused parts of the memory. The one that
  // was freed last comes first, since it's still in the processor's cache. It also means that the
  // system never has to provide more of the memory than has been needed at once.
  vacant: List<Size>,

  // The open block ends at `cursor`, which its descriptor doesn't follow, and may grow up to
  // `limit`. If there's no open block, they're equal.
  cursor: Size = 0,
  limit: Size = 0,
  oldest: Size = 0,
  pub readonly blocks: Size = 0,
  pub readonly closed_blocks: Size = 0,
  sealed_blocks: Size = 0,

  // The entries in the buffer are those numbered from `released` up to `accepted`.
  pub readonly released: Size,
  pub readonly accepted: Size,

  // How many of the entries before each of those two start a run.
  pub readonly released_runs: Size,
  pub readonly accepted_runs: Size,

  // Every entry of the recording so far, including those that have left the buffer.
  pub readonly entries: ProofOnly<List<Entry>>,
}
  claim 2 <= @ring.size <= 1 << 32 and @oldest < @ring.size
  claim @sealed_blocks <= @closed_blocks <= @blocks <= min(@closed_blocks + 1, @ring.size)

  // Its blocks hold the entries from `released` up to `accepted`, with no gap and no overlap.
  claim @released == @sequence_at(0) and @accepted == @entries.size
  claim every later in 0..=@blocks, earlier in 0..later {
    @sequence_at(earlier) <= @sequence_at(later)
  }

  claim every index in 0..@blocks { @sequence_at(index) <= @sequence_at(index + 1) <= @accepted }

  claim @accepted_runs == run_count(@entries) and @released <= @accepted
  claim @released_runs == run_count(@entries[..@released])
  claim every index in 0..@blocks { @counts_its_runs(index) }

  // Each block, and each vacancy, has a part of the memory to itself.
  claim @vacant.size == @ring.size
  claim every index in 0..@ring.size { @start_offset(index) + @block_size <= @memory.size }
  claim every first in 0..@ring.size, second in 0..@ring.size {
    first == second or (@start_offset(first) - @start_offset(second)).abs() >= @block_size
  }

  claim every index in 0..@blocks {
    header_size <= @end_offset(index) - @start_offset(index) <= @block_size
  }

  claim @limit
    == if @closed_blocks < @blocks { @start_offset(@closed_blocks) + @block_size } else { @cursor }

  // Each block's bytes are just its own entries, in order and unchanged.
  claim every index in 0..@blocks { @holds_its_entries(index) }

  // A closed block is intact, so its checksum and its count of entries are right.
  claim every index in 0..@closed_blocks { block.is_intact(@bytes_of(index)) }

  // Its memory is fixed.
  claim every pub method {
    @ring.size == old @ring.size
      and @block_size == old @block_size
      and @memory.size == old @memory.size
  }

  // Blocks are never cut differently once they're sealed, and they stay in the same recording.
  claim every pub method {
    @recording == old @recording
      and every number: Size { not (old self).is_boundary(number) or @is_boundary(number) }
  }

// Returns an empty buffer, whose first entry will have the given number. `earlier` is the
// entries before that one, of which `runs` start a run.
pub fn Buffer.new(
  block_size: BlockSize,
  capacity: Capacity,
  recording: u32,
  first: Size,
  take earlier: ProofOnly<List<Entry>> = no_entries(),
  runs: Size = 0,
) -> Buffer {
  proved require earlier.size == first and run_count(earlier) == runs

  Buffer {
    block_size,
    recording,
    memory: List.filled(capacity * block_size, u8(0)),
    ring: List.filled(capacity, Descriptor {}),
    vacant: List.filled_by(capacity, place => place * block_size),
    released: first,
    accepted: first,
    released_runs: runs,
    accepted_runs: runs,
    entries: earlier,
  }
}

fn no_entries() -> ProofOnly<List<Entry>> { proof_only([]) }

pub fn Buffer.capacity(self) -> Size { @ring.size }

// The most bytes that a reading or a run's name can have, if it's to fit in a block.
pub fn Buffer.largest_entry(self) -> Size { @block_size - header_size - entry_overhead }

pub fn Buffer.append(edit self, bytes: [u8], kind: Kind = :reading) fails Refusal {
  proved require kind is :reading or block.can_be_stored(kind, bytes.size)

  claim never allocates

  // An entry is only refused if it's too large or every block is in use, and then nothing changes.
  claim if fails {
    identical(self, old self) and (bytes.size > @block_size - 36 or @blocks == @ring.size)
  }

  // Otherwise it goes after all the others, and they stay as they were.
  claim if succeeds { @entries == old @entries + [Entry { kind, bytes }] }
  claim if succeeds {
    @accepted == old @accepted + 1
      and @accepted_runs == old @accepted_runs + Int(kind is :run_start)
      and @released == old @released
      and @released_runs == old @released_runs
      and if @blocks == old @blocks {
        is_extended((old self).entries_in(@blocks - 1), kind, bytes, @entries_in(@blocks - 1))
      } else {
        @blocks == old @blocks + 1 and is_extended([], kind, bytes, @entries_in(@blocks - 1))
      }
  }

  claim @sealed_runs() == (old self).sealed_runs()
  claim every index in 0..@blocks - 1 { @entries_in(index) == (old self).entries_in(index) }

  claim every index in 0..old @closed_blocks { @entries_in(index) == (old self).entries_in(index) }

  if entry_overhead + bytes.size > @limit - @cursor { @open_block(bytes.size) }
  @extend_newest(kind, bytes)
}

// When the oldest entry's wait began, if there's an entry and it has.
pub fn Buffer.waiting_since(self) -> Duration? {
  if @blocks > 0 { @ring[@oldest].since } else { none }
}

// Whether a block has been opened since the last call of `begin_waits`.
pub fn Buffer.has_new_blocks(self) -> Bool {
  @blocks > 0 and @ring[@position(@blocks - 1)].since is none
}

// Begins the wait of each such block.
pub fn Buffer.begin_waits(edit self, now: Duration) {
  for index in reverse 0..@blocks {
    edit descriptor = @ring[@position(index)]
    if descriptor.since is not none { return }
    descriptor.since = now
  }
}

// Closes a block and gets it ready to be written. Returns its header.
pub fn Buffer.seal(edit self, index: Size) -> Header {
  require index < @blocks

  claim @blocks == old @blocks and @released == old @released and index < @closed_blocks
  claim result.sequence == @sequence_at(index)
  claim result.sequence + result.count == @sequence_at(index + 1)
  claim every each in 0..@blocks { @entries_in(each) == (old self).entries_in(each) }
  claim @entries == old @entries and @is_boundary(result.sequence + result.count)

  // The block now has this header, and the header counts the entries that are in it.
  claim result.recording == @recording and result.confirmed == @released
  claim block.is_intact(@bytes_of(index)) and block.has_header(@bytes_of(index), result)
  claim block.entries_of(@bytes_of(index))
    == @entries[result.sequence..result.sequence + result.count]

  header = @header_of(index, confirmed: @released)
  if index == @closed_blocks {
    @close_newest(header)
  } else if block.peek(@block(index)) != header {
    @reseal(index, header)
  }

  @sealed_blocks = max(@sealed_blocks, index + 1)
  header
}

pub fn Buffer.block(self, index: Size) -> [u8] {
  require index < @blocks

  claim result == @bytes_of(index)

  descriptor = @ring[@position(index)]
  @memory[descriptor.start..if index < @closed_blocks { descriptor.end } else { @cursor }]
}

// Forgets the oldest block, which is now safe on the tape.
pub fn Buffer.release_oldest(edit self) {
  require @closed_blocks > 0

  claim @blocks == old @blocks - 1 and @entries == old @entries
  claim @released == old @released + block.split((old self).entries_in(0)).size
  claim old @released_runs <= @released_runs <= old @released_runs + @released - old @released
  claim every number in old @released + 1..@released { not (old self).is_boundary(number) }
  claim if @released > old @released and (old self).is_boundary(@released) {
    @sealed_runs() == (old self).sealed_runs()
  }

  claim every index in 0..@blocks { @entries_in(index) == (old self).entries_in(index + 1) }

  proof entry.going_on(@entries[..@released], @entries[..@sequence_at(1)])
  second = @position(1)
  (released, released_runs) = (@first_in(1), @runs_before(1))
  @released = released
  @released_runs = released_runs
  @vacant[@blocks - 1] = @ring[@oldest].start
  @oldest = second
  @blocks -= 1
  @closed_blocks -= 1
  @sealed_blocks = max(@sealed_blocks - 1, 0)
}

// The number of the newest block's first entry, or of the next to be accepted if there's no block.
pub fn Buffer.first_in_newest(self) -> Size { @first_in(max(@blocks - 1, 0)) }

// How many blocks begin before this entry.
pub fn Buffer.blocks_before(self, entry_number: Size) -> Size {
  claim result <= @blocks

  var low: Size = 0, high = @blocks
  while low < high {
    middle = (low + high) / 2
    if @first_in(middle) < entry_number { low = middle + 1 } else { high = middle }
  }

  low
}

// How many entries are in a block that has been sealed or released.
pub fn Buffer.sealed(self) -> Size { @first_in(@sealed_blocks) }

// How many of those start a run. Such a run can't be dropped.
pub fn Buffer.sealed_runs(self) -> Size {
  claim @released_runs <= result <= @accepted_runs

  proof {
    entry.going_on(@entries[..@released], @entries[..@sequence_at(@sealed_blocks)])
    entry.going_on(@entries[..@sequence_at(@sealed_blocks)], @entries)
  }

  @runs_before(@sealed_blocks)
}

// Drops the latest run's start and all that follows it. The blocks that aren't sealed are left as
// they were before it came.
pub fn Buffer.drop_latest_run(edit self) {
  require @sealed_runs() < @accepted_runs

  claim never allocates
  claim @keeps_the_front_of(old self) and @accepted_runs == old @accepted_runs - 1
  claim @accepted < old @accepted and (old @entries)[@accepted].kind is :run_start

  while @runs_before(@blocks - 1) == @accepted_runs {
    invariant @keeps_the_front_of(old self) and @accepted_runs == old @accepted_runs

    @drop_newest()
  }

  newest = @blocks - 1
  earlier_runs = @accepted_runs - 1 - @runs_before(newest)

  // So the start is always found.
  prove earlier_runs < run_count(block.split(@entries_in(newest))) by {
    entry.joined(@entries[..@sequence_at(newest)], @entries[@sequence_at(newest)..])
  }

  start = block.find_run_start(@block(newest)[header_size..], earlier_runs)
    else panic("a block has fewer runs than it was given")

  if start.index == 0 { @drop_newest() } else { @cut_newest(start, earlier_runs) }
}

fn Buffer.position(self, index: Size) -> Size {
  at = @oldest + index
  if at < @ring.size { at } else { at - @ring.size }
}

// The number of a block's first entry, or of the next to be accepted if there's no such block.
fn Buffer.first_in(self, index: Size) -> Size {
  if index < @blocks { @ring[@position(index)].sequence } else { @accepted }
}

// How many runs began before a block's first entry, or so far if there's no such block.
fn Buffer.runs_before(self, index: Size) -> Size {
  if index < @blocks { @ring[@position(index)].runs } else { @accepted_runs }
}

fn Buffer.header_of(self, index: Size, confirmed: Size) -> Header {
  sequence = @first_in(index)
  Header { recording: @recording, count: u32(@first_in(index + 1) - sequence), sequence, confirmed }
}

inline fn Buffer.extend_newest(edit self, kind: Kind, bytes: [u8]) {
  proved require entry_overhead + bytes.size <= @limit - @cursor
  proved require block.can_be_stored(kind, bytes.size)

  spec newest = old @blocks - 1
  claim is_extended((old self).entries_in(newest), kind, bytes, @entries_in(newest))
  claim every index in 0..newest { @entries_in(index) == (old self).entries_in(index) }
  claim @entries == old @entries + [Entry { kind, bytes }]

  start = @cursor
  end = start + entry_overhead + bytes.size
  @cursor = end
  @accepted += 1
  @accepted_runs += Int(kind is :run_start)
  @entries = proof_only(@entries + [Entry { kind, bytes }])
  block.put_entry(edit @memory[start..end], kind, bytes)
  proof {
    was = old self
    block.splits_back(was.entries_in(newest), kind, bytes, @entries_in(newest))
    prove every index in 0..newest {
      was.end_offset(index) <= start or end <= was.start_offset(index)
    }

    prove every index in 0..newest {
      @memory[was.start_offset(index) + header_size..was.end_offset(index)] == was.entries_in(index)
    }
  }
}

// Makes room for an entry that the open block, if there is one, can't take.
fn Buffer.open_block(edit self, entry_size: Size) {
  claim if fails {
    identical(self, old self) and (entry_size > @block_size - 36 or @blocks == @ring.size)
  } else {
    @blocks == old @blocks + 1
      and @closed_blocks == old @blocks
      and @entries_in(old @blocks).is_empty()
      and entry_overhead + entry_size <= @limit - @cursor
      and every index in 0..old @blocks { @entries_in(index) == (old self).entries_in(index) }
  }

  claim every number: Size { not (old self).is_boundary(number) or @is_boundary(number) }

  if entry_size > @largest_entry() { fail Refusal.too_large(@largest_entry()) }
  if @blocks == @ring.size { fail Refusal.buffer_full }

  // The checksum is quickest to work out now, while the block is in the processor's cache. It's
  // nearly always written just as the block before it becomes the oldest, so it gets the header
  // for that.
  if @closed_blocks < @blocks {
    confirmed = @first_in(max(@closed_blocks - 1, 0))
    @close_newest(@header_of(@closed_blocks, confirmed))
  }

  start = @vacant[@blocks]
  @ring[@position(@blocks)] = Descriptor { start, sequence: @accepted, runs: @accepted_runs }
  @cursor = start + header_size
  @limit = start + @block_size
  @blocks += 1
}

// Frees the newest block. The one before it is opened again, unless it's sealed.
fn Buffer.drop_newest(edit self) {
  require @sealed_blocks < @blocks

  claim @keeps_the_front_of(old self) and @blocks == old @blocks - 1
  claim @accepted == (old self).sequence_at(@blocks)
  claim @accepted_runs == (old self).runs_before(@blocks)

  newest = @blocks - 1
  dropped = @ring[@position(newest)]
  previous = @ring[@position(max(newest - 1, 0))]
  @vacant[newest] = dropped.start
  @accepted = dropped.sequence
  @accepted_runs = dropped.runs
  @entries = proof_only(@entries[..dropped.sequence])
  @blocks = newest
  if @sealed_blocks < newest {
    @closed_blocks = newest - 1
    @cursor = previous.end
    @limit = previous.start + @block_size
  } else {
    @closed_blocks = newest
    @limit = @cursor
  }
}

// Leaves the newest block open, with just the entries before this place. `runs` of those start one.
fn Buffer.cut_newest(edit self, place: Place, runs: Size) {
  require @sealed_blocks < @blocks
  proved require block.is_place_in(@entries_in(@blocks - 1), place, runs)

  claim @keeps_the_front_of(old self)
  claim @accepted == (old self).sequence_at(@blocks - 1) + place.index
  claim @accepted_runs == (old self).runs_before(@blocks - 1) + runs

  descriptor = @ring[@position(@blocks - 1)]
  @accepted = descriptor.sequence + place.index
  @accepted_runs = descriptor.runs + runs
  @entries = proof_only(@entries[..@accepted])
  @closed_blocks = @blocks - 1
  @cursor = descriptor.start + header_size + place.offset
  @limit = descriptor.start + @block_size
}

fn Buffer.reseal(edit self, index: Size, header: Header) {
  require index < @closed_blocks
  proved require header.count == @sequence_at(index + 1) - @sequence_at(index)

  claim identical(self, Buffer { ..old self, memory: @memory })
  claim block.has_header(@bytes_of(index), header)
  claim every each in 0..@blocks { @entries_in(each) == (old self).entries_in(each) }

  descriptor = @ring[@position(index)]
  prove every each in 0..@blocks {
    each == index
      or @end_offset(each) <= @start_offset(index)
      or @end_offset(index) <= @start_offset(each)
  }

  seal_within(edit @memory, descriptor.start, descriptor.end, header)
}

fn Buffer.close_newest(edit self, header: Header) {
  require @closed_blocks < @blocks
  proved require header.count == @accepted - @sequence_at(@closed_blocks)

  claim block.has_header(@bytes_of(old @closed_blocks), header)
  claim every each in 0..@blocks { @entries_in(each) == (old self).entries_in(each) }

  edit descriptor = @ring[@position(@closed_blocks)]
  descriptor.end = @cursor
  seal_within(edit @memory, descriptor.start, descriptor.end, header)
  @limit = @cursor
  @closed_blocks += 1

  // These steps keep the search for the type's claims short.
  proof {
    was = old self
    prove every each in 0..=@blocks { @sequence_at(each) == was.sequence_at(each) }
    prove every each in 0..@blocks {
      @start_offset(each) == was.start_offset(each) and @end_offset(each) == was.end_offset(each)
    }

    prove every each in 0..@blocks { @entries_in(each) == was.entries_in(each) }
  }
}

// Seals one block of the memory, and leaves all but its header alone.
fn seal_within(edit memory: [u8], start: Size, end: Size, header: Header) {
  require start + header_size <= end <= memory.size

  claim block.has_checksum(memory[start..end]) and block.has_header(memory[start..end], header)
  claim every from in 0..=memory.size, to in from..=memory.size {
    if to <= start or start + header_size <= from { memory[from..to] == (old memory)[from..to] }
  }

  block.seal(edit memory[start..end], header)
}

spec fn Buffer.place_of(self, index: Int) -> Int {
  if @oldest + index < @ring.size { @oldest + index } else { @oldest + index - @ring.size }
}

// The number of a block's first entry, or of the next one to be accepted if there's no such
// block.
pub spec fn Buffer.sequence_at(self, index: Int) -> Int {
  if index < @blocks { @ring[@place_of(index)].sequence } else { @accepted }
}

spec fn Buffer.holds_its_entries(self, index: Int) -> Bool {
  block.is_whole(@entries_in(index))
    and block.split(@entries_in(index)) == @entries[@sequence_at(index)..@sequence_at(index + 1)]
}

spec fn Buffer.counts_its_runs(self, index: Int) -> Bool {
  @ring[@place_of(index)].runs == run_count(@entries[..@sequence_at(index)])
}

// Whether all that has happened to a buffer is that it has lost entries from its end, none of which
// were sealed.
pub spec fn Buffer.keeps_the_front_of(self, was: Buffer) -> Bool {
  @entries.is_prefix_of(was.entries)
    and @released == was.released
    and @released_runs == was.released_runs
    and @sealed_blocks == was.sealed_blocks
    and @sealed_runs() == was.sealed_runs()
    and (every index in 0..=@sealed_blocks { @sequence_at(index) == was.sequence_at(index) })
    and @blocks <= was.blocks
    and (@blocks == 0 or @waiting_since() == was.waiting_since())
}

// Whether no block, now or later, has entries from both before and after this point.
pub spec fn Buffer.is_boundary(self, number: Int) -> Bool {
  number <= @released or any index in 0..=@sealed_blocks { @sequence_at(index) == number }
}

pub spec fn Buffer.bytes_of(self, index: Int) -> [u8] {
  @memory[@start_offset(index)..@end_offset(index)]
}

// The bytes of a block that follow its header.
pub spec fn Buffer.entries_in(self, index: Int) -> [u8] {
  @memory[@start_offset(index) + header_size..@end_offset(index)]
}

spec fn Buffer.start_offset(self, index: Int) -> Int {
  if index < @blocks { @ring[@place_of(index)].start } else { @vacant[index] }
}

spec fn Buffer.end_offset(self, index: Int) -> Int {
  if index < @closed_blocks { @ring[@place_of(index)].end } else { @cursor }
}
