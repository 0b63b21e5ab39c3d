// A recorder with no shortcuts, and a test that the real one does the same to the tape. It keeps
// its blocks in a list, takes every step in full, and decodes every echo.

import random
import streamtape { CancelRefusal, Options, Recorder, Refusal, RunRefusal, Stopped }
import ../drive { Drive, Reservation, Speed }
import ../format/block { Header, header_size }
import ../format/layout { TapeError, max_gap }
import ../format/scan
import ../recording/policy { Padding, Situation }
import ../simulator { Faults, Mechanics, SimulatedDrive }

type Block {
  bytes: List<u8>,

  // Where each entry begins in the bytes.
  offsets: List<Size> = [],
  runs: Size = 0,
  sequence: Size,

  // When the recorder was first let run with this block in it.
  since: Duration? = none,
  is_sent: Bool = false,
}

type PlainRecorder {
  options: Options,
  reservation: Reservation,
  recording: u32,
  blocks: List<Block> = [],
  closed_blocks: Size = 0,

  // These two count readings and runs together.
  accepted: Size,
  confirmed: Size,

  // The first reading and the name of each run.
  runs: List<(Size, List<u8>)>,
  safe_runs: Size,
  now: Duration,
  speed: Speed = 0,
  padding: Padding,

  // The bytes of tape that a hurry may take, and when the last write ended.
  haste: Int = 0,
  wrote_at: Duration = 0s,

  // The speed of each slot so far, apart from catalogs.
  speeds: List<Speed> = [],
  next_slot: Size,
  last_good_slot: Size,
  checked: List<Header> = [],
  writing: Header? = none,
  unchecked: Header? = none,

  // Where the latest canceled run began, if the tape hasn't stood still since.
  canceled_at: Size? = none,

  // How many entries came before a run that started the tape or changed its speed.
  moved_at: Size = 0,

  // How many entries have been in a block before the newest as a write began, and the blocks that
  // have been confirmed since the tape last stood still with all of those confirmed.
  counted: Size = 0,
  gone: List<Block> = [],
  is_retrying: Bool = false,
  has_failed: Bool = false,
  failed_checks: Int = 0,
}

fn PlainRecorder.resume(options: Options) -> PlainRecorder {
  reservation = Drive.reserve()
  var scratch = List.filled(Drive.specs().block_size, u8(0))
  end = scan.to_end(edit scratch)
  PlainRecorder {
    options,
    reservation,
    recording: end.recording,
    accepted: end.entries,
    confirmed: end.entries,
    runs: end.starts.map(start => (start.first_reading, copy start.name())),
    safe_runs: end.starts.size,
    now: Drive.now(),
    padding: Padding(Drive.specs().block_size, options.padding_slots),
    next_slot: end.last_good_slot + 1,
    last_good_slot: end.last_good_slot,
  }
}

fn PlainRecorder.begin_run(edit self, name: Str) {
  if @has_failed { fail Stopped {} }
  longest = min(64, Drive.specs().block_size - 36)
  if name == "" { fail RunRefusal.empty_name }
  if name.size > longest { fail RunRefusal.name_too_long(longest) }

  first_reading = @accepted - @runs.size
  @append(name.bytes, flag: 0x8000_0000)
  @blocks[@blocks.size - 1].runs += 1
  @runs.push((first_reading, copy name.bytes))
}

fn PlainRecorder.cancel_run(edit self) -> Size {
  if @has_failed { fail Stopped {} }
  if @runs.is_empty() { fail CancelRefusal.no_run }
  if not @blocks.any(each => each.runs > 0 and not each.is_sent) { fail CancelRefusal.too_late }

  (first_reading, _) = @runs.remove(@runs.size - 1)
  count = @accepted - (@runs.size + 1) - first_reading
  for left in reverse 0..=count {
    edit newest = @blocks[@blocks.size - 1]
    newest.bytes.truncate(newest.offsets.remove(newest.offsets.size - 1))
    if left == 0 { newest.runs -= 1 }
    if newest.offsets.is_empty() { _ = @blocks.pop() }
    @accepted -= 1
  }

  @closed_blocks = @blocks.size - Int(@blocks.last()?.is_sent == false)
  @canceled_at = @accepted
  @moved_at = min(@moved_at, @accepted)
  @counted = min(@counted, @accepted)
  count
}

fn PlainRecorder.append(edit self, reading: [u8], flag: u32 = 0) {
  if @has_failed { fail Stopped {} }
  block_size = Drive.specs().block_size
  if 36 + reading.size > block_size { fail Refusal.too_large(block_size - 36) }
  if @closed_blocks == @blocks.size
      or @blocks[@blocks.size - 1].bytes.size + 4 + reading.size > block_size {
    if @blocks.size == @options.buffer_blocks { fail Refusal.buffer_full }
    @closed_blocks = @blocks.size
    @blocks.push(Block { bytes: List.filled(header_size, 0), sequence: @accepted })
  }

  edit newest = @blocks[@blocks.size - 1]
  newest.offsets.push(newest.bytes.size)
  newest.bytes.put_le32(flag + u32(reading.size))
  newest.bytes.extend(reading)
  @accepted += 1
}

fn PlainRecorder.run_until(edit self, deadline: Duration) {
  for edit each in @blocks { each.since = each.since else Drive.now() }
  loop {
    @step(deadline, is_flushing: false)
    if @now >= deadline { return }
  }
}

fn PlainRecorder.flush(edit self) {
  while @blocks.size > 0 { @step(drive.no_deadline, is_flushing: true) }
}

fn PlainRecorder.step(edit self, deadline: Duration, is_flushing: Bool) {
  if @has_failed { fail Stopped {} }
  @has_failed = true

  @now = Drive.now()
  if @writing is none { @feed_drive(is_flushing) }
  var wake_time = deadline
  if @writing is none {
    wake_time = min(deadline, if @now < @due_time() { @due_time() } else { @now + 1ms })
  }

  var echo = List.filled(Drive.specs().block_size, u8(0))
  if Drive.wait(@reservation, wake_time, edit echo) is some(size) {
    if @unchecked is some(written) { @check(written, echo[..size]) }
    @unchecked = @writing.take()
    @wrote_at = Drive.now()
  }

  @now = Drive.now()
  @has_failed = false
}

fn PlainRecorder.due_time(self) -> Duration {
  // A stopped tape goes by the buffer as it would be if no run had moved the tape.
  is_owed = @confirmed < @moved_at and not Drive.is_streaming_at(@next_slot)
  if is_owed and 4 * (@gone.size + @closed_blocks) >= @options.buffer_blocks { return @now }
  blocks = if is_owed { @gone + @blocks } else { copy @blocks }
  since = blocks.filter_map(each => each.since).first() else return drive.no_deadline
  since + @options.max_wait
}

fn PlainRecorder.feed_drive(edit self, is_flushing: Bool) {
  if not Drive.is_streaming_at(@next_slot) {
    @canceled_at = @canceled_at.map(end => min(end, @moved_at))
    if @confirmed >= @counted { @gone.clear() }
  }

  block_size = Drive.specs().block_size
  if not Drive.is_streaming_at(@next_slot) or @now >= @wrote_at + 1s { @haste = 2 * block_size }
  may_hurry = @haste >= block_size
  is_finishing = @blocks.any(each => {
    is_before_cancel = @canceled_at is some(end) and each.sequence < end
    not each.is_sent and (each.sequence < @counted or (is_before_cancel and may_hurry))
  })

  situation = Situation {
    capacity: @options.buffer_blocks,
    blocks: @blocks.size,
    closed_blocks: @closed_blocks,
    is_streaming: Drive.is_streaming_at(@next_slot),
    is_due: is_flushing or (@now >= @due_time() and may_hurry),
    may_pad: (@padding.is_allowed() or is_finishing) and @obstacle() is none,
    oldest_is_pending: not @is_retrying and @unchecked is some(written) and @is_oldest(written),
  }

  next = policy.next_step(situation)
  if next is :rest { return }
  if @obstacle() is some(error) {
    var echo = List.filled(Drive.specs().block_size, u8(0))
    _ = Drive.wait(@reservation, @now, edit echo)
    fail error
  }

  @choose_speed(situation)
  var header = Header { recording: @recording, sequence: @confirmed, confirmed: @confirmed }
  var bytes = List.filled(header_size, u8(0))
  catalog = @catalog()
  if catalog is some(body) {
    bytes.extend(body)
  } else if next is :write(index) {
    @closed_blocks = max(@closed_blocks, index + 1)
    @blocks[index].is_sent = true
    count = u32(@blocks[index].offsets.size)
    header = Header { ..header, count, sequence: @blocks[index].sequence }
    bytes = copy @blocks[index].bytes
  }

  block.seal(edit bytes, header)
  @writing = header
  Drive.begin_write(@reservation, @next_slot, @speed, bytes)
  @next_slot += 1
  if catalog is none {
    @padding.spend_slot()
    @haste = max(@haste - block_size, 0)
    @speeds.push(@speed)
  }
}

fn PlainRecorder.choose_speed(edit self, now: Situation) {
  var starts = List<Size>()
  for index, (first_reading, _) in @runs { starts.push(first_reading + index) }
  sent_runs = @safe_runs + @blocks.filter(each => each.is_sent).sum(each => each.runs)
  certain = @blocks.count(each => each.sequence < (starts.get(sent_runs) else @accepted))
  should_hold = @canceled_at is some(end) and @blocks.any(each => each.sequence < end)

  (top, is_running_out) = (Drive.specs().top_speed, @padding.is_running_out())
  with_no_run = policy.next_speed(@speed, top, certain, now.capacity, is_running_out)
  @speed = policy.next_speed(@speed, top, now.blocks, now.capacity, is_running_out, should_hold)

  newest = @blocks.last()?.sequence else @accepted
  would_start = now.is_due or certain == now.blocks or 4 * (certain - 1) >= now.capacity
  if @speed != with_no_run or not (now.is_streaming or would_start) {
    @moved_at = max(@moved_at, max(@canceled_at else 0, min(starts.last() else 0, newest)))
  }

  @counted = max(@counted, max(@moved_at, newest))
}

// What follows the header of the next slot's catalog, if it's to have one.
fn PlainRecorder.catalog(self) -> List<u8>? {
  if @next_slot % 127 != 0 or @safe_runs == 0 or @last_good_slot != @next_slot - 2 { return none }
  if @checked.any(header => header.sequence + header.count > @confirmed) { return none }
  var body = List.filled(4, u8(0xff))
  for (first_reading, name) in @runs[..@safe_runs] {
    body.put_le64(u64(first_reading))
    body.push(u8(name.size))
    body.extend(name + List.filled(64 - name.size, u8(0)))
  }

  if header_size + body.size <= Drive.specs().block_size { body } else { none }
}

fn PlainRecorder.obstacle(self) -> TapeError? {
  if @next_slot >= Drive.specs().slots { return :tape_full }
  if @next_slot > @last_good_slot + max_gap { return :bad_stretch(@last_good_slot + 1) }
  none
}

fn PlainRecorder.is_oldest(self, header: Header) -> Bool {
  header.count > 0 and header.sequence == @confirmed
}

fn PlainRecorder.check(edit self, written: Header, echo: [u8]) {
  is_oldest = @is_oldest(written)
  is_good = block.open(echo) == written
    and (not is_oldest or echo[header_size..] == @blocks[0].bytes[header_size..])

  @checked.push(written)
  if is_good { @last_good_slot = @next_slot - 2 } else { @failed_checks += 1 }
  if is_oldest { @is_retrying = not is_good }
  if is_oldest and is_good {
    @padding.earn(echo.size - header_size)
    speed = if @speeds.size < 2 { 0 } else { @speeds.last_items(2).min() else 0 }
    earned = 2 * (echo.size - header_size) * (Int(speed) + 1)
    @haste = min(@haste + earned, 4 * Drive.specs().block_size)
    @safe_runs += @blocks[0].runs
    @confirmed += @blocks[0].offsets.size
    @gone.push(@blocks.remove(0))
    @closed_blocks -= 1
  }
}

type Call = append(List<u8>) | begin_run(Text) | cancel_run | run_for(Duration) | flush

fn any_call(edit dice: random.Rng, block_size: Size) -> Call {
  match dice.below(100) {
    0 => :flush
    1..=5 => :run_for(dice.below(200) * 1ms)
    6..=39 => :run_for(dice.between(-1, 4) * 1ms)
    40..=59 => :append(dice.bytes(dice.below(block_size - 32)))
    60..=62 => :begin_run("n".repeat(dice.below(67)))
    63..=65 => :begin_run("n")
    66..=69 => :cancel_run
    else => :append(dice.bytes(dice.below(min(block_size - 32, 150))))
  }
}

// Each of these makes a call, and returns all that a caller could then see.
fn on_tuned(edit recorder: Recorder, call: Call) -> Text {
  var answer = ""
  {
    match call {
      :append(reading) => recorder.append(reading)
      :begin_run(name) => _ = recorder.begin_run(name)
      :cancel_run => answer = "{recorder.cancel_run()}"
      :run_for(time) => recorder.run_until(Drive.now() + time)
      :flush => recorder.flush()
    }
  } catch error {
    answer = "{error}"
  }

  counts =
    (recorder.accepted(), recorder.confirmed(), recorder.safe_runs(), recorder.buffered_blocks())
  "{counts} {recorder.failed_checks} {Drive.now()} {answer}"
}

fn on_plain(edit recorder: PlainRecorder, call: Call) -> Text {
  var answer = ""
  {
    match call {
      :append(reading) => recorder.append(reading)
      :begin_run(name) => recorder.begin_run(name)
      :cancel_run => answer = "{recorder.cancel_run()}"
      :run_for(time) => recorder.run_until(Drive.now() + time)
      :flush => recorder.flush()
    }
  } catch error {
    answer = "{error}"
  }

  counts = (
    recorder.accepted - recorder.runs.size,
    recorder.confirmed - recorder.safe_runs,
    recorder.safe_runs,
    recorder.blocks.size,
  )
  "{counts} {recorder.failed_checks} {Drive.now()} {answer}"
}

test "the recorder does just what the plain one does" (seed: Int) {
  set_time_limit(120s)

  var dice = random.new(seed)
  block_size = [64, 333, 2500][dice.below(3)]
  speeds = List.filled_by(3, speed => simulator.BytesPerSecond(block_size * (100 << speed)))
  mechanics = Mechanics { block_size, slots: 220, speeds, reposition_time: 20ms }
  options = Options {
    buffer_blocks: dice.between(2, 12),
    max_wait: dice.below(100) * 1ms,
    padding_slots: u32(dice.below(4)),
  }

  var tape = SimulatedDrive(mechanics, Faults { chance: 0.3 * dice.float(), seed })
  with Drive = edit tape { _ = Recorder.start(options) }
  var twin = copy tape
  for _ in 0..3 {
    var tuned = with Drive = edit tape { Recorder.resume(options) }
    var plain = with Drive = edit twin { PlainRecorder.resume(options) }
    delay = dice.below(1500) * 1ms
    tape.cut_power_after(delay)
    twin.cut_power_after(delay)
    for _ in 0..100 {
      call = any_call(edit dice, block_size)
      outcome = with Drive = edit tape { on_tuned(edit tuned, call) }
      expected = with Drive = edit twin { on_plain(edit plain, call) }
      expect outcome == expected and tape.stats == twin.stats
    }

    tape.restart()
    twin.restart()
    for slot in 0..mechanics.slots { expect tape.block_at(slot) == twin.block_at(slot) }
  }
}
