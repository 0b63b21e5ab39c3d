// A run fills the buffer like any other until it's canceled, so it may get the tape ahead of where
// it would have been. That mustn't cost what came before the run. If the tape stopped short, the
// rest would wait for another start, without the older entries that would have brought one about.

import ../drive { no_deadline }
import ./buffer { Buffer }
import ./policy

pub type HeadStart {
  // A moving tape doesn't stop short of this entry. It's at least the first of the block that was
  // newest when the latest write began.
  pub readonly committed: Size = 0,

  // The entries before this one came before a run that has started the tape or changed its speed.
  pub readonly end: Size = 0,

  // How many blocks have left the buffer since the tape last stopped with nothing committed left,
  // and when the wait of the first began.
  blocks: Size = 0,
  since: Duration? = none,
}

pub fn HeadStart.new() -> HeadStart { HeadStart {} }

pub fn HeadStart.note_write(edit self, buffer: Buffer) {
  @committed = max(@committed, buffer.first_in_newest())
}

// A run has just started the tape or changed its speed, and the entries before this one came first.
pub fn HeadStart.note_gain(edit self, end: Size) {
  @committed = max(@committed, end)
  @end = max(@end, end)
}

// Call this before the oldest block is released.
pub fn HeadStart.note_release(edit self, buffer: Buffer) {
  @blocks += 1
  @since = @since else buffer.waiting_since()
}

// Call this once the run has been dropped.
pub fn HeadStart.note_cancel(edit self, buffer: Buffer) {
  @committed = min(@committed, buffer.accepted)
  @end = min(@end, buffer.accepted)
}

pub fn HeadStart.note_stop(edit self, buffer: Buffer) {
  if buffer.released < @committed { return }
  @blocks = 0
  @since = none
}

// Reading the tape stops it anyway. If that has left any of what came before such a run, this is
// when the tape would start if it hadn't yet written anything.
pub fn HeadStart.due_time(self, buffer: Buffer, max_wait: Duration, now: Duration) -> Duration {
  if buffer.released >= @end { return no_deadline }
  if policy.is_worth_a_start(buffer.closed_blocks + @blocks, buffer.capacity()) { return now }
  since = @since else return no_deadline
  since + max_wait
}
