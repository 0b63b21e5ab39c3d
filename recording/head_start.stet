// Keeps a canceled run from holding up the entries that came before it.
//
// Until it's canceled, a run fills the buffer like any other, so it may start the tape or change
// its speed. That gives the tape a head start, in which it writes the oldest entries. If it then
// stopped short, the rest would wait for another start, without the older ones that would have
// brought that about. And if it slowed for the room that the run has freed, the change of speed
// would delay them.
//
// So three marks say what's owed to the entries before them. Each is an entry's number, and a
// cancel moves it back to where the run began, if it's past there.
//
// - `finish_until` keeps a moving tape from stopping short, whatever the padding and the haste.
//   Each write moves it up to the newest block, since any run in that block may yet be canceled. A
//   trickle can't keep the tape moving by it, since that takes one block waiting behind another.
//
// - `hurry_until` is where the latest canceled run began, which may be in the newest block. A
//   trigger that chatters can move it on after every reading, so the tape only goes on for it while
//   there's haste to spend. The tape also holds its speed for it. A stop leaves only as much of it
//   as `restart_until` covers.
//
// - `restart_until` is the only one that starts a stopped tape, which reading the tape may have
//   left short of the others. It only moves up when a run has really started the tape or changed
//   its speed. That may be before any cancel, since the tape can be read first.

import ../drive { Speed, no_deadline }
import ../format/runs { Start }
import ./buffer { Buffer }
import ./policy { Situation }

pub type HeadStart {
  finish_until: Size = 0,
  hurry_until: Size = 0,
  restart_until: Size = 0,

  // How many blocks have left the buffer since the tape last stopped with nothing left to finish,
  // and when the wait of the first began.
  released_blocks: Size = 0,
  released_since: Duration? = none,
}

// A write that's about to begin, and what the policy went by in choosing it and its speed.
pub data PlannedWrite {
  situation: Situation,
  speed: Speed,
  previous_speed: Speed,
  top_speed: Speed,
  is_padding_running_out: Bool,
}

pub fn HeadStart.new() -> HeadStart { HeadStart {} }

// Whether a moving tape should take a part-filled block, even if there's no padding left.
pub fn HeadStart.should_go_on(self, buffer: Buffer, has_haste: Bool) -> Bool {
  sealed = buffer.sealed()
  sealed < @finish_until or (has_haste and sealed < @hurry_until)
}

// Whether the tape should only slow if it might otherwise run dry.
pub fn HeadStart.should_hold_speed(self, buffer: Buffer) -> Bool { buffer.released < @hurry_until }

// When a stopped tape should start for what it has left. That's when it would have, if it hadn't
// yet written anything.
pub fn HeadStart.restart_time(self, buffer: Buffer, max_wait: Duration, now: Duration) -> Duration {
  if buffer.released >= @restart_until { return no_deadline }
  closed_blocks = buffer.closed_blocks + @released_blocks
  if policy.is_worth_a_start(closed_blocks, buffer.capacity()) { return now }
  since = @released_since else return no_deadline
  since + max_wait
}

// Call this before the write's block is sealed. `starts` has the start of each run so far.
pub fn HeadStart.note_write(edit self, write: PlannedWrite, buffer: Buffer, starts: [Start]) {
  newest = buffer.first_in_newest()
  if write.is_swayed_by_a_run(buffer, starts) {
    latest_run = first_entry_of_run(buffer.accepted_runs, buffer, starts)
    @restart_until = max(@restart_until, max(@hurry_until, min(latest_run, newest)))
  }

  @finish_until = max(@finish_until, max(@restart_until, newest))
}

// Call this before the oldest block is released.
pub fn HeadStart.note_release(edit self, buffer: Buffer) {
  @released_blocks += 1
  @released_since = @released_since else buffer.waiting_since()
}

// Call this once the run has been dropped.
pub fn HeadStart.note_cancel(edit self, buffer: Buffer) {
  @finish_until = min(@finish_until, buffer.accepted)
  @hurry_until = buffer.accepted
  @restart_until = min(@restart_until, buffer.accepted)
}

// Call this whenever the tape is found to be standing still.
pub fn HeadStart.note_stop(edit self, buffer: Buffer) {
  @hurry_until = min(@hurry_until, @restart_until)
  if buffer.released >= @finish_until {
    @released_blocks = 0
    @released_since = none
  }
}

// Whether the tape would have stayed still, or taken another speed, but for runs that were canceled
// or still may be.
fn PlannedWrite.is_swayed_by_a_run(self, buffer: Buffer, starts: [Start]) -> Bool {
  first_in_doubt = first_entry_of_run(buffer.sealed_runs() + 1, buffer, starts)
  certain_blocks = buffer.blocks_before(first_in_doubt)

  // With no such run, the last of those blocks would still be open.
  is_early_start = not @situation.is_streaming
    and not @situation.is_due
    and certain_blocks < buffer.blocks
    and not policy.is_worth_a_start(certain_blocks - 1, buffer.capacity())

  speed_with_no_run = policy.next_speed(
    @previous_speed,
    @top_speed,
    certain_blocks,
    buffer.capacity(),
    @is_padding_running_out,
  )

  is_early_start or @speed != speed_with_no_run
}

// The number of the entry that a run begins with, or of the next one if the run is yet to begin.
fn first_entry_of_run(number: Size, buffer: Buffer, starts: [Start]) -> Size {
  if number == 0 { return 0 }
  if number > buffer.accepted_runs { return buffer.accepted }
  starts[number - 1].first_reading + number - 1
}
