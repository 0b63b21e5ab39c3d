// How the tape has been moving lately, as far as the recorder's own writes show.

import ../drive { Speed }

pub type RecentWrites { last_speeds: [Speed; 2] = [0, 0], idle_since: Duration = 0s }

pub fn RecentWrites.new() -> RecentWrites { RecentWrites {} }

pub fn RecentWrites.note_slot(edit self, speed: Speed) { @last_speeds = [@last_speeds[1], speed] }

pub fn RecentWrites.note_end_of_write(edit self, now: Duration) { @idle_since = now }

// The slower of the last two slots' speeds, so a tape that keeps changing speed doesn't count as
// fast.
pub fn RecentWrites.sustained_speed(self) -> Speed { min(@last_speeds[0], @last_speeds[1]) }

// A drive may be slow to stop, or never do so. After a second with no write, it's taken to have.
pub fn RecentWrites.has_stopped(self, is_streaming: Bool, now: Duration) -> Bool {
  not is_streaming or now - @idle_since >= 1s
}
