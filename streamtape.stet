// Records readings on a streaming tape drive, and reads them back.
//
// Everything here uses the Drive port, so call it inside `with Drive = …`. simulator.stet has a
// drive. This file has the options and the errors, and these are the calls:
//
// calls/recorder.stet
//   To begin              Recorder.start(options), Recorder.resume(options)
//   To record             append(reading), begin_run(name), cancel_run()
//   To feed the drive     run_until(deadline), flush()
//   To see how it stands  accepted(), confirmed(), current_run(), safe_runs(), buffered_blocks()
//   After a failure       each_unconfirmed(visit), unsafe_runs()
//
// calls/reading.stet
//   To read it all        read_back(visit)
//   To read one run       list_runs(), read_run(number, visit)

pub module

import ./drive { Drive, Reservation, Specs, Speed }
import ./format/block { Header, header_size }
import ./format/bulk
import ./format/catalog
import ./format/entry { Entry, max_name_size, readings_among, readings_in_run, run_count }
import ./format/label
import ./format/layout { max_gap }
import ./format/runs { Start, max_runs }
import ./format/scan { End, is_read_with_true_catalogs }
import ./format/tape { Slots, contents, drive_could_leave, drive_holds, is_readable, is_sound }
import ./recording/buffer { Buffer }
import ./recording/haste { Haste }
import ./recording/head_start { HeadStart, PlannedWrite }
import ./recording/journal { Journal, Progress }
import ./recording/recent_writes { RecentWrites }
import ./recording/policy { Padding, Situation }

part calls/recorder, calls/reading, recording/state, recording/write_loop

pub data Options {
  // The size of the buffer, in the drive's blocks.
  buffer_blocks: Capacity = 512,

  // A stopped tape is started once a reading or a run has waited this long, however empty the
  // buffer is. The wait begins at the next call of `run_until`. However short it is, a trickle lets
  // the tape stop again each time.
  max_wait: Duration = 10s,

  // The longest lull, in slots, that's padded to keep the tape moving. Padding has to be earned by
  // data, so a trickle of readings can't run through the tape.
  padding_slots: u32 = 32,
}

pub type Capacity = buffer.Capacity
pub type Refusal = buffer.Refusal
pub type Run = runs.Run
pub type RunStart = runs.RunStart
pub type TapeError = layout.TapeError

// Why a run wasn't begun, if it wasn't for a full buffer.
pub type RunRefusal = empty_name | name_too_long(limit: Size) | too_many_runs(limit: Size)

RunRefusal is Shown {
  fn text(self) -> Text {
    match self {
      :empty_name => "a run's name can't be empty"
      :name_too_long(limit) => "a run's name can't be longer than {limit} bytes"
      :too_many_runs(limit) => "a recording can't have more than {limit} runs"
    }
  }
}

// Why the current run wasn't canceled.
pub type CancelRefusal = no_run | too_late

CancelRefusal is Shown {
  fn text(self) -> Text {
    match self {
      :no_run => "there's no run to cancel"
      :too_late => "it's too late to cancel the run, since its start has gone to the drive"
    }
  }
}

pub data NoSuchRun { number: Int }

NoSuchRun is Shown {
  fn text(self) -> Text { "there's no run {@number} on the tape" }
}

// The recorder failed earlier, and takes nothing more.
pub data Stopped {}

Stopped is Shown {
  fn text(self) -> Text { "the recorder has stopped after a failure" }
}
