// The main promise, proved on the calls that a program makes after a power cut or any other stop.
//
// In each claim, `before` is the tape that a recorder started or resumed on, and `after` is any
// tape that its writes could have left. The recorder may be in any state, as it is after a failure.

import ./drive { Drive }
import ./format/block
import ./format/tape { Slots, drive_holds }
import ./streamtape { Recorder, TapeError }

// Whether the tape that's being read is one that this recorder could have left.
spec fn is_left_by(recorder: Recorder, before: [[u8]], after: [[u8]]) -> Bool {
  recorder.began_on(before) and recorder.could_leave(before, after) and drive_holds(after)
}

// Every confirmed reading reads back once, in order and unchanged. So may some that follow them.
pub fn read_back_after<E>(_recorder: Recorder, visit: fn([u8]) fails E) -> Size
    fails E | drive.DriveError | TapeError uses Drive {
  claim before block.hand_over(reading, _) {
    every before: Slots, after: Slots {
      if is_left_by(_recorder, before, after) {
        _recorder.readings().get(block.hand_over.calls.size) == reading
      }
    }
  }

  claim every before: Slots, after: Slots {
    if is_left_by(_recorder, before, after) {
      if succeeds {
        block.hand_over.calls.size >= _recorder.confirmed()
      } else {
        never fails TapeError
      }
    }
  }

  streamtape.read_back(visit)
}

// A recorder that takes over has all of those too. It has begun on the tape that was left, so both
// claims hold of it in turn, through any number of power cuts.
pub fn resume_after(_recorder: Recorder, options: streamtape.Options) -> Recorder
    fails drive.DriveError | TapeError uses Drive {
  claim every before: Slots, after: Slots {
    if is_left_by(_recorder, before, after) {
      if succeeds {
        result.began_on(after)
          and result.confirmed() >= _recorder.confirmed()
          and result.readings().is_prefix_of(_recorder.readings())
      } else {
        never fails TapeError
      }
    }
  }

  Recorder.resume(options)
}
