// The layout of a tape: two zones for labels, and then the blocks of one recording.

// A recorder never writes further than this past the last slot that it knows to be good. So once a
// reader has gone this far without a block of the recording, it has found the end of the data.
pub const max_gap = 32

pub const label_zone_size = max_gap
pub const first_data_slot = 2 * label_zone_size

pub type TapeError =
  | no_recording
  | tape_full
  | bad_stretch(slot: Size)  // Nothing could be written from this slot on.
  | missing(reading: Size)   // This reading was confirmed, but its block has gone bad since.
  | label_missing            // The newest recording's label has gone bad since it was written.
  | too_many_recordings

TapeError is Shown {
  fn text(self) -> Text {
    match self {
      :no_recording => "there's no recording on the tape"
      :tape_full => "the tape is full"
      :bad_stretch(slot) => "too many slots in a row are bad, from slot {slot} on"
      :missing(reading) => "reading {reading} was confirmed, but can no longer be read"
      :label_missing => "the recording's label can no longer be read"
      :too_many_recordings => "the tape has used up its recording numbers"
    }
  }
}
