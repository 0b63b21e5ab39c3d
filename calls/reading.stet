// The calls that read a tape. They need no recorder, and never write.

part of streamtape

// Calls visit with each reading of the tape's current recording, in order, and returns their count.
pub fn read_back<E>(visit: fn([u8]) fails E) -> Size fails E | drive.DriveError | layout.TapeError
    uses drive.Drive {
  // Each reading that's visited is the next one that the tape holds, and none is left out.
  claim before block.hand_over(reading, _) {
    every slots: Slots {
      if drive_holds(slots) {
        contents(slots).readings().get(block.hand_over.calls.size) == reading
      }
    }
  }

  claim if succeeds { block.hand_over.calls.size == result }
  claim every slots: Slots {
    if succeeds and drive_holds(slots) {
      is_readable(slots) and result == contents(slots).readings().size
    }
  }

  // The tape is only blamed if it has no label, or its recording is damaged.
  claim every slots: Slots {
    if fails TapeError and drive_holds(slots) { not is_readable(slots) }
  }

  claim never uses Drive.begin_write except [visit]

  var scratch = room_for_a_block()
  scan.each_reading(edit scratch, visit).readings()
}

// Lists the runs of the tape's current recording, in order. Run 0 is only there if it has readings.
pub fn list_runs() -> List<Run> fails drive.DriveError | layout.TapeError uses drive.Drive {
  claim every slots: Slots {
    if succeeds and is_read_with_true_catalogs(slots) {
      entries = contents(slots).entries
      runs.lists_first(result, run_count(entries) + 1, entries)
    }
  }

  claim every slots: Slots {
    if fails TapeError and is_read_with_true_catalogs(slots) { not is_readable(slots) }
  }

  claim never uses Drive.begin_write

  var scratch = room_for_a_block()
  end = scan.through_run(Int.max_value(), edit scratch, _ => {})

  runs.list(end.starts, end.readings())
}

// Calls visit with each reading of one run, in order, and returns their count.
pub fn read_run<E>(number: Int, visit: fn([u8]) fails E) -> Size
    fails E | NoSuchRun | drive.DriveError | layout.TapeError uses drive.Drive {
  // Each reading that's visited is the run's next one, and none is left out.
  claim before block.hand_over(reading, _) {
    every slots: Slots {
      if is_read_with_true_catalogs(slots) {
        readings_in_run(contents(slots).entries, number).get(block.hand_over.calls.size) == reading
      }
    }
  }

  claim every slots: Slots {
    if succeeds and is_read_with_true_catalogs(slots) {
      runs.has_run(contents(slots).entries, number)
        and result == readings_in_run(contents(slots).entries, number).size
        and result == block.hand_over.calls.size
    }
  }

  claim every slots: Slots {
    if is_read_with_true_catalogs(slots) {
      (not fails NoSuchRun or not runs.has_run(contents(slots).entries, number))
        and (not fails TapeError or not is_readable(slots))
    }
  }

  claim never uses Drive.begin_write except [visit]

  var scratch = room_for_a_block()
  end = scan.through_run(number, edit scratch, visit)
  prove every slots: Slots {
    if is_read_with_true_catalogs(slots) {
      (taken, all) = (end.taken(slots), contents(slots).entries)
      runs.are_those_of(end.starts, end.entries - end.starts.size, end.so_far(slots))
        and readings_in_run(taken, number) == readings_in_run(all, number)
        and runs.has_run(taken, number) == runs.has_run(all, number)
    }
  } by {
    entry.going_on(end.taken(slots), contents(slots).entries)
    entry.run_going_on(end.taken(slots), contents(slots).entries, number)
  }

  run = runs.find(number, end.starts, end.readings()) else fail NoSuchRun { number }
  run.count
}
