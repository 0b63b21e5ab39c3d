# Notes

## Open questions about the spec
None.

## Rules that must always hold
1. A reading is only called safe once it has been read back from the tape and found good. It then reads
   back once, in order and unchanged, whenever the power failed.
2. I'm never given a torn block, or a leftover from an older recording, as if it were my data.
3. No reading vanishes silently. It's either taken, or I'm told that it wasn't. One that was taken is
   only dropped if I cancel its run, and I'm told how many were.
4. A bad block is written again further along. The recorder never goes back over what it wrote.
5. The recorder's memory is fixed when the recording starts, however many runs it begins.
6. A filling buffer never slows the tape. With 8 blocks or more, the tape keeps moving for as long as
   there's data to feed it, so no steady flow that the default drive's speeds cover stops a tape that has
   no flaws. Beginning a run never stops a moving tape, except that in a flow of under 2 MB/s, it may cost
   what one more reading would.
7. A trickle never keeps the tape moving, whatever `max_wait` is and however often runs are canceled. The
   tape may stop and start for it.
8. A stopped tape starts once a reading or a run has waited for `max_wait`, and never for having waited
   before it really has. The wait counts from when I next let the recorder run.
9. A recorder never writes to any tape but its own, and never confirms a reading by another drive's
   word.
10. A drive that does all that drive.stet asks never hangs the recorder.
11. A run is safe by the time that any reading after its start is confirmed, or a flush returns. Whenever
    the power failed, every safe run is listed under its name, and the listed runs, read in turn, give
    exactly what a whole read back gives.
12. A reading only ever reads back in the run that it was accepted in, and no reading's bytes can pass
    for a run's start.
13. Beginning or canceling a run never waits. A refusal says why, and changes nothing.
14. Listing and reading a run never write. Reading a run never skips over a block that has gone bad.
15. On the default drive, with 1,900 MB in 200 equal runs, listing or reading one takes at most 65 s if
    the drive has just been restarted, and runs cost at most 2% more tape if the recording is steady. On
    any undamaged tape there, neither call takes over 15 s longer than a whole read back.
16. A tape from before there were runs can be read back, resumed, listed and given runs.
17. It's too late to cancel a run once it's safe, and never if the tape has stood still since it began. A
    canceled run is never listed, and none of its readings ever reads back. Its number, its place in the
    limit on runs and its room in the buffer are free again, and a stopped tape doesn't start for it.
18. Whatever came before a canceled run is untouched, and waits for the tape no longer than it would
    have, but for the changes of speed that the run caused or that keep the tape from running dry, and
    what flaws cost it. That holds even if I read the tape, apart from any extra time that the reading
    takes.

## Other rules
### Sizes
- A buffer can have as few as 2 blocks, but under 8 may let the tape stop. In a small one, about half the
  tape may go to padding.
- With blocks of under 100 bytes, a run's name can have the block's size less 36. Run 0's name is empty.
- Finding a run is only quick while a block has room for a catalog, which takes 36 bytes and 73 for each
  run. Any tape after that point, or before the first run, is read in full.

### Failures
- More than 30 bad slots in a row fail with `bad_stretch`. Resuming tries the same slots again, so a
  lasting scratch of that length ends the tape.
- The first 64 slots hold labels. The last slot can't be checked, so what it holds is never confirmed.
- After a failure of the drive or the tape, a recorder fails with `Stopped`, even to cancel when there's no
  run or it's too late. A `flush` with nothing left to confirm doesn't ask the drive, so it succeeds even
  then, and on any drive.
- Starting or resuming takes the drive from any earlier recorder, which fails with `reservation_lost`.
  That comes ahead of any other failure of the drive or the tape, such as `power_lost` or `tape_full`.
- A copy of a simulated drive stops passing for the original once it's restarted or reserved.
- A reading or a run that wasn't safe only survives if it reached the tape whole, along with all before
  it. If a run is lost, the next one gets its number.

### When the tape moves
- The tape is at its top speed from when the buffer is half full.
- A trickle takes at least 3 slots for each start. With a wait of 0, that's about 10,000 an hour on the
  default drive, so a longer wait saves tape.
- Reading back during a recording is allowed, and costs the tape its place.
- A flow of about 1 MB/s only just earns the padding that keeps the default drive moving. A catalog
  shifts how its blocks fill, as one more reading would, and it may then run dry.
- A catalog isn't padding, so a lull may run one slot in 127 past `padding_slots`.
- A reading that's due while a trickle's tape is stopping starts it again within 1 ms of the stop. A
  drive that says it's still moving a second after its last write is taken to have stopped.

### Canceling
- A cancel makes the run before current again, and a second call cancels that one. Run 0 can't be canceled,
  which fails with `no_run`. The next reading gets the first number that was dropped.
- A run's start counts as given to the drive even if that write has a flaw, or the tape is still getting up
  to speed. An older reading's wait, or the run's own readings, may start the tape for it.
- If the tape has stood still since a run began, it goes on after a cancel as if there had been no run.
- After a cancel, a tape that's moving writes all that came before the run, even if that takes a
  part-filled block which no padding is left for. In a trickle, it may stop first, unless the run had
  a block of its own when a write began. Until that's confirmed, it only slows if it might otherwise
  run dry.
- If reading the tape stops it short of what came before a run that started it or changed its speed, it
  starts again when it would if it had written nothing since it set out, which may be at once. That's so
  whether or not the run is canceled, since it still might be.

### Damage that comes after a block was checked
This is outside the fault model.
- If a later block shows that a confirmed one has gone bad, the recording reads up to the bad one,
  fails with `missing`, and can't be resumed. A new recording can still be started.
- If the last blocks go bad, or 32 slots in a row, reading ends early in silence, and `resume` carries on
  from there, over whatever follows.
- `list_runs` and `read_run` only notice a bad block in the stretch that they read. They may wind
  past one in another run and succeed, or meet one before the run and fail with `missing`. If a bad
  block held only a run's start, `missing` has the number of the next reading. Once `resume` has
  written over a recording that ended early, they may find that recording's later runs again.
- If an empty recording's label is lost, the recording before it reads back. If a label is lost along
  with the first 32 slots of data, `start` may use a number again, and old readings can then read back as
  new.
