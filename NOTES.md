# Notes

## Open questions about the spec
None.

## Rules that must always hold
1. Every reading that I was told is safe reads back once, in order and unchanged, whenever the power
   failed.
2. I'm never given a torn block, or a leftover from an older recording, as if it were my data.
3. No reading vanishes silently. It's either taken, or I'm told that it wasn't. One that was taken is
   only dropped if I cancel its run, and I'm told how many were.
4. A reading is only called safe once it has been read back from the tape and found good.
5. A bad block is written again further along. The recorder never goes back over what it wrote.
6. The recorder's memory is fixed when the recording starts, however many runs it begins.
7. The tape keeps moving for as long as there's data to feed it, and a filling buffer never slows it.
   A buffer of under 8 blocks may let it stop.
8. A recorder never writes to any tape but its own, and never confirms a reading by another drive's
   word.
9. With 8 blocks or more, a steady flow that the default drive's speeds cover never stops a tape that
   has no flaws.
10. Whenever the power failed, every safe run is listed under its name, and the listed runs, read in
    turn, give exactly what a whole read back gives.
11. A reading only ever reads back in the run that it was accepted in, and no reading's bytes can pass
    for a run's start.
12. A run is safe by the time that any reading after its start is confirmed, or a flush returns.
13. Beginning a run never waits and never stops a moving tape, except that in a flow of under 2 MB/s, a
    run's start may cost a moving tape what one more reading would. A refusal says why, and changes
    nothing.
14. Listing and reading a run never write. Reading a run never skips over a block that has gone bad.
15. On the default drive, with 1,900 MB in 200 equal runs, listing or reading one takes at most 65 s,
    and runs cost at most 2% more tape. On any undamaged tape there, neither call takes over 15 s longer
    than a whole read back.
16. A tape from before there were runs still reads back and resumes, and can be listed and take runs.
17. A canceled run is never listed, and none of its readings ever reads back. Its number, its place
    in the limit on runs and its room in the buffer are free again.
18. Whatever came before a canceled run is untouched, and waits for the tape no longer than it would
    have, but for the changes of speed that the run caused or that keep the tape from running dry, and
    what flaws cost it. That holds even if I read the tape, apart from any extra time that the reading
    takes. A stopped tape doesn't start for a run that has been canceled.
19. Canceling never waits. It's too late once the run is safe, and never if the tape has stood still
    since the run began. A refusal says why, and changes nothing.
20. A trickle never keeps the tape moving, whatever `max_wait` is and however often runs are canceled.
    The tape may stop and start for it, and a stopped tape still starts once a reading has waited that long.
21. No reading or run starts the tape for having waited before it really has. Its wait counts from when I
    next let the recorder run.
22. A drive that does all that drive.stet and README.md ask never hangs the recorder.

## Other rules
- More than 30 bad slots in a row fail with `bad_stretch`. Resuming tries the same slots again, so a
  lasting scratch of that length ends the tape.
- The first 64 slots hold labels. The last slot can't be checked, so what it holds is never confirmed.
- After a failure of the drive or the tape, a recorder fails with `Stopped`. Resume with a new one.
  `flush` still succeeds if every reading was confirmed and every run was safe already.
- A drive that ends a write which wasn't begun has a bug, and the recorder panics at it.
- Starting or resuming takes the drive from any earlier recorder, which fails with `reservation_lost`.
- `reservation_lost` comes ahead of any other failure of the drive or the tape, such as `power_lost` or
  `tape_full`. A `flush` with nothing left to confirm doesn't ask the drive, so it succeeds on any.
- Reading back during a recording is allowed, and costs the tape its place.
- A `start` that fails leaves either the old recording whole, or the new one empty.
- If a later block shows that a confirmed one has gone bad, the recording reads up to the bad one,
  fails with `missing`, and can't be resumed. A new recording can still be started.
- A flow of about 1 MB/s only just earns the padding that keeps the default drive moving. A catalog
  shifts how its blocks fill, as one more reading would, and it may then run dry.
- It's too late to cancel a run once the drive has been given the block with its start, even if that
  write has a flaw, or the tape is still getting up to speed.
- A stopped recorder fails to cancel with `Stopped`, even if there's no run or it's too late.
- After a cancel, a tape that's moving writes all that came before the run, even if that takes a
  part-filled block which no padding is left for. In a trickle, it may stop first, unless the run had
  a block of its own when a write began. Until that's confirmed, it only slows if it might otherwise
  run dry.
- If reading the tape stops it short of what came before a run that started it or changed its speed, it
  starts again as README.md says, whether or not that run is canceled, since it still might be.
- A reading that's due while a trickle's tape is stopping starts it again within 1 ms of the stop. A
  drive that says it's still moving a second after its last write is taken to have stopped.
- Until it's canceled, a run fills the buffer like any other, so it may start the tape or change its
  speed.
- A catalog isn't padding, so a lull may run one slot in 127 past `padding_slots`.
- An empty reading is a reading like any other.
- A reading that was never confirmed may read back, if it reached the tape whole, along with all the
  readings before it. Recovery says how many there are, so the caller can carry on from there with no
  repeat and no gap. After `tape_full`, the first few readings that `each_unconfirmed` gives are
  usually on the full tape too, and a second tape would repeat them.
- A run that wasn't safe may be listed too, if all before it survived. If it's lost, the next run
  gets its number.
- A block that goes bad after its check is outside the fault model. Reading only fails if a later block
  shows that it was confirmed. If the last blocks go bad, or 32 slots in a row, reading ends early in
  silence, and `resume` carries on from there, over whatever follows.
- `list_runs` and `read_run` only notice such a block in the stretch that they read. They may wind
  past one in another run and succeed, or meet one before the run and fail with `missing`. If a bad
  block held only a run's start, `missing` has the number of the next reading. Once `resume` has
  written over a recording that ended early, they may find that recording's later runs again.
- A label that goes bad is outside the fault model too. If an empty recording's label is lost, the
  recording before it reads back. If a label is lost along with the first 32 slots of data, `start` may
  use a number again, and old readings can then read back as new.
