# Reviews

## 2027-01-06, at 2e63284
Two bugs, both where reading the tape meets canceling a run, and one wrong figure in the documents.
Within the fault model, no confirmed reading was lost, repeated or changed, and nothing panicked.

### What I tried
- 3,000 generated tapes against a plain list, each through 8 sessions that end in a power cut or a
  restart. They had blocks of 64 bytes to 16 KiB, 200 to 30,000 slots, flaws in up to 60% of writes, new
  recordings over old ones, listing during a recording, and 254,000 cancels. All agreed.
- 5,947 steady flows of 2 to 16 MB/s, with a stretch of each canceled. None stopped the tape.
- 87,090 canceled runs on the default drive, each timed against a twin with no such run.
- The largest reading and name, extreme options and run numbers, the demo, and the gaps below.

### Bugs
All are on the default drive, with the default options and no flaws. Readings have 1,000 bytes.

1. **After a long read of the tape, a false run goes to the drive at once, and can't be canceled.**
   - Input: start, begin "a", and five times append 30,000 readings and flush. Let the recorder run for
     5 s, so the tape stops. Call `list_runs`, which takes 21 s. Begin "false", append 10 readings, let it
     run for 1 ms, and cancel.
   - Right: 10. README.md says that a stopped tape starts for a flush, a quarter of a buffer, or a reading
     or run that has waited for 10 s. The buffer was empty, and this run has waited for 1 ms. With no
     `list_runs`, the answer is 10.
   - Seen: `too_late`. After a flush, (2, "false", 150000, 10) is listed for good. The same happens with
     `read_run(1)` or `read_back`, which take 13.5 s, in place of `list_runs`.
2. **If the tape is read just after a cancel, what came before the run waits 7 s longer than it would have.**
   - Input: start, append 1 reading, and run for 8 s. Append 1,000 more, begin "false", append 9,000, and
     run for 1,050 ms. Cancel, which gives 9,000. Call `list_runs`, and run until 1,001 are confirmed.
   - Right: by 12.07 s from the first reading, which is what the same calls take with no false run,
     `list_runs` included. That's rule 18 of NOTES.md, and the ticket.
   - Seen: 19.49 s. Until the tape starts again, those readings are only in the buffer.
3. **Listing or reading a run can take 83 s, where rule 15 of NOTES.md says at most 65 s.**
   - Input: record 200 runs of 9,500 readings at 8 MB/s and flush. List them, with no restart.
   - Right: a time that agrees with rule 15 and README.md's table. The ticket for runs only asked for 65 s
     on a drive that's "just restarted", and neither document says so.
   - Seen: 83 s, and 54 s after a restart. From the end of the data, run 200 takes 83 s too, and run 1
     takes 31 s, where README.md gives 58 s and 2 s.

### For the owner to decide
README.md or NOTES.md allows each of these, but they could hurt.

- **There may be far less than "a second or two" in which to cancel.** Flush 6,500 readings, run for
  900 ms and begin a run: 35 ms later it's too late, since the tape is still padding. Or let one reading
  wait for 9.99 s and begin a run: 20 ms later it's too late.
- **A trigger that chatters can use up the tape.** Append 10 bytes every 20 ms for 10 minutes. That takes
  194 writes. If a run is begun and canceled at once after each reading, it takes 18,006, which is over
  half the tape for 300 KB.
- **A false run's changes of speed can cost more than the 20 ms** in NOTES.md's open question. What came
  before was late in 359 of the 87,090 cases, by 27 ms at worst. That was with 64 blocks and no padding:
  append 527, run for 11,030 ms, append 51, run for 34 ms, and cancel a run of 16 readings a millisecond
  after 135 ms.
- **A lasting scratch ends the tape.** With slots 100 to 131 always garbled, `flush` fails with
  `bad_stretch`, and does again after a resume, with nearly all the tape unused.
- **A good list doesn't show that a tape is good.** With 10 runs of 30,000 readings and slot 1,000 spoiled,
  `list_runs` counts all 300,000, and `read_back` fails after 60,195.

The owner has already settled these, and they behave as NOTES.md says. Each begins with 6,500 readings.

- Flush, and spoil slots 100 to 131: 2,340 read back, with no error. Resume and flush 2,080 readings of
  950 bytes: 4,420 are confirmed, but 6,500 read back, with 2,080 old ones after the new.
- Flush, and spoil the last two slots written: 6,435 read back, with no error.
- Flush, and spoil slots 0 to 95. Start, and flush 2,080 of 950 bytes: 4,420 old readings follow them.
- On a tape of 100 slots, `tape_full` comes with 2,275 confirmed, and 2,340 read back.
