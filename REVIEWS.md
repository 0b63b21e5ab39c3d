# Reviews

## 2027-01-06, at 2e63284
Two bugs, both where reading the tape meets canceling a run, and one wrong figure in the documents.
Within the fault model, no confirmed reading was lost, repeated or changed, and nothing panicked.

### What I tried
- 3,000 generated tapes against a plain list, each through 8 sessions that end in a power cut or a
  restart. They had blocks of 64 bytes to 16 KiB, 200 to 30,000 slots, flaws in up to 60% of writes, new
  recordings over old ones, listing during a recording, and 254,000 cancels. All agreed.
- 5,947 steady flows of 2 to 16 MB/s, with a stretch of each canceled. None stopped the tape.
- 87,090 canceled runs on the default drive, each timed against a twin with no such run.
- The largest reading and name, extreme options and run numbers, the demo, and the gaps below.

### Bugs
All are on the default drive, with the default options and no flaws. Readings have 1,000 bytes.

1. **After a long read of the tape, a false run goes to the drive at once, and can't be canceled.**
   - Input: start, begin "a", and five times append 30,000 readings and flush. Let the recorder run for
     5 s, so the tape stops. Call `list_runs`, which takes 21 s. Begin "false", append 10 readings, let it
     run for 1 ms, and cancel.
   - Right: 10. README.md says that a stopped tape starts for a flush, a quarter of a buffer, or a reading
     or run that has waited for 10 s. The buffer was empty, and this run has waited for 1 ms. With no
     `list_runs`, the answer is 10.
   - Seen: `too_late`. After a flush, (2, "false", 150000, 10) is listed for good. The same happens with
     `read_run(1)` or `read_back`, which take 13.5 s, in place of `list_runs`.
2. **If the tape is read just after a cancel, what came before the run waits 7 s longer than it would have.**
   - Input: start, append 1 reading, and run for 8 s. Append 1,000 more, begin "false", append 9,000, and
     run for 1,050 ms. Cancel, which gives 9,000. Call `list_runs`, and run until 1,001 are confirmed.
   - Right: by 12.07 s from the first reading, which is what the same calls take with no false run,
     `list_runs` included. That's rule 18 of NOTES.md, and the ticket.
   - Seen: 19.49 s. Until the tape starts again, those readings are only in the buffer.
3. **Listing or reading a run can take 83 s, where rule 15 of NOTES.md says at most 65 s.**
   - Input: record 200 runs of 9,500 readings at 8 MB/s and flush. List them, with no restart.
   - Right: a time that agrees with rule 15 and README.md's table. The ticket for runs only asked for 65 s
     on a drive that's "just restarted", and neither document says so.
   - Seen: 83 s, and 54 s after a restart. From the end of the data, run 200 takes 83 s too, and run 1
     takes 31 s, where README.md gives 58 s and 2 s.

### For the owner to decide
README.md or NOTES.md allows each of these, but they could hurt.

- **There may be far less than "a second or two" in which to cancel.** Flush 6,500 readings, run for
  900 ms and begin a run: 35 ms later it's too late, since the tape is still padding. Or let one reading
  wait for 9.99 s and begin a run: 20 ms later it's too late.
- **A trigger that chatters can use up the tape.** Append 10 bytes every 20 ms for 10 minutes. That takes
  194 writes. If a run is begun and canceled at once after each reading, it takes 18,006, which is over
  half the tape for 300 KB.
- **A false run's changes of speed can cost more than the 20 ms** in NOTES.md's open question. What came
  before was late in 359 of the 87,090 cases, by 27 ms at worst. That was with 64 blocks and no padding:
  append 527, run for 11,030 ms, append 51, run for 34 ms, and cancel a run of 16 readings a millisecond
  after 135 ms.
- **A lasting scratch ends the tape.** With slots 100 to 131 always garbled, `flush` fails with
  `bad_stretch`, and does again after a resume, with nearly all the tape unused.
- **A good list doesn't show that a tape is good.** With 10 runs of 30,000 readings and slot 1,000 spoiled,
  `list_runs` counts all 300,000, and `read_back` fails after 60,195.

The owner has already settled these, and they behave as NOTES.md says. Each begins with 6,500 readings.

- Flush, and spoil slots 100 to 131: 2,340 read back, with no error. Resume and flush 2,080 readings of
  950 bytes: 4,420 are confirmed, but 6,500 read back, with 2,080 old ones after the new.
- Flush, and spoil the last two slots written: 6,435 read back, with no error.
- Flush, and spoil slots 0 to 95. Start, and flush 2,080 of 950 bytes: 4,420 old readings follow them.
- On a tape of 100 slots, `tape_full` comes with 2,275 confirmed, and 2,340 read back.

## 2027-01-07, at 7183c10
Three more bugs, each where the documents promise more than the program does. Within the fault model, no
confirmed reading was lost, repeated or changed, and nothing panicked. The code hasn't changed since the
review above, so its bugs still stand.

### What I tried
- 2,400 steady flows of 0.1 to 15 MB/s, with the buffer sizes that README.md gives. Only those of 0.4 to
  0.8 MB/s failed.
- 3,000 steady flows of 2 to 16 MB/s for 30 s each, with mixed and tiny readings. None stopped the tape.
- 4,000 tapes with many lasting scratches of up to 30 slots, over labels and catalogs too, each through 6
  power cuts. Every one read back, whole and run by run.
- 53,201 canceled runs, each timed against a twin, with flaws and with readings or a flush after the cancel.
- 1,900 MB in 200 runs, at other sizes, rates and chances of a flaw, and with pauses and flushes.
- 300 recordings with no runs, against the package from before runs. The tapes were equal byte for byte.
- Another project that adds the package, with README.md's examples and a drive of its own. Recording 20 GB
  and 800 runs on that drive took under 15 MB of memory.
- Copying a tape to another and a run onto its own tape, odd names, `run_until` with no deadline, and the
  demo with 40 seeds.

### Bugs
Unless they say otherwise, these are on the default drive, with the default options and no flaws. Readings
have 1,000 bytes.

1. **In a slow flow, the buffer size that README.md gives has over a quarter of the readings refused.**
   - Input: with `buffer_blocks: 8`, append at a steady 0.6 MB/s for 35 s.
   - Right: no refusal after the first start. README.md's table is "for a steady flow of up to 15 MB/s", with
     no lower limit, and says that 2 blocks for each MB/s, and at least 8, refuse nothing once the tape is
     going. At 0.3 and at 1 MB/s, that's so.
   - Seen: the tape starts 24 times, and 5,035 of the 18,000 readings after the first 5 s are refused. With
     readings of 100 bytes, it's 6% at 0.4 MB/s, and 36% at 0.7. The table's other row holds.
2. **`run_until` never returns on a drive that does just what drive.stet and README.md ask.**
   - Input: provide a drive whose clock only moves in `wait`, and whose `wait` returns none at once if there's
     no write. drive.stet says that it "returns none if the deadline comes first or there's no write". Start,
     append a reading, flush, and call `run_until` for 1 ms ahead.
   - Right: it returns, or the documents say that an idle drive has to wait until the deadline. Neither does.
   - Seen: the flush confirms the reading. `run_until` was still running after 20 s of real time. It returns
     if the drive moves its clock on to the deadline, as the simulated one does.
3. **Runs can cost a little over the 2% of tape that rule 15 of NOTES.md allows.**
   - Input: 200 times, begin a run, flush to make it safe, append 9,500 readings at 8 MB/s, and flush.
   - Right: at most 30,427 writes, since the same calls with no `begin_run` take 29,831.
   - Seen: 30,467, which is 2.13% more. With `padding_slots: 0` and a wait of 15 s in place of the first
     flush, it's 2.15%. With no flushes or waits, it's 0.8%, or 1.5% for the largest readings.

### For the owner to decide
The documents allow or leave out each of these, but they could hurt.

- **README.md's advice for a stray recorder puts readings in the wrong run.** Flush "a" with 10 readings,
  begin "b", append 5, and flush on another drive. Resume and append what `each_unconfirmed` gives, as "More
  than one drive" says. The list is (1, "a", 0, 15). The advice doesn't mention `unsafe_runs`.
- **A recorder that's run on a copy of its drive loses confirmed readings in silence.** Flush 100, copy the
  drive, flush 3,000 on the copy, and then 100 on the original. 3,200 are confirmed, and the original reads
  back 100 with no error, so its own last 100 are lost too.
- **The older package can drop confirmed readings in silence.** Flush 100, begin a run and flush 50. That
  package reads back 100 with no error, and resumes at 100.
- **The first bug of the review above needs no read of the tape,** on a drive whose clock runs by itself. Let
  11 s pass with no call, as while waiting for a trigger. Begin a run, and 1 ms later it's too late to cancel.
- **A short `max_wait` lets a trickle fill the tape.** With 50 ms, and 10 bytes every 20 ms, `tape_full` comes
  after 18 minutes and 536 KB. With 70 ms it uses a ninth as much. The comment on `Options` says that a
  trickle can't run through the tape.
- **1,900 MB in 200 runs doesn't fit if the tunnel pauses between them.** With 15 s before each run at 8 MB/s,
  `tape_full` comes at 1,722 MB, or 1,737 MB with no runs. It fits with `padding_slots: 8`.
- **Reading every run in turn takes 2 hours 40 minutes of tape time,** for 1,900 MB in 200 runs, where a whole
  read back takes about 2 minutes. README.md's first example reads them that way.
- **A restart rewinds the simulated tape for nothing,** though its comment says "The tape is left where it
  stopped". From slot 30,000, reading slot 0 takes 31 s, or 1 s after a restart. That's why listing is
  quicker after one, in the third bug of the review above.
- **Runs can turn a slow flow with no refusals into one with many.** With 8 blocks and readings of 2,044 bytes
  at 0.8 MB/s, none is refused after the first 5 s. With a run begun every 2 MB, 1,314 of 11,743 are.
- **With flaws, a false run can delay what came before by 66 ms,** against the 20 ms in NOTES.md's open
  question. It was over 30 ms in 16 of the 53,201 cases, all with a flaw in one slot of 20 or of 5.
