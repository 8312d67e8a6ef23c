# Reviews

## 2027-01-07, at ce9b32c

This one looked where the review below didn't: rings that hold each other up, and slow or failing disks.
It found three more bugs, all seen in the built program. The earlier three are still there, as no code has changed.

### Bugs, worst first

**1. Catching up on an idle ring loses an urgent ring's records.**
- Input: `south` has 262,144 slots of 4,096 bytes, full of 0xff payloads, and nothing writes to it. `north` has 500
  slots and gets 5,000 records a second, README.md's own example, for 14 s. Run `follow --history h north south`
  with no history yet.
- Right answer: nothing lost. SPEC.md and rule 6 put the ring that will be overrun soonest first, and `south` is
  in no danger. The machine can do it: with a watcher for each ring, at the same time, `north` lost none in three runs.
  NOTES.md does say that reading stops while 64 MB wait to be written, but nearly all of that is from `south`.
- What it did: `north` lost 1,543 to 1,843 of 70,000 records, in each of five runs. They were reported as gaps.
- It shows with ordinary records too. With 8 million 64-byte slots of `rpm=7.07` in `south`, three runs lost 0, 8
  and 185. With 100 ms added to each fsync by strace, two lost about 10,000 of 100,000, and separate watchers none.

**2. One ring that's slow to open or read stops all the others, with nothing logged.**
- Input: a process holds a write lease on `south` (`fcntl(F_SETLEASE, F_WRLCK)`, ignoring SIGIO), as a file server
  may for a controller that has stopped answering. `north` has 500 slots, and gets 100 records a second for 50 s,
  under `follow --history h north south`.
- Right answer: `north` loses nothing, as its lap takes 5 s. Rule 6 says that no ring is passed over for more than
  about a second. NOTES.md allows for rings that are written from another machine, and has the other rings carry on
  when one is missing or malformed.
- What it did: `lost: 4,010 records` of 5,000, both times. That's the 45 s that the kernel takes to break a lease.
- Slow reads do it too. With 3 s added by strace to each read of `south` alone, none of `north`'s 50,000 records
  was copied in 10 s. With 20 ms added, `north` lost 280 at 5,000 a second, and with no delay it lost none.

**3. One restart is counted twice if a controller goes back to an earlier file.**
- Input: rings of 8 slots, with `follow --once` after each step. File A gets run 1 #0 to #2. File B, with a new id,
  takes its name and gets run 1 #3 and #4, and then run 2 #0 and #1. A is put back, and gets run 2 #2 at position 4.
- Right answer: `restarts: 1`. The controller restarted once, no run number was reused, and NOTES.md says that no
  restart is counted between a file and its replacement.
- What it did: `restarts: 2`, with no "as few as", listing `from run 1 to run 2` twice. This is akin to the earlier
  bug 2, but in the other total, and here no record is wrongly called lost.

### For the owner to decide

Each was tried.
- **One unreadable patch in a ring stops all copying from it,** even among records that were copied long ago. With
  EIO injected for 64 KB of old slots, a watcher that was started then copied none of 5,099 new, readable records.
  It logged `the system reported an error` once.
- **No ring is read until every history has been opened.** Removing the checkpoint of an 882 MB history, which is
  the advice when one is damaged, cost another ring 6,445 records at 5,000 a second. It lost none with the checkpoint.
- **Many rings on a slow disk miss NOTES.md's 50 ms by far.** With 100 rings and 10 ms added to each fsync, a record
  took up to 3.5 s to reach its history, and the first took 4.4 s from the start. With no delay, those were 0.25 s
  and 0.1 s.

### Tried, and found right
- 887 faults, injected in turn into the file calls of `follow --once --part-size 400`, on a new history and an old
  one: EIO, ENOSPC, EMFILE and SIGKILL. After each, the closed parts were taken away and it was run again. The parts
  always joined up into the same history with the same totals, and no number was used twice or stray file left.
- A write cut short by a limit on file size, and 300 MB of zeros after a history's last line.
- 10,741 second watchers, started while one closed 2,341 parts. All were refused, and each record was copied once.
- A history that's moved, removed, emptied or added to while open, which stops the watcher with exit code 3. One
  that's touched, linked to or has its mode changed, or loses its checkpoint, carries on.
- Standard error closed or full, odd names for the history folder, a ring whose folder appears late or is replaced,
  and a `--max-wait` of centuries. The report's rate was within 7% of steady rates from 3 to 50,000 a second.

Real power cuts and network file systems weren't tried.

## 2027-01-07, at 73f17a4

Three bugs, all seen in the built program. None was found in `--since`.

### Bugs, worst first

**1. With `--keep`, a full `closed` folder loses records that are otherwise all copied.**
- Input: `h/closed` holds 100,000 compressed parts of another ring (empty files named `south.000001.jsonl.gz`
  and so on). `north` has 100,000 slots of 64 bytes, and gets `rpm=7.07` 50,000 times a second for 90 s, under
  `follow --history h --part-size 64K --keep 100 north`.
- Right answer: nothing lost. Rule 13 says that closing doesn't hold up reading, and README.md says that it only
  loses records near 1.3 million a second, and that `--keep` leaves a `.gz` alone. Nothing is lost if `--keep` is
  left out, or if the folder starts empty.
- What it did: `lost: 987,920 records` of 4,499,995. It then took 21 s to stop on SIGTERM, against 0.03 s.
- It shows without other files too. On a full ring of a million 40-byte slots, `follow --once --part-size 4K` takes
  2.2 s. Adding `--keep 50000`, which deletes none of the 27,684 parts, makes that 78 s.

**2. Copied records are reported as lost if a run goes back to an earlier file.**
- Input: rings of 8 slots, with `follow --once` after each step. File A gets run 1 #0 to #2. File B, with a new id,
  takes its name and gets run 1 #3 to #6. A is put back, and gets run 1 #7 at position 4.
- Right answer: `lost: at least 0 records`, as when the third file is a new one. All eight records are in the
  history, and rule 2 says that a count is never too high. NOTES.md allows both a run that carries on in another
  file and a file that's put back. No run number is reused, so README.md's one exception doesn't apply.
- What it did: `lost: at least 4 records`, listing `4 records: run 1 #3 to #6`. That gap has `is_exact` true, and
  comes two lines after those four records.

**3. A very small, very fast ring is now and then said to have gone backward.**
- Input: `python3 demo/controller.py north 2 400000 15`, with a watcher running and `report` called in a loop.
- Right answer: a margin and exit code 0, with nothing logged. There's one run, and its positions only rise.
- What it did: 2 of 2,770 reports gave `it has gone backward` and exit code 1, and the watcher logged it 23 times,
  recovering each time. README.md's cures for that are to restart the controller or format the ring. It wasn't seen
  with 8 or 64 slots.

### For the owner to decide

Each was tried. All but the last two are as README.md or NOTES.md describes.
- **`--keep` can delete the night's losses before the morning's report.** With 1,000 records lost after TIME and
  `--keep 2`, it said `lost since …: at least 0 records`, while the whole total said 1,000. This is NOTES.md's open
  question. README.md's advice to ask first can't be followed when it's the watcher that deletes.
- **Today's histories can keep "at least" for good,** which is what the ticket wanted to end. If the previous build
  closed a part with a gap and a restart in it, then once that has gone both totals say `at least 0`, even since
  the year 2999. That's so even if the part was still there when the new build first ran.
- **So can one old damaged line,** even in a record, and long after its part has been deleted.
- **A reused run number can hide a loss behind an exact total.** Run 2 wrote 3 records and was lost. A new run 2
  wrote 12 to the 8 slots. Four were never copied, but the report said `lost: 1 record`, and missed the restart.
- **Putting back a copy from before a reuse** added a restart that never happened, and a gap of `at least 3`.
- **Some losses leave no trace.** Three writes lost before the watcher saw them, or a skip of 65,536 numbers, add
  nothing to the total. A repeated sequence number adds 65,535.
- **A part that's been emptied** counts as "still here", with exit code 0. Only a total since TIME is marked.
- **A night with no watcher reads as `lost since …: 0 records`,** with exit code 0, since nothing was noticed. After
  1,000 writes to 8 slots, the only sign was `margin now: none; the history is 1,000 records behind`.
- **Symbolic links out of the history folder are refused, with exit code 3,** and advice to edit package.stet. If
  `closed` is one, even on the same file system, `follow` won't start. If parts are put back as links to an
  archive, `report` gives nothing for that ring. README.md only warns of NAME.jsonl, and says that it stops the
  watcher at the first closing, but a link out of the folder stops both commands at once.

### Tried, and found right
- 375 random histories, with laps, wraps, skipped numbers, restarts, new and restored files, and removed
  checkpoints. The parts joined up into the history written without them, and no record came twice. As parts were
  removed, the whole totals stayed the same, and `--since` agreed with a separate count at the lines' own times.
- A live controller, with the watcher killed or stopped 106 times while it closed parts and was reported on. Every
  position was copied once or was in a gap. Also 300 live rings within 1,024 open files, and `nohup`.
- Odd times, ring names and payloads, the highest run and position, 300 replacements with the largest payload, a
  FIFO, a ring that appears late or whose link is changed, and a history folder that's a link.

Power cuts and failing disks weren't tried on the built program.
