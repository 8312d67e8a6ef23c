# Reviews

## 2027-01-07, at 73f17a4

Three bugs, all seen in the built program. None was found in `--since`.

### Bugs, worst first

**1. With `--keep`, a full `closed` folder loses records that are otherwise all copied.**
- Input: `h/closed` holds 100,000 compressed parts of another ring (empty files named `south.000001.jsonl.gz`
  and so on). `north` has 100,000 slots of 64 bytes, and gets `rpm=7.07` 50,000 times a second for 90 s, under
  `follow --history h --part-size 64K --keep 100 north`.
- Right answer: nothing lost. Rule 13 says that closing doesn't hold up reading, and README.md says that it only
  loses records near 1.3 million a second, and that `--keep` leaves a `.gz` alone. Nothing is lost if `--keep` is
  left out, or if the folder starts empty.
- What it did: `lost: 987,920 records` of 4,499,995. It then took 21 s to stop on SIGTERM, against 0.03 s.
- It shows without other files too. On a full ring of a million 40-byte slots, `follow --once --part-size 4K` takes
  2.2 s. Adding `--keep 50000`, which deletes none of the 27,684 parts, makes that 78 s.

**2. Copied records are reported as lost if a run goes back to an earlier file.**
- Input: rings of 8 slots, with `follow --once` after each step. File A gets run 1 #0 to #2. File B, with a new id,
  takes its name and gets run 1 #3 to #6. A is put back, and gets run 1 #7 at position 4.
- Right answer: `lost: at least 0 records`, as when the third file is a new one. All eight records are in the
  history, and rule 2 says that a count is never too high. NOTES.md allows both a run that carries on in another
  file and a file that's put back. No run number is reused, so README.md's one exception doesn't apply.
- What it did: `lost: at least 4 records`, listing `4 records: run 1 #3 to #6`. That gap has `is_exact` true, and
  comes two lines after those four records.

**3. A very small, very fast ring is now and then said to have gone backward.**
- Input: `python3 demo/controller.py north 2 400000 15`, with a watcher running and `report` called in a loop.
- Right answer: a margin and exit code 0, with nothing logged. There's one run, and its positions only rise.
- What it did: 2 of 2,770 reports gave `it has gone backward` and exit code 1, and the watcher logged it 23 times,
  recovering each time. README.md's cures for that are to restart the controller or format the ring. It wasn't seen
  with 8 or 64 slots.

### For the owner to decide

Each was tried. All but the last two are as README.md or NOTES.md describes.
- **`--keep` can delete the night's losses before the morning's report.** With 1,000 records lost after TIME and
  `--keep 2`, it said `lost since …: at least 0 records`, while the whole total said 1,000. This is NOTES.md's open
  question. README.md's advice to ask first can't be followed when it's the watcher that deletes.
- **Today's histories can keep "at least" for good,** which is what the ticket wanted to end. If the previous build
  closed a part with a gap and a restart in it, then once that has gone both totals say `at least 0`, even since
  the year 2999. That's so even if the part was still there when the new build first ran.
- **So can one old damaged line,** even in a record, and long after its part has been deleted.
- **A reused run number can hide a loss behind an exact total.** Run 2 wrote 3 records and was lost. A new run 2
  wrote 12 to the 8 slots. Four were never copied, but the report said `lost: 1 record`, and missed the restart.
- **Putting back a copy from before a reuse** added a restart that never happened, and a gap of `at least 3`.
- **Some losses leave no trace.** Three writes lost before the watcher saw them, or a skip of 65,536 numbers, add
  nothing to the total. A repeated sequence number adds 65,535.
- **A part that's been emptied** counts as "still here", with exit code 0. Only a total since TIME is marked.
- **A night with no watcher reads as `lost since …: 0 records`,** with exit code 0, since nothing was noticed. After
  1,000 writes to 8 slots, the only sign was `margin now: none; the history is 1,000 records behind`.
- **Symbolic links out of the history folder are refused, with exit code 3,** and advice to edit package.stet. If
  `closed` is one, even on the same file system, `follow` won't start. If parts are put back as links to an
  archive, `report` gives nothing for that ring. README.md only warns of NAME.jsonl, and says that it stops the
  watcher at the first closing, but a link out of the folder stops both commands at once.

### Tried, and found right
- 375 random histories, with laps, wraps, skipped numbers, restarts, new and restored files, and removed
  checkpoints. The parts joined up into the history written without them, and no record came twice. As parts were
  removed, the whole totals stayed the same, and `--since` agreed with a separate count at the lines' own times.
- A live controller, with the watcher killed or stopped 106 times while it closed parts and was reported on. Every
  position was copied once or was in a gap. Also 300 live rings within 1,024 open files, and `nohup`.
- Odd times, ring names and payloads, the highest run and position, 300 replacements with the largest payload, a
  FIFO, a ring that appears late or whose link is changed, and a history folder that's a link.

Power cuts and failing disks weren't tried on the built program.
