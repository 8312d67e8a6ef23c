# Notes

## Open questions
- **Should the history remember more of each file, to close one hole in rule 2?** Only a file's first and last
  records are kept, and those can't show a whole turn of the counter that a run spent elsewhere. Say that #0 is
  copied from file A, then #1, #5 and the next turn's #3 from B, and then #4 and #6 from A. The report calls #5
  lost, though it was copied. A fix would change answers, so for now it's among README.md's limits.

## Rules that must always hold
README.md's "Limits" and the other rules below give the only exceptions.

1. No record is in the history twice, even if an earlier copy of a ring is put back, and a run's records
   are in the order they were written.
2. Every sequence number that the history skips is in a reported gap, and the gap's count is right. It's
   never too high, so it leaves out any records copied from another file, and it's marked as a lower bound
   unless it's exact.
3. A record that was half written, or overwritten while it was being read, never reaches the history.
4. A counter that wraps is never called a restart. The report counts every restart between a file's first
   copied record and its last, even of a run that left no record, and counts it once, even if the controller
   goes back to an earlier file.
5. A record that's still whole in its file when its turn comes is copied, and not called lost, unless
   its run number went down, or was reused for a position up to the last one copied.
6. Of the rings that are waiting to be read, the one that will be overrun soonest goes first, but none is
   passed over for more than about a second. Those whose reading is a second overdue share a tenth of the
   watcher's time, however urgent the others are.
7. No ring loses a record because a part is being closed, or because another ring doesn't answer, or is
   idle and far behind.
8. Closing or removing parts never gets a record copied twice or called lost, hides a restart, or changes
   a total in the report. That holds with no checkpoint too, and for a report that's running meanwhile.
   But once a part that a total since TIME needs has gone, it's enough for that total to count the lines
   that are left, and be marked "at least".
9. A closed part is whole and on the disk before it appears in `closed`. It never changes, and no other part
   gets its number. Apart from their `carried` lines, the parts and NAME.jsonl join up into the whole history.
10. `--keep` deletes nothing but the lowest-numbered parts of the rings that are being followed.
11. With `--since TIME`, nothing that was noticed before TIME is listed, or counted in a total since TIME.
12. The watcher never changes a controller's file.
13. Killing the watcher, or cutting its power, at any moment breaks none of these.

## Other rules
- Two rings whose files have the same name are refused, and so is a second watcher on a history.
- Rings are polled, since inotify doesn't report writes through mmap or from another machine. The wait
  is an eighth of a lap at the estimated rate, and at least 1 ms.
- Overruns are estimated at twice the measured rate, and at no less than one record a second.
- Records that were overwritten before the first watcher ran count as lost.
- Run numbers may jump. The report counts a jump from run 1 to run 6 as five restarts, and adds that it
  may be as few as one. A restart after a run with no records can't be counted if it takes no new number.
- A power cut may lose any number of a controller's writes. So once the last copied record has been
  overwritten, a gap across a restart is marked "at least", unless the positions rule that out, which
  they can only do in a file's first 65,535 records.
- A half-written newest record isn't a loss. It's copied once it's whole, or the next run overwrites it.
- A gap across a restart can be "at least 0", if no record is known to be missing but some may be.
- A restart is reported once a record of the new run is copied, and a replacement once one of the new
  file is. No restart is counted between a file and its replacement.
- If a new file has the same run number as the old one, the run may have carried on in it. So the
  numbers before its first record aren't counted as lost, beyond what its positions show.
- In a run that another file shared, numbers that the controller skips later are still counted exactly, unless
  they may be that file's. They may if they match its numbers after a wrap, or if it went on to a later run.
- A file has only come back if a record was copied from it before. A gap isn't taken back if its records
  turn up later in another file.
- A damaged record is a loss, and is reported when the next whole record is copied.
- A quiet ring is searched in full after a second, or after 100 times as long as the last such search took
  if that's longer.
- A sequence number that a controller repeats reads as a skip of 65,535 numbers.
- A ring that's missing, malformed or has gone backward is logged once and tried again, while the
  others carry on.
- A ring is logged as not answering once a step, which is a few calls, has taken a second. It's logged as
  followed again after a pass with no step over about a quarter of that, or with `--once` when its pass ends.
- A ring that has gone backward is searched in full at every look, which costs CPU time.
- A ring that's replaced or removed is read to its end first.
- After a crash, the next watcher cuts off the lines since the last checkpoint, and writes them again.
- Every ring's records wait in memory while any history is being closed, or `--keep` is at work.
- While 64 MB wait to be written, a ring isn't read if it has an equal share of that or more. So about twice
  that can wait in all. An idle ring that's far behind stops when 32 MB do.
- SIGINT, SIGTERM and SIGHUP save what has been read, and then end the watcher by that signal. They
  allow 30 seconds for that, including any closing.
- If any history can't be written, or is moved or changed while it's open, the watcher stops. So it does if
  a part can't be closed or deleted, or a file has taken its name in `closed`.
- The folder `closed` may be taken away too, and is made again.
- On a file system whose moves aren't atomic, a part that was taken away just before a power cut may
  appear in `closed` again, with the same number and contents.
- A history that has been cut short, or whose checkpoint is damaged, is refused until the checkpoint is
  removed. It then carries on from its last whole record, unless it has a damaged line.
- A checkpoint holds each file's last payload, its first record and its turns. If it's from before they did,
  the watcher finds them in the history as it starts. That means reading all of it if the ring was ever replaced.
- Nobody edits a history, or restores it with an earlier checkpoint. Deleted lines wouldn't be counted
  as lost once the checkpoint was removed. A damaged line after an earlier checkpoint would be taken for
  a crash's, and be cut off with all the later lines, as a gap.
- A file in `closed` is only a part if it's named just as the watcher would name one. So
  `north.1.jsonl` and `north.000000.jsonl` are never read, counted or deleted.
- If NAME.jsonl has a damaged line, all of the report's totals are marked "at least". They stay so after
  it's closed, even once that part has gone. A part that has lost whole lines isn't called damaged.
- Damage to a part after it was closed gives exit code 1, but doesn't mark the whole history's totals, which
  had been counted by then.
- A missing part doesn't change the report's exit code.
- `--since` takes only a capital T and Z, and no leap second, which the watcher's clock never shows.
- The report's rate is from the last time that records were copied. `--once` doesn't measure one.
