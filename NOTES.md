# Notes

## Open questions
- **What do the controllers really write?** SPEC.md gives no file layout, so README.md defines one,
  and src/ring.stet is the only module that knows its bytes. Two of its fields can't be done without.
  Without a run number, a restart just as the counter wraps looks the same as the wrap. Without a
  position that never wraps, a loss of 65,536 records looks the same as no loss.
- **Do records that were overwritten before the watcher first ran count as lost?** They do here, since
  their numbers are missing from the history.
- **Does a run number always rise by exactly one?** README.md only asks that it rise. The report counts
  a jump from run 1 to run 6 as five restarts, and adds that it may be as few as one. A restart that
  takes no new number can't be counted. The demo's controller does that after a run with no records.
- **Can a run number be used again, or go down?** README.md rules that out, but a controller that takes
  its number from the file, as the demo's does, reuses one if a power cut loses a whole run. Its
  records are then passed over, with no gap, until they're past the last position copied. If a number
  goes down, nothing is copied, and nothing is said until the last copied record has been overwritten.
  The alternative is to stop with an error when a file contradicts its history.
- **Do run numbers carry on from a file to its replacement?** It's assumed that they may not, so run 1
  in the old file and run 2 in the new one isn't counted as a restart. A "yes" would count it.
- **Can a controller lose writes in a power cut?** It's assumed that it can, and any number. Once the
  last copied record has been overwritten, a file that lost it can be the same, byte for byte, as one
  that didn't. So a gap across a restart is then marked "at least", unless the positions rule that
  out, which they can only do in a file's first 65,535 records. If no writes were lost, that count is
  in fact exact, so a "no" would remove the mark.
- **Are wiped or stale slots common?** They're taken to be rare, and rule 5 has two exceptions for them.
  One can hide newer records for a second, in which a fast controller may overwrite them. And a stale
  slot's own record is called lost if newer ones come before it in the file. Both are counted as gaps.
  Copying them would take more full searches, and sorting each lap.
- **Will anyone edit a history, or restore its checkpoint from an earlier time?** It's assumed not. If
  whole lines are deleted and the checkpoint is removed, the report doesn't count them as lost. And
  with an old checkpoint, a damaged line after it is taken for a crash's, so it and all later lines
  are cut off, and become a gap. The alternative is to refuse both, until someone repairs the file.
- **Does it matter that some losses leave no trace in the file?** These aren't counted: 65,536 or more
  numbers that a controller skips within one gap, some numbers that it skips in a gap across a
  restart, and writes that it loses unseen without losing any that were copied.

## Rules that must always hold
1. No record is in the history twice, and a run's records are in the order they were written.
2. Every sequence number that the history skips is in a reported gap, and the gap's count is right:
   it's never too high, and it's marked as a lower bound unless it's exact. (The last open question
   has the cases that leave no trace.)
3. A record that was half written, or overwritten while it was being read, never reaches the history.
4. A counter that wraps is never called a restart, and a restart is never missed: the report counts
   every one between a file's first copied record and its last, even of a run that left no record.
5. A record that's still whole in its file when its turn comes is copied, and not called lost.
6. Of the files that are waiting to be read, the one that will be overrun soonest goes first, but
   none is passed over for more than about a second. Files whose reading is a second overdue share
   a tenth of the watcher's time, however urgent the others are.
7. Killing the watcher, or cutting its power, breaks none of these, and it never changes a
   controller's file.

## Other rules
- A history is named after its ring's file, without the folder. Two rings of one name are refused, and
  so is a second watcher on a history.
- Rings are polled, since inotify doesn't report writes through mmap or from another machine. The wait
  is an eighth of a lap at the estimated rate, and at least 1 ms.
- Overruns are estimated at twice the measured rate, and at no less than one record a second.
- A half-written newest record isn't a loss. It's copied once it's whole, or the next run overwrites it.
- A gap across a restart can be "at least 0", if no record is known to be missing but some may be.
- A restart is reported once a record of the new run is copied, and a replacement once one of the new
  file is. No restart is counted between a file and its replacement.
- If a new file has the same run number as the old one, the run may have carried on in it. So the
  numbers before its first record aren't counted as lost, beyond what its positions show.
- A damaged record is a loss, and is reported when the next whole record is copied.
- A wiped or stale slot can hide newer records until the next full search of a quiet ring. That comes
  after a second, or after 100 times as long as the last one took if that's longer.
- A sequence number that a controller repeats reads as a skip of 65,535 numbers.
- A ring that's missing, malformed or older than its history is logged once and tried again, while
  the others carry on. One whose run number went down isn't copied until that passes the last run
  copied, or the ring is formatted again.
- A ring that's older than its history is searched in full at every look, which costs CPU time.
- A ring that's replaced or removed is read to its end first.
- Records reach the history in about 50 ms, and the disk in about a second. After a crash, those that
  didn't are read again, or are a gap if the ring no longer has them. The next watcher cuts off the
  lines since the last checkpoint, and writes them again. Reading stops while 64 MB wait to be written.
- SIGINT, SIGTERM and SIGHUP save what has been read, and then end the watcher by that signal.
- If any history can't be written, or is moved or changed while it's open, the watcher stops.
- A history that has been cut short, or whose checkpoint is damaged, is refused until the checkpoint is
  removed. It then carries on from its last whole record, unless it has a damaged line.
- A history is never trimmed. To start a new one, stop the watcher and move both of its files away.
  The new one begins with whatever the ring still holds.
- If a history has a damaged line, all of the report's totals are marked "at least".
- The report's rate is from the last time that records were copied. `--once` doesn't measure one.
