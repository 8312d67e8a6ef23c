# Notes

## Open questions
- **What do the controllers really write?** SPEC.md gives no file layout, so README.md defines one,
  and src/ring.stet is the only module that knows its bytes. Two of its fields can't be done without.
  Without a run number, a restart just as the counter wraps looks the same as the wrap. Without a
  position that never wraps, a loss of 65,536 records looks the same as no loss.
- **Do records that were overwritten before the watcher first ran count as lost?** They do here, since
  their numbers are missing from the history.

## Rules that must always hold
1. No record is in the history twice, and a run's records are in the order they were written.
2. Every sequence number that the history skips is in a reported gap, and the gap's count is right.
3. A record that was half written, or overwritten while it was being read, never reaches the history.
4. A counter that wraps is never called a restart, and a restart is never missed.
5. A record that's still whole in its file when its turn comes is copied, and not called lost.
6. Of the files that are waiting to be read, the one that will be overrun soonest goes first.
7. Killing the watcher, or cutting its power, breaks none of these, and it never changes a
   controller's file.
