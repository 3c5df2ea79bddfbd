# Notes

## Open questions
- **Should owners count?** The spec lists contents, modes, times, link targets and shared files, so
  owners, extended attributes and ACLs aren't compared, and a copy that lost them can be
  "identical". Every report says so.
- **Which times?** Only modification times. Reading a file changes its access time, and no copy can
  keep a change time.

## Rules that must always hold
1. A copy is called identical only if nothing that's compared differs.
2. Anything that can't be read, on either side, is reported as unknown, and then the copy isn't
   called identical.
3. Every difference appears exactly once: under one cause, or among the leftovers.
4. A cause is never blamed for a difference that it wouldn't have made.
5. A cause is shown with the true number of entries that contradict it.
6. Nothing is ever written to either tree.
