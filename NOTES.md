# Notes

## Open questions
- **Is listing a folder activity?** The spec says "anything inside was last opened". Only opening a file counts here. Otherwise a nightly `updatedb`, or a `du` when space is short, would revive every job.
- **Does a restart pause the clocks or reset them?** It pauses them, so that a machine that reboots every night still gets cleaned. What was done meanwhile restarts a job's clock if it left a trace in the files. An open that left none, as on a `noatime` disk, can't be known.
- **Is a process that only sits in a folder activity?** No, the spec counts events. A job that may hold its files open for days without reading or writing them should be pinned.

## Rules that must always hold
1. If I use anything in my folder, the whole folder's clock starts again, and it comes back from whatever stage it had reached.
2. My folder only ages while the janitor is watching all of it. Old file dates never age it.
3. A pinned folder is never marked, held or deleted.
4. Deleting a folder never touches anything outside it, wherever its links lead.
5. My folder is marked, then held, and only then deleted, with time to react at each stage, even when space is short.
6. A shortage of space only hurries the largest and idlest folders, no more of them than it needs, and says why it chose each.
7. Moving a folder never replaces another, and a crash never loses a folder that wasn't due for deletion.
