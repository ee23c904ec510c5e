# Notes

## Open questions
None.

## Rules that must always hold
README.md's known limits say where the program falls short of rules 9 and 12 today.

1. If I use anything in my folder, the whole folder's clock starts again, and it comes back from whatever stage it had reached.
2. My folder only ages while the janitor is watching all of it. Old file dates never age it, and nor does any of the time before the janitor found a mount in it, or was refused a folder of it.
3. A pinned folder is never marked, held or deleted.
4. Deleting a folder never touches anything outside it, wherever its links lead.
5. My folder is marked, then held, and only then deleted, with time to react at each stage, even when space is short.
6. A shortage of space only hurries the largest and idlest folders, no more of them than it needs, and says why it chose each.
7. Moving a folder never replaces another, and a crash never loses a folder that wasn't due for deletion.
8. My job is never deleted while a process that the janitor can see is in it.
9. A job that nobody is in, uses, pins or keeps is retired on time. One whose keep is over first gets its whole life again.
10. Once `keep` has said yes, nothing of my job is deleted until that keep is over, whichever files are removed from it, and even if the janitor was just about to delete it. If `keep` warned, that needs the keep's file to stay until a janitor has seen it.
11. Neither asking about a job nor its note ever changes what happens to it, or when.
12. While the janitor runs, no note outlasts its job's stay in the holding area by more than a round.
13. Leaving or removing a note never replaces, changes or removes anything but a note.
14. Ordinary work in another job doesn't restart my job's clock, and never hides my own use of it. The one exception is that a burst can restart the jobs that have to share its queue, as README.md describes.
15. No job is deleted on the word of records that are damaged, or that others could have written.

## Other rules

### Jobs and their clocks
- Loose files, links, hidden folders, lost+found and other disks at the top of the scratch area aren't jobs, and are left alone, apart from the janitor's own notes. So is a name that can't be looked up, such as another user's FUSE mount, and if that was a job, its clock starts again.
- A mark is only a record, which the output and `status` show. The janitor writes nothing in a job's folder, except to remove the file of a keep that's over, and to note its end in the attribute `user.jan.over`.
- A pin counts at any depth in a job. Pinning and unpinning are activity, and so are renaming the job and changing a mode or a date in it. A rename that's undone before the next round isn't seen.
- Listing a folder isn't use. So a nightly `updatedb` or a `du` only restarts the clock of a job that a look happens to find it in, or whose queue it overflows.
- A job whose queue overflowed has the reason `the kernel dropped events`, unless its own use was seen. The janitor only says so on standard error if the queue was shared.
- What was done while the janitor was stopped, or couldn't watch a job, restarts the job's clock only if it left a trace in the files. An open leaves none on a `noatime` disk, or on a `relatime` one if the file had been read that day.
- After activity, or a look that found a process in it, a job's clock waits at zero until the job has been quiet for a round and has been walked again. Until then `status` shows it as in use, with no size or pin.
- The janitor's own working time counts for neither clocks nor keeps, so steps and releases come a little late, never early.
- A walk restarts a job's clock if it finds a changed name, size, mode, owner, modification time or access time. So does a new change time below its top, except on a file that has a hard link elsewhere, or when the number of such files has changed. A link that came and went between two walks therefore counts as use.
- The dates are the only sign of use through an outside hard link, or through the memory map of a process that the janitor can't see. Such use counts only when the kernel changes one:
  - A `write` through an outside hard link always does.
  - A read through one does, on a `relatime` disk, if it's the first since the file changed or the access time is a day old. On a `noatime` disk it never does.
  - A write through a map does if it's the first to that page since the page was written to disk. That's usually every half a minute, but `vm.dirty_expire_centisecs` can make it far longer, and tmpfs never writes a page to disk. A read through a map never does.
  - So a job that's only used in these ways is deleted if its three waits together fit between two such changes. With the default options, that can happen to a job that's read through a link all day, if space is short. The link keeps its file.
- A job doesn't age from when a walk finds an unreadable folder or a mount in it, until one doesn't. Either also brings it back if it was held or about to be erased, with the reason `part of it can't be read` or `something is mounted in it`. A walk that fails in another way stops the clock without restarting it.

### Processes
- Of several processes in a job, the reason names the one with the lowest id. Nothing more is printed while it stays.
- The janitor itself is in no job, though it can't move the one that has its own working folder. A process that ends during a look is passed over. If the processes can't be listed at all, it says so once, and no job ages or takes a step until they can.
- A script only counts as a program that's run from a job while its interpreter keeps it open, as a shell does and Python doesn't.
- A removed file that's still open, mapped or running counts for the job that's at its old path. A removed folder only counts for the very job that it was in.
- A process that enters a job later in the round than the look doesn't keep it from being marked or held, and revives it at the next look.

### Moving and deleting
- A revived job normally comes back within a second, or after the walk or the deletion that's under way. If its name has been taken, it comes back as NAME~NUMBER. Two held jobs of one name are told apart in the same way.
- Unless it runs as root, the janitor can't move a job whose top folder is read-only. The job stays marked, and it says so.
- A deletion that fails or is interrupted is finished later, from .janitor/trash. A file that can't be removed keeps only the folders above it. If a deletion fails before it has begun, the job is held again, or comes back, within a round.
- A process that enters a held job saves it for as long as the job is in the holding area. Once the job's erasure has begun, a process or a new pin is too late.
- A deletion stops at a mount, even one that appears meanwhile, and what's left comes back as a job. A folder that a process moves out of the trash just as it's being emptied still loses its own files, and, if it's 32 or more levels down, perhaps all that's below it.

### Shortages
- A job's size is the space that deleting it would free, so it leaves out files that have hard links elsewhere. Those links come and go unseen, so a shortage measures such jobs again before it takes a step, and chooses afresh if a job turns out to be smaller. A shortage is about bytes, and not inodes.
- Jobs that share files are ranked one by one. So two large jobs that are hard links of each other, as after `cp -al`, rank last, or on tmpfs not at all.
- A shortage chooses afresh in each round, so rule 6 holds of each round. A job that it no longer chooses, because a heavier one has overtaken it or the shortage has ended, stays marked or held, and gets its full usual lifetime.
- If the eligible jobs can't cover a shortage, all of them are hurried.
- `status` foretells a job's next step as if nothing will change. A shortage that chooses the job later can bring that step at once, if the job has had its `--min-stay`.

### Keeps
- A keep's file is empty, so it needs no free block, and its name starts with `.janitor-keep.`. `keep` removes the earlier one, unless the folder is sticky and that's another user's.
- The attribute is `user.jan.keep`, and has the folder's latest keep. Either it or the file will do. Copying another folder's attributes over it, as `cp -a other/. j` may, leaves only the file.
- The janitor takes a keep up in its next round, and the time runs from then. One that's replaced before that is never printed. A job is released in the first round after its time is up. A keep or a release is saved before it's printed, so a kill may lose its line instead of repeating it.
- A job that a kept one was moved into is kept for that keep's whole time, from the next round, unless its own keep has longer to run. The janitor prints `kept` for it then. A kept folder that's moved out again is also kept for its whole time. Both need the keep's file or its attribute, as does starting again after the records are lost.
- A later keep of a job also shortens one that was moved into it, once the janitor has found that. If it's only found afterwards, as when the janitor was stopped, the longer one holds.
- To end a keep early, keep the job for `1s`.
- A copy of a kept job isn't kept, since it may be a namesake. So a job that's moved to another disk and back has to be kept again.
- On a disk that records no times of creation, a keep passes to a new job that gets the kept one's inode number before the janitor has seen that go. ext4, XFS and Btrfs record them.
- A job that's both pinned and kept shows as `pinned, and kept for 2h0m`.
- A job is too far into its deletion to be kept once it's in .janitor/trash. If it goes there while `keep` is at work, the command waits up to 10 s to learn whether the janitor brings it back.
- If `status` shows two odd names alike, `keep` needs the real one. `explain` always does.

### Held jobs' notes
- A note is known by itself, so it goes even if all of .janitor was lost. It's a file NAME.held that belongs to the janitor's user or the ledger's owner, and has just a `held` line and the second line for NAME.
- A note that someone has written in is no longer one, so it stays when its job goes, like any loose file. Rule 13 outranks rule 12 there.
- A held job named `j.held` gets its name back even if the note of j has it. That note is removed, and isn't written again.
- A note that can't be left isn't tried again. One that can't be removed is tried in each round, which is said once.
- A held job whose deletion fails before it has begun loses its note if it gets another name in the holding area on its way back from the trash.

### The janitor and its own files
- One janitor runs on an area at a time. It exits with 1 if .janitor belongs to someone else, is writable by others, or is moved away. SIGINT, SIGTERM and SIGHUP stop it with 0.
- A full disk doesn't stop the cleaning, though `status` may then be out of date or have no records. A line that can't be printed whole goes to standard error, and is lost if that's full too. A closed pipe stops the janitor.
- If the ledger is lost or damaged, every held job comes back. A crash just after a job was held brings that job back too.
- A ledger counts as damaged if its group or others may write it, or it doesn't belong to the owner of .janitor. The next save replaces it with one that has the same readers. A version from before checksums takes today's ledger for a damaged one.
- Whatever the umask, only its owner may write anything that the janitor or `keep` makes. The notes and the history have the ledger's readers. Who may read the holding area follows the umask, so run the janitor with 022 if other users should be able to reach their held jobs.
- The history is in .janitor/history.NUMBER. Lines that a full disk refused wait in memory, so they're lost if the janitor stops before there's room. A power cut may lose the lines of the last half minute.
- `explain` looks on the disk for the jobs that exist, so its table leaves out one that has gone since the records were saved, and shows one that they lack as `not seen yet`.
