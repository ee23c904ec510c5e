# Notes

## Open questions
None.

## Rules that must always hold
1. If I use anything in my folder, the whole folder's clock starts again, and it comes back from whatever stage it had reached.
2. My folder only ages while the janitor is watching all of it. Old file dates never age it.
3. A pinned folder is never marked, held or deleted.
4. Deleting a folder never touches anything outside it, wherever its links lead.
5. My folder is marked, then held, and only then deleted, with time to react at each stage, even when space is short.
6. A shortage of space only hurries the largest and idlest folders, no more of them than it needs, and says why it chose each.
7. Moving a folder never replaces another, and a crash never loses a folder that wasn't due for deletion.
8. Once the janitor has found a mount in my job, or been refused a folder of it, none of the time before that counts as idle.
9. My job is never deleted while a process that the janitor can see is in it.
10. A job that nobody is in, uses, pins or keeps is still retired on time.
11. Once `keep` has said yes, nothing of my job is deleted until that keep is over, even if the janitor was just about to delete it. After a warning, that needs its file to stay until a janitor has seen it.
12. When a keep is over, my job gets its whole life again, and is then retired on time.
13. Asking about a job never changes what happens to it.
14. While the janitor runs, no note outlasts its job's stay in the holding area by more than a round.
15. A note never delays or hurries a job's retirement.
16. Leaving or removing a note never replaces, changes or removes anything but a note.
17. Once `keep` has said yes without a warning, my job stays until that keep is over, whichever files are removed from it.
18. Ordinary work in another job doesn't restart my job's clock, and never hides my own use of it. The one exception is that a burst can restart the jobs that have to share its queue, as README.md describes.
19. No job is deleted on the word of records that are damaged, or that others could have written.

## Other rules
- Loose files, links, hidden folders, lost+found and other disks at the top of the scratch area aren't jobs, and are left alone, apart from the janitor's own notes. So is a name that can't be looked up, such as another user's FUSE mount, and if that was a job, its clock starts again.
- A mark is only a record, which the output and `status` show. The janitor writes nothing in a job's folder, except to remove the file of a keep that's over, and to note its end in the attribute `user.jan.over`.
- `status` says when each job's next step comes if nothing changes, and whether a shortage is hurrying it. A shortage that chooses a job later can bring that step at once, if the job has had its `--min-stay`.
- A pin counts at any depth in a job. Pinning and unpinning are activity, and so are renaming the job and changing a mode or a date in it. A rename that's undone before the next round isn't seen.
- The janitor looks for processes in every round, before any step. One that it finds restarts the job's clock, which stays at zero until a look finds nobody. The reason is `process 4242 (sleep) is in it`, naming the lowest id, and nothing more is printed while it stays.
- The janitor itself is in no job, though it can't move the one that has its own working folder. A process that ends during a look, or that it may not inspect, is passed over. If the processes can't be listed at all, it says so once, and no job ages or takes a step until they can.
- A script only counts as a program that's run from a job while its interpreter keeps it open, as a shell does and Python doesn't.
- A removed file that's still open, mapped or running counts for the job that's at its old path. A removed folder only counts for the very job that it was in.
- Listing a folder isn't use. So a nightly `updatedb` or a `du` only restarts the clock of a job that a look happens to find it in, or whose queue it overflows.
- A restart pauses the clocks. What was done meanwhile restarts a job's clock only if it left a trace in the files, which an open doesn't on a `noatime` disk, or on a `relatime` one if the file had been read that day. The same goes while a job can't be watched.
- After activity, or a look that found a process in it, a job's clock waits at zero until the job has been quiet for a round and has been walked again. Until then `status` shows it as in use, with no size or pin. The janitor's own working time isn't counted either, so steps come a little late, never early.
- Every job is walked again just before each step. A changed name, size, mode, owner, modification time or access time restarts its clock. So does a new change time below its top, except on a file that has a hard link elsewhere, or when the number of such files has changed. A link that came and went between two walks therefore counts as use. The dates are the only sign of use through an outside hard link, or through the memory map of a process that the janitor can't see, so such use may go unseen, and counts only when the kernel changes one:
  - A `write` through an outside hard link always does.
  - A read through one does, on a `relatime` disk, if it's the first since the file changed or the access time is a day old. On a `noatime` disk it never does.
  - A write through a map does if it's the first to that page since the page was written to disk. That's usually every half a minute, but `vm.dirty_expire_centisecs` can make it far longer, and tmpfs never writes a page to disk. A read through a map never does.
  - So a job that's only used in these ways is deleted if its three waits together fit between two such changes. With the default options, that can happen to a job that's read through a link all day, if space is short. The link keeps its file.
- A job doesn't age from when a walk finds an unreadable folder or a mount in it, until one doesn't. Either also restarts its clock, and brings it back if it was held or about to be erased, with the reason `part of it can't be read` or `something is mounted in it`. A walk that fails in another way only stops the clock.
- If the kernel drops events, every job that's watched through that queue starts again, with the reason `the kernel dropped events` unless its own use was seen. The janitor only says so on standard error if the queue was shared.
- If the ledger in .janitor is lost or damaged, every clock starts again and every held job comes back. One that its group or others may write, or that doesn't belong to the owner of .janitor, counts as damaged. The next save replaces it with one that has the same readers. A crash just after a job was held brings that job back too.
- The ledger has a checksum. One that an earlier version wrote has none, so until its first save, damage to it is only noticed if it no longer makes sense. An earlier version takes today's ledger for a damaged one.
- A revived job normally comes back within a second, or after the walk or the deletion that's under way. If its name has been taken, it comes back as NAME~NUMBER. Two held jobs of one name are told apart in the same way.
- A job's size is the space that deleting it would free, so it leaves out files that have hard links elsewhere. Those links come and go unseen, so a shortage measures such jobs again before it takes a step, and chooses afresh if a job turns out to be smaller. A shortage is about bytes, and not inodes.
- Jobs that share files are ranked one by one. So two large jobs that are hard links of each other, as after `cp -al`, rank last.
- A shortage chooses afresh in each round, so rule 6 holds of each round. If a heavier job overtakes one that was being hurried, the first stays marked or held, and gets its usual lifetime unless it's chosen again.
- If the eligible jobs can't cover a shortage, all of them are hurried. If a shortage ends, the jobs that it hurried stay in their stages, and get their full usual lifetime.
- Unless it runs as root, the janitor can't move a job whose top folder is read-only. The job stays marked, and it says so.
- A full disk doesn't stop the cleaning, though `status` may then be out of date or have no records. A line that can't be printed whole goes to standard error, and is lost if that's full too. A closed pipe stops the janitor.
- A deletion that fails or is interrupted is finished later, from .janitor/trash. A file that can't be removed keeps only the folders above it. If a deletion fails before it has begun, the job is held again, or comes back, within a round.
- A process that enters a held job saves it for as long as the job is in the holding area. One that enters later in the round than the look doesn't keep a job from being marked or held, and revives it at the next look.
- A pin that's made inside a job after its erasure has begun is too late, and so is a process that enters it then.
- A deletion stops at a mount, even one that appears meanwhile, and what's left comes back as a job. A folder that a process moves out of the trash just as it's being emptied still loses its own files, and, if it's 32 or more levels down, perhaps all that's below it.
- One janitor runs on an area at a time. It exits with 1 if .janitor belongs to someone else, is writable by others, or is moved away. SIGINT, SIGTERM and SIGHUP stop it with 0.
- Whatever the umask, only its owner may write anything that the janitor or `keep` makes. Who may read the holding area follows the umask, so run the janitor with 022 if other users should be able to reach their held jobs.
- A keep is an empty file in the job's top folder, whose name starts with `.janitor-keep.`, so it needs no free block. The command removes the earlier one, unless the folder is sticky and that's another user's. The folder's extended attribute `user.jan.keep` has a copy of its latest keep, and either will do. Copying another folder's attributes over it, as `cp -a other/. j` may, leaves only the file.
- The janitor takes a keep up in its next round, and the time runs from then. One that's replaced before that is never printed, and one that `keep` warned of is lost if its file is removed before that. A keep or a release is saved before it's printed, so a kill may lose its line instead of repeating it. A job is released in the first round after its time is up. As with the clocks, the janitor's own working time isn't counted, so that comes a little late, never early.
- A job that a kept one was moved into is kept for that keep's whole time, from the next round, unless its own keep has longer to run. The janitor prints `kept` for it then. A kept folder that's moved out again is also kept for its whole time. Both need the keep's file or its attribute, as does starting again after the records are lost.
- A later keep of a job also shortens one that was moved into it, once the janitor has found that. If it's only found afterwards, as when the janitor was stopped, the longer one holds.
- Removing a keep's file doesn't end the keep. To end one early, keep the job for `1s`.
- On a disk that records no times of creation, a keep passes to a new job that gets the kept one's inode number before the janitor has seen that go. ext4, XFS and Btrfs record them.
- A copy of a kept job isn't kept, since it may be a namesake. So a job that's moved to another disk and back has to be kept again.
- A job that's both pinned and kept shows as `pinned, and kept for 2h0m`.
- A job is too far into its deletion to be kept once it's in .janitor/trash. If it goes there while `keep` is at work, the command waits up to 10 s to learn whether the janitor brings it back.
- If `status` shows two odd names alike, `keep` needs the real one. `explain` always does.
- `explain` looks on the disk for the jobs that exist, so its table leaves out one that has gone since the records were saved, and shows one that they lack as `not seen yet`.
- The history is in .janitor/history.NUMBER, with the ledger's readers. Lines that a full disk refused wait in memory, so they're lost if the janitor stops before there's room. A power cut may lose the lines of the last half minute.
- A note is known by itself, so it goes even if all of .janitor was lost. It's a file NAME.held that belongs to the janitor's user or the ledger's owner, and has just a `held` line and the second line for NAME. It has the ledger's readers.
- A note that someone has written in is no longer one, so it stays when its job goes, like any loose file. Rule 16 outranks rule 14 there.
- A held job named `j.held` gets its name back even if the note of j has it. That note is removed, and isn't written again.
- If anything else has a note's name, that stays, and the note can't be left. A note that can't be left isn't tried again, and one that can't be removed is tried in each round, which is said once.
- A held job whose deletion fails before it has begun keeps its note, unless it gets another name in the holding area on its way back from the trash.
- The space that notes take counts as free, so that they don't add to a shortage.
