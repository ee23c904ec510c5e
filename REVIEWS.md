# Reviews

## 2027-01-07, of commit 8a0c902

I ran the built program as root, on ext4 and tmpfs. Below, FAST is `--mark-after 1s --hold-after 1s --interval 100ms --min-free 0`.

I tried notes, `keep` and `explain` under 16 odd names, two held jobs of one name, notes that were edited, copied or given away, and held jobs that were copied, moved or removed by hand. I also tried forged and very long keeps, far-off file dates, a reused inode number, flipped bits in the ledger, a file that can't be removed, an area reached by a link, a second janitor, and the ticket's case 7 with its exact shortfall. For size, I tried 10,000 jobs (all retired in 79 s), jobs of 30,000 files, and trees up to 20,000 deep. I didn't try mounts, a full disk or other users.

### Bugs, worst first

1. **A damaged ledger can be believed, and then a kept job is deleted.**
   - Input: `mkdir -p k/j; echo data > k/j/f; janitor keep k j 14d`. Run the janitor with FAST and `--delete-after 1s` for a second, and stop it. Flip one bit of k/.janitor/ledger, and run it again. For me that was 0x20 in byte 158. To find it, flip each bit in turn until `status` shows `kept for -1209599.100001s`.
   - Right answer: j stays. NOTES.md says that a damaged ledger starts every clock again, that a keep then starts again from its file, and (rule 11) that nothing is deleted until the keep is over.
   - What it did: it printed `kept j: for 0s` and `released j: its keep is over`, and deleted j 3 s later, with no word of damage. `status` accepted 482 of the 880 one-bit changes that I made to that ledger. Others of them gave the keep 13d4h or 1642d21h.

2. **One deeply nested job stops all the janitor's work for minutes at a time.**
   - Input: run with FAST and `--delete-after 1h` until a job named other is held. In a new job, repeat `os.mkdir('d'); os.chdir('d')` 20,000 times, which takes Python half a second. Two seconds later, touch a file in .janitor/holding/other.
   - Right answer: other is back within seconds. NOTES.md lets it wait for the walk that's under way, but `find` and `du` each walk such a tree in about half a second.
   - What it did: other came back after 131 s. The stall comes again before each of the deep job's steps, so with all three waits at 1s, a one-file job beside it was still there after 9 minutes. Retiring such a pair took 7 s at 2,000 levels, and 25 s at 5,000.

3. **A note stays if its job is moved away by hand and a link is left in its place.**
   - Input: run with FAST and `--delete-after 1h` until j is held. Then `mv s/.janitor/holding/j saved; ln -s "$PWD/saved" s/.janitor/holding/j`.
   - Right answer: j.held goes within a round (the ticket, and rule 14). A link isn't a job, and `status` has no row for it.
   - What it did: j.held was still there when I stopped the janitor 6 s later, and still said that j could be kept. By then it stood beside the note of a new j, which was held as j~NUMBER.

4. **`explain` says that a job was revived when it wasn't.**
   - Input: stop the janitor while j is held, `rm -r s/.janitor/holding/j`, make the job s/new, and start it again. On ext4, new got j's inode number.
   - Right answer: new is first seen, since it was never marked, held or moved.
   - What it did: it printed `revived new: the folder was moved`, which `explain s new` repeats, and `status` gave the same reason. No clock was wrong.

### For the owner to decide

I saw each of these, and each may be meant.

- **Following the note can keep the wrong job.** If j is held and a new j is made, `janitor keep s j 1h` prints `kept j for 1h0m` and keeps the new one. The held j, whose note says "use janitor keep", was then deleted. It takes the path, `.janitor/holding/j`, to save it. Should the note give the whole command, or `keep` warn of the other j?
- **A shortage can delete a job that it doesn't need.** With 30 MiB short, small (10 MiB, idle 16 s) ranked above big (40 MiB, idle 1.4 s). Both were deleted in one round, though big alone was enough. That follows the ranking, but rule 6 says "no more of them than it needs".
- **Copying a held job from the path in its note fails halfway,** since the first open moves the job back. `cp -r`, and `mv` to another disk, each copied about 2,600 of 30,000 files and exited with 1. Nothing was lost. `rm -rf` of such a job exited with 0, and left its empty folder at the top.
- **A note that's written in, or given another owner, stays for good** (NOTES.md names both). `chown -R USER scratch/*` would do that to every note. The next job of that name then gets no note, and the old one shows it with the wrong date.
- **A job loses its note when one named `j.held` comes back,** as NOTES.md says, and nothing is printed about it.
- **`explain` doesn't take the names that a note shows.** For `.janitor/holding/j`, which `keep` takes, it says that nothing is known. For `j~NUMBER` it prints the row, but not the `marked` and `held` lines.

## 2027-01-07, second review, of commit 4fbc24d

The code is the same as above, and so is FAST. I ran it as root, on ext4 and tmpfs, with 4 cores. Bugs 2 and 5 also show in a release build.

I tried a loaded machine, folders moved between jobs and out of the area, four umasks, jobs that share files in a shortage, an undeletable job among good ones, a blocked output pipe, and the gaps that README.md and NOTES.md name, as listed below. I too didn't try mounts, a full disk or other users, nor running out of watches.

These showed nothing wrong:
- 84 stops and 99 kills at random moments, among 300 jobs. No pinned or kept job was lost, the others all went, and `explain` ended with `deleted` for each.
- 286 names, with every byte that a name can have, through holding, reviving, deleting and `explain`.
- FIFOs, sockets, link loops and an 8 TiB sparse file, 400,000 files in one folder, and 1,500 levels with only 256 descriptors.
- Huge and malformed options, one area inside another, and the janitor's output going into a job.

### Bugs, worst first

1. **A loose umask lets other users write the ledger, and so have any job deleted at once.**
   - Input: make the job s/j, and run the janitor once with `umask 0`. While it's stopped, write in s/.janitor/ledger that j is held and has been idle for 8 days. (I changed the stage's bytes from `5a 40` to `0f a0`, and both of its times to `1c` and five bytes of microseconds.) Then `janitor run s`.
   - Right answer: only the janitor's user can write the ledger, or the janitor doesn't trust it. NOTES.md has it refuse a .janitor that others can write, and its folders, history and notes all came out safe under that umask.
   - What it did: the ledger was `-rw-rw-rw-`, and stayed so after a run with umask 022. With 002 it was `-rw-rw-r--`. The janitor printed `deleted j: 12.0 KiB, idle for 8d0h` as it started, for a job 2 s old that was never marked or held. I made the edit as root, so that others can make it rests on the mode.

2. **A third of a second of reading in one job restarts every job's clock.**
   - Input: a pinned job, work, has 2,000 folders of ten 3 KB files. Run with `--mark-after 1s --hold-after 1s --delete-after 1h --interval 1s --min-free 0` until a job named idle is held. Then start eight of `grep -r zzz s/work` together, once.
   - Right answer: idle stays held (rule 10). NOTES.md does say that dropped events restart every clock, but this is ordinary work for a build machine, and with the default waits, once a week is enough for no job ever to be deleted for its age. NOTES.md also says that a `du` only restarts the clock of a job that it's found in.
   - What it did: `revived idle: the kernel dropped events`, in 10 tries of 10. Four greps did it in 7 of 10, and eight of `du -s s/work` in 5 of 10. One or two greps didn't, nor did 400 small compiles, eight at a time. `fs.inotify.max_queued_events` was the usual 16,384.

3. **A job never ages while a folder that was moved out of it is in use.**
   - Input: run with FAST and `--delete-after 1s` on a job a that has a/sub/f. After half a second, `mv s/a/sub out`, and append to out/f every 50 ms. That's like moving a build's output to where a server runs it and logs in it.
   - Right answer: a, which is now empty, is deleted about 3 s after the move (rule 10). Nothing in it is used.
   - What it did: for all 16 s of the writing, `status` showed a as `in use`, because `a file was written`, with no size, so a shortage couldn't have chosen it either. It was only marked once the writing stopped. The same happened when the folder was moved into another job that a shell was in.

4. **On tmpfs, a shortage never hurries jobs that are hard links of each other.**
   - Input: in an area on tmpfs, job a has a file of 100 MiB, b is `cp -al s/a s/b`, and p has 1 MiB. Run with `--min-idle 1s --min-stay 1s --interval 100ms`, and `--min-free` 50 MiB above what's free.
   - Right answer: a and b are deleted, as they were in 3 s on ext4. NOTES.md says that such jobs "rank last", and that all the eligible jobs are hurried if they can't cover a shortage.
   - What it did: it deleted p, which it called `1 of 1 eligible`, and said that `space is short by more than the eligible folders hold`. After 15 s, space was still short, and a and b were active, at `0 B` and `marked in 2d23h`.

5. **One job that can't be erased makes every later deletion slow.**
   - Input: the job bad has 5,000 folders of ten files under bad/nm, and `chattr -R +i s/bad/nm`. That stands in for a container's root-owned node_modules under a janitor that isn't root. Run with FAST and `--delete-after 1s` until `deleted bad`, and then move in 300 one-file jobs.
   - Right answer: they go in seconds. Without the `chattr`, all 300 were gone in 5 s, and their deletions took 1 to 2 s of that.
   - What it did: it took 111 s, of which one round of deletions was 97 s. `status` still listed all 300 as `deleted in 100ms` when that round ended. Meanwhile no other job's clock runs, and a shortage has to wait.

### For the owner to decide

README.md or NOTES.md names each of these but the last. I saw each, and the first five ended with a job deleted that someone wanted.

- **`git clean` just after `keep` loses the keep.** `janitor keep s j 14d` said yes, `git clean -fd` ran before the next round, and j was deleted after its usual waits, with no word of the keep. The window is a minute by default, or as long as the janitor is stopped. Rule 11 promises otherwise, and another line of NOTES.md says that "`git clean` can't cost a job its keep".
- **Restoring or moving the area drops every keep.** After `mv s old; cp -a old s`, a job kept for 14d still had its keep's file, and was deleted with no warning. Should the janitor say when it passes over such a file?
- **Keeping a job can cut short someone else's keep.** a was kept for 14d and moved into b. `janitor keep s b 1s` didn't warn, and both were deleted 4 s later.
- **A server's job is deleted while it serves.** A Python server that was run from j, worked elsewhere and listened on j/sock had ten connections a second. They failed once j was held, and j was then deleted.
- **Reading a held job while the janitor is stopped may not save it.** On `relatime`, I read a file that had been read earlier that day, and the job was deleted just after the restart.
- **A janitor whose output isn't read stops cleaning.** With a full pipe, as under a pager, it waited at a print. SIGTERM then took 10 s and gave 143, where NOTES.md says 0.
