# Reviews

## 2027-01-07, of commit 8a0c902

I ran the built program as root, on ext4 and tmpfs. Below, FAST is `--mark-after 1s --hold-after 1s --interval 100ms --min-free 0`.

I tried notes, `keep` and `explain` under 16 odd names, two held jobs of one name, notes that were edited, copied or given away, and held jobs that were copied, moved or removed by hand. I also tried forged and very long keeps, far-off file dates, a reused inode number, flipped bits in the ledger, a file that can't be removed, an area reached by a link, a second janitor, and the ticket's case 7 with its exact shortfall. For size, I tried 10,000 jobs (all retired in 79 s), jobs of 30,000 files, and trees up to 20,000 deep. I didn't try mounts, a full disk or other users.

### Bugs, worst first

1. **A damaged ledger can be believed, and then a kept job is deleted.**
   - Input: `mkdir -p k/j; echo data > k/j/f; janitor keep k j 14d`. Run the janitor with FAST and `--delete-after 1s` for a second, and stop it. Flip one bit of k/.janitor/ledger, and run it again. For me that was 0x20 in byte 158. To find it, flip each bit in turn until `status` shows `kept for -1209599.100001s`.
   - Right answer: j stays. NOTES.md says that a damaged ledger starts every clock again, that a keep then starts again from its file, and (rule 11) that nothing is deleted until the keep is over.
   - What it did: it printed `kept j: for 0s` and `released j: its keep is over`, and deleted j 3 s later, with no word of damage. `status` accepted 482 of the 880 one-bit changes that I made to that ledger. Others of them gave the keep 13d4h or 1642d21h.

2. **One deeply nested job stops all the janitor's work for minutes at a time.**
   - Input: run with FAST and `--delete-after 1h` until a job named other is held. In a new job, repeat `os.mkdir('d'); os.chdir('d')` 20,000 times, which takes Python half a second. Two seconds later, touch a file in .janitor/holding/other.
   - Right answer: other is back within seconds. NOTES.md lets it wait for the walk that's under way, but `find` and `du` each walk such a tree in about half a second.
   - What it did: other came back after 131 s. The stall comes again before each of the deep job's steps, so with all three waits at 1s, a one-file job beside it was still there after 9 minutes. Retiring such a pair took 7 s at 2,000 levels, and 25 s at 5,000.

3. **A note stays if its job is moved away by hand and a link is left in its place.**
   - Input: run with FAST and `--delete-after 1h` until j is held. Then `mv s/.janitor/holding/j saved; ln -s "$PWD/saved" s/.janitor/holding/j`.
   - Right answer: j.held goes within a round (the ticket, and rule 14). A link isn't a job, and `status` has no row for it.
   - What it did: j.held was still there when I stopped the janitor 6 s later, and still said that j could be kept. By then it stood beside the note of a new j, which was held as j~NUMBER.

4. **`explain` says that a job was revived when it wasn't.**
   - Input: stop the janitor while j is held, `rm -r s/.janitor/holding/j`, make the job s/new, and start it again. On ext4, new got j's inode number.
   - Right answer: new is first seen, since it was never marked, held or moved.
   - What it did: it printed `revived new: the folder was moved`, which `explain s new` repeats, and `status` gave the same reason. No clock was wrong.

### For the owner to decide

I saw each of these, and each may be meant.

- **Following the note can keep the wrong job.** If j is held and a new j is made, `janitor keep s j 1h` prints `kept j for 1h0m` and keeps the new one. The held j, whose note says "use janitor keep", was then deleted. It takes the path, `.janitor/holding/j`, to save it. Should the note give the whole command, or `keep` warn of the other j?
- **A shortage can delete a job that it doesn't need.** With 30 MiB short, small (10 MiB, idle 16 s) ranked above big (40 MiB, idle 1.4 s). Both were deleted in one round, though big alone was enough. That follows the ranking, but rule 6 says "no more of them than it needs".
- **Copying a held job from the path in its note fails halfway,** since the first open moves the job back. `cp -r`, and `mv` to another disk, each copied about 2,600 of 30,000 files and exited with 1. Nothing was lost. `rm -rf` of such a job exited with 0, and left its empty folder at the top.
- **A note that's written in, or given another owner, stays for good** (NOTES.md names both). `chown -R USER scratch/*` would do that to every note. The next job of that name then gets no note, and the old one shows it with the wrong date.
- **A job loses its note when one named `j.held` comes back,** as NOTES.md says, and nothing is printed about it.
- **`explain` doesn't take the names that a note shows.** For `.janitor/holding/j`, which `keep` takes, it says that nothing is known. For `j~NUMBER` it prints the row, but not the `marked` and `held` lines.
