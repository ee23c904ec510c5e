# Scratch Folder Janitor

Cleans up the abandoned job folders of a Linux build machine. It goes by the activity that it sees, since unpacked files can look years old.

Each folder directly in the scratch area is a job. An idle job is **marked**, then **held** in `.janitor/holding`, and finally **deleted**. Opening, reading, writing, moving in or removing a file anywhere in it restarts its clock, and brings it back if it was held. Clocks only run while the janitor is watching.

## Running it

Build it with `stet release -o out/janitor`, which needs a C compiler, and keep all of out/ together. Run it as root, or as the user who owns the jobs:

    janitor run /scratch          # watches and cleans until it's stopped
    janitor status /scratch       # each job's stage, size, last activity and next step
    touch /scratch/keep-me/.janitor-pin    # pins a job; remove the file to unpin it

To get a held job back, open or touch any file in it. While the janitor is stopped, opening a file may not save a held job, and touching one does.

| Option of `run` | Default | Meaning |
|-|-|-|
| `--mark-after` | 3d | Mark a job that has been idle this long |
| `--hold-after` | 2d | Hold it this long after that |
| `--delete-after` | 2d | Delete it this long after that |
| `--min-free` | 10% | Space is short below this share or size, such as 50G. 0 turns that off |
| `--min-idle` | 6h | A shortage spares jobs that are less idle than this |
| `--min-stay` | 15m | In a shortage, the least time that a job spends marked, and then held |
| `--interval` | 1m | The time between rounds of decisions |

When space is short, it ranks the eligible jobs by size times idleness, and hurries just enough of them to cover the shortfall. It prints every step and its reason, and `status` shows how soon a hurried job's next step comes. To see that in a few seconds:

    mkdir -p demo/old demo/kept && touch demo/kept/.janitor-pin
    head -c 5M /dev/zero > demo/old/output
    timeout 5 out/janitor run demo --min-free 100% --min-idle 1s --min-stay 1s --interval 1s

The last step that it prints is like this one:

    2027-01-06T06:30:03Z deleted old: 5.0 MiB, idle for 3s; space is short by 172.3 GiB, and it ranks 1 of 1 eligible by size times idleness

It needs /proc, and an inotify watch for each folder (`fs.inotify.max_user_watches`). A job that it can't wholly watch doesn't age, and it says so. A walk that finds a mount in a job restarts its clock, but a mount that comes and goes between two walks isn't seen. **Use it on a local disk,** since it can't see what other machines do on a shared one. **Pin a job that's only used through a memory map or an outside hard link,** since Linux shows that use only now and then. Pin one too if a process may run in it for hours without touching a file. NOTES.md has the finer rules.

## What's proved

- **Clocks.** A job's record gains idle time only while it's recorded as watched. Every event that's read for one of a job's recorded watches makes that job active again, with its clock at zero, and a report of lost events does that for every job.
- **Stages.** Only an active job is marked, only a marked one is recorded as held, and only a held one is condemned to deletion. No step is taken if the walk of the job just before it failed or found a pin, or if the job is recorded as pinned or unwatched.
- **Waits.** By its recorded clock, a job gets the full waits of the command line before each step, unless the latest measure of the disk fell short of `--min-free` and the latest plan chose that job. Even then it gets `--min-idle` and `--min-stay`.
- **The last moment.** A job is only condemned after it's recorded as moved to the trash, the events have then been read, and the record that they left has been judged. That record doesn't change between the judging and the condemning. Only a name that was listed as condemned is erased. That it's spelled like a condemned one is checked on every call.
- **Shortages.** A plan ranks all the jobs that are recorded as eligible and as taking up space, and no others. By their recorded sizes, it never passes one over for a lighter one, and it stops choosing as soon as the chosen ones cover the shortfall, or none is left. A job whose last step failed counts as covering nothing.

## What's only tested

The proofs are about the janitor's records, which are only as good as what feeds them, and they don't say that a step is ever taken, that a walk is made before it, or that a clock runs at the right speed. These are only tested:

- **On a simulated disk.** Drawn histories check each round against a model: the clocks, the order of the stages, the time in each, the jobs that a shortage chooses, what `status` foretells, and where every folder is. Jobs are opened, pinned, renamed, made again, split and merged, while hard links, shortages and the janitor come and go. Other tests swap a folder for a link before each file operation of a walk or an erasure, or for a mount in an erasure, and check that nothing outside is followed or changed. Those swaps, mounts, power cuts, a full or failing disk, files that can't be looked up or removed, and running out of watches are only simulated.
- **On the real kernel too,** by the scripts in test/: noticing activity, walking a job again before a step, finding pins, ranking by size, explaining a choice, printing again after the output was full, moving folders, and deleting without following links that stay still. Use through a memory map or an outside hard link is tested to revive a job exactly when the kernel changes a date for it. How often the kernel does that is up to Linux, and isn't tested.

src/inotify.c is C that runs inside the program, because the standard watcher doesn't report opens. The proofs assume that it behaves.
