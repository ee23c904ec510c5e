# Scratch Folder Janitor

Cleans up the abandoned job folders of a Linux build machine. It goes by the activity that it sees, since unpacked files can look years old.

Each folder directly in the scratch area is a job. An idle job is **marked**, then **held** in `.janitor/holding`, and finally **deleted**. Opening, reading, writing, moving in or removing a file anywhere in it restarts its clock, and brings it back if it was held. Clocks only run while the janitor is watching.

## Running it

Build it with `stet release -o out/janitor`, which needs a C compiler, and keep all of out/ together. Run it as root, or as the user who owns the jobs:

    janitor run /scratch          # watches and cleans until it's stopped
    janitor status /scratch       # each job's stage, size, last activity and next step
    touch /scratch/keep-me/.janitor-pin    # pins a job; remove the file to unpin it

To get a held job back, open or touch any file in it.

| Option of `run` | Default | Meaning |
|-|-|-|
| `--mark-after` | 3d | Mark a job that has been idle this long |
| `--hold-after` | 2d | Hold it this long after that |
| `--delete-after` | 2d | Delete it this long after that |
| `--min-free` | 10% | Space is short below this share or size, such as 50G. 0 turns that off |
| `--min-idle` | 6h | A shortage spares jobs that are less idle than this |
| `--min-stay` | 15m | In a shortage, the least time that a job spends marked, and then held |
| `--interval` | 1m | The time between rounds of decisions |

When space is short, it ranks the eligible jobs by size times idleness, and hurries just enough of them to cover the shortfall. It prints every step and its reason. To see that in a few seconds:

    mkdir -p demo/old demo/kept && touch demo/kept/.janitor-pin
    head -c 5M /dev/zero > demo/old/output
    timeout 5 out/janitor run demo --min-free 100% --min-idle 1s --min-stay 1s --interval 1s

The last step that it prints is like this one:

    2027-01-06T06:30:03Z deleted old: 5.0 MiB, idle for 3s; space is short by 172.3 GiB, and it ranks 1 of 1 eligible by size times idleness

It needs /proc, and an inotify watch for each folder (`fs.inotify.max_user_watches`). A job that it can't wholly watch doesn't age, and it says so. **Use it on a local disk,** since it can't see what other machines do on a shared one. NOTES.md has the finer rules.

## What's proved

- A job's record gains idle time only while it's recorded as watched. Recording activity makes it active again, with its clock at zero.
- A job is only recorded as marked or held, or condemned to deletion, just after the policy has allowed that step. The policy never allows one for a job that's recorded as pinned or unwatched, or before its wait in its present stage is over. Only a held job is condemned. That the folder being erased has a condemned name is checked on every call.
- Of the candidates that it's given, a shortage never passes one over for a lighter one, and chooses just enough to cover the shortfall, or all of them if they can't.

## What's only tested

Those records are only as good as what feeds them. Noticing activity, finding pins and mounts, measuring sizes, listing the candidates, moving folders, surviving a power cut, and deleting without following links are tested, on a simulated disk and by the scripts in test/ on the real kernel. Mounts, power cuts, a full disk and running out of watches are only simulated.

src/inotify.c is C that runs inside the program, because the standard watcher doesn't report opens. The proofs assume that it behaves.
