# Scratch Folder Janitor

The janitor deletes the work folders that builds have abandoned on a Linux machine. File dates would mislead it, since unpacked files can look years old. So it keeps running, watches each folder, and goes by the use that it sees. It retires an idle folder in stages, and brings it back if anyone uses it meanwhile.

## Try it

Run this from the project's top folder. The build needs a C compiler. The example shortens the usual waits from days to seconds.

    stet build -o out/janitor
    mkdir -p demo/old demo/wanted
    head -c 5M /dev/zero > demo/old/output
    out/janitor keep demo wanted 14d
    timeout 5 out/janitor run demo --mark-after 1s --hold-after 1s --delete-after 1s --interval 100ms --min-free 0
    out/janitor status demo

The janitor deletes demo/old, which nobody uses, and spares demo/wanted. Apart from the dates, and perhaps the sizes and the idle time, the last three commands print this:

    kept wanted for 14d0h
    2027-01-07T17:05:30Z watching demo
    2027-01-07T17:05:30Z kept wanted: for 14d0h
    2027-01-07T17:05:31Z marked old: 5.0 MiB, idle for 1s
    2027-01-07T17:05:32Z held old: 5.0 MiB, idle for 2s
    2027-01-07T17:05:33Z deleted old: 5.0 MiB, idle for 3s
    As of 2027-01-07T17:05:35Z:
    JOB     STAGE      SIZE  IDLE  LAST ACTIVITY                     NEXT
    wanted  active  4.0 KiB  4.7s  2027-01-07T17:05:30Z it was kept  kept for 13d23h

## How it works

You give the janitor one folder to look after, the **scratch area**. Each folder directly in that is a **job**.

Each job has a **clock**, which counts how long it has been idle, and only runs while the janitor is watching. As the clock runs, the job takes three **steps**:

1. It's **marked**, which is only a warning.
2. It's **held**, which moves it to the holding area, `.janitor/holding`.
3. It's **deleted**.

Opening, reading, writing, moving in or removing a file anywhere in a job restarts its clock. If the job was marked or held, it's then **revived**, which makes it active again and moves it back. A process in a job is use too: one that has its working folder there, runs a program from there, or has a file or folder there open or mapped. The clock stays at zero for as long as it's there, so a forgotten shell keeps its job for good. `status` names the process, as in `process 4242 (sleep) is in it`.

The janitor makes its decisions in **rounds**, once a minute by default. It learns of use in three ways:

- Linux sends it an **event** when a file is used.
- A **walk** goes through all of a job's files, to measure the job and to find changes that no event reported. A job is walked again just before each step.
- A **look** goes through the running processes. There's one in each round, and another before each deletion.

## Running it

For real use, build it with `stet release -o out/janitor`, and keep all of out/ together. Run it as root, or as the user who owns the jobs.

    janitor run /scratch          # watches and cleans until it's stopped
    janitor status /scratch       # lists each job's stage, size, last activity and next step
    janitor keep /scratch j 14d   # spares job j for that long
    janitor explain /scratch j    # tells what has happened to the jobs named j, even deleted ones

| Option of `run` | Default | Meaning |
|-|-|-|
| `--mark-after` | 3d | Mark a job that has been idle this long. |
| `--hold-after` | 2d | Hold it this long after that. |
| `--delete-after` | 2d | Delete it this long after that. |
| `--min-free` | 10% | Space is short below this share or size, such as 50G. 0 turns that off. |
| `--min-idle` | 6h | A shortage spares jobs that are less idle than this. |
| `--min-stay` | 15m | In a shortage, a job spends at least this long marked, and then held. |
| `--interval` | 1m | This is the time between rounds. |

The janitor prints every step and its reason. `explain` prints the janitor's own lines about a name, and then the `status` rows of the jobs that have it now. `status`, `keep` and `explain` also work while the janitor is stopped.

NOTES.md has the finer rules of all that follows.

### Sparing a job

A **pin** spares a job for good. Pin a job with `touch /scratch/j/.janitor-pin`, and remove that file to unpin it.

A **keep** is a pin that ends by itself. Whoever may write in a job's top folder may keep it, which leaves one hidden file there, and a copy of the keep in the folder's extended attributes. Its time only runs while a janitor does, and a later keep replaces it. When it's over, the job is released, and its clock starts from zero. `keep` exits with 1, and says why, if the name isn't exactly one job, or the job can't be written or is too far into its deletion.

Removing files from a job, as `git clean` does, doesn't cost it its keep. That rests on the attribute, which can't be set on a disk without `user.` attributes (such as tmpfs before Linux 6.6), in a folder that's append-only, or sticky and another user's, or where there's no room for it. `keep` then still works, but warns on standard error. Such a keep is lost if its file is removed before a janitor's next round, or later if the janitor's records are lost too.

### Getting a held job back

Keep the job, or open or touch any file in it. While the janitor is stopped, opening a file may not save a held job, and keeping it or touching one does.

A held job leaves a **note** at the top of the scratch area, named after its folder in the holding area. So `j.held` has the janitor's `held` line, and then says where j is:

    2027-01-07T12:40:28Z held j: 16.0 KiB, idle for 5d0h
    It is now in .janitor/holding/j. To save it from deletion, use janitor keep, or touch any file in it.

The note goes when the job leaves the holding area, or within a round if that's done by hand. Reading or removing it isn't use of the job. If it can't be left, as when the disk is full or its name is taken or too long, the job is held all the same, and the janitor says so on standard error.

If a job at the top has a held one's name, the bare name keeps the one at the top. `keep` then adds a line on standard error for each held job of that name:

    janitor: to keep the held job of that name, use .janitor/holding/j

### When space is short

A job is **eligible** if it has been idle for `--min-idle`, and isn't pinned or kept. In a shortage, the janitor ranks the eligible jobs by size times idleness, and hurries just enough of them to cover the shortfall. A hurried job still takes all three steps, and `status` shows how soon its next one comes. Each step says why the job was chosen:

    2027-01-06T06:30:03Z deleted old: 5.0 MiB, idle for 3s; space is short by 172.3 GiB, and it ranks 1 of 1 eligible by size times idleness

### Its own files

The janitor saves its records in the **ledger**, `.janitor/ledger`, so a restart only pauses the clocks. If the ledger is lost, every clock starts again. The same goes if it's damaged, or others could have written it. The janitor then says so, and `status` exits with 1 until the ledger has been replaced. A ledger from before there were checksums still opens, but damage to it may go unnoticed until it's next saved.

The lines for `explain` are in the **history**. It takes at most 30 MiB in .janitor, which holds at least 50,000 lines of 500 bytes.

### What it needs from the machine

The janitor needs /proc, and an inotify watch for each folder (`fs.inotify.max_user_watches`). A job that it can't wholly watch doesn't age, and it says so.

Events wait in the kernel's **queues**. A burst of work, such as several `grep -r` at once, can send more than a queue holds (`fs.inotify.max_queued_events`). Some are then lost, and every job in that queue starts again. So each job has a queue of its own, and a burst only restarts the job that it's in.

The number of queues is limited, though. The janitor takes up to 32, or an eighth of `fs.inotify.max_user_instances` if that's more. It takes no more than an eighth of `ulimit -n`, and fewer if other programs have used them up. Beyond that, jobs share. One that has far more files than the others, or has been seen to fill a queue, still gets its own while there are enough for all such jobs. A burst in any other restarts the jobs that share with it, and the janitor says `the kernel dropped events` on standard error. To rule that out, raise both settings to eight times the number of jobs.

With 200 small processes running, a look took about 25 ms. Marking and holding 2,000 jobs took 1.8 to 2.5 s of work, and their notes added 1.5 to 3 s. Deleting them took 54 s, of which all but 6 went on the looks.

## What use stays unseen

Pin a job that's only used in one of these ways. A process that's unseen still restarts the clock whenever it opens, reads or writes a file there.

- **Other users' processes,** unless the janitor runs as root. Otherwise it also misses its own user's that Linux protects, such as a setuid program or `ssh-agent`. Root misses those that have a capability which it lacks.
- **Builds in containers, in part.** A janitor that runs as root on the host sees one if the job has the same path in the container, or if its working folder is in the job and the job's whole folder is mounted there. It misses one that only has files open, mapped or running under another path, and the same goes for a bind mount on the host. A janitor in a container sees no process outside it.
- **A process that holds nothing there** when the janitor looks, such as an interpreter that has read its script and works elsewhere, or a server that only listens on a socket there.
- **Use through an outside hard link,** which Linux shows only now and then.
- **A mount that comes and goes between two walks.** A walk that finds one, or is refused a folder, restarts the job's clock, but an idle job is only walked before each step.
- **Other machines,** so use it on a local disk.

## Known limits

These faults are known, and haven't been mended.

- One job that can't be erased slows every later deletion.
- A job that's 20,000 folders deep stalls all of the janitor's work for a minute or more.
- A job doesn't age while a folder that was moved out of it is used in every round.
- On tmpfs, a shortage doesn't hurry jobs that are hard links of each other.
- A note stays if a link takes its job's place in the holding area.
- A new job that gets the inode number of a held one that was removed by hand is wrongly called `revived`.

## What's proved

The proofs are about the janitor's records of its jobs, and about the order in which it acts. That the records match the disk is only tested, and so are saving and loading them. It isn't proved that a step is ever taken, that a walk is really made before it, that the right folder is moved or erased, or that a clock or a keep runs at the right speed.

Below, to *condemn* a job is to commit to deleting it, which is the last step. It's past saving from then on, and its files are erased.

- **Clocks.** A job only gains idle time while it's watched. Each event that the janitor reads for a job makes it active again, with its clock at zero. A report of lost events does that for every job that has a watch in that queue. Reading events changes no other job. Which jobs share a queue is only tested.
- **Stages.** Only an active job is marked, only a marked one is held, and only a held one is condemned. A job takes no step while it's pinned or unwatched, or if the walk just before the step failed or found a pin.
- **Waits.** A job gets the full waits of the command line before each step, unless a shortage chose it. Even then it gets `--min-idle` and `--min-stay`.
- **Shortages.**
  - A job is only hurried if the latest measure of free space fell short of `--min-free`, and the latest ranking chose it. The notes' space counts as free.
  - All the eligible jobs that take up space are ranked, and no others. None is passed over for one with less size times idleness.
  - The choosing goes down the ranking until the shortfall is covered, or no job is left. So it may take a small job that a larger one, further down, makes needless. A job whose last step failed counts as covering nothing.
- **Processes.** Each round tries a look before its first step. If that finds a process in a job, the job is made active, with its clock at zero and that process as the reason. Other jobs are left alone. A look that fails leaves no job fit for a step. Finding the processes, and telling which job each is in, are only tested.
- **The last moment.** Before a job is condemned, it's moved to .janitor/trash. Then a look has to succeed and find nobody in it, and after the latest events are read, the job still has to be due. Only what was listed as condemned is erased. That its name has the form of a condemned one is checked on every call.
- **Keeps.**
  - A kept job stays active, takes no step, and isn't ranked in a shortage. Nor does a step follow a walk that found a keep which gives the job new time.
  - When the janitor first finds a job's latest keep, or one that was moved into the job, the job gets at least that keep's whole time. Finding keeps only shortens that time if the job has a different keep of its own, or has turned out to be another folder.
  - A job is only released when it has no time left. However a keep ends, the job's clock is then at zero.
  - `keep` only says yes if it made its file and then found the job outside the trash. Until then it removes no earlier keep's file. It only has no warning to give if it also set that keep's attribute, and found the job outside the trash after that.
  - That the file and the attribute have the time you asked for, that the attribute stays until the keep is over, finding keeps and the job's place, that the janitor hears of a keep before it condemns the job, and what `keep` prints, are only tested.
- **Records.** A ledger is only loaded after a check has found that nobody else may write it. That check itself, noticing damage, and the modes of what the janitor makes are only tested.
- **Notes.** The janitor tries to leave a note each time that it holds a job, and at no other time. Each round starts a search for notes whose jobs have gone. Leaving or removing a note changes no job's record, even if it fails. Removing one only removes a file that was just taken for that note. The rest is only tested: telling a note from another file, that leaving one harms no other file, its name, words, readers and size, and that it goes when its job does.
- **Asking.** `explain` only reads files. That its reading isn't taken for use is only tested.

## What's only tested

### On a simulated disk

- **Whole runs.** Drawn runs check each round against a model: the clocks, the order of the stages, the time in each, the jobs that a shortage chooses, what `status` foretells, where every folder is, and which jobs have notes. Jobs are opened, pinned, kept, renamed, made again, split and merged, while processes, hard links, shortages and the janitor come and go.
- **Mounts.** Drawn mounts and unreadable folders check that a job gets its whole life again once one is found.
- **Keeps.** A keep is made at each file operation of a deletion, and has to save the whole job or be refused. Files are removed from kept jobs as they're moved and the records are lost.
- **Bursts.** Drawn bursts overflow the queues, with enough of them and with too few.
- **The ledger.** Umasks, and the ledger's modes and owners, are drawn. The ledger is damaged at each bit, cut at each byte and spliced. Ledgers that earlier versions wrote have to open.
- **Notes.** The power is cut at each change to the disk in a note's life.
- **The history.** It's damaged at each byte, and refused by the disk at each byte.
- **Links.** A folder is swapped for a link before each file operation of a walk or an erasure, or for a mount in an erasure. Nothing outside may be followed or changed.

### On the real kernel too

The scripts in test/ run the built program.

- **Activity.** They check that use is noticed, that pins are found, and that a job is walked again before a step.
- **Processes.** They find a process that's in a job in each way, at any depth and under odd names.
- **Retiring.** They move folders, delete without following links that stay still, rank by size, explain a choice, and print again after the output was full.
- **Keeps.** They try keeps over restarts, after `git clean`, on copies and against 100 deletions.
- **Bursts.** They run `grep` and `du` beside 20 and 300 held jobs, and overflow a queue that two jobs share.
- **Records.** They try three umasks, each changed bit of a ledger, a stop by each of three signals, and `explain` with a history that's full.
- **Notes.** They try notes under odd names, beside other files of their names, and over a kill.
- **Hard links.** Writing, reading or mapping through an outside hard link has to revive a job exactly when the kernel changes a date for it.

### What isn't tried for real

- These faults of the disk are only simulated: power cuts, a full or failing disk, a disk without attributes, and files that can't be looked up or removed.
- So are mounts, unreadable folders, jobs that can't be written, and folders that are swapped for links.
- So are running out of watches, a ledger with another owner, and processes that can't be listed.
- How often the kernel changes a date for use through a hard link is up to Linux, and isn't tested.
- What's said above of other users and of containers follows from how /proc and permissions work, and isn't tested.

src/inotify.c and src/procfs.c are C that runs inside the program, because the standard watcher doesn't report opens, and the program's limits deny it the links in /proc. The proofs assume that they behave.

## Working on it

src/main.stet has the commands, and the claims about the whole program. src/janitor.stet is the loop, and each file in src/janitor/ is one part of its work. The tests run a simulated janitor by src/scenes.tests, and the scripts run a real one by test/harness.py.

A change has to pass `stet prove --thorough`, and then `stet test --thorough --scripts`.
