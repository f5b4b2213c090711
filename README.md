# stood: what stood at the deadline

A Linux command that surveys a class's hand-in folders. It gives every file one verdict, with the
evidence in plain sentences:

| Verdict | Meaning |
|-|-|
| on time | These contents were in the group's folder by its deadline. |
| changed later | It was written, touched or added after the deadline. |
| unsettled | The times can't say. A permissions change and a backdated edit look the same, for example. |

## Using it
Build it with `stet release -o out/stood`, and put out/ on your PATH. The class folder holds one
folder for each group.

    stood class --deadline "2027-01-08 17:00" --extension "elm=2027-01-11 09:00"

Part of a report:

    Group ash, due 2027-01-08 17:00:00 UTC
      3 files: 1 changed later, 1 unsettled, 1 on time.
      No file has been added, removed or renamed since the deadline.

      changed later  report.txt
          It was written or touched at 2027-01-08 19:12:40 UTC, 2 hours after the deadline, and its status change time agrees.
          Its folder hasn't changed since the deadline, so it already held a file of this name.

      unsettled      src/util.c
          Its modification date is 2027-01-08 12:00:00 UTC, 5 hours before the deadline, but such a date can be set freely.
          Its status changed at 2027-01-08 19:15:02 UTC, 2 hours after the deadline.
          That fits a change of its permissions or its owner.
          An edit with the date set back would leave the same times.

      on time        src/main.c
          Nothing about it has changed since 2027-01-08 16:20:31 UTC, 39 minutes before the deadline.

**Save a survey just after the deadline, before you lock or copy anything,** since both wipe out the
times that show work was on time. The survey keeps those times and a checksum of each file, so later
reports can see through permissions changes, renames, copies and backdating:

    stood class --deadline "2027-01-08 17:00" --save friday.json
    chmod -R a-w class
    stood class --deadline "2027-01-08 17:00" --earlier friday.json

Keep surveys where no group can write. They hold no deadlines, so give the extensions on every run.
`--earlier` and `--extension` can be repeated.

The exit code is 0 whatever the verdicts are. It's 1 if something couldn't be examined, 2 for bad
input, and 3 if the survey or the report couldn't be written.

## What it takes for granted
The clocks are right, and no group has root. The kernel stamps times up to a few milliseconds early,
and may not stamp a write through a memory mapping that was already open. Only a saved survey
catches that. NOTES.md has the finer rules and the open questions.

## What's proved, and what's tested
Proved, for whatever the surveys hold:
- A file is never called changed later without a late modification date, or a survey after the
  deadline that saw other contents or didn't find it. So a late status change alone never does it.
- A file is never called on time unless these contents were seen with a status change no later than
  the deadline, or seen by the deadline. So an early date alone never does it.
- Both hold against the deadline of the file's own group.
- Each file that was found, and each that couldn't be examined, gets exactly one verdict.
- With no earlier survey, a regular file that's seen after the deadline is on time exactly when its
  status change is no later than that, it's on the group's own file system, which is a trusted one,
  and no folder between it and the group's can have been moved since.

The compiler checks that the only file that's written is a survey, under a name that was free.

Only tested: reading the folders and the deadlines, telling which file system a file is on, finding
a group or a file in an earlier survey, recognizing changes across the class, and all of the
report's wording and layout. So is the link between the times and what really happened:
test/histories.py plays random edits, backdating, renames and moves on a real disk, and checks every
verdict against them. A saved survey's structure is checked each time that it's read.
