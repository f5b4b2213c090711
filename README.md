# stood: what stood at the deadline

A Linux command that surveys a class's hand-in folders. It gives every file one verdict, with the
evidence in plain sentences:

| Verdict | Meaning |
|-|-|
| on time | These contents were in the group's folder by its deadline. |
| changed later | It was written, touched or added after the deadline. |
| unsettled | The times can't say. A permissions change and a backdated edit look the same, for example. |

## Using it
Build it with `stet release -o out/stood`, and put out/ on your PATH. The class folder holds one
folder for each group.

    stood class --deadline "2027-01-08 17:00" --extension "elm=2027-01-11 09:00"

Part of a report:

    Group ash, due 2027-01-08 17:00:00 UTC
      3 files: 1 changed later, 1 unsettled, 1 on time.
      No file has been added, removed or renamed since the deadline.

      changed later  report.txt
          It was written or touched at 2027-01-08 19:12:40 UTC, 2 hours after the deadline, and its status change time agrees.
          Its folder hasn't changed since the deadline, so it already held a file of this name.

      unsettled      src/util.c
          Its modification date is 2027-01-08 12:00:00 UTC, 5 hours before the deadline, but such a date can be set freely.
          Its status changed at 2027-01-08 19:15:02 UTC, 2 hours after the deadline.
          That fits a change of its permissions or its owner.
          An edit with the date set back would leave the same times.

      on time        src/main.c
          Nothing about it has changed since 2027-01-08 16:20:31 UTC, 39 minutes before the deadline.

**Save a survey just after the deadline, before you lock or copy anything,** since both wipe out the
times that show work was on time. The survey keeps those times and a checksum of each file, so later
reports can see through permissions changes, renames, copies and backdating:

    stood class --deadline "2027-01-08 17:00" --save friday.json
    chmod -R a-w class
    stood class --deadline "2027-01-08 17:00" --earlier friday.json

Keep surveys where no group can write. They hold no deadlines, so give the extensions on every run.
`--earlier` and `--extension` can be repeated. An extension that ends before the class's deadline is
refused.

A touch of the whole class leaves its files unsettled, even if a few groups bring in early dates
afterward. The price is that in a tiny class, groups that save together can pass for a touch.

Two things to watch for:
- **A whole group folder that's moved in late is on time,** unless a survey after the deadline found it
  absent. Its times are those of a folder that you renamed.
- **A huge or leased file can hold up a survey,** and with it the evidence for the groups that follow.
  A file that its owner holds a lease on costs 45 seconds. A sparse one takes no space, but `--save`
  and `--earlier` read it all, at about a second a gigabyte.

`--output FILE`, or `-o FILE`, writes the report or the gradebook to FILE in place of printing it.
`--output -` prints it. FILE is created or replaced without asking, but its folder has to exist. Unlike
with the shell's `>`, FILE holds either what it held before or the whole new result, and a refused run
leaves it alone. A FILE that's in the class folder, or that's a survey, is refused.

The exit code is 0 whatever the verdicts are. It's 1 if something couldn't be examined, 2 for bad
input, and 3 if the survey, the report or the gradebook couldn't be written. FILE is still written with
code 1, and the survey is still saved if FILE can't be written.

## A gradebook
`--gradebook` prints CSV in place of the report, with a row for each group and a column for each
`--require` pattern. A whole run starts with a roster, which is optional. Keep it outside the class
folder, and give each line as `GROUP`, or as `GROUP=TIME` for an extension:

    # Spring
    ash
    elm=2027-01-11 09:00
    fir
    oak

Save a survey just after each deadline, and then write the gradebook:

    stood class -d "2027-01-08 17:00" --roster roster.txt --save friday.json
    stood class -d "2027-01-08 17:00" --roster roster.txt --save monday.json
    stood class -d "2027-01-08 17:00" --roster roster.txt --earlier friday.json --earlier monday.json \
        --gradebook --require report.txt --require 'src/*.c' --output grades.csv

grades.csv then holds:

    group,deadline,standing,report.txt,src/*.c
    ash,2027-01-08 17:00:00 UTC,on time,on time,on time
    elm,2027-01-11 09:00:00 UTC,changed later,on time,changed later
    fir,2027-01-08 17:00:00 UTC,no folder,,
    oak,2027-01-08 17:00:00 UTC,absent,absent,on time
    yew,2027-01-08 17:00:00 UTC,not on roster,on time,on time

For the evidence, run it again without `--gradebook` and `--require`, and with another `--output` or
none. That report also names the listed groups that have no folder and the folders that aren't listed,
and only it warns of a survey that was of another folder.

**Without a survey, a late removal can go unnoticed.** A group that removes src/b.c after the deadline
still stands on time if src/a.c was.

A pattern is a path within a group's folder, where `*` stands for any run of characters within one
name. Case matters. If it matches a folder, it matches the files below it. A name that begins with a dot
is matched only by a part that does too, so `*` leaves out .git and src/.DS_Store.

A pattern's cell is the first that applies:

| Cell | Meaning |
|-|-|
| changed later | A matching file has that verdict, hasn't been found or has been replaced. |
| unsettled | A matching file has that verdict or may have gone, or a match could lie behind a link or in something that couldn't be examined. |
| on time | Some file matches. |
| absent | The deadline hasn't passed, or the times or a survey show that no match stood at it. |
| unsettled | Nothing matches now, but something may have at the deadline. |

The standing is the first that applies: `no folder`, `not on roster`, `not due`, and then any cell's
`absent`, `changed later`, `unsettled` or `on time`. Rows are in the byte order of their names. Files
in no group's folder have no row, and standard error counts them. A field that begins with `=`, `+`,
`-`, `@` or an apostrophe gets an apostrophe before it, so that no spreadsheet runs it.

## What it takes for granted
The clocks are right, and no group has root. The kernel stamps times up to a few milliseconds early,
and may not stamp a write through a memory mapping that was already open. Only a survey from
between the deadline and that write catches it. NOTES.md has the finer rules and the open questions.

## What's proved, and what's tested
The proofs are about the verdicts and the gradebook's rows for whatever the surveys hold, this run's
and the earlier ones. src/fairness.stet, src/harms.stet and src/grading.stet have the exact terms. Here
a file is *undisturbed* if it's a regular one, its status change is no later than the deadline, it's on
the group's own file system, which is a trusted one, and no folder between it and the group's can have
been moved since.

Proved:
- Each file that was found, and each that couldn't be examined, gets exactly one verdict, against
  the deadline of its own group, which is never before the class's.
- Earlier evidence comes from a survey that was given, and from the folder there that is the group's
  by inode, or else by name.
- A file is on time only if it or its contents were seen by the deadline, or were seen undisturbed
  before any survey after the deadline had missed the group's folder. So an early date alone never
  does it.
- A file with a late status change isn't on time if the first survey after the deadline saw other
  contents under its name. Nor does a survey from before the deadline clear a file if any later one
  saw other contents there.
- If the first survey after the deadline saw other contents under a file's name, the evidence cites a
  survey that shows a change. Where it's of a replacement, that survey saw other contents under this
  name, and the present ones under the name that's given.
- A file is changed later only if it or its contents were seen with a late date, or a survey after
  the deadline saw other contents under its name, or read the whole group and didn't find it. So a
  permissions change never accuses a file with an early date. It can accuse one that was dated ahead.
- A file with an early date isn't accused if every survey of its group has that very file, by its
  inode, with the same contents and an early date, under whatever name.
- If a survey has a file's contents with an early date, at a path that they've since left, it doesn't
  accuse the file. The exceptions are that it saw this very file with other contents, or saw these
  contents under this name with a late date.
- A file has to be on time if the first survey after the deadline saw it undisturbed, with the same
  path and contents. With no earlier survey, a file that's seen after the deadline is on time exactly
  when it's undisturbed.
- A file has to be changed later if a survey after the deadline could compare its path, and none
  after the deadline saw its contents in the group.
- So does a file with the times of a late write, on a trusted file system, if no earlier survey saw
  its contents in the group. The same goes if the first survey after the deadline saw it with those
  times, under every name that it had, and none before that saw its contents. The only excuses are
  the hour after the group's folder was created late, and a change across the class as NOTES.md
  defines it. In an earlier survey that's measured against today's deadlines, even for groups that
  have been renamed.
- With no earlier survey, no regular file is accused in a group whose files all have the dates of a
  touch, whatever dates the other groups have. That's proved if two groups and most of the class have
  such dates, within 10 seconds of the first, and every regular file in a group's folder, or a folder
  above it, has changed status since then.
- Every group that's listed or found has exactly one row in the gradebook, with its own deadline, and
  nothing else has any. Its cells and its standing follow the rules above, given the report's verdicts
  and its list of what has gone or been replaced. Which paths a pattern matches is only tested.
- A group stands on time only if every pattern matches a file, and every matching file is on time.
- Once the deadline has passed, a pattern is absent only if this survey or an earlier one saw all of the
  group after the deadline, with trusted times that show no name to have changed since. No survey that
  did so has a match, or a link that could hide one.
- A file is written only after a check has found its path to be outside the class folder. One is
  replaced only after checks have also found it to be neither a survey nor a hard link to a hand-in.
  That those checks recognize them is only tested. The compiler checks that files are written only by
  the library's calls that save all or nothing, and that a survey is saved under a name that was free.
- A run that's refused, with exit code 2, writes no file.

The proofs stop at the surveys on one side, and at the verdicts and the rows on the other. They take
the list of trusted file systems as given. These are only tested:
- Reading the folders and the deadlines, telling which file system a file is on, and refusing a survey
  of a folder above or below the class's. A simulation fails the disk during a survey, and checks
  that no file is lost or later accused. Other tests overwrite a file and swap a folder during one.
- Reading the roster and the patterns, and the gradebook's order and its CSV. Matching a pattern is
  compared with a slow model.
- That the output file gets what would have been printed. A simulation kills the run, cuts the power and
  fails the disk at each step of writing it, and checks that it's whole or as it was. Other tests run two
  commands that write one file at the same time.
- That the kernel stamps each kind of write. test/writes.py tries them, but only on the file systems
  that are at hand.
- That a renamed file is cleared, that a survey from before the deadline clears one, and that a
  change across the class is recognized in the other cases, or excuses loose files.
- The groups' summaries, the lists of what has gone or been replaced, and all of the report's wording
  and layout. So it's only tested that a renamed file is never called missing.
- The link between the times and what really happened. test/histories.py plays random edits,
  backdating, copies, renames and moves on a real disk, with extensions, renamed and late group
  folders, and a chmod, a touch and a copy of the class. It checks the verdicts against what was done,
  and that a pattern that a file really matched at the deadline is never called absent.

A saved survey's structure is checked each time that it's read. Nothing checks that it's genuine.
