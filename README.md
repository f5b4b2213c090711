# stood: what stood at the deadline

`stood` is a Linux command for a teacher who collects project folders after a deadline. Anyone can set a
file's date, so it weighs that against the times that only the system sets, and against any surveys of
the folders that you saved earlier. It gives every file one of three verdicts, with the evidence in plain
sentences, and it can sum those up as a gradebook.

| Verdict | Meaning |
|-|-|
| on time | These contents were in the group's folder by its deadline. |
| changed later | It was written, touched or added after the deadline. |
| unsettled | The times can't say. A permissions change and a backdated edit look the same, for example. |

## A first run
Build the program with `stet release -o out/stood`, and put out/ on your PATH. Then paste these lines
into a shell, in an empty folder. Choose one on an ordinary Linux disk, as your home folder usually is,
since file times settle nothing on a FAT stick or in a /tmp that's kept in memory.

```sh
# Two groups hand in their reports, and then the deadline passes.
mkdir -p class/ash class/elm
echo "All about ash trees" > class/ash/report.txt
echo "All about elm trees" > class/elm/report.txt
sleep 2
deadline=$(date -u '+%Y-%m-%d %H:%M:%SZ')
sleep 1

# You save a survey, and afterward one group edits its report.
stood class --deadline "$deadline" --save survey.json --output first-report.txt
echo "One more thing" >> class/elm/report.txt

# You write the gradebook.
stood class --deadline "$deadline" --earlier survey.json \
    --gradebook --require report.txt --output grades.csv
cat grades.csv
```

The last line prints the gradebook, with your own deadline in it:

```csv
group,deadline,standing,report.txt
ash,2027-01-08 17:00:00 UTC,on time,on time
elm,2027-01-08 17:00:00 UTC,changed later,changed later
```

To read the evidence, run `stood class --deadline "$deadline" --earlier survey.json`.

## Using it on your class
The class folder holds one folder for each group. This command prints a report on a class in which the
group elm has an extension:

    stood class --deadline "2027-01-08 17:00" --extension "elm=2027-01-11 09:00"

Here is part of such a report:

    Group ash, due 2027-01-08 17:00:00 UTC
      3 files: 1 changed later, 1 unsettled, 1 on time.
      No file has been added, removed or renamed since the deadline.

      changed later  report.txt
          It was written or touched at 2027-01-08 19:12:40 UTC, 2 hours after the deadline, and its status change time agrees.
          Its folder hasn't changed since the deadline, so it already held a file of this name.

      unsettled      src/util.c
          Its modification date is 2027-01-08 12:00:00 UTC, 5 hours before the deadline, but such a date can be set freely.
          Its status changed at 2027-01-08 19:15:02 UTC, 2 hours after the deadline.
          That fits a change of its permissions or its owner.
          An edit with the date set back would leave the same times.

      on time        src/main.c
          Nothing about it has changed since 2027-01-08 16:20:31 UTC, 39 minutes before the deadline.

**Save a survey just after the deadline, before you lock or copy anything,** since both wipe out the
times that show work was on time. The survey keeps those times and a checksum of each file, so later
reports can see through permissions changes, renames, copies and backdating:

    stood class --deadline "2027-01-08 17:00" --save friday.json
    chmod -R a-w class
    stood class --deadline "2027-01-08 17:00" --earlier friday.json

Keep surveys where no group can write. They hold no deadlines, so give the extensions on every run.
`--earlier` and `--extension` can be repeated. An extension that ends before the class's deadline is
refused.

A touch of the whole class leaves its files unsettled, even if a few groups bring in early dates
afterward. The price is that in a tiny class, groups that save together can pass for a touch.

There are three things to watch for:
- **A whole group folder that's moved in late is on time,** unless a survey after the deadline found it
  absent. Its times are those of a folder that you renamed.
- **A huge or leased file can hold up a survey,** and with it the evidence for the groups that follow.
  A file that its owner holds a lease on costs 45 seconds. A sparse one takes no space, but `--save`
  and `--earlier` read it all, at about a second a gigabyte.
- **A folder isn't opened if its path within the group's folder is over 1,024 bytes.** Like one that
  can't be read, it gets one verdict, unsettled, and the exit code is 1.

`--output FILE`, or `-o FILE`, writes the report or the gradebook to FILE in place of printing it.
`--output -` prints it. FILE is created or replaced without asking, but its folder has to exist. Unlike
with the shell's `>`, FILE holds either what it held before or the whole new result, and a refused run
leaves it alone. A FILE that's in the class folder, or that's a survey or the run's own roster, is
refused.

The exit code is 0 whatever the verdicts are. It's 1 if something couldn't be examined, 2 for bad
input, and 3 if the survey, the report or the gradebook couldn't be written. FILE is still written with
code 1, and the survey is still saved if FILE can't be written.

## A gradebook
`--gradebook` prints CSV in place of the report, with a row for each group and a column for each
`--require` pattern. A whole run starts with a roster, which is optional. Keep it outside the class
folder, and give each line as `GROUP`, or as `GROUP=TIME` for an extension:

    # Spring
    ash
    elm=2027-01-11 09:00
    fir
    oak

Save a survey just after each deadline, and then write the gradebook:

    stood class -d "2027-01-08 17:00" --roster roster.txt --save friday.json
    stood class -d "2027-01-08 17:00" --roster roster.txt --save monday.json
    stood class -d "2027-01-08 17:00" --roster roster.txt --earlier friday.json --earlier monday.json \
        --gradebook --require report.txt --require 'src/*.c' --output grades.csv

grades.csv then holds:

    group,deadline,standing,report.txt,src/*.c
    ash,2027-01-08 17:00:00 UTC,on time,on time,on time
    elm,2027-01-11 09:00:00 UTC,changed later,on time,changed later
    fir,2027-01-08 17:00:00 UTC,no folder,,
    oak,2027-01-08 17:00:00 UTC,absent,absent,on time
    yew,2027-01-08 17:00:00 UTC,not on roster,on time,on time

For the evidence, run it again without `--gradebook` and `--require`, and with another `--output` or
none. That report also names the listed groups that have no folder and the folders that aren't listed,
and only it warns of a survey that was of another folder.

**Without a survey, a late removal can go unnoticed.** A group that removes src/b.c after the deadline
still stands on time if src/a.c was.

A pattern is a path within a group's folder, where `*` stands for any run of characters within one
name. Case matters. If it matches a folder, it matches the files below it. A name that begins with a dot
is matched only by a part that does too, so `*` leaves out .git and src/.DS_Store.

A pattern's cell is the first that applies:

| Cell | Meaning |
|-|-|
| changed later | A matching file has that verdict, even if it's been renamed out since, or hasn't been found or has been replaced. |
| unsettled | A matching file has that verdict, has been renamed out or may have gone, or a match could lie behind a link or in something that couldn't be examined. |
| on time | Some file matches. |
| absent | The deadline hasn't passed, or the times or a survey show that no match stood at it. |
| unsettled | Nothing matches now, but something may have at the deadline. |

A file that a survey after the deadline saw under a matching name still counts once it's been renamed out
of the pattern. It counts as changed later if that's its verdict, and otherwise as unsettled. A file that
has left a name doesn't count under it in just two cases:
- The first survey after the deadline shows that the name was absent, as for a scratch file.
- The name holds the same contents that a survey saw under it, in whatever file. That has to be the
  survey that saw this file there, or an earlier one from after the deadline.

The standing is the first that applies: `no folder`, `not on roster`, `not due`, and then any cell's
`absent`, `changed later`, `unsettled` or `on time`. Rows are in the byte order of their names. Files
in no group's folder have no row, and standard error counts them. A field that begins with `=`, `+`,
`-`, `@` or an apostrophe gets an apostrophe before it, so that no spreadsheet runs it.

## What it takes for granted
The clocks are right, and no group has root. The kernel stamps times up to a few milliseconds early,
and may not stamp a write through a memory mapping that was already open. Only a survey from
between the deadline and that write catches it. NOTES.md has the finer rules.

## Known limits
A group can be marked down wrongly:
- A survey of another assignment can make the whole gradebook changed later, with no warning.
- A hidden folder such as .git is a group, so a touch of `class/*` that spares it gets the others accused.
- A misspelled name on a roster isn't refused, so its group loses any extension on that line.
- Decomposed accents, as a Mac may write them, don't match composed ones.
- A renamed link is called missing in a copy of the class, which is an exception to NOTES.md's rule 8. A
  restore from a backup can get links called replaced, and `touch -h` of the class can accuse the links
  that it reaches last.
- A touch of the class gets groups accused if it began in a group whose extension ended before the touch
  had left it. So can a slow one, if a group then removes the files that it spent over 10 seconds on.
- A first survey that couldn't read all of a group shows no name to be absent, so a scratch file can make
  that group changed later.

Late work can pass:
- A required name that's first used after the deadline can be on time, as after `mv draft.txt report.txt`.
- With no survey from after the deadline, contents that one saw before it can come back late and be on
  time. That goes for an old draft, and for any empty file if another has gone.
- A late removal that comes before the first survey after the deadline goes unnoticed in the gradebook,
  even if an older survey saw the file.
- A group that makes its folder late, or swaps it for a copy, is only unsettled for what it writes in the
  next hour. A link that takes a file's name is only unsettled too, and the summary can say that no file
  is missing.

And these change no verdict:
- `--output` replaces a survey that's been cut short.
- The evidence for a plain copy can say that it kept its date.
- The shell's `<(…)` and `>(…)` fail with "access is denied", and so does an `--output` that's a link to
  /dev/stdout. /dev/stdin and /dev/stdout themselves work.

## What's proved, and what's tested
A rule that's proved holds for every class, whatever its files and times are. One that's only tested has
held in the cases that were tried.

It's proved that every file that the program finds gets exactly one verdict, against its own group's
deadline. An early date alone never makes a file on time, and a change of permissions alone never makes
a file with an early date changed later. Every group gets exactly one row in the gradebook, and stands on
time only if each pattern that you require matches some file, and all the files that match are on time.

It's only tested that the program reads your folders correctly, that their times reflect what really
happened, and that it notices files that have gone or been renamed. The wording of the report and the
layout of the gradebook are only tested too. If you're here to mark work, you can stop at this point.

### The details
The proofs are about the verdicts and the gradebook's rows, given what this run's survey and the earlier
ones hold. The exact terms are in src/fairness.stet, src/harms.stet, src/touches.stet and
src/grading.stet. In this section:
- *Early* means by the group's deadline, and *late* means after it. A file's *date* is its modification
  time, and to *accuse* a file is to call it changed later.
- A file is *undisturbed* if it's a regular file with an early status change, and no folder above it can
  have been moved late. The group's own folder doesn't count. The file has to be on that folder's file
  system, which has to be a trusted one.

**The rules on contents apply only to a regular file that both surveys could read.** A file that's now a
link, or can't be read, is judged by its own times alone. So it can be unsettled even though a survey
shows that it changed.

Proved of every verdict:
- Each file that was found, or couldn't be examined, gets exactly one verdict. It's judged against its
  own group's deadline, which is never before the class's.
- Earlier evidence comes only from the surveys that were given, and from the group's own folder in them.
  That folder is found by its inode, or else by its name.

Proved of "on time":
- A file is on time only if a survey saw it or its contents by the deadline, or saw them undisturbed.
  Being undisturbed doesn't count once a survey after the deadline has missed the group's folder. So an
  early date alone is never enough.
- A file with a late status change isn't on time if the first survey after the deadline saw other
  contents under its name.
- A survey from before the deadline doesn't clear a file if a later one saw other contents under its name.
- A file is on time if the first survey after the deadline saw it undisturbed, with the same path and
  contents.
- In a run after the deadline with no earlier survey, a file is on time exactly when it's undisturbed.

Proved of who isn't accused:
- A file is accused only if it or its contents were seen with a late date, or if a survey after the
  deadline saw other contents under its name, or read the whole group and didn't find it. So a
  permissions change never accuses a file with an early date. It can accuse one that was dated ahead.
- A file with an early date isn't accused if every survey of its group saw that very file, under any name,
  with the same contents and an early date.
- A survey doesn't accuse a file if it saw its contents with an early date, at a path that they've since
  left. It still may if it saw this very file with other contents, or these contents under this name
  with a late date.
- With no earlier survey, a late touch of the class accuses no regular file in a group whose files all
  still have the touch's dates. That's proved if such groups are at least two, and most of those that
  were due when it began. The touch may take any time, but its dates have to show no pause of over 10
  seconds, counting those in groups that weren't due. The other due groups may have any dates, but each of
  their regular files, or a folder above it, must have changed status since the touch began.

Proved of who is accused:
- A file is accused if no survey that was saved after the deadline has its contents in the group, and one
  of them read other contents under its name, or read the whole group and found no such name.
- A file with the times of a late write, on a trusted file system, is accused if no earlier survey saw
  its contents in the group.
- So is one that the first survey after the deadline saw with those times, under every name that it
  had, unless a survey before that saw its contents.
- Those two rules have only two excuses. One is a date in the hour after the group's folder was created
  late. The other is a change across the class, as NOTES.md defines it, where a file that has a later
  date counts as reached. An earlier survey is weighed against today's deadlines, even for groups that
  have been renamed.
- If the first survey after the deadline saw other contents under a file's name, the evidence cites a
  survey that shows a change. If it says that the file came from another name, that survey saw its
  contents there.

Proved of the gradebook:
- Every group that's listed or found has exactly one row, with its own deadline. There are no other rows.
- Cells and standings follow the rules above, given the verdicts and the lists of what has gone, been
  replaced or been renamed. Those lists are only tested, with both cases of a file that doesn't count, and
  they can make a cell changed later even if every matching file is on time. Which paths a pattern matches
  is only tested too.
- A group stands on time only if every pattern matches a file, and every matching file is on time.
- After the deadline, a pattern is absent only if a survey, this one or an earlier one, shows every name
  that the group had at the deadline. No such survey has a match, or a link that could hide one.

Proved of a survey: it holds no folder whose path within its group's is over 1,024 bytes,
except as one that couldn't be examined.

Proved of the files that a run writes:
- A run that's refused, with exit code 2, writes no file.
- A file is written only after a check has found it to be outside the class folder. It's replaced only
  after checks have also found it to be neither a survey, the roster nor a hard link to a hand-in. That
  the checks recognize those is only tested. They follow links first, so a link that leads out of the
  class folder passes, and `--output` replaces what it leads to.
- A survey is saved only under a name that was free. Files are written only by library calls that save
  a regular file whole or not at all.

Otherwise the proofs stop at the surveys on one side, and at the verdicts and the rows on the other. They
take the list of trusted file systems as given. These are only tested:
- Reading the folders and the deadlines, telling which file system a file is on, and refusing a survey
  of a folder above or below the class's. A simulation fails the disk during a survey, and checks
  that no file is lost or later accused. Other tests overwrite a file and swap a folder during one.
- Reading the roster and the patterns, and the gradebook's order and its CSV. Matching a pattern is
  compared with a slow model.
- That the output file gets what would have been printed. A simulation kills the run, cuts the power and
  fails the disk at each step of writing it, and checks that it's whole or as it was. Other tests run two
  commands that write one file at the same time.
- That the kernel stamps each kind of write. test/writes.py tries them, but only on the file systems
  that are at hand.
- That a renamed file is cleared, that a survey from before the deadline clears one, and that a
  change across the class is recognized in the other cases, or excuses loose files.
- The groups' summaries, the lists of what has gone or been replaced, and all of the report's wording
  and layout. So it's only tested that a renamed file is never called missing.
- That a cell is on time only if every matching file that the first survey after the deadline read still
  has its contents under a matching name, and that work which is just as that survey showed it on time
  isn't changed later. Tests play drawn edits, renames, links and removals between surveys.
- That a deep hand-in doesn't keep the other groups from being surveyed.
- The link between the times and what really happened. test/histories.py plays random edits,
  backdating, copies, renames and moves on a real disk, with extensions, renamed and late group
  folders, and a chmod, a touch and a copy of the class. It checks the verdicts against what was done,
  and that a pattern that a file really matched at the deadline is never called absent.

A saved survey's structure is checked each time that it's read. Nothing checks that it's genuine.
