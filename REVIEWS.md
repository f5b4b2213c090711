# Reviews

## 2027-01-09, at 9cce4fc
Tried on the built program, on ext4:
- `--output` aimed at links, hard links, pipes, devices, folders, surveys and the class folder.
- Rosters and surveys that were piped in, cut short, given twice or of another class.
- Odd deadlines, time zones, patterns and names, including ones that aren't UTF-8.
- Renames, swaps, links, copies, touches and permissions changes, between and after surveys.
- 290,000 files in 5,001 groups, with two surveys. No run took over 15 seconds or 1 GB.

Other file systems and mounts weren't tried. No late work was called on time, but for the gaps below.

### Bugs
Each starts from a group ash whose report.txt and src/a.c were on time. f.json is a survey that was
saved just after the deadline, and the last run is
`stood class -d DEADLINE --earlier f.json --gradebook --require report.txt --require 'src/*.c'`.

**1. The gradebook says "changed later" of work whose contents never changed.**
- Input: before the deadline, `cp report.txt final.txt`. After the survey, `mv final.txt report.txt`.
- Right answer: on time. report.txt has held the same bytes throughout, and the survey shows it. Rule 1
  says that a late status change alone is never called a late edit. With `cp` in place of `mv`, the
  group does stand on time. README.md's "has been replaced" can be read to allow this, but no teacher
  would want it.
- What it did: the cell and the standing are `changed later`, with code 0. The report calls every file on
  time, and says of report.txt both that "it has been replaced" and that its status change "left the
  work as it was".
- The same happens if the group puts back an identical backup of src, by `rm -r src; mv backup src`. It
  also happens when the group does nothing: if src/a.c and src/b.c are identical, and the teacher saves
  space with `hardlink class`, then `src/*.c` is `changed later`.

**2. Putting a link in a file's place hides a change that a survey proves.**
- Input: after the survey,
  `echo late > .late; ln -sf .late report.txt; touch -h -d 2020-01-01 report.txt`.
- Right answer: changed later, citing the survey. It saw a regular file there after the deadline, so the
  link came later, and the on-time contents have gone. README.md said that the evidence cites a survey
  that saw other contents under a file's name.
- What it did: report.txt, its cell and the standing are `unsettled`, with code 0. The evidence says that
  the times fit "a rename or a move". It mentions neither the survey nor that report.txt is now a link,
  and the summary says that "none is missing".
- It also undoes a late write that the survey had caught. If report.txt was edited between the deadline
  and the survey, `mv report.txt .r; ln -s .r report.txt; touch -h -d 2020-01-01 report.txt` takes the
  group from `changed later` to `unsettled`. A backdated link under a name that the survey shows to
  have been free is unsettled too.

**3. A link that was only renamed is called missing in a copy of the class.**
- Input: before the deadline, `ln -s a.c src/b.c`. After the survey, `mv src/b.c src/c.c`. The teacher
  then runs `cp -a class copy`, and surveys the copy with f.json.
- Right answer: `src/*.c` is unsettled, as it is in the original. Rule 8 says that a file that was only
  renamed is never called missing.
- What it did: the report says that src/b.c "hasn't been found now", and the cell and the standing are
  `changed later`.

### For the owner to decide
Each was seen, and most are as README.md or NOTES.md describes. None gives a warning unless it says so.

Data can be lost:
- **`-o` follows a link that leads out of the class folder.** If a group makes feedback.txt a link to one
  of the teacher's files, `-o class/ash/feedback.txt` replaces that file, with code 0. If class/ash is
  itself a link, `-o class/ash/report.txt` replaces the group's work. Should any path through the class
  folder be refused?
- **`--roster roster.txt -o roster.txt` replaces the roster,** and with it the extensions. The next run
  takes the CSV's lines for names of groups.

A group can be wrongly accused:
- **A survey of another assignment, taken after this deadline, makes on-time work `changed later`.** The
  report warns of another folder, but the gradebook doesn't. If the other folder had the same path,
  there's no warning in either.
- **A file that came on time, dated ahead by a fast clock,** becomes `changed later` at the teacher's
  `chmod -R`, unless there's a survey from before that.
- **In a class of two that the teacher has touched,** one group can get the other accused by backdating
  one of its own files.

Late work can stand on time:
- **A whole group folder that's moved in late,** with no survey. The report mentions the folder's late
  status, but the gradebook shows nothing.
- **A required name that's first used after the deadline.** After `mv draft.txt report.txt`, the pattern
  report.txt is on time, though the survey shows that nothing matched it at the deadline.
- **A late removal of src/b.c,** if it comes before the first survey after the deadline. That holds even
  if a survey from before the deadline saw the file.
- **A late return to a draft that a survey saw before the deadline,** with no survey after it.
- **A late write through a memory mapping that was already open.**

A late edit that a survey would expose can be made unsettled:
- **By `mv ash .old; cp -r .old ash`,** and editing the copy within the hour.
- **By backdating the file and making it unreadable.** This one is named on standard error, with code 1.

A run can be held up or refused:
- **One group can delay the survey of the rest.** A leased file cost 45 seconds, even without `--save`,
  and a sparse one of 8 GB cost 19.
- **The shell's `<(…)` and `>(…)` fail with "access is denied",** for `--earlier`, `--roster` and `-o`. So
  does `-o` with a link to /dev/stdout. /dev/stdin, /dev/stdout and a named pipe for `-o` work.

## 2027-01-09, at a69968f
The code is as it was in the review above, so its findings stand and aren't repeated. Tried on the built
program, on ext4:
- Slow touches of the class, with extensions, links and later removals. Copies, restores, and a copy to
  tmpfs.
- A file swapped with a link, a pipe or a folder during a run, or moved back and forth. No run hung or
  called late work on time, and no moved file was called missing.
- Folders nested up to 21,000 deep, 200,000 files in one group, and 100 surveys in one run.
- Rosters with a byte-order mark, other line ends and stray spaces. More forms of deadline and of TZ.
- Paths with `..` and links, `--save` through a dangling link, and names of 255 bytes. `-o` keeps a file's
  permissions.
- test/histories.py with four other seeds, which all passed.

Mounts and other file systems still weren't tried.

### Bugs
Each starts from groups whose report.txt, src/a.c and src/b.c were on time. The gradebook is
`stood class -d DEADLINE --gradebook --require report.txt --require 'src/*.c'`, and f.json is a survey that
was saved just after the deadline. Only the teacher acts after the deadline.

**1. One group's extension gets the other groups accused of the teacher's touch.**
- Input: groups ash, elm, fir, oak and yew, where fir also has 30,000 files in node_modules. After the
  deadline, `find class/* -type f -exec touch {} \;`. That took 19 seconds, and never paused for more than
  0.02. Then the gradebook, with no survey, and with `-e` giving fir a deadline that's still to come.
- Right answer: ash, elm, oak and yew are unsettled, as they are without `-e`. The touch meets NOTES.md's
  rule for a change across the class: it had no pause of over 10 seconds, and reached every file of every
  group. README.md says that such a touch leaves its files unsettled.
- What it did: all four stand `changed later`, in every cell, with code 0. The report says that each file
  "was written or touched" late, and doesn't mention the rest of the class. With 15,000 files in fir,
  which took 9 seconds, the answer was right.

**2. One small hand-in can use up the memory, so that no group's survey is saved.**
- Input: before the deadline, in ash's folder,
  `python3 -c "import os; [(os.mkdir('d'*255), os.chdir('d'*255)) for _ in range(3000)]"`. That's 3,000
  nested empty folders, and 12 MB on disk. Then `stood class -d DEADLINE --save f.json`.
- Right answer: a survey of the class, in modest memory, even if part of ash is called unexamined. Groups
  choose what they hand in, and this survey can't wait. README.md warns only of a delay.
- What it did: with 4 GB allowed, by `ulimit -d 4000000`, it stopped with "The program ran out of memory"
  and code 102. It printed no report, saved no survey and didn't name the group. With no cap, even a plain
  report took 7.5 GB. Twice the depth takes four times the memory: 0.8 GB at 1,000 folders and 3.4 GB at
  2,000, where the saved survey was 489 MB. I didn't go deeper, but 6,000 would need about 30 GB. A low
  `ulimit -n` cuts the walk short, with code 1. Here it was 20,000.

**3. A touch of the whole class accuses the links that it reaches last.**
- Input: groups ash, elm and fir, where fir has six links, src/z1.c to src/z6.c, that lead to a.c. After
  f.json, `find class | sort | xargs -n1 touch -h`. Then the gradebook, with `--earlier f.json`.
- Right answer: the links are unsettled, as they were before the touch, and as a link is when the same
  command reaches it between two files. NOTES.md excuses a touch that was across the class.
- What it did: the links, fir's `src/*.c` and its standing are `changed later`, with code 0, in five runs of
  five. With one link it happened in one run of ten.

**4. After the class is restored from a backup, links are reported as replaced.**
- Input: ash has 300 links, src/l0.c to src/l299.c, that one script made. After f.json,
  `cp -a class backup; rm -r class; sleep 7; cp -a backup class`. Then the gradebook, with
  `--earlier f.json`. It depends on which inodes the disk hands out again: it happened in one run of three,
  and in no run with six links or fewer.
- Right answer: `src/*.c` is unsettled, as it was before the restore. Every link has the same name, target
  and date. NOTES.md says that a link is known by its inode and its date, but no teacher would want this.
- What it did: the cell and the standing are `changed later`, with code 0, though no file has that verdict.
  The report tells of renames that never happened: src/l10.c "has been replaced, and is now" src/l18.c.

**5. The evidence says that a plain copy kept its date.** No verdict is affected.
- Input: report.txt is dated the day before. After f.json, `cp -r class copy`, and the report on the copy,
  with `--earlier f.json`.
- Right answer: a sentence that fits the times. The copy is dated today, and the survey has the old date.
- What it did: "This file was created at …, which fits a copy that kept the original's date."

### For the owner to decide
Each was seen, with code 0, and most follow from rules in README.md or NOTES.md.

A group can be wrongly accused:
- **A file that was added late and removed again makes its cell `changed later`,** if a second survey saw
  it, as monday.json would in README.md's whole run. That holds though the first survey shows that it
  wasn't there at the deadline, and every file is on time. An edit that's undone doesn't count. Should this?
- **After a slow touch of the class, one group's clearing up accuses others.** In bug 1's class, with no
  extension, `rm -r class/fir/node_modules` takes oak and yew from unsettled to `changed later`.
- **A hidden folder in the class folder, such as .git, is a group.** It gets a row. A touch of `class/*`
  spares it, so every real group is `changed later`.
- **A misspelled extension on a roster isn't refused,** as it is with `-e`. With the lines `elm` and
  `Elm=TIME`, elm is judged against the class's deadline. The only sign is a row for Elm, with no folder.
- **A name with decomposed accents, as a Mac may write it, is `absent`** for the pattern résumé.pdf, which
  looks the same.

Late work can stand on time, or be unsettled:
- **A group can clear a late edit from the gradebook by moving the file out of the pattern.** If a survey
  caught a late write to src/b.c, `mv src/b.c .b` takes the group from `changed later` to `on time`. A file
  that was on time can be withdrawn in the same way, even after a survey.
- **An empty report.txt that's created late is on time,** if a survey from before the deadline saw an
  unrelated empty file that has since gone. Without that survey it's `changed later`.
- **A group that starts after the deadline is only unsettled,** if it makes its own folder and writes its
  files within the hour. That holds even if a survey after the deadline found no folder, and the files'
  evidence doesn't mention that survey.
