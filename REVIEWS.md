# Reviews

## 2027-01-09, at 9cce4fc
Tried on the built program, on ext4:
- `--output` aimed at links, hard links, pipes, devices, folders, surveys and the class folder.
- Rosters and surveys that were piped in, cut short, given twice or of another class.
- Odd deadlines, time zones, patterns and names, including ones that aren't UTF-8.
- Renames, swaps, links, copies, touches and permissions changes, between and after surveys.
- 290,000 files in 5,001 groups, with two surveys. No run took over 15 seconds or 1 GB.

Other file systems and mounts weren't tried. No late work was called on time, but for the gaps below.

### Bugs
Each starts from a group ash whose report.txt and src/a.c were on time. f.json is a survey that was
saved just after the deadline, and the last run is
`stood class -d DEADLINE --earlier f.json --gradebook --require report.txt --require 'src/*.c'`.

**1. The gradebook says "changed later" of work whose contents never changed.**
- Input: before the deadline, `cp report.txt final.txt`. After the survey, `mv final.txt report.txt`.
- Right answer: on time. report.txt has held the same bytes throughout, and the survey shows it. Rule 1
  says that a late status change alone is never called a late edit. With `cp` in place of `mv`, the
  group does stand on time. README.md's "has been replaced" can be read to allow this, but no teacher
  would want it.
- What it did: the cell and the standing are `changed later`, with code 0. The report calls every file on
  time, and says of report.txt both that "it has been replaced" and that its status change "left the
  work as it was".
- The same happens if the group puts back an identical backup of src, by `rm -r src; mv backup src`. It
  also happens when the group does nothing: if src/a.c and src/b.c are identical, and the teacher saves
  space with `hardlink class`, then `src/*.c` is `changed later`.

**2. Putting a link in a file's place hides a change that a survey proves.**
- Input: after the survey,
  `echo late > .late; ln -sf .late report.txt; touch -h -d 2020-01-01 report.txt`.
- Right answer: changed later, citing the survey. It saw a regular file there after the deadline, so the
  link came later, and the on-time contents have gone. README.md said that the evidence cites a survey
  that saw other contents under a file's name.
- What it did: report.txt, its cell and the standing are `unsettled`, with code 0. The evidence says that
  the times fit "a rename or a move". It mentions neither the survey nor that report.txt is now a link,
  and the summary says that "none is missing".
- It also undoes a late write that the survey had caught. If report.txt was edited between the deadline
  and the survey, `mv report.txt .r; ln -s .r report.txt; touch -h -d 2020-01-01 report.txt` takes the
  group from `changed later` to `unsettled`. A backdated link under a name that the survey shows to
  have been free is unsettled too.

**3. A link that was only renamed is called missing in a copy of the class.**
- Input: before the deadline, `ln -s a.c src/b.c`. After the survey, `mv src/b.c src/c.c`. The teacher
  then runs `cp -a class copy`, and surveys the copy with f.json.
- Right answer: `src/*.c` is unsettled, as it is in the original. Rule 8 says that a file that was only
  renamed is never called missing.
- What it did: the report says that src/b.c "hasn't been found now", and the cell and the standing are
  `changed later`.

### For the owner to decide
Each was seen, and most are as README.md or NOTES.md describes. None gives a warning unless it says so.

Data can be lost:
- **`-o` follows a link that leads out of the class folder.** If a group makes feedback.txt a link to one
  of the teacher's files, `-o class/ash/feedback.txt` replaces that file, with code 0. If class/ash is
  itself a link, `-o class/ash/report.txt` replaces the group's work. Should any path through the class
  folder be refused?
- **`--roster roster.txt -o roster.txt` replaces the roster,** and with it the extensions. The next run
  takes the CSV's lines for names of groups.

A group can be wrongly accused:
- **A survey of another assignment, taken after this deadline, makes on-time work `changed later`.** The
  report warns of another folder, but the gradebook doesn't. If the other folder had the same path,
  there's no warning in either.
- **A file that came on time, dated ahead by a fast clock,** becomes `changed later` at the teacher's
  `chmod -R`, unless there's a survey from before that.
- **In a class of two that the teacher has touched,** one group can get the other accused by backdating
  one of its own files.

Late work can stand on time:
- **A whole group folder that's moved in late,** with no survey. The report mentions the folder's late
  status, but the gradebook shows nothing.
- **A required name that's first used after the deadline.** After `mv draft.txt report.txt`, the pattern
  report.txt is on time, though the survey shows that nothing matched it at the deadline.
- **A late removal of src/b.c,** if it comes before the first survey after the deadline. That holds even
  if a survey from before the deadline saw the file.
- **A late return to a draft that a survey saw before the deadline,** with no survey after it.
- **A late write through a memory mapping that was already open.**

A late edit that a survey would expose can be made unsettled:
- **By `mv ash .old; cp -r .old ash`,** and editing the copy within the hour.
- **By backdating the file and making it unreadable.** This one is named on standard error, with code 1.

A run can be held up or refused:
- **One group can delay the survey of the rest.** A leased file cost 45 seconds, even without `--save`,
  and a sparse one of 8 GB cost 19.
- **The shell's `<(…)` and `>(…)` fail with "access is denied",** for `--earlier`, `--roster` and `-o`. So
  does `-o` with a link to /dev/stdout. /dev/stdin, /dev/stdout and a named pipe for `-o` work.
