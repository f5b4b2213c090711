# Notes
No question about the spec is open. README.md lists the known limits.

## Rules that always hold
1. A late status change alone is never called a late edit.
2. An early modification date alone never proves that a file was on time.
3. Contents that first reached a group's folder after its deadline are never called on time.
4. Each group is judged against its own deadline, which is never before the class's.
5. Every file gets exactly one verdict, even one that can't be read.
6. The survey never changes the hand-ins, and never overwrites an earlier survey.
7. An early date alone never shows that a touch of the class spared a group.
8. A file that was only renamed within its group's folder is never called missing. The known exception
   is a link in a copy of the class.
9. A group stands on time only if every cell is on time. A cell is only if some file matches, every
   matching file is on time in the report, and every matching file that the first survey after the
   deadline read still has its contents under a matching name.
10. A pattern that a group's file matched at its deadline is never called absent.
11. Every group, listed or found, has exactly one row in the gradebook.
12. The file that `--output` names holds either what it held before or the whole new result. A refused
    run neither changes it nor creates it.
13. No depth of folders in one hand-in keeps the other groups from being surveyed.
14. If the first survey after a group's deadline saw the whole group, and a pattern's files have just the
    names and contents that it showed to be on time, that cell isn't changed later.

## Other rules
These are the ones that neither SPEC.md nor README.md gives.

### Deadlines and the roster
- A deadline is an exact moment, and is itself on time: 23:59:30 is late for 23:59. It needs a time
  of day, and is local unless it has an offset. A local time that the clocks skip or repeat is refused.
- An extension for a group that has no folder and isn't on the roster is refused. So is a second one for
  the same group, whether they come from the roster or from `--extension`.
- An extension names a group as it's called now, and applies to its folder in earlier surveys too. A
  group that has gone keeps one there only if the roster lists it by its old name, and no folder has
  that name now. Otherwise it counts as due at the class's deadline, so in a small class its work can look
  like part of a change across the class, and leave another group's late edit unsettled.
- A roster's line with an equals sign is an extension, and the time follows the last one. A slash at the
  end of a group's name is dropped. A name has to be the folder's, byte for byte.
- A roster that's inside the class folder, once links are followed, is refused. So is a repeated group
  or a bad extension, with its name and line number.

### A file's own times
- Files that lie directly in the class folder are judged together, against the class's deadline.
- Links aren't followed, even to a group's folder. A link, a pipe or a device is never on time.
- Times settle nothing on a file system that isn't listed in src/mounts.stet, such as FAT, SMB, FUSE
  or tmpfs, or on one that's mounted inside a hand-in. Surveys can still compare contents there.
- If a group's own folder was renamed or moved after the deadline, the report mentions the change. Below
  it, such a folder leaves its files unsettled, and the report says that their contents were finished on
  time.
- A late `touch` counts as a write, unless it was across the class or a survey shows that the contents
  were there on time.
- A late date is still a late edit once a later status change has covered it. A file that came on time
  with a date from a fast clock, and had its status changed after that date, looks the same. The
  report says so, and a survey from before that change clears it.
- A late date isn't taken for a write if it's ahead of the status change, or is a whole second while
  the status change isn't. Nor is it in the hour after the group's folder was created late, since that
  may be the teacher's copy.
- A write that leaves no time, as one on an overlay of tmpfs may, leaves the file on time. That holds even
  if a survey from before the deadline saw other contents with the same times.

### A change across the class
- A change is across the class if, with no pause of over 10 seconds, it reached every file of at least
  two groups, and of most that were due at the first late time that it left. No other group counts against
  it, even one that fell due before it ended. Its files are unsettled unless a survey settles them, since
  even a permissions change would hide a backdated edit.
- Time that it spends in a group that isn't yet due is no pause. That group's own work looks the same, so
  it can join a classmate's late edit to the change, which leaves the edit unsettled.
- A touch, or any change that leaves new dates, must also have spared none of the due groups. An older
  date shows that it did only if the file, and each folder above it up to and including the group's own,
  has had no status change since the touch began, on a trusted file system. A group that brings in an
  older date afterward doesn't count as reached. So its other touched files are changed later, and in a
  class of two it can get the other accused. A survey from before the touch settles both.
- Files in no group's folder never count for or against it. A touch excuses them as it would one more
  group's, so only if it reached them all.

### Earlier surveys
- A survey that's inside the class folder, or dated in the future, is refused. So is one of a folder
  above or below the class folder, as far as inodes show. One of any other folder is taken to be of
  the hand-ins before they were copied.
- Contents are read only with `--save` or `--earlier`. Reading may update access times.
- A group isn't matched to a survey's folder by its name if that folder is now another group's. After
  `mv ash old; cp -r old ash`, only "old" has a past.
- If a survey after the deadline didn't find a group's folder, or found another under its name, later
  times can't put its files on time. Contents that it saw in the other folder still count.
- A file is matched by its path, or else by contents that have left their old path, so a late copy counts
  as a new file. If several files with those contents have left, the best verdict counts. Where that finds
  nothing, or a late write, a file that the survey saw with the same inode and contents is judged as it
  was then. So a late hard link counts as the file itself.
- For a verdict, inodes identify nothing in a copy of the class, or on a disk that keeps no creation
  times. There a renamed group counts as new, and so does a renamed file if a copy has taken its name.
- A survey shows that a name was absent only if it read all of the group, and no folder there
  changed meanwhile. For a file in no group's folder, it must also have opened every group's.
- The last survey before the deadline clears a file that has the same contents now, if no later survey
  saw anything else. A later one that couldn't compare the file is passed over. So is one that didn't
  find the group's folder, though a single file that's taken away and put back is changed later.
- If the first survey after the deadline shows that a file's contents were on time, an edit that has
  since been undone doesn't count.
- A file that's renamed onto the name of one with other contents, even by a rename of its folder, isn't
  cleared by a survey from before the rename. It's left to its own times, and so is unsettled, unless that
  survey shows that its contents were written late.
- If the first survey after the deadline shows such a replacement, the evidence gives the file's old name,
  and says whether the replaced version was on time. One that only a survey from before the deadline
  shows isn't mentioned, since the rename may have been on time.

### Files that have gone
- The summary names each file that a survey after the deadline saw, even a scratch file, if its name has
  gone and no file under a new name accounts for it. If part of the group can't be examined now, or a
  folder changes during the run, it says that it can't tell, and not that the file hasn't been found.
- It calls a file replaced if another from that survey has taken its name, and gives its new name if
  it has one. If it has none, the summary doesn't say that none is missing.
- If a name holds the contents that a survey after the deadline saw under it, that file hasn't been
  replaced or renamed away, whatever its inode. Nor has any that a later survey saw under that name.
- For the summary, a file with no creation time or no checksum, such as a link, is known by its inode
  and its date.

### The gradebook
- In a pattern, only `*` is special. A trailing slash is ignored, so `src/` also matches a file named src.
  A pattern with an empty part, `.` or `..` is refused, and so is either of `--gradebook` and `--require`
  without the other.
- A file that's been renamed out of a pattern is followed by its inode, or else by its contents. So it
  counts even if a copy has a new name that matches. If another file from the survey has taken its old
  name, the cell is changed later, as for any replacement.
- Where twins or hard links can't be told apart, one has been renamed out of a pattern only if fewer of
  them match than did. It's changed later if any of them is.
- If the first survey after the deadline found no folder for a group, no file there is a scratch file.
- A pattern is unsettled, and not absent, if a match could have lain behind a link that a survey lists
  and that has since gone.
- If a group's deadline passes during the run, it's not due, as in the report. A pattern that matches
  nothing is then unsettled, since a file may have come or gone unseen.
- A group that's only in an earlier survey has no row, unless the roster lists it.
- The gradebook's lines end in LF. A pattern with a line break is quoted in the header.

### The output file
- `--output` is also refused if its file is a hard link to a hand-in's file, or is the one that `--save`
  names. A survey is refused even if the run wasn't given it, and the roster under any name or link, unless
  it's a pipe or a terminal.
- An output file that can't be read may be a survey, so it counts as one that can't be written.
- An output file that's a link stays one, and what it leads to is replaced. A named pipe or a standard
  stream is written in order, so its reader may get only a part.
- If the disk fails just after the output file has been replaced, the exit code is 3, though the file may
  hold the whole new result. The message says that it may or may not have been done.
- If the survey can't be saved, there's no result, and the output file is left as it was.
- Exit code 3 outranks 1.
