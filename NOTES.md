# Notes

## Open questions
- **Should a first survey that couldn't read all of a group show that a name was absent?** It doesn't,
  even if what it missed is far from that name. So a scratch file can still make a group changed later if
  the group also has an unreadable file or a folder that's too deep.
- **What if a touch begins in a group whose extension ends before the touch has left it?** The files that
  it reached first look spared, so the other groups are changed later. The times are those of a group
  that handed in at the last moment.

## Rules that always hold
1. A late status change alone is never called a late edit.
2. An early modification date alone never proves that a file was on time.
3. Contents that first reached a group's folder after its deadline are never called on time.
4. Each group is judged against its own deadline.
5. Every file gets exactly one verdict, even one that can't be read.
6. The survey never changes the hand-ins, and never overwrites an earlier survey.
7. An early date alone never shows that a touch of the class spared a group.
8. A file that was only renamed within its group's folder is never called missing.
9. No group is judged against a moment before the class's deadline.
10. A group stands on time only if every pattern matches a file, and every matching file is on time in
    the report.
11. A pattern that a group's file matched at its deadline is never called absent.
12. Every group, listed or found, has exactly one row in the gradebook.
13. The file that `--output` names holds either what it held before or the whole new result, never a
    part of it.
14. A refused run leaves that file as it was, and doesn't create it.
15. No depth of folders in one hand-in keeps the other groups from being surveyed.
16. If the first survey after a group's deadline saw the whole group, and a pattern's files have just the
    names and contents that it showed to be on time, that cell isn't changed later.
17. A cell is on time only if every matching file that that survey read still has its contents under a
    matching name.

## Other rules
- A deadline is an exact moment, and is itself on time: 23:59:30 is late for 23:59. It needs a time
  of day, and is local unless it has an offset. A local time that the clocks skip or repeat is refused.
- An extension for a group that has no folder and isn't on the roster is refused. So is a second one for
  the same group, whether they come from the roster or from `--extension`.
- An extension names a group as it's called now, and applies to its folder in earlier surveys too.
- A group that has gone keeps an extension in earlier surveys only if the roster lists it by the name
  that it had there, and no folder has that name now. Otherwise it counts as due at the class's
  deadline. In a small class, its work can then look like part of a change across the class, which
  leaves another group's late edit unsettled.
- A roster's line with an equals sign is an extension, and the time follows the last one. A slash at the
  end of a group's name is dropped. A name has to be the folder's, byte for byte.
- A roster that's inside the class folder, once links are followed, is refused. So is a repeated group
  or a bad extension, with its name and line number.
- Files that lie directly in the class folder are judged together, against the class's deadline.
- Links aren't followed, even to a group's folder. A link, a pipe or a device is never on time.
- A folder that can't be read gets one verdict, unsettled.
- Times settle nothing on a file system that isn't listed in src/mounts.stet, such as FAT, SMB, FUSE
  or tmpfs, or on one that's mounted inside a hand-in. Surveys can still compare contents there.
- A group's own folder is the hand-in, since teachers rename and move those. If it was renamed or
  moved after the deadline, its files stay on time and the report mentions the change. Below it, such
  a folder leaves its files unsettled, and the report says that their contents were finished on time.
- A permissions change across the class explains a late status change, but would also hide a
  backdated edit. So its files are unsettled unless a survey settles them.
- A `touch` after the deadline leaves the times of a write, so the file is changed later, unless the
  touch was across the class or a survey shows that its contents were there on time.
- A late date is still a late edit once a later status change has covered it. A file that came on time
  with a date from a fast clock, and had its status changed after that date, looks the same. The
  report says so, and a survey from before that change clears it.
- A write that leaves no time, as one through a mapping that was already open or on an overlay of
  tmpfs may, leaves the file on time. That holds even if a survey from before the deadline saw other
  contents with the same times. Only one from between the deadline and the write exposes it.
- A late date isn't taken for a write if it's ahead of the status change, or is a whole second while
  the status change isn't.
- Nor is it if it falls within an hour after the group's folder was created, itself after the
  deadline. That may be the teacher's copy.
- A change is across the class if, with no pause of over 10 seconds, it reached every file of at
  least two groups, and of most groups whose deadlines had passed. For new modification dates, it
  must also have spared none of those groups, and then its files are unsettled.
- Time that such a change spends in a group that isn't yet due is no pause. That group's own work looks
  the same, so it can join a classmate's late edit to the change, which leaves the edit unsettled.
- Such a change begins at the first late time that it left. A group whose deadline hadn't passed by
  then never counts against it, even if that deadline passed before the change ended.
- An older date shows that a group was spared only if the file, and each folder above it up to and
  including the group's own, has had no status change since the touch began. Those times have to be
  on a file system that's trusted.
- A touch of the class doesn't excuse a group that brings in an older date afterward, so its other
  touched files are changed later. Nor does that group count as reached, so in a class of two it can
  get the other accused. A survey from before the touch settles both.
- A touch of the class excuses the files in no group's folder as it would one more group's, so only
  if it reached them all. They never count for or against it.
- The last survey before the deadline clears a file that has the same contents now, if no later survey
  saw anything else. A later one that couldn't compare the file is passed over. So is one that didn't
  find the group's folder, though a single file that's taken away and put back is changed later.
- A file that's renamed onto the name of one with other contents isn't cleared by a survey from before
  the rename. It's left to its own times, and so is unsettled, unless that survey shows that its contents
  were written late. The same goes for the files of a folder that takes another's name.
- If the first survey after the deadline shows such a replacement, the evidence says so. It gives the
  file's old name, and says whether that survey shows the replaced version to be on time.
- A replacement that only a survey from before the deadline shows isn't mentioned, since the rename may
  have been on time.
- If the first survey after the deadline shows that a file's contents were on time, an edit that has
  since been undone doesn't count.
- Surveys are matched to a group by its folder's inode, or else by name, unless the folder that had
  that name is now another group's. After `mv ash old; cp -r old ash`, only "old" has a past.
- They're matched to a file by its path, or else by contents that have left their old path, so a late
  copy counts as a new file. If several files with those contents have left, the best verdict counts.
- Where that finds nothing, or a late write, a file that the survey saw with the same inode and
  contents is judged as it was then. So a late hard link counts as the file itself.
- For a verdict, inodes identify nothing in a copy of the class, or on a disk that keeps no creation
  times. There a renamed group counts as new, and so does a renamed file if a copy has taken its name.
- If a survey after the deadline didn't find a group's folder, or found another under its name, later
  times can't put its files on time. Contents that it saw in the other folder still count.
- A survey shows that a file was absent only if it read all of the group, and no folder there
  changed meanwhile. For a file in no group's folder, it must also have opened every group's.
- The summary names each file that a survey after the deadline saw, if its name has gone and no file
  under a new name accounts for it. If part of the group can't be examined now, or a folder changes
  during the run, it says that it can't tell, and not that the file hasn't been found.
- It calls a file replaced if another from that survey has taken its name, and gives its new name if
  it has one. If it has none, the summary doesn't say that none is missing.
- If a name holds the contents that a survey after the deadline saw under it, that file hasn't been
  replaced or renamed away, whatever its inode. Nor has any that a later survey saw under that name.
- For the summary, a file with no creation time or no checksum, such as a link, is known by its inode
  and its date.
- A survey that's inside the class folder, or dated in the future, is refused. So is one of a folder
  above or below the class folder, as far as inodes show. One of any other folder is taken to be of
  the hand-ins before they were copied, and the report says so.
- Contents are read only with `--save` or `--earlier`. Reading may update access times.
- A survey never gives up on a file, however large it is or however long a lease delays it.
- In a pattern, only `*` is special. A pattern with an empty part, `.` or `..` is refused, and so is
  either of `--gradebook` and `--require` without the other. Patterns change no verdict.
- A file that has left a name still counts under it, unless the first survey after the deadline shows
  that name to be absent. That survey doesn't if it found no folder for the group, or couldn't read all
  of it. The summary names the file either way.
- A file that's been renamed out of a pattern is followed by its inode, or else by its contents. So it
  counts even if a copy has a new name that matches. If another file from the survey has taken its old
  name, the cell is changed later, as for any replacement.
- Where twins or hard links can't be told apart, one has been renamed out of a pattern only if fewer of
  them match than did. It's changed later if any of them is.
- A pattern's trailing slash is ignored, so `src/` also matches a file named src.
- A pattern is unsettled, and not absent, if a match could have lain behind a link that a survey lists
  and that has since gone.
- If a group's deadline passes during the run, it's not due, as in the report. A pattern that matches
  nothing is then unsettled, since a file may have come or gone unseen.
- A group that's only in an earlier survey has no row, unless the roster lists it.
- The gradebook's lines end in LF. A pattern with a line break is quoted in the header.
- `--output` is refused if its file is in the class folder once links are followed, is a hard link to
  a hand-in's file, is the one that `--save` names, or holds a survey, even one that the run wasn't given.
  So is the run's own roster, under any name or link, unless that's a pipe or a terminal.
- An output file that can't be read may be a survey, so it counts as one that can't be written.
- If the disk fails just after the output file has been replaced, the exit code is 3, though the file may
  hold the whole new result. The message says that it may or may not have been done.
- An output file that's a link stays one, and what it leads to is replaced. A named pipe or a standard
  stream is written in order, so its reader may get only a part.
- If the survey can't be saved, there's no result, and the output file is left as it was.
- Exit code 3 outranks 1.
