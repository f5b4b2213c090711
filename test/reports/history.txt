Survey of /here/class at 2027-03-01 13:00:00 UTC
Compared with the survey of 2027-03-01 11:00:00 UTC.

Group ash, due 2027-03-01 10:00:00 UTC
  4 files: 2 changed later, 0 unsettled, 2 on time.
  The survey of 2027-03-01 11:00:00 UTC, 60 minutes after the deadline, lists every file that stood at the deadline, and none is missing.

  changed later  new.txt
      The survey of 2027-03-01 11:00:00 UTC, 60 minutes after the deadline, found no such file, so it was added after that.

  changed later  src/util.c
      The survey of 2027-03-01 11:00:00 UTC, 60 minutes after the deadline, saw other contents, so it changed after that.
      The version that it saw had been there on time.
      Its modification date, 2027-03-01 05:46:40 UTC, is older than the change, so it was set back or came with a copy.

  on time        report.txt
  on time        src/main.c
      The survey of 2027-03-01 11:00:00 UTC, 60 minutes after the deadline, saw these same contents.
      They hadn't changed since 2027-03-01 08:59:59 UTC, 60 minutes before the deadline.
      So its status change at 2027-03-01 13:00:00 UTC left the work as it was.
      At about that time every file of 2 out of 2 groups changed status, which fits a permissions change across the class.

Group elm, due 2027-03-01 10:00:00 UTC
  1 file: 0 changed later, 0 unsettled, 1 on time.
  This is exactly what the folder held at the deadline.

  on time        essay.txt
      The survey of 2027-03-01 11:00:00 UTC, 60 minutes after the deadline, saw these same contents.
      They hadn't changed since 2027-03-01 08:59:59 UTC, 60 minutes before the deadline.
      So its status change at 2027-03-01 13:00:00 UTC left the work as it was.
      At about that time every file of 2 out of 2 groups changed status, which fits a permissions change across the class.
