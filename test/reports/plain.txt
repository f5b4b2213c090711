Survey of /here/class at 2027-03-01 11:00:00 UTC

Group ash, due 2027-03-01 10:00:00 UTC
  3 files: 1 changed later, 1 unsettled, 1 on time.
  No file has been added, removed or renamed since the deadline.

  changed later  report.txt
      It was written or touched at 2027-03-01 10:59:59 UTC, 59 minutes after the deadline, and its status change time agrees.
      Its folder hasn't changed since the deadline, so it already held a file of this name.

  unsettled      src/util.c
      Its modification date is 2027-03-01 05:46:40 UTC, 4 hours before the deadline, but such a date can be set freely.
      Its status changed at 2027-03-01 10:59:59 UTC, 59 minutes after the deadline.
      That fits a change of its permissions or its owner.
      An edit with the date set back would leave the same times.

  on time        src/main.c
      Nothing about it has changed since 2027-03-01 08:59:59 UTC, 60 minutes before the deadline.

Group elm, due 2027-03-01 10:00:00 UTC
  1 file: 0 changed later, 0 unsettled, 1 on time.
  This is exactly what the folder held at the deadline.

  on time        essay.txt
      Nothing about it has changed since 2027-03-01 08:59:59 UTC, 60 minutes before the deadline.
