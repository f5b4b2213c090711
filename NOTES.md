# Notes

## Open questions
The spec is a short brief, so these were decided here.

- **Does work count if its folder was renamed or moved after the deadline?** File times can't tell
  a rename from a folder that was moved in late. The group's own folder is taken to be the hand-in,
  since teachers rename and move those, so its files stay on time and the report mentions the
  change. Below it, such a folder leaves its files unsettled, and the report says that their
  contents were certainly finished on time.
- **Does a permissions change across the class clear the files?** No. It explains their late status
  change, but it would also hide a backdated edit, so they're unsettled unless a survey settles them.
- **Is a `touch` after the deadline a change?** It leaves the same times as a write, so the file is
  called changed later unless a survey shows that its contents were there on time.
- **Is a survey from before the deadline enough?** Yes, if it's the last one before the deadline,
  the file has the same contents now, and no later survey saw anything else. That work was handed in
  on time, though the file could have held something else at the very moment of the deadline.

## Rules that always hold
1. A late status change alone is never called a late edit.
2. An early modification date alone never proves that a file was on time.
3. Work that reached a group's folder after its deadline is never called on time.
4. Each group is judged against its own deadline.
5. Every file gets exactly one verdict, even one that can't be read.
6. The survey never changes the hand-ins, and never overwrites an earlier survey.
