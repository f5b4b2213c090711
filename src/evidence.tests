import zone { Zone }
import ./samples { deadline, early, late, later, sighting_with, status_at }
import ./survey { Folder, Status }
import ./sweeps { Span }

fn told(seen: Sighting) -> List<Text> {
  utc = Zone.new_utc()
  sentences(:by_times(seen, verdict.read_times(seen, deadline)), Times { local: utc, deadline })
}

test "an untouched file's late date is explained" {
  expect told(sighting_with(early, early)).size == 1
  expect told(sighting_with(late, early))[1].contains("already had that date")
}

test "a late write says whether the file is new" {
  var seen = sighting_with(late, late)
  expect told(seen) == [
    "It was written or touched at 2027-01-15 10:00:00 UTC, 2 hours after the deadline, and its status change time agrees.",
    "Its folder hasn't changed since the deadline, so it already held a file of this name.",
  ]

  seen.folder = status_at(late)
  expect told(seen).size == 1
  seen.file.status.created = early
  expect told(seen)[1] == "The file already existed at the deadline."
  seen.file.status.created = late
  expect told(seen)[1].starts_with("It was created after the deadline")
  seen.file.status.created = later
  expect told(seen)[1].starts_with("It's a later copy")
  expect told(sighting_with(late, later))[1].contains("unless it had been set ahead")
  expect told(sighting_with(late, later))[0].ends_with("after that, at 2027-01-15 13:00:00 UTC.")
}

test "a late status change gets the innocent explanation that fits best" {
  var seen = sighting_with(early, late)
  expect told(seen)[2].contains("permissions")
  seen.file.status.links = 2
  expect told(seen)[2].contains("hard links")
  seen.folder = status_at(late)
  expect told(seen)[2].contains("a rename or a move")
  seen.status_sweep = Sweep { span: Span { from: late, to: late }, groups: 3, due: 4 }
  expect told(seen)[2].contains("every file of 3 out of 4 groups")
  seen.file.status.created = late
  expect told(seen)[2].contains("a copy")
}

test "a renamed parent folder is told from a busy one" {
  renamed = Folder { path: "src", parent: 0, status: Status { modified: early, changed: late } }
  seen = sighting_with(early, early)
  expect told(Sighting { ..seen, doubt: :moved(renamed) })[2].contains("a renamed parent folder")

  busy = Folder { ..renamed, status: status_at(late) }
  expect told(Sighting { ..seen, doubt: :moved(busy) })[2].contains("ordinary work")
}

test "a replacement says whether the version that it replaced was on time" {
  (replaced, wanted) = each(
    (sighting_with(early, early), "was on time."),
    (sighting_with(early, late), "doesn't settle"),
    (sighting_with(late, late), "a write after the deadline."),
  )
  utc = Zone.new_utc()
  now = sighting_with(early, later)
  finding = Finding.took_name(now, :status_changed_late, Replacement { replaced, source: "a\nb" })
  said = sentences(finding, Times { local: utc, deadline })
  expect said[0].ends_with(`saw other contents under this name, and the present ones in "a\x0ab".`)
  expect said[1].contains(wanted)
  expect said[3..] == told(now)
}
