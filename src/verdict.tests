import ./samples { deadline, early, late, later, sighting_with, status_at }
import ./survey { Folder }

fn reading_of(modified: Instant, changed: Instant) -> Reading {
  read_times(sighting_with(modified, changed), deadline)
}

test "an early status change shows that a file was on time, whatever its date" {
  expect reading_of(each(0, early, late, late + 900 * instant.day), each(early, deadline))
    == :untouched
}

test "a late status change with an early date settles nothing" {
  expect reading_of(each(0, early, deadline), each(deadline + 1, late)) == :status_changed_late
}

test "a late write is a change, even if the permissions changed afterward" {
  expect reading_of(deadline + 1, deadline + 1) == :written_late
  expect reading_of(late, each(late, later)) == :written_late
  expect reading_of(deadline + instant.second, deadline + instant.minute) == :written_late
}

test "a late date that no write could have left settles nothing" {
  expect reading_of(later, late) == :dated_by_hand
  expect reading_of(deadline + instant.hour, late) == :dated_by_hand
}

test "a link or a pipe is never on time" {
  var seen = sighting_with(early, early)
  seen.file.kind = each(:link, :special)
  expect read_times(seen, deadline) == :not_regular
}

test "an untouched file in a folder that may have been moved in is unsettled" {
  doubt = Doubt.moved(Folder { path: "src", parent: 0, status: status_at(late) })
  expect read_times(Sighting { ..sighting_with(early, early), doubt }, deadline).verdict()
    == :unsettled
}
