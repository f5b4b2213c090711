import ./samples { deadline, early, late, later, sighting_with, status_at }
import ./survey { Folder }

fn reading_of(modified: Instant, changed: Instant) -> Reading {
  read_times(sighting_with(modified, changed), deadline)
}

test "an early status change shows that a file was on time, whatever its date" {
  expect reading_of(each(0, early, late, late + 900 * instant.day), each(early, deadline))
    == :untouched
}

test "a late status change with an early date settles nothing" {
  expect reading_of(each(0, early, deadline), each(deadline + 1, late)) == :status_changed_late
}

test "a late write is a change, even if the permissions changed afterward" {
  expect reading_of(deadline + 1, deadline + 1) == :written_late
  expect reading_of(late, each(late, later)) == :written_late
  expect reading_of(deadline + instant.second, deadline + instant.minute) == :written_late
}

test "a late date that no write could have left settles nothing" {
  expect reading_of(later, late) == :dated_by_hand
  expect reading_of(deadline + instant.hour, late) == :dated_by_hand
}

test "a link or a pipe is never on time" {
  var seen = sighting_with(early, early)
  seen.file.kind = each(:link, :special)
  expect read_times(seen, deadline) == :not_regular
}

test "an untouched file in a folder that may have been moved in is unsettled" {
  doubt = Doubt.moved(Folder { path: "src", parent: 0, status: status_at(late) })
  expect read_times(Sighting { ..sighting_with(early, early), doubt }, deadline).verdict()
    == :unsettled
}

// A survey that's taken at `time`, of a file with these times.
fn seen_at(time: Instant, modified: Instant, changed: Instant) -> Sighting {
  Sighting { ..sighting_with(modified, changed), taken: Period { began: time, ended: time + 1 } }
}

const before: Instant = deadline - instant.hour
const after: Instant = deadline + instant.hour

fn verdict_of(earlier: [Look], modified: Instant, changed: Instant) -> Verdict {
  judge(earlier, sighting_with(modified, changed), deadline).verdict()
}

test "the same contents on either side of the deadline clear a later chmod, touch or copy" {
  look = Look.same(seen_at(each(before, deadline, after), early, early))
  expect verdict_of([look], each(early, late), late) == :on_time
}

test "a survey from before the deadline needs no trust in the disk" {
  then = Sighting { ..seen_at(before, early, early), distrust: :mounted }
  expect verdict_of([:same(then)], late, late) == :on_time
}

test "a survey from after the deadline exposes a backdated edit or a new file" {
  then = seen_at(after, early, early)
  expect verdict_of([each(:different(then), :absent(then.taken))], early, late) == :changed_later
}

test "other contents before the deadline don't show when the change came" {
  oldest = Look.same(seen_at(early + 5, early, early))
  then = seen_at(each(before, deadline), early, early)
  expect verdict_of([oldest, each(:different(then), :absent(then.taken))], early, late)
    == :unsettled
}

test "a file keeps the verdict that its times gave in the first survey after the deadline" {
  expect verdict_of([:same(seen_at(late + 5, late, late))], early, later) == :changed_later
  expect verdict_of([:same(seen_at(late + 5, early, late))], later, later) == :unsettled
}

test "a file that was renamed onto a name is left to its own times, whatever other surveys saw" {
  displaced =
    Look.displaced(Replacement { replaced: seen_at(after, early, early), source: "draft" })
  draft = Look.same(seen_at(before, early, early))
  set_aside = Look.same(seen_at(late, early, early))
  expect verdict_of([draft, displaced, set_aside], early, later) == :unsettled
  expect verdict_of([draft, displaced], later, later) == :changed_later
  expect verdict_of([displaced, :absent(set_aside.taken())], early, later) == :changed_later
}

test "an edit that was undone is forgiven only if the work is known to have stood" {
  edited = Look.different(seen_at(late + 5, late, late))
  expect verdict_of([:same(seen_at(after, early, early)), edited], later, later) == :on_time
  expect verdict_of([:same(seen_at(after, early, after)), edited], early, later) == :changed_later
  expect verdict_of([:same(seen_at(before, early, early)), edited], early, later) == :changed_later

  removed = Look.absent(edited.taken())
  expect verdict_of([:same(seen_at(after, early, early)), removed], later, later) == :on_time
  expect verdict_of([:same(seen_at(after, early, after)), removed], early, later) == :changed_later
}
