// The rules that give a file its verdict.
import ./instant { Instant }
import ./sighting { Distrust, Doubt, Excuse, Sighting }

pub table Verdict | label: Str {
  changed_later   | "changed later"
  unsettled       | "unsettled"
  on_time         | "on time"
}

// What one sighting's times show.
pub type Reading =
  | untouched
  | written_late
  | status_changed_late
  | dated_by_hand
  | write_excused(Excuse)
  | not_regular
  | times_distrusted(Distrust)
  | place_in_doubt(Doubt)

pub fn Reading.verdict(self) -> Verdict {
  match self {
    :untouched => :on_time
    :written_late => :changed_later
    :status_changed_late | :dated_by_hand | :write_excused(_) => :unsettled
    :not_regular | :times_distrusted(_) | :place_in_doubt(_) => :unsettled
  }
}

pub fn read_times(seen: Sighting, deadline: Instant) -> Reading {
  claim (result.verdict() == :on_time) == was_there(seen, deadline)
  claim (result.verdict() == :changed_later) == was_written_late(seen, deadline)

  if seen.distrust is some(distrust) { return :times_distrusted(distrust) }

  status = seen.file.status
  if status.changed <= deadline {
    // A link's own times say nothing of the work that it leads to.
    if seen.file.kind is not :regular { return :not_regular }
    return if seen.doubt is some(doubt) { :place_in_doubt(doubt) } else { :untouched }
  }

  if status.modified <= deadline { return :status_changed_late }
  if is_set_by_hand(status.modified, status.changed) { return :dated_by_hand }
  if seen.excuse is some(excuse) { :write_excused(excuse) } else { :written_late }
}

// A write stamps both times together, to the nanosecond if the disk can. A date that's ahead of the
// status change or rounder than it came from elsewhere, such as an archive or a laptop's clock.
fn is_set_by_hand(modified: Instant, changed: Instant) -> Bool {
  modified > changed or (instant.is_whole_second(modified) and not instant.is_whole_second(changed))
}

spec fn was_there(seen: Sighting, deadline: Instant) -> Bool {
  seen.file.kind == :regular
    and seen.file.status.changed <= deadline
    and seen.distrust is none
    and seen.doubt is none
}

spec fn was_written_late(seen: Sighting, deadline: Instant) -> Bool {
  status = seen.file.status
  seen.distrust is none
    and seen.excuse is none
    and deadline < status.modified <= status.changed
    and (status.modified % 1_000_000_000 != 0 or status.changed % 1_000_000_000 == 0)
}
