// The rules that give a file its verdict.
import ./instant { Instant }
import ./sighting { Distrust, Doubt, Excuse, Sighting }
import ./survey { Gap, Period }

// From the worst to the best.
pub table Verdict | label: Str {
  changed_later   | "changed later"
  unsettled       | "unsettled"
  on_time         | "on time"
}

// What one sighting's times show.
pub type Reading =
  | seen_in_time
  | untouched
  | written_late
  | status_changed_late
  | dated_by_hand
  | write_excused(Excuse)
  | not_regular
  | times_distrusted(Distrust)
  | place_in_doubt(Doubt)

pub fn Reading.verdict(self) -> Verdict {
  match self {
    :seen_in_time | :untouched => :on_time
    :written_late => :changed_later
    :status_changed_late | :dated_by_hand | :write_excused(_) => :unsettled
    :not_regular | :times_distrusted(_) | :place_in_doubt(_) => :unsettled
  }
}

pub fn read_times(seen: Sighting, deadline: Instant) -> Reading {
  claim (result.verdict() == :on_time) == was_there(seen, deadline)
  claim (result.verdict() == :changed_later) == was_written_late(seen, deadline)

  if seen.file.kind is :regular and seen.taken.ended <= deadline { return :seen_in_time }
  if seen.distrust is some(distrust) { return :times_distrusted(distrust) }

  status = seen.file.status
  if status.changed <= deadline {
    // A link's own times say nothing of the work that it leads to.
    if seen.file.kind is not :regular { return :not_regular }
    return if seen.doubt is some(doubt) { :place_in_doubt(doubt) } else { :untouched }
  }

  if status.modified <= deadline { return :status_changed_late }
  if is_set_by_hand(status.modified, status.changed) { return :dated_by_hand }
  if seen.excuse is some(excuse) { :write_excused(excuse) } else { :written_late }
}

// A write stamps both times together, to the nanosecond if the disk can. A date that's ahead of the
// status change or rounder than it came from elsewhere, such as an archive or a laptop's clock.
fn is_set_by_hand(modified: Instant, changed: Instant) -> Bool {
  modified > changed or (instant.is_whole_second(modified) and not instant.is_whole_second(changed))
}

spec fn was_there(seen: Sighting, deadline: Instant) -> Bool {
  is_untouched =
    seen.file.status.changed <= deadline and seen.distrust is none and seen.doubt is none
  seen.file.kind == :regular and (seen.taken.ended <= deadline or is_untouched)
}

pub spec fn was_written_late(seen: Sighting, deadline: Instant) -> Bool {
  status = seen.file.status
  not was_there(seen, deadline)
    and seen.distrust is none
    and seen.excuse is none
    and deadline < status.modified <= status.changed
    and (status.modified % 1_000_000_000 != 0 or status.changed % 1_000_000_000 == 0)
}

// A survey saw other contents under a file's name, while its present ones were at `source`.
pub data Replacement { replaced: Sighting, source: Text }

// What an earlier survey saw in place of the contents that a file has now.
pub type Look = same(Sighting) | different(Sighting) | absent(Period) | displaced(Replacement)

pub fn Look.taken(self) -> Period {
  match self {
    :same(seen) | :different(seen) => seen.taken
    :absent(taken) => taken
    :displaced(replacement) => replacement.replaced.taken
  }
}

pub fn Look.is_after(self, deadline: Instant) -> Bool { @taken().began > deadline }

pub spec fn are_oldest_first(looks: [Look]) -> Bool {
  every j in 0..looks.size {
    every i in 0..j { looks[i].taken().began <= looks[j].taken().began }
  }
}

// A verdict, as the evidence that it rests on.
pub type Finding =
  | by_times(now: Sighting, Reading)
  | took_name(now: Sighting, Reading, Replacement)
  | by_earlier_times(now: Sighting, then: Sighting, Reading)
  | altered(now: Sighting, then: Sighting)
  | added(absent_from: Period)
  | unexamined(Gap)

pub fn Finding.verdict(self) -> Verdict {
  match self {
    :by_times(_, reading) | :took_name(_, reading, _) | :by_earlier_times(_, _, reading) =>
      reading.verdict()
    :altered(_, _) | :added(_) => :changed_later
    :unexamined(_) => :unsettled
  }
}

// `earlier` has the oldest look first. Whatever happens to a file only wears its evidence away, so
// the looks that are nearest to the deadline count the most.
pub fn judge(earlier: [Look], now: Sighting, deadline: Instant) -> Finding {
  claim if result.verdict() == :on_time {
    was_there(now, deadline)
      or earlier.any(look => look is :same(then) and was_there(then, deadline))
  }

  claim if result.verdict() == :changed_later {
    was_written_late(now, deadline) or earlier.any(look => shows_change(look, deadline))
  }

  claim if earlier.is_empty() { result.verdict() == read_times(now, deadline).verdict() }
  claim match earlier.first_where(look => look.is_after(deadline)) {
    some(:same(then)) => if was_there(then, deadline) { result.verdict() == :on_time }
    some(:displaced(_)) => result is not :by_times(_, _) | :by_earlier_times(_, _, _)
    some(_) => result is :altered(_, _) | :added(_)
    none => if was_there(now, deadline) { result.verdict() == :on_time }
  }

  // A late write stands unless these contents were also seen by the deadline.
  claim if not earlier.any(look => look is :same(_) and not look.is_after(deadline)) {
    match earlier.first_where(look => look.is_after(deadline)) {
      some(:same(then)) => if was_written_late(then, deadline) {
        result.verdict() == :changed_later
      }
      some(_) => true
      none => if was_written_late(now, deadline) { result.verdict() == :changed_later }
    }
  }

  // Contents that were only seen before the deadline aren't cleared once others have been.
  claim if are_oldest_first(earlier) and result is :by_earlier_times(_, then, _) {
    every look in earlier {
      if then.taken.began <= deadline and then.taken.began < look.taken().began { look is :same(_) }
    }
  }

  // A finding holds no evidence but what it was given.
  claim match result {
    :by_times(seen, reading) => seen == now and reading == read_times(now, deadline)
    :took_name(seen, reading, replacement) => seen == now
      and reading == read_times(now, deadline)
      and earlier.has(:displaced(replacement))
      and replacement.replaced.taken.began > deadline
    :by_earlier_times(seen, then, reading) =>
      seen == now and earlier.has(:same(then)) and reading == read_times(then, deadline)
    :altered(seen, then) =>
      seen == now and earlier.has(:different(then)) and then.taken.began > deadline
    :added(taken) => earlier.has(:absent(taken)) and taken.began > deadline
    :unexamined(_) => false
  }

  nearest = match earlier.first_where(look => look.is_after(deadline)) {
    some(:same(then)) => by_earlier_times(now, then, deadline)
    some(:different(then)) => return :altered(now, then)
    some(:absent(taken)) => return :added(taken)
    some(:displaced(replacement)) => Finding.took_name(now, read_times(now, deadline), replacement)
    none => Finding.by_times(now, read_times(now, deadline))
  }

  // An edit that has been undone leaves the work as it stood.
  if nearest.verdict() is :on_time { return nearest }

  for look in earlier {
    if not look.is_after(deadline) { continue }
    if look is :different(then) { return :altered(now, then) }
    if look is :absent(taken) { return :added(taken) }
  }

  // A survey from before the deadline counts only if no later one saw anything else.
  if earlier.any(look => look is :displaced(_) and look.is_after(deadline)) { return nearest }
  if earlier.last_where(look => not look.is_after(deadline)) is some(:same(then)) {
    handed_in = by_earlier_times(now, then, deadline)
    if handed_in.verdict() is :on_time { return handed_in }
  }

  nearest
}

// Where both sightings show that the file was on time, the present one is the plainer evidence.
fn by_earlier_times(now: Sighting, then: Sighting, deadline: Instant) -> Finding {
  reading = read_times(then, deadline)
  if reading.verdict() is :on_time and read_times(now, deadline) is :untouched {
    return :by_times(now, :untouched)
  }

  :by_earlier_times(now, then, reading)
}

spec fn shows_change(look: Look, deadline: Instant) -> Bool {
  match look {
    :same(then) => was_written_late(then, deadline)
    :different(then) => then.taken.began > deadline
    :absent(taken) => taken.began > deadline
    :displaced(_) => false
  }
}

// No other proof uses the two below, but each says something that judge_class's claims don't. Those
// let a twin, which is another file with the same contents, speak for a file in a survey. These
// hold the verdict to the file's own looks.

// Whatever its status change times, a file that was never seen with a late date or with other
// contents isn't accused. Where inodes are unknown, judge_class's claims would let a twin with a
// late date accuse it.
pub proof fn late_status_alone_is_no_edit(earlier: [Look], now: Sighting, deadline: Instant) {
  require now.file.status.modified <= deadline
  require every look in earlier {
    look is :same(then) and then.file.status.modified <= deadline
  }

  claim judge(earlier, now, deadline).verdict() != :changed_later
}

// Whatever its dates, a file that was only ever seen after the deadline, and after a late status
// change, isn't cleared. judge_class's claims would let a twin that was on time clear a backdated
// late copy.
pub proof fn early_date_alone_is_no_proof(earlier: [Look], now: Sighting, deadline: Instant) {
  require now.taken.ended > deadline and now.file.status.changed > deadline
  require every look in earlier {
    if look is :same(then) {
      then.taken.ended > deadline and then.file.status.changed > deadline
    }
  }

  claim judge(earlier, now, deadline).verdict() != :on_time
}
