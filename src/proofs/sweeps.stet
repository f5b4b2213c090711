// Carries what's known of a sweep from the groups' sorted times back to their files.
part of sweeps

spec fn has_dates_of(stamps: Stamps, group: Group) -> Bool {
  stamps.times.is_sorted()
    and (every time in stamps.times {
      group.name != survey.loose_files
        and any file in group.files { file.kind == :regular and file.status.modified == time }
    })
    and (every file in group.files {
      if file.kind == :regular and group.name != survey.loose_files {
        stamps.times.has(file.status.modified)
      }
    })
}

spec fn is_sweep_of(sweep: Sweep, class: [Stamps]) -> Bool {
  reached = class.count(group => group.was_swept_by(sweep))
  reached >= 2
    and 2 * reached > class.count(group => group.was_due_at(sweep.to))
    and (every time: Instant {
      if sweep.from <= time <= sweep.to {
        any group in class { has_just_before(group.times, time) }
      }
    })
}

spec fn has_just_before(times: [Instant], time: Instant) -> Bool {
  any stamp in times { 0 <= time - stamp <= longest_pause }
}

spec fn is_unbroken(burst: Sweep, times: [Instant]) -> Bool {
  every time: Instant {
    if burst.from <= time <= burst.to { has_just_before(times, time) }
  }
}

proof fn sweep_rewrote_class(
  sweep: Sweep,
  class: [Stamps],
  seen: Survey,
  deadlines: [Instant],
  own: Int,
) {
  require class.size == seen.groups.size and class.size == deadlines.size and 0 <= own < class.size
  require every at, stamps in class {
    stamps.deadline == deadlines[at] and has_dates_of(stamps, seen.groups[at])
  }

  require is_sweep_of(sweep, class) and class[own].was_swept_by(sweep)
  require not class.any(group => group.was_spared_by(sweep))
  claim rewrote_class(sweep, seen, deadlines, own)

  prove every at, stamps in class {
    stamps.was_swept_by(sweep) == rewrote(sweep, seen.groups[at], deadlines[at])
      and stamps.was_due_at(sweep.to) == was_due(sweep, seen.groups[at], deadlines[at])
      and if stamps.was_due_at(sweep.to) { is_dated_from(seen.groups[at], sweep.from) }
  }

  prove class.count(group => group.was_swept_by(sweep))
    == range_list(0, deadlines.size).count(at => rewrote(sweep, seen.groups[at], deadlines[at]))
  prove class.count(group => group.was_due_at(sweep.to))
    == range_list(0, deadlines.size).count(at => was_due(sweep, seen.groups[at], deadlines[at]))
  prove every time: Instant {
    if sweep.from <= time <= sweep.to { was_busy(seen, time) }
  }
}
