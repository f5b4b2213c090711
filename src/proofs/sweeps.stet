// Carries what's known of a sweep from the groups' sorted times back to their files.
part of sweeps

spec fn has_dates_of(stamps: Stamps, group: Group) -> Bool {
  stamps.times.is_sorted()
    and (every time in stamps.times {
      group.name != survey.loose_files
        and any file in group.files { file.kind == :regular and file.status.modified == time }
    })
    and (every file in group.files {
      if file.kind == :regular and group.name != survey.loose_files {
        stamps.times.has(file.status.modified)
      }
    })
}

spec fn are_dates_of(class: [Stamps], seen: Survey, deadlines: [Instant]) -> Bool {
  class.size == seen.groups.size and class.size == deadlines.size and every at, stamps in class {
    stamps.deadline == deadlines[at] and has_dates_of(stamps, seen.groups[at])
  }
}

spec fn is_sweep_of(sweep: Sweep, class: [Stamps]) -> Bool {
  reached = class.count(group => group.was_swept_by(sweep))
  reached >= 2
    and reached > class.count(group => group.was_missed_by(sweep))
    and is_unbroken_in(sweep, class)
}

spec fn is_unbroken_in(burst: Sweep, class: [Stamps]) -> Bool {
  every time: Instant {
    if burst.from <= time <= burst.to {
      any group in class { has_just_before(group.times, time) }
    }
  }
}

// No late time follows the burst without a long pause.
spec fn is_finished(burst: Sweep, class: [Stamps]) -> Bool {
  every group in class {
    every time in group.times {
      if time > group.deadline { not (0 < time - burst.to <= longest_pause) }
    }
  }
}

spec fn ends_in_pause(run: Sweep, times: [Instant]) -> Bool {
  every time in times { not (0 < time - run.to <= longest_pause) }
}

// The runs cover the first `done` times, and all but the last are finished.
spec fn are_runs_so_far(runs: [Sweep], times: [Instant], done: Int) -> Bool {
  (if runs.last() is some(last) {
    0 < done <= times.size and last.from <= last.to and last.to == times[done - 1]
  } else {
    done == 0
  })
    and (every at, time in times {
      if at < done {
        any run in runs { run.covers(time) }
      }
    })
    and (every at, run in runs {
      if at < runs.size - 1 { ends_in_pause(run, times) }
    })
}

spec fn has_just_before(times: [Instant], time: Instant) -> Bool {
  any stamp in times { 0 <= time - stamp <= longest_pause }
}

spec fn is_unbroken(burst: Sweep, times: [Instant]) -> Bool {
  every time: Instant {
    if burst.from <= time <= burst.to { has_just_before(times, time) }
  }
}

proof fn sweep_rewrote_class(sweep: Sweep, class: [Stamps], seen: Survey, deadlines: [Instant]) {
  require are_dates_of(class, seen, deadlines) and is_sweep_of(sweep, class)
  require every at, group in seen.groups {
    if class[at].was_missed_by(sweep) { not has_spared_file(group, sweep.from) }
  }

  claim rewrote_groups(sweep, seen, deadlines)
  claim every own, stamps in class {
    if stamps.was_swept_by(sweep) { rewrote_class(sweep, seen, deadlines, own) }
  }

  prove every at, stamps in class {
    stamps.was_swept_by(sweep)
        == (has_work(seen.groups[at]) and rewrote(sweep, seen.groups[at], deadlines[at]))
      and stamps.was_missed_by(sweep) == was_missed(sweep, seen.groups[at], deadlines[at])
  }

  prove class.count(group => group.was_swept_by(sweep)) == range_list(0, deadlines.size)
    .count(at => has_work(seen.groups[at]) and rewrote(sweep, seen.groups[at], deadlines[at]))
  prove class.count(group => group.was_missed_by(sweep))
    == range_list(0, deadlines.size).count(at => was_missed(sweep, seen.groups[at], deadlines[at]))
  prove every time: Instant {
    if sweep.from <= time <= sweep.to {
      any group in seen.groups { has_work(group) and was_busy(group, time) }
    }
  }
}

spec fn Stamps.were_touched(self, began: Instant) -> Bool {
  @times.size > 0
    and @deadline < began
    and every time in @times { 0 <= time - began <= longest_pause }
}

spec fn shows_touch(class: [Stamps], began: Instant) -> Bool {
  touched = class.count(group => group.were_touched(began))
  touched >= 2
    and 2 * touched > class.count(group => group.times.size > 0)
    and any group in class { group.were_touched(began) and group.times.has(began) }
}

spec fn takes_in_touch(sweep: Sweep, class: [Stamps], began: Instant) -> Bool {
  sweep.from <= began and every group in class {
    if group.were_touched(began) { group.was_swept_by(sweep) }
  }
}

proof fn burst_takes_in_touch(burst: Sweep, class: [Stamps], began: Instant) {
  require shows_touch(class, began) and burst.covers(began) and is_finished(burst, class)
  claim takes_in_touch(burst, class, began)
  claim class.count(group => group.was_swept_by(burst))
    >= class.count(group => group.were_touched(began))
  claim class.count(group => group.was_swept_by(burst))
      + class.count(group => group.was_missed_by(burst))
    <= class.count(group => group.times.size > 0)
}

proof fn touch_shows_in_dates(began: Instant, class: [Stamps], seen: Survey, deadlines: [Instant]) {
  require are_dates_of(class, seen, deadlines) and touched_class(began, seen, deadlines)
  claim shows_touch(class, began)
  claim every time: Instant {
    every group in seen.groups {
      if time <= began and has_work(group) { not has_spared_file(group, time) }
    }
  } by {
    prove every file in group.files {
      if stood_still(group, file.folder, time) { stood_still(group, file.folder, began) }
    } by {
      stood_still_since_later(group, file.folder, time, began)
    }
  }

  prove every at, stamps in class {
    stamps.were_touched(began) == was_touched(seen.groups[at], deadlines[at], began)
      and (stamps.times.size > 0) == has_work(seen.groups[at])
  }

  prove class.count(group => group.were_touched(began))
    == range_list(0, deadlines.size).count(at => was_touched(seen.groups[at], deadlines[at], began))
  prove class.count(group => group.times.size > 0)
    == range_list(0, deadlines.size).count(at => has_work(seen.groups[at]))
}

proof fn stood_still_since_later(group: Group, at: Int, time: Instant, later: Instant) {
  require time <= later and stood_still(group, at, time)
  claim stood_still(group, at, later)
  decreases max(at, 0)

  if group.folders[at].parent is some(parent) {
    stood_still_since_later(group, parent, time, later)
  }
}

proof fn touch_is_excused(began: Instant, sweeps: [Sweep], class: [Stamps], at: Int, group: Group) {
  require 0 <= at < class.size
    and has_dates_of(class[at], group)
    and was_touched(group, class[at].deadline, began)
  require any sweep in sweeps { takes_in_touch(sweep, class, began) }
  require every sweep in sweeps { is_finished(sweep, class) }
  claim excuses_all(sweeps.first_where(sweep => class[at].was_swept_by(sweep)), group)
}
