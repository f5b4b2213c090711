// Carries what's known of a sweep from the groups' sorted times back to their files.
part of sweeps

spec fn has_dates_of(stamps: Stamps, group: Group) -> Bool {
  stamps.times.is_sorted()
    and (every time in stamps.times {
      group.name != survey.loose_files
        and any file in group.files { file.kind == :regular and file.status.modified == time }
    })
    and (every file in group.files {
      if file.kind == :regular and group.name != survey.loose_files {
        stamps.times.has(file.status.modified)
      }
    })
}

spec fn are_dates_of(class: [Stamps], seen: Survey, deadlines: [Instant]) -> Bool {
  class.size == seen.groups.size and class.size == deadlines.size and every at, stamps in class {
    stamps.deadline == deadlines[at] and has_dates_of(stamps, seen.groups[at])
  }
}

spec fn is_sweep_of(span: Span, class: [Stamps]) -> Bool {
  reached = class.count(group => group.was_swept_by(span))
  reached >= 2
    and reached > class.count(group => group.was_passed_over_by(span))
    and is_unbroken_in(span, class)
}

spec fn is_unbroken_in(burst: Span, class: [Stamps]) -> Bool {
  every time: Instant {
    if burst.from <= time <= burst.to {
      any group in class { has_just_before(group.times, time) }
    }
  }
}

// No late time follows the burst without a long pause.
spec fn is_finished(burst: Span, class: [Stamps]) -> Bool {
  every group in class {
    every time in group.times {
      if time > group.deadline and time > burst.to {
        any pause: Instant { burst.to <= pause < time and is_idle(class, pause) }
      }
    }
  }
}

spec fn is_idle(class: [Stamps], time: Instant) -> Bool {
  every group in class {
    every stamp in group.times { not (0 <= time - stamp < longest_pause) }
  }
}

proof fn pause_finishes_burst(burst: Span, end: Instant, class: [Stamps]) {
  require burst.to <= end and every group in class {
    every time in group.times {
      not (0 < time - end <= longest_pause) and not (max(group.deadline, burst.to) < time <= end)
    }
  }

  claim is_finished(burst, class)

  if Instant.of(end + longest_pause) is some(pause) { prove is_idle(class, pause) }
}

spec fn ends_in_pause(run: Span, times: [Instant]) -> Bool {
  every time in times { not (0 < time - run.to <= longest_pause) }
}

// The runs cover the first `done` times, and all but the last are finished.
spec fn are_runs_so_far(runs: [Span], times: [Instant], done: Int) -> Bool {
  (if runs.last() is some(last) {
    0 < done <= times.size and last.from <= last.to and last.to == times[done - 1]
  } else {
    done == 0
  })
    and (every at, time in times {
      if at < done {
        any run in runs { run.covers(time) }
      }
    })
    and (every at, run in runs {
      if at < runs.size - 1 { ends_in_pause(run, times) }
    })
}

spec fn has_just_before(times: [Instant], time: Instant) -> Bool {
  any stamp in times { 0 <= time - stamp < longest_pause }
}

spec fn is_unbroken(burst: Span, times: [Instant]) -> Bool {
  every time: Instant {
    if burst.from <= time <= burst.to { has_just_before(times, time) }
  }
}

proof fn sweep_rewrote_class(span: Span, class: [Stamps], seen: Survey, deadlines: [Instant]) {
  require are_dates_of(class, seen, deadlines) and is_sweep_of(span, class)
  require every at, group in seen.groups {
    if class[at].was_passed_over_by(span) { not has_spared_file(group, span.from) }
  }

  claim rewrote_groups(span, seen, deadlines)
  claim every own, stamps in class {
    if stamps.was_swept_by(span) { rewrote_class(span, seen, deadlines, own) }
  }

  prove every at, stamps in class {
    stamps.was_swept_by(span)
        == (has_work(seen.groups[at]) and rewrote(span, seen.groups[at], deadlines[at]))
      and stamps.was_passed_over_by(span) == was_passed_over(span, seen.groups[at], deadlines[at])
  }

  prove class.count(group => group.was_swept_by(span)) == range_list(0, deadlines.size)
    .count(at => has_work(seen.groups[at]) and rewrote(span, seen.groups[at], deadlines[at]))
  prove class.count(group => group.was_passed_over_by(span)) == range_list(0, deadlines.size)
    .count(at => was_passed_over(span, seen.groups[at], deadlines[at]))
  prove every time: Instant {
    if span.from <= time <= span.to {
      any group in seen.groups { has_work(group) and was_busy(group, time) }
    }
  }
}

spec fn Stamps.were_touched(self, touch: Period) -> Bool {
  @times.size > 0
    and @deadline < touch.began
    and every time in @times { touch.began <= time <= touch.ended }
}

spec fn Stamps.were_left_out(self, touch: Period) -> Bool {
  @times.size > 0 and @deadline < touch.began and not @were_touched(touch)
}

spec fn shows_touch(class: [Stamps], touch: Period) -> Bool {
  touched = class.count(group => group.were_touched(touch))
  touched >= 2
    and touched > class.count(group => group.were_left_out(touch))
    and (any group in class { group.were_touched(touch) and group.times.has(touch.began) })
    and never_paused(class, touch)
}

spec fn never_paused(class: [Stamps], touch: Period) -> Bool {
  every time: Instant {
    if touch.began <= time < touch.ended { not is_idle(class, time) }
  }
}

spec fn takes_in_touch(span: Span, class: [Stamps], touch: Period) -> Bool {
  span.from <= touch.began and every group in class {
    if group.were_touched(touch) { group.was_swept_by(span) }
  }
}

proof fn burst_takes_in_touch(burst: Span, class: [Stamps], touch: Period) {
  require shows_touch(class, touch) and burst.covers(touch.began) and is_finished(burst, class)
  claim takes_in_touch(burst, class, touch)
  claim class.count(group => group.was_swept_by(burst))
    >= class.count(group => group.were_touched(touch))
  claim class.count(group => group.was_passed_over_by(burst))
    <= class.count(group => group.were_left_out(touch))
}

proof fn touch_shows_in_dates(touch: Period, class: [Stamps], seen: Survey, deadlines: [Instant]) {
  require are_dates_of(class, seen, deadlines) and touched_class(touch, seen, deadlines)
  claim shows_touch(class, touch)
  claim every time: Instant {
    every at, group in seen.groups {
      if deadlines[at] < time <= touch.began and has_work(group) {
        not has_spared_file(group, time)
      }
    }
  } by {
    prove every file in group.files {
      if stood_still(group, file.folder, time) { stood_still(group, file.folder, touch.began) }
    } by {
      stood_still_since_later(group, file.folder, time, touch.began)
    }
  }

  prove never_paused(class, touch)
  prove every at, stamps in class {
    stamps.were_touched(touch) == was_touched(seen.groups[at], deadlines[at], touch)
      and stamps.were_left_out(touch) == was_left_out(seen.groups[at], deadlines[at], touch)
  }

  prove class.count(group => group.were_touched(touch))
    == range_list(0, deadlines.size).count(at => was_touched(seen.groups[at], deadlines[at], touch))
  prove class.count(group => group.were_left_out(touch)) == range_list(0, deadlines.size)
    .count(at => was_left_out(seen.groups[at], deadlines[at], touch))
}

proof fn stood_still_since_later(group: Group, at: Int, time: Instant, later: Instant) {
  require time <= later and stood_still(group, at, time)
  claim stood_still(group, at, later)
  decreases max(at, 0)

  if group.folders[at].parent is some(parent) {
    stood_still_since_later(group, parent, time, later)
  }
}

proof fn touch_is_excused(touch: Period, sweeps: [Sweep], class: [Stamps], at: Int, group: Group) {
  require 0 <= at < class.size
    and has_dates_of(class[at], group)
    and was_touched(group, class[at].deadline, touch)
  require never_paused(class, touch)
    and any sweep in sweeps { takes_in_touch(sweep.span, class, touch) }
  require every sweep in sweeps { is_finished(sweep.span, class) }
  claim excuses_all(sweeps.first_where(sweep => class[at].was_swept_by(sweep.span)), group)
}
