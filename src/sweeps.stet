// Recognizes one command that went over the whole class after the deadline, such as chmod -R or
// cp -r.
part proofs/sweeps

import ./instant { Instant }
import ./mounts
import ./survey { File, Group, Period, Status, Survey }
import ./touches {
  excuses_all, has_spared_file, has_work, rewrote, rewrote_class, rewrote_groups, stood_still,
  touched_class, was_busy, was_left_out, was_passed_over, was_touched,
}

// A command may pause this long between two files, as on a large one.
const longest_pause = 10 * instant.second

// Finding a sweep takes three steps. The class's times are split into runs at each long pause. The
// part of a run from its first late time to its last is a burst, and a burst that reached enough
// groups makes a sweep. Runs and bursts are only spans of time.
pub data Span { from: Instant, to: Instant }

pub fn Span.covers(self, time: Instant) -> Bool { @from <= time <= @to }

// It reached every file in `groups` of the `due` groups whose deadlines had passed.
pub data Sweep { span: Span, groups: Int, due: Int }

// The sweeps that reached all of one group's files.
pub data Swept { status: Sweep? = none, writes: Sweep? = none }

// Returns what swept each of the survey's groups. That and `deadlines` are in the groups' order.
pub fn find(seen: Survey, deadlines: [Instant]) -> List<Swept> {
  require deadlines.size == seen.groups.size
  claim result.size == seen.groups.size
  claim every at, swept in result {
    if swept.writes is some(sweep) { rewrote_class(sweep.span, seen, deadlines, at) }
  }

  // Whatever dates are brought in afterward, the groups that a touch reached keep their excuse.
  claim every touch: Period {
    every at, group in seen.groups {
      if touched_class(touch, seen, deadlines) and was_touched(group, deadlines[at], touch) {
        excuses_all(result[at].writes, group)
      }
    }
  }

  changes = stamps_of(seen, deadlines, status => status.changed)
  writes = stamps_of(seen, deadlines, status => status.modified)
  status_sweeps = sweeps_among(changes)
  write_sweeps = rewrites_among(writes, seen, deadlines)
  prove every touch: Period {
    every at, group in seen.groups {
      if touched_class(touch, seen, deadlines) and was_touched(group, deadlines[at], touch) {
        excuses_all(write_sweeps.first_where(sweep => writes[at].was_swept_by(sweep.span)), group)
      }
    }
  } by {
    touch_shows_in_dates(touch, writes, seen, deadlines)
    touch_is_excused(touch, write_sweeps, writes, at, group)
  }

  List.filled_by(seen.groups.size, at => Swept {
    status: status_sweeps.first_where(sweep => changes[at].was_swept_by(sweep.span)),
    writes: if seen.groups[at].name == survey.loose_files {
      stretched_to_loose(write_sweeps, writes, seen, deadlines, at)
    } else {
      write_sweeps.first_where(sweep => writes[at].was_swept_by(sweep.span))
    },
  })
}

// One kind of time for each of a group's files, sorted.
data Stamps { deadline: Instant, times: List<Instant> }

// Files in no group's folder are left out, so that they never count for or against a sweep.
fn stamps_of(seen: Survey, deadlines: [Instant], pick: fn(Status) -> Instant) -> List<Stamps> {
  List.filled_by(seen.groups.size, at => {
    group = seen.groups[at]
    times: List<Instant> = if group.name == survey.loose_files { [] } else { times_of(group, pick) }
    Stamps { deadline: deadlines[at], times }
  })
}

// Links are left out, since chmod passes them by.
fn times_of(group: Group, pick: fn(Status) -> Instant) -> List<Instant> {
  claim result.is_sorted()
  claim every time in result {
    any file in group.files { file.kind == :regular and pick(file.status) == time }
  }

  claim every file in group.files {
    if file.kind == :regular { result.has(pick(file.status)) }
  }

  group.files.filter(file => file.kind is :regular).map(file => pick(file.status)).sorted()
}

// A sweep leaves no earlier time behind, though later work may have replaced some of its own.
fn Stamps.was_swept_by(self, span: Span) -> Bool {
  @times.first() is some(earliest) and earliest > @deadline and span.covers(earliest)
}

// A group that wasn't due when the sweep began doesn't count against it.
fn Stamps.was_passed_over_by(self, span: Span) -> Bool {
  @deadline < span.from and not @times.is_empty() and not @was_swept_by(span)
}

// An older date may have been set or moved in since the sweep, unless status changes rule that out.
fn was_spared_by(span: Span, group: Group) -> Bool {
  claim result == has_spared_file(group, span.from)

  mounts.keeps_true_times(group.file_system) and group.files.any(file => {
    file.kind is :regular
      and not file.status.is_mounted
      and max(file.status.modified, file.status.changed) < span.from
      and has_still_folders(group, file.folder, span.from)
  })
}

// Whether the folder at `start`, and each one above it, last changed status before `time`.
fn has_still_folders(group: Group, start: Size, time: Instant) -> Bool {
  require start < group.folders.size
  claim result == stood_still(group, start, time)

  var at = start
  while group.folders[at].status.changed < time { at = group.folders[at].parent else return true }

  false
}

// A sweep of writes takes away a verdict of "changed later", so it has to have spared no group.
fn rewrites_among(class: [Stamps], seen: Survey, deadlines: [Instant]) -> List<Sweep> {
  proved require are_dates_of(class, seen, deadlines)
  claim every sweep in result {
    is_finished(sweep.span, class)
      and rewrote_groups(sweep.span, seen, deadlines)
      and every at, stamps in class {
        if stamps.was_swept_by(sweep.span) { rewrote_class(sweep.span, seen, deadlines, at) }
      }
  } by {
    sweep_rewrote_class(sweep.span, class, seen, deadlines)
  }

  claim every touch: Period {
    if touched_class(touch, seen, deadlines) {
      any sweep in result { takes_in_touch(sweep.span, class, touch) }
    }
  } by {
    touch_shows_in_dates(touch, class, seen, deadlines)
  }

  sweeps_among(class).filter(sweep => not spared_a_group(sweep.span, seen, class))
}

// Returns the sweep that reached the loose files, which are the group at `own`. It lasts as long as
// it would if they were one more group's, since they may have come first or last.
fn stretched_to_loose(
  sweeps: [Sweep],
  class: [Stamps],
  seen: Survey,
  deadlines: [Instant],
  own: Size,
) -> Sweep? {
  proved require are_dates_of(class, seen, deadlines)
    and own < class.size
    and seen.groups[own].name == survey.loose_files
  proved require every sweep in sweeps { rewrote_groups(sweep.span, seen, deadlines) }
  claim if result is some(sweep) { rewrote_class(sweep.span, seen, deadlines, own) }

  loose = Stamps {
    deadline: deadlines[own],
    times: times_of(seen.groups[own], status => status.modified),
  }

  if sweeps.is_empty() or loose.times.is_empty() { return none }
  burst = try bursts_among(class + [loose]).first_where(burst => loose.was_swept_by(burst))
  inner = try sweeps.first_where(sweep => burst.covers(sweep.span.from))

  // The prover takes much longer to get from the sorted times back to the files by itself.
  prove every time: Instant {
    if burst.from <= time <= burst.to {
      any group in seen.groups { was_busy(group, time) }
    }
  } by {
    prove has_just_before(loose.times, time)
      or any stamps in class { has_just_before(stamps.times, time) }
  }

  Sweep { ..inner, span: burst }
}

fn spared_a_group(span: Span, seen: Survey, class: [Stamps]) -> Bool {
  require class.size == seen.groups.size
  claim result == any at, group in seen.groups {
    class[at].was_passed_over_by(span) and has_spared_file(group, span.from)
  }

  for at, group in seen.groups {
    if class[at].was_passed_over_by(span) and was_spared_by(span, group) { return true }
  }

  false
}

// A burst of late times is a sweep if it reached at least two groups, and most of those that were
// due.
fn sweeps_among(class: [Stamps]) -> List<Sweep> {
  claim every sweep in result {
    is_sweep_of(sweep.span, class) and is_finished(sweep.span, class)
  }

  claim every touch: Period {
    if shows_touch(class, touch) {
      any sweep in result { takes_in_touch(sweep.span, class, touch) }
    }
  }

  bursts = bursts_among(class)
  counted = bursts.map(burst => {
    groups = class.count(group => group.was_swept_by(burst))
    due = groups + class.count(group => group.was_passed_over_by(burst))
    Sweep { span: burst, groups, due }
  })

  prove every touch: Period {
    every at, burst in bursts {
      if shows_touch(class, touch) and burst.covers(touch.began) {
        takes_in_touch(counted[at].span, class, touch)
          and counted[at].groups >= 2
          and 2 * counted[at].groups > counted[at].due
      }
    }
  } by {
    burst_takes_in_touch(burst, class, touch)
  }

  counted.filter(sweep => sweep.groups >= 2 and 2 * sweep.groups > sweep.due)
}

// Splits the class's late times at each long pause. Time that's spent in a group that isn't due is
// no pause, but a burst doesn't begin or end there.
fn bursts_among(class: [Stamps]) -> List<Span> {
  claim every burst in result { is_unbroken_in(burst, class) and is_finished(burst, class) }
  claim every group in class {
    every time in group.times {
      if time > group.deadline {
        any burst in result { burst.covers(time) }
      }
    }
  }

  times = class.flat_map(group => group.times).sorted()
  late = class.flat_map(group => group.times.filter(time => time > group.deadline)).sorted()
  prove every time in times {
    any group in class { group.times.has(time) }
  }

  prove every group in class {
    every time in group.times {
      times.has(time) and (if time > group.deadline { late.has(time) })
    }
  }

  runs = runs_among(times)
  bursts = runs.filter_map(run => trimmed(run, late))
  prove every run in runs {
    if trimmed(run, late) is some(burst) { bursts.has(burst) }
  }

  prove every run in runs {
    if trimmed(run, late) is some(burst) {
      is_unbroken_in(burst, class) and is_finished(burst, class)
    }
  } by {
    if trimmed(run, late) is some(burst) { pause_finishes_burst(burst, run.to, class) }
  }

  prove every burst in bursts {
    any run in runs { trimmed(run, late) == burst }
  }

  bursts
}

// Splits the times at each long pause.
fn runs_among(times: [Instant]) -> List<Span> {
  proved require times.is_sorted()
  claim every run in result { is_unbroken(run, times) and ends_in_pause(run, times) }
  claim every time in times {
    any run in result { run.covers(time) }
  }

  var runs = List<Span>()
  for done, time in times {
    // Each run ends at one of the times, so one that follows closely leaves no pause in it.
    invariant every run in runs { is_unbroken(run, times) and times.has(run.to) }
    invariant are_runs_so_far(runs, times, done)

    if edit runs.last() is some(run) and time - run.to <= longest_pause {
      run.to = time
    } else {
      runs.push(Span { from: time, to: time })
    }
  }

  runs
}

// Returns the part of the run from its first late time to its last.
fn trimmed(run: Span, late: [Instant]) -> Span? {
  proved require late.is_sorted()
  claim if result is some(burst) { run.covers(burst.from) and run.covers(burst.to) }
  claim every time in late {
    if run.covers(time) { result is some(burst) and burst.covers(time) }
  }

  start = late.partition_point(time => time < run.from)
  end = late.partition_point(time => time <= run.to)
  if start < end { Span { from: late[start], to: late[end - 1] } } else { none }
}
