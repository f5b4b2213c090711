// What the dates have to show of a touch of the class, stated on the survey as it was given.
// Nothing here is built: sweeps.find claims it.
import ./instant { Instant }
import ./mounts
import ./survey { File, Group, Period, Survey }
import ./sweeps { Span, Sweep }

// What has to be true of the dates before a sweep over `span` may excuse the late ones of the group
// `own`.
pub spec fn rewrote_class(span: Span, seen: Survey, deadlines: [Instant], own: Int) -> Bool {
  if deadlines.size != seen.groups.size or not (0 <= own < deadlines.size) { return false }
  if not rewrote(span, seen.groups[own], deadlines[own]) { return false }
  if seen.groups[own].name != survey.loose_files { return rewrote_groups(span, seen, deadlines) }

  // Loose files may have come first or last, but the groups have to show the sweep without them.
  (any inner: Span {
    span.from <= inner.from <= span.to and rewrote_groups(inner, seen, deadlines)
  })
    and (every time: Instant {
      if span.from <= time <= span.to {
        any group in seen.groups { was_busy(group, time) }
      }
    })
}

pub spec fn rewrote_groups(span: Span, seen: Survey, deadlines: [Instant]) -> Bool {
  if deadlines.size != seen.groups.size { return false }
  places = range_list(0, deadlines.size)
  reached =
    places.count(at => has_work(seen.groups[at]) and rewrote(span, seen.groups[at], deadlines[at]))
  passed_over = places.count(at => was_passed_over(span, seen.groups[at], deadlines[at]))
  reached >= 2
    and reached > passed_over
    and (every at, group in seen.groups {
      if was_passed_over(span, group, deadlines[at]) { not has_spared_file(group, span.from) }
    })
    and (every time: Instant {
      if span.from <= time <= span.to {
        any group in seen.groups { has_work(group) and was_busy(group, time) }
      }
    })
}

pub spec fn rewrote(span: Span, group: Group, deadline: Instant) -> Bool {
  is_dated_from(group, max(span.from, deadline + 1))
    and any file in group.files { file.kind == :regular and file.status.modified <= span.to }
}

pub spec fn was_passed_over(span: Span, group: Group, deadline: Instant) -> Bool {
  has_work(group) and deadline < span.from and not rewrote(span, group, deadline)
}

spec fn is_dated_from(group: Group, time: i128) -> Bool {
  every file in group.files {
    if file.kind == :regular { file.status.modified >= time }
  }
}

pub spec fn has_spared_file(group: Group, began: Instant) -> Bool {
  mounts.keeps_true_times(group.file_system) and any file in group.files {
    file.kind == :regular
      and file.status.modified < began
      and not file.status.is_mounted
      and lay_still(file, group, began)
  }
}

// A file of the group was written at `time`, or less than 10 seconds before. That holds at every
// instant between two writes just if they're at most 10 seconds apart, since the later one counts
// for its own instant.
pub spec fn was_busy(group: Group, time: Instant) -> Bool {
  any file in group.files {
    file.kind == :regular and 0 <= time - file.status.modified < 10_000_000_000
  }
}

// During `touch`, every file of at least two groups, and of most that were due, got a late date. It
// took any time, but never paused for over 10 seconds, counting what it did in groups that weren't
// due. The other due groups' files may have any dates, but none has lain still since.
pub spec fn touched_class(touch: Period, seen: Survey, deadlines: [Instant]) -> Bool {
  if deadlines.size != seen.groups.size { return false }
  places = range_list(0, deadlines.size)
  touched = places.count(at => was_touched(seen.groups[at], deadlines[at], touch))
  touched >= 2
    and touched > places.count(at => was_left_out(seen.groups[at], deadlines[at], touch))
    and (any at, group in seen.groups {
      was_touched(group, deadlines[at], touch) and any file in group.files {
        file.kind == :regular and file.status.modified == touch.began
      }
    })
    and (every time: Instant {
      if touch.began <= time < touch.ended {
        any group in seen.groups { has_work(group) and was_busy(group, time) }
      }
    })
    and (every at, group in seen.groups {
      every file in group.files {
        if has_work(group) and deadlines[at] < touch.began and file.kind == :regular {
          not lay_still(file, group, touch.began)
        }
      }
    })
}

pub spec fn was_touched(group: Group, deadline: Instant, touch: Period) -> Bool {
  has_work(group) and deadline < touch.began and every file in group.files {
    if file.kind == :regular { touch.began <= file.status.modified <= touch.ended }
  }
}

pub spec fn was_left_out(group: Group, deadline: Instant, touch: Period) -> Bool {
  has_work(group) and deadline < touch.began and not was_touched(group, deadline, touch)
}

pub spec fn excuses_all(writes: Sweep?, group: Group) -> Bool {
  writes is some(sweep) and every file in group.files {
    if file.kind == :regular { sweep.span.from <= file.status.modified <= sweep.span.to }
  }
}

pub spec fn has_work(group: Group) -> Bool {
  group.name != survey.loose_files and any file in group.files { file.kind == :regular }
}

// Neither the file nor any folder above it, up to the group's own, has changed status since `time`.
spec fn lay_still(file: File, group: Group, time: Instant) -> Bool {
  file.status.changed < time and stood_still(group, file.folder, time)
}

pub spec fn stood_still(group: Group, at: Int, time: Instant) -> Bool {
  decreases max(at, 0)

  folder = group.folders.get(at) else return false
  if folder.status.changed >= time { return false }
  parent = folder.parent else return true
  parent < at and stood_still(group, parent, time)
}
