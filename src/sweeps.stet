// Recognizes one command that went over the whole class after the deadline, such as chmod -R or
// cp -r.
part proofs/sweeps

import ./instant { Instant }
import ./survey { File, Group, Status, Survey }

// A command may pause this long between two files, as on a large one.
const longest_pause = 10 * instant.second

// It reached every file in `groups` of the `due` groups whose deadlines had passed.
pub data Sweep { from: Instant, to: Instant, groups: Int, due: Int }

pub fn Sweep.covers(self, time: Instant) -> Bool { @from <= time <= @to }

// The sweeps that reached all of one group's files.
pub data Swept { status: Sweep? = none, writes: Sweep? = none }

// Returns what swept each of the survey's groups. That and `deadlines` are in the groups' order.
pub fn find(seen: Survey, deadlines: [Instant]) -> List<Swept> {
  require deadlines.size == seen.groups.size
  claim result.size == seen.groups.size
  claim every at, swept in result {
    if swept.writes is some(sweep) { rewrote_class(sweep, seen, deadlines, at) }
  }

  // Whatever dates are brought in afterward, the groups that a touch reached keep their excuse.
  claim every began: Instant {
    every at, group in seen.groups {
      if touched_class(began, seen, deadlines) and was_touched(group, deadlines[at], began) {
        result[at].writes is some(sweep) and every file in group.files {
          if file.kind == :regular { sweep.from <= file.status.modified <= sweep.to }
        }
      }
    }
  }

  changes = stamps_of(seen, deadlines, status => status.changed)
  writes = stamps_of(seen, deadlines, status => status.modified)
  status_sweeps = sweeps_among(changes)

  // A sweep of writes takes away a verdict of "changed later", so it has to have spared no group.
  write_sweeps =
    sweeps_among(writes).filter(sweep => not writes.any(group => group.was_spared_by(sweep)))

  prove every sweep in write_sweeps {
    every at, stamps in writes {
      if stamps.was_swept_by(sweep) { rewrote_class(sweep, seen, deadlines, at) }
    }
  } by {
    sweep_rewrote_class(sweep, writes, seen, deadlines, at)
  }

  List.filled_by(seen.groups.size, at => Swept {
    status: status_sweeps.first_where(sweep => changes[at].was_swept_by(sweep)),
    writes: write_sweeps.first_where(sweep => writes[at].was_swept_by(sweep)),
  })
}

// What has to be true of the dates before a sweep may excuse the late ones of the group `own`.
pub spec fn rewrote_class(sweep: Sweep, seen: Survey, deadlines: [Instant], own: Int) -> Bool {
  if deadlines.size != seen.groups.size or not (0 <= own < deadlines.size) { return false }
  places = range_list(0, deadlines.size)
  reached = places.count(at => rewrote(sweep, seen.groups[at], deadlines[at]))
  due = places.count(at => was_due(sweep, seen.groups[at], deadlines[at]))
  rewrote(sweep, seen.groups[own], deadlines[own])
    and reached >= 2
    and 2 * reached > due
    and (every at, group in seen.groups {
      if was_due(sweep, group, deadlines[at]) { is_dated_from(group, sweep.from) }
    })
    and (every time: Instant {
      if sweep.from <= time <= sweep.to { was_busy(seen, time) }
    })
}

spec fn rewrote(sweep: Sweep, group: Group, deadline: Instant) -> Bool {
  group.name != survey.loose_files
    and is_dated_from(group, max(sweep.from, deadline + 1))
    and any file in group.files { file.kind == :regular and file.status.modified <= sweep.to }
}

spec fn was_due(sweep: Sweep, group: Group, deadline: Instant) -> Bool {
  group.name != survey.loose_files
    and deadline < sweep.to
    and any file in group.files { file.kind == :regular }
}

spec fn is_dated_from(group: Group, time: i128) -> Bool {
  every file in group.files {
    if file.kind == :regular { file.status.modified >= time }
  }
}

// Some file of the class was written in the 10 seconds up to `time`.
spec fn was_busy(seen: Survey, time: Instant) -> Bool {
  any group in seen.groups {
    any file in group.files { 0 <= time - file.status.modified <= 10_000_000_000 }
  }
}

// In the 10 seconds from `began`, every file of at least two groups and of most groups got a late
// date. The other groups' files may have any dates, but none has lain still since.
pub spec fn touched_class(began: Instant, seen: Survey, deadlines: [Instant]) -> Bool {
  if deadlines.size != seen.groups.size { return false }
  places = range_list(0, deadlines.size)
  touched = places.count(at => was_touched(seen.groups[at], deadlines[at], began))
  touched >= 2
    and 2 * touched > places.count(at => has_work(seen.groups[at]))
    and (any at, group in seen.groups {
      was_touched(group, deadlines[at], began)
        and any file in group.files { file.kind == :regular and file.status.modified == began }
    })
    and (every group in seen.groups {
      every file in group.files {
        if has_work(group) and file.kind == :regular { not lay_still(file, group, began) }
      }
    })
}

pub spec fn was_touched(group: Group, deadline: Instant, began: Instant) -> Bool {
  has_work(group) and deadline < began and every file in group.files {
    if file.kind == :regular { 0 <= file.status.modified - began <= 10_000_000_000 }
  }
}

spec fn has_work(group: Group) -> Bool {
  group.name != survey.loose_files and any file in group.files { file.kind == :regular }
}

// Neither the file nor any folder above it, up to the group's own, has changed status since `time`.
spec fn lay_still(file: File, group: Group, time: Instant) -> Bool {
  file.status.changed < time and stood_still(group, file.folder, time)
}

spec fn stood_still(group: Group, at: Int, time: Instant) -> Bool {
  decreases max(at, 0)

  folder = group.folders.get(at) else return false
  if folder.status.changed >= time { return false }
  parent = folder.parent else return true
  parent < at and stood_still(group, parent, time)
}

// One kind of time for each of a group's files, sorted.
data Stamps { deadline: Instant, times: List<Instant> }

// Links are left out, since chmod passes them by, and so are files in no group.
fn stamps_of(seen: Survey, deadlines: [Instant], pick: fn(Status) -> Instant) -> List<Stamps> {
  List.filled_by(seen.groups.size, at => {
    Stamps { deadline: deadlines[at], times: times_of(seen.groups[at], pick) }
  })
}

fn times_of(group: Group, pick: fn(Status) -> Instant) -> List<Instant> {
  claim result.is_sorted()
  claim every time in result {
    group.name != survey.loose_files
      and any file in group.files { file.kind == :regular and pick(file.status) == time }
  }

  claim every file in group.files {
    if file.kind == :regular and group.name != survey.loose_files { result.has(pick(file.status)) }
  }

  files = group.files.filter(file => file.kind is :regular and group.name != survey.loose_files)
  files.map(file => pick(file.status)).sorted()
}

// A sweep leaves no earlier time behind, though later work may have replaced some of its own.
fn Stamps.was_swept_by(self, sweep: Sweep) -> Bool {
  @times.first() is some(earliest) and earliest > @deadline and sweep.covers(earliest)
}

fn Stamps.was_spared_by(self, sweep: Sweep) -> Bool {
  @was_due_at(sweep.to) and @times.first() is some(earliest) and earliest < sweep.from
}

fn Stamps.was_due_at(self, time: Instant) -> Bool { @deadline < time and not @times.is_empty() }

// A burst of late times is a sweep if it reached at least two groups, and most of those that were
// due.
fn sweeps_among(class: [Stamps]) -> List<Sweep> {
  claim every sweep in result { is_sweep_of(sweep, class) }

  late = class.flat_map(group => group.times.filter(time => time > group.deadline)).sorted()
  var bursts = List<Sweep>()
  prove every time in late {
    any group in class { group.times.has(time) }
  }

  for time in late {
    invariant every burst in bursts { is_unbroken(burst, late) and late.has(burst.to) }

    if edit bursts.last() is some(burst) and time - burst.to <= longest_pause {
      burst.to = time
    } else {
      bursts.push(Sweep { from: time, to: time, groups: 0, due: 0 })
    }
  }

  bursts
    .map(burst => Sweep {
      ..burst,
      groups: class.count(group => group.was_swept_by(burst)),
      due: class.count(group => group.was_due_at(burst.to)),
    })
    .filter(sweep => sweep.groups >= 2 and 2 * sweep.groups > sweep.due)
}
