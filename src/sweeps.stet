// Recognizes one command that went over the whole class after the deadline, such as chmod -R or
// cp -r.
import ./instant { Instant }
import ./survey { Status, Survey }

// A command may pause this long between two files, as on a large one.
const longest_pause = 10 * instant.second

// It reached every file in `groups` of the `due` groups whose deadlines had passed.
pub data Sweep { from: Instant, to: Instant, groups: Int, due: Int }

pub fn Sweep.covers(self, time: Instant) -> Bool { @from <= time <= @to }

// The sweeps that reached all of one group's files.
pub data Swept { status: Sweep? = none, writes: Sweep? = none }

// Returns what swept each of the survey's groups. That and `deadlines` are in the groups' order.
pub fn find(seen: Survey, deadlines: [Instant]) -> List<Swept> {
  require deadlines.size == seen.groups.size

  changes = stamps_of(seen, deadlines, status => status.changed)
  writes = stamps_of(seen, deadlines, status => status.modified)
  status_sweeps = sweeps_among(changes)

  // A sweep of writes takes away a verdict of "changed later", so it has to have spared no group.
  write_sweeps =
    sweeps_among(writes).filter(sweep => not writes.any(group => group.was_spared_by(sweep)))
  List.filled_by(seen.groups.size, at => Swept {
    status: status_sweeps.first_where(sweep => changes[at].was_swept_by(sweep)),
    writes: write_sweeps.first_where(sweep => writes[at].was_swept_by(sweep)),
  })
}

// One kind of time for each of a group's files, sorted.
data Stamps { deadline: Instant, times: List<Instant> }

// Links are left out, since chmod passes them by, and so are files in no group.
fn stamps_of(seen: Survey, deadlines: [Instant], pick: fn(Status) -> Instant) -> List<Stamps> {
  List.filled_by(seen.groups.size, at => {
    group = seen.groups[at]
    files = group.files.filter(file => file.kind is :regular and group.name != survey.loose_files)
    Stamps { deadline: deadlines[at], times: files.map(file => pick(file.status)).sorted() }
  })
}

// A sweep leaves no earlier time behind, though later work may have replaced some of its own.
fn Stamps.was_swept_by(self, sweep: Sweep) -> Bool {
  @times.first() is some(earliest) and earliest > @deadline and sweep.covers(earliest)
}

fn Stamps.was_spared_by(self, sweep: Sweep) -> Bool {
  @was_due_at(sweep.to) and @times.first() is some(earliest) and earliest < sweep.from
}

fn Stamps.was_due_at(self, time: Instant) -> Bool { @deadline < time and not @times.is_empty() }

// A burst of late times is a sweep if it reached at least two groups, and most of those that were
// due.
fn sweeps_among(class: [Stamps]) -> List<Sweep> {
  late = class.flat_map(group => group.times.filter(time => time > group.deadline)).sorted()
  var bursts = List<Sweep>()
  for time in late {
    if edit bursts.last() is some(burst) and time - burst.to <= longest_pause {
      burst.to = time
    } else {
      bursts.push(Sweep { from: time, to: time, groups: 0, due: 0 })
    }
  }

  bursts
    .map(burst => Sweep {
      ..burst,
      groups: class.count(group => group.was_swept_by(burst)),
      due: class.count(group => group.was_due_at(burst.to)),
    })
    .filter(sweep => sweep.groups >= 2 and 2 * sweep.groups > sweep.due)
}
