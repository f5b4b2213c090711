// Judges every file of every group in a survey.
import ./deadlines { Deadlines }
import ./history { History }
import ./instant { Instant }
import ./mounts
import ./sighting { Sighting, Visit }
import ./survey { File, Group, Period, Survey }
import ./sweeps { Sweep }
import ./verdict { Finding, Verdict }

pub data Judged { path: Text, finding: Finding }

pub data GroupFindings {
  deadline: Instant,
  files: List<Judged>,
  missing: List<Sighting>,  // files that were seen after the deadline, and haven't been found now
  full_listing: Period?,    // an earlier survey that saw every name that stood at the deadline
}

pub fn GroupFindings.count(self, wanted: Verdict) -> Int {
  @files.count(file => file.finding.verdict() == wanted)
}

// Returns the findings for each of the survey's groups, in their order.
pub fn judge_class(now: Survey, earlier: [Survey], deadlines: Deadlines) -> List<GroupFindings> {
  claim result.size == now.groups.size
  claim every at, group in now.groups {
    result[at].deadline == deadlines.for_group(group.name) and covers(result[at], group)
  }

  claim every at, group in now.groups {
    every index, file in group.files {
      is_fair(result[at].files[index].finding, file, now.taken, deadlines.for_group(group.name))
    }
  }

  claim every at, group in now.groups {
    every index, file in group.files {
      if earlier.is_empty() and now.taken.ended > result[at].deadline {
        (result[at].files[index].finding.verdict() == :on_time)
          == is_undisturbed(file, group, result[at].deadline)
      }
    }
  }

  // A late write is never let off, unless it may have been the teacher's.
  claim every at, group in now.groups {
    every index, file in group.files {
      if earlier.is_empty() and is_late_write(file, now, at, deadlines_of(now, deadlines)) {
        result[at].files[index].finding.verdict() == :changed_later
      }
    }
  }

  records = history.records_of(earlier, now, deadlines)
  swept = sweeps.find(now, now.groups.map(group => deadlines.for_group(group.name)))
  List.filled_by(now.groups.size, at => {
    group = now.groups[at]
    deadline = deadlines.for_group(group.name)
    past = history.of_group(group, now, records, deadline)
    judge_group(
      Visit { group, taken: now.taken, swept: swept[at], missed_by: past.missed_by },
      past,
      deadline,
    )
  })
}

// There's one finding for each file and each gap, and no other.
spec fn covers(findings: GroupFindings, group: Group) -> Bool {
  findings.files.size == group.files.size + group.gaps.size
    and (every at, file in group.files { findings.files[at].path == file.path })
    and (every at, gap in group.gaps {
      findings.files[group.files.size + at].path == gap.path
        and findings.files[group.files.size + at].finding.verdict() == :unsettled
    })
}

// What a group could demand before it accepts a verdict on `file`, or its classmates before they
// do.
spec fn is_fair(finding: Finding, file: File, taken: Period, deadline: Instant) -> Bool {
  match finding {
    :by_times(_, _) => times_allow(finding.verdict(), file, taken, deadline)
    :by_earlier_times(_, then, _) => file.sha256 is not none
      and then.file.sha256 == file.sha256
      and times_allow(finding.verdict(), then.file, then.taken, deadline)
    :altered(_, then) => finding.verdict() == :changed_later
      and then.taken.began > deadline
      and then.file.sha256 is some(was)
      and file.sha256 is some(now)
      and was != now
    :added(absent_from) => finding.verdict() == :changed_later and absent_from.began > deadline
    :unexamined(_) => false
  }
}

spec fn times_allow(given: Verdict, file: File, taken: Period, deadline: Instant) -> Bool {
  match given {
    :on_time => file.status.changed <= deadline or taken.ended <= deadline
    :changed_later => file.status.modified > deadline and file.status.changed > deadline
    :unsettled => true
  }
}

spec fn is_undisturbed(file: File, group: Group, deadline: Instant) -> Bool {
  file.kind == :regular
    and file.status.changed <= deadline
    and mounts.keeps_true_times(group.file_system)
    and not file.status.is_mounted
    and sighting.stayed_in_place(group, file.folder, deadline)
}

spec fn deadlines_of(now: Survey, deadlines: Deadlines) -> [Instant] {
  now.groups.map(group => deadlines.for_group(group.name))
}

spec fn is_late_write(file: File, seen: Survey, at: Int, due: [Instant]) -> Bool {
  group = seen.groups.get(at) else return false
  deadline = due.get(at) else return false
  has_times_of_late_write(file, group, seen.taken, deadline) and not any sweep: Sweep {
    sweep.from <= file.status.modified <= sweep.to and sweeps.rewrote_class(sweep, seen, due, at)
  }
}

spec fn has_times_of_late_write(
  file: File,
  group: Group,
  taken: Period,
  deadline: Instant,
) -> Bool {
  status = file.status
  taken.ended > deadline
    and deadline < status.modified <= status.changed
    and (status.modified % 1_000_000_000 != 0 or status.changed % 1_000_000_000 == 0)
    and mounts.keeps_true_times(group.file_system)
    and not status.is_mounted
    and not sighting.may_be_copied(group, status.modified, deadline)
}

spec fn is_unswept_late_write(file: File, now: Visit, deadline: Instant) -> Bool {
  has_times_of_late_write(file, now.group, now.taken, deadline)
    and not (now.swept.writes is some(sweep) and sweep.from <= file.status.modified <= sweep.to)
}

fn judge_file(file: File, now: Visit, past: History, deadline: Instant) -> Judged {
  claim result.path == file.path and is_fair(result.finding, file, now.taken, deadline)
  claim if past.is_empty() and now.missed_by is none and now.taken.ended > deadline {
    (result.finding.verdict() == :on_time) == is_undisturbed(file, now.group, deadline)
  }

  claim if past.is_empty() and is_unswept_late_write(file, now, deadline) {
    result.finding.verdict() == :changed_later
  }

  finding = verdict.judge(past.looks(file, deadline), now.sight(file, deadline), deadline)
  Judged { path: file.path, finding }
}

fn judge_group(now: Visit, past: History, deadline: Instant) -> GroupFindings {
  claim result.deadline == deadline and covers(result, now.group)
  claim every index, file in now.group.files {
    is_fair(result.files[index].finding, file, now.taken, deadline)
  }

  claim every index, file in now.group.files {
    if past.is_empty() and now.missed_by is none and now.taken.ended > deadline {
      (result.files[index].finding.verdict() == :on_time)
        == is_undisturbed(file, now.group, deadline)
    }
  }

  claim every index, file in now.group.files {
    if past.is_empty() and is_unswept_late_write(file, now, deadline) {
      result.files[index].finding.verdict() == :changed_later
    }
  }

  files = now.group.files.map(file => judge_file(file, now, past, deadline))
  gaps = now.group.gaps.map(gap => Judged { path: gap.path, finding: :unexamined(gap) })
  GroupFindings {
    deadline,
    files: files + gaps,
    missing: past.missing_from(now.group, deadline),
    full_listing: past.full_listing(deadline),
  }
}
