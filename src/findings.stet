// Judges every file of every group in a survey.
import ./deadlines { Deadlines }
import ./fairness
import ./history { Case, History }
import ./instant { Instant }
import ./mounts
import ./sighting { Sighting, Visit }
import ./survey { File, Group, Period, Survey }
import ./sweeps { Sweep }
import ./verdict { Finding, Verdict }

pub data Judged { path: Text, finding: Finding }

pub data GroupFindings {
  deadline: Instant,
  files: List<Judged>,
  missing: List<Sighting>,  // files that were seen after the deadline, and haven't been found now
  full_listing: Period?,    // an earlier survey that saw every name that stood at the deadline
}

pub fn GroupFindings.count(self, wanted: Verdict) -> Int {
  @files.count(file => file.finding.verdict() == wanted)
}

// Returns the findings for each of the survey's groups, in their order.
pub fn judge_class(now: Survey, earlier: [Survey], deadlines: Deadlines) -> List<GroupFindings> {
  claim result.size == now.groups.size
  claim every at, group in now.groups {
    result[at].deadline == deadlines.for_group(group.name) and covers(result[at], group)
  }

  // Each verdict rests on the file's own times, or on its group's part of a survey that was given.
  claim every at, group in now.groups {
    every index, file in group.files {
      fairness.is_fair(result[at].files[index].finding, file, Case {
        group,
        now,
        earlier,
        deadline: deadlines.for_group(group.name),
      })
    }
  }

  claim every at, group in now.groups {
    every index, file in group.files {
      if earlier.is_empty() and now.taken.ended > result[at].deadline {
        (result[at].files[index].finding.verdict() == :on_time)
          == fairness.is_undisturbed(file, group, result[at].deadline)
      }
    }
  }

  // A late write is never let off, unless it may have been the teacher's.
  claim every at, group in now.groups {
    every index, file in group.files {
      if earlier.is_empty() and is_late_write(file, now, at, deadlines_of(now, deadlines)) {
        result[at].files[index].finding.verdict() == :changed_later
      }
    }
  }

  records = history.records_of(earlier, now, deadlines)
  swept = sweeps.find(now, now.groups.map(group => deadlines.for_group(group.name)))
  List.filled_by(now.groups.size, at => {
    group = now.groups[at]
    deadline = deadlines.for_group(group.name)
    past = history.of_group(Case { group, now, earlier, deadline }, records)
    judge_group(
      Visit { group, taken: now.taken, swept: swept[at], missed_by: past.missed_by },
      past,
      deadline,
    )
  })
}

// There's one finding for each file and each gap, and no other.
spec fn covers(findings: GroupFindings, group: Group) -> Bool {
  findings.files.size == group.files.size + group.gaps.size
    and (every at, file in group.files { findings.files[at].path == file.path })
    and (every at, gap in group.gaps {
      findings.files[group.files.size + at].path == gap.path
        and findings.files[group.files.size + at].finding.verdict() == :unsettled
    })
}

spec fn deadlines_of(now: Survey, deadlines: Deadlines) -> [Instant] {
  now.groups.map(group => deadlines.for_group(group.name))
}

spec fn is_late_write(file: File, seen: Survey, at: Int, due: [Instant]) -> Bool {
  group = seen.groups.get(at) else return false
  deadline = due.get(at) else return false
  has_times_of_late_write(file, group, seen.taken, deadline) and not any sweep: Sweep {
    sweep.from <= file.status.modified <= sweep.to and sweeps.rewrote_class(sweep, seen, due, at)
  }
}

spec fn has_times_of_late_write(
  file: File,
  group: Group,
  taken: Period,
  deadline: Instant,
) -> Bool {
  status = file.status
  taken.ended > deadline
    and deadline < status.modified <= status.changed
    and (status.modified % 1_000_000_000 != 0 or status.changed % 1_000_000_000 == 0)
    and mounts.keeps_true_times(group.file_system)
    and not status.is_mounted
    and not sighting.may_be_copied(group, status.modified, deadline)
}

spec fn is_unswept_late_write(file: File, now: Visit, deadline: Instant) -> Bool {
  has_times_of_late_write(file, now.group, now.taken, deadline)
    and not (now.swept.writes is some(sweep) and sweep.from <= file.status.modified <= sweep.to)
}

spec fn is_visit_for(now: Visit, past: History, deadline: Instant) -> Bool {
  now.group == past.case.group
    and now.taken == past.case.now.taken
    and now.missed_by == past.missed_by
    and deadline == past.case.deadline
}

fn judge_file(file: File, now: Visit, past: History, deadline: Instant) -> Judged {
  proved require is_visit_for(now, past, deadline)
  claim result.path == file.path and fairness.is_fair(result.finding, file, past.case)
  claim if past.is_empty() and now.missed_by is none and now.taken.ended > deadline {
    (result.finding.verdict() == :on_time) == fairness.is_undisturbed(file, now.group, deadline)
  }

  claim if past.is_empty() and is_unswept_late_write(file, now, deadline) {
    result.finding.verdict() == :changed_later
  }

  finding = verdict.judge(past.looks(file), now.sight(file, deadline), deadline)
  Judged { path: file.path, finding }
}

fn judge_group(now: Visit, past: History, deadline: Instant) -> GroupFindings {
  proved require is_visit_for(now, past, deadline)
  claim result.deadline == deadline and covers(result, now.group)
  claim every index, file in now.group.files {
    fairness.is_fair(result.files[index].finding, file, past.case)
  }

  claim every index, file in now.group.files {
    if past.is_empty() and now.missed_by is none and now.taken.ended > deadline {
      (result.files[index].finding.verdict() == :on_time)
        == fairness.is_undisturbed(file, now.group, deadline)
    }
  }

  claim every index, file in now.group.files {
    if past.is_empty() and is_unswept_late_write(file, now, deadline) {
      result.files[index].finding.verdict() == :changed_later
    }
  }

  files = now.group.files.map(file => judge_file(file, now, past, deadline))
  gaps = now.group.gaps.map(gap => Judged { path: gap.path, finding: :unexamined(gap) })
  GroupFindings {
    deadline,
    files: files + gaps,
    missing: past.missing_from(now.group, deadline),
    full_listing: past.full_listing(deadline),
  }
}
