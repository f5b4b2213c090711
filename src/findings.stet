// Judges every file of every group in a survey.
part proofs/findings

import ./deadlines { Deadlines }
import ./departures { Departures }
import ./fairness
import ./harms
import ./history { Case, History }
import ./instant { Instant }
import ./matching
import ./sighting { Visit }
import ./survey { File, Group, Period, Survey }
import ./sweeps
import ./touches
import ./verdict { Finding, Verdict }

pub data Judged { path: Text, finding: Finding }

pub data GroupFindings {
  deadline: Instant,
  files: List<Judged>,
  departures: Departures,
  full_listing: Period?,  // an earlier survey that saw every name that stood at the deadline
}

pub fn GroupFindings.count(self, wanted: Verdict) -> Int {
  @files.count(file => file.finding.verdict() == wanted)
}

// Returns the findings for each of the survey's groups, in their order.
pub fn judge_class(now: Survey, earlier: [Survey], deadlines: Deadlines) -> List<GroupFindings> {
  claim result.size == now.groups.size
  claim every at, group in now.groups {
    result[at].deadline == deadlines.for_group(group.name) and covers(result[at], group)
  }

  // No group is judged against a moment before the class's deadline.
  claim every found in result { found.deadline >= deadlines.common }

  claim every at, group in now.groups {
    result[at].files.size == group.files.size + group.gaps.size
  }

  // Each verdict rests on the file's own times, or on its group's part of a survey that was given.
  claim every at, group in now.groups {
    every index, file in group.files {
      fairness.is_fair(result[at].files[index].finding, file, Case(group, now, earlier, deadlines))
    }
  }

  // A program that left everything unsettled would be fair, so some verdicts have to be given.
  claim every at, group in now.groups {
    every index, file in group.files {
      fairness.is_firm(
        result[at].files[index].finding.verdict(),
        file,
        fairness.may_be_swept(
          file,
          now,
          now.groups.map(each => deadlines.for_group(each.name)),
          at,
        ),
        Case(group, now, earlier, deadlines),
      )
    }
  }

  // No status change gets a file accused, no date clears late work, and no classmate excuses it.
  claim every at, group in now.groups {
    every index, file in group.files {
      harms.is_harmless(
        result[at].files[index].finding.verdict(),
        file,
        Case(group, now, earlier, deadlines),
      )
    }
  }

  claim every at, group in now.groups {
    every index, file in group.files {
      if earlier.is_empty() and now.taken.ended > result[at].deadline {
        (result[at].files[index].finding.verdict() == :on_time)
          == fairness.is_undisturbed(file, group, result[at].deadline)
      }
    }
  }

  // The teacher is told if other work was under a file's name just after the deadline.
  claim every at, group in now.groups {
    every index, file in group.files {
      harms.hides_no_replacement(
        result[at].files[index].finding,
        file,
        Case(group, now, earlier, deadlines),
      )
    }
  }

  // A touch of the class gets no group that it reached accused, whatever dates the others bring in.
  claim every touch: Period {
    every at, group in now.groups {
      every index, file in group.files {
        if earlier.is_empty()
            and touches.touched_class(
              touch,
              now,
              now.groups.map(each => deadlines.for_group(each.name)),
            )
            and touches.was_touched(group, result[at].deadline, touch)
            and file.kind == :regular {
          result[at].files[index].finding.verdict() != :changed_later
        }
      }
    }
  }

  records = matching.records_of(earlier, now, deadlines)
  swept = sweeps.find(now, now.groups.map(group => deadlines.for_group(group.name)))
  List.filled_by(now.groups.size, at => {
    group = now.groups[at]
    past = history.of_group(Case(group, now, earlier, deadlines), records)
    judge_group(
      Visit { group, taken: now.taken, swept: swept[at], missed_by: past.missed_by },
      past,
    )
  })
}

// There's one finding for each file and each gap, and no other.
spec fn covers(findings: GroupFindings, group: Group) -> Bool {
  findings.files.size == group.files.size + group.gaps.size
    and (every at, file in group.files { findings.files[at].path == file.path })
    and (every at, gap in group.gaps {
      findings.files[group.files.size + at].path == gap.path
        and findings.files[group.files.size + at].finding.verdict() == :unsettled
    })
}

spec fn is_visit_for(now: Visit, past: History) -> Bool {
  now.group == past.case.group
    and now.taken == past.case.now.taken
    and now.missed_by == past.missed_by
    and (now.swept.writes is none or not harms.has_older_work(past.case))
}

spec fn is_right(finding: Finding, file: File, now: Visit, case: Case) -> Bool {
  is_swept =
    now.swept.writes is some(sweep) and sweep.span.from <= file.status.modified <= sweep.span.to
  fairness.is_fair(finding, file, case)
    and fairness.is_firm(finding.verdict(), file, is_swept, case)
    and harms.is_harmless(finding.verdict(), file, case)
    and harms.hides_no_replacement(finding, file, case)
    and (if is_swept and case.earlier.is_empty() { finding.verdict() != :changed_later })
}

fn judge_file(file: File, now: Visit, past: History) -> Judged {
  proved require is_visit_for(now, past)
  claim result.path == file.path and is_right(result.finding, file, now, past.case)

  deadline = past.case.deadline
  looks = past.looks(file)
  finding = verdict.judge(looks, now.sight(file, deadline), deadline)
  proof judge_is_right(finding, looks, file, now, past)
  Judged { path: file.path, finding }
}

fn judge_group(now: Visit, past: History) -> GroupFindings {
  proved require is_visit_for(now, past)
  claim result.deadline == past.case.deadline and covers(result, now.group)
  claim every index, file in now.group.files {
    is_right(result.files[index].finding, file, now, past.case)
  }

  files = now.group.files.map(file => judge_file(file, now, past))
  gaps = now.group.gaps.map(gap => Judged { path: gap.path, finding: :unexamined(gap) })
  GroupFindings {
    deadline: past.case.deadline,
    files: files + gaps,
    departures: departures.of_group(past),
    full_listing: past.full_listing(),
  }
}
