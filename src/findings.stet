// Judges every file of every group in a survey.
import ./deadlines { Deadlines }
import ./history { History }
import ./instant { Instant }
import ./sighting { Sighting, Visit }
import ./survey { Group, Period, Survey }
import ./sweeps
import ./verdict { Finding, Verdict }

pub data Judged { path: Text, finding: Finding }

pub data GroupFindings {
  deadline: Instant,
  files: List<Judged>,
  missing: List<Sighting>,  // files that were seen after the deadline, and haven't been found now
  full_listing: Period?,    // an earlier survey that saw every name that stood at the deadline
}

pub fn GroupFindings.count(self, wanted: Verdict) -> Int {
  @files.count(file => file.finding.verdict() == wanted)
}

// Returns the findings for each of the survey's groups, in their order.
pub fn judge_class(now: Survey, earlier: [Survey], deadlines: Deadlines) -> List<GroupFindings> {
  claim result.size == now.groups.size
  claim every at, group in now.groups {
    result[at].deadline == deadlines.for_group(group.name) and covers(result[at], group)
  }

  records = history.records_of(earlier, deadlines)
  swept = sweeps.find(now, deadlines)
  List.filled_by(now.groups.size, at => {
    group = now.groups[at]
    deadline = deadlines.for_group(group.name)
    past = history.of_group(group, records, deadline)
    judge_group(
      Visit { group, taken: now.taken, swept: swept[at], missed_by: past.missed_by },
      past,
      deadline,
    )
  })
}

// There's one finding for each file and each gap, and no other.
spec fn covers(findings: GroupFindings, group: Group) -> Bool {
  findings.files.size == group.files.size + group.gaps.size
    and (every at, file in group.files { findings.files[at].path == file.path })
    and (every at, gap in group.gaps { findings.files[group.files.size + at].path == gap.path })
}

fn judge_group(now: Visit, past: History, deadline: Instant) -> GroupFindings {
  claim result.deadline == deadline and covers(result, now.group)

  files = now.group.files.map(file => {
    Judged {
      path: file.path,
      finding: verdict.judge(past.looks(file, deadline), now.sight(file, deadline), deadline),
    }
  })

  gaps = now.group.gaps.map(gap => Judged { path: gap.path, finding: :unexamined(gap) })
  GroupFindings {
    deadline,
    files: files + gaps,
    missing: past.missing_from(now.group, deadline),
    full_listing: past.full_listing(deadline),
  }
}
