// Judges every file of every group in a survey.
import ./deadlines { Deadlines }
import ./instant { Instant }
import ./sighting { Sighting }
import ./survey { Gap, Group, Survey }
import ./verdict { Reading, Verdict }

pub type Finding = by_times(Sighting, Reading) | unexamined(Gap)

pub fn Finding.verdict(self) -> Verdict {
  match self {
    :by_times(_, reading) => reading.verdict()
    :unexamined(_) => :unsettled
  }
}

pub data Judged { path: Text, finding: Finding }

pub data GroupFindings { deadline: Instant, files: List<Judged> }

pub fn GroupFindings.count(self, wanted: Verdict) -> Int {
  @files.count(file => file.finding.verdict() == wanted)
}

// Returns the findings for each of the survey's groups, in their order.
pub fn judge_class(now: Survey, deadlines: Deadlines) -> List<GroupFindings> {
  claim result.size == now.groups.size
  claim every at, group in now.groups {
    result[at].deadline == deadlines.for_group(group.name) and covers(result[at], group)
  }

  now.groups.map(group => judge_group(group, now, deadlines.for_group(group.name)))
}

// There's one finding for each file and each gap, and no other.
spec fn covers(findings: GroupFindings, group: Group) -> Bool {
  findings.files.size == group.files.size + group.gaps.size
    and (every at, file in group.files { findings.files[at].path == file.path })
    and (every at, gap in group.gaps { findings.files[group.files.size + at].path == gap.path })
}

fn judge_group(group: Group, now: Survey, deadline: Instant) -> GroupFindings {
  claim result.deadline == deadline and covers(result, group)

  files = sighting.sight_files(group, now.taken, deadline).map(seen => Judged {
    path: seen.file.path,
    finding: :by_times(seen, verdict.read_times(seen, deadline)),
  })

  gaps = group.gaps.map(gap => Judged { path: gap.path, finding: :unexamined(gap) })
  GroupFindings { deadline, files: files + gaps }
}
