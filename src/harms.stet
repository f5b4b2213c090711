// What must never happen to a group or its classmates, said without the rules that decide a
// verdict. findings.judge_class claims it.
import ./fairness
import ./history { Case }
import ./instant { Instant }
import ./survey { File, Survey }
import ./verdict { Finding, Verdict }

pub spec fn is_harmless(given: Verdict, file: File, case: Case) -> Bool {
  opaque

  (if is_as_handed_in(file, case) or is_same_early_file(file, case) { given != :changed_later })
    and (if is_late_work(file, case) or is_superseded(file, case) { given != :on_time })
    and (if is_single_late_edit(file, case) { given == :changed_later })
}

pub proof fn rules_do_no_harm(finding: Finding, file: File, is_swept: Bool, case: Case) {
  require fairness.is_fair(finding, file, case)
    and fairness.is_firm(finding.verdict(), file, is_swept, case)
  require if is_swept { not has_older_work(case) }
  claim is_harmless(finding.verdict(), file, case)
}

// If the first survey after the deadline saw other work under this name, the evidence is never just
// the times of the file that has the name now.
pub spec fn hides_no_replacement(finding: Finding, file: File, case: Case) -> Bool {
  every saved in case.earlier {
    if fairness.is_first_after(saved, case) and fairness.saw_other_contents(file, saved, case) {
      finding is not :by_times(_, _) | :by_earlier_times(_, _, _)
    }
  }
}

// Its date is early, and every survey of the group has it where it is. At most, its status changed.
spec fn is_as_handed_in(file: File, case: Case) -> Bool {
  file.status.modified <= case.deadline and every saved in case.earlier {
    if fairness.part_of(saved, case) is some(part) {
      fairness.has_path(part, file.path)
        and (every then in part.files {
          if then.path == file.path { then.sha256 == file.sha256 }
        })
        and (every then in part.files {
          if then.sha256 == file.sha256 { then.status.modified <= case.deadline }
        })
    }
  }
}

// Its date is early, and every survey of the group has this very file as it is, under any name.
spec fn is_same_early_file(file: File, case: Case) -> Bool {
  file.status.modified <= case.deadline and every saved in case.earlier {
    if fairness.part_of(saved, case) is some(part) {
      (any then in part.files { fairness.is_one_file(then, file) }) and every then in part.files {
        if fairness.is_one_file(then, file) {
          fairness.has_same_contents(then, file) and then.status.modified <= case.deadline
        }
      }
    }
  }
}

// Whatever dates these contents were given, no survey saw any sign of them before the deadline.
spec fn is_late_work(file: File, case: Case) -> Bool {
  case.now.taken.ended > case.deadline
    and file.status.changed > case.deadline
    and every saved in case.earlier { has_no_early_sign(saved, file.sha256, case.deadline) }
}

spec fn has_no_early_sign(saved: Survey, checksum: Text?, deadline: Instant) -> Bool {
  every group in saved.groups {
    every then in group.files {
      if then.sha256 == checksum {
        saved.taken.ended > deadline and then.status.changed > deadline
      }
    }
  }
}

// Its status is late, and the group had other work under its name when it was first surveyed after
// the deadline, or in the latest survey if there's none after it.
spec fn is_superseded(file: File, case: Case) -> Bool {
  case.now.taken.ended > case.deadline
    and file.status.changed > case.deadline
    and any saved in case.earlier {
      fairness.saw_other_contents(file, saved, case)
        and (fairness.is_first_after(saved, case) or is_latest(saved, case))
    }
}

spec fn is_latest(saved: Survey, case: Case) -> Bool {
  saved.taken.began <= case.deadline and every other in case.earlier {
    if other.taken.began >= saved.taken.began { other == saved }
  }
}

// A late write beside older work can't be the teacher's, whatever the rest of the class did.
spec fn is_single_late_edit(file: File, case: Case) -> Bool {
  case.earlier.is_empty()
    and fairness.is_late_write(file, case.group, case.now.taken, case.deadline)
    and has_older_work(case)
}

pub spec fn has_older_work(case: Case) -> Bool {
  any older in case.group.files {
    older.kind == :regular and older.status.modified <= case.deadline
  }
}
