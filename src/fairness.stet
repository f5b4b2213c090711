// What a verdict has to rest on, stated on the surveys as they were given. Nothing here is built:
// findings.judge_class claims it.
import ./deadlines { Deadlines }
import ./history { Case }
import ./instant { Instant }
import ./mounts
import ./sighting { Sighting }
import ./survey { File, Group, Period, Survey }
import ./sweeps { Span }
import ./touches
import ./verdict { Finding, Replacement, Verdict }

// What a group could demand before it accepts a verdict on `file`, or its classmates before they
// do.
pub spec fn is_fair(finding: Finding, file: File, case: Case) -> Bool {
  match finding {
    :by_times(seen, _) | :took_name(seen, _, _) => seen.file == file
      and times_allow(
        finding.verdict(),
        file,
        case.group,
        case.now.taken,
        was_ever_missed(case),
        case.deadline,
      )
      and (if finding is :took_name(_, _, replacement) {
        any saved in case.earlier { saw_replacement(replacement, saved, file, case) }
      })
    :unexamined(_) => false
    else => any saved in case.earlier { rests_on(finding, saved, file, case) }
  }
}

// The finding's evidence is in this group's part of `saved`, and is enough for its verdict.
pub spec fn rests_on(finding: Finding, saved: Survey, file: File, case: Case) -> Bool {
  part = part_of(saved, case) else return false
  match finding {
    :by_earlier_times(_, then, _) => then.taken == saved.taken
      and part.files.has(then.file)
      and has_same_contents(then.file, file)
      and (finding.verdict() != :changed_later
        or (then.file.path == file.path and not saw_itself_early(file, part, case))
        or not may_be_renamed(file, part, case))
      and not saw_other_contents(file, saved, case)
      and (finding.verdict() != :on_time or not is_overtaken(saved.taken, file, case))
      and times_allow(
        finding.verdict(),
        then.file,
        part,
        saved.taken,
        was_missed_before(saved, case),
        case.deadline,
      )
    :altered(_, then) => finding.verdict() == :changed_later
      and then.taken == saved.taken
      and saved.taken.began > case.deadline
      and part.files.has(then.file)
      and then.file.path == file.path
      and has_other_contents(then.file, file)
      and (is_one_file(then.file, file) or not may_be_renamed(file, part, case))
    :added(taken) => finding.verdict() == :changed_later
      and taken == saved.taken
      and saved.taken.began > case.deadline
      and was_read_whole(part, saved)
      and not has_path(part, file.path)
      and not may_be_renamed(file, part, case)
    :by_times(_, _) | :took_name(_, _, _) | :unexamined(_) => false
  }
}

// `saved` has the replaced contents under this file's name, and the present ones at the source.
pub spec fn saw_replacement(
  replacement: Replacement,
  saved: Survey,
  file: File,
  case: Case,
) -> Bool {
  part = part_of(saved, case) else return false
  then = replacement.replaced
  then.taken == saved.taken
    and part.files.has(then.file)
    and then.file.path == file.path
    and has_other_contents(then.file, file)
    and any source in part.files {
      source.path == replacement.source and has_same_contents(source, file)
    }
}

// Other work was under this file's name in the first survey after the deadline. Or `taken` is
// before the deadline, and it was there in any later survey.
pub spec fn is_overtaken(taken: Period, file: File, case: Case) -> Bool {
  opaque

  any other in case.earlier {
    saw_other_contents(file, other, case)
      and (is_first_after(other, case)
        or (taken.began <= case.deadline and taken.began < other.taken.began))
  }
}

// `was_missed` says that a survey between the deadline and this one didn't find the group's folder.
pub spec fn times_allow(
  given: Verdict,
  file: File,
  group: Group,
  taken: Period,
  was_missed: Bool,
  deadline: Instant,
) -> Bool {
  match given {
    :on_time => file.kind == :regular
      and (taken.ended <= deadline or (is_undisturbed(file, group, deadline) and not was_missed))
    :changed_later => file.status.modified > deadline and file.status.changed > deadline
    :unsettled => true
  }
}

// `saved` has this file under another name, as far as can be told, and not with a late date. It
// would then be accused of nothing but a rename.
pub spec fn may_be_renamed(file: File, part: Group, case: Case) -> Bool {
  any source in part.files {
    has_same_contents(source, file)
      and (has_left(source, case.group) or is_one_file(source, file))
      and source.status.modified <= case.deadline
  }
}

pub spec fn saw_itself_early(file: File, part: Group, case: Case) -> Bool {
  any then in part.files {
    is_one_file(then, file)
      and has_same_contents(then, file)
      and then.status.modified <= case.deadline
  }
}

// These contents are no longer at this path.
pub spec fn has_left(then: File, now: Group) -> Bool {
  not any file in now.files { file.path == then.path and file.sha256 == then.sha256 }
}

pub spec fn is_one_file(a: File, b: File) -> Bool {
  a.status.inode == b.status.inode
    and a.status.created is not none
    and a.status.created == b.status.created
}

pub spec fn is_undisturbed(file: File, group: Group, deadline: Instant) -> Bool {
  file.kind == :regular
    and file.status.changed <= deadline
    and mounts.keeps_true_times(group.file_system)
    and not file.status.is_mounted
    and sighting.stayed_in_place(group, file.folder, deadline)
}

pub spec fn has_same_contents(a: File, b: File) -> Bool {
  a.sha256 is not none and a.sha256 == b.sha256
}

pub spec fn has_other_contents(a: File, b: File) -> Bool {
  a.sha256 is not none and b.sha256 is not none and a.sha256 != b.sha256
}

pub spec fn has_path(group: Group, path: Text) -> Bool {
  any file in group.files { file.path == path }
}

pub spec fn was_read_whole(part: Group, saved: Survey) -> Bool {
  part.gaps.is_empty()
    and (every file in part.files {
      if file.kind == :regular { file.sha256 is not none }
    })
    and (every folder in part.folders { folder.status.changed < saved.taken.began })
    and (part.name != survey.loose_files
      or every group in saved.groups { not group.folders.is_empty() })
}

pub spec fn part_of(saved: Survey, case: Case) -> Group? {
  saved.groups.get(try place_of(case.group, case.now, saved))
}

// Where a group of the survey `from` is among the groups of another.
pub spec fn place_of(group: Group, from: Survey, among: Survey) -> Int? {
  among.groups.find_where(other => is_one_folder(other, group))
    else among.groups.find_where(other => {
      other.name == group.name and not from.groups.any(rival => is_one_folder(rival, other))
    })
}

pub spec fn is_one_folder(a: Group, b: Group) -> Bool {
  are_identified(a, b)
    and a.folders[0].status.inode == b.folders[0].status.inode
    and a.folders[0].status.created == b.folders[0].status.created
}

pub spec fn are_identified(a: Group, b: Group) -> Bool {
  a.folders.size > 0
    and a.folders[0].status.created is not none
    and b.folders.size > 0
    and b.folders[0].status.created is not none
}

// `saved` is from after the deadline, and found no folder for the group, or another than it has
// now.
pub spec fn was_missed_by(saved: Survey, case: Case) -> Bool {
  if saved.taken.began <= case.deadline or case.group.name == survey.loose_files { return false }
  part = part_of(saved, case) else return true
  are_identified(part, case.group) and not is_one_folder(part, case.group)
}

pub spec fn was_ever_missed(case: Case) -> Bool {
  any saved in case.earlier { was_missed_by(saved, case) }
}

pub spec fn was_missed_before(saved: Survey, case: Case) -> Bool {
  any other in case.earlier {
    other.taken.began < saved.taken.began and was_missed_by(other, case)
  }
}

// When a verdict has to be given. `is_swept` says that the file's present date may come from a
// command that rewrote the class.
pub spec fn is_firm(given: Verdict, file: File, is_swept: Bool, case: Case) -> Bool {
  is_late_by_own_times = is_late_write(file, case.group, case.now.taken, case.deadline)
    and not is_swept
    and every saved in case.earlier { not saw_contents(file, saved, case) }
  (if is_late_by_own_times or is_shown_late(file, case) { given == :changed_later })
    and (if is_shown_on_time(file, case) { given == :on_time })
}

// The surveys leave no doubt that `file` is late: one from after the deadline shows that these
// contents weren't there, or the first one saw them as a late write.
pub spec fn is_shown_late(file: File, case: Case) -> Bool {
  is_new = (any saved in case.earlier {
    saved.taken.began > case.deadline and can_compare(file, saved, case)
  })
    and (every saved in case.earlier {
      if saved.taken.began > case.deadline { not saw_contents(file, saved, case) }
    })

  was_written = (any saved in case.earlier {
    is_first_after(saved, case) and saw_late_write(file, saved, case)
  })
    and (every saved in case.earlier {
      if saved.taken.began <= case.deadline { not saw_contents(file, saved, case) }
    })

  is_new or was_written
}

// The first survey after the deadline, which may be the present one, saw `file` undisturbed.
pub spec fn is_shown_on_time(file: File, case: Case) -> Bool {
  if every saved in case.earlier { saved.taken.began <= case.deadline } {
    return is_undisturbed(file, case.group, case.deadline)
  }

  any saved in case.earlier {
    is_first_after(saved, case) and saw_undisturbed(file, saved, case)
  }
}

pub spec fn is_first_after(saved: Survey, case: Case) -> Bool {
  saved.taken.began > case.deadline and every other in case.earlier {
    if case.deadline < other.taken.began <= saved.taken.began { other == saved }
  }
}

pub spec fn saw_contents(file: File, saved: Survey, case: Case) -> Bool {
  part = part_of(saved, case) else return false
  any then in part.files { has_same_contents(then, file) }
}

// `file` was read, and `saved` read what was at its path, or shows that nothing was.
pub spec fn can_compare(file: File, saved: Survey, case: Case) -> Bool {
  part = part_of(saved, case) else return false
  file.sha256 is not none
    and (has_path(part, file.path) or was_read_whole(part, saved))
    and every then in part.files {
      if then.path == file.path { then.sha256 is not none }
    }
}

pub spec fn saw_in_place(file: File, part: Group) -> Bool {
  has_path(part, file.path) and every then in part.files {
    if then.path == file.path { has_same_contents(then, file) }
  }
}

pub spec fn saw_other_contents(file: File, saved: Survey, case: Case) -> Bool {
  part = part_of(saved, case) else return false
  has_path(part, file.path) and every then in part.files {
    if then.path == file.path { has_other_contents(then, file) }
  }
}

pub spec fn saw_undisturbed(file: File, saved: Survey, case: Case) -> Bool {
  part = part_of(saved, case) else return false
  saw_in_place(file, part) and every then in part.files {
    if then.path == file.path { is_undisturbed(then, part, case.deadline) }
  }
}

pub spec fn saw_late_write(file: File, saved: Survey, case: Case) -> Bool {
  part = part_of(saved, case) else return false
  saw_in_place(file, part) and every then in part.files {
    if then.path == file.path or is_one_file(then, file) {
      is_late_write(then, part, saved.taken, case.deadline)
        and not may_have_been_swept(then, saved, case)
    }
  }
}

// The file's times are those of a write after the deadline, and not of its folder's copying.
pub spec fn is_late_write(file: File, group: Group, taken: Period, deadline: Instant) -> Bool {
  status = file.status
  taken.ended > deadline
    and deadline < status.modified <= status.changed
    and (status.modified % 1_000_000_000 != 0 or status.changed % 1_000_000_000 == 0)
    and mounts.keeps_true_times(group.file_system)
    and not status.is_mounted
    and not sighting.may_be_copied(group, status.modified, deadline)
}

// The date of `file`, in the group at `at`, may come from a command that rewrote the class.
pub spec fn may_be_swept(file: File, seen: Survey, due: [Instant], at: Int) -> Bool {
  any span: Span {
    span.from <= file.status.modified <= span.to and touches.rewrote_class(span, seen, due, at)
  }
}

pub spec fn may_have_been_swept(then: File, saved: Survey, case: Case) -> Bool {
  at = place_of(case.group, case.now, saved) else return false
  may_be_swept(then, saved, deadlines_in(saved, case.now, case.deadlines), at)
}

// The groups of `saved` are due when the groups that they've become are. One that has gone keeps
// the deadline for its name, if no group has that name now.
pub spec fn deadlines_in(saved: Survey, now: Survey, deadlines: Deadlines) -> [Instant] {
  saved.groups.map(then => {
    if place_of(then, saved, now) is some(at) and now.groups.get(at) is some(group) {
      deadlines.for_group(group.name)
    } else if every group in now.groups { group.name != then.name } {
      deadlines.for_group(then.name)
    } else {
      deadlines.common
    }
  })
}
