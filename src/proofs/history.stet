// Ties the indexes and looks of a History to the surveys that it was made from.
part of history

spec fn are_in_order(pasts: [Past]) -> Bool {
  every j in 0..pasts.size {
    every i in 0..j { pasts[i].visit.taken.began <= pasts[j].visit.taken.began }
  }
}

spec fn Past.is_from(self, saved: Survey, case: Case) -> Bool {
  fairness.part_of(saved, case) == @visit.group
    and @visit.taken == saved.taken
    and (@visit.missed_by is not none) == fairness.was_missed_before(saved, case)
    and (if @visit.swept.writes is some(sweep)
        and fairness.place_of(case.group, case.now, saved) is some(at) {
          touches.rewrote_class(
            sweep.span,
            saved,
            fairness.deadlines_in(saved, case.now, case.deadlines),
            at,
          )
        })
    and @is_complete == fairness.was_read_whole(@visit.group, saved)
    and is_index(@by_path, @visit.group.files, @visit.group.files.size)
    and has_dislodged(@dislodged, @visit.group.files, @visit.group.files.size, case)
    and (every _, at in @dislodged { speaks_fairly(at, @visit, @visit.group.files.size, case) })
    and has_unaccused(@unaccused, @visit, @visit.group.files.size, case.deadline)
}

// `unaccused` has no late write, and has each of the first `count` files that has an early date.
spec fn has_unaccused(
  unaccused: Map<Identity, Size>,
  visit: Visit,
  count: Int,
  deadline: Instant,
) -> Bool {
  files = visit.group.files
  (every identity, at in unaccused {
    at < files.size
      and files[at].identity() == identity
      and not is_accused(files[at], visit, deadline)
  })
    and (every at, file in files {
      if at < count and file.status.modified <= deadline and file.identity() is some(identity) {
        unaccused.has(identity)
      }
    })
}

// `dislodged` has the contents of those of the first `count` files that have left their paths.
spec fn has_dislodged(dislodged: Map<Text, Size>, files: [File], count: Int, case: Case) -> Bool {
  (every checksum, at in dislodged { at < files.size and files[at].sha256 == checksum })
    and (every at, file in files {
      if at < count and file.sha256 is some(checksum) and fairness.has_left(file, case.group) {
        dislodged.has(checksum)
      }
    })
}

// If the file at `chosen` was written late, so was each of the first `count` that has left with its
// contents.
spec fn speaks_fairly(chosen: Int, visit: Visit, count: Int, case: Case) -> Bool {
  speaker = visit.group.files.get(chosen) else return false
  every at, file in visit.group.files {
    if at < count
        and file.sha256 == speaker.sha256
        and fairness.has_left(file, case.group)
        and is_accused(speaker, visit, case.deadline) {
      file.status.modified > case.deadline
    }
  }
}

spec fn is_accused(file: File, visit: Visit, deadline: Instant) -> Bool {
  status = file.status
  (file.kind != :regular or visit.taken.ended > deadline)
    and deadline < status.modified <= status.changed
    and (status.modified % 1_000_000_000 != 0 or status.changed % 1_000_000_000 == 0)
    and mounts.keeps_true_times(visit.group.file_system)
    and not status.is_mounted
    and not sighting.may_be_copied(visit.group, status.modified, deadline)
    and not (visit.swept.writes is some(sweep)
      and sweep.span.from <= status.modified <= sweep.span.to)
}

spec fn is_index(by_path: Map<Text, Size>, files: [File], count: Int) -> Bool {
  (every path, at in by_path { at < files.size and files[at].path == path })
    and (every at, file in files {
      if at < count { by_path.has(file.path) }
    })
}

// Each look is from a survey that was given, and no survey that can tell is left out.
pub spec fn are_looks_at(looks: [Look], file: File, case: Case) -> Bool {
  verdict.are_oldest_first(looks)
    and (every look in looks {
      any saved in case.earlier { is_look_in(look, saved, file, case) }
    })
    and (every saved in case.earlier {
      if can_tell(saved, file, case) {
        any look in looks { is_look_in(look, saved, file, case) }
      }
    })
}

pub spec fn can_tell(saved: Survey, file: File, case: Case) -> Bool {
  part = fairness.part_of(saved, case) else return false
  fairness.saw_in_place(file, part)
    or fairness.saw_other_contents(file, saved, case)
    or (fairness.can_compare(file, saved, case) and not fairness.saw_contents(file, saved, case))
}

pub spec fn is_look_in(look: Look, saved: Survey, file: File, case: Case) -> Bool {
  part = fairness.part_of(saved, case) else return false
  match look {
    :same(then) => is_sighting_in(then, part, saved, case)
      and fairness.has_same_contents(then.file, file)
      and not fairness.saw_other_contents(file, saved, case)
      and (then.file.path == file.path
        or not fairness.has_path(part, file.path)
        or (fairness.is_one_file(then.file, file) and saw_late_twin(file, part, case)))
      and (not verdict.was_written_late(then, case.deadline)
        or not fairness.saw_itself_early(file, part, case))
      and (then.file.path == file.path
        or not verdict.was_written_late(then, case.deadline)
        or not fairness.may_be_renamed(file, part, case))
    :different(then) => is_sighting_in(then, part, saved, case)
      and then.file.path == file.path
      and fairness.has_other_contents(then.file, file)
      and (fairness.is_one_file(then.file, file) or not fairness.may_be_renamed(file, part, case))
    :absent(taken) => taken == saved.taken
      and fairness.was_read_whole(part, saved)
      and not fairness.has_path(part, file.path)
      and not fairness.may_be_renamed(file, part, case)
    :displaced(replacement) => is_sighting_in(replacement.replaced, part, saved, case)
      and fairness.saw_replacement(replacement, saved, file, case)
  }
}

spec fn saw_late_twin(file: File, part: Group, case: Case) -> Bool {
  any then in part.files {
    then.path == file.path and then.sha256 == file.sha256 and then.status.changed > case.deadline
  }
}

spec fn is_sighting_in(then: Sighting, part: Group, saved: Survey, case: Case) -> Bool {
  then.taken == saved.taken
    and part.files.has(then.file)
    and (then.excuse is none
      or sighting.may_be_copied(part, then.file.status.modified, case.deadline)
      or fairness.may_have_been_swept(then.file, saved, case))
    and (then.distrust is none)
      == (mounts.keeps_true_times(part.file_system) and not then.file.status.is_mounted)
    and (then.doubt is none)
      == (not fairness.was_missed_before(saved, case)
        and sighting.stayed_in_place(part, then.file.folder, case.deadline))
}

pub proof fn first_look(looks: [Look], saved: Survey, file: File, case: Case) {
  require are_looks_at(looks, file, case) and case.earlier.has(saved)
  require fairness.is_first_after(saved, case) and can_tell(saved, file, case)
  claim looks.first_where(look => look.is_after(case.deadline)) is some(first)
    and is_look_in(first, saved, file, case)
}
