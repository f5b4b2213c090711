// Ties the indexes and looks of a History to the surveys that it was made from.
part of history

spec fn are_records_of(records: [Record], earlier: [Survey]) -> Bool {
  (every record in records { earlier.has(record.survey) })
    and (every saved in earlier {
      any record in records { record.survey == saved }
    })
}

spec fn Past.is_from(self, saved: Survey, case: Case) -> Bool {
  fairness.part_of(saved, case) == @visit.group
    and @visit.taken == saved.taken
    and (@visit.missed_by is not none) == fairness.was_missed_before(saved, case)
    and @is_complete == fairness.was_read_whole(@visit.group, saved)
    and is_index(@by_path, @visit.group.files, @visit.group.files.size)
    and has_departures(@departed, @visit.group.files, @visit.group.files.size, case)
    and (every _, at in @departed { speaks_fairly(at, @visit, @visit.group.files.size, case) })
}

// `departed` has the contents of those of the first `count` files that have left their paths.
spec fn has_departures(departed: Map<Text, Size>, files: [File], count: Int, case: Case) -> Bool {
  (every checksum, at in departed { at < files.size and files[at].sha256 == checksum })
    and (every at, file in files {
      if at < count and file.sha256 is some(checksum) and fairness.has_left(file, case.group) {
        departed.has(checksum)
      }
    })
}

// If the file at `chosen` was written late, so was each of the first `count` that has left with its
// contents.
spec fn speaks_fairly(chosen: Int, visit: Visit, count: Int, case: Case) -> Bool {
  speaker = visit.group.files.get(chosen) else return false
  every at, file in visit.group.files {
    if at < count
        and file.sha256 == speaker.sha256
        and fairness.has_left(file, case.group)
        and is_accused(speaker, visit, case.deadline) {
      file.status.modified > case.deadline
    }
  }
}

spec fn is_accused(file: File, visit: Visit, deadline: Instant) -> Bool {
  status = file.status
  (file.kind != :regular or visit.taken.ended > deadline)
    and deadline < status.modified <= status.changed
    and (status.modified % 1_000_000_000 != 0 or status.changed % 1_000_000_000 == 0)
    and mounts.keeps_true_times(visit.group.file_system)
    and not status.is_mounted
    and not sighting.may_be_copied(visit.group, status.modified, deadline)
    and not (visit.swept.writes is some(sweep) and sweep.from <= status.modified <= sweep.to)
}

spec fn is_index(by_path: Map<Text, Size>, files: [File], count: Int) -> Bool {
  (every path, at in by_path { at < files.size and files[at].path == path })
    and (every at, file in files {
      if at < count { by_path.has(file.path) }
    })
}

pub spec fn is_look_in(look: Look, saved: Survey, file: File, case: Case) -> Bool {
  part = fairness.part_of(saved, case) else return false
  match look {
    :same(then) => is_sighting_in(then, part, saved, case)
      and fairness.has_same_contents(then.file, file)
      and (then.file.path == file.path
        or not verdict.was_written_late(then, case.deadline)
        or not fairness.may_be_renamed(file, part, case))
    :different(then) => is_sighting_in(then, part, saved, case)
      and then.file.path == file.path
      and fairness.has_other_contents(then.file, file)
      and (fairness.is_one_file(then.file, file) or not fairness.may_be_renamed(file, part, case))
    :absent(taken) => taken == saved.taken
      and fairness.was_read_whole(part, saved)
      and not fairness.has_path(part, file.path)
      and not fairness.may_be_renamed(file, part, case)
  }
}

spec fn is_sighting_in(then: Sighting, part: Group, saved: Survey, case: Case) -> Bool {
  then.taken == saved.taken
    and part.files.has(then.file)
    and (then.distrust is none)
      == (mounts.keeps_true_times(part.file_system) and not then.file.status.is_mounted)
    and (then.doubt is none)
      == (not fairness.was_missed_before(saved, case)
        and sighting.stayed_in_place(part, then.file.folder, case.deadline))
}
