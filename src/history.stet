// Looks up each of a group's files in the earlier surveys, even if it's been renamed since.
part proofs/history

import ./deadlines { Deadlines }
import ./fairness
import ./instant { Instant }
import ./matching { Record }
import ./mounts
import ./sighting { Sighting, Visit }
import ./survey { File, Group, Identity, Period, Survey }
import ./touches
import ./verdict { Look, Replacement, Verdict }

// One group of the survey `now`, with all that it's judged by.
pub data Case {
  group: read Group,
  now: read Survey,
  earlier: [Survey],
  deadlines: read Deadlines,
  deadline: Instant,
}

pub fn Case.new(group: Group, now: Survey, earlier: [Survey], deadlines: Deadlines) -> Case {
  // The claims on the findings and the gradebook make their cases here too.
  claim result.group == group and result.now == now and result.earlier == earlier
  claim result.deadlines == deadlines and result.deadline == deadlines.for_group(group.name)

  Case { group, now, earlier, deadlines, deadline: deadlines.for_group(group.name) }
}

// One group's part of the earlier surveys.
pub type History {
  pasts: List<Past>,
  pub readonly missed_by: Period?,  // a survey after the deadline that didn't find the group
  pub readonly case: Case,
}
  claim (@missed_by is not none) == fairness.was_ever_missed(@case)
  claim every past in @pasts {
    any saved in @case.earlier { past.is_from(saved, @case) }
  }
  claim every saved in @case.earlier {
    if fairness.part_of(saved, @case) is not none {
      any past in @pasts { past.is_from(saved, @case) }
    }
  }
  claim are_in_order(@pasts)

// One group's part of one earlier survey. The maps give positions among the visit's files.
pub type Past {
  pub readonly visit: Visit,
  by_path: Map<Text, Size>,
  // by checksum, for contents that are no longer at their old path
  pub readonly dislodged: Map<Text, Size>,
  unaccused: Map<Identity, Size>,  // the files that weren't seen as late writes
  pub readonly is_complete: Bool,
}

pub fn of_group(case: Case, records: [Record]) -> History {
  proved require matching.are_records_of(records, case.earlier, case.now, case.deadlines)
  claim result.case == case

  missed = records
    .filter(
      record => record.survey.taken.began > case.deadline
        and matching.is_missed(case.group, case.now, record.survey)
    )
    .map(record => record.survey.taken)
  prove every taken in missed {
    any saved in case.earlier { saved.taken == taken and fairness.was_missed_by(saved, case) }
  }

  prove every saved in case.earlier {
    if fairness.was_missed_by(saved, case) { missed.has(saved.taken) }
  }

  var pasts = List<Past>()
  for done, record in records {
    invariant are_in_order(pasts)
    invariant every past in pasts {
      every later in records[done..] { past.visit.taken.began <= later.survey.taken.began }
    }

    invariant every seen in records[..done] {
      if fairness.part_of(seen.survey, case) is not none {
        any past in pasts { past.is_from(seen.survey, case) }
      }
    }

    invariant every past in pasts {
      any saved in case.earlier { past.is_from(saved, case) }
    }

    at = matching.find_group(case.group, case.now, record.survey) else continue
    taken = record.survey.taken
    missed_by = missed.last_where(other => other.began < taken.began)
    visit = Visit { group: record.survey.groups[at], taken, swept: record.swept[at], missed_by }
    past = past_of(visit, record.survey, case)
    prove (missed_by is not none) == fairness.was_missed_before(record.survey, case)
    prove past.is_from(record.survey, case)
    pasts.push(past)
  }

  History { pasts, missed_by: missed.last(), case }
}

fn past_of(take visit: Visit, saved: Survey, case: Case) -> Past {
  claim result.visit == old visit
    and result.is_complete == fairness.was_read_whole(result.visit.group, saved)
  claim is_index(result.by_path, result.visit.group.files, result.visit.group.files.size)
  claim has_dislodged(
    result.dislodged, result.visit.group.files, result.visit.group.files.size, case,
  )
  claim every _, at in result.dislodged {
    speaks_fairly(at, result.visit, result.visit.group.files.size, case)
  }

  claim has_unaccused(result.unaccused, result.visit, result.visit.group.files.size, case.deadline)

  present = Map.of(case.group.files, file => (file.path, file.sha256))
  files = visit.group.files
  var by_path = Map<Text, Size>(), dislodged = Map<Text, Size>()
  for at, file in files {
    invariant has_dislodged(dislodged, files, at, case)
    invariant every _, place in dislodged { speaks_fairly(place, visit, at, case) }

    by_path[file.path] = at
    checksum = file.sha256 else continue
    if present.get(file.path) is some(kept) and kept == checksum { continue }

    // Files with the same contents can't be told apart, so none may answer for a later one.
    if dislodged.get(checksum) is some(rival)
        and Int(verdict_of(files[rival], visit, case.deadline))
          >= Int(verdict_of(file, visit, case.deadline)) {
      continue
    }

    dislodged[checksum] = at
  }

  is_complete = is_read_whole(visit.group, saved)
  unaccused = unaccused_in(visit, case.deadline)
  Past { visit, by_path, dislodged, unaccused, is_complete }
}

fn unaccused_in(visit: Visit, deadline: Instant) -> Map<Identity, Size> {
  claim has_unaccused(result, visit, visit.group.files.size, deadline)

  var unaccused = Map<Identity, Size>()
  for at, file in visit.group.files {
    invariant has_unaccused(unaccused, visit, at, deadline)

    identity = file.identity() else continue
    if verdict_of(file, visit, deadline) is not :changed_later { unaccused[identity] = at }
  }

  unaccused
}

fn verdict_of(file: File, visit: Visit, deadline: Instant) -> Verdict {
  claim (result == :changed_later) == is_accused(file, visit, deadline)

  verdict.read_times(visit.sight(file, deadline), deadline).verdict()
}

// Whether the survey saw all of the group's names, and the contents of each file too.
fn is_read_whole(group: Group, saved: Survey) -> Bool {
  claim result == fairness.was_read_whole(group, saved)

  // A name in the class folder that couldn't be examined is listed as a group, but may be a file.
  if group.name == survey.loose_files and saved.groups.any(other => other.top() is none) {
    return false
  }

  saved.saw_all_names(group) and group.unread().is_empty()
}

// Returns the surveys from after the deadline, oldest first.
pub fn History.after_deadline(self) -> [Past] {
  @pasts[@pasts.count(past => past.visit.taken.began <= @case.deadline)..]
}

// Returns a survey that saw all the names that the group had at the deadline.
pub fn History.full_listing(self) -> Period? {
  first = try @after_deadline().first()
  if first.visit.group.has_same_names_since(@case.deadline) { first.visit.taken } else { none }
}

// Returns the oldest look first, and leaves out a survey that can't tell.
pub fn History.looks(self, file: File) -> List<Look> {
  claim are_looks_at(result, file, @case)

  var looks = List<Look>()
  for done, past in @pasts {
    invariant every look in looks {
      every later in @pasts[done..] { look.taken().began <= later.visit.taken.began }
    }

    invariant every seen in @pasts[..done] {
      every saved in @case.earlier {
        if seen.is_from(saved, @case) and can_tell(saved, file, @case) {
          any look in looks { is_look_in(look, saved, file, @case) }
        }
      }
    }

    if past.look(file, @case) is some(look) { looks.push(look) }
  }

  looks
}

fn Past.look(self, file: File, case: Case) -> Look? {
  claim every saved in case.earlier {
    if @is_from(saved, case) and result is some(look) { is_look_in(look, saved, file, case) }
  }

  claim every saved in case.earlier {
    if @is_from(saved, case) and can_tell(saved, file, case) { result is not none }
  }

  claim if result is some(look) { look.taken() == @visit.taken }

  checksum = try file.sha256
  deadline = case.deadline
  itself = if file.identity() is some(identity) { @unaccused.get(identity) } else { none }

  // A late copy never answers for a file that the survey saw under another name.
  source = match @dislodged.get(checksum) {
    some(twin) => if @accuses(twin, deadline) { itself else twin } else { twin }
    none => itself
  }

  named = @by_path.get(file.path) else {
    if source is some(at) { return :same(@sight(at, deadline)) }
    return if @is_complete { :absent(@visit.taken) } else { none }
  }

  then = @sight(named, deadline)
  if (try then.file.sha256) == checksum {
    if itself is some(at) and @accuses(named, deadline) { return :same(@sight(at, deadline)) }
    return :same(then)
  }

  // Renaming a file onto this name would have changed nothing but its status.
  if source is some(at)
      and not @accuses(at, deadline)
      and not then.file.status.is_same_inode(file.status) {
    // Of several files with these contents, the one to name is the one that was renamed.
    files = @visit.group.files
    origin = if files[at].status.is_same_inode(file.status) { at } else { itself else at }
    return :displaced(Replacement { replaced: then, source: files[origin].path })
  }

  :different(then)
}

pub fn Past.file_at(self, path: Str) -> read File? { @visit.group.files[try @by_path.get(path)] }

fn Past.sight(self, at: Size, deadline: Instant) -> Sighting {
  @visit.sight(@visit.group.files[at], deadline)
}

fn Past.accuses(self, at: Size, deadline: Instant) -> Bool {
  verdict_of(@visit.group.files[at], @visit, deadline) is :changed_later
}
