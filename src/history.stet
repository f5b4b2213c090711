// Finds a group's folder and its files in earlier surveys, even if they've been renamed since.
import ./deadlines { Deadlines }
import ./instant { Instant }
import ./sighting { Sighting, Visit }
import ./survey { File, Group, Period, Survey }
import ./sweeps { Swept }
import ./verdict { Look, Verdict }

// An earlier survey, with what swept each of its groups.
pub data Record { survey: read Survey, swept: List<Swept> }

// Returns the records in the order that they were taken.
pub fn records_of(earlier: [Survey], now: Survey, deadlines: Deadlines) -> List<Record> {
  claim result.size == earlier.size

  var records = earlier.map(saved => {
    due = saved.groups.map(group => deadline_today(group, saved, now, deadlines))
    Record { survey: saved, swept: sweeps.find(saved, due) }
  })

  records.sort_by(record => record.survey.taken.began)
  records
}

// Extensions go by the names that the groups have now, which an earlier survey may not know.
fn deadline_today(then: Group, saved: Survey, now: Survey, deadlines: Deadlines) -> Instant {
  at = find_group(then, saved, now) else return deadlines.common
  deadlines.for_group(now.groups[at].name)
}

// One group's part of the earlier surveys.
pub type History {
  pasts: List<Past>,
  pub readonly missed_by: Period?,  // a survey after the deadline that didn't find the group
}

pub spec fn History.is_empty(self) -> Bool { @pasts.is_empty() and @missed_by is none }

// The maps give positions among the visit's files.
type Past {
  visit: Visit,
  by_path: Map<Text, Size>,
  departed: Map<Text, Size>,  // by checksum, for contents that are no longer at their old path
  is_complete: Bool,
}

pub fn of_group(group: Group, now: Survey, records: [Record], deadline: Instant) -> History {
  claim if records.is_empty() { result.is_empty() }

  var pasts = List<Past>(), missed_by: Period? = none
  for record in records {
    taken = record.survey.taken
    if find_group(group, now, record.survey) is some(at) {
      visit = Visit { group: record.survey.groups[at], taken, swept: record.swept[at], missed_by }
      pasts.push(past_of(visit, record.survey, group, deadline))
    }

    if taken.began > deadline and misses(record.survey, group, now) { missed_by = taken }
  }

  History { pasts, missed_by }
}

// A namesake can vouch for the contents that it held, but not for where this folder was.
fn misses(saved: Survey, group: Group, now: Survey) -> Bool {
  if group.name == survey.loose_files { return false }
  at = find_group(group, now, saved) else return true
  saved.groups[at].is_other_folder(group)
}

// Finds a group of the survey `from` among those of another. A renamed folder is known by its
// inode, and a copied one by its name, unless the folder of that name is another group's.
pub fn find_group(wanted: Group, from: Survey, among: Survey) -> Size? {
  if among.groups.find_where(group => group.is_same_folder(wanted)) is some(at) { return at }
  namesake = try among.groups.find_where(group => group.name == wanted.name)
  if from.groups.any(group => group.is_same_folder(among.groups[namesake])) { return none }
  namesake
}

fn past_of(take visit: Visit, saved: Survey, now: Group, deadline: Instant) -> Past {
  present = Map.of(now.files, file => (file.path, file.sha256))
  files = visit.group.files
  var by_path = Map<Text, Size>(), departed = Map<Text, Size>()
  for at, file in files {
    by_path[file.path] = at
    checksum = file.sha256 else continue
    if present.get(file.path) is some(kept) and kept == checksum { continue }

    // Files with the same contents can't be told apart, so none may answer for a later one.
    if departed.get(checksum) is some(rival)
        and Int(verdict_of(files[rival], visit, deadline))
          >= Int(verdict_of(file, visit, deadline)) {
      continue
    }

    departed[checksum] = at
  }

  is_complete = saw_everything(visit.group, saved)
  Past { visit, by_path, departed, is_complete }
}

fn verdict_of(file: File, visit: Visit, deadline: Instant) -> Verdict {
  verdict.read_times(visit.sight(file, deadline), deadline).verdict()
}

// A file could have been in what wasn't read, or on its way between two folders.
fn saw_everything(group: Group, saved: Survey) -> Bool {
  // A name in the class folder that couldn't be examined is listed as a group, but may be a file.
  if group.name == survey.loose_files and saved.groups.any(other => other.top() is none) {
    return false
  }

  group.gaps.is_empty()
    and group.unread().is_empty()
    and group.folders.all(folder => folder.status.changed < saved.taken.began)
}

// Returns the oldest look first, and leaves out a survey that can't tell.
pub fn History.looks(self, file: File, deadline: Instant) -> List<Look> {
  @pasts.filter_map(past => past.look(file, deadline))
}

fn Past.look(self, file: File, deadline: Instant) -> Look? {
  claim match result {
    some(:same(then)) => file.sha256 is not none and then.file.sha256 == file.sha256
    some(:different(then)) =>
      then.file.sha256 is some(was) and file.sha256 is some(now) and was != now
    some(:absent(_)) => @is_complete and not @by_path.has(file.path)
    none => true
  }

  checksum = try file.sha256
  at = (@by_path.get(file.path) else @departed.get(checksum)) else {
    return if @is_complete { :absent(@visit.taken) } else { none }
  }

  then = @visit.sight(@visit.group.files[at], deadline)
  if (try then.file.sha256) == checksum { return :same(then) }

  // Renaming a file onto this name would have changed nothing but its status.
  if @departed.get(checksum) is some(source)
      and verdict_of(@visit.group.files[source], @visit, deadline) is not :changed_later
      and not then.file.status.is_same_inode(file.status) {
    return none
  }

  :different(then)
}

// Returns the files that a survey after the deadline saw, and that haven't been found now, even
// under a new name. Each is as it was first seen.
pub fn History.missing_from(self, now: Group, deadline: Instant) -> List<Sighting> {
  present = Set.of(now.files.map(file => file.path))
  var missing = Map<Text, Sighting>()
  for past in @pasts {
    if past.visit.taken.began <= deadline { continue }

    newly_named = now.files.filter(file => not past.by_path.has(file.path))
    renamed = Set.of(newly_named.filter_map(file => file.sha256))
    for file in past.visit.group.files {
      if present.has(file.path) or missing.has(file.path) { continue }
      if file.sha256 is some(checksum) and renamed.has(checksum) { continue }
      missing[file.path] = past.visit.sight(file, deadline)
    }
  }

  missing.values()
}

// Returns a survey that saw all the names that the group had at the deadline.
pub fn History.full_listing(self, deadline: Instant) -> Period? {
  past = try @pasts.first_where(past => past.visit.taken.began > deadline)
  if past.visit.group.has_same_names_since(deadline) { past.visit.taken } else { none }
}
