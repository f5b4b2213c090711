// Looks up each of a group's files in the earlier surveys, even if it's been renamed since.
part proofs/history

import ./deadlines { Deadlines }
import ./fairness
import ./instant { Instant }
import ./matching { Record }
import ./mounts
import ./sighting { Sighting, Visit }
import ./survey { File, Group, Identity, Period, Survey }
import ./sweeps { Swept }
import ./verdict { Look, Replacement, Verdict }

// One group of the survey `now`, with all that it's judged by.
pub data Case {
  group: read Group,
  now: read Survey,
  earlier: [Survey],
  deadlines: read Deadlines,
  deadline: Instant,
}

pub fn Case.new(group: Group, now: Survey, earlier: [Survey], deadlines: Deadlines) -> Case {
  // The claims on the findings and the gradebook make their cases here too.
  claim result.group == group and result.now == now and result.earlier == earlier
  claim result.deadlines == deadlines and result.deadline == deadlines.for_group(group.name)

  Case { group, now, earlier, deadlines, deadline: deadlines.for_group(group.name) }
}

// One group's part of the earlier surveys.
pub type History {
  pasts: List<Past>,
  pub readonly missed_by: Period?,  // a survey after the deadline that didn't find the group
  pub readonly case: Case,
}
  claim (@missed_by is not none) == fairness.was_ever_missed(@case)
  claim every past in @pasts {
    any saved in @case.earlier { past.is_from(saved, @case) }
  }
  claim every saved in @case.earlier {
    if fairness.part_of(saved, @case) is not none {
      any past in @pasts { past.is_from(saved, @case) }
    }
  }
  claim are_in_order(@pasts)

// The maps give positions among the visit's files.
type Past {
  visit: Visit,
  by_path: Map<Text, Size>,
  dislodged: Map<Text, Size>,      // by checksum, for contents that are no longer at their old path
  unaccused: Map<Identity, Size>,  // the files that weren't seen as late writes
  is_complete: Bool,
}

pub fn of_group(case: Case, records: [Record]) -> History {
  proved require matching.are_records_of(records, case.earlier, case.now, case.deadlines)
  claim result.case == case

  missed = records
    .filter(
      record => record.survey.taken.began > case.deadline
        and matching.is_missed(case.group, case.now, record.survey)
    )
    .map(record => record.survey.taken)
  prove every taken in missed {
    any saved in case.earlier { saved.taken == taken and fairness.was_missed_by(saved, case) }
  }

  prove every saved in case.earlier {
    if fairness.was_missed_by(saved, case) { missed.has(saved.taken) }
  }

  var pasts = List<Past>()
  for done, record in records {
    invariant are_in_order(pasts)
    invariant every past in pasts {
      every later in records[done..] { past.visit.taken.began <= later.survey.taken.began }
    }

    invariant every seen in records[..done] {
      if fairness.part_of(seen.survey, case) is not none {
        any past in pasts { past.is_from(seen.survey, case) }
      }
    }

    invariant every past in pasts {
      any saved in case.earlier { past.is_from(saved, case) }
    }

    at = matching.find_group(case.group, case.now, record.survey) else continue
    taken = record.survey.taken
    missed_by = missed.last_where(other => other.began < taken.began)
    visit = Visit { group: record.survey.groups[at], taken, swept: record.swept[at], missed_by }
    past = past_of(visit, record.survey, case)
    prove (missed_by is not none) == fairness.was_missed_before(record.survey, case)
    prove past.is_from(record.survey, case)
    pasts.push(past)
  }

  History { pasts, missed_by: missed.last(), case }
}

fn past_of(take visit: Visit, saved: Survey, case: Case) -> Past {
  claim result.visit == old visit
    and result.is_complete == fairness.was_read_whole(result.visit.group, saved)
  claim is_index(result.by_path, result.visit.group.files, result.visit.group.files.size)
  claim has_dislodged(
    result.dislodged, result.visit.group.files, result.visit.group.files.size, case,
  )
  claim every _, at in result.dislodged {
    speaks_fairly(at, result.visit, result.visit.group.files.size, case)
  }

  claim has_unaccused(result.unaccused, result.visit, result.visit.group.files.size, case.deadline)

  present = Map.of(case.group.files, file => (file.path, file.sha256))
  files = visit.group.files
  var by_path = Map<Text, Size>(), dislodged = Map<Text, Size>()
  for at, file in files {
    invariant has_dislodged(dislodged, files, at, case)
    invariant every _, place in dislodged { speaks_fairly(place, visit, at, case) }

    by_path[file.path] = at
    checksum = file.sha256 else continue
    if present.get(file.path) is some(kept) and kept == checksum { continue }

    // Files with the same contents can't be told apart, so none may answer for a later one.
    if dislodged.get(checksum) is some(rival)
        and Int(verdict_of(files[rival], visit, case.deadline))
          >= Int(verdict_of(file, visit, case.deadline)) {
      continue
    }

    dislodged[checksum] = at
  }

  is_complete = saw_everything(visit.group, saved)
  unaccused = unaccused_in(visit, case.deadline)
  Past { visit, by_path, dislodged, unaccused, is_complete }
}

fn unaccused_in(visit: Visit, deadline: Instant) -> Map<Identity, Size> {
  claim has_unaccused(result, visit, visit.group.files.size, deadline)

  var unaccused = Map<Identity, Size>()
  for at, file in visit.group.files {
    invariant has_unaccused(unaccused, visit, at, deadline)

    identity = file.identity() else continue
    if verdict_of(file, visit, deadline) is not :changed_later { unaccused[identity] = at }
  }

  unaccused
}

fn verdict_of(file: File, visit: Visit, deadline: Instant) -> Verdict {
  claim (result == :changed_later) == is_accused(file, visit, deadline)

  verdict.read_times(visit.sight(file, deadline), deadline).verdict()
}

// A file could have been in what wasn't read, or on its way between two folders.
fn saw_everything(group: Group, saved: Survey) -> Bool {
  claim result == fairness.was_read_whole(group, saved)

  // A name in the class folder that couldn't be examined is listed as a group, but may be a file.
  if group.name == survey.loose_files and saved.groups.any(other => other.top() is none) {
    return false
  }

  group.gaps.is_empty()
    and group.unread().is_empty()
    and group.folders.all(folder => folder.status.changed < saved.taken.began)
}

// Returns the oldest look first, and leaves out a survey that can't tell.
pub fn History.looks(self, file: File) -> List<Look> {
  claim are_looks_at(result, file, @case)

  var looks = List<Look>()
  for done, past in @pasts {
    invariant every look in looks {
      every later in @pasts[done..] { look.taken().began <= later.visit.taken.began }
    }

    invariant every seen in @pasts[..done] {
      every saved in @case.earlier {
        if seen.is_from(saved, @case) and can_tell(saved, file, @case) {
          any look in looks { is_look_in(look, saved, file, @case) }
        }
      }
    }

    if past.look(file, @case) is some(look) { looks.push(look) }
  }

  looks
}

fn Past.look(self, file: File, case: Case) -> Look? {
  claim every saved in case.earlier {
    if @is_from(saved, case) and result is some(look) { is_look_in(look, saved, file, case) }
  }

  claim every saved in case.earlier {
    if @is_from(saved, case) and can_tell(saved, file, case) { result is not none }
  }

  claim if result is some(look) { look.taken() == @visit.taken }

  checksum = try file.sha256
  deadline = case.deadline
  itself = if file.identity() is some(identity) { @unaccused.get(identity) } else { none }

  // A late copy never answers for a file that the survey saw under another name.
  source = match @dislodged.get(checksum) {
    some(twin) => if @accuses(twin, deadline) { itself else twin } else { twin }
    none => itself
  }

  named = @by_path.get(file.path) else {
    if source is some(at) { return :same(@sight(at, deadline)) }
    return if @is_complete { :absent(@visit.taken) } else { none }
  }

  then = @sight(named, deadline)
  if (try then.file.sha256) == checksum {
    if itself is some(at) and @accuses(named, deadline) { return :same(@sight(at, deadline)) }
    return :same(then)
  }

  // Renaming a file onto this name would have changed nothing but its status.
  if source is some(at)
      and not @accuses(at, deadline)
      and not then.file.status.is_same_inode(file.status) {
    // Of several files with these contents, the one to name is the one that was renamed.
    files = @visit.group.files
    origin = if files[at].status.is_same_inode(file.status) { at } else { itself else at }
    return :displaced(Replacement { replaced: then, source: files[origin].path })
  }

  :different(then)
}

fn Past.sight(self, at: Size, deadline: Instant) -> Sighting {
  @visit.sight(@visit.group.files[at], deadline)
}

fn Past.accuses(self, at: Size, deadline: Instant) -> Bool {
  verdict_of(@visit.group.files[at], @visit, deadline) is :changed_later
}

// A file that a survey after the deadline saw, and that's missing now or has lost its name to
// another.
pub data Loss {
  then: Sighting,
  fate: Fate,
  is_scratch: Bool,  // The first survey after the deadline shows that no file had its name.
}

pub type Fate = missing | replaced(new_name: Text?)

pub fn Loss.is_gone(self) -> Bool { @fate is :missing | :replaced(none) }

// The names that files have left since a survey after the deadline, and those that they may have
// now. Several share a move if they can't be told apart, as hard links can't.
pub data Move { old_names: List<Text> = [], new_names: List<Text> = [] }

pub data Departures { losses: List<Loss>, moves: List<Move> }

// Each lost file is as it was first seen, and no move is from a scratch file's name. A name that
// holds what one survey saw there has lost nothing, whatever its inode or later surveys say.
pub fn History.departures(self) -> Departures {
  now = @case.group
  deadline = @case.deadline
  var losses = Map<Text, Loss>(), moves = List<Move>(), is_kept = List.filled(now.files.size, false)
  for past in @pasts {
    if past.visit.taken.began <= deadline { continue }
    for at, file in now.files {
      if past.saw_in_place(file) { is_kept[at] = true }
    }

    (lost, moved) = past.departures(now, is_kept, path => @shows_absent(path))
    for (at, fate) in lost {
      path = past.visit.group.files[at].path
      if losses.has(path) { continue }
      losses[path] = Loss { then: past.sight(at, deadline), fate, is_scratch: @shows_absent(path) }
    }

    for move in take moved {
      old_names = move.old_names.filter(path => not @shows_absent(path))
      if not old_names.is_empty() { moves.push(Move { ..move, old_names }) }
    }
  }

  Departures { losses: losses.values(), moves }
}

// Whether the first survey after the deadline shows that no file had this name.
fn History.shows_absent(self, path: Str) -> Bool {
  first = @pasts.first_where(past => past.visit.taken.began > @case.deadline) else return false
  first.visit.missed_by is none and first.is_complete and not first.by_path.has(path)
}

fn Past.saw_in_place(self, file: File) -> Bool {
  named = @by_path.get(file.path) else return false
  file.sha256 is not none and @visit.group.files[named].sha256 == file.sha256
}

// Gives the losses by their positions among the visit's files. Each file that has come under a name
// accounts for one that has left a name: itself if the survey has it, or else any with its
// contents.
fn Past.departures(
  self,
  now: Group,
  is_kept: [Bool],
  is_scratch: fn(Str) -> Bool,
) -> (List<(Size, Fate)>, List<Move>) {
  files = @visit.group.files
  var by_inode = Map<Int, Size>()
  for at, file in files { by_inode[file.status.inode] = at }

  var arrivals = Arrivals {}, replaced = List<Size>(), overwritten = List<Size>()
  for index, file in now.files {
    is_known = by_inode.get(file.status.inode) is some(at) and files[at].is_same_file(file)
    if @by_path.get(file.path) is some(named) {
      if not @was_replaced(files[named], file, is_known) {
        if not is_kept[index] and not files[named].is_same_file(file) { overwritten.push(named) }
        continue
      }

      if not is_kept[index] { replaced.push(named) }
    }

    arrivals.add(file, is_known)
  }

  present = Set.of(now.files.map(file => file.path))
  var gone = List<Size>(), moves = List<Move>()
  for at, file in files {
    if present.has(file.path) { continue }

    // A file that was renamed during that survey may be in it twice.
    last = by_inode[file.status.inode]
    if last != at and file.status.links == 1 and files[last].is_same_file(file) {
      moves.push(Move { old_names: [file.path], new_names: [files[last].path] })
    } else {
      gone.push(at)
    }
  }

  // A scratch file mustn't use up the new name of real work that has the same contents.
  var losses = List<(Size, Fate)>()
  for at in gone.sorted_by(at => is_scratch(files[at].path)) {
    if arrivals.account_for(files[at]) is none { losses.push((at, :missing)) }
  }

  for at in replaced {
    losses.push((at, :replaced(arrivals.account_for(files[at]))))
  }

  // Such a file is no loss, since its name has a verdict, but it may have been renamed first.
  for at in overwritten { _ = arrivals.account_for(files[at]) }

  (losses, moves + arrivals.by_inode.values() + arrivals.by_contents.values())
}

// Whether `file`, which has the name of `then`, is one that the survey saw under another.
// `is_known` says that the survey has it by its inode.
fn Past.was_replaced(self, then: File, file: File, is_known: Bool) -> Bool {
  if then.is_same_file(file) or then.status.is_same_inode(file.status) { return false }
  is_known
    or (file.sha256 is some(checksum) and then.sha256 != checksum and @dislodged.has(checksum))
}

// The names that files have come under since a survey, with the old ones that they account for.
type Arrivals { by_inode: Map<Int, Move> = Map(), by_contents: Map<Text, Move> = Map() }

fn Arrivals.add(edit self, file: File, is_known: Bool) {
  if is_known {
    @by_inode.get_or_insert(file.status.inode, Move {}).new_names.push(file.path)
  } else if file.sha256 is some(checksum) {
    @by_contents.get_or_insert(checksum, Move {}).new_names.push(file.path)
  }
}

// Returns the new name of a file that the survey saw, and uses that name up.
fn Arrivals.account_for(edit self, then: File) -> Text? {
  if edit @by_inode.get(then.status.inode) is some(move) and move.pair(then.path) is some(name) {
    return name
  }

  edit move = @by_contents.get(try then.sha256) else return none
  move.pair(then.path)
}

// Adds an old name if a new one is left for it, and returns that.
fn Move.pair(edit self, old_name: Str) -> Text? {
  unused = @new_names.size - @old_names.size
  if unused <= 0 { return none }
  @old_names.push(old_name)
  @new_names[unused - 1]
}

// Returns a survey that saw all the names that the group had at the deadline.
pub fn History.full_listing(self) -> Period? {
  past = try @pasts.first_where(past => past.visit.taken.began > @case.deadline)
  if past.visit.group.has_same_names_since(@case.deadline) { past.visit.taken } else { none }
}
