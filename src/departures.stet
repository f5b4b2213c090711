// Works out which of a group's files have gone or moved since the surveys after its deadline.
import ./history { History, Past }
import ./sighting { Sighting }
import ./survey { File }

// A file that a survey after the deadline saw, and that's missing now or has lost its name to
// another.
pub data Loss { then: Sighting, fate: Fate }

pub type Fate = missing | replaced(new_name: Text?)

pub fn Loss.is_gone(self) -> Bool { @fate is :missing | :replaced(none) }

// The names that files have left since a survey after the deadline, and those that they may have
// now. Several share a move if they can't be told apart, as hard links can't.
pub data Move { old_names: List<Text> = [], new_names: List<Text> = [] }

pub data Departures {
  losses: List<Loss> = [],
  moves: List<Move> = [],
  // Later surveys saw these names, but the first one after the deadline shows that no file had
  // them.
  scratch_names: Set<Text> = Set(),
}

// Each file that has come under a name since a survey accounts for one that has left a name: itself
// if the survey has it, or else any with its contents. A lost file is as it was first seen.
pub fn of_group(history: History) -> Departures {
  pasts = history.after_deadline()
  if pasts.is_empty() { return Departures {} }
  now = history.case.group
  present = Set.of(now.files.map(file => file.path))
  scratch_names = names_absent_from(pasts[0], pasts[1..])

  var losses = Map<Text, Loss>(), moves = List<Move>()
  var altered = List.filled_by<read File>(now.files.size, at => now.files[at])
  for past in pasts {
    // A name that holds what one survey saw there has lost nothing, whatever later ones say.
    altered.retain(file => not holds_what_was_seen(file, past))

    then = Listing(past)
    var arrivals = then.arrivals_among(now.files)

    // A scratch file mustn't use up the new name of real work that has the same contents.
    vacated = then.vacated(present).sorted_by(left => scratch_names.has(left.file.path))
    for left in vacated + then.taken_by(altered) {
      fate = arrivals.settle(left) else continue
      if losses.has(left.file.path) { continue }
      sighting = past.visit.sight(left.file, history.case.deadline)
      losses[left.file.path] = Loss { then: sighting, fate }
    }

    moves += arrivals.moves()
  }

  Departures { losses: losses.values(), moves, scratch_names }
}

// Returns the names in the `later` surveys that `first` shows no file to have had.
fn names_absent_from(first: Past, later: [Past]) -> Set<Text> {
  var names = Set<Text>()
  if first.visit.missed_by is not none or not first.is_complete { return names }
  for past in later {
    for file in past.visit.group.files {
      if first.file_at(file.path) is none { names.add(file.path) }
    }
  }

  names
}

fn holds_what_was_seen(file: File, past: Past) -> Bool {
  then = past.file_at(file.path) else return false
  file.sha256 is not none and then.sha256 == file.sha256
}

// A file of a survey that's no longer under the name that it had there.
type Departure { file: read File, cause: Cause }

type Cause =
  | name_gone
  | renamed_during_survey(new_name: Text)
  | replaced     // by another of the survey's files
  | overwritten  // by anything else

// A survey's files, with their positions by inode. Of several names for one, it has the last.
type Listing { past: read Past, files: [File], by_inode: Map<Int, Size> }

fn Listing.new(past: Past) -> Listing {
  var by_inode = Map<Int, Size>()
  for at, file in past.visit.group.files { by_inode[file.status.inode] = at }
  Listing { past, files: past.visit.group.files, by_inode }
}

// Whether the survey has this very file, under any name.
fn Listing.knows(self, file: File) -> Bool {
  @by_inode.get(file.status.inode) is some(at) and @files[at].is_same_file(file)
}

// Whether `file`, which has the name of `then`, is one that the survey saw under another.
fn Listing.was_replaced(self, then: File, file: File) -> Bool {
  if then.is_same_file(file) or then.status.is_same_inode(file.status) { return false }
  @knows(file)
    or (file.sha256 is some(checksum) and then.sha256 != checksum and @past.dislodged.has(checksum))
}

// Returns the survey's files whose names aren't among those that are present now.
fn Listing.vacated(self, present: Set<Text>) -> List<Departure> {
  var departures = List<Departure>()
  for at, file in @files {
    if present.has(file.path) { continue }

    // A file that was renamed during the survey may be in it twice.
    last = @by_inode[file.status.inode]
    is_twice = last != at and file.status.links == 1 and @files[last].is_same_file(file)
    cause: Cause = if is_twice { :renamed_during_survey(@files[last].path) } else { :name_gone }
    departures.push(Departure { file, cause })
  }

  departures
}

// Returns the survey's files whose names one of the `altered` has now. The replaced ones come
// first, since they have the better claim to a new name.
fn Listing.taken_by(self, altered: [read File]) -> List<Departure> {
  var departures = List<Departure>()
  for file in altered {
    then = @past.file_at(file.path) else continue
    if then.is_same_file(file) { continue }
    cause: Cause = if @was_replaced(then, file) { :replaced } else { :overwritten }
    departures.push(Departure { file: then, cause })
  }

  departures.sort_by(left => left.cause is :overwritten)
  departures
}

fn Listing.arrivals_among(self, now: [File]) -> Arrivals {
  var arrivals = Arrivals {}
  for file in now {
    if @past.file_at(file.path) is some(then) and not @was_replaced(then, file) { continue }
    if @knows(file) {
      arrivals.by_inode.get_or_insert(file.status.inode, Move {}).new_names.push(file.path)
    } else if file.sha256 is some(checksum) {
      arrivals.by_contents.get_or_insert(checksum, Move {}).new_names.push(file.path)
    }
  }

  arrivals
}

// The names that files have come under since a survey, with the old ones that they account for.
type Arrivals {
  during_survey: List<Move> = [],
  by_inode: Map<Int, Move> = Map(),
  by_contents: Map<Text, Move> = Map(),
}

// Finds the file a new name if there's one for it, and returns its fate if it's a loss.
fn Arrivals.settle(edit self, left: Departure) -> Fate? {
  match left.cause {
    :name_gone => if @account_for(left.file) is none { return :missing }
    :replaced => return :replaced(@account_for(left.file))
    :renamed_during_survey(name) =>
      @during_survey.push(Move { old_names: [left.file.path], new_names: [name] })
    // It's no loss, since its name has a verdict, but it may have been renamed first.
    :overwritten => _ = @account_for(left.file)
  }

  none
}

fn Arrivals.moves(self) -> List<Move> {
  (@during_survey + @by_inode.values() + @by_contents.values()).filter(
    move => not move.old_names.is_empty()
  )
}

// Returns the new name of a file that the survey saw, and uses that name up.
fn Arrivals.account_for(edit self, then: File) -> Text? {
  if edit @by_inode.get(then.status.inode) is some(move) and move.pair(then.path) is some(name) {
    return name
  }

  edit move = @by_contents.get(try then.sha256) else return none
  move.pair(then.path)
}

// Adds an old name if a new one is left for it, and returns that.
fn Move.pair(edit self, old_name: Str) -> Text? {
  unused = @new_names.size - @old_names.size
  if unused <= 0 { return none }
  @old_names.push(old_name)
  @new_names[unused - 1]
}
