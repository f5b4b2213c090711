// Works out which of a group's files have gone or moved since the surveys after its deadline.
import ./history { History, Past }
import ./sighting { Sighting }
import ./survey { File, Group }

// A file that a survey after the deadline saw, and that's missing now or has lost its name to
// another.
pub data Loss { then: Sighting, fate: Fate }

pub type Fate = missing | replaced(new_name: Text?)

pub fn Loss.is_gone(self) -> Bool { @fate is :missing | :replaced(none) }

// The names that files have left since a survey after the deadline, and those that they may have
// now. Several share a move if they can't be told apart, as hard links can't.
pub data Move { old_names: List<Text> = [], new_names: List<Text> = [] }

pub data Departures {
  losses: List<Loss> = [],
  moves: List<Move> = [],
  // Later surveys saw these names, but the first one after the deadline shows that no file had
  // them.
  scratch_names: Set<Text> = Set(),
}

// Each lost file is as it was first seen. A name that holds what one survey saw there has lost
// nothing, whatever its inode or later surveys say.
pub fn of_group(history: History) -> Departures {
  pasts = history.after_deadline()
  if pasts.is_empty() { return Departures {} }
  scratch_names = names_absent_from(pasts[0], pasts[1..])
  now = history.case.group
  var losses = Map<Text, Loss>(), moves = List<Move>(), is_kept = List.filled(now.files.size, false)
  for past in pasts {
    for at, file in now.files {
      if saw_in_place(past, file) { is_kept[at] = true }
    }

    (lost, moved) = since(past, now, is_kept, scratch_names)
    for (at, fate) in lost {
      path = past.visit.group.files[at].path
      if losses.has(path) { continue }
      losses[path] = Loss { then: past.sight(at, history.case.deadline), fate }
    }

    moves += moved.filter(move => not move.old_names.is_empty())
  }

  Departures { losses: losses.values(), moves, scratch_names }
}

// Returns the names in the `later` surveys that `first` shows no file to have had.
fn names_absent_from(first: Past, later: [Past]) -> Set<Text> {
  var names = Set<Text>()
  if first.visit.missed_by is not none or not first.is_complete { return names }
  for past in later {
    for file in past.visit.group.files {
      if not first.by_path.has(file.path) { names.add(file.path) }
    }
  }

  names
}

fn saw_in_place(past: Past, file: File) -> Bool {
  named = past.by_path.get(file.path) else return false
  file.sha256 is not none and past.visit.group.files[named].sha256 == file.sha256
}

// Gives the losses by their positions among the visit's files. Each file that has come under a name
// accounts for one that has left a name: itself if the survey has it, or else any with its
// contents.
fn since(
  past: Past,
  now: Group,
  is_kept: [Bool],
  scratch_names: Set<Text>,
) -> (List<(Size, Fate)>, List<Move>) {
  files = past.visit.group.files
  var by_inode = Map<Int, Size>()
  for at, file in files { by_inode[file.status.inode] = at }

  var arrivals = Arrivals {}, replaced = List<Size>(), overwritten = List<Size>()
  for index, file in now.files {
    is_known = by_inode.get(file.status.inode) is some(at) and files[at].is_same_file(file)
    if past.by_path.get(file.path) is some(named) {
      if not was_replaced(past, files[named], file, is_known) {
        if not is_kept[index] and not files[named].is_same_file(file) { overwritten.push(named) }
        continue
      }

      if not is_kept[index] { replaced.push(named) }
    }

    arrivals.add(file, is_known)
  }

  present = Set.of(now.files.map(file => file.path))
  var gone = List<Size>(), moves = List<Move>()
  for at, file in files {
    if present.has(file.path) { continue }

    // A file that was renamed during that survey may be in it twice.
    last = by_inode[file.status.inode]
    if last != at and file.status.links == 1 and files[last].is_same_file(file) {
      moves.push(Move { old_names: [file.path], new_names: [files[last].path] })
    } else {
      gone.push(at)
    }
  }

  // A scratch file mustn't use up the new name of real work that has the same contents.
  var losses = List<(Size, Fate)>()
  for at in gone.sorted_by(at => scratch_names.has(files[at].path)) {
    if arrivals.account_for(files[at]) is none { losses.push((at, :missing)) }
  }

  for at in replaced {
    losses.push((at, :replaced(arrivals.account_for(files[at]))))
  }

  // Such a file is no loss, since its name has a verdict, but it may have been renamed first.
  for at in overwritten { _ = arrivals.account_for(files[at]) }

  (losses, moves + arrivals.by_inode.values() + arrivals.by_contents.values())
}

// Whether `file`, which has the name of `then`, is one that the survey saw under another.
// `is_known` says that the survey has it by its inode.
fn was_replaced(past: Past, then: File, file: File, is_known: Bool) -> Bool {
  if then.is_same_file(file) or then.status.is_same_inode(file.status) { return false }
  is_known
    or (file.sha256 is some(checksum) and then.sha256 != checksum and past.dislodged.has(checksum))
}

// The names that files have come under since a survey, with the old ones that they account for.
type Arrivals { by_inode: Map<Int, Move> = Map(), by_contents: Map<Text, Move> = Map() }

fn Arrivals.add(edit self, file: File, is_known: Bool) {
  if is_known {
    @by_inode.get_or_insert(file.status.inode, Move {}).new_names.push(file.path)
  } else if file.sha256 is some(checksum) {
    @by_contents.get_or_insert(checksum, Move {}).new_names.push(file.path)
  }
}

// Returns the new name of a file that the survey saw, and uses that name up.
fn Arrivals.account_for(edit self, then: File) -> Text? {
  if edit @by_inode.get(then.status.inode) is some(move) and move.pair(then.path) is some(name) {
    return name
  }

  edit move = @by_contents.get(try then.sha256) else return none
  move.pair(then.path)
}

// Adds an old name if a new one is left for it, and returns that.
fn Move.pair(edit self, old_name: Str) -> Text? {
  unused = @new_names.size - @old_names.size
  if unused <= 0 { return none }
  @old_names.push(old_name)
  @new_names[unused - 1]
}
