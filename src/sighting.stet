// A file as one survey saw it, with what its surroundings add to its own times.
import ./instant { Instant }
import ./mounts
import ./survey { File, Folder, Group, Period, Status }

pub data Sighting {
  taken: Period,
  file: File,
  folder: Status,  // of the folder that holds it
  distrust: Distrust? = none,
  doubt: Doubt? = none,
}

// Why a file's status change time may not be the kernel's own.
pub type Distrust = file_system(Text) | mounted

// Why a file that hasn't changed since the deadline may still have been somewhere else then.
pub type Doubt = moved(Folder)

// Returns a sighting of each of the group's files, in their order.
pub fn sight_files(group: Group, taken: Period, deadline: Instant) -> List<Sighting> {
  claim result.size == group.files.size
  claim every at in 0..result.size { result[at].file == group.files[at] }

  group.files.map(file => sight(group, file, taken, deadline))
}

fn sight(group: Group, file: File, taken: Period, deadline: Instant) -> Sighting {
  require file.folder < group.folders.size
  claim result.file == file
  claim (result.distrust is none)
    == (mounts.keeps_true_times(group.file_system) and not file.status.is_mounted)
  claim (result.doubt is none) == stayed_in_place(group, file.folder, deadline)

  doubt = moved_folder(group, file.folder, deadline).map(folder => Doubt.moved(folder))
  Sighting {
    taken,
    file,
    folder: group.folders[file.folder].status,
    distrust: distrust_of(group, file),
    doubt,
  }
}

fn distrust_of(group: Group, file: File) -> Distrust? {
  if not mounts.keeps_true_times(group.file_system) { return :file_system(group.file_system) }
  if file.status.is_mounted { :mounted } else { none }
}

// Moving a folder changes its status and its new parent's, and nothing below it. So if either of
// the two is early, the folder was in that parent at the deadline.
spec fn stayed_in_place(group: Group, at: Int, deadline: Instant) -> Bool {
  decreases max(at, 0)

  folder = group.folders.get(at) else return false
  parent = folder.parent else return true
  above = group.folders.get(parent) else return false
  parent < at
    and min(folder.status.changed, above.status.changed) <= deadline
    and stayed_in_place(group, parent, deadline)
}

// Returns the nearest folder, from `start` up to the group's, that may have been moved since the
// deadline. The group's own folder is the hand-in, wherever it has been.
fn moved_folder(group: Group, start: Size, deadline: Instant) -> Folder? {
  require start < group.folders.size
  claim (result is none) == stayed_in_place(group, start, deadline)

  var at = start
  while group.folders[at].parent is some(parent) {
    invariant at < group.folders.size
    invariant stayed_in_place(group, at, deadline) == stayed_in_place(group, start, deadline)

    folder = group.folders[at]
    if folder.status.changed > deadline and group.folders[parent].status.changed > deadline {
      return folder
    }

    at = parent
  }

  none
}
