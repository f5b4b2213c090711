// A file as one survey saw it, with what its surroundings add to its own times.
import ./instant { Instant }
import ./mounts
import ./survey { File, Folder, Group, Period, Status }
import ./sweeps { Sweep, Swept }

pub data Sighting {
  taken: Period,
  file: File,
  folder: Status,  // of the folder that holds it
  distrust: Distrust? = none,
  doubt: Doubt? = none,
  excuse: Excuse? = none,
  status_sweep: Sweep? = none,  // the one that its last status change was part of
}

// Why a file's status change time may not be the kernel's own.
pub type Distrust = file_system(Text) | mounted

// Why a file that hasn't changed since the deadline may still have been somewhere else then.
pub type Doubt = moved(Folder) | group_missed_by(Period)

// Why a late modification date may come from the teacher, and not from the group's work.
pub type Excuse = class_wide(Sweep) | copied_with_folder(created: Instant)

// Copying one group's folder is taken to need no longer than this.
const longest_copy = instant.hour

// A group as one survey saw it.
pub data Visit {
  group: read Group,
  taken: Period,
  swept: Swept = Swept {},
  // a survey between the deadline and this one that didn't find the group
  missed_by: Period? = none,
}

pub fn Visit.sight(self, file: File, deadline: Instant) -> Sighting {
  require file.folder < @group.folders.size
  claim result.file == file and result.taken == @taken
  claim (result.distrust is none)
    == (mounts.keeps_true_times(@group.file_system) and not file.status.is_mounted)
  claim (result.doubt is none)
    == (@missed_by is none and stayed_in_place(@group, file.folder, deadline))
  claim (result.excuse is not none)
    == (may_be_copied(@group, file.status.modified, deadline)
      or (@swept.writes is some(sweep)
        and sweep.span.from <= file.status.modified <= sweep.span.to))

  Sighting {
    taken: @taken,
    file,
    folder: @group.folders[file.folder].status,
    distrust: distrust_of(@group, file),
    doubt: @doubt_for(file.folder, deadline),
    excuse: @excuse_for(file.status.modified, deadline),
    status_sweep: sweep_at(@swept.status, file.status.changed),
  }
}

fn Visit.doubt_for(self, folder: Size, deadline: Instant) -> Doubt? {
  if @missed_by is some(taken) { return :group_missed_by(taken) }
  :moved(try moved_folder(@group, folder, deadline))
}

fn sweep_at(sweep: Sweep?, time: Instant) -> Sweep? {
  if sweep is some(found) and found.span.covers(time) { found } else { none }
}

fn Visit.excuse_for(self, modified: Instant, deadline: Instant) -> Excuse? {
  if sweep_at(@swept.writes, modified) is some(sweep) { return :class_wide(sweep) }
  created = try @group.top()?.created
  if deadline < created <= modified <= created + longest_copy {
    :copied_with_folder(created)
  } else {
    none
  }
}

// The group's folder was created after the deadline, and at most an hour before `time`.
pub spec fn may_be_copied(group: Group, time: Instant, deadline: Instant) -> Bool {
  created = group.folders.first()?.status.created else return false
  created > deadline and 0 <= time - created <= 3_600_000_000_000
}

fn distrust_of(group: Group, file: File) -> Distrust? {
  if not mounts.keeps_true_times(group.file_system) { return :file_system(group.file_system) }
  if file.status.is_mounted { :mounted } else { none }
}

// Moving a folder changes its status and its new parent's, and nothing below it. So if either of
// the two is early, the folder was in that parent at the deadline.
pub spec fn stayed_in_place(group: Group, at: Int, deadline: Instant) -> Bool {
  decreases max(at, 0)

  folder = group.folders.get(at) else return false
  parent = folder.parent else return true
  above = group.folders.get(parent) else return false
  parent < at
    and min(folder.status.changed, above.status.changed) <= deadline
    and stayed_in_place(group, parent, deadline)
}

// Returns the nearest folder, from `start` up to the group's, that may have been moved since the
// deadline. The group's own folder is the hand-in, wherever it has been.
fn moved_folder(group: Group, start: Size, deadline: Instant) -> Folder? {
  require start < group.folders.size
  claim (result is none) == stayed_in_place(group, start, deadline)

  var at = start
  while group.folders[at].parent is some(parent) {
    // Every folder that has been passed stayed in its parent, so the rest of the way decides.
    invariant stayed_in_place(group, at, deadline) == stayed_in_place(group, start, deadline)

    folder = group.folders[at]
    if folder.status.changed > deadline and group.folders[parent].status.changed > deadline {
      return folder
    }

    at = parent
  }

  none
}
