// What one look at a class folder saw. It holds facts and no verdicts, so it can be judged against
// any deadline.
import json { Json }
import ./instant { Instant }
import ./mounts

pub data Survey {
  class_folder: Text,
  status: Status,  // of the class folder
  taken: Period,
  groups: List<Group>,
}

pub Survey is Json { is_saved = true }

// Whether the class folder of `inner` is one of this survey's groups' folders, or lies below one.
pub fn Survey.encloses(self, inner: Survey) -> Bool {
  @groups.any(group => {
    group.name != loose_files
      and group.folders.any(folder => folder.status.is_same_inode(inner.status))
  })
}

pub fn Survey.folder_names(self) -> List<Text> {
  @groups.map(group => group.name).filter(name => name != loose_files)
}

// A file could be in what wasn't examined, or have been on its way between two folders.
pub fn Survey.saw_all_names(self, group: Group) -> Bool {
  group.gaps.is_empty() and group.folders.all(folder => folder.status.changed < @taken.began)
}

pub data Period { began: Instant, ended: Instant }

// A folder in the class folder, with all that's below it. Paths start inside it, so its own is "".
// It's the first of `folders`, unless it couldn't be opened, and a parent comes before its
// children.
pub data Group {
  name: Text,
  file_system: Text = mounts.unknown,
  folders: List<Folder> = [],
  files: List<File> = [],
  gaps: List<Gap> = [],
}
  where every at in 0..folders.size {
    if folders[at].parent is some(parent) { parent < at }
  },
    every file in files { file.folder < folders.size }

pub fn Group.top(self) -> Status? { @folders.first()?.status }

pub fn Group.is_same_folder(self, other: Group) -> Bool {
  @top() is some(own) and other.top() is some(others) and own.is_same_inode(others)
}

// On a disk that keeps no creation times, a folder isn't known to be the same or another.
pub fn Group.is_other_folder(self, other: Group) -> Bool {
  @top()?.created is not none and other.top()?.created is not none and not @is_same_folder(other)
}

// Returns the paths of the files that have contents and no checksum.
pub fn Group.unread(self) -> List<Text> {
  @files.filter(file => file.kind is :regular and file.sha256 is none).map(file => file.path)
}

pub fn Group.has_true_folder_times(self) -> Bool {
  mounts.keeps_true_times(@file_system) and not @folders.any(folder => folder.status.is_mounted)
}

// Adding, removing or renaming a file changes the status of its folder.
pub fn Group.has_same_names_since(self, time: Instant) -> Bool {
  @gaps.is_empty()
    and @has_true_folder_times()
    and @folders.all(folder => folder.status.changed <= time)
}

// Files that lie directly in the class folder make up a group with this name, which no folder has.
pub const loose_files = ""

pub data Folder { path: Text, parent: Size?, status: Status }

pub type Kind = regular | link | special

pub data File {
  path: Text,
  folder: Size,
  kind: Kind,
  status: Status,
  sha256: Text? = none,  // of its contents, if they were read while it had this status
}

// Stays the same while a file is renamed or linked, but not if it's copied or given other contents.
pub data Identity { inode: Int, created: Instant, sha256: Text }

pub fn File.identity(self) -> Identity? {
  Identity { inode: @status.inode, created: try @status.created, sha256: try @sha256 }
}

// Whether this is the same file with the same contents, under whatever name. A link or a file that
// can't be opened has no identity, but a rename keeps its inode and its date.
pub fn File.is_same_file(self, other: File) -> Bool {
  if @identity() is some(own) and other.identity() is some(others) { return own == others }
  (@kind, @status.inode, @status.modified)
      == (other.kind, other.status.inode, other.status.modified)
    and (@sha256 is none or other.sha256 is none or @sha256 == other.sha256)
}

pub data Status {
  modified: Instant,         // The file's owner can set this to anything.
  changed: Instant,          // The kernel sets this to the present at every change of any kind.
  created: Instant? = none,  // Not every disk keeps this.
  inode: Int = 0,
  links: Int = 1,
  is_mounted: Bool = false,  // It's on another mount than the group's folder.
}

// An inode's number is used again after it's removed, so only its creation time makes it unique.
pub fn Status.is_same_inode(self, other: Status) -> Bool {
  @inode == other.inode and @created is not none and @created == other.created
}

// A file or a folder that couldn't be examined.
pub data Gap { path: Text, reason: Text }
