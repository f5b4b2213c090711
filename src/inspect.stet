// Takes a survey of a class folder. It goes by open handles and follows no link, so a hand-in can't
// lead it elsewhere, even by changing meanwhile.
import codec
import file_details
import io
import sha256 { Sha256 }
import system { OpenFile }
import unix { FileInfo, Metadata }
import ./instant
import ./mounts { Location }
import ./survey { File, Folder, Gap, Group, Period, Status, Survey }

// Reading every file is slow, and only helps where surveys are compared.
pub type Depth = times_only | with_contents

// The most bytes in a folder's path within its group's. Each entry keeps its whole path, so memory
// would otherwise grow with the square of a hand-in's depth.
const longest_path = 1024

data Job { depth: Depth, mountinfo: Text }

// Fails only if the class folder itself can't be read. Any other failure becomes a gap.
pub fn take_survey(path: Path, depth: Depth) -> Survey {
  began = instant.of_moment(Clock.now())
  job = Job { depth, mountinfo: io.read("/proc/self/mountinfo").utf8_lossy() }
  class = io.Folder.open_to_read(path)
  var groups = List<Group>(), loose_names = List<Text>()
  for name in class.list_names() {
    if may_be_folder(class, name) {
      groups.push(inspect_group(class, name, job))
    } else {
      loose_names.push(name)
    }
  }

  facts = facts_of_folder(class)

  // Even with no files, this group is evidence that there were none.
  groups.push(inspect_tree(survey.loose_files, class, loose_names, job))

  taken = Period { began, ended: instant.of_moment(Clock.now()) }
  Survey { class_folder: io.real_path(path), status: facts.status(facts.location), taken, groups }
}

// A name that can't be examined is tried again as a group, so it keeps any deadline of its own.
fn may_be_folder(class: io.Folder, name: Str) -> Bool {
  metadata = file_details.metadata_in(class, name) catch _ { return true }
  metadata?.kind == :folder
}

fn inspect_group(class: io.Folder, name: Str, job: Job) -> Group {
  {
    top = class.subfolder(name)
    names = top.list_names()
    inspect_tree(name, top, names, job)
  } catch e {
    Group { name, gaps: [gap("", e)] }
  }
}

// A folder that the walk is inside. `names` are those that remain, with the next one last.
type Level { handle: io.Folder, index: Size, names: List<Text> }

// The levels are in a list and not on the call stack, since a hand-in chooses how deep it goes.
fn inspect_tree(name: Str, take top: io.Folder, names: [Text], job: Job) -> Group {
  // However deep that is, no folder with a long path is entered.
  claim if succeeds {
    every folder in result.folders { system.raw_name_bytes(folder.path).size <= 1024 }
  }

  home = facts_of_folder(top).location
  var folders: List<Folder> = [
    Folder { path: "", parent: none, status: facts_of_folder(top).status(home) },
  ]
  var files = List<File>(), gaps = List<Gap>()
  var levels: List<Level> = [Level { handle: top, index: 0, names: names.reversed() }]
  while levels.pop() is some(popped) {
    var level = popped
    entry = level.names.pop() else {
      // A folder's times only vouch for what was seen in it before they were read.
      folders[level.index].status = facts_of_folder(level.handle).status(home)
      continue
    }

    above = folders[level.index].path
    path = if above.is_empty() { copy entry } else { "{above}/{entry}" }
    var below: Level? = none
    {
      metadata =
        file_details.metadata_in(level.handle, entry) else fail level.handle.error(entry, :missing)
      if metadata.kind is :folder and system.raw_name_bytes(path).size > longest_path {
        gaps.push(Gap { path, reason: "its path is over {longest_path.with_commas()} bytes" })
      } else if metadata.kind is :folder {
        handle = level.handle.subfolder(entry)
        status = facts_of_folder(handle).status(home)
        inner = handle.list_names().reversed()
        below = Level { handle, index: folders.size, names: inner }
        folders.push(Folder { path, parent: level.index, status })
      } else {
        facts = facts_of_file(level.handle, entry, metadata, job.depth)
        files.push(File {
          path,
          folder: level.index,
          kind: facts.kind(),
          status: facts.status(home),
          sha256: facts.sha256,
        })
      }
    } catch e {
      gaps.push(gap(path, e))
    }

    levels.push(level)
    if take below is some(next) { levels.push(next) }
  }

  Group { name, file_system: mounts.file_system_at(home, job.mountinfo), folders, files, gaps }
}

// What the system says of a file or a folder.
data Facts { metadata: Metadata, created: Int?, location: Location, sha256: Text? = none }

fn facts_of_folder(folder: io.Folder) -> Facts {
  opened_facts(file_details.metadata_of(folder), folder.handle)
}

fn facts_of_file(folder: io.Folder, name: Str, metadata: Metadata, depth: Depth) -> Facts {
  if metadata.kind is not :file { return unopened_facts(metadata) }

  // The times of a file that may not be read are as good as any others.
  file = folder.open(name) catch io.Error { reason: :denied, .. } {
    return unopened_facts(metadata)
  }

  before = file_details.metadata_of(file)
  if depth is :times_only { return opened_facts(before, file.handle) }

  // A file that changes while it's read never held what was read, so it gets no checksum.
  checksum = checksum_of(file)
  after = file_details.metadata_of(file)
  is_steady = (after.changed, after.size) == (before.changed, before.size)
  Facts { ..opened_facts(after, file.handle), sha256: if is_steady { checksum } else { none } }
}

// Returns none if the file is cut short meanwhile.
fn checksum_of(file: io.File) -> Text? {
  var hash = Sha256.new()
  file.read_with(chunk => hash.add(chunk)) catch io.Error { reason: :busy, .. } { return none }
  codec.hex(hash.digest())
}

fn opened_facts(metadata: Metadata, handle: OpenFile) -> Facts {
  :ok(identity) = FileInfo.id_of(handle) else return unopened_facts(metadata)
  location = Location { mount: identity.mount, device: metadata.device }
  Facts { metadata, created: identity.created, location }
}

fn unopened_facts(metadata: Metadata) -> Facts {
  Facts { metadata, created: none, location: Location { mount: none, device: metadata.device } }
}

fn Facts.kind(self) -> survey.Kind {
  match @metadata.kind {
    :file => :regular
    :link => :link
    else => :special
  }
}

// `home` is where the group's own folder is.
fn Facts.status(self, home: Location) -> Status {
  Status {
    modified: instant.of_file_time(@metadata.modified),
    changed: instant.of_file_time(@metadata.changed),
    created: if @created is some(time) { time } else { none },
    inode: @metadata.inode,
    links: @metadata.links,
    is_mounted: not @location.is_same_mount(home),
  }
}

fn gap(path: Str, failure: io.Error) -> Gap { Gap { path, reason: "{failure.reason.error()}" } }
