// Takes a survey of a class folder. It goes by open handles and follows no link, so a hand-in can't
// lead it elsewhere, even by changing meanwhile.
import file_details { Opened }
import io
import unix { FileInfo, Metadata }
import ./instant
import ./survey { File, Folder, Gap, Group, Period, Status, Survey }

// Fails only if the class folder itself can't be read. Any other failure becomes a gap.
pub fn take_survey(path: Path) -> Survey {
  began = instant.of_moment(Clock.now())
  class = io.Folder.open_to_read(path)
  var groups = List<Group>(), loose_names = List<Text>()
  for name in class.list_names() {
    if is_folder(class, name) {
      groups.push(inspect_group(class, name))
    } else {
      loose_names.push(name)
    }
  }

  if not loose_names.is_empty() {
    groups.push(inspect_tree(survey.loose_files, class, loose_names))
  }

  taken = Period { began, ended: instant.of_moment(Clock.now()) }
  Survey { class_folder: io.real_path(path), taken, groups }
}

// If the name can't be examined, it's tried again as a loose file, which reports the failure.
fn is_folder(class: io.Folder, name: Str) -> Bool {
  metadata = file_details.metadata_in(class, name) catch _ { return false }
  metadata?.kind == :folder
}

fn inspect_group(class: io.Folder, name: Str) -> Group {
  {
    top = class.subfolder(name)
    names = top.list_names()
    inspect_tree(name, top, names)
  } catch e {
    Group { name, gaps: [gap("", e)] }
  }
}

// A folder that the walk is inside. `names` are those that remain, with the next one last.
type Level { handle: io.Folder, index: Size, names: List<Text> }

// The levels are in a list and not on the call stack, since a hand-in chooses how deep it goes.
fn inspect_tree(name: Str, take top: io.Folder, names: [Text]) -> Group {
  var folders: List<Folder> = [Folder { path: "", parent: none, status: status_of(top) }]
  var files = List<File>(), gaps = List<Gap>()
  var levels: List<Level> = [Level { handle: top, index: 0, names: names.reversed() }]
  while levels.pop() is some(popped) {
    var level = popped
    entry = level.names.pop() else {
      // A folder's times only vouch for what was seen in it before they were read.
      folders[level.index].status = status_of(level.handle)
      continue
    }

    above = folders[level.index].path
    path = if above.is_empty() { copy entry } else { "{above}/{entry}" }
    var below: Level? = none
    {
      metadata =
        file_details.metadata_in(level.handle, entry) else fail level.handle.error(entry, :missing)
      if metadata.kind is :folder {
        handle = level.handle.subfolder(entry)
        status = status_of(handle)
        inner = handle.list_names().reversed()
        below = Level { handle, index: folders.size, names: inner }
        folders.push(Folder { path, parent: level.index, status })
      } else {
        files.push(inspect_file(level, entry, path, metadata))
      }
    } catch e {
      gaps.push(gap(path, e))
    }

    levels.push(level)
    if take below is some(next) { levels.push(next) }
  }

  Group { name, folders, files, gaps }
}

fn inspect_file(level: Level, name: Str, path: Str, metadata: Metadata) -> File {
  kind: survey.Kind = match metadata.kind {
    :file => :regular
    :link => :link
    else => :special
  }

  unopened = File { path, folder: level.index, kind, status: status_from(metadata, none) }
  if kind is not :regular { return unopened }

  // The times of a file that may not be read are as good as any others.
  file = level.handle.open(name) catch io.Error { reason: :denied, .. } { return unopened }
  File {
    ..unopened,
    status: status_from(file_details.metadata_of(file), FileInfo.id_of(file.handle)),
  }
}

fn status_of(folder: io.Folder) -> Status {
  status_from(file_details.metadata_of(folder), FileInfo.id_of(folder.handle))
}

fn status_from(metadata: Metadata, identity: FileInfo.id_of?) -> Status {
  Status {
    modified: instant.of_file_time(metadata.modified),
    changed: instant.of_file_time(metadata.changed),
    created: if identity is some(:ok(known)) and known.created is some(time) { time } else { none },
    inode: metadata.inode,
    links: metadata.links,
  }
}

fn gap(path: Str, failure: io.Error) -> Gap { Gap { path, reason: "{failure.reason.error()}" } }
