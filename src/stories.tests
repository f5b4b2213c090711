// Plays drawn steps on a model of one group's folder, and returns what surveys of it would hold.
import ./instant { Instant, minute }
import ./samples { early, group_with, late, survey_at, written }
import ./survey { File, Status, Survey }

// There are few names and contents, so that renames collide and files have twins.
pub table Name | path: Str {
  a            | "a.c"
  b            | "b.c"
  c            | "c.c"
  x            | "x"
  y            | "y"
}

pub type Contents = one | two | three

pub type Step =
  | edit_in_place(Name, Contents)
  | put(Name, Contents)  // as a new file, in place of any that has the name
  | rename(Name, Name)
  | hard_link(Name, Name)
  | remove(Name)
  | save_survey

pub data Story {
  files: List<File> = [],
  surveys: List<Survey> = [],
  time: Instant = early,
  inodes: Int = 0,
}

// The group hands in `work` on time, and then the deadline passes.
pub fn handed_in(work: [Contents?; 5]) -> Story {
  var story = Story {}
  for name in Name.all {
    if work[Int(name)] is some(contents) { story.play([:put(name, contents)]) }
  }

  story.time = late
  story
}

pub fn Story.play(edit self, steps: [Step]) {
  for step in steps {
    @time += minute
    match step {
      :edit_in_place(name, contents) => {
        inode = @at(name)?.status.inode else continue
        for edit file in @files {
          if file.status.inode != inode { continue }
          file.sha256 = contents.name
          file.status.modified = @time
        }

        @stamp(inode)
      }
      :put(name, contents) => {
        @unlink(name)
        var file = written(name.path, contents.name, @time)
        file.status = @renewed(file.status)
        @files.push(file)
      }
      :rename(from, to) => if @link(from, to) { @unlink(from) }
      :hard_link(from, to) => _ = @link(from, to)
      :remove(name) => @unlink(name)
      :save_survey => @surveys.push(@seen())
    }
  }
}

// The teacher copies the files with their dates, so no inode is known any more.
pub fn Story.copy_files(edit self) {
  @time += minute
  for at in 0..@files.size {
    status = @files[at].status
    @files[at].status = @renewed(status)
  }
}

pub fn Story.seen(self) -> Survey {
  var group = group_with("ash", 0, @files.sorted_by(file => file.path[..]))
  group.folders[0].status.changed = @time
  survey_at(@time + instant.second, [group])
}

pub fn Story.at(self, name: Name) -> File? { @files.first_where(file => file.path == name.path) }

fn Story.renewed(edit self, status: Status) -> Status {
  @inodes += 1
  Status { modified: status.modified, changed: @time, created: @time, inode: @inodes }
}

fn Story.link(edit self, from: Name, to: Name) -> Bool {
  if from == to { return false }
  file = @at(from) else return false
  @unlink(to)
  @files.push(File { ..file, path: to.path })
  @stamp(file.status.inode)
  true
}

fn Story.unlink(edit self, name: Name) {
  inode = @at(name)?.status.inode else return
  @files.retain(file => file.path != name.path)
  @stamp(inode)
}

fn Story.stamp(edit self, inode: Int) {
  links = @files.count(file => file.status.inode == inode)
  for edit file in @files {
    if file.status.inode != inode { continue }
    file.status.changed = @time
    file.status.links = links
  }
}
