import zone { Zone }
import ./deadlines { Deadlines }
import ./instant { day, second }
import ./samples { deadline, early, group_with, late, later, survey_at, written }
import ./survey { File }

// The summary of the only group in `now`, given a survey that saw the files `then`.
fn told(then: [File], take now: Group) -> List<Text> {
  saved = survey_at(late, [group_with("ash", 1, then)])
  seen = survey_at(deadline + day, [now])
  found = findings.judge_class(seen, [saved], Deadlines { common: deadline })[0]
  utc = Zone.new_utc()
  sentences(found, seen.groups[0], seen, Times { local: utc, deadline })
}

// There are few names and contents, so that renames collide and files have twins.
type Name = a | b | c | d
type Holds = work | nothing | unreadable | link
type Step = rename(Name, Name) | remove(Name)

fn surveyed(name: Name, holds: Holds, has_creation_time: Bool) -> File {
  var file = written(name.name, holds.name, early)
  file.status.inode = Int(name)
  if holds is :link { file.kind = :link }
  if holds is :unreadable | :link {
    file.sha256 = none
  } else if has_creation_time {
    file.status.created = early
  }

  file
}

fn after(steps: [Step], take files: List<File>) -> List<File> {
  for step in steps {
    match step {
      :remove(name) => files.retain(file => file.path != name.name)
      :rename(from, to) => {
        var file = files.remove(files.find_where(each => each.path == from.name) else continue)
        files.retain(other => other.path != to.name)
        file.path = to.name
        file.status.changed = later
        files.push(file)
      }
    }
  }

  files
}

test "the summary says what became of each file, whatever is renamed or removed" (
  start: [Holds?; 4],
  steps: List<Step>,
  has_creation_times: Bool,
) {
  then = Name.all.filter_map(name => surveyed(name, try start[Int(name)], has_creation_times))
  now = after(steps, then)
  said = told(then, group_with("ash", 1, now))
  for file in then {
    about = said.filter(sentence => sentence.contains("shows that \"{file.path}\""))
    holder = now.first_where(other => other.path == file.path)?.status.inode
    new_name = now.first_where(other => other.status.inode == file.status.inode)?.path
    ending: Text? = match (holder, new_name) {
      (none, none) => "but it hasn't been found now."
      (some(_), none) => "but it has been replaced."
      (some(_), some(name)) if name != file.path =>
        "but it has been replaced, and is now \"{name}\"."
      else => none
    }

    expect about.size == if ending is none { 0 } else { 1 }
    if ending is some(wanted) { expect about[0].ends_with(wanted) }
  }
}
