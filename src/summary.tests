import zone { Zone }
import ./deadlines { Deadlines }
import ./instant { day }
import ./samples { deadline, early, group_with, late, later, survey_at, written }
import ./survey { File }

// The summary of the only group in `now`, given a survey that saw the files `then`.
fn told(then: [File], take now: Group) -> List<Text> {
  saved = survey_at(late, [group_with("ash", 1, then)])
  seen = survey_at(deadline + day, [now])
  found = findings.judge_class(seen, [saved], Deadlines { common: deadline })[0]
  utc = Zone.new_utc()
  sentences(found, seen.groups[0], seen, Times { local: utc, deadline })
}

// There are few names and contents, so that renames collide and files have twins.
type Name = a | b | c | d
type Holds = work | nothing | unreadable | link
type Step = rename(Name, Name) | remove(Name)

fn surveyed(name: Name, holds: Holds, has_creation_time: Bool) -> File {
  var file = written(name.name, holds.name, early)
  file.status.inode = Int(name)
  if holds is :link { file.kind = :link }
  if holds is :unreadable | :link {
    file.sha256 = none
  } else if has_creation_time {
    file.status.created = early
  }

  file
}

fn after(steps: [Step], take files: List<File>) -> List<File> {
  for step in steps {
    match step {
      :remove(name) => files.retain(file => file.path != name.name)
      :rename(from, to) => {
        var file = files.remove(files.find_where(each => each.path == from.name) else continue)
        files.retain(other => other.path != to.name)
        file.path = to.name
        file.status.changed = later
        files.push(file)
      }
    }
  }

  files
}

test "the summary says what became of each file, whatever is renamed or removed" (
  start: [Holds?; 4],
  steps: List<Step>,
  has_creation_times: Bool,
) {
  then = Name.all.filter_map(name => surveyed(name, try start[Int(name)], has_creation_times))
  now = after(steps, then)
  said = told(then, group_with("ash", 1, now))
  for file in then {
    about = said.filter(sentence => sentence.contains("shows that \"{file.path}\""))
    holder = now.first_where(other => other.path == file.path)
    new_name = now.first_where(other => other.status.inode == file.status.inode)?.path
    ending: Text? = match (holder, new_name) {
      (some(other), _) if file.sha256 is not none and other.sha256 == file.sha256 => none
      (none, none) => "but it hasn't been found now."
      (some(_), none) => "but it has been replaced."
      (some(_), some(name)) if name != file.path =>
        "but it has been replaced, and is now \"{name}\"."
      else => none
    }

    expect about.size == if ending is none { 0 } else { 1 }
    if ending is some(wanted) { expect about[0].ends_with(wanted) }
  }
}

test "a file that's renamed while either survey is being taken isn't called missing" {
  first = surveyed(:a, :work, true)
  second = File { ..first, path: "b" }
  expect not told([first, second], group_with("ash", 1, [second]))
    .any(sentence => sentence.contains("shows that"))

  var busy = group_with("ash", 1, [])
  busy.folders[0].status.changed = deadline + day + 1
  expect told([first], busy)[1].ends_with("couldn't see enough to tell whether it still is.")
}

test "a file that was renamed onto another's name is known by its contents in a copy of the class" {
  then: List<File> = [surveyed(:a, :work, true), surveyed(:b, :nothing, true)]
  var copied = group_with("ash", 2, [written("b", "work", later)])
  copied.folders[0].status.changed = later
  said = told(then, copied)
  expect said[1].ends_with(`"b" was there on time, but it has been replaced.`)
  expect said[2].ends_with("and no other is missing.")
}
