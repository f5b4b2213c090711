import zone { Zone }
import ./deadlines { Deadlines }
import ./instant { day }
import ./samples { deadline, early, group_with, late, later, survey_at, written }
import ./stories { Name, Story }
import ./survey { File }

// The summary of the only group in `now`, given a survey that saw the files `then`.
fn told(then: [File], take now: Group) -> List<Text> {
  saved = survey_at(late, [group_with("ash", 1, then)])
  seen = survey_at(deadline + day, [now])
  found = findings.judge_class(seen, [saved], Deadlines { common: deadline })[0]
  utc = Zone.new_utc()
  sentences(found, seen.groups[0], seen, Times { local: utc, deadline })
}

// There are few kinds of contents, so that files have twins.
type Holds = work | nothing | unreadable | link

fn surveyed(name: Name, holds: Holds, has_creation_time: Bool) -> File {
  var file = written(name.path, holds.name, early)
  file.status.inode = Int(name)
  if holds is :link { file.kind = :link }
  if holds is :unreadable | :link {
    file.sha256 = none
  } else if has_creation_time {
    file.status.created = early
  }

  file
}

test "the summary says what became of each file, whatever is renamed or removed" (
  start: [Holds?; 5],
  steps: List<(Name, Name, Bool)>,
  has_creation_times: Bool,
) {
  then = Name.all.filter_map(name => surveyed(name, try start[Int(name)], has_creation_times))
  var story = Story { files: then, time: later }
  for (from, to, is_removed) in steps {
    story.play([if is_removed { :remove(from) } else { :rename(from, to) }])
  }

  now = story.files
  said = told(then, group_with("ash", 1, now))
  for file in then {
    about = said.filter(sentence => sentence.contains("shows that \"{file.path}\""))
    holder = now.first_where(other => other.path == file.path)
    new_name = now.first_where(other => other.status.inode == file.status.inode)?.path
    ending: Text? = match (holder, new_name) {
      (some(other), _) if file.sha256 is not none and other.sha256 == file.sha256 => none
      (none, none) => "but it hasn't been found now."
      (some(_), none) => "but it has been replaced."
      (some(_), some(name)) if name != file.path =>
        "but it has been replaced, and is now \"{name}\"."
      else => none
    }

    expect about.size == if ending is none { 0 } else { 1 }
    if ending is some(wanted) { expect about[0].ends_with(wanted) }
  }
}

test "a file that's renamed while either survey is being taken isn't called missing" {
  first = surveyed(:a, :work, true)
  second = File { ..first, path: "b.c" }
  expect not told([first, second], group_with("ash", 1, [second]))
    .any(sentence => sentence.contains("shows that"))

  var busy = group_with("ash", 1, [])
  busy.folders[0].status.changed = deadline + day + 1
  expect told([first], busy)[1].ends_with("couldn't see enough to tell whether it still is.")
}

test "a file that was renamed onto another's name is known by its contents in a copy of the class" {
  then: List<File> = [surveyed(:a, :work, true), surveyed(:b, :nothing, true)]
  var copied = group_with("ash", 2, [written("b.c", "work", later)])
  copied.folders[0].status.changed = later
  said = told(then, copied)
  expect said[1].ends_with(`"b.c" was there on time, but it has been replaced.`)
  expect said[2].ends_with("and no other is missing.")
}
