import ./deadlines { Deadlines, Extension }
import ./instant { day, second }
import ./samples { deadline, early, file_with, group_with, late, later, status_at, survey_time }
import ./survey { Folder, Group }

// Each group is a list of the times at which its files were written. The first is named "0".
fn swept(class: [List<Instant>], extensions: [Extension] = []) -> List<Swept> {
  swept_among(List.filled_by(class.size, at => written_at("{at}", class[at])), extensions)
}

fn written_at(name: Str, times: [Instant]) -> Group {
  group_with(name, 0, times.map(time => file_with(time, time)))
}

fn swept_among(groups: [Group], extensions: [Extension] = []) -> List<Swept> {
  seen = Survey { class_folder: "/class", status: status_at(early), taken: survey_time, groups }
  deadlines = Deadlines { common: deadline, extensions }
  find(seen, seen.groups.map(group => deadlines.for_group(group.name)))
}

test "a slow command over the whole class is one sweep, and later work isn't part of it" {
  sweep = Sweep { span: Span { from: late, to: late + 20 * second }, groups: 2, due: 2 }
  expect swept([[late, late + 10 * second], [later, late + 20 * second], []])
    == [Swept { status: sweep, writes: sweep }, Swept { status: sweep, writes: sweep }, Swept {}]
}

test "one group, part of each group, half the class or separate moments make no sweep" {
  expect swept([[late, late]]) == [Swept {}]
  expect swept([[early, late], [early, late]]).all(group => group == Swept {})
  expect swept([[late], [late], [early], [early]]).all(group => group == Swept {})
  expect swept([[late], [late + 11 * second]]).all(group => group == Swept {})
}

test "a pause may last exactly 10 seconds, and no longer" {
  expect swept([[late], [late + 10 * second]])[0].writes is not none
  expect swept([[late], [late + 10 * second + 1]])[0] == Swept {}
}

test "two groups that save at the same moment aren't excused if another was spared" {
  found = swept([[late], [late], [early]])
  expect found[0].writes is none
  expect found[0].status == Sweep { span: Span { from: late, to: late }, groups: 2, due: 3 }
  expect found[2] == Swept {}
}

test "a group that's still working neither makes nor breaks a sweep" {
  extension = Extension { group: "0", until: deadline + day }
  expect swept([[late], [late]], [extension]).all(group => group == Swept {})
  expect swept([[early], [late], [late]], [extension])[1].writes is not none
}

// Whether two groups that are written at `late` are excused, beside a third.
fn excuses_beside(third: Group) -> Bool {
  swept_among([written_at("ash", [late]), written_at("elm", [late]), third])[0].writes is not none
}

// It has an early file in a/b, and a folder c that has changed since `late`.
fn with_early_file() -> Group {
  var group = group_with("oak", 0, [])
  group.folders.push(Folder { path: "a", parent: 0, status: status_at(early) })
  group.folders.push(Folder { path: "a/b", parent: 1, status: status_at(early) })
  group.folders.push(Folder { path: "c", parent: 0, status: status_at(later) })
  group.files.push(File { ..file_with(early, early), folder: 2 })
  group
}

test "an older date counts only if the file and its folders have lain still since the touch began" {
  var oak = with_early_file()
  changed = each(late - 1, late, later)
  if each(false, true) {
    oak.files[0].status.changed = changed
  } else {
    oak.folders[each(0..3)].status.changed = changed
  }

  expect excuses_beside(oak) == (changed >= late)
}

test "an older date doesn't count where the status change time may be made up" {
  var oak = with_early_file()
  if each(false, true) { oak.file_system = "vfat" } else { oak.files[0].status.is_mounted = true }
  expect excuses_beside(oak)
}

// Five seconds each, counted from `late`, so that pauses fall on both sides of the limit.
type Tick = Int where -6 <= it <= 6

fn at_ticks(name: Str, ticks: [Tick]) -> Group {
  written_at(name, ticks.map(tick => late + tick * 5 * second))
}

// Whether each file of the class's last group is excused.
fn excused_in_last(class: [Group]) -> List<Bool> {
  writes = swept_among(class)[class.size - 1].writes
  class[class.size - 1].files.map(
    file => writes is some(sweep) and sweep.span.covers(file.status.modified)
  )
}

test "a touch excuses loose files as it would one more group's" (
  ticks: List<Tick>,
  other: List<Tick>,
) {
  class: List<Group> = [
    at_ticks("ash", [0]),
    at_ticks("elm", [0, 1]),
    at_ticks("oak", [1]),
    at_ticks("yew", [0] + other.filter(tick => tick > 0)),
  ]
  expect excused_in_last(class + [at_ticks(survey.loose_files, ticks)])
    == excused_in_last(class + [at_ticks("fir", ticks)])
}

test "loose files never count for or against a sweep" (
  groups: List<List<Tick>>,
  ticks: List<Tick>,
) {
  class = List.filled_by(groups.size, at => at_ticks("{at}", groups[at]))
  without = swept_among(class)
  found = swept_among(class + [at_ticks(survey.loose_files, ticks)])
  expect found[..class.size] == without
  if without.all(group => group.writes is none) { expect found[class.size] == Swept {} }
}

// The seconds before each file that a touch reaches in one group. None is a pause.
type Step = Int where 0 <= it <= 10
type Steps = List<Step> where 1 <= it.size <= 4

// A group that the touch comes to within its extension, which ends `spare` seconds after it leaves.
data Working { steps: Steps, spare: Step?, has_untouched_file: Bool }

test "however long a touch spends in groups that aren't due, it's one sweep of the others" (
  between: List<Working>,
  others: [Steps; 3],
  is_before_last: Bool,
) {
  var class = List<Group>(), extensions = List<Extension>(), reached = List<Instant>()
  var time: Instant = late
  for at, steps in others {
    for working in if at == 1 + Int(is_before_last) { between[..] } else { [] } {
      var times = touch_times(working.steps, edit time)
      if working.has_untouched_file { times.push(early) }
      until = time + (working.spare else 1_000_000) * second
      extensions.push(Extension { group: "{class.size}", until })
      class.push(written_at("{class.size}", times))
    }

    times = touch_times(steps, edit time)
    reached.extend(times)
    class.push(written_at("{class.size}", times))
  }

  sweep = Sweep { span: Span { from: reached[0], to: time }, groups: 3, due: 3 }
  for at, found in swept_among(class, extensions) {
    is_extended = extensions.any(extension => extension.group == "{at}")
    expect found == if is_extended { Swept {} } else { Swept { status: sweep, writes: sweep } }
  }
}

fn touch_times(steps: Steps, edit time: Instant) -> List<Instant> {
  var times = List<Instant>()
  for step in steps {
    time += step * second
    times.push(time)
  }

  times
}

test "work within an extension doesn't lengthen a sweep, or join two across a pause" {
  extension = Extension { group: "0", until: deadline + day }
  working: List<Instant> = [late - 5 * second, late + 5 * second, late + 16 * second]
  expect swept([working, [late], [late, late + 20 * second]], [extension])[2].writes
    == Sweep { span: Span { from: late, to: late }, groups: 2, due: 2 }
}
