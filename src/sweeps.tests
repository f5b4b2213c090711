import ./deadlines { Deadlines, Extension }
import ./instant { day, second }
import ./samples { deadline, early, file_with, late, later, status_at, survey_time }
import ./survey { Folder, Group }

// Each group is a list of the times at which its files were written. The first is named "0".
fn swept(class: [List<Instant>], extensions: [Extension] = []) -> List<Swept> {
  groups = List.filled_by(class.size, at => Group {
    name: "{at}",
    folders: [Folder { path: "", parent: none, status: status_at(early) }],
    files: class[at].map(time => file_with(time, time)),
  })

  seen = Survey { class_folder: "/class", status: status_at(early), taken: survey_time, groups }
  deadlines = Deadlines { common: deadline, extensions }
  find(seen, seen.groups.map(group => deadlines.for_group(group.name)))
}

test "a slow command over the whole class is one sweep, and later work isn't part of it" {
  sweep = Sweep { from: late, to: late + 20 * second, groups: 2, due: 2 }
  expect swept([[late, late + 10 * second], [later, late + 20 * second], []])
    == [Swept { status: sweep, writes: sweep }, Swept { status: sweep, writes: sweep }, Swept {}]
}

test "one group, part of each group, half the class or separate moments make no sweep" {
  expect swept([[late, late]]) == [Swept {}]
  expect swept([[early, late], [early, late]]).all(group => group == Swept {})
  expect swept([[late], [late], [early], [early]]).all(group => group == Swept {})
  expect swept([[late], [late + 11 * second]]).all(group => group == Swept {})
}

test "two groups that save at the same moment aren't excused if another was spared" {
  found = swept([[late], [late], [early]])
  expect found[0].writes is none
  expect found[0].status == Sweep { from: late, to: late, groups: 2, due: 3 }
  expect found[2] == Swept {}
}

test "a group that's still working neither makes nor breaks a sweep" {
  extension = Extension { group: "0", until: deadline + day }
  expect swept([[late], [late]], [extension]).all(group => group == Swept {})
  expect swept([[early], [late], [late]], [extension])[1].writes is not none
}
