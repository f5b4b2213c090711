import ./samples { deadline, early, file_with, late, status_at, survey_time }

// Returns the folder that's in doubt, for a file in a/b.
fn in_doubt(top: Instant, a: Instant, b: Instant) -> Text? {
  group = Group {
    name: "ash",
    folders: [
      Folder { path: "", parent: none, status: status_at(top) },
      Folder { path: "a", parent: 0, status: status_at(a) },
      Folder { path: "a/b", parent: 1, status: status_at(b) },
    ],
    files: [File { ..file_with(early, early), folder: 2 }],
  }

  :moved(folder) = try sight_files(group, survey_time, deadline)[0].doubt
  folder.path
}

test "a folder may have been moved only if it and its parent both changed late" {
  expect in_doubt(early, early, early) is none
  expect in_doubt(late, early, late) is none
  expect in_doubt(early, late, early) is none
  expect in_doubt(late, deadline, late) is none
  expect in_doubt(late, late, early) == "a"
  expect in_doubt(early, late, late) == "a/b"
}
