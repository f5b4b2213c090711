import ./samples { deadline, early, file_with, late, status_at, survey_time }

// Returns the folder that's in doubt, for a file in a/b.
fn in_doubt(top: Instant, a: Instant, b: Instant) -> Text? {
  group = Group {
    name: "ash",
    folders: [
      Folder { path: "", parent: none, status: status_at(top) },
      Folder { path: "a", parent: 0, status: status_at(a) },
      Folder { path: "a/b", parent: 1, status: status_at(b) },
    ],
    files: [File { ..file_with(early, early), folder: 2 }],
  }

  :moved(folder) = (try Visit { group, taken: survey_time }.sight(group.files[0], deadline).doubt)
    else panic("no survey missed it")
  folder.path
}

test "a folder may have been moved only if it and its parent both changed late" {
  expect in_doubt(early, early, early) is none
  expect in_doubt(late, early, late) is none
  expect in_doubt(early, late, early) is none
  expect in_doubt(late, deadline, late) is none
  expect in_doubt(late, late, early) == "a"
  expect in_doubt(early, late, late) == "a/b"
}

fn excuse_in_folder_from(created: Instant?, modified: Instant) -> Excuse? {
  top = Folder { path: "", parent: none, status: Status { ..status_at(late), created } }
  group = Group { name: "ash", folders: [top] }
  Visit { group, taken: survey_time }.sight(file_with(modified, modified), deadline).excuse
}

test "only the hour after a folder's late creation may be its copying" {
  expect excuse_in_folder_from(late, each(late, late + instant.hour)) == :copied_with_folder(late)
  expect excuse_in_folder_from(late, each(late - 1, late + instant.hour + 1)) is none
  expect excuse_in_folder_from(deadline, deadline + 1) is none
  expect excuse_in_folder_from(none, late) is none
}
