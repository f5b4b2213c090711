import system { FakeDisk, FileTime }
import tasks
import ./samples

fn class_disk() -> FakeDisk {
  var disk = FakeDisk.new()
  disk.files["/proc/self/mountinfo"] = copy samples.mountinfo.bytes
  for path in [
    "ash/a.txt", "ash/src/deep/b.c", "ash/src/c.c", "ash/z.txt", "elm/d.txt", "list.txt",
  ] {
    disk.files["class/{path}"] = copy path.bytes
  }

  disk
}

with Fs, Disk, FileInfo, FileControl = class_disk()

fn paths(group: Group) -> List<Text> { group.files.map(file => file.path) }

test "every file is found once, in its group and its folder" {
  groups = take_survey("class", :with_contents).groups
  expect groups.map(group => group.name) == ["ash", "elm", survey.loose_files]
  expect groups.map(paths)
    == [["a.txt", "src/c.c", "src/deep/b.c", "z.txt"], ["d.txt"], ["list.txt"]]

  ash = groups[0]
  expect ash.files.map(file => ash.folders[file.folder].path) == ["", "src", "src/deep", ""]
  expect ash.folders.map(folder => folder.parent else -1) == [-1, 0, 1]
}

test "a backdated file keeps its true status change time" {
  _ = tasks.sleep(1h)
  before = instant.of_moment(Clock.now())
  _ = tasks.sleep(1s)  // A disk's clock moves in ticks, so it can lag a little behind this one.
  file_details.set_times("class/elm/d.txt", FileTime.from_seconds(5), FileTime.from_seconds(6))
  status = take_survey("class", :with_contents).groups[1].files[0].status
  expect status.modified == 5 * instant.second
  expect status.changed >= before
}

test "links aren't followed, and pipes aren't opened" {
  file_details.make_symlink("../ash", "class/elm/link")
  file_details.make_pipe("class/elm/pipe", 0o600)
  file_details.make_symlink("ash", "class/oak")
  groups = take_survey("class", :with_contents).groups
  expect groups[1].files.map(file => file.kind) == [:regular, :link, :special]
  expect paths(groups[2]) == ["list.txt", "oak"]
}

test "what can't be examined is a gap, and the rest is still surveyed" {
  file_details.chmod("class/ash/a.txt", 0)
  file_details.chmod("class/ash/src", 0)
  file_details.chmod("class/elm", 0)
  groups = take_survey("class", :with_contents).groups
  expect paths(groups[0]) == ["a.txt", "z.txt"]
  expect groups[0].gaps == [Gap { path: "src", reason: "access is denied" }]
  expect groups[1] == Group { name: "elm", gaps: [Gap { path: "", reason: "access is denied" }] }
}

test "a group is still a group if it can't be examined at first" {
  FileInfo.stat.answer_next(:failed(:other))
  expect take_survey("class", :times_only).groups.map(group => group.name)
    == ["ash", "elm", survey.loose_files]
}

test "a missing class folder is a failure" {
  expect take_survey("other", :times_only) fails io.Error { reason: :missing, .. }
}

test "contents are read only when they're wanted" {
  io.save("class/elm/d.txt", "abc")
  expect take_survey("class", :with_contents).groups[1].files[0].sha256
    == "ba7816bf8f01cfea414140de5dae2223b00361a396177a9cb410ff61f20015ad"
  expect take_survey("class", :times_only).groups[1].files[0].sha256 is none
}

test "a checksum is of what the file held with that status, whenever it's overwritten" {
  io.save("class/elm/d.txt", "abc")
  before = take_survey("class/elm", :with_contents).groups[0].files[0]
  _ = tasks.sleep(1h)
  seen = simulate(only: [], () => {
    (during, _) = tasks.all(
      () => take_survey("class/elm", :with_contents),
      () => io.open_to_write("class/elm/d.txt").write_at(0, "x"),
    )
    during.groups[0].files[0]
  })

  after = take_survey("class/elm", :with_contents).groups[0].files[0]
  if seen.sha256 is not none {
    expect [before, after].any(file => (file.status, file.sha256) == (seen.status, seen.sha256))
  }
}

// Names are measured in bytes, which one that isn't UTF-8 has fewer of than its text does.
type Letter = ascii | accented | stray_byte
type NameSize = Int where 1 <= it <= 255

fn name_of(letter: Letter, size: NameSize) -> Text {
  match letter {
    :ascii => "d".repeat(size)
    :accented => "é".repeat(size / 2) + "d".repeat(size % 2)
    :stray_byte => system.decode_file_name(List.filled(size, u8(0xff)))
  }
}

test "a hand-in is surveyed down to the limit, and its depth costs the others nothing" (
  names: [(Letter, NameSize); 12],
) {
  var path = "", bytes = -1, opened: List<Text> = [""], too_deep = List<Text>()
  for (letter, size) in names {
    path = "{path}/{name_of(letter, size)}".trim_prefix("/")
    bytes += 1 + size
    if bytes <= 1024 { opened.push(path) } else { too_deep.push(path) }
  }

  others = take_survey("class", :with_contents).groups[..2]
  io.Folder.open_to_edit("class").make_folders("fir/{path}")
  groups = take_survey("class", :with_contents).groups
  expect groups[2].folders.map(folder => folder.path) == opened
  expect groups[2].gaps.map(gap => gap.path) == too_deep.first_items(1)
  expect groups[..2] == others
}
