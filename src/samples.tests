// Values that several modules' tests start from.
import ./instant { Instant, day, hour, second }
import ./sighting { Sighting }
import ./survey { File, Folder, Group, Period, Status, Survey }

pub const deadline: Instant = 1_800_000_000 * second  // 2027-01-15 08:00 UTC
pub const early: Instant = deadline - 3 * hour + 7
pub const late: Instant = deadline + 2 * hour + 7
pub const later: Instant = deadline + 5 * hour + 7
pub const survey_time = Period { began: deadline + day, ended: deadline + day + second }

pub fn status_at(time: Instant) -> Status { Status { modified: time, changed: time } }

pub fn file_with(modified: Instant, changed: Instant) -> File {
  File { path: "a.txt", folder: 0, kind: :regular, status: Status { modified, changed } }
}

pub fn sighting_with(modified: Instant, changed: Instant) -> Sighting {
  Sighting { taken: survey_time, file: file_with(modified, changed), folder: status_at(early) }
}

// The text of /proc/self/mountinfo on a machine with a fake disk.
pub const mountinfo = "1 0 0:1 / / rw - ext4 /dev/root rw\n"

// A file that was last written at `time`. Its contents stand in for their checksum.
pub fn written(path: Str, contents: Str, time: Instant) -> File {
  File { ..file_with(time, time), path, sha256: contents }
}

// A group's folder on a trusted disk. It's known by its inode, as on a real one.
pub fn group_with(name: Str, inode: Int, take files: List<File>) -> Group {
  top = Folder { path: "", parent: none, status: Status { ..status_at(early), created: 0, inode } }
  Group { name, file_system: "ext4", folders: [top], files }
}

pub fn survey_at(time: Instant, take groups: List<Group>) -> Survey {
  taken = Period { began: time, ended: time + second }
  Survey { class_folder: "/class", status: status_at(early), taken, groups }
}
