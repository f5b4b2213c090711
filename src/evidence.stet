// Puts the evidence for a file's verdict in plain sentences.
import ./instant { Instant }
import ./sighting { Doubt, Excuse, Sighting }
import ./survey { Folder }
import ./sweeps { Sweep }
import ./verdict { Finding, Reading, Replacement }
import ./wording { Times }

pub fn sentences(finding: Finding, times: Times) -> List<Text> {
  match finding {
    :by_times(seen, reading) => of_reading(seen, reading, times)
    :took_name(seen, reading, replacement) =>
      of_replacement(replacement, times) + of_reading(seen, reading, times)
    :by_earlier_times(now, then, reading) => of_earlier_reading(now, then, reading, times)
    :altered(now, then) => of_alteration(now, then, times)
    :added(taken) => ["{times.survey(taken)}, found no such file, so it was added after that."]
    :unexamined(gap) => [
      "It couldn't be examined ({gap.reason}), so nothing is known of what it holds.",
    ]
  }
}

fn of_reading(seen: Sighting, reading: Reading, times: Times) -> List<Text> {
  status = seen.file.status
  match reading {
    :seen_in_time => ["It's there now, and the deadline hasn't passed."]
    :untouched => [unchanged(seen, times)] + stray_date(seen, times)
    :written_late => late_write(seen, times) + origin(seen, times)
    :status_changed_late => [
      "Its modification date is {times.relative(status.modified)}, but such a date can be set freely.",
      "Its status changed at {times.relative(status.changed)}.",
      innocent_explanation(seen, times),
      "An edit with the date set back would leave the same times.",
    ]
    :dated_by_hand => [
      "Its modification date is {times.relative(status.modified)}, but that was set by a program or another clock, and not by a write.",
      "Its status changed at {times.relative(status.changed)}, which needn't have been an edit.",
    ]
    :write_excused(excuse) => [
      "Its modification date is {times.relative(status.modified)}.",
      of_excuse(excuse, times),
      "Whatever date it had before that is lost.",
    ]
    :not_regular => [
      if seen.file.kind is :link {
        "It's a symbolic link, whose times say nothing of what it leads to."
      } else {
        "It's a pipe, a socket or a device, which holds no work of its own."
      },
    ]
    :times_distrusted(:file_system(name)) => [
      "Its file system ({wording.name(name)}) isn't known to record every change in a time that nobody can set.",
    ]
    :times_distrusted(:mounted) => [
      "It's on a file system that's mounted inside the group's folder, and which could report any times.",
    ]
    :place_in_doubt(doubt) => [
      unchanged(seen, times),
      "So its contents were certainly finished on time, but they may have been elsewhere.",
      of_doubt(doubt, times),
    ]
  }
}

fn of_earlier_reading(now: Sighting, then: Sighting, reading: Reading, times: Times) -> List<Text> {
  renamed = if then.file.path == now.file.path {
    ""
  } else {
    " in \"{wording.path(then.file.path)}\""
  }

  saw = "{times.survey(then.taken)}, saw these same contents{renamed}."
  if reading.verdict() is not :on_time {
    return [saw, "What follows is from that survey."] + of_reading(then, reading, times)
  }

  var told: List<Text> = [saw]
  if reading is :untouched {
    told.push("They hadn't changed since {times.relative(then.file.status.changed)}.")
  }

  if now.file.status.changed > times.deadline {
    told.push(
      "So its status change at {times.plain(now.file.status.changed)} left the work as it was."
    )
    if now.status_sweep is not none { told.push(innocent_explanation(now, times)) }
  }

  told
}

fn of_replacement(replacement: Replacement, times: Times) -> List<Text> {
  then = replacement.replaced
  [
    "{times.survey(then.taken)}, saw other contents under this name, and the present ones in \"{wording.path(replacement.source)}\".",
    match verdict.read_times(then, times.deadline).verdict() {
      :on_time => "The version that it replaced was on time."
      :changed_later => "The version that it replaced had the times of a write after the deadline."
      :unsettled =>
        "That survey doesn't settle whether the version that it replaced stood at the deadline."
    },
    "What follows is about the file that has the name now.",
  ]
}

fn of_alteration(now: Sighting, then: Sighting, times: Times) -> List<Text> {
  var told: List<Text> = [
    "{times.survey(then.taken)}, saw other contents, so it changed after that.",
  ]
  if verdict.read_times(then, times.deadline).verdict() is :on_time {
    told.push("The version that it saw had been there on time.")
  }

  if now.file.status.modified < then.taken.began {
    told.push(
      "Its modification date, {times.plain(now.file.status.modified)}, is older than the change, so it was set back or came with a copy."
    )
  }

  told
}

fn unchanged(seen: Sighting, times: Times) -> Text {
  "Nothing about it has changed since {times.relative(seen.file.status.changed)}."
}

fn stray_date(seen: Sighting, times: Times) -> List<Text> {
  if seen.file.status.modified <= times.deadline { return [] }
  ["It carries a modification date after the deadline, but already had that date beforehand."]
}

// Whether two stamps could come from one action, such as saving a file or renaming it.
fn is_same_moment(a: Instant, b: Instant) -> Bool { (a - b).abs() < instant.second }

fn late_write(seen: Sighting, times: Times) -> List<Text> {
  status = seen.file.status
  if is_same_moment(status.modified, status.changed) {
    return [
      "It was written or touched at {times.relative(status.modified)}, and its status change time agrees.",
    ]
  }

  [
    "Its modification date is {times.relative(status.modified)}, and its status changed after that, at {times.plain(status.changed)}.",
    "That's the date of a late write, unless it had been set ahead, as by a fast clock.",
  ]
}

fn origin(seen: Sighting, times: Times) -> List<Text> {
  if seen.folder.changed <= times.deadline {
    return ["Its folder hasn't changed since the deadline, so it already held a file of this name."]
  }

  created = seen.file.status.created else return []
  if created <= times.deadline { return ["The file already existed at the deadline."] }
  if created > seen.file.status.modified {
    return ["It's a later copy, which kept the original's date."]
  }

  ["It was created after the deadline, either as a new file or in place of an older one."]
}

fn innocent_explanation(seen: Sighting, times: Times) -> Text {
  status = seen.file.status
  if status.created is some(created) and created > times.deadline {
    return "This file was created at {times.plain(created)}, which fits a copy that kept the original's date."
  }

  if seen.status_sweep is some(sweep) {
    return "At about that time {reach(sweep)} changed status, which fits a permissions change across the class."
  }

  if is_same_moment(seen.folder.modified, status.changed) and seen.folder.changed > times.deadline {
    return "The list of names in its folder changed at the same moment, which fits a rename or a move."
  }

  if status.links > 1 {
    return "It has other names (hard links), and adding one changes its status."
  }

  if seen.folder.changed <= times.deadline {
    return "That fits a change of its permissions or its owner."
  }

  "That fits a change of its permissions, its owner or its name."
}

fn reach(sweep: Sweep) -> Text { "every file of {sweep.groups} out of {sweep.due} groups" }

fn of_excuse(excuse: Excuse, times: Times) -> Text {
  match excuse {
    :class_wide(sweep) => "At about that time {reach(sweep)} was written, which fits a copy or a touch of the whole class."
    :copied_with_folder(created) => "The group's folder was created just before, at {times.plain(created)}, which fits a copy made to collect it as well as a late hand-in."
  }
}

fn of_doubt(doubt: Doubt, times: Times) -> Text {
  match doubt {
    :moved(folder) => of_move(folder, times)
    :group_missed_by(taken) => "{times.survey(taken)}, didn't find the group's folder, so it was handed in or collected after that."
  }
}

fn of_move(folder: Folder, times: Times) -> Text {
  name = wording.path(folder.path)
  if folder.status.modified <= times.deadline {
    return "The status of the folder \"{name}\" changed at {times.relative(folder.status.changed)}, which fits a renamed parent folder as well as one that was moved in."
  }

  "The folder \"{name}\" and the one above it both changed after the deadline, as in ordinary work, and that would hide a move."
}
