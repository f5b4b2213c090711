// Says what can be established about a group's work as a whole.
import ./departures { Loss }
import ./findings { GroupFindings }
import ./survey { Group, Status, Survey }
import ./verdict { Finding, Verdict }
import ./wording { Times }

const most_folders_named = 3

pub fn sentences(found: GroupFindings, group: Group, now: Survey, times: Times) -> List<Text> {
  if now.taken.began <= times.deadline {
    return [
      tally(found),
      "The deadline hasn't passed, so this is only what has been handed in so far.",
    ]
  }

  saw_all_names = now.saw_all_names(group)
  [tally(found)]
    + finished_elsewhere(found)
    + found.departures.losses.map(loss => of_loss(loss, saw_all_names, times))
    + [completeness(found, group, times)]
    + whereabouts(group, now.status, times)
}

fn tally(found: GroupFindings) -> Text {
  if found.files.is_empty() { return "There are no files." }
  counts = Verdict.all.map(verdict => "{found.count(verdict).with_commas()} {verdict.label}")
  "{found.files.size.with_noun("file")}: {counts.join(", ")}."
}

fn finished_elsewhere(found: GroupFindings) -> List<Text> {
  count = found.files.count(
    file => file.finding is :by_times(_, :place_in_doubt(_))
      | :took_name(_, :place_in_doubt(_), _)
      | :by_earlier_times(_, _, :place_in_doubt(_))
  )
  if count == 0 { return [] }
  [
    "For {count.with_noun("unsettled file")}, the work was certainly finished on time, and only its place is in doubt.",
  ]
}

fn of_loss(loss: Loss, saw_all_names: Bool, times: Times) -> Text {
  then = loss.then
  was_on_time = verdict.read_times(then, times.deadline).verdict() is :on_time
  state = if was_on_time { "was there on time" } else { "was there then" }
  fate: Text = match loss.fate {
    :missing if saw_all_names => "it hasn't been found now"
    :missing => "this survey couldn't see enough to tell whether it still is"
    :replaced(none) => "it has been replaced"
    :replaced(some(name)) => "it has been replaced, and is now \"{wording.path(name)}\""
  }

  "{times.survey(then.taken)}, shows that \"{wording.path(then.file.path)}\" {state}, but {fate}."
}

// A removed file leaves no times of its own, so only its folder's or a survey can rule that out.
fn completeness(found: GroupFindings, group: Group, times: Times) -> Text {
  if not group.gaps.is_empty() {
    return "Some of the folder couldn't be examined, so there may be more files."
  }

  if group.has_same_names_since(times.deadline) {
    if found.files.all(file => is_known_to_have_stood(file.finding)) {
      return "This is exactly what the folder held at the deadline."
    }

    return "No file has been added, removed or renamed since the deadline."
  }

  if found.full_listing is some(taken) {
    others = if found.departures.losses.any(loss => loss.is_gone()) { "no other" } else { "none" }
    return "{times.survey(taken)}, lists every file that stood at the deadline, and {others} is missing."
  }

  if not group.has_true_folder_times() {
    return "The folders' times can't be trusted to show whether files were removed."
  }

  changed = group.folders.filter(folder => folder.status.changed > times.deadline)
  names = changed.first_items(most_folders_named).map(folder => "\"{wording.path(folder.path)}\"")
  more = if changed.size > names.size { ", …" } else { "" }
  "{changed.size.with_noun("folder")} changed after the deadline ({names.join(", ")}{more}), so the times can't show that no file was removed."
}

// Contents that were only seen before the deadline and again now may have been others in between.
fn is_known_to_have_stood(finding: Finding) -> Bool {
  finding is :by_times(_, :untouched) | :by_earlier_times(_, _, :untouched)
}

// Whether the group's own folder was in the class folder at the deadline.
fn whereabouts(group: Group, class: Status, times: Times) -> List<Text> {
  top = group.top() else return []
  if top.created is some(created) and created > times.deadline {
    return [
      "The folder was created at {times.relative(created)}, so it's a late hand-in or a copy.",
    ]
  }

  if group.name == survey.loose_files or min(top.changed, class.changed) <= times.deadline {
    return []
  }

  [
    "The folder's own status changed at {times.relative(top.changed)}, and the class folder's changed late too.",
    "That fits ordinary work or new permissions, as well as a folder that was renamed or moved here.",
    "The verdicts are about what it held, wherever it was.",
  ]
}

// Renaming the class folder, or one above it, changes no time that a verdict rests on.
pub fn of_class_folder(class: Status, times: Times) -> Text? {
  if not (class.modified <= times.deadline < class.changed) { return none }
  "The class folder's status changed at {times.relative(class.changed)}. That fits a rename or new permissions, and counts against no group."
}
