// Lays out the findings for the teacher.
import zone { Zone }
import ./deadlines { Deadlines }
import ./evidence
import ./findings { GroupFindings, Judged }
import ./instant
import ./matching
import ./roster { Roster }
import ./summary
import ./survey { Group, Survey }
import ./verdict { Verdict }
import ./wording { Times }

pub fn write(
  now: Survey,
  earlier: [Survey],
  deadlines: Deadlines,
  roster: Roster?,
  local: Zone,
) -> Text {
  var report =
    "Survey of {wording.name(now.class_folder)} at {instant.show(now.taken.began, local)}\n"
  for saved in earlier {
    report.add("{comparison(saved, now, local)}\n")
    for group in saved.groups {
      if matching.find_group(group, saved, now) is not none { continue }
      report.add(
        "  {title(group)}: in that survey with {group.files.size.with_noun("file")}, but gone now.\n"
      )
    }
  }

  if summary.of_class_folder(now.status, Times { local, deadline: deadlines.common })
      is some(sentence) {
    report.add("{sentence}\n")
  }

  if now.groups.all(group => is_empty_loose_group(group)) {
    report.add("The class folder is empty.\n")
  }

  if roster is some(listed) { report.add(roll_call(listed, now)) }

  for at, found in findings.judge_class(now, earlier, deadlines) {
    group = now.groups[at]
    if is_empty_loose_group(group) and found.departures.losses.is_empty() { continue }
    times = Times { local, deadline: found.deadline }
    report.add("\n{heading(group, deadlines, times)}\n")
    for sentence in summary.sentences(found, group, now, times) { report.add("  {sentence}\n") }
    report.add(file_list(found, times))
  }

  report
}

fn roll_call(roster: Roster, now: Survey) -> Text {
  folders = Set.of(now.folder_names())
  missing = roster.groups.difference(folders)
    .map(name => "The listed group {wording.name(name)} has no folder.\n")
  unlisted = folders.difference(roster.groups)
    .map(name => "The folder {wording.name(name)} isn't on the roster.\n")
  (missing + unlisted).join("")
}

// A group's empty folder is worth reporting, but it's usual to have no loose files.
fn is_empty_loose_group(group: Group) -> Bool {
  group.name == survey.loose_files and group.files.is_empty() and group.gaps.is_empty()
}

// A survey of another assignment would make every file look changed, so the report warns of that.
fn comparison(saved: Survey, now: Survey, local: Zone) -> Text {
  line = "Compared with the survey of {instant.show(saved.taken.began, local)}."
  if saved.class_folder == now.class_folder or saved.status.is_same_inode(now.status) {
    return line
  }

  "{line} That was of another folder, {wording.name(saved.class_folder)}, so check that these hand-ins came from there."
}

fn title(group: Group) -> Text {
  if group.name == survey.loose_files { return "Files in no group's folder" }
  "Group {wording.name(group.name)}"
}

fn heading(group: Group, deadlines: Deadlines, times: Times) -> Text {
  extended = if deadlines.extension_for(group.name) is none { "" } else { " (extension)" }
  "{title(group)}, due {times.plain(times.deadline)}{extended}"
}

// Files with the same verdict and the same evidence are listed together, above one copy of it.
fn file_list(found: GroupFindings, times: Times) -> Text {
  var blocks = Map<(Verdict, Text), Text>()
  for file in found.files.sorted_by(file => (Int(file.finding.verdict()), file.path[..])) {
    told = evidence.sentences(file.finding, times).map(sentence => "      {sentence}\n").join("")
    blocks.get_or_insert((file.finding.verdict(), told), "").add(verdict_line(file))
  }

  blocks.map(((_, told), lines) => "\n{lines}{told}").join("")
}

fn verdict_line(file: Judged) -> Text {
  "  {file.finding.verdict().label.pad_end(13)}  {wording.path(file.path)}\n"
}
