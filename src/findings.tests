// These tests judge made-up surveys, since the fake disk has no creation times to know a folder by.
import ./deadlines { Deadlines, Extension }
import ./instant { day }
import ./samples { deadline, early, group_with, late, later, survey_at, written }
import ./stories { Contents, Step }
import ./survey
import ./verdict

// Returns each group's verdicts, two days after the deadline.
fn verdicts(
  take now: List<survey.Group>,
  earlier: [survey.Survey],
  extensions: [Extension] = [],
) -> List<List<verdict.Verdict>> {
  deadlines = Deadlines { common: deadline, extensions }
  judge_class(survey_at(deadline + 2 * day, now), earlier, deadlines)
    .map(group => group.files.map(file => file.finding.verdict()))
}

fn extension_for(group: Str) -> Extension { Extension { group, until: deadline + day } }

test "work within an extension excuses no other group, whatever its folder is called now" {
  ash = group_with("ash", 1, [written("a", "ash's", late)])
  elm = group_with("elm", 2, [written("a", "elm's", late)])
  name = each("elm", "elm-final")
  expect verdicts(
    [ash, survey.Group { ..elm, name }],
    [survey_at(later, [ash, elm])],
    [extension_for(name)],
  ) == [[:changed_later], [:on_time]]
}

test "a copy that spared a group within its extension accuses nobody, even after a rename" {
  ash = group_with("ash", 1, [written("a", "ash's", late)])
  elm = group_with("elm", 2, [written("a", "elm's", early)])
  oak = group_with("oak", 3, [written("a", "oak's", late)])
  name = each("elm", "elm-final")
  saved = survey_at(later, [ash, elm, oak])
  expect verdicts([ash, survey.Group { ..elm, name }, oak], [saved], [extension_for(name)])
    == [[:unsettled], [:on_time], [:unsettled]]
}

test "an extension stays with its folder when two groups trade names" {
  ash = group_with("ash", 1, [written("a", "ash's", late)])
  elm = group_with("elm", 2, [written("a", "elm's", early)])
  oak = group_with("oak", 3, [written("a", "oak's", late)])
  now: List<survey.Group> = [
    survey.Group { ..elm, name: "ash" },
    survey.Group { ..ash, name: "elm" },
    oak,
  ]
  expect verdicts(now, [survey_at(later, [ash, elm, oak])], [extension_for("ash")])
    == [[:on_time], [:unsettled], [:unsettled]]
}

test "work within an extension excuses no other group, even if its folder has gone" {
  ash = group_with("ash", 1, [written("a", "ash's", late)])
  elm = group_with("elm", 2, [written("a", "elm's", late)])
  saved = survey_at(later, [ash, elm])
  expect verdicts([ash], [saved], [extension_for("elm")]) == [[:changed_later]]
  expect verdicts([ash], [saved]) == [[:unsettled]]
}

test "a group that has gone doesn't get the extension of one that has taken its name" {
  ash = group_with("ash", 1, [written("a", "ash's", late)])
  elm = group_with("elm", 2, [written("a", "elm's", late)])
  oak = group_with("oak", 3, [written("a", "oak's", late)])
  now: List<survey.Group> = [ash, survey.Group { ..oak, name: "elm" }]
  expect verdicts(now, [survey_at(later, [ash, elm, oak])], [extension_for("elm")])
    == [[:unsettled], [:on_time]]
}

test "a group that takes over another's name doesn't take over its evidence" {
  elm = group_with("elm", 1, [written("a", "shared", early)])
  saved = survey_at(late, [survey.Group { ..elm, name: "ash" }])
  ash = group_with("ash", 2, [written("a", "shared", later)])
  expect verdicts([ash, elm], [saved]) == [[:changed_later], [:on_time]]
}

test "a copy of a group's folder is known by its name" {
  saved = survey_at(late, [group_with("ash", 1, [written("a", "work", early)])])
  expect verdicts([group_with("ash", 2, [written("a", "work", later)])], [saved]) == [[:on_time]]
}

test "a folder that replaced a group's after a survey isn't cleared by what that couldn't read" {
  unread = File { ..written("a", "", early), kind: each(:regular, :link), sha256: none }
  saved = survey_at(late, [group_with("ash", 1, [unread])])
  prepared = group_with("ash", 2, [written("a", "prepared", early)])
  expect verdicts([prepared], [saved]) == [[:unsettled]]

  // The survey says nothing against the folder that it saw, or against a group with time left.
  expect verdicts([group_with("ash", 1, prepared.files)], [saved]) == [[:on_time]]
  expect verdicts([prepared], [saved], [extension_for("ash")]) == [[:on_time]]
}

test "a renamed file doesn't answer for a late copy of its contents" {
  var original = written("src/work", "work", early)
  original.status.changed = later
  backup = written("src/backup", "work", late)
  saved = survey_at(later, [group_with("ash", 1, each([original, backup], [backup, original]))])
  renamed = File { ..original, path: "code/work" }
  expect verdicts([group_with("ash", 1, [renamed])], [saved]) == [[:unsettled]]
}

test "of two renamed files with the same contents, one that was on time speaks for both" {
  twins: List<File> = [written("a", "work", early), written("b", "work", late)]
  saved = survey_at(later, [group_with("ash", 1, each(twins, twins.reversed()))])
  renamed = twins.map(file => written("new/{file.path}", "work", later))
  expect verdicts([group_with("ash", 1, renamed)], [saved]) == [[:on_time, :on_time]]

  // The late copy isn't cleared by an original that's still in its place.
  expect verdicts([group_with("ash", 1, [twins[0], renamed[1]])], [saved])
    == [[:on_time, :changed_later]]
}

test "a file that holds another's contents has changed if they're late, or were written into it" {
  var report = written("report", "draft", early)
  report.status.created = early
  var backdated = written("report", "final", early)
  backdated.status.changed = later + day

  on_time = survey_at(later, [group_with("ash", 1, [report, written("b", "final", early)])])
  too_late = survey_at(later, [group_with("ash", 1, [report, written("b", "final", late)])])
  expect verdicts([group_with("ash", 1, [backdated])], [on_time]) == [[:unsettled]]
  expect verdicts([group_with("ash", 1, [backdated])], [too_late]) == [[:changed_later]]

  backdated.status.created = report.status.created
  expect verdicts([group_with("ash", 1, [backdated])], [on_time]) == [[:changed_later]]
}

test "a loose file that a survey couldn't examine isn't taken for a new one" {
  first = written("first", "one", early)
  now = group_with(survey.loose_files, 1, [first, written("second", "two", early)])
  then = survey.Group { ..now, files: [first] }
  unexamined = survey.Group {
    name: "second",
    gaps: [survey.Gap { path: "", reason: "not a folder" }],
  }

  expect verdicts([now], [survey_at(late, [unexamined, then])]) == [[:on_time, :on_time]]
  expect verdicts([now], [survey_at(late, [then])]) == [[:on_time, :changed_later]]
}

// The file as a disk that keeps creation times would show it.
fn with_inode(inode: Int, take file: File) -> File {
  File { ..file, status: survey.Status { ..file.status, inode, created: 0 } }
}

fn renamed_late(take file: File, path: Str) -> File {
  File { ..file, path, status: survey.Status { ..file.status, changed: later + day } }
}

test "a renamed file isn't accused because a copy has taken its old name" {
  original = with_inode(7, written("a", "work", early))
  saved = survey_at(late, [group_with("ash", 1, [original, written("b", "other", early)])])
  twin = with_inode(8, written("a", "work", later))
  expect verdicts([group_with("ash", 1, [twin, renamed_late(original, "a.bak")])], [saved])
    == [[:on_time, :on_time]]
  expect verdicts([group_with("ash", 1, [twin, renamed_late(original, "b")])], [saved])
    == [[:on_time, :unsettled]]
}

test "a late hard link counts as the file itself" {
  original = with_inode(7, written("a", "work", early))
  linked: List<File> = [renamed_late(original, "a"), renamed_late(original, "b")]
  expect verdicts(
    [group_with("ash", 1, linked)],
    [survey_at(late, [group_with("ash", 1, [original])])],
  ) == [[:on_time, :on_time]]
}

test "a file that's renamed onto a late copy of itself doesn't answer for that copy" {
  original = with_inode(7, written("a", "work", early))
  twin = with_inode(8, written("b", "work", late))
  saved = survey_at(later, [group_with("ash", 1, [original, twin])])
  expect verdicts([group_with("ash", 1, [renamed_late(original, "b")])], [saved]) == [[:on_time]]
  expect verdicts([group_with("ash", 1, [twin])], [saved]) == [[:changed_later]]
}

type Fate = kept | renamed | removed
data SurveyedFile { is_empty: Bool, fate: Fate }

test "the files that are reported missing are those that were removed" (files: List<SurveyedFile>) {
  var then = List<File>(), now = List<File>(), removed = List<Text>()
  for at, surveyed in files {
    file = with_inode(at, written("{at}", if surveyed.is_empty { "" } else { "work" }, early))
    then.push(file)
    match surveyed.fate {
      :kept => now.push(file)
      :renamed => now.push(renamed_late(file, "new/{at}"))
      :removed => removed.push(file.path)
    }
  }

  saved = survey_at(late, [group_with("ash", 1, then)])
  expect missing_paths(now, saved) == removed

  // In a copy of the class, files with the same contents can only be counted.
  copies = now.map(file => File { ..file, status: samples.status_at(later) })
  expect missing_paths(copies, saved).size == removed.size
}

fn missing_paths(now: [File], saved: survey.Survey) -> List<Text> {
  seen = survey_at(deadline + 2 * day, [group_with("ash", 1, now)])
  judge_class(seen, [saved], Deadlines { common: deadline })[0].departures.losses
    .map(loss => loss.then.file.path)
}

test "nothing has gone from a name that holds what the first survey saw there" (
  work: [Contents?; 5],
  steps: List<Step>,
  is_copied: Bool,
) {
  var story = stories.handed_in(work)
  story.play([:save_survey])
  story.play(steps)
  if is_copied { story.copy_files() }
  first = story.surveys[0].groups[0].files
  for loss in judge_class(story.seen(), story.surveys, Deadlines {
    common: deadline,
  })[0].departures.losses {
    now = story.files.first_where(file => file.path == loss.then.file.path) else continue
    expect now.sha256 != loss.then.file.sha256
    expect not first.any(then => (then.path, then.sha256) == (now.path, now.sha256))
  }
}
