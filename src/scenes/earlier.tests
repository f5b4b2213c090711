// How earlier surveys change the verdicts.
import file_details
import io
import server/scenarios { CommandResult, hour, run_command, wait, write_file }
import ../main {
  after_a_survey, after_the_deadline, backdate, lock_the_class, on_disk, rename, survey_class,
  verdicts, with_history, write_work,
}

const history_report: Str = embed "../../test/reports/history.txt"

test "an earlier survey tells a permissions change from a backdated edit" with scenarios {
  after_a_survey(() => {
    write_file("class/ash/src/util.c", "ash/src/util.!")  // Its size is as it was.
    backdate("class/ash/src/util.c")
    write_file("class/ash/new.txt", "new")
    backdate("class/ash/new.txt")
    wait(hour)
    lock_the_class()
    on_disk(() => file_details.chmod("class/ash/new.txt", 0o444))
    expect run_command(with_history) == CommandResult { stdout: history_report }
  })
}

test "an earlier survey follows work that was renamed, but not work that was copied"
    with scenarios {
  after_a_survey(() => {
    rename("class/ash/src", "class/ash/code")
    write_file("class/elm/second.txt", "elm/essay.txt")
    expect verdicts(with_history) == [
      "on time: code/main.c",
      "on time: code/util.c",
      "on time: report.txt",
      "changed later: second.txt",
      "on time: essay.txt",
    ]
    expect run_command(with_history).stdout.contains(`saw these same contents in "src/main.c"`)
  })
}

test "a group's folder that arrived after a survey isn't on time" with scenarios {
  after_the_deadline(() => {
    rename("class/elm", "elm")
    _ = verdicts("{survey_class} --save first.json")
    rename("elm", "class/elm")
    expect verdicts("{with_history} --save second.json").last() == "unsettled: essay.txt"
    expect verdicts("{with_history} --earlier second.json").last() == "unsettled: essay.txt"
    expect run_command(with_history).stdout.contains("didn't find the group's folder")
  })
}

test "a survey that couldn't see a file doesn't show that it was missing" with scenarios {
  after_the_deadline(() => {
    on_disk(() => file_details.chmod(each("class/ash/src", "class/ash/src/main.c"), 0))
    expect run_command("{survey_class} --save first.json").exit_code == 1
    on_disk(() => file_details.chmod("class/ash/src", 0o755))
    rename("class/ash/src/main.c", "class/ash/src/first.c")
    on_disk(() => file_details.chmod("class/ash/src/first.c", 0o644))
    expect verdicts(with_history).first() == "unsettled: src/first.c"
  })
}

test "surveys are weighed in the order that they were taken, and against today's deadlines"
    with scenarios {
  after_a_survey(() => {
    write_file("class/elm/essay.txt", "final")
    wait(hour)
    _ = verdicts("{survey_class} --save second.json")
    write_work(["elm/essay.txt"])
    both = "{survey_class} --earlier second.json --earlier first.json"
    expect verdicts(both).last() == "on time: essay.txt"
    expect verdicts("{both} -e 'elm=2027-03-01 12:30'").last() == "changed later: essay.txt"
  })
}

test "a survey from before the deadline clears work, but doesn't show all that stood"
    with scenarios {
  after_the_deadline(() => {
    due_later = "class -d '2027-03-01 12:00'"
    _ = verdicts("{due_later} --save first.json")
    on_disk(() => io.remove("class/ash/src/util.c"))
    wait(2 * hour)
    write_work(["elm/essay.txt"])
    expect verdicts(due_later).last() == "changed later: essay.txt"
    expect verdicts("{due_later} --earlier first.json").last() == "on time: essay.txt"

    printed = run_command("{due_later} --earlier first.json").stdout
    expect not printed.contains("util.c")
    expect printed.count("This is exactly") == 1
  })
}

test "a file that's renamed onto another's name isn't accused of an edit" with scenarios {
  after_a_survey(() => {
    rename("class/ash/src/util.c", "class/ash/src/main.c")
    expect verdicts(with_history)[..2] == ["unsettled: src/main.c", "on time: report.txt"]
    printed = run_command(with_history).stdout
    expect printed.contains("fits a rename or a move")
    expect printed.contains(`shows that "src/main.c" was there on time, but it has been replaced.`)
    expect not printed.contains("hasn't been found") and not printed.contains("none is missing")
  })
}

test "a draft that's swapped back in after the deadline isn't cleared by a survey of that draft"
    with scenarios {
  after_the_deadline(() => {
    due_later = "class -d '2027-03-01 12:00'"
    _ = verdicts("{due_later} --save first.json")
    rename("class/elm/essay.txt", "class/elm/draft.txt")
    write_file("class/elm/essay.txt", "final")
    wait(each(hour / 2, 2 * hour))
    _ = verdicts("{due_later} --save second.json")
    wait(2 * hour)
    rename("class/elm/draft.txt", "class/elm/essay.txt")
    expect verdicts("{due_later} --earlier first.json --earlier second.json").last()
      == "unsettled: essay.txt"
  })
}

test "a survey exposes the first file that's put in the class folder itself" with scenarios {
  after_a_survey(() => {
    write_file("class/oak.zip", "late")
    backdate("class/oak.zip")
    expect verdicts(with_history).last() == "changed later: oak.zip"
  })
}

test "a file that's added after a survey is late wherever it's put, and whatever was there"
    with scenarios {
  after_the_deadline(() => {
    folder: Path = each("class", "class/ash", "class/oak", "class/ash/src", "class/ash/empty")
    on_disk(() => io.make_folders(folder))
    if each(false, true) { write_file("{folder}/neighbor", "other") }
    wait(hour)
    _ = verdicts("{survey_class} --save first.json")
    wait(hour)
    write_file("{folder}/added", "late")
    if each(false, true) { backdate("{folder}/added") }
    expect verdicts(with_history)
      .any(line => line.starts_with("changed later") and line.ends_with("added"))
  })
}
