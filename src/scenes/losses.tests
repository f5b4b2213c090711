// What a report says of the files that have gone since a survey.
import file_details
import io
import server/scenarios { hour, run_command, wait, write_file }
import ../main {
  after_a_survey, after_the_deadline, on_disk, rename, survey_class, verdicts, with_history,
}

test "work that has gone since a survey is named, but work that was renamed isn't" with scenarios {
  after_a_survey(() => {
    on_disk(() => io.remove("class/ash/src/util.c"))
    on_disk(() => io.remove_tree("class/elm"))
    rename("class/ash/report.txt", "class/ash/final.txt")
    printed = run_command(with_history).stdout
    expect printed.contains(
      `shows that "src/util.c" was there on time, but it hasn't been found now.`
    )
    expect printed.count("hasn't been found") == 1
    expect printed.contains("and no other is missing")
    expect printed.contains("Group elm: in that survey with 1 file, but gone now.")
  })
}

test "a removed file is named even if another with its contents was renamed" with scenarios {
  after_the_deadline(() => {
    due_later = "class -d '2027-03-01 12:00'"
    for name in ["a", "b"] { write_file("class/elm/{name}", "same") }
    wait(2 * hour)
    _ = verdicts("{due_later} --save first.json")
    rename("class/elm/a", "class/elm/c")
    on_disk(() => io.remove("class/elm/b"))
    expect run_command("{due_later} --earlier first.json").stdout
      .contains(`shows that "b" was there on time, but it hasn't been found now.`)
  })
}

test "loose files have a section only if there are some, or some have gone" with scenarios {
  after_the_deadline(() => {
    expect not run_command(survey_class).stdout.contains("no group's folder")
    write_file("class/oak.zip", "work")
    _ = verdicts("{survey_class} --save first.json")
    on_disk(() => io.remove("class/oak.zip"))
    expect run_command(with_history).stdout.contains(`shows that "oak.zip" was there then`)
  })
}

test "a link, or a file that can't be read, isn't called missing after a rename" with scenarios {
  after_the_deadline(() => {
    on_disk(() => file_details.make_symlink("essay.txt", "class/elm/link"))
    on_disk(() => file_details.chmod("class/elm/essay.txt", 0))
    wait(hour)
    expect run_command("{survey_class} --save first.json").exit_code == 1
    rename(each("class/elm/link", "class/elm/essay.txt"), "class/elm/renamed")
    expect not run_command(with_history).stdout.contains("hasn't been found")
  })
}

test "a file that's renamed to where the survey can't look isn't called missing" with scenarios {
  after_a_survey(() => {
    rename("class/ash/report.txt", "class/ash/src/report.txt")
    on_disk(() => file_details.chmod("class/ash/src", 0))
    printed = run_command(with_history).stdout
    expect printed.contains(`shows that "report.txt" was there on time`)
    expect not printed.contains("hasn't been found")
  })
}
