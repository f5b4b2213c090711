// Hand-ins whose folders are nested very deeply.
import server/scenarios { CommandResult, read_file, run_command, write_file }
import ../main {
  after_a_survey, all_on_time, grade_reports, lock_the_class, survey_class, verdicts, with_files,
  with_history,
}

const grade_deep_work = "{grade_reports} --require deep"

// ash has a file in five folders below deep/, of which the last is named `last`.
fn with_deep_work(outer: Str, last: Str, scene: fn()) {
  deep = "ash/deep/{outer}/{outer}/{outer}/{outer}/{last}/a.c"
  with_files(["ash/report.txt", deep, "elm/report.txt", "elm/deep/a.c"], scene)
}

fn deep_grades(cell: Str) -> Text {
  """
    group,deadline,standing,report.txt,deep
    ash,2099-01-08 17:00:00 UTC,not due,on time,{cell}
    elm,2099-01-08 17:00:00 UTC,not due,on time,on time

    """
}

test "a folder whose path has 1,024 bytes is surveyed" with scenarios {
  with_deep_work("d".repeat(200), "d".repeat(215), () => {
    expect run_command(grade_deep_work) == CommandResult { stdout: deep_grades("on time") }
  })
}

test "a folder whose path is over 1,024 bytes is unsettled, and the survey is saved"
    with scenarios {
  (outer, last) = each(("d".repeat(200), "d".repeat(216)), ("é".repeat(100), "é".repeat(108)))
  with_deep_work(outer, last, () => {
    for options in ["", "--save friday.json", "--earlier friday.json"] {
      expect run_command("{grade_deep_work} {options}") == CommandResult {
        exit_code: 1,
        stdout: deep_grades("unsettled"),
        stderr: "stood: some files or folders couldn't be examined\n",
      }
    }

    expect run_command(survey_class).stdout
      .contains("/{last}\n      It couldn't be examined (its path is over 1,024 bytes)")
  })
}

test "a survey that was saved with longer paths still opens" with scenarios {
  after_a_survey(() => {
    saved = read_file("first.json") else panic("it was saved")
    write_file("first.json", saved.replace(`"src`, "\"{"d/".repeat(1000)}src"))
    lock_the_class()
    expect verdicts(with_history) == all_on_time
    expect run_command(with_history).stdout.contains("d/d/src/main.c")
  })
}
