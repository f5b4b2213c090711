// Writing the result to a file, and the files that it mustn't replace.
import file_details
import io
import server/scenarios {
  CommandResult, check_all_or_nothing, check_concurrent, read_file, run_command, write_file,
}
import ../main {
  after_a_survey, after_the_deadline, all_on_time, backdate, grade_reports, gradebook_not_due,
  is_refused, on_disk, plain_report, saved_survey, stops_with, survey_class, verdicts, with_files,
  with_history,
}

const two_hand_ins: [Str] = ["ash/report.txt", "elm/notes.txt"]
const last_week = "last week's gradebook, which was longer than this one\n".repeat(4)

const grades = """
  group,deadline,standing,report.txt
  ash,2099-01-08 17:00:00 UTC,not due,on time
  elm,2099-01-08 17:00:00 UTC,not due,absent

  """

test "an output file is replaced by the gradebook, and kept by a run that's refused"
    with scenarios {
  with_files(two_hand_ins, () => {
    write_file("grades.csv", last_week)
    expect run_command("{grade_reports} --output grades.csv") == CommandResult {}
    expect read_file("grades.csv") == grades

    expect is_refused("{grade_reports} --earlier typo.json --output grades.csv", "typo.json")
    expect read_file("grades.csv") == grades

    stdout = """
      group,deadline,standing,report.txt
      ash,2099-01-08 17:00:00 UTC,not on roster,on time
      "ash,2099-01-08 17:00:00 UTC,not due,on time",2099-01-08 17:00:00 UTC,no folder,
      elm,2099-01-08 17:00:00 UTC,not on roster,absent
      "elm,2099-01-08 17:00:00 UTC,not due,absent",2099-01-08 17:00:00 UTC,no folder,
      "group,deadline,standing,report.txt",2099-01-08 17:00:00 UTC,no folder,

      """
    expect run_command("{grade_reports} --roster grades.csv") == CommandResult { stdout }
  })
}

test "an output file is created with the report that would have been printed" with scenarios {
  after_the_deadline(() => {
    write_file("class/ash/report.txt", "final")
    write_file("class/ash/src/util.c", "int better;")
    backdate("class/ash/src/util.c")
    expect run_command("{survey_class} -o friday.txt") == CommandResult {}
    expect read_file("friday.txt") == plain_report
  })
}

test "an output of - is standard output" with scenarios {
  with_files(two_hand_ins, () => {
    expect run_command("{grade_reports} --output -") == CommandResult { stdout: grades }
    expect read_file("-") is none
  })
}

test "an output file that's a link to somewhere else is written through" with scenarios {
  with_files(two_hand_ins, () => {
    if each(false, true) { write_file("class.csv", last_week) }
    on_disk(() => file_details.make_symlink("class.csv", "latest"))
    expect run_command("{grade_reports} -o latest") == CommandResult {}
    expect read_file("class.csv") == grades
  })
}

test "an output file that's no survey is replaced, even if it was another run's roster"
    with scenarios {
  with_files(two_hand_ins, () => {
    write_file("grades.csv", each("", "\{", `{"groups": []}`))
    expect run_command("{grade_reports} -o grades.csv") == CommandResult {}
    expect read_file("grades.csv") == grades

    write_file("roster.txt", "ash\nelm\n")
    write_file("copy.txt", "ash\nelm\n")
    expect run_command("{grade_reports} --roster copy.txt -o roster.txt") == CommandResult {}
    expect read_file("roster.txt") == grades
  })
}

test "a refused run neither creates its output file nor changes it" with scenarios {
  with_files(two_hand_ins, () => {
    if each(false, true) { write_file("a.txt", last_week) }
    had = read_file("a.txt")
    (options, message) = each(
      ("--output b.txt", "output"),
      ("-o -", "-o"),
      ("--gradebook", "--require"),
      ("--roster typo.txt", "typo.txt"),
      ("-e 'yew=2099-01-11 09:00Z'", "yew"),  // This one is only found after the survey.
    )
    expect is_refused("class --deadline '2099-01-08 17:00Z' --output a.txt {options}", message)
    expect read_file("a.txt") == had and read_file("b.txt") is none
  })
}

test "an output file that can't be written is named and kept, and the survey is still saved"
    with scenarios {
  with_files(two_hand_ins, () => {
    write_file("locked.csv", last_week)
    write_file("closed/grades.csv", last_week)
    on_disk(() => file_details.chmod("locked.csv", 0o444))
    on_disk(() => file_details.chmod("closed", 0))
    on_disk(() => file_details.make_symlink("loop", "loop"))
    name =
      each("marks/grades.csv", "locked.csv", "locked.csv/x", "closed", "closed/grades.csv", "loop")
    expect stops_with(3, "{grade_reports} --save friday.json -o {name}", name)
    expect run_command("{grade_reports} --earlier friday.json") == CommandResult { stdout: grades }

    on_disk(() => file_details.chmod("closed", 0o755))
    expect read_file("locked.csv") == last_week and read_file("closed/grades.csv") == last_week
    on_disk(() => { expect not io.exists("marks") })
  })
}

test "an output file is kept if the survey can't be saved" with scenarios {
  with_files(two_hand_ins, () => {
    write_file("grades.csv", last_week)
    write_file("taken.json", "old\n")
    expect stops_with(
      3,
      "{grade_reports} --save taken.json -o grades.csv",
      "the survey wasn't saved",
    )
    expect read_file("grades.csv") == last_week
  })
}

test "a run that couldn't examine something writes its output file, with the same messages"
    with scenarios {
  with_files(["ash/report.txt", "ash/src/a.c", "fir.zip"], () => {
    on_disk(() => file_details.chmod("class/ash/src", 0))
    printed = run_command(grade_reports)
    expect run_command("{grade_reports} -o grades.csv")
      == CommandResult { exit_code: 1, stderr: printed.stderr }
    expect read_file("grades.csv") == printed.stdout
    expect stops_with(3, "{grade_reports} -o marks/grades.csv", "marks/grades.csv")
  })
}

// The class is empty, since a fault while a hand-in is examined would rightly change the result.
test "whatever fails, an output file is written whole or not at all" with scenarios {
  with_files([], () => {
    on_disk(() => io.make_folders("class"))
    if each(false, true) { write_file("grades.csv", last_week) }
    check_all_or_nothing("{grade_reports} -o grades.csv")
  })
}

test "of two runs with one output file, both succeed, and it holds one's whole result"
    with scenarios {
  with_files(two_hand_ins, () => {
    if each(false, true) { write_file("grades.csv", last_week) }
    check_concurrent(
      "{grade_reports} -o grades.csv",
      "{gradebook_not_due} --require notes.txt -o grades.csv",
    )
  })
}

test "an output file in the class folder is refused, whatever link leads to it" with scenarios {
  after_the_deadline(() => {
    on_disk(() => {
      file_details.make_symlink("class/ash", "shortcut")
      file_details.make_symlink("class/ash/report.txt", "to_work")
      file_details.make_symlink("shortcut/new.txt", "to_nothing")
      file_details.make_symlink("to_nothing", "to_link")
    })

    name = each(
      "class/grades.csv",
      "class/ash/report.txt",
      "shortcut/new.txt",
      "to_work",
      "to_nothing",
      "to_link",
    )
    expect is_refused(
      "{survey_class} --save first.json -o {name}",
      "\"{name}\": the output has to be kept outside the class folder",
    )
    expect verdicts(survey_class) == all_on_time and read_file("first.json") is none
  })
}

test "an output file that's a hard link is refused only if a hand-in shares it" with scenarios {
  with_files(two_hand_ins, () => {
    write_file("backup.csv", last_week)
    on_disk(() => file_details.make_hard_link("backup.csv", "grades.csv"))
    on_disk(() => file_details.make_hard_link("class/ash/report.txt", "work.txt"))
    expect is_refused("{grade_reports} -o work.txt", `"work.txt": the output can't be a hard link`)
    on_disk(() => { expect io.is_same_file("work.txt", "class/ash/report.txt") })
    expect read_file("class/ash/report.txt") == "ash/report.txt"
    expect run_command("{grade_reports} -o grades.csv") == CommandResult {}
    expect read_file("grades.csv") == grades
  })
}

test "an output file never replaces a survey, even one that the run wasn't given" with scenarios {
  after_a_survey(() => {
    saved = each("", "\n  ", "\u{feff}") + (read_file("first.json") else panic("it was saved"))
    write_file("first.json", saved)
    on_disk(() => file_details.make_symlink("first.json", "latest"))
    arguments =
      "{each(survey_class, with_history)} -s second.json -o {each("first.json", "latest")}"
    expect is_refused(arguments, "the output can't replace a survey")
    expect read_file("first.json") == saved and read_file("second.json") is none
  })
}

test "an output file that may be a survey, but can't be read, is kept" with scenarios {
  after_a_survey(() => {
    on_disk(() => file_details.chmod("first.json", 0o200))
    expect stops_with(3, "{survey_class} -o first.json", `"first.json" couldn't be written`)
    expect saved_survey("first.json") is not none
  })
}

test "an output file never replaces the run's roster, under any name" with scenarios {
  with_files(["ash/report.txt", "elm/report.txt"], () => {
    listed = "ash\nelm=2099-01-11 09:00Z\n"
    write_file("roster.txt", listed)
    on_disk(() => file_details.make_symlink("roster.txt", "soft"))
    on_disk(() => file_details.make_hard_link("roster.txt", "hard"))
    given = each("roster.txt", "soft", "hard")
    name = each("roster.txt", "./class/../roster.txt", "soft", "hard")
    expect is_refused(
      "{each(grade_reports, survey_class)} --roster {given} --save first.json -o {name}",
      "\"{name}\": the output can't replace the roster, \"{given}\"",
    )
    on_disk(() => {
      expect io.read_text("soft") == listed and io.read_text("hard") == listed
    })

    expect read_file("first.json") is none
    expect run_command("{grade_reports} --roster roster.txt").stdout == """
      group,deadline,standing,report.txt
      ash,2099-01-08 17:00:00 UTC,not due,on time
      elm,2099-01-11 09:00:00 UTC,not due,on time

      """
  })
}

test "a survey and the output can't share a name, however it's spelled" with scenarios {
  after_the_deadline(() => {
    on_disk(() => file_details.make_symlink("first.json", "latest"))
    name = each("first.json", "./first.json", "class/../first.json", "latest")
    expect is_refused("{survey_class} --save first.json -o {name}", "name the same file")
    expect read_file("first.json") is none
  })
}

test "a survey that another run saves meanwhile isn't replaced by the output" with scenarios {
  with_files(two_hand_ins, () => {
    check_concurrent(
      "{grade_reports} -o both",
      "{grade_reports} --save both",
      reads: ["{grade_reports} --earlier both"],
      busy: ["couldn't be written: the output can't replace a survey"],
    )
  })
}
