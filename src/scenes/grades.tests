// The gradebook's rows and cells.
import file_details
import server/scenarios { CommandResult, hour, run_command, wait, write_file }
import ../main {
  after_the_deadline, all_on_time, gradebook_not_due, is_refused, lock_the_class, on_disk,
  survey_class, verdicts, with_files, with_history,
}

test "a gradebook has a row for each group, and only counts the loose files" with scenarios {
  paths: [Str] = [
    "ash/report.txt", "ash/src/a.c", "elm/Report.txt", "elm/src/deep/a.c", "oak/report.txt",
    "oak/src/.a.c", "oak/src/a.cc", "fir.zip",
  ]
  with_files(paths, () => {
    result = run_command("{gradebook_not_due} --require report.txt --require 'src/*.c'")
    expect result.stdout == """
      group,deadline,standing,report.txt,src/*.c
      ash,2099-01-08 17:00:00 UTC,not due,on time,on time
      elm,2099-01-08 17:00:00 UTC,not due,absent,absent
      oak,2099-01-08 17:00:00 UTC,not due,on time,absent

      """
    expect (result.exit_code, result.stderr)
      == (0, "stood: the gradebook leaves out 1 file in no group's folder\n")
  })
}

test "a gradebook has a row for each listed group, with its own deadline" with scenarios {
  with_files(["ash/report.txt", "elm/report.txt", "yew/report.txt", "yew/main.c"], () => {
    write_file(
      "roster.txt",
      "# Spring\r\nfir=2020-01-10 10:00+01:00\r\n\r\n  ash \r\noak\r\nelm=2099-01-11 09:00Z",
    )
    due = "class -d '2020-01-08 17:00Z' --roster roster.txt --extension 'oak=2020-01-09 12:00Z'"
    stdout = """
      group,deadline,standing,report.txt,main.c
      ash,2020-01-08 17:00:00 UTC,unsettled,unsettled,unsettled
      elm,2099-01-11 09:00:00 UTC,not due,on time,absent
      fir,2020-01-10 09:00:00 UTC,no folder,,
      oak,2020-01-09 12:00:00 UTC,no folder,,
      yew,2020-01-08 17:00:00 UTC,not on roster,unsettled,unsettled

      """
    expect run_command("{due} --gradebook --require report.txt --require main.c")
      == CommandResult { stdout }
  })
}

test "a gradebook leaves out hidden files, and makes names safe for a spreadsheet" with scenarios {
  paths: [Str] = [
    "ash/.git/HEAD",
    "ash/src/.DS_Store",
    "=sum(1,2)/src/deep/a.c",
    `Lee "Al"/notes`,
    "'t/src/a.c",
  ]
  with_files(paths, () => {
    expect run_command("{gradebook_not_due} --require '*' --require src/ --require .git").stdout
        .lines()
      == [
        "group,deadline,standing,*,src/,.git",
        "''t,2099-01-08 17:00:00 UTC,not due,on time,on time,absent",
        `"'=sum(1,2)",2099-01-08 17:00:00 UTC,not due,on time,on time,absent`,
        `"Lee ""Al""",2099-01-08 17:00:00 UTC,not due,on time,absent,absent`,
        "ash,2099-01-08 17:00:00 UTC,not due,absent,absent,on time",
      ]
  })
}

test "only * is special in a pattern, with a survey or without" with scenarios {
  with_files(["ash/a?.txt", "ash/[ab].c", "elm/ab.txt", "elm/a.c"], () => {
    arguments = "{gradebook_not_due} --require 'a?.txt' --require '[ab].c' --require 'a*'"
    stdout = """
      group,deadline,standing,a?.txt,[ab].c,a*
      ash,2099-01-08 17:00:00 UTC,not due,on time,on time,on time
      elm,2099-01-08 17:00:00 UTC,not due,absent,absent,on time

      """
    expect run_command("{arguments} --save friday.json") == CommandResult { stdout }
    expect is_refused("{arguments} --output friday.json", "survey")
    expect run_command("{arguments} --earlier friday.json") == CommandResult { stdout }
  })
}

test "work in a folder that can't be read, or behind a link, is unsettled" with scenarios {
  with_files(["ash/report.txt", "ash/src/a.c", "elm/report.txt", "elm/code/a.c"], () => {
    on_disk(() => file_details.chmod("class/ash/src", 0))
    on_disk(() => file_details.make_symlink("code", "class/elm/src"))
    wait(2 * hour)
    result = run_command("{survey_class} --gradebook --require report.txt --require 'src/*.c'")
    expect result.exit_code == 1
    expect result.stdout.lines()[1..] == [
      "ash,2027-03-01 10:00:00 UTC,unsettled,on time,unsettled",
      "elm,2027-03-01 10:00:00 UTC,unsettled,on time,unsettled",
    ]
  })
}

test "a gradebook saves the whole survey, whatever its patterns are" with scenarios {
  after_the_deadline(() => {
    expect run_command("{survey_class} --gradebook --require essay.txt -s first.json").exit_code
      == 0
    wait(hour)
    lock_the_class()
    expect verdicts(with_history) == all_on_time
  })
}
