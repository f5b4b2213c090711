// Groups that have deadlines of their own.
import server/scenarios { hour, run_command, wait, write_file }
import ../main { after_the_deadline, is_refused, survey_class, verdicts }

const class_due = "class --deadline '2027-01-08 17:00Z'"

test "the same edit is late for one group and on time for another" with scenarios {
  after_the_deadline(() => {
    write_file("class/ash/report.txt", "final")
    write_file("class/elm/essay.txt", "final")
    wait(2 * hour)
    arguments = "{survey_class} --extension 'elm=2027-03-01 12:00'"
    expect verdicts(arguments) == [
      "changed later: report.txt",
      "on time: src/main.c",
      "on time: src/util.c",
      "on time: essay.txt",
    ]
    expect run_command(arguments).stdout
      .contains("Group elm, due 2027-03-01 12:00:00 UTC (extension)")
  })
}

test "an extension that ends before the class's deadline is refused" with scenarios {
  after_the_deadline(() => {
    (group, time) = each(
      ("elm", "2026-01-11 09:00Z"),
      ("elm", "2027-01-08 16:59:59Z"),
      ("ash", "2027-01-08 17:30+01:00"),
    )
    expect is_refused(
      "{class_due} --extension '{group}={time}'",
      "\"{group}={time}\": that extension ends before the class's deadline",
    )
  })
}

test "nothing is saved if any extension ends too early" with scenarios {
  after_the_deadline(() => {
    write_file("class/oak/report.txt", "oak")
    extensions = "-e 'elm=2027-01-11 09:00Z' -e 'oak=2027-01-07 17:00Z'"
    expect is_refused("{class_due} {extensions} --save friday.json", "oak")
    expect is_refused("{class_due} --earlier friday.json", `"friday.json": no such file`)
  })
}

test "an extension that ends at the class's deadline is accepted" with scenarios {
  after_the_deadline(() => {
    write_file("taken.json", "old\n")
    arguments = "{class_due} --extension 'elm=2027-01-08 12:00-05:00'"
    expect run_command(arguments).exit_code == 0
    result = run_command("{arguments} --save taken.json")
    expect (result.exit_code, result.stdout) == (3, "") and result.stderr.contains("exists")
  })
}
