// What a roster adds to a run, and when it's refused.
import file_details
import server/scenarios { CommandResult, hour, read_file, run_command, wait, write_file }
import ../main {
  after_the_deadline, all_on_time, grade_reports, is_refused, on_disk, survey_class, verdicts,
  with_files,
}

const with_roster = "{survey_class} --roster roster.txt"

test "the report names listed groups with no folder, and folders that aren't listed"
    with scenarios {
  after_the_deadline(() => {
    write_file("roster.txt", "ash\nfir\n")
    write_file("class/oak.zip", "work")
    expect run_command(with_roster).stdout.lines()[1..4]
      == ["The listed group fir has no folder.", "The folder elm isn't on the roster.", ""]
    expect verdicts(with_roster) == all_on_time + ["changed later: oak.zip"]

    write_file("roster.txt", "")
    expect run_command(with_roster).stdout.count("isn't on the roster") == 2
  })
}

test "a roster gives extensions, and a listed group needs no folder for one" with scenarios {
  after_the_deadline(() => {
    write_file("class/elm/essay.txt", "final")
    wait(2 * hour)
    write_file("roster.txt", "elm=2027-03-01 12:00\nfir=2027-03-01 12:00\noak\n")
    expect verdicts("{with_roster} -e '{each("ash", "oak")}=2027-03-01 12:00'") == all_on_time
    expect is_refused("{with_roster} -e 'yew=2027-03-01 12:00'", `"yew": there's an extension`)
  })
}

test "a name on a roster may end in a slash, and may have an equals sign" with scenarios {
  with_files(["ash/report.txt", "e=mc2/report.txt"], () => {
    write_file("roster.txt", "ash/\ne=mc2/=2099-01-11 09:00+01:00\n")
    stdout = """
      group,deadline,standing,report.txt
      ash,2099-01-08 17:00:00 UTC,not due,on time
      e=mc2,2099-01-11 08:00:00 UTC,not due,on time

      """
    expect run_command("{grade_reports} --roster roster.txt") == CommandResult { stdout }
  })
}

test "a roster with a mistake is refused, and nothing is saved" with scenarios {
  after_the_deadline(() => {
    (text, message) = each(
      ("ash\nelm\nash=2027-03-02 09:00Z\n", `line 3: "ash=2027-03-02 09:00Z": that group is`),
      ("ash\nelm=2027-03-02 09:00Z\n", `line 2: "elm=2027-03-02 09:00Z": that group already has`),
      ("\nash=Monday", `line 2: "ash=Monday": expected a date`),
    )
    write_file("roster.txt", text)
    expect is_refused("{with_roster} -e 'elm=2027-03-03 09:00Z' --save first.json", message)
    expect read_file("first.json") is none
  })
}

test "a roster is refused if it's missing or in the class folder, even through a link"
    with scenarios {
  after_the_deadline(() => {
    expect is_refused(with_roster, `"roster.txt": no such file`)
    write_file("class/ash/roster.txt", "ash=2099-01-11 09:00Z\nelm\n")
    on_disk(() => file_details.make_symlink("class/ash/roster.txt", "roster.txt"))
    expect is_refused(
      "{survey_class} --roster {each("class/ash/roster.txt", "roster.txt")}",
      `roster.txt": a roster has to be kept outside the class folder`,
    )
  })
}
