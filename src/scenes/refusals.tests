// Mistakes on the command line, and surveys that can't be used. An extension's, a roster's and an
// output file's refusals are with their other tests.
import file_details
import server/scenarios { hour, move_clock, read_file, write_file }
import ../main {
  after_a_survey, after_the_deadline, all_on_time, is_refused, on_disk, survey_class, verdicts,
  with_files, with_history,
}

const two_reports: [Str] = ["ash/report.txt", "elm/report.txt"]

test "a mistake on the command line prints no report" with scenarios {
  after_the_deadline(() => {
    expect is_refused("class", "--deadline")
    expect is_refused("class -d 2027-03-01", "expected a date and a time of day")
    expect is_refused("{survey_class} -d '2027-03-02 10:00'", "--deadline")
    expect is_refused("{survey_class} -e 'Elm=2027-03-02 10:00'", `"Elm": there's an extension`)
    expect is_refused("other -d '2027-03-01 10:00'", `"other": no such file or folder`)
    expect is_refused("TZ=Nowhere {survey_class}", "Nowhere")
  })
}

test "a date alone, a stray extension, an output among the work and other JSON are refused"
    with scenarios {
  with_files(two_reports, () => {
    write_file("notes.json", "\{\"groups\": []}\n")
    due = "class --deadline '2099-01-08 17:00Z'"
    expect is_refused("class --deadline 2027-01-08", "time of day")
    expect is_refused("{due} --extension 'yew=2099-01-11 09:00Z'", "yew")
    expect is_refused("{due} --output class/ash/report.txt", "outside")
    expect is_refused("{due} --earlier notes.json", "notes.json")
  })
}

test "a gradebook that's refused saves nothing" with scenarios {
  after_the_deadline(() => {
    write_file("roster.txt", "ash\nelm\nash=2020-01-11 09:00Z\n")
    write_file("class/ash/roster.txt", "ash=2099-01-11 09:00Z\nelm\n")
    (options, message) = each(
      ("--gradebook", "--require"),
      ("--require report.txt", "--gradebook"),
      ("--gradebook --require ../elm/report.txt", `"../elm/report.txt": no part`),
      ("--gradebook --require report.txt --require ''", `"": no part`),
      ("--gradebook --require report.txt --roster roster.txt", `line 3: "ash`),
      ("--gradebook --require report.txt --roster class/ash/roster.txt", "roster.txt"),
    )
    expect is_refused("class -d '2020-01-08 17:00Z' {options} --save first.json", message)
    expect read_file("first.json") is none
  })
}

test "a survey isn't saved in the class folder, even through a link" with scenarios {
  after_the_deadline(() => {
    on_disk(() => file_details.make_symlink("class/ash", "shortcut"))
    expect is_refused(
      "{survey_class} -s {each("class", "shortcut")}/s.json",
      "outside the class folder",
    )
    expect verdicts(survey_class) == all_on_time
  })
}

test "a survey that can't be relied on is refused" with scenarios {
  after_a_survey(() => {
    saved = read_file("first.json") else panic("it was saved")
    write_file("class/first.json", saved)
    expect is_refused("{survey_class} --earlier class/first.json", "outside the class folder")
    expect is_refused("{survey_class} --earlier none.json", "no such file")

    move_clock(-2 * hour)
    expect is_refused(with_history, "dated in the future")
    move_clock(2 * hour)

    damaged = each(
      saved[..saved.size / 2] + "",
      saved.replace(`"folder":1`, `"folder":9`),
      saved.replace(`"parent":0`, `"parent":1`),
    )
    write_file("first.json", damaged)
    expect is_refused(with_history, "isn't a saved survey")
  })
}
