// A permissions change or a touch across the whole class.
import server/scenarios { hour, run_command, wait, write_file }
import ../main {
  after_the_deadline, class_files, lock_the_class, survey_class, verdicts, with_files, write_work,
}

const grade_sources = "{survey_class} --gradebook --require report.txt --require 'src/*.c'"

fn touch_groups(groups: [Str]) {
  for group in groups {
    write_work(["{group}/report.txt", "{group}/src/a.c", "{group}/src/b.c"])
  }
}

// At 11:01 the teacher touches four groups, and halfway through spends 13 seconds on fir or on
// nothing. Returns the standing and the cells of each of the four.
fn after_a_slow_touch(reaches_fir: Bool, options: Str) -> List<Text> {
  touch_groups(["ash", "elm", "fir", "oak", "yew"])
  for at in 0..13 { write_file("class/fir/{at}", "") }
  wait(2 * hour)
  touch_groups(["ash", "elm"])
  for at in 0..13 {
    wait(1s)
    if reaches_fir { write_file("class/fir/{at}", "") }
  }

  touch_groups(["oak", "yew"])
  wait(hour)
  run_command("{grade_sources} {options}").stdout
    .lines()[1..]
    .filter(line => not line.starts_with("fir"))
    .map(line => copy line.split_text("UTC,").list()[1])
}

test "a permissions change across the class is named, and accuses nobody" with scenarios {
  after_the_deadline(() => {
    write_file("class/elm/essay.txt", "final")
    wait(hour)
    lock_the_class()
    expect verdicts(survey_class) == [
      "unsettled: report.txt",
      "unsettled: src/main.c",
      "unsettled: src/util.c",
      "changed later: essay.txt",
    ]
    expect run_command(survey_class).stdout.contains("fits a permissions change across the class")
  })
}

test "rewriting the whole class accuses nobody, but an edit after that counts" with scenarios {
  after_the_deadline(() => {
    for name in class_files { write_file("class/{name}", "copied") }
    wait(hour)
    write_file("class/ash/report.txt", "final")
    expect verdicts(survey_class) == [
      "changed later: report.txt",
      "unsettled: src/main.c",
      "unsettled: src/util.c",
      "unsettled: essay.txt",
    ]
    expect run_command(survey_class).stdout.contains("fits a copy or a touch of the whole class")
  })
}

test "a touch that's slow in a group with an extension accuses none of the others" with scenarios {
  with_files([], () => {
    until = each("2099-01-11 09:00", "2027-03-01 11:30")
    expect after_a_slow_touch(true, "-e 'fir={until}'")
      == List.filled(4, "unsettled,unsettled,unsettled")
  })
}

test "a pause in which nothing is touched still splits a touch" with scenarios {
  with_files([], () => {
    expect after_a_slow_touch(false, "-e 'fir=2099-01-11 09:00'")
      == List.filled(4, "changed later,changed later,changed later")
  })
}
