// Taking a survey and saving it, whatever fails or changes meanwhile.
import file_details
import tasks
import server/scenarios { hour, main_host, run_command, start_command, wait, write_file }
import ../main {
  after_the_deadline, all_on_time, class_files, on_disk, rename, saved_survey, survey_class,
  verdicts,
}
import ../survey { Survey }

// Counts the survey's files at `path`, and the gaps that it lies in.
fn times_accounted_for(seen: Survey, path: Str) -> Int {
  seen.groups.sum(group => {
    names = (group.files.map(file => file.path) + group.gaps.map(gap => gap.path)).map(
      name => "/{group.name}/{name}/".replace("//", "/")
    )
    names.count(name => "/{path}/".starts_with(name))
  })
}

test "a saved survey holds the files' times and checksums, and is never replaced" with scenarios {
  after_the_deadline(() => {
    expect verdicts("{survey_class} --save first.json") == all_on_time
    first = saved_survey("first.json") else panic("it was saved")
    expect first.groups.map(group => (group.files.size, group.unread().size))
      == [(3, 0), (1, 0), (0, 0)]

    write_file("class/elm/essay.txt", "final")
    again = run_command("{survey_class} --save first.json")
    expect again.exit_code == 3 and again.stderr.contains("the survey wasn't saved")
    expect saved_survey("first.json") == first
  })
}

test "of two runs that save under one name, one succeeds" with scenarios {
  after_the_deadline(() => {
    codes = simulate(only: [], () => {
      tasks.map_index(2, _ => run_command("{survey_class} --save both.json").exit_code)
    })

    expect codes.sorted() == [0, 3]
    expect saved_survey("both.json")?.groups.size == 3
  })
}

test "whatever fails, a survey is saved whole or not at all" with scenarios {
  after_the_deadline(() => {
    result = simulate(() => run_command("{survey_class} --save first.json"))
    saved = saved_survey("first.json")
    if result.exit_code == 0 {
      expect saved?.groups.map(group => group.files.size) == [3, 1, 0]
    }
  })
}

test "a survey says when it lacks a file's contents" with scenarios {
  after_the_deadline(() => {
    on_disk(() => file_details.chmod("class/elm/essay.txt", 0))
    expect run_command(survey_class).exit_code == 0
    result = run_command("{survey_class} --save first.json")
    expect result.exit_code == 1 and result.stderr.contains(`"elm/essay.txt" couldn't be read`)
  })
}

test "whatever fails in a survey, each file is in it once, and none is accused later"
    with scenarios {
  after_the_deadline(() => {
    loose: [Str] = ["first.txt", "second.txt"]
    for name in loose { write_file("class/{name}", name) }
    wait(2 * hour)
    arguments = "class -d '2027-03-01 12:00'"
    _ = simulate(() => run_command("{arguments} --save first.json"))
    seen = saved_survey("first.json") else return
    for path in class_files + loose { expect times_accounted_for(seen, path) == 1 }
    expect verdicts("{arguments} --earlier first.json").count(line => line.starts_with("on time"))
      == 6
  })
}

test "a folder that's moved in while a survey is under way isn't on time" with scenarios {
  after_the_deadline(() => {
    parent: Path = each("class/ash", "class/ash/src")
    for name in ["big", "work/old.c"] { write_file("{parent}/{name}", name) }
    write_file("prepared/new.c", "prepared")
    wait(2 * hour)

    main_host().edit_disk(disk => { _ = disk.stall("{parent}/big") })
    process = start_command("class -d '2027-03-01 12:00' --save first.json")
    wait(1s)
    rename("{parent}/work", "old")
    rename("prepared", "{parent}/work")
    main_host().edit_disk(disk => { _ = disk.stall(none) })
    expect process.wait_for_exit(1m) == 0
    expect verdicts("class -d '2027-03-01 12:00' --earlier first.json")
        .filter(line => line.ends_with("new.c"))
        .map(line => line.cut(':').0)
      == ["unsettled"]
  })
}
