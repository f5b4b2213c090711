// What a report says with no earlier survey.
import file_details
import io
import server/scenarios { CommandResult, main_host, run_command, start_command, write_file }
import ../main {
  after_the_deadline, all_on_time, backdate, on_disk, plain_report, rename, survey_class, verdicts,
}
import ../samples

test "a report gives each verdict with its evidence" with scenarios {
  after_the_deadline(() => {
    write_file("class/ash/report.txt", "final")
    write_file("class/ash/src/util.c", "int better;")
    backdate("class/ash/src/util.c")
    expect run_command(survey_class) == CommandResult { stdout: plain_report }
  })
}

test "a file outside the groups' folders gets a verdict too" with scenarios {
  after_the_deadline(() => {
    write_file("class/stray\n  on time        x", "")
    expect verdicts(survey_class).last() == `changed later: stray\x0a  on time        x`
    expect run_command(survey_class).stdout.contains("Files in no group's folder")
  })
}

test "a folder that can't be read is unsettled, and the exit code says so" with scenarios {
  after_the_deadline(() => {
    on_disk(() => file_details.chmod("class/ash/src", 0))
    result = run_command(survey_class)
    expect result.stdout.contains(
      "  unsettled      src\n      It couldn't be examined (access is denied)"
    )
    expect result.stdout.contains("  on time        essay.txt\n")
    expect result.stdout.contains("there may be more files")
    expect (result.exit_code, result.stderr)
      == (1, "stood: some files or folders couldn't be examined\n")
  })
}

test "nothing is settled by the times of a disk that makes them up" with scenarios {
  after_the_deadline(() => {
    write_file("class/elm/essay.txt", "final")
    write_file("/proc/self/mountinfo", samples.mountinfo.replace("ext4", "vfat"))
    expect verdicts(survey_class).map(line => line.starts_with("unsettled"))
      == [true, true, true, true]
    expect run_command(survey_class).stdout.contains("Its file system (vfat)")
    expect run_command(survey_class).stdout.count("can't be trusted to show") == 2
  })
}

test "a file system that's mounted inside a hand-in isn't trusted" with scenarios {
  after_the_deadline(() => {
    main_host().edit_disk(disk => disk.mount("class/ash/src"))
    expect verdicts(survey_class) == [
      "unsettled: src/main.c",
      "unsettled: src/util.c",
      "on time: report.txt",
      "on time: essay.txt",
    ]
  })
}

test "renaming the class folder or a group's folder leaves the work on time" with scenarios {
  after_the_deadline(() => {
    rename("class", "done")
    arguments = "done -d '2027-03-01 10:00'"
    expect verdicts(arguments) == all_on_time
    expect run_command(arguments).stdout.contains("fits a rename or new permissions")
    expect not run_command(arguments).stdout.contains("renamed or moved here")

    rename("done/ash", "done/ash-final")
    expect verdicts(arguments) == all_on_time
    expect run_command(arguments).stdout.count("renamed or moved here") == 1
  })
}

test "renaming a folder inside a hand-in leaves only the work's place in doubt" with scenarios {
  after_the_deadline(() => {
    rename("class/ash/src", "class/ash/code")
    expect verdicts(survey_class)[..3]
      == ["unsettled: code/main.c", "unsettled: code/util.c", "on time: report.txt"]
    printed = run_command(survey_class).stdout
    expect printed.contains("For 2 unsettled files, the work was certainly finished on time")
    expect printed.contains("fits a renamed parent folder")
  })
}

test "a hand-in that has lost a file isn't called exact" with scenarios {
  after_the_deadline(() => {
    on_disk(() => io.remove("class/ash/src/util.c"))
    printed = run_command(survey_class).stdout
    expect printed.contains(`1 folder changed after the deadline ("src")`)
    expect printed.count("This is exactly") == 1
  })
}

test "a group whose deadline is still to come isn't told that its work is final" with scenarios {
  after_the_deadline(() => {
    printed = run_command("class -d '2027-03-02 10:00'").stdout
    expect printed.count("The deadline hasn't passed") == 2
    expect not printed.contains("This is exactly")
  })
}

test "an empty class folder, or an empty hand-in, is reported as that" with scenarios {
  after_the_deadline(() => {
    on_disk(() => io.make_folders("other/ash"))
    expect run_command("other -d '2027-03-01 10:00'").stdout.contains("There are no files.")
    expect run_command("other/ash -d '2027-03-01 10:00'").stdout
      .contains("The class folder is empty.")
  })
}

test "a reader that goes away ends the tool with 141" with scenarios {
  after_the_deadline(() => {
    process = start_command(survey_class)
    process.close_output()
    expect process.wait_for_exit(1m) == 141
  })
}
