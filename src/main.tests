// What the tests in scenes/ share. They run the real main on a simulated machine, whose clock
// starts at 2027-03-01 09:00 UTC.
import file_details
import system { FileTime }
import server/scenarios { hour, main_host, read_file, run_command, wait, write_file }
import ./samples

pub const plain_report: Str = embed "../test/reports/plain.txt"
pub const survey_class = "class --deadline '2027-03-01 10:00'"
pub const with_history = "{survey_class} --earlier first.json"
pub const gradebook_not_due = "class --deadline '2099-01-08 17:00Z' --gradebook"
pub const grade_reports = "{gradebook_not_due} --require report.txt"

pub const class_files: [Str] = [
  "ash/report.txt", "ash/src/main.c", "ash/src/util.c", "elm/essay.txt",
]

pub const all_on_time: List<Text> = [
  "on time: report.txt",
  "on time: src/main.c",
  "on time: src/util.c",
  "on time: essay.txt",
]

// The scene starts a minute after the files were written.
pub fn with_files(paths: [Str], scene: fn()) {
  files: [(Str, [u8])] = [("/proc/self/mountinfo", samples.mountinfo)]
  scenarios.run(main, autostart: false, files: files, () => {
    write_work(paths)
    wait(1m)
    scene()
  })
}

// Two groups hand in an hour before the deadline, and the scene starts an hour after it.
pub fn after_the_deadline(scene: fn()) {
  with_files(class_files, () => {
    wait(2 * hour - 1m)
    scene()
  })
}

// The teacher saves a survey an hour after the deadline, and the scene starts an hour after that.
pub fn after_a_survey(scene: fn()) {
  after_the_deadline(() => {
    expect verdicts("{survey_class} --save first.json") == all_on_time
    wait(hour)
    scene()
  })
}

// Writes these files of the class, or writes them again. Each holds its own path.
pub fn write_work(paths: [Str]) {
  for path in paths { write_file("class/{path}", path) }
}

pub fn on_disk(act: fn()) { main_host().run_function(act) }

pub fn backdate(path: Path) {
  long_ago = FileTime.from_seconds(1_803_880_000)
  on_disk(() => file_details.set_times(path, long_ago, long_ago))
}

pub fn rename(from: Path, to: Path) { on_disk(() => io.rename(from, to)) }

pub fn lock_the_class() {
  on_disk(
    () => for name in class_files {
      file_details.set_metadata(io.Folder.open_to_edit("class"), name, mode: 0o444)
    }
  )
}

// Returns the report's verdict lines, each as "verdict: path".
pub fn verdicts(arguments: Str) -> List<Text> {
  result = run_command(arguments)
  expect (result.exit_code, result.stderr) == (0, "")
  result.stdout.lines().filter_map(line => {
    label =
      try ["changed later", "unsettled", "on time"].first_where(it => line.starts_with("  {it} "))
    "{label}: {line[17..]}"
  })
}

// Whether the run prints nothing, and ends with this code and this in its message.
pub fn stops_with(exit_code: Int, arguments: Str, message: Str) -> Bool {
  result = run_command(arguments)
  result.exit_code == exit_code and result.stdout == "" and result.stderr.contains(message)
}

pub fn is_refused(arguments: Str, message: Str) -> Bool { stops_with(2, arguments, message) }

pub fn saved_survey(path: Str) -> Survey? { json.decode_saved<Survey>(try read_file(path)) }
