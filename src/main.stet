import cli
import io
import system
import zone
import ./deadlines
import ./inspect
import ./report
import ./wording

// Says which of each group's files were certainly there at its deadline, which changed later, and
// which the file times can't settle.
data Options {
  class: cli.File,         // the folder that holds a folder for each group
  deadline: Text,          // such as "2027-01-08 17:00", in local time unless it has an offset
  extensions: List<Text>,  // a group's own deadline. Repeat it for each group that has one
}

Options is cli.Cli {
  class as "CLASS"
  deadline as "-d --deadline TIME"
  extensions as "-e --extension GROUP=TIME"
}

const incomplete: u8 = 1
const bad_input: u8 = 2
const output_lost: u8 = 3

data Stop { exit_code: u8, message: Text }

fn run(options: Options) -> u8 {
  local = zone.local(system.time_zone()) catch e { fail refusal("{e}") }
  due = deadlines.parse(options.deadline, options.extensions, local) catch e { fail mistaken(e) }
  now = inspect.take_survey(options.class.path()) catch e { fail refusal("{e}") }
  due.check_groups(now.groups.map(group => group.name)) catch e { fail mistaken(e) }

  text = report.write(now, due, local)
  io.with_stdout(print => print(text)) catch e {
    fail Stop { exit_code: output_lost, message: "the report is incomplete: {e}" }
  }

  if now.groups.all(group => group.gaps.is_empty()) { return 0 }
  fail Stop { exit_code: incomplete, message: "some files or folders couldn't be examined" }
}

fn refusal(message: Str) -> Stop { Stop { exit_code: bad_input, message } }

fn mistaken(mistake: deadlines.Mistake) -> Stop {
  refusal("\"{wording.name(mistake.about)}\": {mistake.problem.message}")
}

fn main() -> u8 {
  options = cli.read<Options>("stood", reject_repeats: true) catch e { return cli.report(e) }
  run(options) catch stop {
    io.report(stop.exit_code, "stood: {system.unquoted_line(stop.message)}")
  }
}
