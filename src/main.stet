import cli
import file_details
import io
import json
import system
import zone { Zone }
import ./deadlines { Deadlines }
import ./gradebook { Gradebook }
import ./inspect
import ./instant
import ./output { Clash, Protected }
import ./pattern { Pattern }
import ./report
import ./roster { Roster }
import ./survey { Survey }
import ./wording

// Says which of each group's files were certainly there at its deadline, which changed later, and
// which the file times can't settle.
data Options {
  class: cli.File,          // the folder that holds a folder for each group
  deadline: Text,           // such as "2027-01-08 17:00", in local time unless it has an offset
  extensions: List<Text>,   // a group's own deadline. Repeat it for each group that has one
  roster: cli.File?,        // the groups, one to a line, as GROUP or as GROUP=TIME for an extension
  save: cli.File?,          // keep this survey in a new file, as evidence for later ones
  earlier: List<cli.File>,  // a survey that was saved before. Repeat it for each
  gradebook: Bool,          // print CSV with a standing for each group, in place of the report
  patterns: List<Text>,     // work for the gradebook, such as "src/*.c". Repeat it for each column
  output: cli.FileOrDash?,  // replace this file with the report or the gradebook, and print neither
}

Options is cli.Cli {
  class as "CLASS"
  deadline as "-d --deadline TIME"
  extensions as "-e --extension GROUP=TIME"
  roster as "--roster FILE"
  save as "-s --save FILE"
  earlier as "--earlier FILE"
  gradebook as "--gradebook"
  patterns as "--require PATTERN"
  output as "-o --output FILE"
}

const incomplete: u8 = 1
const bad_input: u8 = 2
const output_lost: u8 = 3

data Stop { exit_code: u8, message: Text }

// Nothing is written but the survey and the result, each whole or not at all. Only the result may
// replace a file.
claim never uses files except [files.read, io.save_new, io.save_or_print]
claim never uses io.save_or_print except [write_result]

// A check has found that the path lies outside the surveyed folder.
spec fn is_outside_class(path: Path) -> Bool {
  any inspect.take_survey(class, _) returned _ {
    any io.is_within(checked, folder) returned false { checked == path and folder == class }
  }
}

// A new file's name was free, and lies outside the class folder.
claim before io.save_new(path) { is_outside_class(path) }

// What's replaced, once links are followed, is neither a hand-in, the roster nor a survey.
claim before io.save_or_print(out) {
  out is some(path)
    and file_details.resolve_link returned path
    and is_outside_class(path)
    and last output.is_linked_to_hand_in(path) returned false
    and last output.roster_at(path, _) returned none
    and last output.holds_survey(path) returned false
}

fn run(options: Options) {
  patterns = parse_patterns(options)
  local = zone.local(system.time_zone()) catch e { fail refusal("{e}") }
  var due = deadlines.parse(options.deadline, options.extensions, local) catch e {
    fail mistaken(e)
  }

  class = options.class.path()
  listed = options.roster.map(file => load_roster(file, class, edit due, local))
  if options.save is some(file) { check_outside("a survey", file, class) }
  earlier = options.earlier.map(file => load(file, class))

  depth: inspect.Depth = if options.save is none and earlier.is_empty() {
    :times_only
  } else {
    :with_contents
  }

  now = inspect.take_survey(class, depth) catch e { fail refusal("{e}") }
  known = now.folder_names() + (listed?.groups.keys() else [])
  due.check_groups(known) catch e { fail mistaken(e) }
  for saved in earlier { check_level(saved, now) }
  destination = options.output?.file()
  protected = Protected { class, now, roster: options.roster, save: options.save }
  if destination is some(file) { check_output(file, protected) }

  // Nothing is refused from here on.
  if options.save is some(file) { save(now, file.path()) }

  text = if options.gradebook {
    Gradebook { now, earlier, deadlines: due, roster: listed, patterns }.write(local)
  } else {
    report.write(now, earlier, due, listed, local)
  }

  if destination is some(file) { write_result(text, file, protected) } else { print_result(text) }

  if options.gradebook { mention_loose_files(now) }
  check_complete(now, depth)
}

fn parse_patterns(options: Options) -> List<Pattern> {
  if options.gradebook == options.patterns.is_empty() {
    fail refusal("--gradebook and --require have to be given together")
  }

  options.patterns.map(text => {
    pattern.parse(text)
      else fail refusal("\"{wording.name(text)}\": no part of a pattern may be empty, . or ..")
  })
}

fn mention_loose_files(now: Survey) {
  loose = now.groups.first_where(group => group.name == survey.loose_files) else return
  count = loose.files.size + loose.gaps.size
  if count > 0 {
    io.print_error("stood: the gradebook leaves out {count.with_noun("file")} in no group's folder")
  }
}

// The groups could forge what's kept in the class folder, and saving there would change its times.
fn check_outside(what: Str, file: cli.File, class: Path) {
  is_inside = io.is_within(file.path(), class) catch e { fail refusal("{e}") }
  if is_inside {
    fail refusal("\"{wording.name(file.text())}\": {what} has to be kept outside the class folder")
  }
}

fn load_roster(file: cli.File, class: Path, edit due: Deadlines, local: Zone) -> Roster {
  check_outside("a roster", file, class)
  contents = io.read(file.path()) catch e { fail refusal("{e}") }

  // It's decoded as folders' names are, so it can list one that isn't UTF-8.
  roster.parse(system.decode_file_name(contents), edit due, local) catch bad {
    place = "\"{wording.name(file.text())}\", line {bad.number}"
    fail refusal("{place}: \"{wording.name(bad.line)}\": {bad.problem.message}")
  }
}

fn load(file: cli.File, class: Path) -> Survey {
  check_outside("a survey", file, class)
  name = wording.name(file.text())
  contents = io.read(file.path()) catch e { fail refusal("{e}") }
  saved = json.decode_saved<Survey>(contents) catch e {
    fail refusal("\"{name}\" isn't a saved survey: {e}")
  }

  if saved.taken.ended > instant.of_moment(Clock.now()) {
    fail refusal("\"{name}\" is dated in the future, so a clock is wrong")
  }

  saved
}

// A survey of one group's folder takes its subfolders for groups, so it would show that their files
// were missing from the group.
fn check_level(saved: Survey, now: Survey) {
  if saved.encloses(now) or now.encloses(saved) {
    fail refusal(
      "--earlier names a survey of a folder above or below the class folder: {wording.name(saved.class_folder)}"
    )
  }
}

fn check_output(file: cli.File, protected: Protected) {
  clash = output.find_clash(file.path(), protected) else return
  fail refusal("\"{wording.name(file.text())}\": {clash.refusal()}")
}

fn save(now: Survey, path: Path) {
  // A survey is only saved under a name that was free.
  claim never uses files except [io.save_new]

  io.save_new(path, json.encode(now)) catch e {
    fail Stop { exit_code: output_lost, message: "the survey wasn't saved: {e}" }
  }
}

fn print_result(text: Str) {
  io.with_stdout(print => print(text)) catch e {
    fail Stop { exit_code: output_lost, message: "the report is incomplete: {e}" }
  }
}

fn write_result(text: Str, file: cli.File, protected: Protected) {
  output.write(text, file.path(), protected) catch e {
    reason: Text = match e {
      Clash(clash) => clash.rule()
      io.Error(failure) => "{failure.reason.error()}"
    }

    message = "\"{wording.name(file.text())}\" couldn't be written: {reason}"
    fail Stop { exit_code: output_lost, message }
  }
}

// The report names each gap, but not a file that it could judge by its times alone.
fn check_complete(now: Survey, depth: inspect.Depth) {
  var is_complete = now.groups.all(group => group.gaps.is_empty())
  if depth is :with_contents {
    for group in now.groups {
      for path in group.unread() {
        name = if group.name == survey.loose_files { copy path } else { "{group.name}/{path}" }
        io.print_error(
          "stood: \"{wording.name(name)}\" couldn't be read whole, so surveys can't compare it"
        )
        is_complete = false
      }
    }
  }

  if not is_complete {
    fail Stop { exit_code: incomplete, message: "some files or folders couldn't be examined" }
  }
}

fn refusal(message: Str) -> Stop { Stop { exit_code: bad_input, message } }

fn mistaken(mistake: deadlines.Mistake) -> Stop {
  refusal("\"{wording.name(mistake.about)}\": {mistake.problem.message}")
}

fn main() -> u8 {
  // A refused run writes no file.
  claim if result == bad_input { io.save_new never called and io.save_or_print never called }

  options = cli.read<Options>("stood", reject_repeats: true) catch e { return cli.report(e) }
  run(options) catch stop {
    return io.report(stop.exit_code, "stood: {system.unquoted_line(stop.message)}")
  }

  0
}
