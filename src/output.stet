// Writes a run's result to the file that the teacher named, unless that would destroy evidence.
import cli
import file_details
import io
import json
import ./instant
import ./survey { Survey }
import ./wording

// What a run's output mustn't touch. `now` is the run's survey of `class`.
pub data Protected { class: Path, now: read Survey, roster: cli.File?, save: cli.File? }

pub type Clash = same_as_save | in_class | linked_hand_in | roster(name: Text) | survey

pub fn Clash.rule(self) -> Str {
  match self {
    :same_as_save => "--save and --output name the same file"
    :in_class => "the output has to be kept outside the class folder"
    :linked_hand_in => "the output can't be a hard link to a file in the class folder"
    :roster(_) => "the output can't replace the roster"
    :survey => "the output can't replace a survey"
  }
}

// Why a run is refused. The roster is named, since the output may be another name for it.
pub fn Clash.refusal(self) -> Text {
  if self is :roster(name) { "{@rule()}, \"{wording.name(name)}\"" } else { @rule() }
}

// Checks the output's name before the run has written anything.
pub fn find_clash(path: Path, protected: Protected) -> Clash? {
  // A file that can't be examined isn't refused, so the survey is still saved. The write checks
  // again, and reports it.
  {
    target = target_of(path)
    if protected.save is some(file) and is_same_name(target, file.path()) { return :same_as_save }
    clash_at(target, protected)
  } catch io.Error(_) {
    none
  }
}

pub fn write(text: Str, path: Path, protected: Protected) {
  target = target_of(path)

  // Another run may save a survey under a name that's free now, and a plain save would replace it.
  if not io.exists(target) and not io.is_within(target, protected.class) and create(target, text) {
    return
  }

  if clash_at(target, protected) is some(clash) { fail clash }
  io.save_or_print(target, add => add(text))
}

// Where a save would go. It follows a link even to a name that's free, which is_within doesn't.
fn target_of(path: Path) -> Path { file_details.resolve_link(path) }

fn clash_at(target: Path, protected: Protected) -> Clash? {
  if io.is_within(target, protected.class) { return :in_class }
  if is_linked_to_hand_in(target, protected.now) { return :linked_hand_in }
  if roster_at(target, protected.roster) is some(name) { return :roster(name) }
  if holds_survey(target) { :survey } else { none }
}

// Neither has to exist yet.
fn is_same_name(first: Path, second: Path) -> Bool {
  io.is_within(first, second) and io.is_within(second, first)
}

// Replacing one of a file's names changes its status, whose old time may be all that clears it.
fn is_linked_to_hand_in(path: Path, now: Survey) -> Bool {
  metadata = file_details.metadata(path, follow: true) else return false

  // A survey keeps no devices, so the time tells apart two disks' inodes with the same number.
  own = (metadata.inode, instant.of_file_time(metadata.changed))
  metadata.links > 1 and now.groups.any(group => {
    group.files.any(file => (file.status.inode, file.status.changed) == own)
  })
}

// Returns the name that the roster was given by, if it's this file. A terminal can serve as both,
// since writing to it replaces nothing.
fn roster_at(path: Path, roster: cli.File?) -> Text? {
  file = try roster
  if io.stat(path)?.kind == :file and io.is_same_file(path, file.path()) {
    file.text()
  } else {
    none
  }
}

// Whether --earlier could read the file. A pipe or a device isn't opened.
fn holds_survey(path: Path) -> Bool {
  if io.stat(path)?.kind != :file { return false }

  // The file may be of any size, so it's only read whole if it begins as a JSON object may.
  first = io.open(path).read_exact(0, 1) else return false
  if not "\{ \t\r\n\u{feff}".bytes.has(first[0]) { return false }
  contents = io.read(path)
  _ = json.decode_saved<Survey>(contents) catch _ { return false }
  true
}

// Returns false if the name has been taken.
fn create(path: Path, text: Str) -> Bool {
  io.save_new(path, text) catch io.Error { reason: :exists, .. } { return false }
  true
}
