// Writes a run's result to the file that the teacher named, unless that would destroy evidence.
import file_details
import io
import json
import ./instant
import ./survey { Survey }

pub table Clash  | message: Str {
  in_class       | "the output has to be kept outside the class folder"
  linked_hand_in | "the output can't be a hard link to a file in the class folder"
  survey         | "the output can't replace a survey"
  roster         | "the output can't replace the roster"
}

// Where a save would go. It follows a link even to a name that's free, which is_within doesn't.
pub fn target_of(path: Path) -> Path { file_details.resolve_link(path) }

// `now` is this run's survey of `class`.
pub fn find_clash(target: Path, class: Path, now: Survey, roster: Path?) -> Clash? {
  if io.is_within(target, class) { return :in_class }
  if is_linked_to_hand_in(target, now) { return :linked_hand_in }
  if is_roster(target, roster) { return :roster }
  if holds_survey(target) { :survey } else { none }
}

// Neither has to exist yet.
pub fn is_same_name(first: Path, second: Path) -> Bool {
  io.is_within(first, second) and io.is_within(second, first)
}

// Replacing one of a file's names changes its status, whose old time may be all that clears it.
fn is_linked_to_hand_in(path: Path, now: Survey) -> Bool {
  metadata = file_details.metadata(path, follow: true) else return false

  // A survey keeps no devices, so the time tells apart two disks' inodes with the same number.
  own = (metadata.inode, instant.of_file_time(metadata.changed))
  metadata.links > 1 and now.groups.any(group => {
    group.files.any(file => (file.status.inode, file.status.changed) == own)
  })
}

// A terminal can serve as both, since writing to it replaces nothing.
fn is_roster(path: Path, roster: Path?) -> Bool {
  roster is some(own) and io.stat(path)?.kind == :file and io.is_same_file(path, own)
}

// Whether --earlier could read the file. A pipe or a device isn't opened.
fn holds_survey(path: Path) -> Bool {
  if io.stat(path)?.kind != :file { return false }

  // The file may be of any size, so it's only read whole if it begins as a JSON object may.
  first = io.open(path).read_exact(0, 1) else return false
  if not "\{ \t\r\n\u{feff}".bytes.has(first[0]) { return false }
  contents = io.read(path)
  _ = json.decode_saved<Survey>(contents) catch _ { return false }
  true
}

pub fn write(text: Str, path: Path, class: Path, now: Survey, roster: Path?) {
  target = target_of(path)

  // Another run may save a survey under a name that's free now, and a plain save would replace it.
  if not io.exists(target) {
    if find_clash(target, class, now, roster) is some(clash) { fail clash }
    if create(target, text) { return }
  }

  if find_clash(target, class, now, roster) is some(clash) { fail clash }
  io.save_or_print(target, add => add(text))
}

// Returns false if the name has been taken.
fn create(path: Path, text: Str) -> Bool {
  io.save_new(path, text) catch io.Error { reason: :exists, .. } { return false }
  true
}
