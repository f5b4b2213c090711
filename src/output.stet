// Writes a run's result to the file that the teacher named, unless that would destroy evidence.
import file_details
import io
import ./instant
import ./survey { Survey }

pub table Clash  | message: Str {
  in_class       | "the output has to be kept outside the class folder"
  linked_hand_in | "the output can't be a hard link to a file in the class folder"
}

// `now` is this run's survey of `class`.
pub fn find_clash(path: Path, class: Path, now: Survey) -> Clash? {
  // A save follows a link even to a name that's free, but is_within doesn't.
  if io.is_within(file_details.resolve_link(path), class) { return :in_class }
  if is_linked_to_hand_in(path, now) { :linked_hand_in } else { none }
}

// Replacing one of a file's names changes its status, whose old time may be all that clears it.
fn is_linked_to_hand_in(path: Path, now: Survey) -> Bool {
  metadata = file_details.metadata(path, follow: true) else return false

  // A survey keeps no devices, so the time tells apart two disks' inodes with the same number.
  own = (metadata.inode, instant.of_file_time(metadata.changed))
  metadata.links > 1 and now.groups.any(group => {
    group.files.any(file => (file.status.inode, file.status.changed) == own)
  })
}

pub fn write(text: Str, path: Path, class: Path, now: Survey) {
  if find_clash(path, class, now) is some(clash) { fail clash }
  io.save_or_print(path, add => add(text))
}
