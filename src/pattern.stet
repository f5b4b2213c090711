// The work that the teacher asks for, as a path within a group's folder.
import glob

// `parts` has a wildcard for each name in the path.
pub type Pattern { pub readonly text: Text, parts: List<Text> }

// Returns none if a part is empty, "." or "..".
pub fn parse(text: Str) -> Pattern? {
  parts = text.trim_suffix("/").split('/').list()
  if parts.any(part => part is "" | "." | "..") { return none }

  // Only a star is special in a pattern.
  Pattern { text, parts: parts.map(part => part.replace(`\`, `\\`).replace("?", `\?`)) }
}

pub fn Pattern.matches(self, path: Str) -> Bool {
  path.count("/") + 1 >= @parts.size and not path.is_empty() and @may_match_within(path)
}

// Whether `path` matches, or something below it could. The group's own folder is "".
pub fn Pattern.may_match_within(self, path: Str) -> Bool {
  if path.is_empty() { return true }
  for at, name in path.split('/').list() {
    // Below a folder that matches, every name does but those that a star leaves out.
    part: Str = @parts.get(at) else "*"
    if name.starts_with(".") and not part.starts_with(".") { return false }
    if not glob.matches_wildcard(part, name) { return false }
  }

  true
}
