// How names and times appear in a report.
import system
import zone { Zone }
import ./instant { Instant }
import ./survey { Period }

// Escapes what could start a line of its own or control the terminal, since groups choose their
// files' names. Two different names never look the same.
pub fn name(text: Str) -> Text {
  var shown = ""
  for char in text.chars {
    if char == '\\' {
      shown.add(`\\`)
    } else if char.is_unsafe_to_print() {
      for byte in system.raw_name_bytes("{char}") { shown.add("\\x{Int(byte).hex(2)}") }
    } else {
      shown.push_char(char)
    }
  }

  shown
}

// A path inside a group, where the group's own folder is "".
pub fn path(text: Str) -> Text {
  if text.is_empty() { "." } else { name(text) }
}

pub data Times { local: read Zone, deadline: Instant }

pub fn Times.plain(self, time: Instant) -> Text { instant.show(time, @local) }

pub fn Times.relative(self, time: Instant) -> Text {
  "{@plain(time)}, {instant.show_offset(time, @deadline)}"
}

pub fn Times.survey(self, taken: Period) -> Text { "The survey of {@relative(taken.began)}" }

expect name("résumé 1.txt") == "résumé 1.txt"
expect name("a\n  on time\u{1b}[2K") == `a\x0a  on time\x1b[2K`
expect name(`a\x0a`) == `a\\x0a`
expect name(system.decode_file_name(['a', 0xff])) == `a\xff`
