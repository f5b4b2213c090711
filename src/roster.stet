// The groups that the teacher expects work from, as listed in a file.
import unicode
import zone { Zone }
import ./deadlines { Deadlines, Mistake, Problem }

pub data Roster { groups: Set<Text> }

pub data BadLine { number: Int, line: Text, problem: Problem }

// Each line is GROUP, or GROUP=TIME for an extension, which is added to `due`.
pub fn parse(text: Str, edit due: Deadlines, local: Zone) -> Roster {
  var groups = Set<Text>()
  for at, untrimmed in text.lines() {
    line = unicode.trim(untrimmed)
    if line.is_empty() or line.starts_with("#") { continue }
    {
      (name, time) = line.cut_last('=')
      group = deadlines.parse_group(name) else fail Mistake { about: line, problem: :no_group }
      if groups.has(group) { fail Mistake { about: line, problem: :listed_twice } }
      if time is not none { due.extend(line, local) }
      groups.add(group)
    } catch mistake {
      fail BadLine { number: at + 1, line, problem: mistake.problem }
    }
  }

  Roster { groups }
}
