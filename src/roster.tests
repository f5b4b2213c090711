import ./instant { day }
import ./samples { deadline }

fn parsed(text: Str, extensions: [Text] = []) -> (List<Text>, Deadlines) {
  var due = deadlines.parse("2027-01-15 08:00", extensions, Zone.new_utc())
  listed = parse(text, edit due, Zone.new_utc())
  (listed.groups.keys(), due)
}

test "a roster skips comments, blank lines and the white space around a line" {
  (groups, due) = parsed("\u{feff}ash\r\n  # oak\n \t\n\u{a0}a=b=2027-01-16 08:00 \r\nelm/\nLee #2")
  expect groups == ["ash", "a=b", "elm", "Lee #2"]
  expect groups.map(group => due.for_group(group)) == [deadline, deadline + day, deadline, deadline]
}

test "a repeated group or a bad extension is refused with its line" {
  (line, problem) = each(
    ("ash", Problem.listed_twice),
    ("ash/", Problem.listed_twice),
    ("ash=2027-01-16 08:00", Problem.listed_twice),
    ("elm=2027-01-17 08:00", Problem.repeated),
    ("oak=", Problem.not_a_time),
    ("oak=2027-01-16", Problem.not_a_time),
    ("oak=2027-01-15 07:59", Problem.too_early),
    ("=2027-01-16 08:00", Problem.no_group),
    ("/", Problem.no_group),
  )
  expect parsed("# Spring\n\nash\n{line}\n", ["elm=2027-01-16 08:00"]) fails BadLine(bad)
    and bad == BadLine { number: 4, line, problem }
}
