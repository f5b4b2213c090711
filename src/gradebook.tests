import ./samples { deadline, early, group_with, late, survey_at, written }
import ./survey { Group }

fn printed(take groups: List<Group>, texts: [Str], take roster: Roster? = none) -> Text {
  now = survey_at(late + instant.day, groups)
  deadlines = Deadlines { common: deadline }
  patterns = texts.map(text => pattern.parse(text) else panic("a valid pattern"))
  Gradebook { now, earlier: [], deadlines, roster, patterns }.write(Zone.new_utc())
}

test "a group's standing is its worst cell" {
  var locked = written("locked", "work", early)
  locked.status.changed = late
  ash = group_with("ash", 1, [written("kept", "work", early), locked, written("edited", "", late)])
  texts: [Str] = ["kept", "locked", "edited", "other"]
  labels: [Str] = ["on time", "unsettled", "changed later", "absent"]
  count = each(1..=4)
  expect printed([ash], texts[..count])
    .ends_with("UTC,{labels[count - 1]},{labels[..count].join(",")}\n")
}

test "rows are in the order of their names' bytes, and not of how those are shown" {
  names: List<Text> = ["B", "a\n", "a b", "b", system.decode_file_name([0x80]), "é"]
  groups = names.reversed().map(name => Group { name })
  listed = Roster { groups: Set.of<Text>(["b", "a"]) }
  expect printed(groups, ["*"], listed).lines().map(line => line.cut(',').0)
    == ["group", "B", "a", `a\x0a`, "a b", "b", `\x80`, "é"]
}

test "a pattern is shown as it was given, unless a spreadsheet would misread it" {
  expect printed([], ["=a", "+a", "-a,b", "@a", "'a", `a\b/`, `a"b`, "a\nb", " a=b"])
    == "group,deadline,standing,'=a,'+a,\"'-a,b\",'@a,''a,a\\b/,\"a\"\"b\",\"a\nb\", a=b\n"
}

test "any name reads back from its own row, and never as a formula" (name: Text) {
  if name == survey.loose_files { return }
  [_, row] = csv.rows(printed([Group { name }], ["*"]), ',') else panic("there are two rows")
  expect row.size == 4 and row[0].trim_prefix("'") == wording.name(name)
  expect not "=+-@\t\r".has(row[0][0])
}
