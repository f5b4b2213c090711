import ./samples { deadline, early, group_with, late, later, survey_at, written }

test "a group is reported as gone even if another has taken its name" {
  ash = group_with("ash", 1, [written("a", "ash's", early)])
  elm = group_with("elm", 2, [written("a", "elm's", early)])
  now = survey_at(later, [Group { ..elm, name: "ash" }])
  report =
    write(now, [survey_at(late, [ash, elm])], Deadlines { common: deadline }, none, Zone.new_utc())
  expect report.contains("Group ash: in that survey with 1 file, but gone now.")
  expect report.count("gone now") == 1
}
