// What a cell of the gradebook has to rest on, stated on the findings and the surveys. Nothing here
// is built: gradebook's rows claim it.
import ./departures { Move }
import ./fairness
import ./findings { GroupFindings }
import ./history { Case }
import ./instant { Instant }
import ./mounts
import ./pattern { Pattern }
import ./required { Cell }
import ./survey { Group, Survey }

pub spec fn is_right(given: Cell, wanted: Pattern, found: GroupFindings, case: Case) -> Bool {
  (given == :changed_later) == has_changed(wanted, found, case)
    and (given == :on_time) == (is_all_on_time(wanted, found) and is_certain(wanted, found, case))
    and (given == :absent) == (is_absent(wanted, found, case) and is_certain(wanted, found, case))
}

pub spec fn is_all_on_time(wanted: Pattern, found: GroupFindings) -> Bool {
  (any file in found.files { wanted.matches(file.path) }) and every file in found.files {
    if wanted.matches(file.path) { file.finding.verdict() == :on_time }
  }
}

spec fn has_changed(wanted: Pattern, found: GroupFindings, case: Case) -> Bool {
  saw_all_names = case.group.gaps.is_empty()
    and every folder in case.group.folders { folder.status.changed < case.now.taken.began }
  (any file in found.files {
    wanted.matches(file.path) and file.finding.verdict() == :changed_later
  })
    or (any move in found.departures.moves {
      is_withdrawal(move, wanted, found) and was_changed(move, found)
    })
    or any loss in found.departures.losses {
      counts(loss.then.file.path, wanted, found) and (loss.fate != :missing or saw_all_names)
    }
}

// No match has gone, been replaced or been renamed out, and none could be out of sight.
spec fn is_certain(wanted: Pattern, found: GroupFindings, case: Case) -> Bool {
  hides_nothing(case.group, wanted)
    and (every loss in found.departures.losses { not counts(loss.then.file.path, wanted, found) })
    and every move in found.departures.moves { not is_withdrawal(move, wanted, found) }
}

// Fewer of these files have a matching name than did.
spec fn is_withdrawal(move: Move, wanted: Pattern, found: GroupFindings) -> Bool {
  move.new_names.count(name => wanted.matches(name))
    < move.old_names.count(name => counts(name, wanted, found))
}

pub spec fn was_changed(move: Move, found: GroupFindings) -> Bool {
  any file in found.files {
    move.new_names.has(file.path) and file.finding.verdict() == :changed_later
  }
}

spec fn counts(old_name: Text, wanted: Pattern, found: GroupFindings) -> Bool {
  wanted.matches(old_name) and not found.departures.scratch_names.has(old_name)
}

spec fn hides_nothing(group: Group, wanted: Pattern) -> Bool {
  (every gap in group.gaps { not wanted.may_match_within(gap.path) })
    and every file in group.files {
      if file.kind == :link { not wanted.may_match_within(file.path) }
    }
}

spec fn is_absent(wanted: Pattern, found: GroupFindings, case: Case) -> Bool {
  (every file in found.files { not wanted.matches(file.path) })
    and (case.now.taken.ended <= case.deadline or never_stood(wanted, case))
}

// The files that stood at the deadline are known, and none of them matched.
pub spec fn never_stood(wanted: Pattern, case: Case) -> Bool {
  opaque

  is_shown_now = lists_what_stood(case.group, case.now, case.deadline)
  is_shown_earlier = any saved in case.earlier {
    fairness.part_of(saved, case) is some(part) and lists_what_stood(part, saved, case.deadline)
  }

  (is_shown_now or is_shown_earlier)
    and (if is_shown_now { has_no_match(case.group, wanted) })
    and every saved in case.earlier {
      if fairness.part_of(saved, case) is some(part)
          and lists_what_stood(part, saved, case.deadline) {
        has_no_match(part, wanted)
      }
    }
}

pub spec fn has_no_match(group: Group, wanted: Pattern) -> Bool {
  hides_nothing(group, wanted) and every file in group.files { not wanted.matches(file.path) }
}

// Adding, removing or renaming a file after the deadline would have changed its folder's status.
pub spec fn lists_what_stood(group: Group, seen: Survey, deadline: Instant) -> Bool {
  seen.taken.began > deadline
    and group.gaps.is_empty()
    and mounts.keeps_true_times(group.file_system)
    and every folder in group.folders {
      folder.status.changed <= deadline and not folder.status.is_mounted
    }
}
