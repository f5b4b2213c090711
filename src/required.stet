// Says what became of the work that a pattern asks of one group.
import ./departures { Move }
import ./findings { GroupFindings }
import ./grading
import ./history { Case }
import ./matching
import ./pattern { Pattern }
import ./survey { Group, Survey }

// From the worst to the best.
pub table Cell  | label: Str {
  absent        | "absent"
  changed_later | "changed later"
  unsettled     | "unsettled"
  on_time       | "on time"
}

pub fn cell(wanted: Pattern, found: GroupFindings, case: Case) -> Cell {
  claim grading.is_right(result, wanted, found, case)

  verdicts =
    found.files.filter(file => wanted.matches(file.path)).map(file => file.finding.verdict())
  fates = found.departures.losses
    .filter(loss => counts(loss.then.file.path, wanted, found))
    .map(loss => loss.fate)
  is_lost = fates.any(fate => fate is :replaced(_) or case.now.saw_all_names(case.group))
  withdrawn = found.departures.moves.filter(move => leaves(move, wanted, found))
  if verdicts.has(:changed_later) or is_lost or any_changed_later(withdrawn, found) {
    return :changed_later
  }

  if verdicts.has(:unsettled)
      or not fates.is_empty()
      or not withdrawn.is_empty()
      or may_hide(case.group, wanted) {
    return :unsettled
  }

  if not verdicts.is_empty() { return :on_time }
  if case.now.taken.ended <= case.deadline or is_ruled_out(wanted, case) {
    :absent
  } else {
    :unsettled
  }
}

// Whether a file that has left this name still counts for the pattern.
fn counts(old_name: Str, wanted: Pattern, found: GroupFindings) -> Bool {
  not found.departures.scratch_names.has(old_name) and wanted.matches(old_name)
}

// Whether one of the files has been renamed out of the pattern.
fn leaves(move: Move, wanted: Pattern, found: GroupFindings) -> Bool {
  move.old_names.count(name => counts(name, wanted, found))
    > move.new_names.count(name => wanted.matches(name))
}

fn any_changed_later(moves: [Move], found: GroupFindings) -> Bool {
  claim result == any move in moves { grading.was_changed(move, found) }

  names = Set.of(moves.flat_map(move => move.new_names))
  found.files.any(file => file.finding.verdict() is :changed_later and names.has(file.path))
}

// Whether a match could lie behind a link, or in something that couldn't be examined.
fn may_hide(group: Group, wanted: Pattern) -> Bool {
  group.gaps.any(gap => wanted.may_match_within(gap.path))
    or group.files.any(file => file.kind is :link and wanted.may_match_within(file.path))
}

// Some survey, which may be this one, lists the files that stood at the deadline, and none that
// does has a match.
fn is_ruled_out(wanted: Pattern, case: Case) -> Bool {
  claim result == grading.never_stood(wanted, case)

  answers = case.earlier.map(saved => stood_in_earlier(wanted, saved, case))
    + [stood(wanted, case.group, case.now, case)]
  answers.has(false) and not answers.has(true)
}

fn stood_in_earlier(wanted: Pattern, saved: Survey, case: Case) -> Bool? {
  at = try matching.find_group(case.group, case.now, saved)
  stood(wanted, saved.groups[at], saved, case)
}

// Whether a match may have stood at the deadline. It's none unless `seen` lists every file that
// did.
fn stood(wanted: Pattern, group: Group, seen: Survey, case: Case) -> Bool? {
  if seen.taken.began <= case.deadline or not group.has_same_names_since(case.deadline) {
    return none
  }

  group.files.any(file => wanted.matches(file.path)) or may_hide(group, wanted)
}
