// Lines an earlier survey up with the present one: which group is which, even after a rename, and
// what swept each by today's deadlines.
import ./deadlines { Deadlines }
import ./fairness
import ./instant { Instant }
import ./survey { Group, Survey }
import ./sweeps { Swept }
import ./touches

// Finds a group of the survey `from` among those of another. A renamed folder is known by its
// inode, and a copied one by its name, unless the folder of that name is another group's.
pub fn find_group(wanted: Group, from: Survey, among: Survey) -> Size? {
  claim result == fairness.place_of(wanted, from, among)

  if among.groups.find_where(group => group.is_same_folder(wanted)) is some(at) { return at }
  among.groups.find_where(group => {
    group.name == wanted.name and not from.groups.any(rival => rival.is_same_folder(group))
  })
}

// Whether `among` has no folder for the group, or only a namesake. That can vouch for the contents
// that it held, but not for where this folder was.
pub fn is_missed(wanted: Group, from: Survey, among: Survey) -> Bool {
  if wanted.name == survey.loose_files { return false }
  at = find_group(wanted, from, among) else return true
  among.groups[at].is_other_folder(wanted)
}

// An earlier survey, with what swept each of its groups.
pub data Record { survey: read Survey, swept: List<Swept> }

// Returns the records in the order that they were taken.
pub fn records_of(earlier: [Survey], now: Survey, deadlines: Deadlines) -> List<Record> {
  claim result.size == earlier.size and are_records_of(result, earlier, now, deadlines)

  var records = earlier.map(saved => record_of(saved, now, deadlines))
  records.sort_by(record => record.survey.taken.began)
  records
}

fn record_of(saved: Survey, now: Survey, deadlines: Deadlines) -> Record {
  claim result.survey == saved and has_true_sweeps(result, now, deadlines)

  due = saved.groups.map(group => deadline_today(group, saved, now, deadlines))
  prove due == fairness.deadlines_in(saved, now, deadlines)
  Record { survey: saved, swept: sweeps.find(saved, due) }
}

// Extensions go by the names that the groups have now, which an earlier survey may not know.
fn deadline_today(then: Group, saved: Survey, now: Survey, deadlines: Deadlines) -> Instant {
  if find_group(then, saved, now) is some(at) { return deadlines.for_group(now.groups[at].name) }

  // A roster can give an extension to a group that has gone, unless another has taken its name.
  if now.groups.any(group => group.name == then.name) { return deadlines.common }
  deadlines.for_group(then.name)
}

pub spec fn are_records_of(
  records: [Record],
  earlier: [Survey],
  now: Survey,
  deadlines: Deadlines,
) -> Bool {
  (every j in 0..records.size {
    every i in 0..j {
      records[i].survey.taken.began <= records[j].survey.taken.began
    }
  })
    and (every record in records { record.swept.size == record.survey.groups.size })
    and (every record in records { has_true_sweeps(record, now, deadlines) })
    and (every record in records { earlier.has(record.survey) })
    and (every saved in earlier {
      any record in records { record.survey == saved }
    })
}

spec fn has_true_sweeps(record: Record, now: Survey, deadlines: Deadlines) -> Bool {
  opaque

  every at, swept in record.swept {
    if swept.writes is some(sweep) {
      touches.rewrote_class(
        sweep.span,
        record.survey,
        fairness.deadlines_in(record.survey, now, deadlines),
        at,
      )
    }
  }
}
