// Carries what verdict.judge claims of a file's looks back to the surveys that they came from.
part of findings

proof fn judge_is_right(
  finding: Finding,
  looks: [verdict.Look],
  file: File,
  now: Visit,
  past: History,
) {
  require is_visit_for(now, past) and file.folder < now.group.folders.size
  require history.are_looks_at(looks, file, past.case)
  require finding == verdict.judge(looks, now.sight(file, past.case.deadline), past.case.deadline)
  claim is_right(finding, file, now, past.case)

  case = past.case
  deadline = case.deadline
  prove every saved in case.earlier {
    if fairness.is_first_after(saved, case) and history.can_tell(saved, file, case) {
      looks.first_where(look => look.is_after(deadline)) is some(first)
        and history.is_look_in(first, saved, file, case)
    }
  } by {
    history.first_look(looks, saved, file, case)
  }

  prove fairness.is_fair(finding, file, case) by {
    // No survey that saw other work under this name is left out, so none can have been overlooked.
    prove every saved in case.earlier {
      if fairness.saw_other_contents(file, saved, case) {
        any look in looks { look is not :same(_) and look.taken() == saved.taken }
      }
    }

    prove if finding is :by_earlier_times(_, then, _) {
      every saved in case.earlier {
        if history.is_look_in(:same(then), saved, file, case) {
          fairness.rests_on(finding, saved, file, case)
        }
      }
    }
  }

  prove every look in looks {
    if look is :same(_) | :displaced(_) {
      any saved in case.earlier {
        saved.taken == look.taken() and fairness.saw_contents(file, saved, case)
      }
    }
  }

  prove if fairness.is_shown_on_time(file, case) { finding.verdict() == :on_time } by {
    prove every saved in case.earlier {
      every look in looks {
        if fairness.saw_undisturbed(file, saved, case)
            and history.is_look_in(look, saved, file, case) {
          look is :same(then) and then.file.path == file.path
        }
      }
    }
  }

  prove if fairness.is_shown_late(file, case) { finding.verdict() == :changed_later } by {
    prove every saved in case.earlier {
      every look in looks {
        if fairness.saw_late_write(file, saved, case)
            and history.is_look_in(look, saved, file, case) {
          look is :same(then) and verdict.was_written_late(then, deadline)
        }
      }
    }
  }

  harms.rules_do_no_harm(
    finding,
    file,
    now.swept.writes is some(sweep) and sweep.span.from <= file.status.modified <= sweep.span.to,
    case,
  )
}
