// Lemmas that tie a Standing to the definition.
part of standing

// Whether `after` is `before`, and then only forfeitures that happened on this day.
spec fn adds_breaches(before: [Forfeit], after: [Forfeit], case: Case, day: Date) -> Bool {
  before.size <= after.size and every at, forfeit in after {
    if at < before.size {
      forfeit == before[at]
    } else {
      forfeit.date == day and case.breaks(forfeit.clause, day)
    }
  }
}

proof fn breaches_are_remembered(before: [Forfeit], after: [Forfeit], case: Case, day: Date) {
  require remembers(before, case, day, :morning), adds_breaches(before, after, case, day)
  require every clause: Forfeiture {
    if case.breaks(clause, day) {
      any forfeit in after { forfeit.clause == clause }
    }
  }

  claim remembers(after, case, day, :noon)
}

proof fn cures_are_remembered(before: [Forfeit], after: [Forfeit], case: Case, day: Date) {
  require remembers(before, case, day, :noon)
  require after == before.filter(each => not is_cured_on(day, each.clause, each.date, case.events))

  claim remembers(after, case, day, :evening)

  prove every clause: Forfeiture {
    every lost: Date {
      case.stands(clause, lost, day)
        == (stands_at(case, clause, lost, day, :noon)
          and not is_cured_on(day, clause, lost, case.events))
    }
  }

  // Only a clause's earliest forfeit is kept, so its cure has to be good for the later ones too.
  prove every forfeit in before {
    every lost: Date {
      if is_cured_on(day, forfeit.clause, forfeit.date, case.events)
          and forfeit.date <= lost <= day {
        is_cured_on(day, forfeit.clause, lost, case.events)
      }
    }
  } by {
    cure_covers_later_loss(forfeit.clause, forfeit.date, lost, case, day)
  }
}

proof fn forfeit_is_real(forfeits: [Forfeit], forfeit: Forfeit, case: Case, day: Date) {
  require remembers(forfeits, case, day, :noon), forfeits.has(forfeit)

  claim forfeit.date <= day and was_uncured(case, forfeit.clause, forfeit.date, day)
  claim is_cured_on(day, forfeit.clause, forfeit.date, case.events)
    or case.stands(forfeit.clause, forfeit.date, day)
}

// If a forfeiture outlasts the day, so does the forfeit that's kept for its clause.
proof fn standing_loss_is_covered(
  forfeits: [Forfeit],
  clause: Forfeiture,
  lost: Date,
  case: Case,
  day: Date,
) {
  require remembers(forfeits, case, day, :noon)

  claim if case.stands(clause, lost, day) {
    any kept in forfeits {
      kept.clause == clause
        and kept.date <= lost
        and not is_cured_on(day, clause, kept.date, case.events)
    }
  }

  if case.stands(clause, lost, day) {
    prove every earlier: Date {
      earlier > lost or not is_cured_on(day, clause, earlier, case.events)
    } by {
      if earlier <= lost and is_cured_on(day, clause, earlier, case.events) {
        cure_covers_later_loss(clause, earlier, lost, case, day)
      }
    }
  }
}

proof fn outcome_is_explained(before: [Forfeit], after: [Forfeit], case: Case, day: Date) {
  require remembers(before, case, day, :noon), remembers(after, case, day, :evening)
  require any each in before { is_cured_on(day, each.clause, each.date, case.events) }

  claim if after.first() is some(left) {
    is_true(:still_forfeited(left.event()), case, day)
  } else {
    is_true(:reinstated, case, day)
  }

  prove every each in before { was_uncured(case, each.clause, each.date, day) }
}

proof fn cure_covers_later_loss(
  clause: Forfeiture,
  earlier: Date,
  later: Date,
  case: Case,
  day: Date,
) {
  require earlier <= later <= day, is_cured_on(day, clause, earlier, case.events)

  claim is_cured_on(day, clause, later, case.events)

  prove every each in clause.reinstatements {
    if is_within_limit(each, earlier, day) { is_within_limit(each, later, day) }
  } by {
    later_loss_has_later_limit(each, earlier, later, day)
  }
}

proof fn later_loss_has_later_limit(
  reinstatement: Reinstatement,
  earlier: Date,
  later: Date,
  day: Date,
) {
  require earlier <= later, is_within_limit(reinstatement, earlier, day)

  claim is_within_limit(reinstatement, later, day)
}

pub proof fn governs_as_defined(standing: Standing, history: History, day: Date) {
  require standing.is_done_with(day, history)

  claim standing.case(history).governing(day) == standing.governing()
}

pub proof fn starts_ready(standing: Standing, history: History, start: Date) {
  require Standing.new(standing.schedule, start) is some(made) and identical(made, standing)
  require every day: Date { standing.case(history).has_started(day) == (start <= day) }

  claim standing.is_ready_for(start, history)
}

proof fn ready_next_day(standing: Standing, history: History, yesterday: Date, day: Date) {
  require standing.is_done_with(yesterday, history), day_before(day) == yesterday

  claim standing.is_ready_for(day, history)
}

proof fn quiet_day_changes_nothing(
  standing: Standing,
  history: History,
  yesterday: Date,
  day: Date,
) {
  require standing.is_done_with(yesterday, history), day_before(day) == yesterday
  require is_quiet(standing.schedule.editions, history.events, day)

  claim standing.is_done_with(day, history)

  ready_next_day(standing, history, yesterday, day)
  case = standing.case(history)
  prove standing.current == case.in_force(day)
  prove standing.hold() == case.evening(day)
  prove every clause: Forfeiture {
    every lost: Date {
      case.stands(clause, lost, day) == case.stands(clause, lost, yesterday)
    }
  }
}

// This is why a timeline may skip the quiet days between `done` and `day`.
pub proof fn skips_quiet_days(standing: Standing, history: History, done: Date, day: Date) {
  require standing.is_done_with(done, history), done < day
  require every between: Date {
    if done < between < day {
      is_quiet(standing.schedule.editions, history.events, between)
    }
  }

  decreases epoch_day(day) - epoch_day(done)

  claim standing.is_ready_for(day, history)
  claim if is_quiet(standing.schedule.editions, history.events, day) {
    standing.is_done_with(day, history)
  }

  if day_before(day) is some(yesterday) {
    if done < yesterday { skips_quiet_days(standing, history, done, yesterday) }
    ready_next_day(standing, history, yesterday, day)
    if is_quiet(standing.schedule.editions, history.events, day) {
      quiet_day_changes_nothing(standing, history, yesterday, day)
    }
  }
}
