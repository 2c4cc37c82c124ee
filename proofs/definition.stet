// Lemmas about the definition, from which the rules in proved.stet follow.
part of definition

// A case that holds a replaced edition has held it on every day since its replacement.
pub proof fn held_since_replacement(case: Case, earlier: Date, day: Date) {
  require case.has_started(day), earlier <= day
  require is_replaced(case.schedule.editions, case.evening(day).edition, earlier)
  decreases epoch_day(day) - epoch_day(earlier)

  claim case.has_started(earlier) and case.morning(earlier).edition == case.evening(day).edition
  claim case.evening(earlier).edition == case.evening(day).edition

  if earlier < day and day_before(day) is some(yesterday) {
    held_since_replacement(case, earlier, yesterday)
  }
}

pub proof fn answer_is_allowed(case: Case, governing: Governing, day: Date) {
  require case.governing(day) == governing

  claim is_allowed(governing, case.schedule.editions, case.events, day)

  editions = case.schedule.editions
  held = case.evening(day).edition
  if governing.status is :grandfathered {
    prove every clause in editions[held].transition.forfeitures {
      every loss in case.events {
        if loss.date <= day and forfeits(editions, held, clause, loss) {
          is_cured_by(day, clause, loss.date, case.events)
        }
      }
    } by {
      held_since_replacement(case, loss.date, day)
      prove case.breaks(clause, loss.date)
    }
  }
}

pub proof fn forfeiture_ends_by_reinstatement(case: Case, yesterday: Date, day: Date) {
  require day_before(day) == yesterday, case.is_forfeited(yesterday), not case.is_forfeited(day)

  claim is_reinstated_on(case.schedule.editions, case.events, day)

  prove every clause: Forfeiture {
    every lost: Date {
      if case.stands(clause, lost, yesterday) {
        is_reinstated_on(case.schedule.editions, case.events, day)
      }
    }
  }
}

// Unless it's forfeited, a case holds the edition that its answer names.
pub proof fn holds_what_governs(case: Case, at: Int, day: Date) {
  require case.is_entitled_to(at, day)

  claim case.has_started(day) and case.evening(day).edition == at and not case.is_forfeited(day)
}

// A case has opted in ahead of time only if an opt-in of the edition that it holds has counted.
proof fn opt_in_has_a_cause(case: Case, day: Date) {
  require case.has_started(day), case.evening(day).has_opted_in
  decreases epoch_day(day) - epoch_day(first_day)

  claim any chosen: Date {
    chosen <= day and case.has_started(chosen) and case.opts_in(case.evening(day).edition, chosen)
  }

  if not case.opts_in(case.morning(day).edition, day) {
    if day_before(day) is some(yesterday) { opt_in_has_a_cause(case, yesterday) }
  }
}

pub proof fn is_still_held(case: Case, at: Int, earlier: Date, day: Date) {
  require case.has_started(earlier), case.evening(earlier).edition == at, earlier < day
  require every other: Date {
    if other < day and case.has_started(other) { not case.opts_in(at, other) }
  }

  require every other: Date {
    if earlier < other <= day {
      not sunsets_on(case.schedule.editions, at, case.events, other)
    }
  }

  decreases epoch_day(day) - epoch_day(earlier)

  claim case.has_started(day) and case.morning(day).edition == at

  if day_before(day) is some(yesterday) {
    if earlier < yesterday { is_still_held(case, at, earlier, yesterday) }
    if case.evening(yesterday).has_opted_in { opt_in_has_a_cause(case, yesterday) }
  }
}
