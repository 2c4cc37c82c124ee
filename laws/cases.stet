// Laws about `Case.governing`, which is what rulings and timelines are proved to give. `at` is an
// edition's position, in order of date.
import time { Date }
import ../definition { Case, held_since_replacement, holds_what_governs, is_still_held }
import ../rules { Forfeiture }
import ../terms/dates { first_date, is_replaced }
import ../terms/forfeitures { is_cured_by }
import ../terms/sunsets { sunsets_on }

// On its first day, a case has the edition that was in force at its earliest trigger, or the first
// edition if the trigger is older.
pub proof fn trigger_selects_the_edition(case: Case, triggered: Date, at: Size) {
  spec editions = case.schedule.editions

  require first_date(case.events, case.schedule.trigger) == triggered, at < editions.size
  require at == 0 or editions[at].effective <= triggered
  require not is_replaced(editions, at, triggered)

  claim case.governing(max(triggered, editions[at].effective))?.edition == editions[at].name

  start = max(triggered, editions[at].effective)
  prove case.has_started(start) and case.in_force(start) == at
}

// A case keeps its edition unless a sunset, an opt-in or a forfeiture in that edition's clause says
// otherwise.
pub proof fn edition_is_kept(case: Case, at: Size, earlier: Date, day: Date) {
  spec editions = case.schedule.editions

  require case.is_entitled_to(at, earlier), earlier < day
  require every other: Date {
    if other <= day and case.has_started(other) { not case.opts_in(at, other) }
  }

  require every other: Date {
    if earlier < other <= day {
      not sunsets_on(editions, at, case.events, other)
        and every clause in editions[at].transition.forfeitures {
          not case.counts(clause.event, clause.window, at, other)
        }
    }
  }

  claim case.is_entitled_to(at, day)

  holds_what_governs(case, at, earlier)
  is_still_held(case, at, earlier, day)
  prove every clause: Forfeiture {
    every lost: Date { not case.stands(clause, lost, day) }
  } by {
    if earlier < lost { is_still_held(case, at, earlier, lost) }
  }
}

// Where each sunset needs an event within a window that opens at the replacement, nothing that
// happened before then can make one fall. So an old notice never ends the next edition.
pub proof fn old_notice_ends_nothing(case: Case, at: Size, earlier: Date, day: Date) {
  spec editions = case.schedule.editions

  require case.is_entitled_to(at, earlier), earlier < day
  require editions[at].transition.opt_ins.is_empty(), editions[at].transition.forfeitures.is_empty()
  require every sunset in editions[at].transition.sunsets {
    sunset.deadline is :after(notice, _)
      and sunset.window is some(window)
      and window.from is none
      and every event in case.events {
        event.name != notice or day < event.date or not is_replaced(editions, at, event.date)
      }
  }

  claim case.is_entitled_to(at, day)

  edition_is_kept(case, at, earlier, day)
}

// No case has an edition on or after the day of a sunset that it didn't waive, or of an opt-in that
// came after the edition's replacement.
pub proof fn sunset_or_opt_in_is_final(case: Case, at: Size, moved: Date, day: Date) {
  spec editions = case.schedule.editions

  require moved <= day
  require sunsets_on(editions, at, case.events, moved)
    or (is_replaced(editions, at, moved) and case.opts_in(at, moved))

  claim case.governing(day)?.edition != editions[at].name

  if case.is_entitled_to(at, day) { held_since_replacement(case, moved, day) }
}

// A case that breaks a clause of its edition is forfeited until that very forfeiture is cured. No
// later sunset, opt-in, new edition or other cure ends that.
pub proof fn forfeiture_lasts_until_its_own_cure(
  case: Case,
  at: Size,
  clause: Forfeiture,
  earlier: Date,
  lost: Date,
  day: Date,
) {
  spec editions = case.schedule.editions

  // The case had the edition, and nothing moved it before the day `lost`.
  require case.is_entitled_to(at, earlier), earlier < lost <= day
  require every other: Date {
    if other < lost and case.has_started(other) { not case.opts_in(at, other) }
  }

  require every other: Date {
    if earlier < other <= lost { not sunsets_on(editions, at, case.events, other) }
  }

  require editions[at].transition.forfeitures.has(clause)
  require case.counts(clause.event, clause.window, at, lost)
  require not is_cured_by(day, clause, lost, case.events)

  claim case.governing(day)?.status == :forfeited

  is_still_held(case, at, earlier, lost)
  prove case.stands(clause, lost, day)
}

// The same goes for a forfeiture on the case's first day, under the edition that's then in force.
pub proof fn first_day_forfeiture_lasts(case: Case, clause: Forfeiture, lost: Date, day: Date) {
  spec at = case.in_force(lost)

  require case.has_started(lost), lost <= day
  require every earlier: Date { lost <= earlier or not case.has_started(earlier) }
  require case.schedule.editions[at].transition.forfeitures.has(clause)
  require case.counts(clause.event, clause.window, at, lost)
  require not is_cured_by(day, clause, lost, case.events)

  claim case.governing(day)?.status == :forfeited

  prove case.stands(clause, lost, day)
}

// A case is called forfeited only while a forfeiting event is uncured.
pub proof fn forfeited_only_while_uncured(case: Case, day: Date) {
  require case.governing(day)?.status == :forfeited

  claim any edition in case.schedule.editions {
    any clause in edition.transition.forfeitures {
      any loss in case.events {
        loss.name == clause.event
          and loss.date <= day
          and not is_cured_by(day, clause, loss.date, case.events)
      }
    }
  }

  // It came within a window of the case's own edition, so one that never counted can't be to blame.
  claim any lost: Date {
    lost <= day and case.has_started(lost) and any clause: Forfeiture {
      held = case.morning(lost).edition
      case.schedule.editions[held].transition.forfeitures.has(clause)
        and case.counts(clause.event, clause.window, held, lost)
        and not is_cured_by(day, clause, lost, case.events)
    }
  }
}
