// Says what each kind of reason asserts, in the definition's terms. It's only for claims.
import time { Date }
import ./definition { Case }
import ./history { Event }
import ./reason { ClockStep, Countdown, Finding }
import ./rules { Extension, Forfeiture, Sunset }
import ./terms/dates { day_before, first_date }
import ./terms/forfeitures { cures, is_cured_by, is_cured_on }
import ./terms/sunsets { counts_from, falls_on, is_unheeded, is_waiver_of }
import ./watch { Watch, is_used_up }

pub spec fn all_true(findings: [Finding], case: Case, day: Date) -> Bool {
  every finding in findings { is_true(finding, case, day) }
}

pub spec fn is_true(finding: Finding, case: Case, day: Date) -> Bool {
  opaque

  triggered = first_date(case.events, case.schedule.trigger)
  newest = case.in_force(day)
  was_held = case.overnight(day).edition
  held = case.morning(day).edition
  match finding {
    :selected(trigger, edition) =>
      trigger == case.schedule.trigger and triggered == day and is_named(case, newest, edition)
    :triggered_early(trigger) =>
      trigger == case.schedule.trigger and triggered == day and newest < 0
    :first_edition(edition) =>
      takes_effect(case, 0, edition, day) and triggered is some(date) and date < day
    :triggered_again(trigger) =>
      trigger == case.schedule.trigger and case.has(trigger, day) and triggered != day
    :took_effect(edition) => takes_effect(case, newest, edition, day)
    :grandfathered(edition) => case.governing(day) is some(answer)
      and answer.edition == edition
      and answer.status is :grandfathered
    :sunset(edition, clause, moved_to, countdown) => is_named(case, was_held, edition)
      and is_ended_by(case, clause, countdown, day)
      and held == newest
      and is_named(case, newest, moved_to)
    :sunset_waived(edition, waiver) => is_named(case, held, edition)
      and any clause in case.schedule.editions[held].transition.sunsets {
        is_due(case, held, clause, day, waiver)
      }
    :opted_in(event, moved_to) => was_held < newest
      and case.evening(day).edition == newest
      and is_named(case, newest, moved_to)
      and has_opted_in_by(case, event, was_held, day)
    :opted_in_early(event, edition) =>
      held == newest and is_named(case, held, edition) and opts_in_by(case, event, held, day)
    :forfeited(event, edition) => is_named(case, held, edition)
      and any clause: Forfeiture { clause.event == event and case.breaks(clause, day) }
    :cured(event, loss) => (any clause: Forfeiture { is_cure(case, event, loss, clause, day) })
      and every clause: Forfeiture {
        clause.event != loss.name or not case.stands(clause, loss.date, day)
      }
    :cured_under_one_clause(event, loss) => any clause: Forfeiture {
      is_cure(case, event, loss, clause, day) and any other: Forfeiture {
        other != clause
          and other.event == loss.name
          and any lost: Date { lost <= loss.date and case.stands(other, lost, day) }
      }
    }
    :too_late_to_cure(event, loss) => case.has(event, day) and any clause: Forfeiture {
      clause.event == loss.name
        and case.stands(clause, loss.date, day)
        and any each in clause.reinstatements { each.event == event }
    }
    :still_forfeited(loss) => is_oldest_standing(case, loss, day)
    :reinstated => not case.is_forfeited(day) and any clause: Forfeiture {
      any lost: Date {
        was_uncured(case, clause, lost, day) and is_cured_on(day, clause, lost, case.events)
      }
    }
    :outside_window(event, edition) => case.has(event, day)
      and is_named(case, held, edition)
      and misses_its_windows(case, event, held, day)
    :outside_sunset_window(event, edition) => case.has(event, day)
      and is_named(case, held, edition)
      and misses_its_sunsets(case, event, held, day)
    :clock(name, step) => any clock in case.schedule.clocks {
      clock.name == name and is_true_step(step, case.watch(clock), day)
    }
  }
}

pub spec fn is_true_step(step: ClockStep, watch: Watch, day: Date) -> Bool {
  opaque

  clock = watch.clock
  was_running = watch.morning(day) is not none
  is_running = watch.noon(day) is not none
  was_paused = any pause in clock.pauses { watch.was_open(pause, day) }
  match step {
    :ran_out => watch.runs_out(day)
    :paused(event, state) => was_running
      and not was_paused
      and watch.has(event, day)
      and (any pause in clock.pauses { pause.begins == event and watch.is_open(pause, day) })
      and watch.shows(state, watch.morning(day), day)
    :resumed(event, state) => was_running
      and not watch.is_paused(day)
      and watch.has(event, day)
      and (any pause in clock.pauses { pause.ends == event and watch.was_open(pause, day) })
      and watch.shows(state, watch.morning(day), day)
    :stopped(event) =>
      was_running and not is_running and clock.stops.has(event) and watch.has(event, day)
    :started(event, state) => clock.starts.has(event)
      and watch.has(event, day)
      and if watch.is_cut_short(day) {
        watch.shows(state, watch.evening(day), day)
      } else {
        not was_running and is_running and watch.shows(state, watch.noon(day), day)
      }
    :already_running(event) => was_running
      and is_running
      and not watch.is_cut_short(day)
      and clock.starts.has(event)
      and not clock.restarts.has(event)
      and watch.has(event, day)
    :blocked_by_stop(event) => not is_running
      and watch.has_any(clock.stops, day)
      and clock.starts.has(event)
      and watch.has(event, day)
    :restarted(event, state) => was_running
      and is_running
      and clock.restarts.has(event)
      and watch.has(event, day)
      and watch.shows(state, watch.noon(day), day)
    :revoked(event, state) => watch.noon(day)?.is_extended == true
      and clock.revocations.has(event)
      and watch.has(event, day)
      and watch.shows(state, watch.afternoon(0, day), day)
    :nothing_to_revoke(event) => watch.noon(day)?.is_extended != true
      and clock.revocations.has(event)
      and watch.has(event, day)
    :extended(extension, state) => any at in 0..clock.extensions.size {
      is_asked_for(watch, extension, at, day, false)
        and watch.shows(state, watch.afternoon(at + 1, day), day)
    }
    :over_limit(extension) => any at in 0..clock.extensions.size {
      is_asked_for(watch, extension, at, day, true)
    }
    :nothing_to_extend(extension) =>
      not is_running and clock.extensions.has(extension) and watch.has(extension.event, day)
  }
}

// Whether it's the extension at this position, and its event finds the clock running on this day,
// with its uses spent or not as `spent` says.
spec fn is_asked_for(watch: Watch, extension: Extension, at: Int, day: Date, spent: Bool) -> Bool {
  watch.clock.extensions.get(at) == extension
    and watch.has(extension.event, day)
    and watch.afternoon(at, day) is some(run)
    and run.uses.get(at) is some(used)
    and is_used_up(extension, used) == spent
}

spec fn is_named(case: Case, at: Int, name: Str) -> Bool {
  0 <= at < case.schedule.editions.size and case.schedule.editions[at].name == name
}

spec fn takes_effect(case: Case, at: Int, name: Str, day: Date) -> Bool {
  is_named(case, at, name) and case.schedule.editions[at].effective == day
}

// Whether this is a sunset of the edition that falls on this day, with this waiver or none.
spec fn is_due(case: Case, at: Int, clause: Sunset, day: Date, waiver: Event?) -> Bool {
  editions = case.schedule.editions
  0 <= at < editions.size - 1
    and editions[at].transition.sunsets.has(clause)
    and falls_on(clause, editions[at + 1].effective, case.events, day)
    and is_waiver_of(waiver, clause, editions[at + 1].effective, case.events)
}

// Whether this sunset, with this countdown, ends the edition that the case held overnight.
pub spec fn is_ended_by(case: Case, clause: Sunset, countdown: Countdown?, day: Date) -> Bool {
  held = case.overnight(day).edition
  is_due(case, held, clause, day, none)
    and counts_from(countdown, clause, case.schedule.editions[held + 1].effective, case.events)
}

pub spec fn opts_in_by(case: Case, event: Str, at: Int, day: Date) -> Bool {
  opaque

  0 <= at < case.schedule.editions.size
    and any each in case.schedule.editions[at].transition.opt_ins {
      each.event == event and case.counts(event, each.window, at, day)
    }
}

pub spec fn has_opted_in_by(case: Case, event: Str, at: Int, day: Date) -> Bool {
  any chosen: Date { chosen <= day and opts_in_by(case, event, at, chosen) }
}

// Whether the case broke the clause on the day `lost`, and hadn't cured that before this day.
pub spec fn was_uncured(case: Case, clause: Forfeiture, lost: Date, day: Date) -> Bool {
  case.breaks(clause, lost)
    and not (day_before(day) is some(yesterday)
      and is_cured_by(yesterday, clause, lost, case.events))
}

// Whether `loss` broke the clause, and the event cures that on this day.
pub spec fn is_cure(case: Case, event: Str, loss: Event, clause: Forfeiture, day: Date) -> Bool {
  case.has(event, day)
    and clause.event == loss.name
    and was_uncured(case, clause, loss.date, day)
    and cures(clause, loss.date, Event { name: event, date: day })
}

spec fn is_oldest_standing(case: Case, loss: Event, day: Date) -> Bool {
  (any clause: Forfeiture {
    clause.event == loss.name and case.stands(clause, loss.date, day)
  })
    and every clause: Forfeiture {
      every lost: Date {
        if case.stands(clause, lost, day) { loss.date <= lost }
      }
    }
}

// Whether the edition names the event as an opt-in or a forfeiture, but it counts as neither.
spec fn misses_its_windows(case: Case, event: Str, at: Int, day: Date) -> Bool {
  clauses = case.schedule.editions.get(at)?.transition else return false
  (clauses.opt_ins.any(each => each.event == event)
      or clauses.forfeitures.any(each => each.event == event))
    and (every each in clauses.opt_ins {
      each.event != event or not case.counts(event, each.window, at, day)
    })
    and every each in clauses.forfeitures {
      each.event != event or not case.counts(event, each.window, at, day)
    }
}

// Whether the edition's sunsets name the event, but it's outside the window of each that does.
spec fn misses_its_sunsets(case: Case, event: Str, at: Int, day: Date) -> Bool {
  editions = case.schedule.editions
  clauses = editions.get(at)?.transition else return false
  is_unheeded(clauses.sunsets, editions.get(at + 1)?.effective, event, day)
}
