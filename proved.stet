// Laws about the package's calls. This file is only here for its proofs.
import time { Date, epoch_day }
import ./definition { Case, held_since_replacement, holds_what_governs, is_still_held }
import ./editions {
  CaseClock, ClockState, Countdown, Event, Forfeiture, Rulebook, Sunset, Timeline, Window,
}
import ./ruling { is_exact_ruling }
import ./terms/dates { first_date, is_replaced, is_zero, span_end }
import ./terms/forfeitures { is_cured_by }
import ./terms/sunsets { deadline, falls_on, is_waived, sunsets_on }
import ./timeline { agrees_with_timeline, is_exact, reads_as_defined }
import ./truth { is_ended_by }
import ./watch {
  Run, Watch, date_with, extensions_only_add, has_come, has_its_span_left, has_time_left,
  is_used_up, lasts_through_days, lasts_through_extensions, lasts_until, never_before_unextended,
  over_quiet_days, same_running_out, unextended,
}

// No day is in two periods, so at most one edition governs it.
pub proof fn one_edition_a_day(timeline: Timeline, day: Date) {
  claim every i in 0..timeline.periods.size {
    every j in 0..i {
      not (timeline.periods[i].includes(day) and timeline.periods[j].includes(day))
    }
  }
}

// Adding events anywhere in a history leaves the rulings for earlier days exactly as they were.
pub proof fn later_events_change_nothing(
  rulebook: Rulebook,
  front: [Event],
  added: [Event],
  back: [Event],
  longer: [Event],
  shorter: [Event],
  day: Date,
) {
  require longer == front + added + back, shorter == front + back
  require every event in added { day < event.date }

  claim rulebook.decide(longer, day) == rulebook.decide(shorter, day)

  prove longer.filter(event => event.date <= day) == shorter.filter(event => event.date <= day)
}

// A timeline's answer for a day depends only on which events had happened by then. So later events,
// repeats and the order of the list make no difference to it.
pub proof fn timelines_ignore_later_events(
  rulebook: Rulebook,
  a: [Event],
  b: [Event],
  at: Size,
  day: Date,
) {
  require at < rulebook.size()
  require every event in a { day < event.date or b.has(event) }
  require every event in b { day < event.date or a.has(event) }

  claim rulebook.timelines(a)[at].on(day) == rulebook.timelines(b)[at].on(day)

  (first, second) = (rulebook.timelines(a)[at], rulebook.timelines(b)[at])
  prove every case: Case {
    if case.is_for(rulebook.schedule(at), Set.of(a)) and is_exact(first, case) {
      first.on(day) == second.on(day)
    }
  } by {
    agrees_with_timeline(case, second, Set.of(b), day)
  }
}

// A ruling and a timeline give the same answer, though only the timeline sees the later events.
pub proof fn rulings_agree_with_timelines(
  rulebook: Rulebook,
  events: [Event],
  at: Size,
  day: Date,
) {
  require at < rulebook.size()

  claim rulebook.decide(events, day)[at].governing == rulebook.timelines(events)[at].on(day)

  (ruling, timeline) = (rulebook.decide(events, day)[at], rulebook.timelines(events)[at])
  so_far = Set.of(events.filter(event => event.date <= day))
  prove every case: Case {
    if case.is_for(rulebook.schedule(at), so_far) and is_exact_ruling(ruling, case, day) {
      ruling.governing == timeline.on(day)
    }
  } by {
    agrees_with_timeline(case, timeline, Set.of(events), day)
  }
}

// The next laws are about `Case.governing`, which is what rulings and timelines are proved to give.
// `at` is an edition's position, in order of date.

// On its first day, a case has the edition that was in force at its earliest trigger, or the first
// edition if the trigger is older.
pub proof fn trigger_selects_the_edition(case: Case, triggered: Date, at: Size) {
  spec editions = case.schedule.editions

  require first_date(case.events, case.schedule.trigger) == triggered, at < editions.size
  require at == 0 or editions[at].effective <= triggered
  require not is_replaced(editions, at, triggered)

  claim case.governing(max(triggered, editions[at].effective))?.edition == editions[at].name

  start = max(triggered, editions[at].effective)
  prove case.has_started(start) and case.in_force(start) == at
}

// A case keeps its edition unless a sunset, an opt-in or a forfeiture in that edition's clause says
// otherwise.
pub proof fn edition_is_kept(case: Case, at: Size, earlier: Date, day: Date) {
  spec editions = case.schedule.editions

  require case.is_entitled_to(at, earlier), earlier < day
  require every other: Date {
    if other <= day and case.has_started(other) { not case.opts_in(at, other) }
  }

  require every other: Date {
    if earlier < other <= day {
      not sunsets_on(editions, at, case.events, other)
        and every clause in editions[at].transition.forfeitures {
          not case.counts(clause.event, clause.window, at, other)
        }
    }
  }

  claim case.is_entitled_to(at, day)

  holds_what_governs(case, at, earlier)
  is_still_held(case, at, earlier, day)
  prove every clause: Forfeiture {
    every lost: Date { not case.stands(clause, lost, day) }
  } by {
    if earlier < lost { is_still_held(case, at, earlier, lost) }
  }
}

// Where each sunset needs an event within a window that opens at the replacement, nothing that
// happened before then can make one fall. So an old notice never ends the next edition.
pub proof fn old_notice_ends_nothing(case: Case, at: Size, earlier: Date, day: Date) {
  spec editions = case.schedule.editions

  require case.is_entitled_to(at, earlier), earlier < day
  require editions[at].transition.opt_ins.is_empty(), editions[at].transition.forfeitures.is_empty()
  require every sunset in editions[at].transition.sunsets {
    sunset.deadline is :after(notice, _)
      and sunset.window is some(window)
      and window.from is none
      and every event in case.events {
        event.name != notice or day < event.date or not is_replaced(editions, at, event.date)
      }
  }

  claim case.is_entitled_to(at, day)

  edition_is_kept(case, at, earlier, day)
}

// No case has an edition on or after the day of a sunset that it didn't waive, or of an opt-in that
// came after the edition's replacement.
pub proof fn sunset_or_opt_in_is_final(case: Case, at: Size, moved: Date, day: Date) {
  spec editions = case.schedule.editions

  require moved <= day
  require sunsets_on(editions, at, case.events, moved)
    or (is_replaced(editions, at, moved) and case.opts_in(at, moved))

  claim case.governing(day)?.edition != editions[at].name

  if case.is_entitled_to(at, day) { held_since_replacement(case, moved, day) }
}

// A case that breaks a clause of its edition is forfeited until that very forfeiture is cured. No
// later sunset, opt-in, new edition or other cure ends that.
pub proof fn forfeiture_lasts_until_its_own_cure(
  case: Case,
  at: Size,
  clause: Forfeiture,
  earlier: Date,
  lost: Date,
  day: Date,
) {
  spec editions = case.schedule.editions

  // The case had the edition, and nothing moved it before the day `lost`.
  require case.is_entitled_to(at, earlier), earlier < lost <= day
  require every other: Date {
    if other < lost and case.has_started(other) { not case.opts_in(at, other) }
  }

  require every other: Date {
    if earlier < other <= lost { not sunsets_on(editions, at, case.events, other) }
  }

  require editions[at].transition.forfeitures.has(clause)
  require case.counts(clause.event, clause.window, at, lost)
  require not is_cured_by(day, clause, lost, case.events)

  claim case.governing(day)?.status == :forfeited

  is_still_held(case, at, earlier, lost)
  prove case.stands(clause, lost, day)
}

// The same goes for a forfeiture on the case's first day, under the edition that's then in force.
pub proof fn first_day_forfeiture_lasts(case: Case, clause: Forfeiture, lost: Date, day: Date) {
  spec at = case.in_force(lost)

  require case.has_started(lost), lost <= day
  require every earlier: Date { lost <= earlier or not case.has_started(earlier) }
  require case.schedule.editions[at].transition.forfeitures.has(clause)
  require case.counts(clause.event, clause.window, at, lost)
  require not is_cured_by(day, clause, lost, case.events)

  claim case.governing(day)?.status == :forfeited

  prove case.stands(clause, lost, day)
}

// A case is called forfeited only while a forfeiting event is uncured.
pub proof fn forfeited_only_while_uncured(case: Case, day: Date) {
  require case.governing(day)?.status == :forfeited

  claim any edition in case.schedule.editions {
    any clause in edition.transition.forfeitures {
      any loss in case.events {
        loss.name == clause.event
          and loss.date <= day
          and not is_cured_by(day, clause, loss.date, case.events)
      }
    }
  }

  // It came within a window of the case's own edition, so one that never counted can't be to blame.
  claim any lost: Date {
    lost <= day and case.has_started(lost) and any clause: Forfeiture {
      held = case.morning(lost).edition
      case.schedule.editions[held].transition.forfeitures.has(clause)
        and case.counts(clause.event, clause.window, held, lost)
        and not is_cured_by(day, clause, lost, case.events)
    }
  }
}

// The next are about one sunset, of an edition that's replaced on the day `replaced`.

// This is written apart from the definition's own test, so that it checks that.
spec fn is_outside(window: Window?, replaced: Date, day: Date) -> Bool {
  window is some(limits)
    and (day < (limits.from else replaced) or (limits.through is some(last) and last < day))
}

// Adding or removing events outside a sunset's window never starts it, moves it or waives it.
pub proof fn events_outside_a_window_change_nothing(
  sunset: Sunset,
  replaced: Date,
  a: Set<Event>,
  b: Set<Event>,
  day: Date,
) {
  require every event in a {
    b.has(event) or is_outside(sunset.window, replaced, event.date)
  }

  require every event in b {
    a.has(event) or is_outside(sunset.window, replaced, event.date)
  }

  claim falls_on(sunset, replaced, a, day) == falls_on(sunset, replaced, b, day)
  claim is_waived(sunset, replaced, a) == is_waived(sunset, replaced, b)
}

// Every other event counts, which with no window is the whole history. The first starts the sunset,
// and any before the deadline waives it.
pub proof fn other_events_count(sunset: Sunset, replaced: Date, events: Set<Event>, event: Event) {
  require events.has(event), not is_outside(sunset.window, replaced, event.date)

  spec is_first = every other in events {
    other.name != event.name
      or event.date <= other.date
      or is_outside(sunset.window, replaced, other.date)
  }

  claim if sunset.deadline is :after(name, span) and name == event.name and is_first {
    deadline(sunset, replaced, events) == span_end(span, event.date)
  }

  claim if sunset.unless == event.name
      and deadline(sunset, replaced, events) is some(due)
      and event.date < due {
    is_waived(sunset, replaced, events)
  }
}

// The countdown in a reason or a ruling adds up. It's from an event that happened within any
// window, and ends on the sunset's day, unless the sunset had to wait for the replacement.
pub proof fn countdown_adds_up(case: Case, sunset: Sunset, countdown: Countdown, day: Date) {
  require is_ended_by(case, sunset, countdown, day)

  spec replaced = case.schedule.editions[case.overnight(day).edition + 1].effective

  claim case.events.has(countdown.from)
    and not is_outside(sunset.window, replaced, countdown.from.date)
  claim span_end(countdown.span, countdown.from.date) is some(end) and max(end, replaced) == day
}

// The rest are about clocks. `Watch.runs_out` is what rulings and timelines are proved to go by.

// A clock runs out only after a start or a restart. Since the last of those, it has had as many
// days that weren't paused as its span then had.
pub proof fn clock_gives_its_whole_span(watch: Watch, day: Date) {
  require watch.runs_out(day)

  claim any wound: Date {
    watch.was_last_wound(wound, day)
      and span_end(watch.clock.span, wound) is some(end)
      and epoch_day(end) - epoch_day(wound) <= watch.unpaused_days(wound, day)
  }

  // A revocation ends no run on the day that the run starts or restarts.
  claim is_zero(watch.clock.span) or not (watch.is_cut_short(day) and watch.is_wound_by_noon(day))

  has_its_span_left(watch, day)
  never_before_unextended(watch, day)
  revoked = watch.after_revocation(watch.noon(day), day)
  extensions_only_add(watch, revoked, watch.clock.extensions.size, day)
}

// It doesn't give more, either. With no pause and nothing further, a run ends when its span does.
pub proof fn clock_runs_out_when_left_alone(watch: Watch, started: Date, end: Date) {
  spec clock = watch.clock
  spec is_unextended = every each in clock.extensions { not watch.has(each.event, started) }

  // If a revocation ended the last run that day, the day's extensions were that run's.
  require (watch.morning(started) is none and is_unextended) or watch.is_cut_short(started)
  require watch.has_any(clock.starts, started)
  require not watch.has_any(clock.stops, started), not watch.is_paused(started)
  require span_end(clock.span, started) == end, started < end
  require every event in watch.events { event.date <= started or end <= event.date }

  claim watch.runs_out(end)

  if is_unextended {
    unextended(watch, watch.noon(started), clock.extensions.size, started)
  }

  over_quiet_days(watch, started, end)
}

// After a day with a start and no stop, there's a run with time left, whatever else happened.
pub proof fn start_leaves_the_clock_running(watch: Watch, day: Date) {
  require not is_zero(watch.clock.span)
  require watch.has_any(watch.clock.starts, day), not watch.has_any(watch.clock.stops, day)

  claim watch.evening(day) is not none and not has_come(watch.evening(day), day)

  revoked = watch.after_revocation(watch.noon(day), day)
  extensions_only_add(watch, revoked, watch.clock.extensions.size, day)
}

// A revocation never moves a run's date later, or past the calendar. `noon` is the run just before
// it, and `afternoon(0, …)` just after.
pub proof fn revocation_never_adds_time(watch: Watch, day: Date, before: Int) {
  require watch.noon(day)?.due == before

  claim watch.afternoon(0, day)?.due is some(after) and after <= before

  never_before_unextended(watch, day)
}

// An extension that moves a run's date to `end` keeps it running until then, unless it's stopped,
// or revoked on a later day. So no revocation on the extension's own day or before takes it back.
pub proof fn extension_outlasts_earlier_revocations(
  watch: Watch,
  at: Size,
  granted: Date,
  end: Date,
  day: Date,
) {
  spec clock = watch.clock

  require clock.extensions.get(at) is some(extension)
    and watch.has(extension.event, granted)
    and watch.afternoon(at, granted) is some(run)
    and run.uses.get(at) is some(used)
    and not is_used_up(extension, used)
    and date_with(run.due) is some(date)
    and span_end(extension.span, date) == end

  require granted <= day < end
  require every event in watch.events {
    if granted < event.date <= day {
      not clock.stops.has(event.name) and not clock.revocations.has(event.name)
    }
  }

  claim lasts_until(watch.evening(day), end)
  claim not watch.is_cut_short(day) and (day == granted or not watch.runs_out(day))

  lasts_through_extensions(watch, at + 1, clock.extensions.size, granted, end)
  lasts_through_days(watch, granted, day, end)
}

// Reasons and rulings describe a run by `shows`. Any date in that is the run's own, and it's called
// due only if it's still to come. A ruling, which shows the evening's run, has no other kind.
pub proof fn dates_shown_are_real(watch: Watch, state: ClockState, run: Run?, day: Date) {
  require watch.shows(state, run, day)

  claim if state is :due(date) { run?.due == epoch_day(date) and day < date }
  claim if state is :already_come(date) { run?.due == epoch_day(date) and date <= day }
  claim if run == watch.evening(day) and not is_zero(watch.clock.span) {
    state is not :already_come(_)
  } by {
    has_time_left(watch, day)
  }
}

// Recording events that have the names of a provision's clocks changes when none of them runs out.
pub proof fn recorded_names_move_no_clock(a: Case, b: Case, clock: CaseClock, day: Date) {
  require a.schedule.clocks.has(clock)
  require every event: Event {
    a.recorded.has(event) == b.recorded.has(event)
      or any each in a.schedule.clocks { each.name == event.name }
  }

  claim a.watch(clock).runs_out(day) == b.watch(clock).runs_out(day)

  same_running_out(a.watch(clock), b.watch(clock), day)
}

// A case that forfeits by a clock's running out is forfeited until one of that clause's
// reinstatements comes in time. No new run, restart, extension, pause or stop ends that by itself.
pub proof fn clock_forfeiture_lasts(
  case: Case,
  clock: CaseClock,
  clause: Forfeiture,
  lost: Date,
  day: Date,
) {
  spec held = case.morning(lost).edition

  require case.counts_its_clocks(), case.schedule.clocks.has(clock), clause.event == clock.name
  require case.watch(clock).runs_out(lost), case.has_started(lost), lost <= day
  require case.schedule.editions[held].transition.forfeitures.has(clause)
  require if clause.window.from is some(first) {
    first <= lost
  } else {
    is_replaced(case.schedule.editions, held, lost)
  }

  require not (clause.window.through is some(last) and last < lost)
  require not is_cured_by(day, clause, lost, case.events)

  claim case.governing(day)?.status == :forfeited

  prove case.events.has(Event { name: clock.name, date: lost })
  prove case.stands(clause, lost, day)
}

// With no clocks, only the recorded events count.
pub proof fn no_clocks_add_no_events(case: Case) {
  require case.counts_its_clocks(), case.schedule.clocks.is_empty()

  claim every event: Event { case.events.has(event) == case.recorded.has(event) }
}
