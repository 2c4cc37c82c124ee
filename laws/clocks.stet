// Laws about clocks. `Watch.runs_out` is what rulings and timelines are proved to go by.
import time { Date, epoch_day }
import ../definition { Case }
import ../history { Event }
import ../reason { ClockState }
import ../rules { CaseClock, Forfeiture }
import ../terms/dates { is_replaced, is_zero, span_end }
import ../terms/forfeitures { is_cured_by }
import ../watch {
  Run, Watch, date_with, extensions_only_add, has_come, has_time_left, is_used_up,
  lasts_through_days, lasts_through_extensions, lasts_until, never_before_unextended,
  over_quiet_days, same_running_out, unextended,
}

// With no pause and nothing further, a run ends when its span does, and no later.
pub proof fn clock_runs_out_when_left_alone(watch: Watch, started: Date, end: Date) {
  spec clock = watch.clock
  spec is_unextended = every each in clock.extensions { not watch.has(each.event, started) }

  // If a revocation ended the last run that day, the day's extensions were that run's.
  require (watch.morning(started) is none and is_unextended) or watch.is_cut_short(started)
  require watch.has_any(clock.starts, started)
  require not watch.has_any(clock.stops, started), not watch.is_paused(started)
  require span_end(clock.span, started) == end, started < end
  require every event in watch.events { event.date <= started or end <= event.date }

  claim watch.runs_out(end)

  if is_unextended {
    unextended(watch, watch.noon(started), clock.extensions.size, started)
  }

  over_quiet_days(watch, started, end)
}

// After a day with a start and no stop, there's a run with time left, whatever else happened.
pub proof fn start_leaves_the_clock_running(watch: Watch, day: Date) {
  require not is_zero(watch.clock.span)
  require watch.has_any(watch.clock.starts, day), not watch.has_any(watch.clock.stops, day)

  claim watch.evening(day) is not none and not has_come(watch.evening(day), day)

  revoked = watch.after_revocation(watch.noon(day), day)
  extensions_only_add(watch, revoked, watch.clock.extensions.size, day)
}

// A revocation never moves a run's date later, or past the calendar. `noon` is the run just before
// it, and `afternoon(0, …)` just after.
pub proof fn revocation_never_adds_time(watch: Watch, day: Date, before: Int) {
  require watch.noon(day)?.due == before

  claim watch.afternoon(0, day)?.due is some(after) and after <= before

  never_before_unextended(watch, day)
}

// An extension that moves a run's date to `end` keeps it running until then, unless it's stopped,
// or revoked on a later day. So no revocation on the extension's own day or before takes it back.
pub proof fn extension_outlasts_earlier_revocations(
  watch: Watch,
  at: Size,
  granted: Date,
  end: Date,
  day: Date,
) {
  spec clock = watch.clock

  require clock.extensions.get(at) is some(extension)
    and watch.has(extension.event, granted)
    and watch.afternoon(at, granted) is some(run)
    and run.uses.get(at) is some(used)
    and not is_used_up(extension, used)
    and date_with(run.due) is some(date)
    and span_end(extension.span, date) == end

  require granted <= day < end
  require every event in watch.events {
    if granted < event.date <= day {
      not clock.stops.has(event.name) and not clock.revocations.has(event.name)
    }
  }

  claim lasts_until(watch.evening(day), end)
  claim not watch.is_cut_short(day) and (day == granted or not watch.runs_out(day))

  lasts_through_extensions(watch, at + 1, clock.extensions.size, granted, end)
  lasts_through_days(watch, granted, day, end)
}

// Reasons and rulings describe a run by `shows`. Any date in that is the run's own, and it's called
// due only if it's still to come. A ruling, which shows the evening's run, has no other kind.
pub proof fn dates_shown_are_real(watch: Watch, state: ClockState, run: Run?, day: Date) {
  require watch.shows(state, run, day)

  claim if state is :due(date) { run?.due == epoch_day(date) and day < date }
  claim if state is :already_come(date) { run?.due == epoch_day(date) and date <= day }
  claim if run == watch.evening(day) and not is_zero(watch.clock.span) {
    state is not :already_come(_)
  } by {
    has_time_left(watch, day)
  }
}

// Recording events that have the names of a provision's clocks changes when none of them runs out.
pub proof fn recorded_names_move_no_clock(a: Case, b: Case, clock: CaseClock, day: Date) {
  require a.schedule.clocks.has(clock)
  require every event: Event {
    a.recorded.has(event) == b.recorded.has(event)
      or any each in a.schedule.clocks { each.name == event.name }
  }

  claim a.watch(clock).runs_out(day) == b.watch(clock).runs_out(day)

  same_running_out(a.watch(clock), b.watch(clock), day)
}

// A case that forfeits by a clock's running out is forfeited until one of that clause's
// reinstatements comes in time. No new run, restart, extension, pause or stop ends that by itself.
pub proof fn clock_forfeiture_lasts(
  case: Case,
  clock: CaseClock,
  clause: Forfeiture,
  lost: Date,
  day: Date,
) {
  spec held = case.morning(lost).edition

  require case.counts_its_clocks(), case.schedule.clocks.has(clock), clause.event == clock.name
  require case.watch(clock).runs_out(lost), case.has_started(lost), lost <= day
  require case.schedule.editions[held].transition.forfeitures.has(clause)
  require if clause.window.from is some(first) {
    first <= lost
  } else {
    is_replaced(case.schedule.editions, held, lost)
  }

  require not (clause.window.through is some(last) and last < lost)
  require not is_cured_by(day, clause, lost, case.events)

  claim case.governing(day)?.status == :forfeited

  prove case.events.has(Event { name: clock.name, date: lost })
  prove case.stands(clause, lost, day)
}

// With no clocks, only the recorded events count.
pub proof fn no_clocks_add_no_events(case: Case) {
  require case.counts_its_clocks(), case.schedule.clocks.is_empty()

  claim every event: Event { case.events.has(event) == case.recorded.has(event) }
}
