// Lays out one case's whole course under one provision. Every other answer is read from this.
part proofs/timeline

import time { Date }
import ./definition {
  Case, answer_is_allowed, forfeiture_ends_by_reinstatement, same_answer, same_events,
}
import ./history { Event, History }
import ./reason { Reason }
import ./rules { Edition }
import ./schedule { Schedule }
import ./standing { Governing, Standing, governs_as_defined, skips_quiet_days, starts_ready }
import ./sunset { dated_sunsets }
import ./terms/answers { has_started, is_allowed, is_quiet }
import ./terms/dates { agree_through, day_before }
import ./terms/forfeitures { is_reinstated_on }
import ./terms/sunsets { sunsets_on }
import ./timer { Course, follow }
import ./truth { is_true }

// A run of days with the same answer. `until` is the first day after it, or none if it has no end.
pub data Period { from: Date, until: Date?, governing: Governing }

pub fn Period.includes(self, day: Date) -> Bool { @from <= day and not @has_ended(day) }

fn Period.has_ended(self, day: Date) -> Bool { @until is some(end) and end <= day }

pub type Timeline {
  pub readonly provision: Text,
  // These begin once the trigger has happened and the first edition has taken effect.
  pub readonly periods: List<Period>,
  // Oldest first.
  pub readonly reasons: List<Reason>,
}
  claim is_unbroken(@periods)

// Whether the periods follow one another with no overlap or gap, and the last has no end.
spec fn is_unbroken(periods: [Period]) -> Bool {
  every i in 0..periods.size {
    periods[i].until == periods.get(i + 1)?.from
      and every j in 0..i { periods[j].from < periods[i].from }
  }
}

pub spec fn is_timeline_for(timeline: Timeline, schedule: Schedule, recorded: Set<Event>) -> Bool {
  any case: Case {
    case.is_for(schedule, recorded)
      and is_exact(timeline, case)
      and is_sound(timeline, schedule, case.events)
  }
}

// Whether its reasons are true, and it gives the definition's answer for every day, with a new
// period only where that changes.
pub spec fn is_exact(timeline: Timeline, case: Case) -> Bool {
  timeline.provision == case.schedule.name
    and has_no_repeats(timeline.periods)
    and (every reason in timeline.reasons { is_true(reason.finding, case, reason.date) })
    and (every day: Date {
      not case.meets_sunset(day) or tells_of_sunset(timeline.reasons, day)
    })
    and (every day: Date {
      case.has_started(day) == (timeline.periods.size > 0 and timeline.periods[0].from <= day)
    })
    and every period in timeline.periods {
      every day: Date {
        if period.includes(day) { case.governing(day) == period.governing }
      }
    }
}

// A ruling relies on this reason to say what's due.
pub spec fn tells_of_sunset(reasons: [Reason], day: Date) -> Bool {
  any reason in reasons { reason.date == day and reason.finding is :sunset(_, _, _, _) }
}

spec fn has_no_repeats(periods: [Period]) -> Bool {
  every i in 1..periods.size { periods[i - 1].governing != periods[i].governing }
}

// What's promised of a timeline in terms that don't rest on the definition, and so check it.
pub spec fn is_sound(timeline: Timeline, schedule: Schedule, events: Set<Event>) -> Bool {
  timeline.provision == schedule.name
    and forfeitures_last(timeline.periods, schedule.editions, events)
    and (every day: Date {
      has_started(schedule.trigger, schedule.editions, events, day)
        == (timeline.periods.size > 0 and timeline.periods[0].from <= day)
    })
    and every period in timeline.periods {
      every day: Date {
        if period.includes(day) { is_allowed(period.governing, schedule.editions, events, day) }
      }
    }
}

// Whether each run of forfeited days lasts until a reinstatement.
spec fn forfeitures_last(periods: [Period], editions: [Edition], events: Set<Event>) -> Bool {
  every i in 1..periods.size {
    if periods[i - 1].governing.status is :forfeited
        and periods[i].governing.status is not :forfeited {
      is_reinstated_on(editions, events, periods[i].from)
    }
  }
}

// Returns the period that this day is in, or none if it's before the first.
pub fn Timeline.period_on(self, day: Date) -> Period? {
  claim (result is not none) == (@periods.size > 0 and @periods[0].from <= day)
  claim if result is some(period) { @periods.has(period) and period.includes(day) }

  @periods.get(@periods.partition_point(period => period.from <= day) - 1)
}

// Returns what governs on this day, or none if it's before the first period.
pub fn Timeline.on(self, day: Date) -> Governing? { @period_on(day)?.governing }

pub Timeline is Shown {
  fn text(self) -> Text {
    var text = @provision, shown = 0
    if @periods.is_empty() { text.add(": no edition governs yet") }

    // Reasons that come before the first period go under it.
    for period in @periods {
      text.add("\n  from {period.from}: {period.governing}")
      end = shown + @reasons[shown..].partition_point(reason => not period.has_ended(reason.date))
      for reason in @reasons[shown..end] { text.add("\n    {reason}") }
      shown = end
    }

    // With no periods, there may still be clocks.
    for reason in @reasons[shown..] { text.add("\n  {reason}") }
    text
  }
}

const last_day = Date { year: 9999, month: 12, day: 31 }

// No clock depends on an edition or on another clock, so they're run first. The editions then go by
// a history in which each running out is one more event.
pub fn lay_out(schedule: Schedule, history: History) -> Timeline {
  proved require identical(history.recorded, history.events)

  claim is_timeline_for(result, schedule, history.events)

  if schedule.clocks.is_empty() { return lay_out_editions(schedule, history) }

  courses = schedule.clocks.map(clock => follow(clock, history, last_day))
  run_outs = courses.flat_map(course => course.run_outs)
  counted = history.with_run_outs(run_outs)
  spec case = Case { schedule, recorded: history.events, events: counted.events }
  proof clocks_are_counted(courses, case)
  var timeline = lay_out_editions(schedule, counted)
  spec before = timeline
  reasons = courses.flat_map(course => course.reasons) + timeline.reasons
  timeline.reasons = reasons.sorted_by(reason => reason.date)
  proof stays_exact(before, timeline, case)
  timeline
}

fn lay_out_editions(schedule: Schedule, history: History) -> Timeline {
  spec case = Case { schedule, recorded: history.recorded, events: history.events }

  claim is_exact(result, case)
  claim is_sound(result, schedule, history.events) by { exact_is_sound(result, case) }

  triggered = history.first(schedule.trigger)
    else return Timeline { provision: schedule.name, periods: [], reasons: [] }
  start = max(triggered, schedule.editions[0].effective)
  var standing = Standing.new(schedule, start) else panic("the first edition has taken effect")
  var reasons = opening_reasons(schedule.trigger, triggered, start, standing.governing().edition)
  var periods = List<Period>()
  days = days_to_visit(schedule, history, start)
  prove days.has(start)
  prove days[0] == start
  proof starts_ready(standing, history, start)
  for at, day in days {
    invariant is_unbroken(periods) and has_no_repeats(periods)
    invariant every period in periods { at > 0 and period.from <= days[at - 1] }
    invariant if at > 0 { periods.size > 0 and periods[0].from == start }
    invariant every reason in reasons { is_true(reason.finding, case, reason.date) }
    invariant every past: Date {
      if case.meets_sunset(past) and (at == days.size or past < days[at]) {
        tells_of_sunset(reasons, past)
      }
    }

    invariant identical(standing.schedule, schedule)

    // Though quiet days are skipped, each day begins where the definition has the case.
    invariant if at < days.size { standing.is_ready_for(days[at], history) }
    invariant every period in periods {
      every past: Date {
        if period.includes(past) and (at == days.size or past < days[at]) {
          case.governing(past) == period.governing
        }
      }
    }

    for finding in standing.advance(history, day) { reasons.push(Reason { date: day, finding }) }
    prove every quiet: Date {
      if day < quiet and (at + 1 == days.size or quiet < days[at + 1]) {
        is_quiet(schedule.editions, history.events, quiet)
      }
    }

    prove every quiet: Date {
      if day <= quiet and (at + 1 == days.size or quiet < days[at + 1]) {
        case.governing(quiet) == standing.governing()
      }
    } by {
      if day < quiet { skips_quiet_days(standing, history, day, quiet) }
      governs_as_defined(standing, history, quiet)
    }

    proof if at + 1 < days.size { skips_quiet_days(standing, history, day, days[at + 1]) }
    record(edit periods, day, standing.governing())
  }

  Timeline { provision: schedule.name, periods, reasons }
}

fn opening_reasons(trigger: Str, triggered: Date, start: Date, edition: Str) -> List<Reason> {
  if triggered == start {
    return [Reason { date: start, finding: :selected(trigger, edition) }]
  }

  [
    Reason { date: triggered, finding: :triggered_early(trigger) },
    Reason { date: start, finding: :first_edition(edition) },
  ]
}

// Returns the days from `start` on which anything can change, in order.
fn days_to_visit(schedule: Schedule, history: History, start: Date) -> List<Date> {
  claim every i in 0..result.size {
    start <= result[i] and every j in 0..i { result[j] < result[i] }
  }

  claim every event in history.events { event.date < start or result.has(event.date) }
  claim every edition in schedule.editions {
    edition.effective < start or result.has(edition.effective)
  }

  claim every at in 0..schedule.editions.size {
    every day: Date {
      if start <= day and sunsets_on(schedule.editions, at, history.events, day) { result.has(day) }
    }
  }

  var days = history.dates() + schedule.editions.map(edition => edition.effective)
  for at in 0..schedule.editions.size {
    invariant every done in 0..at {
      every day: Date {
        if sunsets_on(schedule.editions, done, history.events, day) { days.has(day) }
      }
    }

    days += sunset_dates(schedule, at, history)
  }

  in_order_from(start, days)
}

fn sunset_dates(schedule: Schedule, edition: Size, history: History) -> List<Date> {
  require edition < schedule.editions.size

  claim every day: Date {
    if sunsets_on(schedule.editions, edition, history.events, day) { result.has(day) }
  }

  dated_sunsets(schedule, edition, history).map(sunset => sunset.date)
}

// Returns those of the days that aren't before `start`, in order and once each.
fn in_order_from(start: Date, take days: List<Date>) -> List<Date> {
  claim every day in old days { day < start or result.has(day) }
  claim every i in 0..result.size {
    start <= result[i] and every j in 0..i { result[j] < result[i] }
  }

  days.retain(day => start <= day)
  days.sort()
  days.dedup()
  days
}

// Starts a new period on this day, unless the answer is the same as before.
fn record(edit periods: List<Period>, day: Date, take governing: Governing) {
  if edit periods.last() is some(last) {
    if last.governing == governing { return }
    last.until = day
  }

  periods.push(Period { from: day, until: none, governing })
}
