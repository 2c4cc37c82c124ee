// Lemmas that carry what's proved of the definition over to a timeline.
part of timeline

proof fn exact_is_sound(timeline: Timeline, case: Case) {
  require is_exact(timeline, case)

  claim is_sound(timeline, case.schedule, case.events)

  periods = timeline.periods
  editions = case.schedule.editions
  prove every period in periods {
    every day: Date {
      if period.includes(day) { is_allowed(period.governing, editions, case.events, day) }
    }
  } by {
    answer_is_allowed(case, period.governing, day)
  }

  prove every i in 1..periods.size {
    if periods[i - 1].governing.status is :forfeited
        and periods[i].governing.status is not :forfeited {
      is_reinstated_on(editions, case.events, periods[i].from)
    }
  } by {
    day = periods[i].from
    if day_before(day) is some(yesterday) {
      prove periods[i - 1].includes(yesterday)
      prove case.governing(day) == periods[i].governing
      forfeiture_ends_by_reinstatement(case, yesterday, day)
    }
  }
}

pub proof fn reads_as_defined(timeline: Timeline, case: Case, day: Date) {
  require is_exact(timeline, case)

  claim timeline.on(day) == case.governing(day)
}

pub proof fn period_lasts_as_defined(timeline: Timeline, case: Case, period: Period, day: Date) {
  require is_exact(timeline, case), timeline.periods.has(period), period.includes(day)

  claim case.lasts_until(day, period.until)
}
