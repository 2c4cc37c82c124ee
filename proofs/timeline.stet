// Lemmas that carry what's proved of the definition over to a timeline.
part of timeline

proof fn exact_is_sound(timeline: Timeline, case: Case) {
  require is_exact(timeline, case)

  claim is_sound(timeline, case.schedule, case.events)

  periods = timeline.periods
  editions = case.schedule.editions
  prove every period in periods {
    every day: Date {
      if period.includes(day) { is_allowed(period.governing, editions, case.events, day) }
    }
  } by {
    answer_is_allowed(case, period.governing, day)
  }

  prove every i in 1..periods.size {
    if periods[i - 1].governing.status is :forfeited
        and periods[i].governing.status is not :forfeited {
      is_reinstated_on(editions, case.events, periods[i].from)
    }
  } by {
    day = periods[i].from
    if day_before(day) is some(yesterday) {
      prove periods[i - 1].includes(yesterday)
      prove case.governing(day) == periods[i].governing
      forfeiture_ends_by_reinstatement(case, yesterday, day)
    }
  }
}

pub proof fn reads_as_defined(timeline: Timeline, case: Case, day: Date) {
  require is_exact(timeline, case)

  claim timeline.on(day) == case.governing(day)
}

pub proof fn period_lasts_as_defined(timeline: Timeline, case: Case, period: Period, day: Date) {
  require is_exact(timeline, case), timeline.periods.has(period), period.includes(day)

  claim case.lasts_until(day, period.until)
}

// A timeline gives the answer of any case that has the same recorded events up to the day.
pub proof fn agrees_with_timeline(case: Case, timeline: Timeline, recorded: Set<Event>, day: Date) {
  require case.counts_its_clocks(), is_timeline_for(timeline, case.schedule, recorded)
  require agree_through(case.recorded, recorded, day)

  claim timeline.on(day) == case.governing(day)

  prove every other: Case {
    if other.is_for(case.schedule, recorded) and is_exact(timeline, other) {
      timeline.on(day) == case.governing(day)
    }
  } by {
    same_events(case, other, day)
    same_answer(case, other, day)
  }
}

proof fn clocks_are_counted(courses: [Course], case: Case) {
  spec clocks = case.schedule.clocks

  require courses.size == clocks.size
  require every i, clock in clocks { courses[i].is_exact(case.watch(clock), last_day) }
  require every event: Event {
    case.events.has(event)
      == (case.recorded.has(event) or any course in courses { course.run_outs.has(event) })
  }

  claim case.counts_its_clocks()
  claim every course in courses {
    every reason in course.reasons { is_true(reason.finding, case, reason.date) }
  }
}

proof fn stays_exact(before: Timeline, after: Timeline, case: Case) {
  require is_exact(before, case), case.counts_its_clocks()
  require after.provision == before.provision, after.periods == before.periods
  require every reason in before.reasons { after.reasons.has(reason) }
  require every reason in after.reasons { is_true(reason.finding, case, reason.date) }

  claim is_timeline_for(after, case.schedule, case.recorded)

  exact_is_sound(after, case)
}
