// Lemmas that carry what's proved of a timeline over to a ruling.
part of ruling

proof fn reads_ruling_for(
  timeline: Timeline,
  clocks: List<ClockReading>,
  schedule: Schedule,
  recorded: Set<Event>,
  day: Date,
) {
  require is_timeline_for(timeline, schedule, recorded)
  require are_exact_readings(clocks, schedule.clocks, recorded, day)

  claim is_ruling_for(read_from(timeline, clocks, day), schedule, recorded, day)

  ruling = read_from(timeline, clocks, day)
  prove every case: Case {
    if case.is_for(schedule, recorded)
        and is_exact(timeline, case)
        and is_sound(timeline, schedule, case.events) {
      is_exact_ruling(ruling, case, day) and is_sound_ruling(ruling, schedule, case.events, day)
    }
  } by {
    reads_exact_ruling(timeline, case, day, ruling)
  }
}

proof fn reads_exact_ruling(timeline: Timeline, case: Case, day: Date, ruling: Ruling) {
  require is_exact(timeline, case), ruling == read_from(timeline, ruling.clocks, day)
  require are_exact_readings(ruling.clocks, case.schedule.clocks, case.recorded, day)

  claim is_exact_ruling(ruling, case, day)

  reads_as_defined(timeline, case, day)
  if timeline.period_on(day) is some(period) {
    period_lasts_as_defined(timeline, case, period, day)
  }

  if due_after(timeline, day) is some(due) { finds_the_cause(timeline, case, day, due) }
}

proof fn finds_the_cause(timeline: Timeline, case: Case, day: Date, due: Due) {
  require is_exact(timeline, case), due_after(timeline, day) == due

  claim is_cause(due.cause, case, due.date)
  claim has_true_countdown(due, case)

  reads_as_defined(timeline, case, day)
  reads_as_defined(timeline, case, due.date)
  if timeline.period_on(day) is some(period) and day_before(due.date) is some(yesterday) {
    period_lasts_as_defined(timeline, case, period, day)
    prove case.governing(yesterday) == period.governing
    prove case.governing(due.date) != period.governing
    end_of_grandfathering(case, yesterday, due.date)
  }
}

proof fn end_of_grandfathering(case: Case, yesterday: Date, day: Date) {
  spec held = case.overnight(day).edition

  require day_before(day) == yesterday, case.governing(yesterday)?.status == :grandfathered
  require case.governing(day) != case.governing(yesterday)

  claim case.has_started(day) and not case.overnight(day).has_opted_in
  claim (case.governing(day)?.status == :forfeited) == case.is_forfeited(day)
  claim sunsets_on(case.schedule.editions, held, case.events, day)
    or case.is_forfeited(day)
    or case.opts_in(held, day)
}
