// Shows that the definition's answer for a day depends on no later event.
part of definition

// Whether two cases differ only in events after this day.
pub spec fn Case.agrees_with(self, other: Case, day: Date) -> Bool {
  identical(@schedule, other.schedule) and agree_through(@events, other.events, day)
}

// No later event changes when a clock ran out.
pub proof fn same_events(a: Case, b: Case, day: Date) {
  require a.counts_its_clocks(), b.counts_its_clocks(), identical(a.schedule, b.schedule)
  require agree_through(a.recorded, b.recorded, day)

  claim a.agrees_with(b, day)

  prove every clock in a.schedule.clocks {
    every date: Date {
      day < date or a.watch(clock).runs_out(date) == b.watch(clock).runs_out(date)
    }
  } by {
    if date <= day { same_running_out(a.watch(clock), b.watch(clock), date) }
  }
}

pub proof fn same_answer(a: Case, b: Case, day: Date) {
  require a.agrees_with(b, day)

  claim a.governing(day) == b.governing(day)

  same_day(a, b, day)
  same_hold(a, b, day)

  // A forfeiture that stands in either case stands in the other.
  forfeited_in_both(a, b, day)
  forfeited_in_both(b, a, day)
}

proof fn forfeited_in_both(a: Case, b: Case, day: Date) {
  require a.agrees_with(b, day)

  claim if a.is_forfeited(day) { b.is_forfeited(day) }

  prove every clause: Forfeiture {
    every lost: Date {
      if a.stands(clause, lost, day) { b.stands(clause, lost, day) }
    }
  } by {
    same_day(a, b, lost)
    same_hold(a, b, lost)
  }
}

proof fn same_hold(a: Case, b: Case, day: Date) {
  require a.agrees_with(b, day)
  decreases epoch_day(day) - epoch_day(first_day)

  claim a.morning(day) == b.morning(day) and a.evening(day) == b.evening(day)

  same_day(a, b, day)
  if day_before(day) is some(yesterday) { same_hold(a, b, yesterday) }

  // The same evening leaves both cases holding the same edition overnight.
  prove a.overnight(day) == b.overnight(day)

  // A sunset that falls in either case falls in the other.
  sunsets_in_both(a, b, a.overnight(day).edition, day)
  sunsets_in_both(b, a, a.overnight(day).edition, day)
  prove a.opts_in(a.morning(day).edition, day) == b.opts_in(a.morning(day).edition, day)
}

proof fn same_day(a: Case, b: Case, day: Date) {
  require a.agrees_with(b, day)

  claim a.has_started(day) == b.has_started(day) and a.in_force(day) == b.in_force(day)
}

// A sunset looks at the whole history, but its deadline comes after each event that decides it.
proof fn sunsets_in_both(a: Case, b: Case, at: Int, day: Date) {
  require a.agrees_with(b, day)

  claim if sunsets_on(a.schedule.editions, at, a.events, day) {
    sunsets_on(b.schedule.editions, at, b.events, day)
  }

  editions = a.schedule.editions
  if 0 <= at < editions.size - 1 {
    replaced = editions[at + 1].effective
    prove every sunset in editions[at].transition.sunsets {
      if falls_on(sunset, replaced, a.events, day) {
        deadline(sunset, replaced, a.events) == deadline(sunset, replaced, b.events)
      }
    }
  }
}
