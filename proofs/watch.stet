// Lemmas about the definition of a clock.
part of watch

// Whether none of the clock's events falls on this day.
pub spec fn Watch.is_quiet(self, day: Date) -> Bool {
  opaque

  every event in @events { event.date != day or not is_listed_by(@clock, event.name) }
}

pub proof fn span_ends_later(span: Span, start: Date) {
  claim if span_end(span, start) is some(end) {
    epoch_day(start) <= epoch_day(end) and (is_zero(span) or epoch_day(start) < epoch_day(end))
  }
}

pub proof fn yesterday_is_one_less(day: Date) {
  claim if day_before(day) is some(yesterday) { epoch_day(yesterday) == epoch_day(day) - 1 }
}

pub proof fn unextended(watch: Watch, run: Run?, count: Int, day: Date) {
  require every each in watch.clock.extensions { not watch.has(each.event, day) }
  decreases max(count, 0)

  claim watch.after_extensions(run, count, day) == run

  if 0 < count { unextended(watch, run, count - 1, day) }
}

proof fn quiet_day(watch: Watch, day: Date) {
  require watch.is_quiet(day)

  claim watch.evening(day) == watch.morning(day)
  claim every pause in watch.clock.pauses {
    watch.is_open(pause, day) == watch.was_open(pause, day)
  }

  unextended(watch, watch.noon(day), watch.clock.extensions.size, day)
}

// Only a revocation can leave a run no time, and no run ends a day with none.
pub proof fn has_time_left(watch: Watch, day: Date) {
  spec count = watch.clock.extensions.size

  require not is_zero(watch.clock.span)

  claim has_come(watch.afternoon(count, day), day) == watch.is_cut_short(day)
  claim not has_come(watch.evening(day), day)

  extensions_only_add(watch, watch.noon(day), count, day)
}

pub proof fn next_night(watch: Watch, yesterday: Date, day: Date) {
  require day_before(day) == yesterday

  claim watch.overnight(day) == watch.after_delay(watch.evening(yesterday), yesterday)
}

// Until its first event, a clock isn't running and has no pause.
pub proof fn idle_at_first(watch: Watch, day: Date) {
  require every earlier: Date { day <= earlier or watch.is_quiet(earlier) }
  decreases epoch_day(day) - epoch_day(first_day)

  claim watch.overnight(day) is none
  claim every pause in watch.clock.pauses { not watch.was_open(pause, day) }

  if day_before(day) is some(yesterday) {
    idle_at_first(watch, yesterday)
    quiet_day(watch, yesterday)
  }
}

// Where quiet days take a clock, from the evening of `since` to the beginning of `day`.
pub proof fn over_quiet_days(watch: Watch, since: Date, day: Date) {
  spec run = watch.evening(since)

  require since < day, not has_come(run, since)
  require every between: Date { not (since < between < day) or watch.is_quiet(between) }
  decreases epoch_day(day) - epoch_day(since)

  claim every pause in watch.clock.pauses {
    watch.was_open(pause, day) == watch.is_open(pause, since)
  }

  claim watch.overnight(day)
    == if watch.is_paused(since) {
      delayed(run, epoch_day(day) - epoch_day(since))
    } else if run?.due is some(due) and due < epoch_day(day) {
      none
    } else {
      run
    }

  if day_before(day) is some(yesterday) and since < yesterday {
    over_quiet_days(watch, since, yesterday)
    quiet_day(watch, yesterday)
  }
}

// Whether two histories have the same of a clock's events before this day.
pub spec fn Watch.agrees_with(self, other: Watch, day: Date) -> Bool {
  @clock == other.clock and every event: Event {
    if event.date < day and is_listed_by(@clock, event.name) {
      @events.has(event) == other.events.has(event)
    }
  }
}

pub proof fn same_overnight(a: Watch, b: Watch, day: Date) {
  require a.agrees_with(b, day)
  decreases epoch_day(day) - epoch_day(first_day)

  claim a.overnight(day) == b.overnight(day)
  claim every pause in a.clock.pauses { a.was_open(pause, day) == b.was_open(pause, day) }

  if day_before(day) is some(yesterday) {
    same_overnight(a, b, yesterday)
    prove every name: Text {
      not is_listed_by(a.clock, name) or a.has(name, yesterday) == b.has(name, yesterday)
    }

    prove every pause in a.clock.pauses {
      a.is_open(pause, yesterday) == b.is_open(pause, yesterday)
    }

    prove a.noon(yesterday) == b.noon(yesterday)
    same_rest_of_day(a, b, a.noon(yesterday), yesterday)
    next_night(a, yesterday, day)
    next_night(b, yesterday, day)
  }
}

// A clock runs out on a day by that day's events too.
pub proof fn same_running_out(a: Watch, b: Watch, day: Date) {
  require a.agrees_with(b, day)
  require every name: Text {
    not is_listed_by(a.clock, name) or a.has(name, day) == b.has(name, day)
  }

  claim a.runs_out(day) == b.runs_out(day)

  same_overnight(a, b, day)
  prove a.noon(day) == b.noon(day)
  same_rest_of_day(a, b, a.noon(day), day)
}

proof fn same_rest_of_day(a: Watch, b: Watch, noon: Run?, day: Date) {
  spec count = a.clock.extensions.size

  require a.clock == b.clock
  require every name: Text {
    not is_listed_by(a.clock, name) or a.has(name, day) == b.has(name, day)
  }

  claim a.revokes(noon, day) == b.revokes(noon, day)
  claim a.after_extensions(a.after_revocation(noon, day), count, day)
    == b.after_extensions(b.after_revocation(noon, day), count, day)

  same_extensions(a, b, a.after_revocation(noon, day), count, day)
}

proof fn same_extensions(a: Watch, b: Watch, run: Run?, count: Int, day: Date) {
  require a.clock == b.clock
  require every each in a.clock.extensions { a.has(each.event, day) == b.has(each.event, day) }
  decreases max(count, 0)

  claim a.after_extensions(run, count, day) == b.after_extensions(run, count, day)

  if 0 < count { same_extensions(a, b, run, count - 1, day) }
}

// Extensions start no run, and never bring a date forward.
pub proof fn extensions_only_add(watch: Watch, run: Run?, count: Int, day: Date) {
  spec after = watch.after_extensions(run, count, day)

  decreases max(count, 0)

  claim if after?.due is some(due) { run?.due is some(before) and before <= due }
  claim (after is none) == (run is none) and after?.unextended == run?.unextended

  if 0 < count <= watch.clock.extensions.size { extensions_only_add(watch, run, count - 1, day) }
}

// Whether the run's date is no earlier than it would be with no extensions.
spec fn is_no_earlier(run: Run?) -> Bool {
  if run?.due is some(due) { run?.unextended is some(base) and base <= due }
}

pub proof fn never_before_unextended(watch: Watch, day: Date) {
  spec count = watch.clock.extensions.size

  decreases epoch_day(day) - epoch_day(first_day)

  claim is_no_earlier(watch.overnight(day)) and is_no_earlier(watch.noon(day))
  claim is_no_earlier(watch.afternoon(count, day))

  if day_before(day) is some(yesterday) { never_before_unextended(watch, yesterday) }

  extensions_only_add(watch, watch.after_revocation(watch.noon(day), day), count, day)
}

// Whether there's a run, and its date is `end` or later.
pub spec fn lasts_until(run: Run?, end: Date) -> Bool {
  run is some(running) and not (running.due is some(due) and due < epoch_day(end))
}

pub proof fn lasts_through_extensions(watch: Watch, done: Int, count: Int, day: Date, end: Date) {
  require 0 <= done <= count <= watch.clock.extensions.size
  require lasts_until(watch.afternoon(done, day), end)
  decreases count

  claim lasts_until(watch.afternoon(count, day), end)

  if done < count { lasts_through_extensions(watch, done, count - 1, day, end) }
}

pub proof fn lasts_through_days(watch: Watch, since: Date, day: Date, end: Date) {
  spec clock = watch.clock

  require since <= day < end, lasts_until(watch.evening(since), end)
  require every event in watch.events {
    if since < event.date <= day {
      not clock.stops.has(event.name) and not clock.revocations.has(event.name)
    }
  }

  decreases epoch_day(day) - epoch_day(since)

  claim lasts_until(watch.evening(day), end) and (day == since or not watch.runs_out(day))

  if since < day and day_before(day) is some(yesterday) {
    lasts_through_days(watch, since, yesterday, end)
    next_night(watch, yesterday, day)
    extensions_only_add(watch, watch.noon(day), clock.extensions.size, day)
  }
}
