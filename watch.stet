// Defines what a clock does on each day, as README.md and NOTES.md describe it. Like
// definition.stet, it's never compiled, and calls none of the code that it judges.
part proofs/watch

import time { Date, date_of_epoch_day, epoch_day }
import ./history { Event }
import ./reason { ClockState }
import ./rules { CaseClock, Extension, Pause, Span }
import ./terms/dates { day_before, first_day, is_zero, span_end }

// One clock, and the events that were recorded for one case.
pub spec data Watch { clock: CaseClock, events: Set<Event> }

// `due` is the number of the run's date, which paused days can put past the end of the calendar.
// It's none if a span took it there. `unextended` is the one that its start, restarts and paused
// days alone give it, and `is_extended` says whether it has an extension left to take back. `uses`
// counts the uses of each extension that has a limit.
pub spec data Run { due: Int?, unextended: Int?, is_extended: Bool, uses: List<Int> }

pub spec fn Watch.runs_out(self, day: Date) -> Bool {
  has_come(@overnight(day), day) or @is_cut_short(day)
}

// Whether a revocation on this day leaves the run no time, even with the day's extensions.
pub spec fn Watch.is_cut_short(self, day: Date) -> Bool {
  @revokes(@noon(day), day) and has_come(@afternoon(@clock.extensions.size, day), day)
}

pub spec fn has_come(run: Run?, day: Date) -> Bool {
  run?.due is some(due) and due <= epoch_day(day)
}

// The run as the day begins, or none if the clock isn't running.
pub spec fn Watch.overnight(self, day: Date) -> Run? {
  opaque

  decreases epoch_day(day) - epoch_day(first_day)

  // This is `evening(yesterday)` and then its delay. Calling `evening` would make it, `noon` and
  // `morning` part of this recursion, and each would then need a proof that it ends.
  yesterday = try day_before(day)
  noon = @after_starts(after_running_out(@overnight(yesterday), yesterday), yesterday)
  @after_delay(@rest_of_day(noon, yesterday), yesterday)
}

// The run that the day's events find.
pub spec fn Watch.morning(self, day: Date) -> Run? { after_running_out(@overnight(day), day) }

// The run after a stop, a start or a restart.
pub spec fn Watch.noon(self, day: Date) -> Run? { @after_starts(@morning(day), day) }

// The run after any revocation, and the first `count` of the clock's extensions.
pub spec fn Watch.afternoon(self, count: Int, day: Date) -> Run? {
  @after_extensions(@after_revocation(@noon(day), day), count, day)
}

// The run after all of the day's events, and before its delay.
pub spec fn Watch.evening(self, day: Date) -> Run? { @rest_of_day(@noon(day), day) }

spec fn Watch.rest_of_day(self, noon: Run?, day: Date) -> Run? {
  run = @after_extensions(@after_revocation(noon, day), @clock.extensions.size, day)
  if @revokes(noon, day) and has_come(run, day) { @new_run(day) } else { run }
}

spec fn after_running_out(run: Run?, day: Date) -> Run? {
  if has_come(run, day) { none } else { run }
}

spec fn Watch.after_starts(self, run: Run?, day: Date) -> Run? {
  if @has_any(@clock.stops, day) { return none }
  running = run else return @new_run(day)
  if not @has_any(@clock.restarts, day) { return running }
  fresh = number_after(@clock.span, day)
  Run {
    ..running,
    due: later_of(running.due, fresh),
    unextended: later_of(running.unextended, fresh),
  }
}

// The run that a clock which isn't running begins on this day, if it has a start.
pub spec fn Watch.new_run(self, day: Date) -> Run? {
  if not @has_any(@clock.starts, day) { return none }
  fresh = number_after(@clock.span, day)
  Run { due: fresh, unextended: fresh, is_extended: false, uses: @clock.extensions.map(_ => 0) }
}

// Whether there's a revocation on this day, and this run has an extension for it to take back.
pub spec fn Watch.revokes(self, run: Run?, day: Date) -> Bool {
  @has_any(@clock.revocations, day) and run?.is_extended == true
}

pub spec fn Watch.after_revocation(self, run: Run?, day: Date) -> Run? {
  running = try run
  if not @revokes(run, day) { return running }
  Run { ..running, due: running.unextended, is_extended: false }
}

spec fn Watch.after_extensions(self, run: Run?, count: Int, day: Date) -> Run? {
  opaque

  decreases max(count, 0)

  if not (0 < count <= @clock.extensions.size) { return run }
  @after_extension(@after_extensions(run, count - 1, day), count - 1, day)
}

pub spec fn Watch.after_extension(self, run: Run?, at: Int, day: Date) -> Run? {
  extension = @clock.extensions.get(at) else return run
  running = try run
  used = running.uses.get(at) else return run
  if not @has(extension.event, day) or is_used_up(extension, used) { return running }
  Run {
    due: if date_with(running.due) is some(date) {
      number_after(extension.span, date)
    } else {
      none
    },
    unextended: running.unextended,
    is_extended: true,
    uses: if extension.limit is none {
      running.uses
    } else {
      running.uses.with_item_at(at, used + 1)
    },
  }
}

pub spec fn is_used_up(extension: Extension, used: Int) -> Bool {
  extension.limit is some(limit) and limit <= used
}

spec fn Watch.after_delay(self, run: Run?, day: Date) -> Run? {
  if @is_paused(day) { delayed(run, 1) } else { run }
}

pub spec fn delayed(run: Run?, days: Int) -> Run? {
  running = try run
  Run {
    ..running,
    due: put_back(running.due, days),
    unextended: put_back(running.unextended, days),
  }
}

spec fn put_back(number: Int?, days: Int) -> Int? { days + try number }

pub spec fn Watch.is_paused(self, day: Date) -> Bool {
  any pause in @clock.pauses { @is_open(pause, day) }
}

// Whether this pause covers the day.
pub spec fn Watch.is_open(self, pause: Pause, day: Date) -> Bool {
  opaque

  decreases epoch_day(day) - epoch_day(first_day)

  if @has(pause.begins, day) != @has(pause.ends, day) { return @has(pause.begins, day) }
  day_before(day) is some(yesterday) and @is_open(pause, yesterday)
}

pub spec fn Watch.was_open(self, pause: Pause, day: Date) -> Bool {
  day_before(day) is some(yesterday) and @is_open(pause, yesterday)
}

// Whether `state` describes this run, on this day.
pub spec fn Watch.shows(self, state: ClockState, run: Run?, day: Date) -> Bool {
  running = run else return state is :not_running
  due = running.due else return state is :never_due
  if due <= epoch_day(day) {
    return state is :already_come(date) and epoch_day(date) == due
  }

  if @is_paused(day) {
    return state is :paused(left) and left == due - epoch_day(day)
  }

  if date_with(due) is some(date) { state == :due(date) } else { state is :never_due }
}

pub spec fn Watch.has(self, name: Str, day: Date) -> Bool {
  any event in @events { event.name == name and event.date == day }
}

pub spec fn Watch.has_any(self, names: [Text], day: Date) -> Bool {
  any name in names { @has(name, day) }
}

// Whether the clock lists the event, in any role.
pub spec fn is_listed_by(clock: CaseClock, event: Str) -> Bool {
  clock.starts.has(event)
    or clock.restarts.has(event)
    or clock.stops.has(event)
    or (any extension in clock.extensions { extension.event == event })
    or clock.revocations.has(event)
    or any pause in clock.pauses { pause.begins == event or pause.ends == event }
}

pub spec fn number_after(span: Span, start: Date) -> Int? { epoch_day(try span_end(span, start)) }

spec fn later_of(a: Int?, b: Int?) -> Int? { max(try a, try b) }

// Returns the date that has this number, if it's within the calendar.
pub spec fn date_with(number: Int?) -> Date? {
  known = try number
  if epoch_day(Date { year: 9999, month: 12, day: 31 }) < known { return none }
  date_of_epoch_day(known)
}
