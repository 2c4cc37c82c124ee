// The law that a clock gives its whole span, with the terms and the lemma that only it needs.
import time { Date, epoch_day }
import ../terms/dates { day_before, first_day, is_zero, span_end }
import ../watch {
  Watch, extensions_only_add, never_before_unextended, next_night, yesterday_is_one_less,
}

// A clock runs out only after a start or a restart. Since the last of those, it has had as many
// days that weren't paused as its span then had.
pub proof fn clock_gives_its_whole_span(watch: Watch, day: Date) {
  require watch.runs_out(day)

  claim any since: Date {
    is_last_start_or_restart(watch, since, day)
      and span_end(watch.clock.span, since) is some(end)
      and epoch_day(end) - epoch_day(since) <= unpaused_days(watch, since, day)
  }

  // A revocation ends no run on the day that the run starts or restarts.
  claim is_zero(watch.clock.span)
    or not (watch.is_cut_short(day) and starts_or_restarts_by_noon(watch, day))

  has_its_span_left(watch, day)
  never_before_unextended(watch, day)
  revoked = watch.after_revocation(watch.noon(day), day)
  extensions_only_add(watch, revoked, watch.clock.extensions.size, day)
}

// Whether a start or a restart takes effect on this day.
spec fn starts_or_restarts(watch: Watch, day: Date) -> Bool {
  starts_or_restarts_by_noon(watch, day)
    or (watch.is_cut_short(day) and watch.has_any(watch.clock.starts, day))
}

// Whether one does before the day's revocation.
spec fn starts_or_restarts_by_noon(watch: Watch, day: Date) -> Bool {
  role = if watch.morning(day) is none { watch.clock.starts } else { watch.clock.restarts }
  watch.has_any(role, day) and not watch.has_any(watch.clock.stops, day)
}

// Whether `since` is the last such day before `day`.
spec fn is_last_start_or_restart(watch: Watch, since: Date, day: Date) -> Bool {
  since < day and starts_or_restarts(watch, since) and every later: Date {
    not (since < later < day and starts_or_restarts(watch, later))
  }
}

// Counts the days from `first` up to but not including `day` that no pause covers.
spec fn unpaused_days(watch: Watch, first: Date, day: Date) -> Int {
  opaque

  decreases epoch_day(day) - epoch_day(first_day)

  yesterday = day_before(day) else return 0
  if yesterday < first { return 0 }
  unpaused_days(watch, first, yesterday) + if watch.is_paused(yesterday) { 0 } else { 1 }
}

// The rest is only for the proof.

// Whether the unpaused days from `since` and the days left until `due` make up the whole span.
spec fn leaves_span(watch: Watch, since: Date, day: Date, due: Int) -> Bool {
  is_last_start_or_restart(watch, since, day)
    and span_end(watch.clock.span, since) is some(end)
    and epoch_day(end) - epoch_day(since) <= unpaused_days(watch, since, day) + due - epoch_day(day)
}

// This holds of the unextended date, so no revocation breaks it.
proof fn has_its_span_left(watch: Watch, day: Date) {
  decreases epoch_day(day) - epoch_day(first_day)

  claim if watch.overnight(day)?.unextended is some(due) {
    any since: Date { leaves_span(watch, since, day, due) }
  }

  if day_before(day) is some(yesterday) and watch.overnight(day)?.unextended is some(due) {
    has_its_span_left(watch, yesterday)
    yesterday_is_one_less(day)
    next_night(watch, yesterday, day)
    revoked = watch.after_revocation(watch.noon(yesterday), yesterday)
    extensions_only_add(watch, revoked, watch.clock.extensions.size, yesterday)
    if starts_or_restarts(watch, yesterday) {
      // A start or a restart gives the whole span afresh.
      prove unpaused_days(watch, yesterday, yesterday) == 0
    } else {
      // Any other day either counts as unpaused, or puts the date back.
      prove every since: Date {
        if watch.overnight(yesterday)?.unextended is some(before)
            and leaves_span(watch, since, yesterday, before) {
          leaves_span(watch, since, day, due)
        }
      }
    }
  }
}
