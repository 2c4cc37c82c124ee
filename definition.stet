// Defines what governs a case on a day, as README.md and NOTES.md describe it. The package's
// answers are proved to be these. Like terms/, it's never compiled, and calls none of the code
// that it judges.
part proofs/definition, proofs/hindsight

import time { Date, epoch_day }
import ./history { Event }
import ./rules { CaseClock, Forfeiture, Window }
import ./schedule { Schedule }
import ./standing { Governing }
import ./terms/answers { has_started, is_allowed }
import ./terms/dates { agree_through, day_before, first_day, is_replaced }
import ./terms/forfeitures { forfeits, is_cured_by, is_reinstated_on }
import ./terms/sunsets { deadline, falls_on, sunsets_on }
import ./watch { Watch, same_running_out }

// One case under one provision. An edition goes by its position in the schedule. The clocks go by
// `recorded`, and the trigger and the clauses by `events`.
pub spec data Case { schedule: Schedule, recorded: Set<Event>, events: Set<Event> }

// Whether it's the case with this history, whose events are those and each clock's running out.
pub spec fn Case.is_for(self, schedule: Schedule, recorded: Set<Event>) -> Bool {
  identical(@schedule, schedule) and identical(@recorded, recorded) and @counts_its_clocks()
}

pub spec fn Case.counts_its_clocks(self) -> Bool {
  opaque

  every event: Event {
    @events.has(event)
      == (@recorded.has(event) or any clock in @schedule.clocks {
        clock.name == event.name and @watch(clock).runs_out(event.date)
      })
  }
}

pub spec fn Case.watch(self, clock: CaseClock) -> Watch { Watch { clock, events: @recorded } }

// The edition that a case is entitled to, forfeitures aside, and whether it has opted in to the
// next one ahead of time.
pub spec data Hold { edition: Int, has_opted_in: Bool = false }

pub spec fn Case.governing(self, day: Date) -> Governing? {
  opaque

  if not @has_started(day) { return none }
  newest = @schedule.editions[@in_force(day)].name
  held = @evening(day).edition
  if @is_forfeited(day) {
    Governing { edition: newest, status: :forfeited }
  } else if held < @in_force(day) {
    Governing { edition: @schedule.editions[held].name, status: :grandfathered }
  } else {
    Governing { edition: newest, status: :current }
  }
}

// Whether the answer for this day names the edition at this position, and isn't :forfeited.
pub spec fn Case.is_entitled_to(self, at: Int, day: Date) -> Bool {
  0 <= at < @schedule.editions.size
    and @governing(day) is some(answer)
    and answer.edition == @schedule.editions[at].name
    and answer.status is not :forfeited
}

// Whether the answer for this day stays the same until `end` and then changes, or with none, for
// good.
pub spec fn Case.lasts_until(self, day: Date, end: Date?) -> Bool {
  opaque

  (every later: Date {
    if day <= later and not (end is some(last) and last <= later) {
      @governing(later) == @governing(day)
    }
  }) and if end is some(change) { day < change and @governing(change) != @governing(day) }
}

pub spec fn Case.has_started(self, day: Date) -> Bool {
  opaque

  claim if result { 0 <= @in_force(day) }

  has_started(@schedule.trigger, @schedule.editions, @events, day)
}

// The newest edition that has taken effect by this day, or -1 if none has.
pub spec fn Case.in_force(self, day: Date) -> Int {
  opaque

  claim -1 <= result < @schedule.editions.size
  claim every at, edition in @schedule.editions { (at <= result) == (edition.effective <= day) }

  @schedule.editions.find_last_where(edition => edition.effective <= day) else -1
}

// What the case holds as the day begins. On its first day, that's the edition in force.
pub spec fn Case.overnight(self, day: Date) -> Hold {
  opaque

  decreases epoch_day(day) - epoch_day(first_day)
  claim result.edition <= @in_force(day)
  claim if @has_started(day) { 0 <= result.edition }

  if day_before(day) is some(yesterday) and @has_started(yesterday) {
    // This is `evening(yesterday)`, spelled out so that `evening` and `morning` aren't recursive.
    @after_opt_ins(@after_sunsets(@overnight(yesterday), yesterday), yesterday)
  } else {
    Hold { edition: @in_force(day) }
  }
}

// What the case holds when the day's forfeitures and opt-ins are judged.
pub spec fn Case.morning(self, day: Date) -> Hold { @after_sunsets(@overnight(day), day) }

pub spec fn Case.evening(self, day: Date) -> Hold { @after_opt_ins(@morning(day), day) }

// An opt-in that was made ahead of time moves the case at the same point as a sunset.
pub spec fn Case.after_sunsets(self, hold: Hold, day: Date) -> Hold {
  is_due = hold.has_opted_in or sunsets_on(@schedule.editions, hold.edition, @events, day)
  if is_due and hold.edition < @in_force(day) { Hold { edition: @in_force(day) } } else { hold }
}

// Whether it's a sunset that moves the case on this day.
pub spec fn Case.meets_sunset(self, day: Date) -> Bool {
  @has_started(day)
    and not @overnight(day).has_opted_in
    and sunsets_on(@schedule.editions, @overnight(day).edition, @events, day)
}

pub spec fn Case.after_opt_ins(self, hold: Hold, day: Date) -> Hold {
  if not @opts_in(hold.edition, day) { return hold }
  Hold { edition: @in_force(day), has_opted_in: hold.edition == @in_force(day) }
}

// Whether one of this edition's opt-ins counts on this day.
pub spec fn Case.opts_in(self, at: Int, day: Date) -> Bool {
  opaque

  0 <= at < @schedule.editions.size and any each in @schedule.editions[at].transition.opt_ins {
    @counts(each.event, each.window, at, day)
  }
}

// Whether the event happened on this day, within a window of this edition.
pub spec fn Case.counts(self, event: Str, window: Window, at: Int, day: Date) -> Bool {
  is_open = if window.from is some(first) {
    first <= day
  } else {
    is_replaced(@schedule.editions, at, day)
  }

  @has(event, day) and is_open and not (window.through is some(last) and last < day)
}

pub spec fn Case.has(self, name: Str, day: Date) -> Bool {
  any event in @events { event.name == name and event.date == day }
}

pub spec fn Case.is_forfeited(self, day: Date) -> Bool {
  opaque

  any clause: Forfeiture {
    any lost: Date { @stands(clause, lost, day) }
  }
}

// Whether the case broke the clause on the day `lost`, and by this day hasn't cured that.
pub spec fn Case.stands(self, clause: Forfeiture, lost: Date, day: Date) -> Bool {
  lost <= day and @breaks(clause, lost) and not is_cured_by(day, clause, lost, @events)
}

// Whether the clause belongs to the edition that the case holds, and its event counts on this day.
pub spec fn Case.breaks(self, clause: Forfeiture, day: Date) -> Bool {
  opaque

  held = @morning(day).edition
  @has_started(day)
    and @schedule.editions[held].transition.forfeitures.has(clause)
    and @counts(clause.event, clause.window, held, day)
}
