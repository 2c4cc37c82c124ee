// The terms that the claims are written in. They're never compiled, and they call none of the code
// that they judge, so that one slip can't change both.
import time { Date }
import ./history { Event }
import ./reason { Countdown }
import ./rules { CaseClock, Edition, Forfeiture, Provision, Reinstatement, Span, Sunset, Window }
import ./standing { Governing }

// Whether the provision has one of the flaws that README.md lists.
pub spec fn has_flaw(provision: Provision) -> Bool {
  editions = provision.editions
  editions.size == 0
    or has_clash(editions)
    or any edition in editions { has_dead_clause(edition, editions) }
    or has_bad_clock(provision.clocks)
}

pub spec fn has_bad_clock(clocks: [CaseClock]) -> Bool {
  opaque

  any i, clock in clocks {
    is_zero(clock.span)
      or clock.starts.size == 0
      or (any j in 0..i { clocks[j].name == clock.name })
      or (any event in clock.starts { clock.stops.has(event) })
      or (any pause in clock.pauses { pause.begins == pause.ends })
      or any other in clocks { is_listed_by(clock, other.name) }
  }
}

pub spec fn is_zero(span: Span) -> Bool { span == :days(0) or span == :months(0) }

pub spec fn is_listed_by(clock: CaseClock, event: Str) -> Bool {
  clock.starts.has(event)
    or clock.restarts.has(event)
    or clock.stops.has(event)
    or (any extension in clock.extensions { extension.event == event })
    or clock.revocations.has(event)
    or any pause in clock.pauses { pause.begins == event or pause.ends == event }
}

pub spec fn has_clash(editions: [Edition]) -> Bool {
  any i in 0..editions.size {
    any j in 0..i {
      editions[j].name == editions[i].name or editions[j].effective == editions[i].effective
    }
  }
}

pub spec fn has_dead_clause(edition: Edition, editions: [Edition]) -> Bool {
  (any each in edition.transition.opt_ins { never_opens(each.window, edition, editions) })
    or (any each in edition.transition.forfeitures {
      never_opens(each.window, edition, editions)
        or any cure in each.reinstatements { cure.event == each.event }
    })
    or any each in edition.transition.sunsets {
      waives_itself(each)
        or (each.window is some(window) and never_opens(window, edition, editions))
    }
}

pub spec fn has_self_waiver(editions: [Edition]) -> Bool {
  any edition in editions {
    any sunset in edition.transition.sunsets { waives_itself(sunset) }
  }
}

pub spec fn waives_itself(sunset: Sunset) -> Bool {
  sunset.deadline is :after(event, _) and sunset.unless == event
}

// Whether the window closes before its `from`, or if it has none, before the edition is replaced.
spec fn never_opens(window: Window, edition: Edition, editions: [Edition]) -> Bool {
  last = window.through else return false
  if window.from is some(first) { return last < first }
  (any other in editions { edition.effective < other.effective }) and every other in editions {
    other.effective <= edition.effective or last < other.effective
  }
}

// Whether `cure` is an event that the clause accepts for a forfeiture on the day `lost`.
pub spec fn cures(clause: Forfeiture, lost: Date, cure: Event) -> Bool {
  lost <= cure.date and any each in clause.reinstatements {
    each.event == cure.name and is_within_limit(each, lost, cure.date)
  }
}

pub spec fn is_within_limit(reinstatement: Reinstatement, lost: Date, day: Date) -> Bool {
  not (reinstatement.within is some(span) and span_end(span, lost) is some(last) and last < day)
}

// Returns none if the span runs past the end of the calendar.
pub spec fn span_end(span: Span, start: Date) -> Date? {
  opaque

  match span {
    :days(count) => start.plus_days(count)
    :months(count) => start.plus_months(count)
  }
}

// The date of the earliest event with this name.
pub spec fn first_date(events: Set<Event>, name: Str) -> Date? {
  opaque

  claim if result is some(date) {
    any event in events { event.name == name and event.date == date }
  }

  claim every event in events {
    if event.name == name { result is some(date) and date <= event.date }
  }

  events.keys().filter(event => event.name == name).min_by(event => event.date)?.date
}

// Whether an event on this day counts for the sunset of an edition that's replaced on `replaced`,
// or with none, of the newest.
pub spec fn heeds(sunset: Sunset, replaced: Date?, day: Date) -> Bool {
  window = sunset.window else return true
  first = (window.from else replaced) else return false
  first <= day and not (window.through is some(last) and last < day)
}

pub spec fn is_named_by(sunset: Sunset, event: Str) -> Bool {
  sunset.unless == event or (sunset.deadline is :after(start, _) and start == event)
}

// Whether some of the sunsets name the event, but on this day it counts for none of those.
pub spec fn is_unheeded(sunsets: [Sunset], replaced: Date?, event: Str, day: Date) -> Bool {
  (any sunset in sunsets { is_named_by(sunset, event) }) and every sunset in sunsets {
    not (is_named_by(sunset, event) and heeds(sunset, replaced, day))
  }
}

// The date of the earliest event with this name that counts for the sunset.
pub spec fn first_heeded(sunset: Sunset, replaced: Date, events: Set<Event>, name: Str) -> Date? {
  opaque

  claim if result is some(date) {
    heeds(sunset, replaced, date)
      and any event in events { event.name == name and event.date == date }
  }

  claim every event in events {
    if event.name == name and heeds(sunset, replaced, event.date) {
      result is some(date) and date <= event.date
    }
  }

  events.keys()
    .filter(event => event.name == name and heeds(sunset, replaced, event.date))
    .min_by(event => event.date)?.date
}

// A sunset's deadline, given the day that its edition is replaced.
pub spec fn deadline(sunset: Sunset, replaced: Date, events: Set<Event>) -> Date? {
  match sunset.deadline {
    :replacement => replaced
    :on(date) => date
    :after(name, span) => span_end(span, try first_heeded(sunset, replaced, events, name))
  }
}

// Whether the sunset of an edition that's replaced on `replaced` falls on this day, waived or not.
pub spec fn falls_on(sunset: Sunset, replaced: Date, events: Set<Event>, day: Date) -> Bool {
  deadline(sunset, replaced, events) is some(due)
    and day == if due < replaced { replaced } else { due }
}

pub spec fn is_waived(sunset: Sunset, replaced: Date, events: Set<Event>) -> Bool {
  deadline(sunset, replaced, events) is some(due) and any event in events {
    sunset.unless == event.name and heeds(sunset, replaced, event.date) and event.date < due
  }
}

// Whether this is the occurrence and the span that give the sunset its deadline, or none for a
// deadline that goes by no event.
pub spec fn counts_from(
  countdown: Countdown?,
  sunset: Sunset,
  replaced: Date,
  events: Set<Event>,
) -> Bool {
  :after(name, span) = sunset.deadline else return countdown is none
  countdown is some(counted)
    and counted.span == span
    and counted.from.name == name
    and first_heeded(sunset, replaced, events, name) == counted.from.date
}

// Whether this is the earliest event that waives the sunset, or none for one that isn't waived.
pub spec fn is_waiver_of(
  waiver: Event?,
  sunset: Sunset,
  replaced: Date,
  events: Set<Event>,
) -> Bool {
  event = waiver else return not is_waived(sunset, replaced, events)
  is_waived(sunset, replaced, events)
    and sunset.unless == event.name
    and first_heeded(sunset, replaced, events, event.name) == event.date
}

// Whether a sunset that wasn't waived ends the edition at this position on this day.
pub spec fn sunsets_on(editions: [Edition], at: Int, events: Set<Event>, day: Date) -> Bool {
  opaque

  0 <= at < editions.size - 1 and any sunset in editions[at].transition.sunsets {
    falls_on(sunset, editions[at + 1].effective, events, day)
      and not is_waived(sunset, editions[at + 1].effective, events)
  }
}

// Whether the history shows a forfeiture under some edition's clause, and its cure on this day.
pub spec fn is_reinstated_on(editions: [Edition], events: Set<Event>, day: Date) -> Bool {
  any edition in editions {
    any clause in edition.transition.forfeitures {
      any loss in events {
        loss.name == clause.event
          and any cure in events { cure.date == day and cures(clause, loss.date, cure) }
      }
    }
  }
}

// Whether the edition at this position has been replaced by this day.
pub spec fn is_replaced(editions: [Edition], at: Int, day: Date) -> Bool {
  0 <= at < editions.size - 1 and editions[at + 1].effective <= day
}

// Whether `loss` is the clause's event, within its window, and after its edition was replaced.
pub spec fn forfeits(editions: [Edition], at: Int, clause: Forfeiture, loss: Event) -> Bool {
  loss.name == clause.event
    and is_replaced(editions, at, loss.date)
    and not (clause.window.from is some(first) and loss.date < first)
    and not (clause.window.through is some(last) and last < loss.date)
}

pub spec fn is_cured_on(day: Date, clause: Forfeiture, lost: Date, events: Set<Event>) -> Bool {
  any cure in events { cure.date == day and cures(clause, lost, cure) }
}

pub spec fn is_cured_by(day: Date, clause: Forfeiture, lost: Date, events: Set<Event>) -> Bool {
  any cure in events { cure.date <= day and cures(clause, lost, cure) }
}

// Whether each forfeiture of this edition that has happened by this day has been cured by then.
pub spec fn is_all_cured(editions: [Edition], at: Int, events: Set<Event>, day: Date) -> Bool {
  0 <= at < editions.size and every clause in editions[at].transition.forfeitures {
    every loss in events {
      if loss.date <= day and forfeits(editions, at, clause, loss) {
        is_cured_by(day, clause, loss.date, events)
      }
    }
  }
}

// What may be said of a case on a day. Its edition has taken effect. It's called grandfathered
// exactly if that edition has been replaced, and then it has no forfeiture that wasn't cured.
pub spec fn is_allowed(
  governing: Governing,
  editions: [Edition],
  events: Set<Event>,
  day: Date,
) -> Bool {
  any at in 0..editions.size {
    editions[at].name == governing.edition
      and editions[at].effective <= day
      and (governing.status is :grandfathered) == is_replaced(editions, at, day)
      and (governing.status is not :grandfathered or is_all_cured(editions, at, events, day))
  }
}

// Whether the trigger has happened by this day, and some edition has taken effect.
pub spec fn has_started(trigger: Str, editions: [Edition], events: Set<Event>, day: Date) -> Bool {
  (any event in events { event.name == trigger and event.date <= day })
    and any edition in editions { edition.effective <= day }
}

// Returns none for the calendar's first day.
pub spec fn day_before(day: Date) -> Date? {
  opaque

  claim if result is some(yesterday) { yesterday < day }
  claim every earlier: Date {
    if earlier < day { result is some(yesterday) and earlier <= yesterday }
  }

  day.plus_days(-1)
}

// Whether no event, new edition or sunset falls on this day.
pub spec fn is_quiet(editions: [Edition], events: Set<Event>, day: Date) -> Bool {
  opaque

  (every event in events { event.date != day }) and every at, edition in editions {
    edition.effective != day and not sunsets_on(editions, at, events, day)
  }
}

// Whether two histories have the same events up to and including this day.
pub spec fn agree_through(a: Set<Event>, b: Set<Event>, day: Date) -> Bool {
  (every event in a { day < event.date or b.has(event) })
    and every event in b { day < event.date or a.has(event) }
}
