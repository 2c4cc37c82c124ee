// Terms for the claims about when a sunset falls, and what waives it.
// They're never compiled, and call none of the code that they judge, so one slip can't change both.
import time { Date }
import ../history { Event }
import ../reason { Countdown }
import ../rules { Edition, Sunset }
import ./dates { span_end }

pub spec fn is_named_by(sunset: Sunset, event: Str) -> Bool {
  sunset.unless == event or (sunset.deadline is :after(start, _) and start == event)
}

// Whether an event on this day counts for the sunset of an edition that's replaced on `replaced`,
// or with none, of the newest.
pub spec fn heeds(sunset: Sunset, replaced: Date?, day: Date) -> Bool {
  window = sunset.window else return true
  first = (window.from else replaced) else return false
  first <= day and not (window.through is some(last) and last < day)
}

// Whether some of the sunsets name the event, but on this day it counts for none of those.
pub spec fn is_unheeded(sunsets: [Sunset], replaced: Date?, event: Str, day: Date) -> Bool {
  (any sunset in sunsets { is_named_by(sunset, event) }) and every sunset in sunsets {
    not (is_named_by(sunset, event) and heeds(sunset, replaced, day))
  }
}

// The date of the earliest event with this name that counts for the sunset.
pub spec fn first_heeded(sunset: Sunset, replaced: Date, events: Set<Event>, name: Str) -> Date? {
  opaque

  claim if result is some(date) {
    heeds(sunset, replaced, date)
      and any event in events { event.name == name and event.date == date }
  }

  claim every event in events {
    if event.name == name and heeds(sunset, replaced, event.date) {
      result is some(date) and date <= event.date
    }
  }

  events.keys()
    .filter(event => event.name == name and heeds(sunset, replaced, event.date))
    .min_by(event => event.date)?.date
}

// A sunset's deadline, given the day that its edition is replaced.
pub spec fn deadline(sunset: Sunset, replaced: Date, events: Set<Event>) -> Date? {
  match sunset.deadline {
    :replacement => replaced
    :on(date) => date
    :after(name, span) => span_end(span, try first_heeded(sunset, replaced, events, name))
  }
}

// Whether the sunset of an edition that's replaced on `replaced` falls on this day, waived or not.
pub spec fn falls_on(sunset: Sunset, replaced: Date, events: Set<Event>, day: Date) -> Bool {
  deadline(sunset, replaced, events) is some(due)
    and day == if due < replaced { replaced } else { due }
}

pub spec fn is_waived(sunset: Sunset, replaced: Date, events: Set<Event>) -> Bool {
  deadline(sunset, replaced, events) is some(due) and any event in events {
    sunset.unless == event.name and heeds(sunset, replaced, event.date) and event.date < due
  }
}

// Whether this is the occurrence and the span that give the sunset its deadline, or none for a
// deadline that goes by no event.
pub spec fn counts_from(
  countdown: Countdown?,
  sunset: Sunset,
  replaced: Date,
  events: Set<Event>,
) -> Bool {
  :after(name, span) = sunset.deadline else return countdown is none
  countdown is some(counted)
    and counted.span == span
    and counted.from.name == name
    and first_heeded(sunset, replaced, events, name) == counted.from.date
}

// Whether this is the earliest event that waives the sunset, or none for one that isn't waived.
pub spec fn is_waiver_of(
  waiver: Event?,
  sunset: Sunset,
  replaced: Date,
  events: Set<Event>,
) -> Bool {
  event = waiver else return not is_waived(sunset, replaced, events)
  is_waived(sunset, replaced, events)
    and sunset.unless == event.name
    and first_heeded(sunset, replaced, events, event.name) == event.date
}

// Whether a sunset that wasn't waived ends the edition at this position on this day.
pub spec fn sunsets_on(editions: [Edition], at: Int, events: Set<Event>, day: Date) -> Bool {
  opaque

  0 <= at < editions.size - 1 and any sunset in editions[at].transition.sunsets {
    falls_on(sunset, editions[at + 1].effective, events, day)
      and not is_waived(sunset, editions[at + 1].effective, events)
  }
}
