// Laws about one sunset, of an edition that's replaced on the day `replaced`.
import time { Date }
import ../definition { Case }
import ../history { Event }
import ../reason { Countdown }
import ../rules { Sunset, Window }
import ../terms/dates { span_end }
import ../terms/sunsets { deadline, falls_on, is_waived }
import ../truth { is_ended_by }

// This is written apart from the definition's own test, so that it checks that.
spec fn is_outside(window: Window?, replaced: Date, day: Date) -> Bool {
  window is some(limits)
    and (day < (limits.from else replaced) or (limits.through is some(last) and last < day))
}

// Adding or removing events outside a sunset's window never starts it, moves it or waives it.
pub proof fn events_outside_a_window_change_nothing(
  sunset: Sunset,
  replaced: Date,
  a: Set<Event>,
  b: Set<Event>,
  day: Date,
) {
  require every event in a {
    b.has(event) or is_outside(sunset.window, replaced, event.date)
  }

  require every event in b {
    a.has(event) or is_outside(sunset.window, replaced, event.date)
  }

  claim falls_on(sunset, replaced, a, day) == falls_on(sunset, replaced, b, day)
  claim is_waived(sunset, replaced, a) == is_waived(sunset, replaced, b)
}

// Every other event counts, which with no window is the whole history. The first starts the sunset,
// and any before the deadline waives it.
pub proof fn other_events_count(sunset: Sunset, replaced: Date, events: Set<Event>, event: Event) {
  require events.has(event), not is_outside(sunset.window, replaced, event.date)

  spec is_first = every other in events {
    other.name != event.name
      or event.date <= other.date
      or is_outside(sunset.window, replaced, other.date)
  }

  claim if sunset.deadline is :after(name, span) and name == event.name and is_first {
    deadline(sunset, replaced, events) == span_end(span, event.date)
  }

  claim if sunset.unless == event.name
      and deadline(sunset, replaced, events) is some(due)
      and event.date < due {
    is_waived(sunset, replaced, events)
  }
}

// The countdown in a reason or a ruling adds up. It's from an event that happened within any
// window, and ends on the sunset's day, unless the sunset had to wait for the replacement.
pub proof fn countdown_adds_up(case: Case, sunset: Sunset, countdown: Countdown, day: Date) {
  require is_ended_by(case, sunset, countdown, day)

  spec replaced = case.schedule.editions[case.overnight(day).edition + 1].effective

  claim case.events.has(countdown.from)
    and not is_outside(sunset.window, replaced, countdown.from.date)
  claim span_end(countdown.span, countdown.from.date) is some(end) and max(end, replaced) == day
}
