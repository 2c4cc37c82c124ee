// Terms for the claims about days, spans and the dates of events.
// They're never compiled, and call none of the code that they judge, so one slip can't change both.
import time { Date }
import ../history { Event }
import ../rules { Edition, Span }

// The calendar's first day, where each definition that goes back a day at a time ends.
pub const first_day = Date { year: 0, month: 1, day: 1 }

// Returns none for `first_day`.
pub spec fn day_before(day: Date) -> Date? {
  opaque

  claim if result is some(yesterday) { yesterday < day }
  claim every earlier: Date {
    if earlier < day { result is some(yesterday) and earlier <= yesterday }
  }

  day.plus_days(-1)
}

pub spec fn is_zero(span: Span) -> Bool { span == :days(0) or span == :months(0) }

// Returns none if the span runs past the end of the calendar.
pub spec fn span_end(span: Span, start: Date) -> Date? {
  opaque

  match span {
    :days(count) => start.plus_days(count)
    :months(count) => start.plus_months(count)
  }
}

// The date of the earliest event with this name.
pub spec fn first_date(events: Set<Event>, name: Str) -> Date? {
  opaque

  claim if result is some(date) {
    any event in events { event.name == name and event.date == date }
  }

  claim every event in events {
    if event.name == name { result is some(date) and date <= event.date }
  }

  events.keys().filter(event => event.name == name).min_by(event => event.date)?.date
}

// Whether two histories have the same events up to and including this day.
pub spec fn agree_through(a: Set<Event>, b: Set<Event>, day: Date) -> Bool {
  (every event in a { day < event.date or b.has(event) })
    and every event in b { day < event.date or a.has(event) }
}

// Whether the edition at this position has been replaced by this day.
pub spec fn is_replaced(editions: [Edition], at: Int, day: Date) -> Bool {
  0 <= at < editions.size - 1 and editions[at + 1].effective <= day
}
