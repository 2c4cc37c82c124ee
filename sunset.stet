// Works out when an edition's sunsets fall for one case.
import time { Date }
import ./history { Event, History }
import ./reason { Countdown }
import ./rules { Sunset }
import ./schedule { Schedule }
import ./terms/sunsets {
  counts_from, deadline, falls_on, first_heeded, heeds, is_named_by, is_unheeded, is_waiver_of,
  sunsets_on,
}

pub data DatedSunset {
  sunset: Sunset,
  // The first day on which the old edition no longer governs.
  date: Date,
  // What its deadline counts from, if that's an event.
  countdown: Countdown?,
  // The earliest event that spares the case, if one came in time.
  waived_by: Event?,
}

// Returns those of an edition's sunsets that have a date for this case.
pub fn dated_sunsets(schedule: Schedule, edition: Size, history: History) -> List<DatedSunset> {
  require edition < schedule.editions.size

  claim every each in result { each.is_right(schedule, edition, history) }
  claim every day: Date {
    if sunsets_on(schedule.editions, edition, history.events, day) {
      any each in result { each.date == day and each.waived_by is none }
    }
  }

  replaced = schedule.replaced(edition) else return []
  schedule.editions[edition].transition.sunsets.filter_map(
    sunset => dated(sunset, replaced, history)
  )
}

fn dated(sunset: Sunset, replaced: Date, history: History) -> DatedSunset? {
  claim (result is none) == (deadline(sunset, replaced, history.events) is none)
  claim if result is some(found) {
    found.sunset == sunset
      and falls_on(sunset, replaced, history.events, found.date)
      and counts_from(found.countdown, sunset, replaced, history.events)
      and is_waiver_of(found.waived_by, sunset, replaced, history.events)
  }

  var countdown: Countdown? = none
  due = match sunset.deadline {
    :replacement => replaced
    :on(date) => date
    :after(name, span) => {
      date = try first_counted(sunset, name, replaced, history)
      countdown = Countdown { from: Event { name, date }, span }
      try span.end_from(date)
    }
  }

  waived_by = waiver_before(due, sunset, replaced, history)
  DatedSunset { sunset, date: max(due, replaced), countdown, waived_by }
}

fn waiver_before(due: Date, sunset: Sunset, replaced: Date, history: History) -> Event? {
  name = try sunset.unless
  date = try first_counted(sunset, name, replaced, history)
  if date < due { Event { name, date } } else { none }
}

// Returns the first day on which the event counts for the sunset.
fn first_counted(sunset: Sunset, event: Str, replaced: Date, history: History) -> Date? {
  claim result == first_heeded(sunset, replaced, history.events, event)

  window = sunset.window else return history.first(event)
  first = try history.first_from(event, try window.opens(replaced))
  if window.includes(first, replaced) { first } else { none }
}

// Returns the day's events that some of the sunsets name, but that are outside the window of each.
pub fn missed_events(
  sunsets: [Sunset],
  replaced: Date?,
  history: History,
  day: Date,
) -> List<Text> {
  claim every event in result {
    history.events.has(Event { name: event, date: day })
      and is_unheeded(sunsets, replaced, event, day)
  }

  var missed = Set<Text>()
  for sunset in sunsets {
    invariant every event in missed {
      history.has(event, day) and any each in sunsets { is_named_by(each, event) }
    }

    if not sunset.is_open(day, replaced) {
      missed.extend(sunset.events().filter(event => history.has(event, day)))
    }
  }

  if missed.is_empty() { return [] }
  var counted = Set<Text>()
  for at, sunset in sunsets {
    invariant every done in sunsets[..at] {
      every event: Text {
        if is_named_by(done, event) and heeds(done, replaced, day) { counted.has(event) }
      }
    }

    if sunset.is_open(day, replaced) { counted.extend(sunset.events()) }
  }

  missed.keys().filter(event => not counted.has(event))
}

// Whether it's one of the edition's sunsets, with the date, the countdown and the waiver that the
// history gives it.
pub spec fn DatedSunset.is_right(
  self,
  schedule: Schedule,
  edition: Size,
  history: History,
) -> Bool {
  replaced = schedule.editions.get(edition + 1)?.effective else return false
  schedule.editions[edition].transition.sunsets.has(@sunset)
    and falls_on(@sunset, replaced, history.events, @date)
    and counts_from(@countdown, @sunset, replaced, history.events)
    and is_waiver_of(@waived_by, @sunset, replaced, history.events)
}
