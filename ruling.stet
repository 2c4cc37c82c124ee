// The answer for one provision on one day.
import time { Date }
import ./history { History }
import ./reason { Finding, Reason }
import ./schedule { Schedule }
import ./standing { Standing, Status }
import ./sunset { dated_sunsets }

pub data Ruling {
  provision: Text,
  // This is none until the trigger has happened and the first edition has taken effect.
  governing: Governing?,
  // The day that a grandfathered case is due to move, if nothing more happens to it.
  sunset: Date?,
  // What led here, oldest first.
  reasons: List<Reason>,
}

pub data Governing { edition: Text, status: Status }

pub Governing is Shown {
  fn text(self) -> Text {
    match @status {
      :current => "{@edition} (current)"
      :grandfathered => "{@edition} (grandfathered)"
      :forfeited => "{@edition} (after forfeiture)"
    }
  }
}

pub Ruling is Shown {
  fn text(self) -> Text {
    var text = match @governing {
      some(governing) => "{@provision}: {governing}"
      none => "{@provision}: no edition governs yet"
    }

    if @sunset is some(date) { text.add(", due to sunset on {date}") }
    for reason in @reasons { text.add("\n  {reason}") }
    text
  }
}

// Follows the case from its trigger up to and including `last_day`.
pub fn rule(schedule: Schedule, history: History, last_day: Date) -> Ruling {
  var ruling = Ruling { provision: schedule.name, governing: none, sunset: none, reasons: [] }
  triggered = history.first(schedule.trigger) else return ruling
  start = max(triggered, schedule.editions[0].effective)
  if triggered < start {
    ruling.reasons.push(Reason { date: triggered, finding: :triggered_early(schedule.trigger) })
  }

  if last_day < start { return ruling }
  var standing = Standing.new(schedule, start) else panic("the first edition has taken effect")
  selection: Finding = if triggered < start {
    :first_edition(standing.governing())
  } else {
    :selected(schedule.trigger, standing.governing())
  }

  ruling.reasons.push(Reason { date: start, finding: selection })
  for day in days_to_visit(schedule, history, start, last_day) {
    for finding in standing.advance(history, day) {
      ruling.reasons.push(Reason { date: day, finding })
    }
  }

  ruling.governing = Governing { edition: standing.governing(), status: standing.status() }
  ruling.sunset = standing.next_sunset(history)
  ruling
}

// Returns the days on which anything can change, in order.
fn days_to_visit(schedule: Schedule, history: History, first: Date, last: Date) -> List<Date> {
  var days = history.dates()
  for at, edition in schedule.editions {
    days.push(edition.effective)
    for sunset in dated_sunsets(schedule, at, history) { days.push(sunset.date) }
  }

  days.retain(day => first <= day <= last)
  days.sort()
  days.dedup()
  days
}
