// A slow, plain reading of the rules. It lives through every day in turn, sees only the events so
// far, remembers every forfeiture, and calls nothing of the package's.
import editions { Edition, Event, Forfeiture, Governing, Provision, Span, Status, Window }
import time { Date }

// Returns what governs on each day. `days` has to be consecutive, and to cover the whole history.
pub fn model_answers(provision: Provision, history: [Event], days: [Date]) -> List<Governing?> {
  var answers = List<Governing?>(), entitled: Edition? = none, has_opted_in = false
  var uncured = List<(Forfeiture, Date)>()
  for day in days {
    past = history.filter(event => event.date <= day)
    today = past.filter(event => event.date == day).map(event => event.name)
    is_triggered = past.any(event => event.name == provision.trigger)
    offered = provision.editions.filter(each => is_triggered and each.effective <= day)
    newest = offered.max_by(each => each.effective) else {
      answers.push(none)
      continue
    }

    var held = entitled else newest
    if held != newest and (has_opted_in or has_sunset(held, past, day)) {
      held = newest
      has_opted_in = false
    }

    is_old = held != newest
    for forfeiture in held.transition.forfeitures {
      if today.has(forfeiture.event) and is_open(forfeiture.window, day, is_old) {
        uncured.push((forfeiture, day))
      }
    }

    if held.transition.opt_ins.any(
      each => today.has(each.event) and is_open(each.window, day, is_old)
    ) {
      held = newest
      has_opted_in = not is_old
    }

    uncured.retain(((forfeiture, date)) => not is_cured(forfeiture, date, today, day))
    status: Status = if uncured.size > 0 {
      :forfeited
    } else if held == newest {
      :current
    } else {
      :grandfathered
    }

    answers.push(Governing {
      edition: if status is :grandfathered { held.name } else { newest.name },
      status,
    })

    entitled = held
  }

  answers
}

// Whether a sunset has come for an edition that has been replaced.
fn has_sunset(edition: Edition, past: [Event], day: Date) -> Bool {
  edition.transition.sunsets.any(sunset => {
    deadline = match sunset.deadline {
      // The model moves a case as soon as it can, so a waiver is judged by the first such day.
      :replacement => day
      :on(date) => date
      :after(name, span) => {
        first =
          past.filter(event => event.name == name).map(event => event.date).min() else return false
        plus(first, span)
      }
    }

    deadline <= day and not past.any(event => sunset.unless == event.name and event.date < deadline)
  })
}

fn is_open(window: Window, day: Date, is_old: Bool) -> Bool {
  if window.through is some(last) and day > last { return false }
  if window.from is some(first) { day >= first } else { is_old }
}

fn is_cured(forfeiture: Forfeiture, date: Date, today: [Text], day: Date) -> Bool {
  forfeiture.reinstatements.any(each => {
    today.has(each.event) and not (each.within is some(span) and day > plus(date, span))
  })
}

fn plus(date: Date, span: Span) -> Date {
  later = match span {
    :days(count) => date.plus_days(count)
    :months(count) => date.plus_months(count)
  }

  later else panic("the model's spans are short")
}
