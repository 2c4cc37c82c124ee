// The answer for one provision on one day.
part proofs/ruling

import time { Date }
import ./definition { Case }
import ./history { Event, History }
import ./reason { ClockState, Countdown, Reason }
import ./rules { CaseClock, Sunset }
import ./schedule { Schedule }
import ./standing { Governing }
import ./terms/answers { has_started, is_allowed }
import ./terms/dates { day_before }
import ./terms/sunsets { sunsets_on }
import ./timeline {
  Timeline, is_exact, is_sound, is_timeline_for, lay_out, period_lasts_as_defined, reads_as_defined,
}
import ./timer { follow }
import ./truth { is_ended_by, is_true }
import ./watch { Watch }

pub data Ruling {
  provision: Text,
  // This is none until the trigger has happened and the first edition has taken effect.
  governing: Governing?,
  // When a grandfathered case is due to move, and why, if nothing more is recorded.
  due: Due?,
  // Use `due` instead. This is kept for callers from before there were clocks. It's `due`'s date
  // if the cause is a sunset, so it's none for a case that's due to forfeit or to opt in.
  sunset: Date?,
  // One for each of the provision's clocks, in its order.
  clocks: List<ClockReading>,
  // What led here, oldest first.
  reasons: List<Reason>,
}

// The first day on which a case's answer will change, and what will change it.
pub data Due {
  date: Date,
  cause: Cause,
  // This is for a sunset whose deadline counts from an event, which may be a clock's running out
  // that's still to come.
  countdown: Countdown? = none,
}

pub type Cause = sunset | opt_in | forfeiture

// This leaves out the countdown, since the list of cases prints a Due too, and gives only the date.
// A ruling has to explain its date, so it adds the countdown itself.
pub Due is Shown {
  fn text(self) -> Text {
    match @cause {
      :sunset => "due to sunset on {@date}"
      :opt_in => "due to opt in on {@date}"
      :forfeiture => "due to forfeit on {@date}"
    }
  }
}

// Where a clock stands once the day's events are in.
pub data ClockReading { name: Text, state: ClockState }

pub Ruling is Shown {
  fn text(self) -> Text {
    var text = match @governing {
      some(governing) => "{@provision}: {governing}"
      none => "{@provision}: no edition governs yet"
    }

    if @due is some(due) { text.add(", {due}") }
    if @due?.countdown is some(countdown) { text.add(", {countdown}") }
    for clock in @clocks { text.add("\n  the clock {clock.name} is {clock.state}") }
    for reason in @reasons { text.add("\n  {reason}") }
    text
  }
}

// The history must have no events after the day, or they could change what's due.
pub fn rule_on(schedule: Schedule, history: History, day: Date) -> Ruling {
  proved require identical(history.recorded, history.events)

  claim result.provision == schedule.name and is_ruling_for(result, schedule, history.events, day)

  clocks = schedule.clocks.map(clock => ClockReading {
    name: clock.name,
    state: follow(clock, history, day).state,
  })

  timeline = lay_out(schedule, history)
  proof reads_ruling_for(timeline, clocks, schedule, history.events, day)
  read_from(timeline, clocks, day)
}

fn read_from(timeline: Timeline, take clocks: List<ClockReading>, day: Date) -> Ruling {
  due = due_after(timeline, day)
  Ruling {
    provision: timeline.provision,
    governing: timeline.on(day),
    due,
    sunset: if due?.cause == :sunset { due?.date } else { none },
    clocks,
    reasons: timeline.reasons.filter(reason => reason.date <= day),
  }
}

// If several things fall on the due date, the cause is the first in the day's order. So a sunset
// is the cause even if the case goes on to forfeit its new edition.
//
// A period doesn't say why it ends, so a sunset is read from its reason, which `Standing.advance`
// is proved to give. That also keeps the ruling and the reason to the same sunset in a tie.
fn due_after(timeline: Timeline, day: Date) -> Due? {
  period = try timeline.period_on(day)
  if period.governing.status is not :grandfathered { return none }
  date = try period.until
  for reason in timeline.reasons {
    if reason.date == date and reason.finding is :sunset(_, _, _, countdown) {
      return Due { date, cause: :sunset, countdown }
    }
  }

  Due { date, cause: if timeline.on(date)?.status == :forfeited { :forfeiture } else { :opt_in } }
}

pub spec fn is_ruling_for(
  ruling: Ruling,
  schedule: Schedule,
  recorded: Set<Event>,
  day: Date,
) -> Bool {
  any case: Case {
    case.is_for(schedule, recorded)
      and is_exact_ruling(ruling, case, day)
      and is_sound_ruling(ruling, schedule, case.events, day)
  }
}

// Whether it's the definition's answer for this day, with its clocks' states and true reasons. A
// grandfathered case's due date is the first day on which that answer changes, and no other case
// has one.
pub spec fn is_exact_ruling(ruling: Ruling, case: Case, day: Date) -> Bool {
  opaque

  ruling.provision == case.schedule.name
    and ruling.governing == case.governing(day)
    and are_exact_readings(ruling.clocks, case.schedule.clocks, case.recorded, day)
    and (every reason in ruling.reasons {
      reason.date <= day and is_true(reason.finding, case, reason.date)
    })
    and ruling.sunset
      == (if ruling.due is some(due) and due.cause is :sunset { due.date } else { none })
    and if ruling.governing?.status == :grandfathered {
      case.lasts_until(day, ruling.due?.date)
        and if ruling.due is some(due) {
          is_cause(due.cause, case, due.date) and has_true_countdown(due, case)
        }
    } else {
      ruling.due is none
    }
}

// Whether this is what takes away, on this day, the edition that the case held overnight.
pub spec fn is_cause(cause: Cause, case: Case, day: Date) -> Bool {
  held = case.overnight(day).edition
  has_sunset = sunsets_on(case.schedule.editions, held, case.events, day)
  match cause {
    :sunset => has_sunset
    :forfeiture => not has_sunset and case.is_forfeited(day)
    :opt_in => not has_sunset and not case.is_forfeited(day) and case.opts_in(held, day)
  }
}

spec fn has_true_countdown(due: Due, case: Case) -> Bool {
  if due.cause is not :sunset { return due.countdown is none }
  any clause: Sunset { is_ended_by(case, clause, due.countdown, due.date) }
}

spec fn are_exact_readings(
  readings: [ClockReading],
  clocks: [CaseClock],
  recorded: Set<Event>,
  day: Date,
) -> Bool {
  opaque

  readings.size == clocks.size and every i, clock in clocks {
    watch = Watch { clock, events: recorded }
    readings[i].name == clock.name and watch.shows(readings[i].state, watch.evening(day), day)
  }
}

// What's promised of a ruling in terms that don't rest on the definition, and so check it.
spec fn is_sound_ruling(ruling: Ruling, schedule: Schedule, events: Set<Event>, day: Date) -> Bool {
  (ruling.governing is not none) == has_started(schedule.trigger, schedule.editions, events, day)
    and if ruling.governing is some(governing) {
      is_allowed(governing, schedule.editions, events, day)
    }
}
