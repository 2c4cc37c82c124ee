// The answer for one provision on one day.
import time { Date }
import ./definition { Case }
import ./history { History }
import ./reason { ClockState, Reason }
import ./schedule { Schedule }
import ./standing { Governing }
import ./timeline { Timeline, is_exact, lay_out, period_lasts_as_defined, reads_as_defined }
import ./timer { follow }
import ./truth { is_true }

pub data Ruling {
  provision: Text,
  // This is none until the trigger has happened and the first edition has taken effect.
  governing: Governing?,
  // When a grandfathered case is due to move, if nothing more is recorded.
  due: Due?,
  // The same date, but only if it's a sunset.
  sunset: Date?,
  // One for each of the provision's clocks, in its order.
  clocks: List<ClockReading>,
  // What led here, oldest first.
  reasons: List<Reason>,
}

// The first day on which a case's answer will change, and what will change it.
pub data Due { date: Date, cause: Cause }

pub type Cause = sunset | opt_in | forfeiture

pub Due is Shown {
  fn text(self) -> Text {
    match @cause {
      :sunset => "due to sunset on {@date}"
      :opt_in => "due to opt in on {@date}"
      :forfeiture => "due to forfeit on {@date}"
    }
  }
}

// Where a clock stands once the day's events are in.
pub data ClockReading { name: Text, state: ClockState }

pub Ruling is Shown {
  fn text(self) -> Text {
    var text = match @governing {
      some(governing) => "{@provision}: {governing}"
      none => "{@provision}: no edition governs yet"
    }

    if @due is some(due) { text.add(", {due}") }
    for clock in @clocks { text.add("\n  the clock {clock.name} is {clock.state}") }
    for reason in @reasons { text.add("\n  {reason}") }
    text
  }
}

// The history must have no events after the day, or they could change what's due.
pub fn rule_on(schedule: Schedule, history: History, day: Date) -> Ruling {
  clocks = schedule.clocks.map(clock => ClockReading {
    name: clock.name,
    state: follow(clock, history, day).state,
  })

  read_from(lay_out(schedule, history), clocks, day)
}

fn read_from(timeline: Timeline, take clocks: List<ClockReading>, day: Date) -> Ruling {
  due = due_after(timeline, day)
  Ruling {
    provision: timeline.provision,
    governing: timeline.on(day),
    due,
    sunset: if due?.cause == :sunset { due?.date } else { none },
    clocks,
    reasons: timeline.reasons.filter(reason => reason.date <= day),
  }
}

// If several things fall on the due date, the cause is the first in the day's order. So a sunset
// is the cause even if the case goes on to forfeit its new edition.
fn due_after(timeline: Timeline, day: Date) -> Due? {
  period = try timeline.period_on(day)
  if period.governing.status is not :grandfathered { return none }
  date = try period.until
  if timeline.reasons.any(reason => reason.date == date and reason.finding is :sunset(_, _, _)) {
    return Due { date, cause: :sunset }
  }

  Due { date, cause: if timeline.on(date)?.status == :forfeited { :forfeiture } else { :opt_in } }
}

// Whether it's the definition's answer for this day, with true reasons. A grandfathered case's
// sunset is the first day on which that answer changes, and no other case has one.
pub spec fn is_exact_ruling(ruling: Ruling, case: Case, day: Date) -> Bool {
  opaque

  ruling.provision == case.schedule.name
    and ruling.governing == case.governing(day)
    and (every reason in ruling.reasons {
      reason.date <= day and is_true(reason.finding, case, reason.date)
    })
    and if ruling.governing?.status == :grandfathered {
      case.lasts_until(day, ruling.sunset)
    } else {
      ruling.sunset is none
    }
}

pub proof fn reads_exact_ruling(timeline: Timeline, case: Case, day: Date, ruling: Ruling) {
  require is_exact(timeline, case), ruling == read_from(timeline, ruling.clocks, day)

  claim is_exact_ruling(ruling, case, day)

  reads_as_defined(timeline, case, day)
  if timeline.period_on(day) is some(period) {
    period_lasts_as_defined(timeline, case, period, day)
  }
}
