// The answer for one provision on one day.
import time { Date }
import ./definition { Case }
import ./history { History }
import ./reason { ClockState, Reason }
import ./schedule { Schedule }
import ./standing { Governing }
import ./timeline { Timeline, is_exact, lay_out, period_lasts_as_defined, reads_as_defined }
import ./timer { follow }
import ./truth { is_true }

pub data Ruling {
  provision: Text,
  // This is none until the trigger has happened and the first edition has taken effect.
  governing: Governing?,
  // The day that a grandfathered case is due to move, if nothing more happens to it.
  sunset: Date?,
  // One for each of the provision's clocks, in its order.
  clocks: List<ClockReading>,
  // What led here, oldest first.
  reasons: List<Reason>,
}

// Where a clock stands once the day's events are in.
pub data ClockReading { name: Text, state: ClockState }

pub Ruling is Shown {
  fn text(self) -> Text {
    var text = match @governing {
      some(governing) => "{@provision}: {governing}"
      none => "{@provision}: no edition governs yet"
    }

    if @sunset is some(date) { text.add(", due to sunset on {date}") }
    for clock in @clocks { text.add("\n  the clock {clock.name} is {clock.state}") }
    for reason in @reasons { text.add("\n  {reason}") }
    text
  }
}

// The history must have no events after the day, or they could change what's due.
pub fn rule_on(schedule: Schedule, history: History, day: Date) -> Ruling {
  clocks = schedule.clocks.map(clock => ClockReading {
    name: clock.name,
    state: follow(clock, history, day).state,
  })

  read_from(lay_out(schedule, history), clocks, day)
}

fn read_from(timeline: Timeline, take clocks: List<ClockReading>, day: Date) -> Ruling {
  period = timeline.period_on(day)
  Ruling {
    provision: timeline.provision,
    governing: period?.governing,
    // With no more events, only a sunset can end a grandfathered period.
    sunset: if period is some(found) and found.governing.status is :grandfathered {
      found.until
    } else {
      none
    },
    clocks,
    reasons: timeline.reasons.filter(reason => reason.date <= day),
  }
}

// Whether it's the definition's answer for this day, with true reasons. A grandfathered case's
// sunset is the first day on which that answer changes, and no other case has one.
pub spec fn is_exact_ruling(ruling: Ruling, case: Case, day: Date) -> Bool {
  opaque

  ruling.provision == case.schedule.name
    and ruling.governing == case.governing(day)
    and (every reason in ruling.reasons {
      reason.date <= day and is_true(reason.finding, case, reason.date)
    })
    and if ruling.governing?.status == :grandfathered {
      case.lasts_until(day, ruling.sunset)
    } else {
      ruling.sunset is none
    }
}

pub proof fn reads_exact_ruling(timeline: Timeline, case: Case, day: Date, ruling: Ruling) {
  require is_exact(timeline, case), ruling == read_from(timeline, ruling.clocks, day)

  claim is_exact_ruling(ruling, case, day)

  reads_as_defined(timeline, case, day)
  if timeline.period_on(day) is some(period) {
    period_lasts_as_defined(timeline, case, period, day)
  }
}
