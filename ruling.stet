// The answer for one provision on one day.
import time { Date }
import ./definition { Case }
import ./reason { Reason }
import ./standing { Governing }
import ./timeline { Timeline, is_exact, period_lasts_as_defined, reads_as_defined }
import ./truth { is_true }

pub data Ruling {
  provision: Text,
  // This is none until the trigger has happened and the first edition has taken effect.
  governing: Governing?,
  // The day that a grandfathered case is due to move, if nothing more happens to it.
  sunset: Date?,
  // What led here, oldest first.
  reasons: List<Reason>,
}

pub Ruling is Shown {
  fn text(self) -> Text {
    var text = match @governing {
      some(governing) => "{@provision}: {governing}"
      none => "{@provision}: no edition governs yet"
    }

    if @sunset is some(date) { text.add(", due to sunset on {date}") }
    for reason in @reasons { text.add("\n  {reason}") }
    text
  }
}

// Reads a day's ruling from a timeline. That must have no events after the day, or they could
// change the sunset.
pub fn read_from(timeline: Timeline, day: Date) -> Ruling {
  period = timeline.period_on(day)
  Ruling {
    provision: timeline.provision,
    governing: period?.governing,
    // With no more events, only a sunset can end a grandfathered period.
    sunset: if period is some(found) and found.governing.status is :grandfathered {
      found.until
    } else {
      none
    },
    reasons: timeline.reasons.filter(reason => reason.date <= day),
  }
}

// Whether it's the definition's answer for this day, with true reasons. A grandfathered case's
// sunset is the first day on which that answer changes, and no other case has one.
pub spec fn is_exact_ruling(ruling: Ruling, case: Case, day: Date) -> Bool {
  opaque

  ruling.provision == case.schedule.name
    and ruling.governing == case.governing(day)
    and (every reason in ruling.reasons {
      reason.date <= day and is_true(reason.finding, case, reason.date)
    })
    and if ruling.governing?.status == :grandfathered {
      case.lasts_until(day, ruling.sunset)
    } else {
      ruling.sunset is none
    }
}

pub proof fn reads_exact_ruling(timeline: Timeline, case: Case, day: Date, ruling: Ruling) {
  require is_exact(timeline, case), ruling == read_from(timeline, day)

  claim is_exact_ruling(ruling, case, day)

  reads_as_defined(timeline, case, day)
  if timeline.period_on(day) is some(period) {
    period_lasts_as_defined(timeline, case, period, day)
  }
}
