// The answer for one provision on one day.
import time { Date }
import ./reason { Reason }
import ./standing { Governing }
import ./timeline { Timeline }

pub data Ruling {
  provision: Text,
  // This is none until the trigger has happened and the first edition has taken effect.
  governing: Governing?,
  // The day that a grandfathered case is due to move, if nothing more happens to it.
  sunset: Date?,
  // What led here, oldest first.
  reasons: List<Reason>,
}

pub Ruling is Shown {
  fn text(self) -> Text {
    var text = match @governing {
      some(governing) => "{@provision}: {governing}"
      none => "{@provision}: no edition governs yet"
    }

    if @sunset is some(date) { text.add(", due to sunset on {date}") }
    for reason in @reasons { text.add("\n  {reason}") }
    text
  }
}

// Reads a day's ruling from a timeline. That must have no events after the day, or they could
// change the sunset.
pub fn read_from(timeline: Timeline, day: Date) -> Ruling {
  period = timeline.period_on(day)
  Ruling {
    provision: timeline.provision,
    governing: period?.governing,
    // With no more events, only a sunset can end a grandfathered period.
    sunset: if period is some(found) and found.governing.status is :grandfathered {
      found.until
    } else {
      none
    },
    reasons: timeline.reasons.filter(reason => reason.date <= day),
  }
}
