// The terms that the claims are written in. They're never compiled, and they call none of the code
// that they judge, so that one slip can't change both.
import time { Date }
import ./history { Event }
import ./rules { Edition, Forfeiture, Reinstatement }

// Whether `cure` is an event that the clause accepts for a forfeiture on the day `lost`.
pub spec fn cures(clause: Forfeiture, lost: Date, cure: Event) -> Bool {
  lost <= cure.date and any each in clause.reinstatements {
    each.event == cure.name and is_within_limit(each, lost, cure.date)
  }
}

pub spec fn is_within_limit(reinstatement: Reinstatement, lost: Date, day: Date) -> Bool {
  limit = match reinstatement.within {
    some(:days(count)) => lost.plus_days(count)
    some(:months(count)) => lost.plus_months(count)
    none => none
  }

  not (limit is some(last) and last < day)
}

// Whether the history shows a forfeiture under some edition's clause, and its cure on this day.
pub spec fn is_reinstated_on(editions: [Edition], events: Set<Event>, day: Date) -> Bool {
  any edition in editions {
    any clause in edition.transition.forfeitures {
      any loss in events {
        loss.name == clause.event
          and any cure in events { cure.date == day and cures(clause, loss.date, cure) }
      }
    }
  }
}
