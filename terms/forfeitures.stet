// Terms for the claims about forfeitures and their cures.
// They're never compiled, and call none of the code that they judge, so one slip can't change both.
import time { Date }
import ../history { Event }
import ../rules { Edition, Forfeiture, Reinstatement }
import ./dates { is_replaced, span_end }

// Whether `loss` is the clause's event, within its window, and after its edition was replaced.
pub spec fn forfeits(editions: [Edition], at: Int, clause: Forfeiture, loss: Event) -> Bool {
  loss.name == clause.event
    and is_replaced(editions, at, loss.date)
    and not (clause.window.from is some(first) and loss.date < first)
    and not (clause.window.through is some(last) and last < loss.date)
}

// Whether `cure` is an event that the clause accepts for a forfeiture on the day `lost`.
pub spec fn cures(clause: Forfeiture, lost: Date, cure: Event) -> Bool {
  lost <= cure.date and any each in clause.reinstatements {
    each.event == cure.name and is_within_limit(each, lost, cure.date)
  }
}

pub spec fn is_within_limit(reinstatement: Reinstatement, lost: Date, day: Date) -> Bool {
  not (reinstatement.within is some(span) and span_end(span, lost) is some(last) and last < day)
}

pub spec fn is_cured_on(day: Date, clause: Forfeiture, lost: Date, events: Set<Event>) -> Bool {
  any cure in events { cure.date == day and cures(clause, lost, cure) }
}

pub spec fn is_cured_by(day: Date, clause: Forfeiture, lost: Date, events: Set<Event>) -> Bool {
  any cure in events { cure.date <= day and cures(clause, lost, cure) }
}

// Whether each forfeiture of this edition that has happened by this day has been cured by then.
pub spec fn is_all_cured(editions: [Edition], at: Int, events: Set<Event>, day: Date) -> Bool {
  0 <= at < editions.size and every clause in editions[at].transition.forfeitures {
    every loss in events {
      if loss.date <= day and forfeits(editions, at, clause, loss) {
        is_cured_by(day, clause, loss.date, events)
      }
    }
  }
}

// Whether the history shows a forfeiture under some edition's clause, and its cure on this day.
pub spec fn is_reinstated_on(editions: [Edition], events: Set<Event>, day: Date) -> Bool {
  any edition in editions {
    any clause in edition.transition.forfeitures {
      any loss in events {
        loss.name == clause.event
          and any cure in events { cure.date == day and cures(clause, loss.date, cure) }
      }
    }
  }
}
