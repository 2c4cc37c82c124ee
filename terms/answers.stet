// Terms for the claims about when a case has an answer, what it may be, and when it can change.
// They're never compiled, and call none of the code that they judge, so one slip can't change both.
import time { Date }
import ../history { Event }
import ../rules { Edition }
import ../standing { Governing }
import ./dates { is_replaced }
import ./forfeitures { is_all_cured }
import ./sunsets { sunsets_on }

// Whether the trigger has happened by this day, and some edition has taken effect.
pub spec fn has_started(trigger: Str, editions: [Edition], events: Set<Event>, day: Date) -> Bool {
  (any event in events { event.name == trigger and event.date <= day })
    and any edition in editions { edition.effective <= day }
}

// What may be said of a case on a day. Its edition has taken effect. It's called grandfathered
// exactly if that edition has been replaced, and then it has no forfeiture that wasn't cured.
pub spec fn is_allowed(
  governing: Governing,
  editions: [Edition],
  events: Set<Event>,
  day: Date,
) -> Bool {
  any at in 0..editions.size {
    editions[at].name == governing.edition
      and editions[at].effective <= day
      and (governing.status is :grandfathered) == is_replaced(editions, at, day)
      and (governing.status is not :grandfathered or is_all_cured(editions, at, events, day))
  }
}

// Whether no event, new edition or sunset falls on this day.
pub spec fn is_quiet(editions: [Edition], events: Set<Event>, day: Date) -> Bool {
  opaque

  (every event in events { event.date != day }) and every at, edition in editions {
    edition.effective != day and not sunsets_on(editions, at, events, day)
  }
}
