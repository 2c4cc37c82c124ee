// Laws about the package's calls. This file is only here for its proofs.
import time { Date }
import ./editions { Event, Rulebook, Timeline }

// No day is in two periods, so at most one edition governs it.
pub proof fn one_edition_a_day(timeline: Timeline, day: Date) {
  claim every i in 0..timeline.periods.size {
    every j in 0..i {
      not (timeline.periods[i].includes(day) and timeline.periods[j].includes(day))
    }
  }
}

// Adding events anywhere in a history leaves the rulings for earlier days exactly as they were.
pub proof fn later_events_change_nothing(
  rulebook: Rulebook,
  front: [Event],
  added: [Event],
  back: [Event],
  longer: [Event],
  shorter: [Event],
  day: Date,
) {
  require longer == front + added + back, shorter == front + back
  require every event in added { day < event.date }

  claim rulebook.decide(longer, day) == rulebook.decide(shorter, day)
}
