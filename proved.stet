// Laws about the package's calls. This file is only here for its proofs.
import time { Date }
import ./definition { same_answer }
import ./editions { Event, Rulebook, Timeline }
import ./ruling { is_exact_ruling }
import ./timeline { reads_as_defined }

// No day is in two periods, so at most one edition governs it.
pub proof fn one_edition_a_day(timeline: Timeline, day: Date) {
  claim every i in 0..timeline.periods.size {
    every j in 0..i {
      not (timeline.periods[i].includes(day) and timeline.periods[j].includes(day))
    }
  }
}

// Adding events anywhere in a history leaves the rulings for earlier days exactly as they were.
pub proof fn later_events_change_nothing(
  rulebook: Rulebook,
  front: [Event],
  added: [Event],
  back: [Event],
  longer: [Event],
  shorter: [Event],
  day: Date,
) {
  require longer == front + added + back, shorter == front + back
  require every event in added { day < event.date }

  claim rulebook.decide(longer, day) == rulebook.decide(shorter, day)

  prove longer.filter(event => event.date <= day) == shorter.filter(event => event.date <= day)
}

// A timeline's answer for a day depends only on which events had happened by then. So later events,
// repeats and the order of the list make no difference to it.
pub proof fn timelines_ignore_later_events(
  rulebook: Rulebook,
  a: [Event],
  b: [Event],
  at: Size,
  day: Date,
) {
  require at < rulebook.size()
  require every event in a { day < event.date or b.has(event) }
  require every event in b { day < event.date or a.has(event) }

  claim rulebook.timelines(a)[at].on(day) == rulebook.timelines(b)[at].on(day)

  reads_as_defined(rulebook.timelines(a)[at], rulebook.case(at, a), day)
  reads_as_defined(rulebook.timelines(b)[at], rulebook.case(at, b), day)
  same_answer(rulebook.case(at, a), rulebook.case(at, b), day)
}

// A ruling and a timeline give the same answer, though only the timeline sees the later events.
pub proof fn rulings_agree_with_timelines(
  rulebook: Rulebook,
  events: [Event],
  at: Size,
  day: Date,
) {
  require at < rulebook.size()

  claim rulebook.decide(events, day)[at].governing == rulebook.timelines(events)[at].on(day)

  so_far = rulebook.case(at, events.filter(event => event.date <= day))
  prove is_exact_ruling(rulebook.decide(events, day)[at], so_far, day)
  reads_as_defined(rulebook.timelines(events)[at], rulebook.case(at, events), day)
  same_answer(so_far, rulebook.case(at, events), day)
}
