// Laws about the package's calls. Those about the definitions that the calls follow are in laws/,
// and are imported here so that a release proves them too.
import time { Date }
import ./definition { Case }
import ./editions { Event, Rulebook, Timeline }
import ./laws/cases
import ./laws/clocks
import ./laws/sunsets
import ./laws/whole_span
import ./ruling { is_exact_ruling }
import ./timeline { agrees_with_timeline, is_exact }

// No day is in two periods, so at most one edition governs it.
pub proof fn one_edition_a_day(timeline: Timeline, day: Date) {
  claim every i in 0..timeline.periods.size {
    every j in 0..i {
      not (timeline.periods[i].includes(day) and timeline.periods[j].includes(day))
    }
  }
}

// Adding events anywhere in a history leaves the rulings for earlier days exactly as they were.
pub proof fn later_events_change_nothing(
  rulebook: Rulebook,
  front: [Event],
  added: [Event],
  back: [Event],
  longer: [Event],
  shorter: [Event],
  day: Date,
) {
  require longer == front + added + back, shorter == front + back
  require every event in added { day < event.date }

  claim rulebook.decide(longer, day) == rulebook.decide(shorter, day)

  prove longer.filter(event => event.date <= day) == shorter.filter(event => event.date <= day)
}

// A timeline's answer for a day depends only on which events had happened by then. So later events,
// repeats and the order of the list make no difference to it.
pub proof fn timelines_ignore_later_events(
  rulebook: Rulebook,
  a: [Event],
  b: [Event],
  at: Size,
  day: Date,
) {
  require at < rulebook.size()
  require every event in a { day < event.date or b.has(event) }
  require every event in b { day < event.date or a.has(event) }

  claim rulebook.timelines(a)[at].on(day) == rulebook.timelines(b)[at].on(day)

  (first, second) = (rulebook.timelines(a)[at], rulebook.timelines(b)[at])
  prove every case: Case {
    if case.is_for(rulebook.schedule(at), Set.of(a)) and is_exact(first, case) {
      first.on(day) == second.on(day)
    }
  } by {
    agrees_with_timeline(case, second, Set.of(b), day)
  }
}

// A ruling and a timeline give the same answer, though only the timeline sees the later events.
pub proof fn rulings_agree_with_timelines(
  rulebook: Rulebook,
  events: [Event],
  at: Size,
  day: Date,
) {
  require at < rulebook.size()

  claim rulebook.decide(events, day)[at].governing == rulebook.timelines(events)[at].on(day)

  (ruling, timeline) = (rulebook.decide(events, day)[at], rulebook.timelines(events)[at])
  so_far = Set.of(events.filter(event => event.date <= day))
  prove every case: Case {
    if case.is_for(rulebook.schedule(at), so_far) and is_exact_ruling(ruling, case, day) {
      ruling.governing == timeline.on(day)
    }
  } by {
    agrees_with_timeline(case, timeline, Set.of(events), day)
  }
}
