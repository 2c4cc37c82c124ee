// Runs each call on a large input, and checks its answer and its time.
import editions {
  CaseClock, Edition, Event, Extension, Forfeiture, OptIn, Pause, Provision, Reinstatement,
  Rulebook, Sunset, Timeline, Transition, Window,
}
import time { Date }

data WrongAnswer { job: Text, found: Int, expected: Int }
data TooSlow { job: Text, took: Duration }

// Each job needs about a second, and would need far longer than this if its time grew with the
// square of its input.
const time_limit = 20s

fn day(number: Int) -> Date {
  Date { year: 2000, month: 1, day: 1 }.plus_days(number) else panic("the day is in the calendar")
}

// An edition takes effect every `gap` days, starting on day 0.
fn provision(name: Str, edition_count: Size, transition: Transition, gap: Size = 100) -> Provision {
  editions = List.filled_by(edition_count, at => Edition {
    name: "E{at}",
    effective: day(at * gap),
    transition,
  })

  Provision { name, trigger: "signed_up", editions }
}

fn lost_by_lapse() -> Transition {
  cure = Reinstatement { event: "paid", within: :days(30) }
  Transition { forfeitures: [Forfeiture { event: "lapsed", reinstatements: [cure] }] }
}

// The case lapses and pays on alternate days, so each event starts a period.
fn long_timeline() -> Timeline {
  var events: List<Event> = [Event { name: "signed_up", date: day(0) }]
  for at in reverse 0..400_000 {
    events.push(Event { name: if at % 2 == 0 { "lapsed" } else { "paid" }, date: day(200 + at) })
  }

  Rulebook.new([provision("price", 2, lost_by_lapse())]).timelines(events)[0]
}

fn long_history() -> Int { "{long_timeline()}".count("\n  from ") }

fn many_lookups() -> Int {
  timeline = long_timeline()
  timeline.periods.count(period => timeline.on(period.from) == period.governing)
}

// Each edition sunsets when it's replaced, so the case passes through them all.
fn many_editions() -> Int {
  transition = Transition { sunsets: [Sunset { deadline: :replacement }] }
  rulebook = Rulebook.new([provision("price", 400_000, transition, gap: 1)])
  rulebook.timelines([Event { name: "signed_up", date: day(0) }])[0].periods.size
}

// The case asks on each of 1,000 days, and only the last is in any of the windows.
fn many_windows() -> Int {
  opt_ins = List.filled_by(2_000, at => OptIn {
    event: "asked",
    window: Window { from: day(1_000 + at * 2), through: day(1_000 + at * 2) },
  })

  events = List.filled_by(1_000, at => Event { name: "asked", date: day(1 + at) })
    + [Event { name: "signed_up", date: day(0) }]
  timeline = Rulebook.new([provision("price", 2, Transition { opt_ins })]).timelines(events)[0]
  timeline.reasons.count(reason => reason.finding is :outside_window(_, _))
}

// There's a notice every day, and each edition needs a new one once it's replaced. The case passes
// through them all, and each is current and then grandfathered, except for the last.
fn many_notices() -> Int {
  sunset = Sunset { deadline: :after("notice", :days(30)), window: Window {} }
  rulebook = Rulebook.new([provision("price", 4_000, Transition { sunsets: [sunset] })])
  events = List.filled_by(400_000, at => Event { name: "notice", date: day(at * 7 % 400_000) })
    + [Event { name: "signed_up", date: day(0) }]
  rulebook.timelines(events)[0].periods.size
}

// There's a notice on each of 1,000 days, and only the last is in any of the windows.
fn many_sunset_windows() -> Int {
  sunsets = List.filled_by(2_000, at => Sunset {
    deadline: :after("notice", :days(30)),
    window: Window { from: day(1_000 + at * 2), through: day(1_000 + at * 2) },
  })

  events = List.filled_by(1_000, at => Event { name: "notice", date: day(1 + at) })
    + [Event { name: "signed_up", date: day(0) }]
  timeline = Rulebook.new([provision("price", 2, Transition { sunsets })]).timelines(events)[0]
  timeline.reasons.count(reason => reason.finding is :outside_sunset_window(_, _))
}

// Every case lapses, and every other one pays in time. Each has ten other events too.
fn many_cases() -> Int {
  rulebook = Rulebook.new(List.filled_by(5, at => provision("P{at}", 4, lost_by_lapse())))
  var cases = Map<Text, List<Event>>()
  for id in 0..50_000 {
    cases["{id}"] = List.filled_by(10, at => Event { name: "called", date: day(at * 37) }) + [
      Event { name: "signed_up", date: day(id % 100) },
      Event { name: "lapsed", date: day(150) },
      Event { name: "paid", date: day(180 + id % 2) },
    ]
  }

  rulebook.still_relying(cases, day(400)).size
}

fn lapse_clock(name: Str, start: Str) -> CaseClock {
  CaseClock {
    name,
    span: :days(2),
    starts: [start],
    restarts: ["inspected"],
    extensions: [Extension { event: "extended", span: :days(1), limit: 1 }],
    pauses: [Pause { begins: "appealed", ends: "decided" }],
  }
}

// In each week, a payment starts the clock, which is paused, extended and restarted, and runs out
// on the last day. The next week's payment cures that, so each week but the first starts two
// periods. This counts the periods, and the times that the clock ran out.
fn many_runs() -> Int {
  var price = provision("price", 2, lost_by_lapse())
  price.clocks = [lapse_clock("lapsed", "paid")]
  var events: List<Event> = [Event { name: "signed_up", date: day(0) }]
  for week in reverse 0..80_000 {
    for at, name in ["paid", "appealed", "extended", "decided", "inspected"] {
      events.push(Event { name, date: day(200 + week * 7 + at) })
    }
  }

  rulebook = Rulebook.new([price])
  ruling = rulebook.decide(events, day(200 + 80_000 * 7))[0]
  rulebook.timelines(events)[0].periods.size
    + ruling.reasons.count(reason => reason.finding is :clock(_, :ran_out))
}

// One run is restarted, extended and has that revoked, 100,000 times, with a pause each time. Then
// it's extended again, and a late revocation ends it. This counts the revocations and the periods.
fn many_revocations() -> Int {
  var price = provision("price", 2, lost_by_lapse())
  price.clocks = [
    CaseClock {
      ..lapse_clock("lapsed", "signed_up"),
      span: :days(300),
      extensions: [Extension { event: "extended", span: :months(12) }],
      revocations: ["revoked"],
    },
  ]

  last = 200 + 100_000 * 5
  var events: List<Event> = [
    Event { name: "signed_up", date: day(0) },
    Event { name: "extended", date: day(last) },
    Event { name: "revoked", date: day(last + 400) },
  ]

  for round in reverse 0..100_000 {
    for at, name in ["inspected", "extended", "appealed", "revoked", "decided"] {
      events.push(Event { name, date: day(200 + round * 5 + at) })
    }
  }

  rulebook = Rulebook.new([price])
  ruling = rulebook.decide(events, day(last + 400))[0]
  rulebook.timelines(events)[0].periods.size
    + ruling.reasons.count(reason => reason.finding is :clock(_, :revoked(_, _)))
}

// A clock has 20,000 starts, and the last 10,000 are restarts too. They all happen on each of 20
// days, and only the first day begins a run.
fn many_starts() -> Int {
  starts = List.filled_by(20_000, at => "paid {at}")
  var price = provision("price", 2, Transition {})
  price.clocks = [CaseClock { name: "lapsed", span: :days(2), starts, restarts: starts[10_000..] }]
  events = List.filled_by(400_000, at => Event { name: starts[at / 20], date: day(at % 20) })
  reasons = Rulebook.new([price]).timelines(events)[0].reasons
  reasons.count(reason => reason.finding is :clock(_, :already_running(_)))
}

// Each clock has its own event, which starts it 200 times.
fn many_clocks() -> Int {
  var price = provision("price", 2, Transition {})
  price.clocks = List.filled_by(2_000, at => lapse_clock("lapsed {at}", "paid {at}"))
  events = List.filled_by(400_000, at => Event { name: "paid {at % 2_000}", date: day(at) })
  reasons = Rulebook.new([price]).timelines(events)[0].reasons
  reasons.count(reason => reason.finding is :clock(_, :ran_out))
}

// Every case is due to forfeit, except those with an open appeal. Each has ten other events too.
fn many_cases_with_clocks() -> Int {
  clocks: List<CaseClock> = [lapse_clock("lapsed", "paid")]
  rulebook = Rulebook.new(List.filled_by(5, at => Provision {
    ..provision("P{at}", 4, lost_by_lapse()),
    clocks,
  }))

  var cases = Map<Text, List<Event>>()
  for id in 0..50_000 {
    cases["{id}"] = List.filled_by(10, at => Event { name: "called", date: day(at * 37) }) + [
      Event { name: "signed_up", date: day(id % 100) },
      Event { name: "paid", date: day(399) },
      Event { name: if id % 2 == 0 { "appealed" } else { "extended" }, date: day(400) },
    ]
  }

  rulebook.still_relying(cases, day(400)).count(entry => entry.due?.cause == :forfeiture)
}

fn run(job: Str, expected: Int, count: fn() -> Int fails editions.InvalidRules) {
  start = Clock.monotonic()
  found = count()
  took = Clock.monotonic() - start
  Console.print("{job}: {took}")
  if found != expected { fail WrongAnswer { job, found, expected } }
  if took > time_limit { fail TooSlow { job, took } }
}

fn main() {
  run("a history of 400,000 events", 400_002, long_history)
  run("looking up each of its periods", 400_002, many_lookups)
  run("400,000 editions", 400_000, many_editions)
  run("2,000 windows", 999, many_windows)
  run("400,000 notices under 4,000 editions", 7_999, many_notices)
  run("2,000 sunsets with windows", 999, many_sunset_windows)
  run("50,000 cases under 5 provisions", 125_000, many_cases)
  run("400,000 events in 80,000 runs of a clock", 160_001 + 80_000, many_runs)
  run("500,000 events in one run, with 100,000 revocations", 100_001 + 3, many_revocations)
  run("400,000 starts of one clock", 190_000, many_starts)
  run("400,000 events under 2,000 clocks", 400_000, many_clocks)
  run("50,000 cases under 5 provisions with clocks", 125_000, many_cases_with_clocks)
}
