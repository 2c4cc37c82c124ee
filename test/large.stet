// Runs each call on a large input, and checks its answer.
import editions {
  Edition, Event, Forfeiture, Provision, Reinstatement, Rulebook, Sunset, Transition,
}
import time { Date }

data WrongAnswer { job: Text, found: Int, expected: Int }

fn day(number: Int) -> Date {
  Date { year: 2000, month: 1, day: 1 }.plus_days(number) else panic("the day is in the calendar")
}

// An edition takes effect every 100 days, starting on day 0.
fn provision(name: Str, edition_count: Size, transition: Transition) -> Provision {
  editions = List.filled_by(edition_count, at => Edition {
    name: "E{at}",
    effective: day(at * 100),
    transition,
  })

  Provision { name, trigger: "signed_up", editions }
}

fn lost_by_lapse() -> Transition {
  cure = Reinstatement { event: "paid", within: :days(30) }
  Transition { forfeitures: [Forfeiture { event: "lapsed", reinstatements: [cure] }] }
}

// The case lapses and pays on alternate days, so each event starts a period.
fn long_history() -> Int {
  var events: List<Event> = [Event { name: "signed_up", date: day(0) }]
  for at in reverse 0..200_000 {
    events.push(Event { name: if at % 2 == 0 { "lapsed" } else { "paid" }, date: day(200 + at) })
  }

  timeline = Rulebook.new([provision("price", 2, lost_by_lapse())]).timelines(events)[0]
  "{timeline}".count("\n  from ")
}

// Each edition sunsets when it's replaced, so the case passes through them all.
fn many_editions() -> Int {
  transition = Transition { sunsets: [Sunset { deadline: :replacement }] }
  rulebook = Rulebook.new([provision("price", 10_000, transition)])
  rulebook.timelines([Event { name: "signed_up", date: day(0) }])[0].periods.size
}

// Every case lapses, and every other one pays in time. Each has ten other events too.
fn many_cases() -> Int {
  rulebook = Rulebook.new(List.filled_by(5, at => provision("P{at}", 4, lost_by_lapse())))
  var cases = Map<Text, List<Event>>()
  for id in 0..50_000 {
    cases["{id}"] = List.filled_by(10, at => Event { name: "called", date: day(at * 37) }) + [
      Event { name: "signed_up", date: day(id % 100) },
      Event { name: "lapsed", date: day(150) },
      Event { name: "paid", date: day(180 + id % 2) },
    ]
  }

  rulebook.still_relying(cases, day(400)).size
}

fn run(job: Str, expected: Int, count: fn() -> Int fails editions.InvalidRules) {
  start = Clock.monotonic()
  found = count()
  Console.print("{job}: {Clock.monotonic() - start}")
  if found != expected { fail WrongAnswer { job, found, expected } }
}

fn main() {
  run("a history of 200,000 events", 200_002, long_history)
  run("10,000 editions", 10_000, many_editions)
  run("50,000 cases under 5 provisions", 125_000, many_cases)
}
