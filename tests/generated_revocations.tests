// Few of the random worlds revoke anything at an awkward moment. These histories are crowded with
// one short clock's events, so that many do.
import editions { CaseClock, Event, Extension, Provision, Reason, Rulebook, Span }
import random { Rng }
import time { Date }
import ./helpers { date, events }
import ./model { model_course }
import ./permits { lapse_clock, permit }

pub const history_count = 2000

const names: List<Text> = [
  "renewed", "renewed", "extended", "extended", "extended", "revoked", "revoked", "inspection",
  "appealed", "decided", "completed",
]

fn calendar() -> List<Date> { date("2025-01-20").through(date("2025-08-31")) }

fn some_span(edit rng: Rng) -> Span {
  if rng.below(4) == 0 { :months(1) } else { :days(rng.below(15)) }
}

fn some_permit(edit rng: Rng) -> Provision {
  extensions = List.filled_by(1 + rng.below(2), _ => Extension {
    event: "extended",
    span: some_span(edit rng),
    limit: 1 + rng.below(2),
  })

  permit([CaseClock { ..lapse_clock(), span: :days(1 + rng.below(8)), extensions }])
}

pub fn some_case(seed: Int) -> (Provision, List<Event>) {
  var rng = random.new(u64(seed))
  days = calendar()
  history = events(["2025-01-20 applied", "2025-01-20 issued"]) + List.filled_by(25, _ => Event {
    name: names[rng.below(names.size)],
    date: days[rng.below(25)],
  })

  (some_permit(edit rng), history)
}

test "crowded histories agree with the model, reasons and all" {
  set_time_limit(120s)
  days = calendar()
  for seed in 0..history_count {
    (provision, history) = some_case(seed)
    course = model_course(provision, history, days)
    rulebook = Rulebook.new([provision])
    timeline = rulebook.timelines(history)[0]
    expect (seed, timeline.reasons) == (seed, course.reasons)
    expect (seed, days.map(day => timeline.on(day))) == (seed, course.answers)

    for at, day in days[..25] {
      ruling = rulebook.decide(history, day)[0]
      expect (seed, day, ruling.governing, ruling.clocks[0].state)
        == (seed, day, course.answers[at], course.states[at][0])
    }
  }
}

// Says what a revocation left the clock with, and for no time, what happened next.
fn outcome(reason: Reason, later: [Reason]) -> Str? {
  :clock(_, :revoked(_, state)) = reason.finding else return none
  if state is :paused(_) { return "paused" }
  if state is :due(_) { return "running" }
  if later[0].finding is :clock(_, :extended(_, _)) { return "extended" }
  is_renewed =
    later[1..].any(each => each.date == reason.date and each.finding is :clock(_, :started(_, _)))

  if is_renewed { "started again" } else { "ran out" }
}

test "the crowded histories reach each outcome of a revocation" {
  var counts = Map<Text, Int>()
  for seed in 0..history_count {
    (provision, history) = some_case(seed)
    reasons = Rulebook.new([provision]).timelines(history)[0].reasons
    for at, reason in reasons {
      if outcome(reason, reasons[at + 1..]) is some(kind) { counts.increment(kind) }
    }
  }

  kind = each("paused", "running", "extended", "ran out", "started again")
  expect (counts.get(kind) else 0) >= 20
}
