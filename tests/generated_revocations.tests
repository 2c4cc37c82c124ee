// Compares the package with the model, on worlds that are crowded with extensions and revocations.
import editions { Reason }
import ./crowded_worlds { crowded_world_count, some_crowded_world }
import ./model { model_course }

test "crowded histories agree with the model, reasons and all" {
  set_time_limit(120s)
  for seed in 0..crowded_world_count {
    world = some_crowded_world(seed)
    course = model_course(world.provisions[0], world.history, world.calendar)
    timeline = world.rulebook.timelines(world.history)[0]
    expect (seed, timeline.reasons) == (seed, course.reasons)
    expect (seed, world.calendar.map(day => timeline.on(day))) == (seed, course.answers)

    for at, day in world.ruling_days {
      ruling = world.rulebook.decide(world.history, day)[0]
      expect (seed, day, ruling.governing, ruling.clocks[0].state)
        == (seed, day, course.answers[at], course.states[at][0])
    }
  }
}

// Says what a revocation left the clock with, and for no time, what happened next.
fn revocation_outcome(reason: Reason, later: [Reason]) -> Str? {
  :clock(_, :revoked(_, state)) = reason.finding else return none
  if state is :paused(_) { return "paused" }
  if state is :due(_) { return "running" }
  if later[0].finding is :clock(_, :extended(_, _)) { return "extended" }
  is_renewed =
    later[1..].any(each => each.date == reason.date and each.finding is :clock(_, :started(_, _)))

  if is_renewed { "started again" } else { "ran out" }
}

test "the crowded histories reach each outcome of a revocation" {
  var counts = Map<Text, Int>()
  for seed in 0..crowded_world_count {
    world = some_crowded_world(seed)
    reasons = world.rulebook.timelines(world.history)[0].reasons
    for at, reason in reasons {
      if revocation_outcome(reason, reasons[at + 1..]) is some(kind) { counts.increment(kind) }
    }
  }

  kind = each("paused", "running", "extended", "ran out", "started again")
  expect (counts.get(kind) else 0) >= 20
}
