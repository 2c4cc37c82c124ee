import editions { CaseClock, ClockReading }
import ./helpers { events, ruling_on, state_on }
import ./permits { due, issued_and, lapse_clock, permit }

test "a clock is due from the day that it starts until the day before it runs out" {
  days = ["2024-11-30", "2024-12-01", "2024-12-31", "2025-05-29", "2025-05-30"]
  expect days.map(day => state_on(permit(), issued_and([]), day))
    == [:not_running, due("2025-05-30"), due("2025-05-30"), due("2025-05-30"), :not_running]
}

test "a ruling knows nothing of a later restart" {
  expect state_on(permit(), issued_and(["2025-05-29 inspection"]), "2025-05-28")
    == due("2025-05-30")
}

test "a ruling counts that day's extensions and restarts" {
  added = [
    "2025-01-10 extended",
    "2025-02-01 inspection",
    "2025-03-01 extended",
    "2025-06-01 inspection",
    "2025-07-01 extended",
  ]

  expect events(added).map(event => state_on(permit(), issued_and(added), "{event.date}"))
    == ["2025-08-28", "2025-08-28", "2025-11-26", "2025-11-28", "2025-11-28"].map(day => due(day))
}

test "a paused clock has the same days left however long it's paused" {
  pauses = issued_and(["2025-05-01 appealed", "2025-06-15 frozen", "2025-07-01 decided"])
  expect state_on(permit(), pauses, "9999-12-31") == :paused(29)

  history = pauses + ["2025-08-01 thawed"]
  expect state_on(permit(), history, each("2025-05-01", "2025-07-15", "2025-07-31")) == :paused(29)
  expect state_on(permit(), history, "2025-08-01") == due("2025-08-30")
  expect state_on(permit(), history + ["2025-06-01 inspection"], "2025-07-15") == :paused(180)
}

test "a clock that isn't running isn't called paused" {
  expect state_on(permit(), issued_and(["2024-11-15 appealed"]), "2024-11-20") == :not_running
}

test "a run that resumes too late in the calendar never runs out" {
  history = issued_and(["2025-05-01 appealed", "9999-12-03 decided"])
  expect state_on(permit(), history, "9999-12-31") == :never_due
}

test "a ruling gives every clock's state, even if no edition governs" {
  review = CaseClock { name: "review", span: :months(1), starts: ["appealed"] }
  idle = CaseClock { name: "idle", span: :days(1), starts: ["closed"] }
  history = ["2024-12-01 issued", "2025-05-29 appealed"]
  ruling = ruling_on(permit([lapse_clock(), review, idle]), history, "2025-06-01")
  expect ruling.clocks == [
    ClockReading { name: "lapsed", state: :paused(1) },
    ClockReading { name: "review", state: due("2025-06-29") },
    ClockReading { name: "idle", state: :not_running },
  ]

  expect "{ruling}" == """
    permit: no edition governs yet
      the clock lapsed is paused, with 1 day left
      the clock review is due to run out on 2025-06-29
      the clock idle is not running
      2024-12-01: issued starts the clock lapsed, which is due to run out on 2025-05-30
      2025-05-29: appealed pauses the clock lapsed, with 1 day left
      2025-05-29: appealed starts the clock review, which is due to run out on 2025-06-29
    """
}
