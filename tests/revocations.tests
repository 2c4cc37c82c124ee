import editions { CaseClock, Due, Extension }
import ./helpers { clock_reasons, date, explained, listed, periods, ruling_on, state_on }
import ./permits { due, extended, forfeits_on, issued_and, kept_for_good, lapse_clock, permit }

test "a revocation takes back every extension" {
  day = each("2025-04-01", "2025-05-29")
  history = issued_and([extended, "2025-03-01 extended", "{day} revoked"])
  expect periods(permit(), history) == forfeits_on("2025-05-30")
  expect explained(permit(), history, day).ends_with(
    "{day}: revoked revokes the extensions to the clock lapsed, "
      + "which is due to run out on 2025-05-30"
  )
}

test "rulings and the list go by the new date, from the day of the revocation" {
  (day, forfeits) = each(("2025-03-31", "2025-11-26"), ("2025-04-01", "2025-05-30"))
  history = issued_and([extended, "2025-03-01 extended", "2025-04-01 revoked"])
  expected = Due { date: date(forfeits), cause: :forfeiture }
  expect ruling_on(permit(), history, day).due == expected
  expect listed(permit(), history, day)[0].due == expected
}

test "a revocation leaves a restart, even one that an extension hid, or on its own day" {
  history = issued_and([extended, "2025-02-01 inspection", "2025-03-01 revoked"])
  expect state_on(permit(), history, "2025-02-28") == due("2025-08-28")
  expect periods(permit(), history) == forfeits_on("2025-07-31")
  expect periods(permit(), issued_and([extended, "2025-02-15 revoked", "2025-02-15 inspection"]))
    == forfeits_on("2025-08-14")
}

test "a revocation leaves a paused clock fewer days" {
  history =
    issued_and([extended, "2025-05-01 appealed", "2025-05-15 revoked", "2025-08-01 decided"])
  expect state_on(permit(), history, "2025-05-14") == :paused(119)
  expect state_on(permit(), history, "2025-05-15") == :paused(29)
  expect periods(permit(), history) == forfeits_on("2025-08-30")
  expect clock_reasons(permit(), history)[3]
    == "2025-05-15: revoked revokes the extensions to the clock lapsed, "
      + "which is paused, with 29 days left"
}

test "a revocation leaves the days that were paused" {
  pause = ["2025-01-01 appealed", "2025-01-11 decided"]
  expect periods(permit(), issued_and(pause + ["2025-02-01 extended", "2025-03-01 revoked"]))
    == forfeits_on("2025-06-09")
}

test "a revoked extension still counts against the limit, and a later one can be revoked too" {
  lines = [extended, "2025-02-01 revoked", "2025-03-01 extended", "2025-04-01 extended"]
  expect periods(permit(), issued_and(lines)) == forfeits_on("2025-08-28")
  expect clock_reasons(permit(), issued_and(lines))[4]
    == "2025-04-01: extended doesn't count as an extension of 90 days to the clock lapsed, "
      + "being over its limit"
  expect periods(permit(), issued_and(lines + ["2025-04-15 revoked"])) == forfeits_on("2025-05-30")
}

test "a revocation leaves an extension on its own day" {
  both = ["2025-02-01 revoked", "2025-02-01 extended"]
  expect periods(permit(), issued_and([extended] + both)) == forfeits_on("2025-08-28")
  expect periods(permit(), issued_and([extended] + both.reversed())) == forfeits_on("2025-08-28")
}

fn finds_nothing(history: [Str], day: Str) -> Bool {
  clock_reasons(permit(), history).has("{day}: revoked finds nothing to revoke on the clock lapsed")
}

test "there's nothing to revoke with no extension, before a run, or after a stop" {
  unextended = issued_and(["2025-02-01 revoked"])
  expect periods(permit(), unextended) == forfeits_on("2025-05-30")
  expect finds_nothing(unextended, "2025-02-01")

  early = issued_and(["2024-11-01 revoked", extended])
  expect periods(permit(), early) == forfeits_on("2025-08-28")
  expect finds_nothing(early, "2024-11-01")

  stopped = issued_and([extended, "2025-02-01 revoked", "2025-02-01 completed"])
  expect periods(permit(), stopped) == kept_for_good()
  expect finds_nothing(stopped, "2025-02-01")
}

test "there's nothing to revoke twice, or from an earlier run" {
  earlier = each("2025-02-01 revoked", "2025-08-28 renewed")
  expect finds_nothing(issued_and([extended, earlier, "2025-08-28 revoked"]), "2025-08-28")
}

test "an extension that added nothing is still revoked" {
  clock = CaseClock {
    ..lapse_clock(),
    extensions: [Extension { event: "extended", span: :days(0) }],
  }

  expect clock_reasons(permit([clock]), issued_and([extended, "2025-02-01 revoked"]))[2]
    == "2025-02-01: revoked revokes the extensions to the clock lapsed, "
      + "which is due to run out on 2025-05-30"
}

test "a revocation gives back the day that a short month cut off" {
  month = Extension { event: "extended", span: :months(1), limit: 2 }
  provision = permit([CaseClock { ..lapse_clock(), span: :months(6), extensions: [month] }])
  history = ["2024-02-01 applied", "2024-07-31 issued", "2025-01-05 extended", "2025-01-20 revoked"]
  expect ["2025-01-04", "2025-01-05", "2025-01-20"].map(day => state_on(provision, history, day))
    == [due("2025-01-31"), due("2025-02-28"), due("2025-01-31")]
}

test "a revocation brings a date back from past the calendar" {
  forever = Extension { event: "extended", span: :days(1 << 56) }
  provision = permit([CaseClock { ..lapse_clock(), extensions: [forever] }])
  expect periods(provision, issued_and([extended, "2025-02-01 revoked"]))
    == forfeits_on("2025-05-30")
  expect periods(provision, issued_and([extended, "9999-12-31 revoked"]))
    == forfeits_on("9999-12-31")
}

// In the rest, the revocation comes on or after the unextended date, which is 2025-05-30.

fn taken_back(day: Str, to: Str) -> Text {
  "{day}: revoked revokes the extensions to the clock lapsed, "
    + "which is set for {to}, a date that has already come"
}

test "a late revocation ends the run on its own day, and changes no earlier one" {
  day = each("2025-05-30", "2025-05-31", "2025-08-27")
  history = issued_and([extended, "{day} revoked"])
  expect periods(permit(), history) == forfeits_on(day)
  expect state_on(permit(), history, day) == :not_running
  expect ruling_on(permit(), history, day).governing?.status == :forfeited
  expect clock_reasons(permit(), history)[2..]
    == [taken_back(day, "2025-05-30"), "{day}: the clock lapsed runs out"]
}

test "a late revocation ends a paused run too" {
  (paused, back_to) =
    each(("2025-05-30", "2025-07-01"), ("2025-06-15", "2025-06-15"), ("2025-07-01", "2025-05-30"))
  history = issued_and([extended, "{paused} appealed", "2025-07-01 revoked"])
  expect periods(permit(), history) == forfeits_on("2025-07-01")
  expect clock_reasons(permit(), history)[3] == taken_back("2025-07-01", back_to)
}

test "a restart saves a run from a late revocation, though the unextended date had passed" {
  history = issued_and([extended, "2025-06-15 inspection", "2025-07-01 revoked"])
  expect periods(permit(), history) == forfeits_on("2025-12-12")
}

test "an extension on the day of a late revocation adds to the unextended date" {
  day = each("2025-05-30", "2025-07-01", "2025-08-27")
  history = issued_and([extended, "{day} revoked", "{day} extended"])
  expect periods(permit(), history) == forfeits_on("2025-08-28")
  expect clock_reasons(permit(), history)[2..4] == [
    taken_back(day, "2025-05-30"),
    "{day}: extended adds 90 days to the clock lapsed, which is due to run out on 2025-08-28",
  ]
}

test "a run ends on the day of a late revocation if that day's extension isn't enough" {
  clock = CaseClock {
    ..lapse_clock(),
    extensions: [Extension { event: "extended", span: :days(90) }],
  }

  history =
    issued_and([extended, "2025-03-01 extended", "2025-10-01 revoked", "2025-10-01 extended"])
  expect periods(permit([clock]), history) == forfeits_on("2025-10-01")
  expect clock_reasons(permit([clock]), history)[3..] == [
    taken_back("2025-10-01", "2025-05-30"),
    "2025-10-01: extended adds 90 days to the clock lapsed, "
      + "which is set for 2025-08-28, a date that has already come",
    "2025-10-01: the clock lapsed runs out",
  ]
}

test "the time to cure counts from a late revocation" {
  lines = [extended, "2025-07-01 revoked"]
  expect periods(permit(), issued_and(lines + ["2025-07-31 renewed"]))
    == forfeits_on("2025-07-01")
      + ["2025-07-31 A (grandfathered)", "2026-01-27 B (after forfeiture)"]
  expect periods(permit(), issued_and(lines + ["2025-08-01 renewed"])) == forfeits_on("2025-07-01")
}
