import editions { CaseClock, Extension, Provision }
import ./helpers { clock_reasons, periods }
import ./permits {
  abandonment_clock, ended_by_abandonment, forfeits_on, issued_and, kept_for_good, lapse_clock,
  permit,
}

fn extended_by(extensions: [Extension]) -> Provision {
  permit([CaseClock { ..lapse_clock(), extensions }])
}

test "a restart never shortens an extended run, and doesn't renew the extensions" {
  history = issued_and([
    "2025-01-10 extended",
    "2025-02-01 inspection",
    "2025-03-01 extended",
    "2025-06-01 inspection",
    "2025-07-01 extended",
  ])

  expect clock_reasons(permit(), history)[1..] == [
    "2025-01-10: extended adds 90 days to the clock lapsed, which is due to run out on 2025-08-28",
    "2025-02-01: inspection restarts the clock lapsed, which is due to run out on 2025-08-28",
    "2025-03-01: extended adds 90 days to the clock lapsed, which is due to run out on 2025-11-26",
    "2025-06-01: inspection restarts the clock lapsed, which is due to run out on 2025-11-28",
    "2025-07-01: extended doesn't count as an extension of 90 days to the clock lapsed, "
      + "being over its limit",
    "2025-11-28: the clock lapsed runs out",
  ]
}

test "an extension is too late on the clock's date, or after it" {
  day = each("2025-05-30", "2025-06-02")
  history = issued_and(["{day} extended"])
  expect periods(permit(), history) == forfeits_on("2025-05-30")
  expect clock_reasons(permit(), history)[2]
    == "{day}: extended doesn't count as an extension of 90 days to the clock lapsed, "
      + "which isn't running"
}

test "a new run has its extensions afresh, but only a cure in time gives the edition back" {
  lines = ["2025-01-10 extended", "2025-03-01 extended", "2026-01-05 extended"]
  expect periods(permit(), issued_and(lines + ["2025-12-26 renewed"]))
    == forfeits_on("2025-11-26")
      + ["2025-12-26 A (grandfathered)", "2026-09-22 B (after forfeiture)"]

  late = issued_and(lines + ["2025-12-27 renewed"])
  expect periods(permit(), late) == forfeits_on("2025-11-26")
  expect clock_reasons(permit(), late)
    .has("2025-12-27: renewed starts the clock lapsed, which is due to run out on 2026-06-25")
}

test "an extension comes after that day's start or restart, and a repeat that day counts once" {
  expect periods(permit(), issued_and(["2024-12-01 extended", "2024-12-01 extended"]))
    == forfeits_on("2025-08-28")
  expect periods(permit(), issued_and(["2025-05-29 extended", "2025-05-29 inspection"]))
    == forfeits_on("2026-02-23")
}

test "a month is added to the clock's date as it stands, even if that was cut short" {
  clock = CaseClock {
    ..abandonment_clock(),
    extensions: [Extension { event: "extended", span: :months(1) }],
  }

  history = issued_and([
    "2025-01-15 closed",
    "2025-07-14 reopened",
    "2025-08-31 closed",
    "2026-02-01 extended",
  ])

  expect periods(ended_by_abandonment(clock), history)
    == kept_for_good() + ["2026-03-28 B (current)"]
}

test "extensions apply as listed, and each has its own limit" {
  day = Extension { event: "extended", span: :days(1), limit: 1 }
  month = Extension { event: "extended", span: :months(1), limit: 2 }
  once = issued_and(["2025-01-10 extended"])
  expect periods(extended_by([day, month]), once) == forfeits_on("2025-06-30")
  expect periods(extended_by([month, day]), once) == forfeits_on("2025-07-01")

  thrice = issued_and(["2025-01-10 extended", "2025-01-11 extended", "2025-01-12 extended"])
  expect periods(extended_by([day, month]), thrice) == forfeits_on("2025-07-30")
}

test "a run that's extended past the calendar never runs out, and no restart undoes that" {
  provision = extended_by([Extension { event: "extended", span: :days(1 << 56) }])
  history = issued_and(["2025-01-10 extended", "2025-01-11 extended", "2025-02-01 inspection"])
  expect periods(provision, history) == kept_for_good()
}
