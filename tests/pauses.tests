import editions { CaseClock, Extension, Pause }
import ./helpers { clock_reasons, periods }
import ./permits { forfeits_on, issued_and, kept_for_good, lapse_clock, permit }

const overlapping = [
  "2025-05-01 appealed",
  "2025-06-15 frozen",
  "2025-07-01 decided",
  "2025-08-01 thawed",
]

test "a day counts once however many pauses cover it, and the run resumes when none does" {
  expect periods(permit(), issued_and(overlapping)) == forfeits_on("2025-08-30")
  expect clock_reasons(permit(), issued_and(overlapping))[1..] == [
    "2025-05-01: appealed pauses the clock lapsed, with 29 days left",
    "2025-08-01: thawed resumes the clock lapsed, which is due to run out on 2025-08-30",
    "2025-08-30: the clock lapsed runs out",
  ]
}

test "a restart during a pause gives the whole span from when it resumes" {
  expect periods(permit(), issued_and(overlapping + ["2025-06-01 inspection"]))
    == forfeits_on("2026-01-28")
}

test "a pause that's never ended keeps the clock from running out, unless it's too late" {
  expect periods(permit(), issued_and(["2025-05-29 appealed"])) == kept_for_good()
  expect periods(permit(), issued_and(["2025-05-30 appealed"])) == forfeits_on("2025-05-30")
}

test "a pause may begin before the run" {
  history = issued_and(["2024-11-15 appealed", "2025-01-01 decided"])
  expect periods(permit(), history) == forfeits_on("2025-06-30")
  expect clock_reasons(permit(), history)[0]
    == "2024-12-01: issued starts the clock lapsed, which is paused, with 180 days left"
}

test "a pause outlasts a run, and holds the next" {
  history = issued_and(["2025-02-01 appealed", "2025-03-01 completed", "2025-04-01 issued"])
  expect periods(permit(), history) == kept_for_good()
  expect periods(permit(), history + ["2025-05-01 decided"]) == forfeits_on("2025-10-28")
}

test "a day with both events leaves a pause as it was" {
  both = ["2025-02-11 appealed", "2025-02-11 decided"]
  expect periods(permit(), issued_and(both)) == forfeits_on("2025-05-30")
  expect periods(permit(), issued_and(both + ["2025-02-01 appealed", "2025-02-21 decided"]))
    == forfeits_on("2025-06-19")
}

test "pauses don't nest, and only its own event ends one" {
  twice = ["2025-02-01 appealed", "2025-02-05 appealed", "2025-02-11 decided"]
  expect periods(permit(), issued_and(twice)) == forfeits_on("2025-06-09")
  expect periods(permit(), issued_and(["2025-02-01 appealed", "2025-02-11 thawed"]))
    == kept_for_good()
}

test "a run doesn't resume on a day when one pause ends and another begins" {
  history = issued_and(["2025-02-01 appealed", "2025-02-11 decided", "2025-02-11 frozen"])
  expect clock_reasons(permit(), history).size == 2
}

test "during a pause, a month is added to the date that the paused days so far have given" {
  month = Extension { event: "extended", span: :months(1) }
  provision = permit([CaseClock { ..lapse_clock(), extensions: [month] }])

  // The date is May 31 on the pause's second day, and June 30 with the month. Nine days follow.
  history = issued_and(["2025-02-01 appealed", "2025-02-02 extended", "2025-02-11 decided"])
  expect periods(provision, history) == forfeits_on("2025-07-09")
}

test "one event can end a pause and restart the clock" {
  pause = Pause { begins: "appealed", ends: "inspection" }
  provision = permit([CaseClock { ..lapse_clock(), pauses: [pause] }])
  expect clock_reasons(provision, issued_and(["2025-02-01 appealed", "2025-02-11 inspection"]))[2..]
    == [
      "2025-02-11: inspection resumes the clock lapsed, which is due to run out on 2025-06-09",
      "2025-02-11: inspection restarts the clock lapsed, which is due to run out on 2025-08-10",
      "2025-08-10: the clock lapsed runs out",
    ]
}
