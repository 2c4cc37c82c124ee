import editions { CaseClock, Provision, Reason, Rulebook, Span, Transition, Window }
import ./helpers {
  clock_reasons, date, events, headline, periods, ruling_on, state_on, timeline_of,
}
import ./permits {
  due, ended_by_abandonment, forfeits_on, issued_and, kept_for_good, lapse_clock, lost_by_lapse,
  permit,
}

test "a timeline shows a clock that's due to run out, and what that costs" {
  expect "{timeline_of(permit(), issued_and([]))}" == """
    permit
      from 2024-02-01: A (current)
        2024-02-01: applied selects A, the edition in force
        2024-12-01: issued starts the clock lapsed, which is due to run out on 2025-05-30
      from 2025-01-01: A (grandfathered)
        2025-01-01: B takes effect
        2025-01-01: the case is grandfathered on A
      from 2025-05-30: B (after forfeiture)
        2025-05-30: the clock lapsed runs out
        2025-05-30: lapsed forfeits the right to stay on A
    """
}

test "a start does nothing to a running clock" {
  (again, once) = (
    timeline_of(permit(), issued_and(["2025-03-01 issued"])),
    timeline_of(permit(), issued_and([])),
  )
  idle = Reason { date: date("2025-03-01"), finding: :clock("lapsed", :already_running("issued")) }
  expect again.periods == once.periods
  expect again.reasons == (once.reasons + [idle]).sorted_by(reason => reason.date)
}

test "a restart gives the whole span again, unless it's too late" {
  expect periods(permit(), issued_and(["2025-05-29 inspection"])) == forfeits_on("2025-11-25")
  expect clock_reasons(permit(), issued_and(["2025-05-29 inspection"]))[1]
    == "2025-05-29: inspection restarts the clock lapsed, which is due to run out on 2025-11-25"
  expect periods(permit(), issued_and(["2025-05-30 inspection"])) == forfeits_on("2025-05-30")
}

test "an idle start doesn't hide a restart on the same day" {
  expect periods(permit(), issued_and(["2025-05-29 issued", "2025-05-29 inspection"]))
    == forfeits_on("2025-11-25")
}

test "a stop outranks a restart or a start on the same day" {
  history = issued_and(["2025-05-29 inspection", "2025-05-29 completed"])
  expect periods(permit(), history) == kept_for_good()
  expect clock_reasons(permit(), history)[1..] == ["2025-05-29: completed stops the clock lapsed"]
  expect clock_reasons(permit(), issued_and(["2024-12-01 completed"])) == [
    "2024-12-01: issued doesn't count as a start of the clock lapsed, since that day has a stop",
  ]
}

test "a new run can begin on the day that the last runs out" {
  expect periods(permit(), issued_and(["2025-05-30 renewed"])) == forfeits_on("2025-11-26")
}

test "a new run gives nothing back without a reinstatement" {
  history = issued_and(["2025-06-01 issued", "2025-06-02 inspection", "2025-06-03 completed"])
  expect periods(permit(), history) == forfeits_on("2025-05-30")
}

test "a recorded event with the clock's name counts for the clauses, and not for the clock" {
  expect periods(permit(), issued_and(["2025-02-01 lapsed", "2025-02-10 renewed"]))
    == forfeits_on("2025-02-01")
      + ["2025-02-10 A (grandfathered)", "2025-05-30 B (after forfeiture)"]
}

test "recording a lapse that the clock has counted forfeits again" {
  history = issued_and(["2025-06-10 renewed", "2025-06-11 lapsed"])
  expect periods(permit(), history)
    == forfeits_on("2025-05-30")
      + ["2025-06-10 A (grandfathered)", "2025-06-11 B (after forfeiture)"]
  expect state_on(permit(), history, "2025-06-11") == due("2025-12-07")
}

test "a clause that misspells its clock's name is accepted, and misses its running out" {
  provision = permit([CaseClock { ..lapse_clock(), name: "lapse" }])
  expect Rulebook.new([provision]).unknown_events(events(issued_and([]))).is_empty()
  expect state_on(provision, issued_and([]), "2025-02-01") == due("2025-05-30")
  expect ruling_on(provision, issued_and([]), "2025-02-01").due is none
  expect headline(provision, issued_and([]), "2026-01-01") == "permit: A (grandfathered)"
}

test "running out counts only within a window, and only for the clock's own provision" {
  history = ["2024-02-01 applied", "2024-03-01 issued"]
  expect clock_reasons(permit(), history)[1] == "2024-08-28: the clock lapsed runs out"
  expect periods(permit(), history) == kept_for_good()

  early = lost_by_lapse(Window { from: date("2020-01-01") })
  expect periods(permit(a: early), history) == [
    "2024-02-01 A (current)",
    "2024-08-28 A (after forfeiture)",
    "2025-01-01 B (after forfeiture)",
  ]

  clauses = each(lost_by_lapse(), early)
  rulebook = Rulebook.new([permit(a: clauses), Provision { ..permit([], clauses), name: "fee" }])
  expect rulebook.timelines(events(history))[1].periods
      .map(period => "{period.from} {period.governing}")
    == kept_for_good()
}

test "running out can start a sunset" {
  provision = ended_by_abandonment()
  closures = issued_and(["2025-01-15 closed", "2025-08-31 closed"])
  expect periods(provision, closures + ["2025-07-14 reopened"])
    == kept_for_good() + ["2026-02-28 B (current)"]
  expect periods(provision, closures + ["2025-07-15 reopened"])
    == kept_for_good() + ["2025-07-15 B (current)"]
}

test "running out can be the trigger" {
  provision = Provision { ..permit(a: Transition {}), trigger: "lapsed" }
  expect periods(provision, issued_and([])) == ["2025-05-30 B (current)"]
}

test "a clock runs though no edition governs" {
  expect "{timeline_of(permit(), ["2024-12-01 issued"])}" == """
    permit: no edition governs yet
      2024-12-01: issued starts the clock lapsed, which is due to run out on 2025-05-30
      2025-05-30: the clock lapsed runs out
    """
}

test "a clock can run out on the calendar's last day, but not after it" {
  expect clock_reasons(permit(), ["9999-07-04 issued"])[1]
    == "9999-12-31: the clock lapsed runs out"
  span = each(Span.days(181), Span.months(6), Span.days(1 << 56), Span.months(1 << 56))
  provision = permit([CaseClock { ..lapse_clock(), span }])
  expect clock_reasons(provision, ["9999-07-04 issued"]) == [
    "9999-07-04: issued starts the clock lapsed, "
      + "which is not due to run out by the end of the year 9999",
  ]
}
