import editions {
  CaseClock, Due, Forfeiture, OptIn, Reinstatement, Reliance, Sunset, Transition, Window,
}
import ./helpers { date, headline, listed, ruling_on, state_on }
import ./permits { ended_by_abandonment, issued_and, lapse_clock, lost_by_lapse, permit }

test "a case that's due to forfeit isn't said to be due to sunset" {
  due = Due { date: date("2025-05-30"), cause: :forfeiture }
  ruling = ruling_on(permit(), issued_and([]), "2025-05-29")
  expect ruling.due == due and ruling.sunset is none
  expect "{ruling}" == """
    permit: A (grandfathered), due to forfeit on 2025-05-30
      the clock lapsed is due to run out on 2025-05-30
      2024-02-01: applied selects A, the edition in force
      2024-12-01: issued starts the clock lapsed, which is due to run out on 2025-05-30
      2025-01-01: B takes effect
      2025-01-01: the case is grandfathered on A
    """

  entries = listed(permit(), issued_and([]), "2025-05-29")
  expect entries == [Reliance { case: "Ann", provision: "permit", edition: "A", due, sunset: none }]
  expect "{entries[0]}" == "Ann relies on A of permit, due to forfeit on 2025-05-30"
}

test "only a grandfathered case has a due date" {
  expect ruling_on(permit(), issued_and([]), each("2024-12-31", "2025-05-30")).due is none
}

test "a due date knows nothing of a later restart" {
  expect headline(permit(), issued_and(["2025-05-29 inspection"]), "2025-05-28")
    == "permit: A (grandfathered), due to forfeit on 2025-05-30"
}

test "an open pause never ends, so nothing is due" {
  history = issued_and([
    "2025-05-01 appealed",
    "2025-06-15 frozen",
    "2025-07-01 decided",
    "2025-08-01 thawed",
  ])

  day = each("2025-05-01", "2025-07-15")
  expect headline(permit(), history, day) == "permit: A (grandfathered)"
  expect listed(permit(), history, day).map(entry => entry.due) == [none]
}

test "a pause that's never closed holds up the next run for good" {
  history = issued_and(["2025-01-10 appealed", "2025-02-01 completed", "2026-01-01 issued"])
  expect headline(permit(), history, "2035-01-01") == "permit: A (grandfathered)"
  expect state_on(permit(), history, "2035-01-01") == :paused(180)
  expect listed(permit(), history, "2035-01-01").map(entry => "{entry}")
    == ["Ann relies on A of permit, with no sunset due"]
}

test "a sunset that a clock will start is due as a sunset" {
  provision = ended_by_abandonment()
  history = issued_and(["2025-01-15 closed", "2025-07-14 reopened", "2025-08-31 closed"])
  days = ["2025-07-13", "2025-07-14", "2025-08-31"]
  expect days.map(day => headline(provision, history, day)) == [
    "permit: A (grandfathered), due to sunset on 2025-07-15, 0 days after abandoned on 2025-07-15",
    "permit: A (grandfathered)",
    "permit: A (grandfathered), due to sunset on 2026-02-28, 0 days after abandoned on 2026-02-28",
  ]

  expect days.map(day => ruling_on(provision, history, day).sunset)
    == [date("2025-07-15"), none, date("2026-02-28")]
}

test "a sunset that a clock will waive isn't due" {
  sunset = Sunset { deadline: :on(date("2026-01-01")), unless: "lapsed" }
  provision = permit(a: Transition { sunsets: [sunset] })
  expect ruling_on(provision, issued_and([]), "2025-02-01").due is none
}

test "a case can be due to opt in" {
  provision = permit(a: Transition { opt_ins: [OptIn { event: "lapsed" }] })
  expect "{listed(provision, issued_and([]), "2025-02-01")[0]}"
    == "Ann relies on A of permit, due to opt in on 2025-05-30"
}

test "a sunset comes before a forfeiture on the same day, even of the new edition" {
  sunset = Sunset { deadline: :on(date("2025-05-30")) }
  var provision = permit(a: Transition { ..lost_by_lapse(), sunsets: [sunset] })
  provision.editions[1].transition = lost_by_lapse(Window { from: date("2025-01-01") })
  expect headline(provision, issued_and([]), "2025-05-29")
    == "permit: A (grandfathered), due to sunset on 2025-05-30"
  expect headline(provision, issued_and([]), "2025-05-30") == "permit: B (after forfeiture)"
}

test "a forfeiture comes before an opt-in on the same day, unless another clock cures it then" {
  cure = Reinstatement { event: "excused" }
  lost = Transition { forfeitures: [Forfeiture { event: "lapsed", reinstatements: [cure] }] }
  both = Transition { ..lost, opt_ins: [OptIn { event: "lapsed" }] }
  twins = [lapse_clock(), CaseClock { ..lapse_clock(), name: "excused" }]
  expect ruling_on(permit(a: both), issued_and([]), "2025-02-01").due?.cause == :forfeiture
  expect ruling_on(permit(twins, both), issued_and([]), "2025-02-01").due?.cause == :opt_in
  expect ruling_on(permit(twins, lost), issued_and([]), "2025-02-01").due is none
}
