import editions {
  Forfeiture, InvalidRules, OptIn, Reinstatement, Rulebook, Sunset, Transition, Window,
}
import ./helpers { answer, date, explained }
import ./prices { price_with, signed_up }

// A lapse is cured by paying within 30 days, or by an appeal at any time. A sale is final.
fn clause() -> Transition {
  cures = [Reinstatement { event: "paid", within: :days(30) }, Reinstatement { event: "appealed" }]
  Transition {
    forfeitures: [
      Forfeiture { event: "lapsed", reinstatements: cures },
      Forfeiture { event: "sold" },
    ],
    opt_ins: [OptIn { event: "accepted" }],
  }
}

const lapsed = "2024-06-01 lapsed"

fn outcome(history: [Str]) -> Text { answer(price_with(clause()), history, "2025-12-31") }

test "a reinstatement restores the old edition from its own day, and not for the gap" {
  history = [signed_up, lapsed, "2024-07-01 paid"]
  expect answer(price_with(clause()), history, "2024-06-30") == "B (after forfeiture)"
  expect explained(price_with(clause()), history, "2024-07-01") == """
    price: A (grandfathered)
      2021-03-01: signed_up selects A, the edition in force
      2024-01-01: B takes effect
      2024-01-01: the case is grandfathered on A
      2024-06-01: lapsed forfeits the right to stay on A
      2024-07-01: paid cures the forfeiture by lapsed on 2024-06-01
      2024-07-01: the case is reinstated
      2024-07-01: the case is grandfathered on A
    """
}

test "a day past the limit is too late, though another clause may still cure it" {
  history = [signed_up, lapsed, "2024-07-02 paid", "2025-06-01 appealed"]
  expect answer(price_with(clause()), history, "2025-05-31") == "B (after forfeiture)"
  expect explained(price_with(clause()), history, "2025-05-31").lines().last()
    == "  2024-07-02: paid is too late to cure the forfeiture by lapsed on 2024-06-01"
  expect outcome(history) == "A (grandfathered)"
}

test "a cure counts on the forfeiture's own day, but can't be banked" {
  expect outcome([signed_up, "2024-06-01 paid", lapsed]) == "A (grandfathered)"
  expect outcome([signed_up, "2024-05-31 paid", lapsed]) == "B (after forfeiture)"
}

test "a second lapse doesn't restart the limit" {
  expect outcome([signed_up, lapsed, "2024-07-01 lapsed", "2024-07-10 paid"])
    == "B (after forfeiture)"
}

test "a reinstated case can forfeit again, and has a new limit" {
  again = [signed_up, lapsed, "2024-06-10 paid", "2025-01-01 lapsed"]
  expect outcome(again) == "B (after forfeiture)"
  expect outcome(again + ["2025-01-31 paid"]) == "A (grandfathered)"
}

test "curing one forfeiture leaves another, even one that came during it" {
  history = [signed_up, lapsed, "2024-06-05 sold", "2024-06-10 paid"]
  expect outcome(history) == "B (after forfeiture)"
  expect explained(price_with(clause()), history, "2024-06-10").lines().last()
    == "  2024-06-10: the forfeiture by sold on 2024-06-05 still stands"
}

test "a reinstatement doesn't undo an opt-in" {
  expect outcome([signed_up, lapsed, "2024-06-05 accepted", "2024-06-10 paid"]) == "B (current)"
}

test "a reinstatement doesn't bring back an edition after its sunset" {
  provision =
    price_with(Transition { ..clause(), sunsets: [Sunset { deadline: :on(date("2024-06-05")) }] })
  history = [signed_up, lapsed, "2024-06-10 paid"]
  expect answer(provision, history, "2024-06-10") == "B (current)"
  expect answer(provision, history, "2026-01-01") == "B (grandfathered)"
}

test "a forfeiture that cures itself is refused" {
  circular = Forfeiture { event: "lapsed", reinstatements: [Reinstatement { event: "lapsed" }] }
  expect Rulebook.new([price_with(Transition { forfeitures: [circular] })]) fails InvalidRules {
    provision: "price",
    flaw: :cures_itself("A", "lapsed"),
  }
}

test "a limit that runs past the calendar never ends" {
  history = [signed_up, "9999-12-30 lapsed", "9999-12-31 paid"]
  expect answer(price_with(clause()), history, "9999-12-31") == "A (grandfathered)"
}

test "a case that's two editions behind is reinstated on its own edition" {
  history = [signed_up, lapsed, "2026-06-01 appealed"]
  expect explained(price_with(clause()), history, "2026-06-01").lines().last()
    == "  2026-06-01: the case is grandfathered on A"
}

test "of several forfeitures that still stand, the reasons name the oldest" {
  provision =
    price_with(Transition { forfeitures: [Forfeiture { event: "moved" }] + clause().forfeitures })

  history = [signed_up, lapsed, "2024-06-03 sold", "2024-06-05 moved", "2024-06-10 paid"]
  expect explained(provision, history, "2024-06-10").lines().last()
    == "  2024-06-10: the forfeiture by sold on 2024-06-03 still stands"
}

test "a cure of a forfeiture that's already cured doesn't end another" {
  history = [signed_up, lapsed, "2024-06-02 paid", "2024-06-05 sold", "2024-06-10 paid"]
  expect outcome(history) == "B (after forfeiture)"
}

test "a forfeited case that has been moved is reinstated only by the clause that it broke" {
  waivable = Forfeiture { event: "lapsed", reinstatements: [Reinstatement { event: "excused" }] }
  provision = price_with(
    Transition { ..clause(), sunsets: [Sunset { deadline: :after("warned", :days(0)) }] },
    Transition { forfeitures: [waivable] },
  )

  moved = "2024-06-05 {each("accepted", "warned")}"
  expect answer(provision, [signed_up, lapsed, moved, "2024-06-10 excused"], "2026-01-01")
    == "C (after forfeiture)"
  expect answer(provision, [signed_up, lapsed, moved, "2024-06-10 paid"], "2026-01-01")
    == "B (grandfathered)"
}

test "a limit of several years goes by the calendar" {
  cure = Reinstatement { event: "paid", within: :months(60) }
  provision =
    price_with(Transition { forfeitures: [Forfeiture { event: "lapsed", reinstatements: [cure] }] })

  expect answer(provision, [signed_up, lapsed, "2029-06-01 paid"], "2030-01-01")
    == "A (grandfathered)"
  expect answer(provision, [signed_up, lapsed, "2029-06-02 paid"], "2030-01-01")
    == "C (after forfeiture)"
}

test "a lapse that breaks two clauses isn't called cured until both are" {
  // From 2025, a case that lapses has to reapply as well as pay.
  stricter = Forfeiture {
    event: "lapsed",
    window: Window { from: date("2025-01-01") },
    reinstatements: [Reinstatement { event: "reapplied" }],
  }

  provision = price_with(Transition { forfeitures: clause().forfeitures + [stricter] })
  history = [signed_up, "2025-03-01 lapsed", "2025-03-10 paid", "2025-04-01 reapplied"]
  expect answer(provision, history, "2025-03-31") == "B (after forfeiture)"
  expect explained(provision, history, "2025-04-01") == """
    price: A (grandfathered)
      2021-03-01: signed_up selects A, the edition in force
      2024-01-01: B takes effect
      2024-01-01: the case is grandfathered on A
      2025-03-01: lapsed forfeits the right to stay on A
      2025-03-10: paid cures the forfeiture by lapsed on 2025-03-01 under one clause, but lapsed broke another too
      2025-03-10: the forfeiture by lapsed on 2025-03-01 still stands
      2025-04-01: reapplied cures the forfeiture by lapsed on 2025-03-01
      2025-04-01: the case is reinstated
      2025-04-01: the case is grandfathered on A
    """
}
