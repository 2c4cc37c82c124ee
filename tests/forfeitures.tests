import editions { Forfeiture, InvalidRules, OptIn, Rulebook, Sunset, Transition, Window }
import ./helpers { answer, date, explained }
import ./prices { price_with, signed_up }

fn lost_by_sale(window: Window = Window {}) -> Transition {
  Transition { forfeitures: [Forfeiture { event: "sold", window }] }
}

test "a forfeiture takes effect on its day, and not before" {
  history = [signed_up, "2024-06-01 sold"]
  expect answer(price_with(lost_by_sale()), history, "2024-05-31") == "A (grandfathered)"
  expect explained(price_with(lost_by_sale()), history, "2024-06-01") == """
    price: B (after forfeiture)
      2021-03-01: signed_up selects A, the edition in force
      2024-01-01: B takes effect
      2024-01-01: the case is grandfathered on A
      2024-06-01: sold forfeits the right to stay on A
    """
}

test "a forfeited case isn't grandfathered again, whatever else happens to it" {
  provision = price_with(Transition {
    ..lost_by_sale(),
    sunsets: [Sunset { deadline: :after("warned", :days(0)) }],
    opt_ins: [OptIn { event: "accepted" }],
  })

  later = "{each("2024-06-02", "2025-01-01")} {each("signed_up", "accepted", "warned", "called")}"
  expect answer(provision, [signed_up, "2024-06-01 sold", later], "2026-01-01")
    == "C (after forfeiture)"
}

test "there's nothing to forfeit while the edition is current" {
  provision = price_with(lost_by_sale())
  expect answer(provision, [signed_up, "2023-12-31 sold"], "2024-01-01") == "A (grandfathered)"
  expect answer(provision, [signed_up, "2024-01-01 sold"], "2024-01-01") == "B (after forfeiture)"
}

test "a window can open before the replacement, but not before the trigger" {
  provision = price_with(lost_by_sale(Window { from: date("2020-01-01") }))
  expect answer(provision, [signed_up, "2023-07-01 sold"], "2023-07-01") == "A (after forfeiture)"
  expect answer(provision, [signed_up, "2023-07-01 sold"], "2024-01-01") == "B (after forfeiture)"
  expect answer(provision, [signed_up, "2021-02-28 sold"], "2024-01-01") == "A (grandfathered)"
}

test "only the clause of the case's own edition applies" {
  provision = price_with(Transition {}, lost_by_sale())
  expect answer(provision, [signed_up, "2026-06-01 sold"], "2027-01-01") == "A (grandfathered)"
  expect answer(provision, ["2025-01-01 signed_up", "2026-06-01 sold"], "2027-01-01")
    == "C (after forfeiture)"
}

test "opting in on the same day doesn't dodge a forfeiture" {
  provision = price_with(Transition { ..lost_by_sale(), opt_ins: [OptIn { event: "accepted" }] })
  history = [signed_up, "2024-06-01 accepted", "2024-06-01 sold"]
  expect answer(provision, history, "2026-01-01") == "C (after forfeiture)"
}

test "on the day of a sunset, the old edition is already gone and can't be forfeited" {
  provision = price_with(Transition {
    ..lost_by_sale(),
    sunsets: [Sunset { deadline: :on(date("2025-01-01")) }],
  })

  expect answer(provision, [signed_up, "2025-01-01 sold"], "2026-01-01") == "B (grandfathered)"
}

test "a forfeiture that could never count is refused" {
  expect Rulebook.new([
    price_with(lost_by_sale(Window { through: date("2023-12-31") })),
  ]) fails InvalidRules { provision: "price", flaw: :empty_window("A", "sold") }
}

test "the reasons name the case's own edition, when it's two editions behind" {
  history = [signed_up, "2026-06-01 sold"]
  expect explained(price_with(lost_by_sale()), history, "2026-06-01").lines().last()
    == "  2026-06-01: sold forfeits the right to stay on A"
}

test "a sale that's too late to forfeit can still start a sunset, and the reasons allow for that" {
  provision = price_with(Transition {
    ..lost_by_sale(Window { through: date("2024-12-31") }),
    sunsets: [Sunset { deadline: :after("sold", :days(90)) }],
  })

  expect explained(provision, [signed_up, "2025-03-01 sold"], "2025-03-01") == """
    price: A (grandfathered), due to sunset on 2025-05-30, 90 days after sold on 2025-03-01
      2021-03-01: signed_up selects A, the edition in force
      2024-01-01: B takes effect
      2024-01-01: the case is grandfathered on A
      2025-03-01: sold doesn't count as an opt-in or a forfeiture, being outside its window in A
    """
}
