import editions { InvalidRules, OptIn, Provision, Rulebook, Sunset, Transition, Window }
import ./helpers { answer, date, explained }
import ./prices { price_with, signed_up }

fn offering(window: Window = Window {}) -> Provision {
  price_with(Transition { opt_ins: [OptIn { event: "accepted", window }] })
}

test "an opt-in moves the case that day, and it then keeps its new edition" {
  history = [signed_up, "2024-06-01 accepted"]
  expect answer(offering(), history, "2024-05-31") == "A (grandfathered)"
  expect answer(offering(), history, "2024-06-01") == "B (current)"
  expect answer(offering(), history, "2026-01-01") == "B (grandfathered)"
}

test "an opt-in takes the edition in force, and skips those between" {
  expect answer(offering(), [signed_up, "2026-06-01 accepted"], "2026-06-01") == "C (current)"
}

test "by default, the window opens when the edition is replaced" {
  expect answer(offering(), [signed_up, "2024-01-01 accepted"], "2024-01-01") == "B (current)"
  expect explained(offering(), [signed_up, "2023-12-31 accepted"], "2024-01-01") == """
    price: A (grandfathered)
      2021-03-01: signed_up selects A, the edition in force
      2023-12-31: accepted doesn't count as an opt-in or a forfeiture, being outside its window in A
      2024-01-01: B takes effect
      2024-01-01: the case is grandfathered on A
    """
}

test "a window includes both its ends" {
  provision = offering(Window { from: date("2024-03-01"), through: date("2024-03-31") })
  answers = ["02-29", "03-01", "03-31", "04-01"].map(day => {
    answer(provision, [signed_up, "2024-{day} accepted"], "2025-01-01")
  })

  expect answers == ["A (grandfathered)", "B (current)", "B (current)", "A (grandfathered)"]
}

test "an early opt-in waits for the new edition, and is used only once" {
  provision = offering(Window { from: date("2023-10-01") })
  history = [signed_up, "2023-11-15 accepted"]
  expect answer(provision, history, "2023-12-31") == "A (current)"
  expect explained(provision, history, "2026-01-01") == """
    price: B (grandfathered)
      2021-03-01: signed_up selects A, the edition in force
      2023-11-15: accepted opts in, with effect when A is replaced
      2024-01-01: B takes effect
      2024-01-01: accepted opts the case in to B
      2026-01-01: C takes effect
      2026-01-01: the case is grandfathered on B
    """
}

test "an early opt-in comes before a sunset at the replacement" {
  provision = price_with(Transition {
    sunsets: [Sunset { deadline: :replacement }],
    opt_ins: [OptIn { event: "accepted", window: Window { from: date("2023-10-01") } }],
  })

  expect explained(provision, [signed_up, "2023-11-15 accepted"], "2024-01-01") == """
    price: B (current)
      2021-03-01: signed_up selects A, the edition in force
      2023-11-15: accepted opts in, with effect when A is replaced
      2024-01-01: B takes effect
      2024-01-01: accepted opts the case in to B
    """
}

test "naming the trigger as an opt-in makes each repeat select again" {
  provision = price_with(Transition { opt_ins: [OptIn { event: "signed_up" }] })
  expect answer(provision, [signed_up, "2025-03-01 signed_up"], "2025-03-01") == "B (current)"
}

test "a trigger that's also an opt-in is dismissed only in the role that it didn't play" {
  provision = price_with(Transition { opt_ins: [OptIn { event: "signed_up" }] })
  expect explained(provision, [signed_up, "2025-03-01 signed_up"], "2025-03-01") == """
    price: B (current)
      2021-03-01: signed_up selects A, the edition in force
      2021-03-01: signed_up doesn't count as an opt-in or a forfeiture, being outside its window in A
      2024-01-01: B takes effect
      2024-01-01: the case is grandfathered on A
      2025-03-01: signed_up opts the case in to B
      2025-03-01: signed_up happens again, but only the first counts as the trigger
    """
}

test "a window that closes before it opens is refused" {
  window = each(
    Window { from: date("2024-03-02"), through: date("2024-03-01") },
    Window { through: date("2023-12-31") },
  )

  expect Rulebook.new([offering(window)]) fails InvalidRules {
    provision: "price",
    flaw: :empty_window("A", "accepted"),
  }
}

test "a window may be one day long" {
  provision = offering(Window { through: date("2024-01-01") })
  expect answer(provision, [signed_up, "2024-01-01 accepted"], "2024-01-01") == "B (current)"
}

test "each of an edition's opt-ins counts, in its own window" {
  provision = price_with(Transition {
    opt_ins: [
      OptIn { event: "accepted", window: Window { through: date("2024-03-31") } },
      OptIn { event: "upgraded" },
      OptIn { event: "accepted", window: Window { from: date("2025-01-01") } },
    ],
  })

  choices = [
    "2024-03-31 accepted",
    "2024-04-01 accepted",
    "2024-04-01 upgraded",
    "2025-01-01 accepted",
  ]
  expect choices.map(choice => answer(provision, [signed_up, choice], "2025-06-01"))
    == ["B (current)", "A (grandfathered)", "B (current)", "B (current)"]
}
