import editions { Provision, Rulebook }
import ./helpers { answer, date, edition, events, explained }
import ./prices { price, signed_up }

fn three_editions() -> Provision {
  price([edition("C", "2026-01-01"), edition("A", "2020-01-01"), edition("B", "2024-01-01")])
}

test "the trigger's date selects the edition, from its effective date on" {
  expect answer(three_editions(), ["2023-12-31 signed_up"], "2025-01-01") == "A (grandfathered)"
  expect answer(three_editions(), ["2024-01-01 signed_up"], "2025-01-01") == "B (current)"
}

test "a case is grandfathered from the day that its edition is replaced" {
  history = ["2021-03-01 signed_up"]
  expect answer(three_editions(), history, "2023-12-31") == "A (current)"
  expect answer(three_editions(), history, "2024-01-01") == "A (grandfathered)"
  expect explained(three_editions(), history, "9999-12-31") == """
    price: A (grandfathered)
      2021-03-01: signed_up selects A, the edition in force
      2024-01-01: B takes effect
      2024-01-01: the case is grandfathered on A
      2026-01-01: C takes effect
    """
}

test "nothing governs before the trigger" {
  expect answer(three_editions(), [], "2025-01-01") == "none"
  expect answer(three_editions(), ["2021-03-01 called"], "2025-01-01") == "none"
  expect answer(three_editions(), ["2021-03-01 signed_up"], "2021-03-01") == "A (current)"
  expect explained(three_editions(), ["2021-03-01 signed_up"], "2021-02-28")
    == "price: no edition governs yet"
}

test "a case that's older than the provision gets its first edition" {
  history = ["2015-06-01 signed_up"]
  expect answer(three_editions(), history, "2019-12-31") == "none"
  expect explained(three_editions(), history, "2020-01-01") == """
    price: A (current)
      2015-06-01: signed_up comes before any edition is in force
      2020-01-01: A takes effect, and applies as the first edition
    """
}

test "only the earliest trigger selects, wherever it's listed" {
  history = ["2024-05-01 signed_up", "2021-03-01 signed_up", "2021-03-01 signed_up"]
  expect explained(three_editions(), history, "2025-01-01") == """
    price: A (grandfathered)
      2021-03-01: signed_up selects A, the edition in force
      2024-01-01: B takes effect
      2024-01-01: the case is grandfathered on A
      2024-05-01: signed_up happens again, but only the first counts as the trigger
    """
}

test "each provision goes by its own trigger" {
  warranty = Provision { ..three_editions(), name: "warranty", trigger: "delivered" }
  history = events(["2023-12-20 signed_up", "2024-01-05 delivered"])
  rulings = Rulebook.new([three_editions(), warranty]).decide(history, date("2025-01-01"))
  expect rulings.map(ruling => ruling.provision) == ["price", "warranty"]
  expect rulings.map(ruling => ruling.governing?.edition else "none") == ["A", "B"]
}
