import editions { Deadline, Provision, Span, Sunset, Transition }
import ./helpers { answer, date, explained, headline, listed }
import ./prices { price_with, signed_up }

fn ending(deadline: Deadline, unless: Text? = none) -> Transition {
  Transition { sunsets: [Sunset { deadline, unless }] }
}

test "a sunset's date is the first day without the old edition" {
  provision = price_with(ending(:on(date("2025-01-01"))))
  expect headline(provision, [signed_up], "2024-12-31")
    == "price: A (grandfathered), due to sunset on 2025-01-01"
  expect explained(provision, [signed_up], "2025-01-01") == """
    price: B (current)
      2021-03-01: signed_up selects A, the edition in force
      2024-01-01: B takes effect
      2024-01-01: the case is grandfathered on A
      2025-01-01: A sunsets by its deadline of 2025-01-01, and gives way to B
    """
}

test "a sunset at replacement grandfathers nobody, and the next edition's clause then applies" {
  expect explained(price_with(ending(:replacement)), [signed_up], "2026-01-01") == """
    price: B (grandfathered)
      2021-03-01: signed_up selects A, the edition in force
      2024-01-01: B takes effect
      2024-01-01: A sunsets on being replaced, and gives way to B
      2026-01-01: C takes effect
      2026-01-01: the case is grandfathered on B
    """
}

test "a sunset moves the case to the edition in force, even one that began that day" {
  provision = price_with(ending(:on(date("2026-01-01"))))
  expect answer(provision, [signed_up], "2026-01-01") == "C (current)"
}

test "a repeal reaches only the editions that have a sunset" {
  only_b = price_with(Transition {}, ending(:replacement))
  later = "2025-03-01 signed_up"
  expect answer(only_b, [signed_up], "2030-01-01") == "A (grandfathered)"
  expect answer(only_b, [later], "2025-12-31") == "B (current)"
  expect answer(only_b, [later], "2026-01-01") == "C (current)"
  expect listed(only_b, [later], "2030-01-01").is_empty()
  expect listed(only_b, [signed_up], "2030-01-01").map(entry => "{entry}")
    == ["Ann relies on A of price, with no sunset due"]

  both = price_with(ending(:on(date("2026-01-01"))), ending(:replacement))
  expect answer(both, [signed_up], "2025-12-31") == "A (grandfathered)"
  expect answer(both, [signed_up], "2026-01-01") == "C (current)"
}

test "a deadline can count from an event, and a short month gives its last day" {
  provision = price_with(ending(:after("permit", :months(6))))
  history = [signed_up, "2024-08-31 permit", "2025-01-01 permit"]
  expect answer(provision, history, "2025-02-27") == "A (grandfathered)"
  expect explained(provision, history, "2025-02-28").lines().last()
    == "  2025-02-28: A sunsets by its deadline of 6 months after permit on 2024-08-31, and gives way to B"
  expect answer(provision, [signed_up], "9999-12-31") == "A (grandfathered)"
}

test "a deadline that passes before the replacement waits for it" {
  provision = price_with(ending(:after("signed_up", :days(1))))
  expect answer(provision, [signed_up], "2023-12-31") == "A (current)"
  expect answer(provision, [signed_up], "2024-01-01") == "B (current)"
}

test "a deadline beyond the calendar never comes" {
  provision = price_with(ending(:after("signed_up", each(:days(1 << 48), :months(1 << 48)))))
  expect answer(provision, [signed_up], "9999-12-31") == "A (grandfathered)"
}

// A case that elects to stay has until 2030, and any other has until April 2024.
fn with_election() -> Provision {
  price_with(Transition {
    sunsets: [
      Sunset { deadline: :on(date("2030-01-01")) },
      Sunset { deadline: :on(date("2024-04-01")), unless: "elected" },
    ],
  })
}

test "an event before the deadline waives that sunset, and no other" {
  history = [signed_up, "2024-03-31 elected"]
  expect explained(with_election(), history, "2024-04-01") == """
    price: A (grandfathered), due to sunset on 2030-01-01
      2021-03-01: signed_up selects A, the edition in force
      2024-01-01: B takes effect
      2024-01-01: the case is grandfathered on A
      2024-04-01: a sunset of A is waived, since elected on 2024-03-31 came in time
    """
  expect answer(with_election(), history, "2030-01-01") == "C (current)"
}

test "an event on the deadline is too late" {
  expect explained(with_election(), [signed_up, "2024-04-01 elected"], "2024-04-01").lines().last()
    == "  2024-04-01: A sunsets by its deadline of 2024-04-01, with no elected before then, and gives way to B"
}

test "a waiver has to beat the deadline, even if the replacement comes later" {
  provision = price_with(ending(:on(date("2023-06-01")), "began_work"))
  expect answer(provision, [signed_up, "2023-05-31 began_work"], "2024-01-01")
    == "A (grandfathered)"
  expect answer(provision, [signed_up, "2023-06-01 began_work"], "2024-01-01") == "B (current)"
}

test "a ruling's sunset date doesn't depend on a later event" {
  expect headline(with_election(), [signed_up, "2024-03-01 elected"], "2024-02-29")
    == "price: A (grandfathered), due to sunset on 2024-04-01"
}

test "a deadline that's years away goes by the calendar" {
  (span, permit, due) = each(
    (Span.months(25), "2024-01-31", "2026-02-28"),
    (Span.months(48), "2024-02-29", "2028-02-29"),
    (Span.months(120), "2024-02-29", "2034-02-28"),
    (Span.months(1188), "2023-07-15", "2122-07-15"),
    (Span.days(3650), "2024-01-01", "2033-12-29"),
  )

  count = match span {
    :days(days) => "{days.with_commas()} days"
    :months(months) => "{months.with_commas()} months"
  }

  provision = price_with(ending(:after("permit", span)))
  expect headline(provision, [signed_up, "{permit} permit"], "2025-01-01")
    == "price: A (grandfathered), due to sunset on {due}, {count} after permit on {permit}"
}

test "a reason gives a span in its own unit" {
  (span, words) =
    each((Span.days(1), "1 day"), (Span.days(90), "90 days"), (Span.months(1), "1 month"))
  provision = price_with(ending(:after("signed_up", span)))
  expect explained(provision, [signed_up], "2024-01-01").lines().last()
    == "  2024-01-01: A sunsets by its deadline of {words} after signed_up on 2021-03-01, and gives way to B"
}
